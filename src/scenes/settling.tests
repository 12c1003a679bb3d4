// Scenes of killed writers, and of when a run settles them.
import sim
import server/scenarios { remove_file, write_file }
import ../main { with_tool }
import ./disk { settled_path }
import ./playing { play }

test "a killed writer is finished if it was placed everywhere, and otherwise undone"
    with scenarios {
  (steps, settled, rooms) = each(
    (1, "undoes t1 in room:general", ""),
    (2, "finishes t1 in room:general user:ann", "general"),
    (3, "finishes t1 in user:ann", "general"),
    (4, "finds nothing to do", "general"),
  )
  with_tool(() => {
    _ = play("start w join ann general\nstep w {steps}\nkill w")
    expect play("settle\nsettle") == "settle: {settled}\nsettle: finds nothing to do"
    expect play("read user:ann").ends_with("user:ann = [{rooms}]")
  })
}

test "the next run to write settles first, and a run that only reads doesn't" with scenarios {
  with_tool(() => {
    _ = play("start w join ann general\nstep w 3")
    expect play("read room:general user:ann").contains("2 rounds with 1 repair")
    expect play("join bob lobby").starts_with("settle: finishes t1 in user:ann\nwrite: places t2")
    expect play("read room:general user:ann").contains("1 round with 0 repairs")
  })
}

test "settling leaves a slow writer alone" with scenarios {
  with_tool(() => {
    printed = play("start w join ann general\nstep w\nsettle\nfinish w\nread room:general")
    expect printed.contains("settle: finds nothing to do") and printed.ends_with("= [ann]")
  })
}

test "the store is searched unless settled_below matches the counter" with scenarios {
  text = each("", "1\n", "3\n", "\{")
  with_tool(() => {
    _ = play("start w join ann den\nstep w 3")
    write_file(settled_path, text)
    expect play("join bob den").starts_with("settle: finishes t1 in user:ann\n")

    // Only a search would come across this file.
    write_file("chat/users/zed.json", "\{")
    _ = play("join cy den")
    _ = play("join di den")
  })
}

test "a run searches once for all of its closes, and never for its own writers" with scenarios {
  with_tool(() => {
    _ = play("join ann den")

    // Only a search would come across this file.
    write_file("chat/users/zed.json", "\{")
    _ = play("start w join bob den\nstep w 2\nkill w\nleave bob den\nreopen user:bob")
    remove_file("chat/users/zed.json")

    (_, written) = sim.pause_at_file_operation(
      200,
      1h,
      () => play("close room:hall\n".repeat(20)),
      _ => write_file("chat/users/zed.json", "\{"),
    )
    expect written is not none
  })
}
