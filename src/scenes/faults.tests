// Scenes with a kill, a power cut or a failing disk at any point of a run.
import server/scenarios { power_loss, run_command }
import ../main { with_tool }
import ./chat { fill_den, find_ann, is_den_closed, move_to_den, move_to_hall }
import ./playing { answer_in, play, play_refused }

test "whatever fails while a store is created, the next run can use it" with scenarios {
  with_tool(() => {
    _ = simulate(() => run_command("chat", input: move_to_hall))
    _ = play(move_to_den)
    power_loss()
    expect find_ann() == "den"
  })
}

test "whatever fails, a write takes effect everywhere or nowhere" with scenarios {
  with_tool(() => {
    _ = play(move_to_den)
    outcome = simulate(() => run_command("chat", input: move_to_hall))
    seen = find_ann()
    if outcome.exit_code == 0 or outcome.stdout.contains("is done") { expect seen == "hall" }

    if each(false, true) { power_loss() }
    _ = play("settle")
    settled = find_ann()
    if seen == "hall" { expect settled == "hall" }

    power_loss()
    expect find_ann() == settled and not play("dump").contains("placed")
  })
}

test "whatever fails, the next write finds what was left unfinished" with scenarios {
  set_time_limit(120s)
  script = each(move_to_hall, "start w {move_to_hall}\nstep w\nsettle\njoin cy yard")
  with_tool(() => {
    _ = play(move_to_den)
    _ = simulate(() => run_command("chat", input: script))
    if each(false, true) { power_loss() }

    // There's no `settle` line, so this only searches if settled_below doesn't say otherwise.
    _ = play("join bob yard")
    _ = find_ann()
    expect not play("dump").contains("placed")
  })
}

test "whatever fails, a close takes effect everywhere or nowhere" with scenarios {
  set_time_limit(120s)
  with_tool(() => {
    _ = play(fill_den)
    outcome = simulate(() => run_command("chat", input: "close room:den"))
    was_seen = is_den_closed()
    if outcome.exit_code == 0 or outcome.stdout.contains("is done") { expect was_seen }
    if each(false, true) { power_loss() }

    // This settles first, and is then refused exactly if the close was finished.
    joined = run_command("chat", input: "join ann den")
    is_closed = is_den_closed()
    expect joined.exit_code == if is_closed { 3 } else { 0 }
    if was_seen { expect is_closed }

    power_loss()
    expect is_den_closed() == is_closed and not play("dump").contains("placed")
  })
}

test "whatever fails after a close is done, an earlier writer brings no membership back"
    with scenarios {
  set_time_limit(120s)
  earlier = each("start w join ann den", "join ann den\nstart w leave ann den\nstep w 3")
  with_tool(() => {
    source = "{earlier}\nstart c close room:den\nfinish c\nfinish w\ncleanup"
    outcome = simulate(() => run_command("chat", input: source))
    if not outcome.stdout.lines().any(line => line.starts_with("c: ") and line.ends_with("done")) {
      return
    }

    power_loss()
    for before in ["", "cleanup"] {
      expect answer_in(play("{before}\nread user:ann")) == "user:ann = []"
      expect answer_in(play("read room:den")) == "room:den = [] (closed)"
    }
  })
}

test "whatever fails in settling and cleanup, the next attempt has the same outcome"
    with scenarios {
  set_time_limit(120s)
  (steps, room) = each((2, "den"), (3, "hall"), (4, "hall"))
  with_tool(() => {
    _ = play("{move_to_den}\nstart w {move_to_hall}\nstep w {steps}")
    _ = simulate(() => run_command("chat", input: "settle\ncleanup"))
    _ = find_ann()
    _ = play("cleanup")
    expect find_ann() == room and not play("dump").contains("placed")
  })
}

test "whatever fails in a cleanup, no answer changes, and the next one finishes the job"
    with scenarios {
  set_time_limit(120s)
  files = "room:den room:hall user:ann user:bob"
  reads = "read {files}\n{files.words().map(file => "read {file}").join("\n")}"
  with_tool(() => {
    _ = play("{fill_den}, join ann hall\nclose room:den")
    before = play(reads)
    _ = simulate(() => run_command("chat -e cleanup"))
    if each(false, true) { power_loss() }
    expect play(reads) == before
    expect play_refused("join cy den") == "write: is refused, since room:den is closed"

    _ = play("cleanup")
    expect play(reads) == before
    expect play("dump") == """
      room:den t2 committed +* -ann -bob
      room:hall t1 committed +ann
      user:ann t1 committed +hall
      user:ann t2 committed -den
      user:bob t2 committed -den
      """
  })
}
