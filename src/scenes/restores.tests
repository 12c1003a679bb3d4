// Scenes in which every room and user, or else the counter, is put back from a backup.
import random
import server/scenarios { read_file, run_command, write_file }
import ../main { with_tool }
import ../model { Model }
import ../random_scripts
import ./chat { move_to_hall }
import ./disk { back_up, contents, counter_path, restore, settled_path }
import ./modeled { play_checked }
import ./playing { failure, number_between, play }

// Leaves a script's killed writers in a store whose settled_below says that there are none.
fn play_and_restore(source: Str) {
  _ = play(source)
  backup = back_up()
  _ = play("settle")
  restore(backup)
}

test "a close settles a restored join first" with scenarios {
  with_tool(() => {
    play_and_restore("start w join ann den\nstep w 2")
    expect play("close room:den\nsettle\nread user:ann\nread room:den") == """
      settle: finishes t1 in room:den user:ann
      write: places t2 in room:den
      write: places t2 in user:ann
      write: commits t2 in room:den
      write: commits t2 in user:ann
      write: t2 is done
      settle: finds nothing to do
      read: round 1 reads user:ann: den@t2
      read: answers in 1 round with 0 repairs
        user:ann = []
      read: round 1 reads room:den: *@t2 ann@t2
      read: answers in 1 round with 0 repairs
        room:den = [] (closed)
      """
  })
}

test "a restored killed close is undone, and refuses no join" with scenarios {
  with_tool(() => {
    play_and_restore("join ann den\nstart c close room:den\nstep c")
    expect play("join bob den") == """
      settle: undoes t2 in room:den
      write: places t3 in room:den
      write: places t3 in user:bob
      write: commits t3 in room:den
      write: commits t3 in user:bob
      write: t3 is done
      """
  })
}

test "a restored half-committed leave doesn't outlast a close" with scenarios {
  with_tool(() => {
    play_and_restore("join ann den, join bob den\nstart w leave bob den\nstep w 3")
    expect play("close room:den\nread user:bob") == """
      settle: finishes t2 in user:bob
      write: places t3 in room:den
      write: places t3 in user:ann
      write: commits t3 in room:den
      write: commits t3 in user:ann
      write: t3 is done
      read: round 1 reads user:bob: den@t2
      read: answers in 1 round with 0 repairs
        user:bob = []
      """
  })
}

test "a restored writer is settled by a close, a cleanup or a write that meets it" with scenarios {
  (line, settles) = each(
    ("cleanup", true),
    ("close user:cy", true),
    ("start c close user:cy", true),
    ("reopen user:ann", true),
    ("leave ann pub", true),
    ("start w join bob pub, join ann pub", true),
    ("join bob hall, leave ann pub", true),  // This is then refused.
    ("join bob hall", false),
    ("join bob den", false),
    ("reopen room:den", false),
    ("read user:ann", false),
  )
  with_tool(() => {
    play_and_restore("close room:hall\nstart w join ann den\nstep w 3")
    outcome = run_command("chat", input: line)
    expect outcome.stderr == ""
    expect outcome.stdout.starts_with("settle: finishes t2 in user:ann\n") == settles
  })
}

test "a script's own writers wait while a restored one is settled" with scenarios {
  source = """
    start a join bob hall
    step a 2
    kill a
    start b join cy hall
    step b
    kill b
    start slow join di hall
    step slow
    start c close room:hall
    step c 3
    settle
    """
  with_tool(() => {
    play_and_restore("start w join ann den\nstep w 2")
    expect play(source) == """
      a: places t2 in room:hall
      a: places t2 in user:bob
      a: is killed
      b: places t3 in room:hall
      b: is killed
      slow: places t4 in room:hall
      settle: finishes t1 in room:den user:ann
      c: places t5 in room:hall
      c: places t5 in user:bob
      c: places t5 in user:di
      settle: finishes t2 in room:hall user:bob
      settle: undoes t3 in room:hall
      c: is killed
      slow: is killed
      """
  })
}

test "random scripts get the model's answers after every room and user is restored" (seed: u64)
    with scenarios {
  with_tool(() => {
    var rng = random.new(seed), model = Model.new()
    for _ in 0..3 {
      play_checked(edit model, random_scripts.killed_writers(edit rng, 2))
      (backup, model_then) = (back_up(), copy model)
      play_checked(edit model, random_scripts.generate(edit rng, rng.below(5), true))
      play_checked(edit model, ["settle"])
      expect read_file(settled_path) is not none
      restore(backup)
      model.restore(model_then)
      for _ in 0..2 {
        play_checked(edit model, random_scripts.generate(edit rng, 12, true))
      }
    }
  })
}

test "a counter that has gone back by one refuses a write to other files" with scenarios {
  with_tool(() => {
    _ = play("join bob den\njoin ann den, join ann hall")
    write_file(counter_path, `{"next_txn":2}`)
    expect run_command("chat", input: "join cy pub")
      == failure(1, "the store is damaged: room:den has t2, which counter.json hasn't reached")
  })
}

test "nothing is written with an old counter, until it's mended" with scenarios {
  // The first would be hidden by t3, and the second would reuse t2 in other files.
  change = each("join cy hall", "join di yard")
  later = each("leave cy hall", "start w leave cy hall\nstep w")
  with_tool(() => {
    _ = play("join ann den")
    backup = back_up([counter_path])
    _ = play("join bob attic\n{later}")
    restore(backup, [counter_path])

    before = play("dump")
    for _ in 0..3 {
      expect run_command("chat", input: change)
        == failure(1, "the store is damaged: room:attic has t2, which counter.json hasn't reached")
    }

    expect play("dump") == before
    write_file(counter_path, `{"next_txn":4}`)
    expect play("join cy hall\nread room:hall").ends_with("room:hall = [cy]")
  })
}

fn back_up_counter_and_settled_below() -> Map<Text, Text> {
  backup = back_up([counter_path, settled_path])
  expect backup.size == 2
  backup
}

test "a write that an old counter would hide is refused, even if settled_below is as old"
    with scenarios {
  with_tool(() => {
    _ = play("join ann den")
    backup = back_up_counter_and_settled_below()
    _ = play("join bob den\nleave cy hall")
    restore(backup, backup.keys())

    before = play("dump")
    expect run_command("chat", input: "join di yard, join cy hall")
      == failure(1, "the store is damaged: room:den has t2, which counter.json hasn't reached")
    for _ in 0..3 {
      expect run_command("chat", input: "join cy hall").exit_code == 1
    }

    expect play("dump") == before
  })
}

test "no number is reused if the counter and settled_below are both put back" with scenarios {
  with_tool(() => {
    _ = play("join ann den")
    backup = back_up_counter_and_settled_below()
    _ = play("join bob attic")
    restore(backup, backup.keys())

    // As a second t2, this would get the first one's siblings, and Ann would be in neither room.
    source = "start w {move_to_hall}\nstep w 4\nread room:attic room:den room:hall"
    expect run_command("chat", input: source)
      == failure(1, "the store is damaged: room:attic has t2, which counter.json hasn't reached")
  })
}

test "after a restore, a write has a number above all the store's, or is refused" (seed: u64)
    with scenarios {
  with_tool(() => {
    var rng = random.new(seed)
    _ = play("join ann den")
    backup = back_up_counter_and_settled_below()
    _ = play(random_scripts.generate(edit rng, 10).join("\n"))
    for path, _ in backup {
      if rng.below(4) > 0 { restore(backup, [path]) }
    }

    numbers = play("dump").lines().map(line => number_between(line, " t", " "))
    next = number_between(contents(counter_path), ":", "}")
    outcome = run_command("chat", input: "join di yard")
    if numbers.all(number => number < next) {
      expect outcome.exit_code == 0 and outcome.stdout.ends_with("write: t{next} is done\n")
    } else {
      expect outcome.exit_code == 1 and outcome.stdout == ""
      expect outcome.stderr.ends_with("which counter.json hasn't reached\n")
    }
  })
}
