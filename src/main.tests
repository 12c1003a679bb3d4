// These tests run the real main on a simulated machine.
import random
import sim
import tasks
import server/scenarios { power_loss, read_file, run_command, write_file }
import ./model { ClosingEvent, Event, Model }
import ./random_scripts
import ./scenes/chat { fill_den, find_ann, is_den_closed, move_to_den, move_to_hall }
import ./scenes/disk { back_up, restore }
import ./scenes/playing { answer_in, failure, play, play_in_turn, play_refused }

pub fn with_tool(scene: fn()) { scenarios.run(main, autostart: false, scene) }

test "a script can come from a file or from the command line" with scenarios {
  with_tool(() => {
    write_file("script", "join ann general\nread user:ann\n")
    outcome = run_command(each("chat script", "chat -e 'join ann general' -e 'read user:ann'"))
    expect outcome.stdout.ends_with("  user:ann = [general]\n")
    expect run_command("chat script -e 'read user:ann'").exit_code == 2
  })
}

test "nothing in a script runs if a line is wrong" with scenarios {
  with_tool(() => {
    expect run_command("chat", input: "join ann general\n\njoin bob")
      == failure(2, "line 3: expected join USER ROOM or leave USER ROOM")
    expect run_command("chat", input: "read user:ann") == failure(1, "there is no store in chat")
  })
}

test "a close stands alone on its line" with scenarios {
  with_tool(() => {
    expect run_command("chat", input: "join ann den\nclose room:den, join ann hall\n")
      == failure(2, "line 2: expected one file to close or reopen, such as room:general")
  })
}

test "at the end of a script, reads finish and writers die" with scenarios {
  source = """
    start done read user:bob
    step done 9
    step done
    start r read user:ann
    start w join ann general
    """
  with_tool(() => {
    expect play(source) == """
      done: round 1 reads user:bob: nothing committed
      done: answers in 1 round with 0 repairs
        user:bob = []
      done: has no steps left
      r: round 1 reads user:ann: nothing committed
      r: answers in 1 round with 0 repairs
        user:ann = []
      w: is killed
      """
  })
}

test "a dump shows every version with its siblings" with scenarios {
  with_tool(() => {
    _ = play("join ann den\nstart w leave ann den\nstep w")
    expect play("dump") == """
      room:den t1 committed +ann (siblings: room:den/ann user:ann/den)
      room:den t2 placed -ann (siblings: room:den/ann user:ann/den)
      user:ann t1 committed +den (siblings: room:den/ann user:ann/den)
      """
  })
}

// Runs a script, and has the model check every line that it prints.
fn play_checked(edit model: Model, script: [Text]) {
  outcome = run_command("chat", input: script.join("\n"))
  model.check_run(script, outcome.stdout)
  expect outcome.stderr == "" and outcome.exit_code == model.exit_code
}

// The same, for a series of random scripts on one store.
fn play_random(seed: u64, runs: Int, lines: Int, has_closes: Bool = false) -> Model {
  var rng = random.new(seed), model = Model.new()
  _ = play("settle")  // This creates the store.
  for _ in 0..runs {
    play_checked(edit model, random_scripts.generate(edit rng, lines, has_closes))
    if rng.below(4) == 0 { power_loss() }
  }

  model
}

test "random scripts get the model's answers" (seed: u64) with scenarios {
  with_tool(() => { _ = play_random(seed, runs: 1, lines: 150) })
}

test "random scripts get the model's answers after earlier runs' killed writers" (seed: u64)
    with scenarios {
  with_tool(() => { _ = play_random(seed, runs: 6, lines: 20) })
}

test "a long script gets the model's answers, through repairs, restarts and settling"
    with scenarios {
  with_tool(() => {
    events = play_random(1, runs: 1, lines: 1500).events
    expect events.has_all(Set.of([:restart_after_repair, :same_run_finishes, :same_run_undoes]))
  })
}

test "a long series of runs gets the model's answers, and reaches every kind of event"
    with scenarios {
  with_tool(() => {
    events = play_random(1, runs: 30, lines: 100).events
    expect Event.all.filter(event => not events.has(event)) == []
  })
}

test "random scripts with closes get the model's answers" (seed: u64) with scenarios {
  with_tool(() => { _ = play_random(seed, runs: 3, lines: 60, has_closes: true) })
}

test "random scripts get the model's answers after every room and user is restored" (seed: u64)
    with scenarios {
  with_tool(() => {
    var rng = random.new(seed), model = Model.new()
    for _ in 0..3 {
      play_checked(edit model, random_scripts.killed_writers(edit rng, 2))
      (backup, model_then) = (back_up(), copy model)
      play_checked(edit model, random_scripts.generate(edit rng, rng.below(5), true))
      play_checked(edit model, ["settle"])
      expect read_file("chat/settled_below") is not none
      restore(backup)
      model.restore(model_then)
      for _ in 0..2 {
        play_checked(edit model, random_scripts.generate(edit rng, 12, true))
      }
    }
  })
}

test "a repair is still made after another has replaced the version that called for it"
    with scenarios {
  with_tool(() => {
    _ = play_random(7527910336745924257, runs: 3, lines: 60, has_closes: true)
  })
}

test "a long series of runs with closes gets the model's answers, and reaches every kind of event"
    with scenarios {
  set_time_limit(120s)
  with_tool(() => {
    events = play_random(1, runs: 40, lines: 150, has_closes: true).closing_events
    expect ClosingEvent.all.filter(event => not events.has(event)) == []
  })
}

test "a read doesn't wait for a process that is stuck at any point" with scenarios {
  operation = each(1..=200)
  with_tool(() => {
    _ = play(move_to_den)
    (_, waited) = sim.pause_at_file_operation(
      operation,
      1h,
      () => play(move_to_hall),
      _ => {
        began = Clock.monotonic()
        _ = find_ann()
        Clock.monotonic() - began
      },
    )

    if waited is some(time) { expect time < 1s }
    if operation == 1 { expect waited is not none }
    if operation == 200 { expect waited is none }  // So no operation was left out.
  })
}

test "a read is whole if another process writes and cleans up at any point in it" with scenarios {
  operation = each(1..=40)
  with_tool(() => {
    _ = play("{move_to_den}\nstart w {move_to_hall}\nstep w 4")
    (_, other) = sim.pause_at_file_operation(
      operation,
      1h,
      () => find_ann(),
      _ => play("{move_to_den}\ncleanup"),
    )
    if operation == 40 { expect other is none }
  })
}

// With no user's file in the read, there are no two sides whose check could catch half a move.
fn expect_ann_in_one_room() {
  expect answer_in(play("read room:den room:hall")) is "room:den = [ann]  room:hall = []"
    | "room:den = []  room:hall = [ann]"
}

test "a read is whole if another process drops a write's lists at any point in it" with scenarios {
  later = each("", "leave ann den")
  operation = each(1..=30)
  with_tool(() => {
    _ = play("{move_to_den}\ncleanup")
    (_, other) = sim.pause_at_file_operation(
      operation,
      1h,
      () => expect_ann_in_one_room(),
      _ => play("{move_to_hall}\n{later}\ncleanup"),
    )
    if operation == 1 { expect other is not none }
    if operation == 30 { expect other is none }
  })
}

test "reads are whole while other processes move Ann and clean up" with scenarios {
  set_time_limit(120s)
  moves: List<Text> = [move_to_hall, move_to_den]
  with_tool(() => {
    _ = play(move_to_den)
    _ = simulate(only: [], () => tasks.map_index(4, i => {
      if i < moves.size {
        _ = play_in_turn("{moves[i]}\ncleanup")
      } else {
        for _ in 0..3 { expect_ann_in_one_room() }
        _ = find_ann()
      }
    }))
  })
}

test "processes that write at once lose nothing, while others read" with scenarios {
  scripts: List<Text> = ["join bob yard", "join cy yard\n{move_to_hall}\ncleanup", "join di yard"]
  with_tool(() => {
    _ = play(move_to_den)
    _ = simulate(only: [], () => tasks.map_index(5, i => {
      if i < scripts.size { play_in_turn(scripts[i]) } else { find_ann() }
    }))

    expect answer_in(play("read room:yard")) == "room:yard = [bob, cy, di]"
    expect find_ann() == "hall"
  })
}

test "whatever fails, a write takes effect everywhere or nowhere" with scenarios {
  with_tool(() => {
    _ = play(move_to_den)
    outcome = simulate(() => run_command("chat", input: move_to_hall))
    seen = find_ann()
    if outcome.exit_code == 0 or outcome.stdout.contains("is done") { expect seen == "hall" }

    if each(false, true) { power_loss() }
    _ = play("settle")
    settled = find_ann()
    if seen == "hall" { expect settled == "hall" }

    power_loss()
    expect find_ann() == settled and not play("dump").contains("placed")
  })
}

test "whatever fails, the next write finds what was left unfinished" with scenarios {
  set_time_limit(120s)
  script = each(move_to_hall, "start w {move_to_hall}\nstep w\nsettle\njoin cy yard")
  with_tool(() => {
    _ = play(move_to_den)
    _ = simulate(() => run_command("chat", input: script))
    if each(false, true) { power_loss() }

    // There's no `settle` line, so this only searches if settled_below doesn't say otherwise.
    _ = play("join bob yard")
    _ = find_ann()
    expect not play("dump").contains("placed")
  })
}

test "whatever fails in settling and cleanup, the next attempt has the same outcome"
    with scenarios {
  set_time_limit(120s)
  (steps, room) = each((2, "den"), (3, "hall"), (4, "hall"))
  with_tool(() => {
    _ = play("{move_to_den}\nstart w {move_to_hall}\nstep w {steps}")
    _ = simulate(() => run_command("chat", input: "settle\ncleanup"))
    _ = find_ann()
    _ = play("cleanup")
    expect find_ann() == room and not play("dump").contains("placed")
  })
}

test "whatever fails while a store is created, the next run can use it" with scenarios {
  with_tool(() => {
    _ = simulate(() => run_command("chat", input: move_to_hall))
    _ = play(move_to_den)
    power_loss()
    expect find_ann() == "den"
  })
}

test "a read doesn't wait for a close that is stuck at any point" with scenarios {
  operation = each(1..=200)
  with_tool(() => {
    _ = play(fill_den)
    (_, waited) = sim.pause_at_file_operation(
      operation,
      1h,
      () => play("close room:den"),
      _ => {
        began = Clock.monotonic()
        _ = is_den_closed()
        Clock.monotonic() - began
      },
    )

    if waited is some(time) { expect time < 1s }
    if operation == 1 { expect waited is not none }
    if operation == 200 { expect waited is none }
  })
}

test "no join from another process outlasts a close" with scenarios {
  scripts: List<Text> = ["join cy den", "close room:den\ncleanup", "join di den"]
  with_tool(() => {
    _ = play(fill_den)
    outcomes =
      simulate(only: [], () => tasks.map(scripts, script => { run_command("chat", input: script) }))

    for outcome in outcomes {
      expect outcome.exit_code == if outcome.stdout.contains("is refused") { 3 } else { 0 }
    }

    expect is_den_closed()
    expect answer_in(play("read user:cy user:di")) == "user:cy = []  user:di = []"
  })
}

test "whatever fails, a close takes effect everywhere or nowhere" with scenarios {
  set_time_limit(120s)
  with_tool(() => {
    _ = play(fill_den)
    outcome = simulate(() => run_command("chat", input: "close room:den"))
    was_seen = is_den_closed()
    if outcome.exit_code == 0 or outcome.stdout.contains("is done") { expect was_seen }
    if each(false, true) { power_loss() }

    // This settles first, and is then refused exactly if the close was finished.
    joined = run_command("chat", input: "join ann den")
    is_closed = is_den_closed()
    expect joined.exit_code == if is_closed { 3 } else { 0 }
    if was_seen { expect is_closed }

    power_loss()
    expect is_den_closed() == is_closed and not play("dump").contains("placed")
  })
}

test "whatever fails after a close is done, an earlier writer brings no membership back"
    with scenarios {
  set_time_limit(120s)
  earlier = each("start w join ann den", "join ann den\nstart w leave ann den\nstep w 3")
  with_tool(() => {
    source = "{earlier}\nstart c close room:den\nfinish c\nfinish w\ncleanup"
    outcome = simulate(() => run_command("chat", input: source))
    if not outcome.stdout.lines().any(line => line.starts_with("c: ") and line.ends_with("done")) {
      return
    }

    power_loss()
    for before in ["", "cleanup"] {
      expect answer_in(play("{before}\nread user:ann")) == "user:ann = []"
      expect answer_in(play("read room:den")) == "room:den = [] (closed)"
    }
  })
}

test "whatever fails in a cleanup, no answer changes, and the next one finishes the job"
    with scenarios {
  set_time_limit(120s)
  files = "room:den room:hall user:ann user:bob"
  reads = "read {files}\n{files.words().map(file => "read {file}").join("\n")}"
  with_tool(() => {
    _ = play("{fill_den}, join ann hall\nclose room:den")
    before = play(reads)
    _ = simulate(() => run_command("chat -e cleanup"))
    if each(false, true) { power_loss() }
    expect play(reads) == before
    expect play_refused("join cy den") == "write: is refused, since room:den is closed"

    _ = play("cleanup")
    expect play(reads) == before
    expect play("dump") == """
      room:den t2 committed +* -ann -bob
      room:hall t1 committed +ann
      user:ann t1 committed +hall
      user:ann t2 committed -den
      user:bob t2 committed -den
      """
  })
}
