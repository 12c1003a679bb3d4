// These tests run the real main on a simulated machine.
import random
import server/scenarios { power_loss, read_file, run_command, write_file }
import ./model { ClosingEvent, Event, Model }
import ./random_scripts
import ./scenes/disk { back_up, restore }
import ./scenes/playing { failure, play }

pub fn with_tool(scene: fn()) { scenarios.run(main, autostart: false, scene) }

test "a script can come from a file or from the command line" with scenarios {
  with_tool(() => {
    write_file("script", "join ann general\nread user:ann\n")
    outcome = run_command(each("chat script", "chat -e 'join ann general' -e 'read user:ann'"))
    expect outcome.stdout.ends_with("  user:ann = [general]\n")
    expect run_command("chat script -e 'read user:ann'").exit_code == 2
  })
}

test "nothing in a script runs if a line is wrong" with scenarios {
  with_tool(() => {
    expect run_command("chat", input: "join ann general\n\njoin bob")
      == failure(2, "line 3: expected join USER ROOM or leave USER ROOM")
    expect run_command("chat", input: "read user:ann") == failure(1, "there is no store in chat")
  })
}

test "a close stands alone on its line" with scenarios {
  with_tool(() => {
    expect run_command("chat", input: "join ann den\nclose room:den, join ann hall\n")
      == failure(2, "line 2: expected one file to close or reopen, such as room:general")
  })
}

test "at the end of a script, reads finish and writers die" with scenarios {
  source = """
    start done read user:bob
    step done 9
    step done
    start r read user:ann
    start w join ann general
    """
  with_tool(() => {
    expect play(source) == """
      done: round 1 reads user:bob: nothing committed
      done: answers in 1 round with 0 repairs
        user:bob = []
      done: has no steps left
      r: round 1 reads user:ann: nothing committed
      r: answers in 1 round with 0 repairs
        user:ann = []
      w: is killed
      """
  })
}

test "a dump shows every version with its siblings" with scenarios {
  with_tool(() => {
    _ = play("join ann den\nstart w leave ann den\nstep w")
    expect play("dump") == """
      room:den t1 committed +ann (siblings: room:den/ann user:ann/den)
      room:den t2 placed -ann (siblings: room:den/ann user:ann/den)
      user:ann t1 committed +den (siblings: room:den/ann user:ann/den)
      """
  })
}

// Runs a script, and has the model check every line that it prints.
fn play_checked(edit model: Model, script: [Text]) {
  outcome = run_command("chat", input: script.join("\n"))
  model.check_run(script, outcome.stdout)
  expect outcome.stderr == "" and outcome.exit_code == model.exit_code
}

// The same, for a series of random scripts on one store.
fn play_random(seed: u64, runs: Int, lines: Int, has_closes: Bool = false) -> Model {
  var rng = random.new(seed), model = Model.new()
  _ = play("settle")  // This creates the store.
  for _ in 0..runs {
    play_checked(edit model, random_scripts.generate(edit rng, lines, has_closes))
    if rng.below(4) == 0 { power_loss() }
  }

  model
}

test "random scripts get the model's answers" (seed: u64) with scenarios {
  with_tool(() => { _ = play_random(seed, runs: 1, lines: 150) })
}

test "random scripts get the model's answers after earlier runs' killed writers" (seed: u64)
    with scenarios {
  with_tool(() => { _ = play_random(seed, runs: 6, lines: 20) })
}

test "a long script gets the model's answers, through repairs, restarts and settling"
    with scenarios {
  with_tool(() => {
    events = play_random(1, runs: 1, lines: 1500).events
    expect events.has_all(Set.of([:restart_after_repair, :same_run_finishes, :same_run_undoes]))
  })
}

test "a long series of runs gets the model's answers, and reaches every kind of event"
    with scenarios {
  with_tool(() => {
    events = play_random(1, runs: 30, lines: 100).events
    expect Event.all.filter(event => not events.has(event)) == []
  })
}

test "random scripts with closes get the model's answers" (seed: u64) with scenarios {
  with_tool(() => { _ = play_random(seed, runs: 3, lines: 60, has_closes: true) })
}

test "random scripts get the model's answers after every room and user is restored" (seed: u64)
    with scenarios {
  with_tool(() => {
    var rng = random.new(seed), model = Model.new()
    for _ in 0..3 {
      play_checked(edit model, random_scripts.killed_writers(edit rng, 2))
      (backup, model_then) = (back_up(), copy model)
      play_checked(edit model, random_scripts.generate(edit rng, rng.below(5), true))
      play_checked(edit model, ["settle"])
      expect read_file("chat/settled_below") is not none
      restore(backup)
      model.restore(model_then)
      for _ in 0..2 {
        play_checked(edit model, random_scripts.generate(edit rng, 12, true))
      }
    }
  })
}

test "a repair is still made after another has replaced the version that called for it"
    with scenarios {
  with_tool(() => {
    _ = play_random(7527910336745924257, runs: 3, lines: 60, has_closes: true)
  })
}

test "a long series of runs with closes gets the model's answers, and reaches every kind of event"
    with scenarios {
  set_time_limit(120s)
  with_tool(() => {
    events = play_random(1, runs: 40, lines: 150, has_closes: true).closing_events
    expect ClosingEvent.all.filter(event => not events.has(event)) == []
  })
}
