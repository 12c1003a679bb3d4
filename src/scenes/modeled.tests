// Scenes of random scripts, whose every line of output the slow model checks.
import random
import server/scenarios { power_loss, run_command }
import ../main { with_tool }
import ../model { ClosingEvent, Event, Model }
import ../random_scripts
import ./playing { play }

// Runs a script, and has the model check every line that it prints.
pub fn play_checked(edit model: Model, script: [Text]) {
  outcome = run_command("chat", input: script.join("\n"))
  model.check_run(script, outcome.stdout)
  expect outcome.stderr == "" and outcome.exit_code == model.exit_code
}

// The same, for a series of random scripts on one store.
fn play_random(seed: u64, runs: Int, lines: Int, has_closes: Bool = false) -> Model {
  var rng = random.new(seed), model = Model.new()
  _ = play("settle")  // This creates the store.
  for _ in 0..runs {
    play_checked(edit model, random_scripts.generate(edit rng, lines, has_closes))
    if rng.below(4) == 0 { power_loss() }
  }

  model
}

test "random scripts get the model's answers" (seed: u64) with scenarios {
  with_tool(() => { _ = play_random(seed, runs: 1, lines: 150) })
}

test "random scripts get the model's answers after earlier runs' killed writers" (seed: u64)
    with scenarios {
  with_tool(() => { _ = play_random(seed, runs: 6, lines: 20) })
}

test "a long script gets the model's answers, through repairs, restarts and settling"
    with scenarios {
  with_tool(() => {
    events = play_random(1, runs: 1, lines: 1500).events
    expect events.has_all(Set.of([:restart_after_repair, :same_run_finishes, :same_run_undoes]))
  })
}

test "a long series of runs gets the model's answers, and reaches every kind of event"
    with scenarios {
  with_tool(() => {
    events = play_random(1, runs: 30, lines: 100).events
    expect Event.all.filter(event => not events.has(event)) == []
  })
}

test "random scripts with closes get the model's answers" (seed: u64) with scenarios {
  with_tool(() => { _ = play_random(seed, runs: 3, lines: 60, has_closes: true) })
}

test "a long series of runs with closes gets the model's answers, and reaches every kind of event"
    with scenarios {
  set_time_limit(120s)
  with_tool(() => {
    events = play_random(1, runs: 40, lines: 150, has_closes: true).closing_events
    expect ClosingEvent.all.filter(event => not events.has(event)) == []
  })
}
