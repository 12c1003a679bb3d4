// Helpers that run a script on the store in chat/, and pick apart what it printed.
import server/scenarios { CommandResult, run_command }

// Runs a script that has to succeed, and returns what it printed.
pub fn play(source: Str) -> Text {
  outcome = run_command("chat", input: source)
  expect outcome.stderr == "" and outcome.exit_code == 0
  outcome.stdout.trim_end()
}

// The same, for a script in which a join has to be refused.
pub fn play_refused(source: Str) -> Text {
  outcome = run_command("chat", input: source)
  expect outcome.stderr == "" and outcome.exit_code == 3
  outcome.stdout.trim_end()
}

// As `play`, for a run that may wait for others. `io.lock` says so once it has waited for 10 s.
pub fn play_in_turn(source: Str) -> Text {
  began = Clock.monotonic()
  outcome = run_command("chat", input: source)
  expect outcome.exit_code == 0
  if outcome.stderr != "" {
    expect Clock.monotonic() - began >= 10s and outcome.stderr.count("\n") == 1
    expect outcome.stderr.starts_with("waiting for the lock on chat/")
  }

  outcome.stdout.trim_end()
}

pub fn failure(exit_code: Int, message: Str) -> CommandResult {
  CommandResult { exit_code, stderr: "membership: {message}\n" }
}

pub fn lost_version(record: Str, txn: Int) -> CommandResult {
  failure(1, "the store is damaged: {record} has lost its version t{txn}")
}

pub fn answer_in(printed: Str) -> Text {
  printed.lines().filter(line => line.starts_with("  ")).join("").trim()
}

pub fn number_between(text: Str, start: Str, end: Str) -> Int {
  rest = text.cut_text(start).1 else panic("no such text")
  rest.cut_text(end).0.to_int() else panic("not a number")
}
