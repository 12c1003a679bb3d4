// The script language. A script is parsed whole before it runs, so a typo can't cut one short.
import ./records { FileId, Name }
import ./writer { Change, Mark }

pub type Job = write(List<Change>) | mark(Mark) | read(List<FileId>)

// A writer or a reader that `start` names takes no step until the script says so.
pub type Command =
  | run(Job)
  | start(actor: Name, Job)
  | step(actor: Name, count: StepCount)
  | finish(actor: Name)
  | kill(actor: Name)
  | settle
  | cleanup
  | dump

pub type StepCount = Int where it >= 1

const expected_command =
  "expected join, leave, close, reopen, read, start, step, finish, kill, settle, cleanup or dump"

pub table Problem | message: Str {
  not_utf8        | "the line isn't UTF-8"
  unknown_command | expected_command
  bad_control     | "expected start NAME JOB, step NAME [COUNT], finish NAME or kill NAME"
  bad_job         | "only a join, a leave, a close, a reopen or a read can be started"
  extra_words     | "that command stands alone on its line"
  bad_count       | "a count of steps is a whole number, 1 or more"
  already_started | "that name is in use until it's finished or killed"
  not_started     | "no writer or reader of that name is running"
  bad_name        | "a name has 1 to 200 lower-case letters, digits, hyphens and underscores"
  bad_change      | "expected join USER ROOM or leave USER ROOM"
  bad_file        | "expected files to read, such as room:general user:ann"
  bad_mark        | "expected one file to close or reopen, such as room:general"
}

pub data ScriptError { line_number: Int, problem: Problem }

pub ScriptError is Shown {
  fn text(self) -> Text { "line {@line_number}: {@problem.message}" }
}

// A writer is counted where it starts, and not at its steps.
pub fn Command.changes_store(self) -> Bool {
  match self {
    :run(job) | :start(_, job) => job is :write(_) | :mark(_)
    :settle | :cleanup => true
    :step(_, _) | :finish(_) | :kill(_) | :dump => false
  }
}

pub fn parse(source: [u8]) -> List<Command> {
  var commands = List<Command>(), running = Set<Name>(), line_number = 0
  for line in source.split('\n') {
    line_number += 1
    code = without_comment(line).trim()
    if code.is_empty() { continue }
    command = parse_command(code) catch problem { fail ScriptError { line_number, problem } }
    track_names(command, edit running) catch problem { fail ScriptError { line_number, problem } }
    commands.push(command)
  }

  commands
}

// A # within a word isn't a comment, or the room c# would be taken for the room c.
fn without_comment(line: [u8]) -> [u8] {
  for at, byte in line {
    if byte == '#' and (at == 0 or line[at - 1].is_space()) { return line[..at] }
  }

  line
}

fn track_names(command: Command, edit running: Set<Name>) {
  match command {
    :start(actor, _) => if not running.add(actor) { fail Problem.already_started }
    :step(actor, _) => if not running.has(actor) { fail Problem.not_started }
    :finish(actor) | :kill(actor) => if not running.swap_remove(actor) { fail Problem.not_started }
    :run(_) | :settle | :cleanup | :dump => {}
  }
}

fn parse_command(line: [u8]) -> Command {
  text = line.utf8() else fail Problem.not_utf8
  words = text.words().list()
  match words {
    ["join" | "leave" | "close" | "reopen" | "read", ..] => :run(parse_job(words))
    ["start", actor, _, ..] => :start(parse_name(actor), parse_job(words[2..]))
    ["step", actor] => :step(parse_name(actor), 1)
    ["step", actor, count] => :step(parse_name(actor), parse_count(count))
    ["finish", actor] => :finish(parse_name(actor))
    ["kill", actor] => :kill(parse_name(actor))
    ["settle"] => :settle
    ["cleanup"] => :cleanup
    ["dump"] => :dump
    ["settle" | "cleanup" | "dump", ..] => fail Problem.extra_words
    ["start" | "step" | "finish" | "kill", ..] => fail Problem.bad_control
    else => fail Problem.unknown_command
  }
}

fn parse_job(words: [Str]) -> Job {
  match words {
    ["read"] => fail Problem.bad_file
    ["read", ..] => :read(words[1..].map(word => FileId.parse(word) else fail Problem.bad_file))
    ["join" | "leave", ..] => :write(words.join(" ").split(',').map(part => parse_change(part)))
    ["close" | "reopen", ..] => :mark(parse_mark(words))
    else => fail Problem.bad_job
  }
}

fn parse_mark(words: [Str]) -> Mark {
  [verb, word] = words else fail Problem.bad_mark
  file = FileId.parse(word) else fail Problem.bad_mark
  Mark { file, is_closed: verb == "close" }
}

fn parse_change(text: Str) -> Change {
  words = text.words().list()
  [verb, user, room] = words else fail Problem.bad_change
  if verb is not "join" | "leave" { fail Problem.bad_change }
  Change { user: parse_name(user), room: parse_name(room), is_member: verb == "join" }
}

fn parse_name(word: Str) -> Name { Name.of(word) else fail Problem.bad_name }

fn parse_count(word: Str) -> StepCount {
  count = word.to_int() else fail Problem.bad_count
  StepCount.of(count) else fail Problem.bad_count
}
