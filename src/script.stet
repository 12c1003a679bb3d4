// The script language. A script is parsed whole before it runs, so a typo can't cut one short.
import ./records { FileId, Name }
import ./writer { Change }

pub type Job = write(List<Change>) | read(List<FileId>)
pub type Command = | run(Job)

pub table Problem | message: Str {
  not_utf8        | "the line isn't UTF-8"
  unknown_command | "expected join, leave or read"
  bad_name        | "a name has 1 to 200 lower-case letters, digits, hyphens and underscores"
  bad_change      | "expected join USER ROOM or leave USER ROOM"
  bad_file        | "expected files to read, such as room:general user:ann"
}

pub data ScriptError { line_number: Int, problem: Problem }

pub ScriptError is Shown {
  fn text(self) -> Text { "line {@line_number}: {@problem.message}" }
}

pub fn Command.changes_store(self) -> Bool {
  match self {
    :run(job) => job is :write(_)
  }
}

pub fn parse(source: [u8]) -> List<Command> {
  var commands = List<Command>(), line_number = 0
  for line in source.split('\n') {
    line_number += 1
    code = line.cut('#').0.trim()
    if code.is_empty() { continue }
    command = parse_command(code) catch problem { fail ScriptError { line_number, problem } }
    commands.push(command)
  }

  commands
}

fn parse_command(line: [u8]) -> Command {
  text = line.utf8() else fail Problem.not_utf8
  :run(parse_job(text.words().list()))
}

fn parse_job(words: [Str]) -> Job {
  match words {
    ["read"] => fail Problem.bad_file
    ["read", ..] => :read(words[1..].map(word => FileId.parse(word) else fail Problem.bad_file))
    ["join" | "leave", ..] => :write(words.join(" ").split(',').map(part => parse_change(part)))
    else => fail Problem.unknown_command
  }
}

fn parse_change(text: Str) -> Change {
  words = text.words().list()
  [verb, user, room] = words else fail Problem.bad_change
  if verb is not "join" | "leave" { fail Problem.bad_change }
  Change { user: parse_name(user), room: parse_name(room), is_member: verb == "join" }
}

fn parse_name(word: Str) -> Name { Name.of(word) else fail Problem.bad_name }
