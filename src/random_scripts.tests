// Writes random scripts. There are only four memberships, so that most transactions overlap.
import random

const users: List<Text> = ["ann", "bob"]
const rooms: List<Text> = ["den", "hall"]
const files: List<Text> = ["user:ann", "user:bob", "room:den", "room:hall"]

// These lines restart nearly any read that still has a repair to make.
const supersede_everything: List<Text> = [
  "join ann den, leave ann hall, leave bob den, join bob hall",
  "cleanup",
]

pub fn generate(edit rng: random.Rng, length: Int, has_closes: Bool = false) -> List<Text> {
  // The first read meets what earlier runs left behind, before anything has settled it.
  var running = Set<Text>(), script: List<Text> = [any_read(edit rng)]
  while script.size < length {
    if rng.below(10) == 0 { script.extend(supersede_everything) }
    if has_closes and rng.below(5) == 0 { script.extend(closing_lines(edit rng)) }
    script.push(any_line(edit rng, edit running, has_closes))
  }

  script
}

// Each writer is killed somewhere between its first step and its end.
pub fn killed_writers(edit rng: random.Rng, count: Int) -> List<Text> {
  var script = List<Text>()
  for _ in 0..count {
    script.append(["start w {any_write(edit rng, true)}", "step w {1 + rng.below(6)}", "kill w"])
  }

  script
}

// These keep most files open and full, leave a close unsettled, or put a slow read out of date by a
// leave and a close.
fn closing_lines(edit rng: random.Rng) -> List<Text> {
  if rng.below(2) == 0 {
    everyone = "join ann den, join ann hall, join bob den, join bob hall"
    return files.map(file => "reopen {file}") + [everyone]
  }

  if rng.below(4) == 0 {
    return ["start c close {files[rng.below(4)]}", "step c {1 + rng.below(5)}", "kill c"]
  }

  closed = files[rng.below(4)]
  others = files.filter(file => file != closed)
  [
    "start slow read {closed} {others[rng.below(3)]}",
    "step slow",
    "leave {users[rng.below(2)]} {rooms[rng.below(2)]}",
    "close {closed}",
    "finish slow",
  ]
}

fn any_line(edit rng: random.Rng, edit running: Set<Text>, has_closes: Bool) -> Text {
  match rng.below(40) {
    0..=3 => any_write(edit rng, has_closes)
    4 => any_read(edit rng)
    5..=6 => "settle"
    7..=10 => "cleanup"
    11 => "dump"
    12..=22 => writer_line(edit rng, edit running, has_closes)
    else => reader_line(edit rng, edit running)
  }
}

fn writer_line(edit rng: random.Rng, edit running: Set<Text>, has_closes: Bool) -> Text {
  name = "w{rng.below(3)}"
  if running.add(name) { return "start {name} {any_write(edit rng, has_closes)}" }
  if rng.below(5) < 3 { return "step {name} {1 + rng.below(4)}" }
  running.swap_remove(name)
  if rng.below(3) == 0 { "finish {name}" } else { "kill {name}" }
}

// Readers mostly go one file at a time, in both rounds, so anything can come between two repairs.
fn reader_line(edit rng: random.Rng, edit running: Set<Text>) -> Text {
  name = "r{rng.below(3)}"
  if running.add(name) { return "start {name} {any_read(edit rng)}" }
  if rng.below(10) > 0 { return "step {name}" }
  running.swap_remove(name)
  if rng.below(5) == 0 { "kill {name}" } else { "finish {name}" }
}

fn any_write(edit rng: random.Rng, has_closes: Bool) -> Text {
  if has_closes and rng.below(2) == 0 {
    return "{if rng.below(3) == 0 { "reopen" } else { "close" }} {files[rng.below(4)]}"
  }

  var changes = List<Text>()
  for _ in 0..=rng.below(3) {
    verb = if rng.below(2) == 0 { "join" } else { "leave" }
    changes.push("{verb} {users[rng.below(2)]} {rooms[rng.below(2)]}")
  }

  changes.join(", ")
}

fn any_read(edit rng: random.Rng) -> Text {
  var requested = copy files
  rng.shuffle(edit requested)
  requested.truncate(2 + rng.below(3))
  "read {requested.join(" ")}"
}
