// The words of each line that a script prints. The session puts a writer's or a reader's name
// before the lines that are about one.
import ./partition { Partition, Version }
import ./reader { Reader, Restart }
import ./records { FileId, Name, Record, RecordName, Txn, VersionId, mark_name }
import ./settling { Settlement }
import ./tally { Tally }
import ./view { View }
import ./writer

pub const no_steps_left = "has no steps left"
pub const killed = "is killed"

pub fn write_step(txn: Txn, file: FileId, progress: writer.Progress) -> Text {
  match progress {
    :placed => "places t{txn} in {file}"
    :committed => "commits t{txn} in {file}"
  }
}

pub fn write_done(txn: Txn) -> Text { "t{txn} is done" }
pub fn refusal(closed: FileId) -> Text { "is refused, since {closed} is closed" }

// A step shows version numbers but no values, so that it can't be mistaken for part of an answer.
pub fn read_step(file: FileId, progress: reader.Progress) -> List<Text> {
  match progress {
    :saw(latest) => ["round 1 reads {file}: {numbers(latest)}"]
    :repaired(ids) => [repairs(file, ids)]
    :restarted(cause, []) => [restart(cause)]
    :restarted(cause, ids) => [repairs(file, ids), restart(cause)]
  }
}

fn repairs(file: FileId, ids: [VersionId]) -> Text {
  "round 2 repairs {file}: {ids.map(number).sorted().join(" ")}"
}

fn restart(cause: Restart) -> Text {
  match cause {
    :cleaned_out(id) => "round 2 finds {number(id)} cleaned out of {id.record.file}, and restarts"
    :maybe_cleaned_out(id) => out_of_date(id.record.file)
    :closed_with_members(file) => out_of_date(file)
  }
}

fn out_of_date(file: FileId) -> Text { "finds {file} out of date, and restarts" }

fn numbers(latest: Map<RecordName, Version>) -> Text {
  if latest.is_empty() { return "nothing committed" }
  latest.map((name, version) => "{name}@t{version.txn}").sorted().join(" ")
}

fn number(id: VersionId) -> Text { "{id.record.name}@t{id.txn}" }

// The rounds and repairs are those of the attempt that gave the answer.
pub fn read_summary(reader: Reader) -> Text {
  rounds = if reader.repairs == 0 { "1 round" } else { "2 rounds" }
  summary = "answers in {rounds} with {reader.repairs.with_noun("repair", "repairs")}"
  if reader.restarts == 0 { return summary }
  "{summary}, after {reader.restarts.with_noun("restart", "restarts")}"
}

// A room has a user exactly when that user has the room.
pub spec fn members_agree(by_file: Map<FileId, List<Name>>) -> Bool {
  every room, users in by_file {
    every user, rooms in by_file {
      if room.side == :room and user.side == :user { users.has(user.name) == rooms.has(room.name) }
    }
  }
}

// Returns each requested room's members and each requested user's rooms.
pub fn members(requested: Set<FileId>, answer: View) -> Map<FileId, List<Name>> {
  claim result.keys() == requested.keys()
  claim if answer.sides_agree(requested) { members_agree(result) }
  claim every file, names in result { names.is_empty() or answer.has_any_member(file) }
  claim every file, names in result {
    names.is_sorted() and every name: Name {
      names.count_of(name) == if answer.has_member(file, name) { 1 } else { 0 }
    }
  }

  var found = Map.of(requested.keys(), file => (file, List<Name>()))
  for record, version in answer.versions {
    invariant every file, names in found {
      every name: Name {
        names.count_of(name)
          == if answer.has_member(file, name) and not _rest.has(Record { file, name }) {
            1
          } else {
            0
          }
      }
    }

    if version.value and record.name != mark_name { found[record.file].push(record.name) }
  }

  by_file = Map.of(requested.keys(), file => (file, found[file].sorted()))
  prove every file, names in by_file {
    every name: Name {
      names.count_of(name) == if answer.has_member(file, name) { 1 } else { 0 }
    }
  }

  prove every file, names in by_file {
    every name: Name { names.has(name) == answer.has_member(file, name) }
  }

  prove every file, names in by_file { names.is_empty() or answer.has_member(file, names[0]) }
  prove every room in requested {
    every user in requested {
      if room.side == :room and user.side == :user {
        Record { file: room, name: user.name }.mirror() == Record { file: user, name: room.name }
          and Record { file: user, name: room.name }.mirror()
            == Record { file: room, name: user.name }
      }
    }
  }

  prove if answer.sides_agree(requested) {
    every room in requested {
      every user in requested {
        if room.side == :room and user.side == :user {
          answer.has_member(room, user.name) == answer.has_member(user, room.name)
        }
      }
    }
  }

  by_file
}

pub fn answer_line(file: FileId, names: [Name], is_closed: Bool) -> Text {
  "  {file} = [{names.join(", ")}]{if is_closed { " (closed)" } else { "" }}"
}

pub const nothing_to_settle = "settle: finds nothing to do"

pub fn settling_line(txn: Txn, settlement: Settlement) -> Text {
  verb = if settlement.verdict == :finish { "finishes" } else { "undoes" }
  "settle: {verb} t{txn} in {settlement.files.map(file => "{file}").join(" ")}"
}

pub fn cleanup_lines(tally: Tally) -> List<Text> {
  var lines = tally.removed.map((file, count) => {
    "cleanup: removes {count.with_noun("version", "versions")} from {file}"
  })

  dropped = tally.count_dropped()
  if dropped > 0 {
    transactions = dropped.with_noun("transaction", "transactions")
    lines.push("cleanup: drops the sibling lists of {transactions}")
  }

  if lines.is_empty() { ["cleanup: finds nothing to do"] } else { lines }
}

// Returns a line for each transaction that has versions in a file, oldest first.
pub fn dump_lines(file: FileId, partition: Partition) -> List<Text> {
  partition.batches.keys().sorted().map(txn => {
    batch = partition.batches[txn]
    stage = if batch.is_committed { "committed" } else { "placed" }
    values = batch.values.map((name, value) => if value { "+{name}" } else { "-{name}" })
    line = "{file} t{txn} {stage} {values.join(" ")}"
    siblings = batch.siblings.map(sibling => "{sibling}")
    if siblings.is_empty() { line } else { "{line} (siblings: {siblings.join(" ")})" }
  })
}
