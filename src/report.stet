// The words in which reads and files are printed.
import ./partition { Partition, Version }
import ./reader { Fetch, Progress, Reader }
import ./records { FileId, Name }
import ./view { View }

// A step shows version numbers but no values, so that it can't be mistaken for part of an answer.
pub fn read_step(file: FileId, progress: Progress) -> Text {
  match progress {
    :saw(latest) => "round 1 reads {file}: {numbers(latest)}"
    :repaired(fetches) => "round 2 repairs {file}: {fetches.map(number).sorted().join(" ")}"
    :restarted(fetch) => "round 2 finds {number(fetch)} cleaned out of {file}, and restarts"
  }
}

fn numbers(latest: Map<Name, Version>) -> Text {
  if latest.is_empty() { return "nothing committed" }
  latest.map((name, version) => "{name}@t{version.txn}").sorted().join(" ")
}

fn number(fetch: Fetch) -> Text { "{fetch.record.name}@t{fetch.txn}" }

// The rounds and repairs are those of the attempt that gave the answer.
pub fn read_summary(reader: Reader) -> Text {
  rounds = if reader.repairs == 0 { "1 round" } else { "2 rounds" }
  summary = "answers in {rounds} with {reader.repairs.with_noun("repair", "repairs")}"
  if reader.restarts == 0 { return summary }
  "{summary}, after {reader.restarts.with_noun("restart", "restarts")}"
}

// Returns a line for each requested file, with a room's members or a user's rooms.
pub fn answer_lines(requested: Set<FileId>, answer: View) -> List<Text> {
  var names = Map.of(requested.keys(), file => (file, List<Text>()))
  for record, version in answer.versions {
    if version.is_member { names[record.file].push(record.name) }
  }

  names.map((file, listed) => "{file} = [{listed.sorted().join(", ")}]")
}

// Returns a line for each transaction that has versions in a file, oldest first.
pub fn dump_lines(file: FileId, partition: Partition) -> List<Text> {
  partition.batches.keys().sorted().map(txn => {
    batch = partition.batches[txn]
    stage = if batch.is_committed { "committed" } else { "placed" }
    values = batch.values.map((name, is_member) => if is_member { "+{name}" } else { "-{name}" })
    siblings = batch.siblings.map(sibling => "{sibling}")
    "{file} t{txn} {stage} {values.join(" ")} (siblings: {siblings.join(" ")})"
  })
}
