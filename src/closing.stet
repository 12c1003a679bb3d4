// What a close has to end. It never waits for an earlier writer, but writes a leave with a higher
// number over whatever that writer may yet commit.
import ./partition { Partition }
import ./records { FileId, Name, Record, mark_name }
import ./writer { Change }

// Returns a close's leaves, in name order: one for each of the file's members, and one for each
// name that's `pending` in an unfinished transaction.
pub fn leaves(file: FileId, partition: Partition, pending: Set<Name>) -> List<Change> {
  claim every name: Name {
    if partition.reads_true(name) or pending.has(name) {
      any change in result { change.writes(Record { file, name }) }
    }
  }

  claim every change in result {
    not change.is_member and any name: Name {
      change.writes(Record { file, name }) and (partition.reads_true(name) or pending.has(name))
    }
  }

  members_of(partition).union(pending).keys().sorted().map(name => leave(file, name))
}

fn members_of(partition: Partition) -> Set<Name> {
  claim every name: Name { result.has(name) == partition.reads_true(name) }

  var names = Set<Name>()
  for name, version in partition.latest() {
    if name != mark_name and version.value { names.add(name) }
  }

  names
}

fn leave(file: FileId, name: Name) -> Change {
  claim result.writes(Record { file, name }) and not result.is_member

  match file.side {
    :room => Change { user: name, room: file.name, is_member: false }
    :user => Change { user: file.name, room: name, is_member: false }
  }
}
