// What a close has to end. It never waits for an earlier writer, but writes a leave with a higher
// number over whatever that writer may yet commit.
import ./partition { Partition }
import ./records { FileId, Name, Record, mark_name }
import ./writer { Change }

// Returns a close's leaves, in name order: one for each name that the file lists, and one for each
// that's `pending` in an unfinished transaction.
pub fn leaves(file: FileId, partition: Partition, pending: Set<Name>) -> List<Change> {
  claim every name: Name {
    if partition.lists(name) or pending.has(name) {
      any change in result { change.writes(Record { file, name }) }
    }
  }

  claim every change in result {
    not change.is_member and any name: Name {
      change.writes(Record { file, name }) and (partition.lists(name) or pending.has(name))
    }
  }

  listed(partition).union(pending).keys().sorted().map(name => leave(file, name))
}

fn listed(partition: Partition) -> Set<Name> {
  claim every name: Name { result.has(name) == partition.lists(name) }

  var names = Set<Name>()
  for name, version in partition.latest() {
    if name != mark_name and version.is_member { names.add(name) }
  }

  names
}

fn leave(file: FileId, name: Name) -> Change {
  claim result.writes(Record { file, name }) and not result.is_member

  match file.side {
    :room => Change { user: name, room: file.name, is_member: false }
    :user => Change { user: file.name, room: name, is_member: false }
  }
}
