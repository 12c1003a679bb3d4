// What a close has to end. It never waits for an earlier writer, but writes a leave with a higher
// number over whatever that writer may yet commit.
import ./partition { Partition }
import ./records { FileId, Name, mark_name }
import ./writer { Change }

// Returns a close's leaves, in name order: one for each name that the file lists, and one for each
// that's `pending` in an unfinished transaction.
pub fn leaves(file: FileId, partition: Partition, pending: Set<Name>) -> List<Change> {
  var names = copy pending
  for name, version in partition.latest() {
    if name != mark_name and version.is_member { names.add(name) }
  }

  names.keys().sorted().map(name => leave(file, name))
}

fn leave(file: FileId, name: Name) -> Change {
  match file.side {
    :room => Change { user: name, room: file.name, is_member: false }
    :user => Change { user: file.name, room: name, is_member: false }
  }
}
