import ./helpers { file_id, file_with }

const ann_joins = Change { user: "ann", room: "general", is_member: true }

// Runs t1 on empty files. Returns a line for each step, and the files.
fn write(changes: [Change]) -> (List<Text>, Map<FileId, Partition>) {
  var writer = Writer.new(1, changes), steps = List<Text>(), files = Map<FileId, Partition>()
  while writer.next_file() is some(file) {
    progress = writer.step(edit files.get_or_insert(file, Partition.new()))
    steps.push("{progress.name} {file}")
  }

  (steps, files)
}

test "every file gets its versions before any is committed" {
  (steps, files) = write([ann_joins, Change { user: "bob", room: "general", is_member: false }])
  expect steps == [
    "placed room:general",
    "placed user:ann",
    "placed user:bob",
    "committed room:general",
    "committed user:ann",
    "committed user:bob",
  ]

  in_room = files[file_id("room:general")].batches[1]
  expect in_room.values.get("ann") == true and in_room.values.get("bob") == false
  expect in_room.siblings.size == 4
  expect files[file_id("user:bob")].batches[1].siblings == in_room.siblings
}

test "the last change to a membership counts, on both sides" {
  (_, files) = write([Change { ..ann_joins, is_member: false }, ann_joins])
  expect files[file_id("room:general")] == file_with("room:general/ann", committed: [1])
  expect files[file_id("user:ann")] == file_with("user:ann/general", committed: [1])
}

test "a writer stops if its number has been used before" {
  var writer = Writer.new(1, [ann_joins]), file = file_with("room:general/bob", committed: [1])
  expect writer.step(edit file) fails Damage.interference(_, _)
  expect file == file_with("room:general/bob", committed: [1])
}

test "a writer stops if the versions that it placed have gone" {
  var writer = Writer.new(1, [ann_joins]), files = List.filled(3, Partition.new())
  _ = writer.step(edit files[0])
  _ = writer.step(edit files[1])
  expect writer.step(edit files[2]) fails Damage.interference(_, _)
}
