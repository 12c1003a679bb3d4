import ./helpers { file_id, file_with, record }

const in_room = "room:general/ann"
const in_user = "user:ann/general"

// A reader that has finished round 1, and saw t1 in the room's file but not in the user's.
fn reader_with_a_gap() -> Reader {
  var reader = Reader.new([file_id("user:ann"), file_id("room:general")])
  _ = reader.step(Partition.new())
  _ = reader.step(file_with(in_room, committed: [1]))
  reader
}

test "a read whose files agree needs one round" {
  var reader = Reader.new([file_id("user:ann"), file_id("room:general")])
  _ = reader.step(file_with(in_user, committed: [1], placed: [2]))
  _ = reader.step(file_with(in_room, committed: [1], placed: [2]))
  expect reader.answer() is some(answer) and answer.versions.all((_, version) => version.txn == 1)
  expect reader.repairs == 0
}

test "round 2 fetches the very version that is missing, whatever has happened since" {
  var reader = reader_with_a_gap()
  expect reader.answer() is none and reader.next_file() == file_id("user:ann")

  file = each(file_with(in_user, placed: [1]), file_with(in_user, committed: [1, 2]))
  expect reader.step(file) == :repaired([Fetch { record: record(in_user), txn: 1 }])
  expect reader.answer() is some(answer)
    and answer.versions.get(record(in_user)) == Version { txn: 1, is_member: true }
  expect reader.repairs == 1
}

test "a read starts again if the version that it needs was cleaned up" {
  var reader = reader_with_a_gap()
  expect reader.step(file_with(in_user, committed: [2])) is :restarted(_)
  expect reader.answer() is none and reader.restarts == 1

  _ = reader.step(file_with(in_user, committed: [2]))
  _ = reader.step(file_with(in_room, committed: [2]))
  expect reader.answer() is some(answer) and answer.versions.all((_, version) => version.txn == 2)
}

test "a version that is gone with no committed successor is damage, and isn't retried" {
  var reader = reader_with_a_gap()
  file = each(Partition.new(), file_with(in_user, placed: [2]))
  expect reader.step(file) fails LostVersion { txn: 1, .. }
}
