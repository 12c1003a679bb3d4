import ./helpers { file_id, file_with, record }

const in_room = "room:general/ann"
const in_user = "user:ann/general"

// A reader that has finished round 1, and saw t1 in the room's file but not in the user's.
fn reader_with_a_gap() -> Reader {
  var reader = Reader.new([file_id("user:ann"), file_id("room:general")])
  _ = reader.step(Partition.new())
  _ = reader.step(file_with(in_room, committed: [1]))
  reader
}

test "a read whose files agree needs one round" {
  var reader = Reader.new([file_id("user:ann"), file_id("room:general")])
  _ = reader.step(file_with(in_user, committed: [1], placed: [2]))
  _ = reader.step(file_with(in_room, committed: [1], placed: [2]))
  expect reader.answer() is some(answer) and answer.versions.all((_, version) => version.txn == 1)
  expect reader.repairs == 0
}

test "round 2 fetches the very version that is missing, whatever has happened since" {
  var reader = reader_with_a_gap()
  expect reader.answer() is none and reader.next_file() == file_id("user:ann")

  file = each(file_with(in_user, placed: [1]), file_with(in_user, committed: [1, 2]))
  expect reader.step(file) == :repaired([Fetch { record: record(in_user), txn: 1 }])
  expect reader.answer() is some(answer)
    and answer.versions.get(record(in_user)) == Version { txn: 1, is_member: true }
  expect reader.repairs == 1
}

test "a read starts again if the version that it needs was cleaned up" {
  var reader = reader_with_a_gap()
  expect reader.step(file_with(in_user, committed: [2])) is :restarted(_)
  expect reader.answer() is none and reader.restarts == 1

  _ = reader.step(file_with(in_user, committed: [2]))
  _ = reader.step(file_with(in_room, committed: [2]))
  expect reader.answer() is some(answer) and answer.versions.all((_, version) => version.txn == 2)
}

test "a version that is gone with no committed successor is damage, and isn't retried" {
  var reader = reader_with_a_gap()
  file = each(Partition.new(), file_with(in_user, placed: [2]))
  expect reader.step(file) fails LostVersion { txn: 1, .. }
}

const room_mark = "room:general/*"

// Returns the room's file, with versions of Ann's membership and of the mark.
fn room_with(ann: [Txn], marks: [Txn]) -> Partition {
  var room = file_with(in_room, committed: ann)
  for txn, batch in file_with(room_mark, committed: marks).batches { room.batches[txn] = batch }
  room
}

// A reader that saw the room closed by t1 and then Ann's join, t3, and has repaired it from `room`.
fn reader_that_repaired(room: Partition) -> Reader {
  var reader = Reader.new([file_id("room:general"), file_id("user:ann")])
  _ = reader.step(room_with(ann: [], marks: [1]))
  _ = reader.step(file_with(in_user, committed: [3]))
  expect reader.restart_if_out_of_date() is none
  expect reader.step(room) is :repaired(_)
  reader
}

test "a read starts again if it has a join, but not the reopen before it" {
  room = room_with(ann: [3], marks: [1, 2])
  var reader = reader_that_repaired(room)
  expect reader.restart_if_out_of_date() == file_id("room:general")
  expect reader.answer() is none and reader.restarts == 1 and reader.repairs == 0

  _ = reader.step(room)
  _ = reader.step(file_with(in_user, committed: [3]))
  expect reader.restart_if_out_of_date() is none
  expect reader.answer() is some(answer) and not answer.is_closed(file_id("room:general"))
}

test "a join with no reopen before it is damage, and isn't retried" {
  var reader = reader_that_repaired(room_with(ann: [3], marks: [1]))
  expect reader.restart_if_out_of_date() is none
  expect reader.answer() fails ClosedWithMembers { .. }
}
