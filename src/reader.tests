import ./helpers { file_id, file_with, record, without_lists }

const in_room = "room:general/ann"
const in_user = "user:ann/general"

// A reader that has finished round 1, and saw t1 in the room's file but not in the user's.
fn reader_with_a_gap() -> Reader {
  var reader = Reader.new([file_id("user:ann"), file_id("room:general")])
  _ = reader.step(Partition.new())
  _ = reader.step(file_with(in_room, committed: [1]))
  reader
}

test "a read whose files agree needs one round" {
  var reader = Reader.new([file_id("user:ann"), file_id("room:general")])
  _ = reader.step(file_with(in_user, committed: [1], placed: [2]))
  _ = reader.step(file_with(in_room, committed: [1], placed: [2]))
  expect reader.answer() is some(answer) and answer.versions.all((_, version) => version.txn == 1)
  expect reader.repairs == 0
}

test "round 2 fetches the very version that is missing, whatever has happened since" {
  var reader = reader_with_a_gap()
  expect reader.answer() is none and reader.next_file() == file_id("user:ann")

  file = each(file_with(in_user, placed: [1]), file_with(in_user, committed: [1, 2]))
  expect reader.step(file) == :repaired([VersionId { record: record(in_user), txn: 1 }])
  expect reader.answer() is some(answer)
    and answer.versions.get(record(in_user)) == Version { txn: 1, value: true }
  expect reader.repairs == 1
}

test "a read starts again if the version that it needs was cleaned up" {
  var reader = reader_with_a_gap()
  expect reader.step(file_with(in_user, committed: [2])) is :restarted(:cleaned_out(_), [])
  expect reader.answer() is none and reader.restarts == 1

  _ = reader.step(file_with(in_user, committed: [2]))
  _ = reader.step(file_with(in_room, committed: [2]))
  expect reader.answer() is some(answer) and answer.versions.all((_, version) => version.txn == 2)
}

test "a version that is gone with no committed successor is damage, and isn't retried" {
  var reader = reader_with_a_gap()
  file = each(Partition.new(), file_with(in_user, placed: [2]))
  expect reader.step(file) fails Damage.lost_version(VersionId { txn: 1, .. })
}

const room_mark = "room:general/*"

// Returns the room's file, with versions of Ann's membership and of the mark.
fn room_with(ann: [Txn], marks: [Txn]) -> Partition {
  var room = file_with(in_room, committed: ann)
  for txn, batch in file_with(room_mark, committed: marks).batches { room.batches[txn] = batch }
  room
}

// A reader that saw the room closed by t1 and then Ann's join, t3, which it has yet to fetch.
fn reader_behind_a_join() -> Reader {
  var reader = Reader.new([file_id("room:general"), file_id("user:ann")])
  _ = reader.step(room_with(ann: [], marks: [1]))
  _ = reader.step(file_with(in_user, committed: [3]))
  reader
}

test "a read starts again if it has a join, but not the reopen before it" {
  room = room_with(ann: [3], marks: [1, 2])
  var reader = reader_behind_a_join()
  join = VersionId { record: record(in_room), txn: 3 }
  expect reader.step(room) == :restarted(:closed_with_members(file_id("room:general")), [join])
  expect reader.answer() is none and reader.restarts == 1 and reader.repairs == 0

  _ = reader.step(room)
  expect reader.step(file_with(in_user, committed: [3])) is :saw(_)
  expect reader.answer() is some(answer) and not answer.is_closed(file_id("room:general"))
}

test "a join with no reopen before it is damage, and isn't retried" {
  var reader = reader_behind_a_join()
  expect reader.step(room_with(ann: [3], marks: [1])) is :repaired(_)
  expect reader.answer() fails Damage.closed_with_members(_)
}

// Takes round 1, with `user` for the user's file and then t3 with no list in the room's. The
// recheck finds `user_now`.
fn Reader.meet_dropped_list(edit self, user: Partition, user_now: Partition) {
  _ = @step(user)
  _ = @step(without_lists(file_with(in_room, committed: [3]), [3]))
  expect @answer() is none and @is_rechecking()
  @recheck(user_now)
  expect not @is_rechecking()
}

test "a file that was taken too early is repaired, although the list is gone" {
  var reader = Reader.new([file_id("user:ann"), file_id("room:general")])
  user_now = without_lists(file_with(in_user, committed: [3, 4]), [3])
  reader.meet_dropped_list(each(Partition.new(), file_with(in_user, committed: [2])), user_now)
  expect reader.step(user_now) == :repaired([VersionId { record: record(in_user), txn: 3 }])
  expect reader.answer() is some(answer) and answer.versions.all((_, version) => version.txn == 3)
}

test "a read starts again if both the list and the version that it named are gone" {
  var reader = Reader.new([file_id("user:ann"), file_id("room:general")])
  user_now = Partition { ..file_with(in_user, committed: [4]), removals: 1 }
  reader.meet_dropped_list(Partition.new(), user_now)
  expect reader.step(user_now)
    == :restarted(:maybe_cleaned_out(VersionId { record: record(in_user), txn: 3 }), [])
}

test "other writes to an earlier file don't hold up a read, if nothing was removed from it" {
  var reader = Reader.new([file_id("user:bob"), file_id("room:general")])
  user_now = Partition { ..file_with("user:bob/hall", committed: [4]), removals: 7 }
  reader.meet_dropped_list(Partition { ..Partition.new(), removals: 7 }, user_now)
  expect reader.answer() is not none and reader.restarts == 0
}

test "a transaction with no list restarts a read only once" {
  var reader = Reader.new([file_id("user:bob"), file_id("room:general")])
  user_now = Partition { ..file_with("user:bob/hall", committed: [4]), removals: 1 }
  reader.meet_dropped_list(Partition.new(), user_now)
  expect reader.step(user_now) is :restarted(:maybe_cleaned_out(_), [])

  _ = reader.step(user_now)
  _ = reader.step(without_lists(file_with(in_room, committed: [3]), [3]))
  expect reader.answer() is not none
}
