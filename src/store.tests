import system { FakeDisk }
import ./helpers { file_id, file_with }

with Fs, Disk, FileInfo, FileControl = FakeDisk.new()

fn store_with_a_room() -> Store {
  store = Store.open_or_create("chat")
  var locked = store.lock()
  txn = locked.begin(Set())
  locked.update(file_id("room:general"), (edit file) => file = file_with("room:general/ann", [txn]))
  store
}

test "a saved file reads back, and one that was never saved is empty" {
  _ = store_with_a_room()
  store = Store.open("chat")
  expect store.load(file_id("room:general")) == file_with("room:general/ann", [1])
  expect store.load(file_id("user:general")) == Partition.new()
}

test "any contents read back from any file" (file: FileId, partition: Partition) {
  store = Store.open_or_create("chat")
  store.lock().save(file, partition)
  expect store.load(file) == partition and store.files() == [file]
}

test "numbers carry on from one holder of the lock to the next" {
  var locked = store_with_a_room().lock()
  expect locked.begin(Set()) == 2 and locked.begin(Set()) == 3
}

test "no number is given for a file that has it or a higher one, however often it's asked for" {
  var locked = store_with_a_room().lock()
  locked.save(file_id("user:ann"), file_with("user:ann/general", placed: [each(2, 3)]))
  files = Set.of([file_id("room:general"), file_id("user:ann")])
  for _ in 0..3 { expect locked.begin(files) fails Damage.counter_behind(_, _) }
}

test "the next holder has to search unless every transaction was finished or settled" {
  (ending, is_due) = each(("finish", false), ("settle", false), ("spare", true), ("", true))
  store = Store.open_or_create("chat")
  var locked = store.lock()
  locked.note_settled(Set())
  txn = locked.begin(Set())
  match ending {
    "finish" => locked.note_finished(txn)
    "settle" => locked.note_settled(Set())
    "spare" => locked.note_settled(Set.of([txn]))
    else => {}
  }

  locked.save_settled_below()
  _ = take locked
  expect store.lock().search == if is_due { :due } else { :waived }
}

test "a listing passes over files that aren't the store's" {
  store = store_with_a_room()
  io.save("chat/rooms/notes.txt", "")
  io.save("chat/users/.ann.json", "")
  expect store.files() == [file_id("room:general")]
}

test "a missing store, a damaged file and a lost counter aren't taken for empty ones" {
  expect Store.open("chat") fails NoStore { .. }

  store = store_with_a_room()
  io.save("chat/rooms/general.json", each("", "\{}", `{"batches":[[1,`))
  expect store.load(file_id("room:general")) fails Damage.unreadable(_, _)

  io.remove("chat/counter.json")
  expect store.lock() fails Damage.no_counter
}

test "a store that is moved after it was opened isn't taken for an empty one" {
  store = store_with_a_room()
  io.rename("chat", "elsewhere")
  expect store.load(file_id("room:general")) fails NoStore { .. }
}

test "a link that leads nowhere isn't taken for a folder with no rooms" {
  store = store_with_a_room()
  io.rename("chat/rooms", "chat/moved")
  file_details.make_symlink("gone", "chat/rooms")
  expect Store.open("chat") fails NoStore { .. }
  expect store.load(file_id("room:general")) fails NoStore { .. }
}
