// The store's folder: rooms/NAME.json, users/NAME.json, counter.json to number transactions, and
// settled_below to say that none of them is unfinished.
//
// A file is only ever replaced whole, by a rename, so loading one needs no lock. Changing the store
// takes a `LockedStore`, which one process holds at a time.
import file_details
import io
import json { Json }
import system { FileTime }
import ./damage { Damage }
import ./marks { Marks }
import ./partition { Partition }
import ./records { FileId, Name, Side, Txn }

pub type Store { folder: Path }

pub data NoStore { folder: Text }

pub NoStore is Shown {
  fn text(self) -> Text { "there is no store in {@folder}" }
}

// A mistyped folder mustn't pass for a store in which every room is empty.
pub fn Store.open(folder: Path) -> Store {
  store = Store { folder }
  for side in Side.all { store.check_folder(side) }
  store
}

fn Store.check_folder(self, side: Side) {
  if io.stat(@side_path(side))?.kind != :folder { fail NoStore { folder: @folder.display() } }
}

pub fn Store.open_or_create(folder: Path) -> Store {
  if not io.exists("{folder}/counter.json") {
    io.make_folders(folder)
    for side in Side.all { io.make_folders("{folder}/{side.folder}") }
  }

  Store.open(folder)
}

fn Store.side_path(self, side: Side) -> Path { "{@folder}/{side.folder}" }
fn Store.path(self, file: FileId) -> Path { "{@folder}/{file.side.folder}/{file.name}.json" }
fn Store.counter_path(self) -> Path { "{@folder}/counter.json" }
fn Store.settled_path(self) -> Path { "{@folder}/settled_below" }

// A room or a user that has never been written has no versions.
pub fn Store.load(self, file: FileId) -> Partition { @find(file) else Partition.new() }

// Returns none if the file doesn't exist. A file is also missing if its whole folder has gone, and
// that mustn't pass for one that was never written.
pub fn Store.find(self, file: FileId) -> Partition? {
  found = load_json<Partition>(@path(file))
  if found is none { @check_folder(file.side) }
  found
}

// Returns the rooms and then the users. Other files, such as a killed save's, are passed over.
pub fn Store.files(self) -> List<FileId> {
  claim if succeeds {
    every side: Side {
      any io.list_names(folder) returned entries {
        folder == @side_path(side) and every name: Name {
          if entries.has("{name}.json") { result.has(FileId { side, name }) }
        }
      }
    }
  }

  @files_on(:room) + @files_on(:user)
}

fn Store.files_on(self, side: Side) -> List<FileId> {
  claim if succeeds {
    last io.list_names(folder) returned entries
      and folder == @side_path(side)
      and every name: Name {
        if entries.has("{name}.json") { result.has(FileId { side, name }) }
      }
  }

  io.list_names(@side_path(side)).filter_map(entry => {
    FileId { side, name: try Name.of(try entry.strip_suffix(".json")) }
  })
}

// The file that was opened stays whole, even if a writer puts another in its place meanwhile.
fn load_json<T: Json + Owned>(path: Path) -> T? {
  file = file_details.open_regular_file(path) catch io.Error { reason: :missing, .. } {
    return none
  }

  var saved = List<u8>()
  file.read_with(chunk => saved.extend(chunk))
  json.decode_saved<T>(saved) catch e { fail Damage.unreadable(path.display(), "{e}") }
}

data Counter { next_txn: Txn }

Counter is Json {
  is_saved = true
  removed = ["settled_below"]
}

fn Counter.saved_text(self) -> Text { "{json.encode(self)}\n" }

// A run that leaves nothing unfinished writes the counter's number in settled_below, which spares
// the next run from searching the whole store. It adds when counter.json last changed, which no
// copy keeps. So the two stop matching if either or both are restored, and the search then finds
// the numbers that would have been reused.
fn Counter.settled_text(self, changed: FileTime?) -> Text {
  if changed is some(time) { "{@next_txn} {time}\n" } else { "{@next_txn}\n" }
}

// This is the file's ctime. It's none until the store's first transaction.
fn Store.counter_changed(self) -> FileTime? {
  file_details.metadata(@counter_path(), follow: true)?.changed
}

// Whether a run has searched the whole store for leftovers, which are the transactions that earlier
// runs left unfinished.
pub type Search =
  | due     // settled_below doesn't match the counter, so there may well be some.
  | waived  // It matches, so there are none unless a restore has brought them back.
  | done    // The run has searched, and has settled them.

// What a check found in a file. It also had no number that the counter hadn't reached.
pub data Findings {
  is_settled: Bool,  // It has no uncommitted version of a leftover.
  marks: Marks,
}

pub type LockedStore {
  pub readonly store: Store,
  pub readonly search: Search,
  // This run's, whether their writers are alive or dead.
  pub readonly unfinished: Set<Txn> = Set(),
  // The files that this run's writes have had checked, so that they needn't be loaded again.
  pub readonly checked: Map<FileId, Findings> = Map(),
  counter: Counter,
  _lock: io.Lock,
}
  claim every method except [note_finished, note_settled] { @unfinished.has_all(old @unfinished) }
  claim every method except [note_settled] { @search == old @search }
  claim every method {
    every file, was in old @checked {
      @checked.get(file) is some(now) and (now.is_settled or not was.is_settled)
    }
  }
  claim every method except [begin, check, check_once] { identical(@checked, old @checked) }

// Waits until no other process is changing the store.
pub fn Store.lock(self) -> LockedStore {
  claim if succeeds { result.search != :done and result.checked.is_empty() }

  claim if succeeds and result.search != :due {
    last io.read(path, _) returned saved
      and path == @settled_path()
      and last Store.counter_changed returned changed
      and saved == result.counter.settled_text(changed).bytes
  }

  lock = io.lock("{@folder}/")

  // The last holder may have been killed between a rename and its sync. Nothing may be built on a
  // file that a power cut could still take back.
  for side in Side.all { io.sync(@side_path(side)) }

  counter = load_json<Counter>(@counter_path()) else {
    if not @files().is_empty() { fail Damage.no_counter }
    Counter { next_txn: 1 }
  }

  settled_below = io.read(@settled_path()) catch io.Error { reason: :missing, .. } { [] }

  // If this run is killed, the file mustn't be left to vouch for an old copy of the counter. Saving
  // the counter syncs the folder, which makes the removal durable before it matters.
  io.remove(@settled_path(), durable: false)

  is_match = settled_below == counter.settled_text(@counter_changed()).bytes
  LockedStore { store: self, search: if is_match { :waived } else { :due }, counter, _lock: lock }
}

// Fails if the counter has gone back, as it does when an old copy of it is restored.
pub fn LockedStore.load(self, file: FileId) -> Partition {
  claim if succeeds { result.is_all_before(@counter.next_txn) }

  partition = @store.load(file)
  for txn, _ in partition.batches {
    if txn >= @counter.next_txn { fail Damage.counter_behind(file, txn) }
  }

  partition
}

// Loads a file before a write, and remembers what it found. That one load serves the check of the
// counter, the decision to settle and the gate.
pub fn LockedStore.check(edit self, file: FileId) -> Marks {
  claim every other, found in @checked {
    (old @checked).get(other) == found or (succeeds and other == file)
  }

  claim if succeeds {
    last LockedStore.load(_, from) returned partition
      and from == file
      and result.are_those_of(partition)
      and @checked.get(file) is some(found)
      and found.marks == result
      and if found.is_settled and not (old self).is_settled(file) {
        every txn, batch in partition.batches { batch.is_committed or @unfinished.has(txn) }
      }
  }

  partition = @load(file)
  marks = Marks.of(partition)
  is_settled = @is_settled(file)
    or partition.batches.all((txn, batch) => batch.is_committed or @unfinished.has(txn))
  @checked[file] = Findings { is_settled, marks }
  marks
}

// Checks those of the files that the run hasn't checked yet.
pub fn LockedStore.check_once(edit self, files: Set<FileId>) {
  claim if succeeds {
    every file in files {
      (old @checked).has(file)
        or any Store.load(_, from) returned partition {
          from == file and partition.is_all_before(@counter.next_txn)
        }
    }
  }

  for file in files {
    if not @checked.has(file) { _ = @check(file) }
  }
}

// Returns true if the run has made sure that earlier ones left nothing uncommitted in a file.
pub fn LockedStore.is_settled(self, file: FileId) -> Bool {
  @search == :done or (@checked.get(file) is some(found) and found.is_settled)
}

// Returns the number for a transaction that will write `files`. It's saved first, so it's never
// reused. The files are checked before that, so that retrying can't push a bad counter forward.
pub fn LockedStore.begin(edit self, files: Set<FileId>) -> Txn {
  claim if succeeds {
    result == old @counter.next_txn and @counter.next_txn == result + 1
  }

  claim if succeeds { @unfinished.has(result) }
  claim if succeeds {
    any io.save(path, saved, is_durable) returned _ {
      path == @store.counter_path() and saved == @counter.saved_text().bytes and is_durable
    }
  }

  // Nothing that an earlier run left in these files can hide the new versions.
  claim if succeeds {
    every file in files {
      (old @checked).has(file)
        or any Store.load(_, from) returned partition {
          from == file and partition.is_all_before(result)
        }
    }
  }

  claim every file, _ in @checked {
    (old @checked).has(file) or LockedStore.load(_, file) returned _
  }

  @check_once(files)
  txn = @counter.next_txn
  @counter.next_txn = txn.checked_add(1) else fail Damage.no_number_left
  io.save(@store.counter_path(), @counter.saved_text())
  @unfinished.add(txn)
  txn
}

// Notes that a transaction is committed in all of its files.
pub fn LockedStore.note_finished(edit self, txn: Txn) {
  claim @search == old @search and not @unfinished.has(txn)
  claim every other in old @unfinished { other == txn or @unfinished.has(other) }

  @unfinished.swap_remove(txn)
}

// Notes that the whole store has been searched, and all but the `spared` transactions settled.
pub fn LockedStore.note_settled(edit self, spared: Set<Txn>) {
  claim @search == :done and @unfinished == spared

  @search = :done
  @unfinished = spared
}

// Spares the next run its search, if nothing is left to find. Losing the file only costs a search.
pub fn LockedStore.save_settled_below(self) {
  claim before io.save(_, _, _) { @search != :due and @unfinished.is_empty() }

  if @search == :due or not @unfinished.is_empty() { return }
  io.save(@store.settled_path(), @counter.settled_text(@store.counter_changed()), durable: false)
}

// The file is durable when this returns, so files reach the disk in the order that they're saved.
pub fn LockedStore.save(self, file: FileId, partition: Partition) {
  claim if succeeds {
    any io.save(path, saved, is_durable) returned _ {
      path == @store.path(file) and saved == "{json.encode(partition)}\n".bytes and is_durable
    }
  }

  io.save(@store.path(file), "{json.encode(partition)}\n")
}

pub fn LockedStore.update<R, E>(self, file: FileId, change: fn(edit Partition) -> R fails E) -> R {
  var partition = @load(file)
  outcome = change(edit partition)
  @save(file, partition)
  outcome
}
