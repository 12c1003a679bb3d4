// Refuses joins to closed files. A close only ends the memberships that it knew of when it started,
// so no other may be begun from that moment on.
import ./partition { Partition }
import ./records { FileId, Record, Txn, mark_name }
import ./store { LockedStore }
import ./writer { Change }

// One run's. It relies on the lock, which keeps other runs from closing anything meanwhile.
pub type Gate {
  // These have started, but their files don't show it yet.
  unplaced_closes: Map<Txn, FileId> = Map(),
  // These were found open, and no close of them has started since. A join needn't load them again.
  open: Set<FileId> = Set(),
}

pub fn Gate.new() -> Gate { Gate {} }

pub fn Gate.note_close(edit self, txn: Txn, file: FileId) {
  claim @unplaced_closes.get(txn) == file and not @open.has(file)

  @unplaced_closes[txn] = file
  @open.swap_remove(file)
}

// Notes that a writer has taken a step or been killed. If it's a close, its file now says all that
// there is to know, since that's the first that it visits.
pub fn Gate.forget(edit self, txn: Txn) { @unplaced_closes.swap_remove(txn) }

// Returns the first closed file that a transaction would join.
pub fn Gate.find_closed(edit self, edit locked: LockedStore, changes: [Change]) -> FileId? {
  claim locked.search == old locked.search
  claim every file: FileId {
    if (old locked).is_settled(file) { locked.is_settled(file) }
  }

  // Each file is judged by its own contents.
  claim before Gate.is_closed(_, file, given) {
    last LockedStore.check(_, from) returned loaded and from == file and identical(given, loaded)
  }

  claim if succeeds and result is some(closed) {
    joined_files(changes).has(closed) and Gate.is_closed(_, closed, _) returned true
  }

  claim if succeeds and result is none { @open.has_all(joined_files(changes)) }
  claim every file in @open {
    (old @open).has(file) or Gate.is_closed(_, file, _) returned false
  }

  for file in joined_files(changes) {
    if @open.has(file) { continue }
    @inspect(edit locked, file)
    if not @open.has(file) { return file }
  }

  none
}

// Has the store check a file, and remembers it if it's open, so that one load serves both.
pub fn Gate.inspect(edit self, edit locked: LockedStore, file: FileId) {
  if not @is_closed(file, locked.check(file)) { @open.add(file) }
}

// A close counts as soon as it starts, but a reopen only once it's committed.
fn Gate.is_closed(self, file: FileId, partition: Partition) -> Bool {
  claim result == any txn: Txn {
    (@unplaced_closes.get(txn) == file or partition.value_at(mark_name, txn) == true)
      and not any later, _ in partition.batches { later >= txn and has_reopen(partition, later) }
  }

  reopened = newest_reopen(partition)
  @unplaced_closes.any((txn, own) => own == file and txn > reopened)
    or partition.batches.any((txn, batch) => batch.values.get(mark_name) == true and txn > reopened)
}

spec fn has_reopen(partition: Partition, txn: Txn) -> Bool {
  partition.has_committed(mark_name, txn) and partition.value_at(mark_name, txn) == false
}

// Returns the number of the newest committed reopen, or 0 if there's none.
fn newest_reopen(partition: Partition) -> Int {
  claim result == 0 or (result >= 1 and has_reopen(partition, result))
  claim every txn, _ in partition.batches {
    if has_reopen(partition, txn) { txn <= result }
  }

  var newest = 0
  for txn, batch in partition.batches {
    if batch.is_committed and batch.values.get(mark_name) == false { newest = max(newest, txn) }
  }

  newest
}

spec fn is_last(changes: [Change], at: Int) -> Bool {
  0 <= at < changes.size and every later in at + 1..changes.size {
    changes[later].room_side() != changes[at].room_side()
  }
}

// Returns the files of each join that no later leave cancels, in order, with each room first.
fn joined_files(changes: [Change]) -> Set<FileId> {
  claim every at, change in changes {
    if change.is_member and is_last(changes, at) {
      result.has(change.room_side().file) and result.has(change.user_side().file)
    }
  }

  claim every file in result {
    any at, change in changes {
      change.is_member
        and is_last(changes, at)
        and (file == change.room_side().file or file == change.user_side().file)
    }
  }

  last = last_changes(changes)
  var files = Set<FileId>()
  for change in changes {
    if not change.is_member or not changes[last[change.room_side()]].is_member { continue }
    files.add(change.room_side().file)
    files.add(change.user_side().file)
  }

  files
}

// Returns the position of the last change to each membership.
fn last_changes(changes: [Change]) -> Map<Record, Int> {
  claim every change in changes { result.has(change.room_side()) }
  claim every record, at in result { is_last(changes, at) and changes[at].room_side() == record }

  var last = Map<Record, Int>()
  for at, change in changes {
    invariant every record, found in last {
      0 <= found < at
        and changes[found].room_side() == record
        and every later in found + 1..at { changes[later].room_side() != record }
    }

    last[change.room_side()] = at
  }

  last
}
