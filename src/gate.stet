// Refuses joins to closed files. A close only ends the memberships that it knew of when it started,
// so no other may be begun from that moment on.
import ./partition { Partition }
import ./records { FileId, Record, Txn, mark_name }
import ./store { LockedStore }
import ./writer { Change }

// One run's. It relies on the lock, which keeps other runs from closing anything meanwhile.
pub type Gate {
  // These have started, but their files don't show it yet.
  unplaced_closes: Map<Txn, FileId> = Map(),
  // These were found open, and no close of them has started since. A join needn't load them again.
  open: Set<FileId> = Set(),
}

pub fn Gate.new() -> Gate { Gate {} }

pub fn Gate.note_close(edit self, txn: Txn, file: FileId) {
  @unplaced_closes[txn] = file
  @open.swap_remove(file)
}

// Notes that a writer has taken a step or been killed. If it's a close, its file now says all that
// there is to know, since that's the first that it visits.
pub fn Gate.forget(edit self, txn: Txn) { @unplaced_closes.swap_remove(txn) }

// Returns the first closed file that a transaction would join.
pub fn Gate.find_closed(edit self, edit locked: LockedStore, changes: [Change]) -> FileId? {
  for file in joined_files(changes) {
    if @open.has(file) { continue }
    if @is_closed(file, locked.check(file)) { return file }
    @open.add(file)
  }

  none
}

// A close counts as soon as it starts, but a reopen only once it's committed.
fn Gate.is_closed(self, file: FileId, partition: Partition) -> Bool {
  reopened = newest_reopen(partition)
  @unplaced_closes.any((txn, own) => own == file and txn > reopened)
    or partition.batches.any((txn, batch) => batch.values.get(mark_name) == true and txn > reopened)
}

// Returns the number of the newest committed reopen, or 0 if there's none.
fn newest_reopen(partition: Partition) -> Int {
  var newest = 0
  for txn, batch in partition.batches {
    if batch.is_committed and batch.values.get(mark_name) == false { newest = max(newest, txn) }
  }

  newest
}

// Returns the files of each join that no later leave cancels, in order, with each room first.
fn joined_files(changes: [Change]) -> Set<FileId> {
  var is_joined = Map<Record, Bool>()
  for change in changes { is_joined[change.room_side()] = change.is_member }

  var files = Set<FileId>()
  for change in changes {
    if not change.is_member or not is_joined[change.room_side()] { continue }
    files.add(change.room_side().file)
    files.add(change.user_side().file)
  }

  files
}
