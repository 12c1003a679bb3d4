// Refuses joins to closed files. A close only ends the memberships that it knew of when it started,
// so no other may be begun from that moment on.
import ./marks { Marks, has_close, has_reopen }
import ./partition { Partition }
import ./records { FileId, Record, Txn }
import ./store { LockedStore }
import ./writer { Change }

// One run's. It relies on the lock, which keeps other runs from closing anything meanwhile.
pub type Gate {
  // These have started, but their files don't show it yet.
  unplaced_closes: Map<Txn, FileId> = Map(),
  // A close of each of these has started, and the file hasn't been found open since. So the marks
  // that the store remembers for it may be old.
  in_doubt: Set<FileId> = Set(),
}

pub fn Gate.new() -> Gate { Gate {} }

pub fn Gate.note_close(edit self, txn: Txn, file: FileId) {
  claim @unplaced_closes.get(txn) == file and @in_doubt.has(file)

  @unplaced_closes[txn] = file
  @in_doubt.add(file)
}

// Notes that a writer has taken a step or been killed. If it's a close, its file now says all that
// there is to know, since that's the first that it visits.
pub fn Gate.forget(edit self, txn: Txn) { @unplaced_closes.swap_remove(txn) }

// Returns the first closed file that a transaction would join.
pub fn Gate.find_closed(edit self, edit locked: LockedStore, changes: [Change]) -> FileId? {
  claim locked.search == old locked.search
  claim every file: FileId {
    if (old locked).is_settled(file) { locked.is_settled(file) }
  }

  // Each file is judged by its own contents.
  claim before Gate.is_closed(_, file, given) {
    last LockedStore.check(_, from) returned marks and from == file and given == marks
  }

  claim if succeeds and result is some(closed) {
    joined_files(changes).has(closed) and Gate.is_closed(_, closed, _) returned true
  }

  claim if succeeds and result is none {
    every file in joined_files(changes) { @is_known_open(locked, file) }
  }

  claim every file in old @in_doubt {
    @in_doubt.has(file) or Gate.is_closed(_, file, _) returned false
  }

  for file in joined_files(changes) {
    if @is_known_open(locked, file) { continue }
    if @is_closed(file, locked.check(file)) { return file }
    @in_doubt.swap_remove(file)
  }

  none
}

// A join needn't load such a file again.
fn Gate.is_known_open(self, locked: LockedStore, file: FileId) -> Bool {
  claim if result {
    not @in_doubt.has(file)
      and locked.checked.get(file) is some(found)
      and not Gate.new().is_closed(file, found.marks)
  }

  not @in_doubt.has(file)
    and locked.checked.get(file) is some(found)
    and found.marks.newest_close <= found.marks.newest_reopen
}

// A close counts as soon as it starts, but a reopen only once it's committed.
fn Gate.is_closed(self, file: FileId, marks: Marks) -> Bool {
  claim every partition: Partition {
    if marks.are_those_of(partition) {
      result == any txn: Txn {
        (@unplaced_closes.get(txn) == file or has_close(partition, txn))
          and not any later, _ in partition.batches {
            later >= txn and has_reopen(partition, later)
          }
      }
    }
  }

  marks.newest_close > marks.newest_reopen
    or @unplaced_closes.any((txn, own) => own == file and txn > marks.newest_reopen)
}

spec fn is_last(changes: [Change], at: Int) -> Bool {
  0 <= at < changes.size and every later in at + 1..changes.size {
    changes[later].room_side() != changes[at].room_side()
  }
}

// Returns the files of each join that no later leave cancels, in order, with each room first.
fn joined_files(changes: [Change]) -> Set<FileId> {
  claim every at, change in changes {
    if change.is_member and is_last(changes, at) {
      result.has(change.room_side().file) and result.has(change.user_side().file)
    }
  }

  claim every file in result {
    any at, change in changes {
      change.is_member
        and is_last(changes, at)
        and (file == change.room_side().file or file == change.user_side().file)
    }
  }

  last = last_changes(changes)
  var files = Set<FileId>()
  for change in changes {
    if not change.is_member or not changes[last[change.room_side()]].is_member { continue }
    files.add(change.room_side().file)
    files.add(change.user_side().file)
  }

  files
}

// Returns the position of the last change to each membership.
fn last_changes(changes: [Change]) -> Map<Record, Int> {
  claim every change in changes { result.has(change.room_side()) }
  claim every record, at in result { is_last(changes, at) and changes[at].room_side() == record }

  var last = Map<Record, Int>()
  for at, change in changes {
    invariant every record, found in last {
      0 <= found < at
        and changes[found].room_side() == record
        and every later in found + 1..at { changes[later].room_side() != record }
    }

    last[change.room_side()] = at
  }

  last
}
