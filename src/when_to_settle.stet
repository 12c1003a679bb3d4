// When a run settles: before a job, before a cleanup, and at a `settle` line. How a transaction is
// settled is in settling.stet.
//
// Whoever held the lock before is gone, and so are its writers. What they left unfinished are the
// run's "leftovers". Finding those takes a search of the whole store, so a run avoids it if it can.
part of session

fn Session.settle_before_job(edit self, job: Job) {
  claim if succeeds {
    match job {
      :read(_) => true
      :write(changes) => @has_settled(changes, none)
      :mark(mark) if mark.is_closed => @has_settled_all()
      :mark(mark) => @has_settled([], mark)
    }
  }

  must_settle = match job {
    :read(_) => false
    :write(changes) => may_have_leftovers(edit @held(), affected_files(changes, none))
    // A close has to know of leftovers in any file, and not just in those that it will write.
    :mark(mark) if mark.is_closed => @held().search != :done
    :mark(mark) => may_have_leftovers(edit @held(), affected_files([], mark))
  }

  if must_settle { @settle_leftovers() }
}

// A restore can make settled_below wrong, so a write doesn't take its word for its own files.
fn may_have_leftovers(edit locked: LockedStore, files: Set<FileId>) -> Bool {
  match locked.search {
    :due => true
    :waived => {
      locked.check_once(files)
      not files.all(file => locked.is_settled(file))
    }
    :done => false
  }
}

// Returns a census with no leftovers. Cleanup needs one anyway, so unless a search is due, that's
// what shows whether there's anything to settle.
fn Session.settle_before_cleanup(edit self) -> Census {
  claim if succeeds {
    every id in result.committed { was_seen_committed(id) }
  }

  if @held().search == :due { @settle_leftovers() }
  census = Census.of(@held())
  if not census.has_leftovers(@held()) { return census }

  @settle_leftovers()
  settled = Census.of(@held())
  if settled.has_leftovers(@held()) { fail Damage.still_unsettled }
  settled
}

// Only a `settle` line settles this run's own killed writers too.
fn Session.settle_on_request(edit self) {
  if @settle(waiting: Set()) == 0 { Console.print(report.nothing_to_settle) }
}

// This run's killed writers are left waiting.
fn Session.settle_leftovers(edit self) {
  claim before settling.settle(locked, txn, _) { not locked.unfinished.has(txn) }
  claim if succeeds { @has_settled_all() }

  _ = @settle(waiting: @held().unfinished)
}

// Settles each unfinished transaction that's neither running nor `waiting`, and returns how many
// there were.
fn Session.settle(edit self, waiting: Set<Txn>) -> Size {
  // A slow writer is never taken for a dead one, and its transaction still counts as unfinished.
  claim before settling.settle(_, txn, _) { not (old self).is_running(txn) }
  claim before LockedStore.note_settled(_, spared) {
    every txn: Txn {
      spared.has(txn) == ((old self).is_running(txn) or waiting.has(txn))
    }
  }

  // All the others that the search found are settled, each in the files that it was found to
  // affect.
  claim before settling.settle(_, txn, affected) {
    last settling.find_unfinished returned found and found.get(txn) == affected
  }

  claim before LockedStore.note_settled(_, spared) {
    last settling.find_unfinished returned found
      and every txn, _ in found { spared.has(txn) or settling.settle(_, txn) returned _ }
  }

  claim if succeeds { LockedStore.note_settled called }

  spared = @running().union(waiting)
  abandoned = settling.find_unfinished(@held()).filter((txn, _) => not spared.has(txn))
  oldest_first = abandoned.keys().sorted()
  prove every txn, _ in abandoned { oldest_first.has(txn) }
  for at, txn in oldest_first {
    invariant every done in oldest_first[..at] { settling.settle(_, done) returned _ }

    settlement = settling.settle(@held(), txn, abandoned[txn])
    Console.print(report.settling_line(txn, settlement))
  }

  @held().note_settled(spared)
  @killed.retain(writer => waiting.has(writer.txn))
  abandoned.size
}

spec fn Session.is_running(self, txn: Txn) -> Bool {
  any _, actor in @actors {
    actor is :writer(writer) and writer.txn == txn and writer.next_file() is not none
  }
}

fn Session.running(self) -> Set<Txn> {
  claim every txn: Txn { result.has(txn) == @is_running(txn) }

  var running = Set<Txn>()
  for _, actor in @actors {
    if actor is :writer(writer) and not actor.is_done() { running.add(writer.txn) }
  }

  running
}

// No search is due, and no leftover has an uncommitted version in a transaction's files.
spec fn Session.has_settled(self, changes: [Change], mark: Mark?) -> Bool {
  @locked is some(locked) and locked.search != :due and every file: FileId {
    if affects(changes, mark, file) { locked.is_settled(file) }
  }
}

// Nor in any other.
spec fn Session.has_settled_all(self) -> Bool { @locked is some(locked) and locked.search == :done }
