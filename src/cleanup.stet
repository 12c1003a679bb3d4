// Removes superseded versions, and drops the sibling lists of finished transactions. Readers leave
// no trace in the store, so cleanup can't spare what a read is about to need. That read restarts if
// it's a version, and rechecks its files if it's a list.
import ./census { Census, was_seen_committed }
import ./damage { Damage }
import ./history { History, file_follows }
import ./partition { Batch, Partition }
import ./records { FileId, Record, RecordName, Txn, VersionId }
import ./store { LockedStore, Store }
import ./tally { Tally }

// The census has to be fresh, and to show nothing that earlier runs left unfinished.
pub fn run(locked: LockedStore, census: Census) -> Tally {
  proved require locked.unfinished.has_all(census.unfinished)

  // Nothing is removed or dropped until every finished transaction's list is accounted for.
  claim before clean_file(_, given, _, _) {
    identical(given, census) and were_gone_versions_counted(census)
  }

  // No file is passed over.
  claim if succeeds {
    last Store.files returned files and every file in files { clean_file(_, _, file, _) returned _ }
  }

  claim never uses LockedStore.save except [save_raised_removals, clean_file]

  account_for_gone(locked, census)
  var tally = Tally.new()
  for file in locked.store.files() {
    invariant were_gone_versions_counted(census)  // The prover is slow to find this by itself.

    clean_file(locked, census, file, edit tally)
  }

  tally
}

fn clean_file(locked: LockedStore, census: Census, file: FileId, edit tally: Tally) {
  // Exactly the transactions that the census found are spared, and it has every list that goes.
  claim before cleaned(given, spared) { spared == census.unfinished and census.has_lists_of(given) }

  // Nothing is saved but the cleaned file, and that always is, unless it was clean already.
  claim before LockedStore.save(_, _, saved) {
    last Store.load returned loaded
      and last cleaned(given, _) returned kept
      and identical(given, loaded)
      and identical(kept, saved)
  }

  claim if succeeds { was_cleaned(file) }
  claim after cleaned(given, _) returned kept {
    kept == given or LockedStore.save(_, _, kept) called
  }

  partition = locked.load(file)
  check_lists(file, partition, census)
  kept = cleaned(partition, census.unfinished)
  if kept != partition { locked.save(file, kept) }
  tally.add_file(file, partition, kept)
}

// The version was committed in its file, or the file had a newer one and has counted it as removed.
spec fn was_accounted_for(id: VersionId) -> Bool { was_seen_committed(id) or was_counted(id) }

spec fn was_counted(id: VersionId) -> Bool {
  any save_raised_removals(_, file, ids) returned _ { file == id.record.file and ids.has(id) }
}

// Each committed list is as it was, unless every version on it has been accounted for.
pub spec fn drops_only_checked(was: Partition, now: Partition) -> Bool {
  every txn, batch in now.batches {
    if batch.is_committed {
      was.batches.get(txn) is some(then)
        and (batch.siblings == then.siblings
          or every record in then.siblings { was_accounted_for(VersionId { record, txn }) })
    }
  }
}

// Each version on a finished transaction's list has been accounted for.
pub spec fn was_all_accounted_for(census: Census) -> Bool {
  every record: Record, txn: Txn {
    if census.is_listed(record, txn) and not census.unfinished.has(txn) {
      was_accounted_for(VersionId { record, txn })
    }
  }
}

// Each version on a finished transaction's list is in the census, or has been counted as removed.
spec fn were_gone_versions_counted(census: Census) -> Bool {
  every record: Record, txn: Txn {
    if census.is_listed(record, txn) and not census.unfinished.has(txn) {
      census.committed.has(VersionId { record, txn }) or was_counted(VersionId { record, txn })
    }
  }
}

// A list may be all that shows a read that a file lacks a version. So before any list goes, each
// version that's gone has to have a successor, and its file has to count it as removed. An earlier
// cleanup may have counted it already, but not if it was lost and its record written anew.
fn account_for_gone(locked: LockedStore, census: Census) {
  claim if succeeds { were_gone_versions_counted(census) }

  gone = census.find_gone()
  for file, ids in gone { check_superseded(locked.load(file), ids) }
  for file, ids in gone { save_raised_removals(locked, file, ids) }
  prove every _, ids in gone {
    every id in ids { was_counted(id) }
  }
}

// Saves a file with its count of removals raised, to stand for versions that are gone from it.
fn save_raised_removals(locked: LockedStore, file: FileId, ids: Set<VersionId>) {
  claim if succeeds { LockedStore.save(_, file, _) returned _ }
  claim before LockedStore.save(_, _, now) {
    last Store.load returned was
      and identical(now.batches, was.batches)
      and now.removals != was.removals
      and every id in ids { now.has_newer(id.record.name, id.txn) }
  }

  locked.update(file, (edit partition) => {
    // The lock doesn't stop a file from being taken away since it was checked.
    check_superseded(partition, ids)
    partition.removals = partition.removals +% 1
  })
}

fn check_superseded(partition: Partition, ids: Set<VersionId>) {
  claim if succeeds {
    every id in ids { partition.has_newer(id.record.name, id.txn) }
  }

  claim if fails Damage.lost_version(lost) {
    ids.has(lost) and not partition.has_newer(lost.record.name, lost.txn)
  }

  latest = partition.latest()
  for id in ids {
    if latest.get(id.record.name) is some(newest) and newest.txn > id.txn { continue }
    fail Damage.lost_version(id)
  }
}

// A file that has come back since the census may bring a list that nothing has checked.
fn check_lists(file: FileId, partition: Partition, census: Census) {
  claim if succeeds { census.has_lists_of(partition) }

  for txn, batch in partition.batches {
    if batch.is_committed and not census.has_list(txn, batch.siblings) {
      fail Damage.interference(file, txn)
    }
  }
}

spec fn was_cleaned(file: FileId) -> Bool {
  any LockedStore.load(_, from) returned loaded {
    from == file and any cleaned(given, _) returned _ { identical(given, loaded) }
  }
}

// A transaction that's unfinished anywhere keeps all of its versions. If one were gone, settling
// would conclude that it had never been placed, and undo a write that readers have seen. It keeps
// its lists too, which are how settling and readers find the versions that aren't committed.
fn cleaned(partition: Partition, unfinished: Set<Txn>) -> Partition {
  // A version only goes if it's committed, its transaction is finished, and a newer one is
  // committed.
  claim every txn, batch in partition.batches {
    every name, value in batch.values {
      result.value_at(name, txn) == value
        or (batch.is_committed and not unfinished.has(txn) and partition.has_newer(name, txn))
    }
  }

  // Nobody joins or leaves, and nothing is closed or reopened.
  claim every name: RecordName { result.reads_true(name) == partition.reads_true(name) }

  // A slow read can tell that a version has gone.
  claim result.removals != partition.removals or every txn, batch in partition.batches {
    every name, value in batch.values { result.value_at(name, txn) == value }
  }

  claim result.keeps_committed(partition)
  claim result.counts_removals(partition)
  claim every file: FileId, history: History {
    if file_follows(file, partition, history) { file_follows(file, result, history) }
  }

  // What stays is as it was, except that exactly the finished transactions' lists are dropped.
  claim every txn, kept in result.batches {
    partition.batches.get(txn) is some(batch)
      and kept.is_committed == batch.is_committed
      and if batch.is_committed and not unfinished.has(txn) {
        kept.siblings.is_empty()
      } else {
        kept.siblings == batch.siblings
      }
      and every name, value in kept.values { batch.values.get(name) == value }
  }

  latest = partition.latest()
  var kept = Partition { ..partition, batches: Map() }
  for txn, batch in partition.batches {
    invariant every done, was in partition.batches {
      _rest.has(done) or every name, value in was.values {
        (was.is_committed
            and not unfinished.has(done)
            and latest.get(name) is some(newest)
            and newest.txn > done)
          or (kept.batches.get(done) is some(now)
            and now.is_committed == was.is_committed
            and now.values.get(name) == value)
      }
    }

    invariant kept.removals != partition.removals or every done, was in partition.batches {
      _rest.has(done)
        or (kept.batches.get(done) is some(now) and now.values == was.values)
        or was.values.is_empty()
    }

    is_finished = batch.is_committed and not unfinished.has(txn)
    values = batch.values.filter((name, _) => not is_finished or latest[name].txn == txn)
    if values != batch.values { kept.removals = partition.removals +% 1 }
    siblings: List<Record> = if is_finished { [] } else { batch.siblings }
    if not values.is_empty() { kept.batches[txn] = Batch { ..batch, values, siblings } }
  }

  prove every name, newest in latest { kept.has_committed(name, newest.txn) }
  prove every txn, batch in partition.batches {
    not batch.is_committed or every name, value in batch.values {
      latest.get(name) is some(newest)
        and kept.has_committed(name, newest.txn)
        and (newest.txn > txn
          or (kept.has_committed(name, txn) and kept.value_at(name, txn) == value))
    }
  }

  proof reads_the_same(partition, kept)
  kept
}

proof fn reads_the_same(was: Partition, now: Partition) {
  require now.keeps_committed(was)
  require every name: RecordName, txn: Txn {
    if now.has_committed(name, txn) {
      was.has_committed(name, txn) and now.value_at(name, txn) == was.value_at(name, txn)
    }
  }

  claim every name: RecordName { now.reads_true(name) == was.reads_true(name) }

  prove every name: RecordName, txn: Txn { now.has_newer(name, txn) == was.has_newer(name, txn) }
}
