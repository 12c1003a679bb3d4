// Removes superseded versions, and drops the sibling lists of finished transactions. Readers leave
// no trace in the store, so cleanup can't spare what a read is about to need. That read restarts if
// it's a version, and rechecks its files if it's a list.
import ./history { History, file_follows }
import ./partition { Batch, Partition }
import ./records { FileId, Record, RecordName, Txn }
import ./settling
import ./store { LockedStore, Store }

pub data Summary {
  removed: Map<FileId, Int>,  // How many versions went, from each file that had any to remove.
  dropped: Size,  // How many transactions lost a list, and still have a version somewhere.
}

pub fn run(locked: LockedStore) -> Summary {
  // Exactly the transactions that the search found are spared, in all that's saved.
  claim before cleaned(_, spared) {
    last settling.find_unfinished returned found
      and every txn: Txn { spared.has(txn) == found.has(txn) }
  }

  claim before LockedStore.save(_, _, saved) {
    last LockedStore.load returned loaded
      and last cleaned(given, _) returned kept
      and identical(given, loaded)
      and identical(kept, saved)
  }

  // No file is passed over, unless it's clean already.
  claim if succeeds {
    last Store.files returned files and every file in files { was_cleaned(file) }
  }

  claim after cleaned(given, _) returned kept {
    kept == given or LockedStore.save(_, _, kept) called
  }

  unfinished = Set.of(settling.find_unfinished(locked).keys())
  var removed = Map<FileId, Int>(), lost_a_list = Set<Txn>(), remaining = Set<Txn>()
  for file in locked.store.files() {
    partition = locked.load(file)
    kept = cleaned(partition, unfinished)
    remaining.extend(kept.batches.keys())
    if kept == partition { continue }

    locked.save(file, kept)
    count = count_versions(partition) - count_versions(kept)
    if count > 0 { removed[file] = count }
    lost_a_list.add_all(with_lists(partition).difference(with_lists(kept)))
  }

  Summary { removed, dropped: lost_a_list.intersection(remaining).size }
}

spec fn was_cleaned(file: FileId) -> Bool {
  any LockedStore.load(_, from) returned loaded {
    from == file and any cleaned(given, _) returned _ { identical(given, loaded) }
  }
}

fn with_lists(partition: Partition) -> Set<Txn> {
  Set.of(partition.batches.keys().filter(txn => not partition.batches[txn].siblings.is_empty()))
}

fn count_versions(partition: Partition) -> Int {
  partition.batches.map((_, batch) => batch.values.size).sum()
}

// A transaction that's unfinished anywhere keeps all of its versions. If one were gone, settling
// would conclude that it had never been placed, and undo a write that readers have seen. It keeps
// its lists too, which are how settling and readers find the versions that aren't committed.
fn cleaned(partition: Partition, unfinished: Set<Txn>) -> Partition {
  // A version only goes if it's committed, its transaction is finished, and a newer one is
  // committed.
  claim every txn, batch in partition.batches {
    every name, is_member in batch.values {
      result.value_at(name, txn) == is_member
        or (batch.is_committed and not unfinished.has(txn) and partition.has_newer(name, txn))
    }
  }

  // Nobody joins or leaves, and nothing is closed or reopened.
  claim every name: RecordName { result.lists(name) == partition.lists(name) }

  // A slow read can tell that a version has gone.
  claim result.removals != partition.removals or every txn, batch in partition.batches {
    every name, is_member in batch.values { result.value_at(name, txn) == is_member }
  }

  claim result.keeps_committed(partition)
  claim every file: FileId, history: History {
    if file_follows(file, partition, history) { file_follows(file, result, history) }
  }

  // What stays is as it was, except that exactly the finished transactions have lost their lists.
  claim every txn, kept in result.batches {
    partition.batches.get(txn) is some(batch)
      and kept.is_committed == batch.is_committed
      and if batch.is_committed and not unfinished.has(txn) {
        kept.siblings.is_empty()
      } else {
        kept.siblings == batch.siblings
      }
      and every name, is_member in kept.values { batch.values.get(name) == is_member }
  }

  latest = partition.latest()
  var kept = Partition { ..partition, batches: Map() }
  for txn, batch in partition.batches {
    invariant every done, was in partition.batches {
      _rest.has(done) or every name, is_member in was.values {
        (was.is_committed
            and not unfinished.has(done)
            and latest.get(name) is some(newest)
            and newest.txn > done)
          or (kept.batches.get(done) is some(now)
            and now.is_committed == was.is_committed
            and now.values.get(name) == is_member)
      }
    }

    invariant kept.removals != partition.removals or every done, was in partition.batches {
      _rest.has(done)
        or (kept.batches.get(done) is some(now) and now.values == was.values)
        or was.values.is_empty()
    }

    is_finished = batch.is_committed and not unfinished.has(txn)
    values = batch.values.filter((name, _) => not is_finished or latest[name].txn == txn)
    if values != batch.values { kept.removals = partition.removals +% 1 }
    siblings: List<Record> = if is_finished { [] } else { batch.siblings }
    if not values.is_empty() { kept.batches[txn] = Batch { ..batch, values, siblings } }
  }

  prove every name, newest in latest { kept.has_committed(name, newest.txn) }
  prove every txn, batch in partition.batches {
    not batch.is_committed or every name, is_member in batch.values {
      latest.get(name) is some(newest)
        and kept.has_committed(name, newest.txn)
        and (newest.txn > txn
          or (kept.has_committed(name, txn) and kept.value_at(name, txn) == is_member))
    }
  }

  proof lists_the_same(partition, kept)
  kept
}

proof fn lists_the_same(was: Partition, now: Partition) {
  require now.keeps_committed(was)
  require every name: RecordName, txn: Txn {
    if now.has_committed(name, txn) {
      was.has_committed(name, txn) and now.value_at(name, txn) == was.value_at(name, txn)
    }
  }

  claim every name: RecordName { now.lists(name) == was.lists(name) }

  prove every name: RecordName, txn: Txn { now.has_newer(name, txn) == was.has_newer(name, txn) }
}
