// What one file holds: every version of its records that cleanup hasn't removed.
import json { Json }
import ./records { Record, RecordName, Txn }

// What one transaction wrote to a record. The value is true for a join and false for a leave, or in
// a mark, true for a close and false for a reopen.
pub data Version { txn: Txn, value: Bool }

// The versions that one transaction has placed in one file. They are committed together, and share
// one list of siblings, which names every record that the transaction writes, in any file. It's
// only empty once cleanup has dropped it.
pub data Batch { is_committed: Bool, values: Map<RecordName, Bool>, siblings: List<Record> }

pub data Partition {
  batches: Map<Txn, Batch>,
  // How many times cleanup has removed versions from the file, or found listed ones gone from it. A
  // read only asks whether this has changed, so it's meant to wrap.
  removals: u64 = 0,
}

pub Partition is Json {
  is_saved = true
  omits_defaults = true
}

pub fn Partition.new() -> Partition { Partition { batches: Map() } }

// Returns what a transaction wrote to a record, whether or not it's committed here.
pub fn Partition.value_at(self, name: RecordName, txn: Txn) -> Bool? {
  batch = try @batches.get(txn)
  try batch.values.get(name)
}

pub spec fn Partition.has_committed(self, name: RecordName, txn: Txn) -> Bool {
  @batches.get(txn) is some(batch) and batch.is_committed and batch.values.has(name)
}

pub spec fn Partition.has_reached(self, name: RecordName, txn: Txn) -> Bool {
  @has_committed(name, txn) or @has_newer(name, txn)
}

// The record's newest committed version is a join, or for the mark a close.
pub spec fn Partition.reads_true(self, name: RecordName) -> Bool {
  any txn, _ in @batches {
    @has_committed(name, txn) and @value_at(name, txn) == true and not @has_newer(name, txn)
  }
}

// Each version that was committed still is, with the same value, unless a newer one is.
pub spec fn Partition.keeps_committed(self, was: Partition) -> Bool {
  every txn, batch in was.batches {
    not batch.is_committed or every name, value in batch.values {
      (@has_committed(name, txn) and @value_at(name, txn) == value)
        or any newer, _ in @batches { newer > txn and @has_committed(name, newer) }
    }
  }
}

pub spec fn Partition.has_all_committed(self, was: Partition) -> Bool {
  every name: RecordName, txn: Txn {
    if was.has_committed(name, txn) { @has_committed(name, txn) }
  }
}

// The count of removals has gone up by one, or it's the same and no committed version has gone.
pub spec fn Partition.counts_removals(self, was: Partition) -> Bool {
  @removals == was.removals +% 1 or (@removals == was.removals and @has_all_committed(was))
}

pub spec fn Partition.has_same_values(self, was: Partition, txn: Txn) -> Bool {
  every name: RecordName { @value_at(name, txn) == was.value_at(name, txn) }
}

pub spec fn Partition.has_same_list(self, was: Partition, txn: Txn) -> Bool {
  @batches.get(txn) is some(now)
    and was.batches.get(txn) is some(then)
    and now.siblings == then.siblings
}

pub spec fn Partition.lacks_list(self, txn: Txn) -> Bool {
  @batches.get(txn) is some(batch) and batch.siblings.is_empty()
}

pub spec fn Partition.is_all_before(self, limit: Txn) -> Bool {
  every txn, _ in @batches { txn < limit }
}

// Returns true if a committed version of the record has superseded the one that `txn` wrote.
pub fn Partition.has_newer(self, name: RecordName, txn: Txn) -> Bool {
  claim result == any newer, _ in @batches { newer > txn and @has_committed(name, newer) }

  @batches.any((other, batch) => other > txn and batch.is_committed and batch.values.has(name))
}

// Returns the newest committed version of each record.
pub fn Partition.latest(self) -> Map<RecordName, Version> {
  claim every name, version in result {
    @has_committed(name, version.txn) and @value_at(name, version.txn) == version.value
  }

  claim every name: RecordName, txn: Txn {
    if @has_committed(name, txn) { result.get(name) is some(version) and version.txn >= txn }
  }

  var latest = Map<RecordName, Version>()
  for txn, batch in @batches {
    invariant every name: RecordName, done: Txn {
      if @has_committed(name, done) and not _rest.has(done) {
        latest.get(name) is some(version) and version.txn >= done
      }
    }

    if batch.is_committed { keep_newer(edit latest, txn, batch.values) }
  }

  latest
}

fn keep_newer(edit latest: Map<RecordName, Version>, txn: Txn, values: Map<RecordName, Bool>) {
  claim every name, _ in values { latest.get(name) is some(now) and now.txn >= txn }
  claim every name, was in old latest { latest.get(name) is some(now) and now.txn >= was.txn }
  claim every name, now in latest {
    (old latest).get(name) == now or (now.txn == txn and values.get(name) == now.value)
  }

  for name, value in values {
    if latest.get(name) is some(other) and other.txn > txn { continue }
    latest[name] = Version { txn, value }
  }
}
