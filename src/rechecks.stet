// How a read does without the sibling lists that cleanup has dropped.
//
// A version with no list shows that its transaction is finished, so every file that's taken from
// then on has its part. But a file that was taken earlier may have been too early. The read loads
// those again, and looks for the transaction's number there.
import ./partition { Partition }
import ./records { FileId, Record, RecordName, Txn, VersionId }
import ./view { Gaps, View }

// Files go by their positions in the request.
pub data Rechecks {
  // For each transaction that came with no list, how many files had been taken before it did.
  finished: Map<Txn, Size> = Map(),
  removals: List<u64> = [],  // Each file's count, when round 1 took it.
  due: Size = 0,             // This many of the first files have to be loaded again.
  done: Size = 0,
  // The needed versions that rechecks saw in their files, and so were certainly written.
  sighted: Set<VersionId> = Set(),
}

// What was finished before a restart can't cause another, so a busy cleanup can't starve a read.
pub fn Rechecks.restarted(self) -> Rechecks {
  claim every txn, _ in @finished { result.finished.has(txn) }
  claim every _, taken in result.finished { taken == 0 }
  claim result.sighted.is_empty()

  Rechecks { finished: Map.of(@finished.keys(), txn => (txn, Size(0))) }
}

// Notes the file that round 1 has just added to `view`.
pub fn Rechecks.note_file(edit self, partition: Partition, view: View) {
  claim @removals == old @removals + [partition.removals] and @done == old @done
  claim @due == old @due or @due == old @removals.size
  claim every txn, _ in partition.batches {
    if view.lacks_list(txn) { @finished.has(txn) }
  }

  claim every txn, taken in old @finished { @finished.get(txn) == taken }
  claim every txn, taken in @finished {
    (old @finished).has(txn)
      or (view.lacks_list(txn) and taken == old @removals.size and @due == taken)
  }

  for txn, _ in partition.batches {
    if not view.lacks_list(txn) or @finished.has(txn) { continue }
    @finished[txn] = @removals.size
    @due = @removals.size
  }

  @removals.push(partition.removals)
}

// Returns true if the next file to recheck was taken before `txn` was known to be finished.
fn Rechecks.is_in_doubt(self, txn: Txn) -> Bool {
  @finished.get(txn) is some(taken) and @done < taken
}

// Returns true if cleanup has removed versions from the next file to recheck, since it was taken.
pub fn Rechecks.has_new_removals(self, partition: Partition) -> Bool {
  @removals.get(@done) != partition.removals
}

// The next file to recheck has this version, or cleanup may have removed it since round 1.
pub spec fn Rechecks.may_have_missed(
  self,
  partition: Partition,
  name: RecordName,
  txn: Txn,
) -> Bool {
  @is_in_doubt(txn)
    and (partition.value_at(name, txn) is not none
      or (@has_new_removals(partition) and partition.has_newer(name, txn)))
}

// Adds what the view lacks from the next file to recheck, given its present contents.
pub fn Rechecks.add_gaps(self, edit gaps: Gaps, view: View, file: FileId, partition: Partition) {
  claim every name: RecordName, txn: Txn {
    if @may_have_missed(partition, name, txn) { view.covers(gaps, Record { file, name }, txn) }
  }

  claim every record, was in old gaps { gaps.get(record) is some(now) and now >= was }
  claim every record, txn in gaps {
    (old gaps).get(record) == txn
      or (record.file == file
        and view.is_behind(record, txn)
        and @may_have_missed(partition, record.name, txn))
  }

  for txn, batch in partition.batches {
    invariant every name: RecordName, other: Txn {
      if @is_in_doubt(other)
          and not _rest.has(other)
          and partition.value_at(name, other) is not none {
        view.covers(gaps, Record { file, name }, other)
      }
    }

    if not @is_in_doubt(txn) { continue }
    for name, _ in batch.values { view.add_gap(edit gaps, Record { file, name }, txn) }
  }

  if @has_new_removals(partition) { @add_removed(edit gaps, view, file, partition) }
}

// A removed version leaves no trace, so this asks for each that could have been one. Round 2 will
// find it gone, and restart.
fn Rechecks.add_removed(self, edit gaps: Gaps, view: View, file: FileId, partition: Partition) {
  claim every name: RecordName, txn: Txn {
    if @is_in_doubt(txn) and partition.has_newer(name, txn) {
      view.covers(gaps, Record { file, name }, txn)
    }
  }

  claim every record, was in old gaps { gaps.get(record) is some(now) and now >= was }
  claim every record, txn in gaps {
    (old gaps).get(record) == txn
      or (record.file == file
        and view.is_behind(record, txn)
        and @is_in_doubt(txn)
        and partition.has_newer(record.name, txn))
  }

  latest = partition.latest()
  for name, newest in latest {
    invariant every other: RecordName, txn: Txn {
      if @is_in_doubt(txn)
          and not _rest.has(other)
          and latest.get(other) is some(version)
          and txn < version.txn {
        view.covers(gaps, Record { file, name: other }, txn)
      }
    }

    record = Record { file, name }
    if not view.is_behind(record, newest.txn) { continue }
    if @newest_in_doubt(newest.txn) is some(txn) { view.add_gap(edit gaps, record, txn) }
  }
}

fn Rechecks.newest_in_doubt(self, below: Txn) -> Txn? {
  claim if result is some(txn) { txn < below and @is_in_doubt(txn) }
  claim every txn, _ in @finished {
    if txn < below and @is_in_doubt(txn) { result is some(newest) and newest >= txn }
  }

  @finished.keys().filter(txn => txn < below and @is_in_doubt(txn)).max()
}

// Notes which of the versions that the read needs are in a file that it's rechecking.
pub fn Rechecks.note_sighted(edit self, gaps: Gaps, file: FileId, partition: Partition) {
  claim every id in @sighted {
    (old @sighted).has(id)
      or (id.record.file == file and partition.value_at(id.record.name, id.txn) is not none)
  }

  for txn, batch in partition.batches {
    for name, _ in batch.values {
      record = Record { file, name }
      if gaps.get(record) == txn { @sighted.add(VersionId { record, txn }) }
    }
  }
}
