// How a read does without the sibling lists that cleanup has dropped.
//
// A version with no list shows that its transaction is finished, so every file that's taken from
// then on has its part. But a file that was taken earlier may have been too early. The read loads
// those again, and looks for the transaction's number there.
import ./partition { Partition }
import ./records { FileId, Record, Txn }
import ./view { Gaps, View }

// Files go by their positions in the request.
pub data Rechecks {
  // For each transaction that came with no list, how many files had been taken before it did.
  finished: Map<Txn, Size> = Map(),
  removals: List<u64> = [],  // Each file's count, when round 1 took it.
  due: Size = 0,             // This many of the first files have to be loaded again.
  done: Size = 0,
}

// What was finished before a restart can't cause another, so a busy cleanup can't starve a read.
pub fn Rechecks.restarted(self) -> Rechecks {
  Rechecks { finished: Map.of(@finished.keys(), txn => (txn, Size(0))) }
}

// Notes the file that round 1 has just added to `view`.
pub fn Rechecks.note_file(edit self, partition: Partition, view: View) {
  for txn, _ in partition.batches {
    if not view.lacks_list(txn) or @finished.has(txn) { continue }
    @finished[txn] = @removals.size
    @due = @removals.size
  }

  @removals.push(partition.removals)
}

// Returns true if the next file to recheck was taken before `txn` was known to be finished.
fn Rechecks.is_in_doubt(self, txn: Txn) -> Bool {
  @finished.get(txn) is some(taken) and @done < taken
}

// Adds what the view lacks from the next file to recheck, given its present contents.
pub fn Rechecks.add_gaps(self, edit gaps: Gaps, view: View, file: FileId, partition: Partition) {
  for txn, batch in partition.batches {
    if not @is_in_doubt(txn) { continue }
    for name, _ in batch.values { view.add_gap(edit gaps, Record { file, name }, txn) }
  }

  if partition.removals != @removals[@done] { @add_removed(edit gaps, view, file, partition) }
}

// A removed version leaves no trace, so this asks for each that could have been one. Round 2 will
// find it gone, and restart.
fn Rechecks.add_removed(self, edit gaps: Gaps, view: View, file: FileId, partition: Partition) {
  for name, newest in partition.latest() {
    record = Record { file, name }
    if not view.is_behind(record, newest.txn) { continue }
    for txn, _ in @finished {
      if txn < newest.txn and @is_in_doubt(txn) { view.add_gap(edit gaps, record, txn) }
    }
  }
}
