// Adds up what a cleanup has done, for the lines that it prints.
import ./partition { Partition }
import ./records { FileId, Txn }

pub type Tally {
  // How many versions went, from each file that had any to remove.
  pub readonly removed: Map<FileId, Int> = Map(),
  dropped: Set<Txn> = Set(),    // A list of each of these is gone, by itself or with its versions.
  remaining: Set<Txn> = Set(),  // These still have a version somewhere.
}

pub fn Tally.new() -> Tally { Tally {} }

// Every file has to be added, even one that cleanup left as it was.
pub fn Tally.add_file(edit self, file: FileId, was: Partition, kept: Partition) {
  for txn, batch in was.batches {
    rest = kept.batches.get(txn)
    if rest is not none { @remaining.add(txn) }

    count = batch.values.size - (rest?.values.size else 0)
    if count > 0 { @removed.get_or_insert(file, 0) += count }

    keeps_list = rest is some(left) and not left.siblings.is_empty()
    if not batch.siblings.is_empty() and not keeps_list { @dropped.add(txn) }
  }
}

// Returns how many transactions had a list dropped, and still have a version somewhere.
pub fn Tally.count_dropped(self) -> Size { @dropped.intersection(@remaining).size }
