// Finishes or undoes the transactions of writers that were killed, going by their versions alone.
//
// Settling can itself be killed. Finishing only adds marks and undoing only removes versions, so
// the next attempt reaches the same verdict.
import ./partition { Partition }
import ./records { FileId, Txn }
import ./store { LockedStore }

// How far a transaction has got in one file.
type Stage = absent | placed | committed

pub type Verdict = finish | undo

// `files` are the ones that had to be changed.
pub data Settlement { verdict: Verdict, files: List<FileId> }

pub data Unsettleable { txn: Txn }

pub Unsettleable is Shown {
  fn text(self) -> Text {
    "the store is damaged: t{@txn} is committed in one file and missing from another"
  }
}

// Returns each transaction that has an uncommitted version, with all the files that it affects.
pub fn find_unfinished(locked: LockedStore) -> Map<Txn, Set<FileId>> {
  var unfinished = Map<Txn, Set<FileId>>()
  for file in locked.store.files() {
    for txn, batch in locked.load(file).batches {
      if batch.is_committed or unfinished.has(txn) { continue }
      unfinished[txn] = Set.of(batch.siblings.map(sibling => sibling.file))
    }
  }

  unfinished
}

// The transaction's writer has to be dead.
pub fn settle(locked: LockedStore, txn: Txn, affected: Set<FileId>) -> Settlement {
  stages = Map.of(affected.keys(), file => (file, stage_in(locked.load(file), txn)))
  verdict = judge(stages.values()) else fail Unsettleable { txn }
  files = stages.filter((_, stage) => stage == :placed).keys()
  for file in files {
    locked.update(file, (edit partition) => apply(verdict, txn, edit partition))
  }

  Settlement { verdict, files }
}

fn stage_in(partition: Partition, txn: Txn) -> Stage {
  batch = partition.batches.get(txn) else return :absent
  if batch.is_committed { :committed } else { :placed }
}

// A transaction that's placed everywhere is finished even if it has no mark, because a reader may
// have seen a mark that a power cut then took back. Returns none for stages that no writer leaves.
fn judge(stages: [Stage]) -> Verdict? {
  claim (result == :finish) == not stages.has(:absent)
  claim (result is none) == (stages.has(:absent) and stages.has(:committed))

  // What a reader may have seen is never undone.
  claim if stages.has(:committed) { result != :undo }

  if stages.all(stage => stage != :absent) { return :finish }
  if stages.has(:committed) { none } else { :undo }
}

fn apply(verdict: Verdict, txn: Txn, edit partition: Partition) {
  require stage_in(partition, txn) == :placed
  claim stage_in(partition, txn) == if verdict == :finish { :committed } else { :absent }
  claim every other: Txn {
    other == txn or identical(partition.batches.get(other), (old partition).batches.get(other))
  }

  match verdict {
    :finish => partition.batches[txn].is_committed = true
    :undo => partition.batches.retain((other, _) => other != txn)
  }
}
