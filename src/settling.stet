// Finishes or undoes the transactions of writers that were killed, going by their versions alone.
//
// Settling can itself be killed. Finishing only adds marks and undoing only removes versions, so
// the next attempt reaches the same verdict.
import ./history { History, file_follows }
import ./partition { Batch, Partition }
import ./records { FileId, Txn }
import ./store { LockedStore, Store }
import ./writer { Interference }

// How far a transaction has got in one file.
pub type Stage = absent | placed | committed

pub table Verdict | outcome: Stage {
  finish          | :committed
  undo            | :absent
}

// `files` are the ones that had to be changed.
pub data Settlement { verdict: Verdict, files: List<FileId> }

pub data Unsettleable { txn: Txn }

pub Unsettleable is Shown {
  fn text(self) -> Text {
    "the store is damaged: t{@txn} is committed in one file and missing from another"
  }
}

// Returns each transaction that has an uncommitted version, with all the files that it affects.
pub fn find_unfinished(locked: LockedStore) -> Map<Txn, Set<FileId>> {
  claim if succeeds {
    last Store.files returned files and every file in files { Store.load(_, file) returned _ }
  }

  claim if succeeds {
    every Store.load(_, file) returned partition { is_noted(file, partition, result) }
  }

  var unfinished = Map<Txn, Set<FileId>>()
  for file in locked.store.files() { note_unfinished(edit unfinished, file, locked.load(file)) }
  unfinished
}

spec fn is_noted(file: FileId, partition: Partition, unfinished: Map<Txn, Set<FileId>>) -> Bool {
  every txn, batch in partition.batches {
    batch.is_committed
      or (unfinished.get(txn) is some(affected)
        and affected.has(file)
        and every sibling in batch.siblings { affected.has(sibling.file) })
  }
}

fn note_unfinished(edit unfinished: Map<Txn, Set<FileId>>, file: FileId, partition: Partition) {
  claim is_noted(file, partition, unfinished)
  claim every txn, was in old unfinished {
    unfinished.get(txn) is some(now) and every noted in was { now.has(noted) }
  }

  for txn, batch in partition.batches {
    if not batch.is_committed {
      add_affected(edit unfinished.get_or_insert(txn, Set()), file, batch)
    }
  }
}

// The file is added by name too, so that a damaged list can't leave its versions unsettled.
fn add_affected(edit affected: Set<FileId>, file: FileId, batch: Batch) {
  claim affected.has(file) and every sibling in batch.siblings { affected.has(sibling.file) }
  claim every noted in old affected { affected.has(noted) }

  for sibling in batch.siblings { affected.add(sibling.file) }
  affected.add(file)
}

// The transaction's writer has to be dead.
pub fn settle(locked: LockedStore, txn: Txn, affected: Set<FileId>) -> Settlement {
  // It's finished only if every file has its versions, and undone only if none has committed them.
  claim before apply(verdict, applied, _) {
    applied == txn and every file in affected {
      if verdict == :finish {
        was_found(file, txn, :placed) or was_found(file, txn, :committed)
      } else {
        was_found(file, txn, :placed) or was_found(file, txn, :absent)
      }
    }
  }

  // Every file ends up with the transaction committed, or every file ends up without it.
  claim if succeeds {
    every file in affected {
      was_found(file, txn, result.verdict.outcome) or was_saved(file, txn, result.verdict.outcome)
    }
  }

  stages = survey(locked, txn, affected)
  verdict = judge(stages.values()) else fail Unsettleable { txn }
  files = stages.filter((_, stage) => stage == :placed).keys()
  prove every file in affected { files.has(file) or was_found(file, txn, verdict.outcome) }
  for at, file in files {
    invariant every done in files[..at] { was_saved(done, txn, verdict.outcome) }

    settle_file(locked, file, txn, verdict)
  }

  Settlement { verdict, files }
}

fn settle_file(locked: LockedStore, file: FileId, txn: Txn, verdict: Verdict) {
  claim if succeeds { was_saved(file, txn, verdict.outcome) }

  locked.update(file, (edit partition) => {
    // The lock doesn't stop a file from being edited by hand since the survey.
    if stage_in(partition, txn) != :placed { fail Interference { file, txn } }
    apply(verdict, txn, edit partition)
  })
}

spec fn was_found(file: FileId, txn: Txn, stage: Stage) -> Bool {
  any Store.load(_, from) returned partition { from == file and stage_in(partition, txn) == stage }
}

spec fn was_saved(file: FileId, txn: Txn, stage: Stage) -> Bool {
  any LockedStore.save(_, to, partition) returned _ {
    to == file and stage_in(partition, txn) == stage
  }
}

fn survey(locked: LockedStore, txn: Txn, affected: Set<FileId>) -> Map<FileId, Stage> {
  claim if succeeds {
    every file in affected {
      result.get(file) is some(stage) and was_found(file, txn, stage)
    }
  }

  var stages = Map<FileId, Stage>()
  for file in affected { stages[file] = stage_in(locked.load(file), txn) }
  stages
}

fn stage_in(partition: Partition, txn: Txn) -> Stage {
  batch = partition.batches.get(txn) else return :absent
  if batch.is_committed { :committed } else { :placed }
}

// A transaction that's placed everywhere is finished even if it has no mark, because a reader may
// have seen a mark that a power cut then took back. Returns none for stages that no writer leaves.
fn judge(stages: [Stage]) -> Verdict? {
  claim (result == :finish) == not stages.has(:absent)
  claim (result is none) == (stages.has(:absent) and stages.has(:committed))

  // What a reader may have seen is never undone.
  claim if stages.has(:committed) { result != :undo }

  if stages.all(stage => stage != :absent) { return :finish }
  if stages.has(:committed) { none } else { :undo }
}

fn apply(verdict: Verdict, txn: Txn, edit partition: Partition) {
  require stage_in(partition, txn) == :placed
  claim stage_in(partition, txn) == if verdict == :finish { :committed } else { :absent }
  claim if verdict == :finish { partition.has_same_values(old partition, txn) }
  claim if verdict == :finish { partition.has_same_list(old partition, txn) }
  claim every other: Txn {
    other == txn or identical(partition.batches.get(other), (old partition).batches.get(other))
  }

  claim partition.keeps_committed(old partition)
  claim every file: FileId, history: History {
    if file_follows(file, old partition, history) { file_follows(file, partition, history) }
  }

  match verdict {
    :finish => partition.batches[txn].is_committed = true
    :undo => partition.batches.retain((other, _) => other != txn)
  }
}
