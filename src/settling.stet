// Finishes or undoes the transactions of writers that were killed, going by their versions alone.
//
// Settling can itself be killed. Finishing only commits versions and undoing only removes them, so
// the next attempt reaches the same verdict.
import ./damage { Damage }
import ./history { History, file_follows }
import ./partition { Batch, Partition }
import ./records { FileId, Txn }
import ./store { LockedStore, Store }

// How far a transaction has got in one file.
pub type Stage = absent | placed | committed

pub table Verdict | outcome: Stage {
  finish          | :committed
  undo            | :absent
}

// `files` are the ones that had to be changed.
pub data Settlement { verdict: Verdict, files: List<FileId> }

// Returns each transaction that has an uncommitted version, with all the files that it affects, in
// the order that its writer visits them.
pub fn find_unfinished(locked: LockedStore) -> Map<Txn, Set<FileId>> {
  claim if succeeds {
    last Store.files returned files and every file in files { Store.load(_, file) returned _ }
  }

  claim if succeeds {
    every Store.load(_, file) returned partition { is_noted(file, partition, result) }
  }

  var unfinished = Map<Txn, Set<FileId>>()
  for file in locked.store.files() { note_unfinished(edit unfinished, file, locked.load(file)) }
  unfinished
}

spec fn is_noted(file: FileId, partition: Partition, unfinished: Map<Txn, Set<FileId>>) -> Bool {
  every txn, batch in partition.batches {
    batch.is_committed
      or (unfinished.get(txn) is some(affected)
        and affected.has(file)
        and every sibling in batch.siblings { affected.has(sibling.file) })
  }
}

fn note_unfinished(edit unfinished: Map<Txn, Set<FileId>>, file: FileId, partition: Partition) {
  claim is_noted(file, partition, unfinished)
  claim every txn, was in old unfinished {
    unfinished.get(txn) is some(now) and every noted in was { now.has(noted) }
  }

  for txn, batch in partition.batches {
    if not batch.is_committed {
      add_affected(edit unfinished.get_or_insert(txn, Set()), file, batch)
    }
  }
}

// The file is added by name too, so that a damaged list can't leave its versions unsettled.
fn add_affected(edit affected: Set<FileId>, file: FileId, batch: Batch) {
  claim affected.has(file) and every sibling in batch.siblings { affected.has(sibling.file) }
  claim every noted in old affected { affected.has(noted) }

  for sibling in batch.siblings { affected.add(sibling.file) }
  affected.add(file)
}

// The transaction's writer has to be dead.
pub fn settle(locked: LockedStore, txn: Txn, affected: Set<FileId>) -> Settlement {
  // It's finished only if every file has its versions, and undone only if none has committed them.
  claim before apply(verdict, applied, _) {
    applied == txn and every file in affected {
      if verdict == :finish {
        was_found(file, txn, :placed) or was_found(file, txn, :committed)
      } else {
        was_found(file, txn, :placed) or was_found(file, txn, :absent)
      }
    }
  }

  // A reader can only have seen it if it was committed in its first file. So it's only undone if
  // that file is there to say that it isn't.
  claim before apply(verdict, _, _) {
    verdict == :finish
      or any Store.find(_, from) returned some(partition) {
        affected.position(from) == 0 and stage_in(partition, txn) != :committed
      }
  }

  // It's left alone if a file is missing that comes before one with its versions.
  claim before apply(_, _, _) { is_none_missing(txn, affected, affected.size) }

  // Every file ends up with the transaction committed, or every file ends up without it.
  claim if succeeds {
    every file in affected {
      was_found(file, txn, result.verdict.outcome) or was_saved(file, txn, result.verdict.outcome)
    }
  }

  stages = survey(locked, txn, affected)
  verdict = judge(stages.values()) else fail Damage.unsettleable(txn)
  files = stages.filter((_, stage) => stage == :placed).keys()
  prove every file in affected { files.has(file) or was_found(file, txn, verdict.outcome) }
  for at, file in files {
    invariant every done in files[..at] { was_saved(done, txn, verdict.outcome) }

    settle_file(locked, file, txn, verdict)
  }

  Settlement { verdict, files }
}

fn settle_file(locked: LockedStore, file: FileId, txn: Txn, verdict: Verdict) {
  claim if succeeds { was_saved(file, txn, verdict.outcome) }

  locked.update(file, (edit partition) => {
    // The lock doesn't stop a file from being edited by hand since the survey.
    if stage_in(partition, txn) != :placed { fail Damage.interference(file, txn) }
    apply(verdict, txn, edit partition)
  })
}

spec fn was_found(file: FileId, txn: Txn, stage: Stage) -> Bool {
  any Store.find(_, from) returned found {
    from == file
      and if found is some(partition) {
        stage_in(partition, txn) == stage
      } else {
        stage == :absent
      }
  }
}

spec fn was_there(file: FileId) -> Bool { Store.find(_, file) returned some(_) }

// The file was there, and `stages` has what it held.
spec fn was_surveyed(file: FileId, txn: Txn, stages: Map<FileId, Stage>) -> Bool {
  any Store.find(_, from) returned some(partition) {
    from == file and stages.get(file) == stage_in(partition, txn)
  }
}

// Among the first `count` files, none is missing that comes before one with the versions.
spec fn is_none_missing(txn: Txn, affected: Set<FileId>, count: Int) -> Bool {
  every later in 0..min(count, affected.size) {
    was_found(affected.key_at(later), txn, :absent)
      or every earlier in 0..later { was_there(affected.key_at(earlier)) }
  }
}

spec fn was_saved(file: FileId, txn: Txn, stage: Stage) -> Bool {
  any LockedStore.save(_, to, partition) returned _ {
    to == file and stage_in(partition, txn) == stage
  }
}

fn survey(locked: LockedStore, txn: Txn, affected: Set<FileId>) -> Map<FileId, Stage> {
  claim if succeeds {
    every file in affected {
      result.get(file) is some(stage) and was_found(file, txn, stage)
    }
  }

  claim if succeeds { is_none_missing(txn, affected, affected.size) }
  claim if succeeds {
    every _, stage in result {
      stage == :absent or (affected.size > 0 and was_surveyed(affected.key_at(0), txn, result))
    }
  }

  var stages = Map<FileId, Stage>(), first_missing: FileId? = none
  for at in 0..affected.size {
    invariant if first_missing is none {
      every done in 0..at { was_there(affected.key_at(done)) }
    }

    invariant if first_missing is none and at > 0 { was_surveyed(affected.key_at(0), txn, stages) }
    invariant every _, stage in stages {
      stage == :absent or (at > 0 and was_surveyed(affected.key_at(0), txn, stages))
    }

    file = affected.key_at(at)
    found = locked.store.find(file)
    if found is none and first_missing is none { first_missing = file }
    stage = stage_in(found else Partition.new(), txn)
    if stage != :absent and first_missing is some(earlier) {
      fail Damage.missing_file(earlier, txn)
    }

    stages[file] = stage
  }

  stages
}

fn stage_in(partition: Partition, txn: Txn) -> Stage {
  batch = partition.batches.get(txn) else return :absent
  if batch.is_committed { :committed } else { :placed }
}

// A transaction that's placed everywhere is finished even if it's committed nowhere, because a
// reader may have seen a commit that a power cut then took back. Returns none for stages that no
// writer leaves.
fn judge(stages: [Stage]) -> Verdict? {
  claim (result == :finish) == not stages.has(:absent)
  claim (result is none) == (stages.has(:absent) and stages.has(:committed))

  // What a reader may have seen is never undone.
  claim if stages.has(:committed) { result != :undo }

  if stages.all(stage => stage != :absent) { return :finish }
  if stages.has(:committed) { none } else { :undo }
}

fn apply(verdict: Verdict, txn: Txn, edit partition: Partition) {
  require stage_in(partition, txn) == :placed
  claim stage_in(partition, txn) == if verdict == :finish { :committed } else { :absent }
  claim if verdict == :finish { partition.has_same_values(old partition, txn) }
  claim if verdict == :finish { partition.has_same_list(old partition, txn) }
  claim every other: Txn {
    other == txn or identical(partition.batches.get(other), (old partition).batches.get(other))
  }

  claim partition.keeps_committed(old partition)
  claim partition.counts_removals(old partition)
  claim every file: FileId, history: History {
    if file_follows(file, old partition, history) { file_follows(file, partition, history) }
  }

  match verdict {
    :finish => partition.batches[txn].is_committed = true
    :undo => partition.batches.retain((other, _) => other != txn)
  }
}
