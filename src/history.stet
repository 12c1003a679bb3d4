// Terms for claims that tie what is read to what was written. Writing, settling and cleanup each
// keep a file true to the history, and a read of such files is true to it too.
import ./partition { Partition }
import ./records { FileId, Record, Txn }
import ./view { View }

// Everything that each transaction set out to write. The program never holds one.
pub type History = Map<Txn, Writes>

pub type Writes = Map<Record, Bool>

// Neither side of a membership is written without the other, or with a different value.
pub spec fn is_two_sided(writes: Writes) -> Bool {
  every record, value in writes {
    if record.mirror() is some(mirror) { writes.get(mirror) == value }
  }
}

pub spec fn was_written(record: Record, txn: Txn, history: History) -> Bool {
  history.get(txn) is some(writes) and writes.has(record)
}

spec fn lists_exactly(siblings: [Record], writes: Writes) -> Bool {
  (every record, _ in writes { siblings.has(record) })
    and every record in siblings { writes.has(record) }
}

// Each version is what its transaction wrote, and lists just what the transaction wrote, unless
// it's committed and its list has been dropped.
pub spec fn file_follows(file: FileId, partition: Partition, history: History) -> Bool {
  every txn, batch in partition.batches {
    history.get(txn) is some(writes)
      and (lists_exactly(batch.siblings, writes)
        or (batch.is_committed and batch.siblings.is_empty()))
      and every name, value in batch.values { writes.get(Record { file, name }) == value }
  }
}

// The same, of what a read has gathered.
pub spec fn view_follows(view: View, history: History) -> Bool {
  (every txn, siblings in view.siblings {
    history.get(txn) is some(writes) and (lists_exactly(siblings, writes) or siblings.is_empty())
  })
    and every record, version in view.versions {
      history.get(version.txn) is some(writes) and writes.get(record) == version.value
    }
}

// The view has all that each of its transactions wrote in the requested files, or newer versions.
pub spec fn has_all_writes(view: View, requested: Set<FileId>, history: History) -> Bool {
  every txn, _ in view.siblings {
    history.get(txn) is some(writes) and every record, _ in writes {
      not requested.has(record.file) or not view.is_behind(record, txn)
    }
  }
}
