// What the whole store holds, gathered in one search before cleanup changes anything.
import ./partition { Partition }
import ./records { FileId, Record, RecordName, Txn }
import ./store { LockedStore, Store }

pub data Census {
  unfinished: Set<Txn> = Set(),  // These have an uncommitted version somewhere.
  committed: Set<(Record, Txn)> = Set(),
  // Each transaction's different sibling lists. Its files have the same one, unless one was edited
  // or dropped, so this takes far less room than they do.
  lists: Map<Txn, List<List<Record>>> = Map(),
}

// Some of each file's versions.
pub type Versions = Map<FileId, Set<(RecordName, Txn)>>

pub spec fn was_seen_committed(record: Record, txn: Txn) -> Bool {
  any Store.load(_, file) returned partition {
    file == record.file and partition.has_committed(record.name, txn)
  }
}

pub fn Census.of(locked: LockedStore) -> Census {
  claim if succeeds {
    last Store.files returned files and every file in files { Store.load(_, file) returned _ }
  }

  claim if succeeds {
    every txn: Txn {
      result.unfinished.has(txn)
        == any Store.load returned partition {
          partition.batches.get(txn) is some(batch) and not batch.is_committed
        }
    }
  }

  claim if succeeds {
    every record: Record, txn: Txn {
      if result.committed.has((record, txn)) { was_seen_committed(record, txn) }
    }
  }

  claim if succeeds {
    every Store.load returned partition { result.has_lists_of(partition) }
  }

  var census = Census {}
  for file in locked.store.files() { census.add_file(file, locked.load(file)) }
  census
}

fn Census.add_file(edit self, file: FileId, partition: Partition) {
  claim every txn: Txn {
    @unfinished.has(txn)
      == ((old @unfinished).has(txn)
        or (partition.batches.get(txn) is some(batch) and not batch.is_committed))
  }

  claim every record: Record, txn: Txn {
    if @committed.has((record, txn)) {
      (old @committed).has((record, txn))
        or (record.file == file and partition.has_committed(record.name, txn))
    }
  }

  claim @has_lists_of(partition)
  claim every record: Record, txn: Txn {
    if (old self).is_listed(record, txn) { @is_listed(record, txn) }
  }

  for txn, batch in partition.batches {
    if not batch.is_committed {
      @unfinished.add(txn)
      continue
    }

    for name, _ in batch.values { @committed.add((Record { file, name }, txn)) }
    if not @has_list(txn, batch.siblings) { @lists.get_or_insert(txn, []).push(batch.siblings) }
  }
}

pub fn Census.has_list(self, txn: Txn, siblings: [Record]) -> Bool {
  @lists.get(txn) is some(lists) and lists.any(list => list == siblings)
}

pub spec fn Census.is_listed(self, record: Record, txn: Txn) -> Bool {
  @lists.get(txn) is some(lists) and any list in lists { list.has(record) }
}

pub spec fn Census.has_lists_of(self, partition: Partition) -> Bool {
  every txn, batch in partition.batches {
    not batch.is_committed or every record in batch.siblings { @is_listed(record, txn) }
  }
}

// Returns the versions that a finished transaction's list names, and their files haven't committed.
pub fn Census.find_gone(self) -> Versions {
  claim every txn, lists in @lists {
    @unfinished.has(txn) or every list in lists { @is_committed_but_for(result, txn, list) }
  }

  var gone: Versions = Map()
  for txn, lists in @lists {
    if @unfinished.has(txn) { continue }
    for list in lists { @add_gone(edit gone, txn, list) }
  }

  gone
}

pub spec fn Census.is_committed_but_for(self, gone: Versions, txn: Txn, list: [Record]) -> Bool {
  every record in list {
    @committed.has((record, txn))
      or (gone.get(record.file) is some(versions) and versions.has((record.name, txn)))
  }
}

fn Census.add_gone(self, edit gone: Versions, txn: Txn, list: [Record]) {
  claim @is_committed_but_for(gone, txn, list)
  claim every file, was in old gone { gone.get(file) is some(now) and now.has_all(was) }

  for record in list {
    if not @committed.has((record, txn)) {
      gone.get_or_insert(record.file, Set()).add((record.name, txn))
    }
  }
}
