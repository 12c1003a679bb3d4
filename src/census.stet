// What the whole store holds, gathered in one search before cleanup changes anything.
import ./partition { Partition }
import ./records { FileId, Record, Txn, VersionId }
import ./store { LockedStore, Store }

pub data Census {
  unfinished: Set<Txn> = Set(),  // These have an uncommitted version somewhere.
  committed: Set<VersionId> = Set(),
  // Each transaction's different sibling lists. Its files have the same one, unless one was edited
  // or dropped, so this takes far less room than they do.
  lists: Map<Txn, List<List<Record>>> = Map(),
}

pub spec fn was_seen_committed(id: VersionId) -> Bool {
  any Store.load(_, file) returned partition {
    file == id.record.file and partition.has_committed(id.record.name, id.txn)
  }
}

pub fn Census.of(locked: LockedStore) -> Census {
  claim if succeeds {
    last Store.files returned files and every file in files { Store.load(_, file) returned _ }
  }

  claim if succeeds {
    every txn: Txn {
      result.unfinished.has(txn)
        == any Store.load returned partition {
          partition.batches.get(txn) is some(batch) and not batch.is_committed
        }
    }
  }

  claim if succeeds {
    every id in result.committed { was_seen_committed(id) }
  }

  claim if succeeds {
    every Store.load returned partition { result.has_lists_of(partition) }
  }

  var census = Census {}
  for file in locked.store.files() { census.add_file(file, locked.load(file)) }
  census
}

fn Census.add_file(edit self, file: FileId, partition: Partition) {
  claim every txn: Txn {
    @unfinished.has(txn)
      == ((old @unfinished).has(txn)
        or (partition.batches.get(txn) is some(batch) and not batch.is_committed))
  }

  claim every id in @committed {
    (old @committed).has(id)
      or (id.record.file == file and partition.has_committed(id.record.name, id.txn))
  }

  claim @has_lists_of(partition)
  claim every record: Record, txn: Txn {
    if (old self).is_listed(record, txn) { @is_listed(record, txn) }
  }

  for txn, batch in partition.batches {
    if not batch.is_committed {
      @unfinished.add(txn)
      continue
    }

    for name, _ in batch.values {
      @committed.add(VersionId { record: Record { file, name }, txn })
    }

    if not @has_list(txn, batch.siblings) { @lists.get_or_insert(txn, []).push(batch.siblings) }
  }
}

// Returns true if it found an unfinished transaction that isn't this run's.
pub fn Census.has_leftovers(self, locked: LockedStore) -> Bool {
  not locked.unfinished.has_all(@unfinished)
}

pub fn Census.has_list(self, txn: Txn, siblings: [Record]) -> Bool {
  @lists.get(txn) is some(lists) and lists.any(list => list == siblings)
}

pub spec fn Census.is_listed(self, record: Record, txn: Txn) -> Bool {
  @lists.get(txn) is some(lists) and any list in lists { list.has(record) }
}

pub spec fn Census.has_lists_of(self, partition: Partition) -> Bool {
  every txn, batch in partition.batches {
    not batch.is_committed or every record in batch.siblings { @is_listed(record, txn) }
  }
}

// Returns the versions that a finished transaction's list names, and their files haven't committed.
pub fn Census.find_gone(self) -> Map<FileId, Set<VersionId>> {
  claim is_by_file(result)
  claim every txn, lists in @lists {
    @unfinished.has(txn) or every list in lists { @is_committed_but_for(result, txn, list) }
  }

  var gone = Map<FileId, Set<VersionId>>()
  for txn, lists in @lists {
    if @unfinished.has(txn) { continue }
    for list in lists { @add_gone(edit gone, txn, list) }
  }

  gone
}

spec fn is_by_file(gone: Map<FileId, Set<VersionId>>) -> Bool {
  every file, ids in gone {
    every id in ids { id.record.file == file }
  }
}

pub spec fn Census.is_committed_but_for(
  self,
  gone: Map<FileId, Set<VersionId>>,
  txn: Txn,
  list: [Record],
) -> Bool {
  every record in list {
    @committed.has(VersionId { record, txn })
      or (gone.get(record.file) is some(ids) and ids.has(VersionId { record, txn }))
  }
}

fn Census.add_gone(self, edit gone: Map<FileId, Set<VersionId>>, txn: Txn, list: [Record]) {
  claim if is_by_file(old gone) { is_by_file(gone) }
  claim @is_committed_but_for(gone, txn, list)
  claim every file, was in old gone { gone.get(file) is some(now) and now.has_all(was) }

  for record in list {
    id = VersionId { record, txn }
    if not @committed.has(id) { gone.get_or_insert(record.file, Set()).add(id) }
  }
}
