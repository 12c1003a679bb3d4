// What a read has seen so far, and how the sibling lists show what it's missing.
import ./partition { Partition, Version }
import ./records { FileId, Name, Record, RecordName, Txn, mark_name }

pub data View { versions: Map<Record, Version> = Map(), siblings: Map<Txn, List<Record>> = Map() }

// The version that has to be fetched, for each record that a view is behind on.
pub type Gaps = Map<Record, Txn>

// Every version comes with its transaction's list of siblings.
pub spec fn View.knows_siblings(self) -> Bool {
  every _, version in @versions { @siblings.has(version.txn) }
}

// Every requested sibling of a transaction in the view is at that version or a newer one, or will
// be once `gaps` are filled.
pub spec fn View.is_whole_but_for(self, gaps: Gaps, requested: Set<FileId>) -> Bool {
  every txn, siblings in @siblings {
    every sibling in siblings {
      not requested.has(sibling.file)
        or (@versions.get(sibling) is some(version) and version.txn >= txn)
        or (gaps.get(sibling) is some(wanted) and wanted >= txn)
    }
  }
}

// Each gap is in a requested file, and is newer than what the view has. It's of a transaction that
// the view has seen, and is on its list unless that was dropped.
pub spec fn View.needs(self, gaps: Gaps, requested: Set<FileId>) -> Bool {
  every record, txn in gaps {
    requested.has(record.file)
      and @siblings.get(txn) is some(siblings)
      and (siblings.has(record) or siblings.is_empty())
      and if @versions.get(record) is some(version) { version.txn < txn }
  }
}

// The record is at this version or a newer one, or will be once `gaps` are filled.
pub spec fn View.covers(self, gaps: Gaps, record: Record, txn: Txn) -> Bool {
  not @is_behind(record, txn) or (gaps.get(record) is some(wanted) and wanted >= txn)
}

pub spec fn View.has_member(self, file: FileId, name: Name) -> Bool {
  @versions.get(Record { file, name }) is some(version) and version.value
}

pub fn View.is_closed(self, file: FileId) -> Bool {
  @versions.get(file.mark()) is some(version) and version.value
}

// No file is ever like this. But round 2 can bring a mark without the leaves that came before it,
// or a join without the reopen that came before it.
pub spec fn View.is_closed_with_members(self, file: FileId) -> Bool {
  @is_closed(file) and @has_any_member(file)
}

pub spec fn View.has_any_member(self, file: FileId) -> Bool {
  any record, version in @versions {
    record.file == file and record.name != mark_name and version.value
  }
}

// Where both sides of a membership were requested, they have the same version and the same value.
pub spec fn View.sides_agree(self, requested: Set<FileId>) -> Bool {
  every record, version in @versions {
    if record.mirror() is some(mirror) and requested.has(mirror.file) {
      @versions.get(mirror) == version
    }
  }
}

// Adds the newest committed version of each record in a file, and returns those versions.
pub fn View.add_file(edit self, file: FileId, partition: Partition) -> Map<RecordName, Version> {
  claim if (old self).knows_siblings() { @knows_siblings() }
  claim every name, version in result { @versions.get(Record { file, name }) == version }
  claim every record, version in @versions {
    (old @versions).get(record) == version
      or (record.file == file
        and partition.has_committed(record.name, version.txn)
        and partition.value_at(record.name, version.txn) == version.value)
  }

  claim every record, was in old @versions { record.file == file or @versions.get(record) == was }
  claim identical(result, partition.latest())

  // A list only comes from a transaction that's committed, so round 2 never asks for any other.
  claim every txn, siblings in @siblings {
    (old @siblings).get(txn) == siblings
      or (partition.batches.get(txn) is some(batch)
        and batch.is_committed
        and batch.siblings == siblings)
  }

  latest = partition.latest()
  for name, version in latest {
    @versions[Record { file, name }] = version
    if not @siblings.has(version.txn) {
      @siblings[version.txn] = partition.batches[version.txn].siblings
    }
  }

  latest
}

pub fn View.find_gaps(self, requested: Set<FileId>) -> Gaps {
  claim @is_whole_but_for(result, requested)
  claim @needs(result, requested)

  var gaps: Gaps = Map()
  for txn, siblings in @siblings { @add_gaps(edit gaps, txn, siblings, requested) }
  gaps
}

// Adds the pieces of one transaction that are missing, unless a newer version is wanted already.
fn View.add_gaps(self, edit gaps: Gaps, txn: Txn, siblings: [Record], requested: Set<FileId>) {
  claim every sibling in siblings {
    if requested.has(sibling.file) and @is_behind(sibling, txn) {
      gaps.get(sibling) is some(wanted) and wanted >= txn
    }
  }

  claim every record, was in old gaps { gaps.get(record) is some(now) and now >= was }
  claim every record, now in gaps {
    (old gaps).get(record) == now
      or (now == txn
        and siblings.has(record)
        and requested.has(record.file)
        and @is_behind(record, txn))
  }

  for sibling in siblings {
    if requested.has(sibling.file) { @add_gap(edit gaps, sibling, txn) }
  }
}

pub fn View.add_gap(self, edit gaps: Gaps, record: Record, txn: Txn) {
  claim @covers(gaps, record, txn)
  claim every other, was in old gaps { gaps.get(other) is some(now) and now >= was }
  claim every other, now in gaps {
    (old gaps).get(other) == now or (other == record and now == txn and @is_behind(record, txn))
  }

  if not @is_behind(record, txn) { return }
  if gaps.get(record) is some(wanted) and wanted > txn { return }
  gaps[record] = txn
}

// Returns true if the view has met a transaction, but only after cleanup had dropped its list.
pub fn View.lacks_list(self, txn: Txn) -> Bool {
  @siblings.get(txn) is some(siblings) and siblings.is_empty()
}

pub fn View.is_behind(self, record: Record, txn: Txn) -> Bool {
  version = @versions.get(record) else return true
  version.txn < txn
}

// Returns true if a file has committed a version that's newer than the view's.
pub fn View.is_behind_file(self, file: FileId, partition: Partition) -> Bool {
  claim result == any name: RecordName, txn: Txn {
    partition.has_committed(name, txn) and @is_behind(Record { file, name }, txn)
  }

  partition.latest().any((name, version) => @is_behind(Record { file, name }, version.txn))
}

// Returns the first requested file that's closed and has a member.
pub fn View.find_closed_with_members(self, requested: Set<FileId>) -> FileId? {
  claim (result is none) == every file in requested { not @is_closed_with_members(file) }
  claim if result is some(first) {
    @is_closed_with_members(first)
      and requested.position(first) is some(at)
      and every earlier in 0..at { not @is_closed_with_members(requested.key_at(earlier)) }
  }

  if not requested.any(file => @is_closed(file)) { return none }

  with_members = @files_with_members()
  for at in 0..requested.size {
    file = requested.key_at(at)
    if with_members.has(file) and @is_closed(file) { return file }
  }

  none
}

fn View.files_with_members(self) -> Set<FileId> {
  claim every file: FileId { result.has(file) == @has_any_member(file) }

  var files = Set<FileId>()
  for record, version in @versions {
    if record.name != mark_name and version.value { files.add(record.file) }
  }

  files
}

// Returns a record and its other side, if that was requested and doesn't say the same.
pub fn View.find_disagreement(self, requested: Set<FileId>) -> (Record, Record)? {
  claim (result is none) == @sides_agree(requested)

  for record, version in @versions {
    mirror = record.mirror() else continue
    if requested.has(mirror.file) and @versions.get(mirror) != version { return (record, mirror) }
  }

  none
}
