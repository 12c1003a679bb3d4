// One transaction, taken a file at a time. It places its versions in every file that it affects,
// and only then commits them. So a reader that meets one committed version can fetch all the rest.
import ./damage { Damage }
import ./history { History, Writes, file_follows, is_two_sided }
import ./partition { Batch, Partition }
import ./records { FileId, Name, Record, RecordName, Txn }

pub data Change { user: Name, room: Name, is_member: Bool }

// A close or a reopen.
pub data Mark { file: FileId, is_closed: Bool }

pub fn Change.room_side(self) -> Record {
  Record { file: FileId { side: :room, name: @room }, name: @user }
}

pub fn Change.user_side(self) -> Record {
  Record { file: FileId { side: :user, name: @user }, name: @room }
}

pub spec fn Change.writes(self, record: Record) -> Bool {
  record == @room_side() or record == @user_side()
}

pub spec fn affects(changes: [Change], mark: Mark?, file: FileId) -> Bool {
  mark?.file == file or any change in changes {
    file == change.room_side().file or file == change.user_side().file
  }
}

// Returns the files that a transaction writes, in the order that it visits them.
pub fn affected_files(changes: [Change], mark: Mark?) -> Set<FileId> {
  claim if mark is some(own) { result.position(own.file) == 0 }
  claim every file: FileId { result.has(file) == affects(changes, mark, file) }

  var files = Set<FileId>()
  if mark is some(own) { files.add(own.file) }
  for change in changes {
    files.add(change.room_side().file)
    files.add(change.user_side().file)
  }

  files
}

pub type Writer {
  pub readonly txn: Txn,
  values: Writes,
  files: Set<FileId>,
  files_placed: Size = 0,
  files_committed: Size = 0,
}
  claim is_two_sided(@values)
  // Nothing is committed until every affected file has its versions.
  claim every record, _ in @values { @files.has(record.file) }
  claim @files_committed == 0 or @files_placed >= @files.size

pub type Progress = placed | committed

// If several changes are to the same membership, the last one counts.
pub fn Writer.new(txn: Txn, changes: [Change], mark: Mark? = none) -> Writer {
  claim result.txn == txn and identical(result.files, affected_files(changes, mark))
  claim result.files_placed == 0 and result.files_committed == 0
  claim if mark is some(own) { result.values.get(own.file.mark()) == own.is_closed }
  claim every change in changes { result.values.has(change.room_side()) }
  claim every at, change in changes {
    result.values.get(change.room_side()) == change.is_member or any later in at + 1..changes.size {
      changes[later].user == change.user and changes[later].room == change.room
    }
  }

  claim every record, _ in result.values {
    (mark is some(own) and record == own.file.mark())
      or any change in changes { record == change.room_side() or record == change.user_side() }
  }

  files = affected_files(changes, mark)
  var values = Map<Record, Bool>()
  if mark is some(own) { values[own.file.mark()] = own.is_closed }
  for change in changes {
    values[change.room_side()] = change.is_member
    values[change.user_side()] = change.is_member
  }

  Writer { txn, files, values }
}

// Returns the file that the next step changes, or none if the transaction is committed everywhere.
pub fn Writer.next_file(self) -> FileId? {
  claim (result is none) == (@files_committed >= @files.size)

  if @files_placed < @files.size { return @files.key_at(@files_placed) }
  if @files_committed < @files.size { @files.key_at(@files_committed) } else { none }
}

// Settling would finish this transaction, and not undo it.
pub fn Writer.is_placed(self) -> Bool { @files_placed >= @files.size }

// The transaction writes this membership, and hasn't yet committed it on both sides.
pub spec fn Writer.could_change(self, record: Record) -> Bool {
  @values.has(record)
    and record.mirror() is some(mirror)
    and not (@has_committed(record.file) and @has_committed(mirror.file))
}

fn Writer.has_committed(self, file: FileId) -> Bool {
  @files.position(file) is some(at) and at < @files_committed
}

// Adds the name of each of a file's memberships that the transaction could still change.
pub fn Writer.add_pending(self, file: FileId, edit names: Set<Name>) {
  claim every name: Name {
    names.has(name) == ((old names).has(name) or @could_change(Record { file, name }))
  }

  for record, _ in @values {
    invariant every name: Name {
      names.has(name)
        == ((old names).has(name)
          or (@could_change(Record { file, name }) and not _rest.has(Record { file, name })))
    }

    if record.file != file { continue }
    mirror = record.mirror() else continue
    if not (@has_committed(file) and @has_committed(mirror.file)) { names.add(mirror.file.name) }
  }
}

// Takes one step on the contents of `next_file()`, which the caller has to save before the next.
pub fn Writer.step(edit self, edit partition: Partition) -> Progress {
  // A writer never touches another transaction's versions.
  claim every other: Txn {
    other == @txn or identical(partition.batches.get(other), (old partition).batches.get(other))
  }

  claim if succeeds {
    partition.batches.get(@txn) is some(batch)
      and batch.is_committed == (old @files_placed >= @files.size)
  }

  claim partition.keeps_committed(old partition)
  claim partition.counts_removals(old partition)
  claim every history: History {
    if (old self).next_file() is some(file)
        and history.get(@txn) == @values
        and file_follows(file, old partition, history) {
      file_follows(file, partition, history)
    }
  }

  // It places every one of this file's versions.
  claim if succeeds and result == :placed {
    every record, value in @values {
      record.file != (old self).next_file() or partition.value_at(record.name, @txn) == value
    }
  }

  // What it commits is what it placed.
  claim if succeeds and old @files_placed >= @files.size {
    partition.has_same_values(old partition, @txn) and partition.has_same_list(old partition, @txn)
  }

  // It takes each file in turn, first to place and then to commit, and skips none.
  claim if succeeds {
    if old @files_placed < @files.size {
      result == :placed
        and (old self).next_file() == @files.key_at(old @files_placed)
        and @files_placed == old @files_placed + 1
        and @files_committed == 0
    } else {
      result == :committed
        and old @files_committed < @files.size
        and (old self).next_file() == @files.key_at(old @files_committed)
        and @files_committed == old @files_committed + 1
    }
  }

  file = @next_file() else panic("the transaction is over")
  if @files_placed < @files.size {
    if partition.batches.has(@txn) { fail Damage.interference(file, @txn) }
    partition.batches[@txn] = @batch_for(file)
    @files_placed += 1
    return :placed
  }

  edit batch = partition.batches.get(@txn) else fail Damage.interference(file, @txn)
  batch.is_committed = true
  @files_committed += 1
  :committed
}

fn Writer.batch_for(self, file: FileId) -> Batch {
  claim every record, value in @values {
    result.siblings.has(record)
      and if record.file == file { result.values.get(record.name) == value }
  }

  claim every name, value in result.values { @values.get(Record { file, name }) == value }
  claim every record in result.siblings { @values.has(record) }

  var values = Map<RecordName, Bool>()
  for record, value in @values {
    if record.file == file { values[record.name] = value }
  }

  Batch { is_committed: false, values, siblings: @values.keys() }
}
