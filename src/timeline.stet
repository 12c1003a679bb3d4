// Terms for claims about a store as it changes, and what follows from the rules that main.stet
// claims of each save. A read relies on that wherever it meets a dropped list.
import ./history { History, file_follows, was_written }
import ./partition { Partition }
import ./records { FileId, Record, RecordName, Txn }

pub data Save { file: FileId, partition: Partition }

// Every save that any process makes, in order. The program never holds one.
pub data Timeline { history: History, saves: List<Save> }

// What a file holds after the first `time` saves.
pub spec fn Timeline.at(self, time: Int, file: FileId) -> Partition {
  if time <= 0 { return Partition.new() }
  if @saves.get(time - 1) is some(save) and save.file == file { return save.partition }
  @at(time - 1, file)
}

// Each save is true to the history, and keeps the rules that main.stet claims.
pub spec fn Timeline.keeps_rules(self) -> Bool {
  opaque

  every time, save in @saves {
    file_follows(save.file, save.partition, @history)
      and save.partition.keeps_committed(@at(time, save.file))
      and save.partition.counts_removals(@at(time, save.file))
      and @drops_only_checked(time, @at(time, save.file), save.partition)
  }
}

// This is `cleanup.drops_only_checked`, in terms of times and not of calls.
spec fn Timeline.drops_only_checked(self, time: Int, was: Partition, now: Partition) -> Bool {
  every txn, batch in now.batches {
    if batch.is_committed {
      was.batches.get(txn) is some(then)
        and (batch.siblings == then.siblings
          or every record in then.siblings { @accounts_for(time, record, txn) })
    }
  }
}

// By `now`, the version was committed in its file, or that had a newer one and counted a removal.
spec fn Timeline.accounts_for(self, now: Int, record: Record, txn: Txn) -> Bool {
  any time in 0..=now { @accounts_at(time, record, txn) }
}

spec fn Timeline.accounts_at(self, time: Int, record: Record, txn: Txn) -> Bool {
  partition = @at(time, record.file)
  partition.has_committed(record.name, txn)
    or (partition.has_newer(record.name, txn)
      and partition.removals != @at(time - 1, record.file).removals)
}

// By `now`, some file has had a version of the transaction with no list.
pub spec fn Timeline.has_dropped(self, now: Int, txn: Txn) -> Bool {
  any time in 0..=now {
    any file: FileId { @at(time, file).lacks_list(txn) }
  }
}

// Once a list is dropped, every file of its transaction has committed its versions or newer ones.
pub proof fn dropped_is_finished(timeline: Timeline, now: Size, record: Record, txn: Txn) {
  require timeline.keeps_rules()
  require timeline.has_dropped(now, txn) and was_written(record, txn, timeline.history)
  claim timeline.at(now, record.file).has_reached(record.name, txn)

  count_shows_removal(timeline, now, now, record, txn)
}

// If one of those versions is gone, and the file's count is what it was at `taken`, then the file
// had reached that version by then.
pub proof fn count_shows_removal(
  timeline: Timeline,
  taken: Size,
  now: Size,
  record: Record,
  txn: Txn,
) {
  require timeline.keeps_rules() and taken <= now
  require timeline.has_dropped(now, txn) and was_written(record, txn, timeline.history)
  require timeline.at(now, record.file).removals == timeline.at(taken, record.file).removals
  claim timeline.at(now, record.file).has_committed(record.name, txn)
    or timeline.at(taken, record.file).has_reached(record.name, txn)

  prove every time: Size, file: FileId {
    if time <= now and timeline.at(time, file).lacks_list(txn) {
      timeline.accounts_for(now, record, txn)
    }
  } by {
    dropped_is_accounted_for(timeline, time, file, record, txn)
  }

  prove every time in 0..=now {
    if timeline.accounts_at(time, record, txn) {
      timeline.at(now, record.file).has_committed(record.name, txn)
        or timeline.at(taken, record.file).has_reached(record.name, txn)
    }
  } by {
    if time <= taken {
      moves_forward(timeline, time, taken, record.file)
    } else {
      moves_forward(timeline, taken, time - 1, record.file)
      moves_forward(timeline, time - 1, time, record.file)
      moves_forward(timeline, time, now, record.file)
    }
  }
}

pub proof fn always_follows(timeline: Timeline, time: Size, file: FileId) {
  require timeline.keeps_rules()
  claim file_follows(file, timeline.at(time, file), timeline.history)

  if time > 0 { always_follows(timeline, time - 1, file) }
}

proof fn dropped_is_accounted_for(
  timeline: Timeline,
  time: Size,
  file: FileId,
  record: Record,
  txn: Txn,
) {
  require timeline.keeps_rules() and was_written(record, txn, timeline.history)
  claim if timeline.at(time, file).lacks_list(txn) { timeline.accounts_for(time, record, txn) }

  if time > 0 {
    dropped_is_accounted_for(timeline, time - 1, file, record, txn)
    always_follows(timeline, time - 1, file)
    always_follows(timeline, time, file)
  }
}

proof fn moves_forward(timeline: Timeline, earlier: Size, later: Size, file: FileId) {
  require timeline.keeps_rules() and earlier <= later

  spec was = timeline.at(earlier, file)
  spec now = timeline.at(later, file)
  claim was.removals <= now.removals
  claim if now.removals == was.removals { now.has_all_committed(was) }
  claim every name: RecordName, txn: Txn {
    if was.has_reached(name, txn) { now.has_reached(name, txn) }
  }

  if earlier < later {
    moves_forward(timeline, earlier, later - 1, file)
    never_wraps(timeline, later - 1, file)
    prove now.keeps_committed(timeline.at(later - 1, file))
    prove now.counts_removals(timeline.at(later - 1, file))
  }
}

// A timeline holds too few saves for a count of removals to wrap.
proof fn never_wraps(timeline: Timeline, time: Size, file: FileId) {
  require timeline.keeps_rules()
  claim timeline.at(time, file).removals <= time

  if time > 0 { never_wraps(timeline, time - 1, file) }
}
