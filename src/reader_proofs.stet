// The terms and lemmas that tie a read to what was written and saved. None of this runs.
part of reader

// The read needs this version from `next_file()`, whose contents don't have it.
spec fn Reader.misses(self, record: Record, txn: Txn, partition: Partition) -> Bool {
  @gaps.get(record) == txn
    and record.file == @next_file()
    and partition.value_at(record.name, txn) is none
}

// Since `was`, only the file that the step loaded has been noted as changed, and only if it has.
spec fn Reader.notes_only_changes(self, was: Reader, partition: Partition) -> Bool {
  every file in @closed_and_changed {
    was.closed_and_changed.has(file)
      or (file == was.next_file() and @view.is_behind_file(file, partition))
  }
}

// What the read has gathered is true to the history. And it has missed nothing that a transaction
// with no list wrote, except in the files that it has yet to take or recheck.
spec fn Reader.follows(self, history: History) -> Bool {
  view_follows(@view, history)
    and (every id in @rechecks.sighted { was_written(id.record, id.txn, history) })
    and every txn, taken in @rechecks.finished {
      if history.get(txn) is some(writes) {
        every record, _ in writes {
          if @requested.position(record.file) is some(at) and at < @files_seen {
            @view.covers(@gaps, record, txn) or @rechecks.done <= at < taken
          }
        }
      }
    }
}

// A list is only dropped once its transaction is committed everywhere. So the file in which the
// read meets that, and each that's loaded later, has the transaction's versions or newer ones.
spec fn Reader.finds_finished(self, partition: Partition, history: History) -> Bool {
  every txn, writes in history {
    if @rechecks.finished.has(txn) or partition.lacks_list(txn) {
      every record, _ in writes {
        record.file != @next_file()
          or partition.has_committed(record.name, txn)
          or partition.has_newer(record.name, txn)
      }
    }
  }
}

// If a rechecked file has the same count of removals, any of those versions that it lacks was
// superseded before round 1 took it.
spec fn Reader.can_trust_count(self, partition: Partition, history: History) -> Bool {
  every txn, writes in history {
    if @rechecks.finished.has(txn) and not @rechecks.has_new_removals(partition) {
      every record, _ in writes {
        record.file != @next_file()
          or partition.has_committed(record.name, txn)
          or not @view.is_behind(record, txn)
      }
    }
  }
}

// What the read has noted for its rechecks came from the timeline's files, no later than `now`.
spec fn Reader.took_from(self, timeline: Timeline, now: Int) -> Bool {
  (every txn, _ in @rechecks.finished { timeline.has_dropped(now, txn) })
    and every at in 0..@files_seen {
      any time in 0..=now {
        was_taken(
          @view,
          @requested.key_at(at),
          @rechecks.removals[at],
          timeline.at(time, @requested.key_at(at)),
        )
      }
    }
}

spec fn was_taken(view: View, file: FileId, removals: u64, partition: Partition) -> Bool {
  removals == partition.removals and every name: RecordName, txn: Txn {
    if partition.has_committed(name, txn) { not view.is_behind(Record { file, name }, txn) }
  }
}

spec fn Reader.is_true_to(self, timeline: Timeline, now: Int) -> Bool {
  @follows(timeline.history) and @took_from(timeline, now)
}

// The read was true to the timeline at its last step, and `partition` is its next file at `now`.
spec fn Reader.loads(self, partition: Partition, timeline: Timeline, now: Int) -> Bool {
  timeline.keeps_rules()
    and (any then in 0..=now { @is_true_to(timeline, then) })
    and @next_file() is some(file)
    and identical(partition, timeline.at(now, file))
}

// A read that loads its files from a timeline meets all that `step` and `recheck` need to keep it
// true to the history, however much is saved between its loads.
proof fn can_go_on(
  reader: Reader,
  file: FileId,
  partition: Partition,
  timeline: Timeline,
  now: Size,
) {
  require reader.next_file() == file and reader.loads(partition, timeline, now)
  claim reader.is_true_to(timeline, now)
  claim file_follows(file, partition, timeline.history)
  claim reader.finds_finished(partition, timeline.history)
  claim if reader.is_rechecking() { reader.can_trust_count(partition, timeline.history) }

  always_follows(timeline, now, file)
  prove every txn: Txn {
    if reader.rechecks.finished.has(txn) or partition.lacks_list(txn) {
      timeline.has_dropped(now, txn)
    }
  }

  prove every record: Record, txn: Txn {
    if record.file == file
        and timeline.has_dropped(now, txn)
        and was_written(record, txn, timeline.history) {
      partition.has_reached(record.name, txn)
    }
  } by {
    dropped_is_finished(timeline, now, record, txn)
  }

  prove every taken: Size, record: Record, txn: Txn {
    if taken <= now
        and record.file == file
        and timeline.at(taken, file).removals == partition.removals
        and timeline.has_dropped(now, txn)
        and was_written(record, txn, timeline.history) {
      partition.has_committed(record.name, txn)
        or timeline.at(taken, file).has_reached(record.name, txn)
    }
  } by {
    count_shows_removal(timeline, taken, now, record, txn)
  }
}

// Each side is at least as new as the other, since one transaction wrote and listed both.
proof fn sides_agree_if_whole(view: View, requested: Set<FileId>, history: History) {
  require view.knows_siblings() and has_all_writes(view, requested, history)
  require every record, _ in view.versions { requested.has(record.file) }
  require view_follows(view, history) and every _, writes in history { is_two_sided(writes) }
  claim view.sides_agree(requested)

  prove every record, version in view.versions {
    if record.mirror() is some(mirror) and requested.has(mirror.file) {
      mirror.mirror() == record
        and view.versions.get(mirror) is some(other)
        and other.txn >= version.txn
    }
  }
}
