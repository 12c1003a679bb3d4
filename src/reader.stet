// One read, taken a file at a time. Round 1 collects the newest committed versions in each
// requested file. Round 2 fetches, by number, the versions that their sibling lists show to be
// missing. Those needn't be committed where they are, since they're committed somewhere else.
// Where a list has been dropped, round 1 ends with rechecks, which find what it would have shown.
//
// The caller passes each file to `step` or `recheck`, and then asks for the `answer`. So anything
// can happen to the store between two steps.
import ./damage { Damage }
import ./history { History, file_follows, has_all_writes, is_two_sided, view_follows, was_written }
import ./partition { Partition, Version }
import ./rechecks { Rechecks }
import ./records { FileId, Record, RecordName, Txn, VersionId }
import ./timeline { Timeline, always_follows, count_shows_removal, dropped_is_finished }
import ./view { Gaps, View }

part reader_proofs

pub type Reader {
  pub readonly requested: Set<FileId>,
  pub readonly repairs: Size = 0,  // Since the last restart.
  pub readonly restarts: Size = 0,
  files_seen: Size = 0,
  view: View = View {},
  gaps: Gaps = Map(),
  rechecks: Rechecks = Rechecks {},
  // The closed files in which round 2 came across newer versions than the view has.
  closed_and_changed: Set<FileId> = Set(),
}
  claim @view.knows_siblings() and @view.needs(@gaps, @requested)
  claim every record, _ in @view.versions {
    @requested.position(record.file) is some(at) and at < @files_seen
  }
  claim if @files_seen < @requested.size {
    @gaps.is_empty()
  } else {
    @view.is_whole_but_for(@gaps, @requested)
  }
  claim @rechecks.removals.size == @files_seen and @rechecks.due <= @files_seen <= @requested.size
  claim if @files_seen < @requested.size { @rechecks.done == 0 }
  claim if @files_seen < @requested.size or @rechecks.done < @rechecks.due {
    @closed_and_changed.is_empty()
  }
  // Each file that was taken before a version with no list is rechecked.
  claim every txn, _ in @view.siblings {
    if @view.lacks_list(txn) { @rechecks.finished.has(txn) }
  }
  claim every txn, taken in @rechecks.finished {
    taken <= @rechecks.due and (taken == 0 or @view.lacks_list(txn))
  }

pub type Progress =
  | saw(Map<RecordName, Version>)
  | repaired(List<VersionId>)
  | restarted(Restart, repaired: List<VersionId>)  // The step may have made repairs first.

// Why a read starts again.
pub type Restart =
  | cleaned_out(VersionId)
  | maybe_cleaned_out(VersionId)  // Its list is dropped, so it may never have been written.
  | closed_with_members(FileId)   // Round 2 brought only some of the file's changes since round 1.

pub fn Reader.new(files: [FileId]) -> Reader {
  claim every file: FileId { result.requested.has(file) == files.has(file) }
  claim result.files_seen == 0 and result.closed_and_changed.is_empty()
  claim every history: History { result.follows(history) }
  claim every timeline: Timeline { result.is_true_to(timeline, 0) }

  Reader { requested: Set.of(files) }
}

// Returns the file that the next step needs, or none if the read is over.
pub fn Reader.next_file(self) -> FileId? {
  if @files_seen < @requested.size { return @requested.key_at(@files_seen) }
  if @is_rechecking() { return @requested.key_at(@rechecks.done) }
  if @gaps.is_empty() { none } else { @gaps.key_at(0).file }
}

pub fn Reader.is_rechecking(self) -> Bool {
  @files_seen >= @requested.size and @rechecks.done < @rechecks.due
}

// Round 1 takes one file's newest committed versions. After the last file, it finds the gaps.
fn Reader.step_round_1(edit self, file: FileId, partition: Partition) -> Progress {
  require @files_seen < @requested.size
  proved require file == @next_file()
  claim every history: History {
    if file_follows(file, partition, history)
        and (old self).finds_finished(partition, history)
        and (old self).follows(history) {
      @follows(history)
    }
  }

  claim every timeline: Timeline, now: Size {
    if identical(partition, timeline.at(now, file)) and (old self).took_from(timeline, now) {
      @took_from(timeline, now)
    }
  }

  latest = @view.add_file(file, partition)
  prove every history: History {
    if file_follows(file, partition, history) and view_follows(old @view, history) {
      view_follows(@view, history)
    }
  }

  prove every record: Record {
    record.file == file or @view.versions.get(record) == (old @view.versions).get(record)
  }

  prove every name: RecordName, txn: Txn {
    if partition.has_committed(name, txn) or partition.has_newer(name, txn) {
      not @view.is_behind(Record { file, name }, txn)
    }
  }

  @rechecks.note_file(partition, @view)
  prove every txn, _ in @rechecks.finished {
    (old @rechecks.finished).has(txn) or partition.lacks_list(txn)
  }

  @files_seen += 1
  if @files_seen == @requested.size { @gaps = @view.find_gaps(@requested) }
  :saw(latest)
}

// A recheck takes the present contents of `next_file()`, which round 1 may have taken too early.
pub fn Reader.recheck(edit self, partition: Partition) {
  require @is_rechecking()
  claim identical(@requested, old @requested) and identical(@view, old @view)
  claim @rechecks.done == old @rechecks.done + 1

  // It only asks for a version that the file has, or that cleanup may have removed during the read.
  claim every record, txn in @gaps {
    (old @gaps).get(record) == txn
      or (record.file == (old self).next_file()
        and (old @rechecks).may_have_missed(partition, record.name, txn))
  }

  claim every history: History {
    if (old self).follows(history)
        and (old self).next_file() is some(file)
        and file_follows(file, partition, history)
        and (old self).finds_finished(partition, history)
        and (old self).can_trust_count(partition, history) {
      @follows(history)
    }
  }

  claim every timeline: Timeline, now: Size {
    if (old self).loads(partition, timeline, now) { @is_true_to(timeline, now) }
  }

  file = @requested.key_at(@rechecks.done)
  prove every timeline: Timeline, now: Size {
    if @loads(partition, timeline, now) {
      @is_true_to(timeline, now)
        and file_follows(file, partition, timeline.history)
        and @finds_finished(partition, timeline.history)
        and @can_trust_count(partition, timeline.history)
    }
  } by {
    can_go_on(self, file, partition, timeline, now)
  }

  @rechecks.add_gaps(edit @gaps, @view, file, partition)
  @rechecks.note_sighted(@gaps, file, partition)
  @rechecks.done += 1
}

// Round 2 fetches all that the read needs from one file. Only it can make the read start again.
fn Reader.step_round_2(edit self, file: FileId, partition: Partition) -> Progress {
  proved require @files_seen >= @requested.size and not @is_rechecking()

  needed = @gaps.filter((behind, _) => behind.file == file)
  if @find_cleaned_out(needed, partition) is some(cause) { return @restart(cause, repaired: []) }

  repaired = @repair(needed, file, partition)
  if @view.is_closed(file) and @view.is_behind_file(file, partition) {
    @closed_and_changed.add(file)
  }

  if @find_outdated_close() is some(closed) {
    return @restart(:closed_with_members(closed), repaired)
  }

  :repaired(repaired)
}

// Returns the cause for a restart, if a needed version isn't in its file.
fn Reader.find_cleaned_out(self, needed: Gaps, partition: Partition) -> Restart? {
  claim (succeeds and result is none)
    == every record, txn in needed { partition.value_at(record.name, txn) is not none }

  for record, txn in needed {
    if partition.value_at(record.name, txn) is not none { continue }

    id = VersionId { record, txn }
    if not partition.has_newer(record.name, txn) { fail Damage.lost_version(id) }
    is_known = not @view.lacks_list(txn) or @rechecks.sighted.has(id)
    return if is_known { :cleaned_out(id) } else { :maybe_cleaned_out(id) }
  }

  none
}

fn Reader.repair(edit self, needed: Gaps, file: FileId, partition: Partition) -> List<VersionId> {
  proved require every record, txn in needed {
    record.file == file
      and @gaps.get(record) == txn
      and partition.value_at(record.name, txn) is not none
  }

  claim identical(@requested, old @requested)
  claim @files_seen == old @files_seen
    and identical(@rechecks, old @rechecks)
    and identical(@view.siblings, old @view.siblings)
    and every record, was in old @view.versions {
      @view.versions.get(record) is some(now) and now.txn >= was.txn
    }

  claim every record, version in @view.versions {
    (old @view.versions).get(record) == version
      or (record.file == file
        and partition.value_at(record.name, version.txn) == version.value
        and (old @gaps).get(record) == version.txn)
  }

  claim every history: History {
    if file_follows(file, partition, history) and (old self).follows(history) { @follows(history) }
  }

  claim every timeline: Timeline, now: Size {
    if (old self).took_from(timeline, now) { @took_from(timeline, now) }
  }

  var repaired = List<VersionId>()
  for record, txn in needed {
    invariant every other: Record {
      if needed.get(other) is some(wanted) and not _rest.has(other) {
        not @gaps.has(other)
          and @view.versions.get(other) is some(version)
          and version.txn == wanted
          and partition.value_at(other.name, wanted) == version.value
      } else {
        @gaps.get(other) == (old @gaps).get(other)
          and @view.versions.get(other) == (old @view.versions).get(other)
      }
    }

    value = partition.value_at(record.name, txn) else panic("a needed version is missing")
    @fill_gap(record, value)
    repaired.push(VersionId { record, txn })
  }

  repaired
}

fn Reader.fill_gap(edit self, record: Record, value: Bool) {
  require @gaps.has(record)

  @view.versions[record] = Version { txn: @gaps[record], value }
  @gaps.swap_remove(record)
  @repairs += 1
}

// Once the rounds are over, returns the first closed file that has a member, if it has changed
// since round 1. If it hasn't, starting again wouldn't help, and `answer` reports damage.
fn Reader.find_outdated_close(self) -> FileId? {
  claim every file: FileId {
    (result == file)
      == (@next_file() is none
        and @view.find_closed_with_members(@requested) == file
        and @closed_and_changed.has(file))
  }

  if @next_file() is not none { return none }
  file = try @view.find_closed_with_members(@requested)
  if @closed_and_changed.has(file) { file } else { none }
}

fn Reader.restart(edit self, take cause: Restart, take repaired: List<VersionId>) -> Progress {
  self = Reader { requested: @requested, restarts: @restarts + 1, rechecks: @rechecks.restarted() }
  :restarted(cause, repaired)
}

// Takes one step of either round, given the present contents of `next_file()`.
pub fn Reader.step(edit self, partition: Partition) -> Progress {
  require not @is_rechecking()
  spec loaded = (old self).next_file()
  claim identical(@requested, old @requested)

  // Each version that it gains is the file's own, and is committed there or was asked for by
  // number.
  claim every record, version in @view.versions {
    (old @view.versions).get(record) == version
      or (record.file == loaded
        and partition.value_at(record.name, version.txn) == version.value
        and (partition.has_committed(record.name, version.txn)
          or (old @gaps).get(record) == version.txn))
  }

  // Round 1 takes each requested file in turn.
  claim if old @files_seen < @requested.size { loaded == @requested.key_at(old @files_seen) }

  // Round 1 misses nothing that's committed, and only a restart takes a version away.
  claim if old @files_seen < @requested.size and loaded is some(file) {
    succeeds and @files_seen == old @files_seen + 1 and every name: RecordName, txn: Txn {
      if partition.has_committed(name, txn) {
        @view.versions.get(Record { file, name }) is some(version) and version.txn >= txn
      }
    }
  }

  claim if succeeds and result is :saw(_) | :repaired(_) {
    every record, was in old @view.versions {
      @view.versions.get(record) is some(now) and now.txn >= was.txn
    }
  }

  // A missing version restarts the read only if it has given way to a newer one, and is damage only
  // if it hasn't. Otherwise the step repairs all that it needs from this file.
  claim if succeeds and result is :restarted(:cleaned_out(id) | :maybe_cleaned_out(id), _) {
    (old self).misses(id.record, id.txn, partition) and partition.has_newer(id.record.name, id.txn)
  }

  // A restart only names a version that was written.
  claim every history: History {
    if succeeds and result is :restarted(:cleaned_out(id), _) and (old self).follows(history) {
      was_written(id.record, id.txn, history)
    }
  }

  claim if fails Damage.lost_version(lost) {
    (old self).misses(lost.record, lost.txn, partition)
      and not partition.has_newer(lost.record.name, lost.txn)
  }

  claim if succeeds and result is :repaired(_) {
    every record, _ in @gaps { record.file != loaded and (old @gaps).has(record) }
  }

  claim every history: History {
    if loaded is some(file)
        and file_follows(file, partition, history)
        and (old self).finds_finished(partition, history)
        and (old self).follows(history) {
      @follows(history)
    }
  }

  // Those conditions always hold of a store that only this program changes.
  claim every timeline: Timeline, now: Size {
    if (old self).loads(partition, timeline, now) { @is_true_to(timeline, now) }
  }

  // A file only counts as changed if it has committed something newer than the read has.
  claim @notes_only_changes(old self, partition)
  claim before Reader.find_outdated_close(asked) { asked.notes_only_changes(old self, partition) }

  // A closed file with a member restarts the read exactly if the rounds end with it out of date.
  claim if succeeds and result is :restarted(:closed_with_members(file), _) {
    last Reader.find_outdated_close returned some(file)
  }

  claim if succeeds { @find_outdated_close() is none }

  // Nothing from before a restart can reach the answer.
  claim if succeeds and result is :restarted(_, _) {
    @restarts == old @restarts + 1
      and @files_seen == 0
      and @view.versions.is_empty()
      and @closed_and_changed.is_empty()
  }

  file = @next_file() else panic("the read is over")
  prove every timeline: Timeline, now: Size {
    if @loads(partition, timeline, now) {
      @is_true_to(timeline, now)
        and file_follows(file, partition, timeline.history)
        and @finds_finished(partition, timeline.history)
    }
  } by {
    can_go_on(self, file, partition, timeline, now)
  }

  if @files_seen < @requested.size {
    @step_round_1(file, partition)
  } else {
    @step_round_2(file, partition)
  }
}

// This is the only way to get at what the read has found.
pub fn Reader.answer(self) -> View? {
  claim (succeeds and result is none) == (@next_file() is not none)
  claim if succeeds and result is some(answer) { identical(answer, @view) }

  // Whoever sees a write sees that version, or a newer one, of each sibling that they requested.
  claim if succeeds and result is some(answer) {
    every _, seen in answer.versions {
      answer.siblings.get(seen.txn) is some(siblings) and every sibling in siblings {
        if @requested.has(sibling.file) {
          answer.versions.get(sibling) is some(version) and version.txn >= seen.txn
        }
      }
    }
  }

  // Whatever the files hold, no answer has a room and a user that disagree.
  claim if succeeds and result is some(answer) { answer.sides_agree(@requested) }

  // That is only checked, but the check never fails on what writers wrote.
  claim every history: History {
    if @follows(history) and every _, writes in history { is_two_sided(writes) } {
      never fails Damage.disagreement(_, _)
    }
  }

  // Nor does any answer have a closed file with a member.
  claim if succeeds and result is some(answer) {
    every file in @requested { not answer.is_closed_with_members(file) }
  }

  claim if fails Damage.closed_with_members(file) { @view.is_closed_with_members(file) }

  // If the files are true to the history, the lists leave out nothing that a transaction wrote.
  claim every history: History {
    if succeeds and result is some(answer) and @follows(history) {
      every _, seen in answer.versions {
        history.get(seen.txn) is some(writes) and every record, value in writes {
          if @requested.has(record.file) {
            answer.versions.get(record) is some(version)
              and (version.txn > seen.txn or (version.txn == seen.txn and version.value == value))
          }
        }
      }
    }
  }

  if @next_file() is not none { return none }
  prove every history: History {
    if @follows(history) { has_all_writes(@view, @requested, history) }
  }

  prove every history: History {
    if @follows(history) and every _, writes in history { is_two_sided(writes) } {
      @view.sides_agree(@requested)
    }
  } by {
    sides_agree_if_whole(@view, @requested, history)
  }

  if @view.find_disagreement(@requested) is some((record, mirror)) {
    fail Damage.disagreement(record, mirror)
  }

  if @view.find_closed_with_members(@requested) is some(file) {
    fail Damage.closed_with_members(file)
  }

  @view
}
