// Runs a script's commands against a store, and prints each step that they take.
import file_details
import io
import ./census { Census, was_seen_committed }
import ./cleanup
import ./closing
import ./damage { Damage }
import ./gate { Gate }
import ./reader { Reader }
import ./records { FileId, Name, Record, Txn }
import ./report
import ./script { Command, Job }
import ./settling
import ./store { LockedStore, Store }
import ./view { View }
import ./writer { Change, Mark, Writer, affected_files, affects }

part when_to_settle

type Actor = writer(Writer) | reader(Reader) | refused

type Session {
  store: Store,
  locked: LockedStore? = none,  // It's none until the first command that changes the store.
  actors: Map<Name, Actor> = Map(),
  killed: List<Writer> = [],  // The killed writers that settling has yet to finish.
  gate: Gate = Gate.new(),
  has_refused: Bool = false,
}

pub type Outcome = all_accepted | some_refused

pub fn run(store: Store, commands: [Command]) -> Outcome {
  // Only these may say that a transaction is over, and their claims say when.
  claim never uses LockedStore.note_finished except [step_writer]
  claim never uses LockedStore.note_settled except [Session.settle]
  claim never uses settling.settle except [Session.settle]

  // Nothing outside when_to_settle.stet decides to settle.
  claim never uses Session.settle except [
    Session.settle_before_job,
    Session.settle_before_cleanup,
    Session.settle_on_request,
  ]

  var session = Session { store }
  for command in commands { session.perform(command) }
  session.end()
  if session.has_refused { :some_refused } else { :all_accepted }
}

fn Session.perform(edit self, command: Command) {
  // A read never takes the lock, which is the only thing that anyone waits for.
  claim if command is :run(:read(_)) | :start(_, :read(_)) | :step(_, _) | :finish(_) {
    Store.lock never called
  }

  claim never uses Timer except [Store.lock]

  // What earlier runs left is settled before this one writes or cleans up.
  claim before LockedStore.begin(locked, _) { locked.search != :due }
  claim before cleanup.run(locked) { locked.search != :due }

  // Whatever settled_below says, a write's own files are settled before it's begun or refused.
  claim before LockedStore.begin(locked, files) {
    every file in files { locked.is_settled(file) }
  }

  claim before Gate.find_closed(_, locked, changes) {
    every file in affected_files(changes, none) { locked.is_settled(file) }
  }

  // Only this run's own writers are left waiting, and none is by a `settle` line.
  claim before Session.settle(session, waiting) {
    waiting.is_empty()
      or (command is not :settle
        and session.locked is some(locked)
        and waiting == locked.unfinished)
  }

  if command.changes_store() and @locked is none { @locked = @store.lock() }

  match command {
    :run(job) => {
      label = if job is :read(_) { "read" } else { "write" }
      actor = @start(label, job)
      @finish(label, actor)
    }
    :start(name, job) => @actors[name] = @start(name, job)
    :step(name, count) => {
      var actor = @remove(name)
      if actor.is_done() { Console.print("{name}: {report.no_steps_left}") }
      for _ in 0..count {
        if actor.is_done() { break }
        @step(name, edit actor)
      }

      @actors[name] = actor
    }
    :finish(name) => {
      actor = @remove(name)
      @finish(name, actor)
    }
    :kill(name) => {
      if @remove(name) is :writer(writer) {
        @gate.forget(writer.txn)
        if writer.is_placed() { @killed.push(writer) }
      }

      Console.print("{name}: {report.killed}")
    }
    :settle => @settle_on_request()
    :cleanup => @clean_up()
    :dump => for file in @store.files() {
      for line in report.dump_lines(file, @store.load(file)) { Console.print(line) }
    }
  }
}

// When the script ends, its unfinished writers die with it, and its reads still get their answers.
fn Session.end(edit self) {
  for name in @actors.keys().sorted() {
    if @actors[name].is_done() { continue }
    @perform(if @actors[name] is :writer(_) { :kill(name) } else { :finish(name) })
  }

  if @locked is some(locked) { locked.save_settled_below() }
}

fn Session.remove(edit self, name: Name) -> Actor {
  @actors.swap_remove(name) else panic("the parser has checked that the name is running")
}

fn Session.start(edit self, label: Str, job: Job) -> Actor {
  // No job goes around the gate, or marks a file closed without ending its memberships.
  claim before Session.begin(_, changes, mark) {
    if mark is some(own) {
      not own.is_closed or last closing.leaves(own.file, _, _) returned changes
    } else {
      last Gate.find_closed(_, _, changes) returned none
    }
  }

  @settle_before_job(job)
  match job {
    :read(files) => :reader(Reader.new(files))
    :write(changes) => @admit(label, changes)
    :mark(mark) if mark.is_closed => :writer(@close(mark.file))
    :mark(mark) => :writer(@begin([], mark))
  }
}

fn Session.admit(edit self, label: Str, changes: [Change]) -> Actor {
  proved require @has_settled(changes, none)

  // A transaction is only begun if the gate lets it through. One that's refused takes no number.
  claim before Session.begin(_, begun, _) {
    begun == changes and last Gate.find_closed(_, _, asked) returned none and asked == changes
  }

  claim if succeeds and result is :refused { LockedStore.begin never called and @has_refused }

  edit locked = @locked else panic("the store isn't locked")
  closed = @gate.find_closed(edit locked, changes) else return :writer(@begin(changes, none))
  Console.print("{label}: {report.refusal(closed)}")
  @has_refused = true
  :refused
}

fn Session.close(edit self, file: FileId) -> Writer {
  proved require @has_settled_all()

  // It ends the file's memberships, and all that a slow or killed writer could still change.
  claim before Session.begin(_, changes, mark) {
    mark == Mark { file, is_closed: true }
      and last LockedStore.load(_, from) returned loaded
      and from == file
      and last closing.leaves(closed, given, pending) returned written
      and closed == file
      and identical(given, loaded)
      and written == changes
      and every name: Name {
        pending.has(name) == (old self).could_change(Record { file, name })
      }
  }

  claim if succeeds { Gate.note_close(_, result.txn, file) called }

  leaves = closing.leaves(file, @held().load(file), @pending(file))
  writer = @begin(leaves, Mark { file, is_closed: true })
  @gate.note_close(writer.txn, file)
  writer
}

// Returns the names of a file's memberships that unfinished transactions could still change. Those
// are all this run's, since it has settled what earlier ones left.
fn Session.pending(self, file: FileId) -> Set<Name> {
  claim every name: Name { result.has(name) == @could_change(Record { file, name }) }

  var names = Set<Name>()
  for writer in @killed { writer.add_pending(file, edit names) }
  for _, actor in @actors {
    if actor is :writer(writer) { writer.add_pending(file, edit names) }
  }

  names
}

spec fn Session.could_change(self, record: Record) -> Bool {
  (any writer in @killed { writer.could_change(record) })
    or any _, actor in @actors { actor is :writer(writer) and writer.could_change(record) }
}

fn Session.begin(edit self, changes: [Change], mark: Mark?) -> Writer {
  proved require @has_settled(changes, mark)

  // A writer has a new number, for which all of its files were checked.
  claim before Writer.new(txn, written, marked) {
    last LockedStore.begin(_, files) returned number
      and number == txn
      and files == affected_files(written, marked)
  }

  Writer.new(@held().begin(affected_files(changes, mark)), changes, mark)
}

fn Session.held(self) -> edit LockedStore { @locked else panic("the store isn't locked") }

fn Actor.is_done(self) -> Bool {
  match self {
    :writer(writer) => writer.next_file() is none
    :reader(reader) => reader.next_file() is none
    :refused => true
  }
}

fn Session.finish(edit self, label: Str, take actor: Actor) {
  while not actor.is_done() { @step(label, edit actor) }
}

fn Session.step(edit self, label: Str, edit actor: Actor) {
  match edit actor {
    :writer(writer) => {
      step_writer(edit @held(), label, edit writer)
      @gate.forget(writer.txn)
    }
    :reader(reader) => step_reader(@store, label, edit reader)
    :refused => panic("a refused writer has no steps")
  }
}

fn Session.clean_up(edit self) {
  // Cleanup goes by a census that was taken for it.
  claim before cleanup.run(_, census) { last Census.of returned found and identical(census, found) }

  // Every list is accounted for first. `cleanup.run` can't claim this, since it's partly about what
  // the census loaded.
  claim before cleanup.clean_file(_, census, _, _) { cleanup.was_all_accounted_for(census) }

  census = @settle_before_cleanup()
  for line in report.cleanup_lines(cleanup.run(@held(), census)) { Console.print(line) }
}

fn step_writer(edit locked: LockedStore, label: Str, edit writer: Writer) {
  // The step is taken on the file that it's meant for, and saved there before anything is printed.
  claim before LockedStore.save(_, to, saved) {
    to == (old writer).next_file()
      and any Writer.step(_, changed) returned _ { identical(changed, saved) }
  }

  // This repeats main.stet's rules of a save, as a step in their proof. Without it, that takes
  // about a minute's search.
  claim before LockedStore.save(_, to, now) {
    last Store.load(_, from) returned was
      and from == to
      and now.keeps_committed(was)
      and now.counts_removals(was)
      and cleanup.drops_only_checked(was, now)
  }

  claim before Console.print(_) { LockedStore.save returned _ }

  // A transaction is only over once its last step has been saved.
  claim before LockedStore.note_finished(_, txn) {
    LockedStore.save returned _
      and any Writer.step(stepped, _) returned _ {
        stepped.txn == txn and stepped.next_file() is none
      }
  }

  file = writer.next_file() else panic("the transaction is over")
  progress = locked.update(file, (edit partition) => writer.step(edit partition))
  Console.print("{label}: {report.write_step(writer.txn, file, progress)}")
  if writer.next_file() is not none { return }
  locked.note_finished(writer.txn)
  Console.print("{label}: {report.write_done(writer.txn)}")
}

fn step_reader(store: Store, label: Str, edit reader: Reader) {
  // A reader can't wait for a writer, since it takes no lock, never sleeps and changes no file.
  // Nor does it use a call such as `io.read`, which tries again while the file keeps changing.
  claim never uses files except [file_details.open_regular_file, io.File.read_with, io.stat]
  claim never uses Timer

  // The step is given the file that it asked for, as it is now.
  claim before Reader.step(stepped, given) {
    last Store.load(_, file) returned loaded
      and file == stepped.next_file()
      and identical(given, loaded)
  }

  // The members are printed when the read is over, and are those of its answer.
  claim if succeeds { (print_members called) == (reader.next_file() is none) }
  claim before print_members(members, shown) {
    last Reader.answer(asked) returned some(answer)
      and identical(shown, answer)
      and identical(members, report.members(asked.requested, answer))
  }

  claim before print_members(members, _) { report.members_agree(members) }
  claim before print_members(members, shown) {
    every file, names in members {
      if shown.is_closed(file) { names.is_empty() }
    }
  }

  file = reader.next_file() else panic("the read is over")
  progress = reader.step(store.load(file))
  recheck(store, edit reader)
  for line in report.read_step(file, progress) { Console.print("{label}: {line}") }

  answer = reader.answer() else return
  Console.print("{label}: {report.read_summary(reader)}")
  print_members(report.members(reader.requested, answer), answer)
}

// Rechecks belong to round 1's last step, so a script's steps don't depend on what was dropped.
fn recheck(store: Store, edit reader: Reader) {
  claim if succeeds { not reader.is_rechecking() }
  claim before Reader.recheck(stepped, given) {
    last Store.load(_, file) returned loaded
      and file == stepped.next_file()
      and identical(given, loaded)
  }

  while reader.is_rechecking() {
    file = reader.next_file() else panic("a recheck has a file")
    reader.recheck(store.load(file))
  }
}

fn print_members(members: Map<FileId, List<Name>>, answer: View) {
  claim Console.print.calls.size == members.size
  claim before Console.print(line) {
    at = Console.print.calls.size
    at < members.size
      and line == report.answer_line(
        members.key_at(at),
        members.value_at(at),
        answer.is_closed(members.key_at(at)),
      )
  }

  for file, names in members {
    Console.print(report.answer_line(file, names, answer.is_closed(file)))
  }
}
