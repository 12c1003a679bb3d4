// Runs a script's commands against a store, and prints each step that they take.
import io
import ./cleanup
import ./reader { Reader }
import ./records { Name }
import ./report
import ./script { Command, Job }
import ./settling
import ./store { LockedStore, Store }
import ./writer { Writer, affected_files }

type Actor = writer(Writer) | reader(Reader)

type Session {
  store: Store,
  locked: LockedStore? = none,  // It's none until the first command that changes the store.
  actors: Map<Name, Actor> = Map(),
  needs_settling: Bool = false,  // A dead writer may have left versions behind.
}

pub fn run(store: Store, commands: [Command]) {
  var session = Session { store }
  for command in commands { session.perform(command) }
  session.end()
}

fn Session.perform(edit self, command: Command) {
  if command.changes_store() and @locked is none {
    @locked = @store.lock()

    // Whoever held the lock before is gone, and so are its writers.
    if not @held().was_settled and command is not :settle { _ = @settle() }
  }

  match command {
    :run(job) => {
      actor = @start(job)
      @finish(if job is :read(_) { "read" } else { "write" }, actor)
    }
    :start(name, job) => @actors[name] = @start(job)
    :step(name, count) => {
      var actor = @remove(name)
      if actor.is_done() { Console.print("{name}: has no steps left") }
      for _ in 0..count {
        if actor.is_done() { break }
        @step(name, edit actor)
      }

      @actors[name] = actor
    }
    :finish(name) => {
      actor = @remove(name)
      @finish(name, actor)
    }
    :kill(name) => {
      if @remove(name) is :writer(_) { @needs_settling = true }
      Console.print("{name}: is killed")
    }
    :settle => if @settle() == 0 { Console.print("settle: finds nothing to do") }
    :cleanup => clean_up(@held())
    :dump => for file in @store.files() {
      for line in report.dump_lines(file, @store.load(file)) { Console.print(line) }
    }
  }
}

// When the script ends, its unfinished writers die with it, and its reads still get their answers.
fn Session.end(edit self) {
  for name in @actors.keys().sorted() {
    if @actors[name].is_done() { continue }
    @perform(if @actors[name] is :writer(_) { :kill(name) } else { :finish(name) })
  }

  if @locked is not none and not @needs_settling { @held().mark_settled() }
}

// Settles each unfinished transaction whose writer isn't running, and returns how many there were.
fn Session.settle(edit self) -> Size {
  var abandoned = settling.find_unfinished(@held())
  for _, actor in @actors {
    if actor is :writer(writer) { abandoned.swap_remove(writer.txn) }
  }

  for txn in abandoned.keys().sorted() {
    settlement = settling.settle(@held(), txn, abandoned[txn])
    verb = if settlement.verdict == :finish { "finishes" } else { "undoes" }
    Console.print("settle: {verb} t{txn} in {settlement.files.map(file => "{file}").join(" ")}")
  }

  @needs_settling = false
  abandoned.size
}

fn Session.remove(edit self, name: Name) -> Actor {
  @actors.swap_remove(name) else panic("the parser has checked that the name is running")
}

fn Session.start(edit self, job: Job) -> Actor {
  match job {
    :read(files) => :reader(Reader.new(files))
    :write(changes) => :writer(Writer.new(@held().begin(affected_files(changes)), changes))
  }
}

fn Session.held(self) -> edit LockedStore { @locked else panic("the store isn't locked") }

fn Actor.is_done(self) -> Bool {
  match self {
    :writer(writer) => writer.next_file() is none
    :reader(reader) => reader.next_file() is none
  }
}

fn Session.finish(self, label: Str, take actor: Actor) {
  while not actor.is_done() { @step(label, edit actor) }
}

fn Session.step(self, label: Str, edit actor: Actor) {
  match edit actor {
    :writer(writer) => step_writer(@held(), label, edit writer)
    :reader(reader) => step_reader(@store, label, edit reader)
  }
}

fn clean_up(locked: LockedStore) {
  removed = cleanup.run(locked)
  if removed.is_empty() { Console.print("cleanup: finds nothing to do") }
  for file, count in removed {
    Console.print("cleanup: removes {count.with_noun("version", "versions")} from {file}")
  }
}

fn step_writer(locked: LockedStore, label: Str, edit writer: Writer) {
  file = writer.next_file() else panic("the transaction is over")
  match locked.update(file, (edit partition) => writer.step(edit partition)) {
    :placed => Console.print("{label}: places t{writer.txn} in {file}")
    :committed => Console.print("{label}: commits t{writer.txn} in {file}")
  }

  if writer.next_file() is none { Console.print("{label}: t{writer.txn} is done") }
}

fn step_reader(store: Store, label: Str, edit reader: Reader) {
  // A reader can't wait for a writer, since it takes no lock, never sleeps and changes no file.
  claim never uses files except [io.read]
  claim never uses Timer

  file = reader.next_file() else panic("the read is over")
  progress = reader.step(store.load(file))
  Console.print("{label}: {report.read_step(file, progress)}")

  answer = reader.answer() else return
  Console.print("{label}: {report.read_summary(reader)}")
  for line in report.answer_lines(reader.requested, answer) { Console.print("  {line}") }
}
