// A slow model that follows a script, and checks every line that the program printed for it. It has
// no files or sibling lists, only a list of transactions, and calls nothing of the engine's.

const every_file: List<Text> = ["room:den", "room:hall", "user:ann", "user:bob"]

// What `file` says about `other`.
data Cell { file: Text, other: Text }

data Transaction {
  writes: Map<Cell, Bool> = Map(),
  files: List<Text> = [],
  steps: Int = 0,  // There's one to place each file, and then one to commit each.
  is_alive: Bool = true,
  cleaned: Set<Cell> = Set(),
}

// `seen` has the position of a transaction in the model's list.
data Read {
  files: List<Text>,
  steps: Int = 0,
  seen: Map<Cell, Int> = Map(),
  repairs: Int = 0,
  restarts: Int = 0,
}

type Actor = writer(at: Int) | reader(Read)

// The rarer things that a script can lead to.
pub type Event =
  | write_between_repairs
  | cleanup_between_repairs
  | restart_after_repair
  | second_restart
  | same_run_finishes
  | same_run_undoes
  | later_run_repairs
  | later_run_finishes
  | later_run_undoes

pub type Model {
  pub readonly events: Set<Event> = Set(),
  transactions: List<Transaction> = [],
  actors: Map<Text, Actor> = Map(),
  has_settled: Bool = false,   // In this run.
  unchecked: List<Text> = [],  // The rest of the output, with the next line last.
}

pub fn Model.new() -> Model { Model {} }

// Follows one run of the program, on the store that earlier runs have left.
pub fn Model.check_run(edit self, script: [Text], printed: Str) {
  @unchecked = printed.lines().reversed().map(line => "{line}")
  @has_settled = false
  for line in script { @follow(line.words().list()) }
  for name in @actors.keys().sorted() {
    if @is_done(name) { continue }
    if @actors[name] is :writer(_) { @kill(name) } else { @finish(name) }
  }

  @actors.clear()
  expect @unchecked.is_empty()
}

fn Model.prints(edit self, line: Str) { expect (@unchecked.pop() else "no more output") == line }

fn Model.follow(edit self, words: [Str]) {
  // A run settles what earlier ones left behind just before it first changes anything.
  if not @has_settled and words.any(word => word is "join" | "leave" | "cleanup") { _ = @settle() }

  match words {
    ["start", name, ..] => @start(name, words[2..])
    ["step", name] => @step_many(name, 1)
    ["step", name, count] => @step_many(name, count.to_int() else panic("not a count"))
    ["finish", name] => @finish(name)
    ["kill", name] => @kill(name)
    ["settle"] => if @settle() == 0 { @prints("settle: finds nothing to do") }
    ["cleanup"] => @clean_up()
    ["dump"] => @dump()
    else => {
      name = if words[0] == "read" { "read" } else { "write" }
      @start(name, words)
      @finish(name)
    }
  }
}

fn Model.start(edit self, name: Str, job: [Str]) {
  if job[0] == "read" {
    @actors[name] = :reader(Read { files: job[1..].map(file => "{file}") })
    return
  }

  var txn = Transaction {}
  for change in job.chunks(3) {
    user = "user:{change[1]}"
    room = "room:{change[2].trim_suffix(",")}"
    txn.writes[Cell { file: room, other: user }] = change[0] == "join"
    txn.writes[Cell { file: user, other: room }] = change[0] == "join"
    for file in [room, user] { txn.files.push_unique(file) }
  }

  @actors[name] = :writer(@transactions.size)
  @transactions.push(txn)
}

fn Model.step_many(edit self, name: Str, count: Int) {
  if @is_done(name) { @prints("{name}: has no steps left") }
  for _ in 0..count {
    if not @is_done(name) { @step(name) }
  }
}

fn Model.finish(edit self, name: Str) {
  while not @is_done(name) { @step(name) }
  @actors.swap_remove(name)
}

fn Model.kill(edit self, name: Str) {
  if @actors.swap_remove(name) is some(:writer(at)) { @transactions[at].is_alive = false }
  @prints("{name}: is killed")
}

fn Model.is_done(self, name: Str) -> Bool {
  match @actors[name] {
    :writer(at) => @transactions[at].is_done()
    :reader(reading) => reading.steps == reading.files.size and @needed(reading).is_empty()
  }
}

fn Model.step(edit self, name: Str) {
  match copy @actors[name] {
    :writer(at) => @step_writer(name, at)
    :reader(reading) => {
      is_in_round_1 = reading.steps < reading.files.size
      after = if is_in_round_1 { @look(name, reading) } else { @repair(name, reading) }
      @actors[name] = :reader(after)
      if @is_done(name) { @answer(name, after) }
    }
  }
}

fn Transaction.is_done(self) -> Bool { @steps == 2 * @files.size }

fn Transaction.is_placed_in(self, file: Str) -> Bool {
  @files.find(file) is some(at) and @steps > at
}

fn Transaction.is_committed_in(self, file: Str) -> Bool {
  @files.find(file) is some(at) and @steps > @files.size + at
}

fn Model.newest_committed(self, cell: Cell) -> Int? {
  @transactions.find_last_where(txn => txn.writes.has(cell) and txn.is_committed_in(cell.file))
}

fn Model.step_writer(edit self, name: Str, at: Int) {
  txn = @transactions[at]
  verb = if txn.steps < txn.files.size { "places" } else { "commits" }
  @prints("{name}: {verb} t{at + 1} in {txn.files[txn.steps % txn.files.size]}")
  @transactions[at].steps += 1
  if @transactions[at].is_done() { @prints("{name}: t{at + 1} is done") }
  if @is_between_repairs() { @events.add(:write_between_repairs) }
}

// Returns how many transactions it settled.
fn Model.settle(edit self) -> Int {
  var count = 0
  for at in 0..@transactions.size {
    txn = @transactions[at]
    placed = txn.files.filter(file => txn.is_placed_in(file) and not txn.is_committed_in(file))
    if txn.is_alive or placed.is_empty() { continue }

    finishes = txn.steps >= txn.files.size
    verb = if finishes { "finishes" } else { "undoes" }
    @transactions[at].steps = if finishes { 2 * txn.files.size } else { 0 }
    @prints("settle: {verb} t{at + 1} in {placed.join(" ")}")
    count += 1
    @events.add(settling_event(@has_settled, finishes))
  }

  @has_settled = true
  count
}

table settling_event(is_same_run: Bool, finishes: Bool) -> Event {
  true  | true  => :same_run_finishes
  true  | false => :same_run_undoes
  false | true  => :later_run_finishes
  false | false => :later_run_undoes
}

fn Model.clean_up(edit self) {
  var removed = Map<Text, Int>()
  for at in 0..@transactions.size {
    if not @transactions[at].is_done() { continue }
    for cell in @transactions[at].writes.keys() {
      if @transactions[at].cleaned.has(cell) or @newest_committed(cell) == at { continue }
      @transactions[at].cleaned.add(cell)
      removed.increment(cell.file)
      if @is_between_repairs() { @events.add(:cleanup_between_repairs) }
    }
  }

  if removed.is_empty() { @prints("cleanup: finds nothing to do") }
  for file in removed.keys().sorted() {
    @prints("cleanup: removes {removed[file].with_noun("version", "versions")} from {file}")
  }
}

fn Model.dump(edit self) {
  for file in every_file {
    for at in 0..@transactions.size {
      txn = @transactions[at]
      kept = txn.writes.filter((cell, _) => cell.file == file and not txn.cleaned.has(cell))
      if kept.is_empty() or not txn.is_placed_in(file) { continue }

      stage = if txn.is_committed_in(file) { "committed" } else { "placed" }
      values = kept.map((cell, joins) => "{if joins { "+" } else { "-" }}{bare(cell.other)}")
      siblings = txn.writes.map((cell, _) => "{cell.file}/{bare(cell.other)}")
      @prints("{file} t{at + 1} {stage} {values.join(" ")} (siblings: {siblings.join(" ")})")
    }
  }
}

fn Model.look(edit self, name: Str, take reading: Read) -> Read {
  file = reading.files[reading.steps]
  var found = List<Text>()
  for other in every_file {
    cell = Cell { file, other }
    at = @newest_committed(cell) else continue
    reading.seen[cell] = at
    found.push(version(cell, at))
  }

  listed = if found.is_empty() { "nothing committed" } else { found.join(" ") }
  @prints("{name}: round 1 reads {file}: {listed}")
  reading.steps += 1
  reading
}

fn Model.needed(self, reading: Read) -> Map<Cell, Int> {
  var needed = Map<Cell, Int>()
  for at in reading.seen.values().sorted() {
    for cell, _ in @transactions[at].writes {
      if reading.files.has(cell.file) and (reading.seen.get(cell) else -1) < at {
        needed[cell] = at
      }
    }
  }

  needed
}

// Round 2 may take its files in any order, and a restart may name any version that's gone from
// one, so those two choices are read from the output.
fn Model.repair(edit self, name: Str, take reading: Read) -> Read {
  line = @unchecked.pop() else "no more output"
  needed = @needed(reading).filter((cell, _) => line.contains(cell.file))
  expect not needed.is_empty()

  file = needed.key_at(0).file
  gone = needed.filter((cell, at) => @transactions[at].cleaned.has(cell))
  if not gone.is_empty() {
    expect gone.any((cell, at) => {
      line == "{name}: round 2 finds {version(cell, at)} cleaned out of {file}, and restarts"
    })

    if reading.repairs > 0 { @events.add(:restart_after_repair) }
    return Read { files: reading.files, restarts: reading.restarts + 1 }
  }

  expect line == "{name}: round 2 repairs {file}: {needed.map(version).sorted().join(" ")}"
  for cell, at in needed { reading.seen[cell] = at }
  reading.repairs += needed.size
  if not @has_settled { @events.add(:later_run_repairs) }
  reading
}

fn Model.is_between_repairs(self) -> Bool {
  @actors.any((name, actor) => {
    actor is :reader(reading) and reading.repairs > 0 and not @is_done(name)
  })
}

fn Model.answer(edit self, name: Str, reading: Read) {
  rounds = if reading.repairs == 0 { "1 round" } else { "2 rounds" }
  repairs = reading.repairs.with_noun("repair", "repairs")
  restarts = reading.restarts.with_noun("restart", "restarts")
  ending = if reading.restarts == 0 { "" } else { ", after {restarts}" }
  @prints("{name}: answers in {rounds} with {repairs}{ending}")
  if reading.restarts > 1 { @events.add(:second_restart) }

  for file in reading.files {
    listed = every_file.filter(other => @lists(reading, file, other))
    @prints("  {file} = [{listed.map(other => bare(other)).join(", ")}]")

    // The model follows the same protocol as the program, so it's held to the promise too.
    for other in reading.files { expect listed.has(other) == @lists(reading, other, file) }
  }
}

fn Model.lists(self, reading: Read, file: Str, other: Str) -> Bool {
  cell = Cell { file, other }
  reading.seen.get(cell) is some(at) and @transactions[at].writes[cell]
}

fn version(cell: Cell, at: Int) -> Text { "{bare(cell.other)}@t{at + 1}" }

fn bare(file: Str) -> Str { file.trim_prefix("user:").trim_prefix("room:") }
