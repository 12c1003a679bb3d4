// A slow model that follows a script, and checks every line that the program printed for it. It has
// no files or sibling lists, only a list of transactions, and calls nothing of the engine's.

const every_file: List<Text> = ["room:den", "room:hall", "user:ann", "user:bob"]

const mark = "*"

// What `file` says about `other`, which is a file or the mark.
data Cell { file: Text, other: Text }

data Transaction {
  writes: Map<Cell, Bool> = Map(),
  files: List<Text> = [],
  steps: Int = 0,  // There's one to place each file, and then one to commit each.
  is_alive: Bool = true,
  cleaned: Set<Cell> = Set(),
  has_lists: Bool = true,
}

// `seen` has the position of a transaction in the model's list.
data Read {
  files: List<Text>,
  closes_done: List<Int>,  // The closes that were done when the read began.
  steps: Int = 0,
  seen: Map<Cell, Int> = Map(),
  met: Set<Int> = Set(),  // Round 1's transactions, even those that a repair has since replaced.
  // Those that it first met with no list, and the files that it had taken by then in this attempt.
  listless: Map<Int, List<Text>> = Map(),
  // How many versions had been cleaned out of each file when it was taken.
  cleaned_before: Map<Text, Int> = Map(),
  guessed: Map<Cell, Int> = Map(),  // Versions that it can't tell from ones that were cleaned out.
  known: Set<(Cell, Int)> = Set(),  // Those that a list named, or that were there after round 1.
  repairs: Int = 0,
  restarts: Int = 0,
}

type Actor = writer(at: Int) | reader(Read) | refused

// The rarer things that a script can lead to.
pub type Event =
  | write_between_repairs
  | cleanup_between_repairs
  | restart_after_repair
  | second_restart
  | same_run_finishes
  | same_run_undoes
  | later_run_repairs
  | later_run_finishes
  | later_run_undoes
  | repair_without_list
  | restart_without_list
  | restart_on_a_guess

pub type ClosingEvent =
  | covers_slow_writer
  | covers_killed_writer
  | covers_other_side_only
  | refused_by_unplaced_close
  | refused_by_killed_close
  | mark_repaired
  | mark_cleaned_out
  | out_of_date_by_close
  | out_of_date_by_reopen

pub type Model {
  pub readonly events: Set<Event> = Set(),
  pub readonly closing_events: Set<ClosingEvent> = Set(),
  pub readonly exit_code: Int = 0,  // The last run's.
  transactions: List<Transaction> = [],
  actors: Map<Text, Actor> = Map(),
  inherited: Int = 0,          // How many of the transactions are earlier runs'.
  is_restored: Bool = false,   // Nothing but the rooms and users shows what is unfinished.
  has_settled: Bool = false,   // In this run.
  unchecked: List<Text> = [],  // The rest of the output, with the next line last.
}

pub fn Model.new() -> Model { Model {} }

// Follows one run of the program, on the store that earlier runs have left.
pub fn Model.check_run(edit self, script: [Text], printed: Str) {
  @unchecked = printed.lines().reversed().map(line => "{line}")
  @has_settled = false
  @inherited = @transactions.size
  @exit_code = 0
  for line in script { @follow(line.words().list()) }
  for name in @actors.keys().sorted() {
    if @is_done(name) { continue }
    if @actors[name] is :writer(_) { @kill(name) } else { @finish(name) }
  }

  @actors.clear()
  if @transactions[@inherited..].any(txn => not txn.is_done()) { @is_restored = false }
  expect @unchecked.is_empty()
}

// Puts every room and user back as it was, in a store that has just been settled. The transactions
// since the backup leave nothing but their numbers.
pub fn Model.restore(edit self, backup: Model) {
  for at in @positions() {
    @transactions[at] = backup.transactions.get(at)
      else Transaction { ..@transactions[at], steps: 0, is_alive: false, cleaned: Set() }
  }

  @is_restored = true
}

fn Model.prints(edit self, line: Str) { expect (@unchecked.pop() else "no more output") == line }

fn Model.follow(edit self, words: [Str]) {
  if not @has_settled and @settles_first(words) { _ = @settle(@inherited) }

  match words {
    ["start", name, ..] => @start(name, words[2..])
    ["step", name] => @step_many(name, 1)
    ["step", name, count] => @step_many(name, count.to_int() else panic("not a count"))
    ["finish", name] => @finish(name)
    ["kill", name] => @kill(name)
    ["settle"] => if @settle(@transactions.size) == 0 { @prints("settle: finds nothing to do") }
    ["cleanup"] => @clean_up()
    ["dump"] => @dump()
    else => {
      name = if words[0] == "read" { "read" } else { "write" }
      @start(name, words)
      @finish(name)
    }
  }
}

// A run settles what earlier ones left behind just before it first changes anything. After a
// restore, that takes a close, a cleanup or a write whose own files hold some of it.
fn Model.settles_first(self, words: [Str]) -> Bool {
  job = if words[0] == "start" { words[2..] } else { words }
  if job[0] is "close" | "cleanup" { return true }
  if job[0] is not "join" | "leave" | "reopen" { return false }
  if not @is_restored { return true }
  if job[0] == "reopen" { return @holds_inherited(job[1]) }
  job.chunks(3).any(change => {
    @holds_inherited("user:{change[1]}") or @holds_inherited("room:{change[2].trim_suffix(",")}")
  })
}

fn Model.holds_inherited(self, file: Str) -> Bool {
  @transactions[..@inherited].any(txn => txn.is_placed_in(file) and not txn.is_committed_in(file))
}

fn Model.start(edit self, name: Str, job: [Str]) {
  if job[0] == "read" {
    closes_done = @positions().filter(at => @transactions[at].is_done_close())
    @actors[name] = :reader(Read { files: job[1..].map(file => "{file}"), closes_done })
    return
  }

  var txn = Transaction {}
  if job[0] is "close" | "reopen" {
    txn.writes[Cell { file: job[1], other: mark }] = job[0] == "close"
    txn.files.push(job[1])
    if job[0] == "close" { @add_leaves(edit txn, job[1]) }
  } else {
    changes = job.chunks(3).map(change => {
      (change[0] == "join", "room:{change[2].trim_suffix(",")}", "user:{change[1]}")
    })

    for (joins, room, user) in changes { txn.add(room, user, joins) }
    for (joins, room, user) in changes {
      if not joins or not txn.writes[Cell { file: room, other: user }] { continue }
      if @refuses(name, room) or @refuses(name, user) { return }
    }
  }

  @actors[name] = :writer(@transactions.size)
  @transactions.push(txn)
}

fn Model.positions(self) -> List<Int> { List.filled_by(@transactions.size, at => at) }

fn Transaction.add(edit self, room: Str, user: Str, joins: Bool) {
  @writes[Cell { file: room, other: user }] = joins
  @writes[Cell { file: user, other: room }] = joins
  @files.push_unique(room)
  @files.push_unique(user)
}

fn Model.add_leaves(edit self, edit close: Transaction, file: Str) {
  for other in every_file {
    cell = Cell { file, other }
    is_member = @newest_committed(cell) is some(at) and @transactions[at].writes[cell]
    unfinished = @transactions.filter(txn => txn.could_change(cell))
    if not is_member and unfinished.is_empty() { continue }

    (room, user) = if file.starts_with("room:") { (file, other[..]) } else { (other[..], file) }
    close.add(room, user, false)
    if is_member { continue }
    for txn in unfinished {
      @closing_events.add(if txn.is_alive { :covers_slow_writer } else { :covers_killed_writer })
      if txn.is_committed_in(file) { @closing_events.add(:covers_other_side_only) }
    }
  }
}

fn Transaction.could_change(self, cell: Cell) -> Bool {
  @writes.has(cell)
    and (@is_alive or @steps >= @files.size)
    and not (@is_committed_in(cell.file) and @is_committed_in(cell.other))
}

fn Transaction.closes(self, file: Str) -> Bool { @writes.get(Cell { file, other: mark }) == true }

fn Transaction.is_done_close(self) -> Bool { @is_done() and @closes(@files[0]) }

fn Model.is_reopened_after(self, at: Int, file: Str) -> Bool {
  @transactions[at + 1..].any(txn => {
    txn.writes.get(Cell { file, other: mark }) == false and txn.is_committed_in(file)
  })
}

// A dead writer with no steps was undone, or was killed before it placed anything.
fn Model.refuses(edit self, name: Str, file: Str) -> Bool {
  for at in @positions() {
    txn = @transactions[at]
    is_undone = not txn.is_alive and txn.steps == 0
    if not txn.closes(file) or is_undone or @is_reopened_after(at, file) { continue }

    if txn.steps == 0 { @closing_events.add(:refused_by_unplaced_close) }
    if not txn.is_alive and not txn.is_done() { @closing_events.add(:refused_by_killed_close) }
    @prints("{name}: is refused, since {file} is closed")
    @actors[name] = :refused
    @exit_code = 3
    return true
  }

  false
}

fn Model.step_many(edit self, name: Str, count: Int) {
  if @is_done(name) { @prints("{name}: has no steps left") }
  for _ in 0..count {
    if not @is_done(name) { @step(name) }
  }
}

fn Model.finish(edit self, name: Str) {
  while not @is_done(name) { @step(name) }
  @actors.swap_remove(name)
}

fn Model.kill(edit self, name: Str) {
  if @actors.swap_remove(name) is some(:writer(at)) { @transactions[at].is_alive = false }
  @prints("{name}: is killed")
}

fn Model.is_done(self, name: Str) -> Bool {
  match @actors[name] {
    :writer(at) => @transactions[at].is_done()
    :reader(reading) => reading.steps == reading.files.size and @needed(reading).is_empty()
    :refused => true
  }
}

fn Model.step(edit self, name: Str) {
  match copy @actors[name] {
    :writer(at) => @step_writer(name, at)
    :reader(reading) => {
      is_in_round_1 = reading.steps < reading.files.size
      after = if is_in_round_1 { @look(name, reading) } else { @repair(name, reading) }
      @actors[name] = :reader(after)
      if @is_done(name) { @answer(name, after) }
    }
    :refused => panic("a refused writer has no steps")
  }
}

fn Transaction.is_done(self) -> Bool { @steps == 2 * @files.size }

fn Transaction.is_placed_in(self, file: Str) -> Bool {
  @files.find(file) is some(at) and @steps > at
}

fn Transaction.is_committed_in(self, file: Str) -> Bool {
  @files.find(file) is some(at) and @steps > @files.size + at
}

fn Model.newest_committed(self, cell: Cell) -> Int? {
  @transactions.find_last_where(txn => txn.writes.has(cell) and txn.is_committed_in(cell.file))
}

fn Model.step_writer(edit self, name: Str, at: Int) {
  txn = @transactions[at]
  verb = if txn.steps < txn.files.size { "places" } else { "commits" }
  @prints("{name}: {verb} t{at + 1} in {txn.files[txn.steps % txn.files.size]}")
  @transactions[at].steps += 1
  if @transactions[at].is_done() { @prints("{name}: t{at + 1} is done") }
  if @is_between_repairs() { @events.add(:write_between_repairs) }
}

// Settles the dead writers that come before position `end`, and returns how many there were.
fn Model.settle(edit self, end: Int) -> Int {
  var count = 0
  for at in 0..end {
    txn = @transactions[at]
    placed = txn.files.filter(file => txn.is_placed_in(file) and not txn.is_committed_in(file))
    if txn.is_alive or placed.is_empty() { continue }

    finishes = txn.steps >= txn.files.size
    verb = if finishes { "finishes" } else { "undoes" }
    @transactions[at].steps = if finishes { 2 * txn.files.size } else { 0 }
    @prints("settle: {verb} t{at + 1} in {placed.join(" ")}")
    count += 1
    @events.add(settling_event(@has_settled, finishes))
  }

  @has_settled = true
  count
}

table settling_event(is_same_run: Bool, finishes: Bool) -> Event {
  true  | true  => :same_run_finishes
  true  | false => :same_run_undoes
  false | true  => :later_run_finishes
  false | false => :later_run_undoes
}

fn Model.clean_up(edit self) {
  var removed = Map<Text, Int>()
  for at in 0..@transactions.size {
    if not @transactions[at].is_done() { continue }
    for cell in @transactions[at].writes.keys() {
      if @transactions[at].cleaned.has(cell) or @newest_committed(cell) == at { continue }
      @transactions[at].cleaned.add(cell)
      removed.increment(cell.file)
      if @is_between_repairs() { @events.add(:cleanup_between_repairs) }
    }
  }

  var dropped = 0
  for edit txn in @transactions {
    if not txn.is_done() or not txn.has_lists { continue }
    txn.has_lists = false
    if txn.cleaned.size < txn.writes.size { dropped += 1 }
  }

  if removed.is_empty() and dropped == 0 { @prints("cleanup: finds nothing to do") }
  for file in removed.keys().sorted() {
    @prints("cleanup: removes {removed[file].with_noun("version", "versions")} from {file}")
  }

  if dropped == 1 { @prints("cleanup: drops the sibling lists of 1 transaction") }
  if dropped > 1 {
    @prints("cleanup: drops the sibling lists of {dropped} transactions")
  }
}

fn Model.dump(edit self) {
  for file in every_file {
    for at in 0..@transactions.size {
      txn = @transactions[at]
      kept = txn.writes.filter((cell, _) => cell.file == file and not txn.cleaned.has(cell))
      if kept.is_empty() or not txn.is_placed_in(file) { continue }

      stage = if txn.is_committed_in(file) { "committed" } else { "placed" }
      values = kept.map((cell, joins) => "{if joins { "+" } else { "-" }}{bare(cell.other)}")
      siblings = txn.writes.map((cell, _) => "{cell.file}/{bare(cell.other)}")
      ending = if txn.has_lists { " (siblings: {siblings.join(" ")})" } else { "" }
      @prints("{file} t{at + 1} {stage} {values.join(" ")}{ending}")
    }
  }
}

fn Model.look(edit self, name: Str, take reading: Read) -> Read {
  file = reading.files[reading.steps]
  var found = List<Text>()
  for other in ["{mark}"] + every_file {
    cell = Cell { file, other }
    at = @newest_committed(cell) else continue
    reading.seen[cell] = at
    if reading.met.add(at) and not @transactions[at].has_lists and not reading.listless.has(at) {
      reading.listless[at] = copy reading.files[..reading.steps]
    }

    found.push(version(cell, at))
  }

  numbers = if found.is_empty() { "nothing committed" } else { found.join(" ") }
  @prints("{name}: round 1 reads {file}: {numbers}")
  reading.cleaned_before[file] = @count_cleaned(file)
  reading.steps += 1
  if reading.steps == reading.files.size {
    reading.guessed = @guesses(reading)
    reading.known = @known(reading)
  }

  reading
}

fn Model.known(self, reading: Read) -> Set<(Cell, Int)> {
  var known = Set<(Cell, Int)>()
  for at in reading.met {
    txn = @transactions[at]
    for cell, _ in txn.writes {
      if not reading.listless.has(at) or not txn.cleaned.has(cell) { known.add((cell, at)) }
    }
  }

  known
}

fn Model.count_cleaned(self, file: Str) -> Int {
  @transactions.sum(txn => txn.cleaned.count(cell => cell.file == file))
}

// This is the only difference that dropped lists may make to a read. See NOTES.md.
fn Model.guesses(self, reading: Read) -> Map<Cell, Int> {
  var guesses = Map<Cell, Int>()
  for at in reading.listless.keys().sorted() {
    for file in reading.listless[at] {
      if @count_cleaned(file) == reading.cleaned_before[file] { continue }
      for other in ["{mark}"] + every_file {
        cell = Cell { file, other }
        newest = @newest_committed(cell) else continue
        if (reading.seen.get(cell) else -1) < at < newest { guesses[cell] = at }
      }
    }
  }

  guesses
}

fn Model.needed(self, reading: Read) -> Map<Cell, Int> {
  var needed = reading.guessed.filter((cell, at) => (reading.seen.get(cell) else -1) < at)
  for at in reading.met.keys().sorted() {
    for cell, _ in @transactions[at].writes {
      if reading.files.has(cell.file) and (reading.seen.get(cell) else -1) < at {
        needed[cell] = max(at, needed.get(cell) else at)
      }
    }
  }

  needed
}

// Round 2 may take its files in any order, and a restart may be for any version that's gone from
// one, so those two choices are read from the output.
fn Model.repair(edit self, name: Str, take reading: Read) -> Read {
  line = @unchecked.pop() else "no more output"
  needed = @needed(reading).filter((cell, _) => line.contains(cell.file))
  expect not needed.is_empty()

  file = needed.key_at(0).file
  gone = needed.filter((cell, at) => {
    @transactions[at].cleaned.has(cell) or not @transactions[at].writes.has(cell)
  })

  if not gone.is_empty() {
    expect gone.any((cell, at) => {
      if reading.known.has((cell, at)) {
        line == "{name}: round 2 finds {version(cell, at)} cleaned out of {file}, and restarts"
      } else {
        line == "{name}: finds {file} out of date, and restarts"
      }
    })

    if gone.all((_, at) => reading.listless.has(at)) {
      is_named = line.contains("cleaned out")
      @events.add(if is_named { :restart_without_list } else { :restart_on_a_guess })
    }

    if reading.repairs > 0 { @events.add(:restart_after_repair) }
    if line.contains(mark) { @closing_events.add(:mark_cleaned_out) }
    return reading.restarted()
  }

  expect line == "{name}: round 2 repairs {file}: {needed.map(version).sorted().join(" ")}"
  for cell, at in needed { reading.seen[cell] = at }
  reading.repairs += needed.size
  if needed.any((_, at) => reading.listless.has(at)) { @events.add(:repair_without_list) }
  if line.contains(mark) { @closing_events.add(:mark_repaired) }
  if not @has_settled { @events.add(:later_run_repairs) }
  reading
}

fn Read.restarted(self) -> Read {
  Read { files: @files, closes_done: @closes_done, restarts: @restarts + 1 }
}

fn Model.is_between_repairs(self) -> Bool {
  @actors.any((name, actor) => {
    actor is :reader(reading) and reading.repairs > 0 and not @is_done(name)
  })
}

fn Model.answer(edit self, name: Str, reading: Read) {
  for file in reading.files {
    if not @reads_true(reading, file, mark) { continue }
    other = every_file.first_where(other => @reads_true(reading, file, other)) else continue
    is_older = reading.seen[Cell { file, other }] < reading.seen[Cell { file, other: mark }]
    @closing_events.add(if is_older { :out_of_date_by_close } else { :out_of_date_by_reopen })
    @prints("{name}: finds {file} out of date, and restarts")
    @actors[name] = :reader(reading.restarted())
    return
  }

  rounds = if reading.repairs == 0 { "1 round" } else { "2 rounds" }
  repairs = reading.repairs.with_noun("repair", "repairs")
  restarts = reading.restarts.with_noun("restart", "restarts")
  ending = if reading.restarts == 0 { "" } else { ", after {restarts}" }
  @prints("{name}: answers in {rounds} with {repairs}{ending}")
  if reading.restarts > 1 { @events.add(:second_restart) }

  for file in reading.files {
    members = every_file.filter(other => @reads_true(reading, file, other))
    closed = if @reads_true(reading, file, mark) { " (closed)" } else { "" }
    @prints("  {file} = [{members.map(other => bare(other)).join(", ")}]{closed}")

    // The model follows the same protocol as the program, so it's held to the promise too.
    for other in reading.files {
      expect members.has(other) == @reads_true(reading, other, file)
    }
  }

  // And to this one: a close that was done leaves no membership to be seen, from either side.
  for at in reading.closes_done {
    file = @transactions[at].files[0]
    if @is_reopened_after(at, file) { continue }
    if reading.files.has(file) { expect @reads_true(reading, file, mark) }
    for other in every_file {
      expect not @reads_true(reading, file, other) and not @reads_true(reading, other, file)
    }
  }
}

fn Model.reads_true(self, reading: Read, file: Str, other: Str) -> Bool {
  cell = Cell { file, other }
  reading.seen.get(cell) is some(at) and @transactions[at].writes[cell]
}

fn version(cell: Cell, at: Int) -> Text { "{bare(cell.other)}@t{at + 1}" }

fn bare(file: Str) -> Str { file.trim_prefix("user:").trim_prefix("room:") }
