// A slow model that writes a random script and works out what its reads have to answer. It has no
// files or sibling lists, only a list of transactions, and calls nothing of the engine's.
import random

const users: List<Text> = ["user:ann", "user:bob"]
const rooms: List<Text> = ["room:den", "room:hall"]

// What `file` says about `other`.
data Cell { file: Text, other: Text }

data Transaction {
  writes: Map<Cell, Bool> = Map(),
  files: List<Text> = [],
  steps: Int = 0,  // There's one to place each file, and then one to commit each.
  is_alive: Bool = true,
  cleaned: Set<Cell> = Set(),
}

// `seen` has the position of a transaction in the model's list.
data Read { files: List<Text>, steps: Int = 0, seen: Map<Cell, Int> = Map() }

pub type Model {
  pub readonly script: List<Text> = [],
  pub readonly answers: List<Text> = [],
  rng: random.Rng,
  transactions: List<Transaction> = [],
  reads: Map<Text, Read> = Map(),
}

pub fn Model.new(seed: u64, length: Int) -> Model {
  var model = Model { rng: random.new(seed) }
  for _ in 0..length {
    match model.rng.below(20) {
      0..=2 => model.start_writer()
      3..=9 => model.step_or_kill_writer()
      10 => model.settle()
      11..=12 => model.clean_up()
      else => model.step_reader()
    }
  }

  for name in model.reads.keys() { model.finish_read(name) }
  model
}

fn Transaction.is_done(self) -> Bool { @steps == 2 * @files.size }

fn Model.newest_committed(self, cell: Cell) -> Int? {
  @transactions.find_last_where(txn => {
    txn.writes.has(cell)
      and txn.files.find(cell.file) is some(at)
      and txn.steps > txn.files.size + at
  })
}

fn Model.start_writer(edit self) {
  var txn = Transaction {}, changes = List<Text>()
  for _ in 0..=@rng.below(3) {
    user = users[@rng.below(2)]
    room = rooms[@rng.below(2)]
    joins = @rng.below(2) == 0
    txn.writes[Cell { file: room, other: user }] = joins
    txn.writes[Cell { file: user, other: room }] = joins
    for file in [room, user] { txn.files.push_unique(file) }
    changes.push("{if joins { "join" } else { "leave" }} {bare(user)} {bare(room)}")
  }

  @script.push("start w{@transactions.size} {changes.join(", ")}")
  @transactions.push(txn)
}

fn Model.step_or_kill_writer(edit self) {
  for at in 0..@transactions.size {
    edit txn = @transactions[at]
    if not txn.is_alive or txn.is_done() or @rng.below(3) == 0 { continue }
    if @rng.below(6) == 0 {
      txn.is_alive = false
      @script.push("kill w{at}")
    } else {
      count = 1 + @rng.below(5)
      txn.steps = min(txn.steps + count, 2 * txn.files.size)
      @script.push("step w{at} {count}")
    }

    return
  }
}

fn Model.settle(edit self) {
  @script.push("settle")
  for edit txn in @transactions {
    if txn.is_alive { continue }
    txn.steps = if txn.steps >= txn.files.size { 2 * txn.files.size } else { 0 }
  }
}

fn Model.clean_up(edit self) {
  @script.push("cleanup")
  for at in 0..@transactions.size {
    if not @transactions[at].is_done() { continue }
    for cell in @transactions[at].writes.keys() {
      if @newest_committed(cell) != at { @transactions[at].cleaned.add(cell) }
    }
  }
}

// A read takes round 1 a file at a time, and then all the rest at once.
fn Model.step_reader(edit self) {
  name = "r{@rng.below(6)}"
  if not @reads.has(name) {
    var files = users + rooms
    @rng.shuffle(edit files)
    files.truncate(2 + @rng.below(3))
    @script.push("start {name} read {files.join(" ")}")
    @reads[name] = Read { files }
  } else if @reads[name].steps < @reads[name].files.size {
    @script.push("step {name}")
    @reads[name] = @after_next_file(@reads[name])
    reading = @reads[name]
    if reading.steps == reading.files.size and @needed(reading).is_empty() { @finish_read(name) }
  } else {
    @finish_read(name)
  }
}

fn Model.after_next_file(self, take reading: Read) -> Read {
  for other in users + rooms {
    cell = Cell { file: reading.files[reading.steps], other }
    if @newest_committed(cell) is some(at) { reading.seen[cell] = at }
  }

  reading.steps += 1
  reading
}

fn Model.needed(self, reading: Read) -> Map<Cell, Int> {
  var needed = Map<Cell, Int>()
  for at in reading.seen.values().sorted() {
    for cell, _ in @transactions[at].writes {
      if reading.files.has(cell.file) and (reading.seen.get(cell) else -1) < at {
        needed[cell] = at
      }
    }
  }

  needed
}

fn Model.finish_read(edit self, name: Str) {
  @script.push("finish {name}")
  reading = @reads.swap_remove(name) else panic("no such read")
  @answers.append(@answer(name, reading, ""))
}

fn Model.answer(self, name: Str, take reading: Read, ending: Str) -> List<Text> {
  while reading.steps < reading.files.size { reading = @after_next_file(reading) }
  needed = @needed(reading)
  if needed.any((cell, at) => @transactions[at].cleaned.has(cell)) {
    return @answer(name, Read { files: reading.files }, ", after 1 restart")
  }

  for cell, at in needed { reading.seen[cell] = at }
  rounds = if needed.is_empty() { "1 round" } else { "2 rounds" }
  repairs = needed.size.with_noun("repair", "repairs")
  var lines: List<Text> = ["{name}: answers in {rounds} with {repairs}{ending}"]
  for file in reading.files {
    listed = (users + rooms).filter(other => {
      cell = Cell { file, other }
      reading.seen.get(cell) is some(at) and @transactions[at].writes[cell]
    })

    lines.push("  {file} = [{listed.map(other => bare(other)).join(", ")}]")
  }

  lines
}

fn bare(file: Str) -> Str { file.trim_prefix("user:").trim_prefix("room:") }
