// How files, records, versions and transactions are named.
//
// Throughout the code, a file's "members" are a room's users or a user's rooms, and a "list" is a
// transaction's list of siblings. Cleanup "removes" versions and "drops" lists. Only a damaged
// store has "lost" anything.

// A name becomes a file's name, so it has to fit in one, and can't rely on upper and lower case.
const max_name_bytes = 200

pub type Name = Text where is_name(it)

fn is_name(text: Str) -> Bool {
  1 <= text.size <= max_name_bytes
    and text.bytes.all(byte => byte is 'a'..='z' | '0'..='9' | '-' | '_')
}

// A file has a record for each name on the other side, and a mark, which is true if it's closed.
pub type RecordName = Text where is_name(it) or it == mark_name

pub const mark_name = "*"

// A transaction's number, which is also the number of each version that it writes. A higher number
// is newer.
pub type Txn = Int where it >= 1

pub table Side | folder: Str {
  room         | "rooms"
  user         | "users"
}

// The file of one room or one user, written as in `room:general`.
pub data FileId { side: Side, name: Name }

// One side of one membership. `room:general/ann` is what general's file says about ann, and
// `user:ann/general` is what ann's file says about general. `room:general/*` is general's mark.
pub data Record { file: FileId, name: RecordName }

// Names one version: the one that a transaction wrote to a record.
pub data VersionId { record: Record, txn: Txn }

pub fn FileId.mark(self) -> Record { Record { file: self, name: mark_name } }

pub FileId is Shown {
  fn text(self) -> Text { "{@side.name}:{@name}" }
}

pub fn FileId.parse(text: Str) -> FileId? {
  (side, name) = text.cut(':')
  FileId { side: try Side.from_name(side), name: try Name.of(try name) }
}

pub Record is Shown {
  fn text(self) -> Text { "{@file}/{@name}" }
}

pub Record is FromText {
  fn read(text: Str) -> Record? {
    (file, name) = text.cut('/')
    Record { file: try FileId.parse(file), name: try RecordName.of(try name) }
  }
}

// Returns the other side of the same membership. A mark has none.
pub fn Record.mirror(self) -> Record? {
  claim (result is none) == (@name == mark_name)
  claim if result is some(other) {
    other.file.side != @file.side and other.file.name == @name and other.name == @file.name
  }

  if @name == mark_name { return none }
  side: Side = if @file.side == :room { :user } else { :room }
  Record { file: FileId { side, name: @name }, name: @file.name }
}
