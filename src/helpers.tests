// Shorthands that several modules' tests share.
import ./records { FileId, Record }

pub fn file_id(text: Str) -> FileId { FileId.parse(text) else panic("not a file's name") }
pub fn record(text: Str) -> Record { Record.read(text) else panic("not a record's name") }
