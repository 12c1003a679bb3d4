// Shorthands that several modules' tests share.
import ./partition { Batch, Partition }
import ./records { FileId, Record, Txn }

pub fn file_id(text: Str) -> FileId { FileId.parse(text) else panic("not a file's name") }
pub fn record(text: Str) -> Record { Record.read(text) else panic("not a record's name") }

// A file with versions of one record, each written along with any mirror. The odd-numbered
// transactions are joins or closes, and the even-numbered ones are leaves or reopens.
pub fn file_with(record_name: Str, committed: [Txn] = [], placed: [Txn] = []) -> Partition {
  own = record(record_name)
  var partition = Partition.new()
  for txn in committed + placed {
    partition.batches[txn] = Batch {
      is_committed: committed.has(txn),
      values: Map.of_pairs([(own.name, txn % 2 == 1)]),
      siblings: match own.mirror() {
        some(mirror) => if own.file.side == :room { [own, mirror] } else { [mirror, own] }
        none => [own]
      },
    }
  }

  partition
}

// The same file, once cleanup has dropped the lists of the `finished` transactions.
pub fn without_lists(take partition: Partition, finished: [Txn]) -> Partition {
  for txn in finished { partition.batches[txn].siblings.clear() }
  partition
}
