// What the versions of a file's mark say about its closes and reopens.
import ./partition { Partition }
import ./records { Txn, mark_name }

// Each is a transaction's number, or 0 if there's none.
pub data Marks { newest_close: Int, newest_reopen: Int }

// A close counts once it's placed, but a reopen only once it's committed.
pub spec fn has_close(partition: Partition, txn: Txn) -> Bool {
  partition.value_at(mark_name, txn) == true
}

pub spec fn has_reopen(partition: Partition, txn: Txn) -> Bool {
  partition.has_committed(mark_name, txn) and partition.value_at(mark_name, txn) == false
}

pub spec fn Marks.are_those_of(self, partition: Partition) -> Bool {
  (@newest_close == 0 or (@newest_close >= 1 and has_close(partition, @newest_close)))
    and (@newest_reopen == 0 or (@newest_reopen >= 1 and has_reopen(partition, @newest_reopen)))
    and every txn, _ in partition.batches {
      (not has_close(partition, txn) or txn <= @newest_close)
        and (not has_reopen(partition, txn) or txn <= @newest_reopen)
    }
}

pub fn Marks.of(partition: Partition) -> Marks {
  claim result.are_those_of(partition)

  var newest_close = 0, newest_reopen = 0
  for txn, batch in partition.batches {
    is_close = batch.values.get(mark_name) else continue
    if is_close {
      newest_close = max(newest_close, txn)
    } else if batch.is_committed {
      newest_reopen = max(newest_reopen, txn)
    }
  }

  Marks { newest_close, newest_reopen }
}
