// Each row is a transaction, whether it's committed, and what it wrote about ann.
fn history_of_ann(rows: [(Txn, Bool, Bool)]) -> Partition {
  var partition = Partition.new()
  for (txn, is_committed, is_member) in rows {
    partition.batches[txn] = Batch {
      is_committed,
      values: Map.of_pairs([("ann", is_member)]),
      siblings: [],
    }
  }

  partition
}

test "a version that is only placed is hidden, but can be fetched by its number" {
  partition = history_of_ann([(1, true, true), (2, false, false)])
  expect partition.latest().get("ann") == Version { txn: 1, is_member: true }
  expect partition.value_at("ann", 2) == false
  expect partition.value_at("ann", 3) is none
  expect partition.value_at("bob", 1) is none
}

test "the highest number wins, even if it arrived first" {
  partition = history_of_ann([(2, true, false), (1, true, true)])
  expect partition.latest().get("ann") == Version { txn: 2, is_member: false }
}
