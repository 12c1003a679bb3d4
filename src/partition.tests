import ./helpers { file_with }

test "a version that is only placed is hidden, but can be fetched by its number" {
  partition = file_with("room:general/ann", committed: [1], placed: [2])
  expect partition.latest().get("ann") == Version { txn: 1, value: true }
  expect partition.value_at("ann", 2) == false
  expect partition.value_at("ann", 3) is none
  expect partition.value_at("bob", 1) is none
}

test "the highest number wins, even if it arrived first" {
  partition = file_with("room:general/ann", committed: [2, 1])
  expect partition.latest().get("ann") == Version { txn: 2, value: false }
}
