import ./helpers { file_id, file_with, without_lists }

test "a list that goes with its version only counts if another file still has the transaction" {
  var tally = Tally.new()
  kept = without_lists(file_with("room:den/ann", committed: [2]), [2])
  tally.add_file(file_id("room:den"), file_with("room:den/ann", committed: [1, 2]), kept)
  expect tally.count_dropped() == 1

  untouched = without_lists(file_with("room:hall/ann", committed: [1]), [1])
  tally.add_file(file_id("room:hall"), untouched, untouched)
  expect tally.count_dropped() == 2
  expect tally.removed == Map.of_pairs([(file_id("room:den"), 1)])
}
