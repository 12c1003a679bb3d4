import ./helpers { file_id, file_with, record }

// The gaps in a view of both sides of one membership, given what's committed on each side.
fn gaps_between(room: [Txn], user: [Txn]) -> Text {
  var view = View {}
  _ = view.add_file(file_id("room:general"), file_with("room:general/ann", room))
  _ = view.add_file(file_id("user:ann"), file_with("user:ann/general", user))
  gaps = view.find_gaps(Set.of([file_id("room:general"), file_id("user:ann")]))
  gaps.map((behind, txn) => "{behind}@{txn}").join(" ")
}

test gaps_between {
  [], []         => ""
  [1], [1]       => ""
  [1], []        => "user:ann/general@1"
  [1], [1, 2]    => "room:general/ann@2"
  [1, 2, 3], [1] => "user:ann/general@3"
}

test "a sibling that wasn't requested isn't a gap" {
  var view = View {}
  _ = view.add_file(file_id("room:general"), file_with("room:general/ann", [1]))
  expect view.find_gaps(Set.of([file_id("room:general")])).is_empty()
}

test "of two transactions that list the same missing record, the newer one is wanted" {
  missing = record("user:ann/general")
  var view = View {}
  for txn in each([1, 2], [2, 1]) { view.siblings[txn] = [missing] }
  expect view.find_gaps(Set.of([missing.file])).get(missing) == 2
}
