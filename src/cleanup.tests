import ./helpers { file_with, without_lists }

const ann = "room:general/ann"

test "the newest committed version stays, even if it's a leave, and so do uncommitted ones" {
  expect cleaned(file_with(ann, committed: [2, 3, 4], placed: [1, 5]), Set()) == Partition {
    ..without_lists(file_with(ann, committed: [4], placed: [1, 5]), [4]),
    removals: 1,
  }
}

test "a superseded version stays while its transaction is unfinished in another file" {
  expect cleaned(file_with(ann, committed: [1, 2, 3]), Set.of([Txn(1)]))
    == Partition { ..without_lists(file_with(ann, committed: [1, 3]), [3]), removals: 1 }
}

test "a file's count of removals changes exactly when a version is removed" (removals: u64) {
  committed: List<Txn> = each([2], [1, 2])
  kept = cleaned(Partition { ..file_with(ann, committed), removals }, Set())
  expect (kept.removals != removals) == committed.has(1)
}
