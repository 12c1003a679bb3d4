import ./helpers { file_with }

const ann = "room:general/ann"

test "the newest committed version stays, even if it's a leave, and so do uncommitted ones" {
  expect cleaned(file_with(ann, committed: [2, 3, 4], placed: [1, 5]), Set())
    == file_with(ann, committed: [4], placed: [1, 5])
}

test "a superseded version stays while its transaction is unfinished in another file" {
  expect cleaned(file_with(ann, committed: [1, 2, 3]), Set.of([Txn(1)]))
    == file_with(ann, committed: [1, 3])
}
