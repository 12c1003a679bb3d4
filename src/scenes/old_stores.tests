// Scenes on stores that earlier releases wrote.
import server/scenarios { write_file }
import ../main { with_tool }
import ./disk { contents, counter_path, den_path, settled_path }
import ./playing { answer_in, play }

test "a store from before settled_below had its own file is still settled" with scenarios {
  with_tool(() => {
    _ = play("start w join ann den\nstep w 3")
    write_file(counter_path, `{"next_txn":2,"settled_below":1}`)
    expect play("join bob den").starts_with("settle: finishes t1 in user:ann\nwrite: places t2")
  })
}

// Each file of a store, as the release from before lists were dropped left it after `join ann den`
// and `cleanup`.
const store_with_lists: List<(Text, Text)> = [
  (
    den_path,
    `{"batches":[[1,{"is_committed":true,"values":{"ann":true},`
      + `"siblings":["room:den/ann","user:ann/den"]}]]}`,
  ),
  (
    "chat/users/ann.json",
    `{"batches":[[1,{"is_committed":true,"values":{"den":true},`
      + `"siblings":["room:den/ann","user:ann/den"]}]]}`,
  ),
  (counter_path, `{"next_txn":2}`),
  (settled_path, "2 1799377319821568240"),
]

test "a store from before lists were dropped opens, and shrinks at its next cleanup"
    with scenarios {
  with_tool(() => {
    for (path, saved) in store_with_lists { write_file(path, "{saved}\n") }
    (before, size) = (play("read room:den user:ann"), contents(den_path).trim_end().size)
    expect answer_in(before) == "room:den = [ann]  user:ann = [den]"

    expect play("cleanup") == "cleanup: drops the sibling lists of 1 transaction"
    expect contents(den_path).size < size
    expect play("read room:den user:ann") == before
  })
}

test "a join is still saved as it was before lists were dropped" with scenarios {
  with_tool(() => {
    _ = play("join ann den")
    for (path, saved) in store_with_lists {
      if path != settled_path { expect contents(path) == "{saved}\n" }  // That one holds a time.
    }
  })
}
