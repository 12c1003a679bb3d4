// Scenes on stores that earlier releases wrote.
import server/scenarios { write_file }
import ../main { with_tool }
import ./disk { contents, counter_path }
import ./playing { play }

test "a store from before settled_below had its own file is still settled" with scenarios {
  with_tool(() => {
    _ = play("start w join ann den\nstep w 3")
    write_file(counter_path, `{"next_txn":2,"settled_below":1}`)
    expect play("join bob den").starts_with("settle: finishes t1 in user:ann\nwrite: places t2")
  })
}

test "a store from before lists were dropped opens, and shrinks at its next cleanup"
    with scenarios {
  saved = `{"batches":[[1,{"is_committed":true,"values":{"NAME":true},`
    + `"siblings":["room:den/ann","user:ann/den"]}]]}`
  with_tool(() => {
    _ = play("join ann den")
    expect contents("chat/rooms/den.json") == "{saved.replace("NAME", "ann")}\n"
    expect contents("chat/users/ann.json") == "{saved.replace("NAME", "den")}\n"
    expect play("cleanup") == "cleanup: drops the sibling lists of 1 transaction"
    expect contents("chat/rooms/den.json").size < saved.size
  })
}
