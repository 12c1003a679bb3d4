// Scenes of what a close ends, and of how reads see it.
import server/scenarios
import ../main { with_tool }
import ./disk { tamper }
import ./playing { play }

test "a close ends each membership that its file has, on both sides" with scenarios {
  source = """
    join bob den, join ann den, join ann hall
    join cy den, leave cy den
    close room:den
    read room:den user:ann user:bob
    cleanup
    dump
    """
  with_tool(() => {
    expect play(source) == """
      write: places t1 in room:den
      write: places t1 in user:bob
      write: places t1 in user:ann
      write: places t1 in room:hall
      write: commits t1 in room:den
      write: commits t1 in user:bob
      write: commits t1 in user:ann
      write: commits t1 in room:hall
      write: t1 is done
      write: places t2 in room:den
      write: places t2 in user:cy
      write: commits t2 in room:den
      write: commits t2 in user:cy
      write: t2 is done
      write: places t3 in room:den
      write: places t3 in user:ann
      write: places t3 in user:bob
      write: commits t3 in room:den
      write: commits t3 in user:ann
      write: commits t3 in user:bob
      write: t3 is done
      read: round 1 reads room:den: *@t3 ann@t3 bob@t3 cy@t2
      read: round 1 reads user:ann: den@t3 hall@t1
      read: round 1 reads user:bob: den@t3
      read: answers in 1 round with 0 repairs
        room:den = [] (closed)
        user:ann = [hall]
        user:bob = []
      cleanup: removes 2 versions from room:den
      cleanup: removes 1 version from user:ann
      cleanup: removes 1 version from user:bob
      cleanup: drops the sibling lists of 3 transactions
      room:den t2 committed -cy
      room:den t3 committed +* -ann -bob
      room:hall t1 committed +ann
      user:ann t1 committed +hall
      user:ann t3 committed -den
      user:bob t3 committed -den
      user:cy t2 committed -den
      """
  })
}

test "a close ends the memberships that slow and killed writers are about to make" with scenarios {
  source = """
    join ann hall
    start a join ann den
    start b join ann pub
    step b 2
    kill b
    close user:ann
    finish a
    settle
    read room:den room:hall room:pub user:ann
    """
  with_tool(() => {
    expect play(source) == """
      write: places t1 in room:hall
      write: places t1 in user:ann
      write: commits t1 in room:hall
      write: commits t1 in user:ann
      write: t1 is done
      b: places t3 in room:pub
      b: places t3 in user:ann
      b: is killed
      write: places t4 in user:ann
      write: places t4 in room:den
      write: places t4 in room:hall
      write: places t4 in room:pub
      write: commits t4 in user:ann
      write: commits t4 in room:den
      write: commits t4 in room:hall
      write: commits t4 in room:pub
      write: t4 is done
      a: places t2 in room:den
      a: places t2 in user:ann
      a: commits t2 in room:den
      a: commits t2 in user:ann
      a: t2 is done
      settle: finishes t3 in room:pub user:ann
      read: round 1 reads room:den: ann@t4
      read: round 1 reads room:hall: ann@t4
      read: round 1 reads room:pub: ann@t4
      read: round 1 reads user:ann: *@t4 den@t4 hall@t4 pub@t4
      read: answers in 1 round with 0 repairs
        room:den = []
        room:hall = []
        room:pub = []
        user:ann = [] (closed)
      """
  })
}

// Returns the files that the close at the end of a script visits.
fn visited_by_close(source: Str) -> Text {
  places = play("{source}\nfinish c").lines().filter(line => line.starts_with("c: places"))
  places.map(line => line.words().last() else panic("no file")).join(" ")
}

test "a close covers what an unfinished transaction could still change, and nothing else"
    with scenarios {
  (before, others) = each(
    ("start w join bob den", " user:bob"),
    ("start w leave bob den", " user:bob"),
    ("start w join bob hall", ""),
    ("start w join den bob", ""),  // This is the user den, and not the room.
    ("start w join bob den\nleave bob den", " user:bob"),
    ("start w join bob den\nkill w", ""),
    ("start w join bob den\nstep w\nkill w", ""),
    ("start w leave bob den\nstep w 2\nkill w\nsettle", ""),
    ("join bob den\nstart w leave bob den\nstep w 3", " user:bob"),
    ("join bob den\nstart w leave bob den\nstep w 3\nkill w", " user:bob"),
    ("join bob den\nstart w leave bob den, join bob hall\nstep w 5", ""),
    ("join bob den\nstart w close room:den\nstep w 3\nkill w", " user:bob"),
    ("join bob den\nstart w close user:bob\nstep w 3", " user:bob"),
    ("join b den, join a_ den, join a den, join a- den", " user:a user:a- user:a_ user:b"),
  )
  with_tool(() => {
    expect visited_by_close("{before}\nstart c close room:den") == "room:den{others}"
  })
}

test "a closed user's mark is listed first, and a reopen brings no membership back" with scenarios {
  with_tool(() => {
    _ = play("join ann hall, join ann den\nclose user:ann")
    siblings = "user:ann/* room:den/ann user:ann/den room:hall/ann user:ann/hall"
    expect play("dump").lines().filter(line => line.contains(" t2 ")).join("\n") == """
      room:den t2 committed -ann (siblings: {siblings})
      room:hall t2 committed -ann (siblings: {siblings})
      user:ann t2 committed +* -den -hall (siblings: {siblings})
      """
    _ = play("cleanup\nreopen user:ann")
    expect play("dump\nread user:ann") == """
      room:den t2 committed -ann
      room:hall t2 committed -ann
      user:ann t2 committed +* -den -hall
      user:ann t3 committed -* (siblings: user:ann/*)
      read: round 1 reads user:ann: *@t3 den@t2 hall@t2
      read: answers in 1 round with 0 repairs
        user:ann = []
      """
  })
}

test "a file's mark is read as a record, and is never shown as a member" with scenarios {
  (value, ending) = each(("true", " (closed)"), ("false", ""))
  with_tool(() => {
    _ = play("leave ann den")
    tamper("chat/rooms/den.json", `"ann":false`, "\"*\":{value},\"ann\":false")
    expect play("read room:den user:ann") == """
      read: round 1 reads room:den: *@t1 ann@t1
      read: round 1 reads user:ann: den@t1
      read: answers in 1 round with 0 repairs
        room:den = []{ending}
        user:ann = []
      """
  })
}

test "a read restarts if round 2 brings a close, but not a leave that came before it"
    with scenarios {
  source = """
    join ann den, join bob den
    start r read room:den user:ann
    step r
    leave bob den
    close room:den
    finish r
    """
  with_tool(() => {
    expect play(source) == """
      write: places t1 in room:den
      write: places t1 in user:ann
      write: places t1 in user:bob
      write: commits t1 in room:den
      write: commits t1 in user:ann
      write: commits t1 in user:bob
      write: t1 is done
      r: round 1 reads room:den: ann@t1 bob@t1
      write: places t2 in room:den
      write: places t2 in user:bob
      write: commits t2 in room:den
      write: commits t2 in user:bob
      write: t2 is done
      write: places t3 in room:den
      write: places t3 in user:ann
      write: commits t3 in room:den
      write: commits t3 in user:ann
      write: t3 is done
      r: round 1 reads user:ann: den@t3
      r: round 2 repairs room:den: *@t3 ann@t3
      r: finds room:den out of date, and restarts
      r: round 1 reads room:den: *@t3 ann@t3 bob@t2
      r: round 1 reads user:ann: den@t3
      r: answers in 1 round with 0 repairs, after 1 restart
        room:den = [] (closed)
        user:ann = []
      """
  })
}

test "a restart names the first requested file that is out of date" with scenarios {
  (first, second) = each(("den", "hall"), ("hall", "den"))
  source = """
    close room:den
    close room:hall
    start r read room:{first} room:{second} user:ann
    step r 2
    reopen room:den
    reopen room:hall
    join ann den, join ann hall
    finish r
    """
  with_tool(() => {
    printed = play(source)
    expect printed.contains("r: finds room:{first} out of date, and restarts")
    expect printed.contains("after 1 restart\n  room:{first} = [ann]\n  room:{second} = [ann]\n")
  })
}
