// Scenes of what cleanup removes, drops and keeps, and of what it prints.
import server/scenarios { write_file }
import ../main { with_tool }
import ./disk { contents }
import ./playing { play, play_refused }

test "cleanup drops a finished transaction's lists, and later writers still have theirs"
    with scenarios {
  source = """
    join ann den
    dump
    cleanup
    dump
    cleanup
    read room:den user:ann
    """
  later = """
    start w leave ann den
    step w 3
    read room:den user:ann
    finish w
    dump
    cleanup
    dump
    """
  with_tool(() => {
    expect play(source) == """
      write: places t1 in room:den
      write: places t1 in user:ann
      write: commits t1 in room:den
      write: commits t1 in user:ann
      write: t1 is done
      room:den t1 committed +ann (siblings: room:den/ann user:ann/den)
      user:ann t1 committed +den (siblings: room:den/ann user:ann/den)
      cleanup: drops the sibling lists of 1 transaction
      room:den t1 committed +ann
      user:ann t1 committed +den
      cleanup: finds nothing to do
      read: round 1 reads room:den: ann@t1
      read: round 1 reads user:ann: den@t1
      read: answers in 1 round with 0 repairs
        room:den = [ann]
        user:ann = [den]
      """
    expect play(later) == """
      w: places t2 in room:den
      w: places t2 in user:ann
      w: commits t2 in room:den
      read: round 1 reads room:den: ann@t2
      read: round 1 reads user:ann: den@t1
      read: round 2 repairs user:ann: den@t2
      read: answers in 2 rounds with 1 repair
        room:den = []
        user:ann = []
      w: commits t2 in user:ann
      w: t2 is done
      room:den t1 committed +ann
      room:den t2 committed -ann (siblings: room:den/ann user:ann/den)
      user:ann t1 committed +den
      user:ann t2 committed -den (siblings: room:den/ann user:ann/den)
      cleanup: removes 1 version from room:den
      cleanup: removes 1 version from user:ann
      cleanup: drops the sibling lists of 1 transaction
      room:den t2 committed -ann
      user:ann t2 committed -den
      """
  })
}

test "a close and a reopen still count without their lists" with scenarios {
  source = """
    join ann den, join bob den
    close room:den
    cleanup
    dump
    read room:den user:ann user:bob
    """
  later = """
    join ann den
    reopen room:den
    join ann den
    cleanup
    dump
    read user:ann room:den
    """
  with_tool(() => {
    expect play(source) == """
      write: places t1 in room:den
      write: places t1 in user:ann
      write: places t1 in user:bob
      write: commits t1 in room:den
      write: commits t1 in user:ann
      write: commits t1 in user:bob
      write: t1 is done
      write: places t2 in room:den
      write: places t2 in user:ann
      write: places t2 in user:bob
      write: commits t2 in room:den
      write: commits t2 in user:ann
      write: commits t2 in user:bob
      write: t2 is done
      cleanup: removes 2 versions from room:den
      cleanup: removes 1 version from user:ann
      cleanup: removes 1 version from user:bob
      cleanup: drops the sibling lists of 1 transaction
      room:den t2 committed +* -ann -bob
      user:ann t2 committed -den
      user:bob t2 committed -den
      read: round 1 reads room:den: *@t2 ann@t2 bob@t2
      read: round 1 reads user:ann: den@t2
      read: round 1 reads user:bob: den@t2
      read: answers in 1 round with 0 repairs
        room:den = [] (closed)
        user:ann = []
        user:bob = []
      """
    expect play_refused(later) == """
      write: is refused, since room:den is closed
      write: places t3 in room:den
      write: commits t3 in room:den
      write: t3 is done
      write: places t4 in room:den
      write: places t4 in user:ann
      write: commits t4 in room:den
      write: commits t4 in user:ann
      write: t4 is done
      cleanup: removes 2 versions from room:den
      cleanup: removes 1 version from user:ann
      cleanup: drops the sibling lists of 2 transactions
      room:den t2 committed -bob
      room:den t3 committed -*
      room:den t4 committed +ann
      user:ann t4 committed +den
      user:bob t2 committed -den
      read: round 1 reads user:ann: den@t4
      read: round 1 reads room:den: *@t3 ann@t4 bob@t2
      read: answers in 1 round with 0 repairs
        user:ann = [den]
        room:den = [ann]
      """
  })
}

test "an unfinished transaction keeps all of its lists, and settling drops none" with scenarios {
  source = """
    join ann den
    start w join bob den
    step w 3
    cleanup
    dump
    read room:den user:bob
    kill w
    cleanup
    settle
    dump
    cleanup
    dump
    """
  with_tool(() => {
    expect play(source) == """
      write: places t1 in room:den
      write: places t1 in user:ann
      write: commits t1 in room:den
      write: commits t1 in user:ann
      write: t1 is done
      w: places t2 in room:den
      w: places t2 in user:bob
      w: commits t2 in room:den
      cleanup: drops the sibling lists of 1 transaction
      room:den t1 committed +ann
      room:den t2 committed +bob (siblings: room:den/bob user:bob/den)
      user:ann t1 committed +den
      user:bob t2 placed +den (siblings: room:den/bob user:bob/den)
      read: round 1 reads room:den: ann@t1 bob@t2
      read: round 1 reads user:bob: nothing committed
      read: round 2 repairs user:bob: den@t2
      read: answers in 2 rounds with 1 repair
        room:den = [ann, bob]
        user:bob = [den]
      w: is killed
      cleanup: finds nothing to do
      settle: finishes t2 in user:bob
      room:den t1 committed +ann
      room:den t2 committed +bob (siblings: room:den/bob user:bob/den)
      user:ann t1 committed +den
      user:bob t2 committed +den (siblings: room:den/bob user:bob/den)
      cleanup: drops the sibling lists of 1 transaction
      room:den t1 committed +ann
      room:den t2 committed +bob
      user:ann t1 committed +den
      user:bob t2 committed +den
      """
  })
}

test "cleanup doesn't make a half-committed transaction look half placed" with scenarios {
  // t1's only commit is in room:general, where t2 then supersedes it.
  source = """
    start w join ann general, join ann lobby
    step w 4
    kill w
    leave ann general
    cleanup
    settle
    read room:lobby room:general
    """
  with_tool(() => {
    expect play(source).ends_with("  room:lobby = [ann]\n  room:general = []")
  })
}

test "a partly superseded transaction counts as dropped, and an undone one doesn't" with scenarios {
  source = """
    join ann den, join ann hall
    leave ann den
    start w join bob hall
    step w
    cleanup
    dump
    """
  later = """
    cleanup
    dump
    read room:hall user:ann user:bob
    """
  with_tool(() => {
    expect play(source) == """
      write: places t1 in room:den
      write: places t1 in user:ann
      write: places t1 in room:hall
      write: commits t1 in room:den
      write: commits t1 in user:ann
      write: commits t1 in room:hall
      write: t1 is done
      write: places t2 in room:den
      write: places t2 in user:ann
      write: commits t2 in room:den
      write: commits t2 in user:ann
      write: t2 is done
      w: places t3 in room:hall
      cleanup: removes 1 version from room:den
      cleanup: removes 1 version from user:ann
      cleanup: drops the sibling lists of 2 transactions
      room:den t2 committed -ann
      room:hall t1 committed +ann
      room:hall t3 placed +bob (siblings: room:hall/bob user:bob/hall)
      user:ann t1 committed +hall
      user:ann t2 committed -den
      w: is killed
      """
    expect play(later) == """
      settle: undoes t3 in room:hall
      cleanup: finds nothing to do
      room:den t2 committed -ann
      room:hall t1 committed +ann
      user:ann t1 committed +hall
      user:ann t2 committed -den
      read: round 1 reads room:hall: ann@t1
      read: round 1 reads user:ann: den@t2 hall@t1
      read: round 1 reads user:bob: nothing committed
      read: answers in 1 round with 0 repairs
        room:hall = [ann]
        user:ann = [hall]
        user:bob = []
      """
  })
}

test "a transaction counts again if a cleanup that was cut short left it a list" with scenarios {
  // The list that's left is dropped, or goes with its superseded version.
  (later, count) = each(("", "1 transaction"), ("leave ann den", "2 transactions"))
  with_tool(() => {
    _ = play("join ann den, join ann hall\n{later}")
    untouched = contents("chat/rooms/den.json")
    _ = play("cleanup")
    write_file("chat/rooms/den.json", untouched)
    expect play("cleanup").ends_with("cleanup: drops the sibling lists of {count}")
    expect not play("dump").contains("siblings")
  })
}
