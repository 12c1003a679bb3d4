// Scenes of joins that are refused, since a room or a user is closed.
import server/scenarios { run_command, write_file }
import ../main { with_tool }
import ./playing { play, play_refused }

test "a join to a closed room is refused whole, until the room is reopened" with scenarios {
  closing = """
    join bob den, join ann den, join ann hall
    join cy den, leave cy den
    close room:den
    read room:den user:ann user:bob
    cleanup
    dump
    """
  source = """
    join cy hall, join cy den
    start w join bob den
    step w
    leave ann den
    reopen room:den
    join cy den
    read room:den room:hall
    """
  with_tool(() => {
    _ = play(closing)
    expect play_refused(source) == """
      write: is refused, since room:den is closed
      w: is refused, since room:den is closed
      w: has no steps left
      write: places t4 in room:den
      write: places t4 in user:ann
      write: commits t4 in room:den
      write: commits t4 in user:ann
      write: t4 is done
      write: places t5 in room:den
      write: commits t5 in room:den
      write: t5 is done
      write: places t6 in room:den
      write: places t6 in user:cy
      write: commits t6 in room:den
      write: commits t6 in user:cy
      write: t6 is done
      read: round 1 reads room:den: *@t5 ann@t4 bob@t3 cy@t6
      read: round 1 reads room:hall: ann@t1
      read: answers in 1 round with 0 repairs
        room:den = [cy]
        room:hall = [ann]
      """
  })
}

test "a killed close refuses joins until it's undone, and a half-committed one is repaired"
    with scenarios {
  source = """
    join ann den
    start c close room:den
    step c
    kill c
    join bob den
    settle
    join bob den
    start c close room:den
    step c 4
    """
  with_tool(() => {
    expect play_refused(source) == """
      write: places t1 in room:den
      write: places t1 in user:ann
      write: commits t1 in room:den
      write: commits t1 in user:ann
      write: t1 is done
      c: places t2 in room:den
      c: is killed
      write: is refused, since room:den is closed
      settle: undoes t2 in room:den
      write: places t3 in room:den
      write: places t3 in user:bob
      write: commits t3 in room:den
      write: commits t3 in user:bob
      write: t3 is done
      c: places t4 in room:den
      c: places t4 in user:ann
      c: places t4 in user:bob
      c: commits t4 in room:den
      c: is killed
      """
    expect play("read user:ann room:den") == """
      read: round 1 reads user:ann: den@t1
      read: round 1 reads room:den: *@t4 ann@t4 bob@t4
      read: round 2 repairs user:ann: den@t4
      read: answers in 2 rounds with 1 repair
        user:ann = []
        room:den = [] (closed)
      """
  })
}

test "a reopen only lets joins in once it's committed" with scenarios {
  source = """
    close room:den
    close user:ann
    start o reopen room:den
    step o
    join ann den
    finish o
    join ann den
    read room:den user:ann
    """
  with_tool(() => {
    expect play_refused(source) == """
      write: places t1 in room:den
      write: commits t1 in room:den
      write: t1 is done
      write: places t2 in user:ann
      write: commits t2 in user:ann
      write: t2 is done
      o: places t3 in room:den
      write: is refused, since room:den is closed
      o: commits t3 in room:den
      o: t3 is done
      write: is refused, since user:ann is closed
      read: round 1 reads room:den: *@t3
      read: round 1 reads user:ann: *@t2
      read: answers in 1 round with 0 repairs
        room:den = []
        user:ann = [] (closed)
      """
  })
}

test "joins are refused from the start of a close, until a later reopen or its undoing"
    with scenarios {
  (before, is_refused) = each(
    ("start c close room:den", true),
    ("start c close room:den\nsettle\ncleanup", true),
    ("start c close room:den\nkill c", false),
    ("start c close room:den\nstart d close room:den\nkill d", true),
    ("start c close room:den\nstep c 2\nkill c\nsettle", true),
    ("start c close room:den\nreopen room:den", false),
    ("start c close room:den\nreopen room:den\nfinish c", false),
    ("start o reopen room:den\nclose room:den\nfinish o", true),
    ("close room:den\nstart o reopen room:den\nstep o\nkill o", true),
    ("close room:den\nstart o reopen room:den\nstep o\nkill o\nsettle", false),
    ("close room:den\nstart c close room:den\nstep c\nkill c\nsettle", true),
    ("close user:den", false),
  )
  with_tool(() => {
    outcome = run_command("chat", input: "join ann den\n{before}\njoin bob den")
    expect outcome.stdout.contains("write: is refused, since room:den is closed") == is_refused
    expect outcome.exit_code == if is_refused { 3 } else { 0 }
  })
}

test "a refusal names the first closed file of the joins that stand, and changes nothing"
    with scenarios {
  (changes, closed) = each(
    ("join ann den", "room:den"),
    ("join ann hall, join bob den", "user:ann"),
    ("leave bob den, join ann hall, join bob den", "user:ann"),
    ("join bob den, join ann hall, join bob den", "room:den"),
    ("join bob den, join ann hall, leave bob den", "user:ann"),
  )
  with_tool(() => {
    _ = play("close room:den\nclose user:ann")
    before = play("dump")
    expect play_refused("start w {changes}") == "w: is refused, since {closed} is closed"
    expect play("dump") == before
    expect play("join ann den, leave ann den").ends_with("t3 is done")
  })
}

test "a run that fails after a refusal exits with 1" with scenarios {
  with_tool(() => {
    _ = play("close room:den")
    write_file("chat/users/zed.json", "\{")
    expect run_command("chat", input: "join ann den\nread user:zed").exit_code == 1
  })
}
