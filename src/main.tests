// A scene runs the real main on a simulated machine. These are the scenes of the command line and
// of a script as a whole. Each other subject has a file in scenes/.
import server/scenarios { CommandResult, run_command, write_file }
import ./scenes/playing { failure, play }

pub fn with_tool(scene: fn()) { scenarios.run(main, autostart: false, scene) }

test "a script can come from a file or from the command line" with scenarios {
  with_tool(() => {
    write_file("script", "join ann general\nread user:ann\n")
    outcome = run_command(each("chat script", "chat -e 'join ann general' -e 'read user:ann'"))
    expect outcome.stdout.ends_with("  user:ann = [general]\n")
    expect run_command("chat script -e 'read user:ann'").exit_code == 2
  })
}

test "each -e option is a line of one script" with scenarios {
  options = "-e 'join bob den' -e 'join ann den, join ann hall'"
    + " -e 'read room:den user:ann room:attic user:ann'"
  printed = """
    write: places t1 in room:den
    write: places t1 in user:bob
    write: commits t1 in room:den
    write: commits t1 in user:bob
    write: t1 is done
    write: places t2 in room:den
    write: places t2 in user:ann
    write: places t2 in room:hall
    write: commits t2 in room:den
    write: commits t2 in user:ann
    write: commits t2 in room:hall
    write: t2 is done
    read: round 1 reads room:den: ann@t2 bob@t1
    read: round 1 reads user:ann: den@t2 hall@t2
    read: round 1 reads room:attic: nothing committed
    read: answers in 1 round with 0 repairs
      room:den = [ann, bob]
      user:ann = [den, hall]
      room:attic = []
    """
  with_tool(() => {
    expect run_command("chat {options}") == CommandResult { stdout: "{printed}\n" }
  })
}

test "a script's file can have comments, blank lines and CR LF" with scenarios {
  source = """
    # A slow read.

    start r read user:ann room:den
    step r
    join ann den
    step r
    leave ann den, join bob den
    cleanup
    finish r # It restarts.
    """
  printed = """
    r: round 1 reads user:ann: nothing committed
    write: places t1 in room:den
    write: places t1 in user:ann
    write: commits t1 in room:den
    write: commits t1 in user:ann
    write: t1 is done
    r: round 1 reads room:den: ann@t1
    write: places t2 in room:den
    write: places t2 in user:ann
    write: places t2 in user:bob
    write: commits t2 in room:den
    write: commits t2 in user:ann
    write: commits t2 in user:bob
    write: t2 is done
    cleanup: removes 1 version from room:den
    cleanup: removes 1 version from user:ann
    cleanup: drops the sibling lists of 1 transaction
    r: round 2 finds den@t1 cleaned out of user:ann, and restarts
    r: round 1 reads user:ann: den@t2
    r: round 1 reads room:den: ann@t2 bob@t2
    r: answers in 1 round with 0 repairs, after 1 restart
      user:ann = []
      room:den = [bob]
    """
  with_tool(() => {
    write_file("script.txt", "{source}\n".replace("\n", "\r\n"))
    expect run_command("chat script.txt") == CommandResult { stdout: "{printed}\n" }
  })
}

test "nothing in a script runs if a line is wrong" with scenarios {
  (source, message) = each(
    ("join ann general\n\njoin bob", "line 3: expected join USER ROOM or leave USER ROOM"),
    (
      "join ann den\njoin ann c#\n",
      "line 2: a name has 1 to 200 lower-case letters, digits, hyphens and underscores",
    ),
  )
  with_tool(() => {
    expect run_command("chat", input: source) == failure(2, message)
    expect run_command("chat", input: "read user:ann") == failure(1, "there is no store in chat")
  })
}

test "a close stands alone on its line" with scenarios {
  with_tool(() => {
    expect run_command("chat", input: "join ann den\nclose room:den, join ann hall\n")
      == failure(2, "line 2: expected one file to close or reopen, such as room:general")
  })
}

test "at the end of a script, reads finish and writers die" with scenarios {
  source = """
    start done read user:bob
    step done 9
    step done
    start r read user:ann
    start w join ann general
    """
  with_tool(() => {
    expect play(source) == """
      done: round 1 reads user:bob: nothing committed
      done: answers in 1 round with 0 repairs
        user:bob = []
      done: has no steps left
      r: round 1 reads user:ann: nothing committed
      r: answers in 1 round with 0 repairs
        user:ann = []
      w: is killed
      """
  })
}

test "a script's end takes what is unfinished in name order, and the higher number has won"
    with scenarios {
  source = """
    start w join ann den
    leave ann den
    finish w
    start z join bob den
    step z
    start r read room:den user:ann
    start a join cy den
    """
  with_tool(() => {
    expect play(source) == """
      write: places t2 in room:den
      write: places t2 in user:ann
      write: commits t2 in room:den
      write: commits t2 in user:ann
      write: t2 is done
      w: places t1 in room:den
      w: places t1 in user:ann
      w: commits t1 in room:den
      w: commits t1 in user:ann
      w: t1 is done
      z: places t3 in room:den
      a: is killed
      r: round 1 reads room:den: ann@t2
      r: round 1 reads user:ann: den@t2
      r: answers in 1 round with 0 repairs
        room:den = []
        user:ann = []
      z: is killed
      """
  })
}

test "a dump shows every version with its siblings" with scenarios {
  with_tool(() => {
    _ = play("join ann den\nstart w leave ann den\nstep w")
    expect play("dump") == """
      room:den t1 committed +ann (siblings: room:den/ann user:ann/den)
      room:den t2 placed -ann (siblings: room:den/ann user:ann/den)
      user:ann t1 committed +den (siblings: room:den/ann user:ann/den)
      """
  })
}
