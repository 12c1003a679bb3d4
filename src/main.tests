// A scene runs the real main on a simulated machine. These are the scenes of the command line and
// of a script as a whole. Each other subject has a file in scenes/.
import server/scenarios { run_command, write_file }
import ./scenes/playing { failure, play }

pub fn with_tool(scene: fn()) { scenarios.run(main, autostart: false, scene) }

test "a script can come from a file or from the command line" with scenarios {
  with_tool(() => {
    write_file("script", "join ann general\nread user:ann\n")
    outcome = run_command(each("chat script", "chat -e 'join ann general' -e 'read user:ann'"))
    expect outcome.stdout.ends_with("  user:ann = [general]\n")
    expect run_command("chat script -e 'read user:ann'").exit_code == 2
  })
}

test "nothing in a script runs if a line is wrong" with scenarios {
  with_tool(() => {
    expect run_command("chat", input: "join ann general\n\njoin bob")
      == failure(2, "line 3: expected join USER ROOM or leave USER ROOM")
    expect run_command("chat", input: "read user:ann") == failure(1, "there is no store in chat")
  })
}

test "a close stands alone on its line" with scenarios {
  with_tool(() => {
    expect run_command("chat", input: "join ann den\nclose room:den, join ann hall\n")
      == failure(2, "line 2: expected one file to close or reopen, such as room:general")
  })
}

test "at the end of a script, reads finish and writers die" with scenarios {
  source = """
    start done read user:bob
    step done 9
    step done
    start r read user:ann
    start w join ann general
    """
  with_tool(() => {
    expect play(source) == """
      done: round 1 reads user:bob: nothing committed
      done: answers in 1 round with 0 repairs
        user:bob = []
      done: has no steps left
      r: round 1 reads user:ann: nothing committed
      r: answers in 1 round with 0 repairs
        user:ann = []
      w: is killed
      """
  })
}

test "a dump shows every version with its siblings" with scenarios {
  with_tool(() => {
    _ = play("join ann den\nstart w leave ann den\nstep w")
    expect play("dump") == """
      room:den t1 committed +ann (siblings: room:den/ann user:ann/den)
      room:den t2 placed -ann (siblings: room:den/ann user:ann/den)
      user:ann t1 committed +den (siblings: room:den/ann user:ann/den)
      """
  })
}
