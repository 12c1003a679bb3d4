// Scenes of slow reads that meet a version whose sibling list was dropped.
import server/scenarios
import ../main { with_tool }
import ./chat { move_to_hall }
import ./playing { play }

// Returns what a script prints, apart from its writes and cleanups.
fn reads_in(source: Str) -> Text {
  play(source).lines().filter(line => line.cut(':').0 is not "write" | "cleanup").join("\n")
}

test "a slow read sees all of a move whose lists were dropped meanwhile" with scenarios {
  source = """
    join ann den
    start r read room:den room:hall
    step r
    {move_to_hall}
    cleanup
    step r 2
    kill r
    """
  with_tool(() => {
    expect reads_in(source) == """
      r: round 1 reads room:den: ann@t1
      r: round 1 reads room:hall: ann@t2
      r: round 2 repairs room:den: ann@t2
      r: answers in 2 rounds with 1 repair
        room:den = []
        room:hall = [ann]
      r: is killed
      """
  })
}

test "a recheck prints nothing, and doesn't count as a round" with scenarios {
  source = """
    join ann den
    start r read room:den room:hall
    step r
    leave ann den, join ann hall
    cleanup
    finish r
    """
  with_tool(() => {
    expect play(source) == """
      write: places t1 in room:den
      write: places t1 in user:ann
      write: commits t1 in room:den
      write: commits t1 in user:ann
      write: t1 is done
      r: round 1 reads room:den: ann@t1
      write: places t2 in room:den
      write: places t2 in user:ann
      write: places t2 in room:hall
      write: commits t2 in room:den
      write: commits t2 in user:ann
      write: commits t2 in room:hall
      write: t2 is done
      cleanup: removes 1 version from room:den
      cleanup: removes 1 version from user:ann
      cleanup: drops the sibling lists of 1 transaction
      r: round 1 reads room:hall: ann@t2
      r: round 2 repairs room:den: ann@t2
      r: answers in 2 rounds with 1 repair
        room:den = []
        room:hall = [ann]
      """
  })
}

test "a slow read restarts if cleanup takes both a move's lists and its other half" with scenarios {
  source = """
    join ann den
    start r read room:den room:hall
    step r
    {move_to_hall}
    leave ann den
    cleanup
    finish r
    """
  with_tool(() => {
    expect reads_in(source) == """
      r: round 1 reads room:den: ann@t1
      r: round 1 reads room:hall: ann@t2
      r: finds room:den out of date, and restarts
      r: round 1 reads room:den: ann@t3
      r: round 1 reads room:hall: ann@t2
      r: answers in 1 round with 0 repairs, after 1 restart
        room:den = []
        room:hall = [ann]
      """
  })
}

test "a restart doesn't name a version that the read only might need" with scenarios {
  source = """
    join ann den
    start r read room:den room:hall
    step r
    join bob hall
    leave ann den
    cleanup
    finish r
    """
  with_tool(() => {
    expect reads_in(source) == """
      r: round 1 reads room:den: ann@t1
      r: round 1 reads room:hall: bob@t2
      r: finds room:den out of date, and restarts
      r: round 1 reads room:den: ann@t3
      r: round 1 reads room:hall: bob@t2
      r: answers in 1 round with 0 repairs, after 1 restart
        room:den = []
        room:hall = [bob]
      """
  })
}

test "a restart names a version with no list, if a recheck saw it before it went" with scenarios {
  source = """
    join ann den
    start r read room:den room:hall
    step r
    {move_to_hall}
    cleanup
    step r
    leave ann den
    cleanup
    step r
    """
  with_tool(() => {
    expect play(source).contains("r: round 2 finds ann@t2 cleaned out of room:den, and restarts")
  })
}

test "a list that was dropped long ago doesn't let a busy room starve a read" with scenarios {
  (traffic, ending) = each(
    ("join NEW den", ""),
    ("join NEW den\ncleanup", ""),
    ("join NEW den\nleave NEW den\ncleanup", ", after 1 restart"),
  )
  steps = ["b", "c", "d", "e", "f"].map(name => "step r\n{traffic.replace("NEW", name)}")
  source = "join ann hall\ncleanup\nstart r read room:den user:ann\n{steps.join("\n")}\nkill r"
  with_tool(() => {
    expect play(source).contains("r: answers in 1 round with 0 repairs{ending}\n")
  })
}
