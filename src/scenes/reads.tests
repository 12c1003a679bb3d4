// Scenes of ordinary writes, and of reads that overlap them.
import server/scenarios
import ../main { with_tool }
import ../model { Model }
import ./playing { play }

test "a later run reads both sides of what was written" with scenarios {
  with_tool(() => {
    expect play("join bob general") == """
      write: places t1 in room:general
      write: places t1 in user:bob
      write: commits t1 in room:general
      write: commits t1 in user:bob
      write: t1 is done
      """
    _ = play("join ann lobby\nleave ann lobby, join ann general")
    expect play("read room:general user:ann room:attic user:ann") == """
      read: round 1 reads room:general: ann@t3 bob@t1
      read: round 1 reads user:ann: general@t3 lobby@t3
      read: round 1 reads room:attic: nothing committed
      read: answers in 1 round with 0 repairs
        room:general = [ann, bob]
        user:ann = [general]
        room:attic = []
      """
  })
}

test "a read repairs a transaction that is half committed" with scenarios {
  source = """
    start w join ann general
    step w 2
    read room:general user:ann
    step w
    read room:general user:ann
    finish w
    """
  with_tool(() => {
    expect play(source) == """
      w: places t1 in room:general
      w: places t1 in user:ann
      read: round 1 reads room:general: nothing committed
      read: round 1 reads user:ann: nothing committed
      read: answers in 1 round with 0 repairs
        room:general = []
        user:ann = []
      w: commits t1 in room:general
      read: round 1 reads room:general: ann@t1
      read: round 1 reads user:ann: nothing committed
      read: round 2 repairs user:ann: general@t1
      read: answers in 2 rounds with 1 repair
        room:general = [ann]
        user:ann = [general]
      w: commits t1 in user:ann
      w: t1 is done
      """
  })
}

test "a later join to the same room doesn't hide an earlier one from a slow read" with scenarios {
  source = """
    start r read user:ann room:general
    step r
    join ann general
    join bob general
    finish r
    """
  with_tool(() => {
    expect play(source).ends_with("  user:ann = [general]\n  room:general = [ann, bob]")
  })
}

test "a repair is still made after another has replaced the version that called for it"
    with scenarios {
  // The read only meets t1 in room:den, which it then repairs to t2. Bob's file still needs t1.
  source = """
    start r read user:bob user:ann room:den
    step r
    join ann den, join bob hall
    start w join ann hall, leave ann den
    step w 5
    finish r
    """
  with_tool(() => {
    printed = play(source)
    expect printed.lines().filter(line => line.cut(':').0 is not "write" | "w").join("\n") == """
      r: round 1 reads user:bob: nothing committed
      r: round 1 reads user:ann: den@t2 hall@t2
      r: round 1 reads room:den: ann@t1
      r: round 2 repairs room:den: ann@t2
      r: round 2 repairs user:bob: hall@t1
      r: answers in 2 rounds with 2 repairs
        user:bob = [hall]
        user:ann = [hall]
        room:den = []
      """

    // Random scripts rarely come to this, so the model is held to it here.
    var model = Model.new()
    model.check_run(source.lines().map(line => "{line}"), printed)
  })
}

test "a read restarts, with no partial answer, if cleanup removes what it needs" with scenarios {
  source = """
    start r read user:ann room:general
    step r
    join ann general
    step r
    leave ann general, join bob general
    cleanup
    cleanup
    finish r
    """
  with_tool(() => {
    expect play(source).lines().filter(line => not line.starts_with("write:")).join("\n") == """
      r: round 1 reads user:ann: nothing committed
      r: round 1 reads room:general: ann@t1
      cleanup: removes 1 version from room:general
      cleanup: removes 1 version from user:ann
      cleanup: drops the sibling lists of 1 transaction
      cleanup: finds nothing to do
      r: round 2 finds general@t1 cleaned out of user:ann, and restarts
      r: round 1 reads user:ann: general@t2
      r: round 1 reads room:general: ann@t2 bob@t2
      r: answers in 1 round with 0 repairs, after 1 restart
        user:ann = []
        room:general = [bob]
      """
  })
}
