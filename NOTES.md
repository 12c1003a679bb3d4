# Notes

## Rules that must always hold
1. If my read shows one of a transaction's writes, it shows that version or a newer one of every
   sibling in the files that I asked for. So a room has me exactly when I have the room.
2. My read never waits for a join, a leave, a close or a reopen, whether its writer is slow, stuck
   or dead.
3. If cleanup removes a version that my read needs, the read starts again. I never get part of an
   answer.
4. Every transaction, a close included, takes effect everywhere or nowhere, even if its writer is
   killed. I never see a write that is later undone, even if a file is away for a while, unless a
   power cut also takes back that write's first commit.
5. Once my join or leave is done, only a later change to that same membership can take it away.
   Another writer, cleanup, a crash or a power cut can't. A close's leaves are such changes.
6. Once my close is done, and until a reopen, no read that begins later shows a membership of that
   room or user, from either side. Slow writers, settling, cleanup and crashes can't bring one back.
   That holds even if every room and user was first restored from one backup, and the newer ones
   deleted.
7. No read shows a closed room or user with a membership.
8. When cleanup ends, no finished transaction has a sibling list left. After 2,000 joins to one
   room, its close and a cleanup, the store's files add up to less than 1 MB.
9. Cleanup never changes who is in a room or what is closed, and never turns a read's report of
   damage into half of a transaction. That holds even if it's cut short, and the next cleanup then
   finishes the job.

## Other rules
- A record is one side of one membership, or a file's mark, `*`, which says whether it's closed and
  has no other side. Rounds, repairs, cleanup and `dump` treat the mark as any record, but it's
  never listed as a member, and `*` is no name.
- A name has 1 to 200 lower-case ASCII letters, digits, hyphens and underscores, since it becomes a
  file's name.
- Rooms and users needn't be created, and one that was never written reads as empty. Joining twice,
  or leaving a room that one isn't in, is an ordinary write.
- A transaction gets its number when it starts. Of two changes to one membership, the higher number
  wins, whichever commits first. Within a transaction, the last change wins.
- A transaction's size isn't limited.
- A writer visits files in the order that its changes name them, with each room before its user. A
  read's first round goes in the order requested.
- Only one read's answer has to agree with itself. While a transaction is half committed, a read of
  the room alone can show a join that a later read of the user alone doesn't show yet.
- A repair is one record fetched in round 2. A read's summary counts the rounds and repairs of the
  attempt that answered. Restarts have no limit, and each means that a newer write has committed.
- A script is checked whole before any of it runs. When it ends, its unfinished reads are finished
  and its unfinished writers are killed.
- A killed writer that has placed every version is finished, even if it has committed none.
- A writer that a script kills stays unsettled until a `settle` line, or the next run that changes
  the store.
- Settling goes oldest first, and stops at a transaction that shows damage. Those before it stay
  settled.
- A run that fails or dies in the middle of a write may still have that write finished by settling.
- `settle`, `cleanup` and a run's first close search the whole store, and so does its first write
  unless settled_below spares it. A damaged file anywhere then stops the run.
- A join, a leave or a reopen also searches if one of its own files holds a version that an earlier
  run left uncommitted. It then settles all that earlier runs left, even if it goes on to be
  refused.
- A script waits for other writing processes at its first write, `settle` or `cleanup`, and keeps
  them out until it ends. After 10 s of waiting it says so on standard error. Such a script creates
  the store if it's missing. Any other script never waits, and fails if there's no store.
- Lines run in order, so a read that ends after a script's first write waits with that write. A read
  that mustn't wait needs a script that only reads.
- Damage is reported and never mended. A read of one side takes its file at its word, even if it was
  edited or restored, and a deleted one reads as empty.
- A store mustn't be swapped for a copy while it's in use, or numbers can be reused.
- A run fails if it loads a file whose folder has gone.

### Cleanup
- Cleanup keeps the newest version of each record for good, even a leave, and every version and
  sibling list of a transaction that is unfinished in any file. It drops all other lists, and
  nothing else drops any.
- If several records have lost a version, cleanup's report of damage names just one.
- A listed version that's gone but has a successor counts as removed by the cleanup that drops its
  list, although no `removes` line includes it. So it can restart a read that's under way.
- After its `removes` lines, it counts the transactions that lost a list and still have a version
  somewhere, unless there are none. A list that goes with a file's last version of its transaction
  counts as lost. It "finds nothing to do" only if it neither removes nor drops anything.
- A read that meets a version with no list still repairs the files that it took earlier. To find
  what they lack, it loads them again within round 1's last step, which prints nothing more and
  doesn't count as a round.
- If such a file has also lost versions since the read took it, the read restarts wherever a record
  has meanwhile gone from older than the transaction to newer. It names the version only if it had
  it from a list, or saw it on loading the file again. Seeing the other side's version doesn't
  count.

### Closing and reopening
- A close and a reopen are transactions like any other, and of two marks the higher number wins.
  Closing twice, closing what was never written and reopening what's open are ordinary writes.
- A close writes a leave for each membership that its file lists when it starts, and for each that
  an unfinished transaction could still change on either side, even one that has placed nothing. It
  leaves out those of a killed writer that's bound to be undone. It neither waits for earlier
  writers nor stops them.
- A transaction could still change a membership until it has committed it on both sides. So a close
  covers a slow leave of someone who isn't a member, and a slow join that a higher number has
  beaten.
- A close visits its own file, and then the rest in byte order of their names. Its mark comes first
  among its values and siblings, and the rest follow as if written by hand in name order.
- A reopen visits only its own file, and brings no membership back.
- Joins are refused from the start of a close, until a later reopen is committed or that close is
  undone. A close that's killed before it places anything counts as undone.
- A transaction that would join a closed file is refused whole when it starts. It takes no number,
  writes nothing and has no steps. The script goes on, and exits with 3 in place of 0.
- Leaves are always allowed, and so is a join that a later leave in its transaction cancels. A
  refusal names the first closed file in the order of the joins that stand, room before user.
- If round 2 would leave a file closed but listing someone, the read restarts in that step, and
  names the first such file requested. If nothing newer is committed in that file, starting again
  would only lead back to it, so it's reported as damage.
