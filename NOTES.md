# Notes

## Rules that must always hold
1. If my read shows one of a transaction's writes, it shows that version or a newer one of every
   sibling in the files that I asked for. So a room has me exactly when I have the room.
2. My read never waits for a join, a leave, a close or a reopen, whether its writer is slow, stuck
   or dead.
3. If cleanup removes a version that my read needs, the read starts again. I never get part of an
   answer.
4. Every transaction, a close included, takes effect everywhere or nowhere, even if its writer is
   killed. I never see a write that is later undone, even if a file is away for a while, unless a
   power cut also takes back that write's first commit.
5. Once my join or leave is done, only a later change to that same membership can take it away.
   Another writer, cleanup, a crash or a power cut can't. A close's leaves are such changes.
6. Once my close is done, and until a reopen, no read that begins later shows a membership of that
   room or user, from either side. Slow writers, settling, cleanup and crashes can't bring one back.
   That holds even if every room and user was first restored from one backup, and the newer ones
   deleted.
7. No read shows a closed room or user with a membership.
8. When cleanup ends, no finished transaction has a sibling list left. After 2,000 joins to one
   room, its close and a cleanup, the store's files add up to less than 1 MB.
9. Cleanup never changes who is in a room or what is closed, and never turns a read's report of
   damage into half of a transaction. That holds even if it's cut short, and the next cleanup then
   finishes the job.

## Other rules

These are the ones that neither SPEC.md nor README.md gives.

### Scripts
- A name has 1 to 200 lower-case ASCII letters, digits, hyphens and underscores, since it becomes a
  file's name.
- When a script ends, its unfinished reads are finished and its unfinished writers are killed.
- A script waits for other writing processes at its first write, `settle` or `cleanup`, and keeps
  them out until it ends. After 10 s of waiting it says so on standard error. Lines run in order, so
  a read that mustn't wait needs a script that only reads.
- A script with a write, `settle` or `cleanup` creates the store if it's missing, and any other
  fails. A run also fails if it loads a file whose folder has gone.

### Writing
- Rooms and users needn't be created, and one that was never written reads as empty. Joining twice,
  leaving a room that one isn't in, closing twice, closing what was never written and reopening
  what's open are all ordinary writes.
- A transaction gets its number when it starts, so the one that started later wins, whichever
  commits first. Within a transaction, the last change to a membership wins.
- A transaction's size isn't limited.
- A writer visits files in the order that its changes name them, with each room before its user.

### Reading
- Round 1 goes in the order requested.
- Only one read's answer has to agree with itself. While a transaction is half committed, a read of
  the room alone can show a join that a later read of the user alone doesn't show yet.
- A read's summary counts the rounds and repairs of the attempt that answered. Restarts have no
  limit.
- Rechecks belong to round 1's last step. They print nothing, and don't count as a round.
- If cleanup has removed versions from a rechecked file since round 1 took it, the read restarts
  wherever a record has meanwhile gone from older than the transaction with no list to newer.
- A restart names a version only if the read had it from a list, or saw it in a recheck. Seeing the
  other side's version doesn't count.
- If round 2 would leave files closed but with memberships, the read restarts in that step, and
  names the first that was requested.

### Settling
- A writer that a script kills stays unsettled until a `settle` line, or the next run that changes
  the store. A run that fails in the middle of a write counts as killed, so that write may still be
  finished.
- `settle`, `cleanup` and a run's first close search the whole store, and so does its first write
  unless settled_below spares it. A damaged file anywhere then stops the run.
- A write that meets an earlier run's uncommitted version settles all that earlier runs left, even
  if it goes on to be refused.
- Settling goes oldest first, and stops at a transaction that shows damage. Those before it stay
  settled.

### Cleanup
- Cleanup keeps the newest version of each record for good, even a leave. Nothing but cleanup drops
  a list.
- If several records have lost a version, its report of damage names just one.
- A listed version that's gone but has a successor counts as removed by the cleanup that drops its
  list, although no `removes` line includes it. So it can restart a read that's under way.
- After its `removes` lines, it counts the transactions that had a list dropped and still have a
  version somewhere, unless there are none. A list that goes with a file's last version of its
  transaction counts as dropped. It "finds nothing to do" only if it neither removes nor drops
  anything.

### Closing and reopening
- Writes, reads, cleanup and `dump` treat a file's mark as any other record. But it has no other
  side, it's never shown as a member, and `*` is no name.
- A close writes a leave for each membership that its file has when it starts, and for each that an
  unfinished transaction has yet to commit on both sides. That covers a writer that has placed
  nothing, a slow leave of someone who isn't a member, and a slow join that a higher number has
  beaten, but not a killed writer that's bound to be undone. A close neither waits for earlier
  writers nor stops them.
- A close visits its own file, and then the rest in byte order of their names. Its mark comes first
  among its values and siblings, and the rest follow as if written by hand in name order. A reopen
  visits only its own file.
- Only a reopen that started after a close ends that close's refusals. A close that's killed before
  it places anything counts as undone.
- A transaction that would join a closed file is refused whole when it starts, and has no steps. The
  refusal names the first closed file in the order of the joins that stand, room before user.
- Leaves are always allowed, and so is a join that a later leave in its transaction cancels.
