# Notes

## Open questions
- **What is a record?** The spec speaks of files and of records. Here a record is one side of one
  membership, so a room's file has a record for each user. If it were a room's whole list, two users
  who joined at once would overwrite each other in the room, and the two sides would disagree.
- **What becomes of a writer that is killed with every version placed and none committed?** Its
  transaction is finished. It is undone only if some file never got its versions.
- **Must two separate reads agree?** The spec promises agreement within one read, and no more is
  given. While a transaction is half committed, a read of the room alone can show a join that a
  later read of the user alone doesn't show yet.
- **What should happen to a store that was changed by hand?** The spec doesn't say. A read whose
  sides disagree, and a write whose counter has gone back, both fail as damage. Neither is mended
  automatically, since the program can't tell which side is right, or what else was restored.
- **Should a deleted, edited or restored file always be noticed?** Today a read of that side alone
  takes it at its word, and a deleted one reads as empty. Checksums would catch an edit. The others
  would take an index of all files, which every write would have to update.
- **May a store be swapped for a copy while it's in use?** It's supposed not. The lock stays with the
  old folder, so a running writer and a new one can then reuse numbers. The alternative is to do
  everything through one open folder, which would refuse links inside the store.
- **Should a script's reads go ahead while its writes wait?** Lines run in order, so a read that
  ends after a script's first write waits with it for other writing processes. A read that mustn't
  wait needs a script that only reads.
- **Should a transaction's size be limited?** It isn't, and the space that it takes grows with the
  square of its size. Cleanup keeps the sibling lists, since a slow read may still need them.

## Rules that must always hold
1. If my read shows one of a transaction's writes, it shows that version or a newer one of every
   sibling in the files that I asked for. So a room lists me exactly when I list the room.
2. My read never waits for a writer, whether that writer is slow, stuck or dead.
3. If cleanup removes a version that my read needs, the read starts again. I never get part of an
   answer.
4. I never see a write that is later undone: a killed writer's transaction takes effect everywhere
   or nowhere.
5. Once my join or leave is done, only a later change to that same membership can take it away.
   Another writer, cleanup, a crash or a power cut can't.

## Other rules
- A name has 1 to 200 lower-case ASCII letters, digits, hyphens and underscores, since it becomes a
  file's name.
- Rooms and users needn't be created, and one that was never written reads as empty. Joining twice,
  or leaving a room that one isn't in, is an ordinary write.
- A transaction gets its number when it starts. Of two changes to one membership, the higher number
  wins, whichever commits first. Within a transaction, the last change wins.
- A writer visits files in the order that its changes name them, with each room before its user. A
  read's first round goes in the order requested.
- A repair is one record fetched in round 2. A read's summary counts the rounds and repairs of the
  attempt that answered. Restarts have no limit, and each means that a newer write has committed.
- A script is checked whole before any of it runs. When it ends, its unfinished reads are finished
  and its unfinished writers are killed.
- A writer that a script kills stays unsettled until a `settle` line, or the next run that changes
  the store.
- A run that fails or dies in the middle of a write may still have that write finished by settling.
- `settle` and `cleanup` search the whole store, and so does a run's first write unless
  settled_below spares it. A damaged file anywhere then stops the run.
- A script waits for other writing processes at its first write, `settle` or `cleanup`, and keeps
  them out until it ends. After 10 s of waiting it says so on standard error. Such a script creates
  the store if it's missing. Any other script never waits, and fails if there's no store.
- A run fails if it loads a file whose folder has gone.
- Cleanup keeps the newest version of each record for good, even a leave, and every version of a
  transaction that is unfinished in any file.
