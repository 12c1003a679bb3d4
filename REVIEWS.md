# Reviews

## 2027-01-08: dropping sibling lists (dda3649)

One bug, which needs a store with a file that is missing or restored. No wrong answer or lost data
was found on a sound store. "The old build" below is ae09f2b, from before lists were dropped.

### Bug: cleanup drops the lists of a transaction that isn't committed in all of its files

A read that reported the damage then shows half of the transaction, with no warning.

    tmp/main s -e 'join ann den'
    cp s/rooms/den.json den.old
    tmp/main s -e 'leave ann den, join ann hall'
    cp den.old s/rooms/den.json
    tmp/main s -e 'read room:den room:hall'   # exit 1: room:den/ann has lost its version t2
    tmp/main s -e cleanup
    tmp/main s -e 'read room:den room:hall'

- **Right answer:** t2 keeps its lists, or cleanup reports the damage, and the last read still exits
  with 1, as in the old build. t2's lists name room:den, which has neither t2 nor anything newer.
  The ticket and README.md only let cleanup drop the lists of a transaction "that's committed in all
  of its files", and SPEC.md rules out a partial answer.
- **What it did:** cleanup printed `drops the sibling lists of 2 transactions`, and exited with 0.
  The read printed `room:den = [ann]` and `room:hall = [ann]`, and exited with 0. Ann was never in
  both. README.md warns that a restored file can go unnoticed, but this one had been noticed.

It also happens if a file is only away during the cleanup, and comes back unchanged:

    tmp/main t -e 'start w join ann den, join bob den' -e 'step w 5'
    mv t/users/bob.json . ; tmp/main t -e cleanup ; mv bob.json t/users/
    tmp/main t -e 'read user:ann user:bob' -e dump

- **Right answer:** both users list den, as in the old build. t1 is unfinished in user:bob, so it
  "keeps its lists in all" of its files.
- **What it did:** it printed `user:ann = [den]` and `user:bob = []`, and exited with 0. The dump has
  t1 placed in user:bob, and with no list in the other two files. A `settle` mends this case.

### For the owner to decide

1. **May a read restart over a version that was never written?** This is NOTES.md's open question.
   The script `join bob hall`, `join ann den`, `leave ann den`, `start r read room:den room:hall`,
   `step r`, `join cy den`, `cleanup`, `finish r` prints
   `r: round 2 finds cy@t1 cleaned out of room:den, and restarts`. But t1 is Bob's join of hall, and
   no transaction wrote both rooms. The answer is right. In the random scripts below, which clean up
   often, 3,618 of 4,106 restarts named such a version.
2. **May unrelated writes hold a read off for as long as they go on?** With `join uN hall`,
   `join ann den` and `cleanup` after the first step of each attempt, a read of those two rooms
   restarted 50 times out of 50. The old build answers at the first attempt. It takes a cleanup
   during every attempt: with real processes, only 2 of 128,075 reads restarted at all.
3. **Is it all right that a cleaned store notices less damage?** Once the lists are gone, a read of
   only rooms, or only users, can't tell that one was deleted or restored. That stays so for damage
   done after a cleanup, even once the bug is fixed. A read of both sides still reports it.

### What was tried

- 11,298 random scripts with slow and killed writers, slow reads, closes, reopens, settling and
  cleanup, half of them on stores begun by the old build. A checker of my own found all 198,208
  reads whole. No answer changed across a `cleanup` line, unless the run settled a killed writer
  first, and said so. No list was left after a last cleanup.
- 1,878 random scripts without `cleanup` printed the same as the old build.
- For a minute, two processes moved a user and cleaned up, and were killed 2,813 times, while three
  read, two of them on a slowed disk. Every read was whole. Cleanups that were killed at a rename
  were finished by the next, and left no temporary files.
- 2,000 joins and a close by the old build, then a cleanup: 132 MB became 213,026 bytes, as README.md
  says. With every name 200 bytes long, 3.3 GB became 998,133 bytes, in 8 s.
- With 102,000 transactions in 3,001 files, cleanup took 1.2 s, and a read of all the files 0.25 s
  before and after. A slow read of 1,001 rooms added 2 s to a close of 2,000 and its cleanup.
- A file cut short, and one linked from outside the store, stop cleanup with exit code 1. A store
  reached through a link works, and so do names such as `siblings`, `removals` and `-`. A dump that's
  piped back in is refused.
