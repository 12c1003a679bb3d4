# Reviews

Both bugs below have since been mended. README.md and NOTES.md have what the owner decided.

## 2027-01-08: dropping sibling lists (dda3649)

One bug, which needs a store with a file that is missing or restored. No wrong answer or lost data
was found on a sound store. "The old build" below is ae09f2b, from before lists were dropped.

### Bug: cleanup drops the lists of a transaction that isn't committed in all of its files

A read that reported the damage then shows half of the transaction, with no warning.

    tmp/main s -e 'join ann den'
    cp s/rooms/den.json den.old
    tmp/main s -e 'leave ann den, join ann hall'
    cp den.old s/rooms/den.json
    tmp/main s -e 'read room:den room:hall'   # exit 1: room:den/ann has lost its version t2
    tmp/main s -e cleanup
    tmp/main s -e 'read room:den room:hall'

- **Right answer:** t2 keeps its lists, or cleanup reports the damage, and the last read still exits
  with 1, as in the old build. t2's lists name room:den, which has neither t2 nor anything newer.
  The ticket and README.md only let cleanup drop the lists of a transaction "that's committed in all
  of its files", and SPEC.md rules out a partial answer.
- **What it did:** cleanup printed `drops the sibling lists of 2 transactions`, and exited with 0.
  The read printed `room:den = [ann]` and `room:hall = [ann]`, and exited with 0. Ann was never in
  both. README.md warns that a restored file can go unnoticed, but this one had been noticed.

It also happens if a file is only away during the cleanup, and comes back unchanged:

    tmp/main t -e 'start w join ann den, join bob den' -e 'step w 5'
    mv t/users/bob.json . ; tmp/main t -e cleanup ; mv bob.json t/users/
    tmp/main t -e 'read user:ann user:bob' -e dump

- **Right answer:** both users list den, as in the old build. t1 is unfinished in user:bob, so it
  "keeps its lists in all" of its files.
- **What it did:** it printed `user:ann = [den]` and `user:bob = []`, and exited with 0. The dump has
  t1 placed in user:bob, and with no list in the other two files. A `settle` mends this case.

### For the owner to decide

1. **May a read restart over a version that was never written?** This is NOTES.md's open question.
   The script `join bob hall`, `join ann den`, `leave ann den`, `start r read room:den room:hall`,
   `step r`, `join cy den`, `cleanup`, `finish r` prints
   `r: round 2 finds cy@t1 cleaned out of room:den, and restarts`. But t1 is Bob's join of hall, and
   no transaction wrote both rooms. The answer is right. In the random scripts below, which clean up
   often, 3,618 of 4,106 restarts named such a version.
2. **May unrelated writes hold a read off for as long as they go on?** With `join uN hall`,
   `join ann den` and `cleanup` after the first step of each attempt, a read of those two rooms
   restarted 50 times out of 50. The old build answers at the first attempt. It takes a cleanup
   during every attempt: with real processes, only 2 of 128,075 reads restarted at all.
3. **Is it all right that a cleaned store notices less damage?** Once the lists are gone, a read of
   only rooms, or only users, can't tell that one was deleted or restored. That stays so for damage
   done after a cleanup, even once the bug is fixed. A read of both sides still reports it.

### What was tried

- 11,298 random scripts with slow and killed writers, slow reads, closes, reopens, settling and
  cleanup, half of them on stores begun by the old build. A checker of my own found all 198,208
  reads whole. No answer changed across a `cleanup` line, unless the run settled a killed writer
  first, and said so. No list was left after a last cleanup.
- 1,878 random scripts without `cleanup` printed the same as the old build.
- For a minute, two processes moved a user and cleaned up, and were killed 2,813 times, while three
  read, two of them on a slowed disk. Every read was whole. Cleanups that were killed at a rename
  were finished by the next, and left no temporary files.
- 2,000 joins and a close by the old build, then a cleanup: 132 MB became 213,026 bytes, as README.md
  says. With every name 200 bytes long, 3.3 GB became 998,133 bytes, in 8 s.
- With 102,000 transactions in 3,001 files, cleanup took 1.2 s, and a read of all the files 0.25 s
  before and after. A slow read of 1,001 rooms added 2 s to a close of 2,000 and its cleanup.
- A file cut short, and one linked from outside the store, stop cleanup with exit code 1. A store
  reached through a link works, and so do names such as `siblings`, `removals` and `-`. A dump that's
  piped back in is refused.

## 2027-01-08: closes, restores and failing disks (94a2adc)

One new bug, which needs a restore from a backup that holds a killed writer. No wrong answer or lost
data was found on a store that only the program had changed. The bug above is still open.

### Bug: after a restore, a close can leave a member in the closed room

Every room and user is put back from one backup, with nothing running. counter.json is the same in
both, so it's left alone, and `diff -r backup s` then finds only the extra settled_below.

    tmp/main s -e 'start w join ann den' -e 'step w 2'
    cp -a s backup
    tmp/main s -e settle
    cp -a backup/rooms backup/users s/
    tmp/main s -e 'close room:den'
    tmp/main s -e settle
    tmp/main s -e 'read user:ann'
    tmp/main s -e 'read room:den'

- **Right answer:** `user:ann = []` and `room:den = [] (closed)`, as it gives if settled_below is
  deleted before the close. README.md says that each writing process "first settles what earlier
  ones left unfinished". By rule 6 of NOTES.md, settling can't bring a membership back after a close.
- **What it did:** the close settled nothing, wrote only room:den, and printed `t2 is done`. The next
  `settle` finished t1. Then it printed `user:ann = [den]`, and exited with 0. The read of room:den
  exited with 1: `room:den is closed, but its list isn't empty`. A second close mends it.

Restoring the whole store by `git checkout .` does the same, since git skips the unchanged counter.
So does restoring the two folders after later writes, and keeping the newer counter. README.md warns
of one file that's put back, but here the files agree with each other, and the backup is sound.

Two other backups, restored in the same way:
- After `join ann den`, `start w leave ann den` and `step w 3`, a close of room:den is done, but
  `read user:ann` still prints `[den]`, even after a cleanup.
- After `join ann den`, `start c close room:den` and `step c`, a new run refuses `join bob den`. It
  should undo the killed close, and let Bob in.

### For the owner to decide

1. **May a write make a damaged store worse, without warning?** NOTES.md only says that reads take a
   file at its word. After `start w join ann den` and `step w 3`, a read shows the join on both
   sides. If rooms/den.json is away during an unrelated write, that run undoes t1 in user:ann. Once
   the file is back, a read of both exits with 1, and `settle` doesn't mend it. Likewise, a close of
   a room whose file alone is an old copy is "done", while a newer member's file still lists the room.
2. **Should cleanup remove what a killed save leaves?** `join cy attic`, killed at its second rename,
   left `rooms/.attic.json.be6e820958407f80.saving~`, with its sibling list, through two cleanups.
   It changes no answer, and stays until that room is saved again.
3. **Is a large room's close affordable?** With 10,000 members, a store of 1.2 MB grew to 3.4 GB. On
   a busy machine the close took 96 s and its cleanup 53 s, and other writers have to wait for both.

### What was tried

- 77,280 scripts: every order of the stages of a close, a slow read, and a join, a leave, a join and
  a reopen, or a close of the other side and a cleanup. The two sides always agreed, no closed file
  listed anyone, no damage was reported, and exactly the right joins were refused.
- 8,664 runs of the built program with a kill, EIO, EACCES or lasting ENOSPC at each file call of a
  move, two closes, a cleanup, a read and a dump, on a store with a killed writer. Each write took
  effect everywhere or nowhere, and none that was done or seen was lost. 18 runs panicked as the
  runtime started, on ENOSPC from `fcntl` of a standard stream, which no real system gives.
- Links inside the store, a copy made of hard links, stray files, odd store paths and a store in
  another's folder. A store made in another's rooms/ stops that one's writes, with exit code 1. A
  named pipe in place of settled_below hangs a writer.
- Scripts from pipes and links, CRLF, the largest step count, and closed or full output all behave.
  A script that begins with a byte-order mark is refused.
- 5,000 joins in one transaction took 12 s, settling 3,000 killed writers 9 s, and a read of 300,000
  unwritten files 3 s. 6,000 changes to one membership, with no cleanup, took 37 s.
