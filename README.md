# Both Sides of a Membership

A store that keeps each chat room's members and each user's rooms in separate files, and whose reads
always show the two in agreement, without taking locks. It follows the RAMP-Fast protocol.

- A **writer** places its versions in every affected file, each with a list of its sibling records,
  and then marks them committed, one file at a time.
- A **reader** collects the newest committed versions in round 1. If their lists show that part of a
  transaction is missing, it fetches exactly those versions in round 2. If cleanup has removed one,
  the read starts again.
- **Settling** finishes a killed writer's transaction if it was placed in every file, and otherwise
  undoes it.
- **Cleanup** removes superseded versions, and drops the sibling lists of each transaction that's
  committed in all of its files. A read that meets a version with no list may have taken other files
  before that transaction reached them. So round 1 ends by **rechecking** those for its number.
- A **close** is a transaction that marks a room or a user as closed, and writes a leave for each of
  its memberships, even one that's still under way. Joins are refused from the moment that it starts
  until a reopen is committed, or the close is undone.

## Running it

`stet build` writes the program to tmp/main. It takes the store's folder, and a script from a file,
from `-e` options or from standard input.

    $ tmp/main tmp/chat -e 'start w join ann general' -e 'step w 3' -e 'kill w'
    w: places t1 in room:general
    w: places t1 in user:ann
    w: commits t1 in room:general
    w: is killed
    $ tmp/main tmp/chat -e 'read room:general user:ann'
    read: round 1 reads room:general: ann@t1
    read: round 1 reads user:ann: nothing committed
    read: round 2 repairs user:ann: general@t1
    read: answers in 2 rounds with 1 repair
      room:general = [ann]
      user:ann = [general]
    $ tmp/main tmp/chat -e settle
    settle: finishes t1 in user:ann

`tmp/main tmp/other examples/restart.txt` shows a read that cleanup forces to restart.

| A line of a script | What it does |
|-|-|
| `join USER ROOM`, `leave USER ROOM` | Writes a transaction. Commas put several changes in one: `leave ann den, join ann hall` |
| `close FILE`, `reopen FILE` | Writes a transaction that closes one room or user, or reopens it. A reopen brings no membership back |
| `read FILE...` | Reads files such as `room:den` and `user:ann` together |
| `start NAME ...` | Names a write or a read, which then takes no step until it's told to |
| `step NAME [COUNT]` | Has it place, commit or read one file, or COUNT files |
| `finish NAME`, `kill NAME` | Runs it to its end, or drops it where it is |
| `settle` | Finishes or undoes the transactions of killed writers |
| `cleanup` | Removes superseded versions, and drops the sibling lists of finished transactions |
| `dump` | Prints every version, file by file, with its siblings unless they were dropped. `+` is a join and `-` a leave, `+*` a close and `-*` a reopen |

A read shows a closed file as `room:den = [] (closed)`. If round 2 would leave one closed but still
listing someone, the read finds it out of date, and restarts. It says the same of a file that might
have lost a version that it needs, where it can't tell. A transaction that would join a closed file
prints `write: is refused, since room:den is closed`, and writes nothing. The script goes on.

A `#` at the start of a word begins a comment. The exit code is 2 for a bad script or command line,
and 1 for a store that is missing, damaged or can't be written. It's 101 if the output can't be
written, and the script's writes may still have been done. Otherwise it's 3 if a join was refused.

Any number of processes can read a store at once. Those that change it take turns, and each first
settles what earlier ones left unfinished. Stop them all before you move or restore the store.

The store is rooms/NAME.json, users/NAME.json, counter.json and settled_below. The last is left by a
run that ends with nothing unfinished, and spares the next from searching every file. It's safe to
delete, and stops matching the counter once that is copied or restored. If writes are refused
because counter.json has gone back, set its `next_txn` above every number that `dump` shows. A
release from before `close` reports a file that was ever closed or reopened as damaged. One from
before lists were dropped says that of a file from which this one's cleanup has removed a version,
and its reads aren't safe while this one cleans up.

### Restores and missing files

Restore every room and user from one backup, and delete those that the backup doesn't have. Whatever
settled_below says, a close or a cleanup then settles the backup's killed writers first. So does any
other write whose own files hold one of their uncommitted versions.

- **Cleanup** reports damage if a list that it would drop or remove names a record whose file has
  committed neither that version nor a newer one. It names the record, and removes and drops
  nothing. It works again once the right file is back, or that record is written anew.
- **Settling** reports damage if a killed writer has a version in one file, and a file that it
  visits earlier doesn't exist. It names that file, and leaves the transaction alone. No write goes
  ahead until the file is back, and then settling goes on as usual.
- **An old copy of a file can mislead settling or a close,** since it can't always be recognized.
  Settling can then undo a write that you saw, and a close can miss a member whose own file still
  lists the room. A file that was written anew while it was away comes back as such a copy.

### Costs and limits

Each step rewrites and syncs a whole file, so a join costs more in a larger room: 5,000 joins took
9 s over 97 rooms, and 21 s into one. A transaction's sibling list goes in each of its files, so
one of 1,000 joins takes about 30 MB, and one of 3,000 about 300 MB. Round 2 slows with the square of
the files that it repairs: 10,000 took 0.2 s, and 40,000 took 2.5 s.

A close costs what its leaves would in one transaction. For a room of 2,000 members, either took
about 2 s. With 2,000 joins and that close, a store takes 132 MB. **After a cleanup, which took 2 s,
it takes 0.2 MB** (213,026 bytes, with names such as `u1234`). Rechecks load a file at most once more
in each attempt: a read of 5,097 files took 42 ms before a cleanup, and 66 ms after it.

A run that closes may search the whole store, once. These limits remain:
- Steady writes and cleanups can keep a wide read restarting.
- A killed save can leave a temporary file, which cleanup doesn't remove. It changes no answer.
- Closing a room of 10,000 takes 3.4 GB until cleanup.
- A restore must delete the rooms and users that are newer than the backup. If a newer user's file
  stays, a close of the room misses that user. A `leave` mends it.
- Settling can undo a write that you saw, if a power cut takes back its first commit and the last
  file that it writes is then away.

## What's proved

Most proofs are about one step or command, given what was loaded for it. These are only tested: that
a saved file loads again as it was, that each writer and reader is given just what its line asks for,
that the lock keeps writing processes apart, and what many steps add up to across crashes and
processes, beyond what "Reading" says of a series of saves.

**Reading**
- If an answer has one of a transaction's writes, it has that version or a newer one of every
  requested sibling on the transaction's list. This says nothing once the list is dropped.
- Writing, settling and cleanup keep each file true to what its transactions wrote, and each list
  complete until it's dropped. A read of such files never shows half of a transaction, and its rooms
  and users agree. This supposes that no two transactions share a number.
- That holds where lists are dropped too, whatever is saved between a read's steps. Every save is
  proved to count the committed versions that it removes, and to drop only a list that cleanup has
  checked. Over any series of such saves, two things are proved to follow. A transaction with a
  dropped list has that version or a newer one committed in each of its files. And if the read needs
  one of those and it's removed meanwhile, the file's count of removals shows it.
- What's left is supposed: that the store got where it is by such saves alone, fewer than 2^48 of
  them, and that a load returns the file's last save. So a restored or edited file, a save that a
  power cut takes back and an older release's cleanup are outside the proof. The rules of a save are
  claimed in src/main.stet and restated by hand in src/timeline.stet, and nothing checks that the
  two match.
- Round 1 takes every requested file, and misses nothing that's committed there. A repaired value is
  the one that the file holds under the needed number. The answer is all that the rounds gathered.
- A read restarts only if a version that it asks for is missing and a newer one is committed, or if
  its rounds end with a closed file that lists someone and has committed something newer. It gives
  no answer while it has a step left, and a restart drops every version that it had.
- Where a list is dropped, a read only asks for a version that the file has, or that cleanup might
  have removed during the read. So it can restart over a version that was never written, but a
  restart only names one that was. That it names each one that it knows of is only tested.
- The lists are printed when the read is over, one for each requested file, with exactly the
  answer's members, sorted and once each. The wording of the lines is only tested.
- Starting, stepping or finishing a read never takes the lock. Its step only reads files, and never
  sleeps. That it answers however often a writer replaces them is only tested.

**Writing**
- A transaction writes the last change to each membership that it names, on both sides, and the mark
  of a close or a reopen, and nothing else. It commits nothing until it has taken a placing step for
  every affected file, and then commits each of them, with the values that are there.
- Each step's result is saved durably, to the file that it's meant for, before it's printed.
- No command saves a file without a version that was committed when it loaded that file, unless a
  newer one of that record is committed there. Neither a writer's step nor a settling step changes
  another transaction's versions.
- A writer gets the counter's next number, and only once the raised counter is saved durably.

**Closing**
- A close starts only after its run has searched the store and settled what it found of earlier
  runs, whatever settled_below says. It visits its own file first. It has a leave for each
  membership that the file lists, and for each that a slow or killed writer which the run remembers
  has yet to commit on both sides, and for no others. That the run remembers the right writers, and
  the order of the leaves, are only tested.
- A file is judged closed exactly if it holds a close, or the run has noted one as started, with no
  later reopen committed. A transaction is begun only if each file that it would join has been
  judged open, and a close that starts drops that judgment for its file. That a started close stays
  noted until it's placed or killed is only tested.
- A transaction is refused only for a file that it would join and that is judged closed, and then it
  takes no number.

**Settling and cleanup**
- The search loads every room's and user's file in the folder's listing, and finds each transaction
  that has an uncommitted version in one, with every file that its lists name.
- Settling passes over each writer that the script has started and that has steps left. Unless a
  `settle` line asked for it, it passes over the script's killed writers too. It settles all the
  others that were found. That a started writer is remembered until it ends is only tested.
- It finishes a transaction only if every file has its versions, and undoes it only if none has
  committed them. When it succeeds, the transaction is committed in all of its files or in none.
- It changes nothing of a transaction if a file is missing that comes before one with its versions,
  and only undoes one whose first file is there and hasn't committed it. That it has the files in
  the writer's order, so that no write that was seen is undone, is only tested.
- A run settles before it writes or cleans up, unless settled_below matches the counter. It writes
  settled_below only if it found that match or has settled, and each transaction that it began has
  had its last step saved, or was no longer running when it settled.
- Even with that match, a write is only begun or refused once the run has settled, or has found its
  files free of other runs' uncommitted versions. Cleanup saves nothing if its search finds one.
- Cleanup removes a version only if a newer one is committed in the same file.
- A transaction that the search found uncommitted somewhere keeps all of its versions and lists.
  Cleanup drops every other list, in every file.
- Committing and settling keep the list of each version that stays.
- Each file that cleanup saves lists the same names as before, and is closed exactly if it was.

## What's checked at run time

Each of these is reported as damage, with exit code 1.

- An answer in which a requested room and a requested user disagree. It's proved that every answer
  is checked, so none that disagrees is printed, whatever the files hold.
- An answer with a closed file that lists someone, where nothing newer explains it. It's proved that
  no list is printed for a closed file but an empty one, whatever the files hold. That a sound store
  leads to a restart, and never to this report, is only tested.
- A file with a number that the counter hasn't reached. It's proved that a transaction's files are
  checked before it gets its number. A search checks all the others too.
- A list that cleanup would drop or remove, and that names a version which its file hasn't reached.
  It's proved that every such list is checked before it goes, and all that the search found before
  anything does. That a sound store always passes is only tested.
- A missing file that a killed writer has visited, or a file that brings cleanup a list which wasn't
  there when it searched.
- A file that doesn't parse, a needed version that is gone with no successor, or a transaction that
  settling finds committed in one file and missing from another.

There are no checksums, so other changes that still parse can go unnoticed: a changed value in a
read of only one side, or a room's or a user's file that was deleted or put back from an old copy.
If that happens after a cleanup has dropped the lists, a read of only rooms or only users can show
half of a transaction.

## What's only tested

- Every line that random scripts print matches a slow model's. They run one after another on a
  store, inherit killed writers, write and clean up between two repairs, restart reads
  repeatedly, and close and reopen files. The model expects each repair that a dropped list would
  have led to, and checks cleanup's counts.
- They match it after every room and user is restored from a backup with killed writers, too.
- With files old or away, cleanup changes no read's answer or report of damage. With files away for
  a while, settling keeps each write that a read has shown.
- A cleanup that's cut short at any point changes no answer, and the next one finishes the job.
  After 2,000 joins, a close and a cleanup, the store takes less than 1 MB.
- A list that was dropped long ago doesn't let writers and cleanups restart a read over and over.
- Once a close is done, and until a reopen, no later read shows one of its memberships from either
  side. That's checked on every read of the random scripts, and after simulated crashes.
- Any contents read back from a file as they were saved.
- On a simulated machine, a kill, a power cut or a failing disk at any point of a write, of a close,
  of settling or of cleanup leaves a transaction everywhere or nowhere, and keeps one that was done
  or seen. The next write finds whatever was left unfinished.
- If counter.json goes back past a number in the store between two runs, every write is refused,
  even if settled_below goes back with it.
- Reads agree and don't wait while other processes write, hang or die, both simulated and real.
  Processes that write at once lose nothing.
