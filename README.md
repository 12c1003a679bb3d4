# Both Sides of a Membership

A store that keeps each chat room's members and each user's rooms in separate files, and whose reads
always show the two in agreement, without taking locks. It follows the RAMP-Fast protocol.

- A **writer** places its versions in every affected file, each with a list of its sibling records,
  and then marks them committed, one file at a time.
- A **reader** collects the newest committed versions in round 1. If their lists show that part of a
  transaction is missing, it fetches exactly those versions in round 2. If cleanup has removed one,
  the read starts again.
- **Settling** finishes a killed writer's transaction if it was placed in every file, and otherwise
  undoes it.

## Running it

`stet build` writes the program to tmp/main. It takes the store's folder, and a script from a file,
from `-e` options or from standard input.

    $ tmp/main tmp/chat -e 'start w join ann general' -e 'step w 3' -e 'kill w'
    w: places t1 in room:general
    w: places t1 in user:ann
    w: commits t1 in room:general
    w: is killed
    $ tmp/main tmp/chat -e 'read room:general user:ann'
    read: round 1 reads room:general: ann@t1
    read: round 1 reads user:ann: nothing committed
    read: round 2 repairs user:ann: general@t1
    read: answers in 2 rounds with 1 repair
      room:general = [ann]
      user:ann = [general]
    $ tmp/main tmp/chat -e settle
    settle: finishes t1 in user:ann

`tmp/main tmp/other examples/restart.txt` shows a read that cleanup forces to restart.

| A line of a script | What it does |
|-|-|
| `join USER ROOM`, `leave USER ROOM` | Writes a transaction. Commas put several changes in one: `leave ann den, join ann hall` |
| `read FILE...` | Reads files such as `room:den` and `user:ann` together |
| `start NAME ...` | Names a join, a leave or a read, which then takes no step until it's told to |
| `step NAME [COUNT]` | Has it place, commit or read one file, or COUNT files |
| `finish NAME`, `kill NAME` | Runs it to its end, or drops it where it is |
| `settle` | Finishes or undoes the transactions of killed writers |
| `cleanup` | Removes superseded versions |
| `dump` | Prints every version and its siblings, file by file. `+` is a join and `-` a leave |

`#` begins a comment. The exit code is 2 for a bad script or command line, and 1 for a store that is
missing, damaged or can't be written.

Any number of processes can read a store at once. Those that change it take turns, and each first
settles what earlier ones left unfinished.

The store is rooms/NAME.json, users/NAME.json and counter.json. Each step rewrites and syncs a whole
file, so a join costs more in a larger room: 5,000 joins took 9 s over 97 rooms, and 21 s into one.
A transaction's sibling list goes in each of its files, so one of 1,000 joins takes about 30 MB.

## What's proved

These are about the steps in memory. Which file is loaded and saved around each step is only tested.

- If an answer has one of a transaction's writes, it has that version or a newer one of every
  requested sibling on the transaction's list. Where the lists name both sides of a membership, and
  both were requested, the two come from the same transaction.
- A read gives no answer while it has a step left, and a restart drops every version that it had.
- A transaction holds the same value for both sides of a membership, and its writer commits nothing
  until it has taken a placing step for every affected file.
- Cleanup removes a version only if a newer one is committed in the same file, and spares the
  transactions that were found to be unfinished. Finding them is only tested.
- Settling's verdict is to finish exactly when every file was found to have its versions, and is
  never to undo if one was found committed. Neither a writer's step nor a settling step changes
  another transaction's versions.

The compiler also checks that a read's step only reads files: it takes no lock and never sleeps.

## What's only tested

- The printed answers, rounds, repairs and restarts match a slow model's on random scripts.
- On a simulated machine, a kill, a power cut or a failing disk at any point of a write, of settling
  or of cleanup leaves a transaction everywhere or nowhere, and keeps one that was done or seen.
- Reads agree and don't wait while other processes write, hang or die, both simulated and real.
  Processes that write at once lose nothing.

At run time, a file that doesn't parse, or a needed version that is gone with no successor, is
reported as damage. There are no checksums, so a changed file that still parses can go unnoticed.
