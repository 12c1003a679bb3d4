# Both Sides of a Membership

This program stores who is in which chat room. Each room has a file of its users, and each user has
a file of their rooms, so every membership is written down twice. A read always shows the two sides
in agreement, and never waits, even while a write is half done or after its writer has died.

## A first join and read

`stet build` writes the program to tmp/main. Give it a folder for the store, and a line to run. The
first write creates the store.

    $ tmp/main tmp/chat -e 'join ann general'
    write: places t1 in room:general
    write: places t1 in user:ann
    write: commits t1 in room:general
    write: commits t1 in user:ann
    write: t1 is done
    $ tmp/main tmp/chat -e 'read room:general user:ann'
    read: round 1 reads room:general: ann@t1
    read: round 1 reads user:ann: general@t1
    read: answers in 1 round with 0 repairs
      room:general = [ann]
      user:ann = [general]

The last two lines are the answer: the room has Ann, and Ann has the room. The other lines show each
step that the program took, in words that the next section explains.

## How it works

**Writing.** A *record* is one side of one membership, such as what the file `room:general` says
about Ann. A *transaction* is a group of joins and leaves that take effect together. It gets a
number, such as t1, and adds a new *version* of each record that it changes, such as `ann@t1`. The
version with the higher number wins.

The transaction's *writer* first *places* its versions in every affected file, where reads pass over
them. It then *commits* them, one file at a time, which makes them visible. Each version carries a
*sibling list*, which names all the records that its transaction writes.

**Reading.** In *round 1*, a read collects the newest committed versions from each file. If their
sibling lists show that part of a transaction is missing, *round 2* fetches just those versions.
Each one is a *repair*. This is the protocol known as RAMP-Fast.

**Settling** deals with a writer that was killed. It finishes the transaction if that was placed in
every file, and otherwise undoes it. A run that changes the store does this first, without being
asked. Here a writer named w is killed after three of its four steps, and the read still sees both
sides:

    $ tmp/main tmp/chat -e 'start w join bob general' -e 'step w 3' -e 'kill w'
    w: places t2 in room:general
    w: places t2 in user:bob
    w: commits t2 in room:general
    w: is killed
    $ tmp/main tmp/chat -e 'read room:general user:bob'
    read: round 1 reads room:general: ann@t1 bob@t2
    read: round 1 reads user:bob: nothing committed
    read: round 2 repairs user:bob: general@t2
    read: answers in 2 rounds with 1 repair
      room:general = [ann, bob]
      user:bob = [general]
    $ tmp/main tmp/chat -e settle
    settle: finishes t2 in user:bob

**Cleanup** frees space, when you ask for it. It removes the versions that newer ones have replaced,
and drops the sibling lists of each transaction that is committed in all of its files. A read that
meets a version with no list *rechecks* the files that it took earlier, in case that transaction has
reached them since. If cleanup has removed a version that a read needs, the read *restarts* from
round 1. To see that happen, run `tmp/main tmp/other examples/restart.txt`.

**Closing.** A *close* is a transaction that shuts a room or a user. It sets the file's *mark*,
which is a record named `*`, and writes a leave for each of its memberships, even one that is still
under way. A *reopen* clears the mark. Joins are refused from the moment that a close starts until a
reopen is committed, or the close is undone.

## Scripts

Each run of the program carries out one script. The script comes from `-e` options, from a file that
you name after the store's folder, or else from standard input. A `#` at the start of a word begins
a comment.

| A line of a script | What it does |
|-|-|
| `join USER ROOM`, `leave USER ROOM` | Writes a transaction. Commas put several changes in one: `leave ann den, join ann hall` |
| `read FILE...` | Reads files such as `room:den` and `user:ann` together |
| `close FILE`, `reopen FILE` | Closes one room or user, or reopens it. A reopen brings no membership back |
| `cleanup` | Removes replaced versions, and drops the sibling lists of finished transactions |
| `settle` | Finishes or undoes the transactions of killed writers |
| `dump` | Prints every version, file by file, with its siblings unless they were dropped. `+` is a join and `-` a leave, `+*` a close and `-*` a reopen |
| `start NAME ...` | Names a write or a read, which then takes no step until it's told to |
| `step NAME [COUNT]` | Has it place, commit or read one file, or COUNT files |
| `finish NAME`, `kill NAME` | Runs it to its end, or stops it where it is |

A read shows a closed file as `room:den = [] (closed)`. A transaction that would join one prints
`write: is refused, since room:den is closed` and writes nothing, and the script goes on.

A read that restarts names the version that was cleaned out, if it knows of one. Otherwise it says
that a file is "out of date". Either cleanup might have removed a version that it needs from that
file, or round 2 would have left the file closed but with a membership.

| Exit code | What it means |
|-|-|
| 0 | The script ran to its end. |
| 1 | The store is missing, is damaged or can't be written. |
| 2 | The script or the command line is wrong, and nothing was run. |
| 3 | The script ran to its end, but a join was refused. |
| 101 | The output couldn't be written. The script's writes may still have been done. |

## Looking after a store

Any number of processes can read a store at once. Those that change it take turns, by a lock. **Stop
them all before you move or restore the store,** or a transaction's number can be used twice.

The store's folder holds rooms/NAME.json, users/NAME.json and two other files:

- counter.json has the next transaction's number. If writes are refused because it has gone back,
  set its `next_txn` above every number that `dump` shows.
- settled_below is left by a run that ends with nothing unfinished, and spares the next run from
  searching every file for killed writers. It's safe to delete, and it stops matching the counter
  once that is copied or restored.

Don't go back to an older release. One from before `close` reports a file that was ever closed or
reopened as damaged. One from before lists were dropped says that of a file from which this
release's cleanup has removed a version, and its reads aren't safe while this release cleans up.

### Restoring a backup

Restore every room and user from one backup, and **delete those that the backup doesn't have.**
Whatever settled_below says, a close or a cleanup then settles the backup's killed writers first. So
does any other write whose own files hold one of their uncommitted versions.

### Damage

A store is *damaged* if it holds something that no run could have left, as it may once a file is
edited, deleted or put back from an old copy. The program reports the damage that it meets, exits
with 1, and doesn't mend it.

- Any run reports a file that it loads and can't parse.
- A read reports a room and a user that disagree, a needed version that is gone with nothing newer
  in its place, and a closed file with a membership that nothing newer explains.
- A write, settling or cleanup reports a file with a number that the counter hasn't reached.
- Settling reports a transaction that is committed in one file and missing from another. It also
  reports a missing file that a killed writer must have visited, since a later file has its version.
  It names that file, and leaves the transaction alone. No write goes ahead until the file is back.
- Cleanup reports a sibling list that it would drop or remove, if that names a record whose file has
  committed neither that version nor a newer one. It names the record, and removes and drops
  nothing. It works again once the right file is back, or that record is written anew. It also
  reports a file that comes back while it runs, with a list that it hasn't checked.

**Some damage goes unnoticed,** since there are no checksums. A read of only one side takes its file
at its word, even if that was edited or is an old copy, and a deleted file reads as empty. Once
cleanup has dropped the lists, such a file can make a read of only rooms, or only users, show half
of a transaction.

**An old copy of a file can mislead settling or a close.** Settling can then undo a write that you
saw, and a close can miss a user whose own file still has the room. A file that was written anew
while it was away comes back as such a copy.

## Limits and costs

- A restore must delete the rooms and users that are newer than the backup. If a newer user's file
  stays, a close of the room misses that user. A `leave` mends it.
- Settling can undo a write that you saw, if a power cut takes back its first commit and the last
  file that it writes is then away.
- Steady writes and cleanups can keep a read of many files restarting.
- A run that is killed as it saves a file can leave a temporary file, which cleanup doesn't remove.
  It changes no answer.
- Closing a room of 10,000 takes 3.4 GB until cleanup.

Each step of a write saves and syncs a whole file, so a join costs more in a larger room: 5,000
joins took 9 s over 97 rooms, and 21 s into one. A transaction's sibling list goes in each of its
files, so one of 1,000 joins takes about 30 MB, and one of 3,000 about 300 MB.

A close costs what its leaves would in one transaction, which was about 2 s for a room of 2,000. A
run that closes also searches the whole store, once. With 2,000 joins and that close, a store takes
132 MB. After a cleanup, which took 2 s, it takes 0.2 MB, with names such as `u1234`.

Round 2 slows with the square of the files that it repairs: 10,000 took 0.2 s, and 40,000 took
2.5 s. Rechecks load a file at most once more in each attempt, so a read of 5,097 files took 42 ms
before a cleanup, and 66 ms after it.

## What is proved, and what is only tested

Each promise below is in up to three parts. What is *proved* is checked by `stet prove` for every
input. What is *supposed* is taken for granted by that proof. What is *only tested* is tried on
examples, random scripts and simulated failures by `stet test --thorough --scripts`.

Most of the proofs are about one step or one command, given the files that were loaded for it. So
every promise rests on four things that are only tested:

- A saved file loads again as it was.
- Each writer and each read is given just what its line of the script asks for.
- The lock keeps writing processes apart.
- Many steps add up as they should across kills, power cuts, failing disks and other processes.

The wording of the output is only tested too. A slow model, written apart from the program, checks
every line that random scripts print.

### A read never shows half of a transaction

- **Proved:** A read that shows one of a transaction's writes shows all the others in the files that
  you asked for, or newer versions of them. That holds whatever is written, settled or cleaned up
  between its steps. Every answer is also checked as the program runs, so even a damaged store never
  gets an answer in which a room and a user disagree.
- **Supposed:** No two transactions share a number, a load returns the file's last save, and only
  this program's saves made the store, fewer than 2^48 of them. That leaves out a restored or edited
  file, a save that a power cut takes back and an older release's cleanup. The proof also uses a
  copy, made by hand in src/timeline.stet, of the rules that src/main.stet proves of every save.
  Nothing checks that the two match.
- **Only tested:** Reads stay whole while real and simulated processes write, hang or die.

### A read gives its whole answer, or starts again

- **Proved:** Round 1 takes every file that you asked for, and misses nothing that is committed
  there. No answer is printed until the read is over, and it then has exactly the memberships that
  the read found, sorted and once each. A restart forgets every version that the read had. A read
  only restarts if a version that it may need is missing and a newer one is committed, or if it ends
  with a membership in a closed file that has since changed. A restart only names a version that was
  written.
- **Only tested:** A restart names the version whenever it knows of one. A list that was dropped
  long ago doesn't let other writes restart a read over and over.

### A read never waits for a writer

- **Proved:** A read never takes the lock, never sleeps and changes no file.
- **Only tested:** It answers however often a writer replaces its files, and wherever a writer is
  stuck.

### A write takes effect everywhere or nowhere

- **Proved:** A transaction writes its last change to each membership on both sides, the mark if it
  closes or reopens, and nothing else. It gets the counter's next number, once its files are checked
  against the counter and the raised counter is saved. It commits nothing until it's placed in every
  file, and then commits each of them.

  A run settles what earlier ones left before it writes or cleans up, unless settled_below says that
  there's nothing and the files that it will change bear that out. It only leaves settled_below if
  it knows of nothing unfinished. Settling finds every uncommitted version in the store's files, and
  passes over the live writers that the run remembers. When it succeeds, each transaction that it
  settled is committed in all of its files or in none.
- **Only tested:** The run remembers each writer until it ends. After a kill, a power cut or a
  failing disk at any point, the next write finds what was left unfinished. If the counter goes back
  past a number in the store between two runs, every write is refused.

### A write that is done, or that you saw, stays

- **Proved:** Each step is saved durably, to the right file, before it's printed. No command takes a
  committed version out of a file unless a newer one of that record is committed there. Settling
  only undoes a transaction if the first of its files is there, and none of them has committed it.
  It leaves one alone if a file is missing that comes before one with its versions.
- **Only tested:** Settling has the files in the writer's order, and so keeps a write that you saw,
  even if files are away for a while. Such a write also outlasts a kill, a power cut or a failing
  disk. Processes that write at once lose nothing.

### A close ends every membership, and keeps new ones out

- **Proved:** A close starts only after its run has searched and settled the store. It has a leave
  for each membership that its file has, for each that a slow or killed writer which the run
  remembers could still change, and for no others. A join is refused only if a file holds a close,
  or the run has noted one as started, with no later reopen committed. A refused join takes no
  number. A join goes ahead only if both of its files were found open, and a close that starts
  cancels that finding. Every answer is also checked as the program runs, so none shows a closed
  file with a membership.
- **Only tested:** The run remembers the right writers, and keeps a close noted until it's placed or
  killed. Once a close is done, and until a reopen, no later read shows one of its memberships, even
  after a crash or a restore. On an undamaged store, a read that a close overtakes restarts, and
  never reports damage.

### Cleanup frees space, and changes no answer

- **Proved:** Each file that cleanup saves has the same memberships as before, and is closed exactly
  if it was. A version only goes if a newer one is committed in the same file. An unfinished
  transaction keeps all of its versions and lists. Every other list is dropped, but none until all
  of them have been checked against the files that they name.
- **Only tested:** An undamaged store always passes that check. With files old or away, cleanup
  changes no read's answer or report of damage. A cleanup that is cut short changes no answer, and
  the next one finishes the job. After 2,000 joins, a close and a cleanup, the store takes less than
  1 MB.

## Finding your way in the code

SPEC.md is the brief. NOTES.md has the rules that must always hold, and the finer ones that this
page leaves out.

| For | See, in src/ |
|-|-|
| The command, its scripts and the words that it prints | main, script, session, report, damage |
| What is stored, and how it's loaded and saved | records, partition, store |
| Writing and closing | writer, closing, gate, marks |
| Reading | reader, view, rechecks |
| Settling | when_to_settle, settling |
| Cleanup | census, cleanup, tally |
| The terms and lemmas of the proofs | history, timeline, reader_proofs |
| Tests of the whole program, by subject | main.tests, scenes/ |
| The slow model and its scripts | model.tests, random_scripts.tests |

The scripts in test/ try the built program with real processes and large stores.
