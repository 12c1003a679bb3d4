# Notes

## Open questions
- **What is a record?** The spec speaks of files and of records. Here a record is one side of one
  membership, so a room's file has a record for each user. If it were a room's whole list, two users
  who joined at once would overwrite each other in the room, and the two sides would disagree.
- **What becomes of a writer that is killed with every version placed and none committed?** Its
  transaction is finished. It is undone only if some file never got its versions.
- **Must two separate reads agree?** The spec promises agreement within one read, and no more is
  given. While a transaction is half committed, a read of the room alone can show a join that a later
  read of the user alone doesn't show yet.

## Rules that must always hold
1. If my read shows one of a transaction's writes, it shows that version or a newer one of every
   sibling in the files that I asked for. So a room lists me exactly when I list the room.
2. My read never waits for a writer, whether that writer is slow, stuck or dead.
3. If cleanup removes a version that my read needs, the read starts again. I never get part of an
   answer.
4. I never see a write that is later undone: a killed writer's transaction takes effect everywhere
   or nowhere.
5. Once my join or leave is done, only a later change to that same membership can take it away.
   Another writer, cleanup, a crash or a power cut can't.
