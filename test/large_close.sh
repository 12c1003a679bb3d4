#!/bin/sh
# A close of a room of 2,000 dies after its first commit, and is read and then settled.
set -eu

# Small transactions keep the sibling lists of the joins small.
seq 2000 | sed 's/.*/join u& big/' | paste -d , - - - - - - - - - - | "$PROGRAM" chat > /dev/null
echo "read room:big $(seq 2000 | sed 's/^/user:u/' | paste -s -d ' ' -)" > read

expect_nobody() {
  "$PROGRAM" chat read > out
  grep -qx "read: answers in $1" out || { grep answers out; exit 1; }
  [ "$(grep -c '^  user:.* = \[\]$' out)" = 2000 ]
  grep -qxF '  room:big = [] (closed)' out
}

"$PROGRAM" chat -e 'start c close room:big' -e 'step c 2002' > /dev/null
expect_nobody '2 rounds with 2,000 repairs'

code=0
"$PROGRAM" chat -e 'join u1 big' > out || code=$?
[ "$code" = 3 ]
grep -qxF 'write: is refused, since room:big is closed' out
expect_nobody '1 round with 0 repairs'
