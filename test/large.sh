#!/bin/sh
# A transaction over 1,001 files dies after its first commit, and is read and then settled.
set -eu

{
  echo "start w $(seq 1000 | sed 's/.*/join u& big/' | paste -s -d , -)"
  echo 'step w 1002'
} > write
echo "read room:big $(seq 1000 | sed 's/^/user:u/' | paste -s -d ' ' -)" > read

expect_everyone() {
  "$PROGRAM" chat read > out
  grep -qx "read: answers in $1" out || { grep answers out; exit 1; }
  [ "$(grep -c '= \[big\]$' out)" = 1000 ]
  [ "$(grep 'room:big = ' out | tr , '\n' | grep -c .)" = 1000 ]
}

"$PROGRAM" chat write > /dev/null
expect_everyone '2 rounds with 1,000 repairs'
"$PROGRAM" chat -e settle > /dev/null
expect_everyone '1 round with 0 repairs'
