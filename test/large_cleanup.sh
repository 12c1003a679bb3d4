#!/bin/sh
# After 2,000 joins to one room, its close and a cleanup, the store takes less than 1 MB.
set -eu

seq 2000 | sed 's/.*/join u& big/' | "$PROGRAM" chat > /dev/null
"$PROGRAM" chat -e 'close room:big' > /dev/null
echo "read room:big $(seq 2000 | sed 's/^/user:u/' | paste -s -d ' ' -)" > read
"$PROGRAM" chat read > before

"$PROGRAM" chat -e cleanup > out
[ "$(tail -n 1 out)" = 'cleanup: drops the sibling lists of 1 transaction' ]
bytes=$(cat chat/counter.json chat/settled_below chat/rooms/* chat/users/* | wc -c)
[ "$bytes" -lt 1000000 ] || { echo "the store still takes $bytes bytes"; exit 1; }

"$PROGRAM" chat read > after
cmp before after
