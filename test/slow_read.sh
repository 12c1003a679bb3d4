#!/bin/sh
# A read on a slow disk answers, although a busy writer replaces its files while it loads them.
set -eu

slowly() { strace -o /dev/null -e inject=%file,%desc:delay_exit=30ms "$@"; }
slowly true || { echo "skipped: this needs strace, to slow the disk down"; exit 0; }

"$PROGRAM" chat -e 'join ann den' > /dev/null
seq 20000 | sed 's/.*/join ann den/' > joins
"$PROGRAM" chat joins > /dev/null &
writer=$!
trap 'kill -KILL "$writer"' EXIT

slowly "$PROGRAM" chat -e 'read room:den user:ann' > out
grep -qxF '  room:den = [ann]' out
grep -qxF '  user:ann = [den]' out
