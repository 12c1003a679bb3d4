#!/bin/sh
# A read on a slow disk answers, although a busy writer replaces its files while it loads them.
set -eu

# Runs a command, with a delay after each of the system calls that are named first.
slowly() {
  calls=$1
  shift
  strace -o /dev/null -e "inject=$calls:delay_exit=100ms" "$@"
}

slowly read true || { echo "skipped: this needs strace, to slow the disk down"; exit 0; }

"$PROGRAM" chat -e 'join ann den' > /dev/null
seq 20000 | sed 's/.*/join ann den/' > joins
"$PROGRAM" chat joins > /dev/null &
writer=$!
trap 'kill -KILL "$writer"' EXIT

# A file is replaced while it's read, or as soon as it has been looked up or opened.
for delayed in read,pread64 %file; do
  slowly "$delayed" "$PROGRAM" chat -e 'read room:den user:ann' > out
  grep -qxF '  room:den = [ann]' out
  grep -qxF '  user:ann = [den]' out
done
