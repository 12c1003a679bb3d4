#!/bin/sh
# Freezes and kills real writing processes while others read. Ann moves between two rooms, so every
# read has to find her in exactly one, on both sides.
set -eu

expect_agreement() {
  timeout 60 "$PROGRAM" chat -e 'read room:den user:ann room:hall' > out
  answer=$(grep '^  ' out | tr -d ' \n')
  case $answer in
    'room:den=[ann]user:ann=[den]room:hall=[]') ;;
    'room:den=[]user:ann=[hall]room:hall=[ann]') ;;
    *) echo "the sides disagree: $(cat out)"; exit 1 ;;
  esac
}

awk 'BEGIN {
  for (i = 0; i < 20000; i++) {
    print "leave ann den, join ann hall\ncleanup\nleave ann hall, join ann den\ncleanup"
  }
}' > moves

writer=
trap 'if [ -n "$writer" ]; then kill -KILL "$writer"; fi' EXIT

"$PROGRAM" chat -e 'join ann den' > /dev/null
for _round in $(seq 20); do
  "$PROGRAM" chat moves > /dev/null &
  writer=$!
  for _read in $(seq 40); do expect_agreement; done

  kill -STOP "$writer"
  expect_agreement

  kill -KILL "$writer"
  code=0
  wait "$writer" 2> /dev/null || code=$?
  writer=
  [ "$code" = 137 ] || { echo "the writer ended by itself, with $code"; exit 1; }
  expect_agreement
done

# What's left is one committed transaction in each of the three files.
"$PROGRAM" chat -e cleanup > /dev/null
expect_agreement
"$PROGRAM" chat -e dump > out
[ "$(grep -c committed out)" = 3 ] && [ "$(grep -c . out)" = 3 ] || { cat out; exit 1; }
