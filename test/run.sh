#!/bin/sh
# Runs the built program, $PROGRAM, on real files. It starts in an empty folder.
set -eu

printf 'ann: add x 5\nann: commit\n' > script
"$PROGRAM" db script > out
grep -qxF 'ann <- committed #1' out
"$PROGRAM" db --logs 3 < script > out
grep -qxF 'ann <- committed #2' out
[ "$(echo dump | "$PROGRAM" db)" = 'durable: x = 10' ]

# A real SIGKILL. The program is stalled part way through by an output pipe that's no longer read.
awk 'BEGIN { for (i = 0; i < 20000; i++) print "s: add y 1\ns: commit " i % 2 "\nflush " i % 3 % 2 }' > script
mkfifo pipe
"$PROGRAM" db script > pipe &
pid=$!
exec 3< pipe
head -n 2000 <&3 > out
kill -KILL "$pid"
wait "$pid" || true
exec 3<&-

acknowledged=$(grep -c '^s <- committed' out)
echo dump | "$PROGRAM" db > out
kept=$(grep -c '^  recovery keeps' out)
[ "$acknowledged" -gt 0 ]
[ "$acknowledged" -le "$kept" ]
[ "$kept" -lt 20000 ]
grep -qxF "durable: y = $kept" out
