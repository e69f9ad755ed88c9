#!/bin/sh
# Runs the built program, $PROGRAM, on real files. It starts in an empty folder.
set -eu

printf 'ann: add x 5\nann: commit\n' > script
"$PROGRAM" db script > out
grep -qxF 'ann <- committed #1' out
"$PROGRAM" db --logs 3 < script > out
grep -qxF 'ann <- committed #2' out
[ "$(echo dump | "$PROGRAM" db)" = 'durable: x = 10' ]

# A real SIGKILL. The program is stalled part way through by an output pipe that's no longer read.
awk 'BEGIN { for (i = 0; i < 20000; i++) print "s: add y 1\ns: commit " i % 2 "\nflush " i % 3 % 2 }' > script
mkfifo pipe
"$PROGRAM" db script > pipe &
pid=$!
exec 3< pipe
head -n 2000 <&3 > out
kill -KILL "$pid"
wait "$pid" || true
exec 3<&-

acknowledged=$(grep -c '^s <- committed' out)
echo dump | "$PROGRAM" db > out
kept=$(grep -c '^  recovery keeps' out)
[ "$acknowledged" -gt 0 ]
[ "$acknowledged" -le "$kept" ]
[ "$kept" -lt 20000 ]
grep -qxF "durable: y = $kept" out

# A log that lacks a record is refused, and no file changes. The closed pipe stands in for a crash.
rm -r db
{ printf 't: put a 100\nt: commit 0\nflush\n'
  printf 't: add a -30\nt: add b 30\nt: commit 0\nflush\n'
  printf 't: add b -10\nt: add c 10\nt: commit 0\nflush\n'
  awk 'BEGIN { for (i = 0; i < 100000; i++) print "dump" }'
} > script
"$PROGRAM" db script 2> errors | grep -m 3 '<- committed' > out
set -- $(LC_ALL=C grep -abo UL1 db/log-1-0 | cut -d: -f1)
{ head -c $(($2 - 1)) db/log-1-0; tail -c +"$3" db/log-1-0; } > shortened
mv shortened db/log-1-0
files=$(cksum db/*)

code=0
echo dump | "$PROGRAM" db > out 2>&1 || code=$?
[ "$code" = 1 ] || { echo "a log with a record missing gave exit code $code"; exit 1; }
[ "$(cat out)" = "unlock: the database's file log-1-0 is damaged" ]
[ "$(cksum db/*)" = "$files" ]
