#!/bin/sh
# Runs the built program, $PROGRAM, on real files. It starts in an empty folder.
set -eu

printf 'ann: add x 5\nann: commit\n' > script
"$PROGRAM" db script > out
grep -qxF 'ann <- committed #1' out
"$PROGRAM" db --logs 3 < script > out
grep -qxF 'ann <- committed #2' out
[ "$(echo dump | "$PROGRAM" db)" = 'durable: x = 10' ]
