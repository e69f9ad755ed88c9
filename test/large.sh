#!/bin/sh
# Runs scripts that would take minutes if any step's cost grew with the number of waiters or commits.
set -eu

# Runs the script that an awk program prints, and counts the output lines that match a pattern.
expect_lines() {
  rm -rf db
  awk "BEGIN { $3 }" > script
  timeout 50 "$PROGRAM" db script > out
  found=$(grep -c -- "$2" out)
  [ "$found" = "$1" ] || { echo "expected $1 lines with '$2', but got $found"; exit 1; }
}

# A million commits on one key, of which a kill cuts off the last 400,000.
expect_lines 1 '^durable: x = 600000$' '
  for (i = 0; i < 1000000; i++) print "s: add x 1\ns: commit " i % 2
  print "flush 1\nkill 0:300000+\ndump"'

# A chain of sessions that each wait for the one before.
expect_lines 100000 '<- committed' '
  for (i = 1; i <= 100000; i++) print "s" i ": put k" i " 1\ns" i ": put k" i - 1 " 1"
  for (i = 100000; i >= 1; i--) print "s" i ": commit"'

# A crowd of writers behind a crowd of readers.
expect_lines 200000 '<- aborted: rolled back' '
  for (i = 0; i < 100000; i++) print "r" i ": get x"
  for (i = 0; i < 100000; i++) print "w" i ": put x 1"'

# A cascade through a long lock queue.
expect_lines 100001 '<- aborted: #1 was lost' '
  print "a: put y 1\na: commit 0\nb: put x 1"
  for (i = 0; i < 100000; i++) print "s" i ": get y\ns" i ": put x 1"
  print "fail 0"'

# A long reader that has to wait for a short writer at every key.
expect_lines 200001 '<- committed' '
  for (i = 0; i < 200000; i++) print "w: put k" i " 1\nscan: get k" i "\nw: commit"
  print "scan: commit"'

# A crowd that reads a busy record and then writes it, so that all but one deadlock.
expect_lines 299999 '<- aborted: deadlock' '
  for (i = 0; i < 300000; i++) print "s" i ": get x"
  for (i = 0; i < 300000; i++) print "s" i ": put x 1\ns" i ": commit"'

# A chain that grows at its far end, by sessions that each hold up a reader.
expect_lines 100000 '<- committed' '
  for (i = 1; i <= 100000; i++) print "s" i ": put k" i " 1\nr" i ": get k" i
  for (i = 1; i <= 100000; i++) print "s" i ": put k" i - 1 " 1"
  for (i = 1; i <= 100000; i++) print "s" i ": commit"'

# A crowd that's interrupted by a kill, and sits through many more before it sends its commits.
expect_lines 500000 'skips a request' '
  for (i = 0; i < 500000; i++) print "s" i ": put k" i " 1"
  for (i = 0; i < 1000; i++) print "kill"
  for (i = 0; i < 500000; i++) print "s" i ": commit"'

# Scans of ten rows among 500,000, with new keys committed between them.
expect_lines 100000 'found 10$' '
  for (i = 0; i < 500000; i++) printf "z: put k%06d 1\n", i * 7919 % 500000
  print "z: commit\nflush"
  for (i = 0; i < 100000; i++) {
    printf "s: scan k%06d l 10\ns: commit\n", i * 4999 % 499000
    printf "w: put k%06d+ 1\nw: commit\n", i * 7919 % 500000
    if (i % 1000 == 0) print "flush"
  }'

# A queue that's emptied one job at a time. The flushes are few, since a real disk has to sync them.
expect_lines 200000 'found 1$' '
  for (i = 0; i < 200000; i++) printf "z: put job/%06d 1\n", i
  print "z: commit\nflush"
  for (i = 0; i < 200000; i++) {
    printf "s: scan job/ job0 1\ns: delete job/%06d\ns: commit 0\n", i
    if (i % 50 == 49) print "flush"
  }'

# A queue that's filled and emptied inside one transaction, by scans whose range keeps growing.
expect_lines 200000 'found 1$' '
  for (i = 0; i < 200000; i++) printf "s: put job/%06d 1\n", i
  for (i = 0; i < 200000; i++) printf "s: scan job/ job/%06d 1\ns: delete job/%06d\n", i + 1, i'

# A crowd that each hold a range, while another session writes between those.
expect_lines 100000 'w <- committed' '
  for (i = 0; i < 50000; i++) print "s" i ": scan k" i "/"
  for (i = 0; i < 100000; i++) print "w: put k" i " 1\nw: commit"'

# A crowd that holds one range and leaves one by one, with a crowd of writers waiting inside it.
expect_lines 50000 '<- committed #' '
  for (i = 0; i < 50000; i++) print "s" i ": scan k"
  for (i = 0; i < 50000; i++) print "w" i ": put k" i " 1\nw" i ": commit"
  for (i = 0; i < 50000; i++) print "s" i ": commit"'

# A crowd of scans behind a writer that keeps writing, while readers come and go.
expect_lines 50000 'found 1$' '
  print "w: put k 1"
  for (i = 0; i < 50000; i++) print "s" i ": scan k l 1\nw: put k" i " 1\nr: get kk\nr: commit"
  print "w: commit"'

# A crowd that scans a range and then adds to it, so that all but one deadlock.
expect_lines 99999 '<- aborted: deadlock' '
  for (i = 0; i < 100000; i++) print "s" i ": scan seat/"
  for (i = 0; i < 100000; i++) print "s" i ": put seat/" i " 1\ns" i ": commit"'

# Scans that wait for a crowd of writers, which leave in either order, with as many queued behind.
for leaver in 'i' '99999 - i'; do
  expect_lines 200000 '<- committed #' '
    for (i = 0; i < 100000; i++) printf "a%d: put k%06d 1\n", i, i
    print "s: scan k l 1\ns: commit\nt: scan k l 1\nt: commit"
    for (i = 0; i < 100000; i++) printf "b%d: put k%06d 2\nb%d: commit\n", i, i, i
    for (i = 0; i < 100000; i++) printf "a%d: commit\n", '"$leaver"
done

# Scans and writers of one key, which have queued up by turns.
expect_lines 100000 'found 1$' '
  print "w: put k 1"
  for (i = 0; i < 100000; i++) print "s" i ": scan k\ns" i ": commit\nw" i ": put k 1\nw" i ": commit"
  print "w: commit"'

# Transfers among 100 accounts, with one scan that waits behind all of them, or in their midst.
for scan_after in 39999 19999; do
  expect_lines 40001 '<- committed\|<- aborted: deadlock' '
    for (i = 0; i < 40000; i++) {
      print "s" i ": add a" i % 100 " -1"
      if (i == '"$scan_after"') print "q: scan a\nq: commit"
    }
    for (i = 0; i < 40000; i++) print "s" i ": add a" (i + 1 + int(i / 100) % 99) % 100 " 1\ns" i ": commit"'
done

# The same within pairs of 20,000 accounts, all of which the scan waits for.
expect_lines 80001 '<- committed\|<- aborted: deadlock' '
  for (i = 0; i < 80000; i++) {
    print "s" i ": add a" i % 20000 " -1"
    if (i == 39999) print "q: scan a\nq: commit"
  }
  for (i = 0; i < 80000; i++) print "s" i ": add a" (i + 10000) % 20000 " 1\ns" i ": commit"'

# A log that's repaired again and again, while a crowd of its lost replies waits behind another log.
# Each time 199 sums are withheld, as the first after the flush only reads what's durable.
expect_lines 99500 '<- x is withheld$' '
  print "s: put y 1\ns: commit 1"
  for (i = 0; i < 200000; i++) {
    print "s: add x 1\ns: commit 0"
    if (i % 400 == 199) print "flush 0"
    if (i % 400 == 399) print "fail 0\nrepair 0"
  }'
