# Reviews

## 2027-01-08, at 0e74c00

One bug, which is about speed. I saw no wrong reply, and no lost commit unless the files were harmed.

### What I tried

- 40,000 random runs with scans, deadlocks, failures, repairs and torn kills, against a model that I
  wrote from README.md and NOTES.md. The replies, waits, verdicts and rows all agreed.
- 1,180 runs of a script with `fail`, `repair` and `kill`, with a real SIGKILL, EIO or ENOSPC at each
  call to the files in turn. Every acknowledged commit survived, and no aborted one came back.
- A log that's cut short, removed or replaced during a run, a second process, a linked folder, one
  database inside another, stray files, lost output, and the program piped into itself.
- Odd text and numbers, 1,000 logs, a commit of 2.6 GB, and about 30 shapes of crowd.

### Bug: one waiting scan makes a crowd of transfers take minutes

N sessions each take 1 from one of 100 accounts. Somebody scans the accounts. Then each session adds 1
to another account, and commits.

```sh
awk -v N=40000 'BEGIN {
  for (i = 0; i < N; i++) print "s" i ": add a" i % 100 " -1"
  print "q: scan a\nq: commit"
  for (i = 0; i < N; i++) print "s" i ": add a" (i + 1 + int(i / 100) % 99) % 100 " 1\ns" i ": commit"
}' > script
tmp/main db script > out
```

**It should** take a few seconds. Without q's two lines, 100,000 sessions take 2.3 s, and the scan adds
next to nothing to the output. README.md says that crowds of 100,000 run in a few seconds. It does warn
of a waiter that has a crowd both ahead and behind, but these crowds are the same without the scan.

**It took** 12 s for 10,000 sessions, 41 s for 20,000 and 154 s for 40,000. With 100,000 I stopped it
after 9 minutes, when it had printed about an eighth of its output.

### For the owner to decide

README.md or NOTES.md allows each of these, but they could hurt. I saw each one, and all exit with 0.

1. **A log that loses its end loses acknowledged commits, with no warning.** After two acknowledged
   flushes and a SIGKILL, I emptied `log-1-0`, and the next run printed only `durable: nothing`. One
   changed byte in the last flush drops that commit as "a torn record". And if a log is moved aside
   during a run and a copy put in its place, later commits are acknowledged, but a `kill` loses them.
2. **Deleting a seal brings an aborted commit back.** After `aborted: #1 was lost with log 0` and a
   SIGKILL, I removed `log-1-0.end`. The next run printed `recovery keeps #1`.
3. **Deleting `checkpoint` after a normal end** gives an empty database, with no warning.
4. **A session's later commit can survive without its earlier one,** if neither was acknowledged. Commit
   x to log 0 and y to log 1, then `flush 1` and `kill`, and only y is left.
5. **A character that can't be seen can split a transaction.** In `a: put p 1`, `a: put q 1`, `a: commit`,
   begin the second line with a no-break space, a zero-width space, or spaces and then a byte-order mark.
   That names another session, which looks the same. So a hears `committed #1`, and only p is written.
6. **Other times grow with the square of the script:**
   - Scans of one range, queued by turns with writers in it: 10 s for 10,000 of each, and 43 s for 20,000.
   - A session that has written N keys, and then waits N times to scan a slightly longer range over them
     with LIMIT 1: 22 s for 10,000, and 101 s for 20,000. That's with only two sessions.
   - Taking 10,000 jobs off a queue by `scan`, `delete` and `commit`, with no flush: 21 s, and 50 million
     lines of commentary.
   - 40,000 rounds of a new session's commit, `flush`, `fail` and `repair`: 30 s, even on a RAM disk.
   - A `dump` after each of 40,000 rows is added and deleted: 12 s, though every dump is empty. README.md
     doesn't mention this one.

A kill while a seal is being saved can also leave a small `.log-G-N.end.*.saving~` file, which later runs
don't remove. It did no harm.

## 2027-01-08, a second review, at d48e95a

Three new bugs. One needs a harmed log, one is about speed, and one is a wrong line of commentary. I saw
no wrong reply, and no lost commit unless the files were harmed. The code hasn't changed since the review
above, so its bug is still open.

### What I tried

- 2,000 random scripts with no `repair`, against the program from before the ticket (332f908). They
  printed the same, and the databases that it left still opened, including 200 left by a SIGKILL.
- 1,500 random runs with 20 to 400 sessions, scans and non-ASCII keys. Every transaction got one outcome.
  Running the numbered commits one at a time gave the same replies and rows.
- 1,500 databases, each taken through three runs with repeated disk errors of several kinds, EINTR and
  SIGKILL, mixed in one run. Every acknowledged commit survived, no aborted one came back, and the sums
  were right.
- 4,000 runs racing for one folder, eight at a time. 714 got in, and the counter ended at 714.
- The folder removed, emptied, or moved to another disk during a run. SIGINT, SIGTERM and SIGHUP, closed
  standard streams, odd arguments, and limits on open files and on file size.
- A change and a cut at each byte of a checkpoint, a seal, a sealed log and a repaired log. Records and
  blocks that are dropped or repeated. A checkpoint of 4.4 GB, and 30 shapes of script for speed.

### Bug 1: a log that lacks a record in its middle is accepted, and the money doesn't add up

Put 100 in a, move 30 from a to b, and move 10 from b to c. All three commits are acknowledged, in
separate flushes. After a crash, cut the second record out of the log.

```sh
{ printf 't: put a 100\nt: commit 0\nflush\n'
  printf 't: add a -30\nt: add b 30\nt: commit 0\nflush\n'
  printf 't: add b -10\nt: add c 10\nt: commit 0\nflush\n'
  yes dump | head -n 100000
} | tmp/main db | grep -m 3 '<- committed'   # The closed pipe stands in for a crash.
set -- $(LC_ALL=C grep -abo UL1 db/log-1-0 | cut -d: -f1)
{ head -c $(($2 - 1)) db/log-1-0; tail -c +$3 db/log-1-0; } > cut && mv cut db/log-1-0
echo dump | tmp/main db
```

**It should** refuse the log and exit with 1. NOTES.md says that a damaged log is refused, apart from the
cases under "Limits" in README.md, and those only cover a log's last flush and its end. At the least it
should discard #3, which read b from #2 (rule 3, and SPEC.md).

**It printed** `recovery keeps #1` and `recovery keeps #3`, then a = 100, b = 20 and c = 10, and exited
with 0. That's 130 where there was 100, with no warning. A log that lacks its first records is accepted
too.

The cut has to fall exactly between records, as when somebody takes a bad one out to get a refused
database to open. Each log from which I dropped a block of 4 KB instead was refused.

### Bug 2: a session that has read a table in pages takes minutes to work through it

One session lists a queue in pages of 100 rows. In the same transaction, it then takes the jobs off one
at a time. Nobody waits for a lock.

```sh
awk -v N=400000 'BEGIN {
  for (i = 0; i < N; i++) printf "z: put job/%06d 1\n", i
  print "z: commit\nflush"
  for (i = 0; i < N; i += 100) printf "s: scan job/%06d job/%06d\n", i, i + 100
  for (i = 0; i < N; i++) printf "s: scan job/000000 job/%06d 1\ns: delete job/%06d\n", N, i
  print "s: commit"
}' > script
tmp/main db script > out
```

**It should** take a few seconds. With one scan of the same rows in place of the pages, it takes 2.8 s.
README.md does say that a request may pay for the locks that it overlaps. But these are the session's
own, and it holds the very same keys either way.

**It took** 20 s for 100,000 rows, 68 s for 200,000 and 412 s for 400,000.

### Bug 3: the end of a script reports a skipped request that nobody sent

```text
z: put x word
z: commit
flush
a: put x 1
b: add x 1
```

**It should** end with `b <- aborted: x isn't a 64-bit whole number`, since b's only request has run.

**It printed** that, and then `b skips a request of its aborted transaction`. The same line follows a
deadlock at the end of a script. The replies and rows are right.

### For the owner to decide

I saw each of these, and none is in the list above.

1. **A user's file with a name such as `log-2026-12` is taken for a log.** In a young database, the run is
   refused with "the database's file checkpoint is damaged", which names a sound file. Whoever then
   deletes `checkpoint` loses every row. After 2,030 kills, the user's file was deleted with no warning
   instead. Only NOTES.md says that such names are taken.
2. **The end of a script can abort a transaction that was sent whole.** Send `a: put x 1`, `b: put x 2`,
   `b: put y 2`, `b: commit`, `c: put y 3` and `c: put x 3`. Only b asked to commit, but it's aborted for a
   deadlock with c, which is rolled back straight afterwards.
3. **Another database's log is accepted** if it has the same name. I copied `log-1-1` from one crashed
   database over another's, and recovery mixed their rows and exited with 0.
4. **A lone carriage return doesn't end a comment.** A script with CR line endings that begins with a
   comment does nothing, and exits with 0. One such CR after a comment in a transaction hides the next
   request, and the rest commits.
5. **Memory grows with the rows times the logs.** A million rows, 10 MB on disk, committed to the last log
   take 0.6 GB with 2 logs, 1.1 GB with 64 and 8.4 GB with 1,000.
6. **A database can't even be read unless its checkpoint can be written again.** Under a limit on file
   size, a script of one `get` exited with 1.
7. **Making `checkpoint` private doesn't make the logs private.** It kept its mode of 600, but the next
   run wrote its commits to logs of mode 644. It's the folder that has to be protected.
8. **More crowds with scans are slow,** as README.md's warnings allow. Whoever mends the first review's
   bug may want to try these too:
   - 40,000 sessions each put a key of their own, and then each scans them all with LIMIT 1, so that all
     but one deadlock: 206 s.
   - 160,000 random requests by 13,000 sessions on 10,000 keys, four to a transaction, of which 1 in 20
     scans ten keys: 122 s, and 7 s without the scans.
   - 10,000 sessions each put a key, 10,000 scans wait for them, and the writers commit in reverse order
     of their keys: 14 s, and 0.1 s in forward order.
