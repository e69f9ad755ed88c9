# Reviews

## 2027-01-08, at 0e74c00

One bug, which is about speed. I saw no wrong reply, and no lost commit unless the files were harmed.

### What I tried

- 40,000 random runs with scans, deadlocks, failures, repairs and torn kills, against a model that I
  wrote from README.md and NOTES.md. The replies, waits, verdicts and rows all agreed.
- 1,180 runs of a script with `fail`, `repair` and `kill`, with a real SIGKILL, EIO or ENOSPC at each
  call to the files in turn. Every acknowledged commit survived, and no aborted one came back.
- A log that's cut short, removed or replaced during a run, a second process, a linked folder, one
  database inside another, stray files, lost output, and the program piped into itself.
- Odd text and numbers, 1,000 logs, a commit of 2.6 GB, and about 30 shapes of crowd.

### Bug: one waiting scan makes a crowd of transfers take minutes

N sessions each take 1 from one of 100 accounts. Somebody scans the accounts. Then each session adds 1
to another account, and commits.

```sh
awk -v N=40000 'BEGIN {
  for (i = 0; i < N; i++) print "s" i ": add a" i % 100 " -1"
  print "q: scan a\nq: commit"
  for (i = 0; i < N; i++) print "s" i ": add a" (i + 1 + int(i / 100) % 99) % 100 " 1\ns" i ": commit"
}' > script
tmp/main db script > out
```

**It should** take a few seconds. Without q's two lines, 100,000 sessions take 2.3 s, and the scan adds
next to nothing to the output. README.md says that crowds of 100,000 run in a few seconds. It does warn
of a waiter that has a crowd both ahead and behind, but these crowds are the same without the scan.

**It took** 12 s for 10,000 sessions, 41 s for 20,000 and 154 s for 40,000. With 100,000 I stopped it
after 9 minutes, when it had printed about an eighth of its output.

### For the owner to decide

README.md or NOTES.md allows each of these, but they could hurt. I saw each one, and all exit with 0.

1. **A log that loses its end loses acknowledged commits, with no warning.** After two acknowledged
   flushes and a SIGKILL, I emptied `log-1-0`, and the next run printed only `durable: nothing`. One
   changed byte in the last flush drops that commit as "a torn record". And if a log is moved aside
   during a run and a copy put in its place, later commits are acknowledged, but a `kill` loses them.
2. **Deleting a seal brings an aborted commit back.** After `aborted: #1 was lost with log 0` and a
   SIGKILL, I removed `log-1-0.end`. The next run printed `recovery keeps #1`.
3. **Deleting `checkpoint` after a normal end** gives an empty database, with no warning.
4. **A session's later commit can survive without its earlier one,** if neither was acknowledged. Commit
   x to log 0 and y to log 1, then `flush 1` and `kill`, and only y is left.
5. **A character that can't be seen can split a transaction.** In `a: put p 1`, `a: put q 1`, `a: commit`,
   begin the second line with a no-break space, a zero-width space, or spaces and then a byte-order mark.
   That names another session, which looks the same. So a hears `committed #1`, and only p is written.
6. **Other times grow with the square of the script:**
   - Scans of one range, queued by turns with writers in it: 10 s for 10,000 of each, and 43 s for 20,000.
   - A session that has written N keys, and then waits N times to scan a slightly longer range over them
     with LIMIT 1: 22 s for 10,000, and 101 s for 20,000. That's with only two sessions.
   - Taking 10,000 jobs off a queue by `scan`, `delete` and `commit`, with no flush: 21 s, and 50 million
     lines of commentary.
   - 40,000 rounds of a new session's commit, `flush`, `fail` and `repair`: 30 s, even on a RAM disk.
   - A `dump` after each of 40,000 rows is added and deleted: 12 s, though every dump is empty. README.md
     doesn't mention this one.

A kill while a seal is being saved can also leave a small `.log-G-N.end.*.saving~` file, which later runs
don't remove. It did no harm.
