# Notes

## Open questions about the spec
None.

## Rules that must always hold
1. I'm never told a result, even if I only read, until everything that it depends on is durable.
2. Once I'm told that my commit happened, it survives every kill, power cut and failed log.
3. Recovery never keeps a commit that read or overwrote one that was lost, and it keeps every other
   commit that it finds whole in a log.
4. Once I'm told that my transaction aborted, none of it ever appears, even the part that I send after
   a kill.
5. I never wait for a lock because of the disk, and the transactions that are kept still act as if
   they had run one at a time.
6. A failed log aborts only the transactions that it held and those that depend on them.
7. All the requests that I send for one transaction take effect together or not at all, wherever a
   kill falls among them.
8. A scan never shows me a row, or leaves one out, because of work that could still vanish.
9. While my transaction is open, nobody else adds, changes or removes a key in a range that I've
   scanned.
10. A repair never aborts or interrupts anybody's transaction.
11. I can use a repaired log just as I would one that never failed.
12. In a log that this version wrote, recovery never keeps a commit that follows a missing record.
13. A script with a mistake does nothing, and a database that's refused is left as it was.

## Other rules
- The whole script is read first, and one with a mistake does nothing. A word can't hold a control
  character. CR LF, and a byte-order mark at the start of a line, make no difference.
- A read inside an open transaction is a result, so its reply is held too, and so is an abort that the
  data caused. A session needn't wait for a reply before its next request.
- Each `get`, `add` and `scan` that runs gets one reply, and each transaction one outcome, unless a kill
  comes first. One that depended on a lost commit is `KEY is withheld` or `scan RANGE is withheld`.
- A scan sees and depends on what a `get` of every key in its range would, including deleted keys and
  those that its own transaction has written. If it finds LIMIT rows, the keys after them don't count.
  In cascades, kills, skipping and recovery it's a read like any other.
- A session's requests run in order, and its replies come in order. So a durable commit's reply can
  wait behind an earlier one.
- A session's commit doesn't depend on its own earlier ones unless it reads or overwrites them.
- Overwriting what somebody only read makes no dependency. So `dump`, which shows what a kill would
  leave and takes no locks, may show a commit without an earlier one that read its key.
- A scan locks its whole range for reading, all at once, whatever its LIMIT and whichever keys exist.
- Two locks clash if they share a key and either is for writing. A request waits for other transactions'
  clashing locks and for clashing requests ahead of it, but passes a request that clashes with a lock of
  its own transaction.
- A reader that turns writer goes ahead of all waiters, whether it read the key or scanned a range that
  has it. The session whose request would close a cycle of waits is the one that's aborted.
- When a transaction ends, the waiters that it frees run in the order in which it took its keys and
  ranges, with any that it was waiting for last. Each goes by the first that shares a key with its
  request, even if they don't clash. Ties go to the longest waiter, even over a reader that turns writer.
- A cascade goes through the sessions in the order in which they first appeared since the last kill. A
  skipped request counts as an appearance.
- An `add` to a word, or one that overflows, aborts its transaction, and so does a commit to a failed
  log. After an abort that it didn't ask for, a session skips requests through its next `commit` or
  `abort`.
- A script goes on after `kill`, and the requests that were waiting are dropped. Whether a session is in
  mid-transaction goes by the last request that it sent, whether that ran, was waiting or was skipped.
  So one whose last was `commit` or `abort` starts afresh, even if that hadn't run or been answered.
- A skipped request gets no reply, takes no lock and uses no commit number. A kill doesn't name a
  session that has only skipped since the last one, and the end of the script prints nothing for it.
- The end of a script rolls back each unfinished transaction once its requests have run, in the order
  in which the sessions appeared. Only a request that's in the script is reported as skipped.
- A failed log ends at its last good flush. The engine records that, and only then reports the aborts.
  If it can't record that, it stops.
- A repaired log goes on from its last good flush, with an empty queue. A repair flushes nothing, sends
  no reply and changes no transaction, lock, wait, skipping or other queue. Commit numbers carry on.
- A repair brings nothing back. Whatever depended on a commit that the log lost stays lost, however far
  the log gets afterwards: its replies are withheld or aborted, even those still held behind an earlier
  one, and recovery discards its commits.
- A commit that a cascade aborted stays in its own log's queue, and counts toward a COUNT. A COUNT
  that's larger than the queue means all of it, however many digits it has.
- Recovery may keep a commit that was never acknowledged. Only a new process may reuse the number of a
  commit, and only of one that left no whole record before its log's seal or tear.
- A real disk error in a flush fails that log as `fail` does, and the script goes on, but exits with 1,
  even if the log is repaired. A disk error in a repair stops the script, which exits with 1.
- A commit needn't survive harm that's done to the files afterwards. A damaged checkpoint, seal or log,
  or a missing log, is refused and left as it is, apart from the cases under "Limits" in README.md. The
  disk is trusted not to spoil synced bytes while it appends to the same sector.
- A log from which a record has been cut, ahead of one that's left, is damaged, even within its last
  flush. A hole there that leaves the later records in their places is a tear, as a power cut can make one.
- One process has a database at a time, and a second is refused at once. `--logs` may differ between
  runs. Each log takes an open file, and two during a `kill`.
- A run stays with its folder if that's moved, and stops if it's removed. FOLDER may be a link, but the
  database's files may not.
- The rows and the script have to fit in memory. Each start, `kill` and normal end rewrites the
  checkpoint and empties the logs, and nothing else does.
