# Notes

## Open questions about the spec
None.

## Rules that must always hold
1. I'm never told a result, even if I only read, until everything that it depends on is durable. That
   goes for the rows that a scan leaves out, as well as for those that it shows.
2. Once I'm told that my commit happened, it survives every kill, power cut and failed log.
3. Recovery never keeps a commit that read or overwrote one that was lost. Nor does it keep one that
   follows a missing record, unless the log is in the older format that README.md describes. It keeps
   every other commit that it finds whole in a log.
4. The requests that I send for one transaction take effect together or not at all, wherever a kill
   falls among them. Once I'm told that it aborted, none of it ever appears.
5. I never wait for a lock because of the disk.
6. The transactions that are kept act as if they had run one at a time. While mine is open, nobody else
   adds, changes or removes a key in a range that I've scanned.
7. A failed log aborts only the transactions that it held and those that depend on them.
8. A repair disturbs nobody. It flushes nothing, sends no reply, and changes no transaction, lock, wait,
   skipping, queue or commit number.
9. I can use a repaired log just as I would one that never failed.
10. The whole script is read first, and one with a mistake does nothing. A database that's refused is
    left as it was.

## Other rules

### Scripts
- A word can't hold a control character. CR LF, and a byte-order mark at the start of a line, make no
  difference.
- A commit that a cascade aborted stays in its own log's queue, and counts toward a COUNT. A COUNT
  that's larger than the queue means all of it, however many digits it has.
- The end of a script rolls back each unfinished transaction once its requests have run, in the order
  in which the sessions appeared.

### Replies and dependencies
- A read inside an open transaction is a result, so its reply is held too, and so is an abort that the
  data caused.
- Each `get`, `add` and `scan` that runs gets one reply, and each transaction one outcome, unless a kill
  comes first. One that depended on a lost commit is `KEY is withheld` or `scan RANGE is withheld`.
- A session needn't wait for a reply before its next request. Its requests run in order, and its replies
  come in order, so a durable commit's reply can wait behind an earlier one.
- A session's commit doesn't depend on its own earlier ones unless it reads or overwrites them.
- Overwriting what somebody only read makes no dependency. So `dump`, which shows what a kill would
  leave and takes no locks, may show a commit without an earlier one that read its key.

### Locks
- Two locks clash if they share a key and either is for writing. A request waits for other transactions'
  clashing locks and for clashing requests ahead of it, but passes a request that clashes with a lock of
  its own transaction. A scan gets its whole range at once.
- A reader that turns writer goes ahead of all waiters, whether it read the key or scanned a range that
  has it. The session whose request would close a cycle of waits is the one that's aborted.
- When a transaction ends, the waiters that it frees run in the order in which it took its keys and
  ranges, with any that it was waiting for last. Each goes by the first that shares a key with its
  request, even if they don't clash. Ties go to the longest waiter, even over a reader that turns writer.

### Aborts and kills
- An `add` to a word, or one that overflows, aborts its transaction, and so does a commit to a failed
  log. After an abort that it didn't ask for, a session skips requests through its next `commit` or
  `abort`.
- A cascade goes through the sessions in the order in which they first appeared since the last kill. A
  skipped request counts as an appearance.
- A kill drops the requests that were waiting. Whether a session is in mid-transaction goes by the last
  request that it sent, whether that ran, was waiting or was skipped. So one whose last was `commit` or
  `abort` starts afresh, even if that hadn't run or been answered.
- A kill doesn't name a session that has only skipped since the last one, and the end of the script
  prints nothing for it.
- Recovery may keep a commit that was never acknowledged. Only a new process may reuse the number of a
  commit, and only of one that left no whole record before its log's seal or tear.

### Files
- A failed log's aborts are only reported once its seal is saved. If it can't be saved, the run stops.
- A commit needn't survive harm that's done to the files afterwards. The disk is trusted not to spoil
  synced bytes while it appends to the same sector.
- A damaged checkpoint, seal or log, or a missing log, is refused, apart from the cases under "Limits" in
  README.md. A log from which a record has been cut, ahead of one that's left, is damaged, even within
  its last flush. A hole there that leaves the later records in their places is a tear, as a power cut
  can make one.
- One process has a database at a time, and a second is refused at once. `--logs` may differ between
  runs. Each log takes an open file, and two during a `kill`.
- A run stays with its folder if that's moved, and stops if it's removed. FOLDER may be a link, but the
  database's files may not.
- The rows and the script have to fit in memory. Each start, `kill` and normal end rewrites the
  checkpoint and empties the logs, and nothing else does.
