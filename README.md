# unlock

`unlock` is a key-value storage engine that keeps its data in files, with a command that drives it. It
shows how a busy record can be unlocked before its last writer's commit reaches the disk, without anybody
hearing of work that could still vanish.

The engine releases a transaction's locks as soon as its commit is queued in one of several logs. Whoever
then reads or overwrites that work depends on it, and hears nothing until it's durable. You write a script
of the sessions' requests, which also says when each log flushes, fails, is repaired or is cut off by a
kill. The output shows which replies are held, which transactions abort and which ones recovery keeps.

## Running it

Build it with `stet release -o out/unlock`, and run it as

    out/unlock FOLDER [SCRIPT] [--logs N]

It creates or recovers the database in FOLDER, and runs SCRIPT, or standard input, with N logs (2 by
default). Here Bob takes the lock on x before Ann's commit is on disk, and Cat reads Bob's work. Bob's
log is flushed, but Ann's never is:

```sh
out/unlock out/demo <<'END'
ann: put x 5
bob: add x 1
bob: commit 1
ann: commit 0
cat: get x
dan: put y 7
dan: commit 1
flush 1
kill
dump
END
```
```text
  bob waits for the lock on x
  ann queues #1 in log 0 and unlocks
  ann's outcome is held for #1
  bob overwrites x from #1, which could still be lost
  bob's value of x is held for #1
  bob queues #2 in log 1 and unlocks
  bob's outcome is held for #1, #2
  cat reads x from #2, which could still be lost
  cat's value of x is held for #1, #2
  dan queues #3 in log 1 and unlocks
  dan's outcome is held for #3
  log 1 flushes #2, #3
dan <- committed #3
  log 0 is cut off, having written nothing and lost #1
  the engine is killed, with no answer for ann, bob, cat
  recovery discards #2 (bob), which depended on the lost #1
  recovery keeps #3 (dan)
durable: y = 7
```

A line with `<-` is a reply to a session. Indented lines are commentary, which no session sees. Put
`flush 0` before the `kill` to see the held replies released, or `fail 0` to see the aborts cascade.

## Scripts

Each line is one step. Names, keys and values are single words, and a word that starts with `#` begins
a comment. Logs are numbered from 0.

| Step | What it does |
|-|-|
| `ann: get KEY` | Reads a key. A session's first request begins its transaction. |
| `ann: scan FROM TO [LIMIT]` | Reads the keys from FROM up to but not including TO, in the order of their UTF-8 bytes, and stops after LIMIT rows. FROM must come before TO, and LIMIT is from 1 to 9223372036854775807. |
| `ann: scan PREFIX` | Reads every key that begins with PREFIX. No character is a wildcard. |
| `ann: put KEY VALUE`, `ann: delete KEY` | Writes a key, with no reply. |
| `ann: add KEY NUMBER` | Adds to a 64-bit number, or to 0 if the key is missing, and replies with the sum. |
| `ann: commit [LOG]` | Queues the commit and unlocks. The default is the working log with the shortest queue. |
| `ann: abort` | Rolls back. |
| `flush [LOG [COUNT]]` | Writes and syncs every log, one log, or that log's oldest COUNT queued commits. |
| `fail LOG` | The log's queued commits reach its file, but the sync fails. They're lost, and so is the log until a `repair` or the next recovery. |
| `repair LOG` | Puts a failed log back in service, with an empty queue. |
| `kill [LOG:COUNT[+]]...` | Kills the engine, recovers the database and goes on with the script. |
| `dump` | Prints the durable rows. |

### Scans

A scan sees and depends on what a `get` of each key in its range would, up to the row that reaches its
LIMIT. Its reply is `scan FROM..TO found N` or `scan PREFIX* found N`, and then a line for each row. It's
released whole, once all that it depends on is durable, including deletions. It locks its whole range for
reading until its transaction ends, whatever its LIMIT, so nobody else can add a key there either.
NOTES.md says who waits for whom.

### Repairs

A repair prints `log N is repaired`. What the log lost stays lost, however far it gets afterwards, and so
does all that depended on it. On a working log, `repair` only prints `log N needs no repair`.

### Kills

A plain `kill` loses every commit that's still queued. Each log that it names first writes COUNT of its
queued commits, and with `+` half of the next. So `kill 0:2+` lets log 0 write two commits and tear a third.

A session that has sent a request since its last `commit` or `abort` is in mid-transaction. After a kill,
it skips its requests through its next `commit` or `abort`, however many more kills come first. So none of
that transaction takes effect. A new run starts with nobody skipping.

### Characters that can't be seen

A session's name can't hold Unicode white space, U+00AD, U+200B to U+200D, U+2060 or U+FEFF. Other names
that look alike are still different sessions, such as a Latin and a Cyrillic `a`, or `é` written as one
character and as two. Only a line feed ends a line, so it's a mistake for a comment to have anything but
white space after a carriage return, U+0085, U+2028 or U+2029.

### How a run ends

At the end of the script, open transactions are rolled back and the logs are flushed. The exit code is
1 if the database is busy or damaged or the disk failed, 2 for a mistake in the command or the script,
and 3 if output was lost. A real disk error in a flush fails that log as `fail` does. The script goes on,
and may repair it, but the run still exits with 1. If the disk fails during a repair, the script stops.

## The folder

The names `checkpoint`, `log-G-N` and `log-G-N.end` belong to the database, where G counts from 1, N from
0, and neither has a leading zero. **A file of yours with such a name, such as `log-2026-12`, may be
removed with no warning.** While G is beyond the checkpoint's generation and the file isn't empty, the run
is refused instead, and names the file. If it's yours, move it away, and don't delete `checkpoint`, which
holds the rows. Other files are left alone.

Each record in a log says where in the file it belongs, so that recovery can tell if one ahead of it is
missing. Builds of `unlock` from before commit 33b6e7f wrote logs in an *older format*, whose records only
say where their flush began. Such a log is still read, and the first run replaces it.

## Limits

**Some harm to the files goes unnoticed.** Most is refused, but in these cases the command goes on and
exits with 0:

- After a crash, damage to a log's last flush, or the loss of any amount of its end, looks like the
  crash itself, unless that log had failed and wasn't repaired. The commits from there on are dropped,
  even acknowledged ones, and so are those that depend on them. One may be kept if it only scanned past
  a deletion that was already durable.
- In a log in the older format, records that are cut out of the last flush don't show, and the commits
  after them are kept. A record that's missing before that flush does show.
- A failed log has a seal, `log-G-N.end`, which says where it ends. If that's deleted before the next
  repair or recovery, commits that were reported as aborted may come back.
- If `checkpoint` is deleted while the logs hold nothing, as after a normal end, every row is lost and
  the database starts out empty.
- Another database's log is accepted if it has the same name, and their rows are mixed.
- If a log is moved aside during a run and a copy put in its place, later commits are acknowledged, but
  a kill loses them.

**A session's commits can survive out of order.** Recovery may keep a session's later unacknowledged
commit and lose its earlier one, if they went to different logs. That can't happen if the later one
read or overwrote the earlier one's work, or once the earlier one has been acknowledged.

**The end of a script can abort a transaction that was sent whole.** Rolling one back lets waiters run,
and one of those can deadlock with another that's about to be rolled back.

**A database can't be read unless its checkpoint can be written again.** A kill while a file is being
saved can also leave a harmless `.*.saving~` file, which later runs may not remove.

**To keep the data private, protect the folder.** New logs don't take the mode of `checkpoint`.

**Memory grows with the rows times the logs.** A million rows committed to the last log take 0.6 GB with
2 logs, and 8.4 GB with 1,000.

### Slow scripts

A million commits, or a crowd of 100,000 sessions, usually take a few seconds. These cases take time that
grows with the square of the script's size, which can mean minutes.

- **A wait is slow if it has a crowd on both sides.** That's when the waiter has a crowd ahead of it, and
  also holds up a crowd or holds many keys. It then takes time in proportion to the waits on the smaller
  side. One waiting scan doesn't make a wait pay for the length of a key's queue, but it can still slow a
  crowd down. 40,000 transfers among 10,000 accounts, with one scan after the first 20,000 withdrawals,
  took 23 s, against 0.4 s without it.
- **A request may pay for all the locks and requests that it overlaps.** So thousands of scans are slow
  among crowds of writers. They may be queued by turns with the writers, wait for writers that commit in
  reverse order of their keys, deadlock with each other, or be mixed in at random. It takes about ten
  seconds to work through 10,000 scans that are queued in one range with 10,000 writers of different
  keys, and that grows with the product of the two.
- **One transaction's own scans can add up.** It's slow to read a large table in pages and then work
  through it by `scan FROM TO 1`, or to wait again and again to scan a growing range of one's own writes.
- **A scan looks at each deletion that isn't durable yet.** So it's slow to take thousands of jobs off a
  queue by `scan`, `delete` and `commit`, with no flush.
- **Each failure of a log looks at every row and session,** which takes about 20 ms with 500,000 rows. So
  tens of thousands of rounds of a new session's commit, `fail` and `repair` are slow, though the repair
  only pays for what its log lost.
- **A `dump` looks at deleted rows too.** So tens of thousands of rounds of adding a row, deleting it and
  `dump` are slow.

## How it works

Commits are numbered in one sequence, and a log can only lose its newest ones. So all that a value, a
reply or a commit depends on fits in one number for each log (src/durability.stet). That list goes into
each commit record, and recovery looks for those commits in their logs. src/engine.stet and its parts in
src/engine run the sessions in memory, and src/locks.stet decides who waits. src/storage.stet describes
the files, and src/database.stet joins those to the engine.

A repair cuts the log's file back to its last good flush, and removes its seal. The log then goes on past
the commits that it lost, so the engine remembers that gap for the replies that it's still holding.

A scan is a `get` of each key that an ordered index has in its range (src/scan_index.stet). A deleted key
leaves the index when a scan finds that it's durable. The index is built by the first scan since the
start or the last `kill`, so that one pays for every row, and a script with no scan pays nothing.

## What's proved

Each proof holds in any state, with any number of sessions and logs. They start at the requests, flushes
and repairs that the engine is given. They stop at the replies that it hands out, and at the calls that
write and read the files. So it's only tested that each step of a script reaches the engine, and does
nothing else besides. No proof rules out a panic, or says that a reply ever comes.

- **Nobody hears of work that could still vanish.** A value, a commit or the reason for an abort is only
  released once all that its transaction had read or overwritten by then is durable. A commit has to be
  durable itself too. An answer doesn't change while it's held, unless a failed log loses something that
  it waited for. Then the session only hears that it's withheld, or aborted because of that loss.
- **Nor does a scan list or leave out a row because of such work.** Its reply waits for the latest
  write or deletion of every key in its range, except those after the row that reached its LIMIT.
- **Dependencies are passed on.** A transaction that wrote anything is only answered "committed" if a
  record with all its writes and dependencies was queued. Its answer, and whoever reads or overwrites its
  work, wait for those dependencies too. A commit that's refused changes no queue and no row.
- **Durable means synced.** A commit only counts as durable once it has been given to its own log's file,
  and a sync has succeeded. A log only counts as failed once its seal has been saved. The rows that
  recovery finds are saved in a checkpoint before anybody can read them.
- **Recovery judges every commit that it reads.** It reads every log that the checkpoint names. It
  decides to keep a commit exactly when each log has the newest commit that this one needs from there.
  So it decides to keep what was acknowledged, and to discard what a failed log aborted, provided that
  flushed records are read back and lost ones aren't. Replaying a kept commit changes just the rows that
  it wrote, and a discarded one changes none. That the database ends up with the right rows after all of
  them is only tested.
- **Putting a log back in service disturbs nobody.** The engine changes no transaction, lock, wait, held
  reply, skipping, row, queue or commit number, and sends no reply. That the `repair` step does nothing
  more to them is only tested. The log then works, with an empty queue, but only once its file has been
  cut back and synced, and then its seal removed. An answer that was lost stays lost after the repair,
  and after later flushes.
- **Transactions don't overlap.** A transaction holds the lock on each key that it has used, and on the
  whole of each range that it has scanned, until it ends. So while it's open, no other open one has read
  or written a key that it has written, or written any key in a range that it has scanned.
- **After a kill, the rest of an interrupted transaction is skipped.** The sessions that skip are just
  those whose last request was a read or a write. No later kill, flush, failure or request ends that,
  until the session sends `commit` or `abort`, or the script ends. A request that's skipped changes no
  row, lock, queue or commit number, and gets no reply. That the closing `commit` or `abort` is itself
  skipped is only tested, and so is that only the script's own requests are reported as skipped.
- **It keeps to its folder, and removes only its own files.** A run opens its folder once, and reaches
  the database only through that, whatever is renamed meanwhile. It only removes files that have the
  exact name of an earlier log or seal, and the seal of a log that it's repairing. That it overwrites no
  other file in the folder isn't proved.

The proofs learn what a transaction has seen and scanned from notes that `Engine.use_key` and
`Engine.scan` make. The compiler checks that only the first of those looks up a key's latest
version.

## What's only tested

- **Random runs are compared with a model,** step by step (src/model.tests). The model keeps the whole
  graphs of dependencies and of waits. The runs have from 1 to 70 logs, and go on through disk errors,
  kills and power cuts, with a new number of logs for each process. They check these things:
  - Each reply has the right value, and comes as soon as it may.
  - A commit frees its locks at once, waiters get their turns, and deadlocks are found.
  - A failed log's writes are undone, and nothing is aborted needlessly.
  - Recovery and `dump` give the right rows.
  - A kill names the right sessions, and a new run starts with nobody skipping.
  - A scan lists the right rows in order, stops at its LIMIT and depends on no more than it should.
- **The locks are also compared with a model of their own,** with up to 12 sessions (src/locks.tests).
  That checks who waits for a range, who passes, who deadlocks and who runs first.
- **The files are tested on a simulated disk** (src/storage.tests). The tests check that the right bytes
  are synced, sealed, read back and checkpointed, and that damage is told from a tear. They also check
  that a log with a record missing is refused, that one in the older format opens, and that a refusal
  names the right file and changes none.
- **Sessions contend and deadlock under simulated kills, power cuts and disk errors,** and each
  transaction has to take effect whole or not at all (src/crashes.tests). test/run.sh sends a real
  SIGKILL, and cuts a record out of a real log.
- **A repaired log has to act like one that never failed,** and its file has to keep no lost record. The
  model and the crash tests repair logs too, and src/storage.tests stops a repair at each change to the
  disk.
- **The command's output is compared with examples** (src/end_to_end and src/main.tests). They check that
  replies are printed, in the right words and under the right name, even when the disk stops the script,
  and that the exit code is right wherever the disk fails.
- **Parsing and speed have tests of their own.** src/script.tests reads scripts, and src/key_range.tests
  checks that a PREFIX becomes the right range. test/large.sh and src/locks.tests try large crowds.

## What's checked as it runs

The program stops with a panic, and doesn't go on, if a log would be flushed while it's failed or repaired
while it's working, or if a session that's waiting would ask for another lock.
