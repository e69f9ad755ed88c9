# Notes

## Open questions about the spec
- **Is a read inside an open transaction a "result"?** Taken as yes: its reply is held too, and so is
  an abort that the data caused. A session needn't wait for a reply before its next request.
- **Does a failed log keep what it was writing?** Nobody can know, so the engine records that the log
  ends at its last good flush, and only then reports the aborts. If it can't record that, it stops.
- **Does a kill end the command?** Taken as no: the engine loses its memory, recovers from its files,
  and the script goes on, so that one output shows both sides of the kill.

## Rules that must always hold
1. I'm never told a result, even if I only read, until everything that it depends on is durable.
2. Once I'm told that my commit happened, it survives every kill, power cut and failed log.
3. Recovery never keeps a commit that read or overwrote one that was lost, and it keeps every other
   commit that it finds whole in a log.
4. Once I'm told that my transaction aborted, none of it ever appears.
5. I never wait for a lock because of the disk, and the transactions that are kept still act as if
   they had run one at a time.
6. A failed log aborts only the transactions that it held and those that depend on them.
