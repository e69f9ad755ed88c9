// What `repair` does for a failed log, and what it leaves alone.
import server/scenarios
import ./helpers { expect_output, expect_run, on_new_machine }

test "the only log takes commits again once it's repaired" with scenarios {
  expect_output(
    """
      ann: put x 1
      ann: commit
      fail 0
      ann: put x 1
      ann: commit
      repair 0
      ann: put x 1
      ann: commit
      flush
      dump
      """,
    """
        ann queues #1 in log 0 and unlocks
        ann's outcome is held for #1
        log 0 fails, and loses #1
      ann <- aborted: #1 was lost with log 0
      ann <- aborted: every log has failed
        log 0 is repaired
        ann queues #2 in log 0 and unlocks
        ann's outcome is held for #2
        log 0 flushes #2
      ann <- committed #2
      durable: x = 1
      """,
    arguments: "db --logs 1",
  )
}

test "a working log needs no repair, and keeps its queue" with scenarios {
  expect_output(
    """
      ann: put x 1
      ann: commit 0
      repair 0
      fail 1
      repair 1
      repair 1
      flush 1
      dump
      flush 0
      dump
      """,
    """
        ann queues #1 in log 0 and unlocks
        ann's outcome is held for #1
        log 0 needs no repair
        log 1 fails, and loses nothing
        log 1 is repaired
        log 1 needs no repair
      durable: nothing
        log 0 flushes #1
      ann <- committed #1
      durable: x = 1
      """,
  )
}

test "a commit can name a repaired log, or get it by default" with scenarios {
  expect_output(
    """
      fail 0
      ann: put a 1
      ann: commit
      bob: put b 2
      bob: commit
      repair 0
      cat: put c 3
      cat: commit
      dan: put d 4
      dan: commit 0
      flush 0 1
      dump
      """,
    """
        log 0 fails, and loses nothing
        ann queues #1 in log 1 and unlocks
        ann's outcome is held for #1
        bob queues #2 in log 1 and unlocks
        bob's outcome is held for #2
        log 0 is repaired
        cat queues #3 in log 0 and unlocks
        cat's outcome is held for #3
        dan queues #4 in log 0 and unlocks
        dan's outcome is held for #4
        log 0 flushes #3
      cat <- committed #3
      durable: c = 3
        log 0 flushes #4
      dan <- committed #4
        log 1 flushes #1, #2
      ann <- committed #1
      bob <- committed #2
      """,
  )
}

test "a repair leaves locks, waits, held replies and skipping as they are" with scenarios {
  expect_output(
    """
      fail 0
      ann: put job/1 mail
      ann: commit 1
      bob: scan job/
      cat: put job/2 bill
      cat: commit 0
      dan: put n word
      dan: add n 1
      repair 0
      dan: put y 1
      dan: commit 0
      bob: delete job/1
      bob: commit 0
      flush 0
      flush 1
      dump
      """,
    """
        log 0 fails, and loses nothing
        ann queues #1 in log 1 and unlocks
        ann's outcome is held for #1
        bob reads job/1 from #1, which could still be lost
        bob's scan job/* is held for #1
        cat waits for the lock on job/2
      dan <- aborted: n isn't a 64-bit whole number
        log 0 is repaired
        dan skips a request of its aborted transaction
        dan skips a request of its aborted transaction
        bob overwrites job/1 from #1, which could still be lost
        bob queues #2 in log 0 and unlocks
        bob's outcome is held for #1, #2
        cat queues #3 in log 0 and unlocks
        cat's outcome is held for #3
        log 0 flushes #2, #3
      cat <- committed #3
        log 1 flushes #1
      ann <- committed #1
      bob <- scan job/* found 1
      bob <- job/1 = mail
      bob <- committed #2
      durable: job/2 = bill
      """,
  )
}

test "a repaired log is flushed, cut off and failed like any other" with scenarios {
  on_new_machine(() => {
    expect_run(
      """
        ann: put x 1
        ann: commit 0
        flush
        fail 0
        repair 0
        bob: add x 1
        bob: commit 0
        flush
        cat: add x 1
        cat: commit 0
        dan: add x 1
        dan: commit 0
        kill 0:1+
        repair 0
        dump
        """,
      """
          ann queues #1 in log 0 and unlocks
          ann's outcome is held for #1
          log 0 flushes #1
        ann <- committed #1
          log 0 fails, and loses nothing
          log 0 is repaired
        bob <- x = 2
          bob queues #2 in log 0 and unlocks
          bob's outcome is held for #2
          log 0 flushes #2
        bob <- committed #2
        cat <- x = 3
          cat queues #3 in log 0 and unlocks
          cat's outcome is held for #3
          dan overwrites x from #3, which could still be lost
          dan's value of x is held for #3
          dan queues #4 in log 0 and unlocks
          dan's outcome is held for #4
          log 0 is cut off, having written #3 and lost #4
          the engine is killed, with no answer for cat, dan
          recovery finds a torn record in log 0
          recovery keeps #1 (ann)
          recovery keeps #2 (bob)
          recovery keeps #3 (cat)
          log 0 needs no repair
        durable: x = 3
        """,
    )
    expect_run(
      """
        fail 1
        repair 1
        ann: add x 10
        ann: commit 1
        flush 1
        bob: add x 100
        bob: commit 1
        fail 1
        flush 1
        repair 1
        cat: get x
        cat: commit
        dump
        """,
      """
          log 1 fails, and loses nothing
          log 1 is repaired
        ann <- x = 13
          ann queues #5 in log 1 and unlocks
          ann's outcome is held for #5
          log 1 flushes #5
        ann <- committed #5
        bob <- x = 113
          bob queues #6 in log 1 and unlocks
          bob's outcome is held for #6
          log 1 fails, and loses #6
        bob <- aborted: #6 was lost with log 1
          log 1 has already failed
          log 1 is repaired
        cat <- x = 13
        cat <- committed, read-only
        durable: x = 13
        """,
    )
  })
}

test "recovery discards a commit whose source was lost, though that log has gone on"
    with scenarios {
  expect_output(
    """
      ann: put x 1
      ann: commit 0
      bob: put x 2
      bob: commit 1
      fail 0
      repair 0
      cat: put y 3
      cat: commit 0
      flush
      kill
      dump
      """,
    """
        ann queues #1 in log 0 and unlocks
        ann's outcome is held for #1
        bob overwrites x from #1, which could still be lost
        bob queues #2 in log 1 and unlocks
        bob's outcome is held for #1, #2
        log 0 fails, and loses #1
      ann <- aborted: #1 was lost with log 0
      bob <- aborted: #1 was lost with log 0
        log 0 is repaired
        cat queues #3 in log 0 and unlocks
        cat's outcome is held for #3
        log 0 flushes #3
      cat <- committed #3
        log 1 flushes #2
        the engine is killed
        recovery discards #2 (bob), which depended on the lost #1
        recovery keeps #3 (cat)
      durable: y = 3
      """,
  )
}

test "a lost reply that's held behind an earlier one stays lost after a repair" with scenarios {
  expect_output(
    """
      ann: put x 1
      ann: commit 0
      bob: put y 2
      bob: commit 1
      bob: add x 1
      bob: commit 1
      fail 0
      repair 0
      cat: put z 3
      cat: commit 0
      flush 0
      flush 1
      kill
      dump
      """,
    """
        ann queues #1 in log 0 and unlocks
        ann's outcome is held for #1
        bob queues #2 in log 1 and unlocks
        bob's outcome is held for #2
        bob overwrites x from #1, which could still be lost
        bob's value of x is held for #1
        bob queues #3 in log 1 and unlocks
        bob's outcome is held for #1, #3
        log 0 fails, and loses #1
      ann <- aborted: #1 was lost with log 0
        log 0 is repaired
        cat queues #4 in log 0 and unlocks
        cat's outcome is held for #4
        log 0 flushes #4
      cat <- committed #4
        log 1 flushes #2, #3
      bob <- committed #2
      bob <- x is withheld
      bob <- aborted: #1 was lost with log 0
        the engine is killed
        recovery keeps #2 (bob)
        recovery discards #3 (bob), which depended on the lost #1
        recovery keeps #4 (cat)
      durable: y = 2
      durable: z = 3
      """,
  )
}
