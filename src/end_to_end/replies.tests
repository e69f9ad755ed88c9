// When replies are held, released or withheld, up to the end of a script.
import server/scenarios
import ./helpers { expect_output, expect_run, on_new_machine }

test "replies are held until the log that they depend on is flushed" with scenarios {
  expect_output(
    """
      ann: put x 5
      bob: add x 1
      bob: commit 1
      ann: commit 0
      cat: get x
      cat: commit
      flush 1
      dump
      flush 0
      dump
      """,
    """
        bob waits for the lock on x
        ann queues #1 in log 0 and unlocks
        ann's outcome is held for #1
        bob overwrites x from #1, which could still be lost
        bob's value of x is held for #1
        bob queues #2 in log 1 and unlocks
        bob's outcome is held for #1, #2
        cat reads x from #2, which could still be lost
        cat's value of x is held for #1, #2
        cat's outcome is held for #1, #2
        log 1 flushes #2
      durable: nothing
        log 0 flushes #1
      ann <- committed #1
      bob <- x = 6
      bob <- committed #2
      cat <- x = 6
      cat <- committed, read-only
      durable: x = 6
      """,
  )
}

test "an abort that the data or a deadlock caused is held like any other result" with scenarios {
  expect_output(
    """
      ann: put x 9223372036854775807
      ann: put y word
      ann: commit 0
      bob: add x 1
      cat: add y 1
      dan: delete x
      eve: put z 1
      eve: put x 1
      dan: put z 2
      flush 0
      fail 0
      fail 1
      eve: commit
      """,
    """
        ann queues #1 in log 0 and unlocks
        ann's outcome is held for #1
        bob overwrites x from #1, which could still be lost
        bob's outcome is held for #1
        cat overwrites y from #1, which could still be lost
        cat's outcome is held for #1
        dan overwrites x from #1, which could still be lost
        eve waits for the lock on x
        dan's outcome is held for #1
        eve overwrites x from #1, which could still be lost
        log 0 flushes #1
      ann <- committed #1
      bob <- aborted: x would overflow
      cat <- aborted: y isn't a 64-bit whole number
      dan <- aborted: deadlock
        log 0 fails, and loses nothing
        log 1 fails, and loses nothing
      eve <- aborted: every log has failed
      """,
  )
}

test "an abort that the data caused only gives its reason if that data survives" with scenarios {
  expect_output(
    """
      ann: put x 9223372036854775807
      ann: commit 0
      bob: put y word
      bob: commit 1
      cat: add x 1
      dan: add y 1
      flush 0
      fail 1
      eve: put z 1
      eve: commit 1
      dump
      """,
    """
        ann queues #1 in log 0 and unlocks
        ann's outcome is held for #1
        bob queues #2 in log 1 and unlocks
        bob's outcome is held for #2
        cat overwrites x from #1, which could still be lost
        cat's outcome is held for #1
        dan overwrites y from #2, which could still be lost
        dan's outcome is held for #2
        log 0 flushes #1
      ann <- committed #1
      cat <- aborted: x would overflow
        log 1 fails, and loses #2
      bob <- aborted: #2 was lost with log 1
      dan <- aborted: #2 was lost with log 1
      eve <- aborted: log 1 has failed
      durable: x = 9223372036854775807
      """,
  )
}

test "a failed log cascades, and the end of a script settles what's left" with scenarios {
  on_new_machine(() => {
    expect_run(
      """
        ann: put x 5
        ann: commit 0
        bob: get x
        fail 0
        bob: commit
        flush 0
        cat: put y 1
        cat: commit
        cat: get z
        """,
      """
          ann queues #1 in log 0 and unlocks
          ann's outcome is held for #1
          bob reads x from #1, which could still be lost
          bob's value of x is held for #1
          log 0 fails, and loses #1
        ann <- aborted: #1 was lost with log 0
        bob <- x is withheld
        bob <- aborted: #1 was lost with log 0
          bob skips a request of its aborted transaction
          log 0 has already failed
          cat queues #2 in log 1 and unlocks
          cat's outcome is held for #2
          cat's value of z is held behind an earlier reply
          cat's outcome is held behind an earlier reply
          log 1 flushes #2
        cat <- committed #2
        cat <- z is missing
        cat <- aborted: rolled back
        """,
    )
    expect_run("dump", "durable: y = 1")
  })
}

test "the end of a script skips no request that nobody sent" with scenarios {
  expect_output(
    """
      z: put x word
      z: commit
      flush
      a: put x 1
      b: add x 1
      """,
    """
        z queues #1 in log 0 and unlocks
        z's outcome is held for #1
        log 0 flushes #1
      z <- committed #1
        b waits for the lock on x
      a <- aborted: rolled back
      b <- aborted: x isn't a 64-bit whole number
      """,
  )
}

test "a deadlock at the end of a script skips just the requests that were sent" with scenarios {
  expect_output(
    """
      b: get z
      a: put x 1
      b: put x 2
      b: put y 2
      b: get z
      c: put y 3
      c: put x 3
      """,
    """
      b <- z is missing
        b waits for the lock on x
        c waits for the lock on x
      a <- aborted: rolled back
      b <- aborted: deadlock
        b skips a request of its aborted transaction
      c <- aborted: rolled back
      """,
  )
}
