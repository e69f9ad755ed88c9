// Which rows a scan lists, and what its reply waits for.
import server/scenarios
import ./helpers { expect_output }

test "a scan lists rows in byte order, with its own writes and deletions" with scenarios {
  expect_output(
    """
      z: put job/2 b
      z: put job/10 a
      z: put job/3 c
      z: put job0 d
      z: put Job/1 e
      z: commit
      flush
      kill
      ann: scan job/
      ann: scan job/2 job/3
      ann: delete job/10
      ann: put job/25 f
      ann: scan job/ job0 2
      ann: scan x
      ann: abort
      """,
    """
        z queues #1 in log 0 and unlocks
        z's outcome is held for #1
        log 0 flushes #1
      z <- committed #1
        the engine is killed
        recovery keeps #1 (z)
      ann <- scan job/* found 3
      ann <- job/10 = a
      ann <- job/2 = b
      ann <- job/3 = c
      ann <- scan job/2..job/3 found 1
      ann <- job/2 = b
      ann <- scan job/..job0 found 2
      ann <- job/2 = b
      ann <- job/25 = f
      ann <- scan x* found 0
      ann <- aborted: rolled back
      """,
  )
}

test "a first scan sees its transaction's earlier writes, and an abort takes them back"
    with scenarios {
  expect_output(
    """
      z: put b 1
      z: commit
      flush
      ann: put c 2
      ann: delete b
      ann: scan a m
      ann: abort
      bob: scan a m
      bob: commit
      """,
    """
        z queues #1 in log 0 and unlocks
        z's outcome is held for #1
        log 0 flushes #1
      z <- committed #1
      ann <- scan a..m found 1
      ann <- c = 2
      ann <- aborted: rolled back
      bob <- scan a..m found 1
      bob <- b = 1
      bob <- committed, read-only
      """,
  )
}

test "a scan is held for a deletion in its range, and withheld if that's lost" with scenarios {
  expect_output(
    """
      z: put b 1
      z: put c 2
      z: commit 0
      flush
      ann: delete b
      ann: commit 0
      bob: put d 3
      bob: commit 1
      cat: scan a m
      cat: commit
      cat: scan x
      cat: commit
      dan: scan c m
      dan: commit
      flush 1
      fail 0
      cat: scan a m
      cat: commit
      """,
    """
        z queues #1 in log 0 and unlocks
        z's outcome is held for #1
        log 0 flushes #1
      z <- committed #1
        ann queues #2 in log 0 and unlocks
        ann's outcome is held for #2
        bob queues #3 in log 1 and unlocks
        bob's outcome is held for #3
        cat reads b from #2, which could still be lost
        cat reads d from #3, which could still be lost
        cat's scan a..m is held for #2, #3
        cat's outcome is held for #2, #3
        cat's scan x* is held behind an earlier reply
        cat's outcome is held behind an earlier reply
        dan reads d from #3, which could still be lost
        dan's scan c..m is held for #3
        dan's outcome is held for #3
        log 1 flushes #3
      bob <- committed #3
      dan <- scan c..m found 2
      dan <- c = 2
      dan <- d = 3
      dan <- committed, read-only
        log 0 fails, and loses #2
      ann <- aborted: #2 was lost with log 0
      cat <- scan a..m is withheld
      cat <- aborted: #2 was lost with log 0
      cat <- scan x* found 0
      cat <- committed, read-only
      cat <- scan a..m found 3
      cat <- b = 1
      cat <- c = 2
      cat <- d = 3
      cat <- committed, read-only
      """,
  )
}

test "a scan that reaches its limit doesn't depend on the keys after that" with scenarios {
  expect_output(
    """
      z: put b 1
      z: put c 2
      z: commit 0
      flush
      ann: delete c
      ann: commit 0
      bob: scan a m 1
      bob: put x 1
      bob: commit 1
      cat: scan a m 2
      cat: put y 1
      cat: commit 1
      dan: scan a
      kill 1:2
      dan: scan a
      dan: commit
      dump
      """,
    """
        z queues #1 in log 0 and unlocks
        z's outcome is held for #1
        log 0 flushes #1
      z <- committed #1
        ann queues #2 in log 0 and unlocks
        ann's outcome is held for #2
      bob <- scan a..m found 1
      bob <- b = 1
        bob queues #3 in log 1 and unlocks
        bob's outcome is held for #3
        cat reads c from #2, which could still be lost
        cat's scan a..m is held for #2
        cat queues #4 in log 1 and unlocks
        cat's outcome is held for #2, #4
      dan <- scan a* found 0
        log 0 is cut off, having written nothing and lost #2
        log 1 is cut off, having written #3, #4
        the engine is killed, with no answer for ann, bob, cat, dan
        recovery keeps #1 (z)
        recovery keeps #3 (bob)
        recovery discards #4 (cat), which depended on the lost #2
        dan skips a request of its aborted transaction
        dan skips a request of its aborted transaction
      durable: b = 1
      durable: c = 2
      durable: x = 1
      """,
  )
}
