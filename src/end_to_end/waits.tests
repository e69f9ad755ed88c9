// Who waits for a key or a range, who runs first, and who deadlocks.
import server/scenarios
import ./helpers { expect_output }

test "a reader that turns writer goes ahead of a waiter, and a second one deadlocks"
    with scenarios {
  expect_output(
    """
      ann: get x
      bob: get x
      cat: add x 100
      ann: add x 1
      bob: add x 10
      ann: commit 0
      cat: commit 1
      flush
      dump
      """,
    """
      ann <- x is missing
      bob <- x is missing
        cat waits for the lock on x
        ann waits for the lock on x
      bob <- aborted: deadlock
      ann <- x = 1
        ann queues #1 in log 0 and unlocks
        ann's outcome is held for #1
        cat overwrites x from #1, which could still be lost
        cat's value of x is held for #1
        cat queues #2 in log 1 and unlocks
        cat's outcome is held for #1, #2
        log 0 flushes #1
      ann <- committed #1
      cat <- x = 101
        log 1 flushes #2
      cat <- committed #2
      durable: x = 101
      """,
  )
}

test "two sessions that scan an empty range can't both add to it" with scenarios {
  expect_output(
    """
      ann: scan seat/
      bob: scan seat/
      ann: put seat/1 ann
      bob: put seat/2 bob
      bob: scan seat/
      bob: commit
      ann: commit
      flush
      dump
      """,
    """
      ann <- scan seat/* found 0
      bob <- scan seat/* found 0
        ann waits for the lock on seat/1
      bob <- aborted: deadlock
        bob skips a request of its aborted transaction
        bob skips a request of its aborted transaction
        ann queues #1 in log 0 and unlocks
        ann's outcome is held for #1
        log 0 flushes #1
      ann <- committed #1
      durable: seat/1 = ann
      """,
  )
}

test "a waiting scan holds back new writers, but not the one that it waits for" with scenarios {
  expect_output(
    """
      ann: put b 1
      bob: scan a m 1
      cat: put d 3
      cat: commit 1
      dan: put m 4
      dan: commit 1
      ann: put c 2
      ann: commit 0
      flush
      bob: scan a m
      bob: commit
      flush
      """,
    """
        bob waits for the lock on a..m
        cat waits for the lock on d
        dan queues #1 in log 1 and unlocks
        dan's outcome is held for #1
        ann queues #2 in log 0 and unlocks
        ann's outcome is held for #2
        bob reads b from #2, which could still be lost
        bob's scan a..m is held for #2
        log 0 flushes #2
      ann <- committed #2
      bob <- scan a..m found 1
      bob <- b = 1
        log 1 flushes #1
      dan <- committed #1
      bob <- scan a..m found 2
      bob <- b = 1
      bob <- c = 2
      bob <- committed, read-only
        cat queues #3 in log 1 and unlocks
        cat's outcome is held for #3
        log 1 flushes #3
      cat <- committed #3
      """,
  )
}

test "a deadlock is found through a writer that waits behind a scan" with scenarios {
  expect_output(
    """
      ann: put b 1
      cat: put x 1
      bob: scan a m
      cat: put c 1
      ann: get x
      bob: commit
      cat: commit
      flush
      dump
      """,
    """
        bob waits for the lock on a..m
        cat waits for the lock on c
      ann <- aborted: deadlock
      bob <- scan a..m found 0
      bob <- committed, read-only
        cat queues #1 in log 0 and unlocks
        cat's outcome is held for #1
        log 0 flushes #1
      cat <- committed #1
      durable: c = 1
      durable: x = 1
      """,
  )
}

test "waiters run in the order in which their keys and ranges were taken" with scenarios {
  expect_output(
    """
      ann: get x
      ann: scan a m
      bob: add d 1
      cat: add b 1
      dan: add x 1
      eve: scan c e
      ann: put d 5
      ann: commit 0
      bob: commit 1
      flush
      eve: commit
      cat: abort
      dan: abort
      """,
    """
      ann <- x is missing
      ann <- scan a..m found 0
        bob waits for the lock on d
        cat waits for the lock on b
        dan waits for the lock on x
        eve waits for the lock on c..e
        ann queues #1 in log 0 and unlocks
        ann's outcome is held for #1
      dan <- x = 1
        bob overwrites d from #1, which could still be lost
        bob's value of d is held for #1
      cat <- b = 1
        bob queues #2 in log 1 and unlocks
        bob's outcome is held for #1, #2
        eve reads d from #2, which could still be lost
        eve's scan c..e is held for #1, #2
        log 0 flushes #1
      ann <- committed #1
      bob <- d = 6
        log 1 flushes #2
      bob <- committed #2
      eve <- scan c..e found 1
      eve <- d = 6
      eve <- committed, read-only
      cat <- aborted: rolled back
      dan <- aborted: rolled back
      """,
  )
}

test "a reader that turns writer runs after a longer waiter that the same range frees"
    with scenarios {
  expect_output(
    """
      ann: scan a m
      bob: get b
      cat: add c 1
      bob: add b 2
      ann: abort
      """,
    """
      ann <- scan a..m found 0
      bob <- b is missing
        cat waits for the lock on c
        bob waits for the lock on b
      ann <- aborted: rolled back
      cat <- c = 1
      bob <- b = 2
      bob <- aborted: rolled back
      cat <- aborted: rolled back
      """,
  )
}

test "a cascade that aborts a waiting scan frees the writers behind it" with scenarios {
  expect_output(
    """
      z: put x 1
      z: commit 0
      ann: put b 1
      bob: get x
      bob: scan a m
      cat: add c 1
      fail 0
      bob: commit
      cat: commit
      ann: commit
      flush
      """,
    """
        z queues #1 in log 0 and unlocks
        z's outcome is held for #1
        bob reads x from #1, which could still be lost
        bob's value of x is held for #1
        bob waits for the lock on a..m
        cat waits for the lock on c
        log 0 fails, and loses #1
      z <- aborted: #1 was lost with log 0
      bob <- x is withheld
      bob <- aborted: #1 was lost with log 0
      cat <- c = 1
        bob skips a request of its aborted transaction
        bob skips a request of its aborted transaction
        cat queues #2 in log 1 and unlocks
        cat's outcome is held for #2
        ann queues #3 in log 1 and unlocks
        ann's outcome is held for #3
        log 1 flushes #2, #3
      cat <- committed #2
      ann <- committed #3
      """,
  )
}
