// What recovery keeps after a `kill`, and who skips the rest of a transaction.
import server/scenarios { write_file }
import ./helpers { expect_output, expect_run, on_new_machine }

test "recovery discards a flushed commit whose source was torn, and for good" with scenarios {
  expect_output(
    """
      ann: put x 1
      ann: commit 0
      bob: put y 2
      bob: commit 0
      cat: delete y
      cat: put z 3
      cat: commit 1
      flush 1
      kill 0:1+
      dan: put y 4
      dan: commit 0
      flush
      kill
      dump
      """,
    """
        ann queues #1 in log 0 and unlocks
        ann's outcome is held for #1
        bob queues #2 in log 0 and unlocks
        bob's outcome is held for #2
        cat overwrites y from #2, which could still be lost
        cat queues #3 in log 1 and unlocks
        cat's outcome is held for #2, #3
        log 1 flushes #3
        log 0 is cut off, having written #1 and lost #2
        the engine is killed, with no answer for ann, bob, cat
        recovery finds a torn record in log 0
        recovery keeps #1 (ann)
        recovery discards #3 (cat), which depended on the lost #2
        dan queues #4 in log 0 and unlocks
        dan's outcome is held for #4
        log 0 flushes #4
      dan <- committed #4
        the engine is killed
        recovery keeps #4 (dan)
      durable: x = 1
      durable: y = 4
      """,
  )
}

test "recovery discards a whole chain across three logs, and keeps its neighbor" with scenarios {
  on_new_machine(() => {
    write_file(
      "chain",
      """
        ann: put x 1
        ann: commit 0
        bob: get x
        bob: put y 2
        bob: commit 1
        cat: put y 3
        cat: commit 2
        dan: put z 4
        dan: commit 2
        flush 1
        flush 2
        kill 0:0+
        dump
        """,
    )
    expect_run(
      "",
      """
          ann queues #1 in log 0 and unlocks
          ann's outcome is held for #1
          bob reads x from #1, which could still be lost
          bob's value of x is held for #1
          bob queues #2 in log 1 and unlocks
          bob's outcome is held for #1, #2
          cat overwrites y from #2, which could still be lost
          cat queues #3 in log 2 and unlocks
          cat's outcome is held for #1, #2, #3
          dan queues #4 in log 2 and unlocks
          dan's outcome is held for #4
          log 1 flushes #2
          log 2 flushes #3, #4
        dan <- committed #4
          log 0 is cut off, having written nothing and lost #1
          the engine is killed, with no answer for ann, bob, cat
          recovery finds a torn record in log 0
          recovery discards #2 (bob), which depended on the lost #1
          recovery discards #3 (cat), which depended on the lost #1
          recovery keeps #4 (dan)
        durable: z = 4
        """,
      arguments: "db chain --logs 3",
    )
  })
}

test "recovery may keep a session's later commit and lose its earlier one" with scenarios {
  expect_output(
    """
      ann: put x 1
      ann: commit 0
      ann: put y 2
      ann: commit 1
      flush 1
      kill
      ann: get y
      ann: commit
      dump
      """,
    """
        ann queues #1 in log 0 and unlocks
        ann's outcome is held for #1
        ann queues #2 in log 1 and unlocks
        ann's outcome is held for #2
        log 1 flushes #2
        log 0 is cut off, having written nothing and lost #1
        the engine is killed, with no answer for ann
        recovery keeps #2 (ann)
      ann <- y = 2
      ann <- committed, read-only
      durable: y = 2
      """,
  )
}

test "a kill in the middle of a transfer lets neither half commit" with scenarios {
  expect_output(
    """
      z: put a 100
      z: put b 0
      z: commit
      flush
      ann: add a -30
      kill
      ann: add b 30
      ann: commit
      flush
      dump
      """,
    """
        z queues #1 in log 0 and unlocks
        z's outcome is held for #1
        log 0 flushes #1
      z <- committed #1
      ann <- a = 70
        the engine is killed, with no answer for ann
        recovery keeps #1 (z)
        ann skips a request of its aborted transaction
        ann skips a request of its aborted transaction
      durable: a = 100
      durable: b = 0
      """,
  )
}

test "a transaction that was told it aborted stays aborted after a kill" with scenarios {
  expect_output(
    """
      ann: put a 1
      bob: put b 1
      ann: put b 2
      bob: put a 2
      kill
      bob: put c 2
      bob: commit
      flush
      dump
      """,
    """
        ann waits for the lock on b
      bob <- aborted: deadlock
        the engine is killed, with no answer for ann
        bob skips a request of its aborted transaction
        bob skips a request of its aborted transaction
      durable: nothing
      """,
  )
}

test "the last request that was sent before a kill counts, though it never ran" with scenarios {
  expect_output(
    """
      ann: put x 1
      bob: put x 2
      bob: commit
      cat: put x 3
      cat: commit
      cat: put y 3
      kill
      bob: put p 2
      bob: commit 1
      cat: put q 3
      cat: commit 0
      flush
      dump
      """,
    """
        bob waits for the lock on x
        cat waits for the lock on x
        the engine is killed, with no answer for ann, bob, cat
        bob queues #1 in log 1 and unlocks
        bob's outcome is held for #1
        cat skips a request of its aborted transaction
        cat skips a request of its aborted transaction
        log 1 flushes #1
      bob <- committed #1
      durable: p = 2
      """,
  )
}

test "a session skips to the end of its transaction, however many kills come first" with scenarios {
  expect_output(
    """
      ann: put x 1
      kill
      ann: put y 1
      bob: put y 2
      bob: commit 0
      kill 0:1
      kill
      ann: put z 1
      ann: abort
      ann: add y 5
      ann: commit 1
      flush
      dump
      """,
    """
        the engine is killed, with no answer for ann
        ann skips a request of its aborted transaction
        bob queues #1 in log 0 and unlocks
        bob's outcome is held for #1
        log 0 is cut off, having written #1
        the engine is killed, with no answer for bob
        recovery keeps #1 (bob)
        the engine is killed
        ann skips a request of its aborted transaction
        ann skips a request of its aborted transaction
      ann <- y = 7
        ann queues #2 in log 1 and unlocks
        ann's outcome is held for #2
        log 1 flushes #2
      ann <- committed #2
      durable: y = 7
      """,
  )
}

test "a session that has only read skips after a kill, but not in the next run" with scenarios {
  on_new_machine(() => {
    expect_run(
      """
        ann: put x 5
        ann: commit 0
        cat: get x
        kill 0:1
        cat: get x
        cat: put y 5
        """,
      """
          ann queues #1 in log 0 and unlocks
          ann's outcome is held for #1
          cat reads x from #1, which could still be lost
          cat's value of x is held for #1
          log 0 is cut off, having written #1
          the engine is killed, with no answer for ann, cat
          recovery keeps #1 (ann)
          cat skips a request of its aborted transaction
          cat skips a request of its aborted transaction
        """,
    )
    expect_run(
      """
        cat: get x
        cat: get y
        cat: commit
        """,
      """
        cat <- x = 5
        cat <- y is missing
        cat <- committed, read-only
        """,
    )
  })
}

test "a cascade takes sessions in their order since the kill, counting skipped requests"
    with scenarios {
  expect_output(
    """
      ann: put k 1
      bob: put m 1
      kill
      bob: abort
      cat: put x 1
      cat: commit 0
      ann: commit
      ann: get x
      bob: get x
      fail 0
      """,
    """
        the engine is killed, with no answer for ann, bob
        bob skips a request of its aborted transaction
        cat queues #1 in log 0 and unlocks
        cat's outcome is held for #1
        ann skips a request of its aborted transaction
        ann reads x from #1, which could still be lost
        ann's value of x is held for #1
        bob reads x from #1, which could still be lost
        bob's value of x is held for #1
        log 0 fails, and loses #1
      cat <- aborted: #1 was lost with log 0
      ann <- x is withheld
      bob <- x is withheld
      bob <- aborted: #1 was lost with log 0
      ann <- aborted: #1 was lost with log 0
      """,
  )
}
