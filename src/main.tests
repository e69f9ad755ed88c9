// The command as a process. What its scripts do is tested in src/end_to_end.
import server/scenarios { CommandResult, check_concurrent, run_command, start_command, write_file }
import /src/script { Problem }
import ./end_to_end/helpers { expect_mistake, expect_output, expect_run, on_new_machine }

test "replies are held until the log that they depend on is flushed" with scenarios {
  expect_output(
    """
      ann: put x 5
      bob: add x 1
      bob: commit 1
      ann: commit 0
      cat: get x
      cat: commit
      flush 1
      dump
      flush 0
      dump
      """,
    """
        bob waits for the lock on x
        ann queues #1 in log 0 and unlocks
        ann's outcome is held for #1
        bob overwrites x from #1, which could still be lost
        bob's value of x is held for #1
        bob queues #2 in log 1 and unlocks
        bob's outcome is held for #1, #2
        cat reads x from #2, which could still be lost
        cat's value of x is held for #1, #2
        cat's outcome is held for #1, #2
        log 1 flushes #2
      durable: nothing
        log 0 flushes #1
      ann <- committed #1
      bob <- x = 6
      bob <- committed #2
      cat <- x = 6
      cat <- committed, read-only
      durable: x = 6
      """,
  )
}

test "a failed log cascades, and the end of a script settles what's left" with scenarios {
  on_new_machine(() => {
    expect_run(
      """
        ann: put x 5
        ann: commit 0
        bob: get x
        fail 0
        bob: commit
        flush 0
        cat: put y 1
        cat: commit
        cat: get z
        """,
      """
          ann queues #1 in log 0 and unlocks
          ann's outcome is held for #1
          bob reads x from #1, which could still be lost
          bob's value of x is held for #1
          log 0 fails, and loses #1
        ann <- aborted: #1 was lost with log 0
        bob <- x is withheld
        bob <- aborted: #1 was lost with log 0
          bob skips a request of its aborted transaction
          log 0 has already failed
          cat queues #2 in log 1 and unlocks
          cat's outcome is held for #2
          cat's value of z is held behind an earlier reply
          cat's outcome is held behind an earlier reply
          log 1 flushes #2
        cat <- committed #2
        cat <- z is missing
        cat <- aborted: rolled back
        """,
    )
    expect_run("dump", "durable: y = 1")
  })
}

test "the end of a script skips no request that nobody sent" with scenarios {
  expect_output(
    """
      z: put x word
      z: commit
      flush
      a: put x 1
      b: add x 1
      """,
    """
        z queues #1 in log 0 and unlocks
        z's outcome is held for #1
        log 0 flushes #1
      z <- committed #1
        b waits for the lock on x
      a <- aborted: rolled back
      b <- aborted: x isn't a 64-bit whole number
      """,
  )
}

test "a deadlock at the end of a script skips just the requests that were sent" with scenarios {
  expect_output(
    """
      b: get z
      a: put x 1
      b: put x 2
      b: put y 2
      b: get z
      c: put y 3
      c: put x 3
      """,
    """
      b <- z is missing
        b waits for the lock on x
        c waits for the lock on x
      a <- aborted: rolled back
      b <- aborted: deadlock
        b skips a request of its aborted transaction
      c <- aborted: rolled back
      """,
  )
}

test "an abort that the data or a deadlock caused is held like any other result" with scenarios {
  expect_output(
    """
      ann: put x 9223372036854775807
      ann: put y word
      ann: commit 0
      bob: add x 1
      cat: add y 1
      dan: delete x
      eve: put z 1
      eve: put x 1
      dan: put z 2
      flush 0
      fail 0
      fail 1
      eve: commit
      """,
    """
        ann queues #1 in log 0 and unlocks
        ann's outcome is held for #1
        bob overwrites x from #1, which could still be lost
        bob's outcome is held for #1
        cat overwrites y from #1, which could still be lost
        cat's outcome is held for #1
        dan overwrites x from #1, which could still be lost
        eve waits for the lock on x
        dan's outcome is held for #1
        eve overwrites x from #1, which could still be lost
        log 0 flushes #1
      ann <- committed #1
      bob <- aborted: x would overflow
      cat <- aborted: y isn't a 64-bit whole number
      dan <- aborted: deadlock
        log 0 fails, and loses nothing
        log 1 fails, and loses nothing
      eve <- aborted: every log has failed
      """,
  )
}

test "a count that's larger than the queue means all of it, however long it is" with scenarios {
  expect_output(
    """
      a: put x 1
      a: commit 0
      flush 0 9223372036854775807
      b: put y 2
      b: commit 1
      kill 1:99999999999999999999999+
      dump
      """,
    """
        a queues #1 in log 0 and unlocks
        a's outcome is held for #1
        log 0 flushes #1
      a <- committed #1
        b queues #2 in log 1 and unlocks
        b's outcome is held for #2
        log 1 is cut off, having written #2
        the engine is killed, with no answer for b
        recovery keeps #1 (a)
        recovery keeps #2 (b)
      durable: x = 1
      durable: y = 2
      """,
  )
}

test "a prefix takes no limit" with scenarios {
  expect_mistake("ann: scan job/\nann: scan job/ 10\n", 2, "FROM must come before TO")
}

test "a repair of a log that isn't there is a mistake" with scenarios {
  expect_mistake("ann: put x 1\nrepair 2\n", 2, Problem.no_such_log.message)
}

test "a repair that names no log is a mistake" with scenarios {
  expect_mistake("fail 0\ndump\nrepair\n", 3, Problem.unknown_step.message)
}

test "a byte-order mark doesn't cut the first request off from its transaction" with scenarios {
  on_new_machine(() => {
    write_file("transfer", "\u{feff}ann: add x -5\nann: add y 5\nann: commit")
    expect run_command("db transfer").exit_code == 0
    expect_run("dump", "durable: x = -5\ndurable: y = 5")
  })
}

test "a character that can't be seen is a mistake where it could split a transaction"
    with scenarios {
  (input, line, problem) = each(
    ("a: put p 1\n\u{a0}a: put q 1\na: commit\nflush\ndump\n", 2, Problem.hidden_in_name),
    ("a: put p 1\na: put q 1\n  \u{feff}a: put r 1\na: commit\n", 3, Problem.hidden_in_name),
    ("dump\na: put p 1 # first half\ra: put q 1\na: commit\n", 2, Problem.break_in_comment),
  )
  expect_mistake(input, line, problem.message)
}

test "such characters may still be in keys, values and comments" with scenarios {
  expect_output(
    "\u{feff}zoé: put p\u{a0}q 1\u{200b}2 # a\u{a0}note \r\r\nzoé: commit\r\nflush\r\ndump # last\r",
    """
        zoé queues #1 in log 0 and unlocks
        zoé's outcome is held for #1
        log 0 flushes #1
      zoé <- committed #1
      durable: p\u{a0}q = 1\u{200b}2
      """,
  )
}

test "a script with a mistake does nothing" with scenarios {
  expect_mistake(
    "ann: put x 1\nann: commit\nflush 0 all",
    3,
    "the count must be a whole number, from 0",
    arguments: "db --logs 1",
  )
}

test "a file that's only named somewhat like a log is left alone" with scenarios {
  name = each("log-01-07", "log-2027-01", "log-0-1")
  on_new_machine(() => {
    expect_run("dump", "durable: nothing")
    write_file("db/{name}", "mine")
    expect_run("dump", "durable: nothing")
    expect scenarios.read_file("db/{name}") == "mine"
  })
}

test "a file that's named just like a later log is blamed, and not the checkpoint" with scenarios {
  has_checkpoint = each(false, true)
  on_new_machine(() => {
    if has_checkpoint {
      expect run_command("db", input: "a: put x 1\na: commit").exit_code == 0
    }

    write_file("db/log-2026-12", "my notes\n")
    expect run_command("db", input: "dump\n") == CommandResult {
      exit_code: 1,
      stderr: "unlock: either log-2026-12 isn't the database's, or the checkpoint is missing or out of date\n",
    }
  })
}

test "each other failure has its exit code" with scenarios {
  on_new_machine(() => {
    expect run_command("db --logs 0").exit_code == 2
    expect run_command("db nowhere")
      == CommandResult { exit_code: 2, stderr: "unlock: \"nowhere\": no such file or folder\n" }

    write_file("dump", "dump")
    process = start_command("db dump")
    process.close_output()
    expect process.wait_for_exit(1m) == 3

    write_file("db/checkpoint", "rubbish")
    expect run_command("db") == CommandResult {
      exit_code: 1,
      stderr: "unlock: the database's file checkpoint is damaged\n",
    }
  })
}

test "a flush's replies are printed before the next step waits for the disk" with scenarios {
  on_new_machine(() => {
    write_file(
      "script",
      "ann: put x 1\nann: commit 0\nbob: put y 2\nbob: commit 1\nflush 0\nflush 1",
    )
    process = start_command("db script")
    while process.exit_code() is none and not process.stdout().contains("<-") {
      _ = process.wait_for_exit(1ms)
    }

    expect process.stdout().ends_with("ann <- committed #1\n")
  })
}

test "two commands at once act as if one ran after the other" with scenarios {
  on_new_machine(() => {
    write_file("add", "ann: add x 1\nann: commit")
    write_file("dump", "dump")
    check_concurrent("db add", "db add", reads: ["db dump"], busy: ["busy"])
  })
}

test "an abort that the data caused only gives its reason if that data survives" with scenarios {
  expect_output(
    """
      ann: put x 9223372036854775807
      ann: commit 0
      bob: put y word
      bob: commit 1
      cat: add x 1
      dan: add y 1
      flush 0
      fail 1
      eve: put z 1
      eve: commit 1
      dump
      """,
    """
        ann queues #1 in log 0 and unlocks
        ann's outcome is held for #1
        bob queues #2 in log 1 and unlocks
        bob's outcome is held for #2
        cat overwrites x from #1, which could still be lost
        cat's outcome is held for #1
        dan overwrites y from #2, which could still be lost
        dan's outcome is held for #2
        log 0 flushes #1
      ann <- committed #1
      cat <- aborted: x would overflow
        log 1 fails, and loses #2
      bob <- aborted: #2 was lost with log 1
      dan <- aborted: #2 was lost with log 1
      eve <- aborted: log 1 has failed
      durable: x = 9223372036854775807
      """,
  )
}

test "a damaged checkpoint is refused" with scenarios {
  on_new_machine(() => {
    write_file("db/checkpoint", "rubbish\n")
    expect run_command("db", input: "dump\n") == CommandResult {
      exit_code: 1,
      stderr: "unlock: the database's file checkpoint is damaged\n",
    }
  })
}
