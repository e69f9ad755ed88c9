// What's a mistake in a script, and what only looks like one.
import server/scenarios { run_command, write_file }
import /src/script { Problem }
import ./helpers { expect_mistake, expect_output, expect_run, on_new_machine }

test "a script with a mistake does nothing" with scenarios {
  expect_mistake(
    "ann: put x 1\nann: commit\nflush 0 all",
    3,
    "the count must be a whole number, from 0",
    arguments: "db --logs 1",
  )
}

test "a scan of a prefix takes no limit" with scenarios {
  expect_mistake("ann: scan job/\nann: scan job/ 10\n", 2, "FROM must come before TO")
}

test "a repair of a log that isn't there is a mistake" with scenarios {
  expect_mistake("ann: put x 1\nrepair 2\n", 2, Problem.no_such_log.message)
}

test "a repair that names no log is a mistake" with scenarios {
  expect_mistake("fail 0\ndump\nrepair\n", 3, Problem.unknown_step.message)
}

test "a character that can't be seen is a mistake where it could split a transaction"
    with scenarios {
  (input, line, problem) = each(
    ("a: put p 1\n\u{a0}a: put q 1\na: commit\nflush\ndump\n", 2, Problem.hidden_in_name),
    ("a: put p 1\na: put q 1\n  \u{feff}a: put r 1\na: commit\n", 3, Problem.hidden_in_name),
    ("dump\na: put p 1 # first half\ra: put q 1\na: commit\n", 2, Problem.break_in_comment),
  )
  expect_mistake(input, line, problem.message)
}

test "a character that can't be seen may be in a key, a value or a comment" with scenarios {
  expect_output(
    "\u{feff}zoé: put p\u{a0}q 1\u{200b}2 # a\u{a0}note \r\r\nzoé: commit\r\nflush\r\ndump # last\r",
    """
        zoé queues #1 in log 0 and unlocks
        zoé's outcome is held for #1
        log 0 flushes #1
      zoé <- committed #1
      durable: p\u{a0}q = 1\u{200b}2
      """,
  )
}

test "a byte-order mark doesn't cut the first request off from its transaction" with scenarios {
  on_new_machine(() => {
    write_file("transfer", "\u{feff}ann: add x -5\nann: add y 5\nann: commit")
    expect run_command("db transfer").exit_code == 0
    expect_run("dump", "durable: x = -5\ndurable: y = 5")
  })
}

test "a count that's larger than the queue means all of it, however long it is" with scenarios {
  expect_output(
    """
      a: put x 1
      a: commit 0
      flush 0 9223372036854775807
      b: put y 2
      b: commit 1
      kill 1:99999999999999999999999+
      dump
      """,
    """
        a queues #1 in log 0 and unlocks
        a's outcome is held for #1
        log 0 flushes #1
      a <- committed #1
        b queues #2 in log 1 and unlocks
        b's outcome is held for #2
        log 1 is cut off, having written #2
        the engine is killed, with no answer for b
        recovery keeps #1 (a)
        recovery keeps #2 (b)
      durable: x = 1
      durable: y = 2
      """,
  )
}
