// These tests run the real main on a simulated machine.
import system { FakeDisk }
import server/scenarios { CommandResult, check_concurrent, run_command, start_command, write_file }

fn with_tool(scene: fn()) { scenarios.run(main, autostart: false, scene) }

fn expect_output(input: Str, output: Str) {
  expect run_command("db", input: input) == CommandResult { stdout: "{output}\n" }
}

test "replies are held until the log that they depend on is flushed" with scenarios {
  with_tool(
    () => expect_output(
      """
        ann: put x 5
        bob: add x 1
        bob: commit 1
        ann: commit 0
        cat: get x
        cat: commit
        flush 1
        dump
        flush 0
        dump
        """,
      """
          bob waits for the lock on x
          ann queues #1 in log 0 and unlocks
          ann's outcome is held for #1
          bob overwrites x from #1, which could still be lost
          bob's value of x is held for #1
          bob queues #2 in log 1 and unlocks
          bob's outcome is held for #1, #2
          cat reads x from #2, which could still be lost
          cat's value of x is held for #1, #2
          cat's outcome is held for #1, #2
          log 1 flushes #2
        durable: nothing
          log 0 flushes #1
        ann <- committed #1
        bob <- x = 6
        bob <- committed #2
        cat <- x = 6
        cat <- committed, read-only
        durable: x = 6
        """,
    )
  )
}

test "a failed log cascades, and the end of a script settles what's left" with scenarios {
  with_tool(() => {
    expect_output(
      """
        ann: put x 5
        ann: commit 0
        bob: get x
        fail 0
        bob: commit
        flush 0
        cat: put y 1
        cat: commit
        cat: get z
        """,
      """
          ann queues #1 in log 0 and unlocks
          ann's outcome is held for #1
          bob reads x from #1, which could still be lost
          bob's value of x is held for #1
          log 0 fails, and loses #1
        ann <- aborted: #1 was lost with log 0
        bob <- x is withheld
        bob <- aborted: #1 was lost with log 0
          bob skips a request of its aborted transaction
          log 0 has already failed
          cat queues #2 in log 1 and unlocks
          cat's outcome is held for #2
          cat's value of z is held behind an earlier reply
          cat's outcome is held behind an earlier reply
          log 1 flushes #2
        cat <- committed #2
        cat <- z is missing
        cat <- aborted: rolled back
        """,
    )
    expect_output("dump", "durable: y = 1")
  })
}

test "recovery discards a flushed commit whose source was torn, and for good" with scenarios {
  with_tool(
    () => expect_output(
      """
        ann: put x 1
        ann: commit 0
        bob: put y 2
        bob: commit 0
        cat: delete y
        cat: put z 3
        cat: commit 1
        flush 1
        kill 0:1+
        dan: put y 4
        dan: commit 0
        flush
        kill
        dump
        """,
      """
          ann queues #1 in log 0 and unlocks
          ann's outcome is held for #1
          bob queues #2 in log 0 and unlocks
          bob's outcome is held for #2
          cat overwrites y from #2, which could still be lost
          cat queues #3 in log 1 and unlocks
          cat's outcome is held for #2, #3
          log 1 flushes #3
          log 0 is cut off, having written #1 and lost #2
          the engine is killed, with no answer for ann, bob, cat
          recovery finds a torn record in log 0
          recovery keeps #1 (ann)
          recovery discards #3 (cat), which depended on the lost #2
          dan queues #4 in log 0 and unlocks
          dan's outcome is held for #4
          log 0 flushes #4
        dan <- committed #4
          the engine is killed
          recovery keeps #4 (dan)
        durable: x = 1
        durable: y = 4
        """,
    )
  )
}

test "an abort that the data or a deadlock caused is held like any other result" with scenarios {
  with_tool(
    () => expect_output(
      """
        ann: put x 9223372036854775807
        ann: put y word
        ann: commit 0
        bob: add x 1
        cat: add y 1
        dan: delete x
        eve: put z 1
        eve: put x 1
        dan: put z 2
        flush 0
        fail 0
        fail 1
        eve: commit
        """,
      """
          ann queues #1 in log 0 and unlocks
          ann's outcome is held for #1
          bob overwrites x from #1, which could still be lost
          bob's outcome is held for #1
          cat overwrites y from #1, which could still be lost
          cat's outcome is held for #1
          dan overwrites x from #1, which could still be lost
          eve waits for the lock on x
          dan's outcome is held for #1
          eve overwrites x from #1, which could still be lost
          log 0 flushes #1
        ann <- committed #1
        bob <- aborted: x would overflow
        cat <- aborted: y isn't a 64-bit whole number
        dan <- aborted: deadlock
          log 0 fails, and loses nothing
          log 1 fails, and loses nothing
        eve <- aborted: every log has failed
        """,
    )
  )
}

test "a kill in the middle of a transfer lets neither half commit" with scenarios {
  with_tool(
    () => expect_output(
      """
        z: put a 100
        z: put b 0
        z: commit
        flush
        ann: add a -30
        kill
        ann: add b 30
        ann: commit
        flush
        dump
        """,
      """
          z queues #1 in log 0 and unlocks
          z's outcome is held for #1
          log 0 flushes #1
        z <- committed #1
        ann <- a = 70
          the engine is killed, with no answer for ann
          recovery keeps #1 (z)
          ann skips a request of its aborted transaction
          ann skips a request of its aborted transaction
        durable: a = 100
        durable: b = 0
        """,
    )
  )
}

test "a transaction that was told it aborted stays aborted after a kill" with scenarios {
  with_tool(
    () => expect_output(
      """
        ann: put a 1
        bob: put b 1
        ann: put b 2
        bob: put a 2
        kill
        bob: put c 2
        bob: commit
        flush
        dump
        """,
      """
          ann waits for the lock on b
        bob <- aborted: deadlock
          the engine is killed, with no answer for ann
          bob skips a request of its aborted transaction
          bob skips a request of its aborted transaction
        durable: nothing
        """,
    )
  )
}

test "the last request that was sent before a kill counts, though it never ran" with scenarios {
  with_tool(
    () => expect_output(
      """
        ann: put x 1
        bob: put x 2
        bob: commit
        cat: put x 3
        cat: commit
        cat: put y 3
        kill
        bob: put p 2
        bob: commit 1
        cat: put q 3
        cat: commit 0
        flush
        dump
        """,
      """
          bob waits for the lock on x
          cat waits for the lock on x
          the engine is killed, with no answer for ann, bob, cat
          bob queues #1 in log 1 and unlocks
          bob's outcome is held for #1
          cat skips a request of its aborted transaction
          cat skips a request of its aborted transaction
          log 1 flushes #1
        bob <- committed #1
        durable: p = 2
        """,
    )
  )
}

test "a session skips to the end of its transaction, however many kills come first" with scenarios {
  with_tool(
    () => expect_output(
      """
        ann: put x 1
        kill
        ann: put y 1
        bob: put y 2
        bob: commit 0
        kill 0:1
        kill
        ann: put z 1
        ann: abort
        ann: add y 5
        ann: commit 1
        flush
        dump
        """,
      """
          the engine is killed, with no answer for ann
          ann skips a request of its aborted transaction
          bob queues #1 in log 0 and unlocks
          bob's outcome is held for #1
          log 0 is cut off, having written #1
          the engine is killed, with no answer for bob
          recovery keeps #1 (bob)
          the engine is killed
          ann skips a request of its aborted transaction
          ann skips a request of its aborted transaction
        ann <- y = 7
          ann queues #2 in log 1 and unlocks
          ann's outcome is held for #2
          log 1 flushes #2
        ann <- committed #2
        durable: y = 7
        """,
    )
  )
}

test "a reader skips after a kill too, but not in the next run" with scenarios {
  with_tool(() => {
    expect_output(
      """
        ann: put x 5
        ann: commit 0
        cat: get x
        kill 0:1
        cat: get x
        cat: put y 5
        """,
      """
          ann queues #1 in log 0 and unlocks
          ann's outcome is held for #1
          cat reads x from #1, which could still be lost
          cat's value of x is held for #1
          log 0 is cut off, having written #1
          the engine is killed, with no answer for ann, cat
          recovery keeps #1 (ann)
          cat skips a request of its aborted transaction
          cat skips a request of its aborted transaction
        """,
    )
    expect_output(
      """
        cat: get x
        cat: get y
        cat: commit
        """,
      """
        cat <- x = 5
        cat <- y is missing
        cat <- committed, read-only
        """,
    )
  })
}

test "a cascade takes sessions in their order since the kill, counting skipped requests"
    with scenarios {
  with_tool(
    () => expect_output(
      """
        ann: put k 1
        bob: put m 1
        kill
        bob: abort
        cat: put x 1
        cat: commit 0
        ann: commit
        ann: get x
        bob: get x
        fail 0
        """,
      """
          the engine is killed, with no answer for ann, bob
          bob skips a request of its aborted transaction
          cat queues #1 in log 0 and unlocks
          cat's outcome is held for #1
          ann skips a request of its aborted transaction
          ann reads x from #1, which could still be lost
          ann's value of x is held for #1
          bob reads x from #1, which could still be lost
          bob's value of x is held for #1
          log 0 fails, and loses #1
        cat <- aborted: #1 was lost with log 0
        ann <- x is withheld
        bob <- x is withheld
        bob <- aborted: #1 was lost with log 0
        ann <- aborted: #1 was lost with log 0
        """,
    )
  )
}

test "recovery may keep a session's later commit and lose its earlier one" with scenarios {
  with_tool(
    () => expect_output(
      """
        ann: put x 1
        ann: commit 0
        ann: put y 2
        ann: commit 1
        flush 1
        kill
        ann: get y
        ann: commit
        dump
        """,
      """
          ann queues #1 in log 0 and unlocks
          ann's outcome is held for #1
          ann queues #2 in log 1 and unlocks
          ann's outcome is held for #2
          log 1 flushes #2
          log 0 is cut off, having written nothing and lost #1
          the engine is killed, with no answer for ann
          recovery keeps #2 (ann)
        ann <- y = 2
        ann <- committed, read-only
        durable: y = 2
        """,
    )
  )
}

test "a byte-order mark doesn't cut the first request off from its transaction" with scenarios {
  with_tool(() => {
    write_file("transfer", "\u{feff}ann: add x -5\nann: add y 5\nann: commit")
    expect run_command("db transfer").exit_code == 0
    expect_output("dump", "durable: x = -5\ndurable: y = 5")
  })
}

test "a script with a mistake does nothing" with scenarios {
  with_tool(() => {
    expect run_command("db --logs 1", input: "ann: put x 1\nann: commit\nflush 0 all")
      == CommandResult {
        exit_code: 2,
        stderr: "unlock: line 3: the count must be a whole number, from 0\n",
      }

    expect_output("dump", "durable: nothing")
  })
}

test "a file that's only named somewhat like a log is left alone" with scenarios {
  name = each("log-01-07", "log-2027-01", "log-0-1")
  with_tool(() => {
    expect_output("dump", "durable: nothing")
    write_file("db/{name}", "mine")
    expect_output("dump", "durable: nothing")
    expect scenarios.read_file("db/{name}") == "mine"
  })
}

test "each other failure has its exit code" with scenarios {
  with_tool(() => {
    expect run_command("db --logs 0").exit_code == 2
    expect run_command("db nowhere")
      == CommandResult { exit_code: 2, stderr: "unlock: \"nowhere\": no such file or folder\n" }

    write_file("dump", "dump")
    process = start_command("db dump")
    process.close_output()
    expect process.wait_for_exit(1m) == 3

    write_file("db/checkpoint", "rubbish")
    expect run_command("db") == CommandResult {
      exit_code: 1,
      stderr: "unlock: the database's file checkpoint is damaged\n",
    }
  })
}

// Lets the disk go wrong later and later, while one `flush` writes Ann's log and then Bob's.
// Returns each different ending: the exit code, the replies, and the rows that the next run finds.
fn endings(break_disk: nonblocking fn(edit FakeDisk, Int)) -> List<Text> {
  script = "ann: put x 1\nann: commit 0\nbob: put y 2\nbob: commit 1\nflush"
  var found = List<Text>()
  for delay in 0..30 {
    scenarios.main_host().edit_disk(disk => break_disk(edit disk, delay))
    result = run_command("db{delay}", input: script)
    expect result.stderr.is_empty() == (result.exit_code == 0)
    scenarios.main_host().edit_disk(disk => {
      disk.failing_changes = []
      disk.syncs_before_failure = none
    })

    scenarios.power_loss()
    output = result.stdout + run_command("db{delay}", input: "dump").stdout
    lines = output.lines().filter(line => not line.starts_with(" "))
    found.push_unique("exit {result.exit_code}; {lines.join("; ")}")
  }

  found
}

test "one disk error fails one log, and the script goes on but exits with 1" with scenarios {
  with_tool(() => {
    expect endings((edit disk, delay) => disk.failing_changes = [delay]) == [
      "exit 1; durable: nothing",
      "exit 1; ann <- aborted: #1 was lost with log 0; bob <- committed #2; durable: y = 2",
      "exit 1; ann <- committed #1; bob <- aborted: #2 was lost with log 1; durable: x = 1",
      "exit 1; ann <- committed #1; bob <- committed #2; durable: x = 1; durable: y = 2",
      "exit 0; ann <- committed #1; bob <- committed #2; durable: x = 1; durable: y = 2",
    ]
  })
}

test "a disk that dies stops the script, and what was released is still printed" with scenarios {
  with_tool(() => {
    expect endings((edit disk, delay) => disk.syncs_before_failure = delay) == [
      "exit 1; durable: nothing",
      "exit 1; ann <- committed #1; durable: x = 1",
      "exit 1; ann <- committed #1; bob <- committed #2; durable: x = 1; durable: y = 2",
      "exit 0; ann <- committed #1; bob <- committed #2; durable: x = 1; durable: y = 2",
    ]
  })
}

test "a flush's replies are printed before the next step waits for the disk" with scenarios {
  with_tool(() => {
    write_file(
      "script",
      "ann: put x 1\nann: commit 0\nbob: put y 2\nbob: commit 1\nflush 0\nflush 1",
    )
    process = start_command("db script")
    while process.exit_code() is none and not process.stdout().contains("<-") {
      _ = process.wait_for_exit(1ms)
    }

    expect process.stdout().ends_with("ann <- committed #1\n")
  })
}

test "two commands at once act as if one ran after the other" with scenarios {
  with_tool(() => {
    write_file("add", "ann: add x 1\nann: commit")
    write_file("dump", "dump")
    check_concurrent("db add", "db add", reads: ["db dump"], busy: ["busy"])
  })
}
