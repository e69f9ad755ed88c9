// Files in the database's folder that it didn't write.
import server/scenarios { CommandResult, run_command, write_file }
import ./helpers { expect_run, on_new_machine }

test "a file that's only named somewhat like a log is left alone" with scenarios {
  name = each("log-01-07", "log-2027-01", "log-0-1")
  on_new_machine(() => {
    expect_run("dump", "durable: nothing")
    write_file("db/{name}", "mine")
    expect_run("dump", "durable: nothing")
    expect scenarios.read_file("db/{name}") == "mine"
  })
}

test "a file that's named just like a later log is blamed, and not the checkpoint" with scenarios {
  has_checkpoint = each(false, true)
  on_new_machine(() => {
    if has_checkpoint {
      expect run_command("db", input: "a: put x 1\na: commit").exit_code == 0
    }

    write_file("db/log-2026-12", "my notes\n")
    expect run_command("db", input: "dump\n") == CommandResult {
      exit_code: 1,
      stderr: "unlock: either log-2026-12 isn't the database's, or the checkpoint is missing or out of date\n",
    }
  })
}

test "a damaged checkpoint is refused" with scenarios {
  on_new_machine(() => {
    write_file("db/checkpoint", "rubbish\n")
    expect run_command("db", input: "dump\n") == CommandResult {
      exit_code: 1,
      stderr: "unlock: the database's file checkpoint is damaged\n",
    }
  })
}
