// The command as a process. What its scripts do is tested in src/end_to_end.
import server/scenarios { CommandResult, check_concurrent, run_command, start_command, write_file }
import ./end_to_end/helpers { on_new_machine }

test "bad arguments, lost output and a damaged file have their own exit codes" with scenarios {
  on_new_machine(() => {
    expect run_command("db --logs 0").exit_code == 2
    expect run_command("db nowhere")
      == CommandResult { exit_code: 2, stderr: "unlock: \"nowhere\": no such file or folder\n" }

    write_file("dump", "dump")
    process = start_command("db dump")
    process.close_output()
    expect process.wait_for_exit(1m) == 3

    write_file("db/checkpoint", "rubbish")
    expect run_command("db") == CommandResult {
      exit_code: 1,
      stderr: "unlock: the database's file checkpoint is damaged\n",
    }
  })
}

test "a flush's replies are printed before the next step waits for the disk" with scenarios {
  on_new_machine(() => {
    write_file(
      "script",
      "ann: put x 1\nann: commit 0\nbob: put y 2\nbob: commit 1\nflush 0\nflush 1",
    )
    process = start_command("db script")
    while process.exit_code() is none and not process.stdout().contains("<-") {
      _ = process.wait_for_exit(1ms)
    }

    expect process.stdout().ends_with("ann <- committed #1\n")
  })
}

test "two commands at once act as if one ran after the other" with scenarios {
  on_new_machine(() => {
    write_file("add", "ann: add x 1\nann: commit")
    write_file("dump", "dump")
    check_concurrent("db add", "db add", reads: ["db dump"], busy: ["busy"])
  })
}
