// How a script ends when the disk itself goes wrong.
import system { FakeDisk }
import server/scenarios { run_command }
import ./helpers { on_new_machine }

const flush_of_two_logs = "ann: put x 1\nann: commit 0\nbob: put y 2\nbob: commit 1\nflush"

// Lets the disk go wrong later and later in the script. Returns each different ending: the exit
// code, the replies, and the rows that the next run finds.
fn endings(script: Str, break_disk: nonblocking fn(edit FakeDisk, Int)) -> List<Text> {
  var found = List<Text>()
  for delay in 0..30 {
    scenarios.main_host().edit_disk(disk => break_disk(edit disk, delay))
    result = run_command("db{delay}", input: script)
    expect result.stderr.is_empty() == (result.exit_code == 0)
    scenarios.main_host().edit_disk(disk => {
      disk.failing_changes = []
      disk.syncs_before_failure = none
    })

    scenarios.power_loss()
    output = result.stdout + run_command("db{delay}", input: "dump").stdout
    lines = output.lines().filter(line => not line.starts_with(" "))
    found.push_unique("exit {result.exit_code}; {lines.join("; ")}")
  }

  found
}

test "one disk error fails one log, and the script goes on but exits with 1" with scenarios {
  on_new_machine(() => {
    expect endings(flush_of_two_logs, (edit disk, delay) => disk.failing_changes = [delay]) == [
      "exit 1; durable: nothing",
      "exit 1; ann <- aborted: #1 was lost with log 0; bob <- committed #2; durable: y = 2",
      "exit 1; ann <- committed #1; bob <- aborted: #2 was lost with log 1; durable: x = 1",
      "exit 1; ann <- committed #1; bob <- committed #2; durable: x = 1; durable: y = 2",
      "exit 0; ann <- committed #1; bob <- committed #2; durable: x = 1; durable: y = 2",
    ]
  })
}

test "a disk that dies stops the script, and what was released is still printed" with scenarios {
  on_new_machine(() => {
    expect endings(flush_of_two_logs, (edit disk, delay) => disk.syncs_before_failure = delay) == [
      "exit 1; durable: nothing",
      "exit 1; ann <- committed #1; durable: x = 1",
      "exit 1; ann <- committed #1; bob <- committed #2; durable: x = 1; durable: y = 2",
      "exit 0; ann <- committed #1; bob <- committed #2; durable: x = 1; durable: y = 2",
    ]
  })
}

test "a log that the disk failed can be repaired, and the run still exits with 1" with scenarios {
  script = "ann: put x 1\nann: commit 0\nflush\nrepair 0\nbob: put y 2\nbob: commit 0"
  on_new_machine(() => {
    expect endings(script, (edit disk, delay) => disk.failing_changes = [delay]) == [
      "exit 1; durable: nothing",
      "exit 1; ann <- aborted: #1 was lost with log 0; bob <- committed #2; durable: y = 2",
      "exit 1; ann <- committed #1; bob <- aborted: #2 was lost with log 0; durable: x = 1",
      "exit 1; ann <- committed #1; bob <- committed #2; durable: x = 1; durable: y = 2",
      "exit 0; ann <- committed #1; bob <- committed #2; durable: x = 1; durable: y = 2",
    ]
  })
}

test "a disk error in a repair stops the script" with scenarios {
  script = "ann: put x 1\nann: commit 0\nfail 0\nrepair 0\nbob: put y 2\nbob: commit 0"
  lost = "ann <- aborted: #1 was lost with log 0"
  on_new_machine(() => {
    expect endings(script, (edit disk, delay) => disk.failing_changes = [delay]) == [
      "exit 1; durable: nothing",
      "exit 1; {lost}; durable: nothing",
      "exit 1; {lost}; bob <- aborted: #2 was lost with log 0; durable: nothing",
      "exit 1; {lost}; bob <- committed #2; durable: y = 2",
      "exit 0; {lost}; bob <- committed #2; durable: y = 2",
    ]
  })
}
