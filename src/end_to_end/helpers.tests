// The tests in this folder, and src/main.tests, run the real main on a simulated machine.
import server/scenarios { CommandResult, run_command }
import /src/main

// The commands in one scene share a disk, which starts out empty.
pub fn on_new_machine(scene: fn()) { scenarios.run(main.main, autostart: false, scene) }

// Runs a script within a scene, and expects it to succeed and print just these lines.
pub fn expect_run(script: Str, output: Str, arguments: Str = "db") {
  expect run_command(arguments, input: script) == CommandResult { stdout: "{output}\n" }
}

// The same, on a machine of its own.
pub fn expect_output(script: Str, output: Str, arguments: Str = "db") {
  on_new_machine(() => expect_run(script, output, arguments))
}

// Expects the script to be refused for that line, before it prints anything or makes a database.
pub fn expect_mistake(script: Str, line: Int, message: Str, arguments: Str = "db") {
  on_new_machine(() => {
    expect run_command(arguments, input: script)
      == CommandResult { exit_code: 2, stderr: "unlock: line {line}: {message}\n" }
    expect scenarios.read_file_bytes("db/checkpoint") is none
    expect_run("dump", "durable: nothing")
  })
}
