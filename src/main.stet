// unlock FOLDER [SCRIPT] [--logs N]
import cli
import io
import system
import ./database { Database }
import ./durability
import ./engine { LogCount }
import ./script { Step }
import ./storage
import ./transcript
import ./versions

// The engine only takes commits for durable once their sync has succeeded, and only takes them for
// lost once their log's seal has been saved.
claim before engine.Engine.mark_flushed(_, _, _) inside Database.flush {
  storage.LogFile.flush returned _ and io.File.sync returned _
}

claim before engine.Engine.mark_failed(_, _) inside Database.seal_failed_log {
  storage.LogFile.seal returned _ and io.Folder.save returned _
}

// It only uses a failed log again once its seal is gone for good.
claim before engine.Engine.mark_repaired(_, _) inside Database.repair_log {
  storage.LogFile.repair returned _ and io.Folder.remove(durable: true) returned _
}

// Nothing else makes the running engine take a commit for durable, or for lost.
claim never uses durability.Horizon.advance except [engine.Engine.mark_flushed]
claim never uses durability.Horizon.fail_log except [engine.Engine.mark_failed]
claim never uses durability.Horizon.repair_log except [engine.Engine.mark_repaired]
claim never uses engine.Engine.new except [database.start]

// A transaction sees committed work in just one place, which notes it among the session's sources.
claim never uses versions.Versions.latest except [engine.Engine.use_key]

// The database's files are reached through its open folder and never by a path, so none lands in
// another folder that has since been given the same name.
claim never uses files except [
  read_steps,
  io.Folder.open_or_create,
  io.Folder.lock,
  io.Folder.list,
  io.Folder.list_names,
  io.Folder.read,
  io.Folder.save,
  io.Folder.remove,
  io.Folder.open_to_write,
  io.File.size,
  io.File.write_at,
  io.File.resize,
  io.File.sync,
]

// Only two functions remove files, and their claims say which.
claim never uses io.Folder.remove except [storage.begin_generation, storage.LogFile.repair]

const output_buffer_size = 64 * 1024

// Runs a script of transactions, flushes and failures on the database in FOLDER.
data Options {
  folder: cli.File,
  script: cli.File?,
  logs: LogCount = 2,  // how many logs to write
}

Options is cli.Cli { folder as "FOLDER", script as "SCRIPT", logs as "--logs N" }

data OutputLost { cause: io.Error }

// Returns false if the disk made a log fail.
fn run(folder: Path, log_count: LogCount, take steps: List<Step>) -> Bool {
  claim io.Folder.open_or_create.calls.size <= 1

  var database = Database.open(folder, log_count), out = ""
  run_steps(edit database, steps, edit out) catch io.Error(e) {
    print(edit database, edit out)  // The replies that were released still stand.
    fail e
  }

  is_healthy = not database.has_met_disk_error
  database.close()
  is_healthy
}

fn run_steps(edit database: Database, take steps: List<Step>, edit out: Text) {
  print(edit database, edit out)
  for step in take steps {
    is_request = step is :request(_, _)
    match take step {
      :request(session, request) => database.submit(session, request)
      :flush_all => database.flush_all()
      :flush(log, limit) => database.flush(log, limit)
      :fail_log(log) => database.fail_log(log)
      :repair_log(log) => database.repair_log(log)
      :kill(cuts) => database.kill(cuts)
      :dump => transcript.add_rows(edit out, database.durable_rows())
    }

    add_notices(edit database, edit out)
    if not is_request or out.size >= output_buffer_size { print(edit database, edit out) }
  }

  database.settle()
  print(edit database, edit out)
}

fn add_notices(edit database: Database, edit out: Text) {
  for notice in database.take_notices() { transcript.add_notice(edit out, notice) }
}

fn print(edit database: Database, edit out: Text) {
  add_notices(edit database, edit out)
  if not out.is_empty() {
    io.write_stdout(out) catch cause { fail OutputLost { cause } }
  }

  out.clear()
}

fn read_steps(options: Options) -> List<Step> {
  script.parse(io.reader_or_stdin(options.script?.path()).read_all(), options.logs)
}

fn report(exit_code: u8, message: Str) -> u8 {
  io.report(exit_code, "unlock: {system.unquoted_line(message)}")
}

fn main() -> u8 {
  options = cli.read<Options>("unlock") catch e { return cli.report(e) }
  steps = read_steps(options) catch e {
    return match e {
      io.Error(error) => report(2, "{error}")
      script.Mistake(mistake) => report(2, "line {mistake.line_number}: {mistake.problem.message}")
    }
  }

  is_healthy = run(options.folder.path(), options.logs, steps) catch e {
    return match e {
      io.Error(error) => report(1, "{error}")
      storage.Damaged(damaged) => report(1, "the database's file {damaged.file_name} is damaged")
      storage.AheadOfCheckpoint(ahead) => report(
        1,
        "either {ahead.file_name} isn't the database's, or the checkpoint is missing or out of date",
      )
      OutputLost(lost) => report(3, "the output is incomplete: {lost.cause}")
    }
  }

  if is_healthy { 0 } else { report(1, "a disk error made a log fail") }
}
