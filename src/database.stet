// The engine together with its files. Nothing is written until the caller asks for a flush.
import io
import ./durability { CommitNumber, LogNumber }
import ./engine { Engine, Event, LogCount, Request }
import ./storage { Checkpoint, LogFile, Report }
import ./transaction { Commit }
import ./versions { Rows }

pub type Notice =
  | engine(Event)
  | recovered(Report)
  | disk_error(LogNumber, io.Error)
  | already_failed(LogNumber)
  | needs_no_repair(LogNumber)
  | cut_off(LogNumber, written: List<CommitNumber>, unwritten: List<CommitNumber>)
  | killed(unanswered_sessions: List<Text>)

// How far a log has got when a kill comes: this many queued commits, and perhaps half of the next.
pub data Cut { whole_commits: Size, tears_next: Bool = false }

// All that a kill replaces.
type Run { generation: Size, engine: Engine, logs: List<LogFile> }
  claim not @engine.is_cascading

pub type Database {
  folder: io.Folder,
  lock: io.Lock,
  run: Run,
  notices: List<Notice>,
  pub readonly has_met_disk_error: Bool = false,
}

// Creates the database or recovers it. Fails with `busy` if another process has it open.
pub fn Database.open(path: Path, log_count: LogCount) -> Database {
  folder = io.Folder.open_or_create(path)
  lock = folder.lock(wait: 0s)
  (run, report) = start(folder, log_count, last_commit: 0, interrupted: Set())
  Database { folder, lock, run, notices: [:recovered(report)] }
}

// `last_commit` is the highest number that the caller knows of, though the files may have lost it.
fn start(
  folder: io.Folder,
  log_count: LogCount,
  last_commit: CommitNumber,
  take interrupted: Set<Text>,
) -> (Run, Report) {
  // The engine takes its first rows for durable, though recovery may have read unsynced bytes.
  claim before Engine.new(rows, _, _, _) {
    last storage.begin_generation(_, saved) returned _ and saved.rows == rows
  }

  var (state, report) = storage.recover(folder)
  state.generation += 1
  state.log_count = log_count
  state.last_commit = max(state.last_commit, last_commit)
  logs = storage.begin_generation(folder, state)

  engine = Engine.new(take state.rows, log_count, state.last_commit, interrupted)
  (Run { generation: state.generation, engine, logs }, report)
}

// Returns what has happened since the last call, which includes the replies.
pub fn Database.take_notices(edit self) -> List<Notice> {
  @collect_events()
  replace(edit @notices, [])
}

fn Database.collect_events(edit self) {
  for event in take @run.engine.take_events() { @notices.push(:engine(event)) }
}

fn Database.note(edit self, take notice: Notice) {
  @collect_events()
  @notices.push(notice)
}

pub fn Database.durable_rows(self) -> Rows { @run.engine.durable_rows() }

pub fn Database.submit(edit self, session: Str, take request: Request) {
  @run.engine.submit(session, request)
}

// The log's oldest queued commits, or all of them if there's no limit.
fn Database.queued(self, log: LogNumber, limit: Size?) -> List<Commit> {
  queue = @run.engine.queues[log]
  List.filled_by(min(queue.size, limit else queue.size), at => queue[at])
}

// A write or a sync that goes wrong fails the log. The call itself only fails if the log can't be
// sealed either. Nobody can then be told how its commits ended, so drop the database.
pub fn Database.flush(edit self, log: LogNumber, limit: Size? = none) {
  // The engine hears of the very commits that were synced, in the log whose file they went to.
  claim before Engine.mark_flushed(engine, flushed_log, count) {
    last LogFile.flush(file, commits) returned _
      and file.name == (old self).run.logs[flushed_log].name
      and commits == engine.queues[flushed_log].items()[..count]
  }

  if @run.engine.horizon.has_failed(log) {
    @note(:already_failed(log))
    return
  }

  commits = @queued(log, limit)
  if commits.is_empty() { return }
  @run.logs[log].flush(commits) catch e {
    @has_met_disk_error = true
    @note(:disk_error(log, e))
    @seal_failed_log(log)
    return
  }

  @run.engine.mark_flushed(log, commits.size)
}

// Flushes until nothing is queued. One pass may not do, since a log that fails lets waiters commit.
pub fn Database.flush_all(edit self) {
  while @run.engine.queues.find_where(queue => not queue.is_empty()) is some(log) { @flush(log) }
}

// Acts out the worst way for a log to fail: its commits reach the file, and then the sync fails.
pub fn Database.fail_log(edit self, log: LogNumber) {
  if @run.engine.horizon.has_failed(log) {
    @note(:already_failed(log))
    return
  }

  file = @run.logs[log]
  file.write_without_sync(file.encode(@queued(log, none)))
  @seal_failed_log(log)
}

fn Database.seal_failed_log(edit self, log: LogNumber) {
  claim before Engine.mark_failed(_, failed_log) {
    last LogFile.seal(file, _) returned _ and file.name == (old self).run.logs[failed_log].name
  }

  @run.logs[log].seal(@folder)
  @run.engine.mark_failed(log)
}

// Puts a failed log back in service. If the disk fails here, drop the database.
pub fn Database.repair_log(edit self, log: LogNumber) {
  claim before Engine.mark_repaired(_, repaired_log) {
    last LogFile.repair(file, _) returned _ and file.name == (old self).run.logs[repaired_log].name
  }

  claim if succeeds { not @run.engine.horizon.has_failed(log) }

  if not @run.engine.horizon.has_failed(log) {
    @note(:needs_no_repair(log))
    return
  }

  @run.logs[log].repair(@folder)
  @run.engine.mark_repaired(log)
}

// Acts out a kill in the middle of the logs' writes, and then recovers the rows from the files
// alone. A log that has no cut writes nothing more. A session that's in mid-transaction skips the
// rest.
pub fn Database.kill(edit self, cuts: Map<LogNumber, Cut>) {
  // Just those that were in mid-transaction are left skipping, and a later kill will find them too.
  claim if succeeds {
    every name: Text {
      @run.engine.is_skipping(name) == (old self).run.engine.is_mid_transaction(name)
        and @run.engine.is_mid_transaction(name) == @run.engine.is_skipping(name)
    }
  }

  for log in 0..@run.logs.size { @cut_off(log, cuts.get(log) else Cut { whole_commits: 0 }) }
  @note(:killed(@run.engine.unanswered_sessions()))

  interrupted = @run.engine.take_interrupted()
  (run, report) = start(@folder, @run.logs.size, @run.engine.last_commit, interrupted)
  @run = run
  @note(:recovered(report))
}

fn Database.cut_off(edit self, log: LogNumber, cut: Cut) {
  commits = @queued(log, none)
  if commits.is_empty() { return }

  file = @run.logs[log]
  whole = commits.first_items(cut.whole_commits)
  rest = commits[whole.size..]
  framed = if cut.tears_next and not rest.is_empty() {
    file.encode(commits[..whole.size + 1], tears_last: true)
  } else {
    file.encode(whole)
  }

  file.write_without_sync(framed)
  @note(:cut_off(log, whole.map(commit => commit.number), rest.map(commit => commit.number)))
}

// Aborts the open transactions and flushes the rest, so that every session has all its replies.
pub fn Database.settle(edit self) {
  @run.engine.abandon_open_transactions()
  @flush_all()
}

// Leaves only a checkpoint of what's durable, so `settle` first.
pub fn Database.close(take self) {
  _ = storage.begin_generation(@folder, Checkpoint {
    generation: @run.generation + 1,
    log_count: 0,
    last_commit: @run.engine.last_commit,
    rows: @durable_rows(),
  })
}
