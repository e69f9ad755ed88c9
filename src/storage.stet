// The files in a database's folder:
//
//   checkpoint     the rows as they stood when generation G began
//   log-G-N        log N of generation G, with a frame for each commit
//   log-G-N.end    a failed log's seal, which says how much of it counts until it's repaired
//
// Each start begins a new generation with empty logs. So a discarded commit is never judged twice,
// and nothing is built on bytes that recovery could read but that were never synced.
import bytes { Anywhere, Bytes }
import io
import ./durability { CommitNumber, LogNumber }
import ./frames { Position }
import ./recovery { Verdict }
import ./transaction { Commit }
import ./versions { Rows }

const checkpoint_name = "checkpoint"
const seal_suffix = ".end"

pub data Checkpoint { generation: Size, log_count: Size, last_commit: CommitNumber, rows: Rows }
data Seal { size: Size }

Checkpoint is Bytes
Seal is Bytes

// A file isn't as any crash could have left it.
pub data Damaged { file_name: Text }

// A file has the name of a log or a seal that's newer than the checkpoint. There's no telling which
// of the two is out of place.
pub data AheadOfCheckpoint { file_name: Text }

pub data Report { verdicts: List<Verdict>, torn_logs: List<LogNumber> }

fn log_name(generation: Size, log: LogNumber) -> Text { "log-{generation}-{log}" }

// Whether the program gives this name to one of that generation's files. The first generation is 1.
spec fn is_file_of(generation: Size, file_name: Str) -> Bool {
  generation >= 1 and any log: LogNumber {
    file_name == log_name(generation, log)
      or file_name == "{log_name(generation, log)}{seal_suffix}"
  }
}

// Returns none unless this is the name of a log or a seal.
fn generation_of(file_name: Str) -> Size? {
  claim if result is some(generation) { is_file_of(generation, file_name) }

  name = file_name.trim_suffix(seal_suffix)
  (first, some(second)) = (try name.strip_prefix("log-")).cut('-') else return none
  generation = try Size.of(try first.parse_digits(10))
  log = try LogNumber.of(try second.parse_digits(10))

  // Another spelling, such as log-01-07, is somebody else's file.
  if generation >= 1 and name == log_name(generation, log) { generation } else { none }
}

// Changes no file. What it returns isn't durable until it has been passed to `begin_generation`.
pub fn recover(folder: io.Folder) -> (Checkpoint, Report) {
  // It replays every log that the checkpoint names, each in its own place.
  claim if succeeds { recovery.replay called }
  claim before recovery.replay(_, logs) {
    last read_checkpoint returned checkpoint
      and logs.size == checkpoint.log_count
      and every log, commits in logs {
        any read_log(_, name) returned found {
          name == log_name(checkpoint.generation, log) and found.0 == commits
        }
      }
  }

  var state = read_checkpoint(folder)
  refuse_files_ahead_of(folder, state)

  var logs = List<List<Commit>>(), torn_logs = List<LogNumber>()
  for log in 0..state.log_count {
    (commits, is_torn) = read_log(folder, log_name(state.generation, log))
    if commits.last() is some(commit) { state.last_commit = max(state.last_commit, commit.number) }
    if is_torn { torn_logs.push(log) }
    logs.push(commits)
  }

  verdicts = recovery.replay(edit state.rows, logs)
  (state, Report { verdicts, torn_logs })
}

fn read_checkpoint(folder: io.Folder) -> Checkpoint {
  read_record<Checkpoint>(folder, checkpoint_name)
    else Checkpoint { generation: 0, log_count: 0, last_commit: 0, rows: Rows() }
}

// Logs are only written once their checkpoint is durable.
fn refuse_files_ahead_of(folder: io.Folder, checkpoint: Checkpoint) {
  for entry in folder.list() {
    if generation_of(entry.name) is some(generation)
        and generation > checkpoint.generation
        and entry.stat.size > 0 {
      fail AheadOfCheckpoint { file_name: entry.name }
    }
  }
}

fn read_log(folder: io.Folder, file_name: Str) -> (List<Commit>, Bool) {
  var written = folder.read(file_name)
  seal = read_record<Seal>(folder, "{file_name}{seal_suffix}")
  if seal is some(sealed) { written.truncate(sealed.size) }

  (commits, is_torn) = parse_log(file_name, written) else fail Damaged { file_name }
  if seal is some(sealed) and (is_torn or written.size < sealed.size) { fail Damaged { file_name } }
  (commits, is_torn)
}

// Returns the commits that come before any tear, and whether there's a tear. Returns none if a
// record is missing or spoiled in a way that no crash could explain.
fn parse_log(file_name: Str, written: [u8]) -> (List<Commit>, Bool)? {
  var commits = List<Commit>(), end = 0, searched_to = 0
  while frames.find(file_name, written, searched_to) is some(frame) {
    // A crash can't move a frame, so a record ahead of this one was cut out.
    if frame.has_moved_up() { return none }

    // A crash can tear any part of the last flush, but nothing that had been synced.
    if frame.follows_sync_of(end) { return none }

    if frame.start == end {
      commit = try bytes.try_decode<Commit>(frame.payload)

      // A copy of an earlier record could stand in for a missing one, and leave the rest in place.
      if commits.last() is some(previous) and commit.number <= previous.number { return none }
      commits.push(commit)
      end = frame.end
    }

    searched_to = max(end, frame.start + 1)
  }

  (commits, end < written.size)
}

// Returns none if there's no such file.
fn read_record<T: Bytes<Anywhere> + Owned>(folder: io.Folder, file_name: Str) -> T? {
  written = folder.read(file_name) catch io.Error { reason: :missing, .. } { return none }
  payload = frames.read_one(file_name, written) else fail Damaged { file_name }
  some(bytes.try_decode<T>(payload) else fail Damaged { file_name })
}

fn save_record<T: Bytes<Anywhere>>(folder: io.Folder, file_name: Str, record: T) {
  claim if succeeds { io.Folder.save(durable: true) returned _ }

  folder.save(file_name, frames.write_one(file_name, bytes.encode(record)))
}

pub type LogFile { pub readonly name: Text, file: io.File, synced_size: Size = 0 }

// Saves the rows, and returns that many empty logs in place of the old ones. Until the checkpoint
// has been replaced, a crash comes back to the old generation.
pub fn begin_generation(folder: io.Folder, checkpoint: Checkpoint) -> List<LogFile> {
  claim if succeeds {
    save_record<Checkpoint>(_, checkpoint_name, checkpoint) returned _
  }

  // It only removes the logs and seals of earlier generations, and only once the rows are safe.
  claim before io.Folder.remove(_, name, _) {
    io.Folder.save(durable: true) returned _
      and any earlier in 0..checkpoint.generation { is_file_of(earlier, name) }
  }

  var logs = List<LogFile>()
  for log in 0..checkpoint.log_count {
    name = log_name(checkpoint.generation, log)
    logs.push(LogFile { name, file: folder.open_to_write(name) })
  }

  save_record(folder, checkpoint_name, checkpoint)
  for name in folder.list_names() {
    if generation_of(name) is some(generation) and generation < checkpoint.generation {
      folder.remove(name, durable: false)
    }
  }

  logs
}

// Returns the bytes that the next flush would write for these commits. With `tears_last`, they stop
// halfway through the last one's record.
pub fn LogFile.encode(self, commits: [Commit], tears_last: Bool = false) -> List<u8> {
  var framed = List<u8>(), offset = 0
  for commit in commits {
    offset = framed.size
    position = Position { flush_start: u64(@synced_size), offset: u64(offset) }
    frames.append(edit framed, @name, position, bytes.encode(commit))
  }

  if tears_last { framed.truncate((offset + framed.size) / 2) }
  framed
}

pub fn LogFile.write_without_sync(self, framed: [u8]) { @file.write_at(@synced_size, framed) }

// After a failure, any part of these commits may be on the disk, so the log has to be sealed.
pub fn LogFile.flush(edit self, commits: [Commit]) {
  claim before io.File.sync(_) { io.File.write_at returned _ }
  claim if succeeds { io.File.sync returned _ }
  claim if fails { @synced_size == old @synced_size }

  framed = @encode(commits)
  @write_without_sync(framed)
  @file.sync()
  @synced_size += framed.size
}

// Makes recovery ignore whatever follows the last good flush. It doesn't rely on the failed file.
pub fn LogFile.seal(self, folder: io.Folder) {
  claim if succeeds { io.Folder.save(durable: true) returned _ }

  save_record(folder, "{@name}{seal_suffix}", Seal { size: @synced_size })
}

// Cuts a sealed log back to its last good flush, and only then unseals it. So wherever this stops,
// recovery reads the same commits.
pub fn LogFile.repair(edit self, folder: io.Folder) {
  claim before io.Folder.remove(_, name, _) {
    name == "{(old self).name}{seal_suffix}"
      and io.File.resize(size: (old self).synced_size) returned _
      and after io.File.resize(_, _) returned _ { io.File.sync returned _ }
  }

  claim if succeeds { io.Folder.remove(durable: true) returned _ }

  @file = folder.open_to_write(@name, create: false)  // A failed sync spoils the old handle.
  lost_size = Size.of(@file.size() - @synced_size) else fail @file.error(:changed)

  // A block that's freed can reappear when a later sync fails, so it mustn't hold a lost commit.
  @write_without_sync(List.filled(lost_size, u8(0)))
  @file.sync()

  @file.resize(@synced_size)
  @file.sync()
  folder.remove("{@name}{seal_suffix}")
}
