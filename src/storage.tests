import codec
import random
import system { FakeDisk }
import ./samples { commit }

with Fs, Disk, FileInfo, FileControl = FakeDisk.new()

fn db() -> io.Folder { io.Folder.open_or_create("db") }

fn empty_log() -> LogFile {
  first = Checkpoint { generation: 1, log_count: 1, last_commit: 0, rows: Rows() }
  begin_generation(db(), first).pop() else panic("there's one log")
}

fn log_with_two_flushes() -> LogFile {
  var log = empty_log()
  log.flush([commit(1)])
  log.flush([commit(2)])
  log
}

test "flushed commits survive a power cut" {
  _ = log_with_two_flushes()
  Disk.restart(each(0..10))
  (state, report) = recover(db())
  expect state.rows.get("x") == "2" and state.last_commit == 2 and report.torn_logs.is_empty()
}

test "a whole commit that wasn't synced is kept, unless its log was sealed" {
  log = log_with_two_flushes()
  log.write_without_sync(log.encode([commit(3)]))
  expect recover(db()).0.rows.get("x") == "3"
  log.seal(db())
  expect recover(db()).0.rows.get("x") == "2"
}

test "a new generation removes the old logs and seals, and no other file" {
  log_with_two_flushes().seal(db())
  io.save("db/log-of-mine", "hello")
  _ = begin_generation(db(), Checkpoint { ..recover(db()).0, generation: 2 })
  expect io.list_names("db") == ["checkpoint", "log-2-0", "log-of-mine"]
  expect recover(db()).0.rows.get("x") == "2"
}

test "each log and seal is known by its name" (generation: Size, log: LogNumber) {
  name = log_name(generation, log) + each("", seal_suffix)
  expect generation_of(name) == if generation == 0 { none } else { some(generation) }
}

test "a damaged file is refused" {
  log_with_two_flushes().seal(db())
  name = each("checkpoint", "log-1-0", "log-1-0.end")
  if each(true, false) { Fs.files["db/{name}"][5] ^= 1 } else { Fs.files["db/{name}"].clear() }
  expect recover(db()) fails Damaged { .. }
}

test "damage to any byte before an unsealed log's last flush is refused" {
  var log = log_with_two_flushes()
  last_flush_start = log.synced_size
  log.flush([commit(3), commit(4)])
  for at in 0..last_flush_start {
    Fs.files["db/log-1-0"][at] ^= 1
    expect recover(db()) fails Damaged { file_name: "log-1-0" }
    Fs.files["db/log-1-0"][at] ^= 1
  }
}

// Commit 1 is flushed alone, and then 2 and 3 together. Returns the log and where each record ends.
fn three_records() -> (List<u8>, List<Size>) {
  var log = empty_log()
  log.flush([commit(1)])
  first_end = log.synced_size
  second_end = first_end + log.encode([commit(2)]).size
  log.flush([commit(2), commit(3)])
  (io.read("db/log-1-0"), [first_end, second_end, log.synced_size])
}

test "a log that's cut anywhere gives the whole records before the cut" {
  (written, ends) = three_records()
  for size in 0..=written.size {
    (commits, is_torn) = parse_log("log-1-0", written[..size]) else panic("it's only torn")
    expect commits.size == ends.count(end => end <= size)
    expect is_torn == (size > 0 and not ends.has(size))
  }
}

test "a bad byte is a tear in the last flush, and damage before that" {
  (written, ends) = three_records()
  for at in 0..written.size {
    var spoiled = copy written
    spoiled[at] ^= 0x80
    expect parse_log("log-1-0", spoiled)?.0.size
      == if at < ends[0] { none } else { some(ends.count(end => end <= at)) }
  }
}

test "a flush that's torn in its last record is the start of the whole flush" {
  log = log_with_two_flushes()
  commits = List.filled_by(each(1, 2), at => commit(3 + at))
  torn = log.encode(commits, tears_last: true)
  expect log.encode(commits).starts_with(torn)

  log.write_without_sync(torn)
  (state, report) = recover(db())
  expect state.last_commit == 1 + commits.size and report.torn_logs == [0]
}

// A power cut may keep the end of a write, and lose its start.
test "a hole in the last flush is a tear, even with a whole commit after it" {
  var log = log_with_two_flushes()
  last_flush_start = log.synced_size
  log.flush([commit(3), commit(4)])
  Fs.files["db/log-1-0"][last_flush_start] = 0
  (state, report) = recover(db())
  expect state.rows.get("x") == "2" and report.torn_logs == [0]
}

test "damage to a sealed log's last flush is refused" {
  log = log_with_two_flushes()
  log.seal(db())
  Fs.files["db/log-1-0"][log.synced_size - 1] ^= 1
  expect recover(db()) fails Damaged { file_name: "log-1-0" }
}

test "a sound frame that holds something else is refused" {
  log_with_two_flushes().seal(db())
  name = each("checkpoint", "log-1-0", "log-1-0.end")
  if name == "log-1-0" { io.remove("db/log-1-0.end") }
  Fs.files["db/{name}"] = frames.write_one(name, [])
  expect recover(db()) fails Damaged { file_name } and file_name == name
}

test "a missing checkpoint or log isn't taken for an empty one" {
  _ = log_with_two_flushes()
  if each(true, false) {
    io.remove("db/checkpoint")
    expect recover(db()) fails AheadOfCheckpoint { file_name: "log-1-0" }
  } else {
    io.remove("db/log-1-0")
    expect recover(db()) fails io.Error { reason: :missing, .. }
  }
}

test "a stray file never gets another one blamed, whatever it's called" {
  _ = log_with_two_flushes()
  _ = begin_generation(db(), Checkpoint { ..recover(db()).0, generation: 2 })
  generation = each(0, 1, 2, 3, 2026)
  log = each(0, 1, 12)
  name = log_name(generation, log) + each("", seal_suffix)
  io.save("db/{name}", "my notes")
  files = copy Fs.files
  if generation > 2 {
    expect recover(db()) fails AheadOfCheckpoint { file_name } and file_name == name
  } else if name == "log-2-0.end" {
    expect recover(db()) fails Damaged { file_name } and file_name == name
  } else {
    expect recover(db()).0.rows.get("x") == "2"
  }

  expect Fs.files == files
}

// Commits 3 and 4 are in the file, but their sync has failed, and may or may not have saved them.
fn failed_log() -> LogFile {
  var log = log_with_two_flushes()
  Disk.failing_syncs = 1
  Disk.false_sync_failures = each(0, 1)
  expect log.flush([commit(3), commit(4)]) fails io.Error { .. }
  Disk.lose_added_bytes()
  log.seal(db())
  log
}

fn recovered_numbers() -> List<CommitNumber> {
  recover(db()).1.verdicts.map(verdict => verdict.number)
}

test "a repaired log goes on from its last good flush, with no trace of what it lost" {
  var log = failed_log()
  log.repair(db())
  log.flush([commit(5)])
  Disk.restart(each(0..10))
  expect recovered_numbers() == [1, 2, 5] and recover(db()).1.torn_logs.is_empty()
  expect io.list_names("db") == ["checkpoint", "log-1-0"]
}

test "a repair that's stopped at any point loses no commit, and brings none back" {
  var log = failed_log()
  delay = each(0..=10)
  if each(true, false) { Disk.power_loss_after = delay } else { Disk.failing_changes = [delay] }
  log.repair(db()) catch _ { expect delay < 10 }
  Disk.failing_changes = []
  Disk.restart(each(0..10))
  expect recovered_numbers() == [1, 2] and recover(db()).1.torn_logs.is_empty()
}

test "a lost commit doesn't come back with a block that its repair freed" {
  var log = log_with_two_flushes(), filler = commit(3)
  while log.synced_size + log.encode([filler]).size < 4096 { filler.session.push('n') }
  log.flush([filler])
  log.write_without_sync(log.encode([commit(4)]))
  log.file.sync()  // The system may write it out at any time.
  log.seal(db())

  Disk.shows_freed_blocks = true
  log.repair(db())
  Disk.failing_syncs = 1
  expect log.flush([commit(5)]) fails io.Error { .. }
  Disk.restart(each(0..10))
  expect not recovered_numbers().has(4)
}

test "a repair doesn't hide that a failed log has been cut short" {
  var log = log_with_two_flushes()
  log.seal(db())
  Fs.files["db/log-1-0"].pop()
  expect log.repair(db()) fails io.Error { reason: :changed, .. }
  expect recover(db()) fails Damaged { file_name: "log-1-0" }
}

// A record in a log, and which flush wrote it. The first holds commit 1, and so on.
data Written { bytes: List<u8>, flush: Int }

// Flushes a few commits at a time, and sometimes loses one and is repaired in between.
fn random_log(edit rng: random.Rng) -> (LogFile, List<Written>) {
  var log = empty_log(), records = List<Written>()
  for flush in 0..1 + rng.below(4) {
    if rng.below(4) == 0 {
      log.write_without_sync(log.encode([commit(99)]))
      log.seal(db())
      log.repair(db())
    }

    commits = List.filled_by(1 + rng.below(3), at => commit(records.size + at + 1))
    framed = log.encode(commits)
    for at in 0..commits.size {
      start = log.encode(commits[..at]).size
      records.push(Written { bytes: framed[start..log.encode(commits[..at + 1]).size], flush })
    }

    log.flush(commits)
  }

  (log, records)
}

test "a log is refused if any record is cut out ahead of one that's left" (seed: u32) {
  var rng = random.new(seed), bytes = List<u8>(), left = List<CommitNumber>()
  (log, records) = random_log(edit rng)
  for at, record in records {
    if rng.below(3) == 0 { continue }
    bytes.extend(record.bytes)
    left.push(at + 1)
  }

  is_sealed = each(false, true)
  if is_sealed {
    bytes.extend(log.encode([commit(records.size + 1)]))
    log.seal(db())
  }

  Fs.files["db/log-1-0"] = bytes
  lacks_a_record = left.any(number => number > left.size)
  if lacks_a_record or (is_sealed and left.size < records.size) {
    expect recover(db()) fails Damaged { file_name: "log-1-0" }
  } else {
    expect recovered_numbers() == left
  }
}

type Filler = zeros | first_half | second_half | another_record

test "nothing is kept after a missing record, whatever is in its place" (seed: u32) {
  var rng = random.new(seed), records = random_log(edit rng).1
  if records.size == 1 { return }
  missing = rng.below(records.size - 1)
  lost = copy records[missing]
  filler = each(Filler.all)
  records[missing].bytes = match filler {
    :zeros => List.filled(lost.bytes.size, u8(0))
    :first_half => copy lost.bytes[..lost.bytes.size / 2]
    :second_half => copy lost.bytes[lost.bytes.size / 2..]
    :another_record => records[(missing + 1 + rng.below(records.size - 1)) % records.size].bytes
  }

  Fs.files["db/log-1-0"] = records.flat_map(record => record.bytes)
  could_be_crash = filler is :zeros and lost.flush == records.last()?.flush
  if could_be_crash {
    expect recovered_numbers() == List.filled_by(missing, at => at + 1)
  } else {
    expect recover(db()) fails Damaged { file_name: "log-1-0" }
  }
}

// What the program left before frames had offsets: four transfers of 100 in all, two to a flush.
const old_checkpoint = "ff554c31200cbf5e00000000000000000d00000000000000843604c0577465af9901000160"

const old_records: List<Text> = [
  "ff554c31d2d1d96100000000000000001d00000000000000843113834c766ba88fa102949179a043313030416181d7da4101014174",
  "ff554c31a5bbe67500000000000000002100000000000000843113834c766ba88fa202949179a04237304161423330416281d7da4102024174",
  "ff554c3106b3a06e6e000000000000002100000000000000843113834c766ba88fa202949179a04232304162423130416381d7da4103034174",
  "ff554c31fe165bdd6e000000000000001f00000000000000843113834c766ba88fa202949179a0413541634135416481d7da4104044174",
]

fn restore_old_database(numbers: [CommitNumber]) {
  log = numbers.map(number => old_records[number - 1]).join("")
  Fs.files["db/checkpoint"] = codec.from_hex(old_checkpoint) else panic("it's hex")
  Fs.files["db/log-1-0"] = codec.from_hex(log) else panic("it's hex")
}

test "a database from before frames had offsets still opens" {
  restore_old_database([1, 2, 3, 4])
  (state, report) = recover(db())
  expect state.rows == Map.of_pairs([("a", "70"), ("b", "20"), ("c", "5"), ("d", "5")])
  expect report.torn_logs.is_empty()
}

test "a log without offsets is refused if a record is missing before its last flush" {
  left: List<CommitNumber> = each([2, 3, 4], [1, 3, 4], [3, 4], [1, 4], [1, 3], [4])
  restore_old_database(left)
  expect recover(db()) fails Damaged { file_name: "log-1-0" }
}
