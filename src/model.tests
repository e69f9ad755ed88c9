// Compares the database with a slow model of SPEC.md and NOTES.md, which keeps the whole graph of
// dependencies, and the whole graph of who waits for whom.
import random
import system { FakeDisk }
import ./database { Cut, Database }
import ./engine { Request }
import ./key_range { KeyRange, Target }
import ./outbox { AbortReason, Answer, Row }
import ./transaction { Operation }

with Fs, Disk, FileInfo, FileControl = FakeDisk.new()

const names: List<Text> = ["ann", "bob", "cat", "dan"]
const keys: List<Text> = ["w", "x", "y", "z"]
const bounds: List<Text> = ["w", "x", "y", "z", "~"]
const log_counts: List<Int> = [1, 2, 3, 3, 4, 5, 9, 70]

// What's locked, or asked for. In these runs, ranges only overlap if they share one of `keys`.
data Lock { keys: List<Text>, is_write: Bool }

fn Lock.overlaps(self, other: Lock) -> Bool { @keys.any(key => other.keys.has(key)) }

fn Lock.clashes(self, other: Lock) -> Bool { @overlaps(other) and (@is_write or other.is_write) }

data Work {
  sources: Set<Int> = Set(),       // The commits whose writes it read or overwrote.
  found: Map<Text, Int?> = Map(),  // The one that it found first at each key.
  locks: List<Lock> = [],
  writes: Map<Text, Text?> = Map(),
}

data Wait { name: Text, lock: Lock, since: Int }
type Place = queued | in_file | gone
data Logged { log: Int, work: Work, place: Place = :queued }

// A cascade has no answer of its own, since it only tells of what was lost.
data Owed { answer: Answer?, sources: Set<Int> }

data Model {
  log_count: Int,
  commits: List<Logged> = [],  // Commit N is at N - 1.
  commits_before_start: Int = 0,
  open: Map<Text, Work> = Map(),
  mid_transaction: Set<Text> = Set(),  // Who has sent a request since their last commit or abort.
  skipping: Set<Text> = Set(),
  leaving: Set<Text> = Set(),  // Who is to be rolled back, once all that they sent has run.
  owed: Map<Text, List<Owed>> = Map(),
  failed_logs: Set<Int> = Set(),
  backlogs: Map<Text, List<Request>> = Map(),
  waits: List<Wait> = [],  // For all keys, first in line first.
  clock: Int = 0,
  runnable: List<Text> = [],
  blocked: List<(Text, Target)> = [],  // Who has had to wait for what, since the last check.
  exposed: List<(Text, Text, Int)> = [],  // Who has used which key of an undurable commit.
  skipped: List<Text> = [],  // Whose requests have been skipped since then.
  unanswered: List<Text> = [],  // Who has been left with no answer by a `kill` since then.
}

fn Model.durable(self) -> Set<Int> {
  var durable = Set<Int>()
  for at, commit in @commits {
    if commit.place == :in_file and durable.has_all(commit.work.sources) { durable.add(at + 1) }
  }

  durable
}

fn Model.lost(self) -> Set<Int> {
  var lost = Set<Int>()
  for at, commit in @commits {
    if commit.place == :gone or lost.has_any(commit.work.sources) { lost.add(at + 1) }
  }

  lost
}

fn Model.rows(self) -> Map<Text, Text> {
  var rows = Map<Text, Text>()
  for number in @durable() {
    for key, value in @commits[number - 1].work.writes {
      if value is some(text) { rows[key] = text } else { rows.swap_remove(key) }
    }
  }

  rows
}

// The sessions that hold a clashing lock, or are ahead in the line for one.
fn Model.blockers(self, at: Int) -> List<Text> {
  wait = @waits[at]
  var blockers = List<Text>()
  for ahead in @waits[..at] {
    is_passed = @open[wait.name].locks.any(own => own.clashes(ahead.lock))
    if ahead.lock.clashes(wait.lock) and not is_passed { blockers.push(ahead.name) }
  }

  for name, work in @open {
    if name != wait.name and work.locks.any(lock => lock.clashes(wait.lock)) { blockers.push(name) }
  }

  blockers
}

fn Model.place_in_line(self, name: Str) -> Int? { @waits.find_where(wait => wait.name == name) }

fn Model.waits_for_itself(self, name: Str) -> Bool {
  var reached = Set<Text>()
  for _ in names {
    for at, wait in @waits {
      if wait.name == name or reached.has(wait.name) { reached.extend(@blockers(at)) }
    }
  }

  reached.has(name)
}

fn Model.grant(edit self, at: Int) {
  wait = @waits.remove(at)
  @open[wait.name].locks.push(wait.lock)
}

// Ends the transaction, and hands its keys on, whatever the disk has done.
fn Model.unlock(edit self, name: Str) -> Work {
  work = @open.swap_remove(name) else panic("it's open")
  var given_up = copy work.locks, freed = List<Wait>()
  if @place_in_line(name) is some(at) { given_up.push(@waits.remove(at).lock) }
  for wait in copy @waits {
    if @place_in_line(wait.name) is some(at) and @blockers(at).is_empty() {
      freed.push(wait)
      @grant(at)
    }
  }

  for lock in given_up {
    for wait in freed.sorted_by(each_wait => each_wait.since) {
      if wait.lock.overlaps(lock) { @runnable.push(wait.name) }
    }

    freed.retain(wait => not wait.lock.overlaps(lock))
  }

  work
}

fn Model.submit(edit self, name: Str, request: Request) {
  if request is :access(_, _) | :scan(_, _) {
    @mid_transaction.add(name)
  } else {
    @mid_transaction.swap_remove(name)
  }

  @backlogs.get_or_insert(name, []).push(request)
  @runnable.push(name)
  @run_sessions()
}

fn Model.run_sessions(edit self) {
  while not @runnable.is_empty() {
    name = @runnable.remove(0)
    while @place_in_line(name) is none and not @backlogs[name].is_empty() {
      @run(name, @backlogs[name][0])
      if @place_in_line(name) is none { _ = @backlogs[name].remove(0) }
    }

    if @leaving.has(name) and @backlogs[name].is_empty() and @open.has(name) {
      @abort(name, :requested)
    }
  }
}

fn Model.run(edit self, name: Str, request: Request) {
  if @skipping.has(name) {
    if request is :commit(_) | :abort { @skipping.swap_remove(name) }
    @skipped.push(name)
    return
  }

  if not @open.has(name) { @open[name] = Work {} }
  match request {
    :access(key, operation) => if @lock(name, :key(key), is_write: operation != :get) {
      @access(name, key, operation) catch reason { @abort_and_skip(name, reason) }
    }
    :scan(range, limit) => if @lock(name, :range(range), is_write: false) {
      @scan(name, range, limit)
    }
    :commit(log) => @commit(name, log)
    :abort => @abort(name, :requested)
  }
}

fn keys_of(target: Target) -> List<Text> {
  match target {
    :key(key) => [key]
    :range(range) => keys.filter(key => range.has(key))
  }
}

// Returns whether it was granted.
fn Model.lock(edit self, name: Str, target: Target, is_write: Bool) -> Bool {
  lock = Lock { keys: keys_of(target), is_write }
  at = if is_write and @open[name].locks.any(own => own.overlaps(lock)) { 0 } else { @waits.size }
  @clock += 1
  @waits.insert(at, Wait { name, lock, since: @clock })
  if @blockers(at).is_empty() {
    @grant(at)
    return true
  }

  if @waits_for_itself(name) {
    _ = @waits.remove(at)
    @abort_and_skip(name, :deadlock)
  } else {
    @blocked.push((name, target))
  }

  false
}

// The newest commit that wrote the key and isn't lost.
fn Model.last_writer(self, key: Str) -> Int? {
  lost = @lost()
  for at, commit in reverse @commits {
    if commit.work.writes.has(key) and not lost.has(at + 1) { return at + 1 }
  }

  none
}

// Returns the value that the transaction sees, and makes it depend on that.
fn Model.look(edit self, name: Str, key: Str) -> Text? {
  source = @last_writer(key)
  if source is some(number) and not @durable().has(number) { @exposed.push((name, key, number)) }
  var value: Text? = if source is some(number) {
    @commits[number - 1].work.writes[key]
  } else {
    none
  }

  edit work = @open[name]
  if not work.found.has(key) { work.found[key] = source }
  if source is some(number) { work.sources.add(number) }
  if work.writes.get(key) is some(own) { value = own }
  value
}

fn Model.scan(edit self, name: Str, range: KeyRange, limit: Int?) {
  var rows = List<Row>()
  for key in keys_of(:range(range)) {
    if @look(name, key) is some(value) { rows.push(Row { key, value }) }
    if rows.size == limit { break }
  }

  @owe(name, :rows(range, rows), @open[name].sources)
}

fn Model.access(edit self, name: Str, key: Str, operation: Operation) {
  var value = @look(name, key)
  edit work = @open[name]
  match operation {
    :get => {}
    :put(text) => work.writes[key] = text
    :delete => work.writes[key] = none
    :add(amount) => {
      number = (value else "0").to_int() else fail AbortReason.not_a_number(key)
      if number > Int.max_value() - amount { fail AbortReason.overflow(key) }
      value = "{number + amount}"
      work.writes[key] = value
    }
  }

  if operation is :get | :add(_) { @owe(name, :value(key, value), work.sources) }
}

fn Model.owe(edit self, name: Str, answer: Answer?, sources: Set<Int>) {
  @owed.get_or_insert(name, []).push(Owed { answer, sources })
}

// A cascade has no reason.
fn Model.abort(edit self, name: Str, reason: AbortReason?) {
  work = @unlock(name)
  @owe(name, reason.map(given => Answer.aborted(given)), work.sources)
}

fn Model.abort_and_skip(edit self, name: Str, reason: AbortReason?) {
  @abort(name, reason)
  @skipping.add(name)
}

fn Model.queue_size(self, log: Int) -> Int {
  @commits.count(commit => commit.log == log and commit.place == :queued)
}

fn Model.default_log(self) -> Int? {
  working = List.filled_by(@log_count, log => log).filter(log => not @failed_logs.has(log))
  working.sorted_by(log => @queue_size(log)).first()
}

fn Model.commit(edit self, name: Str, wanted_log: Int?) {
  // Whatever the rules for locks are, it has to be as if the whole transaction ran at this instant.
  expect @open[name].found.all((key, source) => @last_writer(key) == source)

  work = @unlock(name)
  if work.writes.is_empty() { return @owe(name, :committed(none), work.sources) }
  log = wanted_log
    else @default_log()
    else return @owe(name, :aborted(:no_working_log), work.sources)
  if @failed_logs.has(log) { return @owe(name, :aborted(:log_failed(log)), work.sources) }

  @commits.push(Logged { log, work })
  @owe(name, :committed(@commits.size), work.sources.union(Set.of([@commits.size])))
}

fn Model.move_queued(edit self, log: Int, count: Int, to: Place) {
  var left = count
  for edit commit in @commits {
    if commit.log == log and commit.place == :queued and left > 0 {
      commit.place = to
      left -= 1
    }
  }
}

fn Model.fail_log(edit self, log: Int) {
  @failed_logs.add(log)
  @move_queued(log, @commits.size, :gone)
  for name in @backlogs.keys() {
    if @open.get(name) is some(work) and @lost().has_any(work.sources) {
      @abort_and_skip(name, none)
      @runnable.push(name)
    }
  }

  @run_sessions()
}

// If `has_bad_sync`, the first log that has anything to write fails.
fn Model.flush_all(edit self, has_bad_sync: Bool) {
  queued_logs = @commits.filter(commit => commit.place == :queued).map(commit => commit.log)
  if has_bad_sync and queued_logs.min() is some(log) { @fail_log(log) }
  for log in 0..@log_count { @move_queued(log, @commits.size, :in_file) }
}

// The end of a script, which sends no request.
fn Model.settle(edit self) {
  unfinished = @backlogs.keys().filter(name => {
    if @backlogs[name].last() is some(request) {
      request is :access(_, _) | :scan(_, _)
    } else {
      @open.has(name)
    }
  })

  for name in unfinished {
    @leaving.add(name)
    @runnable.push(name)
    @run_sessions()
  }

  @flush_all(has_bad_sync: false)
}

// Returns each commit that recovery finds, and whether it's kept.
fn Model.kill(edit self, cuts: Map<Size, Cut>) -> List<(Int, Bool)> {
  for log, cut in cuts { @move_queued(log, cut.whole_commits, :in_file) }
  for log in 0..@log_count { @move_queued(log, @commits.size, :gone) }
  var verdicts = List<(Int, Bool)>()
  for at in @commits_before_start..@commits.size {
    if @commits[at].place == :in_file { verdicts.push((at + 1, @durable().has(at + 1))) }
  }

  self = Model {
    log_count: @log_count,
    commits: @commits,
    commits_before_start: @commits.size,
    mid_transaction: @mid_transaction,
    skipping: @mid_transaction,
    unanswered: @backlogs.keys().filter(name => @open.has(name) or not @owed[name].is_empty()),
  }

  verdicts
}

// A new process knows of no session, and only of the commits in the files, so it reuses the numbers
// after those.
fn Model.crash(edit self) -> List<(Int, Bool)> {
  while @commits.size > @commits_before_start and @commits.last()?.place != :in_file {
    @commits.pop()
  }

  @mid_transaction.clear()
  @backlogs.clear()
  @kill(Map())
}

// The commits that these depend on, however indirectly, and they themselves.
fn Model.ancestors(self, sources: Set<Int>) -> Set<Int> {
  var ancestors = sources
  for at, commit in reverse @commits {
    if ancestors.has(at + 1) { ancestors.add_all(commit.work.sources) }
  }

  ancestors
}

// Expects these to be just the session's replies that are due, in order.
fn Model.expect_replies(edit self, name: Str, answers: [Answer]) {
  durable = @durable()
  lost = @lost()
  owed = copy @owed.get_or_insert(name, [])
  due = owed.find_where(next => not (durable.has_all(next.sources) or lost.has_any(next.sources)))
  expect answers.size == (due else owed.size)

  for at, answer in answers {
    if durable.has_all(owed[at].sources) {
      expect answer == owed[at].answer
    } else if owed[at].answer is some(:value(key, _)) {
      expect answer == :withheld(:key(key))
    } else if owed[at].answer is some(:rows(range, _)) {
      expect answer == :withheld(:range(range))
    } else {
      expect answer is :aborted(:lost(cause))
        and @ancestors(owed[at].sources).has(cause.commit)
        and @commits[cause.commit - 1].place == :gone
        and @commits[cause.commit - 1].log == cause.log
    }
  }

  @owed[name].remove_range(0, answers.size)
}

fn random_range(edit rng: random.Rng) -> KeyRange {
  start = rng.below(keys.size)
  if rng.below(4) == 0 { return KeyRange.with_prefix(keys[start]) }
  KeyRange.between(keys[start], bounds[start + 1 + rng.below(keys.size - start)])
}

fn random_request(edit rng: random.Rng, log: Int, has_scans: Bool) -> Request {
  key = keys[rng.below(keys.size)]
  match rng.below(if has_scans { 38 } else { 32 }) {
    0..=7 => :access(key, :get)
    8..=12 => :access(key, :add(1))
    13..=15 => :access(key, :put("{rng.below(99)}"))
    16 => :access(key, :put("word"))
    17 => :access(key, :put("{Int.max_value()}"))
    18..=19 => :access(key, :delete)
    20 => :abort
    21..=22 => :commit(none)
    32..=34 => :scan(random_range(edit rng), none)
    35..=37 => :scan(random_range(edit rng), 1 + rng.below(2))
    else => :commit(log)
  }
}

// Takes one random step in both. Returns the verdicts that the model expects of it.
fn take_step(
  edit rng: random.Rng,
  edit model: Model,
  edit database: Database,
  has_scans: Bool,
  has_repairs: Bool,
) -> List<(Int, Bool)> {
  // Of many logs, only the last few are used, or hardly a commit would be flushed.
  log = model.log_count - 1 - rng.below(min(model.log_count, 5))
  match rng.below(if has_repairs { 110 } else { 100 }) {
    0..=82 => {
      name = names[rng.below(names.size)]
      request = random_request(edit rng, log, has_scans)
      model.submit(name, request)
      database.submit(name, request)
    }
    83..=92 => {
      count = rng.below(4)
      model.move_queued(log, count, :in_file)
      database.flush(log, count)
    }
    93..=94 => {
      has_bad_sync = rng.below(2) == 0
      model.flush_all(has_bad_sync)
      Disk.failing_syncs = Int(has_bad_sync)
      database.flush_all()
      Disk.failing_syncs = 0
    }
    95..=97 | 100..=102 => {
      model.fail_log(log)
      database.fail_log(log)
    }
    103..=109 => {
      repaired = rng.choice(model.failed_logs.keys()) else log
      model.failed_logs.swap_remove(repaired)
      database.repair_log(repaired)
    }
    else => {
      var cuts = Map<Size, Cut>()
      for cut in 0..model.log_count {
        cuts[cut] = Cut { whole_commits: rng.below(5), tears_next: rng.below(2) == 0 }
      }

      database.kill(cuts)
      return model.kill(cuts)
    }
  }

  []
}

fn expect_agreement(edit model: Model, edit database: Database, expected_verdicts: [(Int, Bool)]) {
  var replies = List<(Text, Answer)>()
  var verdicts = List<(Int, Bool)>()
  var blocked = List<(Text, Target)>(), exposed = List<(Text, Text, Int)>()
  var skipped = List<Text>(), unanswered = List<Text>()
  for notice in database.take_notices() {
    if notice is :engine(:blocked(name, target)) { blocked.push((name, target)) }
    if notice is :engine(:depends(name, key, _, writer)) { exposed.push((name, key, writer)) }
    if notice is :engine(:skipped(name)) { skipped.push(name) }
    if notice is :killed(sessions) { unanswered.extend(sessions) }
    if notice is :engine(:reply(name, reply)) { replies.push((name, reply.answer)) }
    if notice is :recovered(report) {
      for verdict in report.verdicts { verdicts.push((verdict.number, verdict.missing is none)) }
    }
  }

  for name in names {
    model.expect_replies(name, replies.filter(reply => reply.0 == name).map(reply => reply.1))
  }

  expect blocked == replace(edit model.blocked, [])
  expect exposed == replace(edit model.exposed, [])
  expect skipped == replace(edit model.skipped, [])
  expect unanswered == replace(edit model.unanswered, [])
  expect verdicts == expected_verdicts
  expect database.durable_rows() == model.rows()
}

// Each process has its own number of logs, and ends normally or by a real kill. The power may fail
// after either.
test "every reply comes when the model says, and recovery keeps what it says" (seed: u32) {
  var rng = random.new(seed), model = Model { log_count: 0 }
  for step_count in [120, 40, 40, 0] {
    recovered = model.crash()
    model.log_count = log_counts[rng.below(log_counts.size)]
    var database = Database.open("db", model.log_count)
    expect_agreement(edit model, edit database, recovered)

    // The engine only keeps keys in order from its first scan, so that may come late, or never.
    first_scan = if rng.below(2) == 0 { 0 } else { rng.below(160) }
    has_repairs = rng.below(2) == 0
    for step in 0..step_count {
      has_scans = step >= first_scan
      verdicts = take_step(edit rng, edit model, edit database, has_scans, has_repairs)
      expect_agreement(edit model, edit database, verdicts)
    }

    if rng.below(3) == 0 {
      model.settle()
      database.settle()
      expect_agreement(edit model, edit database, [])
      expect model.open.is_empty() and model.owed.all((_, owed) => owed.is_empty())
      database.close()
      model.commits_before_start = model.commits.size
    } else {
      _ = take database
    }

    if rng.below(2) == 0 { Disk.restart(rng.below(10)) }
  }
}

// Runs like those seldom have a log lose a commit that another log's needs, and then get past it.
// So here each step also comes with a whole transaction.
test "the model agrees when busy logs fail and are repaired" (seed: u32) {
  var rng = random.new(seed), model = Model { log_count: 2 + rng.below(2) }
  var database = Database.open("db", model.log_count)
  for _ in 0..100 {
    name = names[rng.below(names.size)]
    write: Request = :access(keys[rng.below(keys.size)], :put("{rng.below(99)}"))
    for request in [write, :commit(rng.below(model.log_count))] {
      model.submit(name, request)
      database.submit(name, request)
    }

    expect_agreement(edit model, edit database, [])
    verdicts = take_step(edit rng, edit model, edit database, has_scans: true, has_repairs: true)
    expect_agreement(edit model, edit database, verdicts)
  }

  model.settle()
  database.settle()
  expect_agreement(edit model, edit database, [])
  database.kill(Map())
  verdicts = model.kill(Map())
  expect_agreement(edit model, edit database, verdicts)
}
