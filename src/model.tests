// Compares the database with a slow model of SPEC.md, which keeps the whole dependency graph. The
// model has no lock queues, so a request that would have to wait is left out. crashes.tests has
// those.
import random
import system { FakeDisk }
import ./database { Cut, Database }
import ./outbox { Answer }
import ./transaction { Operation }

with Fs, Disk, FileInfo, FileControl = FakeDisk.new()

const names: List<Text> = ["ann", "bob", "cat"]
const keys: List<Text> = ["w", "x", "y", "z"]
const log_count = 3

// `sources` are the commits whose writes it read or overwrote.
data Work { sources: Set<Int> = Set(), reads: Set<Text> = Set(), writes: Map<Text, Text?> = Map() }
type Place = queued | in_file | gone
data Logged { log: Int, work: Work, place: Place = :queued }
data Owed { answer: Text, if_lost: Text, sources: Set<Int> }

data Model {
  commits: List<Logged> = [],  // Commit N is at N - 1.
  commits_before_start: Int = 0,
  open: Map<Text, Work> = Map(),
  skipping: Set<Text> = Set(),
  owed: Map<Text, List<Owed>> = Map(),
  failed_logs: Set<Int> = Set(),
}

fn Model.durable(self) -> Set<Int> {
  var durable = Set<Int>()
  for at, commit in @commits {
    if commit.place == :in_file and durable.has_all(commit.work.sources) { durable.add(at + 1) }
  }

  durable
}

fn Model.lost(self) -> Set<Int> {
  var lost = Set<Int>()
  for at, commit in @commits {
    if commit.place == :gone or lost.has_any(commit.work.sources) { lost.add(at + 1) }
  }

  lost
}

fn Model.rows(self) -> Map<Text, Text> {
  var rows = Map<Text, Text>()
  for number in @durable() {
    for key, value in @commits[number - 1].work.writes {
      if value is some(text) { rows[key] = text } else { rows.swap_remove(key) }
    }
  }

  rows
}

fn Model.would_wait(self, name: Str, key: Str, operation: Operation) -> Bool {
  @open.any((other, work) => {
    other != name and (work.writes.has(key) or (operation != :get and work.reads.has(key)))
  })
}

fn Model.access(edit self, name: Str, key: Str, operation: Operation) {
  if @skipping.has(name) { return }
  var work = @open.get(name) else Work {}, value: Text? = none, source: Int? = none
  lost = @lost()
  for at, commit in @commits {
    if not lost.has(at + 1) and commit.work.writes.get(key) is some(written) {
      value = written
      source = at + 1
    }
  }

  if source is some(number) { work.sources.add(number) }
  if work.writes.get(key) is some(own) { value = own }
  match operation {
    :get => work.reads.add(key)
    :put(text) => work.writes[key] = text
    :delete => work.writes[key] = none
    :add(amount) => {
      value = "{((value else "0").to_int() else panic("only numbers are put")) + amount}"
      work.writes[key] = value
    }
  }

  if operation is :get | :add(_) {
    @owed.get_or_insert(name, []).push(Owed {
      answer: "{key} {value else "missing"}",
      if_lost: "{key} withheld",
      sources: work.sources,
    })
  }

  @open[name] = work
}

// Commits in the log, or aborts if there's none.
fn Model.finish(edit self, name: Str, log: Int?) {
  if @skipping.swap_remove(name) { return }
  work = @open.swap_remove(name) else Work {}
  var sources = work.sources, answer = "aborted"
  if log is not none and work.writes.is_empty() {
    answer = "committed 0"
  } else if log is some(chosen) and not @failed_logs.has(chosen) {
    @commits.push(Logged { log: chosen, work })
    sources.add(@commits.size)
    answer = "committed {@commits.size}"
  }

  @owed.get_or_insert(name, []).push(Owed { answer, if_lost: "cascaded", sources })
}

fn Model.move_queued(edit self, log: Int, count: Int, to: Place) {
  var left = count
  for edit commit in @commits {
    if commit.log == log and commit.place == :queued and left > 0 {
      commit.place = to
      left -= 1
    }
  }
}

fn Model.fail_log(edit self, log: Int) {
  @failed_logs.add(log)
  @move_queued(log, @commits.size, :gone)
  for name in names {
    if @open.get(name) is some(work) and @lost().has_any(work.sources) {
      @finish(name, none)
      @skipping.add(name)
    }
  }
}

// Returns each commit that recovery finds, and whether it's kept.
fn Model.kill(edit self, cuts: Map<Size, Cut>) -> List<(Int, Bool)> {
  for log, cut in cuts { @move_queued(log, cut.whole_commits, :in_file) }
  for log in 0..log_count { @move_queued(log, @commits.size, :gone) }
  var verdicts = List<(Int, Bool)>()
  for at in @commits_before_start..@commits.size {
    if @commits[at].place == :in_file { verdicts.push((at + 1, @durable().has(at + 1))) }
  }

  self = Model { commits: @commits, commits_before_start: @commits.size }
  verdicts
}

fn Model.take_replies(edit self, name: Str) -> List<Text> {
  var replies = List<Text>()
  durable = @durable()
  lost = @lost()
  edit owed = @owed.get_or_insert(name, [])
  while owed.size > 0 and (durable.has_all(owed[0].sources) or lost.has_any(owed[0].sources)) {
    next = owed.remove(0)
    replies.push(if lost.has_any(next.sources) { next.if_lost } else { next.answer })
  }

  replies
}

fn summary(answer: Answer) -> Text {
  match answer {
    :value(key, value) => "{key} {value else "missing"}"
    :withheld(key) => "{key} withheld"
    :committed(number) => "committed {number else 0}"
    :aborted(:lost(_)) => "cascaded"
    :aborted(_) => "aborted"
  }
}

// Takes one random step in both. Returns the verdicts that the model expects of it.
fn take_step(
  edit rng: random.Rng,
  edit model: Model,
  edit database: Database,
) -> List<(Int, Bool)> {
  name = names[rng.below(names.size)]
  log = rng.below(log_count)
  match rng.below(100) {
    0..=49 => {
      key = keys[rng.below(keys.size)]
      operations: List<Operation> = [:get, :get, :add(1), :put("{rng.below(99)}"), :delete]
      operation = operations[rng.below(operations.size)]
      if model.would_wait(name, key, operation) { return [] }
      model.access(name, key, operation)
      database.submit(name, :access(key, operation))
    }
    50..=79 => {
      model.finish(name, log)
      database.submit(name, :commit(log))
    }
    80..=82 => {
      model.finish(name, none)
      database.submit(name, :abort)
    }
    83..=94 => {
      count = rng.below(4)
      model.move_queued(log, count, :in_file)
      database.flush(log, count)
    }
    95..=97 => {
      model.fail_log(log)
      database.fail_log(log)
    }
    else => {
      var cuts = Map<Size, Cut>()
      for cut in 0..log_count {
        cuts[cut] = Cut { whole_commits: rng.below(5), tears_next: rng.below(2) == 0 }
      }

      database.kill(cuts)
      return model.kill(cuts)
    }
  }

  []
}

test "every reply comes when the model says, and recovery keeps what it says" (seed: u32) {
  var rng = random.new(seed), model = Model {}, database = Database.open("db", log_count)
  for _ in 0..120 {
    expected_verdicts = take_step(edit rng, edit model, edit database)
    var replies = List<(Text, Text)>(), verdicts = List<(Int, Bool)>()
    for notice in database.take_notices() {
      if notice is :engine(:reply(name, reply)) { replies.push((name, summary(reply.answer))) }
      if notice is :recovered(report) {
        for verdict in report.verdicts { verdicts.push((verdict.number, verdict.missing is none)) }
      }
    }

    for name in names {
      expect replies.filter(reply => reply.0 == name).map(reply => reply.1)
        == model.take_replies(name)
    }

    expect verdicts == expected_verdicts
    expect database.durable_rows() == model.rows()
  }
}
