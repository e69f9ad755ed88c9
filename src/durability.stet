// What a piece of work depends on, and whether that is safely on disk.
//
// Commits are numbered in the order in which they're queued. A log writes its commits in that
// order, and can only lose its newest ones. So one number for each log, that of the newest commit
// needed from it, stands for every dependency, whether it's direct or not.
//
// A repaired log goes on past the commits that it lost. One number is still enough, since the
// failure has aborted or undone all work that needed those, so none of it can add a later commit.
import bytes { Bytes }

// Commits count from 1, and 0 stands for none.
pub type CommitNumber = Size
pub type LogNumber = Size

// The commits that must survive for a value, a reply or a commit to stand.
pub type Needs { newest_by_log: List<CommitNumber> = [] }

pub Needs is Bytes

pub fn Needs.nothing() -> Needs {
  claim every log: LogNumber { result.newest_in(log) == 0 }

  Needs {}
}

pub fn Needs.newest_in(self, log: LogNumber) -> CommitNumber {
  if log < @newest_by_log.size { @newest_by_log[log] } else { 0 }
}

// For a version, this is the commit that wrote it.
pub fn Needs.newest(self) -> CommitNumber? { @newest_by_log.max() }

// Whether this depends on all that `other` does.
pub spec fn Needs.includes(self, other: Needs) -> Bool {
  every log: LogNumber { @newest_in(log) >= other.newest_in(log) }
}

pub spec fn Needs.includes_all(self, sources: [Needs]) -> Bool {
  every source in sources { @includes(source) }
}

pub fn Needs.add(edit self, log: LogNumber, commit: CommitNumber) {
  claim @newest_in(log) == max((old self).newest_in(log), commit)
  claim every other: LogNumber {
    other == log or @newest_in(other) == (old self).newest_in(other)
  }

  @newest_by_log.grow_to(log + 1, 0)
  @newest_by_log[log] = max(@newest_by_log[log], commit)
}

pub fn Needs.add_all(edit self, other: Needs) {
  // No dependency is forgotten, and none is made up.
  claim every log: LogNumber {
    @newest_in(log) == max((old self).newest_in(log), other.newest_in(log))
  }

  for log, commit in other.newest_by_log { @add(log, commit) }
}

pub spec fn Needs.is_met_by(self, commits_by_log: [Set<CommitNumber>]) -> Bool {
  every log: LogNumber {
    @newest_in(log) == 0 or (log < commits_by_log.size and commits_by_log[log].has(@newest_in(log)))
  }
}

// If several are missing, this is the one from the lowest log.
pub fn Needs.first_missing_from(self, commits_by_log: [Set<CommitNumber>]) -> CommitNumber? {
  claim (result is none) == @is_met_by(commits_by_log)

  for log, commit in @newest_by_log {
    if commit == 0 { continue }
    if log >= commits_by_log.size or not commits_by_log[log].has(commit) { return commit }
  }

  none
}

pub data Dependency { log: LogNumber, commit: CommitNumber }

pub spec fn Needs.names_only(self, commits: [Dependency]) -> Bool {
  every log: LogNumber {
    @newest_in(log) == 0 or commits.has(Dependency { log, commit: @newest_in(log) })
  }
}

pub type Fate = durable | waiting(Dependency) | lost(Dependency)

// The numbers that a log passed over when it was repaired. Any commit of its own there was lost.
data Gap { after: CommitNumber, through: CommitNumber }

// How far each log is durable, apart from its gaps, and which logs have failed and will get no
// further unless they're repaired.
pub type Horizon {
  flushed: Needs = Needs {},
  failed: Set<LogNumber> = Set(),
  gaps_by_log: List<List<Gap>> = [],
}
  claim every log, gaps in @gaps_by_log {
    every gap in gaps { gap.after <= @flushed.newest_in(log) }
  }
  claim every gaps in @gaps_by_log {
    every later in 0..gaps.size {
      every earlier in 0..later {
        gaps[earlier].after <= gaps[later].after and gaps[earlier].through <= gaps[later].through
      }
    }
  }

pub fn Horizon.new() -> Horizon {
  claim every log: LogNumber { result.flushed_to(log) == 0 and not result.has_failed(log) }
  claim result.has_no_gap_after(0)

  Horizon {}
}

pub fn Horizon.flushed_to(self, log: LogNumber) -> CommitNumber { @flushed.newest_in(log) }

pub fn Horizon.has_failed(self, log: LogNumber) -> Bool { @failed.has(log) }

pub spec fn Horizon.has_no_gap_after(self, last_commit: CommitNumber) -> Bool {
  every gaps in @gaps_by_log {
    every gap in gaps { gap.through <= last_commit }
  }
}

spec fn Horizon.has_passed_over(self, log: LogNumber, commit: CommitNumber) -> Bool {
  log < @gaps_by_log.size and any gap in @gaps_by_log[log] { gap.after < commit <= gap.through }
}

fn Horizon.is_in_gap(self, log: LogNumber, commit: CommitNumber) -> Bool {
  claim result == @has_passed_over(log, commit)

  gaps = @gaps_by_log.get(log) else return false
  gaps.get(gaps.partition_point(gap => gap.through < commit)) is some(next) and next.after < commit
}

pub spec fn Horizon.has_kept(self, log: LogNumber, commit: CommitNumber) -> Bool {
  commit <= @flushed_to(log) and not @has_passed_over(log, commit)
}

pub spec fn Horizon.has_lost(self, log: LogNumber, commit: CommitNumber) -> Bool {
  (@has_failed(log) and commit > @flushed_to(log)) or @has_passed_over(log, commit)
}

pub spec fn Horizon.is_durable(self, needs: Needs) -> Bool {
  every log: LogNumber { @has_kept(log, needs.newest_in(log)) }
}

pub spec fn Horizon.rules_out(self, needs: Needs) -> Bool {
  any log: LogNumber { @has_lost(log, needs.newest_in(log)) }
}

pub spec fn Horizon.has_gap_under(self, needs: Needs) -> Bool {
  any log: LogNumber { @has_passed_over(log, needs.newest_in(log)) }
}

// Whether this depends on all that `source` does, and no later commit hides a lost one.
pub spec fn Needs.stands_for(self, source: Needs, horizon: Horizon) -> Bool {
  @includes(source) and every log: LogNumber {
    if horizon.has_passed_over(log, source.newest_in(log)) {
      horizon.has_passed_over(log, @newest_in(log))
    }
  }
}

pub fn Horizon.advance(edit self, log: LogNumber, commit: CommitNumber) {
  require not @has_failed(log), commit >= @flushed_to(log)
  claim @flushed_to(log) == commit
  claim every other: LogNumber {
    other == log or @flushed_to(other) == (old self).flushed_to(other)
  }

  claim every each: LogNumber { @has_failed(each) == (old self).has_failed(each) }

  // A flush loses nothing, and brings nothing back.
  claim every each: LogNumber {
    every number: CommitNumber { @has_lost(each, number) == (old self).has_lost(each, number) }
  }

  @flushed.add(log, commit)
}

pub fn Horizon.fail_log(edit self, log: LogNumber) {
  claim every each: LogNumber {
    @has_failed(each) == (each == log or (old self).has_failed(each))
  }

  claim every each: LogNumber { @flushed_to(each) == (old self).flushed_to(each) }

  @failed.add(log)
}

// Lets a failed log take the commits after `last_commit`.
pub fn Horizon.repair_log(edit self, log: LogNumber, last_commit: CommitNumber) {
  require @has_failed(log)
  proved require @has_no_gap_after(last_commit)
  claim @has_no_gap_after(last_commit)
  claim every each: LogNumber {
    @has_failed(each) == (each != log and (old self).has_failed(each))
      and @flushed_to(each) == (old self).flushed_to(each)
  }

  claim every each: LogNumber {
    every commit: CommitNumber {
      @has_passed_over(each, commit)
        == ((old self).has_passed_over(each, commit)
          or (each == log and @flushed_to(log) < commit <= last_commit))
    }
  }

  @gaps_by_log.grow_to(log + 1, [])
  @gaps_by_log[log].push(Gap { after: @flushed_to(log), through: last_commit })
  @failed.swap_remove(log)
}

// Work that's not durable comes with one commit that's to blame.
pub fn Horizon.fate(self, needs: Needs) -> Fate {
  claim (result is :durable) == @is_durable(needs)
  claim (result is :lost(_)) == @rules_out(needs)
  claim if result is :waiting(cause) | :lost(cause) {
    cause.commit == needs.newest_in(cause.log) and not @has_kept(cause.log, cause.commit)
  }

  var fate = Fate.durable
  for log, commit in needs.newest_by_log {
    if @is_in_gap(log, commit) { return :lost(Dependency { log, commit }) }
    if commit <= @flushed_to(log) { continue }
    if @has_failed(log) { return :lost(Dependency { log, commit }) }
    if fate is :durable { fate = :waiting(Dependency { log, commit }) }
  }

  fate
}

// The newest commit that's still needed from each log, lowest number first.
pub fn Horizon.missing(self, needs: Needs) -> List<CommitNumber> {
  var commits = List<CommitNumber>()
  for log, commit in needs.newest_by_log {
    if commit > @flushed_to(log) { commits.push(commit) }
  }

  commits.sorted()
}

// Work is never durable before what it depends on, and never outlives it.
pub proof fn shares_the_fate_of_its_source(horizon: Horizon, work: Needs, source: Needs) {
  require work.stands_for(source, horizon)
  claim if horizon.fate(work) is :durable { horizon.fate(source) is :durable }
  claim if horizon.fate(source) is :lost(_) { horizon.fate(work) is :lost(_) }
}
