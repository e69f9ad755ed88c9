// Decides which of the commits found in the logs to keep, and replays those.
import ./durability { CommitNumber, Dependency, Horizon, LogNumber, Needs }
import ./transaction { Commit, Write }
import ./versions { Rows }

// `missing` is the lost commit for which this one was discarded, or none if it was kept.
pub data Verdict { number: CommitNumber, session: Text, missing: CommitNumber? }

// Each of `logs` has the commits that were found whole in that log, oldest first.
pub fn replay(edit rows: Rows, take logs: List<List<Commit>>) -> List<Verdict> {
  // Every commit in every log is judged, and it's kept exactly if each log has the newest commit
  // that it needs from there.
  claim every log in old logs {
    every commit in log {
      any verdict in result {
        verdict.number == commit.number
          and (verdict.missing is none) == is_within(commit.needs, old logs)
      }
    }
  }

  claim every at in 1..result.size { result[at - 1].number <= result[at].number }

  found = numbers_by_log(logs)
  commits = in_commit_order(logs)
  verdicts = commits.map(commit => Verdict {
    number: commit.number,
    session: commit.session,
    missing: apply_if_kept(edit rows, commit, found),
  })

  prove every at, commit in commits {
    verdicts[at].number == commit.number
      and (verdicts[at].missing is none) == is_within(commit.needs, old logs)
  }

  verdicts
}

fn in_commit_order(take logs: List<List<Commit>>) -> List<Commit> {
  claim every log in old logs {
    every commit in log { result.has(commit) }
  }

  claim result.size == (old logs).sum(log => log.size)
  claim every at in 1..result.size { result[at - 1].number <= result[at].number }

  var commits = List<Commit>()
  for log in take logs { commits.append(log) }

  commits.sort_by_int(commit => commit.number)
  commits
}

spec fn is_in(logs: [List<Commit>], log: LogNumber, number: CommitNumber) -> Bool {
  log < logs.size and any commit in logs[log] { commit.number == number }
}

spec fn is_within(needs: Needs, logs: [List<Commit>]) -> Bool {
  every log: LogNumber {
    needs.newest_in(log) == 0 or is_in(logs, log, needs.newest_in(log))
  }
}

// How far a log reaches isn't enough to go by, since a repaired one goes on past what it lost.
fn numbers_by_log(logs: [List<Commit>]) -> List<Set<CommitNumber>> {
  claim result.size == logs.size
  claim every log, numbers in result {
    every number: CommitNumber { numbers.has(number) == is_in(logs, log, number) }
  }

  logs.map(commits => Set.of(commits.map(commit => commit.number)))
}

// Whether each key has the value of its last write, and every other key is as it was.
spec fn has_applied(rows: Rows, earlier: Rows, writes: [Write]) -> Bool {
  (every at, write in writes {
    rows.get(write.key) == write.value
      or any later in at + 1..writes.size { writes[later].key == write.key }
  })
    and every key: Text {
      rows.get(key) == earlier.get(key) or any write in writes { write.key == key }
    }
}

fn apply_if_kept(edit rows: Rows, commit: Commit, found: [Set<CommitNumber>]) -> CommitNumber? {
  claim (result is none) == commit.needs.is_met_by(found)
  claim if result is not none { identical(rows, old rows) }
  claim if result is none { has_applied(rows, old rows, commit.writes) }

  if commit.needs.first_missing_from(found) is some(missing) { return missing }
  for at, write in commit.writes {
    invariant has_applied(rows, old rows, commit.writes[..at])

    if write.value is some(value) { rows[write.key] = value } else { rows.swap_remove(write.key) }
  }

  none
}

// If the files hold all that the engine took for flushed, whatever it acknowledged is kept.
// `logged` has every commit that it queued.
pub proof fn acknowledged_work_is_kept(
  running: Horizon,
  logged: [Dependency],
  logs: [List<Commit>],
  needs: Needs,
) {
  require needs.names_only(logged)
  require every entry in logged {
    if running.has_kept(entry.log, entry.commit) { is_in(logs, entry.log, entry.commit) }
  }

  claim if running.fate(needs) is :durable { is_within(needs, logs) }
}

// If no commit that a log lost is read back, whatever was aborted is discarded.
pub proof fn aborted_work_is_discarded(running: Horizon, logs: [List<Commit>], needs: Needs) {
  require every log: LogNumber {
    every number: CommitNumber {
      if running.has_lost(log, number) { not is_in(logs, log, number) }
    }
  }

  claim if running.fate(needs) is :lost(_) { not is_within(needs, logs) }
}
