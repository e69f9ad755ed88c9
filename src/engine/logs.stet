// What the engine does when its owner reports that a log has flushed, failed or been repaired.
part of engine

// Call this only once the first `count` commits in the log's queue have been synced.
pub fn Engine.mark_flushed(edit self, log: LogNumber, count: Size) {
  // Just those commits leave the queue, and the log is durable no further than the last of them.
  claim if count > 0 {
    @queues[log].items() == (old @queues)[log].items()[count..]
      and @horizon.flushed_to(log) == (old @queues)[log][count - 1].number
  }

  claim every other: LogNumber {
    (other == log and count > 0) or @horizon.flushed_to(other) == (old @horizon).flushed_to(other)
  }

  claim @is_in_step_with(old self)

  var flushed = List<CommitNumber>()
  for done in 0..count {
    invariant if done > 0 {
      log < @queues.size
        and log < old @queues.size
        and done <= (old @queues)[log].size
        and @queues[log].items() == (old @queues)[log].items()[done..]
        and @horizon.flushed_to(log) == (old @queues)[log][done - 1].number
    }

    invariant if done == 0 { identical(@queues, old @queues) }

    flushed.push(@mark_oldest_flushed(log))
  }

  @events.push(:flushed(log, flushed))
  @deliver(@outbox.after_flush(flushed, @horizon))
}

fn Engine.mark_oldest_flushed(edit self, log: LogNumber) -> CommitNumber {
  commit = @queues[log].pop_front() else panic("only queued commits are flushed")
  spec queue = (old @queues)[log]
  prove every at in 0..@queues[log].size {
    @queues[log][at] == queue[at + 1] and queue[0].number < queue[at + 1].number
  }

  @horizon.advance(log, commit.number)
  commit.number
}

// Call this only once recovery is sure to ignore all that the log hasn't flushed. A commit in
// another log that depended on it stays queued there, and recovery will discard it.
pub fn Engine.mark_failed(edit self, log: LogNumber) {
  claim @is_in_step_with(old self)
  claim not @is_cascading

  @is_cascading = proof_only(true)
  @events.push(:failed(log, @queues[log].map(commit => commit.number)))
  @queues[log].clear()
  @horizon.fail_log(log)
  @versions.roll_back(@horizon)
  @deliver(@outbox.after_failure(@horizon))

  for id in 0..@sessions.size {
    invariant every done in 0..id {
      if @sessions.value_at(done).activity is :open(spared) { not @horizon.rules_out(spared.needs) }
    }

    :open(transaction) = @sessions.value_at(id).activity else continue
    :lost(cause) = @horizon.fate(transaction.needs) else continue
    @abort(id, :lost(cause), then: :skipping)
    @runnable.push_back(id)
  }

  @is_cascading = proof_only(false)
  @run_sessions()
}

// Call this only once recovery is sure to read what the failed log flushes next, and still not what
// it lost.
pub fn Engine.mark_repaired(edit self, log: LogNumber) {
  proved require not @is_cascading

  // No transaction, lock, wait, held reply, row, queue or commit number changes, and nobody is
  // told.
  claim identical(self, Engine { ..old self, horizon: @horizon, events: @events })
  claim @events == old @events + [:repaired(log)]

  // The log works, with an empty queue, and can take any later commit.
  claim not @horizon.has_failed(log) and if log < @queues.size { @queues[log].is_empty() }
  claim every number: CommitNumber {
    if number > @last_commit { not @horizon.has_lost(log, number) }
  }

  // No answer that was durable, waiting or lost becomes anything else.
  claim every draft in @outbox.history {
    @horizon.is_durable(draft.needs) == (old @horizon).is_durable(draft.needs)
      and @horizon.rules_out(draft.needs) == (old @horizon).rules_out(draft.needs)
  }

  @horizon.repair_log(log, @last_commit)
  @events.push(:repaired(log))
}
