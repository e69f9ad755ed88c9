// Ends a transaction, by queuing its commit in a log or by aborting it. Either frees its locks.
part of engine

// Whether a log's queue ends with the transaction's whole record, and its writes are the latest
// versions of their keys, all with these needs. So whoever sees one of them inherits those.
spec fn Engine.has_queued(
  self,
  transaction: Transaction,
  number: CommitNumber,
  needs: Needs,
) -> Bool {
  any log in 0..@queues.size {
    @queues[log].last() is some(commit)
      and commit.number == number
      and commit.needs == needs
      and commit.records(transaction, log)
      and every write in commit.writes {
        @versions.latest(write.key) is some(version) and version.needs == needs
      }
  }
}

fn Engine.commit(edit self, id: SessionId, wanted_log: LogNumber?) {
  proved require not @is_cascading
  claim @is_in_step_after_end(old self, id)

  // It gets one answer. That's only "committed" if all that it wrote is queued, and any other
  // answer leaves no trace of it.
  claim @outbox.history.size == old @outbox.history.size + 1
  claim @outbox.history.last() is some(draft)
    and draft.session == id
    and (old self).sessions.value_at(id).activity is :open(transaction)
    and match draft.answer {
      :committed(some(number)) => @has_queued(transaction, number, draft.needs)
      :committed(none) => transaction.is_read_only()
      else => identical(@queues, old @queues) and identical(@versions, old @versions)
    }

  transaction = @end_transaction(id, then: :idle)
  if transaction.is_read_only() {
    @post(id, :committed(none), transaction.needs)
    return
  }

  log = @choose_log(wanted_log) catch reason {
    @post(id, :aborted(reason), transaction.needs)
    return
  }

  @last_commit += 1
  @logged = proof_only(@logged + [Dependency { log, commit: @last_commit }])
  commit = transaction.to_commit(@name(id), log, @last_commit)
  edit session = @sessions.value_at(id)
  session.sources = proof_only(session.sources + [commit.needs])
  for at, write in commit.writes {
    // The prover can find this, but only by a long search.
    invariant every done in commit.writes[..at] {
      @versions.latest(done.key) is some(version) and version.needs == commit.needs
    }

    @versions.install(write.key, Version { value: write.value, needs: commit.needs }, @horizon)
  }

  @events.push(:queued(@name(id), commit.number, log))
  @post(id, :committed(commit.number), commit.needs)
  @queues[log].push_back(commit)
}

fn Engine.choose_log(self, wanted: LogNumber?) -> LogNumber {
  claim if succeeds { not @horizon.has_failed(result) }

  log = wanted else @shortest_working_log() else fail AbortReason.no_working_log
  if @horizon.has_failed(log) { fail AbortReason.log_failed(log) }
  log
}

fn Engine.shortest_working_log(self) -> LogNumber? {
  var shortest: LogNumber? = none
  for log, queue in @queues {
    if @horizon.has_failed(log) { continue }
    if shortest is some(best) and @queues[best].size <= queue.size { continue }
    shortest = log
  }

  shortest
}

// Even an abort is held, since its reason can reveal what the transaction saw.
fn Engine.abort(edit self, id: SessionId, take reason: AbortReason, take then: Activity) {
  proved require then is not :open(_)
  claim if old then is :skipping { @is_in_step_with(old self) }
  claim if old then is :idle { @is_in_step_after_end(old self, id) }
  claim every other in 0..@sessions.size {
    if @sessions.value_at(other).activity is :open(spared) {
      other != id
        and (old self).sessions.value_at(other).activity is :open(earlier)
        and spared.needs == earlier.needs
    }
  }

  transaction = @end_transaction(id, then)
  @post(id, :aborted(reason), transaction.needs)
}

// The sessions that get the locks only run once the current request is done, so they see its
// writes.
fn Engine.end_transaction(edit self, id: SessionId, take then: Activity) -> Transaction {
  proved require then is not :open(_)
  claim @can_answer_with(id, result.needs)

  :open(transaction) = replace(edit @sessions.value_at(id).activity, then)
    else panic("only an open transaction is ended")
  for granted in @locks.release_all(id) { @runnable.push_back(granted) }
  @scan_index.show_writes(transaction)
  transaction
}
