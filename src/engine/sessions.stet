// Runs each session's requests in order, and skips the rest of a transaction that was cut short.
part of engine

// After a kill, or an abort that it didn't ask for, a session skips the rest of that transaction.
type Activity = idle | open(Transaction) | skipping

data KeyUse { key: Text, mode: Mode }

// `backlog` has the requests that haven't run yet, because the first is waiting for a lock.
type Session {
  activity: Activity,
  backlog: Deque<Request> = Deque(),

  // It will send nothing more, so whatever it leaves open is rolled back.
  is_leaving: Bool = false,

  // Only proofs keep these, to judge the needs that the code works out and the locks that it takes.
  // `sources` has the needs of each version that the latest transaction has read or overwritten,
  // and then those of its own commit.
  sources: ProofOnly<List<Needs>> = proof_only([]),
  key_uses: ProofOnly<List<KeyUse>> = proof_only([]),
  scanned: ProofOnly<List<KeyRange>> = proof_only([]),
}
  claim if @activity is :open(transaction) { transaction.needs.includes_all(@sources) }

// The sessions that haven't been told how one of their transactions ended.
pub fn Engine.unanswered_sessions(self) -> List<Text> {
  var names = List<Text>()
  for id in 0..@sessions.size {
    is_open = @sessions.value_at(id).activity is :open(_)
    if is_open or @outbox.is_holding(id) { names.push(@name(id)) }
  }

  names
}

// `submit` claims that this is whether the last request under that name was a read or a write.
pub spec fn Engine.is_mid_transaction(self, name: Str) -> Bool {
  if @sessions.get(name) is some(session) {
    session.is_mid_transaction()
  } else {
    @interrupted.has(name)
  }
}

// Whether it's skipping a transaction whose commit or abort it hasn't sent yet.
pub spec fn Engine.is_skipping(self, name: Str) -> Bool {
  session = @sessions.get(name) else return @interrupted.has(name)
  session.activity is :skipping and every request in session.backlog { request.is_read_or_write() }
}

// Whether the same sessions are in mid-transaction, and none has stopped skipping.
spec fn Engine.is_in_step_with(self, earlier: Engine) -> Bool {
  every name: Text {
    @is_mid_transaction(name) == earlier.is_mid_transaction(name)
      and if earlier.is_skipping(name) { @is_skipping(name) }
  }
}

// The same, except that this session has just run a commit or an abort, and may have sent no more.
spec fn Engine.is_in_step_after_end(self, earlier: Engine, id: SessionId) -> Bool {
  id < earlier.sessions.size and every name: Text {
    is_done = name == earlier.name(id) and earlier.sessions.value_at(id).backlog.is_empty()
    @is_mid_transaction(name) == (earlier.is_mid_transaction(name) and not is_done)
      and if earlier.is_skipping(name) { @is_skipping(name) }
  }
}

// Returns the sessions that are in mid-transaction, for the engine that takes over after a kill.
pub fn Engine.take_interrupted(edit self) -> Set<Text> {
  claim every name: Text { result.has(name) == (old self).is_mid_transaction(name) }

  var names = replace(edit @interrupted, Set())
  for name, session in @sessions {
    if session.is_mid_transaction() { names.add(name) }
  }

  names
}

pub fn Engine.submit(edit self, session: Str, take request: Request) {
  proved require not @is_cascading
  claim every name: Text {
    @is_mid_transaction(name)
      == if name == session {
        (old request).is_read_or_write()
      } else {
        (old self).is_mid_transaction(name)
      }
  }

  // Only its own commit or abort ends a session's skipping.
  claim every name: Text {
    if (old self).is_skipping(name) and (name != session or (old request).is_read_or_write()) {
      @is_skipping(name)
    }
  }

  activity: Activity = if @interrupted.swap_remove(session) { :skipping } else { :idle }
  id = @sessions.position_or_insert(session, Session { activity })
  @sessions.value_at(id).backlog.push_back(request)
  @runnable.push_back(id)
  @run_sessions()
}

// Call this when no session will send anything more. It aborts each transaction that has been sent
// no commit or abort, once its requests have run. After this, nobody waits for a lock.
pub fn Engine.abandon_open_transactions(edit self) {
  proved require not @is_cascading

  for id in 0..@sessions.size {
    @sessions.value_at(id).is_leaving = true
    @runnable.push_back(id)
    @run_sessions()
  }
}

// Whether it has sent a request since its last commit or abort, whatever became of any of them.
fn Session.is_mid_transaction(self) -> Bool {
  match @backlog.last() {
    some(request) => request.is_read_or_write()
    none => @activity is not :idle
  }
}

fn Engine.run_sessions(edit self) {
  proved require not @is_cascading
  claim @is_in_step_with(old self)

  while @runnable.pop_front() is some(id) {
    invariant @is_in_step_with(old self)

    while not @locks.is_waiting(id)
        and @sessions.value_at(id).backlog.pop_front() is some(request) {
      @run(id, request)
    }

    session = @sessions.value_at(id)
    if session.is_leaving and session.backlog.is_empty() and session.activity is :open(_) {
      @abort(id, :requested, then: :skipping)
    }
  }
}

fn Engine.run(edit self, id: SessionId, request: Request) {
  proved require not @is_cascading

  // `request` was the first in the backlog, so it's the last that was sent if that's now empty.
  claim every name: Text {
    @is_mid_transaction(name)
      == if name == (old self).name(id) and (old self).sessions.value_at(id).backlog.is_empty() {
        request.is_read_or_write()
      } else {
        (old self).is_mid_transaction(name)
      }
  }

  claim every name: Text {
    if (old self).is_skipping(name)
        and (name != (old self).name(id) or request.is_read_or_write()) {
      @is_skipping(name)
    }
  }

  // A request that's skipped does nothing, and only a commit or an abort ends the skipping.
  claim if (old self).sessions.value_at(id).activity is :skipping {
    identical(self, Engine { ..old self, sessions: @sessions, events: @events })
      and (@sessions.value_at(id).activity is :skipping) == request.is_read_or_write()
  }

  edit session = @sessions.value_at(id)
  if session.activity is :skipping {
    if not request.is_read_or_write() { session.activity = :idle }
    @events.push(:skipped(@name(id)))
    return
  }

  if session.activity is :idle {
    session.sources = proof_only([])
    session.key_uses = proof_only([])
    session.scanned = proof_only([])
    session.activity = :open(Transaction.new())
  }

  if not @take_lock(id, request) { return }
  match request {
    :access(key, operation) => @access(id, key, operation)
    :scan(range, limit) => @scan(id, range, limit)
    :commit(log) => @commit(id, log)
    :abort => @abort(id, :requested, then: :idle)
  }
}

// Returns whether the session has the lock that the request needs. If not, either the request is
// back in the backlog to wait for it, or waiting would deadlock and the transaction is aborted.
fn Engine.take_lock(edit self, id: SessionId, request: Request) -> Bool {
  proved require id < @sessions.size and @sessions.value_at(id).activity is :open(_)
  claim @is_in_step_with(old self)

  outcome = match request {
    :access(key, operation) => @locks.acquire(id, key, operation.lock_mode())
    :scan(range, _) => @locks.acquire_range(id, range)
    :commit(_) | :abort => return true
  }

  match outcome {
    :granted => return true
    :deadlock => @abort(id, :deadlock, then: :skipping)
    :queued => {
      @sessions.value_at(id).backlog.push_front(request)
      @events.push(:blocked(@name(id), @locks.awaited_by(id)))
    }
  }

  false
}
