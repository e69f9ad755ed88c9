// Runs sessions' requests under two-phase locking, and releases a transaction's locks as soon as
// its commit is queued. It touches no file: its owner writes the queues out, and reports back.
part engine/commits, engine/logs

import ./durability { CommitNumber, Dependency, Horizon, LogNumber, Needs }
import ./key_range { KeyRange, Target }
import ./locks { Locks, Mode, SessionId }
import ./outbox { AbortReason, Answer, Outbox, Reply, Row }
import ./transaction { Commit, Operation, Transaction }
import ./versions { Rows, Version, Versions }

pub type LogCount = Int where 1 <= it <= 1 << 56  // A Size, but not 0.

pub type Limit = Int where it >= 1

// A commit that names no log goes to the working one with the shortest queue.
pub type Request =
  | access(key: Text, Operation)
  | scan(KeyRange, Limit?)
  | commit(LogNumber?)
  | abort
  | abandon  // An abort that the session didn't send, for the end of a script.

// Whether it's a part of a transaction, and not its end.
fn Request.is_read_or_write(self) -> Bool {
  claim result == not (self is :commit(_) | :abort | :abandon)

  self is :access(_, _) | :scan(_, _)
}

// Only a reply goes to a session. The rest is for whoever is watching, and holds no value.
pub type Event =
  | reply(session: Text, Reply)
  | held(session: Text, Target?, awaited: List<CommitNumber>)
  | blocked(session: Text, Target)
  | depends(session: Text, key: Text, Mode, writer: CommitNumber)
  | queued(session: Text, CommitNumber, LogNumber)
  | skipped(session: Text)
  | flushed(LogNumber, List<CommitNumber>)
  | failed(LogNumber, lost: List<CommitNumber>)
  | repaired(LogNumber)

// After a kill, or an abort that it didn't ask for, a session skips the rest of that transaction.
type Activity = idle | open(Transaction) | skipping

data KeyUse { key: Text, mode: Mode }

// `backlog` has the requests that haven't run yet, because the first is waiting for a lock.
type Session {
  activity: Activity,
  backlog: Deque<Request> = Deque(),

  // Only proofs keep these, to judge the needs that the code works out and the locks that it takes.
  // `sources` has the needs of each version that the latest transaction has read or overwritten,
  // and then those of its own commit.
  sources: ProofOnly<List<Needs>> = proof_only([]),
  key_uses: ProofOnly<List<KeyUse>> = proof_only([]),
  scanned: ProofOnly<List<KeyRange>> = proof_only([]),
}
  claim if @activity is :open(transaction) { transaction.needs.includes_all(@sources) }

pub type Engine {
  pub readonly horizon: Horizon,
  pub readonly queues: List<Deque<Commit>>,
  pub readonly last_commit: CommitNumber,
  versions: Versions,
  locks: Locks,
  outbox: Outbox,
  sessions: Map<Text, Session> = Map(),  // A SessionId is a position here, so none is removed.
  runnable: Deque<SessionId> = Deque(),
  events: List<Event> = [],

  // Those that a kill left in mid-transaction. Each only joins `sessions` with its next request.
  interrupted: Set<Text>,

  // For each answer that has been posted, its session's sources at that moment.
  answer_sources: ProofOnly<List<List<Needs>>> = proof_only([]),

  // Every commit that has been queued, and whether `mark_failed` has yet to finish its aborts.
  logged: ProofOnly<List<Dependency>> = proof_only([]),
  pub readonly is_cascading: ProofOnly<Bool> = proof_only(false),
}
  claim every name in @interrupted { not @sessions.has(name) }
  // An answer waits for all its sources, and each reply settles an answer that was posted.
  claim @answer_sources.size == @outbox.history.size
  claim every at, draft in @outbox.history {
    every source in @answer_sources[at] { draft.needs.stands_for(source, @horizon) }
  }
  claim every event in @events {
    if event is :reply(_, reply) { reply.settles_one_of(@outbox.history, @horizon) }
  }
  // A transaction has the lock on each key that it has used, until it ends.
  claim every id in 0..@sessions.size {
    if @sessions.value_at(id).activity is :open(_) {
      every used in @sessions.value_at(id).key_uses { @locks.holds(id, used.key, used.mode) }
    }
  }
  // The same goes for the whole of each range that it has scanned.
  claim every id in 0..@sessions.size {
    if @sessions.value_at(id).activity is :open(_) {
      every range in @sessions.value_at(id).scanned { @locks.holds_range(id, range) }
    }
  }
  claim @versions.hides_only_durable(@horizon)
  // Nothing is built on lost work, so a commit in a repaired log never stands in for a lost one.
  claim @versions.show_nothing_lost(@horizon)
  claim every id in 0..@sessions.size {
    if @sessions.value_at(id).activity is :open(transaction) {
      (@is_cascading or not @horizon.rules_out(transaction.needs))
        and every source in @sessions.value_at(id).sources { not @horizon.has_gap_under(source) }
    }
  }
  // Work only needs commits that were really queued, and the next one won't fall in a gap.
  claim @versions.name_only(@logged)
  claim every draft in @outbox.history { draft.needs.names_only(@logged) }
  claim every id in 0..@sessions.size {
    if @sessions.value_at(id).activity is :open(transaction) {
      transaction.needs.names_only(@logged)
    }
  }
  claim every entry in @logged { entry.commit <= @last_commit }
  claim @horizon.has_no_gap_after(@last_commit)
  claim every log, queue in @queues {
    if @horizon.has_ended(log) { queue.is_empty() }
  }
  // A commit never counts as durable while it's still in a queue.
  claim every log: LogNumber { @horizon.flushed_to(log) <= @last_commit }
  claim every log, queue in @queues {
    every commit in queue {
      @horizon.flushed_to(log) < commit.number <= @last_commit
        and commit.needs.newest_in(log) >= commit.number
    }
  }
  claim every queue in @queues {
    every later in 0..queue.size {
      every earlier in 0..later { queue[earlier].number < queue[later].number }
    }
  }

pub fn Engine.new(
  take rows: Rows,
  log_count: LogCount,
  last_commit: CommitNumber = 0,
  take interrupted: Set<Text> = Set(),
) -> Engine {
  claim every name: Text {
    result.is_skipping(name) == (old interrupted).has(name)
      and result.is_mid_transaction(name) == (old interrupted).has(name)
  }

  Engine {
    horizon: Horizon.new(),
    queues: List.filled_by(log_count, _ => Deque<Commit>()),
    last_commit,
    versions: Versions.new(rows),
    locks: Locks.new(),
    outbox: Outbox.new(),
    interrupted,
  }
}

// Returns what has happened since the last call.
pub fn Engine.take_events(edit self) -> List<Event> {
  // Nobody hears a value, a commit or the reason for an abort while any work that their transaction
  // had seen could still vanish. The only other reply is a notice that something was lost.
  claim every event in result {
    if event is :reply(_, reply) {
      reply.position < @answer_sources.size
        and (reply.answer is :withheld(_) | :aborted(:lost(_))
          or every source in @answer_sources[reply.position] { @horizon.covers(source) })
    }
  }

  replace(edit @events, [])
}

pub fn Engine.durable_rows(self) -> Rows { @versions.durable_rows(@horizon) }

// The sessions that haven't been told how one of their transactions ended.
pub fn Engine.unanswered_sessions(self) -> List<Text> {
  var names = List<Text>()
  for id in 0..@sessions.size {
    is_open = @sessions.value_at(id).activity is :open(_)
    if is_open or @outbox.is_holding(id) { names.push(@name(id)) }
  }

  names
}

// `submit` claims that this is whether the last request under that name was a read or a write.
pub spec fn Engine.is_mid_transaction(self, name: Str) -> Bool {
  if @sessions.get(name) is some(session) {
    session.is_mid_transaction()
  } else {
    @interrupted.has(name)
  }
}

// Whether it's skipping a transaction whose commit or abort it hasn't sent yet.
pub spec fn Engine.is_skipping(self, name: Str) -> Bool {
  session = @sessions.get(name) else return @interrupted.has(name)
  session.activity is :skipping and every request in session.backlog { request.is_read_or_write() }
}

// Whether the same sessions are in mid-transaction, and none has stopped skipping.
spec fn Engine.is_in_step_with(self, earlier: Engine) -> Bool {
  every name: Text {
    @is_mid_transaction(name) == earlier.is_mid_transaction(name)
      and if earlier.is_skipping(name) { @is_skipping(name) }
  }
}

// Returns the sessions that are in mid-transaction, for the engine that takes over after a kill.
pub fn Engine.take_interrupted(edit self) -> Set<Text> {
  claim every name: Text { result.has(name) == (old self).is_mid_transaction(name) }

  var names = replace(edit @interrupted, Set())
  for name, session in @sessions {
    if session.is_mid_transaction() { names.add(name) }
  }

  names
}

pub fn Engine.submit(edit self, session: Str, take request: Request) {
  proved require not @is_cascading
  claim every name: Text {
    @is_mid_transaction(name)
      == if name == session {
        (old request).is_read_or_write()
      } else {
        (old self).is_mid_transaction(name)
      }
  }

  // Only its own commit or abort ends a session's skipping.
  claim every name: Text {
    if (old self).is_skipping(name) and (name != session or (old request).is_read_or_write()) {
      @is_skipping(name)
    }
  }

  activity: Activity = if @interrupted.swap_remove(session) { :skipping } else { :idle }
  id = @sessions.position_or_insert(session, Session { activity })
  @sessions.value_at(id).backlog.push_back(request)
  @runnable.push_back(id)
  @run_sessions()
}

// Aborts each transaction that has been sent no commit or abort. After this, nobody waits for a
// lock.
pub fn Engine.abandon_open_transactions(edit self) {
  proved require not @is_cascading

  var abandoned = List<Text>()
  for name, session in @sessions {
    if session.is_mid_transaction() and session.activity is not :skipping { abandoned.push(name) }
  }

  for name in abandoned { @submit(name, :abandon) }
}

// Whether it has sent a request since its last commit or abort, whatever became of any of them.
fn Session.is_mid_transaction(self) -> Bool {
  match @backlog.last() {
    some(request) => request.is_read_or_write()
    none => @activity is not :idle
  }
}

fn Engine.run_sessions(edit self) {
  proved require not @is_cascading
  claim @is_in_step_with(old self)

  while @runnable.pop_front() is some(id) {
    invariant @is_in_step_with(old self)

    while not @locks.is_waiting(id)
        and @sessions.value_at(id).backlog.pop_front() is some(request) {
      @run(id, request)
    }
  }
}

fn Engine.run(edit self, id: SessionId, request: Request) {
  proved require not @is_cascading

  // `request` was the first in the backlog, so it's the last that was sent if that's now empty.
  claim every name: Text {
    @is_mid_transaction(name)
      == if name == (old self).name(id) and (old self).sessions.value_at(id).backlog.is_empty() {
        request.is_read_or_write()
      } else {
        (old self).is_mid_transaction(name)
      }
  }

  claim every name: Text {
    if (old self).is_skipping(name)
        and (name != (old self).name(id) or request.is_read_or_write()) {
      @is_skipping(name)
    }
  }

  // A request that's skipped does nothing, and only a commit or an abort ends the skipping.
  claim if (old self).sessions.value_at(id).activity is :skipping {
    identical(self, Engine { ..old self, sessions: @sessions, events: @events })
      and (@sessions.value_at(id).activity is :skipping) == request.is_read_or_write()
  }

  edit session = @sessions.value_at(id)
  if session.activity is :skipping {
    if not request.is_read_or_write() { session.activity = :idle }
    if request is not :abandon { @events.push(:skipped(@name(id))) }
    return
  }

  if session.activity is :idle {
    session.sources = proof_only([])
    session.key_uses = proof_only([])
    session.scanned = proof_only([])
    session.activity = :open(Transaction.new())
  }

  match request {
    :access(key, operation) => @access(id, key, operation)
    :scan(range, limit) => @scan(id, range, limit)
    :commit(log) => @commit(id, log)
    :abort | :abandon => @abort(id, :requested, then: :idle)
  }
}

fn Engine.access(edit self, id: SessionId, key: Str, operation: Operation) {
  proved require id < @sessions.size and @sessions.value_at(id).activity is :open(_)
  claim @is_in_step_with(old self)

  match @locks.acquire(id, key, operation.lock_mode()) {
    :granted => {
      value = @access_locked(id, key, operation) catch reason {
        @abort(id, reason, then: :skipping)
        return
      }

      if operation.has_reply() { @post_result(id, :value(key, value)) }
    }
    :deadlock => @abort(id, :deadlock, then: :skipping)
    :queued => {
      @sessions.value_at(id).backlog.push_front(:access(key, operation))
      @events.push(:blocked(@name(id), :key(key)))
    }
  }
}

fn Engine.scan(edit self, id: SessionId, range: KeyRange, limit: Limit?) {
  proved require id < @sessions.size and @sessions.value_at(id).activity is :open(_)
  claim @is_in_step_with(old self)

  match @locks.acquire_range(id, range) {
    :granted => @scan_locked(id, range, limit)
    :deadlock => @abort(id, :deadlock, then: :skipping)
    :queued => {
      @sessions.value_at(id).backlog.push_front(:scan(range, limit))
      @events.push(:blocked(@name(id), :range(range)))
    }
  }
}

// Whether the key's latest version is durable, or else the session's answers will wait for it.
spec fn Engine.accounts_for(self, id: SessionId, key: Str) -> Bool {
  version = @versions.latest(key) else return true
  @horizon.covers(version.needs)
    or (id < @sessions.size and @sessions.value_at(id).sources.has(version.needs))
}

// Gets each key that could matter. One that this transaction has deleted can be hidden from every
// scan, since no other can include it until the transaction ends.
fn Engine.scan_locked(edit self, id: SessionId, range: KeyRange, limit: Limit?) {
  proved require id < @sessions.size and @locks.holds_range(id, range)
  claim @is_in_step_with(old self)

  // The answer waits for every key in the range, whether or not it's listed, apart from those after
  // the row that reached the limit.
  claim @outbox.history.last() is some(draft)
    and draft.session == id
    and draft.answer is :rows(_, listed)
    and every key: Text {
      if range.has(key) and @versions.latest(key) is some(version) {
        @horizon.covers(version.needs)
          or draft.needs.stands_for(version.needs, @horizon)
          or (listed.size == limit and listed.last() is some(row) and row.key < key)
      }
    }

  if not @versions.has_index() { @make_index() }
  @sessions.value_at(id).scanned = proof_only(@sessions.value_at(id).scanned + [range])

  var rows = List<Row>(), rest = range
  while rows.size != limit and @versions.first_to_scan(rest) is some(key) {
    invariant every other: Text {
      if rest.has(other) { range.has(other) }
    }

    invariant every other: Text {
      if range.has(other) { rest.has(other) or @accounts_for(id, other) }
    }

    invariant every other: Text {
      if rest.has(other) and rows.last() is some(row) { row.key < other }
    }

    rest = rest.after(key)
    found = @access_locked(id, key, :get) catch _ { panic("a get is never refused") }
    match take found {
      some(value) => rows.push(Row { key, value })
      none => @versions.hide_if_durable(key, @horizon)
    }
  }

  @post_result(id, :rows(range, rows))
}

fn Engine.make_index(edit self) {
  @versions.make_index()
  for _, session in @sessions {
    :open(transaction) = session.activity else continue
    transaction.each_written_key(key => @versions.show_to_scans(key))
  }
}

// Returns the key's value after the operation.
fn Engine.access_locked(edit self, id: SessionId, key: Str, operation: Operation) -> Text? {
  proved require @locks.holds(id, key, if operation is :get { :reading } else { :writing })
  claim @is_in_step_with(old self)
  claim every other: Text {
    if other == key or (old self).accounts_for(id, other) { @accounts_for(id, other) }
  }

  if operation is :put(_) | :add(_) { @versions.show_to_scans(key) }
  latest = @versions.latest(key)
  if latest is some(version) and @horizon.fate(version.needs) is not :durable {
    writer = version.needs.newest() else panic("a version that isn't durable needs a commit")
    @events.push(:depends(@name(id), key, operation.lock_mode(), writer))
  }

  edit session = @sessions.value_at(id)
  session.sources = proof_only(
    session.sources + if @versions.latest(key) is some(version) { [version.needs] } else { [] }
  )

  session.key_uses = proof_only(
    session.key_uses + [KeyUse { key, mode: if operation is :get { :reading } else { :writing } }]
  )

  :open(transaction) = edit session.activity else panic("`run` has opened one")
  transaction.run(key, operation, latest)
}

// Answers a request of an open transaction.
fn Engine.post_result(edit self, id: SessionId, take answer: Answer) {
  :open(transaction) = @sessions.value_at(id).activity else panic("`run` has opened one")
  @post(id, answer, transaction.needs)
}

// Whether these needs are real, and stand for all that the session's latest transaction has seen.
spec fn Engine.can_answer_with(self, id: SessionId, needs: Needs) -> Bool {
  id < @sessions.size
    and needs.names_only(@logged)
    and every source in @sessions.value_at(id).sources { needs.stands_for(source, @horizon) }
}

fn Engine.post(edit self, id: SessionId, take answer: Answer, needs: Needs) {
  proved require @can_answer_with(id, needs)

  @answer_sources = proof_only(@answer_sources + [@sessions.value_at(id).sources])
  target: Target? = match answer {
    :value(key, _) => :key(key)
    :rows(range, _) => :range(range)
    else => none
  }

  @events.push(match @outbox.post(id, answer, needs, @horizon) {
    some(reply) => :reply(@name(id), reply)
    none => :held(@name(id), target, @horizon.missing(needs))
  })
}

fn Engine.deliver(edit self, take replies: List<Reply>) {
  proved require every reply in replies { reply.settles_one_of(@outbox.history, @horizon) }

  for reply in take replies { @events.push(:reply(@name(reply.session), reply)) }
}

fn Engine.name(self, id: SessionId) -> Text { @sessions.key_at(id) }

// While a transaction is open, no other open one has read or written a key that it has written.
pub proof fn open_transactions_never_conflict(
  engine: Engine,
  first_id: SessionId,
  second_id: SessionId,
) {
  require first_id < engine.sessions.size, second_id < engine.sessions.size, first_id != second_id

  spec first = engine.sessions.value_at(first_id)
  spec second = engine.sessions.value_at(second_id)
  claim if first.activity is :open(_) and second.activity is :open(_) {
    every one in first.key_uses {
      every other in second.key_uses {
        if one.key == other.key { one.mode is :reading }
      }
    }
  }
}

// While a transaction is open, no other open one has written a key in a range that it has scanned.
pub proof fn scanned_ranges_are_left_alone(
  engine: Engine,
  scanner_id: SessionId,
  writer_id: SessionId,
) {
  require scanner_id < engine.sessions.size,
    writer_id < engine.sessions.size,
    scanner_id != writer_id

  spec scanner = engine.sessions.value_at(scanner_id)
  spec writer = engine.sessions.value_at(writer_id)
  claim if scanner.activity is :open(_) and writer.activity is :open(_) {
    every range in scanner.scanned {
      every used in writer.key_uses {
        if range.has(used.key) { used.mode is :reading }
      }
    }
  }
}
