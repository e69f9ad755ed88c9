// Runs sessions' requests under two-phase locking, and releases a transaction's locks as soon as
// its commit is queued. It touches no file: its owner writes the queues out, and reports back.
//
// This file has the engine's state, the rules that it keeps, and the way out for its answers.
part engine/sessions, engine/access, engine/scans, engine/commits, engine/logs

import ./durability { CommitNumber, Dependency, Horizon, LogNumber, Needs }
import ./key_range { KeyRange, Target }
import ./locks { Locks, Mode, SessionId }
import ./outbox { AbortReason, Answer, Outbox, Reply, Row }
import ./scan_index { ScanIndex }
import ./transaction { Commit, Operation, Transaction }
import ./versions { Rows, Version, Versions }

pub type LogCount = Int where 1 <= it <= 1 << 56  // A Size, but not 0.

pub type Limit = Int where it >= 1

// A commit that names no log goes to the working one with the shortest queue.
pub type Request =
  | access(key: Text, Operation)
  | scan(KeyRange, Limit?)
  | commit(LogNumber?)
  | abort

// Whether it's a part of a transaction, and not its end.
fn Request.is_read_or_write(self) -> Bool {
  claim result == not (self is :commit(_) | :abort)

  self is :access(_, _) | :scan(_, _)
}

// Only a reply goes to a session. The rest is for whoever is watching, and holds no value.
pub type Event =
  | reply(session: Text, Reply)
  | held(session: Text, Target?, awaited: List<CommitNumber>)
  | blocked(session: Text, Target)
  | depends(session: Text, key: Text, Mode, writer: CommitNumber)
  | queued(session: Text, CommitNumber, LogNumber)
  | skipped(session: Text)
  | flushed(LogNumber, List<CommitNumber>)
  | failed(LogNumber, lost: List<CommitNumber>)
  | repaired(LogNumber)

pub type Engine {
  pub readonly horizon: Horizon,
  pub readonly queues: List<Deque<Commit>>,
  pub readonly last_commit: CommitNumber,
  versions: Versions,
  scan_index: ScanIndex,
  locks: Locks,
  outbox: Outbox,
  sessions: Map<Text, Session> = Map(),  // A SessionId is a position here, so none is removed.
  runnable: Deque<SessionId> = Deque(),
  events: List<Event> = [],

  // Those that a kill left in mid-transaction. Each only joins `sessions` with its next request.
  interrupted: Set<Text>,

  // For each answer that has been posted, its session's sources at that moment.
  answer_sources: ProofOnly<List<List<Needs>>> = proof_only([]),

  // Every commit that has been queued, and whether `mark_failed` has yet to finish its aborts.
  logged: ProofOnly<List<Dependency>> = proof_only([]),
  pub readonly is_cascading: ProofOnly<Bool> = proof_only(false),
}
  claim every name in @interrupted { not @sessions.has(name) }
  // An answer waits for all its sources, and each reply settles an answer that was posted.
  claim @answer_sources.size == @outbox.history.size
  claim every at, draft in @outbox.history {
    every source in @answer_sources[at] { draft.needs.stands_for(source, @horizon) }
  }
  claim every event in @events {
    if event is :reply(_, reply) { reply.settles_one_of(@outbox.history, @horizon) }
  }
  // A transaction has the lock on each key that it has used, until it ends.
  claim every id in 0..@sessions.size {
    if @sessions.value_at(id).activity is :open(_) {
      every used in @sessions.value_at(id).key_uses { @locks.holds(id, used.key, used.mode) }
    }
  }
  // The same goes for the whole of each range that it has scanned.
  claim every id in 0..@sessions.size {
    if @sessions.value_at(id).activity is :open(_) {
      every range in @sessions.value_at(id).scanned { @locks.holds_range(id, range) }
    }
  }
  claim @scan_index.hides_only_durable(@versions, @horizon)
  // Nothing is built on lost work, so a commit in a repaired log never stands in for a lost one.
  claim @versions.show_nothing_lost(@horizon)
  claim every id in 0..@sessions.size {
    if @sessions.value_at(id).activity is :open(transaction) {
      (@is_cascading or not @horizon.rules_out(transaction.needs))
        and every source in @sessions.value_at(id).sources { not @horizon.has_gap_under(source) }
    }
  }
  // Work only needs commits that were really queued, and the next one won't fall in a gap.
  claim @versions.name_only(@logged)
  claim every draft in @outbox.history { draft.needs.names_only(@logged) }
  claim every id in 0..@sessions.size {
    if @sessions.value_at(id).activity is :open(transaction) {
      transaction.needs.names_only(@logged)
    }
  }
  claim every entry in @logged { entry.commit <= @last_commit }
  claim @horizon.has_no_gap_after(@last_commit)
  claim every log, queue in @queues {
    if @horizon.has_failed(log) { queue.is_empty() }
  }
  // A commit never counts as durable while it's still in a queue.
  claim every log: LogNumber { @horizon.flushed_to(log) <= @last_commit }
  claim every log, queue in @queues {
    every commit in queue {
      @horizon.flushed_to(log) < commit.number <= @last_commit
        and commit.needs.newest_in(log) >= commit.number
    }
  }
  claim every queue in @queues {
    every later in 0..queue.size {
      every earlier in 0..later { queue[earlier].number < queue[later].number }
    }
  }

pub fn Engine.new(
  take rows: Rows,
  log_count: LogCount,
  last_commit: CommitNumber = 0,
  take interrupted: Set<Text> = Set(),
) -> Engine {
  claim every name: Text {
    result.is_skipping(name) == (old interrupted).has(name)
      and result.is_mid_transaction(name) == (old interrupted).has(name)
  }

  Engine {
    horizon: Horizon.new(),
    queues: List.filled_by(log_count, _ => Deque<Commit>()),
    last_commit,
    versions: Versions.new(rows),
    scan_index: ScanIndex.new(),
    locks: Locks.new(),
    outbox: Outbox.new(),
    interrupted,
  }
}

// Returns what has happened since the last call.
pub fn Engine.take_events(edit self) -> List<Event> {
  // Nobody hears a value, a commit or the reason for an abort while any work that their transaction
  // had seen could still vanish. The only other reply is a notice that something was lost.
  claim every event in result {
    if event is :reply(_, reply) {
      reply.position < @answer_sources.size
        and (reply.answer is :withheld(_) | :aborted(:lost(_))
          or every source in @answer_sources[reply.position] { @horizon.is_durable(source) })
    }
  }

  replace(edit @events, [])
}

pub fn Engine.durable_rows(self) -> Rows { @versions.durable_rows(@horizon) }

// Answers a request of an open transaction.
fn Engine.post_result(edit self, id: SessionId, take answer: Answer) {
  :open(transaction) = @sessions.value_at(id).activity else panic("`run` has opened one")
  @post(id, answer, transaction.needs)
}

// Whether these needs are real, and stand for all that the session's latest transaction has seen.
spec fn Engine.can_answer_with(self, id: SessionId, needs: Needs) -> Bool {
  id < @sessions.size
    and needs.names_only(@logged)
    and every source in @sessions.value_at(id).sources { needs.stands_for(source, @horizon) }
}

fn Engine.post(edit self, id: SessionId, take answer: Answer, needs: Needs) {
  proved require @can_answer_with(id, needs)

  @answer_sources = proof_only(@answer_sources + [@sessions.value_at(id).sources])
  target = answer.target()
  @events.push(match @outbox.post(id, answer, needs, @horizon) {
    some(reply) => :reply(@name(id), reply)
    none => :held(@name(id), target, @horizon.missing(needs))
  })
}

fn Engine.deliver(edit self, take replies: List<Reply>) {
  proved require every reply in replies { reply.settles_one_of(@outbox.history, @horizon) }

  for reply in take replies { @events.push(:reply(@name(reply.session), reply)) }
}

fn Engine.name(self, id: SessionId) -> Text { @sessions.key_at(id) }
