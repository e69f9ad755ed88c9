// Holds each reply until all that it depends on is durable. A session gets its replies in order.
import ./durability { CommitNumber, Dependency, Horizon, LogNumber, Needs }
import ./key_range { KeyRange, Target }
import ./locks { SessionId }

pub data Row { key: Text, value: Text }

pub type Answer =
  | value(key: Text, value: Text?)
  | rows(KeyRange, List<Row>)
  | withheld(Target)          // What was read depended on a lost commit.
  | committed(CommitNumber?)  // A transaction that wrote nothing has no number.
  | aborted(AbortReason)

// The key or the range whose contents the answer gives, if it gives any.
pub fn Answer.target(self) -> Target? {
  match self {
    :value(key, _) => :key(key)
    :rows(range, _) => :range(range)
    :withheld(_) | :committed(_) | :aborted(_) => none
  }
}

pub type AbortReason =
  | requested
  | deadlock
  | not_a_number(key: Text)
  | overflow(key: Text)
  | no_working_log
  | log_failed(LogNumber)
  | lost(Dependency)

// `position` counts the replies of all sessions, in the order in which they were worked out.
pub data Draft { session: SessionId, answer: Answer, needs: Needs, position: Size }

// Only this module can make one, so nothing reaches a session without passing `release`.
pub type Reply {
  pub readonly session: SessionId,
  pub readonly answer: Answer,
  pub readonly position: Size,
}

// Whether the draft's session is being told its very answer, once that's durable, or else a notice
// that holds nothing of the answer, once that's lost.
pub spec fn Reply.settles(self, draft: Draft, horizon: Horizon) -> Bool {
  @session == draft.session
    and ((horizon.is_durable(draft.needs) and @answer == draft.answer)
      or (horizon.rules_out(draft.needs) and @answer is :withheld(_) | :aborted(:lost(_))))
}

// The same, for whichever of the drafts is at its position.
pub spec fn Reply.settles_one_of(self, drafts: [Draft], horizon: Horizon) -> Bool {
  @position < drafts.size and @settles(drafts[@position], horizon)
}

type Decision = send(Reply) | wait_for(CommitNumber)

fn release(draft: Draft, horizon: Horizon) -> Decision {
  claim (result is :wait_for(_))
    == not (horizon.is_durable(draft.needs) or horizon.rules_out(draft.needs))
  claim if result is :send(reply) {
    reply.position == draft.position and reply.settles(draft, horizon)
  }

  answer: Answer = match horizon.fate(draft.needs) {
    :waiting(cause) => return :wait_for(cause.commit)
    :durable => draft.answer
    :lost(cause) => match draft.answer.target() {
      some(target) => :withheld(target)
      none => :aborted(:lost(cause))
    }
  }

  :send(Reply { session: draft.session, answer, position: draft.position })
}

// Each session in `held` is in `waiting_for` once, under a commit that its first draft needs. So a
// flush only looks at the sessions that it may help.
pub type Outbox {
  held: Map<SessionId, Deque<Draft>> = Map(),
  waiting_for: Map<CommitNumber, List<SessionId>> = Map(),
  posted: Size = 0,
  pub readonly history: ProofOnly<List<Draft>> = proof_only([]),  // Every draft, as it was posted.
}
  claim @history.size == @posted
  // A draft doesn't change while it's held.
  claim every _, drafts in @held {
    every draft in drafts {
      draft.position < @history.size and @history[draft.position] == draft
    }
  }

pub fn Outbox.new() -> Outbox {
  claim result.history.is_empty()

  Outbox {}
}

pub fn Outbox.is_holding(self, session: SessionId) -> Bool { @held.has(session) }

// Returns the reply if it can go at once, and otherwise holds it.
pub fn Outbox.post(
  edit self,
  session: SessionId,
  take answer: Answer,
  take needs: Needs,
  horizon: Horizon,
) -> Reply? {
  claim if result is some(reply) {
    reply.position == old @posted and reply.settles_one_of(@history, horizon)
  }

  claim @history
    == old @history
      + [Draft { session, answer: old answer, needs: old needs, position: old @posted }]

  draft = Draft { session, answer, needs, position: @posted }
  @posted += 1
  @history = proof_only(@history + [draft])
  if not @held.has(session) {
    match release(draft, horizon) {
      :send(reply) => return reply
      :wait_for(commit) => @waiting_for.get_or_insert(commit, []).push(session)
    }
  }

  @held.get_or_insert(session, Deque()).push_back(draft)
  none
}

pub fn Outbox.after_flush(edit self, flushed: [CommitNumber], horizon: Horizon) -> List<Reply> {
  claim every reply in result { reply.settles_one_of(@history, horizon) }
  claim @history == old @history

  var sessions = List<SessionId>()
  for commit in flushed {
    if @waiting_for.swap_remove(commit) is some(waiting) { sessions.append(waiting) }
  }

  @release_for(sessions, horizon)
}

pub fn Outbox.after_failure(edit self, horizon: Horizon) -> List<Reply> {
  claim every reply in result { reply.settles_one_of(@history, horizon) }
  claim @history == old @history

  @waiting_for.clear()
  @release_for(@held.keys(), horizon)
}

fn Outbox.release_for(edit self, sessions: [SessionId], horizon: Horizon) -> List<Reply> {
  claim every reply in result { reply.settles_one_of(@history, horizon) }
  claim @history == old @history

  var replies = List<Reply>()
  for session in sessions {
    edit drafts = @held[session]
    while drafts.first() is some(draft) {
      match release(draft, horizon) {
        :send(reply) => replies.push(reply)
        :wait_for(commit) => {
          @waiting_for.get_or_insert(commit, []).push(session)
          break
        }
      }

      drafts.pop_front()
    }

    if drafts.is_empty() { @held.swap_remove(session) }
  }

  replies.sort_by(reply => reply.position)
  replies
}
