// Holds each reply until all that it depends on is durable. A session gets its replies in order.
import ./durability { CommitNumber, Dependency, Horizon, LogNumber, Needs }
import ./locks { SessionId }

pub type Answer =
  | value(key: Text, value: Text?)
  | withheld(key: Text)       // The value that was read depended on a lost commit.
  | committed(CommitNumber?)  // A transaction that wrote nothing has no number.
  | aborted(AbortReason)

pub type AbortReason =
  | requested
  | deadlock
  | not_a_number(key: Text)
  | overflow(key: Text)
  | no_working_log
  | log_failed(LogNumber)
  | lost(Dependency)

// `position` counts the replies of all sessions, in the order in which they were worked out.
pub data Draft { session: SessionId, answer: Answer, needs: Needs, position: Size }

// Only this module can make one, so nothing reaches a session without passing `release`.
pub type Reply {
  pub readonly session: SessionId,
  pub readonly answer: Answer,
  needs: Needs,
  position: Size,
}

// A reply either rests on durable work, or says only that lost work has been taken back.
pub spec fn Reply.is_final(self, horizon: Horizon) -> Bool {
  horizon.covers(@needs)
    or (horizon.rules_out(@needs) and @answer is :withheld(_) | :aborted(:lost(_)))
}

type Decision = send(Reply) | wait_for(CommitNumber)

fn release(draft: Draft, horizon: Horizon) -> Decision {
  claim (result is :wait_for(_))
    == not (horizon.covers(draft.needs) or horizon.rules_out(draft.needs))
  claim if result is :send(reply) {
    reply.session == draft.session and reply.needs == draft.needs and reply.is_final(horizon)
  }

  claim if horizon.covers(draft.needs) { result is :send(reply) and reply.answer == draft.answer }

  answer: Answer = match horizon.fate(draft.needs) {
    :waiting(cause) => return :wait_for(cause.commit)
    :durable => draft.answer
    :lost(cause) => if draft.answer is :value(key, _) {
      :withheld(key)
    } else {
      :aborted(:lost(cause))
    }
  }

  :send(Reply { session: draft.session, answer, needs: draft.needs, position: draft.position })
}

// Each session in `held` is in `waiting_for` once, under a commit that its first draft needs. So a
// flush only looks at the sessions that it may help.
pub type Outbox {
  held: Map<SessionId, Deque<Draft>> = Map(),
  waiting_for: Map<CommitNumber, List<SessionId>> = Map(),
  posted: Size = 0,
}

pub fn Outbox.new() -> Outbox { Outbox {} }

pub fn Outbox.is_holding(self, session: SessionId) -> Bool { @held.has(session) }

// Returns the reply if it can go at once, and otherwise holds it.
pub fn Outbox.post(
  edit self,
  session: SessionId,
  take answer: Answer,
  take needs: Needs,
  horizon: Horizon,
) -> Reply? {
  claim if result is some(reply) { reply.needs == old needs and reply.is_final(horizon) }

  draft = Draft { session, answer, needs, position: @posted }
  @posted += 1
  if not @held.has(session) {
    match release(draft, horizon) {
      :send(reply) => return reply
      :wait_for(commit) => @waiting_for.get_or_insert(commit, []).push(session)
    }
  }

  @held.get_or_insert(session, Deque()).push_back(draft)
  none
}

pub fn Outbox.after_flush(edit self, flushed: [CommitNumber], horizon: Horizon) -> List<Reply> {
  claim every reply in result { reply.is_final(horizon) }

  var sessions = List<SessionId>()
  for commit in flushed {
    if @waiting_for.swap_remove(commit) is some(waiting) { sessions.append(waiting) }
  }

  @release_for(sessions, horizon)
}

pub fn Outbox.after_failure(edit self, horizon: Horizon) -> List<Reply> {
  claim every reply in result { reply.is_final(horizon) }

  @waiting_for.clear()
  @release_for(@held.keys(), horizon)
}

fn Outbox.release_for(edit self, sessions: [SessionId], horizon: Horizon) -> List<Reply> {
  claim every reply in result { reply.is_final(horizon) }

  var replies = List<Reply>()
  for session in sessions {
    edit drafts = @held[session]
    while drafts.first() is some(draft) {
      match release(draft, horizon) {
        :send(reply) => replies.push(reply)
        :wait_for(commit) => {
          @waiting_for.get_or_insert(commit, []).push(session)
          break
        }
      }

      drafts.pop_front()
    }

    if drafts.is_empty() { @held.swap_remove(session) }
  }

  replies.sort_by(reply => reply.position)
  replies
}
