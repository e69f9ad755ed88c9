// Shared and exclusive locks on keys, granted in the order in which they were asked for.
part deadlocks

import sorted { SortedMap }

pub type SessionId = Size
pub type Mode = reading | writing
pub type Outcome = granted | queued | deadlock

data Waiter { session: SessionId, mode: Mode }

// A queue is sorted by ticket, so that a cascade can take many waiters out of the middle quickly.
type Ticket = Int
data Place { key: Text, ticket: Ticket }

type Lock {
  mode: Mode = :reading,
  holders: Set<SessionId> = Set(),
  queue: SortedMap<Ticket, Waiter> = SortedMap(),
}
  // A writer never shares its lock.
  claim @mode is :reading or @holders.size <= 1

spec fn Lock.is_held_by(self, session: SessionId, mode: Mode) -> Bool {
  @holders.has(session) and (mode is :reading or @mode is :writing)
}

// Makes the waiter a holder, unless another holder is in its way.
fn Lock.try_grant(edit self, waiter: Waiter) -> Bool {
  claim if result { @is_held_by(waiter.session, waiter.mode) }
  claim every session: SessionId {
    every mode: Mode {
      if (old self).is_held_by(session, mode) { @is_held_by(session, mode) }
    }
  }

  if @holders.is_empty() {
    @mode = waiter.mode
  } else if @holders.size == 1 and @holders.has(waiter.session) {
    if waiter.mode is :writing { @mode = :writing }
    return true
  } else if @mode is :writing or waiter.mode is :writing {
    return false
  }

  @holders.add(waiter.session)
  true
}

pub type Locks {
  by_key: Map<Text, Lock> = Map(),
  held_keys: Map<SessionId, Set<Text>> = Map(),
  places: Map<SessionId, Place> = Map(),
  last_ticket: Ticket = 0,
}

pub fn Locks.new() -> Locks { Locks {} }

pub fn Locks.is_waiting(self, session: SessionId) -> Bool { @places.has(session) }

pub spec fn Locks.holds(self, session: SessionId, key: Str, mode: Mode) -> Bool {
  @by_key.get(key) is some(lock) and lock.is_held_by(session, mode)
}

// Whether the session still holds every lock that it held earlier.
pub spec fn Locks.keeps(self, earlier: Locks, session: SessionId) -> Bool {
  every key: Text {
    every mode: Mode {
      if earlier.holds(session, key, mode) { @holds(session, key, mode) }
    }
  }
}

// A session that's queued is granted the lock by a later `release_all`.
pub fn Locks.acquire(edit self, session: SessionId, key: Str, mode: Mode) -> Outcome {
  require not @is_waiting(session)
  claim if result is :granted { @holds(session, key, mode) }
  claim every holder: SessionId { @keeps(old self, holder) }

  waiter = Waiter { session, mode }
  edit lock = @by_key.get_or_insert(key, Lock {})
  is_holder = lock.holders.has(session)
  if (is_holder or lock.queue.is_empty()) and lock.try_grant(waiter) {
    @held_keys.get_or_insert(session, Set()).add(key)
    return :granted
  }

  // The second reader to turn writer needs no search, however busy the key is.
  if is_holder and lock.queue.first()?.value is some(first) and lock.holders.has(first.session) {
    return :deadlock
  }

  // A reader that turns writer goes first, since the whole queue is already waiting for it.
  @last_ticket += 1
  ticket = if is_holder { -@last_ticket } else { @last_ticket }
  _ = lock.queue.put(ticket, waiter)
  @wait(session, Place { key, ticket })
}

// The session has just joined a queue. It leaves again if it would wait there forever.
fn Locks.wait(edit self, session: SessionId, take place: Place) -> Outcome {
  @places[session] = place
  if not @is_deadlocked(session) { return :queued }
  _ = @leave_queue(session)
  :deadlock
}

// Returns what the session was waiting for.
fn Locks.leave_queue(edit self, session: SessionId) -> Text? {
  place = try @places.swap_remove(session)
  _ = @by_key[place.key].queue.remove(place.ticket)
  place.key
}

// Gives up the session's locks and its place in a queue. Returns the sessions that stop waiting.
pub fn Locks.release_all(edit self, session: SessionId) -> List<SessionId> {
  claim every other: SessionId { other == session or @keeps(old self, other) }

  var keys = @held_keys.swap_remove(session) else Set()
  if @leave_queue(session) is some(key) { keys.add(key) }

  var granted = List<SessionId>()
  for key in keys {
    edit lock = @by_key[key]
    lock.holders.swap_remove(session)
    while lock.queue.first()?.value is some(waiter) and lock.try_grant(waiter) {
      _ = lock.queue.pop_first()
      @places.swap_remove(waiter.session)
      @held_keys.get_or_insert(waiter.session, Set()).add(key)
      granted.push(waiter.session)
    }

    if lock.holders.is_empty() { @by_key.swap_remove(key) }
  }

  granted
}
