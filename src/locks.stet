// Shared and exclusive locks on keys, granted in the order in which they were asked for.
import sorted { SortedMap }

pub type SessionId = Size
pub type Mode = reading | writing
pub type Outcome = granted | queued | deadlock

data Waiter { session: SessionId, mode: Mode }

// A queue is sorted by ticket, so that a cascade can take many waiters out of the middle quickly.
type Ticket = Int
data Place { key: Text, ticket: Ticket }

type Lock {
  mode: Mode = :reading,
  holders: Set<SessionId> = Set(),
  queue: SortedMap<Ticket, Waiter> = SortedMap(),
}
  // A writer never shares its lock.
  claim @mode is :reading or @holders.size <= 1

spec fn Lock.is_held_by(self, session: SessionId, mode: Mode) -> Bool {
  @holders.has(session) and (mode is :reading or @mode is :writing)
}

// Makes the waiter a holder, unless another holder is in its way.
fn Lock.try_grant(edit self, waiter: Waiter) -> Bool {
  claim if result { @is_held_by(waiter.session, waiter.mode) }
  claim every session: SessionId {
    every mode: Mode {
      if (old self).is_held_by(session, mode) { @is_held_by(session, mode) }
    }
  }

  if @holders.is_empty() {
    @mode = waiter.mode
  } else if @holders.size == 1 and @holders.has(waiter.session) {
    if waiter.mode is :writing { @mode = :writing }
    return true
  } else if @mode is :writing or waiter.mode is :writing {
    return false
  }

  @holders.add(waiter.session)
  true
}

pub type Locks {
  by_key: Map<Text, Lock> = Map(),
  held_keys: Map<SessionId, Set<Text>> = Map(),
  places: Map<SessionId, Place> = Map(),
  last_ticket: Ticket = 0,
}

pub fn Locks.new() -> Locks { Locks {} }

pub fn Locks.is_waiting(self, session: SessionId) -> Bool { @places.has(session) }

pub spec fn Locks.holds(self, session: SessionId, key: Str, mode: Mode) -> Bool {
  @by_key.get(key) is some(lock) and lock.is_held_by(session, mode)
}

// Whether the session still holds every lock that it held earlier.
pub spec fn Locks.keeps(self, earlier: Locks, session: SessionId) -> Bool {
  every key: Text {
    every mode: Mode {
      if earlier.holds(session, key, mode) { @holds(session, key, mode) }
    }
  }
}

// A session that's queued is granted the lock by a later `release_all`.
pub fn Locks.acquire(edit self, session: SessionId, key: Str, mode: Mode) -> Outcome {
  require not @is_waiting(session)
  claim if result is :granted { @holds(session, key, mode) }
  claim every holder: SessionId { @keeps(old self, holder) }

  waiter = Waiter { session, mode }
  edit lock = @by_key.get_or_insert(key, Lock {})
  is_holder = lock.holders.has(session)
  if (is_holder or lock.queue.is_empty()) and lock.try_grant(waiter) {
    @held_keys.get_or_insert(session, Set()).add(key)
    return :granted
  }

  if @would_deadlock(session, key) { return :deadlock }

  // A reader that turns writer goes first, since the whole queue is already waiting for it.
  @last_ticket += 1
  ticket = if is_holder { -@last_ticket } else { @last_ticket }
  _ = @by_key[key].queue.put(ticket, waiter)
  @places[session] = Place { key, ticket }
  :queued
}

// Whoever waits for a key is waiting for all of its other holders, directly or through the waiters
// ahead. So it's a deadlock if such waits lead from a holder of the wanted key to the session.
//
// A search from either end can tell, and one end may have a crowd. So they take turns, with a limit
// that grows, and a wait only costs about as much as the shorter search.
fn Locks.would_deadlock(self, session: SessionId, wanted: Str) -> Bool {
  // The second reader to turn writer needs no search, however busy the key is.
  lock = @by_key[wanted]
  if lock.holders.has(session)
      and lock.queue.first()?.value is some(first)
      and lock.holders.has(first.session) {
    return true
  }

  var step_limit = 4
  loop {
    if @search_ahead(session, wanted, step_limit) is some(is_deadlock) { return is_deadlock }
    if @search_behind(session, wanted, step_limit) is some(is_deadlock) { return is_deadlock }
    step_limit *= 2
  }
}

// Whether any holder of the wanted key waits, however indirectly, for a key that the session holds.
// Returns none if it would take too many steps.
fn Locks.search_ahead(self, session: SessionId, wanted: Str, step_limit: Int) -> Bool? {
  var to_visit: List<Str> = [wanted], visited_keys = Set<Str>(), steps = 0
  while to_visit.pop() is some(key) {
    holders = @by_key[key].holders
    steps += holders.size
    if steps > step_limit { return none }

    for holder in holders {
      place = @places.get(holder) else continue
      if not visited_keys.add(place.key) { continue }
      if @by_key[place.key].holders.has(session) { return true }
      to_visit.push(place.key)
    }
  }

  false
}

// Whether anybody who waits for the session, however indirectly, holds the wanted key. Returns none
// if it would take too many steps.
fn Locks.search_behind(self, session: SessionId, wanted: Str, step_limit: Int) -> Bool? {
  holders = @by_key[wanted].holders
  var to_visit: List<SessionId> = [session], visited_keys = Set<Str>(), steps = 0
  while to_visit.pop() is some(blocker) {
    held = @held_keys.get(blocker) else continue
    steps += held.size
    if steps > step_limit { return none }

    for key in held {
      queue = @by_key[key].queue
      if queue.is_empty() or not visited_keys.add(key) { continue }
      steps += queue.size
      if steps > step_limit { return none }

      for entry in queue.iter() {
        if holders.has(entry.value.session) { return true }
        to_visit.push(entry.value.session)
      }
    }
  }

  false
}

// Gives up the session's locks and its place in a queue. Returns the sessions that stop waiting.
pub fn Locks.release_all(edit self, session: SessionId) -> List<SessionId> {
  claim every other: SessionId { other == session or @keeps(old self, other) }

  var keys = @held_keys.swap_remove(session) else Set()
  if @places.swap_remove(session) is some(place) {
    _ = @by_key[place.key].queue.remove(place.ticket)
    keys.add(place.key)
  }

  var granted = List<SessionId>()
  for key in keys {
    edit lock = @by_key[key]
    lock.holders.swap_remove(session)
    while lock.queue.first()?.value is some(waiter) and lock.try_grant(waiter) {
      _ = lock.queue.pop_first()
      @places.swap_remove(waiter.session)
      @held_keys.get_or_insert(waiter.session, Set()).add(key)
      granted.push(waiter.session)
    }

    if lock.holders.is_empty() { @by_key.swap_remove(key) }
  }

  granted
}
