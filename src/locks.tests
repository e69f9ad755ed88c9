import random

test "readers share a lock, and nobody passes a waiting writer" {
  var locks = Locks.new()
  expect locks.acquire(0, "x", :reading) == :granted
  expect locks.acquire(1, "x", :reading) == :granted
  expect locks.acquire(2, "x", :writing) == :queued
  expect locks.acquire(3, "x", :reading) == :queued
  expect locks.acquire(4, "x", :reading) == :queued

  expect locks.release_all(0) == []
  expect locks.release_all(1) == [2]
  expect locks.release_all(2) == [3, 4]
}

test "a waiter that gives up lets in the readers behind it" {
  var locks = Locks.new()
  expect locks.acquire(0, "x", :reading) == :granted
  expect locks.acquire(1, "x", :writing) == :queued
  expect locks.acquire(2, "x", :reading) == :queued
  expect locks.release_all(1) == [2]
}

test "a reader that turns writer goes first, and a second one is a deadlock" {
  var locks = Locks.new()
  expect locks.acquire(0, "x", :reading) == :granted
  expect locks.acquire(1, "x", :reading) == :granted
  expect locks.acquire(2, "x", :writing) == :queued
  expect locks.acquire(0, "x", :writing) == :queued
  expect locks.acquire(1, "x", :writing) == :deadlock
  expect locks.release_all(1) == [0]
}

test "a deadlock is found through a reader that's only blocked by the queue" {
  var locks = Locks.new()
  expect locks.acquire(0, "x", :reading) == :granted
  expect locks.acquire(1, "x", :writing) == :queued
  expect locks.acquire(2, "y", :writing) == :granted
  expect locks.acquire(2, "x", :reading) == :queued
  expect locks.acquire(0, "y", :reading) == :deadlock
}

type Session = Int where 0 <= it < 4
type KeyName = x | y | z
type Move = acquire(Session, KeyName, Mode) | release(Session)

test "grants never conflict, and nobody waits forever" (moves: List<Move>) {
  var locks = Locks.new()
  var asked = List<(Session, KeyName, Mode)>()  // A session's latest request may be waiting.
  for move in moves {
    match move {
      :acquire(session, key, mode) => {
        if locks.is_waiting(session) { continue }
        if locks.acquire(session, key.name, mode) != :deadlock { asked.push((session, key, mode)) }
      }
      :release(session) => {
        _ = locks.release_all(session)
        asked.retain(request => request.0 != session)
      }
    }

    var held = List<(Session, KeyName, Mode)>()
    for at, (session, key, mode) in asked {
      if locks.is_waiting(session) and asked[at + 1..].all(later => later.0 != session) { continue }
      for (other, other_key, other_mode) in held {
        expect other == session or other_key != key or (mode, other_mode) == (:reading, :reading)
      }

      held.push((session, key, mode))
    }
  }

  // If each session that can run comes to an end, they all get their turn.
  for _ in 0..4 {
    for session in 0..4 {
      if not locks.is_waiting(session) { _ = locks.release_all(session) }
    }
  }

  expect locks.keys.by_key.is_empty() and locks.taken.is_empty() and locks.places.is_empty()
}

// The slow way: who waits for the session, going over every wait until no more are found.
fn Locks.all_behind(self, session: SessionId) -> Set<SessionId> {
  var behind = Set<SessionId>()
  for _ in 0..@places.size {
    for waiter, place in @places {
      :key(key) = place.target else panic("this is only for keys")
      holders = @keys.by_key[key].holders
      if holders.has(session) or holders.has_any(behind) { behind.add(waiter) }
    }
  }

  behind
}

// Puts back the request that has just been refused, to try the searches on it.
fn Locks.queue_anyway(edit self, session: SessionId, target: Target, mode: Mode) {
  is_holder = target is :key(key) and @has_lock_on(session, key)
  ticket = @next_ticket(waits_its_turn: not is_holder)
  match target {
    :key(key) => @join_queue(Waiter { session, mode }, key, ticket)
    :range(range) => _ = @range_queues.get_or_insert(range, SortedMap()).put(ticket, session)
  }

  @places[session] = Place { target, mode, ticket }
}

test "a search from either end finds just the deadlocks, or else says nothing" (seed: u32) {
  var rng = random.new(seed), locks = Locks.new()
  for _ in 0..100 {
    session = rng.below(12)
    key = "{rng.below(8)}"
    if rng.below(10) == 0 { _ = locks.release_all(session) }
    if locks.is_waiting(session) { continue }

    is_deadlock =
      locks.keys.by_key.get(key) is some(lock) and lock.holders.has_any(locks.all_behind(session))
    mode: Mode = if rng.below(3) == 0 { :writing } else { :reading }
    outcome = locks.acquire(session, key, mode)
    if outcome is :granted { continue }
    expect (outcome is :deadlock) == is_deadlock

    if is_deadlock { locks.queue_anyway(session, :key(key), mode) }
    for direction in Direction.all {
      expect locks.search(session, direction, 1000) == is_deadlock
      expect locks.search(session, direction, rng.below(9)) != some(not is_deadlock)
    }

    if is_deadlock { _ = locks.leave_queue(session) }
  }
}

// A slow model of the rules for locks in NOTES.md. A request is for the digits from `start` up to
// `end`.
data Ask { session: SessionId, start: Int, end: Int, mode: Mode, time: Int }
data Model { held: List<Ask> = [], line: List<Ask> = [] }

fn Ask.overlaps(self, other: Ask) -> Bool { max(@start, other.start) < min(@end, other.end) }

fn Ask.clashes(self, other: Ask) -> Bool {
  @session != other.session and @overlaps(other) and (@mode is :writing or other.mode is :writing)
}

fn Model.blockers(self, at: Int) -> List<SessionId> {
  ask = @line[at]
  own = @held.filter(lock => lock.session == ask.session)
  ahead = @line[..at].filter(other => not own.any(lock => lock.clashes(other)))
  (@held + ahead).filter(other => other.clashes(ask)).map(other => other.session)
}

fn Model.acquire(edit self, ask: Ask) -> Outcome {
  goes_first =
    ask.mode is :writing and @held.any(lock => lock.session == ask.session and lock.overlaps(ask))
  at = if goes_first { 0 } else { @line.size }
  @line.insert(at, ask)
  var reached = Set.of(@blockers(at)), visited = 0
  while visited < reached.size {
    if @line.find_where(other => other.session == reached.key_at(visited)) is some(next) {
      reached.extend(@blockers(next))
    }

    visited += 1
  }

  if reached.is_empty() {
    @held.push(@line.remove(at))
    :granted
  } else if reached.has(ask.session) {
    _ = @line.remove(at)
    :deadlock
  } else {
    :queued
  }
}

fn Model.release_all(edit self, session: SessionId) -> List<SessionId> {
  given_up = (@held + @line).filter(ask => ask.session == session)
  @held.retain(ask => ask.session != session)
  @line.retain(ask => ask.session != session)
  var freed = List<Ask>(), at = 0
  while at < @line.size {
    if @blockers(at).is_empty() {
      freed.push(@line[at])
      @held.push(@line.remove(at))
    } else {
      at += 1
    }
  }

  freed.sort_by(ask => {
    (given_up.find_where(lock => lock.overlaps(ask)) else panic("one was in its way"), ask.time)
  })

  freed.map(ask => ask.session)
}

test "keys and ranges are granted, refused and handed on as the model says" (seed: u32) {
  var rng = random.new(seed), locks = Locks.new(), model = Model {}
  session_count = 3 + rng.below(10)
  first_scan = rng.below(30)
  for time in 0..300 {
    session = rng.below(session_count)
    if rng.below(7) == 0 {
      expect locks.release_all(session) == model.release_all(session)
    }

    if locks.is_waiting(session) { continue }

    is_scan = time >= first_scan and rng.below(3) == 0
    start = rng.below(8)
    end = start + 1 + if is_scan { rng.below(8 - start) } else { 0 }
    mode: Mode = if is_scan or rng.below(3) == 0 { :reading } else { :writing }
    target: Target = if is_scan {
      :range(KeyRange.between("{start}", "{end}"))
    } else {
      :key("{start}")
    }

    outcome = match target {
      :key(key) => locks.acquire(session, key, mode)
      :range(range) => locks.acquire_range(session, range)
    }

    expect outcome == model.acquire(Ask { session, start, end, mode, time })
    if outcome is :granted { continue }

    is_deadlock = outcome is :deadlock
    if is_deadlock { locks.queue_anyway(session, target, mode) }
    for direction in Direction.all { expect locks.search(session, direction, 9999) == is_deadlock }
    if is_deadlock { _ = locks.leave_queue(session) }
  }

  for session in 0..session_count { _ = locks.release_all(session) }
  expect locks.keys.by_key.is_empty()
    and locks.range_queues.is_empty()
    and locks.held_up_by.is_empty()
  expect key_locks.has_empty_index(locks.keys)
}

// Makes a request, and expects a search to settle any wait in a few steps for each of the four keys
// and each of their holders.
fn Locks.acquire_quickly(edit self, session: SessionId, key: Str, mode: Mode) -> Outcome {
  outcome = @acquire(session, key, mode)
  if outcome is :granted { return outcome }

  if outcome is :deadlock { @queue_anyway(session, :key(key), mode) }
  steps = 30 + 5 * ["0", "1", "2", "3"].sum(name => @keys.by_key.get(name)?.holders.size else 0)
  expect Direction.all.any(direction => @search(session, direction, steps) is not none)
  if outcome is :deadlock { _ = @leave_queue(session) }
  outcome
}

// Each session queues for one of four keys, and then writes another. The scan may come anywhere
// among them, and those that already write in its range pass it.
test "a waiting scan doesn't make a wait pay for the length of the queues" (seed: u32) {
  var rng = random.new(seed), locks = Locks.new(), runnable = Deque<SessionId>()
  crowd_size = 400
  if rng.below(2) == 0 {
    for session in 0..crowd_size { _ = locks.acquire(session, "0/{session}", :writing) }
  }

  scan_after = rng.below(crowd_size)
  readers_in_ten = rng.below(10)
  for session in 0..crowd_size {
    mode: Mode = if rng.below(10) < readers_in_ten { :reading } else { :writing }
    if locks.acquire_quickly(session, "{rng.below(4)}", mode) is :granted {
      runnable.push_back(session)
    }

    if session == scan_after
        and locks.acquire_range(crowd_size, KeyRange.between("0", "{1 + rng.below(4)}"))
          is :granted {
      runnable.push_back(crowd_size)
    }
  }

  var finishing = Set.of<SessionId>([crowd_size])
  while runnable.pop_front() is some(session) {
    if finishing.add(session)
        and locks.acquire_quickly(session, "{rng.below(4)}", :writing) is :queued {
      continue
    }

    for freed in locks.release_all(session) { runnable.push_back(freed) }
  }

  expect locks.places.is_empty() and locks.keys.by_key.is_empty()
}

// In these tests, a wait whose cost grew with the pile would run past the time limit.
const pile_size = 100_000

// The ways for a pile of sessions to be in the way at one key.
type Pile = readers | queue | chain

// The sessions from 2 up hold the key, wait for it, or wait for each other.
fn Locks.pile_ahead(edit self, pile: Pile, key: Str) {
  expect @acquire(2, key, :reading) == :granted
  for session in 3..pile_size {
    match pile {
      :readers => expect @acquire(session, key, :reading) == :granted
      :queue => expect @acquire(session, key, :writing) == :queued
      :chain => {
        expect @acquire(session, "{session}", :writing) == :granted
        expect @acquire(session - 1, "{session}", :writing) == :queued
      }
    }
  }
}

// Session 0 holds the key, and the sessions from 2 up wait for it or for each other.
fn Locks.pile_behind(edit self, pile: Pile, key: Str) {
  expect @acquire(0, key, :writing) == :granted
  for session in 2..pile_size {
    expect @acquire(session, "{session}", :writing) == :granted
    wanted = if pile is :chain and session > 2 { "{session - 1}" } else { "{key}" }
    expect @acquire(session, wanted, if pile is :readers { :reading } else { :writing }) == :queued
  }
}

test "a wait is quick however much is ahead, if little is behind" {
  set_time_limit(60s)
  var locks = Locks.new()
  locks.pile_ahead(each(Pile.all), "busy")
  for _ in 0..pile_size {
    expect locks.acquire(0, "own", :writing) == :granted
    expect locks.acquire(1, "own", :writing) == :queued
    expect locks.acquire(0, "busy", :writing) == :queued
    expect locks.release_all(1) == [] and locks.release_all(0) == []
  }
}

test "a wait is quick however much is held or behind, if little is ahead" {
  set_time_limit(60s)
  var locks = Locks.new()
  for at in 0..pile_size { expect locks.acquire(0, "held {at}", :writing) == :granted }
  locks.pile_behind(each(Pile.all), "busy")
  for at in 0..pile_size {
    expect locks.acquire(1, "next {at}", :writing) == :granted
    expect locks.acquire(0, "next {at}", :writing) == :queued
    expect locks.acquire(1, "busy", :writing) == :deadlock
    expect locks.release_all(1) == [0]
  }
}

test "a deadlock is found around a long chain" {
  set_time_limit(60s)
  var locks = Locks.new()
  locks.pile_ahead(:chain, "busy")
  expect locks.acquire(pile_size - 1, "busy", :writing) == :deadlock
}
