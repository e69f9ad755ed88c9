test "readers share a lock, and nobody passes a waiting writer" {
  var locks = Locks.new()
  expect locks.acquire(0, "x", :reading) == :granted
  expect locks.acquire(1, "x", :reading) == :granted
  expect locks.acquire(2, "x", :writing) == :queued
  expect locks.acquire(3, "x", :reading) == :queued
  expect locks.acquire(4, "x", :reading) == :queued

  expect locks.release_all(0) == []
  expect locks.release_all(1) == [2]
  expect locks.release_all(2) == [3, 4]
}

test "a waiter that gives up lets in the readers behind it" {
  var locks = Locks.new()
  expect locks.acquire(0, "x", :reading) == :granted
  expect locks.acquire(1, "x", :writing) == :queued
  expect locks.acquire(2, "x", :reading) == :queued
  expect locks.release_all(1) == [2]
}

test "a reader that turns writer goes first, and a second one is a deadlock" {
  var locks = Locks.new()
  expect locks.acquire(0, "x", :reading) == :granted
  expect locks.acquire(1, "x", :reading) == :granted
  expect locks.acquire(2, "x", :writing) == :queued
  expect locks.acquire(0, "x", :writing) == :queued
  expect locks.acquire(1, "x", :writing) == :deadlock
  expect locks.release_all(1) == [0]
}

test "a deadlock is found through a reader that's only blocked by the queue" {
  var locks = Locks.new()
  expect locks.acquire(0, "x", :reading) == :granted
  expect locks.acquire(1, "x", :writing) == :queued
  expect locks.acquire(2, "y", :writing) == :granted
  expect locks.acquire(2, "x", :reading) == :queued
  expect locks.acquire(0, "y", :reading) == :deadlock
}

type Session = Int where 0 <= it < 4
type KeyName = x | y | z
type Move = acquire(Session, KeyName, Mode) | release(Session)

test "grants never conflict, and nobody waits forever" (moves: List<Move>) {
  var locks = Locks.new()
  var asked = List<(Session, KeyName, Mode)>()  // A session's latest request may be waiting.
  for move in moves {
    match move {
      :acquire(session, key, mode) => {
        if locks.is_waiting(session) { continue }
        if locks.acquire(session, key.name, mode) != :deadlock { asked.push((session, key, mode)) }
      }
      :release(session) => {
        _ = locks.release_all(session)
        asked.retain(request => request.0 != session)
      }
    }

    var held = List<(Session, KeyName, Mode)>()
    for at, (session, key, mode) in asked {
      if locks.is_waiting(session) and asked[at + 1..].all(later => later.0 != session) { continue }
      for (other, other_key, other_mode) in held {
        expect other == session or other_key != key or (mode, other_mode) == (:reading, :reading)
      }

      held.push((session, key, mode))
    }
  }

  // If each session that can run comes to an end, they all get their turn.
  for _ in 0..4 {
    for session in 0..4 {
      if not locks.is_waiting(session) { _ = locks.release_all(session) }
    }
  }

  expect locks.by_key.is_empty() and locks.held_keys.is_empty() and locks.places.is_empty()
}
