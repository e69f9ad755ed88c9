// Shared and exclusive locks on keys, and shared locks on ranges.
//
// A request waits for clashing locks, and for clashing requests with earlier tickets. But it passes
// a request that clashes with a lock of its own, since that one is waiting for it.
part deadlocks

import sorted { SortedMap }
import ./held_ranges { HeldRanges }
import ./key_locks { KeyLocks, Waiter }
import ./key_range { KeyRange, Target }
import ./range_map { RangeMap }

pub type SessionId = Size
pub type Mode = reading | writing
pub type Outcome = granted | queued | deadlock

// A request's place in line. Requests go in the order of their arrival, which counts from 1, but a
// reader that turns writer doesn't wait its turn, and goes ahead of all that do.
pub data Ticket { waits_its_turn: Bool, arrival: Int }

Ticket is Ordered

// This comes before every request's ticket, so it's where a lock's holders stand.
const front_of_line = Ticket { waits_its_turn: false, arrival: 0 }

data Place { target: Target, mode: Mode, ticket: Ticket }
data Freed { session: SessionId, place: Place }

pub type Locks {
  keys: KeyLocks = KeyLocks.new(),
  held_ranges: HeldRanges = HeldRanges.new(),
  range_queues: RangeMap<SortedMap<Ticket, SessionId>> = RangeMap.new(),
  taken: Map<SessionId, List<Target>> = Map(),  // In the order in which each session got them.
  places: Map<SessionId, Place> = Map(),
  last_arrival: Int = 0,

  // Where a range and a key clash, the waiter and that key are noted under just one session that's
  // in the way. That lasts until its transaction ends, so only then is the waiter tried again.
  held_up_by: Map<SessionId, Map<SessionId, Text>> = Map(),
}
  // A writer never shares its key with another's range.
  claim every key: Text {
    every writer: SessionId {
      every scanner: SessionId {
        if @keys.holds(writer, key, :writing) and @held_ranges.holds(scanner, key) {
          writer == scanner
        }
      }
    }
  }

pub fn Locks.new() -> Locks { Locks {} }

pub fn Locks.is_waiting(self, session: SessionId) -> Bool { @places.has(session) }

pub fn Locks.awaited_by(self, waiter: SessionId) -> Target { @places[waiter].target }

pub spec fn Locks.holds(self, session: SessionId, key: Str, mode: Mode) -> Bool {
  @keys.holds(session, key, mode) or (mode is :reading and @held_ranges.holds(session, key))
}

pub spec fn Locks.holds_range(self, session: SessionId, range: KeyRange) -> Bool {
  every key: Text {
    if range.has(key) { @holds(session, key, :reading) }
  }
}

// Whether the session still holds every lock that it held earlier.
pub spec fn Locks.keeps(self, earlier: Locks, session: SessionId) -> Bool {
  every key: Text {
    every mode: Mode {
      if earlier.holds(session, key, mode) { @holds(session, key, mode) }
    }
  }
}

// Whether the session has a lock on the key, or on a range with that key.
fn Locks.has_lock_on(self, session: SessionId, key: Str) -> Bool {
  @keys.has_holder(key, session) or @held_ranges.has_range_with(session, key)
}

// A session that's queued is granted the lock by a later `release_all`.
pub fn Locks.acquire(edit self, session: SessionId, key: Str, mode: Mode) -> Outcome {
  require not @is_waiting(session)
  claim if result is :granted { @holds(session, key, mode) }
  claim every holder: SessionId { @keeps(old self, holder) }

  is_holder = @has_lock_on(session, key)
  ticket = @next_ticket(waits_its_turn: not is_holder)
  waiter = Waiter { session, mode }
  first = @keys.first_waiter(key)
  if (is_holder or first is none) and @try_grant_key(waiter, key, ticket) { return :granted }

  // The second reader to turn writer needs no search, however busy the key is.
  if is_holder and first is some((_, other)) and @has_lock_on(other.session, key) {
    return :deadlock
  }

  @join_queue(waiter, key, ticket)
  @wait(session, Place { target: :key(key), mode, ticket })
}

// The same, for reading every key in the range.
pub fn Locks.acquire_range(edit self, session: SessionId, range: KeyRange) -> Outcome {
  require not @is_waiting(session)
  claim if result is :granted { @holds_range(session, range) }
  claim every holder: SessionId { @keeps(old self, holder) }

  @keys.prepare_for_scans()
  ticket = @next_ticket(waits_its_turn: true)
  if @try_grant_range(session, range, ticket) { return :granted }

  _ = @range_queues.get_or_insert(range, SortedMap()).put(ticket, session)
  @wait(session, Place { target: :range(range), mode: :reading, ticket })
}

fn Locks.join_queue(edit self, waiter: Waiter, key: Str, ticket: Ticket) {
  is_behind_scan =
    waiter.mode is :writing and @waiting_scanner_in_way(waiter.session, key, ticket) is not none
  @keys.enqueue(key, ticket, waiter, is_behind_scan)
}

fn Locks.next_ticket(edit self, waits_its_turn: Bool) -> Ticket {
  @last_arrival += 1
  Ticket { waits_its_turn, arrival: @last_arrival }
}

fn Locks.is_last_in_line(self, ticket: Ticket) -> Bool {
  ticket.waits_its_turn and ticket.arrival == @last_arrival
}

// The waiter must have nobody ahead of it in the key's own queue.
fn Locks.try_grant_key(edit self, waiter: Waiter, key: Str, ticket: Ticket) -> Bool {
  claim if result { @holds(waiter.session, key, waiter.mode) }
  claim every holder: SessionId { @keeps(old self, holder) }

  if waiter.mode is :writing and @scanner_in_way(waiter.session, key, ticket) is some(scanner) {
    @held_up_by.get_or_insert(scanner, Map()).put(waiter.session, key)
    return false
  }

  grant = @keys.try_grant(key, waiter)
  if grant is :to_newcomer { @taken.get_or_insert(waiter.session, []).push(:key(key)) }
  grant is not :refused
}

spec fn Locks.has_no_other_writer(self, session: SessionId, range: KeyRange) -> Bool {
  every key: Text {
    every writer: SessionId {
      if range.has(key) and @keys.holds(writer, key, :writing) { writer == session }
    }
  }
}

fn Locks.try_grant_range(edit self, session: SessionId, range: KeyRange, ticket: Ticket) -> Bool {
  claim if result { @holds_range(session, range) }
  claim every holder: SessionId { @keeps(old self, holder) }

  unheld = @held_ranges.unheld_parts(session, range)
  if unheld.is_empty() { return true }
  for at, piece in unheld {
    invariant every done in unheld[..at] { @has_no_other_writer(session, done) }

    if @hold_up_scan(session, piece, ticket) { return false }
  }

  prove @has_no_other_writer(session, range)
  @held_ranges.add(session, range)
  @taken.get_or_insert(session, []).push(:range(range))
  true
}

fn Locks.scanner_in_way(self, writer: SessionId, key: Str, ticket: Ticket) -> SessionId? {
  @waiting_scanner_in_way(writer, key, ticket) else @held_ranges.other_holder(writer, key)
}

// A session whose request for a range with this key the writer may not pass. The nearest in a queue
// is likely to end last.
fn Locks.waiting_scanner_in_way(self, writer: SessionId, key: Str, ticket: Ticket) -> SessionId? {
  for queue in @range_queues.at(key) {
    nearest = queue.value.iter().less_than(ticket).descending().first() else continue
    if not @keys.is_writing_in(writer, queue.range) { return nearest.value }
  }

  none
}

// Returns whether a writer is in the scanner's way in this part of its range. It notes the one with
// the greatest key, which is likely to end last, since keys tend to grow.
fn Locks.hold_up_scan(edit self, scanner: SessionId, range: KeyRange, ticket: Ticket) -> Bool {
  claim if not result { @has_no_other_writer(scanner, range) }
  claim identical(self, Locks { ..old self, held_up_by: @held_up_by })

  var rest = range
  while @keys.with_writers().last_in(rest) is some(key) {
    invariant identical(self, old self)
    invariant every other: Text {
      every writer: SessionId {
        if range.has(other) and @keys.holds(writer, other, :writing) {
          writer == scanner or rest.has(other)
        }
      }
    }

    if @keys.by_key[key].writer_before(ticket) is some(writer) and not @has_lock_on(scanner, key) {
      @held_up_by.get_or_insert(writer, Map()).put(scanner, key)
      return true
    }

    rest = rest.before(key)
  }

  false
}

// The session has just joined a queue. It leaves again if it would wait there forever.
fn Locks.wait(edit self, session: SessionId, take place: Place) -> Outcome {
  @places[session] = place
  if not @is_deadlocked(session) { return :queued }
  _ = @leave_queue(session)
  :deadlock
}

fn Locks.leave_queue(edit self, session: SessionId) -> Place {
  claim every holder: SessionId { @keeps(old self, holder) }

  place = @places.swap_remove(session) else panic("only a waiter leaves a queue")
  match place.target {
    :key(key) => @keys.dequeue(key, place.ticket)
    :range(range) => {
      edit queue = @range_queues.get(range) else panic("a waiter is in its queue")
      _ = queue.remove(place.ticket)
      if queue.is_empty() { @range_queues.remove(range) }
    }
  }

  place
}

// Gives up the session's locks and its place in a queue. Returns the sessions that stop waiting, in
// the order in which they should run.
pub fn Locks.release_all(edit self, session: SessionId) -> List<SessionId> {
  claim every other: SessionId { other == session or @keeps(old self, other) }

  var targets = @taken.swap_remove(session) else []
  if @is_waiting(session) { targets.push(@leave_queue(session).target) }
  @held_ranges.release_all(session)

  var freed = List<Freed>()
  for target in targets {
    invariant every other: SessionId { other == session or @keeps(old self, other) }

    :key(key) = target else continue
    @keys.release(key, session)
    @advance_queue(key, edit freed)
  }

  if @held_up_by.swap_remove(session) is some(waiters) {
    for waiter, key in waiters { @retry(waiter, key, edit freed) }
  }

  in_running_order(freed, targets)
}

fn Locks.advance_queue(edit self, key: Str, edit freed: List<Freed>) {
  claim every holder: SessionId { @keeps(old self, holder) }

  while @keys.first_waiter(key) is some((ticket, waiter)) and @try_grant_key(waiter, key, ticket) {
    freed.push(Freed { session: waiter.session, place: @leave_queue(waiter.session) })
  }
}

// A session that has been aborted since it was held up may be waiting for something else, or not at
// all.
fn Locks.retry(edit self, session: SessionId, held_up_at: Str, edit freed: List<Freed>) {
  claim every holder: SessionId { @keeps(old self, holder) }

  place = @places.get(session) else return
  match place.target {
    :key(key) => @advance_queue(key, edit freed)
    :range(range) => {
      // It goes on from where it was held up, or each writer's end would repeat the same search.
      if range.has(held_up_at) and @hold_up_scan(session, range.before(held_up_at), place.ticket) {
        return
      }

      if @try_grant_range(session, range, place.ticket) {
        freed.push(Freed { session, place: @leave_queue(session) })
      }
    }
  }
}

// Each goes by the first of the targets that overlaps its request, and then by how long it waited.
fn in_running_order(freed: [Freed], targets: [Target]) -> List<SessionId> {
  // They were freed key by key, in the order of the targets. Only a range can upset that order, and
  // sorting costs far more than looking for one.
  is_in_order = freed.size < 2
    or (targets.all(target => target is :key(_)) and freed.all(one => one.place.target is :key(_)))
  if is_in_order { return freed.map(one => one.session) }

  var unplaced = RangeMap.new<List<(Int, SessionId)>>()
  for one in freed {
    unplaced.get_or_insert(one.place.target.to_range(), [])
      .push((one.place.ticket.arrival, one.session))
  }

  var order = List<SessionId>()
  for target in targets {
    var tied = List<(Int, SessionId)>()
    for range in unplaced.overlaps(target.to_range()) {
      tied.extend(unplaced.get(range) else panic("it has just been found"))
      unplaced.remove(range)
    }

    for (_, session) in tied.sorted() { order.push(session) }
  }

  order
}
