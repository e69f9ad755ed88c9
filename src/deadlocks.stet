// Finds out whether the request that has just been queued closes a cycle of waits.
//
// Whoever is in a key's queue waits for the one before it, or else for all that that one waits for.
// The first waits for the key's other holders.
part of locks

type Direction = ahead | behind
type Ending = cycle | too_long

// `reached` begins with `start`, and is visited in order.
type Search { start: SessionId, reached: Set<SessionId>, steps_left: Int }

fn Search.spend(edit self, steps: Int) {
  @steps_left -= steps
  if @steps_left < 0 { fail Ending.too_long }
}

fn Search.reach(edit self, session: SessionId) {
  if session == @start { fail Ending.cycle }
  @reached.add(session)
}

// A search in either direction can tell, and one may have a crowd. So they take turns, with a limit
// that grows, and a wait only costs about as much as the shorter search.
fn Locks.is_deadlocked(self, session: SessionId) -> Bool {
  var step_limit = 4
  loop {
    if @search(session, :ahead, step_limit) is some(is_deadlock) { return is_deadlock }
    if @search(session, :behind, step_limit) is some(is_deadlock) { return is_deadlock }
    step_limit *= 2
  }
}

// Whether the waits lead back to the session. Returns none if it would take too many steps.
fn Locks.search(self, start: SessionId, direction: Direction, step_limit: Int) -> Bool? {
  var search = Search { start, reached: Set.of([start]), steps_left: step_limit }, visited = 0
  while visited < search.reached.size {
    session = search.reached.key_at(visited)
    visited += 1
    @visit(session, direction, edit search) catch ending {
      return if ending is :cycle { true } else { none }
    }
  }

  false
}

fn Locks.visit(self, session: SessionId, direction: Direction, edit search: Search) {
  search.spend(1)
  match direction {
    :ahead => @reach_ahead(session, edit search)
    :behind => @reach_behind(session, edit search)
  }
}

// Reaches those that the session waits for.
fn Locks.reach_ahead(self, session: SessionId, edit search: Search) {
  place = @places.get(session) else return
  @reach_ahead_at_key(session, place.key, edit search)
}

fn Locks.reach_ahead_at_key(self, session: SessionId, key: Str, edit search: Search) {
  lock = @by_key[key]
  first = lock.queue.first()?.value else panic("the session is in this queue")
  if first.session != session { return search.reach(first.session) }

  search.spend(lock.holders.size)
  for holder in lock.holders {
    if holder != session and @is_waiting(holder) { search.reach(holder) }
  }
}

// Reaches those that wait for the session.
fn Locks.reach_behind(self, session: SessionId, edit search: Search) {
  if @places.get(session) is some(place) {
    next = @by_key[place.key].queue.iter().greater_than(place.ticket).first()
    if next is some(entry) { search.reach(entry.value.session) }
  }

  held = @held_keys.get(session) else return
  search.spend(held.size)
  for key in held { @reach_first_waiter(session, key, edit search) }
}

fn Locks.reach_first_waiter(self, holder: SessionId, key: Str, edit search: Search) {
  if @by_key[key].queue.first()?.value is some(first) and first.session != holder {
    search.reach(first.session)
  }
}
