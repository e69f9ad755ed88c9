// Finds out whether the request that has just been queued closes a cycle of waits.
//
// Whoever is in a key's queue waits for the one before it, or else for all that that one waits for.
// The first waits for the key's other holders. Besides that, writers and scans wait for each other.
// So a search ahead never walks a queue. It goes straight to the first waiter, and to the scans
// that any writer on the way waits for. It can't jump over its start, which is first or last in
// line.
//
// Each `from_X_to_Y` function follows one kind of wait, from a session that the search has reached
// to those that it reaches next.
part of locks

type Direction = ahead | behind
type Ending = cycle | too_long

type Search {
  start: SessionId,
  reached: Set<SessionId>,  // It begins with `start`, and is visited in order.
  steps_left: Int,

  // For each key, the writers up to this ticket have had their scans reached.
  followed_to: Map<Text, Ticket> = Map(),
}

fn Search.spend(edit self, steps: Int) {
  @steps_left -= steps
  if @steps_left < 0 { fail Ending.too_long }
}

fn Search.reach(edit self, session: SessionId) {
  if session == @start { fail Ending.cycle }
  @reached.add(session)
}

// A search in either direction can tell, and one may have a crowd. So they take turns, with a limit
// that grows, and a wait only costs about as much as the shorter search.
fn Locks.is_deadlocked(self, session: SessionId) -> Bool {
  var step_limit = 4
  loop {
    if @search(session, :ahead, step_limit) is some(is_deadlock) { return is_deadlock }
    if @search(session, :behind, step_limit) is some(is_deadlock) { return is_deadlock }
    step_limit *= 2
  }
}

// Whether the waits lead back to the session. Returns none if it would take too many steps.
fn Locks.search(self, start: SessionId, direction: Direction, step_limit: Int) -> Bool? {
  var search = Search { start, reached: Set.of([start]), steps_left: step_limit }, visited = 0
  while visited < search.reached.size {
    session = search.reached.key_at(visited)
    visited += 1
    @visit(session, direction, edit search) catch ending {
      return if ending is :cycle { true } else { none }
    }
  }

  false
}

fn Locks.visit(self, session: SessionId, direction: Direction, edit search: Search) {
  search.spend(1)
  match direction {
    :ahead => @find_blockers(session, edit search)
    :behind => {
      @find_waiters_for_request(session, edit search)
      @find_waiters_for_locks(session, edit search)
    }
  }
}

// Reaches those that the session waits for.
fn Locks.find_blockers(self, session: SessionId, edit search: Search) {
  place = @places.get(session) else return
  match place.target {
    :key(key) => {
      @from_waiter_to_front_of_queue(session, key, edit search)
      if place.mode is :writing { @from_writer_to_range_holders(session, key, edit search) }
      @from_writers_to_earlier_scans(key, place.ticket, edit search)
    }
    :range(range) => {
      // If the scan waits for the start itself, there's no need to go through all its keys.
      if session != search.start and @keys.is_writing_in(search.start, range) { fail Ending.cycle }
      @keys.with_writers().each_in(range, key => {
        search.spend(1)
        if @has_lock_on(session, key) { return }
        @from_scan_to_first_writer(key, place.ticket, edit search)
        @from_writers_to_earlier_scans(key, place.ticket, edit search)
      })
    }
  }
}

// The front is the first waiter, or for that waiter itself, the key's other holders.
fn Locks.from_waiter_to_front_of_queue(self, waiter: SessionId, key: Str, edit search: Search) {
  lock = @keys.by_key[key]
  first = lock.queue.first()?.value else panic("the session is in this queue")
  if first.session == waiter {
    search.spend(lock.holders.size)
    for holder in lock.holders {
      if holder != waiter and @is_waiting(holder) { search.reach(holder) }
    }
  } else {
    search.reach(first.session)
  }
}

fn Locks.from_writer_to_range_holders(self, writer: SessionId, key: Str, edit search: Search) {
  @held_ranges.each_holder(key, holder => {
    search.spend(1)
    if holder != writer { search.reach(holder) }
  })
}

// Reaches the waiting scans that hold up any of the key's writers, up to this ticket. Of the
// writers that may not pass a range, the last one waits for the most.
fn Locks.from_writers_to_earlier_scans(self, key: Str, ticket: Ticket, edit search: Search) {
  if @range_queues.is_empty() { return }
  writers = @keys.by_key[key].behind_scans
  last = writers.iter().at_most(ticket).descending().first()?.key else return
  followed = search.followed_to.get(key) else front_of_line
  if last <= followed { return }
  search.followed_to[key] = last

  for queue in @range_queues.at(key) {
    search.spend(1)
    oldest = queue.value.first()?.key else panic("an empty queue is removed")
    for writer in writers.iter().greater_than(max(followed, oldest)).at_most(last).descending() {
      search.spend(1)
      if @keys.is_writing_in(writer.value, queue.range) { continue }
      for scan in queue.value.iter().less_than(writer.key) {
        search.spend(1)
        search.reach(scan.value)
      }

      break
    }
  }
}

// Unless a writer holds the key, its first waiter is one.
fn Locks.from_scan_to_first_writer(self, key: Str, ticket: Ticket, edit search: Search) {
  lock = @keys.by_key[key]
  front = lock.writer() else lock.queue.iter().less_than(ticket).first()?.value.session
  if front is some(writer) { search.reach(writer) }
}

// Reaches those that are in line behind the session's own request.
fn Locks.find_waiters_for_request(self, session: SessionId, edit search: Search) {
  place = @places[session]
  match place.target {
    :key(key) => {
      next = @keys.by_key[key].queue.iter().greater_than(place.ticket).first()
      if next is some(entry) { search.reach(entry.value.session) }
      if place.mode is :writing { @from_writer_to_later_scans(key, place.ticket, edit search) }
    }
    :range(range) => @from_scan_to_later_writers(range, place.ticket, edit search)
  }
}

// Reaches those that wait for the keys and ranges that the session holds.
fn Locks.find_waiters_for_locks(self, session: SessionId, edit search: Search) {
  targets = @taken.get(session) else return
  search.spend(targets.size)
  for target in targets {
    match target {
      :key(key) => {
        @from_holder_to_first_waiter(session, key, edit search)
        if @keys.by_key[key].mode is :writing {
          @from_writer_to_later_scans(key, front_of_line, edit search)
        }
      }
      :range(range) => @keys.with_writers().each_in(range, key => {
        search.spend(1)
        @from_holder_to_first_waiter(session, key, edit search)
      })
    }
  }
}

fn Locks.from_holder_to_first_waiter(self, holder: SessionId, key: Str, edit search: Search) {
  if @keys.first_waiter(key) is some((_, first)) and first.session != holder {
    search.reach(first.session)
  }
}

fn Locks.from_writer_to_later_scans(self, key: Str, ticket: Ticket, edit search: Search) {
  for queue in @range_queues.at(key) {
    search.spend(1)
    for entry in queue.value.iter().greater_than(ticket) {
      search.spend(1)
      if not @has_lock_on(entry.value, key) { search.reach(entry.value) }
    }
  }
}

fn Locks.from_scan_to_later_writers(self, range: KeyRange, ticket: Ticket, edit search: Search) {
  // Nobody is behind a scan that has just been queued, so there's no need to go through its keys.
  if @is_last_in_line(ticket) { return }
  @keys.with_writers().each_in(range, key => {
    search.spend(1)
    for entry in @keys.by_key[key].queue.iter().greater_than(ticket) {
      search.spend(1)
      waiter = entry.value
      if waiter.mode is :writing and not @keys.is_writing_in(waiter.session, range) {
        return search.reach(waiter.session)
      }
    }
  })
}
