// Which sessions hold which ranges. src/locks.stet decides who may.
import ./key_range { KeyRange }
import ./locks { SessionId }
import ./range_map { RangeMap }

// A session's ranges are merged where they overlap. So however often it has scanned a key, a search
// for that key's holders meets it only once.
pub type HeldRanges {
  by_session: Map<SessionId, RangeMap<()>> = Map(),
  holders: RangeMap<Set<SessionId>> = RangeMap.new(),
}

pub fn HeldRanges.new() -> HeldRanges { HeldRanges {} }

pub fn HeldRanges.covers(self, session: SessionId, key: Str) -> Bool {
  @by_session.get(session) is some(own) and own.at(key).first() is not none
}

// Any other session that holds a range with this key.
pub fn HeldRanges.other_holder(self, session: SessionId, key: Str) -> SessionId? {
  for entry in @holders.at(key) {
    for holder in entry.value {
      if holder != session { return holder }
    }
  }

  none
}

pub fn HeldRanges.each_holder<E>(self, key: Str, visit: fn(SessionId) fails E) {
  for entry in @holders.at(key) {
    for holder in entry.value { visit(holder) }
  }
}

// The parts of the range that the session doesn't hold yet.
pub fn HeldRanges.gaps(self, session: SessionId, range: KeyRange) -> List<KeyRange> {
  own = @by_session.get(session) else return [range]
  var gaps = List<KeyRange>(), start = range.start
  for held in own.overlaps(range) {
    if start < held.start { gaps.push(KeyRange { start, end: held.start }) }
    start = held.end
  }

  if start < range.end { gaps.push(KeyRange { start, end: range.end }) }
  gaps
}

pub fn HeldRanges.add(edit self, session: SessionId, range: KeyRange) {
  edit own = @by_session.get_or_insert(session, RangeMap.new())
  var merged = range
  for held in own.overlaps(range) {
    merged.widen_to(held)
    own.remove(held)
    remove_holder(edit @holders, held, session)
  }

  own.get_or_insert(merged, ())
  @holders.get_or_insert(merged, Set()).add(session)
}

pub fn HeldRanges.release_all(edit self, session: SessionId) {
  own = @by_session.swap_remove(session) else return
  for held in own.ranges() { remove_holder(edit @holders, held, session) }
}

fn remove_holder(edit holders: RangeMap<Set<SessionId>>, range: KeyRange, session: SessionId) {
  edit sessions = holders.get(range) else panic("a range that's held has holders")
  sessions.swap_remove(session)
  if sessions.is_empty() { holders.remove(range) }
}
