// Which sessions hold which ranges. src/locks.stet decides who may.
import ./key_range { KeyRange }
import ./locks { SessionId }
import ./range_map { RangeMap }

// A session's ranges are merged where they overlap. So however often it has scanned a key, a search
// for that key's holders meets it only once.
pub type HeldRanges {
  by_session: Map<SessionId, RangeMap<()>> = Map(),
  holders: RangeMap<Set<SessionId>> = RangeMap.new(),
}
  claim every session, own in @by_session {
    every range: KeyRange {
      if own.has(range) { is_listed(@holders, range, session) }
    }
  }

spec fn is_listed(holders: RangeMap<Set<SessionId>>, range: KeyRange, session: SessionId) -> Bool {
  holders.get(range) is some(sessions) and sessions.has(session)
}

spec fn has_key(ranges: RangeMap<()>, key: Str) -> Bool {
  any range: KeyRange { ranges.has(range) and range.has(key) }
}

pub spec fn HeldRanges.holds(self, session: SessionId, key: Str) -> Bool {
  @by_session.get(session) is some(own) and has_key(own, key)
}

pub fn HeldRanges.new() -> HeldRanges {
  claim every session: SessionId {
    every key: Text { not result.holds(session, key) }
  }

  HeldRanges {}
}

pub fn HeldRanges.has_range_with(self, session: SessionId, key: Str) -> Bool {
  claim result == @holds(session, key)

  @by_session.get(session) is some(own) and own.at(key).first() is not none
}

// Any other session that holds a range with this key.
pub fn HeldRanges.other_holder(self, session: SessionId, key: Str) -> SessionId? {
  claim if result is none {
    every other: SessionId { other == session or not @holds(other, key) }
  }

  for entry in @holders.at(key) {
    invariant every range: KeyRange {
      every other: SessionId {
        if other != session and range.has(key) and is_listed(@holders, range, other) {
          _rest.will_find(range)
        }
      }
    }

    for holder in entry.value {
      if holder != session { return holder }
    }
  }

  none
}

pub fn HeldRanges.each_holder<E>(self, key: Str, visit: fn(SessionId) fails E) {
  for entry in @holders.at(key) {
    for holder in entry.value { visit(holder) }
  }
}

// The parts of the range that the session doesn't hold yet.
pub fn HeldRanges.unheld_parts(self, session: SessionId, range: KeyRange) -> List<KeyRange> {
  claim every key: Text {
    if range.has(key) {
      @holds(session, key) or any unheld in result { unheld.has(key) }
    }
  }

  own = @by_session.get(session) else return [range]
  var unheld = List<KeyRange>(), start = range.start
  for held in own.overlaps(range) {
    if start < held.start { unheld.push(KeyRange { start, end: held.start }) }
    start = held.end
  }

  if start < range.end { unheld.push(KeyRange { start, end: range.end }) }
  unheld
}

pub fn HeldRanges.add(edit self, session: SessionId, range: KeyRange) {
  claim every holder: SessionId {
    every key: Text {
      @holds(holder, key)
        == ((old self).holds(holder, key) or (holder == session and range.has(key)))
    }
  }

  edit own = @by_session.get_or_insert(session, RangeMap.new())
  var merged = range
  for held in own.overlaps(range) {
    invariant merged.includes(range)
    invariant every key: Text {
      (has_key(own, key) or merged.has(key)) == ((old self).holds(session, key) or range.has(key))
    }

    spec earlier = merged
    spec own_earlier = own
    merged.widen_to(held)
    prove every key: Text { merged.has(key) == (earlier.has(key) or held.has(key)) }
    prove every key: Text {
      if held.has(key) { (old self).holds(session, key) }
    }

    own.remove(held)
    prove every key: Text {
      if has_key(own, key) { has_key(own_earlier, key) }
    }

    prove every key: Text {
      if has_key(own_earlier, key) { has_key(own, key) or held.has(key) }
    }

    remove_holder(edit @holders, held, session)
  }

  spec rest = own
  own.get_or_insert(merged, ())
  prove own.has(merged)
  prove every key: Text { has_key(own, key) == (has_key(rest, key) or merged.has(key)) }
  @holders.get_or_insert(merged, Set()).add(session)
}

pub fn HeldRanges.release_all(edit self, session: SessionId) {
  claim every holder: SessionId {
    every key: Text {
      @holds(holder, key) == (holder != session and (old self).holds(holder, key))
    }
  }

  own = @by_session.swap_remove(session) else return
  for held in own.ranges() { remove_holder(edit @holders, held, session) }
}

fn remove_holder(edit holders: RangeMap<Set<SessionId>>, range: KeyRange, session: SessionId) {
  claim every other: KeyRange {
    every holder: SessionId {
      (other == range and holder == session)
        or is_listed(holders, other, holder) == is_listed(old holders, other, holder)
    }
  }

  edit sessions = holders.get(range) else panic("a range that's held has holders")
  sessions.swap_remove(session)
  if sessions.is_empty() { holders.remove(range) }
}
