type Digit = Int where 0 <= it <= 9
type Session = Int where 0 <= it < 3
type Move = add(Session, start: Digit, end: Digit) | release(Session)

test "a session holds just the keys of its ranges, however they're merged" (moves: List<Move>) {
  var ranges = HeldRanges.new(), held = Set<(Int, Int)>()
  for move in moves {
    match move {
      :release(session) => {
        ranges.release_all(session)
        held.retain(pair => pair.0 != session)
      }
      :add(session, start, end) => if start < end {
        range = KeyRange.between("{start}", "{end}")
        unheld = ranges.unheld_parts(session, range)
        for key in 0..10 {
          expect unheld.any(piece => piece.has("{key}"))
            == (start <= key < end and not held.has((session, key)))
        }

        ranges.add(session, range)
        for key in start..end { held.add((session, key)) }
      }
    }

    for session in 0..3 {
      for key in 0..10 {
        expect ranges.has_range_with(session, "{key}") == held.has((session, key))
        others = held.filter(pair => pair.0 != session and pair.1 == key).map(pair => pair.0)
        match ranges.other_holder(session, "{key}") {
          some(other) => expect others.has(other)
          none => expect others.is_empty()
        }
      }
    }
  }

  for session in 0..3 { ranges.release_all(session) }
  expect ranges.holders.is_empty() and ranges.by_session.is_empty()
}
