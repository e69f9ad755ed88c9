const every_key = KeyRange.with_prefix("")

pub fn has_empty_index(keys: KeyLocks) -> Bool {
  keys.with_writers().first_in(every_key) is none and keys.write_index().by_writer.is_empty()
}

test "the index follows a key from its reader to its writer, whenever it was started" {
  var keys = KeyLocks.new()
  if each(true, false) { keys.prepare_for_scans() }
  writer = Waiter { session: 1, mode: :writing }
  ticket = Ticket { waits_its_turn: true, arrival: 1 }
  expect keys.try_grant("x", Waiter { session: 0, mode: :reading }) == :to_newcomer
  keys.enqueue("x", ticket, writer, is_behind_scan: false)
  keys.prepare_for_scans()
  expect keys.with_writers().first_in(every_key) == "x" and not keys.is_writing_in(1, every_key)

  keys.release("x", 0)
  expect keys.try_grant("x", writer) == :to_newcomer
  keys.dequeue("x", ticket)
  expect keys.with_writers().first_in(every_key) == "x" and keys.is_writing_in(1, every_key)

  keys.release("x", 1)
  expect keys.by_key.is_empty() and has_empty_index(keys)
}
