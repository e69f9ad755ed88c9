// Reads a range of keys, as a `get` of each one that could matter.
part of engine

fn Engine.scan(edit self, id: SessionId, range: KeyRange, limit: Limit?) {
  proved require id < @sessions.size and @locks.holds_range(id, range)
  claim @is_in_step_with(old self)

  // The answer waits for every key in the range, whether or not it's listed, apart from those after
  // the row that reached the limit.
  claim @outbox.history.last() is some(draft)
    and draft.session == id
    and draft.answer is :rows(_, listed)
    and every key: Text {
      if range.has(key) and @versions.latest(key) is some(version) {
        @horizon.is_durable(version.needs)
          or draft.needs.stands_for(version.needs, @horizon)
          or (listed.size == limit and listed.last() is some(row) and row.key < key)
      }
    }

  if not @scan_index.is_built() { @build_scan_index() }
  @sessions.value_at(id).scanned = proof_only(@sessions.value_at(id).scanned + [range])

  var rows = List<Row>(), rest = range
  while rows.size != limit and @scan_index.first_in(rest) is some(key) {
    invariant every other: Text {
      if rest.has(other) { range.has(other) }
    }

    invariant every other: Text {
      if range.has(other) { rest.has(other) or @accounts_for(id, other) }
    }

    invariant every other: Text {
      if rest.has(other) and rows.last() is some(row) { row.key < other }
    }

    rest = rest.after(key)
    found = @use_key(id, key, :get) catch _ { panic("a get is never refused") }
    match take found {
      some(value) => rows.push(Row { key, value })
      none => @scan_index.hide_if_durable(key, @versions, @horizon)
    }
  }

  @post_result(id, :rows(range, rows))
}

fn Engine.build_scan_index(edit self) {
  @scan_index.build(@versions)
  for _, session in @sessions {
    :open(transaction) = session.activity else continue
    @scan_index.show_writes(transaction)
  }
}

// While a transaction is open, no other open one has written a key in a range that it has scanned.
pub proof fn scanned_ranges_are_left_alone(
  engine: Engine,
  scanner_id: SessionId,
  writer_id: SessionId,
) {
  require scanner_id < engine.sessions.size,
    writer_id < engine.sessions.size,
    scanner_id != writer_id

  spec scanner = engine.sessions.value_at(scanner_id)
  spec writer = engine.sessions.value_at(writer_id)
  claim if scanner.activity is :open(_) and writer.activity is :open(_) {
    every range in scanner.scanned {
      every used in writer.key_uses {
        if range.has(used.key) { used.mode is :reading }
      }
    }
  }
}
