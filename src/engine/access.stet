// Reads or writes one key, and makes the transaction depend on what it finds there.
part of engine

// The lock that the proofs demand. It doesn't call `Operation.lock_mode`, which chooses the lock
// that the code takes, so that a slip there fails a proof.
spec fn required_mode(operation: Operation) -> Mode {
  if operation is :get { :reading } else { :writing }
}

fn Engine.access(edit self, id: SessionId, key: Str, operation: Operation) {
  proved require id < @sessions.size and @sessions.value_at(id).activity is :open(_)
  proved require @locks.holds(id, key, required_mode(operation))
  claim @is_in_step_with(old self)

  value = @use_key(id, key, operation) catch reason {
    @abort(id, reason, then: :skipping)
    return
  }

  if operation.has_reply() { @post_result(id, :value(key, value)) }
}

// Whether the key's latest version is durable, or else the session's answers will wait for it.
spec fn Engine.accounts_for(self, id: SessionId, key: Str) -> Bool {
  version = @versions.latest(key) else return true
  @horizon.is_durable(version.needs)
    or (id < @sessions.size and @sessions.value_at(id).sources.has(version.needs))
}

// Returns the key's value after the operation.
fn Engine.use_key(edit self, id: SessionId, key: Str, operation: Operation) -> Text? {
  proved require @locks.holds(id, key, required_mode(operation))
  claim @is_in_step_with(old self)
  claim every other: Text {
    if other == key or (old self).accounts_for(id, other) { @accounts_for(id, other) }
  }

  @scan_index.show_if_given_value(key, operation)
  latest = @versions.latest(key)
  if latest is some(version) and @horizon.fate(version.needs) is not :durable {
    writer = version.needs.newest() else panic("a version that isn't durable needs a commit")
    @events.push(:depends(@name(id), key, operation.lock_mode(), writer))
  }

  // These notes are only for the proofs, and never run. They look the version up for themselves, so
  // a proof fails if the transaction is given any other.
  edit session = @sessions.value_at(id)
  session.sources = proof_only(
    session.sources + if @versions.latest(key) is some(version) { [version.needs] } else { [] }
  )

  session.key_uses = proof_only(session.key_uses + [KeyUse { key, mode: required_mode(operation) }])

  :open(transaction) = edit session.activity else panic("`run` has opened one")
  transaction.run(key, operation, latest)
}

// While a transaction is open, no other open one has read or written a key that it has written.
pub proof fn open_transactions_never_conflict(
  engine: Engine,
  first_id: SessionId,
  second_id: SessionId,
) {
  require first_id < engine.sessions.size, second_id < engine.sessions.size, first_id != second_id

  spec first = engine.sessions.value_at(first_id)
  spec second = engine.sessions.value_at(second_id)
  claim if first.activity is :open(_) and second.activity is :open(_) {
    every one in first.key_uses {
      every other in second.key_uses {
        if one.key == other.key { one.mode is :reading }
      }
    }
  }
}
