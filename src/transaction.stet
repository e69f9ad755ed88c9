// An open transaction: the writes that only it can see so far, and all that it depends on.
import bytes { Bytes }
import ./durability { CommitNumber, LogNumber, Needs }
import ./locks { Mode }
import ./outbox { AbortReason }
import ./versions { Version }

pub type Operation = get | put(Text) | delete | add(Int)

pub fn Operation.lock_mode(self) -> Mode {
  match self {
    :get => :reading
    :put(_) | :delete | :add(_) => :writing
  }
}

// Whether the session is told the key's value afterwards.
pub fn Operation.has_reply(self) -> Bool {
  match self {
    :get | :add(_) => true
    :put(_) | :delete => false
  }
}

// A write with no value is a deletion.
pub data Write { key: Text, value: Text? }

// What a log holds for each commit. `needs` includes the commit itself.
pub data Commit { number: CommitNumber, session: Text, needs: Needs, writes: List<Write> }

pub Commit is Bytes

pub type Transaction { pub readonly needs: Needs, pub readonly writes: Map<Text, Text?> }

pub fn Transaction.new() -> Transaction { Transaction { needs: Needs.nothing(), writes: Map() } }

pub fn Transaction.is_read_only(self) -> Bool { @writes.is_empty() }

// Returns the key's value after the operation. `latest` is its newest committed version, if any.
pub fn Transaction.run(edit self, key: Str, operation: Operation, latest: read Version?) -> Text? {
  // Reading and overwriting both make a dependency. So does a refusal, which reveals the value.
  claim if latest is some(version) { @needs.includes(version.needs) }
  claim @needs.includes(old @needs)

  // Each write is kept for the commit, and no earlier one is forgotten.
  claim if succeeds {
    match operation {
      :get => identical(@writes, old @writes)
      :put(value) => @writes.has(key) and @writes[key] == value
      :delete => @writes.has(key) and @writes[key] is none
      :add(_) => @writes.has(key) and @writes[key] == result
    }
  }

  claim every other: Text {
    other == key or @writes.get(other) == (old @writes).get(other)
  }

  if latest is some(version) { @needs.add_all(version.needs) }
  current: Text? = if @writes.get(key) is some(written) { written } else { latest?.value }
  next: Text? = match operation {
    :get => return current
    :put(value) => value
    :delete => none
    :add(amount) => sum(key, current else "0", amount)
  }

  @writes[key] = next
  next
}

fn sum(key: Str, value: Str, amount: Int) -> Text {
  number = value.to_int() else fail AbortReason.not_a_number(key)
  total = number.checked_add(amount) else fail AbortReason.overflow(key)
  "{total}"
}

// Whether this is the transaction's record for that log, with all its writes and dependencies.
pub spec fn Commit.records(self, transaction: Transaction, log: LogNumber) -> Bool {
  @needs.includes(transaction.needs)
    and @needs.newest_in(log) >= @number
    and @writes.size == transaction.writes.size
    and every at, entry in transaction.writes.entry_list() {
      @writes[at].key == entry.key and @writes[at].value == entry.value
    }
}

pub fn Transaction.to_commit(self, session: Str, log: LogNumber, number: CommitNumber) -> Commit {
  claim result.number == number and result.records(self, log)

  var needs = @needs
  needs.add(log, number)
  Commit { number, session, needs, writes: @writes.map((key, value) => Write { key, value }) }
}
