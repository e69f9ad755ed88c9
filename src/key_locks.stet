// Who holds each key, and who is queued for it. src/locks.stet weighs those against the ranges.
import sorted { SortedMap }
import ./key_index { KeyIndex }
import ./key_range { KeyRange }
import ./locks { Mode, SessionId, Ticket }

pub data Waiter { session: SessionId, mode: Mode }
pub type Grant = to_newcomer | to_holder | refused

pub type Lock {
  pub readonly mode: Mode = :reading,
  pub readonly holders: Set<SessionId> = Set(),

  // It's a sorted map so that a cascade can take many waiters out of the middle quickly.
  pub readonly queue: SortedMap<Ticket, Waiter> = SortedMap(),

  // The writers in the queue that found a waiting scan in their way when they joined it. No other
  // ever will, since new scans go behind, and a waiter's locks don't change.
  pub readonly behind_scans: SortedMap<Ticket, SessionId> = SortedMap(),
}
  // A writer never shares its lock.
  claim @mode is :reading or @holders.size <= 1

spec fn Lock.is_held_by(self, session: SessionId, mode: Mode) -> Bool {
  @holders.has(session) and (mode is :reading or @mode is :writing)
}

pub fn Lock.writer(self) -> SessionId? {
  if @mode is :writing and not @holders.is_empty() { @holders.key_at(0) } else { none }
}

// Whether it's held or wanted for writing. A reader only ever waits behind a writer.
fn Lock.may_block_scans(self) -> Bool { @writer() is not none or not @queue.is_empty() }

// A writer that holds it, or is waiting with an earlier ticket. The nearest is likely to end last.
pub fn Lock.writer_before(self, ticket: Ticket) -> SessionId? {
  first = @queue.first() else return @writer()
  if first.key >= ticket { return @writer() }
  nearest = @queue.iter().less_than(ticket).descending().first()?.value else panic("`first` is one")
  if nearest.mode is :writing { nearest.session } else { @writer() else first.value.session }
}

fn Lock.try_grant(edit self, waiter: Waiter) -> Grant {
  claim if result is not :refused { @is_held_by(waiter.session, waiter.mode) }
  claim every session: SessionId {
    every mode: Mode {
      if (old self).is_held_by(session, mode) { @is_held_by(session, mode) }
    }
  }

  if @holders.is_empty() {
    @mode = waiter.mode
  } else if @holders.size == 1 and @holders.has(waiter.session) {
    if waiter.mode is :writing { @mode = :writing }
    return :to_holder
  } else if @mode is :writing or waiter.mode is :writing {
    return :refused
  }

  if @holders.add(waiter.session) { :to_newcomer } else { :to_holder }
}

// All that the write index has to know about a lock.
data WriteStatus { writer: SessionId? = none, may_block_scans: Bool = false }

fn Lock.write_status(self) -> WriteStatus {
  WriteStatus { writer: @writer(), may_block_scans: @may_block_scans() }
}

// The keys that `may_block_scans`, and the keys that each session holds for writing.
data WriteIndex { keys: KeyIndex = KeyIndex.new(), by_writer: Map<SessionId, KeyIndex> = Map() }

fn WriteIndex.update(edit self, key: Str, earlier: WriteStatus, now: WriteStatus) {
  if now.may_block_scans != earlier.may_block_scans {
    if now.may_block_scans { @keys.add(key) } else { @keys.remove(key) }
  }

  if now.writer != earlier.writer {
    // A writer that lets go of one key is letting go of them all.
    if earlier.writer is some(writer) { @by_writer.swap_remove(writer) }
    if now.writer is some(writer) { @by_writer.get_or_insert(writer, KeyIndex.new()).add(key) }
  }
}

pub type KeyLocks {
  pub readonly by_key: Map<Text, Lock> = Map(),

  // Keeping keys in order takes time, so it only starts with the first scan.
  writes: WriteIndex? = none,
}
  claim if @writes is some(index) {
    every key, lock in @by_key {
      if lock.writer() is not none or lock.may_block_scans() { index.keys.has(key) }
    }
  }

pub spec fn KeyLocks.holds(self, session: SessionId, key: Str, mode: Mode) -> Bool {
  @by_key.get(key) is some(lock) and lock.is_held_by(session, mode)
}

pub fn KeyLocks.new() -> KeyLocks { KeyLocks {} }

pub fn KeyLocks.has_holder(self, key: Str, session: SessionId) -> Bool {
  @by_key.get(key) is some(lock) and lock.holders.has(session)
}

pub fn KeyLocks.first_waiter(self, key: Str) -> (Ticket, Waiter)? {
  lock = try @by_key.get(key)
  first = try lock.queue.first()
  (first.key, first.value)
}

// Every change to a lock goes through here. It keeps the index up, and drops a lock that's unused.
fn KeyLocks.change(edit self, key: Str, apply: fn(edit Lock)) {
  edit lock = @by_key.get_or_insert_by(key, () => Lock {})
  earlier = lock.write_status()
  apply(edit lock)
  if edit @writes is some(index) { index.update(key, earlier, lock.write_status()) }
  if lock.holders.is_empty() and lock.queue.is_empty() { @by_key.swap_remove(key) }
}

// Makes the waiter a holder, unless another holder is in its way.
pub fn KeyLocks.try_grant(edit self, key: Str, waiter: Waiter) -> Grant {
  var grant = Grant.refused
  @change(key, (edit lock) => grant = lock.try_grant(waiter))
  grant
}

// Call this for each of the session's keys, when its transaction ends.
pub fn KeyLocks.release(edit self, key: Str, session: SessionId) {
  claim every holder: SessionId {
    every other: Text {
      every mode: Mode {
        @holds(holder, other, mode)
          == ((old self).holds(holder, other, mode) and (holder != session or other != key))
      }
    }
  }

  @change(key, (edit lock) => _ = lock.holders.swap_remove(session))
}

pub fn KeyLocks.enqueue(edit self, key: Str, ticket: Ticket, waiter: Waiter, is_behind_scan: Bool) {
  @change(key, (edit lock) => {
    _ = lock.queue.put(ticket, waiter)
    if is_behind_scan { _ = lock.behind_scans.put(ticket, waiter.session) }
  })
}

pub fn KeyLocks.dequeue(edit self, key: Str, ticket: Ticket) {
  @change(key, (edit lock) => {
    _ = lock.queue.remove(ticket)
    _ = lock.behind_scans.remove(ticket)
  })
}

// Call this before asking about any range.
pub fn KeyLocks.prepare_for_scans(edit self) {
  if @writes is not none { return }
  var index = WriteIndex {}
  for key, lock in @by_key { index.update(key, WriteStatus {}, lock.write_status()) }
  @writes = index
}

fn KeyLocks.write_index(self) -> read WriteIndex { @writes else panic("the first scan made it") }

// The keys that are held or wanted for writing.
pub fn KeyLocks.with_writers(self) -> read KeyIndex { @write_index().keys }

pub fn KeyLocks.is_writing_in(self, session: SessionId, range: KeyRange) -> Bool {
  @write_index().by_writer.get(session) is some(keys) and keys.first_in(range) is not none
}
