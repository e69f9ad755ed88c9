// Decides which keys a scan has to look at. It may be shown too many, but must be shown every key
// that it could list or depend on.
//
// - The first scan builds it, from the keys that have versions or that open transactions wrote.
// - A key is shown when a transaction gives it a value, so that its own scans find it.
// - A key is hidden when a scan finds it missing, unless its latest version could still vanish.
//   That hides the scanner's own deletions too, but its locks keep other scans away from those.
// - All the keys that a transaction wrote are shown when it ends. After an abort their rows are
//   back, and after a commit they have new versions.
import ./durability { Horizon }
import ./key_index { KeyIndex }
import ./key_range { KeyRange }
import ./transaction { Operation, Transaction }
import ./versions { Versions }

// Keeping keys in order takes time, so there are none until it's built.
pub type ScanIndex { shown: KeyIndex? = none }

pub spec fn ScanIndex.hides(self, key: Str) -> Bool { @shown is some(keys) and not keys.has(key) }

// Whether scans look at every key whose latest version could still vanish.
pub spec fn ScanIndex.hides_only_durable(self, versions: Versions, horizon: Horizon) -> Bool {
  every key: Text {
    if @hides(key) { versions.is_durable(key, horizon) }
  }
}

pub fn ScanIndex.new() -> ScanIndex { ScanIndex {} }

pub fn ScanIndex.is_built(self) -> Bool { @shown is not none }

// Follow this with `show_writes` for each open transaction.
pub fn ScanIndex.build(edit self, versions: Versions) {
  claim every key: Text {
    if @hides(key) { versions.latest(key) is none }
  }

  @shown = versions.keys()
}

// The least key in the range that a scan has to look at.
pub fn ScanIndex.first_in(self, range: KeyRange) -> Text? {
  keys = @shown else panic("a scan builds the index first")
  keys.first_in(range)
}

pub fn ScanIndex.show_if_given_value(edit self, key: Str, operation: Operation) {
  if operation is :put(_) | :add(_) and edit @shown is some(keys) { keys.add(key) }
}

// Call this when a scan finds that the key is missing.
pub fn ScanIndex.hide_if_durable(edit self, key: Str, versions: Versions, horizon: Horizon) {
  claim if (old self).hides_only_durable(versions, horizon) {
    @hides_only_durable(versions, horizon)
  }

  if not versions.could_lose_latest(key, horizon) and edit @shown is some(keys) { keys.remove(key) }
}

pub fn ScanIndex.show_writes(edit self, transaction: Transaction) {
  claim every key: Text {
    @hides(key) == ((old self).hides(key) and not transaction.writes.has(key))
  }

  edit keys = @shown else return
  for key, _ in transaction.writes { keys.add(key) }
}
