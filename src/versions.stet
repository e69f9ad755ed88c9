// The data in memory. A key keeps each version that a failed log could force it back to.
//
// Overwriting a version makes a commit depend on it. So in a key's history, oldest first, the
// durable versions come first and the lost ones last.
import ./durability { Dependency, Horizon, Needs }
import ./key_index { KeyIndex }
import ./key_range { KeyRange }

pub type Rows = Map<Text, Text>

// A deletion is a version with no value, since a key's absence can be lost too.
pub data Version { value: Text?, needs: Needs }

// `index` has every key that a scan could find or depend on, including those that open transactions
// are adding. Keeping keys in order takes time, so it only starts with the first scan.
pub type Versions { histories: Map<Text, Deque<Version>>, index: KeyIndex? = none }

pub fn Versions.new(take durable_rows: Rows) -> Versions {
  var histories = Map<Text, Deque<Version>>()
  for (key, value) in durable_rows.into_list() {
    histories.put(key, Deque.of([Version { value, needs: Needs.nothing() }]))
  }

  Versions { histories }
}

// The newest version, which may not be durable yet.
pub fn Versions.latest(self, key: Str) -> read Version? {
  history = try @histories.get(key)
  history.last()
}

// Whether every key has the same versions, whatever is in the index.
pub spec fn Versions.are_same_as(self, other: Versions) -> Bool {
  identical(@histories, other.histories)
}

pub spec fn Versions.is_hidden(self, key: Str) -> Bool {
  @index is some(index) and not index.has(key)
}

pub spec fn Versions.is_durable(self, key: Str, horizon: Horizon) -> Bool {
  if @latest(key) is some(version) { horizon.covers(version.needs) } else { true }
}

// Whether scans look at every key whose latest version could still vanish.
pub spec fn Versions.hides_only_durable(self, horizon: Horizon) -> Bool {
  every key: Text {
    if @is_hidden(key) { @is_durable(key, horizon) }
  }
}

pub spec fn Versions.name_only(self, commits: [Dependency]) -> Bool {
  every _, history in @histories {
    every version in history { version.needs.names_only(commits) }
  }
}

pub spec fn Versions.show_nothing_lost(self, horizon: Horizon) -> Bool {
  every key: Text {
    if @latest(key) is some(version) { not horizon.rules_out(version.needs) }
  }
}

pub fn Versions.install(edit self, key: Str, take version: Version, horizon: Horizon) {
  claim @latest(key) == old version
  claim every other: Text { other == key or @latest(other) == (old self).latest(other) }
  claim every other: Text {
    @is_hidden(other) == (other != key and (old self).is_hidden(other))
  }

  edit history = @histories.get_or_insert(key, Deque())
  while history.size > 1 and horizon.fate(history[1].needs) is :durable { history.pop_front() }
  history.push_back(version)
  @show_to_scans(key)
}

pub fn Versions.has_index(self) -> Bool { @index is not none }

pub fn Versions.make_index(edit self) {
  claim identical(@histories, old @histories)
  claim every key: Text {
    if @is_hidden(key) { @latest(key) is none }
  }

  var index = KeyIndex.new()
  for key, _ in @histories { index.add(key) }
  @index = index
}

// The least key in the range that a scan has to look at.
pub fn Versions.first_to_scan(self, range: KeyRange) -> Text? {
  index = @index else panic("a scan makes the index first")
  index.first_in(range)
}

pub fn Versions.show_to_scans(edit self, key: Str) {
  if edit @index is some(index) { index.add(key) }
}

// Call this when a scan finds that a key is missing. Later scans pass it by, unless they would
// depend on it.
pub fn Versions.hide_if_durable(edit self, key: Str, horizon: Horizon) {
  claim if (old self).hides_only_durable(horizon) { @hides_only_durable(horizon) }

  if @histories.get(key) is some(history)
      and history.last() is some(version)
      and horizon.fate(version.needs) is not :durable {
    return
  }

  if edit @index is some(index) { index.remove(key) }
}

// Undoes the writes of every commit that's lost.
pub fn Versions.roll_back(edit self, horizon: Horizon) {
  claim @show_nothing_lost(horizon)
  claim if (old self).hides_only_durable(horizon) { @hides_only_durable(horizon) }

  for _, edit history in @histories {
    while history.last() is some(version) and horizon.fate(version.needs) is :lost(_) {
      history.pop_back()
    }
  }
}

// What recovery would come back with, if nothing more reached the disk.
pub fn Versions.durable_rows(self, horizon: Horizon) -> Rows {
  var rows = Rows()
  for key, history in @histories {
    if durable_value(history, horizon) is some(value) { rows[key] = value }
  }

  rows
}

fn durable_value(history: Deque<Version>, horizon: Horizon) -> Text? {
  claim if result is not none {
    history.any(version => version.value == result and horizon.covers(version.needs))
  }

  for at in reverse 0..history.size {
    if horizon.fate(history[at].needs) is :durable { return history[at].value }
  }

  none
}
