// The data in memory. A key keeps each version that a failed log could force it back to.
//
// Overwriting a version makes a commit depend on it. So in a key's history, oldest first, the
// durable versions come first and the lost ones last.
import ./durability { Dependency, Horizon, Needs }
import ./key_index { KeyIndex }

pub type Rows = Map<Text, Text>

// A deletion is a version with no value, since a key's absence can be lost too.
pub data Version { value: Text?, needs: Needs }

pub type Versions { histories: Map<Text, Deque<Version>> }

pub fn Versions.new(take durable_rows: Rows) -> Versions {
  var histories = Map<Text, Deque<Version>>()
  for (key, value) in durable_rows.into_list() {
    histories.put(key, Deque.of([Version { value, needs: Needs.nothing() }]))
  }

  Versions { histories }
}

// The newest version, which may not be durable yet.
pub fn Versions.latest(self, key: Str) -> read Version? {
  history = try @histories.get(key)
  history.last()
}

pub spec fn Versions.is_durable(self, key: Str, horizon: Horizon) -> Bool {
  if @latest(key) is some(version) { horizon.is_durable(version.needs) } else { true }
}

// It can't call `latest`, which src/main.stet keeps for the one use that makes a dependency.
pub fn Versions.could_lose_latest(self, key: Str, horizon: Horizon) -> Bool {
  claim result == not @is_durable(key, horizon)

  @histories.get(key) is some(history)
    and history.last() is some(version)
    and horizon.fate(version.needs) is not :durable
}

// Every key that has had a version.
pub fn Versions.keys(self) -> KeyIndex {
  var keys = KeyIndex.new()
  for key, _ in @histories { keys.add(key) }
  keys
}

pub spec fn Versions.name_only(self, commits: [Dependency]) -> Bool {
  every _, history in @histories {
    every version in history { version.needs.names_only(commits) }
  }
}

pub spec fn Versions.show_nothing_lost(self, horizon: Horizon) -> Bool {
  every key: Text {
    if @latest(key) is some(version) { not horizon.rules_out(version.needs) }
  }
}

pub fn Versions.install(edit self, key: Str, take version: Version, horizon: Horizon) {
  claim @latest(key) == old version
  claim every other: Text { other == key or @latest(other) == (old self).latest(other) }

  edit history = @histories.get_or_insert(key, Deque())
  while history.size > 1 and horizon.fate(history[1].needs) is :durable { history.pop_front() }
  history.push_back(version)
}

// Undoes the writes of every commit that's lost.
pub fn Versions.roll_back(edit self, horizon: Horizon) {
  claim @show_nothing_lost(horizon)
  claim every key: Text {
    if (old self).is_durable(key, horizon) { @is_durable(key, horizon) }
  }

  for _, edit history in @histories { drop_lost(edit history, horizon) }
}

fn drop_lost(edit history: Deque<Version>, horizon: Horizon) {
  claim if history.last() is some(version) { not horizon.rules_out(version.needs) }
  claim history.size <= old history.size
    and every at in 0..history.size { history[at] == (old history)[at] }
  claim identical(history, old history)
    or ((old history).last() is some(version) and horizon.rules_out(version.needs))

  while history.last() is some(version) and horizon.fate(version.needs) is :lost(_) {
    history.pop_back()
  }
}

// What recovery would come back with, if nothing more reached the disk.
pub fn Versions.durable_rows(self, horizon: Horizon) -> Rows {
  var rows = Rows()
  for key, history in @histories {
    if durable_value(history, horizon) is some(value) { rows[key] = value }
  }

  rows
}

fn durable_value(history: Deque<Version>, horizon: Horizon) -> Text? {
  claim if result is not none {
    history.any(version => version.value == result and horizon.is_durable(version.needs))
  }

  for at in reverse 0..history.size {
    if horizon.fate(history[at].needs) is :durable { return history[at].value }
  }

  none
}
