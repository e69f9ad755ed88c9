// A set of keys that can be searched by range.
import sorted { SortedMap }
import ./key_range { KeyRange }

pub type KeyIndex { keys: SortedMap<List<u8>, ()> = SortedMap() }
  claim @keys.is_valid()

pub spec fn KeyIndex.has(self, key: Str) -> Bool { @keys.has(key.bytes) }

pub fn KeyIndex.new() -> KeyIndex { KeyIndex {} }

pub fn KeyIndex.add(edit self, key: Str) {
  claim every other: Text { @has(other) == (other == key or (old self).has(other)) }

  _ = @keys.put(key.bytes, ())
}

pub fn KeyIndex.remove(edit self, key: Str) {
  claim every other: Text { @has(other) == (other != key and (old self).has(other)) }

  _ = @keys.remove(key.bytes)
}

pub fn KeyIndex.first_in(self, range: KeyRange) -> Text? {
  claim if result is some(first) { range.has(first) }
  claim every key: Text {
    if @has(key) and range.has(key) { result is some(first) and first <= key }
  }

  entry = try @keys.iter().at_least(range.start).first()
  if entry.key >= range.end { return none }
  as_text(entry.key)
}

pub fn KeyIndex.last_in(self, range: KeyRange) -> Text? {
  claim if result is some(last) { range.has(last) }
  claim every key: Text {
    if @has(key) and range.has(key) { result is some(last) and key <= last }
  }

  entry = try @keys.iter().less_than(range.end).descending().first()
  if entry.key < range.start { return none }
  as_text(entry.key)
}

pub fn KeyIndex.each_in<E>(self, range: KeyRange, visit: fn(Str) fails E) {
  for entry in @keys.iter().at_least(range.start).less_than(range.end) { visit(as_text(entry.key)) }
}

fn as_text(key: [u8]) -> Str { key.utf8() else panic("only text is added") }
