// A set of keys that can be searched by range.
import sorted { SortedMap }
import ./key_range { KeyRange }

pub type KeyIndex { keys: SortedMap<List<u8>, ()> = SortedMap() }

pub fn KeyIndex.new() -> KeyIndex { KeyIndex {} }

pub fn KeyIndex.add(edit self, key: Str) { _ = @keys.put(key.bytes, ()) }

pub fn KeyIndex.remove(edit self, key: Str) { _ = @keys.remove(key.bytes) }

pub fn KeyIndex.first_in(self, range: KeyRange) -> Text? {
  entry = try @keys.iter().at_least(range.start).first()
  if entry.key >= range.end { return none }
  entry.key.utf8() else panic("only text is added")
}

// The greatest key in the range that matches.
pub fn KeyIndex.last_where<E>(self, range: KeyRange, matches: fn(Str) -> Bool fails E) -> Text? {
  for entry in @keys.iter().at_least(range.start).less_than(range.end).descending() {
    key = entry.key.utf8() else panic("only text is added")
    if matches(key) { return key }
  }

  none
}

pub fn KeyIndex.each_in<E>(self, range: KeyRange, visit: fn(Str) fails E) {
  _ = @last_where(range, key => {
    visit(key)
    false
  })
}
