// A set of keys that can be searched by range.
import sorted { SortedMap }
import ./key_range { KeyRange }

pub type KeyIndex { keys: SortedMap<List<u8>, ()> = SortedMap() }

pub fn KeyIndex.new() -> KeyIndex { KeyIndex {} }

pub fn KeyIndex.add(edit self, key: Str) { _ = @keys.put(key.bytes, ()) }

pub fn KeyIndex.remove(edit self, key: Str) { _ = @keys.remove(key.bytes) }

// The least key in the range that matches.
pub fn KeyIndex.first_where<E>(self, range: KeyRange, matches: fn(Str) -> Bool fails E) -> Text? {
  for entry in @keys.iter().at_least(range.start) {
    if entry.key >= range.end { break }
    key = entry.key.utf8() else panic("only text is added")
    if matches(key) { return key }
  }

  none
}

pub fn KeyIndex.first_in(self, range: KeyRange) -> Text? { @first_where(range, _ => true) }

pub fn KeyIndex.each_in<E>(self, range: KeyRange, visit: fn(Str) fails E) {
  _ = @first_where(range, key => {
    visit(key)
    false
  })
}
