// Ranges of keys, in the order of their UTF-8 bytes.

// The keys from `start` up to but not including `end`. A bound needn't be UTF-8.
pub data KeyRange { start: List<u8>, end: List<u8> }

pub KeyRange is Ordered

// No text has this byte. So a prefix that's followed by it comes after every key with that prefix.
const past_all_text: u8 = 0xFF

pub fn KeyRange.between(start: Str, end: Str) -> KeyRange {
  KeyRange { start: start.bytes, end: end.bytes }
}

pub fn KeyRange.with_prefix(prefix: Str) -> KeyRange {
  KeyRange { start: prefix.bytes, end: prefix.bytes + [past_all_text] }
}

pub fn KeyRange.only(key: Str) -> KeyRange { KeyRange { start: key.bytes, end: key.bytes + [0] } }

pub fn KeyRange.has(self, key: Str) -> Bool { @start <= key.bytes and key.bytes < @end }

pub fn KeyRange.overlaps(self, other: KeyRange) -> Bool {
  @start < other.end and other.start < @end
}

pub fn KeyRange.widen_to(edit self, other: KeyRange) {
  if other.start < @start { @start = other.start }
  if other.end > @end { @end = other.end }
}

// What's left of the range after one of its keys.
pub fn KeyRange.after(take self, key: Str) -> KeyRange {
  KeyRange { start: key.bytes + [0], end: @end }
}

pub KeyRange is Shown {
  fn text(self) -> Text {
    if @end.last() == past_all_text {
      "{@start.utf8_lossy()}*"
    } else {
      "{@start.utf8_lossy()}..{@end.utf8_lossy()}"
    }
  }
}

// What a request reads or writes.
pub type Target = key(Text) | range(KeyRange)

pub fn Target.to_range(self) -> KeyRange {
  match self {
    :key(key) => KeyRange.only(key)
    :range(range) => range
  }
}
