// Ranges of keys, in the order of their UTF-8 bytes.

// The keys from `start` up to but not including `end`. A bound needn't be UTF-8.
pub data KeyRange { start: List<u8>, end: List<u8> }

pub KeyRange is Ordered

// No text has this byte. So a prefix that's followed by it comes after every key with that prefix.
const past_all_text: u8 = 0xFF

pub fn KeyRange.between(start: Str, end: Str) -> KeyRange {
  claim every key: Text { result.has(key) == (start <= key and key < end) }

  KeyRange { start: start.bytes, end: end.bytes }
}

pub fn KeyRange.with_prefix(prefix: Str) -> KeyRange {
  KeyRange { start: prefix.bytes, end: prefix.bytes + [past_all_text] }
}

fn just_after(key: Str) -> List<u8> {
  claim key.bytes < result
  claim every bound: List<u8> { bound <= key.bytes or result <= bound } by {
    nothing_comes_between(key.bytes, bound)
  }

  key.bytes + [0]
}

proof fn nothing_comes_between(key: [u8], bound: [u8]) {
  claim not (key.less(bound) and bound.less(key + [0]))
}

pub fn KeyRange.only(key: Str) -> KeyRange {
  claim result.start == key.bytes and result.has(key)
  claim every bound: List<u8> { bound <= key.bytes or result.end <= bound }

  KeyRange { start: key.bytes, end: just_after(key) }
}

pub fn KeyRange.has(self, key: Str) -> Bool { @start <= key.bytes and key.bytes < @end }

pub fn KeyRange.overlaps(self, other: KeyRange) -> Bool {
  @start < other.end and other.start < @end
}

pub spec fn KeyRange.includes(self, other: KeyRange) -> Bool {
  @start <= other.start and other.end <= @end
}

pub fn KeyRange.widen_to(edit self, other: KeyRange) {
  claim @includes(old self) and @includes(other)

  if other.start < @start { @start = other.start }
  if other.end > @end { @end = other.end }
}

// The part of the range that comes before one of its keys.
pub fn KeyRange.before(take self, key: Str) -> KeyRange {
  KeyRange { start: @start, end: key.bytes }
}

// What's left of the range after one of its keys.
pub fn KeyRange.after(take self, key: Str) -> KeyRange {
  claim if (old self).has(key) {
    every other: Text { result.has(other) == ((old self).has(other) and other > key) }
  }

  KeyRange { start: just_after(key), end: @end }
}

pub KeyRange is Shown {
  fn text(self) -> Text {
    if @end.last() == past_all_text {
      "{@start.utf8_lossy()}*"
    } else {
      "{@start.utf8_lossy()}..{@end.utf8_lossy()}"
    }
  }
}

// What a request reads or writes.
pub type Target = key(Text) | range(KeyRange)

pub fn Target.to_range(self) -> KeyRange {
  match self {
    :key(key) => KeyRange.only(key)
    :range(range) => range
  }
}
