// In order. UTF-16 would put U+FFFD after U+10000.
const keys: List<Text> = [
  "A",
  "a",
  "a!",
  "a*",
  "aa",
  "a\u{10ffff}",
  "a\u{10ffff}a",
  "b",
  "\u{fffd}",
  "\u{10000}",
  "\u{10ffff}",
  "\u{10ffff}\u{10ffff}",
]

test "a range has its start and not its end" {
  (start, end, at) = (each(0..keys.size), each(0..keys.size), each(0..keys.size))
  expect KeyRange.between(keys[start], keys[end]).has(keys[at]) == (start <= at < end)
}

test "a prefix has just the keys that begin with it" {
  for prefix in keys {
    for key in keys {
      expect KeyRange.with_prefix(prefix).has(key) == key.starts_with(prefix)
      expect KeyRange.with_prefix(prefix).overlaps(KeyRange.only(key)) == key.starts_with(prefix)
    }
  }
}

test "ranges that only touch don't overlap" {
  expect not KeyRange.between("a", "c").overlaps(KeyRange.between("c", "e"))
  expect KeyRange.between("a", "c!").overlaps(KeyRange.between("c", "e"))
}

test "a range is shown as it was asked for" {
  expect "{KeyRange.between("job/", "job0")} {KeyRange.with_prefix("job/")}" == "job/..job0 job/*"
}
