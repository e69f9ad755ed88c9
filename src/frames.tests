const frame_size = header_size + 3

// "one" is flushed alone, and then "two" and "six" together.
fn two_flushes() -> List<u8> {
  var bytes = List<u8>()
  append(edit bytes, "log", 0, "one")
  append(edit bytes, "log", frame_size, "two")
  append(edit bytes, "log", frame_size, "six")
  bytes
}

test "what's written reads back" (payloads: List<List<u8>>) {
  var bytes = List<u8>()
  for payload in payloads { append(edit bytes, "log", bytes.size, payload) }
  contents = read_all("log", bytes) else panic("it isn't damaged")
  expect contents.payloads.map(payload => copy payload) == payloads and not contents.is_torn
}

test "a file that's cut anywhere gives the whole frames before the cut" {
  bytes = two_flushes()
  for size in 0..=bytes.size {
    contents = read_all("log", bytes[..size]) else panic("it's only torn")
    expect contents.payloads.size == size / frame_size
    expect contents.is_torn == (size % frame_size != 0)
  }
}

test "a bad byte is a tear in the last flush, and damage before that" {
  for at in 0..3 * frame_size {
    var bytes = two_flushes()
    bytes[at] ^= 0x80
    expect read_all("log", bytes)?.payloads.size
      == if at < frame_size { none } else { some(at / frame_size) }
  }
}

test "a frame is no good in another file, or with bytes after it" {
  bytes = two_flushes()
  expect read_one("log", bytes[..frame_size]) == "one".bytes
  expect read_one("other", bytes[..frame_size]) is none
  expect read_one("log", bytes[..frame_size + 1]) is none
}
