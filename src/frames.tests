const frame_size = header_size + 3
const frame_ends = [frame_size, 2 * frame_size, 3 * frame_size + offset_size]

// "one" is flushed alone, and then "two" and "six" together.
fn two_flushes() -> List<u8> {
  var first = List<u8>(), second = List<u8>()
  append(edit first, "log", 0, "one")
  append(edit second, "log", frame_size, "two")
  append(edit second, "log", frame_size, "six")
  first + second
}

test "what's written reads back" (flushes: List<List<List<u8>>>) {
  var bytes = List<u8>(), payloads = List<List<u8>>()
  for flush in flushes {
    var framed = List<u8>()
    for payload in flush { append(edit framed, "log", bytes.size, payload) }
    bytes.append(framed)
    payloads.extend(flush)
  }

  contents = read_all("log", bytes) else panic("it isn't damaged")
  expect contents.payloads.map(payload => copy payload) == payloads and not contents.is_torn
}

test "a file that's cut anywhere gives the whole frames before the cut" {
  bytes = two_flushes()
  for size in 0..=bytes.size {
    contents = read_all("log", bytes[..size]) else panic("it's only torn")
    expect contents.payloads.size == frame_ends.count(end => end <= size)
    expect contents.is_torn == (size > 0 and not frame_ends.has(size))
  }
}

test "a bad byte is a tear in the last flush, and damage before that" {
  for at in 0..two_flushes().size {
    var bytes = two_flushes()
    bytes[at] ^= 0x80
    expect read_all("log", bytes)?.payloads.size
      == if at < frame_size { none } else { some(frame_ends.count(end => end <= at)) }
  }
}

test "a frame is no good in another file, or with bytes after it" {
  bytes = two_flushes()
  expect read_one("log", bytes[..frame_size]) == "one".bytes
  expect read_one("other", bytes[..frame_size]) is none
  expect read_one("log", bytes[..frame_size + 1]) is none
}
