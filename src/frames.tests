const frame_size = header_size + 3
const frame_ends = [frame_size, 2 * frame_size, 3 * frame_size + offset_size]

fn add_flush(edit file: List<u8>, payloads: [List<u8>]) {
  start = file.size
  for payload in payloads {
    position = Position { flush_start: u64(start), offset: u64(file.size - start) }
    append(edit file, "log", position, payload)
  }
}

fn two_flushes() -> List<u8> {
  var file = List<u8>()
  add_flush(edit file, ["one".bytes])
  add_flush(edit file, ["two".bytes, "six".bytes])
  file
}

test "what's written reads back" (flushes: List<List<List<u8>>>) {
  var bytes = List<u8>(), payloads = List<List<u8>>()
  for flush in flushes {
    add_flush(edit bytes, flush)
    payloads.extend(flush)
  }

  contents = read_all("log", bytes) else panic("it isn't damaged")
  expect contents.payloads.map(payload => copy payload) == payloads and not contents.is_torn
}

test "a file that's cut anywhere gives the whole frames before the cut" {
  bytes = two_flushes()
  for size in 0..=bytes.size {
    contents = read_all("log", bytes[..size]) else panic("it's only torn")
    expect contents.payloads.size == frame_ends.count(end => end <= size)
    expect contents.is_torn == (size > 0 and not frame_ends.has(size))
  }
}

test "a bad byte is a tear in the last flush, and damage before that" {
  for at in 0..two_flushes().size {
    var bytes = two_flushes()
    bytes[at] ^= 0x80
    expect read_all("log", bytes)?.payloads.size
      == if at < frame_size { none } else { some(frame_ends.count(end => end <= at)) }
  }
}

test "a frame is no good in another file, or with bytes after it" {
  bytes = two_flushes()
  expect read_one("log", bytes[..frame_size]) == "one".bytes
  expect read_one("other", bytes[..frame_size]) is none
  expect read_one("log", bytes[..frame_size + 1]) is none
}
