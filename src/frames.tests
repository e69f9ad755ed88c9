const frame_size = header_size + 3

fn add_flush(edit file: List<u8>, payloads: [List<u8>]) {
  start = file.size
  for payload in payloads {
    position = Position { flush_start: u64(start), offset: u64(file.size - start) }
    append(edit file, "log", position, payload)
  }
}

fn two_flushes() -> List<u8> {
  var file = List<u8>()
  add_flush(edit file, ["one".bytes])
  add_flush(edit file, ["two".bytes, "six".bytes])
  file
}

test "what's written reads back" (flushes: List<List<List<u8>>>) {
  var bytes = List<u8>(), payloads = List<List<u8>>()
  for flush in flushes {
    add_flush(edit bytes, flush)
    payloads.extend(flush)
  }

  var end = 0
  for payload in payloads {
    frame = find("log", bytes, end) else panic("it was written")
    expect frame.start == end and frame.payload == payload
    expect not frame.has_moved_up() and not frame.follows_sync_of(end)
    end = frame.end
  }

  expect end == bytes.size
}

test "only the frames after a flush's first take room for an offset" {
  ends = [0, frame_size, 2 * frame_size].map(start => frame_at("log", two_flushes(), start)?.end)
  expect ends == [frame_size, 2 * frame_size, 3 * frame_size + offset_size]
}

test "a frame is no good in another file, or with bytes after it" {
  bytes = two_flushes()
  expect read_one("log", bytes[..frame_size]) == "one".bytes
  expect read_one("other", bytes[..frame_size]) is none
  expect read_one("log", bytes[..frame_size + 1]) is none
}
