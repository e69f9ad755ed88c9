// The checksummed records that every file is made of. A frame has, in little-endian order:
//
//   marker (4 bytes) | CRC-32 (4) | flush start (8) | size of the rest (8) | [offset (8)] | payload
//
// The checksum is of the file's name and the rest of the frame, so a frame is no good in another
// file.
import crc

// No text has 0xFF in it, so no value looks like this.
const marker: [u8; 4] = [0xFF, 'U', 'L', '1']
const checksum_at = 4
const body_at = 8
const size_at = 16
const header_size = 24
const offset_size = 8
const has_offset_bit: u64 = 1 << 63

// Where a frame was written. The flush start is how much of the file had been synced by then, and
// the offset is how far past that the frame began.
pub data Position { flush_start: u64, offset: u64 }

// All that follows a frame's checksum. It has two layouts, and the flush start's top bit marks the
// one with an offset. The other is for an offset of 0. Logs in the older format have only that one,
// so their frames may have been written later in the file than they say.
data Body { position: Position, payload: [u8] }

fn Body.write(self, edit out: List<u8>) {
  if @position.offset == 0 {
    out.put_le64(@position.flush_start)
    out.put_le64(u64(@payload.size))
  } else {
    out.put_le64(@position.flush_start | has_offset_bit)
    out.put_le64(u64(offset_size + @payload.size))
    out.put_le64(@position.offset)
  }

  out.extend(@payload)
}

fn Body.read(bytes: [u8]) -> Body? {
  flush_start = bytes.load_le64(0)
  rest = bytes[header_size - body_at..]
  if flush_start & has_offset_bit == 0 {
    Body { position: Position { flush_start, offset: 0 }, payload: rest }
  } else {
    position = Position { flush_start: flush_start & ~has_offset_bit, offset: try rest.le64(0) }
    Body { position, payload: rest[offset_size..] }
  }
}

pub fn append(edit out: List<u8>, file_name: Str, position: Position, payload: [u8]) {
  start = out.size
  out.extend(marker)
  out.put_le32(0)
  Body { position, payload }.write(edit out)
  out.store_le32(start + checksum_at, checksum(file_name, out[start + body_at..]))
}

fn checksum(file_name: Str, body: [u8]) -> u32 { crc.crc32(crc.crc32(0, file_name), body) }

// A whole and undamaged frame, which was found in a file's bytes from `start` up to `end`.
pub data Frame { start: Size, end: Size, written_at: Position, payload: [u8] }

// Whether it was written later in the file than it was found, so that bytes ahead of it have gone.
pub fn Frame.has_moved_up(self) -> Bool {
  i128(@written_at.flush_start) + @written_at.offset > @start
}

// Whether the file's byte at `at` had been synced by the time that this frame was written.
pub fn Frame.follows_sync_of(self, at: Size) -> Bool { @written_at.flush_start > u64(at) }

fn frame_at(file_name: Str, file: [u8], start: Size) -> Frame? {
  bytes = file[start..]
  if bytes.size < header_size or not bytes.starts_with(marker) { return none }
  rest_size = bytes.load_le64(size_at)
  if rest_size > u64(bytes.size - header_size) { return none }

  size = header_size + Int(rest_size)
  if bytes.load_le32(checksum_at) != checksum(file_name, bytes[body_at..size]) { return none }
  body = try Body.read(bytes[body_at..size])
  Frame { start, end: start + size, written_at: body.position, payload: body.payload }
}

// The first frame that begins at `earliest` or later, whatever comes before it.
pub fn find(file_name: Str, file: [u8], earliest: Size) -> Frame? {
  var start = earliest
  while file[start..].find_bytes(marker) is some(skipped) {
    if frame_at(file_name, file, start + skipped) is some(frame) { return frame }
    start += skipped + 1
  }

  none
}

// Makes a file that's exactly one frame.
pub fn write_one(file_name: Str, payload: [u8]) -> List<u8> {
  var bytes = List<u8>()
  append(edit bytes, file_name, Position { flush_start: 0, offset: 0 }, payload)
  bytes
}

// Reads a file that's exactly one frame.
pub fn read_one(file_name: Str, bytes: [u8]) -> [u8]? {
  frame = try frame_at(file_name, bytes, 0)
  if frame.end == bytes.size { frame.payload } else { none }
}
