// The checksummed records that every file is made of. A frame has, in little-endian order:
//
//   marker (4 bytes) | CRC-32 (4) | flush start (8) | size of the rest (8) | [offset (8)] | payload
//
// The checksum is of the file's name and the rest of the frame, so a frame is no good in another
// file.
import crc

// No text has 0xFF in it, so no value looks like this.
const marker: [u8; 4] = [0xFF, 'U', 'L', '1']
const checksum_at = 4
const body_at = 8
const size_at = 16
const header_size = 24
const offset_size = 8
const has_offset_bit: u64 = 1 << 63

// Where a frame was written. The flush start is how much of the file had been synced by then, and
// the offset is how far past that the frame began.
pub data Position { flush_start: u64, offset: u64 }

// All that follows a frame's checksum. It has two layouts, and the flush start's top bit marks the
// one with an offset. The other is for an offset of 0. Logs in the older format have only that one,
// so their frames may have been written later in the file than they say.
data Body { position: Position, payload: [u8] }

fn Body.write(self, edit out: List<u8>) {
  if @position.offset == 0 {
    out.put_le64(@position.flush_start)
    out.put_le64(u64(@payload.size))
  } else {
    out.put_le64(@position.flush_start | has_offset_bit)
    out.put_le64(u64(offset_size + @payload.size))
    out.put_le64(@position.offset)
  }

  out.extend(@payload)
}

fn Body.read(bytes: [u8]) -> Body? {
  flush_start = bytes.load_le64(0)
  rest = bytes[header_size - body_at..]
  if flush_start & has_offset_bit == 0 {
    Body { position: Position { flush_start, offset: 0 }, payload: rest }
  } else {
    position = Position { flush_start: flush_start & ~has_offset_bit, offset: try rest.le64(0) }
    Body { position, payload: rest[offset_size..] }
  }
}

pub fn append(edit out: List<u8>, file_name: Str, position: Position, payload: [u8]) {
  start = out.size
  out.extend(marker)
  out.put_le32(0)
  Body { position, payload }.write(edit out)
  out.store_le32(start + checksum_at, checksum(file_name, out[start + body_at..]))
}

fn checksum(file_name: Str, covered: [u8]) -> u32 { crc.crc32(crc.crc32(0, file_name), covered) }

data Frame { written_at: Position, payload: [u8], size: Size }

// Whether it was written later in the file than this, so that bytes ahead of it have gone.
fn Frame.belongs_after(self, position: Int) -> Bool {
  i128(@written_at.flush_start) + @written_at.offset > position
}

// Reads the frame at the start of `bytes`, if a whole and undamaged one is there.
fn first_frame(file_name: Str, bytes: [u8]) -> Frame? {
  if bytes.size < header_size or not bytes.starts_with(marker) { return none }
  rest_size = bytes.load_le64(size_at)
  if rest_size > u64(bytes.size - header_size) { return none }

  size = header_size + Int(rest_size)
  if bytes.load_le32(checksum_at) != checksum(file_name, bytes[body_at..size]) { return none }

  body = try Body.read(bytes[body_at..size])
  Frame { written_at: body.position, payload: body.payload, size }
}

// The payloads of a file's leading frames, and whether anything comes after them.
pub data Contents { payloads: List<[u8]>, is_torn: Bool }

// Returns none if the file is damaged. A crash can only tear the last flush, though any part of
// that. So a bad frame that's followed by one from a later flush was once whole, and synced. Nor
// can a crash move a frame.
pub fn read_all(file_name: Str, bytes: [u8]) -> Contents? {
  var payloads = List<[u8]>(), end = 0
  while first_frame(file_name, bytes[end..]) is some(frame) {
    if frame.belongs_after(end) { return none }
    payloads.push(frame.payload)
    end += frame.size
  }

  var rest = bytes[end..]
  while rest.find_bytes(marker) is some(at) {
    position = bytes.size - rest.size + at
    if first_frame(file_name, rest[at..]) is some(frame)
        and (frame.written_at.flush_start > u64(end) or frame.belongs_after(position)) {
      return none
    }

    rest = rest[at + 1..]
  }

  Contents { payloads, is_torn: end < bytes.size }
}

// Makes a file that's exactly one frame.
pub fn write_one(file_name: Str, payload: [u8]) -> List<u8> {
  var bytes = List<u8>()
  append(edit bytes, file_name, Position { flush_start: 0, offset: 0 }, payload)
  bytes
}

// Reads a file that's exactly one frame.
pub fn read_one(file_name: Str, bytes: [u8]) -> [u8]? {
  frame = try first_frame(file_name, bytes)
  if frame.size == bytes.size { frame.payload } else { none }
}
