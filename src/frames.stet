// The checksummed records that every file is made of. A frame has, in little-endian order:
//
//   marker (4 bytes) | CRC-32 (4) | flush start (8) | size of the rest (8) | [offset (8)] | payload
//
// The checksum covers the file's name and the rest of the frame, so a frame is no good in another
// file. The flush start is how much of the file had been synced when the frame was written, and the
// offset is how far past that the frame begins. A flush's first frame has no offset, and nor has
// any that an earlier version wrote. The flush start's top bit says whether there is one.
import crc

// No text has 0xFF in it, so no value looks like this.
const marker: [u8; 4] = [0xFF, 'U', 'L', '1']
const checksum_at = 4
const flush_start_at = 8
const size_at = 16
const header_size = 24
const offset_size = 8
const has_offset_bit: u64 = 1 << 63

// `out` has the earlier frames of the same flush.
pub fn append(edit out: List<u8>, file_name: Str, flush_start: Size, payload: [u8]) {
  offset = out.size
  out.extend(marker)
  out.put_le32(0)
  if offset == 0 {
    out.put_le64(u64(flush_start))
    out.put_le64(u64(payload.size))
  } else {
    out.put_le64(u64(flush_start) | has_offset_bit)
    out.put_le64(u64(offset_size + payload.size))
    out.put_le64(u64(offset))
  }

  out.extend(payload)
  out.store_le32(offset + checksum_at, checksum(file_name, out[offset + flush_start_at..]))
}

fn checksum(file_name: Str, covered: [u8]) -> u32 { crc.crc32(crc.crc32(0, file_name), covered) }

data Frame { flush_start: u64, offset: u64, payload: [u8], size: Size }

// Whether it was written later in the file than this, so that bytes ahead of it have gone.
fn Frame.belongs_after(self, position: Int) -> Bool { i128(@flush_start) + @offset > position }

// Reads the frame at the start of `bytes`, if a whole and undamaged one is there.
fn first_frame(file_name: Str, bytes: [u8]) -> Frame? {
  if bytes.size < header_size or not bytes.starts_with(marker) { return none }
  rest_size = bytes.load_le64(size_at)
  if rest_size > u64(bytes.size - header_size) { return none }

  size = header_size + Int(rest_size)
  if bytes.load_le32(checksum_at) != checksum(file_name, bytes[flush_start_at..size]) {
    return none
  }

  flush_start = bytes.load_le64(flush_start_at)
  rest = bytes[header_size..size]
  if flush_start & has_offset_bit == 0 {
    return Frame { flush_start, offset: 0, payload: rest, size }
  }

  offset = try rest.le64(0)
  Frame { flush_start: flush_start & ~has_offset_bit, offset, payload: rest[offset_size..], size }
}

// The payloads of a file's leading frames, and whether anything comes after them.
pub data Contents { payloads: List<[u8]>, is_torn: Bool }

// Returns none if the file is damaged. A crash can only tear the last flush, though any part of
// that. So a bad frame that's followed by one from a later flush was once whole, and synced. Nor
// can a crash move a frame.
pub fn read_all(file_name: Str, bytes: [u8]) -> Contents? {
  var payloads = List<[u8]>(), end = 0
  while first_frame(file_name, bytes[end..]) is some(frame) {
    if frame.belongs_after(end) { return none }
    payloads.push(frame.payload)
    end += frame.size
  }

  var rest = bytes[end..]
  while rest.find_bytes(marker) is some(at) {
    position = bytes.size - rest.size + at
    if first_frame(file_name, rest[at..]) is some(frame)
        and (frame.flush_start > u64(end) or frame.belongs_after(position)) {
      return none
    }

    rest = rest[at + 1..]
  }

  Contents { payloads, is_torn: end < bytes.size }
}

// Reads a file that's exactly one frame.
pub fn read_one(file_name: Str, bytes: [u8]) -> [u8]? {
  frame = try first_frame(file_name, bytes)
  if frame.size == bytes.size { frame.payload } else { none }
}
