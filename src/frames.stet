// The checksummed records that every file is made of. A frame has, in little-endian order:
//
//   marker (4 bytes) | CRC-32 (4) | flush start (8) | payload size (8) | payload
//
// The checksum covers the file's name and the rest of the frame, so a frame is no good in another
// file. The flush start is how much of the file had been synced when the frame was written.
import crc

// No text has 0xFF in it, so no value looks like this.
const marker: [u8; 4] = [0xFF, 'U', 'L', '1']
const checksum_at = 4
const flush_start_at = 8
const size_at = 16
const header_size = 24

pub fn append(edit out: List<u8>, file_name: Str, flush_start: Size, payload: [u8]) {
  start = out.size
  out.extend(marker)
  out.put_le32(0)
  out.put_le64(u64(flush_start))
  out.put_le64(u64(payload.size))
  out.extend(payload)
  out.store_le32(start + checksum_at, checksum(file_name, out[start + flush_start_at..]))
}

fn checksum(file_name: Str, covered: [u8]) -> u32 { crc.crc32(crc.crc32(0, file_name), covered) }

data Frame { flush_start: u64, payload: [u8], size: Size }

// Reads the frame at the start of `bytes`, if a whole and undamaged one is there.
fn first_frame(file_name: Str, bytes: [u8]) -> Frame? {
  if bytes.size < header_size or not bytes.starts_with(marker) { return none }
  payload_size = bytes.load_le64(size_at)
  if payload_size > u64(bytes.size - header_size) { return none }

  size = header_size + Int(payload_size)
  if bytes.load_le32(checksum_at) != checksum(file_name, bytes[flush_start_at..size]) {
    return none
  }

  Frame { flush_start: bytes.load_le64(flush_start_at), payload: bytes[header_size..size], size }
}

// The payloads of a file's leading frames, and whether anything comes after them.
pub data Contents { payloads: List<[u8]>, is_torn: Bool }

// Returns none if the file is damaged. A crash can only tear the last flush, though any part of
// that. So a bad frame that's followed by one from a later flush was once whole, and synced.
pub fn read_all(file_name: Str, bytes: [u8]) -> Contents? {
  var payloads = List<[u8]>(), end = 0
  while first_frame(file_name, bytes[end..]) is some(frame) {
    payloads.push(frame.payload)
    end += frame.size
  }

  var rest = bytes[end..]
  while rest.find_bytes(marker) is some(at) {
    if first_frame(file_name, rest[at..]) is some(frame) and frame.flush_start > u64(end) {
      return none
    }

    rest = rest[at + 1..]
  }

  Contents { payloads, is_torn: end < bytes.size }
}

// Reads a file that's exactly one frame.
pub fn read_one(file_name: Str, bytes: [u8]) -> [u8]? {
  frame = try first_frame(file_name, bytes)
  if frame.size == bytes.size { frame.payload } else { none }
}
