// What the tests know about the checksum that ends a part.

import crc

// A part is this much larger than a whole message with the same value.
pub const checksum_size = 8

// Mends a changed part's checksum, as a forger could, so that the checks behind it are reached.
pub fn resealed(part: [u8]) -> List<u8> {
  covered = part[..part.size - checksum_size]
  concat([covered, crc.crc64(0, covered).le_bytes()])
}
