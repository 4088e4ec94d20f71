// What the tests know about the checksum that ends a part.

import crc

// A part is this much larger than a whole message with the same value.
pub const checksum_size = 8

// Mends a changed part's checksum, as a forger could, so that the checks behind it are reached.
pub fn resealed(part: [u8]) -> List<u8> {
  covered = part[..part.size - checksum_size]
  concat([covered, crc.crc64(0, covered).le_bytes()])
}

// Makes a whole message into part 0 of 2.
pub fn as_part(whole: [u8]) -> List<u8> {
  var part = copy whole
  part.grow_by(checksum_size, 0)
  part.store_le32(4, u32(part.size))
  part.store_le32(24, 2)
  resealed(part)
}
