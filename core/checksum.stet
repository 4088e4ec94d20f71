// The checksum that ends each part, and covers all that comes before it.
//
// A whole message has none. Its id covers its contents, and its header can have only one value.

must not panic

import crc

internal const checksum_size = 8

internal fn add_checksum(edit part: List<u8>) {
  claim part.size == old part.size + checksum_size and (old part).is_prefix_of(part)

  part.put_le64(crc.crc64(0, part))
}

internal fn has_right_checksum(part: [u8]) -> Bool {
  require part.size >= checksum_size

  checksum_at = part.size - checksum_size
  part.load_le64(checksum_at) == crc.crc64(0, part[..checksum_at])
}

internal proof fn change_is_shown(part: [u8], changed: [u8], at: Int, byte: u8) {
  require part.size >= checksum_size
  require 0 <= at < part.size, byte != part[at], changed == part.with_item_at(at, byte)
  claim not (has_right_checksum(part) and has_right_checksum(changed))

  checksum_at = part.size - checksum_size
  if at < checksum_at { crc.crc64_shows_change(0, part[..checksum_at], at, byte) }
}
