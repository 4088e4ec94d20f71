// Makes whole messages by hand, for the scripts in test/ and the tests in tests/.

import splitter { Schema, Value }
import xxh

// Mends a changed message's id, as a forger could, so that the checks behind it are reached.
pub fn rehashed(whole: [u8]) -> List<u8> {
  require whole.size >= 32

  concat([whole[..8], xxh.xxh64(whole[32..]).le_bytes(), whole[16..]])
}

// Encodes a value, and then replaces some of its strings. A value with a copy of a long string for
// each use wouldn't fit in memory.
pub fn encode_with(schema: Schema, value: Value, replacements: [(Text, Text)]) -> List<u8> {
  short = splitter.encode(schema, value)
  pool_at = Int(short.load_le32(28))
  pool_end = Int(short.load_le32(pool_at))
  var bytes = copy short[..pool_end]
  for end_at in pool_at + 4..pool_end by 4 {
    string = short[short.load_le32(end_at - 4)..short.load_le32(end_at)]
    bytes.extend(replacements.first_where(pair => pair.0.bytes == string)?.1.bytes else string)
    bytes.store_le32(end_at, u32(bytes.size))
  }

  bytes.store_le32(4, u32(bytes.size))
  rehashed(bytes)
}
