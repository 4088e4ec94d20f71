// The 32 bytes that start every message.

must not panic

import xxh

internal const header_size = 32

const magic = "SPL1"

internal data Header {
  size: u32,
  // The whole message's hash, which is the same in each of its parts. It leaves out the schema, so
  // parts have to be collected by schema and id together.
  id: u64,
  schema_fingerprint: u32,
  // A whole message is part 0 of 1.
  part_index: u32,
  part_count: u32,
  string_pool_at: u32,
}

// Returns none if the bytes don't start with a header.
internal fn Header.load(message: [u8]) -> Header? {
  claim if result is not none { message.size >= header_size }

  if message.size < header_size or not message.starts_with(magic) { return none }
  Header {
    size: message.load_le32(4),
    id: message.load_le64(8),
    schema_fingerprint: message.load_le32(16),
    part_index: message.load_le32(20),
    part_count: message.load_le32(24),
    string_pool_at: message.load_le32(28),
  }
}

internal fn Header.store(self, edit message: [u8]) {
  claim Header.load(message) == self
  claim message[header_size..] == (old message)[header_size..]
  require message.size >= header_size

  message[..4].copy_from(magic)
  message.store_le32(4, @size)
  message.store_le64(8, @id)
  message.store_le32(16, @schema_fingerprint)
  message.store_le32(20, @part_index)
  message.store_le32(24, @part_count)
  message.store_le32(28, @string_pool_at)
}

// Returns the id of a whole message, which is a hash of all that follows its header.
internal fn id_of(message: [u8]) -> u64 {
  require message.size >= header_size

  xxh.xxh64(message[header_size..])
}
