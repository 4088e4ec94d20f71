// Ways to split and join, which several tests share.

import splitter { Schema, TooLarge, Value, encode, join, open, part_sizes, split, split_each }
import ./parts { resealed }

// Returns the parts. It expects that the three ways of asking agree, and that the parts join.
pub fn checked_split(
  schema: Schema,
  bytes: [u8],
  cap: Int? = none,
  limit: Int = 4096,
) -> List<List<u8>> {
  message = open(schema, bytes)
  parts = split(message, limit, cap)
  var sent = List<List<u8>>()
  split_each(message, limit, (take part) => sent.push(part), cap)
  expect sent == parts and part_sizes(message, limit, cap) == parts.map(part => part.size)
  if message.part_count() == 1 {
    opened = parts.map(part => open(schema, part))
    expect join(opened) == bytes and join(opened.reversed()) == bytes
  }

  parts
}

// Returns why a value can't be split. It expects that `part_sizes` gives the same error.
pub fn too_large(schema: Schema, value: Value, limit: Int) -> TooLarge {
  bytes = encode(schema, value)
  message = open(schema, bytes)
  _ = split(message, limit) catch TooLarge(error) {
    expect part_sizes(message, limit) fails TooLarge(same) and same == error
    return error
  }

  panic("the message was split")
}

// Joins parts that were changed, with their checksums mended so that they get past open.
pub fn join_forged(schema: Schema, parts: [List<u8>]) -> List<u8> {
  mended = parts.map(part => resealed(part))
  join(mended.map(part => open(schema, part)))
}
