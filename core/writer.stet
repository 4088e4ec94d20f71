// Lays out a message from front to back.

import ./header { Header, header_size, id_of }
import ./layout { Span, max_message_size }
import ./schema { ListShape, Schema }

// The message would be larger than its 32-bit offsets can reach.
pub data Oversized {}

Oversized is Shown {
  fn text(self) -> Text { "a message can't be larger than {max_message_size} bytes" }
}

// The caller adds records and lists in the order of the format, and fills in their slots.
internal type Writer { internal bytes: List<u8> }

internal fn Writer.new(expected_size: Int = 0) -> Writer {
  var bytes = List<u8>()
  bytes.reserve_exact(expected_size)
  bytes.grow_by(header_size, 0)
  Writer { bytes }
}

// Adds some bytes, and returns their offset.
internal inline fn Writer.add_bytes(edit self, bytes: [u8]) -> u32 {
  at = @next_offset(bytes.size)
  @bytes.extend(bytes)
  at
}

// Adds `size` zeros, and returns their offset.
internal inline fn Writer.add_zeros(edit self, size: Int) -> u32 {
  at = @next_offset(size)
  @bytes.grow_by(size, 0)
  at
}

// Adds a list whose slots are all zero, and returns its offset.
internal inline fn Writer.add_list(edit self, list: ListShape, span: Span) -> u32 {
  at = @add_zeros(list.size(span.count))
  @bytes.store_le32(at, u32(span.count))
  if list.is_divisible {
    @bytes.store_le32(Int(at) + 4, u32(span.first))
    @bytes.store_le32(Int(at) + 8, u32(span.total))
  }

  at
}

// Ends a whole message. Its strings are in the order of their numbers.
internal fn Writer.finish(take self, schema: Schema, strings: [[u8]]) -> List<u8> {
  var writer = self
  string_table_at = writer.add_string_table(strings)
  header = Header {
    size: u32(writer.bytes.size),
    id: id_of(writer.bytes),
    schema_fingerprint: schema.fingerprint,
    part_index: 0,
    part_count: 1,
    string_table_at,
  }

  header.store(edit writer.bytes)
  writer.bytes
}

// Ends a part. Its header is like the one given, but for the sizes.
internal fn Writer.finish_part(take self, header: Header, strings: [[u8]]) -> List<u8> {
  var writer = self
  string_table_at = writer.add_string_table(strings)
  Header { ..header, size: u32(writer.bytes.size), string_table_at }.store(edit writer.bytes)
  writer.bytes
}

fn Writer.add_string_table(edit self, strings: [[u8]]) -> u32 {
  table_at = @add_zeros(4 * (strings.size + 1))
  for number, string in strings {
    at = @add_bytes(string)
    @bytes.store_le32(table_at + 4 * number, at)
  }

  @bytes.store_le32(table_at + 4 * strings.size, u32(@bytes.size))
  table_at
}

// Returns the offset of the next `size` bytes, if the format can reach them.
inline fn Writer.next_offset(self, size: Int) -> u32 {
  if size > max_message_size - @bytes.size { fail Oversized {} }
  u32(@bytes.size)
}
