// Lays out a message from front to back.

import ./checksum { add_checksum, checksum_size }
import ./header { Header, header_size, id_of }
import ./layout { Span, max_message_size }
import ./schema { Schema }
import ./shapes { ListShape }
import ./strings { Strings }

// The message would be larger than its 32-bit offsets can reach.
pub data Oversized {}

Oversized is Shown {
  fn text(self) -> Text { "a message can't be larger than {max_message_size} bytes" }
}

// The caller adds records and lists in the order of the format, and fills in their slots.
internal type Writer { internal bytes: List<u8>, strings: Strings }

internal spec fn Writer.is_valid(self) -> Bool { header_size <= @bytes.size <= max_message_size }

// The room that the strings so far will take.
internal spec fn Writer.pool_size(self) -> Int {
  4 + @strings.in_order.sum(string => 4 + string.size)
}

internal fn Writer.new(expected_size: Int = 0, expected_strings: Int = 0) -> Writer {
  var bytes = List<u8>()
  bytes.reserve_exact(expected_size)
  bytes.grow_by(header_size, 0)
  Writer { bytes, strings: Strings(expected_strings) }
}

// Adds some bytes, and returns their offset.
internal inline fn Writer.add_bytes(edit self, bytes: [u8]) -> u32 {
  at = @next_offset(bytes.size)
  @bytes.extend(bytes)
  at
}

// Adds `size` zeros, and returns their offset.
internal inline fn Writer.add_zeros(edit self, size: Int) -> u32 {
  at = @next_offset(size)
  @bytes.grow_by(size, 0)
  at
}

// Adds a list whose slots are all zero, and returns its offset.
internal inline fn Writer.add_list(edit self, list: ListShape, span: Span) -> u32 {
  at = @add_zeros(list.size(span.count))
  @bytes.store_le32(at, u32(span.count))
  if list.is_divisible {
    @bytes.store_le32(Int(at) + 4, u32(span.first))
    @bytes.store_le32(Int(at) + 8, u32(span.total))
  }

  at
}

// Returns the string's number. Pass false for one that's known to be added only once.
internal inline fn Writer.add_string(edit self, take string: [u8], may_repeat: Bool = true) -> u32 {
  // Each string takes at least four bytes of the pool.
  if @strings.in_order.size >= max_message_size / 4 { fail Oversized {} }
  @strings.add(string, may_repeat)
}

// Ends a whole message.
internal fn Writer.finish(take self, schema: Schema) -> List<u8> {
  claim if succeeds {
    Header.load(result) is some(stored) and stored.id == id_of(result)
  }

  var writer = self
  string_pool_at = writer.add_string_pool()
  header = Header {
    size: u32(writer.bytes.size),
    id: id_of(writer.bytes),
    schema_fingerprint: schema.fingerprint,
    part_index: 0,
    part_count: 1,
    string_pool_at,
  }

  header.store(edit writer.bytes)
  writer.bytes
}

// Ends a part with its checksum. Its header is like the one given, but for the sizes.
internal fn Writer.finish_part(take self, header: Header) -> List<u8> {
  spec size = (old self).bytes.size + (old self).pool_size() + checksum_size
  proved require @is_valid()
  claim succeeds == (size <= max_message_size)
  claim if succeeds { result.size == size }
  claim if succeeds {
    Header.load(result) is some(stored)
      and stored.size == size
      and stored.id == header.id
      and stored.schema_fingerprint == header.schema_fingerprint
      and stored.part_index == header.part_index
      and stored.part_count == header.part_count
  }

  claim never panics

  var writer = self
  string_pool_at = writer.add_string_pool()
  checksum_at = writer.next_offset(checksum_size)
  Header { ..header, size: checksum_at + checksum_size, string_pool_at }.store(edit writer.bytes)
  add_checksum(edit writer.bytes)
  writer.bytes
}

fn Writer.add_string_pool(edit self) -> u32 {
  spec size = (old @bytes.size) + (old self).pool_size()
  claim succeeds == (size <= max_message_size)
  claim if succeeds { @bytes.size == size and size >= old @bytes.size }
  claim never panics

  count = @strings.in_order.size
  pool_at = @add_zeros(4 * (count + 1))
  for number in 0..count {
    invariant @bytes.size
      == pool_at + 4 * (count + 1) + @strings.in_order[..number].sum(string => string.size)

    at = @add_bytes(@strings.in_order[number])
    @bytes.store_le32(pool_at + 4 * number, at)
  }

  @bytes.store_le32(pool_at + 4 * count, u32(@bytes.size))
  pool_at
}

// Returns the offset of the next `size` bytes, if the format can reach them.
inline fn Writer.next_offset(self, size: Int) -> u32 {
  if size > max_message_size - @bytes.size { fail Oversized {} }
  u32(@bytes.size)
}
