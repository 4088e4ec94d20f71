// The format's sizes and alignment. README.md describes the format.

must not panic

// Offsets are 32 bits wide, which sets the size of the largest message.
internal const max_message_size = 0xffff_ffff

// Every record and list starts at a multiple of this, and is padded with zeros to one.
const alignment = 8

// The slot of a string holds its number, and that of a record or a list holds its offset.
internal const indirect_width = 4

// The number of bytes that a value takes inside its record or list.
internal type Width = Int where it == 1 or it == 2 or it == 4 or it == 8

internal type Count = Int where 0 <= it <= max_message_size

// Which items of the original list a list holds: `count` of its `total`, starting at `first`.
internal data Span { first: Count, count: Count, total: Count }

internal fn Span.whole(count: Count) -> Span { Span { first: 0, count, total: count } }

// A list starts with its count. A divisible one adds its first item's position and its full count.
internal fn list_header_size(width: Width, is_divisible: Bool) -> Int {
  // The slots are aligned, and don't overlap the counts.
  claim result % width == 0 and (if is_divisible { 12 } else { 4 }) <= result <= 16

  if is_divisible { max(12, 2 * width) } else { max(4, width) }
}

// Returns the room that a record or a list takes if it has `size` bytes of content.
internal inline fn padded(size: Size) -> Int {
  claim result % 8 == 0 and size <= result < size + 8

  (size + alignment - 1) & ~(alignment - 1)
}

// The room that a record takes if it has one field, of any width.
internal const lone_field_size = alignment

// The string pool has an offset for each string, and one more for the end of the last.
internal const empty_string_pool_size = 4

// Returns the room that a string of `size` bytes takes in the string pool.
internal inline fn pooled_size(size: Size) -> Int { 4 + size }

// Reads the bits of a slot.
internal inline fn load_unsigned(bytes: [u8], slot: Size, width: Width) -> u64 {
  require slot + width <= bytes.size
  claim result == little_endian(bytes[slot..slot + width])

  match width {
    1 => u64(bytes[slot])
    2 => u64(bytes.load_le16(slot))
    4 => u64(bytes.load_le32(slot))
    else => bytes.load_le64(slot)
  }
}
