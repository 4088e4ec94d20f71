// The shapes that a schema's types are compiled to, which the rest of the package works with.

import ./layout { Count, Span, Width, indirect_width, list_header_size, load_unsigned, padded }
import ./tables

// A type, with its layout worked out. A reference has the shape of its table's key, with a target.
internal type Shape =
  | bool
  | integer(Integer, Target?)
  | float
  | text(Target?)
  | bytes(Target?)
  | record(RecordShape)
  | list(ListShape)

// A table, by its position among the message's own fields.
internal type Target = Size

internal data Integer { width: Width, is_signed: Bool } where is_signed or width < 8
internal data Member { name: Text, offset: Size, shape: Shape }

internal data RecordShape {
  members: List<Member>,
  // The bytes that the slots take, without and with the padding after them.
  used: Size,
  size: Size,
  can_be_cut: Bool,
  has_references: Bool,
  // Only the outermost record can.
  has_tables: Bool,
}
  where used <= size
    and size >= 8
    and (every member in members { member.offset + member.shape.width() <= used })
    and can_be_cut == members.any(member => member.shape.can_be_cut())
    and has_references == members.any(member => member.shape.has_references())
    and has_tables == members.any(member => member.shape.has_tables())
    and every index, member in members {
      if member.shape.has_tables() { member.shape is :list(list) and list.table == index }
    }

// A table counts as a divisible list, whose items are its entries.
internal data ListShape {
  item: Shape,
  width: Width,
  header_size: Size,
  is_divisible: Bool,
  can_be_cut: Bool,
  has_references: Bool,
  // The position of the key among an item's fields. A table has one, and so does a list with
  // groups.
  key: Size? = none,
  // Which table this is, if it's one.
  table: Target? = none,
}
  where width == item.width()
    and header_size == list_header_size(width, is_divisible)
    and can_be_cut == (is_divisible or item.can_be_cut())
    and has_references == item.has_references()
    and (if key is some(position) { is_divisible and item.has_key_at(position) })
    and not item.has_tables()
    and if table is not none { key is not none and not item.can_be_cut() }

// Whether this is a record, and its field at this position can be a key.
internal fn Shape.has_key_at(self, position: Size) -> Bool {
  self is :record(record)
    and position < record.members.size
    and record.members[position].shape.can_be_key()
}

internal inline fn ListShape.key_field(self) -> read Member {
  position = @key else panic("only a table or a list with groups has a key")
  :record(record) = @item else panic("an item with a key is a record")
  record.members[position]
}

internal inline fn ListShape.has_groups(self) -> Bool { @key is not none and @table is none }

internal fn Shape.width(self) -> Width {
  match self {
    :bool => 1
    :integer(integer, _) => integer.width
    :float => 8
    :text(_) | :bytes(_) | :record(_) | :list(_) => indirect_width
  }
}

// Says what a value of this shape is, for an error message.
internal fn Shape.description(self) -> Text {
  match self {
    :bool => "a bool"
    :integer(integer, _) => "an integer from {integer.min()} to {integer.max()}"
    :float => "a float"
    :text(_) => "text"
    :bytes(_) => "bytes"
    :record(record) => record.description()
    :list(_) => "a list"
  }
}

// Returns none unless the record has a table at this position.
internal fn RecordShape.table(self, target: Target) -> read ListShape? {
  member = try @members.get(target)
  if member.shape is :list(list) and list.table is not none { list } else { none }
}

internal fn RecordShape.known_table(self, target: Target) -> read ListShape {
  @table(target) else panic("a target is a table")
}

internal fn RecordShape.description(self) -> Text {
  "a record of {@members.size.with_noun("field", "fields")}"
}

internal fn Integer.min(self) -> Int {
  if @is_signed { -@max() - 1 } else { 0 }
}

internal fn Integer.max(self) -> Int { Int.max_value() >> (63 - 8 * @width + Int(@is_signed)) }

internal inline fn Integer.load(self, bytes: [u8], at: Size) -> Int {
  require at + @width <= bytes.size
  claim result == tables.value_of(self, little_endian(bytes[at..at + @width]))

  bits = load_unsigned(bytes, at, @width)
  if not @is_signed { return Int(bits) }

  // Shifting up and back down copies the sign into the upper bits.
  spare_bits = 64 - 8 * @width
  Int.wrap(bits << spare_bits) >> spare_bits
}

// Whether a slot holds the value itself, and not an offset or a string's number.
internal inline fn Shape.is_inline(self) -> Bool { self is :bool | :integer(_, _) | :float }

// Whether a slot holds an offset.
internal inline fn Shape.is_container(self) -> Bool { self is :record(_) | :list(_) }

internal inline fn Shape.can_be_key(self) -> Bool { self is :integer(_, _) | :text(_) | :bytes(_) }

// Returns none unless this is a reference.
internal inline fn Shape.target(self) -> Target? {
  match self {
    :integer(_, target) | :text(target) | :bytes(target) => target
    :bool | :float | :record(_) | :list(_) => none
  }
}

// Whether each reference in here has a target that's a table.
internal spec fn Shape.refers_within(self, is_table: [Bool]) -> Bool {
  match self {
    :record(record) => record.refers_within(is_table)
    :list(list) => list.item.refers_within(is_table)
    else => if @target() is some(target) {
      target < is_table.size and is_table[target]
    } else {
      true
    }
  }
}

internal spec fn RecordShape.refers_within(self, is_table: [Bool]) -> Bool {
  every member in @members { member.shape.refers_within(is_table) }
}

internal spec fn RecordShape.is_table(self) -> [Bool] {
  @members.map(member => member.shape.has_tables())
}

// Whether this is a table, or a record that has one.
internal inline fn Shape.has_tables(self) -> Bool {
  match self {
    :record(record) => record.has_tables
    :list(list) => list.table is not none
    :bool | :integer(_, _) | :float | :text(_) | :bytes(_) => false
  }
}

// Whether this is a reference, or has one somewhere inside it.
internal inline fn Shape.has_references(self) -> Bool {
  match self {
    :record(record) => record.has_references
    :list(list) => list.has_references
    :bool | :integer(_, _) | :float | :text(_) | :bytes(_) => @target() is not none
  }
}

// Whether this is a divisible list, or has one somewhere inside it.
internal inline fn Shape.can_be_cut(self) -> Bool {
  match self {
    :record(record) => record.can_be_cut
    :list(list) => list.can_be_cut
    :bool | :integer(_, _) | :float | :text(_) | :bytes(_) => false
  }
}

// Whether a cap on a part's items applies to this list.
internal inline fn ListShape.is_capped(self) -> Bool { @is_divisible and @table is none }

// Returns the room that a list takes for its counts, its slots and its padding.
internal inline fn ListShape.size(self, count: Count) -> Int {
  padded(@header_size + count * @width)
}

// Reads the counts of the list that starts at `at`.
internal inline fn ListShape.span(self, bytes: [u8], at: Size) -> Span {
  count = bytes.load_le32(at)
  if not @is_divisible { return Span.whole(count) }
  Span { first: bytes.load_le32(at + 4), count, total: bytes.load_le32(at + 8) }
}

// Returns the offset of an item's slot, in the list that starts at `at`.
internal inline fn ListShape.slot(self, at: Size, index: Count) -> Int {
  at + @header_size + index * @width
}
