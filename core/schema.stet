// Schemas: the types that a caller writes, and the shapes that they're compiled to.

import xxh
import ./layout { Count, Span, Width, list_header_size, padded, reference_width }

pub type Type =
  | bool
  | u8
  | u16
  | u32
  | i8
  | i16
  | i32
  | i64
  | f64
  | text
  | bytes
  | record(List<Field>)
  // A list whose items are all in any part that has the list.
  | list(Type)
  // A list whose items may be spread over several parts.
  | divisible(Type)
  // The same, for records that have a key field with this name, which is an integer, text or
  // bytes. Items with the same key stay whole and in one part, along with any items between them.
  // An item whose key is 0 or empty isn't in a group.
  | divisible_in_groups(Type, Text)

pub type Field = (Text, Type)

// Each case holds the field's name.
pub type BadSchema = repeated_field(Text) | bad_group_key(Text)

BadSchema is Shown {
  fn text(self) -> Text {
    match self {
      :repeated_field(name) => "a record has two fields named {name}"
      :bad_group_key(name) =>
        "the group key {name} isn't an integer, text or bytes field of the items"
    }
  }
}

// Describes a message, which is a record. The sender and the receiver need the same schema.
pub type Schema { internal readonly root: RecordShape, internal readonly fingerprint: u32 }

pub fn Schema.new(fields: [Field]) -> Schema fails BadSchema {
  root = compile_record(fields)
  Schema { root, fingerprint: xxh.xxh32(root.signature()) }
}

// A type, with its layout worked out.
internal type Shape =
  | bool
  | integer(Integer)
  | float
  | text
  | bytes
  | record(RecordShape)
  | list(ListShape)

internal data Integer { width: Width, is_signed: Bool } where is_signed or width < 8
internal data Member { name: Text, offset: Size, shape: Shape }

internal data RecordShape {
  members: List<Member>,
  // The bytes that the slots take, without and with the padding after them.
  used: Size,
  size: Size,
  can_be_cut: Bool,
}
  where used <= size
    and size >= 8
    and (every member in members { member.offset + member.shape.width() <= used })
    and can_be_cut == members.any(member => member.shape.can_be_cut())

internal data ListShape {
  item: Shape,
  width: Width,
  header_size: Size,
  is_divisible: Bool,
  can_be_cut: Bool,
  group_key: GroupKey? = none,
}
  where width == item.width()
    and header_size == list_header_size(width, is_divisible)
    and can_be_cut == (is_divisible or item.can_be_cut())
    and if group_key is some(key) { is_divisible and key.is_field_of(item) }

// The slot in each item that says which group it's in.
internal data GroupKey { offset: Size, width: Width, is_string: Bool }

internal fn GroupKey.is_field_of(self, item: Shape) -> Bool {
  item is :record(record) and record.members.any(member => {
    member.offset == @offset
      and member.shape.width() == @width
      and (member.shape is :text | :bytes) == @is_string
  })
}

internal fn Shape.width(self) -> Width {
  match self {
    :bool => 1
    :integer(integer) => integer.width
    :float => 8
    :text | :bytes | :record(_) | :list(_) => reference_width
  }
}

// Says what a value of this shape is, for an error message.
internal fn Shape.description(self) -> Text {
  match self {
    :bool => "a bool"
    :integer(integer) => "an integer from {integer.min()} to {integer.max()}"
    :float => "a float"
    :text => "text"
    :bytes => "bytes"
    :record(record) => record.description()
    :list(_) => "a list"
  }
}

internal fn RecordShape.description(self) -> Text {
  "a record of {@members.size.with_noun("field", "fields")}"
}

internal fn Integer.min(self) -> Int {
  if @is_signed { -@max() - 1 } else { 0 }
}

internal fn Integer.max(self) -> Int { Int.max_value() >> (63 - 8 * @width + Int(@is_signed)) }

// Whether a slot holds the value itself, and doesn't refer to anything.
internal inline fn Shape.is_inline(self) -> Bool { self is :bool | :integer(_) | :float }

// Whether a slot holds an offset.
internal inline fn Shape.is_container(self) -> Bool { self is :record(_) | :list(_) }

// Whether this is a divisible list, or has one somewhere inside it.
internal inline fn Shape.can_be_cut(self) -> Bool {
  match self {
    :record(record) => record.can_be_cut
    :list(list) => list.can_be_cut
    :bool | :integer(_) | :float | :text | :bytes => false
  }
}

// Returns the room that a list takes for its counts, its slots and its padding.
internal inline fn ListShape.size(self, count: Count) -> Int {
  padded(@header_size + count * @width)
}

// Reads the counts of the list that starts at `at`.
internal inline fn ListShape.span(self, bytes: [u8], at: Size) -> Span {
  count = bytes.load_le32(at)
  if not @is_divisible { return Span.whole(count) }
  Span { first: bytes.load_le32(at + 4), count, total: bytes.load_le32(at + 8) }
}

// Returns the offset of an item's slot, in the list that starts at `at`.
internal inline fn ListShape.slot(self, at: Size, index: Count) -> Int {
  at + @header_size + index * @width
}

fn compile(type_: Type) -> Shape {
  match type_ {
    :bool => :bool
    :u8 => :integer(Integer { width: 1, is_signed: false })
    :u16 => :integer(Integer { width: 2, is_signed: false })
    :u32 => :integer(Integer { width: 4, is_signed: false })
    :i8 => :integer(Integer { width: 1, is_signed: true })
    :i16 => :integer(Integer { width: 2, is_signed: true })
    :i32 => :integer(Integer { width: 4, is_signed: true })
    :i64 => :integer(Integer { width: 8, is_signed: true })
    :f64 => :float
    :text => :text
    :bytes => :bytes
    :record(fields) => :record(compile_record(fields))
    :list(item) => :list(list_of(compile(item), false))
    :divisible(item) => :list(list_of(compile(item), true))
    :divisible_in_groups(item, key_name) => {
      var list = list_of(compile(item), true)
      list.group_key = group_key(list.item, key_name) else fail BadSchema.bad_group_key(key_name)
      :list(list)
    }
  }
}

fn group_key(item: Shape, name: Str) -> GroupKey? {
  :record(record) = item else return none
  member = try record.members.first_where(each => each.name == name)
  is_string = member.shape is :text | :bytes
  if not is_string and member.shape is not :integer(_) { return none }
  GroupKey { offset: member.offset, width: member.shape.width(), is_string }
}

fn compile_record(fields: [Field]) -> RecordShape {
  var members = List<Member>(), names = Set<Text>()
  for (name, type_) in fields {
    if names.has(name) { fail BadSchema.repeated_field(name) }
    names.add(name)
    members.push(Member { name, offset: 0, shape: compile(type_) })
  }

  // With the widest slots first, each is aligned and there are no gaps.
  var used: Size = 0
  for width in [8, 4, 2, 1] {
    for edit member in members {
      if member.shape.width() != width { continue }
      member.offset = used
      used += width
    }
  }

  // Even a record with no fields takes room, so that offsets put everything in a strict order.
  size = padded(max(used, 1))
  can_be_cut = members.any(member => member.shape.can_be_cut())
  RecordShape { members, used, size, can_be_cut }
}

fn list_of(take item: Shape, is_divisible: Bool) -> ListShape {
  width = item.width()
  header_size = list_header_size(width, is_divisible)
  can_be_cut = is_divisible or item.can_be_cut()
  ListShape { item, width, header_size, is_divisible, can_be_cut }
}

// Spells out a shape, so that two shapes have the same signature only if they're the same.
fn Shape.signature(self) -> Text {
  match self {
    :bool => "bool"
    :integer(integer) => "{if integer.is_signed { "i" } else { "u" }}{8 * integer.width}"
    :float => "f64"
    :text => "text"
    :bytes => "bytes"
    :record(record) => record.signature()
    :list(list) => list.signature()
  }
}

fn RecordShape.signature(self) -> Text {
  fields = @members.map(member => "{member.name.size}:{member.name}={member.shape.signature()}")
  "({fields.join(",")})"
}

fn ListShape.signature(self) -> Text {
  key = if @group_key is some(group_key) { " by {group_key.offset}" } else { "" }
  "{if @is_divisible { "divisible" } else { "list" }}[{@item.signature()}{key}]"
}
