// Reads a message in place.

import ./decoder { Allowance, OverCopyLimit, is_within_limit, slot_value }
import ./encoder { Value }
import ./keys { find_entry, key_in }
import ./layout { Count, Span }
import ./links { link_in }
import ./long_strings { is_long }
import ./message { Message }
import ./shapes { ListShape, RecordShape, Shape }
import ./tables
import ./valid

// A view was asked for something that its value doesn't have.
pub type Misread =
  | no_such_field(Text)
  | no_such_item(Int)
  // This says what the value really is.
  | wrong_type(Text)

Misread is Shown {
  fn text(self) -> Text {
    match self {
      :no_such_field(name) => "the record has no field named {name}"
      :no_such_item(index) => "the list has no item {index}"
      :wrong_type(actual) => "the value is {actual}, and was read as something else"
    }
  }
}

// One value in a message. It borrows the message, and copies nothing.
pub type View { message: read Message, shape: read Shape, slot: Size }
  claim valid.is_valid_slot(@message.contents(), @shape, @slot)
  claim @shape.refers_within(@message.schema.root.is_table())

pub fn View.bool(self) -> Bool fails Misread {
  claim never panics
  claim succeeds == (@shape is :bool)

  :bool = @shape else fail @wrong_type()
  @message.bytes[@slot] == 1
}

pub fn View.int(self) -> Int fails Misread {
  claim never panics
  claim succeeds == (@shape is :integer(_, _))

  :integer(integer, _) = @shape else fail @wrong_type()
  integer.load(@message.bytes, @slot)
}

pub fn View.float(self) -> F64 fails Misread {
  claim never panics
  claim succeeds == (@shape is :float)

  :float = @shape else fail @wrong_type()
  F64.from_bits(@message.bytes.load_le64(@slot))
}

pub fn View.text(self) -> Str fails Misread {
  claim never panics
  claim succeeds == (@shape is :text(_))
  claim if succeeds { @holds(result.bytes) }

  :text(_) = @shape else fail @wrong_type()
  contents = @message.contents()
  if not is_long(contents.string_in(@slot)) { return contents.text_in(@slot) }
  @message.long_strings.texts.get(contents.string_number_in(@slot))
    else panic("open keeps each long text")
}

// Whether this is the string whose number is in the view's slot.
pub spec fn View.holds(self, string: [u8]) -> Bool {
  string == valid.string(@message.contents(), valid.word(@message.contents(), @slot))
}

pub fn View.bytes(self) -> [u8] fails Misread {
  claim never panics
  claim succeeds == (@shape is :bytes(_))

  :bytes(_) = @shape else fail @wrong_type()
  @message.contents().string_in(@slot)
}

pub fn View.field(self, name: Str) -> View fails Misread {
  from self
  claim never panics

  :record(record) = @shape else fail @wrong_type()
  field_of(@message, record, @message.contents().offset_in(@slot), name)
}

pub fn View.list(self) -> Items fails Misread {
  claim never panics
  claim succeeds == (@shape is :list(_))

  :list(list) = @shape else fail @wrong_type()
  list_at = @message.contents().offset_in(@slot)
  Items { message: @message, list, list_at, span: list.span(@message.bytes, list_at) }
}

// Returns the entry that a reference refers to, or none if it's 0 or empty.
pub fn View.follow(self) -> View? fails Misread {
  claim never panics
  claim succeeds == (@shape.target() is not none)
  claim if succeeds { @leads_to(result) }

  target = @shape.target() else fail @wrong_type()
  contents = @message.contents()
  root = @message.schema.root
  proof tables.table_is_valid(contents, root, target)
  prove tables.is_in_order(contents, root, target)
  list = root.known_table(target)
  at = contents.table_at(root, target)
  key = key_in(contents, @shape, @slot)
  prove every other in 0..valid.word(contents, at) {
    other_key = tables.item_key(contents, list, at, other)
    link = tables.link_at(contents, target, @shape, @slot)
    if key.string.size > 0 and other_key.string.size > 0 {
      (tables.link_of(contents, root, target, other) == link) == (other_key == key.exact())
    }
  } by {
    tables.equal_strings_have_one_link(contents, root, target, other, @shape, @slot)
  }

  index = try if is_long(key.string) {
    @message.long_strings.entries.get(link_in(contents, target, @shape, @slot))
  } else {
    find_entry(contents, list, at, key)
  }

  prove tables.item_key(contents, list, at, index) == key.exact()
  proof valid.item_is_inside(contents, list, at, index)
  View { message: @message, shape: list.item, slot: list.slot(at, index) }
}

// Whether this is the entry of a reference's table that has its key, or none if no entry has.
pub spec fn View.leads_to(self, entry: View?) -> Bool {
  (contents, root) = (@message.contents(), @message.schema.root)
  target = @shape.target() else return false
  list = tables.table_of(root, target) else return false
  at = tables.table_at(contents, root, target)
  key = tables.key_at(contents, @shape, @slot)
  if entry is some(view) {
    view.message.contents() == contents
      and identical(view.shape, list.item)
      and any index in 0..valid.word(contents, at) {
        view.slot == valid.item_slot(list, at, index)
          and tables.item_key(contents, list, at, index) == key
      }
  } else {
    every index in 0..valid.word(contents, at) { tables.item_key(contents, list, at, index) != key }
  }
}

// Copies the value out. The limit is the same as for a message's `value`, and so is its default.
pub fn View.value(self, limit: Int? = none) -> Value fails OverCopyLimit {
  claim if succeeds { is_within_limit(result, limit, @message.bytes.size) }
  claim never panics except ["deep recursion"]
  claim terminates

  var allowance = Allowance(@message.contents(), limit)
  slot_value(@message.contents(), @shape, @slot, edit allowance)
}

// The items of a list that are in this message. Loop over them with `for`, or pick one with `at`.
pub type Items {
  message: read Message,
  list: read ListShape,
  list_at: Size,
  span: Span,
  next_index: Count = 0,
}
  claim valid.is_valid_list(@message.contents(), @list, @list_at)
  claim @list.item.refers_within(@message.schema.root.is_table())
  claim @span.count == valid.word(@message.contents(), @list_at)

pub fn Items.size(self) -> Int { @span.count }

// The position that the first item has in the original list, or 0 if there are no items here.
pub fn Items.first_position(self) -> Int { @span.first }

// The size of the original list. If it's more than `size`, the other items are in other parts.
pub fn Items.original_size(self) -> Int { @span.total }

// The index counts from the first item that's in this message.
pub fn Items.at(self, index: Int) -> View fails Misread {
  claim never panics
  claim succeeds == (0 <= index < @size())

  if not 0 <= index < @span.count { fail :no_such_item(index) }
  prove valid.is_valid_item(@message.contents(), @list, @list_at, index)
  View { message: @message, shape: @list.item, slot: @list.slot(@list_at, index) }
}

pub Items is Iterator {
  fn next(edit self) -> View? {
    claim never panics

    if @next_index >= @span.count { return none }
    prove valid.is_valid_item(@message.contents(), @list, @list_at, @next_index)
    slot = @list.slot(@list_at, @next_index)
    @next_index += 1
    View { message: @message, shape: @list.item, slot }
  }
}

internal inline fn field_of(message: Message, record: RecordShape, at: Size, name: Str) -> View {
  from message, record
  proved require valid.is_valid_record(message.contents(), record, at)
  proved require record.refers_within(message.schema.root.is_table())

  member =
    record.members.first_where(each => each.name == name) else fail Misread.no_such_field(name)

  View { message, shape: member.shape, slot: at + member.offset }
}

fn View.wrong_type(self) -> Misread { :wrong_type(@shape.description()) }
