// What the proofs know about a message that has been opened. None of this runs.
//
// It's the part of the format that makes reading safe, so it says nothing about padding, hashes or
// the order of the strings.

part proofs/valid

import ./header { header_size }
import ./layout { max_message_size }
import ./message { Contents }
import ./shapes { ListShape, RecordShape, Shape }

internal spec fn is_valid_message(message: Contents, root: RecordShape) -> Bool {
  has_string_pool(message)
    and has_distinct_strings(message)
    and is_valid_record(message, root, header_size)
}

// Returns the u32 at an offset, or 0 outside the message.
internal spec fn word(message: Contents, at: Int) -> Int {
  if 0 <= at and at + 4 <= message.bytes.size { Int(message.bytes.load_le32(at)) } else { 0 }
}

// The same, for a slot of any width.
internal spec fn number_at(message: Contents, slot: Int, width: Int) -> Int {
  if 0 <= slot <= slot + width <= message.bytes.size {
    little_endian(message.bytes[slot..slot + width])
  } else {
    0
  }
}

// Strings

internal spec fn string_count(message: Contents) -> Int {
  (string_start(message, 0) - message.string_pool_at) / 4 - 1
}

// A string ends where the next one starts.
internal spec fn string_start(message: Contents, number: Int) -> Int {
  word(message, message.string_pool_at + 4 * number)
}

internal spec fn strings_end(message: Contents) -> Int {
  string_start(message, string_count(message))
}

internal spec fn has_string_pool(message: Contents) -> Bool {
  header_size <= message.string_pool_at
    and message.string_pool_at + 4
      <= string_start(message, 0)
      <= message.bytes.size
      <= max_message_size
    and every number in 0..string_count(message) { has_string(message, number) }
}

internal spec fn has_string(message: Contents, number: Int) -> Bool {
  0 <= string_start(message, number) <= string_start(message, number + 1) <= message.bytes.size
}

internal spec fn string(message: Contents, number: Int) -> [u8] {
  if not has_string(message, number) { return [] }
  message.bytes[string_start(message, number)..string_start(message, number + 1)]
}

internal spec fn has_distinct_strings(message: Contents) -> Bool {
  every later in 0..string_count(message) {
    every earlier in 0..later { string(message, earlier) != string(message, later) }
  }
}

internal spec fn is_text(message: Contents, number: Int) -> Bool {
  is_utf8(string(message, number))
}

// Records and lists

// Whether a slot is in the message, and so is everything that it leads to.
internal spec fn is_valid_slot(message: Contents, shape: Shape, slot: Int) -> Bool {
  0 <= slot and slot + shape.width() <= message.string_pool_at and match shape {
    :bool | :integer(_, _) | :float => true
    :bytes(_) => word(message, slot) < string_count(message)
    :text(_) =>
      word(message, slot) < string_count(message) and is_text(message, word(message, slot))
    :record(record) => is_valid_record(message, record, word(message, slot))
    :list(list) => is_valid_list(message, list, word(message, slot))
  }
}

// What the members lead to follows the record, in their order and with no gaps.
internal spec fn is_valid_record(message: Contents, record: RecordShape, at: Int) -> Bool {
  0 <= at
    and at + record.size <= message.string_pool_at
    and every index in 0..record.members.size { is_valid_member(message, record, at, index) }
}

internal spec fn is_valid_member(
  message: Contents,
  record: RecordShape,
  at: Int,
  index: Int,
) -> Bool {
  if not 0 <= index < record.members.size { return false }
  member = record.members[index]
  is_valid_slot(message, member.shape, at + member.offset)
    and if member.shape.is_container() {
      word(message, at + member.offset) == members_end(message, record, at, index)
    }
}

// The same goes for a list and its items.
internal spec fn is_valid_list(message: Contents, list: ListShape, at: Int) -> Bool {
  count = word(message, at)
  0 <= at
    and at + list_size(list, count) <= message.string_pool_at
    and (if list.is_divisible { word(message, at + 4) + count <= word(message, at + 8) })
    and every index in 0..count { is_valid_item(message, list, at, index) }
}

internal spec fn is_valid_item(message: Contents, list: ListShape, at: Int, index: Int) -> Bool {
  slot = item_slot(list, at, index)
  is_valid_slot(message, list.item, slot)
    and if list.item.is_container() { word(message, slot) == items_end(message, list, at, index) }
}

internal spec fn item_slot(list: ListShape, at: Int, index: Int) -> Int {
  at + list.header_size + index * list.width
}

internal spec fn list_size(list: ListShape, count: Int) -> Int {
  (list.header_size + count * list.width + 7) / 8 * 8
}

// Returns the offset that follows a record or a list and everything inside it.
internal spec fn end_of(message: Contents, shape: Shape, at: Int) -> Int {
  match shape {
    :record(record) => members_end(message, record, at, record.members.size)
    :list(list) => items_end(message, list, at, word(message, at))
    :bool | :integer(_, _) | :float | :text(_) | :bytes(_) => at
  }
}

// Returns the offset that follows a record and all that its first `count` members lead to.
internal spec fn members_end(message: Contents, record: RecordShape, at: Int, count: Int) -> Int {
  if not 0 < count <= record.members.size { return at + record.size }
  member = record.members[count - 1]
  if not member.shape.is_container() { return members_end(message, record, at, count - 1) }
  end_of(message, member.shape, word(message, at + member.offset))
}

// Returns the offset that follows a list and all that its first `count` items lead to.
internal spec fn items_end(message: Contents, list: ListShape, at: Int, count: Int) -> Int {
  if count <= 0 or not list.item.is_container() { return at + list_size(list, word(message, at)) }
  end_of(message, list.item, word(message, item_slot(list, at, count - 1)))
}

// Whether `count` slots in a row are valid, and what they lead to is one block with no gaps.
internal spec fn is_valid_run(
  message: Contents,
  shape: Shape,
  first_slot: Int,
  count: Int,
) -> Bool {
  every index in 0..count { is_valid_in_run(message, shape, first_slot, index) }
}

internal spec fn is_valid_in_run(
  message: Contents,
  shape: Shape,
  first_slot: Int,
  index: Int,
) -> Bool {
  slot = first_slot + index * shape.width()
  is_valid_slot(message, shape, slot)
    and if shape.is_container() and index > 0 {
      word(message, slot) == end_of(message, shape, word(message, slot - 4))
    }
}

// Whether there's a valid record or list of this shape at `at`.
internal spec fn is_valid_container(message: Contents, shape: Shape, at: Int) -> Bool {
  match shape {
    :record(record) => is_valid_record(message, record, at)
    :list(list) => is_valid_list(message, list, at)
    :bool | :integer(_, _) | :float | :text(_) | :bytes(_) => false
  }
}

// An item lies from its start to its end. That's its slot, unless it's a record or a list.
internal spec fn item_start(message: Contents, list: ListShape, at: Int, index: Int) -> Int {
  slot = item_slot(list, at, index)
  if list.item.is_container() { word(message, slot) } else { slot }
}

internal spec fn item_end(message: Contents, list: ListShape, at: Int, index: Int) -> Int {
  item_edge(message, list, at, index + 1)
}

// Returns the offset between an item and the one before it. The index may be the list's size.
internal spec fn item_edge(message: Contents, list: ListShape, at: Int, index: Int) -> Int {
  if list.item.is_container() {
    items_end(message, list, at, index)
  } else {
    item_slot(list, at, index)
  }
}
