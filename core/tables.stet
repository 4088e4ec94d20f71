// What the proofs know about a message's keys and tables. None of this runs.

part proofs/tables

import ./header { header_size }
import ./links { Link }
import ./message { Contents }
import ./shapes { Integer, ListShape, Member, RecordShape, Shape, Target }
import ./valid { item_slot, number_at, word }

// Keys

// An integer has an empty string, and a string has the number 0.
internal spec data TrueKey { number: Int, string: [u8] }

internal spec fn TrueKey.is_blank(self) -> Bool { @number == 0 and @string.size == 0 }

internal spec fn TrueKey.precedes(self, other: TrueKey) -> Bool {
  @number < other.number or (@number == other.number and @string.less(other.string))
}

internal spec fn key_at(message: Contents, shape: Shape, slot: Int) -> TrueKey {
  bits = number_at(message, slot, shape.width())
  if shape is :integer(integer, _) {
    return TrueKey { number: value_of(integer, bits), string: [] }
  }

  TrueKey { number: 0, string: valid.string(message, bits) }
}

internal spec fn value_of(integer: Integer, bits: Int) -> Int {
  half = 1 << (8 * integer.width - 1)
  if integer.is_signed and bits >= half { bits - 2 * half } else { bits }
}

// Returns none unless the list is a table, or has groups.
internal spec fn key_field(list: ListShape) -> Member? {
  :record(record) = list.item else return none
  record.members.get(try list.key)
}

internal spec fn item_key(message: Contents, list: ListShape, at: Int, index: Int) -> TrueKey {
  field = key_field(list) else return TrueKey { number: 0, string: [] }
  key_at(message, field.shape, word(message, item_slot(list, at, index)) + field.offset)
}

// Whether there's a valid list at `at`, and its items have keys.
internal spec fn is_keyed_list(message: Contents, list: ListShape, at: Int) -> Bool {
  valid.has_string_pool(message) and list.key is not none and valid.is_valid_list(message, list, at)
}

// Whether the keys of a table's first `count` entries strictly ascend, and none is 0 or empty.
internal spec fn keys_ascend(message: Contents, list: ListShape, at: Int, count: Int) -> Bool {
  every later in 0..count {
    key = item_key(message, list, at, later)
    not key.is_blank()
      and every earlier in 0..later { item_key(message, list, at, earlier).precedes(key) }
  }
}

// Links

internal spec fn link_at(message: Contents, target: Target, shape: Shape, slot: Int) -> Link {
  Link { target, bits: u64.wrap(number_at(message, slot, shape.width())) }
}

// Returns none unless the slot holds a reference, and that isn't 0 or empty.
internal spec fn reference_at(message: Contents, shape: Shape, slot: Int) -> Link? {
  target = try shape.target()
  if key_at(message, shape, slot).is_blank() { none } else { link_at(message, target, shape, slot) }
}

// Returns none unless the list is a table.
internal spec fn entry_link(message: Contents, list: ListShape, at: Int, index: Int) -> Link? {
  target = try list.table
  field = try key_field(list)
  link_at(message, target, field.shape, word(message, item_slot(list, at, index)) + field.offset)
}

// Tables, by their positions among the message's own fields

internal spec fn table_of(root: RecordShape, target: Int) -> ListShape? {
  if not 0 <= target < root.members.size { return none }
  if root.members[target].shape is :list(list) and list.table is not none { list } else { none }
}

internal spec fn table_at(message: Contents, root: RecordShape, target: Int) -> Int {
  if 0 <= target < root.members.size {
    word(message, header_size + root.members[target].offset)
  } else {
    0
  }
}

// This is 0 for a field that isn't a table.
internal spec fn entry_count(message: Contents, root: RecordShape, target: Int) -> Int {
  if table_of(root, target) is none { 0 } else { word(message, table_at(message, root, target)) }
}

// Returns none if there's no such entry.
internal spec fn link_of(message: Contents, root: RecordShape, target: Int, index: Int) -> Link? {
  if not 0 <= index < entry_count(message, root, target) { return none }
  entry_link(message, try table_of(root, target), table_at(message, root, target), index)
}

internal spec fn has_valid_keys(message: Contents, root: RecordShape) -> Bool {
  opaque

  every target in 0..root.members.size { is_in_order(message, root, target) }
}

internal spec fn is_in_order(message: Contents, root: RecordShape, target: Int) -> Bool {
  list = table_of(root, target) else return true
  keys_ascend(message, list, table_at(message, root, target), entry_count(message, root, target))
}

// Whether there's a valid table at `at`, whatever its keys are.
internal spec fn is_table(message: Contents, list: ListShape, at: Int) -> Bool {
  valid.has_string_pool(message)
    and list.table is not none
    and valid.is_valid_list(message, list, at)
}
