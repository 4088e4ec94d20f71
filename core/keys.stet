// Reads the keys of groups, entries and references, and puts them in order.

import ./layout { Count, load_unsigned }
import ./message { Contents }
import ./shapes { ListShape, Shape }
import ./tables { TrueKey }
import ./valid

// An integer has an empty string, and a string has the number 0.
internal data KeyValue { number: Int = 0, string: [u8] = [] }

internal spec fn KeyValue.exact(self) -> TrueKey { TrueKey { number: @number, string: @string } }

// No entry has such a key, so a reference with it refers to nothing. An item with it has no group.
internal fn KeyValue.is_blank(self) -> Bool { @number == 0 and @string.is_empty() }

internal inline fn KeyValue.is_before(self, other: KeyValue) -> Bool {
  if @number == other.number { @string < other.string } else { @number < other.number }
}

// Reads an item's key field, or a reference.
internal inline fn key_in(contents: Contents, shape: Shape, slot: Size) -> KeyValue {
  from contents
  proved require valid.has_string_pool(contents) and valid.is_valid_slot(contents, shape, slot)
  proved require shape.can_be_key()
  claim result.exact() == tables.key_at(contents, shape, slot)
  claim never panics

  match shape {
    :integer(integer, _) => KeyValue { number: integer.load(contents.bytes, slot) }
    :text(_) | :bytes(_) => KeyValue { string: contents.string_in(slot) }
    :bool | :float | :record(_) | :list(_) => panic("a key is an integer, text or bytes")
  }
}

// Equal strings have equal numbers within one message, so there the bits of a key's slot can stand
// for it, however long it is.
internal inline fn key_bits(contents: Contents, shape: Shape, slot: Size) -> u64 {
  proved require shape.can_be_key() and valid.is_valid_slot(contents, shape, slot)
  claim result == valid.number_at(contents, slot, shape.width())
  claim never panics

  :integer(integer, _) = shape else return contents.string_number_in(slot)
  load_unsigned(contents.bytes, slot, integer.width)
}

// Returns none if the key is blank. An integer's bits show that sooner than its value does.
internal inline fn nonblank_key_bits(contents: Contents, shape: Shape, slot: Size) -> u64? {
  proved require valid.has_string_pool(contents) and valid.is_valid_slot(contents, shape, slot)
  proved require shape.can_be_key()
  claim (result is none) == tables.key_at(contents, shape, slot).is_blank()
  claim if result is some(bits) { bits == valid.number_at(contents, slot, shape.width()) }
  claim never panics

  bits = key_bits(contents, shape, slot)
  is_blank = if shape is :integer(_, _) {
    bits == 0
  } else {
    key_in(contents, shape, slot).is_blank()
  }

  if is_blank { none } else { bits }
}

// Returns the slot of an item's key field, in the list at `at`.
internal inline fn key_slot(contents: Contents, list: ListShape, at: Size, index: Count) -> Size {
  proved require tables.is_keyed_list(contents, list, at) and index < valid.word(contents, at)
  claim tables.key_field(list) is some(field)
    and result == valid.word(contents, valid.item_slot(list, at, index)) + field.offset
    and valid.is_valid_slot(contents, field.shape, result)
  claim never panics

  proof tables.key_is_valid(contents, list, at, index)
  contents.offset_in(list.slot(at, index)) + list.key_field().offset
}

internal fn key_of_item(contents: Contents, list: ListShape, at: Size, index: Count) -> KeyValue {
  from contents
  proved require tables.is_keyed_list(contents, list, at) and index < valid.word(contents, at)
  claim result.exact() == tables.item_key(contents, list, at, index)
  claim never panics

  key_in(contents, list.key_field().shape, key_slot(contents, list, at, index))
}

// Returns the index of the entry with this key, by a binary search of the table at `at`.
internal fn find_entry(contents: Contents, list: ListShape, at: Size, key: KeyValue) -> Count? {
  spec count = valid.word(contents, at)
  proved require tables.is_table(contents, list, at)
    and tables.keys_ascend(contents, list, at, count)
  claim if result is some(index) {
    index < count and tables.item_key(contents, list, at, index) == key.exact()
  } else {
    every index in 0..count { tables.item_key(contents, list, at, index) != key.exact() }
  }

  claim never panics

  var low: Count = 0, high = list.span(contents.bytes, at).count
  while low < high {
    invariant low <= high <= count
    invariant every index in 0..count {
      if tables.item_key(contents, list, at, index) == key.exact() { low <= index < high }
    }

    middle = (low + high) / 2
    found = key_of_item(contents, list, at, middle)
    if found == key { return middle }
    if found.is_before(key) { low = middle + 1 } else { high = middle }
  }

  none
}
