// The keys of tables, and their order.

import ./layout { Count }
import ./message { Contents }
import ./schema { ListShape, Shape }

// An integer has an empty string, and a string has the number 0.
internal data KeyValue { number: Int = 0, string: [u8] = [] }

// No entry has such a key, so a reference with it refers to nothing.
internal fn KeyValue.is_blank(self) -> Bool { @number == 0 and @string.is_empty() }

internal inline fn KeyValue.is_before(self, other: KeyValue) -> Bool {
  if @number == other.number { @string < other.string } else { @number < other.number }
}

// Reads an entry's key field, or a reference.
internal inline fn key_in(contents: Contents, shape: Shape, slot: Size) -> KeyValue {
  from contents

  match shape {
    :integer(integer, _) => KeyValue { number: integer.load(contents.bytes, slot) }
    :text(_) | :bytes(_) => KeyValue { string: contents.string(contents.reference(slot)) }
    :bool | :float | :record(_) | :list(_) => panic("a key is an integer, text or bytes")
  }
}

// Returns the slot of an entry's key field, in the table at `at`.
internal inline fn key_slot(contents: Contents, list: ListShape, at: Size, index: Count) -> Size {
  contents.reference(list.slot(at, index)) + list.key_field().offset
}

internal fn key_of_entry(contents: Contents, list: ListShape, at: Size, index: Count) -> KeyValue {
  from contents

  key_in(contents, list.key_field().shape, key_slot(contents, list, at, index))
}

// Returns the index of the entry with this key, by a binary search of the table at `at`.
internal fn find_entry(contents: Contents, list: ListShape, at: Size, key: KeyValue) -> Count? {
  var low: Count = 0, high = list.span(contents.bytes, at).count
  while low < high {
    middle = (low + high) / 2
    found = key_of_entry(contents, list, at, middle)
    if found == key { return middle }
    if found.is_before(key) { low = middle + 1 } else { high = middle }
  }

  none
}
