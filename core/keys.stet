// The keys of tables, and their order.

// An integer has an empty string, and a string has the number 0.
internal data KeyValue { number: Int = 0, string: [u8] = [] }

// No entry has such a key, so a reference with it refers to nothing.
internal fn KeyValue.is_blank(self) -> Bool { @number == 0 and @string.is_empty() }

internal inline fn KeyValue.is_before(self, other: KeyValue) -> Bool {
  if @number == other.number { @string < other.string } else { @number < other.number }
}
