// Gives each distinct string one number.

// Numbers are given out in order, from 0.
internal type Strings { numbers: Map<[u8], u32> }

internal fn Strings.new(expected_count: Int = 0) -> Strings {
  var numbers = Map<[u8], u32>()
  numbers.reserve(expected_count)
  Strings { numbers }
}

// Returns the string's number, which is a new one unless an equal string was added before.
internal inline fn Strings.add(edit self, take string: [u8]) -> u32 {
  next = u32(@numbers.size)
  @numbers.get_or_insert(string, next)
}

internal fn Strings.in_order(self) -> List<[u8]> { @numbers.keys() }
