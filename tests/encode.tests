import splitter { Schema, Type, Value, WrongValue, encode }
import xxh
import ./cards { card_message }

test "the format, worked by hand" {
  bytes = card_message()
  expect bytes[..8] == ['S', 'P', 'L', '1', 111, 0, 0, 0]
  expect bytes.le64(8) == xxh.xxh64(bytes[32..])
  expect bytes[20..32] == [0, 0, 0, 0, 1, 0, 0, 0, 96, 0, 0, 0]

  // The root, the list of the cards, the two cards, and the scores.
  expect bytes[32..48] == [0, 0, 0, 0, 48, 0, 0, 0, 88, 0, 0, 0, 0, 0, 0, 0]
  expect bytes[48..72].load_le32s(word => word) == [2, 0, 2, 72, 80, 0]
  expect bytes[72..80] == [1, 0, 0, 0, 0xfe, 0xff, 1, 0]
  expect bytes[80..88] == [0, 0, 0, 0, 3, 0, 0, 0]
  expect bytes[88..96] == [1, 0, 0, 0, 7, 0, 0, 0]

  // The string pool has "Hi" only once.
  expect bytes[96..] == [108, 0, 0, 0, 110, 0, 0, 0, 111, 0, 0, 0, 'H', 'i', 'b']
}

test "an integer has to fit its type" {
  ranges: List<(Type, Int, Int)> = [
    (:u8, 0, 255),
    (:u16, 0, 65_535),
    (:u32, 0, 4_294_967_295),
    (:i8, -128, 127),
    (:i16, -32_768, 32_767),
    (:i32, -2_147_483_648, 2_147_483_647),
  ]

  for (type_, low, high) in ranges {
    schema = Schema([("n", type_)])
    expect encode(schema, :record([:int(low)])) succeeds
    expect encode(schema, :record([:int(high)])) succeeds
    expect encode(schema, :record([:int(low - 1)])) fails WrongValue { .. }
    expect encode(schema, :record([:int(high + 1)])) fails WrongValue { .. }
  }
}

test "a value of the wrong type is named" {
  schema = Schema([("cards", :divisible(:record([("tag", :text)])))])
  cards: Value = :list([:record([:text("a")]), :record([:int(1)])])
  expect encode(schema, :record([cards])) fails WrongValue {
    path: "cards[1].tag",
    expected: "text",
  }

  expect encode(schema, :record([])) fails WrongValue { path: "", expected: "a record of 1 field" }
}

test "a record with a value too many is refused, and not cut short" {
  value: Value = :record([:int(1), :int(2)])
  expect encode(Schema([("n", :u8)]), value) fails WrongValue {
    path: "",
    expected: "a record of 1 field",
  }
}
