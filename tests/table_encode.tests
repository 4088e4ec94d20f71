import splitter { Schema, Type, Value, WrongValue, encode }
import xxh
import ./galleries { Gallery, ascending_keys, images_field, keys_schema, keys_value }

test "a reference is laid out as its key, and a table as a divisible list" {
  plain = Schema([
    ("logo", :u32),
    ("products", :divisible(:record([("name", :text), ("image", :u32)]))),
    ("images", :divisible(:record([("id", :u32), ("data", :bytes)]))),
  ])

  bytes = Gallery {}.bytes()
  expect bytes.size == 629 and bytes[20..] == encode(plain, Gallery {}.value())[20..]
}

test "a reference to a missing entry is refused" {
  expect Gallery { references: [3, 1, 3, 0, 9] }.bytes() fails WrongValue(wrong)
    and "{wrong}" == "products[4].image has to be the key of an entry of images, or else 0 or empty"
  expect Gallery { logo: 5 }.bytes() fails WrongValue { path: "logo", .. }
}

test "a reference inside an entry is checked too" {
  brand: Type = :record([("code", :text), ("banners", :list(:reference("images")))])
  schema = Schema([images_field(), ("brands", :table(brand, "code"))])
  brands: Value = :list([:record([:text("x"), :list([:int(4), :int(5)])])])
  expect encode(schema, :record([Gallery {}.images(), brands])) fails WrongValue(wrong)
    and wrong.path == "brands[0].banners[1]"
}

test "a key that's repeated, out of order or 0 is refused" {
  expect Gallery { ids: [1, 2, 3, 3] }.bytes() fails WrongValue { path: "images[3].id", .. }
  expect Gallery { ids: [1, 2, 4, 3] }.bytes() fails WrongValue { path: "images[3].id", .. }
  expect Gallery { ids: [0, 1, 2, 3] }.bytes() fails WrongValue { path: "images[0].id", .. }

  // This is also why A's image is missing.
  expect Gallery { ids: [1, 2, 2, 4] }.bytes() fails WrongValue { path: "images[2].id", .. }
}

test "a key can't be 0 or empty, even where that's in order" {
  expect encode(keys_schema(:i8), keys_value([], [:int(-1), :int(0), :int(1)])) fails WrongValue(
    zero
  ) and zero.path == "keys[1].key"
  expect encode(keys_schema(:text), keys_value([], [:text(""), :text("a")])) fails WrongValue(empty)
    and empty.path == "keys[0].key"
}

test "numbers ascend by value, and strings byte by byte" {
  for (type_, keys) in ascending_keys() {
    expect encode(keys_schema(type_), keys_value(keys.reversed(), keys)) succeeds
    for index in 1..keys.size {
      var swapped = copy keys
      swapped.swap(index - 1, index)
      expect encode(keys_schema(type_), keys_value([], swapped)) fails WrongValue(wrong)
        and wrong.path == "keys[{index}].key"
    }
  }
}

test "a reference has its key's type" {
  value = keys_value([each(Value.text(""), Value.int(256))], [:int(1)])
  expect encode(keys_schema(:u8), value) fails WrongValue(wrong)
    and wrong == WrongValue { path: "uses[0]", expected: "an integer from 0 to 255" }
}

// Neither key's offset is its position, so this shows which of those the fingerprint has.
test "a message with groups and a table keeps its fingerprint and its bytes" {
  card: Type =
    :record([("rank", :u8), ("bundle", :u16), ("image", :reference("images")), ("title", :text)])
  schema = Schema([
    ("cards", :divisible_in_groups(card, "bundle")),
    ("images", :table(:record([("url", :text), ("id", :u16)]), "id")),
  ])

  cards: Value = :list([
    :record([:int(1), :int(7), :int(2), :text("A")]),
    :record([:int(2), :int(7), :int(0), :text("B")]),
  ])

  bytes = encode(schema, :record([cards, :list([:record([:text("tea.png"), :int(2)])])]))
  expect bytes.size == 145 and bytes.load_le32(16) == 0xcd15_ef21
  expect xxh.xxh64(bytes) == 0x9894_7ae6_5fc8_69bc
}

test "a wrong type is reported first, then a bad key, and then a missing entry" {
  schema = Schema([
    ("xs", :divisible(:reference("images"))),
    ("images", :table(:record([("id", :u8)]), "id")),
    ("note", :text),
  ])

  cases: List<(List<Int>, Value, Str)> = [
    ([2, 1], :int(5), "note"),
    ([2, 1], :text("tea"), "images[1].id"),
    ([1, 2], :text("tea"), "xs[0]"),
  ]

  for (ids, note, path) in cases {
    images: Value = :list(ids.map(id => Value.record([:int(id)])))
    value: Value = :record([:list([:int(9), :int(8)]), images, note])
    expect encode(schema, value) fails WrongValue(wrong) and wrong.path == path
  }
}
