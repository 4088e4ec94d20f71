import splitter { Schema, TooLarge, Type, Value, encode, open }
import ./parts { checksum_size }
import ./splits { checked_split }

fn schema_with(key_type: Type) -> Schema {
  card: Type = :record([("group", key_type), ("notes", :divisible(:i64))])
  Schema([("cards", :divisible_in_groups(card, "group"))])
}

fn cards(keys: [Value], note_count: Int = 1) -> Value {
  notes: Value = :list(List.filled(note_count, Value.int(1)))
  :record([:list(keys.map(key => Value.record([key, notes])))])
}

fn numbers(keys: [Int]) -> List<Value> { keys.map(key => Value.int(key)) }

// Splits with just enough room for the cards in `room`, and counts the cards in each part.
fn card_counts(schema: Schema, value: Value, room: Value) -> List<Int> {
  limit = encode(schema, room).size + checksum_size
  checked_split(schema, encode(schema, value), limit: limit)
    .map(part => open(schema, part).field("cards").list().size())
}

fn counts_by_number(keys: [Int], room_for: Int) -> List<Int> {
  room = cards(numbers(List.filled(room_for, 0)))
  card_counts(schema_with(:i64), cards(numbers(keys)), room)
}

test counts_by_number {
  [0, 0, 0, 0, 0], 3       => [3, 2]
  [0, 0, 7, 7, 0], 3       => [2, 3]
  [-1, -1, 2, 2, 3, 3], 3  => [2, 2, 2]
  [0, 7, 0, 7, 0], 3       => [1, 3, 1]
  [0, 1, 2, 1, 2, 0, 0], 4 => [1, 4, 2]
}

test "text is a key too, and empty text is no group" {
  keys = ["", "", "", "a", "a", ""].map(key => Value.text(key))
  expect card_counts(schema_with(:text), cards(keys), cards(keys[2..4])) == [2, 1, 2, 1]
}

test "keys are compared within one list" {
  section_type: Type = :record([("cards", :divisible_in_groups(:record([("key", :u8)]), "key"))])
  schema = Schema([("sections", :divisible(section_type))])
  section: Value = :record([:list([:record([:int(7)]), :record([:int(7)])])])
  bytes = encode(schema, :record([:list([section, section])]))
  parts = checked_split(schema, bytes, limit: 150)
  expect bytes.size == 164 and parts.map(part => part.size) == [116, 116]
  for part in parts {
    expect open(schema, part).value() == :record([:list([section])])
  }
}

test "a group that can't fit is named by its first item" {
  expect counts_by_number([0, 1, 2, 1, 2, 0], 3) fails TooLarge {
    path: "cards[1]",
    item_count: 4,
    needed: 244,
    limit: 196,
    heaviest_field: none,
  }
}

test "a group's items aren't cut inside, and an item that's alone in its group may be" {
  schema = schema_with(:u8)
  room = cards(numbers([0]), 15)
  expect card_counts(schema, cards(numbers([1, 2]), 20), room) == [1, 2, 1]
  expect card_counts(schema, cards(numbers([1, 1]), 20), room) fails TooLarge {
    path: "cards[0]",
    item_count: 2,
    ..,
  }
}

test "the error reads as a sentence" {
  expect "{TooLarge { path: "cards[1]", item_count: 4, needed: 188, limit: 156 }}"
    == "cards[1], in a group of 4 items, needs a part of 188 bytes, and the limit is 156"
}
