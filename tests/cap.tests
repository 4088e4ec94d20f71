// Splitting with a cap on the items of each divisible list.

import splitter {
  AlreadySplit, BadCap, Message, OverCap, Schema, TooLarge, Type, Value, encode, join, open,
  part_sizes, split, split_each,
}
import ./galleries { Gallery, gallery_schema }
import ./shops { cards_field }
import ./splits { checked_split }

// Returns the value and the size of each part.
fn split_value(schema: Schema, value: Value, cap: Int, limit: Int = 4096) -> List<(Value, Int)> {
  checked_split(schema, encode(schema, value), cap, limit)
    .map(part => (open(schema, part).value(), part.size))
}

// Returns the text of the error that all three ways of asking give, with no part handed over.
fn refusal(message: Message, limit: Int, cap: Int) -> Text {
  var errors = List<Text>(), sent = 0
  _ = split(message, limit, cap) catch error { errors.push("{error}") }
  _ = part_sizes(message, limit, cap) catch error { errors.push("{error}") }
  split_each(message, limit, (take _) => sent += 1, cap) catch error { errors.push("{error}") }
  expect sent == 0 and errors.size == 3 and errors.all(error => error == errors[0])
  errors[0]
}

fn carousel_schema() -> Schema { Schema([("shop", :text), cards_field()]) }

fn carousel(count: Int = 25, long_card: Int? = none) -> List<u8> {
  cards = List.filled_by(count, n => {
    title = if long_card == n { "x".repeat(200) } else { "Card {n}" }
    Value.record([:text(title), :int(10 * n)])
  })

  encode(carousel_schema(), :record([:text("Teashop"), :list(cards)]))
}

// Returns the number of cards and the size of each part.
fn card_counts(bytes: [u8], cap: Int, limit: Int = 4096) -> List<(Int, Int)> {
  schema = carousel_schema()
  checked_split(schema, bytes, cap, limit)
    .map(part => (open(schema, part).field("cards").list().size(), part.size))
}

fn numbers(values: [Int]) -> Value { :list(values.map(value => Value.int(value))) }

test "a message within the limit and the cap passes unchanged" {
  expect carousel().size == 632
  for cap in [none, some(25), some(Int.max_value())] {
    expect checked_split(carousel_schema(), carousel(), cap) == [carousel()]
  }
}

test "a list at its cap starts a new part, and the limit cuts sooner where it must" {
  expect card_counts(carousel(), 24) == [(24, 621), (1, 98)]
  expect card_counts(carousel(), 10) == [(10, 299), (10, 309), (5, 190)]
  expect card_counts(carousel(), 10, limit: 300) == [(10, 299), (9, 282), (6, 217)]
}

test "the count starts again after a cut for the limit, and a card that can't fit is refused" {
  (schema, bytes) = (carousel_schema(), carousel(long_card: 12))
  expect card_counts(bytes, 10, limit: 400) == [(10, 299), (5, 383), (10, 309)]
  expect split(open(schema, bytes), 290, cap: 10) fails TooLarge {
    path: "cards[12]",
    item_count: 1,
    needed: 291,
    limit: 290,
    ..,
  }

  expect refusal(open(schema, bytes), 290, 10)
    == "cards[12] needs a part of 291 bytes, and the limit is 290"
}

fn section(name: Str, products: [Int]) -> Value { :record([:text(name), numbers(products)]) }
fn sections(items: List<Value>) -> Value { :record([:list(items)]) }

test "each list is counted by itself, and an enclosing item counts in every part that has it" {
  item: Type = :record([("name", :text), ("products", :divisible(:u32))])
  schema = Schema([("sections", :divisible(item))])
  (b, c, d, e) =
    (section("B", [5, 6]), section("C", []), section("D", [7]), section("E", [8, 9, 10]))
  expect split_value(schema, sections([section("A", [1, 2, 3, 4]), b, c, d, e]), 3) == [
    (sections([section("A", [1, 2, 3])]), 105),
    (sections([section("A", [4]), b, c]), 171),
    (sections([d, e]), 142),
  ]
}

test "lists that are side by side each have the cap, and a plain list has none" {
  schema =
    Schema([("tags", :list(:u8)), ("cards", :divisible(:u32)), ("buttons", :divisible(:u32))])
  tags = numbers([1, 2, 3, 4, 5])
  value: Value = :record([tags, numbers([1, 2, 3]), numbers([4, 5, 6])])
  bytes = encode(schema, value)
  expect bytes.size == 116 and checked_split(schema, bytes, 3) == [bytes]
  expect split_value(schema, value, 2) == [
    (Value.record([tags, numbers([1, 2]), numbers([])]), 116),
    (Value.record([tags, numbers([3]), numbers([4, 5])]), 116),
    (Value.record([tags, numbers([]), numbers([6])]), 108),
  ]
}

test "a divisible list inside a plain one has the cap" {
  schema = Schema([("tabs", :list(:divisible(:u8)))])
  value: Value = :record([:list([numbers([1]), numbers([2, 3]), numbers([4])])])
  expect split_value(schema, value, 1).map(part => part.0) == [
    Value.record([:list([numbers([1]), numbers([2]), numbers([])])]),
    :record([:list([numbers([]), numbers([3]), numbers([4])])]),
  ]
}

test "each part has its entries, and a table has no cap" {
  (schema, bytes) = (gallery_schema(), Gallery {}.bytes())
  outlines = checked_split(schema, bytes, 1).map(sent => {
    part = open(schema, sent)
    names = part.field("products").list().map(product => product.field("name").text())
    ids = part.field("images").list().map(image => "{image.field("id").int()}")
    "{names.join(" ")}; {ids.join(" ")}; {sent.size}"
  })

  expect outlines == ["A; 3; 217", "B; 1; 217", "C; 3; 217", "D; ; 105", "E; 2 4; 337"]

  one_product = Gallery { references: [3] }.bytes()
  expect checked_split(schema, one_product, 1) == [one_product]
}

test "a message whose bytes fit is refused if its parts' bytes can't" {
  schema = Schema([("xs", :divisible(:u8))])
  bytes = encode(schema, :record([numbers([1, 2])]))
  expect bytes.size == 60 and checked_split(schema, bytes, 2, limit: 60) == [bytes]
  expect checked_split(schema, bytes, 1, limit: 68).map(part => part.size) == [68, 68]
  expect split(open(schema, bytes), 67, cap: 1) fails TooLarge {
    path: "",
    item_count: 1,
    needed: 68,
    limit: 67,
    heaviest_field: some("xs"),
  }

  expect refusal(open(schema, bytes), 67, 1).contains("needs a part of 68 bytes")
}

test "a part is passed on if it's within both the limit and the cap, and is otherwise refused" {
  schema = carousel_schema()
  first = checked_split(schema, carousel(), 10)[0]
  expect checked_split(schema, first, 10) == [first]

  (limit, cap) = each((4096, 9), (298, 10))
  expect split(open(schema, first), limit, cap) fails AlreadySplit {}
  expect refusal(open(schema, first), limit, cap) == "{AlreadySplit {}}"
}

test "a part's value can be divided as a message of its own, which doesn't join the other parts" {
  schema = Schema([("xs", :divisible(:u32))])
  bytes = encode(schema, :record([numbers(List.filled_by(25, n => n))]))
  parts = checked_split(schema, bytes, 10)
  second = encode(schema, open(schema, parts[1]).value())
  expect second.size == 100 and open(schema, second).part_count() == 1

  halves = checked_split(schema, second, 5)
  expect halves.map(half => half.size) == [84, 84]
  for index, half in halves {
    xs = open(schema, half).field("xs").list()
    expect xs.first_position() == 5 * index and xs.original_size() == 10
    expect xs.map(x => x.int()) == List.filled_by(5, n => 10 + 5 * index + n)
  }

  mixed = [parts[0], halves[0], halves[1], parts[2]]
  expect join(mixed.map(part => open(schema, part))) fails :different_messages
}

test "a cap below 1 is an error, whatever the message" {
  schema = carousel_schema()
  (cap, limit) = (each(0, -1, Int.min_value()), each(4096, 0))
  for bytes in [carousel(), carousel(0), checked_split(schema, carousel(), 10)[0]] {
    expect split(open(schema, bytes), limit, cap) fails BadCap(error) and error.cap == cap
    expect refusal(open(schema, bytes), limit, cap)
      == "the cap has to be at least 1, and it's {cap}"
  }
}

// Each card has its group's key, and a divisible list with this many notes.
fn grouped_cards(keys: [Int], note_counts: [Int]) -> Value {
  :list(List.filled_by(keys.size, n => {
    Value.record([:int(keys[n]), numbers(List.filled(note_counts.get(n) else 0, 1))])
  }))
}

fn grouped_type() -> Type {
  :divisible_in_groups(:record([("group", :u8), ("notes", :divisible(:u8))]), "group")
}

fn counts_in_groups(keys: [Int], note_counts: [Int], cap: Int, limit: Int = 4096) -> List<Int> {
  schema = Schema([("cards", grouped_type())])
  checked_split(schema, encode(schema, :record([grouped_cards(keys, note_counts)])), cap, limit)
    .map(part => open(schema, part).field("cards").list().size())
}

test "a group that would cross the cap starts the next part" {
  expect counts_in_groups([0, 0, 7, 7, 0], [], 3) == [2, 3]
  expect counts_in_groups([0, 7, 7, 0], [], 3) == [3, 1]
  expect counts_in_groups([0, 7, 0, 7, 0], [], 3) == [1, 3, 1]
}

test "a group that's over the cap is refused, with the items between its members" {
  expect counts_in_groups([7, 7, 7], [], 2) fails OverCap {
    path: "cards[0]",
    item_count: 3,
    needed: 3,
    cap: 2,
  }

  expect counts_in_groups([0, 1, 2, 1, 2, 0], [], 3) fails OverCap {
    path: "cards[1]",
    item_count: 4,
    needed: 4,
    cap: 3,
  }
}

test "a group is refused for a list inside it, and an item that's alone in its group is cut" {
  expect counts_in_groups([0, 7, 7], [0, 4, 5], 3) fails OverCap {
    path: "cards[1]",
    item_count: 2,
    needed: 5,
    cap: 3,
  }

  expect counts_in_groups([0, 7, 7], [0, 3, 3], 3) == [3]
  expect counts_in_groups([0, 7, 8], [0, 4, 5], 3) == [2, 2, 1]
}

test "a group that's over both the limit and the cap is refused for the limit" {
  expect counts_in_groups([7, 7, 7], [], 2, limit: 100) fails TooLarge {
    path: "cards[0]",
    item_count: 3,
    ..,
  }
}

test "a group that's over the cap is named by its whole path, before any part is sent" {
  schema = Schema([("rows", :divisible(:record([("cards", grouped_type())])))])
  rows = [[0, 0, 0, 0], [0, 7, 7, 7]].map(keys => Value.record([grouped_cards(keys, [])]))
  bytes = encode(schema, :record([:list(rows)]))
  expect refusal(open(schema, bytes), 4096, 2)
    == "rows[1].cards[1], in a group of 3 items, needs a cap of 3, and the cap is 2"
}

test "the first item that can't fit is named, whether that's for the cap or the limit" {
  card: Type = :record([("key", :u8), ("title", :text)])
  schema = Schema([("cards", :divisible_in_groups(card, "key"))])
  group = List.filled(3, Value.record([:int(7), :text("a")]))
  long: List<Value> = [:record([:int(0), :text("x".repeat(300))])]
  group_first = encode(schema, :record([:list(group + long)]))
  expect refusal(open(schema, group_first), 200, 2)
    == "cards[0], in a group of 3 items, needs a cap of 3, and the cap is 2"

  long_first = encode(schema, :record([:list(long + group)]))
  expect refusal(open(schema, long_first), 200, 2)
    == "cards[0] needs a part of 380 bytes, and the limit is 200"
}
