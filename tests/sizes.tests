import splitter { Schema, TooLarge, Type, Value, encode, open, part_sizes }
import ./catalogs { catalog, catalog_schema, section }
import ./parts { checksum_size }
import ./splits { too_large }

fn sizes(schema: Schema, value: Value, limit: Int) -> List<Int> {
  bytes = encode(schema, value)
  part_sizes(open(schema, bytes), limit)
}

fn part_size(sections: List<Value>) -> Int {
  encode(catalog_schema(), catalog(sections)).size + checksum_size
}

test "a message that just fits is one part" {
  sections = [section("Tea", ["green", "black"]), section("Cake", ["lemon"])]
  size = encode(catalog_schema(), catalog(sections)).size
  expect sizes(catalog_schema(), catalog(sections), size) == [size]
  expect sizes(catalog_schema(), catalog(sections), size - 1)
    == [part_size([section("Tea", ["green", "black"])]), part_size([section("Cake", ["lemon"])])]
}

test "padding leaves room for more items" {
  // The header, the root, the list's counts, an empty string pool and the checksum take 64 bytes.
  schema = Schema([("bytes", :divisible(:u8))])
  value: Value = :record([:list(List.filled(26, Value.int(1)))])
  expect sizes(schema, value, 75) == List.filled(7, 68)
  expect sizes(schema, value, 76) == [76, 76, 68]
}

test "a shared string is paid for once in each part that uses it" {
  schema = Schema([("words", :divisible(:text))])
  long: Value = :text("x".repeat(100))
  other: Value = :text("y".repeat(100))
  expect sizes(schema, :record([:list([long, long, long, other, long])]), 200) == [180, 172, 172]
}

// The parts would take 80 GB, so this runs out of time if the context is counted for each of them.
test "a context that nearly fills the limit is found out quickly" {
  schema = Schema([("tags", :list(:text)), ("items", :divisible(:i64))])
  tags: Value = :list(List.filled(200_000, Value.text("tea")))
  limit = encode(schema, :record([tags, :list([:int(1)])])).size + checksum_size
  items: Value = :list(List.filled(100_000, Value.int(1)))
  expect sizes(schema, :record([tags, items]), limit) == List.filled(100_000, limit)
}

test "an item that can't fit is named, with the room that it needs" {
  long = "x".repeat(300)
  value = catalog([section("Tea", ["green"]), section("Cake", ["lemon", "plum", long, "fig"])])
  needed = part_size([section("Cake", [long])])
  expect sizes(catalog_schema(), value, needed) succeeds
  expect too_large(catalog_schema(), value, needed - 1)
    == TooLarge { path: "sections[1].products[2]", item_count: 1, needed, limit: needed - 1 }
}

test "context that can't fit is blamed, and not the first item inside it" {
  value = catalog([section("Tea", ["green"]), section("x".repeat(300), ["lemon"])])
  needed = part_size([section("x".repeat(300), [])])
  expect too_large(catalog_schema(), value, 300)
    == TooLarge { path: "sections[1]", item_count: 1, needed, limit: 300 }

  for limit in [part_size([]) - 1, 0, Int.min_value()] {
    expect too_large(catalog_schema(), value, limit) == TooLarge {
      path: "",
      item_count: 1,
      needed: part_size([]),
      limit,
      heaviest_field: "sections",
    }
  }
}

test "a path goes through plain lists and records" {
  tab: Type = :record([("page", :record([("cards", :divisible(:text))]))])
  tabs = ["a", "x".repeat(300), "c"].map(card => Value.record([:record([:list([:text(card)])])]))
  expect sizes(Schema([("tabs", :list(tab))]), :record([:list(tabs)]), 300) fails TooLarge {
    path: "tabs[1].page.cards[0]",
    ..,
  }
}
