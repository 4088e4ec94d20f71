import splitter {
  AlreadySplit, Schema, TooLarge, Type, Value, encode, join, open, part_sizes, split, split_each,
}
import xxh
import ./catalogs { catalog, catalog_schema, section }
import ./shops { shop, shop_parts, shop_schema }

fn split_values(schema: Schema, value: Value, limit: Int) -> List<Value> {
  bytes = encode(schema, value)
  split(open(schema, bytes), limit).map(part => open(schema, part).value())
}

fn menu() -> Value {
  catalog([
    section("Tea", ["green", "black", "white"]),
    section("Ice", []),
    section("Pie", ["fig"]),
  ])
}

fn texts(words: [Str]) -> Value { :list(words.map(word => Value.text(word))) }

test "a message that fits is returned unchanged" {
  schema = catalog_schema()
  bytes = encode(schema, menu())
  expect split(open(schema, bytes), bytes.size) == [bytes]
}

test "the shop keeps its bytes, and makes three parts that join in reverse" {
  expect shop().size == 2369 and xxh.xxh64(shop()) == 0x931c_b811_1ba7_e9c0
  expect shop_parts(2369) == [shop()]

  schema = shop_schema()
  parts = shop_parts(1024)
  expect parts.size == 3 and join(parts.reversed().map(part => open(schema, part))) == shop()
}

test "each part repeats the context of its items" {
  expect split_values(catalog_schema(), menu(), 178) == [
    catalog([section("Tea", ["green", "black"])]),
    catalog([section("Tea", ["white"]), section("Ice", [])]),
    catalog([section("Pie", ["fig"])]),
  ]
}

test "a part says where it belongs" {
  schema = catalog_schema()
  bytes = encode(schema, menu())
  whole = open(schema, bytes)
  parts = split(whole, 178)
  second = open(schema, parts[1])
  expect second.id() == whole.id()
    and second.part_index() == 1
    and second.part_count() == parts.size

  products = second.field("sections").list().at(0).field("products").list()
  expect products.size() == 1 and products.first_position() == 2 and products.original_size() == 3
  expect products.at(0).field("name").text() == "white"
}

test "lists that are side by side are filled in turn, and a plain list is repeated" {
  schema = Schema([("a", :divisible(:text)), ("tags", :list(:text)), ("b", :divisible(:text))])
  tags = texts(["t", "u"])
  value: Value = :record([texts(["1", "2", "3"]), tags, texts(["4", "5", "6"])])
  expect split_values(schema, value, 136) == [
    Value.record([texts(["1", "2"]), tags, texts([])]),
    :record([texts(["3"]), tags, texts(["4"])]),
    :record([texts([]), tags, texts(["5", "6"])]),
  ]
}

test "a divisible list inside a plain one is divided, and every part has the plain list" {
  schema = Schema([("tabs", :list(:divisible(:text)))])
  value: Value = :record([:list([texts(["1", "2"]), texts(["three"])])])
  expect split_values(schema, value, 118) == [
    Value.record([:list([texts(["1", "2"]), texts([])])]),
    :record([:list([texts([]), texts(["three"])])]),
  ]
}

test "nothing is sent if a later item can't fit" {
  schema = catalog_schema()
  bytes = encode(schema, catalog([section("Tea", ["a", "b", "c", "d", "x".repeat(200)])]))
  var sent = 0
  expect split_each(open(schema, bytes), 178, (take _) => sent += 1) fails TooLarge { .. }
  expect sent == 0
}

data Undelivered {}

test "split_each stops at the first part that can't be sent" {
  schema = catalog_schema()
  bytes = encode(schema, menu())
  message = open(schema, bytes)
  var sent = List<List<u8>>()
  expect split_each(message, 178, (take part) => {
    sent.push(part)
    if sent.size == 2 { fail Undelivered {} }
  }) fails Undelivered {}

  expect sent == split(message, 178)[..2]
}

test "a part that fits is returned unchanged, and still joins" {
  schema = shop_schema()
  parts = shop_parts(1024)
  part = open(schema, parts[1])
  limit = each(4096, parts[1].size)
  relayed = split(part, limit)
  expect relayed == [parts[1]] and part_sizes(part, limit) == [parts[1].size]
  expect join([parts[0], relayed[0], parts[2]].map(bytes => open(schema, bytes))) == shop()
  expect split(part, parts[1].size - 1) fails AlreadySplit {}
}

test "a part that doesn't fit can't be split again" {
  schema = catalog_schema()
  bytes = encode(schema, menu())
  parts = split(open(schema, bytes), 178)
  expect split(open(schema, parts[0]), 160) fails AlreadySplit {}
}
