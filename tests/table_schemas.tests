// Which schemas with tables are refused, and which count as different.

import splitter { BadSchema, Field, Schema, Type, Value, encode, open }

fn table_with(fields: List<Field>) -> Type {
  key: List<Field> = [("id", :u32)]
  :table(:record(key + fields), "id")
}

test "a table has to be one of the message's own fields" {
  product: Type = :record([("photos", table_with([]))])
  expect Schema([("products", :divisible(product))]) fails :nested_table("photos")
  expect Schema([("product", product)]) fails :nested_table("photos")
  expect Schema([("albums", :list(table_with([])))]) fails :nested_table("albums")
  expect Schema([("albums", table_with([("photos", table_with([]))]))]) fails :nested_table(
    "photos"
  )
}

test "a key is an integer, text or bytes field, and not a reference" {
  entry: Type = :record([
    ("ratio", :f64),
    ("is_new", :bool),
    ("tags", :list(:text)),
    ("image", :reference("images")),
  ])

  key = each("ratio", "is_new", "tags", "image", "absent")
  brands: Type = :table(each(entry, Type.u32), key)
  expect Schema([("images", table_with([])), ("brands", brands)]) fails BadSchema(error)
    and error == :bad_table_key("brands", key)
}

test "an entry has no divisible list, at any depth" {
  sizes = each(Type.divisible(:u8), Type.list(:record([("widths", :divisible(:u8))])))
  expect Schema([("images", table_with([("sizes", sizes)]))]) fails :divisible_entry("images")
  expect Schema([("images", table_with([("sizes", :list(:u8))]))]) succeeds
}

test "a reference has to name a table" {
  target = each("products", "absent")
  products: Type = :divisible(:record([("id", :u32)]))
  expect Schema([("products", products), ("offers", :list(:reference(target)))]) fails BadSchema(
    error
  ) and error == :unknown_table("offers", target)
}

fn table_to(name: Str) -> Type { table_with([("links", :list(:reference(name)))]) }

test "no table may lead back to itself" {
  expect Schema([("a", table_to("a"))]) fails :circular_table("a")
  expect Schema([("a", table_to("b")), ("b", table_to("a"))]) fails :circular_table("a")

  // The first leads to the cycle, and isn't on it.
  expect Schema([
    ("a", table_to("b")),
    ("b", table_to("c")),
    ("c", table_to("b")),
  ]) fails :circular_table("b")
}

// There are 2^60 ways from the first table to the last.
test "several ways to one table aren't a cycle" {
  tables: List<Field> = List.filled_by(60, number => {
    next: Type = :reference("t{number + 1}")
    ("t{number}", table_with([("left", next), ("right", next)]))
  })

  expect Schema(tables + [("t60", table_with([]))]) succeeds
}

test "schemas that differ in a key or in a reference's table don't open each other's messages" {
  entry: Type = :record([("id", :u32), ("rank", :u32)])
  choices: List<(Type, Type)> = [
    (:reference("a"), :table(entry, "id")),
    (:reference("a"), :table(entry, "rank")),
    (:reference("b"), :table(entry, "id")),
    (:u32, :table(entry, "id")),
    (:u32, :divisible(entry)),
  ]

  schemas = choices.map(((logo, a)) => Schema([("logo", logo), ("a", a), ("b", table_with([]))]))
  value: Value = :record([:int(0), :list([]), :list([])])
  (writer, reader) = (each(0..5), each(0..5))
  bytes = encode(schemas[writer], value)
  if writer == reader {
    expect open(schemas[reader], bytes).value() == value
  } else {
    expect open(schemas[reader], bytes) fails :wrong_schema
  }
}

test "each refusal's text has the field's name" {
  errors: List<BadSchema> = [
    :nested_table("images"),
    :bad_table_key("images", "id"),
    :divisible_entry("images"),
    :unknown_table("images", "photos"),
    :circular_table("images"),
  ]

  expect errors.all(error => "{error}".contains("images"))
}
