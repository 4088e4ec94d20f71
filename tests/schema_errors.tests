// Which schemas are refused, and which field the error names.

import random
import splitter { BadSchema, Field, Schema, Type }

fn refusal(fields: [Field]) -> BadSchema {
  _ = Schema(fields) catch BadSchema(error) { return error }
  panic("the schema was accepted")
}

test "a record can't have two fields with one name" {
  expect Schema([("a", :list(:record([("b", :u8), ("b", :text)])))]) fails :repeated_field("b")
  expect Schema([("a", :record([("a", :u8)]))]) succeeds
}

test "a group key has to be a field that can be compared" {
  item: Type = :record([("ratio", :f64), ("tags", :list(:text))])
  key = each("ratio", "tags", "absent")
  expect Schema([("a", :divisible_in_groups(item, key))]) fails :bad_group_key("a", key)
  expect Schema([("a", :divisible_in_groups(:text, key))]) fails :bad_group_key("a", key)
}

fn bundled(item: Type) -> Type { :divisible_in_groups(item, "bundle") }

fn expect_bad_bundle(fields: [Field], name: Str) {
  expect refusal(fields) == :bad_group_key(name, "bundle")
  expect "{refusal(fields)}"
    == "the group key bundle of {name} isn't an integer, text or bytes field of the items"
}

test "a bad group key's error names the list that has it" {
  good = bundled(:record([("bundle", :u32)]))
  bad = bundled(each(Type.record([("name", :text)]), Type.u8))
  expect_bad_bundle([("cards", good), ("buttons", bad)], "buttons")
  expect_bad_bundle([("cards", bad), ("buttons", good)], "cards")
}

test "that's the innermost field that has the list in its type" {
  products = bundled(:record([("bundle", :f64)]))
  expect_bad_bundle([("sections", :divisible(:record([("products", products)])))], "products")
  expect_bad_bundle([("rows", :list(products))], "rows")
}

fn table_with(fields: List<Field>) -> Type {
  key: List<Field> = [("id", :u32)]
  :table(:record(key + fields), "id")
}

test "a table has to be one of the message's own fields" {
  product: Type = :record([("photos", table_with([]))])
  expect Schema([("products", :divisible(product))]) fails :nested_table("photos")
  expect Schema([("product", product)]) fails :nested_table("photos")
  expect Schema([("albums", :list(table_with([])))]) fails :nested_table("albums")
  expect Schema([("albums", table_with([("photos", table_with([]))]))]) fails :nested_table(
    "photos"
  )
}

test "a key is an integer, text or bytes field, and not a reference" {
  entry: Type = :record([
    ("ratio", :f64),
    ("is_new", :bool),
    ("tags", :list(:text)),
    ("image", :reference("images")),
  ])

  key = each("ratio", "is_new", "tags", "image", "absent")
  brands: Type = :table(each(entry, Type.u32), key)
  expect Schema([("images", table_with([])), ("brands", brands)]) fails BadSchema(error)
    and error == :bad_table_key("brands", key)
}

test "an entry has no divisible list, at any depth" {
  sizes = each(Type.divisible(:u8), Type.list(:record([("widths", :divisible(:u8))])))
  expect Schema([("images", table_with([("sizes", sizes)]))]) fails :divisible_entry("images")
  expect Schema([("images", table_with([("sizes", :list(:u8))]))]) succeeds
}

test "a reference has to name a table" {
  target = each("products", "absent")
  products: Type = :divisible(:record([("id", :u32)]))
  expect Schema([("products", products), ("offers", :list(:reference(target)))]) fails BadSchema(
    error
  ) and error == :unknown_table("offers", target)
}

fn table_to(name: Str) -> Type { table_with([("links", :list(:reference(name)))]) }

test "no table may lead back to itself" {
  expect Schema([("a", table_to("a"))]) fails :circular_table("a")
  expect Schema([("a", table_to("b")), ("b", table_to("a"))]) fails :circular_table("a")

  // The first leads to the cycle, and isn't on it.
  expect Schema([
    ("a", table_to("b")),
    ("b", table_to("c")),
    ("c", table_to("b")),
  ]) fails :circular_table("b")
}

// There are 2^60 ways from the first table to the last.
test "several ways to one table aren't a cycle" {
  tables: List<Field> = List.filled_by(60, number => {
    next: Type = :reference("t{number + 1}")
    ("t{number}", table_with([("left", next), ("right", next)]))
  })

  expect Schema(tables + [("t60", table_with([]))]) succeeds
}

test "each refusal's text has the field's name" {
  errors: List<BadSchema> = [
    :nested_table("images"),
    :bad_table_key("images", "id"),
    :divisible_entry("images"),
    :unknown_table("images", "photos"),
    :circular_table("images"),
  ]

  expect errors.all(error => "{error}".contains("images"))
}

// These break each rule about a field's type. A table is only allowed as one of the message's
// fields.
fn bad_types(is_nested: Bool) -> List<Type> {
  anywhere: List<Type> = [
    bundled(:u8),
    bundled(:record([("name", :text)])),
    bundled(:record([("bundle", :bool)])),
    :reference("absent"),
  ]

  if is_nested { return anywhere + [table_with([("extra", :u8)])] }
  anywhere + [
    table_with([("extra", :divisible(:u8))]),
    table_with([("extra", :reference("culprit"))]),
    :table(:record([("id", :f64)]), "id"),
  ]
}

test "whatever rule a type breaks, the error names its innermost field, and no other" (seed: u64) {
  var rng = random.new(seed)
  (lists, records) = (rng.below(3), rng.below(3))
  for bad in bad_types(is_nested: lists + records > 0) {
    var field: Field = ("culprit", bad)
    for _ in 0..lists {
      field.1 = if rng.chance(0.5) { :list(field.1) } else { :divisible(field.1) }
    }

    var fields: List<Field> = []
    for level in 0..=records {
      fields = [("bystander", bundled(:record([("bundle", :u32)])))]
      fields.insert(rng.below(2), field)
      record: Type = :record(fields)
      field = ("bystander {level}", if rng.chance(0.5) { record } else { :divisible(record) })
    }

    text = "{refusal(fields)}"
    expect text.contains("culprit") and not text.contains("bystander")
  }
}
