// Which field a bad schema's error names.

import random
import splitter { BadSchema, Field, Schema, Type }

fn refusal(fields: [Field]) -> BadSchema {
  _ = Schema(fields) catch BadSchema(error) { return error }
  panic("the schema was accepted")
}

fn bundled(item: Type) -> Type { :divisible_in_groups(item, "bundle") }

fn expect_bad_bundle(fields: [Field], name: Str) {
  expect refusal(fields) == :bad_group_key(name, "bundle")
  expect "{refusal(fields)}"
    == "the group key bundle of {name} isn't an integer, text or bytes field of the items"
}

test "a bad group key's error names the list that has it" {
  good = bundled(:record([("bundle", :u32)]))
  bad = bundled(each(Type.record([("name", :text)]), Type.u8))
  expect_bad_bundle([("cards", good), ("buttons", bad)], "buttons")
  expect_bad_bundle([("cards", bad), ("buttons", good)], "cards")
}

test "that's the innermost field that has the list in its type" {
  products = bundled(:record([("bundle", :f64)]))
  expect_bad_bundle([("sections", :divisible(:record([("products", products)])))], "products")
  expect_bad_bundle([("rows", :list(products))], "rows")
}

// These break each rule about a field's type. A table is only allowed as one of the message's
// fields.
fn bad_types(is_nested: Bool) -> List<Type> {
  anywhere: List<Type> = [
    bundled(:u8),
    bundled(:record([("name", :text)])),
    bundled(:record([("bundle", :bool)])),
    :reference("absent"),
  ]

  if is_nested { return anywhere + [table_with(:u8)] }
  anywhere + [
    table_with(:divisible(:u8)),
    table_with(:reference("culprit")),
    :table(:record([("id", :f64)]), "id"),
  ]
}

fn table_with(extra: Type) -> Type { :table(:record([("id", :u32), ("extra", extra)]), "id") }

test "whatever rule a type breaks, the error names its innermost field, and no other" (seed: u64) {
  var rng = random.new(seed)
  (lists, records) = (rng.below(3), rng.below(3))
  for bad in bad_types(is_nested: lists + records > 0) {
    var field: Field = ("culprit", bad)
    for _ in 0..lists {
      field.1 = if rng.chance(0.5) { :list(field.1) } else { :divisible(field.1) }
    }

    var fields: List<Field> = []
    for level in 0..=records {
      fields = [("bystander", bundled(:record([("bundle", :u32)])))]
      fields.insert(rng.below(2), field)
      record: Type = :record(fields)
      field = ("bystander {level}", if rng.chance(0.5) { record } else { :divisible(record) })
    }

    text = "{refusal(fields)}"
    expect text.contains("culprit") and not text.contains("bystander")
  }
}
