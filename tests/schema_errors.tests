// Which field a bad schema's error names.

import splitter { BadSchema, Field, Schema, Type }

fn refusal(fields: [Field]) -> BadSchema {
  _ = Schema(fields) catch BadSchema(error) { return error }
  panic("the schema was accepted")
}

fn bundled(item: Type) -> Type { :divisible_in_groups(item, "bundle") }

fn expect_bad_bundle(fields: [Field], name: Str) {
  expect "{refusal(fields)}"
    == "the group key bundle of {name} isn't an integer, text or bytes field of the items"
}

test "a bad group key's error names the list that has it" {
  good = bundled(:record([("bundle", :u32)]))
  bad = bundled(each(Type.record([("name", :text)]), Type.u8))
  expect_bad_bundle([("cards", good), ("buttons", bad)], "buttons")
  expect_bad_bundle([("cards", bad), ("buttons", good)], "cards")
}

test "that's the innermost field that has the list in its type" {
  products = bundled(:record([("bundle", :f64)]))
  expect_bad_bundle([("sections", :divisible(:record([("products", products)])))], "products")
  expect_bad_bundle([("rows", :list(products))], "rows")
}
