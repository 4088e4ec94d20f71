test "a record can't have two fields with one name" {
  expect Schema([("a", :list(:record([("b", :u8), ("b", :text)])))]) fails :repeated_field("b")
  expect Schema([("a", :record([("a", :u8)]))]) succeeds
}

test "the fingerprint depends on names, types and marks" {
  pair: Type = :record([("x", :u8), ("y", :u8)])
  schemas = [
    Schema([("a", :list(:u8))]),
    Schema([("b", :list(:u8))]),
    Schema([("a", :list(:i8))]),
    Schema([("a", :divisible(:u8))]),
    Schema([("a", :divisible(pair))]),
    Schema([("a", :divisible_in_groups(pair, "x"))]),
    Schema([("a", :divisible_in_groups(pair, "y"))]),
  ]

  expect Set.of(schemas.map(schema => schema.fingerprint)).size == schemas.size
}

test "a group key has to be a field that can be compared" {
  item: Type = :record([("ratio", :f64), ("tags", :list(:text))])
  key = each("ratio", "tags", "absent")
  expect Schema([("a", :divisible_in_groups(item, key))]) fails :bad_group_key("a", key)
  expect Schema([("a", :divisible_in_groups(:text, key))]) fails :bad_group_key("a", key)
}
