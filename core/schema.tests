test "the fingerprint depends on names, types and marks" {
  pair: Type = :record([("x", :u8), ("y", :u8)])
  schemas = [
    Schema([("a", :list(:u8))]),
    Schema([("b", :list(:u8))]),
    Schema([("a", :list(:i8))]),
    Schema([("a", :divisible(:u8))]),
    Schema([("a", :divisible(pair))]),
    Schema([("a", :divisible_in_groups(pair, "x"))]),
    Schema([("a", :divisible_in_groups(pair, "y"))]),
  ]

  expect Set.of(schemas.map(schema => schema.fingerprint)).size == schemas.size
}
