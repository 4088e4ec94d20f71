fn compile(type_: Type) -> Shape { Compiler([]).compile("field", type_) }

test "slots are laid out widest first, and otherwise in the order of the fields" {
  record = Schema([("a", :u8), ("b", :text), ("c", :f64), ("d", :i16), ("e", :u32)]).root
  expect record.members.map(member => member.offset) == [18, 8, 0, 16, 12]
  expect record.used == 19 and record.size == 24
}

test "a list's size counts its header and its padding" {
  expect list_of(compile(:u8), false).size(4) == 8
  expect list_of(compile(:u8), false).size(5) == 16
  expect list_of(compile(:f64), false).size(1) == 16
  expect list_of(compile(:text), true).size(1) == 16
  expect list_of(compile(:text), true).size(2) == 24
  expect list_of(compile(:i64), true).size(1) == 24
}

test "a divisible list is found at any depth" {
  expect compile(:list(:record([("a", :u8), ("b", :divisible(:u8))]))).can_be_cut()
  expect not compile(:list(:record([("a", :u8), ("b", :list(:u8))]))).can_be_cut()
}

test "a record can't have two fields with one name" {
  expect Schema([("a", :list(:record([("b", :u8), ("b", :text)])))]) fails :repeated_field("b")
  expect Schema([("a", :record([("a", :u8)]))]) succeeds
}

test "the fingerprint depends on names, types and marks" {
  pair: Type = :record([("x", :u8), ("y", :u8)])
  schemas = [
    Schema([("a", :list(:u8))]),
    Schema([("b", :list(:u8))]),
    Schema([("a", :list(:i8))]),
    Schema([("a", :divisible(:u8))]),
    Schema([("a", :divisible(pair))]),
    Schema([("a", :divisible_in_groups(pair, "x"))]),
    Schema([("a", :divisible_in_groups(pair, "y"))]),
  ]

  expect Set.of(schemas.map(schema => schema.fingerprint)).size == schemas.size
}

test "a group key has to be a field that can be compared" {
  item: Type = :record([("ratio", :f64), ("tags", :list(:text))])
  key = each("ratio", "tags", "absent")
  expect Schema([("a", :divisible_in_groups(item, key))]) fails :bad_group_key("a", key)
  expect Schema([("a", :divisible_in_groups(:text, key))]) fails :bad_group_key("a", key)
}
