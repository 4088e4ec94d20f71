fn compile(type_: Type) -> Shape { Compiler([]).compile("field", type_) }

test "slots are laid out widest first, and otherwise in the order of the fields" {
  record = compile_message([("a", :u8), ("b", :text), ("c", :f64), ("d", :i16), ("e", :u32)])
  expect record.members.map(member => member.offset) == [18, 8, 0, 16, 12]
  expect record.used == 19 and record.size == 24
}

test "a list's size counts its header and its padding" {
  expect list_of(compile(:u8), false).size(4) == 8
  expect list_of(compile(:u8), false).size(5) == 16
  expect list_of(compile(:f64), false).size(1) == 16
  expect list_of(compile(:text), true).size(1) == 16
  expect list_of(compile(:text), true).size(2) == 24
  expect list_of(compile(:i64), true).size(1) == 24
}

test "a divisible list is found at any depth" {
  expect compile(:list(:record([("a", :u8), ("b", :divisible(:u8))]))).can_be_cut()
  expect not compile(:list(:record([("a", :u8), ("b", :list(:u8))]))).can_be_cut()
}
