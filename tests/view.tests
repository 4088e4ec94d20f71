import splitter { Schema, Value, encode, open }

test "every type reads back in place" (flag: Bool, small: i8, word: u32, big: Int, name: Text) {
  schema = Schema([
    ("flag", :bool),
    ("small", :i8),
    ("inner", :record([("word", :u32), ("big", :i64), ("ratio", :f64)])),
    ("name", :text),
    ("blob", :bytes),
  ])

  inner: Value = :record([:int(word), :int(big), :float(-2.5)])
  value: Value = :record([:bool(flag), :int(small), inner, :text(name), :bytes([0xff, 0])])
  bytes = encode(schema, value)
  message = open(schema, bytes)
  expect message.field("flag").bool() == flag
  expect message.field("small").int() == small
  expect message.field("inner").field("word").int() == word
  expect message.field("inner").field("big").int() == big
  expect message.field("inner").field("ratio").float() == -2.5
  expect message.field("name").text() == name
  expect message.field("blob").bytes() == [0xff, 0]
  expect message.value() == value
}

test "a list is read by a loop or by index" {
  schema = Schema([("sizes", :divisible(:i16))])
  bytes = encode(schema, :record([:list([:int(5), :int(-6), :int(7)])]))
  sizes = open(schema, bytes).field("sizes").list()
  expect sizes.size() == 3 and sizes.first_position() == 0 and sizes.original_size() == 3
  expect sizes.at(1).int() == -6
  expect sizes.at(3) fails :no_such_item(3)
  expect sizes.at(-1) fails :no_such_item(-1)

  var seen = List<Int>()
  for size in sizes { seen.push(size.int()) }
  expect seen == [5, -6, 7]
}

test "asking for the wrong thing is an error" {
  schema = Schema([("title", :text)])
  bytes = encode(schema, :record([:text("Hi")]))
  message = open(schema, bytes)
  expect message.field("name") fails :no_such_field("name")

  title = message.field("title")
  expect title.bool() fails :wrong_type("text")
  expect title.int() fails :wrong_type("text")
  expect title.float() fails :wrong_type("text")
  expect title.bytes() fails :wrong_type("text")
  expect title.list() fails :wrong_type("text")
  expect title.field("a") fails :wrong_type("text")
}
