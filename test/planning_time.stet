// Checks that the time to plan a split depends on the message, and not on how many parts it makes.
// It tries each kind of large context, at each depth.

import splitter { Message, Schema, Type, Value }

const count = 50_000
const checksum_size = 8

data Field { type_: Type, value: Value }

fn list_of(type_: Type, item: fn(Int) -> Value) -> Field {
  Field { type_: :list(type_), value: :list(List.filled_by(count, item)) }
}

fn contexts() -> List<(Text, Field)> {
  wide = Field {
    type_: :record(List.filled_by(count, number => ("field {number}", Type.u8))),
    value: :record(List.filled(count, Value.int(1))),
  }

  [
    ("one shared string", list_of(:text, _ => :text("tea"))),
    ("distinct strings", list_of(:text, number => :text("tea {number}"))),
    ("records", list_of(:record([("cents", :u32)]), number => :record([:int(number)]))),
    ("empty divisible lists", list_of(:divisible(:u8), _ => :list([]))),
    ("a wide record", wide),
  ]
}

// Puts a context beside some items, inside `depth` enclosing items.
fn message_with(context: Field, depth: Int, item_count: Int) -> (Schema, List<u8>) {
  var fields: List<(Text, Type)> = [("context", context.type_), ("items", :divisible(:i64))]
  var value: Value = :record([context.value, :list(List.filled(item_count, Value.int(1)))])
  for _ in 0..depth {
    fields = [("sections", :divisible(:record(fields)))]
    value = :record([:list([value])])
  }

  schema = Schema(fields)
  bytes = splitter.encode(schema, value)
  (schema, bytes)
}

// Takes the best of three runs, in case the machine is busy.
fn time_to_plan(message: Message, limit: Int, part_count: Int) -> Duration {
  var best = 1h
  for _ in 0..3 {
    start = Clock.monotonic()
    if splitter.part_sizes(message, limit).size != part_count { panic("the plan is wrong") }
    best = min(best, Clock.monotonic() - start)
  }

  best
}

fn numbers(size: Int, number: fn(Int) -> Int) -> Value {
  :list(List.filled_by(size, n => Value.int(number(n))))
}

// Whether the sizes of the parts at a cap of 1 come quickly. They have to be the expected ones.
fn has_quick_sizes(
  name: Str,
  fields: List<(Text, Type)>,
  values: List<Value>,
  image_count: Int,
  expected: [Int],
) -> Bool {
  images_field: (Text, Type) = ("images", :table(:record([("id", :u32)]), "id"))
  images: Value = :list(List.filled_by(image_count, n => Value.record([:int(n + 1)])))
  schema = Schema(fields + [images_field])
  bytes = splitter.encode(schema, :record(values + [images]))
  message = splitter.open(schema, bytes)

  var best = 1h
  for _ in 0..3 {
    start = Clock.monotonic()
    if splitter.part_sizes(message, 131_072, cap: 1) != expected { panic("the sizes are wrong") }
    best = min(best, Clock.monotonic() - start)
    if best <= 500ms { return true }
  }

  Console.print("with {name}, the sizes took {best}")
  false
}

// Tries 20,000 rates beside 500,000 items, whose parts would have 40 GB.
fn rates_are_quick() -> Bool {
  rates_field: (Text, Type) = ("rates", :list(:u32))
  plain: List<(Text, Type)> = [rates_field, ("xs", :divisible(:u32))]
  linked: List<(Text, Type)> = [rates_field, ("xs", :divisible(:reference("images")))]
  logo: List<(Text, Type)> = [("logo", :reference("images"))]
  values = [numbers(20_000, n => n), numbers(500_000, n => n % 200)].list()
  sections: Value = :list([:record([Value.int(1)].list() + values)])

  linked_sizes = List.filled_by(500_000, n => if n % 200 == 0 { 80_100 } else { 80_108 })
  if linked_sizes.sum() != 40_053_980_000 { panic("the total is wrong") }
  [
    has_quick_sizes("an empty table", plain, values, 0, List.filled(500_000, 80_100)),
    has_quick_sizes("references", linked, values, 199, linked_sizes),
    has_quick_sizes(
      "a section",
      [("sections", :divisible(:record(logo + plain)))],
      [sections],
      1,
      List.filled(500_000, 80_132),
    ),
  ].all(is_quick => is_quick)
}

fn main() -> u8 {
  if not rates_are_quick() { return 1 }
  for (name, context) in contexts() {
    for depth in 0..3 {
      (schema, bytes) = message_with(context, depth, count)
      message = splitter.open(schema, bytes)
      room_for_one = message_with(context, depth, 1).1.size + checksum_size
      few = time_to_plan(message, bytes.size - 1, 2)
      many = time_to_plan(message, room_for_one, count)
      if many > few * 10 + 100ms {
        Console.print("with {name} at depth {depth}, 2 parts took {few} and {count} took {many}")
        return 1
      }
    }
  }

  0
}
