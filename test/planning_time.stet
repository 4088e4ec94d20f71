// Checks that the time to plan a split doesn't depend on how many parts repeat a context that has
// no references. It tries each kind of large context, at each depth, with and without tables.

import splitter { Message, Schema, Type, Value }
import ./helpers/timing { best_time }

const count = 50_000
const checksum_size = 8

data Field { type_: Type, value: Value }

fn list_of(type_: Type, item: fn(Int) -> Value) -> Field {
  Field { type_: :list(type_), value: :list(List.filled_by(count, item)) }
}

fn record_of(fields: [Field]) -> Field {
  Field { type_: :record(named(fields)), value: :record(fields.map(field => field.value)) }
}

fn named(fields: [Field]) -> List<(Text, Type)> {
  List.filled_by(fields.size, number => ("field {number}", fields[number].type_))
}

fn contexts() -> List<(Text, List<Field>)> {
  byte = Field { type_: :u8, value: :int(1) }
  var deep = copy byte
  for _ in 0..2000 { deep = record_of([deep]) }

  [
    ("numbers", [list_of(:u32, number => :int(number))]),
    ("one shared string", [list_of(:text, _ => :text("tea"))]),
    ("distinct strings", [list_of(:text, number => :text("tea {number}"))]),
    ("records", [list_of(:record([("cents", :u32)]), number => :record([:int(number)]))]),
    ("empty divisible lists", [list_of(:divisible(:u8), _ => :list([]))]),
    ("a wide record", [record_of(List.filled(count, byte))]),
    ("a deep record", [deep]),
    ("many fields", List.filled(count, byte)),
  ]
}

// If the table is used, each item and each record around it refers to its one entry.
type Tables = absent | empty | used

// Puts a context on both sides of some items, inside `depth` enclosing items.
fn message_with(
  context: [Field],
  depth: Int,
  tables: Tables,
  item_count: Int,
) -> (Schema, List<u8>) {
  one = Field { type_: if tables == :used { :reference("images") } else { :i64 }, value: :int(1) }
  items = Field { type_: :divisible(one.type_), value: :list(List.filled(item_count, one.value)) }
  var fields = context + [one, items] + context
  for _ in 0..depth {
    section = record_of(fields)
    fields = [one, Field { type_: :divisible(section.type_), value: :list([section.value]) }]
  }

  var types = named(fields), values = fields.map(field => field.value)
  if tables != :absent {
    types.push(("images", :table(:record([("id", :i64)]), "id")))
    values.push(:list(if tables == :used { [:record([one.value])] } else { [] }))
  }

  schema = Schema(types)
  bytes = splitter.encode(schema, :record(values))
  (schema, bytes)
}

fn time_to_plan(message: Message, limit: Int, part_count: Int) -> Duration {
  best_time(() => {
    if splitter.part_sizes(message, limit).size != part_count { panic("the plan is wrong") }
  })
}

fn is_planned_once(name: Str, context: [Field], depth: Int, tables: Tables) -> Bool {
  (schema, bytes) = message_with(context, depth, tables, count)
  message = splitter.open(schema, bytes)
  room_for_one = message_with(context, depth, tables, 1).1.size + checksum_size
  few = time_to_plan(message, bytes.size - 1, 2)
  many = time_to_plan(message, room_for_one, count)
  if many <= few * 10 + 100ms { return true }
  Console.print(
    "with {name} at depth {depth} and the table {tables}, 2 parts took {few} and {count} took {many}"
  )
  false
}

// Each part that's written has to copy its context, but a table shouldn't add to that. These are
// the quickest to copy, so they'd show it most.
fn bytes_are_only_copied(depth: Int) -> Bool {
  times = Tables.all.map(tables => {
    (schema, bytes) = message_with([list_of(:u8, _ => :int(1))], depth, tables, 5000)
    message = splitter.open(schema, bytes)
    best_time(() => splitter.split_each(message, Int.max_value(), (take _) => {}, cap: 1))
  })

  if times.all(time => time <= times[0] * 2 + 100ms) { return true }
  Console.print("at depth {depth}, splitting with the table {Tables.all} took {times}")
  false
}

fn numbers(size: Int, number: fn(Int) -> Int) -> Value {
  :list(List.filled_by(size, n => Value.int(number(n))))
}

// Whether the sizes of the parts at a cap of 1 come quickly. They have to be the expected ones.
fn has_quick_sizes(
  name: Str,
  fields: List<(Text, Type)>,
  values: List<Value>,
  image_count: Int,
  expected: [Int],
) -> Bool {
  images_field: (Text, Type) = ("images", :table(:record([("id", :u32)]), "id"))
  images: Value = :list(List.filled_by(image_count, n => Value.record([:int(n + 1)])))
  schema = Schema(fields + [images_field])
  bytes = splitter.encode(schema, :record(values + [images]))
  message = splitter.open(schema, bytes)

  time = best_time(() => {
    if splitter.part_sizes(message, 131_072, cap: 1) != expected { panic("the sizes are wrong") }
  })

  if time <= 500ms { return true }
  Console.print("with {name}, the sizes took {time}")
  false
}

// Tries 20,000 rates beside 500,000 items, whose parts would have 40 GB.
fn rates_are_quick() -> Bool {
  rates_field: (Text, Type) = ("rates", :list(:u32))
  plain: List<(Text, Type)> = [rates_field, ("xs", :divisible(:u32))]
  linked: List<(Text, Type)> = [rates_field, ("xs", :divisible(:reference("images")))]
  logo: List<(Text, Type)> = [("logo", :reference("images"))]
  values = [numbers(20_000, n => n), numbers(500_000, n => n % 200)].list()
  sections: Value = :list([:record([Value.int(1)].list() + values)])

  linked_sizes = List.filled_by(500_000, n => if n % 200 == 0 { 80_100 } else { 80_108 })
  if linked_sizes.sum() != 40_053_980_000 { panic("the total is wrong") }
  [
    has_quick_sizes("an empty table", plain, values, 0, List.filled(500_000, 80_100)),
    has_quick_sizes("references", linked, values, 199, linked_sizes),
    has_quick_sizes(
      "a section",
      [("sections", :divisible(:record(logo + plain)))],
      [sections],
      1,
      List.filled(500_000, 80_132),
    ),
  ].all(passed => passed)
}

fn main() -> u8 {
  var is_quick = rates_are_quick()
  for depth in 0..3 {
    if not bytes_are_only_copied(depth) { is_quick = false }
    for (name, context) in contexts() {
      for tables in Tables.all {
        if not is_planned_once(name, context, depth, tables) { is_quick = false }
      }
    }
  }

  if is_quick { 0 } else { 1 }
}
