// Times each call on a large catalog, and checks the rules at that size.
//
// The arguments are the number of products, the limit and the cap, which default to 1000000, 65536
// and none.

import splitter { Schema, Type, Value }

const products_per_section = 500

pub fn catalog_schema() -> Schema {
  product: Type = :record([
    ("sku", :text),
    ("brand", :text),
    ("cents", :u32),
    ("updated", :i64),
    ("bundle", :u32),
    ("tags", :list(:text)),
  ])

  section: Type = :record([("title", :text), ("products", :divisible_in_groups(product, "bundle"))])
  Schema([("shop", :text), ("sections", :divisible(section))])
}

fn product(number: Int) -> Value {
  bundle = if number % 10 < 3 { number / 10 + 1 } else { 0 }
  tags = List.filled_by(number % 4, tag => Value.text("tag {(number + tag) % 50}"))
  :record([
    :text("product number {number.zero_pad(9)}"),
    :text("brand {number % 300}"),
    :int(number % 9999),
    :int(1_800_000_000 + number),
    :int(bundle),
    :list(tags),
  ])
}

pub fn catalog(product_count: Int) -> Value {
  var sections = List<Value>()
  for first in 0..product_count by products_per_section {
    count = min(products_per_section, product_count - first)
    products = List.filled_by(count, index => product(first + index))
    sections.push(:record([:text("section from {first}"), :list(products)]))
  }

  :record([:text("The big shop"), :list(sections)])
}

// Prints the time since the last lap, and the speed in terms of the whole message.
fn lap(edit start: MonotonicTime, name: Str, size: Int) {
  time = Clock.monotonic() - start
  speed = F64(size) / 1e6 / time.float_seconds()
  Console.print(
    "{name.pad_end(12)}{"{time.ms()} ms".pad_start(9)}{speed.to_fixed(0).pad_start(7)} MB/s"
  )
  start = Clock.monotonic()
}

pub fn number_argument(index: Int, default_value: Int) -> Int {
  argument = Env.args().get(index) else return default_value
  argument.to_int() else panic("the arguments are numbers")
}

fn main() {
  cap = if Env.args().size > 2 { some(number_argument(2, 0)) } else { none }
  run(catalog_schema(), catalog(number_argument(0, 1_000_000)), number_argument(1, 65_536), cap)
}

pub fn run(schema: Schema, value: Value, limit: Int, cap: Int? = none) {
  var start = Clock.monotonic()
  bytes = splitter.encode(schema, value)
  lap(edit start, "encode", bytes.size)
  message = splitter.open(schema, bytes)
  lap(edit start, "open", bytes.size)
  sizes = splitter.part_sizes(message, limit, cap)
  lap(edit start, "part_sizes", bytes.size)
  parts = splitter.split(message, limit, cap)
  lap(edit start, "split", bytes.size)
  opened = parts.map(part => splitter.open(schema, part)).reversed()
  lap(edit start, "open parts", bytes.size)
  joined = splitter.join(opened)
  lap(edit start, "join", bytes.size)

  if parts.any(part => part.size > limit) { panic("a part is over the limit") }
  if parts.map(part => part.size) != sizes { panic("a part doesn't have its planned size") }
  if joined != bytes { panic("joining didn't restore the message") }
  Console.print("{bytes.size} bytes made {parts.size} parts, of {sizes.sum()} bytes in all")
}
