// Splits and joins a million products with 100,000 images, and then checks that the work for a
// reference doesn't depend on the size of its entry.

import splitter { Schema, Type, Value }
import ../bench/tables as bench
import ./helpers/timing { best_time }

// Times 100,000 references to one entry, whose key has `size` bytes, and which has ten times as
// many tags.
fn time_with_entry(size: Int) -> Duration {
  entry: Type = :record([("code", :text), ("tags", :list(:text))])
  schema = Schema([("uses", :divisible(:reference("brands"))), ("brands", :table(entry, "code"))])
  code: Value = :text("x".repeat(size))
  brand: Value = :record([code, :list(List.filled(10 * size, Value.text("tea")))])
  bytes = splitter.encode(schema, :record([:list(List.filled(100_000, code)), :list([brand])]))

  best_time(() => {
    parts = splitter.split(splitter.open(schema, bytes), bytes.size - 1)
    joined = splitter.join(parts.map(part => splitter.open(schema, part)))
    if parts.size != 2 or joined != bytes { panic("the parts are wrong") }
  })
}

fn main() -> u8 {
  bench.run(1_000_000, 65_536)
  (small, large) = (time_with_entry(1), time_with_entry(2000))
  Console.print("a small entry took {small}, and a large one took {large}")
  if large > small * 10 + 100ms { 1 } else { 0 }
}
