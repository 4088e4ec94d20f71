// The limit on what `value` copies out.

import splitter { Schema, Value, encode, open }

fn notes_schema() -> Schema { Schema([("notes", :divisible(:text))]) }

fn notes(uses: Int, size: Int) -> Value {
  :record([:list(List.filled(uses, Value.text("x".repeat(size))))])
}

// Returns the bytes of text and bytes values in what a call copies out, or none if it fails.
fn bytes_copied<E>(call: fn() -> Value fails E) -> Int? {
  string_bytes(call() catch _ { return none })
}

fn string_bytes(value: Value) -> Int {
  match value {
    :text(text) => text.size
    :bytes(bytes) => bytes.size
    :record(values) | :list(values) => values.sum(each => string_bytes(each))
    :bool(_) | :int(_) | :float(_) => 0
  }
}

test "a small message can't make value copy far more than its size" {
  schema = notes_schema()
  bytes = encode(schema, notes(529, 131_072))
  expect bytes.size == 133_248
  expect bytes_copied(() => open(schema, bytes).value()) is none
}
