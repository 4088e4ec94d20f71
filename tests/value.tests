// The limit on what `value` copies out.

import random
import splitter { OverCopyLimit, Schema, TooLarge, Value, encode, open, split }
import ../test/helpers/messages { encode_with }
import ./samples { sample }

fn notes_schema() -> Schema { Schema([("notes", :divisible(:text))]) }

fn notes(uses: Int, size: Int) -> Value {
  :record([:list(List.filled(uses, Value.text("x".repeat(size))))])
}

// Returns what `notes` encodes to, without first making a copy of the text for each use.
fn notes_message(uses: Int, size: Int) -> List<u8> {
  encode_with(notes_schema(), notes(uses, 0), [("", "x".repeat(size))])
}

fn string_bytes(value: Value) -> Int {
  match value {
    :text(text) => text.size
    :bytes(bytes) => bytes.size
    :record(values) | :list(values) => values.sum(each => string_bytes(each))
    :bool(_) | :int(_) | :float(_) => 0
  }
}

test "each use of a shared text counts, and exactly the limit is allowed" {
  schema = notes_schema()
  bytes = encode(schema, notes(10, 100))
  expect bytes == notes_message(10, 100)

  message = open(schema, bytes)
  expect message.value(1000) == notes(10, 100)
  expect message.value(999) fails OverCopyLimit { limit: 999 }

  note = message.field("notes").list().at(3)
  expect note.value(100) == :text("x".repeat(100))
  expect note.value(99) fails OverCopyLimit { limit: 99 }
}

test "the default limit is 64 MiB plus 16 times the message's size" {
  schema = notes_schema()
  (most, too_many) = (notes_message(528, 131_072), notes_message(529, 131_072))
  expect most.size == 133_248 and too_many.size == 133_248
  expect string_bytes(open(schema, most).value()) == 528 * 131_072
  expect open(schema, too_many).value() fails OverCopyLimit { limit: 69_240_832 }
  expect open(schema, too_many).field("notes").value() fails OverCopyLimit { limit: 69_240_832 }
  expect string_bytes(open(schema, too_many).value(Int.max_value())) == 529 * 131_072
}

test "a small message can't make value copy far more than its size" {
  schema = notes_schema()
  bytes = notes_message(32_768, 131_072)
  expect bytes.size == 262_208
  expect open(schema, bytes).value() fails OverCopyLimit { limit: 71_304_192 }
}

test "a part's default limit goes by its own size" {
  schema = notes_schema()
  bytes = notes_message(2000, 131_072)
  part = split(open(schema, bytes), 136_000)[0]
  limit = 67_108_864 + 16 * part.size
  expect open(schema, part).value() fails OverCopyLimit(error) and error.limit == limit
}

test "a message can be read in place, however much it would take to copy" {
  schema = notes_schema()
  uses = each(528, 529, 32_768)
  bytes = notes_message(uses, 131_072)
  items = open(schema, bytes).field("notes").list()
  expect items.size() == uses and items.at(uses - 1).text() == "x".repeat(131_072)
}

test "a value is copied just if all its text and bytes are within the limit" (seed: u64) {
  var rng = random.new(seed)
  example = sample(edit rng)
  schema = Schema(example.fields)
  whole = encode(schema, example.value)
  parts = split(open(schema, whole), whole.size * 3 / 4) catch TooLarge { [] }
  for bytes in parts + [whole] {
    message = open(schema, bytes)
    total = string_bytes(message.value())
    expect message.value(total) == message.value()
    expect message.value(total - 1) fails OverCopyLimit(error) and error.limit == total - 1

    for (name, _) in example.fields {
      view = message.field(name)
      size = string_bytes(view.value())
      expect view.value(size) == view.value()
      expect view.value(size - 1) fails OverCopyLimit(error) and error.limit == size - 1
    }
  }
}

test "the limit doesn't count numbers or lists" {
  schema = Schema([("levels", :list(:u8))])
  value: Value = :record([:list(List.filled(1000, Value.int(7)))])
  expect open(schema, encode(schema, value)).value(limit: 0) == value
}

fn value_count(value: Value) -> Int {
  match value {
    :record(values) | :list(values) => 1 + values.sum(each => value_count(each))
    :bool(_) | :int(_) | :float(_) | :text(_) | :bytes(_) => 1
  }
}

// README.md's figure for memory rests on this.
test "a copy has no more values than its message has bytes" (seed: u64) {
  var rng = random.new(seed)
  example = sample(edit rng)
  schema = Schema(example.fields)
  bytes = encode(schema, example.value)
  expect value_count(open(schema, bytes).value()) <= bytes.size
}
