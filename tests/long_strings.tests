// Reading long strings in place. test/shared_strings.stet checks the time that it takes.

import random
import splitter { Schema, Type, Value, encode, open, split }
import ../test/helpers/messages { rehashed }
import ./galleries { keys_value }

fn notes_schema() -> Schema { Schema([("blob", :bytes), ("notes", :divisible(:text))]) }
fn notes() -> List<Text> { ["é".repeat(1000), "", "x".repeat(2000), "é".repeat(1000)] }

fn notes_message() -> List<u8> {
  texts: Value = :list(notes().map(note => Value.text(note)))
  encode(notes_schema(), :record([:bytes([0xff, 0xff, 0xff]), texts]))
}

test "long texts read as they were written, beside bytes that aren't text" {
  (schema, bytes) = (notes_schema(), notes_message())
  parts = split(open(schema, bytes), 2200)
  expect bytes.size == 4095 and parts.map(part => part.size) == [2091, 2079, 2079]

  texts = (parts + [bytes]).map(each => {
    open(schema, each).field("notes").list().map(note => copy note.text())
  })

  expect texts.map(each => each.size) == [2, 1, 1, 4]
  expect texts[..3].flatten() == notes() and texts[3] == notes()
}

test "a long text that isn't UTF-8 is refused" {
  var bytes = notes_message()
  last = bytes.size - 2001
  expect bytes[last - 1..last + 1] == "é".bytes
  bytes[last] = 'A'
  expect open(notes_schema(), rehashed(bytes)) fails :damaged(52)
}

test "the longest short key and the shortest long one each lead to their entry" {
  entry: Type = :record([("id", :text)])
  schema = Schema([("xs", :divisible(:reference("images"))), ("images", :table(entry, "id"))])
  (short, long) = (Value.text("x".repeat(256)), Value.text("x".repeat(257)))
  bytes = encode(schema, keys_value([long, :text(""), short], [short, long]))
  parts = split(open(schema, bytes), 400)
  expect bytes.size == 633 and parts.map(part => part.size) == [365, 352]
  expect parts.map(part => open(schema, part).value())
    == [keys_value([long, :text("")], [long]), keys_value([short], [short])]

  for sent in parts + [bytes] {
    for reference in open(schema, sent).field("xs").list() {
      expected = if reference.text() == "" { none } else { some(Value.record([reference.value()])) }
      expect reference.follow()?.value() == expected
    }
  }
}

// The second table has only some of the keys, so one string is at different places in the two.
test "strings of any size read in place, and lead to their own table's entry" (seed: u64) {
  var rng = random.new(seed)
  stem = ["x", "é"][rng.below(2)]
  keys = Set.of(List.filled_by(12, _ => {
    size = (1 << rng.between(1, 11)) + rng.between(-1, 1)
    "{stem.repeat((size - 1) / stem.size)}{rng.below(3)}"
  }))
    .keys()
    .sorted()
  fewer = keys.filter(key => key == keys[0] or rng.chance(0.5))

  use: Type = :record([("text", :reference("texts")), ("blob", :reference("blobs"))])
  schema = Schema([
    ("uses", :divisible(use)),
    ("texts", :table(:record([("id", :text)]), "id")),
    ("blobs", :table(:record([("id", :bytes)]), "id")),
  ])

  // Half of the blobs aren't UTF-8.
  blobs = fewer.flat_map(key => [copy key.bytes, concat([key, [0xff]])]).sorted()
  uses = List.filled_by(20, _ => (keys[rng.below(keys.size)], blobs[rng.below(blobs.size)]))
  value: Value = :record([
    :list(uses.map(((text, blob)) => Value.record([:text(text), :bytes(blob)]))),
    :list(keys.map(key => Value.record([:text(key)]))),
    :list(blobs.map(blob => Value.record([:bytes(blob)]))),
  ])

  whole = encode(schema, value)
  for bytes in split(open(schema, whole), whole.size, cap: 7) + [whole] {
    items = open(schema, bytes).field("uses").list()
    for index in 0..items.size() {
      (text, blob) = uses[items.first_position() + index]
      item = items.at(index)
      expect item.field("text").text() == text and item.field("blob").bytes() == blob
      expect item.field("text").follow() is some(entry) and entry.field("id").text() == text
      expect item.field("blob").follow() is some(entry) and entry.field("id").bytes() == blob
    }
  }
}
