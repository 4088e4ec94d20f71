// Checks that a long string which many slots share doesn't slow each read of it in place.

import splitter { Message, Schema, Type, Value, View }
import ./helpers/messages { encode_with }
import ./helpers/timing { best_time }

const use_count = 500_000

fn string_value(type_: Type, string: Str) -> Value {
  if type_ == :text { :text(string) } else { :bytes(string.bytes) }
}

fn expect_within<E>(most: Duration, name: Str, run: fn() fails E) {
  time = best_time(run)
  if time <= most { return }
  Console.print("{name} took {time}, and should take at most {most}")
  panic("it's too slow")
}

// Returns a message whose notes use the texts in turn.
fn notes_message(texts: [Text], has_blob: Bool) -> (Schema, List<u8>) {
  var fields: List<(Text, Type)> = [("notes", :divisible(:text))]
  var values: List<Value> = [:list(List.filled_by(use_count, n => :text("{n % texts.size}")))]
  if has_blob {
    fields.push(("blob", :bytes))
    values.push(:bytes([0xff, 0xff, 0xff]))
  }

  schema = Schema(fields)
  bytes = encode_with(schema, :record(values), List.filled_by(texts.size, n => ("{n}", texts[n])))
  (schema, bytes)
}

fn total_size(message: Message) -> Int {
  var total = 0
  for note in message.field("notes").list() { total += note.text().size }
  total
}

fn check_notes(texts: [Text], has_blob: Bool) {
  (schema, bytes) = notes_message(texts, has_blob)
  if texts.size == 1 and not has_blob and bytes.size != 4_000_064 { panic("the size is wrong") }
  for sent in [[copy bytes], splitter.split(splitter.open(schema, bytes), 3_000_000)] {
    expect_within(500ms, "reading the notes", () => {
      total = sent.sum(each => total_size(splitter.open(schema, each)))
      if total != use_count * texts[0].size { panic("the notes' sizes are wrong") }
    })
  }
}

fn check_references(key_type: Type) {
  entry: Type = :record([("id", key_type)])
  schema = Schema([("xs", :divisible(:reference("images"))), ("images", :table(entry, "id"))])
  letters: List<Text> = ["a", "b", "c", "d"]
  keys = letters.map(letter => string_value(key_type, letter))
  value: Value = :record([
    :list(List.filled_by(use_count, n => keys[n % 4])),
    :list(keys.map(key => Value.record([key]))),
  ])

  bytes = encode_with(schema, value, letters.map(each => (each, "x".repeat(499_999) + each)))
  if bytes.size != 4_000_140 { panic("the size is wrong") }
  expect_within(500ms, "following the references", () => {
    xs = splitter.open(schema, bytes).field("xs").list()
    for n in 0..use_count {
      id = (xs.at(n).follow() else panic("there's an entry")).field("id")
      key = if key_type == :text { id.text().bytes } else { id.bytes() }
      if key[499_999..] != letters[n % 4].bytes { panic("a reference leads to another entry") }
    }
  })
}

fn size_in_place(type_: Type, view: View) -> Int {
  if type_ == :text { view.text().size } else { view.bytes().size }
}

// Returns a message that has three strings as plain values, as references, as keys, and as
// references inside entries. The strings differ only in a digit between `before` and `after`.
fn message_with(type_: Type, before: Str, after: Str) -> (Schema, List<u8>) {
  item: Type = :record([("plain", type_), ("brand", :reference("brands"))])
  schema = Schema([
    ("blob", :bytes),
    ("items", :divisible(item)),
    ("brands", :table(:record([("id", type_), ("image", :reference("images"))]), "id")),
    ("images", :table(:record([("id", type_)]), "id")),
  ])

  strings = List.filled_by(3, n => string_value(type_, "{n}"))
  pairs = strings.map(string => Value.record([string, string]))
  value: Value = :record([
    :bytes([0xff]),
    :list(List.filled_by(30_000, n => pairs[n % 3])),
    :list(pairs),
    :list(strings.map(string => Value.record([string]))),
  ])

  bytes = encode_with(schema, value, List.filled_by(3, n => ("{n}", "{before}{n}{after}")))
  (schema, bytes)
}

fn read_all(type_: Type, message: Message, size: Int) {
  for item in message.field("items").list() {
    brand = item.field("brand").follow() else panic("there's a brand")
    image = brand.field("image").follow() else panic("there's an image")
    for view in [item.field("plain"), item.field("brand"), brand.field("id"), image.field("id")] {
      if size_in_place(type_, view) != size { panic("a string has the wrong size") }
    }
  }
}

// Whatever a string is and wherever it's used, reading it takes about as long as if it were short.
fn check_every_read(type_: Type, letter: Str) {
  (schema, short_bytes) = message_with(type_, "", "")
  short = splitter.open(schema, short_bytes)
  most = best_time(() => read_all(type_, short, 1)) * 10 + 100ms
  for count in [100, 10_000, 1_000_000] {
    for digit_at in [0, count / 2, count] {
      (_, whole) = message_with(type_, letter.repeat(digit_at), letter.repeat(count - digit_at))
      for bytes in [copy whole, splitter.split(splitter.open(schema, whole), whole.size - 1)[0]] {
        message = splitter.open(schema, bytes)
        name = "reading {type_} of {count} letters {letter}, with a digit at {digit_at},"
        expect_within(most, name, () => read_all(type_, message, count * letter.size + 1))
      }
    }
  }
}

fn main() {
  for type_ in [Type.bytes, Type.text] {
    for letter in ["x", "é"] { check_every_read(type_, letter) }
  }

  for has_blob in [false, true] {
    check_notes(["é".repeat(1_000_000)], has_blob)
    check_notes(["x".repeat(2_000_000)], has_blob)
    check_notes(["é".repeat(500_000), "x".repeat(1_000_000)], has_blob)
  }

  for key_type in [Type.text, Type.bytes] { check_references(key_type) }
}
