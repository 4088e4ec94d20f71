// Reading long strings in place. test/shared_strings.stet checks the time that it takes.

import splitter { Schema, Value, encode, open, split }
import xxh

fn notes_schema() -> Schema { Schema([("blob", :bytes), ("notes", :divisible(:text))]) }
fn notes() -> List<Text> { ["é".repeat(1000), "", "x".repeat(2000), "é".repeat(1000)] }

fn notes_message() -> List<u8> {
  texts: Value = :list(notes().map(note => Value.text(note)))
  encode(notes_schema(), :record([:bytes([0xff, 0xff, 0xff]), texts]))
}

test "long texts read as they were written, beside bytes that aren't text" {
  (schema, bytes) = (notes_schema(), notes_message())
  parts = split(open(schema, bytes), 2200)
  expect bytes.size == 4095 and parts.map(part => part.size) == [2091, 2079, 2079]

  texts = (parts + [bytes]).map(each => {
    open(schema, each).field("notes").list().map(note => copy note.text())
  })

  expect texts.map(each => each.size) == [2, 1, 1, 4]
  expect texts[..3].flatten() == notes() and texts[3] == notes()
}

test "a long text that isn't UTF-8 is refused" {
  var bytes = notes_message()
  last = bytes.size - 2001
  expect bytes[last - 1..last + 1] == "é".bytes
  bytes[last] = 'A'
  bytes.store_le64(8, xxh.xxh64(bytes[32..]))
  expect open(notes_schema(), bytes) fails :damaged(52)
}
