// Builds a message from values.

import ./layout { Count, Span }
import ./schema { Schema }
import ./shapes { ListShape, RecordShape, Shape }
import ./table_values { check_tables }
import ./writer { Oversized, Writer }

pub type Value =
  | bool(Bool)
  | int(Int)
  | float(F64)
  | text(Text)
  | bytes(List<u8>)
  // A value for each field, in the schema's order.
  | record(List<Value>)
  | list(List<Value>)

// A value isn't of the type that the schema gives it, or is a bad key, or refers to a missing
// entry. A path looks like `sections[2].title`, and is empty for the message itself.
pub data WrongValue { path: Text, expected: Text }

WrongValue is Shown {
  fn text(self) -> Text {
    "{if @path == "" { "the message" } else { @path }} has to be {@expected}"
  }
}

// The path is built from the inside out, as the error passes up through what encloses the value.
internal fn WrongValue.inside(self, step: Str) -> WrongValue {
  WrongValue { ..self, path: "{step}{@path}" }
}

pub fn encode(schema: Schema, value: Value) -> List<u8> fails WrongValue | Oversized {
  var out = Writer()
  _ = add_record(edit out, schema.root, value) catch WrongValue(wrong) {
    fail WrongValue { ..wrong, path: wrong.path.trim_prefix(".") }
  }

  if schema.root.has_tables { check_tables(schema.root, value) }
  out.finish(schema)
}

fn add_record(edit out: Writer, record: RecordShape, value: Value) -> u32 {
  from value

  :record(fields) = value else fail wrong_record(record)
  if fields.size != record.members.size { fail wrong_record(record) }

  at = out.add_zeros(record.size)
  for index, member in record.members {
    slot = at + member.offset
    store(edit out, slot, member.shape, fields[index]) catch WrongValue(wrong) {
      fail wrong.inside(".{member.name}")
    }
  }

  at
}

fn wrong_record(record: RecordShape) -> WrongValue {
  WrongValue { path: "", expected: record.description() }
}

fn add_list(edit out: Writer, list: ListShape, items: [Value]) -> u32 {
  from items

  count = Count.of(items.size) else fail Oversized {}
  at = out.add_list(list, Span.whole(count))
  for index, item in items {
    store(edit out, list.slot(at, index), list.item, item) catch WrongValue(wrong) {
      fail wrong.inside("[{index}]")
    }
  }

  at
}

// Fills in a slot, after adding whatever it leads to.
fn store(edit out: Writer, slot: Size, shape: Shape, value: Value) {
  from value

  match (shape, value) {
    (:bool, :bool(flag)) => out.bytes[slot] = u8(Int(flag))
    (:integer(integer, _), :int(number)) if integer.min() <= number <= integer.max() => {
      for byte in 0..integer.width { out.bytes[slot + byte] = u8.wrap(number >> (8 * byte)) }
    }
    (:float, :float(number)) => out.bytes.store_le64(slot, number.bits())
    (:text(_), :text(text)) => store_string(edit out, slot, text.bytes)
    (:bytes(_), :bytes(bytes)) => store_string(edit out, slot, bytes)
    (:record(record), _) => {
      at = add_record(edit out, record, value)
      out.bytes.store_le32(slot, at)
    }
    (:list(list), :list(items)) => {
      at = add_list(edit out, list, items)
      out.bytes.store_le32(slot, at)
    }
    else => fail WrongValue { path: "", expected: shape.description() }
  }
}

inline fn store_string(edit out: Writer, slot: Size, take string: [u8]) {
  number = out.add_string(string)
  out.bytes.store_le32(slot, number)
}
