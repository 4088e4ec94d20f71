// Copies values out of a message, within a limit on their text and bytes.

import ./encoder { Value }
import ./message { Contents }
import ./shapes { ListShape, RecordShape, Shape }
import ./valid

// A value has more bytes of text and bytes than `value` was allowed to copy.
pub data OverCopyLimit { limit: Int }

OverCopyLimit is Shown {
  fn text(self) -> Text {
    "the value's text and bytes are over the limit of {@limit} bytes to copy"
  }
}

// Whether a value has no more text and bytes than a caller's limit, or else the default for a
// message of this size.
pub spec fn is_within_limit(value: Value, limit: Int?, message_size: Int) -> Bool {
  string_bytes(value) <= (limit else (64 * 1024 * 1024 + 16 * message_size))
}

spec fn string_bytes(value: Value) -> Int {
  match value {
    :text(text) => text.size
    :bytes(bytes) => bytes.size
    :record(values) | :list(values) => values.sum(each => string_bytes(each))
    :bool(_) | :int(_) | :float(_) => 0
  }
}

// How many bytes of strings one call of `value` may still copy.
internal type Allowance { limit: Int, left: Int }
  claim @left >= 0

internal fn Allowance.new(contents: Contents, limit: Int?) -> Allowance fails OverCopyLimit {
  bytes = limit else ((64 << 20) + 16 * contents.bytes.size)
  if bytes < 0 { fail OverCopyLimit { limit: bytes } }
  Allowance { limit: bytes, left: bytes }
}

// Each string is paid for before it's copied.
fn Allowance.spend(edit self, size: Size) fails OverCopyLimit {
  if size > @left { fail OverCopyLimit { limit: @limit } }
  @left -= size
}

internal fn record_value(
  contents: Contents,
  record: RecordShape,
  at: Size,
  edit allowance: Allowance,
) -> Value {
  proved require valid.has_string_pool(contents) and valid.is_valid_record(contents, record, at)
  claim if succeeds { allowance.left == old allowance.left - string_bytes(result) }

  var values = List<Value>()
  values.reserve_exact(record.members.size)
  for member in record.members {
    values.push(slot_value(contents, member.shape, at + member.offset, edit allowance))
  }

  :record(values)
}

fn list_value(contents: Contents, list: ListShape, at: Size, edit allowance: Allowance) -> Value {
  proved require valid.has_string_pool(contents) and valid.is_valid_list(contents, list, at)
  claim if succeeds { allowance.left == old allowance.left - string_bytes(result) }

  count = list.span(contents.bytes, at).count
  var values = List<Value>()
  values.reserve_exact(count)
  for index in 0..count {
    prove valid.is_valid_item(contents, list, at, index)
    values.push(slot_value(contents, list.item, list.slot(at, index), edit allowance))
  }

  :list(values)
}

internal fn slot_value(
  contents: Contents,
  shape: Shape,
  slot: Size,
  edit allowance: Allowance,
) -> Value {
  proved require valid.has_string_pool(contents) and valid.is_valid_slot(contents, shape, slot)
  claim if succeeds { allowance.left == old allowance.left - string_bytes(result) }

  if shape is :text(_) | :bytes(_) { allowance.spend(contents.string_in(slot).size) }
  match shape {
    :bool => :bool(contents.bytes[slot] == 1)
    :integer(integer, _) => :int(integer.load(contents.bytes, slot))
    :float => :float(F64.from_bits(contents.bytes.load_le64(slot)))
    :text(_) => :text(contents.text_in(slot))
    :bytes(_) => :bytes(contents.string_in(slot))
    :record(record) => record_value(contents, record, contents.offset_in(slot), edit allowance)
    :list(list) => list_value(contents, list, contents.offset_in(slot), edit allowance)
  }
}
