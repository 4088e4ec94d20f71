// A schema's fingerprint, which is in the header of every message.
//
// A signature's spelling is part of the format, since the fingerprint is its hash. If you change so
// much as a space, `open` will refuse the messages that were written before.

import xxh
import ./shapes { ListShape, RecordShape, Shape }

internal fn fingerprint_of(root: RecordShape) -> u32 { xxh.xxh32(record_signature(root)) }

// Spells out a shape, so that two shapes have the same signature only if they're the same.
fn signature(shape: Shape) -> Text {
  layout: Text = match shape {
    :bool => "bool"
    :integer(integer, _) => "{if integer.is_signed { "i" } else { "u" }}{8 * integer.width}"
    :float => "f64"
    :text(_) => "text"
    :bytes(_) => "bytes"
    :record(record) => record_signature(record)
    :list(list) => list_signature(list)
  }

  if shape.target() is some(target) { "{layout} to {target}" } else { layout }
}

fn record_signature(record: RecordShape) -> Text {
  fields =
    record.members.map(member => "{member.name.size}:{member.name}={signature(member.shape)}")
  "({fields.join(",")})"
}

// The format gives a table's key by its position, and a group's key by its offset.
fn list_signature(list: ListShape) -> Text {
  item = signature(list.item)
  if list.table is not none and list.key is some(position) { return "table[{item} by {position}]" }
  key = if list.has_groups() { " by {list.key_field().offset}" } else { "" }
  "{if list.is_divisible { "divisible" } else { "list" }}[{item}{key}]"
}
