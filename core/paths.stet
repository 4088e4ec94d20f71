// Names a place in a message, for an error.

import ./header { header_size }
import ./message { Contents }
import ./schema { RecordShape, Shape }

// Returns a path such as `sections[2].products`, for the list that starts at the offset `target`.
internal fn path_to_list(contents: Contents, root: RecordShape, target: Size) -> Text {
  path_in_record(contents, root, header_size, target).trim_prefix(".")
}

// A message is laid out in reading order, so the target is inside the last child that doesn't start
// after it.
fn path_in_record(contents: Contents, record: RecordShape, at: Size, target: Size) -> Text {
  member = record.members.last_where(each => {
    each.shape.can_be_cut() and contents.reference(at + each.offset) <= target
  }) else panic("the target is inside this record")

  ".{member.name}{path_in_slot(contents, member.shape, at + member.offset, target)}"
}

fn path_in_slot(contents: Contents, shape: Shape, slot: Size, target: Size) -> Text {
  at = contents.reference(slot)
  if at == target { return "" }
  if shape is :record(record) { return path_in_record(contents, record, at, target) }

  :list(list) = shape else panic("only records and lists can be cut")
  for index in reverse 0..list.span(contents.bytes, at).count {
    item = list.slot(at, index)
    if contents.reference(item) <= target {
      return "[{index}]{path_in_slot(contents, list.item, item, target)}"
    }
  }

  panic("the target is inside this list")
}
