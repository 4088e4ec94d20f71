// Adds up the exact size of a part, as things are put in it.

import ./header { header_size }
import ./layout { empty_string_table_size, string_entry_size }
import ./message { Contents }
import ./schema { ListShape, RecordShape, Shape }

internal type Meter {
  contents: Contents,
  internal readonly size: Int = 0,
  // Parts are numbered from 1. A string is paid for only if this part hasn't used it yet.
  part: u32 = 0,
  last_part_by_string: List<u32>,
}

internal fn Meter.new(contents: Contents) -> Meter {
  Meter { contents, last_part_by_string: List.filled(contents.string_count(), u32(0)) }
}

// Starts a part that has only the outermost record, with its divisible lists empty.
internal fn Meter.start_part(edit self, root: RecordShape) {
  @part += 1
  @size = header_size + empty_string_table_size
  @add_record(root, header_size)
}

// Adds an item to a divisible list that has `present` items in this part so far. The item's own
// divisible lists are left empty.
internal inline fn Meter.add_item(
  edit self,
  list: ListShape,
  at: Size,
  index: Size,
  present: Size,
) {
  @size += list.size(present + 1) - list.size(present)
  @add_slot(list.item, list.slot(at, index))
}

fn Meter.add_record(edit self, record: RecordShape, at: Size) {
  @size += record.size
  for member in record.members { @add_slot(member.shape, at + member.offset) }
}

fn Meter.add_list(edit self, list: ListShape, at: Size) {
  count = if list.is_divisible { 0 } else { list.span(@contents.bytes, at).count }
  @size += list.size(count)
  if list.item.is_inline() { return }
  for index in 0..count { @add_slot(list.item, list.slot(at, index)) }
}

// Adds what a slot refers to. The slot itself was counted with its record or list.
inline fn Meter.add_slot(edit self, shape: Shape, slot: Size) {
  match shape {
    :bool | :integer(_) | :float => {}
    :text | :bytes => @add_string(@contents.reference(slot))
    :record(record) => @add_record(record, @contents.reference(slot))
    :list(list) => @add_list(list, @contents.reference(slot))
  }
}

inline fn Meter.add_string(edit self, number: u32) {
  if @last_part_by_string[number] == @part { return }
  @last_part_by_string[number] = @part
  @size += string_entry_size(@contents.string(number).size)
}
