// Adds up the exact size of a part, as things are put in it.

import ./header { header_size }
import ./layout { empty_string_table_size, string_entry_size }
import ./message { Contents }
import ./schema { ListShape, RecordShape, Shape }

internal type Meter {
  contents: Contents,
  internal readonly size: Int = 0,
  // Parts are numbered from 1. A string is paid for only if this part hasn't used it yet.
  part: u32 = 0,
  last_part_by_string: List<u32>,
}

internal fn Meter.new(contents: Contents) -> Meter {
  Meter { contents, last_part_by_string: List.filled(contents.string_count(), u32(0)) }
}

// Starts a part that has only the outermost record, with its divisible lists empty.
internal fn Meter.start_part(edit self, root: RecordShape) {
  @part += 1
  @size = header_size + empty_string_table_size
  @add_record(root, header_size, is_whole: false)
}

// Adds the items from `start` to `end` to a divisible list that has `present` items in this part so
// far. A lone item's own divisible lists are left empty. Several items are a run that can't be cut,
// so they're added with all that's inside them.
internal inline fn Meter.add_items(
  edit self,
  list: ListShape,
  at: Size,
  start: Size,
  end: Size,
  present: Size,
) {
  count = end - start
  @size += list.size(present + count) - list.size(present)
  for index in start..end { @add_slot(list.item, list.slot(at, index), count > 1) }
}

fn Meter.add_record(edit self, record: RecordShape, at: Size, is_whole: Bool) {
  @size += record.size
  for member in record.members { @add_slot(member.shape, at + member.offset, is_whole) }
}

fn Meter.add_list(edit self, list: ListShape, at: Size, is_whole: Bool) {
  count = if is_whole or not list.is_divisible { list.span(@contents.bytes, at).count } else { 0 }
  @size += list.size(count)
  if list.item.is_inline() { return }
  for index in 0..count { @add_slot(list.item, list.slot(at, index), is_whole) }
}

// Adds what a slot refers to. The slot itself was counted with its record or list.
inline fn Meter.add_slot(edit self, shape: Shape, slot: Size, is_whole: Bool) {
  match shape {
    :bool | :integer(_) | :float => {}
    :text | :bytes => @add_string(@contents.reference(slot))
    :record(record) => @add_record(record, @contents.reference(slot), is_whole)
    :list(list) => @add_list(list, @contents.reference(slot), is_whole)
  }
}

inline fn Meter.add_string(edit self, number: u32) {
  if @last_part_by_string[number] == @part { return }
  @last_part_by_string[number] = @part
  @size += string_entry_size(@contents.string(number).size)
}
