// Writes the parts that the planner chose.

import ./copier { Copier }
import ./cut { Cut, span_between }
import ./header { Header, header_size }
import ./layout { Span }
import ./message { Message }
import ./planner { AlreadySplit, PlannedPart, TooLarge, plan }
import ./schema { ListShape, RecordShape, Shape }
import ./writer { Oversized, Writer }

pub fn split_each<E>(message: Message, limit: Int, visit: fn(take List<u8>) fails E)
    fails TooLarge | AlreadySplit | E {
  parts = plan(message, limit)
  if message.bytes.size <= limit { return visit(message.bytes) }

  source = message.contents()
  may_repeat = List.filled(source.string_count(), false)
  var slicer = Slicer { copier: Copier(source, may_repeat) }
  for index, part in parts {
    header = Header { ..message.header, part_index: u32(index), part_count: u32(parts.size) }
    bytes = slicer.write_part(message.schema.root, part, header) catch Oversized {
      panic("a part is never larger than its message")
    }

    if bytes.size != part.size or bytes.size > limit {
      panic("a part has the size that was planned")
    }

    visit(bytes)
  }
}

// Copies what lies between two cuts, with its context.
type Slicer { copier: Copier, start: Cut = 0, end: Cut = 0 }

// Writes the next part, which starts where the last one ended.
fn Slicer.write_part(edit self, root: RecordShape, part: PlannedPart, header: Header) -> List<u8> {
  @start = replace(edit @end, part.end)

  // A part tends to have about as many strings as the one before it.
  var out = Writer(part.size, expected_strings: @copier.used.size)
  @copier.forget_strings()
  _ = @add_record(edit out, root, header_size)
  out.finish_part(header)
}

fn Slicer.add_record(edit self, edit out: Writer, record: RecordShape, at: Size) -> u32 {
  new_at = out.add_zeros(record.size)
  for member in record.members {
    @fill_slots(edit out, member.shape, at + member.offset, new_at + member.offset, 1)
  }

  new_at
}

fn Slicer.add_list(edit self, edit out: Writer, list: ListShape, at: Size) -> u32 {
  total = list.span(@copier.source.bytes, at).count
  span = if list.is_divisible {
    span_between(@copier.source, list, at, @start, @end)
  } else {
    Span.whole(total)
  }

  new_at = out.add_list(list, span)
  @fill_slots(edit out, list.item, list.slot(at, span.first), list.slot(new_at, 0), span.count)
  new_at
}

fn Slicer.fill_slots(edit self, edit out: Writer, shape: Shape, from: Size, to: Size, count: Size) {
  if not shape.can_be_cut() { return @copier.copy_slots(edit out, shape, from, to, count) }
  for index in 0..count {
    at = @copier.source.reference(from + 4 * index)
    new_at = match shape {
      :record(record) => @add_record(edit out, record, at)
      :list(list) => @add_list(edit out, list, at)
      :bool | :integer(_) | :float | :text | :bytes => panic("only records and lists can be cut")
    }

    out.bytes.store_le32(to + 4 * index, new_at)
  }
}
