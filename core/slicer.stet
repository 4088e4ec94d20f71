// Writes the parts that the planner chose.

import ./caps { BadCap, OverCap }
import ./cargo { Cargo, Selection, is_for }
import ./copier { Copier }
import ./cut { Cut, span_between }
import ./header { Header, header_size }
import ./layout { Span, max_message_size }
import ./message { Message }
import ./needs
import ./planner { AlreadySplit, PlannedPart, TooLarge, plan }
import ./plans
import ./selections { in_table }
import ./shapes { ListShape, RecordShape, Shape }
import ./sizes { Excerpt, Measure }
import ./tables
import ./valid
import ./writer { Oversized, Writer }

pub fn split_each<E>(message: Message, limit: Int, cap: Int?, visit: fn(take List<u8>) fails E)
    fails TooLarge | OverCap | AlreadySplit | BadCap | E {
  // No part is larger than the limit.
  claim before hand_over(part, _) { part.size <= limit } except [visit]

  // Each has its planned size, and says truly which part of which message it is. What fits
  // is handed over as it is, so a part keeps its place in the split that made it.
  claim before hand_over(part, _) {
    index = hand_over.calls.size
    last plan returned planned
      and index < planned.sizes().size
      and part.size == planned.sizes()[index]
      and Header.load(part) is some(header)
      and header.id == message.id()
      and if plans.passes(message, limit, cap) {
        part == message.bytes and planned.sizes().size == 1
      } else {
        header.part_index == index and header.part_count == planned.sizes().size
      }
  } except [visit]

  // None is left out.
  claim if succeeds {
    last plan returned planned and hand_over.calls.size == planned.sizes().size
  } except [visit]

  // A refusal comes before any part.
  claim if plan failed _ { hand_over never called } except [visit]

  parts = match plan(message, limit, cap) {
    :unchanged(_) => return hand_over(message.bytes, visit)
    :divided(planned_parts) => planned_parts
  }

  source = message.contents()
  may_repeat = List.filled(source.string_count(), false)
  var slicer = Slicer { copier: Copier(source, may_repeat) }
  var cargo = Cargo.of(source, message.schema.root)
  for index, part in parts {
    invariant slicer.end == plans.start_of(parts, index) and hand_over.calls.size == index
    invariant is_for(cargo, source, message.schema.root)

    header = Header { ..message.header, part_index: u32(index), part_count: u32(parts.size) }
    entries: Selection = if edit cargo is some(hold) {
      hold.entries_between(slicer.end, part.end)
    } else {
      []
    }

    bytes = slicer.write_part(message.schema.root, part, entries, header) catch Oversized {
      panic("no part is planned that's larger than the format allows")
    }

    hand_over(bytes, visit)
  }
}

// A claim can't name the calls of a closure, so `visit` is only ever called from here.
internal fn hand_over<E>(take part: List<u8>, visit: fn(take List<u8>) fails E) fails E {
  visit(part)
}

// Copies what lies between two cuts, with its context.
type Slicer { copier: Copier, start: Cut = 0, end: Cut = 0 }

spec fn Slicer.part(self) -> Excerpt { sizes.between(@copier.source, @start, @end) }

// Whether the output is in step with the copier, and has room for `more` bytes.
spec fn Slicer.can_add(self, out: Writer, more: Int) -> Bool {
  @start <= @end
    and out.is_valid()
    and @copier.fills(out)
    and out.bytes.size + more <= max_message_size
}

// Whether this is the same part as it was earlier, with an amount added to each measure.
spec fn Slicer.has_gained(
  self,
  out: Writer,
  earlier: Slicer,
  earlier_out: Writer,
  amount: fn(Measure) -> Int,
) -> Bool {
  @part() == earlier.part()
    and @can_add(out, 0)
    and out.bytes.size == earlier_out.bytes.size + amount(:body)
    and @copier.has_gained_strings(earlier.copier, amount)
}

// Writes the next part, which starts where the last one ended.
fn Slicer.write_part(
  edit self,
  root: RecordShape,
  part: PlannedPart,
  entries: Selection,
  header: Header,
) -> List<u8> {
  proved require valid.is_valid_record(@copier.source, root, header_size)
  proved require @copier.is_only_source() and @end <= part.end
  proved require sizes.between(@copier.source, @end, part.end).size(root) <= max_message_size
  proved require not root.has_tables or selections.is_selection(@copier.source, root, entries)
  proved require needs.are_needed(sizes.between(@copier.source, @end, part.end), root, entries)
  claim @copier.source == old @copier.source and @copier.is_only_source() and @end == part.end
  claim succeeds and result.size == sizes.between(@copier.source, old @end, part.end).size(root)
  claim succeeds
    and Header.load(result) is some(stored)
    and stored.size == result.size
    and stored.id == header.id
    and stored.schema_fingerprint == header.schema_fingerprint
    and stored.part_index == header.part_index
    and stored.part_count == header.part_count
  claim never panics except ["deep recursion"]

  @start = replace(edit @end, part.end)

  // A part tends to have about as many strings as the one before it.
  var out = Writer(part.size, expected_strings: @copier.used.size)
  @copier.forget_strings()
  spec source = @copier.source
  spec string_count = valid.string_count(source)
  proof sizes.pool_is_empty(source, @copier.is_used(), string_count)
  proof selections.body_fits(@part(), root, entries)
  @add_root(edit out, root, entries)

  proof needs.order_is_ignored(@part(), root, entries)
  proof sizes.tallies_give_the_size(@part(), root, out.bytes.size - header_size, @copier.is_used())
  out.finish_part(header)
}

// Returns a measure of the outermost record and its first `count` fields, with their entries.
spec fn Slicer.in_root(
  self,
  what: Measure,
  root: RecordShape,
  entries: [List<Int>],
  count: Int,
) -> Int {
  @part().in_members(what, root, header_size, count)
    + selections.in_fields(@copier.source, what, root, entries, count)
}

fn Slicer.add_root(edit self, edit out: Writer, root: RecordShape, entries: Selection) {
  spec source = old @copier.source
  proved require valid.is_valid_record(source, root, header_size)
  proved require not root.has_tables or selections.is_selection(source, root, entries)
  proved require @can_add(out, @in_root(:body, root, entries, root.members.size))
  claim succeeds
    and @has_gained(
      out,
      old self,
      old out,
      what => @in_root(what, root, entries, root.members.size),
    )
  claim never panics except ["deep recursion"]

  proof sizes.members_grow(@part(), :body, root, header_size, 0)
  new_at = out.add_zeros(root.size)
  for index, member in root.members {
    invariant @has_gained(out, old self, old out, what => @in_root(what, root, entries, index))

    prove valid.is_valid_member(source, root, header_size, index)
    proof sizes.members_grow(@part(), :body, root, header_size, index + 1)
    proof selections.fields_grow(source, root, entries, index + 1)
    (from, to) = (header_size + member.offset, new_at + member.offset)
    if root.table(index) is some(list) {
      prove every what: Measure {
        @in_root(what, root, entries, index + 1)
          == @in_root(what, root, entries, index)
            + @part().in_slot(what, member.shape, from)
            + in_table(source, what, list, valid.word(source, from), entries[index])
      }

      prove every what: Measure {
        what is :mentions(_)
          or @part().in_slot(what, member.shape, from) == sizes.room(what, valid.list_size(list, 0))
      }

      table_at = @add_table(edit out, list, @copier.source.offset_in(from), entries[index])
      out.bytes.store_le32(to, table_at)
    } else {
      @fill_slots(edit out, member.shape, from, to, 1)
    }
  }
}

fn Slicer.add_table(edit self, edit out: Writer, list: ListShape, at: Size, indexes: [Int]) -> u32 {
  spec source = old @copier.source
  proved require tables.is_table(source, list, at)
    and selections.are_entries(indexes, valid.word(source, at))
  proved require @can_add(
    out,
    valid.list_size(list, 0) + in_table(source, :body, list, at, indexes),
  )
  claim succeeds
    and @has_gained(
      out,
      old self,
      old out,
      what => sizes.room(what, valid.list_size(list, 0))
        + in_table(source, what, list, at, indexes),
    )
  claim never panics except ["deep recursion"]

  proof selections.all_are_counted(indexes, valid.word(source, at))
  total = list.span(@copier.source.bytes, at).count
  new_at = out.add_list(list, Span { first: 0, count: indexes.size, total })
  for position, index in indexes {
    invariant @has_gained(out, old self, old out, what => {
      sizes.room(
        what,
        valid.list_size(list, 0)
          + valid.list_size(list, indexes.size)
          - valid.list_size(list, position),
      ) + in_table(source, what, list, at, indexes[..position])
    })

    proof selections.next_adds_its_cost(source, list, at, indexes, position)
    proof valid.items_are_a_run(source, list, at, index, 1)
    @copier.copy_slots(edit out, list.item, list.slot(at, index), list.slot(new_at, position), 1)
  }

  new_at
}

fn Slicer.add_record(edit self, edit out: Writer, record: RecordShape, at: Size) -> u32 {
  proved require valid.is_valid_record(@copier.source, record, at) and not record.has_tables
  proved require @can_add(out, @part().in_members(:body, record, at, record.members.size))
  claim succeeds
    and @has_gained(
      out,
      old self,
      old out,
      what => @part().in_members(what, record, at, record.members.size),
    )

  claim never panics except ["deep recursion"]

  proof sizes.members_grow(@part(), :body, record, at, 0)
  new_at = out.add_zeros(record.size)
  for index, member in record.members {
    invariant @has_gained(
      out,
      old self,
      old out,
      what => @part().in_members(what, record, at, index),
    )

    prove valid.is_valid_member(@copier.source, record, at, index)
    proof sizes.members_grow(@part(), :body, record, at, index + 1)
    @fill_slots(edit out, member.shape, at + member.offset, new_at + member.offset, 1)
  }

  new_at
}

fn Slicer.add_list(edit self, edit out: Writer, list: ListShape, at: Size) -> u32 {
  proved require valid.is_valid_list(@copier.source, list, at) and list.table is none
  proved require @can_add(out, @part().in_list(:body, list, at))
  claim succeeds and @has_gained(out, old self, old out, what => @part().in_list(what, list, at))

  claim never panics except ["deep recursion"]

  total = list.span(@copier.source.bytes, at).count
  span = if list.is_divisible {
    span_between(@copier.source, list, at, @start, @end)
  } else {
    Span.whole(total)
  }

  proof valid.items_are_a_run(@copier.source, list, at, span.first, span.count)
  prove every what: Measure {
    @part().in_list(what, list, at)
      == sizes.room(what, valid.list_size(list, span.count))
        + sizes.excess(what, list, span.count)
        + @part().in_run(what, list.item, valid.item_slot(list, at, span.first), span.count)
  } by {
    sizes.kept_items_are_a_run(@part(), what, list, at, span.first, span.count, total)
  }

  new_at = out.add_list(list, span)
  @fill_slots(edit out, list.item, list.slot(at, span.first), list.slot(new_at, 0), span.count)
  new_at
}

fn Slicer.fill_slots(edit self, edit out: Writer, shape: Shape, from: Size, to: Size, count: Size) {
  proved require valid.is_valid_run(@copier.source, shape, from, count) and not shape.has_tables()
  proved require to + count * shape.width() <= out.bytes.size
  proved require @can_add(out, @part().in_run(:body, shape, from, count))
  claim succeeds
    and @has_gained(out, old self, old out, what => @part().in_run(what, shape, from, count))

  claim never panics except ["deep recursion"]

  spec source = @copier.source
  if not shape.can_be_cut() {
    prove every what: Measure {
      @part().in_run(what, shape, from, count)
        == sizes.whole(source).in_run(what, shape, from, count)
    } by {
      sizes.same_in_run(@part(), sizes.whole(source), what, shape, from, count)
    }

    return @copier.copy_slots(edit out, shape, from, to, count)
  }

  for index in 0..count {
    invariant @has_gained(out, old self, old out, what => @part().in_run(what, shape, from, index))

    prove valid.is_valid_in_run(source, shape, from, index)
    proof sizes.run_grows(@part(), :body, shape, from, index + 1, count)
    at = @copier.source.offset_in(from + 4 * index)
    new_at = match shape {
      :record(record) => @add_record(edit out, record, at)
      :list(list) => @add_list(edit out, list, at)
      :bool | :integer(_, _) | :float | :text(_) | :bytes(_) =>
        panic("only records and lists can be cut")
    }

    out.bytes.store_le32(to + 4 * index, new_at)
  }
}
