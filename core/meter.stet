// Adds up the exact size of a part, as things are put in it.

import ./header { header_size }
import ./layout { empty_string_table_size, max_message_size, string_entry_size }
import ./message { Contents }
import ./schema { ListShape, RecordShape, Shape }
import ./sizes { Measure, capped }
import ./valid

internal type Meter {
  internal readonly contents: Contents,
  internal readonly size: Int = 0,
  // Parts are numbered from 1. A string is paid for only if this part hasn't used it yet.
  internal readonly part: u32 = 0,
  last_part_by_string: List<u32>,
}
  claim valid.has_string_table(@contents)
    and @last_part_by_string.size == valid.string_count(@contents)
  claim every part in @last_part_by_string { part <= @part }

// Whether this part has each string.
internal spec fn Meter.is_used(self) -> [Bool] { @last_part_by_string.map(part => part == @part) }

internal spec fn Meter.table_size(self) -> Int {
  sizes.table_size(@contents, @is_used(), @last_part_by_string.size)
}

internal spec fn Meter.tally(self, what: Measure) -> Int {
  sizes.tally(what, @size - header_size - @table_size(), @is_used())
}

// The meter adds something as the part from 0 to this cut has it: whole, or with its divisible
// lists empty.
internal spec fn reach(contents: Contents, is_whole: Bool) -> Int {
  if is_whole { contents.bytes.size } else { 0 }
}

// Returns what `add_items` adds to a measure.
internal spec fn cost(
  contents: Contents,
  what: Measure,
  list: ListShape,
  at: Int,
  start: Int,
  end: Int,
  present: Int,
) -> Int {
  count = end - start
  sizes.room(what, valid.list_size(list, present + count) - valid.list_size(list, present))
    + sizes.in_run(
      contents,
      what,
      list.item,
      valid.item_slot(list, at, start),
      count,
      0,
      reach(contents, count > 1),
    )
}

internal fn Meter.new(contents: Contents) -> Meter {
  proved require valid.has_string_table(contents)
  claim result.contents == contents and result.part == 0

  Meter { contents, last_part_by_string: List.filled(contents.string_count(), u32(0)) }
}

// Starts a part that has only the outermost record, with its divisible lists empty.
internal fn Meter.start_part(edit self, root: RecordShape) {
  proved require valid.is_valid_record(@contents, root, header_size) and @part < max_message_size
  claim @contents == old @contents and @part == old @part + 1
  claim every what: Measure {
    @tally(what) == capped(what, sizes.in_part(@contents, what, root, 0, 0))
  }

  claim never panics except ["deep recursion"]

  @part += 1
  @size = header_size + empty_string_table_size
  proof sizes.table_is_empty(@contents, @is_used(), @last_part_by_string.size)
  proof sizes.body_in_members(@contents, root, header_size, root.members.size, 0, 0)
  proof valid.members_are_in_order(@contents, root, header_size, 0, root.members.size)
  @add_record(root, header_size, is_whole: false)
}

// Adds the items from `start` to `end` to a divisible list that has `present` items in this part so
// far. A lone item's own divisible lists are left empty. Several items are a run that can't be cut,
// so they're added with all that's inside them.
internal inline fn Meter.add_items(
  edit self,
  list: ListShape,
  at: Size,
  start: Size,
  end: Size,
  present: Size,
) {
  proved require valid.is_valid_list(@contents, list, at)
    and present <= start < end <= valid.word(@contents, at)
  proved require @tally(:body) + cost(@contents, :body, list, at, start, end, present)
    <= max_message_size
  claim @contents == old @contents and @part == old @part
  claim every what: Measure {
    @tally(what)
      == capped(what, (old self).tally(what) + cost(@contents, what, list, at, start, end, present))
  }

  claim never panics except ["deep recursion"]

  count = end - start
  proof valid.items_are_a_run(@contents, list, at, start, count)
  @add_room(list.size(present + count) - list.size(present))
  @add_run(list.item, list.slot(at, start), count, count > 1)
}

fn Meter.add_record(edit self, record: RecordShape, at: Size, is_whole: Bool) {
  proved require valid.is_valid_record(@contents, record, at)
  proved require @tally(:body) + sizes.in_members(
    @contents,
    :body,
    record,
    at,
    record.members.size,
    0,
    reach(@contents, is_whole),
  ) <= max_message_size
  claim @contents == old @contents and @part == old @part
  claim every what: Measure {
    @tally(what) == capped(
      what,
      (old self).tally(what) + sizes.in_members(
        @contents,
        what,
        record,
        at,
        record.members.size,
        0,
        reach(@contents, is_whole),
      ),
    )
  }

  claim never panics except ["deep recursion"]

  spec end = reach(@contents, is_whole)
  proof sizes.members_grow(@contents, :body, record, at, 0, 0, end)
  @add_room(record.size)
  for index, member in record.members {
    invariant every what: Measure {
      @tally(what) == capped(
        what,
        (old self).tally(what) + sizes.in_members(@contents, what, record, at, index, 0, end),
      )
    }

    prove valid.is_valid_member(@contents, record, at, index)
    proof sizes.members_grow(@contents, :body, record, at, index + 1, 0, end)
    @add_slot(member.shape, at + member.offset, is_whole)
  }
}

fn Meter.add_list(edit self, list: ListShape, at: Size, is_whole: Bool) {
  proved require valid.is_valid_list(@contents, list, at)
  proved require @tally(:body)
      + sizes.in_list(@contents, :body, list, at, 0, reach(@contents, is_whole))
    <= max_message_size
  claim @contents == old @contents and @part == old @part
  claim every what: Measure {
    @tally(what) == capped(
      what,
      (old self).tally(what)
        + sizes.in_list(@contents, what, list, at, 0, reach(@contents, is_whole)),
    )
  }

  claim never panics except ["deep recursion"]

  count = if is_whole or not list.is_divisible { list.span(@contents.bytes, at).count } else { 0 }
  spec end = reach(@contents, is_whole)
  prove every index in 0..valid.word(@contents, at) {
    sizes.is_kept(@contents, list, at, index, 0, end) == (index < count)
  } by {
    valid.items_are_apart(@contents, list, at, index, index)
    valid.item_is_inside(@contents, list, at, index)
  }

  proof valid.items_are_a_run(@contents, list, at, 0, count)
  prove every what: Measure {
    sizes.in_list(@contents, what, list, at, 0, end)
      == sizes.room(what, valid.list_size(list, count))
        + sizes.in_run(@contents, what, list.item, valid.item_slot(list, at, 0), count, 0, end)
  } by {
    sizes.kept_items_are_a_run(
      @contents,
      what,
      list,
      at,
      0,
      count,
      valid.word(@contents, at),
      0,
      end,
    )
  }

  @add_room(list.size(count))
  @add_run(list.item, list.slot(at, 0), count, is_whole)
}

// Adds what a slot refers to. The slot itself was counted with its record or list.
inline fn Meter.add_slot(edit self, shape: Shape, slot: Size, is_whole: Bool) {
  proved require valid.is_valid_slot(@contents, shape, slot)
  proved require @tally(:body)
      + sizes.in_slot(@contents, :body, shape, slot, 0, reach(@contents, is_whole))
    <= max_message_size
  claim @contents == old @contents and @part == old @part
  claim every what: Measure {
    @tally(what) == capped(
      what,
      (old self).tally(what)
        + sizes.in_slot(@contents, what, shape, slot, 0, reach(@contents, is_whole)),
    )
  }

  claim never panics except ["deep recursion"]

  match shape {
    :bool | :integer(_) | :float => {}
    :text | :bytes => @add_string(@contents.reference(slot))
    :record(record) => @add_record(record, @contents.reference(slot), is_whole)
    :list(list) => @add_list(list, @contents.reference(slot), is_whole)
  }
}

inline fn Meter.add_string(edit self, number: u32) {
  proved require number < valid.string_count(@contents)
  proved require @tally(:body) <= max_message_size
  claim @contents == old @contents and @part == old @part
  claim every what: Measure {
    @tally(what)
      == capped(what, (old self).tally(what) + Int(what is :uses_of(used) and used == number))
  }

  claim never panics

  if @last_part_by_string[number] == @part { return }
  proof sizes.table_is_no_larger(@contents, @is_used(), @last_part_by_string.size)
  proof sizes.table_gains_a_string(@contents, @is_used(), number, @last_part_by_string.size)
  prove valid.has_string(@contents, number)
  @last_part_by_string[number] = @part
  prove @is_used() == (old self).is_used().with_item_at(number, true)
  @size += string_entry_size(@contents.string(number).size)
}

// Counts the bytes of a record or a list.
inline fn Meter.add_room(edit self, size: Size) {
  proved require @tally(:body) + size <= max_message_size
  claim @contents == old @contents and @part == old @part
  claim every what: Measure {
    @tally(what) == (old self).tally(what) + sizes.room(what, size)
  }

  claim never panics

  proof sizes.table_is_no_larger(@contents, @is_used(), @last_part_by_string.size)
  @size += size
}

// Counts what `count` slots in a row lead to.
inline fn Meter.add_run(edit self, shape: Shape, first_slot: Size, count: Size, is_whole: Bool) {
  spec end = reach(old @contents, is_whole)
  proved require valid.is_valid_run(@contents, shape, first_slot, count)
  proved require @tally(:body) + sizes.in_run(@contents, :body, shape, first_slot, count, 0, end)
    <= max_message_size
  claim @contents == old @contents and @part == old @part
  claim every what: Measure {
    @tally(what) == capped(
      what,
      (old self).tally(what) + sizes.in_run(@contents, what, shape, first_slot, count, 0, end),
    )
  }

  claim never panics except ["deep recursion"]

  if shape.is_inline() {
    prove every what: Measure {
      sizes.in_run(@contents, what, shape, first_slot, count, 0, end) == 0
    } by {
      sizes.run_grows(@contents, what, shape, first_slot, 0, count, 0, end)
    }

    return
  }

  for index in 0..count {
    invariant every what: Measure {
      @tally(what) == capped(
        what,
        (old self).tally(what) + sizes.in_run(@contents, what, shape, first_slot, index, 0, end),
      )
    }

    prove valid.is_valid_in_run(@contents, shape, first_slot, index)
    proof sizes.run_grows(@contents, :body, shape, first_slot, index + 1, count, 0, end)
    @add_slot(shape, first_slot + 4 * index, is_whole)
  }
}
