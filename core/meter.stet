// Adds up the exact size of a part, as things are put in it.

import ./header { header_size }
import ./layout { empty_string_table_size, max_message_size, string_entry_size }
import ./message { Contents }
import ./schema { ListShape, RecordShape, Shape }
import ./sizes { Excerpt, Measure, capped }
import ./valid

internal type Meter {
  internal readonly contents: Contents,
  internal readonly size: Int = 0,
  // Parts are numbered from 1. A string is paid for only if this part hasn't used it yet.
  internal readonly part: u32 = 0,
  last_part_by_string: List<u32>,
}
  claim valid.has_string_table(@contents)
    and @last_part_by_string.size == valid.string_count(@contents)
  claim every part in @last_part_by_string { part <= @part }

// Whether this part has each string.
internal spec fn Meter.is_used(self) -> [Bool] { @last_part_by_string.map(part => part == @part) }

internal spec fn Meter.table_size(self) -> Int {
  sizes.table_size(@contents, @is_used(), @last_part_by_string.size)
}

internal spec fn Meter.tally(self, what: Measure) -> Int {
  sizes.tally(what, @size - header_size - @table_size(), @is_used())
}

// Whether this is the same part as it was earlier, with an amount added to each measure.
internal spec fn Meter.has_gained(self, earlier: Meter, amount: fn(Measure) -> Int) -> Bool {
  @contents == earlier.contents and @part == earlier.part and every what: Measure {
    @tally(what) == capped(what, earlier.tally(what) + amount(what))
  }
}

// The meter adds something either whole, or with its divisible lists empty.
internal spec fn form_of(contents: Contents, is_whole: Bool) -> Excerpt {
  if is_whole { sizes.whole(contents) } else { sizes.bare(contents) }
}

// Returns what `add_items` adds to a measure.
internal spec fn cost(
  contents: Contents,
  what: Measure,
  list: ListShape,
  at: Int,
  start: Int,
  end: Int,
  present: Int,
) -> Int {
  claim if 0 <= present and start <= end { result >= 0 }

  count = end - start
  sizes.room(what, valid.list_size(list, present + count) - valid.list_size(list, present))
    + form_of(contents, count > 1).in_run(what, list.item, valid.item_slot(list, at, start), count)
}

internal fn Meter.new(contents: Contents) -> Meter {
  proved require valid.has_string_table(contents)
  claim result.contents == contents and result.part == 0

  Meter { contents, last_part_by_string: List.filled(contents.string_count(), u32(0)) }
}

// Starts a part that has only the outermost record, with its divisible lists empty.
internal fn Meter.start_part(edit self, root: RecordShape) {
  proved require valid.is_valid_record(@contents, root, header_size) and @part < max_message_size
  claim @contents == old @contents and @part == old @part + 1
  claim every what: Measure {
    @tally(what) == capped(what, sizes.bare(@contents).in_all(what, root))
  }

  claim never panics except ["deep recursion"]

  @part += 1
  @size = header_size + empty_string_table_size
  proof sizes.table_is_empty(@contents, @is_used(), @last_part_by_string.size)
  proof sizes.body_in_members(sizes.bare(@contents), root, header_size, root.members.size)
  proof valid.members_are_in_order(@contents, root, header_size, 0, root.members.size)
  @add_record(root, header_size, is_whole: false)
}

// Adds the items from `start` to `end` to a divisible list that has `present` items in this part so
// far. A lone item's own divisible lists are left empty. Several items are a run that can't be cut,
// so they're added with all that's inside them.
internal inline fn Meter.add_items(
  edit self,
  list: ListShape,
  at: Size,
  start: Size,
  end: Size,
  present: Size,
) {
  proved require valid.is_valid_list(@contents, list, at)
    and present <= start < end <= valid.word(@contents, at)
  proved require @tally(:body) + cost(@contents, :body, list, at, start, end, present)
    <= max_message_size
  claim @has_gained(old self, what => cost(@contents, what, list, at, start, end, present))

  claim never panics except ["deep recursion"]

  count = end - start
  proof valid.items_are_a_run(@contents, list, at, start, count)
  @add_room(list.size(present + count) - list.size(present))
  @add_run(list.item, list.slot(at, start), count, count > 1)
}

fn Meter.add_record(edit self, record: RecordShape, at: Size, is_whole: Bool) {
  proved require valid.is_valid_record(@contents, record, at)
  proved require @tally(:body)
      + form_of(@contents, is_whole).in_members(:body, record, at, record.members.size)
    <= max_message_size
  claim @has_gained(
    old self,
    what => form_of(@contents, is_whole).in_members(what, record, at, record.members.size),
  )

  claim never panics except ["deep recursion"]

  spec form = form_of(@contents, is_whole)
  proof sizes.members_grow(form, :body, record, at, 0)
  @add_room(record.size)
  for index, member in record.members {
    invariant @has_gained(old self, what => form.in_members(what, record, at, index))

    proof sizes.members_grow(form, :body, record, at, index + 1)
    @add_slot(member.shape, at + member.offset, is_whole)
  }
}

fn Meter.add_list(edit self, list: ListShape, at: Size, is_whole: Bool) {
  proved require valid.is_valid_list(@contents, list, at)
  proved require @tally(:body) + form_of(@contents, is_whole).in_list(:body, list, at)
    <= max_message_size
  claim @has_gained(old self, what => form_of(@contents, is_whole).in_list(what, list, at))

  claim never panics except ["deep recursion"]

  count = if is_whole or not list.is_divisible { list.span(@contents.bytes, at).count } else { 0 }
  spec form = form_of(@contents, is_whole)
  prove every index in 0..valid.word(@contents, at) {
    form.keeps(list, at, index) == (index < count)
  } by {
    valid.item_is_inside(@contents, list, at, index)
  }

  proof valid.items_are_a_run(@contents, list, at, 0, count)
  prove every what: Measure {
    form.in_list(what, list, at)
      == sizes.room(what, valid.list_size(list, count))
        + form.in_run(what, list.item, valid.item_slot(list, at, 0), count)
  } by {
    sizes.kept_items_are_a_run(form, what, list, at, 0, count, valid.word(@contents, at))
  }

  @add_room(list.size(count))
  @add_run(list.item, list.slot(at, 0), count, is_whole)
}

// Adds what a slot refers to. The slot itself was counted with its record or list.
inline fn Meter.add_slot(edit self, shape: Shape, slot: Size, is_whole: Bool) {
  proved require valid.is_valid_slot(@contents, shape, slot)
  proved require @tally(:body) + form_of(@contents, is_whole).in_slot(:body, shape, slot)
    <= max_message_size
  claim @has_gained(old self, what => form_of(@contents, is_whole).in_slot(what, shape, slot))

  claim never panics except ["deep recursion"]

  match shape {
    :bool | :integer(_) | :float => {}
    :text | :bytes => @add_string(@contents.reference(slot))
    :record(record) => @add_record(record, @contents.reference(slot), is_whole)
    :list(list) => @add_list(list, @contents.reference(slot), is_whole)
  }
}

inline fn Meter.add_string(edit self, number: u32) {
  proved require number < valid.string_count(@contents)
  proved require @tally(:body) <= max_message_size
  claim @has_gained(old self, what => Int(what is :uses_of(used) and used == number))

  claim never panics

  if @last_part_by_string[number] == @part { return }
  proof sizes.table_is_no_larger(@contents, @is_used(), @last_part_by_string.size)
  proof sizes.table_gains_a_string(@contents, @is_used(), number, @last_part_by_string.size)
  @last_part_by_string[number] = @part
  @size += string_entry_size(@contents.string(number).size)
}

// Counts the bytes of a record or a list.
inline fn Meter.add_room(edit self, size: Size) {
  proved require @tally(:body) + size <= max_message_size
  claim @has_gained(old self, what => sizes.room(what, size))

  claim never panics

  @size += size
}

// Counts what `count` slots in a row lead to.
inline fn Meter.add_run(edit self, shape: Shape, first_slot: Size, count: Size, is_whole: Bool) {
  spec form = form_of(old @contents, is_whole)
  proved require valid.is_valid_run(@contents, shape, first_slot, count)
  proved require @tally(:body) + form.in_run(:body, shape, first_slot, count) <= max_message_size
  claim @has_gained(old self, what => form.in_run(what, shape, first_slot, count))

  claim never panics except ["deep recursion"]

  if shape.is_inline() { return }
  for index in 0..count {
    invariant @has_gained(old self, what => form.in_run(what, shape, first_slot, index))

    proof sizes.run_grows(form, :body, shape, first_slot, index + 1, count)
    @add_slot(shape, first_slot + 4 * index, is_whole)
  }
}
