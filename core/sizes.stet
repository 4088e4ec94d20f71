// Says how large the part between two cuts is, by the format alone. None of this runs.
//
// The planner and the slicer are each proved to arrive at this size, in their own ways.

part sizes_lemmas

import ./cut { is_between }
import ./header { header_size }
import ./message { Contents }
import ./schema { ListShape, RecordShape, Shape }
import ./valid { end_of, item_end, item_slot, item_start, list_size, word }

// A part has a header, its records and lists, and a table with each string that those use.
internal spec fn part_size(message: Contents, root: RecordShape, start: Int, end: Int) -> Int {
  count = valid.string_count(message)
  is_used =
    range_list(0, count).map(number => in_part(message, :uses_of(number), root, start, end) > 0)
  header_size + in_part(message, :body, root, start, end) + table_size(message, is_used, count)
}

// Returns the size of a table that has those of the first `count` strings that are used.
internal spec fn table_size(message: Contents, is_used: [Bool], count: Int) -> Int {
  if not 0 < count <= is_used.size { return 4 }
  table_size(message, is_used, count - 1)
    + if is_used[count - 1] { entry_size(message, count - 1) } else { 0 }
}

// A string takes its bytes, and an offset.
internal spec fn entry_size(message: Contents, number: Int) -> Int {
  4 + valid.string_start(message, number + 1) - valid.string_start(message, number)
}

// What's being added up: the bytes of records and lists, or the slots that hold one string.
internal spec type Measure = body | uses_of(Int)

// Returns what some bytes of a record or a list add to a measure.
internal spec fn room(what: Measure, size: Int) -> Int {
  if what is :body { size } else { 0 }
}

// A string is stored once, however often it's used. So code only keeps track of whether it is.
internal spec fn capped(what: Measure, amount: Int) -> Int {
  if what is :body { amount } else { min(amount, 1) }
}

// Returns a measure of a part that has `body` bytes of records and lists, and these strings.
internal spec fn tally(what: Measure, body: Int, is_used: [Bool]) -> Int {
  match what {
    :body => body
    :uses_of(number) => Int(0 <= number < is_used.size and is_used[number])
  }
}

// Each of the functions below adds up a measure, over what a part has of something.

internal spec fn in_part(
  message: Contents,
  what: Measure,
  root: RecordShape,
  start: Int,
  end: Int,
) -> Int {
  in_members(message, what, root, header_size, root.members.size, start, end)
}

// This is for what a slot leads to. The slot itself is counted with its record or list.
internal spec fn in_slot(
  message: Contents,
  what: Measure,
  shape: Shape,
  slot: Int,
  start: Int,
  end: Int,
) -> Int {
  claim result >= 0

  at = word(message, slot)
  match shape {
    :bool | :integer(_) | :float => 0
    :text | :bytes => Int(what is :uses_of(number) and number == at)
    :record(record) => in_members(message, what, record, at, record.members.size, start, end)
    :list(list) => in_list(message, what, list, at, start, end)
  }
}

// This is for a record and its first `count` members.
internal spec fn in_members(
  message: Contents,
  what: Measure,
  record: RecordShape,
  at: Int,
  count: Int,
  start: Int,
  end: Int,
) -> Int {
  claim result >= 0

  if not 0 < count <= record.members.size { return room(what, record.size) }
  member = record.members[count - 1]
  in_members(message, what, record, at, count - 1, start, end)
    + in_slot(message, what, member.shape, at + member.offset, start, end)
}

internal spec fn in_list(
  message: Contents,
  what: Measure,
  list: ListShape,
  at: Int,
  start: Int,
  end: Int,
) -> Int {
  claim result >= 0

  count = word(message, at)
  room(what, list_size(list, kept_count(message, list, at, count, start, end)))
    + in_items(message, what, list, at, count, start, end)
}

// This is for a list's first `count` items.
internal spec fn in_items(
  message: Contents,
  what: Measure,
  list: ListShape,
  at: Int,
  count: Int,
  start: Int,
  end: Int,
) -> Int {
  claim result >= 0

  if count <= 0 { return 0 }
  in_items(message, what, list, at, count - 1, start, end)
    + if is_kept(message, list, at, count - 1, start, end) {
      in_slot(message, what, list.item, item_slot(list, at, count - 1), start, end)
    } else {
      0
    }
}

// This is for `count` slots in a row.
internal spec fn in_run(
  message: Contents,
  what: Measure,
  shape: Shape,
  first_slot: Int,
  count: Int,
  start: Int,
  end: Int,
) -> Int {
  claim result >= 0

  if count <= 0 { return 0 }
  in_run(message, what, shape, first_slot, count - 1, start, end)
    + in_slot(message, what, shape, first_slot + (count - 1) * shape.width(), start, end)
}

// Whether a part that has a list has this item of it.
internal spec fn is_kept(
  message: Contents,
  list: ListShape,
  at: Int,
  index: Int,
  start: Int,
  end: Int,
) -> Bool {
  not list.is_divisible or is_between(message, list, at, index, start, end)
}

internal spec fn kept_count(
  message: Contents,
  list: ListShape,
  at: Int,
  count: Int,
  start: Int,
  end: Int,
) -> Int {
  claim 0 <= result <= max(count, 0)

  if count <= 0 { return 0 }
  kept_count(message, list, at, count - 1, start, end)
    + Int(is_kept(message, list, at, count - 1, start, end))
}
