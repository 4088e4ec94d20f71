part of sizes

// Only the cuts that fall inside something matter to it

// Whether two parts have the same items, of those that lie from `low` to `high`.
internal spec fn agree_on(
  low: Int,
  high: Int,
  start: Int,
  end: Int,
  start2: Int,
  end2: Int,
) -> Bool {
  ((end <= low or start >= high) and (end2 <= low or start2 >= high))
    or (max(start, low) == max(start2, low) and min(end, high) == min(end2, high))
}

internal proof fn same_in_slot(
  message: Contents,
  what: Measure,
  shape: Shape,
  slot: Int,
  start: Int,
  end: Int,
  start2: Int,
  end2: Int,
) {
  spec at = word(message, slot)

  require valid.is_valid_slot(message, shape, slot)
  require not shape.can_be_cut()
    or agree_on(at, end_of(message, shape, at), start, end, start2, end2)

  claim in_slot(message, what, shape, slot, start, end)
    == in_slot(message, what, shape, slot, start2, end2)

  if shape is :record(record) {
    same_in_members(message, what, record, at, record.members.size, start, end, start2, end2)
  }

  if shape is :list(list) {
    same_in_items(message, what, list, at, word(message, at), start, end, start2, end2)
  }
}

internal proof fn same_in_members(
  message: Contents,
  what: Measure,
  record: RecordShape,
  at: Int,
  count: Int,
  start: Int,
  end: Int,
  start2: Int,
  end2: Int,
) {
  require valid.is_valid_record(message, record, at), 0 <= count <= record.members.size
  require not record.can_be_cut
    or agree_on(at + 1, valid.members_end(message, record, at, count), start, end, start2, end2)
  claim in_members(message, what, record, at, count, start, end)
    == in_members(message, what, record, at, count, start2, end2)

  if count > 0 {
    valid.member_is_inside(message, record, at, count - 1)
    same_in_members(message, what, record, at, count - 1, start, end, start2, end2)
    member = record.members[count - 1]
    same_in_slot(message, what, member.shape, at + member.offset, start, end, start2, end2)
  }
}

internal proof fn same_in_items(
  message: Contents,
  what: Measure,
  list: ListShape,
  at: Int,
  count: Int,
  start: Int,
  end: Int,
  start2: Int,
  end2: Int,
) {
  require valid.is_valid_list(message, list, at), 0 <= count <= word(message, at)
  require not list.can_be_cut
    or count == 0
    or agree_on(at + 1, item_end(message, list, at, count - 1), start, end, start2, end2)
  claim in_items(message, what, list, at, count, start, end)
    == in_items(message, what, list, at, count, start2, end2)
  claim kept_count(message, list, at, count, start, end)
    == kept_count(message, list, at, count, start2, end2)

  if count > 0 {
    valid.item_is_inside(message, list, at, count - 1)
    valid.items_are_apart(message, list, at, max(count - 2, 0), count - 1)
    same_in_items(message, what, list, at, count - 1, start, end, start2, end2)
    same_in_slot(message, what, list.item, item_slot(list, at, count - 1), start, end, start2, end2)
  }
}

// A part has no more of something than the message does, and has it all if no cut is inside

// Returns the bytes that a slot leads to in the whole message.
internal spec fn extent(message: Contents, shape: Shape, slot: Int) -> Int {
  end_of(message, shape, word(message, slot)) - word(message, slot)
}

internal proof fn body_in_slot(message: Contents, shape: Shape, slot: Int, start: Int, end: Int) {
  spec body = in_slot(message, :body, shape, slot, start, end)

  require valid.is_valid_slot(message, shape, slot)

  claim body <= extent(message, shape, slot)
  claim if start == 0 and end >= message.bytes.size { body == extent(message, shape, slot) }

  at = word(message, slot)
  if shape is :record(record) {
    body_in_members(message, record, at, record.members.size, start, end)
  }

  if shape is :list(list) {
    body_in_items(message, list, at, word(message, at), start, end)
  }
}

internal proof fn body_in_members(
  message: Contents,
  record: RecordShape,
  at: Int,
  count: Int,
  start: Int,
  end: Int,
) {
  spec body = in_members(message, :body, record, at, count, start, end)
  spec whole = valid.members_end(message, record, at, count) - at

  require valid.is_valid_record(message, record, at), 0 <= count <= record.members.size

  claim body <= whole
  claim if start == 0 and end >= message.bytes.size { body == whole }

  if count > 0 {
    valid.member_is_inside(message, record, at, count - 1)
    body_in_members(message, record, at, count - 1, start, end)
    member = record.members[count - 1]
    body_in_slot(message, member.shape, at + member.offset, start, end)
  }
}

internal proof fn body_in_items(
  message: Contents,
  list: ListShape,
  at: Int,
  count: Int,
  start: Int,
  end: Int,
) {
  spec body = in_items(message, :body, list, at, count, start, end)
  spec whole = valid.items_end(message, list, at, count) - valid.items_end(message, list, at, 0)

  require valid.is_valid_list(message, list, at), 0 <= count <= word(message, at)

  claim body <= whole
  claim if start == 0 and end >= message.bytes.size {
    body == whole and kept_count(message, list, at, count, start, end) == count
  }

  if count > 0 {
    valid.item_is_inside(message, list, at, count - 1)
    valid.items_are_apart(message, list, at, count - 1, count - 1)
    body_in_items(message, list, at, count - 1, start, end)
    body_in_slot(message, list.item, item_slot(list, at, count - 1), start, end)
  }
}

internal proof fn body_in_run(
  message: Contents,
  shape: Shape,
  first_slot: Int,
  count: Int,
  start: Int,
  end: Int,
) {
  spec body = in_run(message, :body, shape, first_slot, count, start, end)
  spec whole = if count > 0 and shape.is_container() {
    end_of(message, shape, word(message, first_slot + 4 * (count - 1))) - word(message, first_slot)
  } else {
    0
  }

  require valid.is_valid_run(message, shape, first_slot, count)

  claim body <= whole <= message.string_table_at
  claim if start == 0 and end >= message.bytes.size { body == whole }

  decreases count

  if count > 0 {
    prove valid.is_valid_in_run(message, shape, first_slot, count - 1)
    if shape.is_container() { valid.run_is_in_order(message, shape, first_slot, count, 0) }
    body_in_run(message, shape, first_slot, count - 1, start, end)
    body_in_slot(message, shape, first_slot + (count - 1) * shape.width(), start, end)
  }
}

// The items that a part keeps are a run

internal proof fn kept_items_are_a_run(
  message: Contents,
  what: Measure,
  list: ListShape,
  at: Int,
  first: Int,
  kept: Int,
  count: Int,
  start: Int,
  end: Int,
) {
  spec so_far = max(0, min(count - first, kept))

  require 0 <= first, 0 <= kept, 0 <= count
  require every index in 0..count {
    is_kept(message, list, at, index, start, end) == (first <= index < first + kept)
  }

  claim kept_count(message, list, at, count, start, end) == so_far
  claim in_items(message, what, list, at, count, start, end)
    == in_run(message, what, list.item, item_slot(list, at, first), so_far, start, end)

  decreases count

  if count > 0 {
    kept_items_are_a_run(message, what, list, at, first, kept, count - 1, start, end)
  }
}

internal proof fn same_in_run(
  message: Contents,
  what: Measure,
  shape: Shape,
  first_slot: Int,
  count: Int,
  start: Int,
  end: Int,
  start2: Int,
  end2: Int,
) {
  require valid.is_valid_run(message, shape, first_slot, count), not shape.can_be_cut()
  claim in_run(message, what, shape, first_slot, count, start, end)
    == in_run(message, what, shape, first_slot, count, start2, end2)
  decreases count

  if count > 0 {
    prove valid.is_valid_in_run(message, shape, first_slot, count - 1)
    same_in_run(message, what, shape, first_slot, count - 1, start, end, start2, end2)
    same_in_slot(
      message,
      what,
      shape,
      first_slot + (count - 1) * shape.width(),
      start,
      end,
      start2,
      end2,
    )
  }
}

// The string table

internal proof fn table_is_no_larger(message: Contents, is_used: [Bool], count: Int) {
  require valid.has_string_table(message), 0 <= count <= is_used.size == valid.string_count(message)
  claim 4
    <= table_size(message, is_used, count)
    <= 4 + 4 * count + valid.string_start(message, count) - valid.string_start(message, 0)
  claim table_size(message, is_used, count) <= message.bytes.size - message.string_table_at
  claim table_size(message, is_used, count) >= 4 + 4 * is_used[..count].count(flag => flag)
  decreases count

  if count > 0 {
    prove valid.has_string(message, count - 1)
    table_is_no_larger(message, is_used, count - 1)
  }
}

internal proof fn table_gains_a_string(
  message: Contents,
  is_used: [Bool],
  number: Int,
  count: Int,
) {
  require 0 <= number < is_used.size, not is_used[number], 0 <= count <= is_used.size
  claim table_size(message, is_used.with_item_at(number, true), count)
    == table_size(message, is_used, count)
      + if number < count { entry_size(message, number) } else { 0 }
  decreases count

  if count > 0 { table_gains_a_string(message, is_used, number, count - 1) }
}

internal proof fn table_is_empty(message: Contents, is_used: [Bool], count: Int) {
  require every flag in is_used { not flag }
  claim table_size(message, is_used, count) == 4
}

// A count of the bytes and the strings that agrees with every measure gives the part's size.
internal proof fn tallies_give_the_size(
  message: Contents,
  root: RecordShape,
  start: Int,
  end: Int,
  body: Int,
  is_used: [Bool],
) {
  require is_used.size == valid.string_count(message)
  require every what: Measure {
    tally(what, body, is_used) == capped(what, in_part(message, what, root, start, end))
  }

  claim part_size(message, root, start, end)
    == header_size + body + table_size(message, is_used, is_used.size)

  prove tally(:body, body, is_used) == in_part(message, :body, root, start, end)
  prove every number in 0..is_used.size {
    is_used[number] == (in_part(message, :uses_of(number), root, start, end) > 0)
  } by {
    prove tally(:uses_of(number), body, is_used)
      == capped(:uses_of(number), in_part(message, :uses_of(number), root, start, end))
  }

  prove is_used == range_list(0, is_used.size)
    .map(number => in_part(message, :uses_of(number), root, start, end) > 0)
}

// Nothing takes away from a measure

internal proof fn run_grows(
  message: Contents,
  what: Measure,
  shape: Shape,
  first_slot: Int,
  fewer: Int,
  more: Int,
  start: Int,
  end: Int,
) {
  require fewer <= more
  claim in_run(message, what, shape, first_slot, fewer, start, end)
    <= in_run(message, what, shape, first_slot, more, start, end)
  claim if shape.is_inline() {
    in_run(message, what, shape, first_slot, more, start, end) == 0
  }
}

internal proof fn members_grow(
  message: Contents,
  what: Measure,
  record: RecordShape,
  at: Int,
  fewer: Int,
  start: Int,
  end: Int,
) {
  require 0 <= fewer <= record.members.size
  claim in_members(message, what, record, at, fewer, start, end)
    <= in_members(message, what, record, at, record.members.size, start, end)
  decreases record.members.size - fewer

  if fewer < record.members.size {
    members_grow(message, what, record, at, fewer + 1, start, end)
  }
}
