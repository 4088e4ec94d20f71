// How an excerpt's measures depend on its cuts.

part of sizes

// Only the cuts that fall inside something matter to it

// Whether two parts have the same items, of those that lie from `low` to `high`.
internal spec fn agree_on(a: Excerpt, b: Excerpt, low: Int, high: Int) -> Bool {
  ((a.end <= low or a.start >= high) and (b.end <= low or b.start >= high))
    or (max(a.start, low) == max(b.start, low) and min(a.end, high) == min(b.end, high))
}

internal proof fn same_in_slot(
  part: Excerpt,
  other: Excerpt,
  what: Measure,
  shape: Shape,
  slot: Int,
) {
  spec message = part.message

  require other.message == part.message

  spec at = word(message, slot)

  require valid.is_valid_slot(message, shape, slot)
  require not shape.can_be_cut() or agree_on(part, other, at + 1, end_of(message, shape, at))

  claim part.in_slot(what, shape, slot) == other.in_slot(what, shape, slot)

  if shape is :record(record) {
    same_in_members(part, other, what, record, at, record.members.size)
  }

  if shape is :list(list) {
    same_in_items(part, other, what, list, at, word(message, at))
  }
}

internal proof fn same_in_members(
  part: Excerpt,
  other: Excerpt,
  what: Measure,
  record: RecordShape,
  at: Int,
  count: Int,
) {
  spec message = part.message

  require other.message == part.message
  require valid.is_valid_record(message, record, at), 0 <= count <= record.members.size
  require not record.can_be_cut
    or agree_on(part, other, at + record.size, valid.members_end(message, record, at, count))

  claim part.in_members(what, record, at, count) == other.in_members(what, record, at, count)

  if count > 0 {
    valid.member_is_inside(message, record, at, count - 1)
    same_in_members(part, other, what, record, at, count - 1)
    member = record.members[count - 1]
    same_in_slot(part, other, what, member.shape, at + member.offset)
  }
}

internal proof fn same_in_items(
  part: Excerpt,
  other: Excerpt,
  what: Measure,
  list: ListShape,
  at: Int,
  count: Int,
) {
  spec message = part.message

  require other.message == part.message
  require valid.is_valid_list(message, list, at), 0 <= count <= word(message, at)
  require not list.can_be_cut
    or count == 0
    or agree_on(
      part,
      other,
      valid.item_edge(message, list, at, 0),
      item_end(message, list, at, count - 1),
    )

  claim part.in_items(what, list, at, count) == other.in_items(what, list, at, count)
  claim part.kept_count(list, at, count) == other.kept_count(list, at, count)

  if count > 0 {
    valid.item_is_inside(message, list, at, count - 1)
    valid.items_are_apart(message, list, at, 0, count - 1)
    same_in_items(part, other, what, list, at, count - 1)
    same_in_slot(part, other, what, list.item, item_slot(list, at, count - 1))
  }
}

// If two parts have the same of all but one member, that's their whole difference.
internal proof fn differ_in_one_member(
  part: Excerpt,
  other: Excerpt,
  what: Measure,
  record: RecordShape,
  at: Int,
  index: Int,
  count: Int,
) {
  spec message = part.message

  require other.message == message,
    valid.is_valid_record(message, record, at),
    0 <= index < count <= record.members.size
  require agree_on(part, other, at + record.size, valid.members_end(message, record, at, index))
  require max(part.end, other.end) <= valid.members_end(message, record, at, index + 1)

  spec member = record.members[index]
  claim part.in_members(what, record, at, count) - other.in_members(what, record, at, count)
    == part.in_slot(what, member.shape, at + member.offset)
      - other.in_slot(what, member.shape, at + member.offset)

  decreases count

  if count == index + 1 {
    same_in_members(part, other, what, record, at, index)
  } else {
    differ_in_one_member(part, other, what, record, at, index, count - 1)
    valid.members_are_in_order(message, record, at, index + 1, count - 1)
    last = record.members[count - 1]
    same_in_slot(part, other, what, last.shape, at + last.offset)
  }
}

// The same goes for an item that both have.
internal proof fn differ_in_one_item(
  part: Excerpt,
  other: Excerpt,
  what: Measure,
  list: ListShape,
  at: Int,
  index: Int,
  count: Int,
) {
  spec message = part.message
  spec slot = item_slot(list, at, index)

  require other.message == message,
    valid.is_valid_list(message, list, at),
    0 <= index < count <= word(message, at)
  require agree_on(
    part,
    other,
    valid.item_edge(message, list, at, 0),
    valid.item_edge(message, list, at, index),
  )
  require max(part.end, other.end) <= item_end(message, list, at, index)
  require part.keeps(list, at, index), other.keeps(list, at, index)

  claim part.kept_count(list, at, count) == other.kept_count(list, at, count)
  claim part.in_items(what, list, at, count) - other.in_items(what, list, at, count)
    == part.in_slot(what, list.item, slot) - other.in_slot(what, list.item, slot)

  decreases count

  if count == index + 1 {
    same_in_items(part, other, what, list, at, index)

    // An entry can't be cut, so it's the same in both.
    prove if list.table is not none {
      part.in_slot(what, list.item, slot) == other.in_slot(what, list.item, slot)
    } by {
      valid.item_is_inside(message, list, at, index)
    }
  } else {
    differ_in_one_item(part, other, what, list, at, index, count - 1)
    valid.item_is_inside(message, list, at, count - 1)
    valid.items_are_apart(message, list, at, index, count - 1)
    same_in_slot(part, other, what, list.item, item_slot(list, at, count - 1))
  }
}

// A part has no more of something than the message does, and has it all if no cut is inside

// Returns the bytes that a slot leads to in the whole message.
internal spec fn extent(message: Contents, shape: Shape, slot: Int) -> Int {
  end_of(message, shape, word(message, slot)) - word(message, slot)
}

internal proof fn body_in_slot(part: Excerpt, shape: Shape, slot: Int) {
  spec message = part.message
  spec body = part.in_slot(:body, shape, slot)

  require valid.is_valid_slot(message, shape, slot)

  claim body <= extent(message, shape, slot)
  claim if part == whole(message) and not shape.has_tables() {
    body == extent(message, shape, slot)
  }

  at = word(message, slot)
  if shape is :record(record) { body_in_members(part, record, at, record.members.size) }

  if shape is :list(list) { body_in_items(part, list, at, word(message, at)) }
}

internal proof fn body_in_members(part: Excerpt, record: RecordShape, at: Int, count: Int) {
  spec message = part.message
  spec body = part.in_members(:body, record, at, count)
  spec most = valid.members_end(message, record, at, count) - at

  require valid.is_valid_record(message, record, at), 0 <= count <= record.members.size

  claim body <= most
  claim if part == whole(message) and not record.has_tables { body == most }

  if count > 0 {
    body_in_members(part, record, at, count - 1)
    member = record.members[count - 1]
    body_in_slot(part, member.shape, at + member.offset)
  }
}

internal proof fn body_in_items(part: Excerpt, list: ListShape, at: Int, count: Int) {
  spec message = part.message
  spec body = part.in_items(:body, list, at, count)
  spec most = valid.items_end(message, list, at, count) - valid.items_end(message, list, at, 0)

  require valid.is_valid_list(message, list, at), 0 <= count <= word(message, at)

  claim body <= most
  claim if part == whole(message) and list.table is none {
    body == most and part.kept_count(list, at, count) == count
  }

  if count > 0 {
    valid.item_is_inside(message, list, at, count - 1)
    body_in_items(part, list, at, count - 1)
    body_in_slot(part, list.item, item_slot(list, at, count - 1))
  }
}

internal proof fn body_in_run(part: Excerpt, shape: Shape, first_slot: Int, count: Int) {
  spec message = part.message
  spec body = part.in_run(:body, shape, first_slot, count)
  spec most = if count > 0 and shape.is_container() {
    end_of(message, shape, word(message, first_slot + 4 * (count - 1))) - word(message, first_slot)
  } else {
    0
  }

  require valid.is_valid_run(message, shape, first_slot, count)

  claim body <= most <= message.string_pool_at
  claim if part == whole(message) and not shape.has_tables() { body == most }

  decreases count

  if count > 0 {
    body_in_run(part, shape, first_slot, count - 1)
    body_in_slot(part, shape, first_slot + (count - 1) * shape.width())
  }
}

// Empty lists are within any cap

internal proof fn bare_members_are_within(
  message: Contents,
  cap: Int,
  record: RecordShape,
  at: Int,
  count: Int,
) {
  require valid.is_valid_record(message, record, at), 0 <= count <= record.members.size
  claim bare(message).in_members(:over_cap(cap), record, at, count) == 0

  if count > 0 {
    bare_members_are_within(message, cap, record, at, count - 1)
    member = record.members[count - 1]
    bare_slot_is_within(message, cap, member.shape, at + member.offset)
  }
}

proof fn bare_items_are_within(message: Contents, cap: Int, list: ListShape, at: Int, count: Int) {
  require valid.is_valid_list(message, list, at), 0 <= count <= word(message, at)
  claim bare(message).in_items(:over_cap(cap), list, at, count) == 0
  claim if list.is_divisible { bare(message).kept_count(list, at, count) == 0 }

  if count > 0 {
    valid.item_is_inside(message, list, at, count - 1)
    bare_items_are_within(message, cap, list, at, count - 1)
    bare_slot_is_within(message, cap, list.item, item_slot(list, at, count - 1))
  }
}

internal proof fn bare_slot_is_within(message: Contents, cap: Int, shape: Shape, slot: Int) {
  require valid.is_valid_slot(message, shape, slot)
  claim bare(message).in_slot(:over_cap(cap), shape, slot) == 0

  at = word(message, slot)
  if shape is :record(record) {
    bare_members_are_within(message, cap, record, at, record.members.size)
  }

  if shape is :list(list) {
    bare_items_are_within(message, cap, list, at, word(message, at))
  }
}

// What can't be cut has no divisible list.
internal proof fn uncut_run_is_within(
  part: Excerpt,
  cap: Int,
  shape: Shape,
  first_slot: Int,
  count: Int,
) {
  require valid.is_valid_run(part.message, shape, first_slot, count), not shape.can_be_cut()
  claim part.in_run(:over_cap(cap), shape, first_slot, count) == 0

  same_in_run(part, bare(part.message), :over_cap(cap), shape, first_slot, count)
  bare_run_is_within(part.message, cap, shape, first_slot, count)
}

internal proof fn bare_run_is_within(
  message: Contents,
  cap: Int,
  shape: Shape,
  first_slot: Int,
  count: Int,
) {
  require valid.is_valid_run(message, shape, first_slot, count)
  claim bare(message).in_run(:over_cap(cap), shape, first_slot, count) == 0
  decreases count

  if count > 0 {
    bare_run_is_within(message, cap, shape, first_slot, count - 1)
    bare_slot_is_within(message, cap, shape, first_slot + (count - 1) * shape.width())
  }
}

// The items that a part keeps are a run

internal proof fn kept_items_are_a_run(
  part: Excerpt,
  what: Measure,
  list: ListShape,
  at: Int,
  first: Int,
  kept: Int,
  count: Int,
) {
  spec so_far = max(0, min(count - first, kept))

  require 0 <= first, 0 <= kept, 0 <= count
  require every index in 0..count {
    part.keeps(list, at, index) == (first <= index < first + kept)
  }

  claim part.kept_count(list, at, count) == so_far
  claim part.in_items(what, list, at, count) == part.in_span(what, list, at, first, so_far)

  decreases count

  if count > 0 {
    kept_items_are_a_run(part, what, list, at, first, kept, count - 1)
  }
}

internal proof fn same_in_run(
  part: Excerpt,
  other: Excerpt,
  what: Measure,
  shape: Shape,
  first_slot: Int,
  count: Int,
) {
  spec message = part.message

  require other.message == part.message
  require valid.is_valid_run(message, shape, first_slot, count), not shape.can_be_cut()

  claim part.in_run(what, shape, first_slot, count) == other.in_run(what, shape, first_slot, count)

  decreases count

  if count > 0 {
    same_in_run(part, other, what, shape, first_slot, count - 1)
    same_in_slot(part, other, what, shape, first_slot + (count - 1) * shape.width())
  }
}

// The string pool

internal proof fn pool_is_no_larger(message: Contents, is_used: [Bool], count: Int) {
  require valid.has_string_pool(message), 0 <= count <= is_used.size == valid.string_count(message)
  claim 4
    <= pool_size(message, is_used, count)
    <= 4 + 4 * count + valid.string_start(message, count) - valid.string_start(message, 0)
  claim pool_size(message, is_used, count) <= message.bytes.size - message.string_pool_at
  decreases count

  if count > 0 { pool_is_no_larger(message, is_used, count - 1) }
}

internal proof fn pool_gains_a_string(message: Contents, is_used: [Bool], number: Int, count: Int) {
  require 0 <= number < is_used.size, not is_used[number], 0 <= count <= is_used.size
  claim pool_size(message, is_used.with_item_at(number, true), count)
    == pool_size(message, is_used, count)
      + if number < count { string_room(message, number) } else { 0 }
  decreases count

  if count > 0 { pool_gains_a_string(message, is_used, number, count - 1) }
}

internal proof fn pool_is_empty(message: Contents, is_used: [Bool], count: Int) {
  require every flag in is_used { not flag }
  claim pool_size(message, is_used, count) == 4
}

// A count of the bytes and the strings that agrees with every measure gives the part's size.
internal proof fn tallies_give_the_size(
  part: Excerpt,
  root: RecordShape,
  body: Int,
  is_used: [Bool],
) {
  spec message = part.message

  require is_used.size == valid.string_count(message)
  require every what: Measure {
    tally(what, body, is_used) == as_tallied(what, part.with_entries(what, root))
  }

  claim part.size(root)
    == header_size + body + pool_size(message, is_used, is_used.size) + checksum_size
}

// The same goes for a field's weight.
internal proof fn tallies_give_the_weight(
  message: Contents,
  root: RecordShape,
  field: Int,
  body: Int,
  is_used: [Bool],
) {
  require is_used.size == valid.string_count(message)
  require every what: Measure {
    tally(what, body, is_used) == as_tallied(what, in_field(message, what, root, field))
  }

  claim weight(message, root, field)
    == header_size + lone_field_size + body + pool_size(message, is_used, is_used.size)
}

// Nothing takes away from a measure

internal proof fn run_grows(
  part: Excerpt,
  what: Measure,
  shape: Shape,
  first_slot: Int,
  fewer: Int,
  more: Int,
) {
  require fewer <= more
  claim part.in_run(what, shape, first_slot, fewer) <= part.in_run(what, shape, first_slot, more)
}

internal proof fn members_grow(
  part: Excerpt,
  what: Measure,
  record: RecordShape,
  at: Int,
  fewer: Int,
) {
  require 0 <= fewer <= record.members.size
  claim part.in_members(what, record, at, fewer)
    <= part.in_members(what, record, at, record.members.size)
  decreases record.members.size - fewer

  if fewer < record.members.size { members_grow(part, what, record, at, fewer + 1) }
}

// A part that ends later is no smaller

spec fn Excerpt.is_start_of(self, longer: Excerpt) -> Bool {
  @message == longer.message and @start == longer.start and @end <= longer.end
}

internal proof fn longer_is_larger(part: Excerpt, longer: Excerpt, root: RecordShape) {
  require part.is_start_of(longer), valid.has_string_pool(part.message)
  claim part.size(root) <= longer.size(root)
  claim every what: Measure { part.in_all(what, root) <= longer.in_all(what, root) }

  prove every what: Measure { part.in_all(what, root) <= longer.in_all(what, root) } by {
    more_in_members(part, longer, what, root, header_size, root.members.size)
  }

  needs.more_needs_more(part, longer, root)
  (fewer, more) = (needs.entries_of(part, root), needs.entries_of(longer, root))
  prove every what: Measure {
    part.with_entries(what, root) <= longer.with_entries(what, root)
  } by {
    selections.more_in_fields(part.message, what, root, fewer, more, root.members.size)
  }
}

proof fn more_in_slot(part: Excerpt, longer: Excerpt, what: Measure, shape: Shape, slot: Int) {
  require part.is_start_of(longer)
  claim part.in_slot(what, shape, slot) <= longer.in_slot(what, shape, slot)

  at = word(part.message, slot)

  if shape is :list(list) {
    more_in_items(part, longer, what, list, at, word(part.message, at))
  }
}

proof fn more_in_members(
  part: Excerpt,
  longer: Excerpt,
  what: Measure,
  record: RecordShape,
  at: Int,
  count: Int,
) {
  require part.is_start_of(longer), count <= record.members.size
  claim part.in_members(what, record, at, count) <= longer.in_members(what, record, at, count)

  if count > 0 {
    more_in_members(part, longer, what, record, at, count - 1)
    member = record.members[count - 1]
    more_in_slot(part, longer, what, member.shape, at + member.offset)
  }
}

proof fn more_in_items(
  part: Excerpt,
  longer: Excerpt,
  what: Measure,
  list: ListShape,
  at: Int,
  count: Int,
) {
  require part.is_start_of(longer)
  claim part.in_items(what, list, at, count) <= longer.in_items(what, list, at, count)
  claim part.kept_count(list, at, count) <= longer.kept_count(list, at, count)

  if count > 0 {
    more_in_items(part, longer, what, list, at, count - 1)
    more_in_slot(part, longer, what, list.item, item_slot(list, at, count - 1))
  }
}

// What has no reference or table in its type mentions nothing.
internal proof fn slot_has_no_mention(part: Excerpt, mention: Mention, shape: Shape, slot: Int) {
  require not shape.has_references(), not shape.has_tables()
  claim part.in_slot(:mentions(mention), shape, slot) == 0

  at = word(part.message, slot)
  if shape is :list(list) {
    items_have_no_mention(part, mention, list, at, word(part.message, at))
  }
}

proof fn items_have_no_mention(
  part: Excerpt,
  mention: Mention,
  list: ListShape,
  at: Int,
  count: Int,
) {
  require not list.has_references, list.table is none
  claim part.in_items(:mentions(mention), list, at, count) == 0

  if count > 0 {
    items_have_no_mention(part, mention, list, at, count - 1)
    slot_has_no_mention(part, mention, list.item, item_slot(list, at, count - 1))
  }
}
