// Says how large the part between two cuts is, by the format alone. None of this runs.
//
// The planner and the slicer are each proved to arrive at this size, in their own ways.

part proofs/sizes

import ./checksum { checksum_size }
import ./cut { is_between }
import ./header { header_size }
import ./layout { lone_field_size }
import ./links { Mention }
import ./message { Contents }
import ./needs
import ./selections
import ./shapes { ListShape, RecordShape, Shape }
import ./tables
import ./valid { end_of, item_end, item_slot, item_start, list_size, word }

// What a message has between two cuts, with its context.
internal spec data Excerpt { message: Contents, start: Int, end: Int }

internal spec fn between(message: Contents, start: Int, end: Int) -> Excerpt {
  Excerpt { message, start, end }
}

internal spec fn whole(message: Contents) -> Excerpt { between(message, 0, message.bytes.size) }

// This has all of its divisible lists empty.
internal spec fn bare(message: Contents) -> Excerpt { between(message, 0, 0) }

// A part has a header, its records and lists, a pool of the strings that they use, and a checksum.
internal spec fn Excerpt.size(self, root: RecordShape) -> Int {
  header_size
    + @with_entries(:body, root)
    + pool_size(@message, @is_used(root), valid.string_count(@message))
    + checksum_size
}

// Whether none of its divisible lists, at any depth, has more items than the cap.
internal spec fn Excerpt.is_within(self, root: RecordShape, cap: Int?) -> Bool {
  if cap is some(most) { @in_all(:over_cap(most), root) == 0 } else { true }
}

spec fn Excerpt.is_used(self, root: RecordShape) -> [Bool] {
  range_list(0, valid.string_count(@message))
    .map(number => @with_entries(:uses_of(number), root) > 0)
}

// Returns a measure of the whole part, which has the entries that it needs.
internal spec fn Excerpt.with_entries(self, what: Measure, root: RecordShape) -> Int {
  @in_all(what, root) + selections.in_all(@message, what, root, needs.entries_of(self, root))
}

// Returns the size of a whole message that has only this field of the outermost record, with its
// divisible lists empty. A table has the entries that the message's own fields need.
internal spec fn weight(message: Contents, root: RecordShape, field: Int) -> Int {
  is_used = range_list(0, valid.string_count(message))
    .map(number => in_field(message, :uses_of(number), root, field) > 0)
  header_size
    + lone_field_size
    + in_field(message, :body, root, field)
    + pool_size(message, is_used, is_used.size)
}

spec fn in_field(message: Contents, what: Measure, root: RecordShape, field: Int) -> Int {
  member = root.members.get(field) else return 0
  bare(message).in_slot(what, member.shape, header_size + member.offset)
    + selections.in_field(message, what, root, needs.entries_of(bare(message), root), field)
}

// Returns the size of a pool that has those of the first `count` strings that are used.
internal spec fn pool_size(message: Contents, is_used: [Bool], count: Int) -> Int {
  if not 0 < count <= is_used.size { return 4 }
  pool_size(message, is_used, count - 1)
    + if is_used[count - 1] { string_room(message, count - 1) } else { 0 }
}

// A string takes its bytes, and an offset.
internal spec fn string_room(message: Contents, number: Int) -> Int {
  4 + valid.string_start(message, number + 1) - valid.string_start(message, number)
}

// Measures

// What's being added up: the bytes of records and lists, the slots that hold one string, the
// times that one reference or entry occurs, or the items by which divisible lists are over a cap.
internal spec type Measure = body | uses_of(Int) | mentions(Mention) | over_cap(Int)

// Returns what some bytes of a record or a list add to a measure.
internal spec fn room(what: Measure, size: Int) -> Int {
  if what is :body { size } else { 0 }
}

// Returns what a list adds to a measure by having this many items. Plain lists and tables have no
// cap.
internal spec fn excess(what: Measure, list: ListShape, count: Int) -> Int {
  if what is :over_cap(cap) and list.is_divisible and list.table is none {
    max(0, count - max(cap, 0))
  } else {
    0
  }
}

// Returns what a tally keeps of an amount. A string is stored once, so a tally only says whether
// it's used. Mentions and items over a cap take no room, so they aren't tallied.
internal spec fn as_tallied(what: Measure, amount: Int) -> Int {
  match what {
    :body => amount
    :uses_of(_) => min(amount, 1)
    :mentions(_) | :over_cap(_) => 0
  }
}

// Returns a measure of a part that has `body` bytes of records and lists, and these strings.
internal spec fn tally(what: Measure, body: Int, is_used: [Bool]) -> Int {
  match what {
    :body => body
    :uses_of(number) => Int(0 <= number < is_used.size and is_used[number])
    :mentions(_) | :over_cap(_) => 0
  }
}

// Each function from here on adds up a measure, over what an excerpt has of something. A table
// counts as empty, apart from a mention of each entry that lies between the cuts.

internal spec fn Excerpt.in_all(self, what: Measure, root: RecordShape) -> Int {
  @in_members(what, root, header_size, root.members.size)
}

// This is for what a slot leads to. The slot itself is counted with its record or list.
internal spec fn Excerpt.in_slot(self, what: Measure, shape: Shape, slot: Int) -> Int {
  claim result >= 0

  if what is :mentions(mention) and not shape.is_container() {
    return Int(mention is :reference(link) and tables.reference_at(@message, shape, slot) == link)
  }

  if shape is :text(_) | :bytes(_) {
    return Int(what is :uses_of(number) and number == word(@message, slot))
  }

  @in_container(what, shape, word(@message, slot))
}

// This is for a record or a list, and all that's inside it.
internal spec fn Excerpt.in_container(self, what: Measure, shape: Shape, at: Int) -> Int {
  claim result >= 0

  match shape {
    :record(record) => @in_members(what, record, at, record.members.size)
    :list(list) => @in_list(what, list, at)
    :bool | :integer(_, _) | :float | :text(_) | :bytes(_) => 0
  }
}

// This is for a record and its first `count` members.
internal spec fn Excerpt.in_members(
  self,
  what: Measure,
  record: RecordShape,
  at: Int,
  count: Int,
) -> Int {
  claim result >= 0

  if not 0 < count <= record.members.size { return room(what, record.size) }
  member = record.members[count - 1]
  @in_members(what, record, at, count - 1) + @in_slot(what, member.shape, at + member.offset)
}

internal spec fn Excerpt.in_list(self, what: Measure, list: ListShape, at: Int) -> Int {
  claim result >= 0

  count = word(@message, at)
  kept = @kept_count(list, at, count)
  room(what, size_with(list, kept)) + excess(what, list, kept) + @in_items(what, list, at, count)
}

// Returns the room that a list takes for this many items.
internal spec fn size_with(list: ListShape, count: Int) -> Int {
  list_size(list, if list.table is none { count } else { 0 })
}

// This is for a list's first `count` items.
internal spec fn Excerpt.in_items(
  self,
  what: Measure,
  list: ListShape,
  at: Int,
  count: Int,
) -> Int {
  claim result >= 0
  claim if (list.item.is_inline() or list.table is not none) and what is not :mentions(_) {
    result == 0
  }

  if count <= 0 { return 0 }
  earlier = @in_items(what, list, at, count - 1)
  if not @keeps(list, at, count - 1) { return earlier }
  if list.table is not none {
    return earlier + as_entry(@message, what, list, at, count - 1)
  }

  earlier + @in_slot(what, list.item, item_slot(list, at, count - 1))
}

spec fn as_entry(message: Contents, what: Measure, list: ListShape, at: Int, index: Int) -> Int {
  Int(what is :mentions(:entry(link)) and tables.entry_link(message, list, at, index) == link)
}

// This is for `count` of a list's items, from `first` on.
internal spec fn Excerpt.in_span(
  self,
  what: Measure,
  list: ListShape,
  at: Int,
  first: Int,
  count: Int,
) -> Int {
  if list.table is not none { return as_entries(@message, what, list, at, first, count) }
  @in_run(what, list.item, item_slot(list, at, first), count)
}

spec fn as_entries(
  message: Contents,
  what: Measure,
  list: ListShape,
  at: Int,
  first: Int,
  count: Int,
) -> Int {
  claim result >= 0
  claim if what is not :mentions(_) { result == 0 }

  if count <= 0 { return 0 }
  as_entries(message, what, list, at, first, count - 1)
    + as_entry(message, what, list, at, first + count - 1)
}

// This is for `count` slots in a row.
internal spec fn Excerpt.in_run(
  self,
  what: Measure,
  shape: Shape,
  first_slot: Int,
  count: Int,
) -> Int {
  claim result >= 0
  claim if shape.is_inline() and what is not :mentions(_) { result == 0 }

  if count <= 0 { return 0 }
  last_slot = first_slot + (count - 1) * shape.width()
  @in_run(what, shape, first_slot, count - 1) + @in_slot(what, shape, last_slot)
}

// Whether the excerpt has this item, if it has the list.
internal spec fn Excerpt.keeps(self, list: ListShape, at: Int, index: Int) -> Bool {
  not list.is_divisible or is_between(@message, list, at, index, @start, @end)
}

// Returns how many it has of a list's first `count` items.
internal spec fn Excerpt.kept_count(self, list: ListShape, at: Int, count: Int) -> Int {
  claim 0 <= result <= max(count, 0)

  if count <= 0 { return 0 }
  @kept_count(list, at, count - 1) + Int(@keeps(list, at, count - 1))
}
