// Says what some entries add to a part. None of this runs.
//
// A selection has the indexes of some entries, for each of the message's own fields.

part proofs/selections

import ./header { header_size }
import ./message { Contents }
import ./shapes { ListShape, RecordShape }
import ./sizes { Excerpt, Measure, room, whole }
import ./tables { table_at, table_of }
import ./valid { item_slot, items_end, list_size, members_end, word }

// Whether each index is that of an entry, and none is there twice.
internal spec fn is_selection(message: Contents, root: RecordShape, entries: [List<Int>]) -> Bool {
  entries.size == root.members.size and every target, indexes in entries {
    are_entries(indexes, tables.entry_count(message, root, target))
  }
}

internal spec fn are_entries(indexes: [Int], count: Int) -> Bool {
  every later, index in indexes {
    0 <= index < count and every earlier in 0..later { indexes[earlier] != index }
  }
}

// Whether a selection is another one with one more entry.
internal spec fn gains(
  message: Contents,
  root: RecordShape,
  fewer: [List<Int>],
  target: Int,
  index: Int,
  more: [List<Int>],
) -> Bool {
  0 <= target < fewer.size
    and 0 <= index < tables.entry_count(message, root, target)
    and not fewer[target].has(index)
    and more == fewer.with_item_at(target, fewer[target] + [index])
}

internal spec fn indexes_in(entries: [List<Int>], target: Int) -> [Int] {
  if 0 <= target < entries.size { entries[target] } else { [] }
}

// Each function from here on returns what some entries add to a measure.

internal spec fn in_all(
  message: Contents,
  what: Measure,
  root: RecordShape,
  entries: [List<Int>],
) -> Int {
  in_fields(message, what, root, entries, root.members.size)
}

// This is for the first `count` of the message's own fields.
internal spec fn in_fields(
  message: Contents,
  what: Measure,
  root: RecordShape,
  entries: [List<Int>],
  count: Int,
) -> Int {
  claim result >= 0
  claim if every indexes in entries { indexes.size == 0 } { result == 0 }

  if count <= 0 { return 0 }
  in_fields(message, what, root, entries, count - 1)
    + in_field(message, what, root, entries, count - 1)
}

internal spec fn in_field(
  message: Contents,
  what: Measure,
  root: RecordShape,
  entries: [List<Int>],
  target: Int,
) -> Int {
  list = table_of(root, target) else return 0
  in_table(message, what, list, table_at(message, root, target), indexes_in(entries, target))
}

// An entry takes a slot in its table, as well as all that it's made of.
internal spec fn in_table(
  message: Contents,
  what: Measure,
  list: ListShape,
  at: Int,
  indexes: [Int],
) -> Int {
  claim result >= 0 and if indexes.size == 0 { result == 0 }

  count = word(message, at)
  room(what, list_size(list, chosen_count(indexes, count)) - list_size(list, 0))
    + in_entries(message, what, list, at, indexes, count)
}

// This is for those that are among a table's first `count`, without their slots.
spec fn in_entries(
  message: Contents,
  what: Measure,
  list: ListShape,
  at: Int,
  indexes: [Int],
  count: Int,
) -> Int {
  claim result >= 0 and if indexes.size == 0 { result == 0 }

  if count <= 0 { return 0 }
  earlier = in_entries(message, what, list, at, indexes, count - 1)
  if not indexes.has(count - 1) { return earlier }
  earlier + whole(message).in_slot(what, list.item, item_slot(list, at, count - 1))
}

spec fn chosen_count(indexes: [Int], count: Int) -> Int {
  claim 0 <= result <= max(count, 0) and if indexes.size == 0 { result == 0 }

  if count <= 0 {
    0
  } else {
    chosen_count(indexes, count - 1) + Int(indexes.has(count - 1))
  }
}

// This is for one more entry, in a table that has `present` so far.
internal spec fn entry_cost(
  message: Contents,
  what: Measure,
  list: ListShape,
  at: Int,
  index: Int,
  present: Int,
) -> Int {
  claim result >= 0

  room(what, list_size(list, present + 1) - list_size(list, present))
    + whole(message).in_slot(what, list.item, item_slot(list, at, index))
}
