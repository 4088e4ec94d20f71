// How what a selection adds depends on its entries.

part of selections

// One more entry adds just its cost

internal proof fn gain_adds_its_cost(
  message: Contents,
  root: RecordShape,
  fewer: [List<Int>],
  target: Int,
  index: Int,
  more: [List<Int>],
) {
  require is_selection(message, root, fewer), gains(message, root, fewer, target, index, more)
  claim table_of(root, target) is some(list) and every what: Measure {
    in_all(message, what, root, more)
      == in_all(message, what, root, fewer) + entry_cost(
        message,
        what,
        list,
        table_at(message, root, target),
        index,
        fewer[target].size,
      )
  }

  if table_of(root, target) is some(list) {
    at = table_at(message, root, target)
    prove every what: Measure {
      in_all(message, what, root, more)
        == in_all(message, what, root, fewer)
          + entry_cost(message, what, list, at, index, fewer[target].size)
    } by {
      table_gains(message, what, list, at, fewer[target], index)
      differ_in_one_field(message, what, root, fewer, more, target, root.members.size)
    }
  }
}

proof fn differ_in_one_field(
  message: Contents,
  what: Measure,
  root: RecordShape,
  a: [List<Int>],
  b: [List<Int>],
  target: Int,
  count: Int,
) {
  require 0 <= target,
    every other in 0..count {
      other == target or indexes_in(a, other) == indexes_in(b, other)
    }

  claim in_fields(message, what, root, a, count) - in_fields(message, what, root, b, count)
    == if target < count {
      in_field(message, what, root, a, target) - in_field(message, what, root, b, target)
    } else {
      0
    }

  decreases max(count, 0)

  if count > 0 {
    differ_in_one_field(message, what, root, a, b, target, count - 1)
  }
}

proof fn table_gains(
  message: Contents,
  what: Measure,
  list: ListShape,
  at: Int,
  indexes: [Int],
  index: Int,
) {
  require are_entries(indexes, word(message, at)),
    0 <= index < word(message, at),
    not indexes.has(index)
  claim in_table(message, what, list, at, indexes + [index])
    == in_table(message, what, list, at, indexes)
      + entry_cost(message, what, list, at, index, indexes.size)

  all_are_counted(indexes, word(message, at))
  count_gains(indexes, index, word(message, at))
  entries_gain(message, what, list, at, indexes, index, word(message, at))
}

proof fn entries_gain(
  message: Contents,
  what: Measure,
  list: ListShape,
  at: Int,
  indexes: [Int],
  index: Int,
  count: Int,
) {
  require 0 <= index, 0 <= count, not indexes.has(index)
  claim in_entries(message, what, list, at, indexes + [index], count)
    == in_entries(message, what, list, at, indexes, count)
      + if index < count {
        whole(message).in_slot(what, list.item, item_slot(list, at, index))
      } else {
        0
      }

  decreases count

  if count > 0 {
    entries_gain(message, what, list, at, indexes, index, count - 1)
  }
}

proof fn count_gains(indexes: [Int], index: Int, count: Int) {
  require 0 <= index, 0 <= count, not indexes.has(index)
  claim chosen_count(indexes + [index], count) == chosen_count(indexes, count) + Int(index < count)
  decreases count

  if count > 0 { count_gains(indexes, index, count - 1) }
}

internal proof fn all_are_counted(indexes: [Int], count: Int) {
  require 0 <= count, are_entries(indexes, count)
  claim chosen_count(indexes, count) == indexes.size and indexes.size <= count
  decreases indexes.size

  if indexes.last() is some(last) {
    earlier = indexes[..indexes.size - 1]
    all_are_counted(earlier, count)
    count_gains(earlier, last, count)
  }
}

// This is for code that goes through a table's selected entries, and has done some.
internal proof fn next_adds_its_cost(
  message: Contents,
  list: ListShape,
  at: Int,
  indexes: [Int],
  done: Int,
) {
  require are_entries(indexes, word(message, at)), 0 <= done < indexes.size
  claim in_table(message, :body, list, at, indexes[..done + 1]) - list_size(list, done + 1)
    <= in_table(message, :body, list, at, indexes) - list_size(list, indexes.size)
  claim every what: Measure {
    in_table(message, what, list, at, indexes[..done + 1])
      == in_table(message, what, list, at, indexes[..done])
        + entry_cost(message, what, list, at, indexes[done], done)
  } by {
    table_gains(message, what, list, at, indexes[..done], indexes[done])
  }

  all_are_counted(indexes, word(message, at))
}

// More entries add no less, in whatever order they're listed

internal spec fn is_within(
  message: Contents,
  root: RecordShape,
  fewer: [List<Int>],
  more: [List<Int>],
) -> Bool {
  every target in 0..root.members.size {
    every index in 0..tables.entry_count(message, root, target) {
      if indexes_in(fewer, target).has(index) { indexes_in(more, target).has(index) }
    }
  }
}

internal proof fn more_in_fields(
  message: Contents,
  what: Measure,
  root: RecordShape,
  fewer: [List<Int>],
  more: [List<Int>],
  count: Int,
) {
  require is_within(message, root, fewer, more), 0 <= count
  claim in_fields(message, what, root, fewer, count) <= in_fields(message, what, root, more, count)
  decreases count

  if count > 0 {
    more_in_fields(message, what, root, fewer, more, count - 1)
    more_in_field(message, what, root, fewer, more, count - 1)
  }
}

internal proof fn more_in_field(
  message: Contents,
  what: Measure,
  root: RecordShape,
  fewer: [List<Int>],
  more: [List<Int>],
  target: Int,
) {
  require is_within(message, root, fewer, more)
  claim in_field(message, what, root, fewer, target) <= in_field(message, what, root, more, target)

  if table_of(root, target) is some(list) {
    at = table_at(message, root, target)
    more_in_entries(
      message,
      what,
      list,
      at,
      indexes_in(fewer, target),
      indexes_in(more, target),
      word(message, at),
    )
  }
}

proof fn more_in_entries(
  message: Contents,
  what: Measure,
  list: ListShape,
  at: Int,
  fewer: [Int],
  more: [Int],
  count: Int,
) {
  require 0 <= count,
    every index in 0..count {
      if fewer.has(index) { more.has(index) }
    }

  claim chosen_count(fewer, count) <= chosen_count(more, count)
  claim in_entries(message, what, list, at, fewer, count)
    <= in_entries(message, what, list, at, more, count)
  decreases count

  if count > 0 {
    more_in_entries(message, what, list, at, fewer, more, count - 1)
  }
}

internal proof fn fields_grow(
  message: Contents,
  root: RecordShape,
  entries: [List<Int>],
  fewer: Int,
) {
  require 0 <= fewer <= root.members.size
  claim in_fields(message, :body, root, entries, fewer) <= in_all(message, :body, root, entries)
  decreases root.members.size - fewer

  if fewer < root.members.size { fields_grow(message, root, entries, fewer + 1) }
}

// A part and its entries take no more room than the message does

// Returns the bytes that all the entries of the first `count` fields take, with their slots.
internal spec fn most_room(message: Contents, root: RecordShape, count: Int) -> Int {
  if count <= 0 { return 0 }
  list = table_of(root, count - 1) else return most_room(message, root, count - 1)
  at = table_at(message, root, count - 1)
  most_room(message, root, count - 1)
    + items_end(message, list, at, word(message, at))
    - at
    - list_size(list, 0)
}

proof fn body_in_entries(message: Contents, list: ListShape, at: Int, indexes: [Int], count: Int) {
  require valid.is_valid_list(message, list, at), 0 <= count <= word(message, at)
  claim in_entries(message, :body, list, at, indexes, count)
    <= items_end(message, list, at, count) - items_end(message, list, at, 0)
  decreases count

  if count > 0 {
    valid.item_is_inside(message, list, at, count - 1)
    body_in_entries(message, list, at, indexes, count - 1)
    sizes.body_in_slot(whole(message), list.item, item_slot(list, at, count - 1))
  }
}

internal proof fn body_in_fields(
  part: Excerpt,
  root: RecordShape,
  entries: [List<Int>],
  count: Int,
) {
  spec message = part.message

  require valid.is_valid_record(message, root, header_size), 0 <= count <= root.members.size

  claim in_fields(message, :body, root, entries, count) <= most_room(message, root, count)
  claim part.in_members(:body, root, header_size, count) + most_room(message, root, count)
    <= members_end(message, root, header_size, count) - header_size

  decreases count

  if count > 0 {
    body_in_fields(part, root, entries, count - 1)
    valid.member_is_inside(message, root, header_size, count - 1)
    member = root.members[count - 1]
    sizes.body_in_slot(part, member.shape, header_size + member.offset)
    if table_of(root, count - 1) is some(list) {
      at = table_at(message, root, count - 1)
      body_in_entries(message, list, at, indexes_in(entries, count - 1), word(message, at))
    }
  }
}

internal proof fn body_fits(part: Excerpt, root: RecordShape, entries: [List<Int>]) {
  spec most = most_room(part.message, root, root.members.size)

  require valid.is_valid_record(part.message, root, header_size)

  claim 0 <= in_all(part.message, :body, root, entries) <= most
  claim header_size + part.in_all(:body, root) + most <= part.message.string_pool_at

  body_in_fields(part, root, entries, root.members.size)
  valid.members_are_in_order(part.message, root, header_size, 0, root.members.size)
}
