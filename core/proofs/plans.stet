// How a part grows as its end moves through the message.

part of plans

// Returns a measure of the part between two cuts.
internal spec fn total(
  message: Contents,
  root: RecordShape,
  what: Measure,
  start: Int,
  end: Int,
) -> Int {
  between(message, start, end).in_all(what, root)
}

// Whether moving a part's end from one offset to another changes nothing, wherever it starts.
internal spec fn adds_nothing(message: Contents, root: RecordShape, from: Int, to: Int) -> Bool {
  from <= to <= message.string_pool_at and every what: Measure {
    every start in 0..from {
      total(message, root, what, start, to) == total(message, root, what, start, from)
    }
  }
}

// Whether a record or a list is all that matters to a cut inside it. That's so of everything in the
// message that isn't inside a group, and lets the planner's proof look at one level at a time.
internal spec fn is_in_focus(message: Contents, root: RecordShape, shape: Shape, at: Int) -> Bool {
  opaque

  limit = end_of(message, shape, at)
  (every what: Measure {
    every start in 0..limit {
      every end in at + 1..limit + 1 { is_local(message, root, shape, at, what, start, end) }
    }
  }) and every cut in at + 1..limit { is_local_cut(message, root, shape, at, cut) }
}

// Whether a part has what it has on reaching a record or a list, and then only more of that.
spec fn is_local(
  message: Contents,
  root: RecordShape,
  shape: Shape,
  at: Int,
  what: Measure,
  start: Int,
  end: Int,
) -> Bool {
  total(message, root, what, start, end)
    == total(message, root, what, min(start, at), at + 1)
      + between(message, start, end).in_container(what, shape, at)
      - bare(message).in_container(what, shape, at)
}

spec fn is_local_cut(
  message: Contents,
  root: RecordShape,
  shape: Shape,
  at: Int,
  cut: Int,
) -> Bool {
  keeps_groups(message, :record(root), header_size, cut) == keeps_groups(message, shape, at, cut)
    and if ends_an_item(message, :record(root), header_size, cut) {
      ends_an_item(message, shape, at, cut)
    }
}

proof fn use_focus(
  message: Contents,
  root: RecordShape,
  shape: Shape,
  at: Int,
  what: Measure,
  start: Int,
  end: Int,
) {
  require is_in_focus(message, root, shape, at)
  require 0 <= start < end_of(message, shape, at), at < end <= end_of(message, shape, at)
  claim is_local(message, root, shape, at, what, start, end)
}

// Whether the planner can go from a record or a list at `outer` into one that it holds, and finds
// the same context there.
internal spec fn can_enter(
  message: Contents,
  root: RecordShape,
  outer: Int,
  shape: Shape,
  at: Int,
) -> Bool {
  is_in_focus(message, root, shape, at)
    and adds_nothing(message, root, at, at + 1)
    and every what: Measure {
      total(message, root, what, at, at + 1) == total(message, root, what, outer, outer + 1)
    }
}

// The message itself

internal proof fn root_is_in_focus(message: Contents, root: RecordShape) {
  require valid.is_valid_record(message, root, header_size)
  claim is_in_focus(message, root, :record(root), header_size)
  claim every cut in 0..header_size + 1 { not can_stop_at(message, root, cut) } by {
    item_ends_inside(message, :record(root), header_size, cut)
  }

  claim every what: Measure {
    every start in 0..header_size + 1 {
      total(message, root, what, start, header_size + 1) == bare(message).in_all(what, root)
    }
  }

  prove every what: Measure {
    every start in 0..header_size + 1 {
      total(message, root, what, start, header_size + 1) == bare(message).in_all(what, root)
    }
  } by {
    sizes.same_in_members(
      between(message, start, header_size + 1),
      bare(message),
      what,
      root,
      header_size,
      root.members.size,
    )
  }
}

internal proof fn root_ends(message: Contents, root: RecordShape, start: Int) {
  spec end = end_of(message, :record(root), header_size)

  require valid.is_valid_record(message, root, header_size)

  claim every what: Measure {
    total(message, root, what, start, message.bytes.size) == total(message, root, what, start, end)
  }

  claim keeps_groups(message, :record(root), header_size, message.bytes.size)

  valid.container_is_inside(message, :record(root), header_size)
  cut_is_outside(message, :record(root), header_size, message.bytes.size)
  prove every what: Measure {
    total(message, root, what, start, message.bytes.size) == total(message, root, what, start, end)
  } by {
    sizes.same_in_members(
      between(message, start, message.bytes.size),
      between(message, start, end),
      what,
      root,
      header_size,
      root.members.size,
    )
  }
}

// Records

internal proof fn record_starts(
  message: Contents,
  root: RecordShape,
  record: RecordShape,
  at: Int,
) {
  require valid.is_valid_record(message, record, at),
    is_in_focus(message, root, :record(record), at)
  claim adds_nothing(message, root, at + 1, at + record.size)

  valid.members_are_in_order(message, record, at, 0, record.members.size)
  prove every what: Measure {
    every start in 0..at + 1 {
      total(message, root, what, start, at + record.size)
        == total(message, root, what, start, at + 1)
    }
  } by {
    sizes.same_in_members(
      between(message, start, at + 1),
      between(message, start, at + record.size),
      what,
      record,
      at,
      record.members.size,
    )
  }
}

// Moving a part's end within one member changes only what it has of that member.
proof fn end_moves_in_member(
  message: Contents,
  root: RecordShape,
  record: RecordShape,
  at: Int,
  index: Int,
  what: Measure,
  start: Int,
  end: Int,
) {
  require valid.is_valid_record(message, record, at),
    is_in_focus(message, root, :record(record), at),
    0 <= index < record.members.size

  spec member = record.members[index]
  spec first = members_end(message, record, at, index)

  require 0 <= start < members_end(message, record, at, index + 1),
    first <= end <= members_end(message, record, at, index + 1)

  claim total(message, root, what, start, end)
    == total(message, root, what, min(start, first), first)
      + between(message, start, end).in_slot(what, member.shape, at + member.offset)
      - bare(message).in_slot(what, member.shape, at + member.offset)

  valid.member_is_inside(message, record, at, index)
  before = between(message, min(start, first), first)
  use_focus(message, root, :record(record), at, what, start, end)
  use_focus(message, root, :record(record), at, what, before.start, first)
  sizes.differ_in_one_member(
    between(message, start, end),
    before,
    what,
    record,
    at,
    index,
    record.members.size,
  )
  sizes.same_in_slot(before, bare(message), what, member.shape, at + member.offset)
}

internal proof fn member_is_skipped(
  message: Contents,
  root: RecordShape,
  record: RecordShape,
  at: Int,
  index: Int,
) {
  spec from = members_end(message, record, at, index)
  spec to = members_end(message, record, at, index + 1)

  require valid.is_valid_record(message, record, at),
    is_in_focus(message, root, :record(record), at),
    0 <= index < record.members.size
  require not record.members[index].shape.can_be_cut()

  claim adds_nothing(message, root, from, to)

  valid.member_is_inside(message, record, at, index)
  member = record.members[index]
  prove every what: Measure {
    every start in 0..from {
      total(message, root, what, start, to) == total(message, root, what, start, from)
    }
  } by {
    end_moves_in_member(message, root, record, at, index, what, start, to)
    sizes.same_in_slot(
      between(message, start, to),
      bare(message),
      what,
      member.shape,
      at + member.offset,
    )
  }
}

internal proof fn member_is_entered(
  message: Contents,
  root: RecordShape,
  record: RecordShape,
  at: Int,
  index: Int,
) {
  require valid.is_valid_record(message, record, at),
    is_in_focus(message, root, :record(record), at),
    0 <= index < record.members.size

  spec member = record.members[index]
  spec inner = members_end(message, record, at, index)

  require member.shape.can_be_cut()

  claim can_enter(message, root, at, member.shape, inner)

  valid.member_is_inside(message, record, at, index)
  valid.container_is_inside(message, member.shape, inner)
  limit = end_of(message, member.shape, inner)
  prove every what: Measure {
    every start in 0..inner + 1 {
      total(message, root, what, start, inner + 1) == total(message, root, what, start, inner)
    }
  } by {
    end_moves_in_member(message, root, record, at, index, what, start, inner + 1)
    sizes.same_in_slot(
      between(message, start, inner + 1),
      bare(message),
      what,
      member.shape,
      at + member.offset,
    )
  }

  prove every what: Measure {
    total(message, root, what, inner, inner) == total(message, root, what, at, at + 1)
  } by {
    sizes.differ_in_one_member(
      between(message, inner, inner),
      bare(message),
      what,
      record,
      at,
      index,
      record.members.size,
    )
    sizes.same_in_slot(
      between(message, inner, inner),
      bare(message),
      what,
      member.shape,
      at + member.offset,
    )
  }

  prove every what: Measure {
    every start in 0..limit {
      every end in inner + 1..limit + 1 {
        is_local(message, root, member.shape, inner, what, start, end)
      }
    }
  } by {
    end_moves_in_member(message, root, record, at, index, what, start, end)
  }

  prove every cut in inner + 1..limit { is_local_cut(message, root, member.shape, inner, cut) } by {
    cut_is_in_member(message, record, at, index, cut)
    item_ends_in_its_member(message, record, at, cut)
    prove every position, other in record.members {
      position == index
        or not ends_an_item(message, other.shape, word(message, at + other.offset), cut)
    } by {
      if position != index {
        valid.members_are_in_order(
          message,
          record,
          at,
          min(position, index) + 1,
          max(position, index),
        )
      }
    }
  }
}

// Lists

internal proof fn list_starts_and_ends(
  message: Contents,
  root: RecordShape,
  list: ListShape,
  at: Int,
) {
  spec count = word(message, at)
  spec first = item_edge(message, list, at, 0)
  spec last = item_edge(message, list, at, count)
  spec limit = end_of(message, :list(list), at)

  require valid.is_valid_list(message, list, at), is_in_focus(message, root, :list(list), at)

  claim adds_nothing(message, root, at + 1, first) and adds_nothing(message, root, last, limit)

  valid.items_are_in_order(message, list, at, 0, count)
  prove every what: Measure {
    every start in 0..at + 1 {
      total(message, root, what, start, first) == total(message, root, what, start, at + 1)
    }
  } by {
    sizes.same_in_items(
      between(message, start, at + 1),
      between(message, start, first),
      what,
      list,
      at,
      count,
    )
  }

  prove every what: Measure {
    every start in 0..last {
      total(message, root, what, start, limit) == total(message, root, what, start, last)
    }
  } by {
    sizes.same_in_items(
      between(message, start, last),
      between(message, start, limit),
      what,
      list,
      at,
      count,
    )
  }
}

// An item is in focus if its list is, and it isn't in a group.
internal proof fn item_is_in_focus(
  message: Contents,
  root: RecordShape,
  list: ListShape,
  at: Int,
  index: Int,
) {
  spec inner = item_start(message, list, at, index)

  require valid.is_valid_list(message, list, at), is_in_focus(message, root, :list(list), at)
  require list.item.can_be_cut(), is_run(message, list, at, index, index + 1)

  claim is_in_focus(message, root, list.item, inner)

  valid.item_is_inside(message, list, at, index)
  limit = end_of(message, list.item, inner)
  prove every what: Measure {
    every start in 0..limit {
      every end in inner + 1..limit + 1 {
        is_local(message, root, list.item, inner, what, start, end)
      }
    }
  } by {
    end_moves_in_item(message, root, list, at, index, what, start, end)
  }

  prove every cut in inner + 1..limit { is_local_cut(message, root, list.item, inner, cut) } by {
    cut_is_in_item(message, list, at, index, cut)
    item_ends_keep_their_order(message, list, at, index, cut)
  }
}

// Moving a part's end within one item changes only what it has of that item.
proof fn end_moves_in_item(
  message: Contents,
  root: RecordShape,
  list: ListShape,
  at: Int,
  index: Int,
  what: Measure,
  start: Int,
  end: Int,
) {
  spec inner = item_start(message, list, at, index)
  spec limit = item_end(message, list, at, index)

  require valid.is_valid_list(message, list, at), is_in_focus(message, root, :list(list), at)
  require list.item.can_be_cut(),
    0 <= index < word(message, at),
    0 <= start < limit,
    inner < end <= limit

  claim is_local(message, root, list.item, inner, what, start, end)

  valid.item_is_inside(message, list, at, index)
  before = between(message, min(start, inner), inner + 1)
  use_focus(message, root, :list(list), at, what, start, end)
  use_focus(message, root, :list(list), at, what, before.start, before.end)
  sizes.differ_in_one_item(
    between(message, start, end),
    before,
    what,
    list,
    at,
    index,
    word(message, at),
  )
  sizes.same_in_slot(before, bare(message), what, list.item, item_slot(list, at, index))
}

internal proof fn plain_item_is_entered(
  message: Contents,
  root: RecordShape,
  list: ListShape,
  at: Int,
  index: Int,
) {
  spec inner = item_start(message, list, at, index)

  require valid.is_valid_list(message, list, at), is_in_focus(message, root, :list(list), at)
  require not list.is_divisible, list.item.can_be_cut(), 0 <= index < word(message, at)

  claim can_enter(message, root, at, list.item, inner)

  valid.item_is_inside(message, list, at, index)
  valid.container_is_inside(message, list.item, inner)
  item_is_in_focus(message, root, list, at, index)
  (count, slot) = (word(message, at), item_slot(list, at, index))
  prove every what: Measure {
    every start in 0..inner {
      total(message, root, what, start, inner + 1) == total(message, root, what, start, inner)
    }
  } by {
    (before, after) = (between(message, start, inner), between(message, start, inner + 1))
    use_focus(message, root, :list(list), at, what, start, inner)
    use_focus(message, root, :list(list), at, what, start, inner + 1)
    sizes.differ_in_one_item(before, after, what, list, at, index, count)
    sizes.same_in_slot(before, after, what, list.item, slot)
  }

  prove every what: Measure {
    total(message, root, what, inner, inner + 1) == total(message, root, what, at, at + 1)
  } by {
    use_focus(message, root, :list(list), at, what, inner, inner + 1)
    sizes.differ_in_one_item(
      between(message, inner, inner + 1),
      bare(message),
      what,
      list,
      at,
      index,
      count,
    )
  }
}

// Runs

// Whether a part that starts at this cut has none of a list's items before `first`, and has that
// one if it goes on.
internal spec fn starts_with_item(
  message: Contents,
  list: ListShape,
  at: Int,
  cut: Int,
  first: Int,
) -> Bool {
  0 <= first
    and (first == 0 or item_edge(message, list, at, first) <= cut)
    and (first >= word(message, at) or cut < item_edge(message, list, at, first + 1))
}

// Taking in a run adds just what the meter does.
internal proof fn run_is_added(
  message: Contents,
  root: RecordShape,
  list: ListShape,
  at: Int,
  start: Int,
  end: Int,
  cut: Int,
  first: Int,
) {
  spec from = item_start(message, list, at, start)
  spec to = reach(message, list, at, start, end)

  require valid.is_valid_list(message, list, at),
    is_in_focus(message, root, :list(list), at),
    list.is_divisible
  require first <= start < end <= word(message, at),
    0 <= cut <= from,
    starts_with_item(message, list, at, cut, first)

  claim every what: Measure {
    total(message, root, what, cut, to)
      == total(message, root, what, cut, from)
        + cost(message, what, list, at, start, end, start - first)
  }

  valid.items_are_apart(message, list, at, start, end - 1)
  prove every what: Measure {
    total(message, root, what, cut, to)
      == total(message, root, what, cut, from)
        + cost(message, what, list, at, start, end, start - first)
  } by {
    use_focus(message, root, :list(list), at, what, cut, from)
    use_focus(message, root, :list(list), at, what, cut, to)
    run_is_added_to_items(message, what, list, at, start, end, cut, first, word(message, at))
  }
}

// The same, for what the part has of the list's first `count` items.
proof fn run_is_added_to_items(
  message: Contents,
  what: Measure,
  list: ListShape,
  at: Int,
  start: Int,
  end: Int,
  cut: Int,
  first: Int,
  count: Int,
) {
  spec before = between(message, cut, item_start(message, list, at, start))
  spec after = between(message, cut, reach(message, list, at, start, end))
  spec form = meter.form_of(message, end - start > 1)
  spec added = max(0, min(count, end) - start)

  require valid.is_valid_list(message, list, at), list.is_divisible, 0 <= count <= word(message, at)
  require first <= start < end <= word(message, at),
    0 <= cut <= before.end,
    starts_with_item(message, list, at, cut, first)

  claim before.kept_count(list, at, count) == max(0, min(count, start) - first)
  claim after.kept_count(list, at, count) == before.kept_count(list, at, count) + added
  claim after.in_items(what, list, at, count)
    == before.in_items(what, list, at, count) + form.in_span(what, list, at, start, added)

  decreases count

  if count > 0 {
    index = count - 1
    run_is_added_to_items(message, what, list, at, start, end, cut, first, index)
    run_keeps(message, list, at, start, end, cut, first, index)
    valid.item_is_inside(message, list, at, index)
    if index < start {
      sizes.same_in_slot(after, before, what, list.item, item_slot(list, at, index))
    }

    if start <= index < end {
      sizes.same_in_slot(after, form, what, list.item, item_slot(list, at, index))
    }
  }
}

// Where one item lies, compared with a run.
proof fn run_keeps(
  message: Contents,
  list: ListShape,
  at: Int,
  start: Int,
  end: Int,
  cut: Int,
  first: Int,
  index: Int,
) {
  spec from = item_start(message, list, at, start)
  spec to = reach(message, list, at, start, end)

  require valid.is_valid_list(message, list, at), 0 <= index < word(message, at)
  require first <= start < end <= word(message, at), starts_with_item(message, list, at, cut, first)

  claim from < to <= message.bytes.size
  claim (cut < item_end(message, list, at, index)) == (first <= index)
  claim if index < start {
    item_end(message, list, at, index) <= from
  } else {
    from <= item_start(message, list, at, index)
  }

  claim (item_start(message, list, at, index) < to) == (index < end)
  claim item_start(message, list, at, index) < item_end(message, list, at, index)
  claim if end - start > 1 and index < end { item_end(message, list, at, index) <= to }

  valid.item_is_inside(message, list, at, end - 1)
  valid.items_are_apart(message, list, at, start, end - 1)
  valid.items_are_apart(message, list, at, min(index, start), max(index, start))
  valid.items_are_apart(message, list, at, min(index, end - 1), max(index, end - 1))
  valid.items_are_apart(message, list, at, min(index, first), max(index, first))
}

// A lone item adds nothing to a list that's over a cap but itself, since its own lists start empty.
internal proof fn item_starts_within(
  message: Contents,
  cap: Int,
  list: ListShape,
  at: Int,
  index: Int,
) {
  require valid.is_valid_list(message, list, at), 0 <= index < word(message, at)
  claim bare(message).in_span(:over_cap(cap), list, at, index, 1) == 0

  sizes.bare_run_is_within(message, cap, list.item, item_slot(list, at, index), 1)
}

// A cut before a run keeps every group, and the part after it starts with just the list's context.
internal proof fn run_can_start_a_part(
  message: Contents,
  root: RecordShape,
  list: ListShape,
  at: Int,
  start: Int,
) {
  spec cut = item_start(message, list, at, start)

  require valid.is_valid_list(message, list, at),
    is_in_focus(message, root, :list(list), at),
    list.is_divisible
  require 0 <= start < word(message, at), is_boundary(message, list, at, start)

  claim keeps_groups(message, :record(root), header_size, cut)
  claim every what: Measure {
    total(message, root, what, cut, cut) == total(message, root, what, at, at + 1)
  }

  count = word(message, at)
  valid.items_are_apart(message, list, at, start, start)
  prove every index in 0..count {
    not between(message, cut, cut).keeps(list, at, index)
      and not bare(message).keeps(list, at, index)
  } by {
    valid.items_are_apart(message, list, at, min(index, start), max(index, start))
  }

  prove every what: Measure {
    total(message, root, what, cut, cut) == total(message, root, what, at, at + 1)
  } by {
    use_focus(message, root, :list(list), at, what, cut, cut)
    sizes.kept_items_are_a_run(between(message, cut, cut), what, list, at, 0, 0, count)
    sizes.kept_items_are_a_run(bare(message), what, list, at, 0, 0, count)
  }

  cut_is_at_boundary(message, list, at, start)
}

// Groups

proof fn cut_is_outside(message: Contents, shape: Shape, at: Int, cut: Int) {
  require not shape.is_container()
    or (valid.is_valid_container(message, shape, at) and not at < cut < end_of(message, shape, at))
  claim keeps_groups(message, shape, at, cut)

  if shape is :record(record) {
    prove every index, member in record.members {
      keeps_groups(message, member.shape, word(message, at + member.offset), cut)
    } by {
      valid.member_is_inside(message, record, at, index)
      cut_is_outside(message, member.shape, word(message, at + member.offset), cut)
    }
  }

  if shape is :list(list) {
    prove every index in 0..word(message, at) {
      keeps_groups(message, list.item, word(message, item_slot(list, at, index)), cut)
        and at < item_start(message, list, at, index)
        and item_end(message, list, at, index) <= end_of(message, shape, at)
    } by {
      valid.item_is_inside(message, list, at, index)
      cut_is_outside(message, list.item, word(message, item_slot(list, at, index)), cut)
    }
  }
}

proof fn cut_is_in_member(message: Contents, record: RecordShape, at: Int, index: Int, cut: Int) {
  require valid.is_valid_record(message, record, at), 0 <= index < record.members.size
  require members_end(message, record, at, index)
    <= cut
    <= members_end(message, record, at, index + 1)

  spec member = record.members[index]
  claim keeps_groups(message, :record(record), at, cut)
    == keeps_groups(message, member.shape, word(message, at + member.offset), cut)

  prove every position, other in record.members {
    position == index or keeps_groups(message, other.shape, word(message, at + other.offset), cut)
  } by {
    if position != index {
      valid.members_are_in_order(
        message,
        record,
        at,
        min(position, index) + 1,
        max(position, index),
      )
      cut_is_outside(message, other.shape, word(message, at + other.offset), cut)
    }
  }
}

// The other items are on one side or the other of a cut that's in this one.
proof fn other_items_keep_groups(
  message: Contents,
  list: ListShape,
  at: Int,
  index: Int,
  cut: Int,
) {
  require valid.is_valid_list(message, list, at), 0 <= index < word(message, at)
  require item_start(message, list, at, index) <= cut < item_end(message, list, at, index)
  claim every other in 0..word(message, at) {
    other == index
      or keeps_groups(message, list.item, word(message, item_slot(list, at, other)), cut)
  } by {
    if other != index {
      valid.items_are_apart(message, list, at, min(other, index), max(other, index))
      cut_is_outside(message, list.item, word(message, item_slot(list, at, other)), cut)
    }
  }

  claim every other in 0..word(message, at) {
    (if other < index { item_end(message, list, at, other) <= cut })
      and if other > index { cut <= item_start(message, list, at, other) }
  } by {
    valid.items_are_apart(message, list, at, min(other, index), max(other, index))
  }
}

proof fn cut_is_in_item(message: Contents, list: ListShape, at: Int, index: Int, cut: Int) {
  require valid.is_valid_list(message, list, at), is_run(message, list, at, index, index + 1)
  require item_start(message, list, at, index) <= cut < item_end(message, list, at, index)
  claim keeps_groups(message, :list(list), at, cut)
    == keeps_groups(message, list.item, word(message, item_slot(list, at, index)), cut)

  other_items_keep_groups(message, list, at, index, cut)
}

proof fn cut_is_at_boundary(message: Contents, list: ListShape, at: Int, index: Int) {
  spec cut = item_start(message, list, at, index)

  require valid.is_valid_list(message, list, at),
    0 <= index < word(message, at),
    is_boundary(message, list, at, index)

  claim keeps_groups(message, :list(list), at, cut)

  valid.item_is_inside(message, list, at, index)
  other_items_keep_groups(message, list, at, index, cut)
  cut_is_outside(message, list.item, word(message, item_slot(list, at, index)), cut)
}

// Where a part could stop

// Whether a part could stop at none of the offsets after `from`, up to and including `to`.
internal spec fn has_no_stop(message: Contents, root: RecordShape, from: Int, to: Int) -> Bool {
  every cut in from + 1..to + 1 { not can_stop_at(message, root, cut) }
}

// Whether all the divisible lists in a record or a list are empty.
internal spec fn has_no_items(message: Contents, shape: Shape, at: Int) -> Bool {
  every cut in 0..message.bytes.size + 1 { not ends_an_item(message, shape, at, cut) }
}

proof fn item_ends_inside(message: Contents, shape: Shape, at: Int, cut: Int) {
  require not shape.is_container() or valid.is_valid_container(message, shape, at)
  claim if ends_an_item(message, shape, at, cut) {
    shape.can_be_cut() and at + 1 < cut <= end_of(message, shape, at)
  }

  if shape is :record(record) {
    prove every index, member in record.members {
      if ends_an_item(message, member.shape, word(message, at + member.offset), cut) {
        shape.can_be_cut() and at + 1 < cut <= end_of(message, shape, at)
      }
    } by {
      valid.member_is_inside(message, record, at, index)
      item_ends_inside(message, member.shape, word(message, at + member.offset), cut)
    }
  }

  if shape is :list(list) {
    prove every index in 0..word(message, at) {
      if (list.is_divisible and item_end(message, list, at, index) == cut)
          or ends_an_item(message, list.item, word(message, item_slot(list, at, index)), cut) {
        shape.can_be_cut() and at + 1 < cut <= end_of(message, shape, at)
      }
    } by {
      valid.item_is_inside(message, list, at, index)
      item_ends_inside(message, list.item, word(message, item_slot(list, at, index)), cut)
    }
  }
}

internal proof fn uncut_has_no_items(message: Contents, shape: Shape, slot: Int) {
  require valid.is_valid_slot(message, shape, slot), not shape.can_be_cut()
  claim every cut in 0..message.bytes.size + 1 {
    not ends_an_item(message, shape, word(message, slot), cut)
  } by {
    item_ends_inside(message, shape, word(message, slot), cut)
  }
}

proof fn item_ends_in_its_member(message: Contents, record: RecordShape, at: Int, cut: Int) {
  require valid.is_valid_record(message, record, at)
  claim every index, member in record.members {
    if ends_an_item(message, member.shape, word(message, at + member.offset), cut) {
      members_end(message, record, at, index) < cut <= members_end(message, record, at, index + 1)
    }
  } by {
    item_ends_inside(message, member.shape, word(message, at + member.offset), cut)
  }
}

// An item that ends in another of the list's items is on the same side of this one as that is.
proof fn item_ends_keep_their_order(
  message: Contents,
  list: ListShape,
  at: Int,
  index: Int,
  cut: Int,
) {
  require valid.is_valid_list(message, list, at), 0 <= index < word(message, at)
  claim every other in 0..word(message, at) {
    if item_end(message, list, at, other) == cut
        or ends_an_item(message, list.item, word(message, item_slot(list, at, other)), cut) {
      (other < index) == (cut <= item_start(message, list, at, index))
        and (other > index) == (cut > item_end(message, list, at, index))
    }
  } by {
    valid.items_are_apart(message, list, at, min(other, index), max(other, index))
    item_ends_inside(message, list.item, word(message, item_slot(list, at, other)), cut)
  }
}

internal proof fn no_stop_before_member(
  message: Contents,
  root: RecordShape,
  record: RecordShape,
  at: Int,
  index: Int,
) {
  spec inner = members_end(message, record, at, index)

  require valid.is_valid_record(message, record, at),
    is_in_focus(message, root, :record(record), at)
  require 0 <= index < record.members.size, record.members[index].shape.can_be_cut()
  require every done in 0..index {
    has_no_items(
      message,
      record.members[done].shape,
      word(message, at + record.members[done].offset),
    )
  }

  claim has_no_stop(message, root, at, inner)

  valid.member_is_inside(message, record, at, index)
  valid.container_is_inside(message, record.members[index].shape, inner)
  prove every cut in at + 1..inner + 1 { not can_stop_at(message, root, cut) } by {
    item_ends_in_its_member(message, record, at, cut)
    prove every position, other in record.members {
      not ends_an_item(message, other.shape, word(message, at + other.offset), cut)
    } by {
      if position >= index {
        valid.members_are_in_order(message, record, at, index, position)
      }
    }
  }
}

internal proof fn no_stop_before_item(
  message: Contents,
  root: RecordShape,
  list: ListShape,
  at: Int,
  index: Int,
) {
  spec inner = item_start(message, list, at, index)

  require valid.is_valid_list(message, list, at), is_in_focus(message, root, :list(list), at)
  require 0 <= index < word(message, at), index == 0 or not list.is_divisible
  require every done in 0..index {
    has_no_items(message, list.item, word(message, item_slot(list, at, done)))
  }

  claim has_no_stop(message, root, at, inner)

  valid.item_is_inside(message, list, at, index)
  valid.items_are_apart(message, list, at, index, index)
  prove every cut in at + 1..inner + 1 { not can_stop_at(message, root, cut) } by {
    prove is_local_cut(message, root, :list(list), at, cut)
    item_ends_keep_their_order(message, list, at, index, cut)
  }
}

// A cut inside a run either parts a group, or is inside an item that has no others in it.
internal proof fn no_stop_in_run(
  message: Contents,
  root: RecordShape,
  list: ListShape,
  at: Int,
  start: Int,
  end: Int,
) {
  spec from = item_start(message, list, at, start)
  spec to = reach(message, list, at, start, end)

  require valid.is_valid_list(message, list, at), is_in_focus(message, root, :list(list), at)
  require is_run(message, list, at, start, end)

  claim has_no_stop(message, root, from, to - 1)

  valid.item_is_inside(message, list, at, start)
  valid.items_are_apart(message, list, at, start, end - 1)
  prove every cut in from + 1..to { not can_stop_at(message, root, cut) } by {
    if end == start + 1 {
      item_ends_keep_their_order(message, list, at, start, cut)
      item_ends_inside(message, list.item, word(message, item_slot(list, at, start)), cut)
    } else {
      cut_parts_a_group(message, list, at, start, end - 1, cut)
    }
  }
}

// This is for a cut inside the items from `first` to `last`, which groups hold together.
proof fn cut_parts_a_group(
  message: Contents,
  list: ListShape,
  at: Int,
  first: Int,
  last: Int,
  cut: Int,
) {
  require valid.is_valid_list(message, list, at), 0 <= first < last < word(message, at)
  require every index in first + 1..last + 1 { not is_boundary(message, list, at, index) }
  require item_start(message, list, at, first) < cut < item_end(message, list, at, last)
  claim not keeps_groups_of(message, list, at, cut)
  decreases last - first

  if first + 1 < last and cut >= item_end(message, list, at, first + 1) {
    valid.items_are_apart(message, list, at, first + 1, first + 1)
    cut_parts_a_group(message, list, at, first + 1, last, cut)
  } else {
    prove not is_boundary(message, list, at, first + 1)
    prove every index in 0..word(message, at) {
      if index <= first {
        item_start(message, list, at, index) < cut
      } else {
        cut < item_end(message, list, at, index)
      }
    } by {
      valid.items_are_apart(message, list, at, min(index, first), max(index, first))
    }
  }
}

// A part that's over the limit or the cap at the first place where it could stop is so at every
// later one.
internal proof fn part_is_full(
  message: Contents,
  root: RecordShape,
  limit: Int,
  cap: Int?,
  start: Int,
  end: Int,
  next: Int,
) {
  require valid.is_valid_message(message, root), has_no_stop(message, root, end, next - 1)
  require is_over(between(message, start, next), root, limit, cap)
  claim is_full(message, root, limit, cap, start, end)

  prove every cut in next..message.bytes.size + 1 {
    is_over(between(message, start, cut), root, limit, cap)
  } by {
    sizes.longer_is_larger(between(message, start, next), between(message, start, cut), root)
  }
}
