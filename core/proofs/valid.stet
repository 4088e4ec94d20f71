// In a valid message, everything is laid out in reading order, and inside what encloses it.

part of valid

internal proof fn container_is_inside(message: Contents, shape: Shape, at: Int) {
  require is_valid_container(message, shape, at)
  claim at + 8 <= end_of(message, shape, at) <= message.string_pool_at

  if shape is :record(record) {
    members_are_in_order(message, record, at, 0, record.members.size)
  }

  if shape is :list(list) { items_are_in_order(message, list, at, 0, word(message, at)) }
}

internal proof fn members_are_in_order(
  message: Contents,
  record: RecordShape,
  at: Int,
  fewer: Int,
  more: Int,
) {
  require is_valid_record(message, record, at), 0 <= fewer <= more <= record.members.size
  claim at + record.size
    <= members_end(message, record, at, fewer)
    <= members_end(message, record, at, more)
    <= message.string_pool_at

  if more > 0 {
    members_are_in_order(message, record, at, min(fewer, more - 1), more - 1)
    member = record.members[more - 1]
    if member.shape.is_container() {
      container_is_inside(message, member.shape, word(message, at + member.offset))
    }
  }
}

internal proof fn items_are_in_order(
  message: Contents,
  list: ListShape,
  at: Int,
  fewer: Int,
  more: Int,
) {
  require is_valid_list(message, list, at), 0 <= fewer <= more <= word(message, at)
  claim at + list_size(list, word(message, at))
    <= items_end(message, list, at, fewer)
    <= items_end(message, list, at, more)
    <= message.string_pool_at

  if more > 0 and list.item.is_container() {
    items_are_in_order(message, list, at, min(fewer, more - 1), more - 1)
    prove is_valid_item(message, list, at, more - 1)
    container_is_inside(message, list.item, word(message, item_slot(list, at, more - 1)))
  }
}

internal proof fn run_is_in_order(
  message: Contents,
  shape: Shape,
  first_slot: Int,
  count: Int,
  index: Int,
) {
  require is_valid_run(message, shape, first_slot, count), shape.is_container(), 0 <= index < count

  spec at = word(message, first_slot + 4 * index)
  claim word(message, first_slot)
    <= at
    <= end_of(message, shape, at)
    <= end_of(message, shape, word(message, first_slot + 4 * (count - 1)))
    <= message.string_pool_at

  decreases count

  container_is_inside(message, shape, word(message, first_slot + 4 * (count - 1)))
  if count > 1 {
    run_is_in_order(message, shape, first_slot, count - 1, min(index, count - 2))
  }
}

internal proof fn items_are_a_run(
  message: Contents,
  list: ListShape,
  at: Int,
  first: Int,
  count: Int,
) {
  require is_valid_list(message, list, at), 0 <= first, first + count <= word(message, at)
  claim is_valid_run(message, list.item, item_slot(list, at, first), count)

  prove every index in 0..count {
    is_valid_in_run(message, list.item, item_slot(list, at, first), index)
  } by {
    prove is_valid_item(message, list, at, first + index)
  }
}

internal proof fn member_is_inside(message: Contents, record: RecordShape, at: Int, index: Int) {
  require is_valid_record(message, record, at), 0 <= index < record.members.size
  claim is_valid_member(message, record, at, index)
  claim at + record.size
    <= members_end(message, record, at, index)
    <= members_end(message, record, at, index + 1)
    <= members_end(message, record, at, record.members.size)
    <= message.string_pool_at

  members_are_in_order(message, record, at, index + 1, record.members.size)
}

internal proof fn item_is_inside(message: Contents, list: ListShape, at: Int, index: Int) {
  spec count = word(message, at)

  require is_valid_list(message, list, at), 0 <= index < word(message, at)

  claim is_valid_item(message, list, at, index)
  claim item_slot(list, at, index) + list.width
    <= at + list_size(list, count)
    <= items_end(message, list, at, index)
    <= items_end(message, list, at, index + 1)
    <= items_end(message, list, at, count)
    <= message.string_pool_at

  items_are_in_order(message, list, at, index, index + 1)
  items_are_in_order(message, list, at, index + 1, count)
}

internal proof fn items_are_apart(
  message: Contents,
  list: ListShape,
  at: Int,
  earlier: Int,
  later: Int,
) {
  require is_valid_list(message, list, at), 0 <= earlier <= later < word(message, at)
  claim item_start(message, list, at, earlier) == item_edge(message, list, at, earlier)
  claim item_start(message, list, at, later) == item_edge(message, list, at, later)
  claim at < item_start(message, list, at, earlier) < item_end(message, list, at, earlier)
  claim item_start(message, list, at, later)
    < item_end(message, list, at, later)
    <= items_end(message, list, at, word(message, at))
  claim if earlier < later {
    item_end(message, list, at, earlier) <= item_start(message, list, at, later)
  }

  item_is_inside(message, list, at, earlier)
  item_is_inside(message, list, at, later)
  if list.item.is_container() {
    container_is_inside(message, list.item, item_start(message, list, at, earlier))
    if earlier < later { items_are_in_order(message, list, at, earlier + 1, later) }
  }
}
