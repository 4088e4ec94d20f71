// A valid message's tables and keys can be read.

part of tables

internal proof fn table_is_valid(message: Contents, root: RecordShape, target: Int) {
  require valid.has_string_pool(message), valid.is_valid_record(message, root, header_size)
  claim if table_of(root, target) is some(list) {
    is_table(message, list, table_at(message, root, target))
  }
}

internal proof fn key_is_valid(message: Contents, list: ListShape, at: Int, index: Int) {
  require is_keyed_list(message, list, at), 0 <= index < word(message, at)
  claim valid.is_valid_item(message, list, at, index)
  claim key_field(list) is some(field)
    and valid.is_valid_slot(
      message,
      field.shape,
      word(message, item_slot(list, at, index)) + field.offset,
    )
}

internal proof fn links_are_distinct(
  message: Contents,
  root: RecordShape,
  target: Int,
  index: Int,
  other_target: Int,
  other_index: Int,
) {
  require has_valid_keys(message, root)
  claim if link_of(message, root, target, index) is some(link)
      and link_of(message, root, other_target, other_index) == link {
    target == other_target and index == other_index
  }

  prove is_in_order(message, root, target)
}
