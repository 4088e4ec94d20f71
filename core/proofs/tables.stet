// A valid message's tables and keys can be read.

part of tables

internal proof fn table_is_valid(message: Contents, root: RecordShape, target: Int) {
  require valid.has_string_pool(message), valid.is_valid_record(message, root, header_size)
  claim if table_of(root, target) is some(list) {
    is_table(message, list, table_at(message, root, target))
  }
}

internal proof fn key_is_valid(message: Contents, list: ListShape, at: Int, index: Int) {
  require is_keyed_list(message, list, at), 0 <= index < word(message, at)
  claim valid.is_valid_item(message, list, at, index)
  claim key_field(list) is some(field)
    and valid.is_valid_slot(
      message,
      field.shape,
      word(message, item_slot(list, at, index)) + field.offset,
    )
}

// This holds for two keys of one shape, and for any two strings that aren't empty.
internal proof fn equal_keys_have_equal_bits(
  message: Contents,
  shape: Shape,
  slot: Int,
  other_shape: Shape,
  other_slot: Int,
) {
  spec key = key_at(message, shape, slot)

  require valid.has_string_pool(message), valid.has_distinct_strings(message)
  require shape.can_be_key(), valid.is_valid_slot(message, shape, slot)
  require other_shape.can_be_key(), valid.is_valid_slot(message, other_shape, other_slot)

  claim if key == key_at(message, other_shape, other_slot)
      and (identical(shape, other_shape) or key.string.size > 0) {
    number_at(message, slot, shape.width()) == number_at(message, other_slot, other_shape.width())
  }

  if shape is not :integer(_, _) {
    prove number_at(message, slot, 4) == word(message, slot)
    prove number_at(message, other_slot, 4) == word(message, other_slot)
  }
}

// A reference whose key is a string has the link of the entry with that key, and of no other.
internal proof fn equal_strings_have_one_link(
  message: Contents,
  root: RecordShape,
  target: Target,
  index: Int,
  shape: Shape,
  slot: Int,
) {
  spec key = key_at(message, shape, slot)
  spec at = table_at(message, root, target)

  require valid.is_valid_message(message, root), 0 <= index < entry_count(message, root, target)
  require shape.can_be_key(), valid.is_valid_slot(message, shape, slot)

  claim if table_of(root, target) is some(list)
      and item_key(message, list, at, index).string.size > 0
      and key.string.size > 0 {
    (link_of(message, root, target, index) == link_at(message, target, shape, slot))
      == (item_key(message, list, at, index) == key)
  }

  table_is_valid(message, root, target)
  if table_of(root, target) is some(list) and key_field(list) is some(field) {
    key_is_valid(message, list, at, index)
    key_slot = word(message, item_slot(list, at, index)) + field.offset
    equal_keys_have_equal_bits(message, shape, slot, field.shape, key_slot)
  }
}

internal proof fn links_are_distinct(
  message: Contents,
  root: RecordShape,
  target: Int,
  index: Int,
  other_target: Int,
  other_index: Int,
) {
  require has_valid_keys(message, root)
  claim if link_of(message, root, target, index) is some(link)
      and link_of(message, root, other_target, other_index) == link {
    target == other_target and index == other_index
  }

  prove is_in_order(message, root, target)
}
