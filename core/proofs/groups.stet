// The list of last members, and the numbers that stand for keys, agree with the keys themselves.

part of groups

internal proof fn run_end_is_right(
  groups: Groups,
  message: Contents,
  list: ListShape,
  at: Int,
  start: Int,
  end: Int,
) {
  require groups.are_of(message, list, at), groups.is_run(start, end)
  require 0 <= start < word(message, at), is_boundary(message, list, at, start)
  claim is_run(message, list, at, start, end)
}

proof fn codes_stand_for_keys(message: Contents, list: ListShape, at: Int, a: Int, b: Int) {
  require tables.is_keyed_list(message, list, at), valid.has_distinct_strings(message)
  require list.has_groups(), 0 <= a < word(message, at), 0 <= b < word(message, at)
  claim have_same_key(message, list, at, a, b)
    == (key_code(message, list, at, a) is not none
      and key_code(message, list, at, a) == key_code(message, list, at, b))

  tables.key_is_valid(message, list, at, a)
  tables.key_is_valid(message, list, at, b)
  if tables.key_field(list) is some(field) {
    slot_a = item_start(message, list, at, a) + field.offset
    slot_b = item_start(message, list, at, b) + field.offset
    tables.equal_keys_have_equal_bits(message, field.shape, slot_a, field.shape, slot_b)
  }
}
