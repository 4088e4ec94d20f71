// The list of last members, and the numbers that stand for keys, agree with the keys themselves.

part of groups

internal proof fn run_end_is_right(
  groups: Groups,
  message: Contents,
  list: ListShape,
  at: Int,
  start: Int,
  end: Int,
) {
  require groups.are_of(message, list, at), groups.is_run(start, end)
  require 0 <= start < word(message, at), is_boundary(message, list, at, start)
  claim is_run(message, list, at, start, end)
}

proof fn key_is_valid(message: Contents, list: ListShape, at: Int, index: Int) {
  require valid.has_string_pool(message),
    valid.is_valid_list(message, list, at),
    0 <= index < word(message, at)
  claim valid.is_valid_item(message, list, at, index)
  claim if list.group_key is some(key) {
    slot = item_start(message, list, at, index) + key.offset
    bits = number_at(message, slot, key.width)
    slot + key.width <= message.bytes.size
      and 0 <= bits < 1 << 64
      and if key.is_string {
        bits == word(message, slot) and bits < valid.string_count(message)
      }
  }

  prove valid.is_valid_item(message, list, at, index)

  if list.item is :record(record) {
    prove every position, member in record.members {
      valid.is_valid_slot(
        message,
        member.shape,
        item_start(message, list, at, index) + member.offset,
      )
    }
  }
}

proof fn codes_stand_for_keys(message: Contents, list: ListShape, at: Int, a: Int, b: Int) {
  require valid.has_string_pool(message), valid.has_distinct_strings(message)
  require valid.is_valid_list(message, list, at),
    0 <= a < word(message, at),
    0 <= b < word(message, at)
  claim have_same_key(message, list, at, a, b)
    == (key_code(message, list, at, a) is not none
      and key_code(message, list, at, a) == key_code(message, list, at, b))

  key_is_valid(message, list, at, a)
  key_is_valid(message, list, at, b)
}
