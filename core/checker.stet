// Checks bytes from outside, once, so that the rest of the package can trust them.
//
// A value has only one valid encoding, if each NaN counts as its own value. So no offset can lead
// to a loop or an overlap, no part can hold more than its message, and joining restores the very
// same bytes.

import ./checksum { checksum_size, has_right_checksum }
import ./header { Header, header_size, id_of }
import ./keys { key_of_item, key_slot }
import ./layout { max_message_size }
import ./links { all_mentions }
import ./message { Contents }
import ./needs
import ./schema { Schema }
import ./shapes { ListShape, RecordShape, Shape }
import ./strings { hash_of, possible_repeats }
import ./tables
import ./valid

pub type Malformed =
  | not_a_message
  | wrong_schema
  // There are more or fewer bytes than the header says, which is the number here.
  | wrong_size(Int)
  // This holds the offset at which the problem was found.
  | damaged(Int)
  // A whole message doesn't have the hash that its header gives, or a part fails its checksum.
  | wrong_hash

Malformed is Shown {
  fn text(self) -> Text {
    match self {
      :not_a_message => "the bytes don't start with a message's header"
      :wrong_schema => "the message was written with a different schema"
      :wrong_size(size) => "the message isn't {size} bytes long, as its header says"
      :damaged(offset) => "the message is damaged at byte {offset}"
      :wrong_hash => "the message doesn't match its hash"
    }
  }
}

// Returns the header of a valid message.
internal fn check(schema: Schema, bytes: [u8]) -> Header fails Malformed {
  // The recursion is only as deep as the schema, whatever the bytes are.
  claim never panics except ["deep recursion"]
  claim terminates
  claim if succeeds {
    valid.is_valid_message(Contents { bytes, string_pool_at: result.string_pool_at }, schema.root)
      and Header.load(bytes) == result
      and result.part_index < result.part_count
      and (result.part_count > 1 or result.id == id_of(bytes))
  }

  claim if succeeds {
    contents = Contents { bytes, string_pool_at: result.string_pool_at }
    tables.has_valid_keys(contents, schema.root) and needs.lacks_no_entry(contents, schema.root)
  }

  // Only a part has bytes after its strings, so a changed count can't pass one off as whole.
  claim if succeeds {
    end = valid.strings_end(Contents { bytes, string_pool_at: result.string_pool_at })
    if result.part_count == 1 {
      end == bytes.size
    } else {
      end == bytes.size - checksum_size and has_right_checksum(bytes)
    }
  }

  header = Header.load(bytes) else fail :not_a_message
  if header.schema_fingerprint != schema.fingerprint { fail :wrong_schema }
  if header.size != bytes.size { fail :wrong_size(header.size) }
  if header.part_index >= header.part_count { fail :damaged(20) }
  if not header_size <= header.string_pool_at <= bytes.size { fail :damaged(28) }

  is_whole = header.part_count == 1
  message = Contents { bytes, string_pool_at: header.string_pool_at }
  strings_end = if is_whole { bytes.size } else { bytes.size - checksum_size }
  var checker = Checker { message, is_whole, is_text: check_string_pool(message, strings_end) }
  checker.check_record(schema.root)
  if checker.next != header.string_pool_at or checker.strings_seen != checker.is_text.size {
    fail :damaged(checker.next)
  }

  is_intact = if is_whole { header.id == id_of(bytes) } else { has_right_checksum(bytes) }
  if not is_intact { fail :wrong_hash }
  check_tables(message, schema.root)
  header
}

fn check_tables(message: Contents, root: RecordShape) fails Malformed {
  proved require valid.is_valid_message(message, root)
  claim if succeeds {
    tables.has_valid_keys(message, root) and needs.lacks_no_entry(message, root)
  }

  claim never panics except ["deep recursion"]

  if not root.has_tables { return }
  for target in 0..root.members.size {
    invariant every done in 0..target { tables.is_in_order(message, root, done) }

    list = root.table(target) else continue
    proof tables.table_is_valid(message, root, target)
    check_table(message, list, message.table_at(root, target))
  }

  mentions = all_mentions(message, root)
  for mention, slot in mentions {
    if mention is :reference(link) and not mentions.has(:entry(link)) { fail :damaged(slot) }
  }
}

fn check_table(message: Contents, list: ListShape, at: Size) fails Malformed {
  proved require tables.is_table(message, list, at)
  claim if succeeds {
    tables.keys_ascend(message, list, at, valid.word(message, at))
  }

  claim never panics

  span = list.span(message.bytes, at)
  if span.first != 0 { fail :damaged(at) }
  for index in 0..span.count {
    invariant tables.keys_ascend(message, list, at, index)

    key = key_of_item(message, list, at, index)
    is_in_order = index == 0 or key_of_item(message, list, at, index - 1).is_before(key)
    if key.is_blank() or not is_in_order { fail :damaged(key_slot(message, list, at, index)) }
  }
}

// Returns whether each string is valid UTF-8, so that one that's used often is only tested once.
fn check_string_pool(message: Contents, strings_end: Size) -> List<Bool> fails Malformed {
  proved require header_size <= message.string_pool_at and message.bytes.size <= max_message_size
  proved require strings_end <= message.bytes.size
  claim if succeeds {
    describes_strings(result, message)
      and valid.has_distinct_strings(message)
      and valid.strings_end(message) == strings_end
  }

  bytes = message.bytes[..strings_end]
  pool_at = Int(message.string_pool_at)
  pool_end = Int(bytes.le32(pool_at) else fail :damaged(pool_at))
  if not pool_at < pool_end <= bytes.size or (pool_end - pool_at) % 4 != 0 {
    fail :damaged(pool_at)
  }

  var start = pool_end, strings = List<[u8]>()
  for end_at in pool_at + 4..pool_end by 4 {
    invariant end_at == pool_at + 4 * (strings.size + 1)
    invariant pool_end <= start == valid.string_start(message, strings.size)
    invariant every number, string in strings {
      valid.has_string(message, number)
        and pool_end <= valid.string_start(message, number)
        and string == valid.string(message, number)
    }

    end = Int(bytes.load_le32(end_at))
    strings.push(bytes.slice(start, end) else fail :damaged(end_at))
    start = end
  }

  if start != bytes.size { fail :damaged(start) }
  if first_repeat(strings) is some(number) { fail :damaged(pool_at + 4 * number) }
  is_all_ascii = bytes[pool_end..].is_ascii()
  prove every string in strings {
    if is_all_ascii { is_utf8(string) }
  } by {
    utf8_ascii(string)
  }

  strings.map(string => is_all_ascii or string.utf8() is not none)
}

spec fn describes_strings(is_text: [Bool], message: Contents) -> Bool {
  valid.has_string_pool(message)
    and is_text.size == valid.string_count(message)
    and every number in 0..is_text.size {
      if is_text[number] { valid.is_text(message, number) }
    }
}

fn first_repeat(strings: [[u8]]) -> Size? {
  claim if result is none {
    every later in 0..strings.size {
      every earlier in 0..later { strings[earlier] != strings[later] }
    }
  }

  may_repeat = possible_repeats(strings.map(string => hash_of(string)))
  var seen = Set<[u8]>()
  for number, string in strings {
    invariant every done in 0..number {
      if may_repeat[done] { seen.has(strings[done]) }
    }

    invariant every later in 0..number {
      every earlier in 0..later { strings[earlier] != strings[later] }
    }

    if not may_repeat[number] { continue }
    if seen.has(string) { return number }
    seen.add(string)
  }

  none
}

// Walks the records and lists in the order in which they have to be laid out.
type Checker {
  message: Contents,
  is_whole: Bool,
  is_text: List<Bool>,
  // Where the next record or list has to start.
  next: Size = header_size,
  strings_seen: Size = 0,
}
  claim describes_strings(@is_text, @message) and @next <= @message.string_pool_at

fn Checker.check_record(edit self, record: RecordShape) fails Malformed {
  claim @message == old @message
  claim if succeeds {
    valid.is_valid_record(@message, record, old @next)
      and @next == valid.members_end(@message, record, old @next, record.members.size)
  }

  at = @advance(record.size)
  @check_zeros(at + record.used, @next)
  for index, member in record.members {
    invariant @message == old @message and @next == valid.members_end(@message, record, at, index)
    invariant every done in 0..index { valid.is_valid_member(@message, record, at, done) }

    @check_slot(member.shape, at + member.offset)
  }
}

fn Checker.check_list(edit self, list: ListShape) fails Malformed {
  claim @message == old @message
  claim if succeeds {
    valid.is_valid_list(@message, list, old @next)
      and @next == valid.items_end(@message, list, old @next, valid.word(@message, old @next))
  }

  if list.header_size > @message.string_pool_at - @next { fail :damaged(@next) }
  span = list.span(@message.bytes, @next)
  at = @advance(list.size(span.count))
  if span.first + span.count > span.total or (span.count == 0 and span.first != 0) {
    fail :damaged(at)
  }

  if @is_whole and span.count != span.total { fail :damaged(at) }
  @check_zeros(at + if list.is_divisible { 12 } else { 4 }, at + list.header_size)
  @check_zeros(list.slot(at, span.count), @next)

  // Every bit pattern is a valid number.
  if list.item is :integer(_, _) | :float { return }
  for index in 0..span.count {
    invariant @message == old @message and @next == valid.items_end(@message, list, at, index)

    @check_slot(list.item, list.slot(at, index))
  }
}

inline fn Checker.check_slot(edit self, shape: Shape, slot: Size) fails Malformed {
  require slot + shape.width() <= @message.string_pool_at
  claim @message == old @message
  claim if succeeds { valid.is_valid_slot(@message, shape, slot) }
  claim if succeeds {
    if shape.is_container() {
      valid.word(@message, slot) == old @next and @next == valid.end_of(@message, shape, old @next)
    } else {
      @next == old @next
    }
  }

  match shape {
    :integer(_, _) | :float => {}
    :bool => if @message.bytes[slot] > 1 { fail :damaged(slot) }
    :bytes(_) => _ = @check_string_number(slot)
    :text(_) => {
      number = @check_string_number(slot)
      if not @is_text[number] { fail :damaged(slot) }
    }
    :record(record) => {
      if @message.bytes.load_le32(slot) != @next { fail :damaged(slot) }
      @check_record(record)
    }
    :list(list) => {
      if @message.bytes.load_le32(slot) != @next { fail :damaged(slot) }
      @check_list(list)
    }
  }
}

// Strings are numbered in the order of their first use.
inline fn Checker.check_string_number(edit self, slot: Size) -> Size fails Malformed {
  require slot + 4 <= @message.string_pool_at

  number = Int(@message.bytes.load_le32(slot))
  if number > @strings_seen or number >= @is_text.size { fail :damaged(slot) }
  @strings_seen = max(@strings_seen, number + 1)
  number
}

// Passes over the next `size` bytes, and returns their offset.
inline fn Checker.advance(edit self, size: Size) -> Size fails Malformed {
  at = @next
  if size > @message.string_pool_at - at { fail :damaged(at) }
  @next += size
  at
}

inline fn Checker.check_zeros(self, start: Size, end: Size) fails Malformed {
  for at in start..end {
    if @message.bytes[at] != 0 { fail :damaged(at) }
  }
}
