// Checks bytes from outside, once, so that the rest of the package can trust them.
//
// A value has only one valid encoding, if each NaN counts as its own value. So no offset can lead
// to a loop or an overlap, no part can be larger than its message, and joining restores the very
// same bytes.

import ./header { Header, header_size, id_of }
import ./schema { ListShape, RecordShape, Schema, Shape }
import ./strings { hash_of, possible_repeats }

pub type Malformed =
  | not_a_message
  | wrong_schema
  // There are more or fewer bytes than the header says, which is the number here.
  | wrong_size(Int)
  // This holds the offset at which the problem was found.
  | damaged(Int)
  // A whole message doesn't have the hash that its header gives.
  | wrong_hash

Malformed is Shown {
  fn text(self) -> Text {
    match self {
      :not_a_message => "the bytes don't start with a message's header"
      :wrong_schema => "the message was written with a different schema"
      :wrong_size(size) => "the message isn't {size} bytes long, as its header says"
      :damaged(offset) => "the message is damaged at byte {offset}"
      :wrong_hash => "the message doesn't match its hash"
    }
  }
}

// Returns the header of a valid message.
internal fn check(schema: Schema, bytes: [u8]) -> Header fails Malformed {
  // The recursion is only as deep as the schema, whatever the bytes are.
  claim never panics except ["deep recursion"]
  claim terminates

  header = Header.load(bytes) else fail :not_a_message
  if header.schema_fingerprint != schema.fingerprint { fail :wrong_schema }
  if header.size != bytes.size { fail :wrong_size(header.size) }
  if header.part_index >= header.part_count { fail :damaged(20) }
  if not header_size <= header.string_table_at <= bytes.size { fail :damaged(28) }

  is_whole = header.part_count == 1
  is_text = check_string_table(bytes, header.string_table_at)
  var checker = Checker { body: bytes[..header.string_table_at], is_whole, is_text }
  checker.check_record(schema.root)
  if checker.next != checker.body.size or checker.strings_seen != checker.is_text.size {
    fail :damaged(checker.next)
  }

  if is_whole and header.id != id_of(bytes) { fail :wrong_hash }
  header
}

// Returns whether each string is valid UTF-8, so that one that's used often is only tested once.
fn check_string_table(bytes: [u8], table_at: Size) -> List<Bool> fails Malformed {
  table_end = Int(bytes.le32(table_at) else fail :damaged(table_at))
  if not table_at < table_end <= bytes.size or (table_end - table_at) % 4 != 0 {
    fail :damaged(table_at)
  }

  var start = table_end, strings = List<[u8]>()
  for entry in table_at + 4..table_end by 4 {
    end = Int(bytes.load_le32(entry))
    strings.push(bytes.slice(start, end) else fail :damaged(entry))
    start = end
  }

  if start != bytes.size { fail :damaged(start) }
  if first_repeat(strings) is some(number) { fail :damaged(table_at + 4 * number) }
  is_all_ascii = bytes[table_end..].is_ascii()
  strings.map(string => is_all_ascii or string.utf8() is not none)
}

fn first_repeat(strings: [[u8]]) -> Size? {
  may_repeat = possible_repeats(strings.map(string => hash_of(string)))
  var seen = Set<[u8]>()
  for number, string in strings {
    if not may_repeat[number] { continue }
    if seen.has(string) { return number }
    seen.add(string)
  }

  none
}

// Walks the records and lists in the order in which they have to be laid out.
type Checker {
  // The message up to its string table.
  body: [u8],
  is_whole: Bool,
  is_text: List<Bool>,
  // Where the next record or list has to start.
  next: Size = header_size,
  strings_seen: Size = 0,
}

fn Checker.check_record(edit self, record: RecordShape) fails Malformed {
  at = @advance(record.size)
  @check_zeros(at + record.used, @next)
  for member in record.members { @check_slot(member.shape, at + member.offset) }
}

fn Checker.check_list(edit self, list: ListShape) fails Malformed {
  if list.header_size > @body.size - @next { fail :damaged(@next) }
  span = list.span(@body, @next)
  at = @advance(list.size(span.count))
  if span.first + span.count > span.total or (span.count == 0 and span.first != 0) {
    fail :damaged(at)
  }

  if @is_whole and span.count != span.total { fail :damaged(at) }
  @check_zeros(at + if list.is_divisible { 12 } else { 4 }, at + list.header_size)
  @check_zeros(list.slot(at, span.count), @next)

  // Every bit pattern is a valid number.
  if list.item is :integer(_) | :float { return }
  for index in 0..span.count { @check_slot(list.item, list.slot(at, index)) }
}

inline fn Checker.check_slot(edit self, shape: Shape, slot: Size) fails Malformed {
  require slot + shape.width() <= @body.size

  match shape {
    :integer(_) | :float => {}
    :bool => if @body[slot] > 1 { fail :damaged(slot) }
    :bytes => _ = @check_string_number(slot)
    :text => {
      number = @check_string_number(slot)
      if not @is_text[number] { fail :damaged(slot) }
    }
    :record(record) => {
      if @body.load_le32(slot) != @next { fail :damaged(slot) }
      @check_record(record)
    }
    :list(list) => {
      if @body.load_le32(slot) != @next { fail :damaged(slot) }
      @check_list(list)
    }
  }
}

// Strings are numbered in the order of their first use.
inline fn Checker.check_string_number(edit self, slot: Size) -> Size fails Malformed {
  require slot + 4 <= @body.size

  number = Int(@body.load_le32(slot))
  if number > @strings_seen or number >= @is_text.size { fail :damaged(slot) }
  @strings_seen = max(@strings_seen, number + 1)
  number
}

// Passes over the next `size` bytes, and returns their offset.
inline fn Checker.advance(edit self, size: Size) -> Size fails Malformed {
  at = @next
  if size > @body.size - at { fail :damaged(at) }
  @next += size
  at
}

inline fn Checker.check_zeros(self, start: Size, end: Size) fails Malformed {
  for at in start..end {
    if @body[at] != 0 { fail :damaged(at) }
  }
}
