// Checks bytes from outside, once, so that the rest of the package can trust them.
//
// A value has only one valid encoding, if each NaN counts as its own value. So no offset can lead
// to a loop or an overlap, no part can be larger than its message, and joining restores the very
// same bytes.

import ./encoder { Value }
import ./header { Header, header_size, id_of }
import ./schema { ListShape, RecordShape, Schema, Shape }
import ./strings { hash_of, possible_repeats }
import ./view { Misread, View, field_of, record_value }

pub type Malformed =
  | not_a_message
  | wrong_schema
  // There are more or fewer bytes than the header says, which is the number here.
  | wrong_size(Int)
  // This holds the offset at which the problem was found.
  | damaged(Int)
  // A whole message doesn't have the hash that its header gives.
  | wrong_hash

Malformed is Shown {
  fn text(self) -> Text {
    match self {
      :not_a_message => "the bytes don't start with a message's header"
      :wrong_schema => "the message was written with a different schema"
      :wrong_size(size) => "the message isn't {size} bytes long, as its header says"
      :damaged(offset) => "the message is damaged at byte {offset}"
      :wrong_hash => "the message doesn't match its hash"
    }
  }
}

// A whole message or a part, which is known to be valid.
pub type Message {
  internal readonly schema: read Schema,
  pub readonly bytes: [u8],
  internal readonly header: Header,
}

pub fn Message.open(schema: Schema, bytes: [u8]) -> Message fails Malformed {
  header = Header.load(bytes) else fail :not_a_message
  if header.schema_fingerprint != schema.fingerprint { fail :wrong_schema }
  if header.size != bytes.size { fail :wrong_size(header.size) }
  if header.part_index >= header.part_count { fail :damaged(20) }
  if not header_size <= header.string_table_at <= bytes.size { fail :damaged(28) }

  is_whole = header.part_count == 1
  is_text = check_string_table(bytes, header.string_table_at)
  var checker = Checker { body: bytes[..header.string_table_at], is_whole, is_text }
  checker.check_record(schema.root)
  if checker.next != checker.body.size or checker.strings_seen != checker.is_text.size {
    fail :damaged(checker.next)
  }

  if is_whole and header.id != id_of(bytes) { fail :wrong_hash }
  Message { schema, bytes, header }
}

// Identifies the whole message. A receiver can sort parts by it, since all of them have the same.
pub fn Message.id(self) -> u64 { @header.id }

// This counts from 0. A whole message is part 0 of 1.
pub fn Message.part_index(self) -> Int { @header.part_index }
pub fn Message.part_count(self) -> Int { @header.part_count }

// Returns a field of the message's outermost record.
pub fn Message.field(self, name: Str) -> View fails Misread {
  from self

  field_of(@contents(), @schema.root, header_size, name)
}

// Copies everything out, with a copy of a shared string for each of its uses.
pub fn Message.value(self) -> Value { record_value(@contents(), @schema.root, header_size) }

internal inline fn Message.contents(self) -> Contents {
  Contents { bytes: @bytes, string_table_at: @header.string_table_at }
}

// The bytes of a valid message.
internal data Contents { bytes: [u8], string_table_at: u32 }

// Returns the string number or the offset that's in a slot.
internal inline fn Contents.reference(self, slot: Size) -> u32 { @bytes.load_le32(slot) }

internal fn Contents.string_count(self) -> Size {
  (Int(@bytes.load_le32(@string_table_at)) - @string_table_at) / 4 - 1
}

internal inline fn Contents.string(self, number: u32) -> [u8] {
  entry = Int(@string_table_at) + 4 * Int(number)
  @bytes[@bytes.load_le32(entry)..@bytes.load_le32(entry + 4)]
}

// Returns whether each string is valid UTF-8, so that one that's used often is only tested once.
fn check_string_table(bytes: [u8], string_table_at: u32) -> List<Bool> fails Malformed {
  table_at = Int(string_table_at)
  table_end = Int(bytes.le32(table_at) else fail :damaged(table_at))
  if not table_at < table_end <= bytes.size or (table_end - table_at) % 4 != 0 {
    fail :damaged(table_at)
  }

  var start = table_end, hashes = List<u64>()
  for entry in table_at + 4..table_end by 4 {
    end = Int(bytes.load_le32(entry))
    hashes.push(hash_of(bytes.slice(start, end) else fail :damaged(entry)))
    start = end
  }

  if start != bytes.size { fail :damaged(start) }

  contents = Contents { bytes, string_table_at }
  var seen = Set<[u8]>()
  for number, may_repeat in possible_repeats(hashes) {
    if not may_repeat { continue }
    string = contents.string(u32(number))
    if seen.has(string) { fail :damaged(bytes.load_le32(table_at + 4 * number)) }
    seen.add(string)
  }

  if bytes[table_end..].is_ascii() { return List.filled(hashes.size, true) }
  List.filled_by(hashes.size, number => contents.string(u32(number)).utf8() is not none)
}

// Walks the records and lists in the order in which they have to be laid out.
type Checker {
  // The message up to its string table.
  body: [u8],
  is_whole: Bool,
  is_text: List<Bool>,
  // Where the next record or list has to start.
  next: Size = header_size,
  strings_seen: Size = 0,
}

fn Checker.check_record(edit self, record: RecordShape) fails Malformed {
  at = @advance(record.size)
  @check_zeros(at + record.used, @next)
  for member in record.members { @check_slot(member.shape, at + member.offset) }
}

fn Checker.check_list(edit self, list: ListShape) fails Malformed {
  if list.header_size > @body.size - @next { fail :damaged(@next) }
  span = list.span(@body, @next)
  at = @advance(list.size(span.count))
  if span.first + span.count > span.total or (span.count == 0 and span.first != 0) {
    fail :damaged(at)
  }

  if @is_whole and span.count != span.total { fail :damaged(at) }
  @check_zeros(at + if list.is_divisible { 12 } else { 4 }, at + list.header_size)
  @check_zeros(list.slot(at, span.count), @next)

  // Every bit pattern is a valid number.
  if list.item is :integer(_) | :float { return }
  for index in 0..span.count { @check_slot(list.item, list.slot(at, index)) }
}

inline fn Checker.check_slot(edit self, shape: Shape, slot: Size) fails Malformed {
  match shape {
    :integer(_) | :float => {}
    :bool => if @body[slot] > 1 { fail :damaged(slot) }
    :bytes => _ = @check_string_number(slot)
    :text => {
      number = @check_string_number(slot)
      if not @is_text[number] { fail :damaged(slot) }
    }
    :record(record) => {
      if @body.load_le32(slot) != @next { fail :damaged(slot) }
      @check_record(record)
    }
    :list(list) => {
      if @body.load_le32(slot) != @next { fail :damaged(slot) }
      @check_list(list)
    }
  }
}

// Strings are numbered in the order of their first use.
inline fn Checker.check_string_number(edit self, slot: Size) -> Size fails Malformed {
  number = Int(@body.load_le32(slot))
  if number > @strings_seen or number >= @is_text.size { fail :damaged(slot) }
  @strings_seen = max(@strings_seen, number + 1)
  number
}

// Passes over the next `size` bytes, and returns their offset.
inline fn Checker.advance(edit self, size: Size) -> Size fails Malformed {
  at = @next
  if size > @body.size - at { fail :damaged(at) }
  @next += size
  at
}

inline fn Checker.check_zeros(self, start: Size, end: Size) fails Malformed {
  for at in start..end {
    if @body[at] != 0 { fail :damaged(at) }
  }
}
