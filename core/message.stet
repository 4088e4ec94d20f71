// A message that has been checked, and its raw contents.

import ./checker { Malformed, check }
import ./checksum { change_is_shown, checksum_size }
import ./decoder { Allowance, OverCopyLimit, is_within_limit, record_value }
import ./encoder { Value }
import ./header { Header, header_size, id_of }
import ./long_strings { LongStrings }
import ./schema { Schema }
import ./shapes { RecordShape, Shape, Target }
import ./tables
import ./valid
import ./view { Misread, View, field_of }

// A whole message or a part, which is known to be valid.
pub type Message {
  internal readonly schema: read Schema,
  pub readonly bytes: [u8],
  internal readonly header: Header,
  internal readonly long_strings: LongStrings,
}
  claim valid.is_valid_message(
    Contents { bytes: @bytes, string_pool_at: @header.string_pool_at },
    @schema.root,
  )
  claim tables.has_valid_keys(
    Contents { bytes: @bytes, string_pool_at: @header.string_pool_at },
    @schema.root,
  )
  claim @long_strings.are_of(
    Contents { bytes: @bytes, string_pool_at: @header.string_pool_at },
    @schema.root,
  )
  claim Header.load(@bytes) == @header and @header.part_index < @header.part_count
  claim @header.part_count > 1 or @header.id == id_of(@bytes)

pub fn Message.open(schema: Schema, bytes: [u8]) -> Message fails Malformed {
  claim never panics except ["deep recursion"]
  claim terminates

  header = check(schema, bytes)
  contents = Contents { bytes, string_pool_at: header.string_pool_at }
  Message { schema, bytes, header, long_strings: LongStrings(contents, schema.root) }
}

// A part no longer opens if any one of its bytes is changed.
pub proof fn changed_part_is_refused(schema: Schema, part: [u8], changed: [u8], at: Int, byte: u8) {
  require 0 <= at < part.size, byte != part[at], changed == part.with_item_at(at, byte)
  claim if Message.open(schema, part) returns message and message.part_count() > 1 {
    not (Message.open(schema, changed) returns _)
  }

  if part.size >= checksum_size { change_is_shown(part, changed, at, byte) }
}

// A hash of the whole message's contents, which all its parts share. Collect parts by schema and id
// together, since messages of different schemas can have the same id. Equal messages always do.
pub fn Message.id(self) -> u64 { @header.id }

// Whether some bytes start with a header that gives this id.
pub spec fn gives_id(bytes: [u8], id: u64) -> Bool { Header.load(bytes)?.id == id }

// Whether some bytes have this hash, as a whole message has its id.
pub spec fn has_hash(bytes: [u8], id: u64) -> Bool {
  bytes.size >= header_size and id_of(bytes) == id
}

// This counts from 0. A whole message is part 0 of 1.
pub fn Message.part_index(self) -> Int { @header.part_index }
pub fn Message.part_count(self) -> Int { @header.part_count }

// Returns a field of the message's outermost record.
pub fn Message.field(self, name: Str) -> View fails Misread {
  from self
  claim never panics

  field_of(self, @schema.root, header_size, name)
}

// Copies everything out, with a copy of a shared string for each of its uses. It fails rather than
// copy more than `limit` bytes of text and bytes in all. By default, that's 64 MiB plus 16 times
// the size of this message or part. The limit doesn't count the values themselves, which take up to
// 32 bytes for each byte of the message.
pub fn Message.value(self, limit: Int? = none) -> Value fails OverCopyLimit {
  claim if succeeds { is_within_limit(result, limit, @bytes.size) }
  claim never panics except ["deep recursion"]
  claim terminates

  var allowance = Allowance(@contents(), limit)
  record_value(@contents(), @schema.root, header_size, edit allowance)
}

internal inline fn Message.contents(self) -> Contents {
  Contents { bytes: @bytes, string_pool_at: @header.string_pool_at }
}

// The bytes of a valid message.
internal data Contents { bytes: [u8], string_pool_at: u32 } where string_pool_at <= bytes.size

// Returns where the record or the list in a slot starts.
internal inline fn Contents.offset_in(self, slot: Size) -> u32 { @bytes.load_le32(slot) }

internal inline fn Contents.string_number_in(self, slot: Size) -> u32 { @bytes.load_le32(slot) }

internal inline fn Contents.table_at(self, root: RecordShape, target: Target) -> u32 {
  @offset_in(header_size + root.members[target].offset)
}

internal fn Contents.string_count(self) -> Size {
  (Int(@bytes.load_le32(@string_pool_at)) - @string_pool_at) / 4 - 1
}

internal inline fn Contents.string(self, number: u32) -> [u8] {
  start_at = Int(@string_pool_at) + 4 * Int(number)
  @bytes[@bytes.load_le32(start_at)..@bytes.load_le32(start_at + 4)]
}

internal inline fn Contents.string_in(self, slot: Size) -> [u8] { @string(@string_number_in(slot)) }

internal fn Contents.text_in(self, slot: Size) -> Str {
  @string_in(slot).utf8() else panic("open checks that text is UTF-8")
}

// Returns the offset that follows a record or a list and everything inside it.
internal fn Contents.end_of(self, shape: Shape, at: Size) -> Int {
  proved require valid.is_valid_container(self, shape, at)
  claim result == valid.end_of(self, shape, at)
  claim never panics except ["deep recursion"]

  match shape {
    :record(record) => {
      last = record.members.last_where(member => member.shape.is_container())
        else return at + record.size

      @end_of(last.shape, @offset_in(at + last.offset))
    }
    :list(list) => {
      count = list.span(@bytes, at).count
      if count == 0 or not list.item.is_container() { return at + list.size(count) }
      @end_of(list.item, @offset_in(list.slot(at, count - 1)))
    }
    :bool | :integer(_, _) | :float | :text(_) | :bytes(_) =>
      panic("only records and lists have offsets")
  }
}
