// Puts the parts of a message back together.

import ./copier { Copier }
import ./header { Header, header_size }
import ./keys { KeyValue, key_of_item }
import ./layout { Span, load_unsigned, max_message_size }
import ./message { Contents, Message, has_hash }
import ./schema { Schema }
import ./shapes { ListShape, RecordShape, Shape }
import ./strings { hash_of, possible_repeats }
import ./valid
import ./writer { Oversized, Writer }

// Each number is a part's index.
pub type CantJoin =
  | no_parts
  | different_messages
  // This is the first that's missing.
  | missing_part(Int)
  // Two parts have this index, and aren't the same.
  | conflicting_parts(Int)
  // Each part is valid, but together they don't make the message that they name. They come from
  // splits with different limits or caps, or one was changed and had its checksum mended.
  | mismatch

CantJoin is Shown {
  fn text(self) -> Text {
    match self {
      :no_parts => "there are no parts to join"
      :different_messages => "the parts come from different messages, or from different splits"
      :missing_part(index) => "part {index} is missing"
      :conflicting_parts(index) => "there are two different versions of part {index}"
      :mismatch => "the parts don't add up to the message that was split"
    }
  }
}

pub fn join(parts: [Message]) -> List<u8> fails CantJoin {
  // Nothing comes of a set that has a part missing, or a foreign one.
  claim if succeeds { is_complete_set(parts) }

  // The result has the hash that the parts give for their message.
  claim if succeeds {
    every part in parts { has_hash(result, part.id()) }
  }

  claim never panics except ["deep recursion", "deep values"]
  claim terminates

  sources = put_in_order(parts).map(part => part.contents())
  join_in_order(parts[0].schema, parts[0].id(), sources)
}

// Neither the order of the parts nor a repeat makes any difference to what's joined.
pub proof fn order_is_ignored(parts: [Message], shuffled: [Message]) {
  require every part in parts { has_part(shuffled, part) },
    every part in shuffled { has_part(parts, part) }
  claim if join(parts) returns bytes and join(shuffled) returns others { bytes == others }
  claim if join(parts) returns _ { not (join(shuffled) fails _) }

  prove if put_in_order(parts) returns ordered and put_in_order(shuffled) returns others {
    ordered.map(part => part.contents()) == others.map(part => part.contents())
      and parts[0].id() == shuffled[0].id()
      and parts[0].schema == shuffled[0].schema
  }

  prove every part in parts {
    any other in shuffled { other.header == part.header }
  }

  prove if is_complete_set(parts) { is_complete_set(shuffled) }
}

pub spec fn has_part(parts: [Message], part: Message) -> Bool {
  any each in parts { each.schema == part.schema and each.bytes == part.bytes }
}

// Whether these are all the parts of one split, with only one version of each.
pub spec fn is_complete_set(parts: [Message]) -> Bool {
  parts.size > 0
    and (every part in parts {
      part.id() == parts[0].id()
        and part.part_count() == parts[0].part_count()
        and part.schema == parts[0].schema
    })
    and (every a in parts {
      every b in parts {
        if a.part_index() == b.part_index() { a.bytes == b.bytes }
      }
    })
    and every index in 0..parts[0].part_count() {
      any part in parts { part.part_index() == index }
    }
}

fn join_in_order(schema: Schema, id: u64, parts: [Contents]) -> List<u8> fails CantJoin {
  proved require parts.size > 0
    and every part in parts { valid.is_valid_message(part, schema.root) }
  claim if succeeds { has_hash(result, id) }

  claim never panics except ["deep recursion"]

  may_repeat = possibly_shared_strings(parts)
  var joiner = Joiner(parts, may_repeat)
  var expected_size = 0
  for part in parts {
    expected_size = min(expected_size + part.bytes.size, max_message_size)
  }

  var out = Writer(expected_size)
  roots = List.filled_by(parts.size, part => Piece { part, at: header_size })

  // The message that was split wasn't oversized, so these can't be its parts.
  bytes = {
    _ = joiner.add_record(edit out, schema.root, roots)
    out.finish(schema)
  } catch Oversized {
    fail CantJoin.mismatch
  }

  if Header.load(bytes)?.id != id { fail CantJoin.mismatch }
  bytes
}

// Returns each part of the message once, in order. A part may have arrived more than once.
fn put_in_order(parts: [Message]) -> List<Message> fails CantJoin {
  claim succeeds == is_complete_set(parts)
  claim if succeeds {
    result.size == parts[0].part_count()
      and every index, part in result { part.part_index() == index and has_part(parts, part) }
  }

  claim never panics except ["deep values"]

  first = parts.first() else fail :no_parts
  if not parts.all(part => is_from_same_split(part, first)) { fail :different_messages }

  var ordered = List<Message>()
  sorted = parts.sorted_indexes((a, b) => a.part_index() < b.part_index())
  for done, at in sorted {
    invariant every index, part in ordered { part.part_index() == index and has_part(parts, part) }
    invariant every earlier in 0..done {
      part = parts[sorted[earlier]]
      part.part_index() < ordered.size and part.bytes == ordered[part.part_index()].bytes
    }

    index = parts[at].part_index()
    if index > ordered.size { break }
    if index == ordered.size {
      ordered.push(parts[at])
    } else if parts[at].bytes != ordered[index].bytes {
      fail :conflicting_parts(index)
    }
  }

  prove every position, part in parts { part.part_index() != ordered.size } by {
    prove sorted.has(position)
  }

  if ordered.size != first.part_count() { fail :missing_part(ordered.size) }
  ordered
}

// Two schemas can have the same fingerprint, and a part is only safe to read with its own.
fn is_from_same_split(a: Message, b: Message) -> Bool {
  a.id() == b.id() and a.part_count() == b.part_count() and a.schema == b.schema
}

// One part's copy of a record, a list or a slot. Every function here is given all the copies of one
// thing, in the order of their parts.
data Piece { part: Size, at: Size }

type Joiner { parts: [Contents], copiers: List<Copier> }
  claim @copiers.size == @parts.size
    and every part, copier in @copiers { copier.source == @parts[part] }

// Whether there are pieces, and each is a valid record or list of this shape.
spec fn are_containers(parts: [Contents], shape: Shape, pieces: [Piece]) -> Bool {
  pieces.size > 0 and every piece in pieces {
    piece.part < parts.size and valid.is_valid_container(parts[piece.part], shape, piece.at)
  }
}

// The same, for the slots that are `offset` bytes into the pieces.
spec fn are_slots(parts: [Contents], shape: Shape, pieces: [Piece], offset: Int) -> Bool {
  pieces.size > 0 and every piece in pieces {
    piece.part < parts.size and valid.is_valid_slot(parts[piece.part], shape, piece.at + offset)
  }
}

fn Joiner.new(parts: [Contents], may_repeat: [Bool]) -> Joiner {
  proved require every part in parts { valid.has_string_pool(part) }
  proved require may_repeat.size == parts.sum(part => valid.string_count(part))
  claim result.parts == parts
  claim never panics

  var copiers = List<Copier>(), start = 0
  for index, part in parts {
    invariant start == parts[..index].sum(each => valid.string_count(each))

    end = start + part.string_count()
    copiers.push(Copier(part, may_repeat[start..end]))
    start = end
  }

  Joiner { parts, copiers }
}

// Returns, for each string of each part in turn, whether another part may have it too.
fn possibly_shared_strings(parts: [Contents]) -> List<Bool> {
  proved require every part in parts { valid.has_string_pool(part) }
  claim result.size == parts.sum(part => valid.string_count(part))
  claim never panics

  var hashes = List<u64>()
  for part in parts {
    for number in 0..part.string_count() { hashes.push(hash_of(part.string(u32(number)))) }
  }

  possible_repeats(hashes)
}

fn Joiner.add_record(edit self, edit out: Writer, record: RecordShape, pieces: [Piece]) -> u32 {
  proved require are_containers(@parts, :record(record), pieces) and out.is_valid()
  claim @parts == old @parts and out.is_valid() and out.bytes.size >= old out.bytes.size
  claim never panics except ["deep recursion"]

  new_at = out.add_zeros(record.size)
  for member in record.members {
    @merge_slot(edit out, member.shape, pieces, member.offset, new_at + member.offset)
  }

  new_at
}

// Each piece has all the items, and they differ only in the divisible lists inside them.
fn Joiner.add_plain_list(edit self, edit out: Writer, list: ListShape, pieces: [Piece]) -> u32 {
  proved require are_containers(@parts, :list(list), pieces) and out.is_valid()
  claim @parts == old @parts and out.is_valid() and out.bytes.size >= old out.bytes.size
  claim never panics except ["deep recursion"]

  count = @span(list, pieces[0]).count
  if pieces.any(piece => @span(list, piece).count != count) { fail CantJoin.mismatch }
  new_at = out.add_list(list, Span.whole(count))
  for index in 0..count {
    prove every piece in pieces {
      valid.is_valid_item(@parts[piece.part], list, piece.at, index)
    }

    @merge_slot(edit out, list.item, pieces, list.slot(0, index), list.slot(new_at, index))
  }

  new_at
}

fn Joiner.add_divisible_list(edit self, edit out: Writer, list: ListShape, pieces: [Piece]) -> u32 {
  proved require list.is_divisible
  proved require are_containers(@parts, :list(list), pieces) and out.is_valid()
  claim @parts == old @parts and out.is_valid() and out.bytes.size >= old out.bytes.size
  claim never panics except ["deep recursion"]

  total = @checked_total(list, pieces)
  new_at = out.add_list(list, Span.whole(total))

  // The copies of one item's slot. An item at the end of a piece may go on in the next one.
  var slots = List<Piece>(), position = 0
  for piece_index, piece in pieces {
    invariant @parts == old @parts and out.is_valid() and list.slot(new_at, total) <= out.bytes.size
    invariant if list.item.can_be_cut() {
      covered(@parts, pieces, piece_index) == if slots.is_empty() { 0 } else { position + 1 }
    }

    prove follows_on(@parts, list, pieces, piece_index, total)
    span = @span(list, piece)
    if not list.item.can_be_cut() {
      proof valid.items_are_a_run(@parts[piece.part], list, piece.at, 0, span.count)
      (from, to) = (list.slot(piece.at, 0), list.slot(new_at, span.first))
      @copiers[piece.part].copy_slots(edit out, list.item, from, to, span.count)
      continue
    }

    for index in 0..span.count {
      invariant if slots.is_empty() {
        position == 0 and index == 0
      } else {
        0 <= position < total and are_slots(@parts, list.item, slots, 0)
      }

      invariant if index > 0 {
        position == span.first + index - 1
      } else {
        covered(@parts, pieces, piece_index) == if slots.is_empty() { 0 } else { position + 1 }
      }

      prove valid.is_valid_item(@parts[piece.part], list, piece.at, index)
      if span.first + index > position {
        @merge_slot(edit out, list.item, slots, 0, list.slot(new_at, position))
        slots.clear()
        position += 1
      }

      slots.push(Piece { part: piece.part, at: list.slot(piece.at, index) })
    }
  }

  if not slots.is_empty() {
    @merge_slot(edit out, list.item, slots, 0, list.slot(new_at, position))
  }

  new_at
}

// Any piece may have any of the entries, so they're matched by their keys.
fn Joiner.add_table(edit self, edit out: Writer, list: ListShape, pieces: [Piece]) -> u32 {
  proved require list.table is not none
  proved require are_containers(@parts, :list(list), pieces) and out.is_valid()
  claim @parts == old @parts and out.is_valid() and out.bytes.size >= old out.bytes.size
  claim never panics except ["deep recursion"]

  copies = copies_by_key(@parts, list, pieces)
  if pieces.any(piece => @span(list, piece).total != copies.size) { fail CantJoin.mismatch }
  new_at = out.add_list(list, Span.whole(copies.size))
  for index, position in copies.keys().sorted_indexes((a, b) => a.is_before(b)) {
    @copy_context(edit out, list.item, copies.value_at(position), 0, list.slot(new_at, index))
  }

  new_at
}

// Returns the slots of each entry of a table.
fn copies_by_key(
  parts: [Contents],
  list: ListShape,
  pieces: [Piece],
) -> Map<KeyValue, List<Piece>> {
  from parts
  proved require every part in parts { valid.has_string_pool(part) }
  proved require list.table is not none and are_containers(parts, :list(list), pieces)
  claim every _, slots in result { are_slots(parts, list.item, slots, 0) }
  claim never panics

  var copies = Map<KeyValue, List<Piece>>()
  for piece in pieces {
    for index in 0..list.span(parts[piece.part].bytes, piece.at).count {
      prove valid.is_valid_item(parts[piece.part], list, piece.at, index)
      key = key_of_item(parts[piece.part], list, piece.at, index)
      copies.get_or_insert(key, []).push(Piece { ..piece, at: list.slot(piece.at, index) })
    }
  }

  copies
}

// Returns the size of a divisible list, if its pieces cover it in order. Nothing is allocated for a
// size that a part only claims.
fn Joiner.checked_total(self, list: ListShape, pieces: [Piece]) -> Size fails CantJoin {
  proved require list.is_divisible and are_containers(@parts, :list(list), pieces)
  claim if succeeds {
    result <= max_message_size and covered(@parts, pieces, pieces.size) == result
  }

  claim if succeeds {
    every index in 0..pieces.size { follows_on(@parts, list, pieces, index, result) }
  }

  claim never panics

  total = @span(list, pieces[0]).total
  var end = 0
  for index, piece in pieces {
    invariant end == covered(@parts, pieces, index)
    invariant every done in 0..index { follows_on(@parts, list, pieces, done, total) }

    span = @span(list, piece)
    if span.total != total { fail :mismatch }
    if span.count == 0 { continue }
    continues_an_item = list.item.can_be_cut() and span.first == end - 1
    if span.first != end and not continues_an_item { fail :mismatch }
    end = span.first + span.count
  }

  if end != total { fail :mismatch }
  total
}

// Returns a number from the start of a piece.
spec fn word_of(parts: [Contents], piece: Piece, offset: Int) -> Int {
  if piece.part < parts.size { valid.word(parts[piece.part], piece.at + offset) } else { 0 }
}

// Returns the position that follows the last item in a divisible list's first `count` pieces.
spec fn covered(parts: [Contents], pieces: [Piece], count: Int) -> Int {
  if not 0 < count <= pieces.size { return 0 }
  (size, first) = (word_of(parts, pieces[count - 1], 0), word_of(parts, pieces[count - 1], 4))
  if size == 0 { covered(parts, pieces, count - 1) } else { first + size }
}

// Whether a piece leaves no gap after the earlier ones, and repeats at most one item, which was
// cut.
spec fn follows_on(
  parts: [Contents],
  list: ListShape,
  pieces: [Piece],
  index: Int,
  total: Int,
) -> Bool {
  if not 0 <= index < pieces.size { return false }
  (size, first) = (word_of(parts, pieces[index], 0), word_of(parts, pieces[index], 4))
  overlap = covered(parts, pieces, index) - first
  first + size <= total and (size == 0 or overlap == 0 or (overlap == 1 and list.item.can_be_cut()))
}

// Fills the slot at `to`, from the slot that's `offset` bytes into each piece.
fn Joiner.merge_slot(
  edit self,
  edit out: Writer,
  shape: Shape,
  pieces: [Piece],
  offset: Size,
  to: Size,
) {
  proved require are_slots(@parts, shape, pieces, offset)
  proved require out.is_valid() and to + shape.width() <= out.bytes.size
  claim @parts == old @parts and out.is_valid() and out.bytes.size >= old out.bytes.size
  claim never panics except ["deep recursion"]

  if not shape.can_be_cut() { return @copy_context(edit out, shape, pieces, offset, to) }

  targets =
    pieces.map(piece => Piece { ..piece, at: @parts[piece.part].offset_in(piece.at + offset) })

  new_at = match shape {
    :record(record) => @add_record(edit out, record, targets)
    :list(list) if list.table is not none => @add_table(edit out, list, targets)
    :list(list) if list.is_divisible => @add_divisible_list(edit out, list, targets)
    :list(list) => @add_plain_list(edit out, list, targets)
    :bool | :integer(_, _) | :float | :text(_) | :bytes(_) =>
      panic("only records and lists can be cut")
  }

  out.bytes.store_le32(to, new_at)
}

// Fills a slot with a value that can't be cut, which has to be the same in every piece. The hash
// only vouches for the copy that's kept, and a receiver may read any of the others.
fn Joiner.copy_context(
  edit self,
  edit out: Writer,
  shape: Shape,
  pieces: [Piece],
  offset: Size,
  to: Size,
) {
  proved require are_slots(@parts, shape, pieces, offset) and not shape.has_tables()
  proved require out.is_valid() and to + shape.width() <= out.bytes.size
  claim @parts == old @parts and out.is_valid() and out.bytes.size >= old out.bytes.size
  claim never panics except ["deep recursion"]

  start = out.bytes.size
  @copiers[pieces[0].part].copy_slots(edit out, shape, pieces[0].at + offset, to, 1)
  if pieces.size == 1 { return }

  // A value has only one encoding, so equal values give equal bytes when they're written in the
  // same place. Strings are then compared by number, and not again at each use.
  width = shape.width()
  slot = load_unsigned(out.bytes, to, width)
  block = copy out.bytes[start..]
  for piece in pieces[1..] {
    out.bytes.truncate(start)
    @copiers[piece.part].copy_slots(edit out, shape, piece.at + offset, to, 1)
    if load_unsigned(out.bytes, to, width) != slot or out.bytes[start..] != block {
      fail CantJoin.mismatch
    }
  }
}

fn Joiner.span(self, list: ListShape, piece: Piece) -> Span {
  list.span(@parts[piece.part].bytes, piece.at)
}
