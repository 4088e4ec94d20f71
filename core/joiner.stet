// Puts the parts of a message back together.

import ./copier { Copier }
import ./header { Header, header_size }
import ./layout { Span }
import ./message { Contents, Message }
import ./schema { ListShape, RecordShape, Shape }
import ./strings { hash_of, possible_repeats }
import ./writer { Oversized, Writer }

// Each number is a part's index.
pub type CantJoin =
  | no_parts
  | different_messages
  // This is the first that's missing.
  | missing_part(Int)
  // Two parts have this index, and aren't the same.
  | conflicting_parts(Int)
  // Each part is valid, but together they don't make the message that they name. One is damaged, or
  // they come from splits with different limits.
  | mismatch

CantJoin is Shown {
  fn text(self) -> Text {
    match self {
      :no_parts => "there are no parts to join"
      :different_messages => "the parts come from different messages, or from different splits"
      :missing_part(index) => "part {index} is missing"
      :conflicting_parts(index) => "there are two different versions of part {index}"
      :mismatch => "the parts don't add up to the message that was split"
    }
  }
}

pub fn join(parts: [Message]) -> List<u8> fails CantJoin {
  ordered = put_in_order(parts)
  first = parts[ordered[0]]
  sources = ordered.map(at => parts[at].contents())
  may_repeat = possibly_shared_strings(sources)
  var joiner = Joiner(sources, may_repeat)
  var out = Writer(ordered.sum(at => parts[at].bytes.size))
  roots = List.filled_by(ordered.size, part => Piece { part, at: header_size })

  // The message that was split wasn't oversized, so these can't be its parts.
  bytes = {
    _ = joiner.add_record(edit out, first.schema.root, roots)
    out.finish(first.schema)
  } catch Oversized {
    fail CantJoin.mismatch
  }

  if Header.load(bytes)?.id != first.id() { fail CantJoin.mismatch }
  bytes
}

// Returns where in `parts` each part of the message is. A part may have arrived more than once.
fn put_in_order(parts: [Message]) -> List<Int> fails CantJoin {
  first = parts.first() else fail :no_parts
  if not parts.all(part => is_from_same_split(part, first)) { fail :different_messages }

  var ordered = List<Int>()
  for at in parts.sorted_indexes((a, b) => a.part_index() < b.part_index()) {
    index = parts[at].part_index()
    if index > ordered.size { break }
    if index == ordered.size {
      ordered.push(at)
    } else if parts[at].bytes != parts[ordered[index]].bytes {
      fail :conflicting_parts(index)
    }
  }

  if ordered.size != first.part_count() { fail :missing_part(ordered.size) }
  ordered
}

// Two schemas can have the same fingerprint, and a part is only safe to read with its own.
fn is_from_same_split(a: Message, b: Message) -> Bool {
  a.id() == b.id() and a.part_count() == b.part_count() and a.schema == b.schema
}

// One part's copy of a record, a list or a slot. Every function here is given all the copies of one
// thing, in the order of their parts, and takes what can't be cut from the first.
data Piece { part: Size, at: Size }

// It has a copier for each part.
type Joiner { copiers: List<Copier> }

fn Joiner.new(take parts: List<Contents>, may_repeat: [Bool]) -> Joiner {
  var copiers = List<Copier>(), start = 0
  for part in take parts {
    end = start + part.string_count()
    copiers.push(Copier(part, may_repeat[start..end]))
    start = end
  }

  Joiner { copiers }
}

// Returns, for each string of each part in turn, whether another part may have it too.
fn possibly_shared_strings(parts: [Contents]) -> List<Bool> {
  var hashes = List<u64>()
  for part in parts {
    for number in 0..part.string_count() { hashes.push(hash_of(part.string(u32(number)))) }
  }

  possible_repeats(hashes)
}

fn Joiner.add_record(edit self, edit out: Writer, record: RecordShape, pieces: [Piece]) -> u32 {
  new_at = out.add_zeros(record.size)
  for member in record.members {
    @merge_slot(edit out, member.shape, pieces, member.offset, new_at + member.offset)
  }

  new_at
}

// Each piece has all the items, and they differ only in the divisible lists inside them.
fn Joiner.add_plain_list(edit self, edit out: Writer, list: ListShape, pieces: [Piece]) -> u32 {
  count = @span(list, pieces[0]).count
  if pieces.any(piece => @span(list, piece).count != count) { fail CantJoin.mismatch }
  new_at = out.add_list(list, Span.whole(count))
  for index in 0..count {
    @merge_slot(edit out, list.item, pieces, list.slot(0, index), list.slot(new_at, index))
  }

  new_at
}

fn Joiner.add_divisible_list(edit self, edit out: Writer, list: ListShape, pieces: [Piece]) -> u32 {
  total = @checked_total(list, pieces)
  new_at = out.add_list(list, Span.whole(total))

  // The copies of one item's slot. An item at the end of a piece may go on in the next one.
  var slots = List<Piece>(), position = 0
  for piece in pieces {
    span = @span(list, piece)
    if not list.item.can_be_cut() {
      (from, to) = (list.slot(piece.at, 0), list.slot(new_at, span.first))
      @copiers[piece.part].copy_slots(edit out, list.item, from, to, span.count)
      continue
    }

    for index in 0..span.count {
      if span.first + index > position {
        @merge_slot(edit out, list.item, slots, 0, list.slot(new_at, position))
        slots.clear()
        position += 1
      }

      slots.push(Piece { part: piece.part, at: list.slot(piece.at, index) })
    }
  }

  if not slots.is_empty() {
    @merge_slot(edit out, list.item, slots, 0, list.slot(new_at, position))
  }

  new_at
}

// Returns the size of a divisible list, if its pieces cover it in order. Nothing is allocated for a
// size that a part only claims.
fn Joiner.checked_total(self, list: ListShape, pieces: [Piece]) -> Size fails CantJoin {
  total = @span(list, pieces[0]).total
  var covered = 0
  for piece in pieces {
    span = @span(list, piece)
    if span.total != total { fail :mismatch }
    if span.count == 0 { continue }
    continues_an_item = list.item.can_be_cut() and span.first == covered - 1
    if span.first != covered and not continues_an_item { fail :mismatch }
    covered = span.first + span.count
  }

  if covered != total { fail :mismatch }
  total
}

// Fills the slot at `to`, from the slot that's `offset` bytes into each piece.
fn Joiner.merge_slot(
  edit self,
  edit out: Writer,
  shape: Shape,
  pieces: [Piece],
  offset: Size,
  to: Size,
) {
  if not shape.can_be_cut() {
    return @copiers[pieces[0].part].copy_slots(edit out, shape, pieces[0].at + offset, to, 1)
  }

  targets = pieces.map(piece => Piece {
    ..piece,
    at: @copiers[piece.part].source.reference(piece.at + offset),
  })

  new_at = match shape {
    :record(record) => @add_record(edit out, record, targets)
    :list(list) if list.is_divisible => @add_divisible_list(edit out, list, targets)
    :list(list) => @add_plain_list(edit out, list, targets)
    :bool | :integer(_) | :float | :text | :bytes => panic("only records and lists can be cut")
  }

  out.bytes.store_le32(to, new_at)
}

fn Joiner.span(self, list: ListShape, piece: Piece) -> Span {
  list.span(@copiers[piece.part].source.bytes, piece.at)
}
