// Copies values that have no divisible lists from one message to another.
//
// All that a run of slots leads to is one block of bytes, and its layout doesn't depend on where it
// starts. So the block is copied in one go, and then its offsets and string numbers are corrected.

import ./message { Contents }
import ./schema { Shape }
import ./writer { Writer }

// Fills `count` slots that start at `to`, from those that start at `from`. `renumber` is given the
// number that each string has in the source, and returns the one that it has in the output.
internal inline fn copy_slots(
  edit out: Writer,
  source: Contents,
  shape: Shape,
  from: Size,
  to: Size,
  count: Size,
  renumber: fn(u32) -> u32,
) {
  if count == 0 { return }
  size = count * shape.width()
  out.bytes[to..to + size].copy_from(source.bytes[from..from + size])
  if shape.is_inline() { return }

  var shift = 0
  if shape.is_container() {
    start = source.reference(from)
    end = end_of(source, shape, source.reference(from + size - 4))
    shift = Int(out.add_bytes(source.bytes[start..end])) - start
  }

  for slot in to..to + size by 4 { correct_slot(edit out.bytes, shape, slot, shift, renumber) }
}

// Returns the offset that follows a record or a list and everything inside it.
fn end_of(source: Contents, shape: Shape, at: Size) -> Int {
  match shape {
    :record(record) => {
      last = record.members.last_where(member => member.shape.is_container())
        else return at + record.size

      end_of(source, last.shape, source.reference(at + last.offset))
    }
    :list(list) => {
      count = list.span(source.bytes, at).count
      if count == 0 or not list.item.is_container() { return at + list.size(count) }
      end_of(source, list.item, source.reference(list.slot(at, count - 1)))
    }
    :bool | :integer(_) | :float | :text | :bytes => panic("only records and lists have offsets")
  }
}

inline fn correct_slot(
  edit bytes: [u8],
  shape: Shape,
  slot: Size,
  shift: Int,
  renumber: fn(u32) -> u32,
) {
  match shape {
    :bool | :integer(_) | :float => {}
    :text | :bytes => bytes.store_le32(slot, renumber(bytes.load_le32(slot)))
    :record(_) | :list(_) => {
      at = u32(bytes.load_le32(slot) + shift)
      bytes.store_le32(slot, at)
      correct_inside(edit bytes, shape, at, shift, renumber)
    }
  }
}

fn correct_inside(edit bytes: [u8], shape: Shape, at: Size, shift: Int, renumber: fn(u32) -> u32) {
  if shape is :record(record) {
    for member in record.members {
      correct_slot(edit bytes, member.shape, at + member.offset, shift, renumber)
    }
  } else if shape is :list(list) and not list.item.is_inline() {
    for index in 0..list.span(bytes, at).count {
      correct_slot(edit bytes, list.item, list.slot(at, index), shift, renumber)
    }
  }
}

// Remembers the new number of each of a source's strings, so that each is looked at only once.
internal type Renumbering { new_numbers: List<u32> }

// No string has this number, since each takes at least four bytes of a message.
const unused: u32 = 0xffff_ffff

internal fn Renumbering.new(source: Contents) -> Renumbering {
  Renumbering { new_numbers: List.filled(source.string_count(), unused) }
}

internal inline fn Renumbering.get_or_assign(edit self, number: u32, assign: fn() -> u32) -> u32 {
  if @new_numbers[number] == unused { @new_numbers[number] = assign() }
  @new_numbers[number]
}

internal fn Renumbering.forget(edit self, number: u32) { @new_numbers[number] = unused }
