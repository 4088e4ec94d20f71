// Copies values that have no divisible lists from one message to another.
//
// All that a run of slots leads to is one block of bytes, and its layout doesn't depend on where it
// starts. So the block is copied in one go, and then its offsets and string numbers are corrected.

import ./message { Contents }
import ./schema { Shape }
import ./writer { Writer }

internal type Copier {
  internal readonly source: Contents,
  // For each of the source's strings, whether the output may also get it from another source.
  may_repeat: [Bool],
  // The number that each string has in the output, so that each is looked at only once.
  new_numbers: List<u32>,
  // The strings that have such a number.
  internal readonly used: List<u32> = [],
}

// No string has this number, since each takes at least four bytes of a message.
const unused: u32 = 0xffff_ffff

internal fn Copier.new(source: Contents, may_repeat: [Bool]) -> Copier {
  Copier { source, may_repeat, new_numbers: List.filled(source.string_count(), unused) }
}

// Gets ready for another output, which has none of the strings yet.
internal fn Copier.forget_strings(edit self) {
  for number in @used { @new_numbers[number] = unused }
  @used.clear()
}

// Fills `count` slots that start at `to`, from those that start at `from`.
internal inline fn Copier.copy_slots(
  edit self,
  edit out: Writer,
  shape: Shape,
  from: Size,
  to: Size,
  count: Size,
) {
  if count == 0 { return }
  size = count * shape.width()
  out.bytes[to..to + size].copy_from(@source.bytes[from..from + size])
  if shape.is_inline() { return }

  var shift = 0
  if shape.is_container() {
    start = @source.reference(from)
    end = @source.end_of(shape, @source.reference(from + size - 4))
    shift = Int(out.add_bytes(@source.bytes[start..end])) - start
  }

  for index in 0..count {
    @correct_slot(edit out, shape, from + 4 * index, to + 4 * index, shift)
  }
}

inline fn Copier.correct_slot(
  edit self,
  edit out: Writer,
  shape: Shape,
  from: Size,
  to: Size,
  shift: Int,
) {
  match shape {
    :bool | :integer(_) | :float => {}
    :text | :bytes => {
      number = @new_number(edit out, @source.reference(from))
      out.bytes.store_le32(to, number)
    }
    :record(_) | :list(_) => {
      at = @source.reference(from)
      out.bytes.store_le32(to, u32(at + shift))
      @correct_inside(edit out, shape, at, shift)
    }
  }
}

// Corrects the copy of the record or list that the source has at `at`.
fn Copier.correct_inside(edit self, edit out: Writer, shape: Shape, at: Size, shift: Int) {
  if shape is :record(record) {
    for member in record.members {
      if member.shape.is_inline() { continue }
      slot = at + member.offset
      @correct_slot(edit out, member.shape, slot, slot + shift, shift)
    }
  } else if shape is :list(list) and not list.item.is_inline() {
    for index in 0..list.span(@source.bytes, at).count {
      slot = list.slot(at, index)
      @correct_slot(edit out, list.item, slot, slot + shift, shift)
    }
  }
}

inline fn Copier.new_number(edit self, edit out: Writer, number: u32) -> u32 {
  known = @new_numbers[number]
  if known != unused { return known }
  assigned = out.add_string(@source.string(number), @may_repeat[number])
  @new_numbers[number] = assigned
  @used.push(number)
  assigned
}
