// Copies values that have no divisible lists from one message to another.
//
// All that a run of slots leads to is one block of bytes, and its layout doesn't depend on where it
// starts. So the block is copied in one go, and then its offsets and string numbers are corrected.

import ./layout { max_message_size }
import ./message { Contents }
import ./shapes { Shape }
import ./sizes { Measure, as_tallied }
import ./valid
import ./writer { Writer }

internal type Copier {
  internal readonly source: Contents,
  // For each of the source's strings, whether the output may also get it from another source.
  may_repeat: [Bool],
  // The number that each string has in the output, so that each is looked at only once.
  new_numbers: List<u32>,
  // The strings that have such a number.
  internal readonly used: List<u32> = [],
}
  claim valid.has_string_pool(@source)
  claim @may_repeat.size == @new_numbers.size == valid.string_count(@source)
  claim every number in @used { number < @new_numbers.size }
  claim every number, new_number in @new_numbers { new_number == unused or @used.has(u32(number)) }

// Whether the output has each string.
internal spec fn Copier.is_used(self) -> [Bool] { @new_numbers.map(number => number != unused) }

// Whether the output has the strings that it had earlier, and those that `amount` says are used.
internal spec fn Copier.has_gained_strings(
  self,
  earlier: Copier,
  amount: fn(Measure) -> Int,
) -> Bool {
  every what: Measure {
    what is :body
      or sizes.tally(what, 0, @is_used())
        == as_tallied(what, sizes.tally(what, 0, earlier.is_used()) + amount(what))
  }
}

internal spec fn Copier.is_only_source(self) -> Bool {
  every flag in @may_repeat { not flag }
}

// Whether the output's strings all come from here, as they do in a split.
internal spec fn Copier.fills(self, out: Writer) -> Bool {
  @is_only_source() and out.pool_size() == sizes.pool_size(@source, @is_used(), @new_numbers.size)
}

// No string has this number, since each takes at least four bytes of a message.
const unused: u32 = 0xffff_ffff

internal fn Copier.new(source: Contents, may_repeat: [Bool]) -> Copier {
  proved require valid.has_string_pool(source) and may_repeat.size == valid.string_count(source)
  claim result.source == source and result.is_only_source() == every flag in may_repeat { not flag }

  Copier { source, may_repeat, new_numbers: List.filled(source.string_count(), unused) }
}

// Gets ready for another output, which has none of the strings yet.
internal fn Copier.forget_strings(edit self) {
  claim @source == old @source and @is_only_source() == (old self).is_only_source()
  claim every flag in @is_used() { not flag }

  for number in @used { @new_numbers[number] = unused }
  @used.clear()
}

// Fills `count` slots that start at `to`, from those that start at `from`.
internal inline fn Copier.copy_slots(
  edit self,
  edit out: Writer,
  shape: Shape,
  from: Size,
  to: Size,
  count: Size,
) {
  proved require valid.is_valid_run(@source, shape, from, count) and not shape.has_tables()
  proved require to + count * shape.width() <= out.bytes.size and out.is_valid()
  claim @source == old @source and out.is_valid() and out.bytes.size >= old out.bytes.size
  claim never panics except ["deep recursion"]

  // If it's the only source, the output grows by just what the format says.
  spec source = old @source
  spec body = sizes.whole(source).in_run(:body, shape, from, count)
  claim if (old self).fills(old out) and old out.bytes.size + body <= max_message_size {
    succeeds
      and @fills(out)
      and out.bytes.size == old out.bytes.size + body
      and @has_gained_strings(
        old self,
        what => sizes.whole(source).in_run(what, shape, from, count),
      )
  }

  if count == 0 { return }
  prove valid.is_valid_in_run(@source, shape, from, 0)
    and valid.is_valid_in_run(@source, shape, from, count - 1)
  size = count * shape.width()
  out.bytes[to..to + size].copy_from(@source.bytes[from..from + size])
  if shape.is_inline() { return }

  proof sizes.body_in_run(sizes.whole(source), shape, from, count)
  var shift = 0
  if shape.is_container() {
    proof valid.run_is_in_order(@source, shape, from, count, 0)
    start = @source.offset_in(from)
    end = @source.end_of(shape, @source.offset_in(from + size - 4))
    shift = Int(out.add_bytes(@source.bytes[start..end])) - start
  }

  for index in 0..count {
    invariant if (old self).fills(old out) {
      @fills(out)
        and @has_gained_strings(
          old self,
          what => sizes.whole(source).in_run(what, shape, from, index),
        )
    }

    prove valid.is_valid_in_run(@source, shape, from, index)
    if shape.is_container() {
      proof valid.run_is_in_order(@source, shape, from, count, index)
    }

    @correct_slot(edit out, shape, from + 4 * index, to + 4 * index, shift)
  }
}

inline fn Copier.correct_slot(
  edit self,
  edit out: Writer,
  shape: Shape,
  from: Size,
  to: Size,
  shift: Int,
) {
  proved require valid.is_valid_slot(@source, shape, from) and not shape.has_tables()
  proved require to + shape.width() <= out.bytes.size and out.is_valid()
  proved require if shape.is_container() {
    was_copied(@source, shape, valid.word(@source, from), shift, out)
  }

  claim @source == old @source and out.is_valid() and out.bytes.size == old out.bytes.size
  claim never panics except ["deep recursion"]
  claim if (old self).fills(old out) {
    succeeds
      and @fills(out)
      and @has_gained_strings(old self, what => sizes.whole(@source).in_slot(what, shape, from))
  }

  match shape {
    :bool | :integer(_, _) | :float => {}
    :text(_) | :bytes(_) => {
      number = @new_number(edit out, @source.string_number_in(from))
      out.bytes.store_le32(to, number)
    }
    :record(_) | :list(_) => {
      at = @source.offset_in(from)
      proof valid.container_is_inside(@source, shape, at)
      out.bytes.store_le32(to, u32(at + shift))
      @correct_inside(edit out, shape, at, shift)
    }
  }
}

// Whether the output has room for a record or a list and all that's inside it, `shift` bytes on.
spec fn was_copied(source: Contents, shape: Shape, at: Int, shift: Int, out: Writer) -> Bool {
  0 <= at + shift and valid.end_of(source, shape, at) + shift <= out.bytes.size
}

// Corrects the copy of the record or list that the source has at `at`.
fn Copier.correct_inside(edit self, edit out: Writer, shape: Shape, at: Size, shift: Int) {
  proved require valid.is_valid_container(@source, shape, at) and not shape.has_tables()
  proved require was_copied(@source, shape, at, shift, out) and out.is_valid()
  claim @source == old @source and out.is_valid() and out.bytes.size == old out.bytes.size
  claim never panics except ["deep recursion"]
  claim if (old self).fills(old out) {
    succeeds
      and @fills(out)
      and @has_gained_strings(old self, what => sizes.whole(@source).in_container(what, shape, at))
  }

  if shape is :record(record) {
    for index, member in record.members {
      invariant if (old self).fills(old out) {
        @fills(out)
          and @has_gained_strings(
            old self,
            what => sizes.whole(@source).in_members(what, record, at, index),
          )
      }

      if member.shape.is_inline() { continue }
      proof valid.member_is_inside(@source, record, at, index)
      slot = at + member.offset
      @correct_slot(edit out, member.shape, slot, slot + shift, shift)
    }
  } else if shape is :list(list) and not list.item.is_inline() {
    for index in 0..list.span(@source.bytes, at).count {
      invariant if (old self).fills(old out) {
        @fills(out)
          and @has_gained_strings(
            old self,
            what => sizes.whole(@source).in_items(what, list, at, index),
          )
      }

      proof valid.items_are_apart(@source, list, at, index, index)
      proof valid.item_is_inside(@source, list, at, index)
      slot = list.slot(at, index)
      @correct_slot(edit out, list.item, slot, slot + shift, shift)
    }
  }
}

inline fn Copier.new_number(edit self, edit out: Writer, string: u32) -> u32 {
  proved require string < valid.string_count(@source) and out.is_valid()
  claim @source == old @source and out.bytes == old out.bytes
  claim if (old self).fills(old out) {
    succeeds
      and @fills(out)
      and @has_gained_strings(old self, what => Int(what is :uses_of(number) and number == string))
  }

  claim never panics

  known = @new_numbers[string]
  if known != unused { return known }
  proof sizes.pool_is_no_larger(@source, @is_used(), @new_numbers.size)
  proof sizes.pool_gains_a_string(@source, @is_used(), string, @new_numbers.size)
  assigned = out.add_string(@source.string(string), @may_repeat[string])
  @new_numbers[string] = assigned
  @used.push(string)
  prove if @is_only_source() {
    @is_used() == (old self).is_used().with_item_at(string, true)
  }

  assigned
}
