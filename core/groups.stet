// Finds the runs of items that have to stay in one part.

part proofs/groups

import ./keys { key_slot, nonblank_key_bits }
import ./message { Contents }
import ./shapes { ListShape, Shape }
import ./tables { item_key }
import ./valid { item_end, item_slot, item_start, number_at, word }

// Whether a cut leaves each group in a record or a list, at any depth, wholly on one side.
internal spec fn keeps_groups(message: Contents, shape: Shape, at: Int, cut: Int) -> Bool {
  match shape {
    :record(record) => every member in record.members {
      keeps_groups(message, member.shape, word(message, at + member.offset), cut)
    }
    :list(list) => keeps_groups_of(message, list, at, cut) and every index in 0..word(message, at) {
      keeps_groups(message, list.item, word(message, item_slot(list, at, index)), cut)
    }
    :bool | :integer(_, _) | :float | :text(_) | :bytes(_) => true
  }
}

// The same, for just the groups that a list's own items form.
internal spec fn keeps_groups_of(message: Contents, list: ListShape, at: Int, cut: Int) -> Bool {
  every later in 0..word(message, at) {
    every earlier in 0..later {
      if have_same_key(message, list, at, earlier, later) {
        cut <= item_start(message, list, at, earlier) or item_end(message, list, at, later) <= cut
      }
    }
  }
}

// Whether two items' keys are equal, and aren't 0 or empty.
internal spec fn have_same_key(
  message: Contents,
  list: ListShape,
  at: Int,
  a: Int,
  b: Int,
) -> Bool {
  key = item_key(message, list, at, a)
  list.has_groups() and key == item_key(message, list, at, b) and not key.is_blank()
}

// Whether no group has members both before an index and from it on.
internal spec fn is_boundary(message: Contents, list: ListShape, at: Int, index: Int) -> Bool {
  every later in index..word(message, at) {
    every earlier in 0..index { not have_same_key(message, list, at, earlier, later) }
  }
}

// Whether the items from `start` to `end` can be parted from the others, but not from each other.
internal spec fn is_run(message: Contents, list: ListShape, at: Int, start: Int, end: Int) -> Bool {
  0 <= start < end <= word(message, at)
    and is_boundary(message, list, at, start)
    and is_boundary(message, list, at, end)
    and every index in start + 1..end { not is_boundary(message, list, at, index) }
}

// For each item of a list, the index of the last item that's in its group, or else its own. It's
// empty if the list has no group key.
internal type Groups { last_members: List<u32> }

internal spec fn Groups.are_of(self, message: Contents, list: ListShape, at: Int) -> Bool {
  if not list.has_groups() { return @last_members.is_empty() }
  @last_members.size == word(message, at)
    and every index, last in @last_members { is_last_member(message, list, at, index, last) }
}

spec fn is_last_member(message: Contents, list: ListShape, at: Int, index: Int, last: Int) -> Bool {
  index <= last < word(message, at)
    and (last == index or have_same_key(message, list, at, index, last))
    and every later in last + 1..word(message, at) {
      not have_same_key(message, list, at, index, later)
    }
}

internal fn Groups.new(contents: Contents, list: ListShape, at: Size) -> Groups {
  proved require valid.has_string_pool(contents) and valid.has_distinct_strings(contents)
  proved require valid.is_valid_list(contents, list, at)
  claim result.are_of(contents, list, at)
  claim never panics

  if not list.has_groups() { return Groups { last_members: [] } }
  shape = list.key_field().shape
  var last_members = List.filled_by(list.span(contents.bytes, at).count, index => u32(index))
  var last_by_key = Map<u64, u32>()
  spec count = word(contents, at)
  for index in reverse 0..last_members.size {
    invariant every item in index..count {
      is_last_member(contents, list, at, item, last_members[item])
    }

    invariant every key, last in last_by_key {
      index <= last < count and key_code(contents, list, at, last) == key
    }

    invariant every item in index..count {
      if key_code(contents, list, at, item) is some(key) {
        last_by_key.get(key) is some(last) and item <= last
      }
    }

    prove every other in 0..count {
      have_same_key(contents, list, at, index, other)
        == (key_code(contents, list, at, index) is not none
          and key_code(contents, list, at, index) == key_code(contents, list, at, other))
    } by {
      codes_stand_for_keys(contents, list, at, index, other)
    }

    key = nonblank_key_bits(contents, shape, key_slot(contents, list, at, index)) else continue
    last_members[index] = last_by_key.get_or_insert(key, u32(index))
  }

  Groups { last_members }
}

// Returns the end of the shortest run from `start` that leaves no group unfinished. A run takes in
// the whole of any group that begins inside it.
internal inline fn Groups.run_end(self, start: Size) -> Size {
  proved require start < 1 << 32
  proved require @last_members.is_empty() or start < @last_members.size
  proved require every last in @last_members { last < @last_members.size }
  claim @is_run(start, result)
  claim never panics

  var end: Size = start + 1, index = start
  if @last_members.is_empty() { return end }
  while index < end {
    invariant start <= index <= end <= @last_members.size and start < end

    // The groups of the items so far end within the run.
    invariant every item in start..index { @last_members[item] < end }

    // It could end no sooner.
    invariant every middle in start + 1..end { @crosses(start, middle) }

    end = max(end, Int(@last_members[index]) + 1)
    index += 1
  }

  end
}

internal spec fn Groups.is_run(self, start: Int, end: Int) -> Bool {
  if @last_members.is_empty() { return end == start + 1 }
  0 <= start < end <= @last_members.size
    and not @crosses(start, end)
    and every middle in start + 1..end { @crosses(start, middle) }
}

// Whether an item from `start` to `end` has a group that goes on after those.
spec fn Groups.crosses(self, start: Int, end: Int) -> Bool {
  any item in max(start, 0)..min(end, @last_members.size) { @last_members[item] >= end }
}

// Returns the bits that stand for an item's key, or none if that's 0 or empty.
spec fn key_code(message: Contents, list: ListShape, at: Int, index: Int) -> u64? {
  field = try tables.key_field(list)
  slot = item_start(message, list, at, index) + field.offset
  bits = number_at(message, slot, field.shape.width())
  is_blank = item_key(message, list, at, index).is_blank()
  if is_blank or not 0 <= bits < 1 << 64 { none } else { u64(bits) }
}
