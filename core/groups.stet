// Finds the runs of items that have to stay in one part.

import ./layout { load_unsigned }
import ./message { Contents }
import ./schema { GroupKey, ListShape }

// For each item of a list, the index of the last item that's in its group, or else its own. It's
// empty if the list has no group key.
internal type Groups { last_members: List<u32> }

internal fn Groups.new(contents: Contents, list: ListShape, at: Size) -> Groups {
  group_key = list.group_key else return Groups { last_members: [] }
  var last_members = List.filled_by(list.span(contents.bytes, at).count, index => u32(index))
  var last_by_key = Map<u64, u32>()
  for index in reverse 0..last_members.size {
    key = key_of(contents, group_key, contents.reference(list.slot(at, index))) else continue
    last_members[index] = last_by_key.get_or_insert(key, u32(index))
  }

  Groups { last_members }
}

// Returns the end of the shortest run from `start` that leaves no group unfinished. A run takes in
// the whole of any group that begins inside it.
internal inline fn Groups.run_end(self, start: Size) -> Size {
  var end: Size = start + 1, index = start
  if @last_members.is_empty() { return end }
  while index < end {
    end = max(end, Int(@last_members[index]) + 1)
    index += 1
  }

  end
}

// Returns none for an item that isn't in a group. Equal strings have equal numbers, so a string's
// number can stand for it.
fn key_of(contents: Contents, key: GroupKey, item_at: Size) -> u64? {
  bits = load_unsigned(contents.bytes, item_at + key.offset, key.width)
  is_blank = if key.is_string { contents.string(u32(bits)).is_empty() } else { bits == 0 }
  if is_blank { none } else { bits }
}
