// The cap is the most items that any one divisible list may have in a part.

import ./header { header_size }
import ./layout { Count }
import ./message { Contents, Message }
import ./schema { ListShape, RecordShape, Shape }

// The cap is below 1.
pub data BadCap { cap: Int }

BadCap is Shown {
  fn text(self) -> Text { "the cap has to be at least 1, and it's {@cap}" }
}

// Items that a group holds together are more than the cap, or one of them has a divisible list that
// is. No part could have them whole.
pub data OverCap {
  // The first of the items, such as `sections[2].products[17]`.
  path: Text,
  item_count: Int,
  // The smallest cap that would let them through.
  needed: Int,
  cap: Int,
}

OverCap is Shown {
  fn text(self) -> Text {
    "{@path}, in a group of {@item_count} items, needs a cap of {@needed}, and the cap is {@cap}"
  }
}

// Whether a message or a part is within both the limit and the cap, and so goes out as it is.
internal fn passes_unchanged(message: Message, limit: Int, cap: Int?) -> Bool {
  if message.bytes.size > limit { return false }
  most = cap else return true
  longest_in_record(message.contents(), message.schema.root, header_size) <= most
}

// Each function from here on returns the size of the longest capped list in something, or else 0.

fn longest_in_record(contents: Contents, record: RecordShape, at: Size) -> Count {
  var longest: Count = 0
  for member in record.members {
    longest = max(longest, longest_in_slot(contents, member.shape, at + member.offset))
  }

  longest
}

// This is for the items from `start` to `end`, as a list of their own.
internal fn longest_in_items(
  contents: Contents,
  list: ListShape,
  at: Size,
  start: Count,
  end: Count,
) -> Count {
  var longest: Count = if list.is_capped() { end - start } else { 0 }
  if not list.item.can_be_cut() { return longest }
  for index in start..end {
    longest = max(longest, longest_in_slot(contents, list.item, list.slot(at, index)))
  }

  longest
}

fn longest_in_slot(contents: Contents, shape: Shape, slot: Size) -> Count {
  if not shape.can_be_cut() { return 0 }
  at = contents.reference(slot)
  match shape {
    :record(record) => longest_in_record(contents, record, at)
    :list(list) => longest_in_items(contents, list, at, 0, list.span(contents.bytes, at).count)
    :bool | :integer(_, _) | :float | :text(_) | :bytes(_) =>
      panic("only records and lists can be cut")
  }
}
