// The cap is the most items that any one divisible list may have in a part.

import ./layout { Count }
import ./message { Contents }
import ./shapes { ListShape, RecordShape, Shape }
import ./sizes { Measure, whole }
import ./valid

// The cap is below 1.
pub data BadCap { cap: Int }

BadCap is Shown {
  fn text(self) -> Text { "the cap has to be at least 1, and it's {@cap}" }
}

// Items that a group holds together are more than the cap, or one of them has a divisible list that
// is. No part could have them whole.
pub data OverCap {
  // The first of the items, such as `sections[2].products[17]`.
  path: Text,
  item_count: Int,
  // The smallest cap that would let them through.
  needed: Int,
  cap: Int,
}

OverCap is Shown {
  fn text(self) -> Text {
    "{@path}, in a group of {@item_count} items, needs a cap of {@needed}, and the cap is {@cap}"
  }
}

// Whether something is within this cap and all higher ones, and no others.
internal spec fn is_least_cap(least: Int, amount: fn(Measure) -> Int) -> Bool {
  least >= 0 and every cap: Int {
    if cap >= 0 { (amount(:over_cap(cap)) == 0) == (cap >= least) }
  }
}

// Returns a measure of some whole items, as a list of their own, apart from their slots.
internal spec fn in_items(
  message: Contents,
  what: Measure,
  list: ListShape,
  at: Int,
  start: Int,
  end: Int,
) -> Int {
  sizes.excess(what, list, end - start) + whole(message).in_span(what, list, at, start, end - start)
}

// Each function from here on returns the size of the longest capped list in something, or else 0.

internal fn longest_in_record(contents: Contents, record: RecordShape, at: Size) -> Count {
  proved require valid.has_string_pool(contents) and valid.is_valid_record(contents, record, at)
  claim is_least_cap(
    result,
    what => whole(contents).in_members(what, record, at, record.members.size),
  )
  claim never panics except ["deep recursion"]

  var longest: Count = 0
  for member in record.members {
    longest = max(longest, longest_in_slot(contents, member.shape, at + member.offset))
  }

  longest
}

// This is for the items from `start` to `end`, as a list of their own.
internal fn longest_in_items(
  contents: Contents,
  list: ListShape,
  at: Size,
  start: Count,
  end: Count,
) -> Count {
  proved require valid.has_string_pool(contents) and valid.is_valid_list(contents, list, at)
  proved require start <= end <= valid.word(contents, at)
  claim is_least_cap(result, what => in_items(contents, what, list, at, start, end))
  claim never panics except ["deep recursion"]

  spec first_slot = valid.item_slot(list, at, start)
  proof valid.items_are_a_run(contents, list, at, start, end - start)
  var longest: Count = if list.is_capped() { end - start } else { 0 }
  if not list.item.can_be_cut() {
    prove every cap: Int {
      whole(contents).in_run(:over_cap(cap), list.item, first_slot, end - start) == 0
    } by {
      sizes.uncut_run_is_within(whole(contents), cap, list.item, first_slot, end - start)
    }

    return longest
  }

  for index in start..end {
    invariant is_least_cap(longest, what => {
      sizes.excess(what, list, end - start)
        + whole(contents).in_run(what, list.item, first_slot, index - start)
    })

    prove valid.is_valid_item(contents, list, at, index)
    longest = max(longest, longest_in_slot(contents, list.item, list.slot(at, index)))
  }

  longest
}

fn longest_in_slot(contents: Contents, shape: Shape, slot: Size) -> Count {
  proved require valid.has_string_pool(contents) and valid.is_valid_slot(contents, shape, slot)
  claim is_least_cap(result, what => whole(contents).in_slot(what, shape, slot))
  claim never panics except ["deep recursion"]

  if not shape.can_be_cut() {
    prove every cap: Int { whole(contents).in_slot(:over_cap(cap), shape, slot) == 0 } by {
      sizes.same_in_slot(whole(contents), sizes.bare(contents), :over_cap(cap), shape, slot)
      sizes.bare_slot_is_within(contents, cap, shape, slot)
    }

    return 0
  }

  at = contents.offset_in(slot)
  match shape {
    :record(record) => longest_in_record(contents, record, at)
    :list(list) => {
      count = list.span(contents.bytes, at).count
      prove every index in 0..count { whole(contents).keeps(list, at, index) } by {
        valid.item_is_inside(contents, list, at, index)
      }

      prove every what: Measure {
        whole(contents).kept_count(list, at, count) == count
          and whole(contents).in_items(what, list, at, count)
            == whole(contents).in_span(what, list, at, 0, count)
      } by {
        sizes.kept_items_are_a_run(whole(contents), what, list, at, 0, count, count)
      }

      longest_in_items(contents, list, at, 0, count)
    }
    :bool | :integer(_, _) | :float | :text(_) | :bytes(_) =>
      panic("only records and lists can be cut")
  }
}
