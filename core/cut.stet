// A place in a message at which one part ends and the next begins.

import ./layout { Count, Span }
import ./message { Contents }
import ./shapes { ListShape }
import ./valid

// A message is laid out in reading order, so a cut is just an offset: the start of the item that it
// comes before. The items that enclose that one are on both sides of it.
internal type Cut = Size

// Returns the cut that comes just before an item of the list at `at`.
internal inline fn cut_before(contents: Contents, list: ListShape, at: Size, index: Count) -> Cut {
  slot = list.slot(at, index)
  if list.item.is_container() { contents.offset_in(slot) } else { slot }
}

// Whether an item lies at least partly between two cuts.
internal spec fn is_between(
  contents: Contents,
  list: ListShape,
  at: Int,
  index: Int,
  start: Int,
  end: Int,
) -> Bool {
  valid.item_start(contents, list, at, index) < end
    and start < valid.item_end(contents, list, at, index)
}

// Returns the items of a divisible list that belong in the part between two cuts.
internal fn span_between(
  contents: Contents,
  list: ListShape,
  at: Size,
  start: Cut,
  end: Cut,
) -> Span {
  proved require valid.is_valid_list(contents, list, at) and start <= end
  claim result.first + result.count <= result.total == valid.word(contents, at)
  claim every index in 0..result.total {
    (result.first <= index < result.first + result.count)
      == is_between(contents, list, at, index, start, end)
  }

  claim never panics except ["deep recursion"]

  var first = count_begun(contents, list, at, start)
  if first > 0 and item_end(contents, list, at, first - 1) > start { first -= 1 }
  prove every index in 0..valid.word(contents, at) {
    (index < first) == (valid.item_end(contents, list, at, index) <= start)
  } by {
    if index + 1 < valid.word(contents, at) {
      valid.items_are_apart(contents, list, at, index, index + 1)
    }
  }

  count = count_begun(contents, list, at, end) - first
  total = list.span(contents.bytes, at).count
  Span { first: if count == 0 { 0 } else { first }, count, total }
}

// Returns how many of a list's items start before a cut.
fn count_begun(contents: Contents, list: ListShape, at: Size, cut: Cut) -> Count {
  proved require valid.is_valid_list(contents, list, at)
  claim result <= valid.word(contents, at)
  claim every index in 0..valid.word(contents, at) {
    (index < result) == (valid.item_start(contents, list, at, index) < cut)
  }

  claim never panics

  spec total = valid.word(contents, at)
  var low: Count = 0, high = list.span(contents.bytes, at).count
  while low < high {
    invariant low <= high <= total

    // The items before `low` have begun, and those from `high` on haven't.
    invariant every index in 0..low { valid.item_start(contents, list, at, index) < cut }
    invariant every index in high..total { valid.item_start(contents, list, at, index) >= cut }

    middle = (low + high) / 2
    proof valid.item_is_inside(contents, list, at, middle)
    spec middle_start = valid.item_start(contents, list, at, middle)
    prove every index in 0..total {
      (index < middle) == (valid.item_start(contents, list, at, index) < middle_start)
    } by {
      valid.items_are_apart(contents, list, at, min(index, middle), max(index, middle))
    }

    if cut_before(contents, list, at, middle) < cut { low = middle + 1 } else { high = middle }
  }

  low
}

fn item_end(contents: Contents, list: ListShape, at: Size, index: Count) -> Int {
  proved require valid.is_valid_list(contents, list, at) and index < valid.word(contents, at)
  claim result == valid.item_end(contents, list, at, index)
  claim never panics except ["deep recursion"]

  proof valid.item_is_inside(contents, list, at, index)
  start = cut_before(contents, list, at, index)
  if list.item.is_container() { contents.end_of(list.item, start) } else { start + list.width }
}
