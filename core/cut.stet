// A place in a message at which one part ends and the next begins.

import ./layout { Count, Span }

// An item of the divisible list that starts at the offset `list_at`.
internal data Position { list_at: Size, index: Size }

// A cut comes just before the last item of its path. The path's other items enclose that one, and
// are on both sides of the cut. Since a message is laid out in reading order, a list that isn't on
// the path is before the cut exactly if it starts before `offset`.
internal data Cut { path: List<Position>, offset: Int }

internal fn Cut.at_start() -> Cut { Cut { path: [], offset: 0 } }
internal fn Cut.at_end() -> Cut { Cut { path: [], offset: Int.max_value() } }

// Returns the items of a divisible list that lie at least partly between two cuts.
internal fn Cut.span_between(start: Cut, end: Cut, list_at: Size, total: Count) -> Span {
  first = start.split_of(list_at, total).ended
  count = end.split_of(list_at, total).begun - first
  Span { first: if count == 0 { 0 } else { first }, count, total }
}

// How many of a list's items have begun before a cut, and how many of those have ended.
data Split { begun: Size, ended: Size }

fn Cut.split_of(self, list_at: Size, total: Count) -> Split {
  for depth, position in @path {
    if position.list_at != list_at { continue }
    is_enclosing = depth < @path.size - 1
    return Split { begun: position.index + Int(is_enclosing), ended: position.index }
  }

  before = if list_at < @offset { total } else { 0 }
  Split { begun: before, ended: before }
}
