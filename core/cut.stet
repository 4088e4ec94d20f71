// A place in a message at which one part ends and the next begins.

// An item of the divisible list that starts at the offset `list_at`.
internal data Position { list_at: Size, index: Size }

// A cut comes just before the last item of its path. The path's other items enclose that one, and
// are on both sides of the cut. Since a message is laid out in reading order, a list that isn't on
// the path is before the cut exactly if it starts before `offset`.
internal data Cut { path: List<Position>, offset: Int }

internal fn Cut.at_end() -> Cut { Cut { path: [], offset: Int.max_value() } }
