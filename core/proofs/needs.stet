// What the entries that a part needs add to it.

part of needs

proof fn entries_are_needed(part: Excerpt, root: RecordShape) {
  claim are_needed(part, root, entries_of(part, root))

  prove every target in 0..root.members.size {
    every index in 0..entry_count(part.message, root, target) {
      indexes_of(part, root, target).has(index) == carries(part, root, target, index)
    }
  }
}

// They add the same, in whatever order they're listed.
internal proof fn order_is_ignored(part: Excerpt, root: RecordShape, entries: [List<Int>]) {
  spec message = part.message
  spec in_order = entries_of(part, root)

  require are_needed(part, root, entries)

  claim every what: Measure {
    selections.in_all(message, what, root, entries)
      == selections.in_all(message, what, root, in_order)
  } by {
    entries_are_needed(part, root)
    selections.more_in_fields(message, what, root, entries, in_order, root.members.size)
    selections.more_in_fields(message, what, root, in_order, entries, root.members.size)
  }
}

// The same goes for those of one field.
internal proof fn order_is_ignored_in(
  part: Excerpt,
  root: RecordShape,
  entries: [List<Int>],
  target: Int,
) {
  spec message = part.message
  spec in_order = entries_of(part, root)

  require are_needed(part, root, entries)

  claim every what: Measure {
    selections.in_field(message, what, root, entries, target)
      == selections.in_field(message, what, root, in_order, target)
  } by {
    entries_are_needed(part, root)
    selections.more_in_field(message, what, root, entries, in_order, target)
    selections.more_in_field(message, what, root, in_order, entries, target)
  }
}

internal proof fn more_needs_more(part: Excerpt, longer: Excerpt, root: RecordShape) {
  require part.message == longer.message
  require every what: Measure { part.in_all(what, root) <= longer.in_all(what, root) }
  claim selections.is_within(part.message, root, entries_of(part, root), entries_of(longer, root))

  prove every link: Link {
    if is_needed(part, root, link) { is_needed(longer, root, link) }
  }

  entries_are_needed(part, root)
  entries_are_needed(longer, root)
}
