// Finds the references and the entries in some of a message.

import ./cut { Cut, span_between }
import ./header { header_size }
import ./keys { key_in, key_slot }
import ./layout { Count, Span, load_unsigned }
import ./message { Contents }
import ./schema { ListShape, RecordShape, Shape, Target }

// What an entry and the references to it have in common. Equal strings have equal numbers within
// one message, so the bits of a key's slot can stand for it, however long it is.
internal data Link { target: Target, bits: u64 }

internal type Mention = reference(Link) | entry(Link)

// This has the first slot at which each was found.
internal type Mentions = Map<Mention, Size>

internal fn link_of_entry(contents: Contents, list: ListShape, at: Size, index: Count) -> Link {
  key = list.table_key else panic("only a table has entries")
  slot = key_slot(contents, list, at, index)
  Link {
    target: key.target,
    bits: load_unsigned(contents.bytes, slot, list.key_field().shape.width()),
  }
}

internal fn mentions_between(
  contents: Contents,
  root: RecordShape,
  start: Cut,
  end: Cut,
) -> Mentions {
  var finder = Finder { contents, start, end }
  finder.search_record(root, header_size)
  finder.found
}

// Searches a run of items. As in the meter, a lone item's own divisible lists are left out.
internal fn mentions_in_items(
  contents: Contents,
  list: ListShape,
  at: Size,
  start: Count,
  end: Count,
) -> Mentions {
  count = end - start
  var finder = Finder { contents, start: 0, end: if count > 1 { contents.bytes.size } else { 0 } }
  finder.search_items(list, at, start, count)
  finder.found
}

internal fn mentions_in_entry(
  contents: Contents,
  list: ListShape,
  at: Size,
  index: Count,
) -> Mentions {
  var finder = Finder { contents, start: 0, end: contents.bytes.size }
  finder.search_slot(list.item, list.slot(at, index))
  finder.found
}

// Searches all of a message, including what's inside its entries.
internal fn all_mentions(contents: Contents, root: RecordShape) -> Mentions {
  var finder = Finder { contents, start: 0, end: contents.bytes.size }
  finder.search_record(root, header_size)
  for target in 0..root.members.size {
    list = root.table(target) else continue
    at = contents.table_at(root, target)
    finder.search_run(list.item, list.slot(at, 0), list.span(contents.bytes, at).count)
  }

  finder.found
}

// Searches what lies between two cuts, and its context. It doesn't go into the entries that it
// finds, and it leaves out references to nothing.
type Finder { contents: Contents, start: Cut, end: Cut, found: Mentions = Map() }

fn Finder.search_record(edit self, record: RecordShape, at: Size) {
  for member in record.members { @search_slot(member.shape, at + member.offset) }
}

fn Finder.search_list(edit self, list: ListShape, at: Size) {
  span = if list.is_divisible {
    span_between(@contents, list, at, @start, @end)
  } else {
    list.span(@contents.bytes, at)
  }

  @search_items(list, at, span.first, span.count)
}

fn Finder.search_items(edit self, list: ListShape, at: Size, first: Count, count: Count) {
  if list.table_key is none { return @search_run(list.item, list.slot(at, first), count) }
  for index in first..first + count {
    @note(:entry(link_of_entry(@contents, list, at, index)), list.slot(at, index))
  }
}

fn Finder.search_run(edit self, shape: Shape, first_slot: Size, count: Count) {
  for index in 0..count { @search_slot(shape, first_slot + index * shape.width()) }
}

inline fn Finder.search_slot(edit self, shape: Shape, slot: Size) {
  if shape is :record(record) {
    @search_record(record, @contents.reference(slot))
  } else if shape is :list(list) {
    @search_list(list, @contents.reference(slot))
  } else if shape.target() is some(target) and not key_in(@contents, shape, slot).is_blank() {
    bits = load_unsigned(@contents.bytes, slot, shape.width())
    @note(:reference(Link { target, bits }), slot)
  }
}

fn Finder.note(edit self, mention: Mention, slot: Size) { _ = @found.get_or_insert(mention, slot) }
