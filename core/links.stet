// Finds the references and the entries in some of a message.

import ./cut { Cut, span_between }
import ./header { header_size }
import ./keys { key_in, key_slot }
import ./layout { Count, Span, load_unsigned }
import ./message { Contents }
import ./schema { ListShape, RecordShape, Shape, Target }
import ./sizes { Excerpt }
import ./tables
import ./valid

// What an entry and the references to it have in common. Equal strings have equal numbers within
// one message, so the bits of a key's slot can stand for it, however long it is.
internal data Link { target: Target, bits: u64 }

internal type Mention = reference(Link) | entry(Link)

// This has the first slot at which each was found.
internal type Mentions = Map<Mention, Size>

internal fn link_of_entry(contents: Contents, list: ListShape, at: Size, index: Count) -> Link {
  proved require tables.is_table(contents, list, at) and index < valid.word(contents, at)
  claim never panics

  key = list.table_key else panic("only a table has entries")
  slot = key_slot(contents, list, at, index)
  Link {
    target: key.target,
    bits: load_unsigned(contents.bytes, slot, list.key_field().shape.width()),
  }
}

internal fn mentions_between(
  contents: Contents,
  root: RecordShape,
  start: Cut,
  end: Cut,
) -> Mentions {
  proved require valid.is_valid_message(contents, root) and start <= end
  claim never panics except ["deep recursion"]

  var finder = Finder { contents, start, end }
  finder.search_record(root, header_size)
  finder.found
}

// Searches a run of items. As in the meter, a lone item's own divisible lists are left out.
internal fn mentions_in_items(
  contents: Contents,
  list: ListShape,
  at: Size,
  start: Count,
  end: Count,
) -> Mentions {
  proved require valid.has_string_table(contents) and valid.is_valid_list(contents, list, at)
  proved require start < end <= valid.word(contents, at)
  claim never panics except ["deep recursion"]

  count = end - start
  var finder = Finder { contents, start: 0, end: if count > 1 { contents.bytes.size } else { 0 } }
  finder.search_items(list, at, start, count)
  finder.found
}

internal fn mentions_in_entry(
  contents: Contents,
  list: ListShape,
  at: Size,
  index: Count,
) -> Mentions {
  proved require tables.is_table(contents, list, at) and index < valid.word(contents, at)
  claim never panics except ["deep recursion"]

  proof valid.item_is_inside(contents, list, at, index)
  var finder = Finder { contents, start: 0, end: contents.bytes.size }
  finder.search_slot(list.item, list.slot(at, index))
  finder.found
}

// Searches all of a message, including what's inside its entries.
internal fn all_mentions(contents: Contents, root: RecordShape) -> Mentions {
  proved require valid.is_valid_message(contents, root)
  claim never panics except ["deep recursion"]

  var finder = Finder { contents, start: 0, end: contents.bytes.size }
  finder.search_record(root, header_size)
  for target in 0..root.members.size {
    list = root.table(target) else continue
    proof tables.table_is_valid(contents, root, target)
    at = contents.table_at(root, target)
    proof valid.items_are_a_run(contents, list, at, 0, valid.word(contents, at))
    finder.search_run(list.item, list.slot(at, 0), list.span(contents.bytes, at).count)
  }

  finder.found
}

// Searches what lies between two cuts, and its context. It doesn't go into the entries that it
// finds, and it leaves out references to nothing.
type Finder { contents: Contents, start: Cut, end: Cut, found: Mentions = Map() }
  claim valid.has_string_table(@contents) and @start <= @end

spec fn Finder.part(self) -> Excerpt { sizes.between(@contents, @start, @end) }

fn Finder.search_record(edit self, record: RecordShape, at: Size) {
  proved require valid.is_valid_record(@contents, record, at)
  claim @part() == (old self).part()
  claim never panics except ["deep recursion"]

  for index, member in record.members {
    prove valid.is_valid_member(@contents, record, at, index)
    @search_slot(member.shape, at + member.offset)
  }
}

fn Finder.search_list(edit self, list: ListShape, at: Size) {
  proved require valid.is_valid_list(@contents, list, at)
  claim @part() == (old self).part()
  claim never panics except ["deep recursion"]

  span = if list.is_divisible {
    span_between(@contents, list, at, @start, @end)
  } else {
    list.span(@contents.bytes, at)
  }

  @search_items(list, at, span.first, span.count)
}

fn Finder.search_items(edit self, list: ListShape, at: Size, first: Count, count: Count) {
  proved require valid.is_valid_list(@contents, list, at)
    and first + count <= valid.word(@contents, at)
  claim @part() == (old self).part()
  claim never panics except ["deep recursion"]

  proof valid.items_are_a_run(@contents, list, at, first, count)
  if list.table_key is none { return @search_run(list.item, list.slot(at, first), count) }
  for index in first..first + count {
    @note(:entry(link_of_entry(@contents, list, at, index)), list.slot(at, index))
  }
}

fn Finder.search_run(edit self, shape: Shape, first_slot: Size, count: Count) {
  proved require valid.is_valid_run(@contents, shape, first_slot, count)
  claim @part() == (old self).part()
  claim never panics except ["deep recursion"]

  for index in 0..count {
    prove valid.is_valid_in_run(@contents, shape, first_slot, index)
    @search_slot(shape, first_slot + index * shape.width())
  }
}

inline fn Finder.search_slot(edit self, shape: Shape, slot: Size) {
  proved require valid.is_valid_slot(@contents, shape, slot)
  claim @part() == (old self).part()
  claim never panics except ["deep recursion"]

  if shape is :record(record) {
    @search_record(record, @contents.reference(slot))
  } else if shape is :list(list) {
    @search_list(list, @contents.reference(slot))
  } else if shape.target() is some(target) and not key_in(@contents, shape, slot).is_blank() {
    bits = load_unsigned(@contents.bytes, slot, shape.width())
    @note(:reference(Link { target, bits }), slot)
  }
}

fn Finder.note(edit self, mention: Mention, slot: Size) { _ = @found.get_or_insert(mention, slot) }
