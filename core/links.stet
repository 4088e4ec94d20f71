// Finds the references and the entries in some of a message.

import ./cut { Cut, span_between }
import ./header { header_size }
import ./keys { key_bits, key_in, key_slot }
import ./layout { Count, Span }
import ./message { Contents }
import ./meter { form_of }
import ./needs
import ./shapes { ListShape, RecordShape, Shape, Target }
import ./sizes { Excerpt, Measure }
import ./tables
import ./valid

// What an entry and the references to it have in common, within one message.
internal data Link { target: Target, bits: u64 }

// Makes the link for an entry's key field, or for a reference.
internal inline fn link_in(contents: Contents, target: Target, shape: Shape, slot: Size) -> Link {
  proved require shape.can_be_key() and valid.is_valid_slot(contents, shape, slot)
  claim result == tables.link_at(contents, target, shape, slot)
  claim never panics

  Link { target, bits: key_bits(contents, shape, slot) }
}

internal type Mention = reference(Link) | entry(Link)

// This has the first slot at which each was found.
internal type Mentions = Map<Mention, Size>

// Whether these are just the mentions that `amount` says occur.
internal spec fn are_all(mentions: Mentions, amount: fn(Measure) -> Int) -> Bool {
  every mention: Mention { mentions.has(mention) == (amount(:mentions(mention)) > 0) }
}

internal fn link_of_entry(contents: Contents, list: ListShape, at: Size, index: Count) -> Link {
  proved require tables.is_table(contents, list, at) and index < valid.word(contents, at)
  claim tables.entry_link(contents, list, at, index) == result
  claim never panics

  target = list.table else panic("only a table has entries")
  link_in(contents, target, list.key_field().shape, key_slot(contents, list, at, index))
}

internal fn mentions_between(
  contents: Contents,
  root: RecordShape,
  start: Cut,
  end: Cut,
) -> Mentions {
  proved require valid.is_valid_message(contents, root) and start <= end
  claim are_all(result, what => sizes.between(contents, start, end).in_all(what, root))
  claim never panics except ["deep recursion"]

  var finder = Finder { contents, start, end }
  finder.search_record(root, header_size)
  finder.found
}

// Searches the message's own fields, with their divisible lists empty.
internal fn mentions_in_own_fields(contents: Contents, root: RecordShape) -> Mentions {
  proved require valid.is_valid_message(contents, root)
  claim are_all(result, what => sizes.bare(contents).in_all(what, root))
  claim never panics except ["deep recursion"]

  var finder = Finder.bare(contents)
  finder.search_record(root, header_size)
  finder.found
}

// Searches a run of items. As in the meter, a lone item's own divisible lists are left out.
internal fn mentions_in_items(
  contents: Contents,
  list: ListShape,
  at: Size,
  start: Count,
  end: Count,
) -> Mentions {
  proved require valid.has_string_pool(contents) and valid.is_valid_list(contents, list, at)
  proved require start < end <= valid.word(contents, at)
  claim are_all(
    result,
    what => form_of(contents, end - start > 1).in_span(what, list, at, start, end - start),
  )
  claim never panics except ["deep recursion"]

  count = end - start
  var finder = if count > 1 { Finder.whole(contents) } else { Finder.bare(contents) }
  finder.search_items(list, at, start, count)
  finder.found
}

internal fn mentions_in_entry(
  contents: Contents,
  list: ListShape,
  at: Size,
  index: Count,
) -> Mentions {
  proved require tables.is_table(contents, list, at) and index < valid.word(contents, at)
  claim are_all(
    result,
    what => sizes.whole(contents).in_slot(what, list.item, valid.item_slot(list, at, index)),
  )
  claim never panics except ["deep recursion"]

  proof valid.item_is_inside(contents, list, at, index)
  var finder = Finder.whole(contents)
  finder.search_slot(list.item, list.slot(at, index))
  finder.found
}

// Searches all of a message, including what's inside its entries.
internal fn all_mentions(contents: Contents, root: RecordShape) -> Mentions {
  proved require valid.is_valid_message(contents, root)
  claim every mention: Mention { result.has(mention) == needs.occurs(contents, root, mention) }
  claim never panics except ["deep recursion"]

  var finder = Finder.whole(contents)
  finder.search_record(root, header_size)
  for target in 0..root.members.size {
    invariant finder.part() == sizes.whole(contents) and every mention: Mention {
      finder.found.has(mention)
        == (sizes.whole(contents).in_all(:mentions(mention), root) > 0
          or any done in 0..target { needs.occurs_in_entries(contents, root, done, mention) })
    }

    list = root.table(target) else continue
    proof tables.table_is_valid(contents, root, target)
    at = contents.table_at(root, target)
    proof valid.items_are_a_run(contents, list, at, 0, valid.word(contents, at))
    finder.search_run(list.item, list.slot(at, 0), list.span(contents.bytes, at).count)
  }

  finder.found
}

// Searches what lies between two cuts, and its context. It doesn't go into the entries that it
// finds, and it leaves out references to nothing.
type Finder { contents: Contents, start: Cut, end: Cut, found: Mentions = Map() }
  claim valid.has_string_pool(@contents) and @start <= @end

// This one searches something with all that's inside it.
inline fn Finder.whole(contents: Contents) -> Finder {
  proved require valid.has_string_pool(contents)

  Finder { contents, start: 0, end: contents.bytes.size }
}

// This one searches something with its divisible lists empty, since no item lies between its cuts.
inline fn Finder.bare(contents: Contents) -> Finder {
  proved require valid.has_string_pool(contents)

  Finder { contents, start: 0, end: 0 }
}

spec fn Finder.part(self) -> Excerpt { sizes.between(@contents, @start, @end) }

// Whether it has found what it had earlier, and what `amount` says occurs.
spec fn Finder.has_gained(self, earlier: Finder, amount: fn(Measure) -> Int) -> Bool {
  @part() == earlier.part() and every mention: Mention {
    @found.has(mention) == (earlier.found.has(mention) or amount(:mentions(mention)) > 0)
  }
}

fn Finder.search_record(edit self, record: RecordShape, at: Size) {
  proved require valid.is_valid_record(@contents, record, at)
  claim @has_gained(old self, what => @part().in_members(what, record, at, record.members.size))
  claim never panics except ["deep recursion"]

  for member in record.members { @search_slot(member.shape, at + member.offset) }
}

fn Finder.search_list(edit self, list: ListShape, at: Size) {
  proved require valid.is_valid_list(@contents, list, at)
  claim @has_gained(old self, what => @part().in_list(what, list, at))
  claim never panics except ["deep recursion"]

  span = if list.is_divisible {
    span_between(@contents, list, at, @start, @end)
  } else {
    list.span(@contents.bytes, at)
  }

  prove every what: Measure {
    @part().in_items(what, list, at, valid.word(@contents, at))
      == @part().in_span(what, list, at, span.first, span.count)
  } by {
    sizes.kept_items_are_a_run(
      @part(),
      what,
      list,
      at,
      span.first,
      span.count,
      valid.word(@contents, at),
    )
  }

  @search_items(list, at, span.first, span.count)
}

fn Finder.search_items(edit self, list: ListShape, at: Size, first: Count, count: Count) {
  proved require valid.is_valid_list(@contents, list, at)
    and first + count <= valid.word(@contents, at)
  claim @has_gained(old self, what => @part().in_span(what, list, at, first, count))
  claim never panics except ["deep recursion"]

  proof valid.items_are_a_run(@contents, list, at, first, count)
  if list.table is none { return @search_run(list.item, list.slot(at, first), count) }
  for index in first..first + count {
    invariant @has_gained(old self, what => @part().in_span(what, list, at, first, index - first))

    @note(:entry(link_of_entry(@contents, list, at, index)), list.slot(at, index))
  }
}

fn Finder.search_run(edit self, shape: Shape, first_slot: Size, count: Count) {
  proved require valid.is_valid_run(@contents, shape, first_slot, count)
  claim @has_gained(old self, what => @part().in_run(what, shape, first_slot, count))
  claim never panics except ["deep recursion"]

  for index in 0..count {
    prove valid.is_valid_in_run(@contents, shape, first_slot, index)
    @search_slot(shape, first_slot + index * shape.width())
  }
}

inline fn Finder.search_slot(edit self, shape: Shape, slot: Size) {
  proved require valid.is_valid_slot(@contents, shape, slot)
  claim @has_gained(old self, what => @part().in_slot(what, shape, slot))
  claim never panics except ["deep recursion"]

  if not shape.has_references() and not shape.has_tables() {
    prove every mention: Mention { @part().in_slot(:mentions(mention), shape, slot) == 0 } by {
      sizes.slot_has_no_mention(@part(), mention, shape, slot)
    }

    return
  }

  if shape is :record(record) {
    @search_record(record, @contents.offset_in(slot))
  } else if shape is :list(list) {
    @search_list(list, @contents.offset_in(slot))
  } else if shape.target() is some(target) and not key_in(@contents, shape, slot).is_blank() {
    @note(:reference(link_in(@contents, target, shape, slot)), slot)
  }
}

fn Finder.note(edit self, mention: Mention, slot: Size) { _ = @found.get_or_insert(mention, slot) }
