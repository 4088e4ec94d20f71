// Adds up the exact size of a part, as things are put in it.
//
// It also keeps the trail, which is the item that's being placed and its context. A new part starts
// with just that, so a context is counted and searched once, however many parts repeat it.

import ./cargo { Cargo, Selection }
import ./checksum { checksum_size }
import ./header { header_size }
import ./layout { empty_string_pool_size, lone_field_size, max_message_size, pooled_size }
import ./links { Mention }
import ./message { Contents }
import ./needs
import ./selections { entry_cost, in_table }
import ./shapes { ListShape, RecordShape, Shape }
import ./sizes { Excerpt, Measure, as_tallied }
import ./tables
import ./valid

internal type Meter {
  internal readonly contents: Contents,
  internal readonly size: Int = empty_size,
  internal readonly trail: Trail = Trail { size: empty_size, strings: [], mentions: [] },
  // Parts are numbered from 1. A string is paid for only if this part hasn't used it yet.
  internal readonly part: u32 = 1,
  last_part_by_string: List<u32>,
}
  claim valid.has_string_pool(@contents)
    and @last_part_by_string.size == valid.string_count(@contents)
  claim @part < on_trail and every number, part in @last_part_by_string {
    if @trail.strings.has(u32(number)) { part == on_trail } else { part <= @part }
  }
  claim every later, number in @trail.strings {
    number < @last_part_by_string.size
      and every earlier in 0..later { @trail.strings[earlier] != number }
  }

const empty_size = header_size + empty_string_pool_size + checksum_size

// A string on the trail has this in place of a part's number, since each new part has it too.
const on_trail: u32 = 0xffff_ffff

internal data Trail {
  // The size of a part that has only the trail, without its entries.
  size: Int,
  // Its strings' numbers and what it mentions, each from the outside in.
  strings: List<u32>,
  mentions: List<Mention>,
}

// How far the trail went before an item was added to it.
internal data Mark { size: Int, string_count: Size, mention_count: Size }

internal spec fn Trail.is_used(self, contents: Contents) -> [Bool] {
  range_list(0, valid.string_count(contents)).map(number => @strings.has(u32.wrap(number)))
}

internal spec fn Trail.tally(self, contents: Contents, what: Measure) -> Int {
  is_used = @is_used(contents)
  sizes.tally(
    what,
    @size - header_size - checksum_size - sizes.pool_size(contents, is_used, is_used.size),
    is_used,
  )
}

// Whether this part has each string.
internal spec fn Meter.is_used(self) -> [Bool] { @last_part_by_string.map(part => part >= @part) }

internal spec fn Meter.pool_size(self) -> Int {
  sizes.pool_size(@contents, @is_used(), @last_part_by_string.size)
}

internal spec fn Meter.tally(self, what: Measure) -> Int {
  sizes.tally(what, @size - header_size - checksum_size - @pool_size(), @is_used())
}

internal spec fn Meter.trail_tally(self, what: Measure) -> Int { @trail.tally(@contents, what) }

// Whether the part and the trail can each take some more bytes of records and lists.
spec fn Meter.has_room(self, more: Int) -> Bool {
  @tally(:body) + more <= max_message_size and @trail_tally(:body) + more <= max_message_size
}

// Whether this is the same part as it was earlier, and its trail goes on from there.
internal spec fn Meter.extends(self, earlier: Meter) -> Bool {
  @contents == earlier.contents
    and @part == earlier.part
    and earlier.trail.strings.is_prefix_of(@trail.strings)
    and earlier.trail.mentions.is_prefix_of(@trail.mentions)
}

// Whether an amount has been added to each measure, of both the part and the trail.
spec fn Meter.has_gained(self, earlier: Meter, amount: fn(Measure) -> Int) -> Bool {
  @extends(earlier) and every what: Measure {
    @tally(what) == as_tallied(what, earlier.tally(what) + amount(what))
      and @trail_tally(what) == as_tallied(what, earlier.trail_tally(what) + amount(what))
  }
}

// The meter adds something either whole, or with its divisible lists empty.
internal spec fn form_of(contents: Contents, is_whole: Bool) -> Excerpt {
  if is_whole { sizes.whole(contents) } else { sizes.bare(contents) }
}

// Returns what `add_items` adds to a measure.
internal spec fn cost(
  contents: Contents,
  what: Measure,
  list: ListShape,
  at: Int,
  start: Int,
  end: Int,
  present: Int,
) -> Int {
  claim if 0 <= present and start <= end { result >= 0 }

  count = end - start
  sizes.room(what, sizes.size_with(list, present + count) - sizes.size_with(list, present))
    + (sizes.excess(what, list, present + count) - sizes.excess(what, list, present))
    + form_of(contents, count > 1).in_span(what, list, at, start, count)
}

// Starts the first part, with only the outermost record, whose divisible lists are empty.
internal fn Meter.new(contents: Contents, root: RecordShape) -> Meter {
  proved require valid.has_string_pool(contents)
    and valid.is_valid_record(contents, root, header_size)
  claim result.contents == contents and result.part == 1 and result.trail.mentions.is_empty()
  claim every what: Measure {
    result.tally(what) == as_tallied(what, sizes.bare(contents).in_all(what, root))
      and result.trail_tally(what) == result.tally(what)
  }

  claim never panics except ["deep recursion"]

  var meter = Meter.empty(contents)
  proof sizes.body_in_members(sizes.bare(contents), root, header_size, root.members.size)
  proof valid.members_are_in_order(contents, root, header_size, 0, root.members.size)
  meter.add_record(root, header_size, is_whole: false)
  meter
}

fn Meter.empty(contents: Contents) -> Meter {
  proved require valid.has_string_pool(contents)
  claim result.contents == contents and result.part == 1
  claim result.trail == Trail { size: empty_size, strings: [], mentions: [] }
  claim every what: Measure { result.tally(what) == 0 and result.trail_tally(what) == 0 }
  claim never panics

  Meter { contents, last_part_by_string: List.filled(contents.string_count(), u32(0)) }
}

// Returns what each field of the outermost record weighs. Each goes on an empty trail in turn, so
// a string that two fields share counts for both. A table has just these entries.
internal fn field_weights(contents: Contents, root: RecordShape, entries: Selection) -> List<Int> {
  proved require valid.is_valid_message(contents, root)
  proved require not root.has_tables or selections.is_selection(contents, root, entries)
  proved require needs.are_needed(sizes.bare(contents), root, entries)
  claim result.size == root.members.size
  claim every index, weight in result { weight == sizes.weight(contents, root, index) }
  claim never panics except ["deep recursion"]

  spec bare = sizes.bare(contents)
  proof selections.body_fits(bare, root, entries)
  var meter = Meter.empty(contents), weights = List<Int>()
  spec empty_trail = meter.trail
  start = meter.mark()
  for index, member in root.members {
    invariant meter.contents == contents and meter.trail == empty_trail and weights.size == index
    invariant meter.tally(:body)
      <= bare.in_members(:body, root, header_size, index)
        + selections.in_fields(contents, :body, root, entries, index)

    prove valid.is_valid_member(contents, root, header_size, index)
    proof sizes.members_grow(bare, :body, root, header_size, index + 1)
    proof selections.fields_grow(contents, root, entries, index + 1)
    meter.add_slot(member.shape, header_size + member.offset, is_whole: false)
    if root.table(index) is some(list) {
      meter.fill_table(list, contents.table_at(root, index), entries[index])
    }

    proof needs.order_is_ignored_in(bare, root, entries, index)
    proof sizes.tallies_give_the_weight(
      contents,
      root,
      index,
      meter.trail_tally(:body),
      meter.trail.is_used(contents),
    )
    proof sizes.pool_is_no_larger(
      contents,
      meter.trail.is_used(contents),
      valid.string_count(contents),
    )
    weights.push(meter.trail.size - checksum_size + lone_field_size)
    meter.go_back_to(start)
  }

  weights
}

// Starts another part, which has only the trail.
internal fn Meter.start_part(edit self) {
  proved require @part + 1 < max_message_size
  claim @contents == old @contents and @part == old @part + 1 and @trail == old @trail
  claim every what: Measure { @tally(what) == @trail_tally(what) }
  claim never panics

  @part += 1
  @size = @trail.size
}

internal inline fn Meter.mark(self) -> Mark {
  Mark { size: @trail.size, string_count: @trail.strings.size, mention_count: @trail.mentions.size }
}

// Takes what was added since a mark off the trail. It stays in the current part.
internal inline fn Meter.go_back_to(edit self, mark: Mark) {
  proved require mark.string_count <= @trail.strings.size
  proved require mark.mention_count <= @trail.mentions.size
  claim @contents == old @contents and @part == old @part and @size == old @size
  claim @trail.size == mark.size and @trail.strings == (old @trail.strings)[..mark.string_count]
  claim @trail.mentions == (old @trail.mentions)[..mark.mention_count]
  claim every what: Measure { @tally(what) == (old self).tally(what) }
  claim never panics

  for index in mark.string_count..@trail.strings.size {
    invariant every number, part in @last_part_by_string {
      has_left = any done in mark.string_count..index { @trail.strings[done] == number }
      part == if has_left { @part } else { (old @last_part_by_string)[number] }
    }

    @last_part_by_string[@trail.strings[index]] = @part
  }

  @trail.strings.truncate(mark.string_count)
  @trail.mentions.truncate(mark.mention_count)
  @trail.size = mark.size
}

// Adds the items from `start` to `end` to a divisible list that has `present` items in this part so
// far. A lone item's own divisible lists are left empty. Several items are a run that can't be cut,
// so they're added with all that's inside them. They also go on the trail, whose copy of the list
// has no other items. A table's entries are left to `add_entries`.
internal inline fn Meter.add_items(
  edit self,
  list: ListShape,
  at: Size,
  start: Size,
  end: Size,
  present: Size,
) {
  proved require valid.is_valid_list(@contents, list, at)
    and present <= start < end <= valid.word(@contents, at)
  proved require @tally(:body) + cost(@contents, :body, list, at, start, end, present)
    <= max_message_size
  proved require @trail_tally(:body) + cost(@contents, :body, list, at, start, end, 0)
    <= max_message_size
  claim @extends(old self) and every what: Measure {
    @tally(what) == as_tallied(
      what,
      (old self).tally(what) + cost(@contents, what, list, at, start, end, present),
    )
      and @trail_tally(what) == as_tallied(
        what,
        (old self).trail_tally(what) + cost(@contents, what, list, at, start, end, 0),
      )
  }

  claim never panics except ["deep recursion"]

  if list.table is not none { return }
  count = end - start
  proof valid.items_are_a_run(@contents, list, at, start, count)
  proof sizes.pool_is_no_larger(@contents, @is_used(), @last_part_by_string.size)
  proof sizes.pool_is_no_larger(@contents, @trail.is_used(@contents), @last_part_by_string.size)
  @size += list.size(present + count) - list.size(present)
  @trail.size += list.size(count) - list.size(0)
  @add_run(list.item, list.slot(at, start), count, count > 1)
}

// Keeps what the newest thing on the trail mentions, so that a new part can load its entries.
internal inline fn Meter.add_mentions(edit self, mentions: [Mention]) {
  claim @trail.mentions == old @trail.mentions + mentions

  @trail.mentions.extend(mentions)
}

// Loads the entries that the part still lacks. They don't stay on the trail, since they'd then be
// counted again for each item that refers to them.
internal fn Meter.add_entries(edit self, edit cargo: Cargo) {
  spec contents = old @contents
  spec root = old cargo.root
  spec first = old cargo.loaded
  spec most = selections.most_room(contents, root, root.members.size)
  proved require cargo.contents == @contents and @trail_tally(:body) + most <= max_message_size
  proved require @tally(:body) - selections.in_all(contents, :body, root, first) + most
    <= max_message_size
  claim @extends(old self) and @trail == old @trail
  claim cargo.is_for_same_part(old cargo) and cargo.is_complete()
  claim @has_loaded(old self, root, first, cargo.loaded)
  claim terminates
  claim never panics except ["deep recursion"]

  outside = @mark()
  spec var loaded = first
  while cargo.load_next() is some(entry) {
    invariant @extends(old self) and @trail == old @trail and cargo.is_for_same_part(old cargo)
    invariant loaded == cargo.loaded and @has_loaded(old self, root, first, loaded)
    decreases cargo.room_left()

    proof tables.table_is_valid(contents, root, entry.target)
    proof selections.gain_adds_its_cost(
      contents, root, loaded, entry.target, entry.index, cargo.loaded,
    )
    spec loaded = cargo.loaded
    at = @contents.table_at(cargo.root, entry.target)
    proof selections.all_are_counted(cargo.loaded[entry.target], valid.word(contents, at))
    present = cargo.loaded[entry.target].size - 1
    @add_entry(cargo.root.known_table(entry.target), at, entry.index, present)
    @go_back_to(outside)
  }
}

// Whether the part has gained what the entries in `more` add, beyond those in `fewer`.
internal spec fn Meter.has_loaded(
  self,
  earlier: Meter,
  root: RecordShape,
  fewer: [List<Int>],
  more: [List<Int>],
) -> Bool {
  every what: Measure {
    gain = selections.in_all(@contents, what, root, more)
      - selections.in_all(@contents, what, root, fewer)
    gain >= 0 and @tally(what) == as_tallied(what, earlier.tally(what) + gain)
  }
}

// Adds some entries to a table that has none.
fn Meter.fill_table(edit self, list: ListShape, at: Size, indexes: [Int]) {
  proved require tables.is_table(@contents, list, at)
    and selections.are_entries(indexes, valid.word(@contents, at))
  proved require @has_room(in_table(@contents, :body, list, at, indexes))
  claim @has_gained(old self, what => in_table(@contents, what, list, at, indexes))
  claim never panics except ["deep recursion"]

  proof selections.all_are_counted(indexes, valid.word(@contents, at))
  for present, index in indexes {
    invariant @has_gained(old self, what => in_table(@contents, what, list, at, indexes[..present]))

    proof selections.next_adds_its_cost(@contents, list, at, indexes, present)
    @add_entry(list, at, index, present)
  }
}

// Adds an entry to a table that has `present` entries so far.
fn Meter.add_entry(edit self, list: ListShape, at: Size, index: Size, present: Size) {
  proved require tables.is_table(@contents, list, at) and index < valid.word(@contents, at)
  proved require present < max_message_size
  proved require @has_room(entry_cost(@contents, :body, list, at, index, present))
  claim @has_gained(old self, what => entry_cost(@contents, what, list, at, index, present))
  claim never panics except ["deep recursion"]

  proof valid.item_is_inside(@contents, list, at, index)
  @add_room(list.size(present + 1) - list.size(present))
  @add_slot(list.item, list.slot(at, index), is_whole: true)
}

fn Meter.add_record(edit self, record: RecordShape, at: Size, is_whole: Bool) {
  proved require valid.is_valid_record(@contents, record, at)
    and not (is_whole and record.has_tables)
  proved require @has_room(
    form_of(@contents, is_whole).in_members(:body, record, at, record.members.size)
  )
  claim @has_gained(
    old self,
    what => form_of(@contents, is_whole).in_members(what, record, at, record.members.size),
  )

  claim never panics except ["deep recursion"]

  spec form = form_of(@contents, is_whole)
  proof sizes.members_grow(form, :body, record, at, 0)
  @add_room(record.size)
  for index, member in record.members {
    invariant @has_gained(old self, what => form.in_members(what, record, at, index))

    proof sizes.members_grow(form, :body, record, at, index + 1)
    @add_slot(member.shape, at + member.offset, is_whole)
  }
}

fn Meter.add_list(edit self, list: ListShape, at: Size, is_whole: Bool) {
  proved require valid.is_valid_list(@contents, list, at) and (not is_whole or list.table is none)
  proved require @has_room(form_of(@contents, is_whole).in_list(:body, list, at))
  claim @has_gained(old self, what => form_of(@contents, is_whole).in_list(what, list, at))

  claim never panics except ["deep recursion"]

  count = if is_whole or not list.is_divisible { list.span(@contents.bytes, at).count } else { 0 }
  spec form = form_of(@contents, is_whole)
  prove every index in 0..valid.word(@contents, at) {
    form.keeps(list, at, index) == (index < count)
  } by {
    valid.item_is_inside(@contents, list, at, index)
  }

  proof valid.items_are_a_run(@contents, list, at, 0, count)
  prove every what: Measure {
    form.in_list(what, list, at)
      == sizes.room(what, valid.list_size(list, count))
        + sizes.excess(what, list, count)
        + form.in_run(what, list.item, valid.item_slot(list, at, 0), count)
  } by {
    sizes.kept_items_are_a_run(form, what, list, at, 0, count, valid.word(@contents, at))
  }

  @add_room(list.size(count))
  @add_run(list.item, list.slot(at, 0), count, is_whole)
}

// Adds what a slot leads to. The slot itself was counted with its record or list.
inline fn Meter.add_slot(edit self, shape: Shape, slot: Size, is_whole: Bool) {
  proved require valid.is_valid_slot(@contents, shape, slot)
    and not (is_whole and shape.has_tables())
  proved require @has_room(form_of(@contents, is_whole).in_slot(:body, shape, slot))
  claim @has_gained(old self, what => form_of(@contents, is_whole).in_slot(what, shape, slot))

  claim never panics except ["deep recursion"]

  match shape {
    :bool | :integer(_, _) | :float => {}
    :text(_) | :bytes(_) => @add_string(@contents.string_number_in(slot))
    :record(record) => @add_record(record, @contents.offset_in(slot), is_whole)
    :list(list) => @add_list(list, @contents.offset_in(slot), is_whole)
  }
}

inline fn Meter.add_string(edit self, number: u32) {
  proved require number < valid.string_count(@contents)
  proved require @has_room(0)
  claim @has_gained(old self, what => Int(what is :uses_of(used) and used == number))

  claim never panics

  last_part = @last_part_by_string[number]
  if last_part == on_trail { return }

  spec count = @last_part_by_string.size
  spec was_used = @is_used()
  spec was_on_trail = @trail.is_used(@contents)
  proof sizes.pool_is_no_larger(@contents, was_used, count)
  proof sizes.pool_is_no_larger(@contents, was_on_trail, count)
  proof sizes.pool_gains_a_string(@contents, was_on_trail, number, count)
  room = pooled_size(@contents.string(number).size)
  if last_part != @part {
    proof sizes.pool_gains_a_string(@contents, was_used, number, count)
    @size += room
  }

  @last_part_by_string[number] = on_trail
  @trail.strings.push(number)
  @trail.size += room
  prove @is_used()
    == if last_part == @part { was_used } else { was_used.with_item_at(number, true) }
  prove @trail.is_used(@contents) == was_on_trail.with_item_at(number, true)
}

// Counts the bytes of a record or a list.
inline fn Meter.add_room(edit self, size: Size) {
  proved require @has_room(size)
  claim @has_gained(old self, what => sizes.room(what, size))

  claim never panics

  @size += size
  @trail.size += size
}

// Counts what `count` slots in a row lead to.
inline fn Meter.add_run(edit self, shape: Shape, first_slot: Size, count: Size, is_whole: Bool) {
  spec form = form_of(old @contents, is_whole)
  proved require valid.is_valid_run(@contents, shape, first_slot, count) and not shape.has_tables()
  proved require @has_room(form.in_run(:body, shape, first_slot, count))
  claim @has_gained(old self, what => form.in_run(what, shape, first_slot, count))

  claim never panics except ["deep recursion"]

  if shape.is_inline() { return }
  for index in 0..count {
    invariant @has_gained(old self, what => form.in_run(what, shape, first_slot, index))

    proof sizes.run_grows(form, :body, shape, first_slot, index + 1, count)
    @add_slot(shape, first_slot + 4 * index, is_whole)
  }
}
