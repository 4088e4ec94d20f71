// Chooses the cuts, in one pass over the message.
//
// Each part takes items in reading order until the next one doesn't fit the limit or the cap.
// Taking items away never makes a part larger or a list longer, so no other choice of cuts gives
// fewer parts.
//
// A table's entries are placed as items too. One that's referred to costs nothing there, since it
// goes with what refers to it, and so it never causes a cut.

part proofs/planner

import ./caps { BadCap, OverCap, longest_in_items, longest_in_record }
import ./cargo { Cargo, complete_cargo_is_right, is_for }
import ./cut { Cut, cut_before }
import ./groups { Groups, is_boundary, is_run, run_end_is_right }
import ./header { header_size }
import ./layout { max_message_size }
import ./links { Mention, mentions_in_items, mentions_in_own_fields }
import ./message { Contents, Message }
import ./meter { Meter, cost, field_weights }
import ./needs
import ./plans
import ./selections
import ./shapes { ListShape, RecordShape, Shape }
import ./sizes { Excerpt, Measure }
import ./tables
import ./valid

// Something that can't be divided doesn't fit, even in a part with nothing else but its context.
pub data TooLarge {
  // Such as `sections[2].products[17]`. It's empty for the fields of the message itself.
  path: Text,
  // It's more than 1 if a group holds this item together with those after it.
  item_count: Int,
  // The size with the context. For a lone item, it leaves out the items of its divisible lists.
  needed: Int,
  limit: Int,
  // If the path is empty, the message's own field that would make the largest message by itself,
  // with its divisible lists empty. A table has the entries that every part carries for the
  // message's own fields. A tie goes to the first.
  heaviest_field: Text? = none,
}

TooLarge is Shown {
  fn text(self) -> Text {
    subject = if @path == "" { "the message without its divisible lists" } else { @path }
    company = if @item_count > 1 { ", in a group of {@item_count} items," } else { "" }
    blame = if @heaviest_field is some(name) { "; its heaviest field is {name}" } else { "" }
    "{subject}{company} needs a part of {@needed} bytes, and the limit is {@limit}{blame}"
  }
}

// An item or a run that no part can hold. The caller gets it as a TooLarge or an OverCap.
data Misfit { path: Text = "", item_count: Int, need: Need }

// The smallest limit, or the smallest cap, that would do.
internal type Need = limit(Int) | cap(Int)

// The path is built from the inside out, as the error passes up through what encloses the item.
fn Misfit.inside(self, step: Str) -> Misfit { Misfit { ..self, path: "{step}{@path}" } }

// Fails with the caller's error, once the path is complete.
fn Misfit.refuse(self, limit: Int, cap: Int?) -> never fails TooLarge | OverCap {
  (path, item_count) = (@path.trim_prefix("."), @item_count)
  match @need {
    :limit(needed) => fail TooLarge { path, item_count, needed, limit }
    :cap(needed) => fail OverCap { path, item_count, needed, cap: cap else panic("there's a cap") }
  }
}

// A part is over the limit or the cap. It can't be cut again, since the pieces would no longer say
// which part they belong to.
pub data AlreadySplit {}

AlreadySplit is Shown {
  fn text(self) -> Text {
    "only a whole message can be split, and this is a part of one"
  }
}

pub fn part_sizes(message: Message, limit: Int, cap: Int?) -> List<Int>
    fails TooLarge | OverCap | AlreadySplit | BadCap {
  plan(message, limit, cap).sizes()
}

internal type Plan =
  // The message goes out as it is, and this is its size.
  | unchanged(Int)
  | divided(List<PlannedPart>)

internal fn Plan.sizes(self) -> List<Int> {
  match self {
    :unchanged(size) => [size]
    :divided(parts) => parts.map(part => part.size)
  }
}

// A part begins where the one before it ends.
internal data PlannedPart { size: Int, end: Cut }

internal fn plan(message: Message, limit: Int, cap: Int?) -> Plan
    fails TooLarge | OverCap | AlreadySplit | BadCap {
  spec passes = plans.passes(message, limit, cap)
  claim if succeeds {
    result.sizes().size >= 1 and every size in result.sizes() { size <= limit }
  }

  claim (fails BadCap) == (not plans.is_good_cap(cap))
  claim (fails AlreadySplit) == (plans.is_good_cap(cap) and message.part_count() > 1 and not passes)
  claim if plans.is_good_cap(cap) and passes {
    succeeds and result == :unchanged(message.bytes.size)
  }

  // The parts cover the message. Each has its true size, is within the cap, is full, and ends
  // outside every group.
  claim if succeeds and not passes {
    result is :divided(parts)
      and plans.is_right_split(message, min(limit, max_message_size), cap, parts)
  }

  claim if fails TooLarge(error) { plans.is_right_refusal(message, limit, error) }
  claim if fails OverCap(error) { plans.is_right_cap_refusal(message, cap, error) }
  claim never panics except ["deep recursion"]

  if cap is some(most) and most < 1 { fail BadCap { cap: most } }
  if passes_unchanged(message, limit, cap) { return :unchanged(message.bytes.size) }
  if message.part_count() > 1 { fail AlreadySplit {} }

  // A cap can divide a message that's within the limit, and so the limit may be above the format's.
  :divided(choose_cuts(message, min(limit, max_message_size), cap))
}

// Whether a message or a part is within both the limit and the cap, and so goes out as it is.
fn passes_unchanged(message: Message, limit: Int, cap: Int?) -> Bool {
  proved require plans.is_good_cap(cap)
  claim result == plans.passes(message, limit, cap)
  claim never panics except ["deep recursion"]

  if message.bytes.size > limit { return false }
  most = cap else return true
  longest_in_record(message.contents(), message.schema.root, header_size) <= most
}

fn choose_cuts(message: Message, limit: Int, cap: Int?) -> List<PlannedPart>
    fails TooLarge | OverCap {
  proved require limit <= max_message_size and plans.is_good_cap(cap)
  claim if succeeds { plans.is_right_split(message, limit, cap, result) }
  claim if fails TooLarge(error) { plans.is_right_refusal(message, limit, error) }
  claim if fails OverCap(error) { plans.is_right_cap_refusal(message, cap, error) }
  claim never panics except ["deep recursion"]

  contents = message.contents()
  root = message.schema.root
  var planner = Planner(contents, root, limit, cap)
  if planner.meter.size > limit {
    (needed, heaviest_field) = (planner.meter.size, planner.heaviest_field())
    fail TooLarge { path: "", item_count: 1, needed, limit, heaviest_field }
  }

  proof plans.root_is_in_focus(contents, root)
  proof sizes.bare_members_are_within(contents, cap else 1, root, header_size, root.members.size)
  planner.walk_record(root, header_size) catch Misfit(misfit) { misfit.refuse(limit, cap) }

  proof plans.root_ends(contents, root, planner.part_start())
  proof meter_has_the_size(planner, planner.part_start(), message.bytes.size)
  planner.parts.push(PlannedPart { size: planner.meter.size, end: message.bytes.size })
  planner.parts
}

type Planner {
  contents: Contents,
  root: read RecordShape,
  limit: Int,
  cap: Int?,
  meter: Meter,
  cargo: Cargo?,
  parts: List<PlannedPart> = [],
  // Whether an item has ended since one last began. Only then is there a place to cut, because a
  // cut before an item's first child would end a part with context that nothing in it needs.
  is_between_items: Bool = false,
  // The current part, as it would be if it ended at the last such place.
  last_opening: PlannedPart? = none,
}

// Starts the first part with the message's own fields, their divisible lists empty, and the entries
// that they need.
fn Planner.new(contents: Contents, root: RecordShape, limit: Int, cap: Int?) -> Planner {
  spec bare = sizes.bare(contents)
  proved require valid.is_valid_message(contents, root) and tables.has_valid_keys(contents, root)
  claim result.contents == contents and result.root == root
  claim result.limit == limit and result.cap == cap
  claim result.parts.is_empty() and result.last_opening is none and not result.is_between_items
  claim result.is_loaded() and result.meter.part == 1
  claim result.has_measured(bare.start, bare.end) and result.is_just_the_trail(bare.start, bare.end)
  claim result.meter.size == bare.size(root) and needs.are_needed(bare, root, result.entries())
  claim never panics except ["deep recursion"]

  var meter = Meter(contents, root)
  if root.has_tables {
    meter.add_mentions(mentions_in_own_fields(contents, root).keys())
  }

  var planner = Planner { contents, root, limit, cap, meter, cargo: Cargo.of(contents, root) }
  planner.add_first_entries(proof_only(bare))
  proof meter_has_the_size(planner, bare.start, bare.end)
  planner
}

fn Planner.walk_record(edit self, record: RecordShape, at: Size) {
  from record
  proved require @is_in(:record(record), at) and @has_reached(at + 1)
  claim if succeeds { @has_walked(old self, :record(record), at) }
  claim if fails Misfit(error) { (old self).can_blame(:record(record), at, error) }
  claim never panics except ["deep recursion"]

  proof plans.record_starts(@contents, @root, record, at)
  for index, member in record.members {
    invariant @follows(old self) and @has_reached(valid.members_end(@contents, record, at, index))
    invariant @is_between_items or every done in record.members[..index] {
      plans.has_no_items(@contents, done.shape, valid.word(@contents, at + done.offset))
    }

    proof valid.member_is_inside(@contents, record, at, index)
    if not member.shape.can_be_cut() {
      proof plans.member_is_skipped(@contents, @root, record, at, index)
      proof plans.uncut_has_no_items(@contents, member.shape, at + member.offset)
      continue
    }

    proof plans.member_is_entered(@contents, @root, record, at, index)
    if not @is_between_items {
      proof plans.no_stop_before_member(@contents, @root, record, at, index)
    }

    @walk_slot(member.shape, at + member.offset) catch Misfit(error) {
      fail error.inside(".{member.name}")
    }
  }
}

// Places the items of every divisible list that a slot leads to.
fn Planner.walk_slot(edit self, shape: Shape, slot: Size) {
  from shape
  spec inner = valid.word(old @contents, slot)
  proved require shape.can_be_cut() and valid.is_valid_slot(@contents, shape, slot)
  proved require @is_in(shape, inner) and @has_reached(inner + 1)
  claim if succeeds { @has_walked(old self, shape, inner) }
  claim if fails Misfit(error) { (old self).can_blame(shape, inner, error) }
  claim never panics except ["deep recursion"]

  at = @contents.offset_in(slot)
  match shape {
    :record(record) => @walk_record(record, at)
    :list(list) if list.is_divisible and @cap is none => @divide(list, at, has_cap: false)
    :list(list) if list.is_divisible => @divide(list, at, has_cap: true)
    :list(list) => @walk_plain_list(list, at)
    :bool | :integer(_, _) | :float | :text(_) | :bytes(_) =>
      panic("only records and lists can be cut")
  }
}

fn Planner.walk_plain_list(edit self, list: ListShape, at: Size) {
  from list
  proved require not list.is_divisible and list.can_be_cut
  proved require @is_in(:list(list), at) and @has_reached(at + 1)
  claim if succeeds { @has_walked(old self, :list(list), at) }
  claim if fails Misfit(error) { (old self).can_blame(:list(list), at, error) }
  claim never panics except ["deep recursion"]

  proof plans.list_starts_and_ends(@contents, @root, list, at)
  for index in 0..list.span(@contents.bytes, at).count {
    invariant @follows(old self) and @has_reached(valid.item_edge(@contents, list, at, index))
    invariant @is_between_items or every done in 0..index {
      plans.has_no_items(
        @contents,
        list.item,
        valid.word(@contents, valid.item_slot(list, at, done)),
      )
    }

    proof valid.item_is_inside(@contents, list, at, index)
    proof plans.plain_item_is_entered(@contents, @root, list, at, index)
    if not @is_between_items {
      proof plans.no_stop_before_item(@contents, @root, list, at, index)
    }

    @walk_slot(list.item, list.slot(at, index)) catch Misfit(error) {
      fail error.inside("[{index}]")
    }
  }
}

// Callers give `has_cap` as a constant, so that one copy of the loop has no work for a cap in it.
inline fn Planner.divide(edit self, list: ListShape, at: Size, has_cap: Bool) {
  from list
  proved require list.is_divisible and has_cap == (@cap is not none)
  proved require @is_in(:list(list), at) and @has_reached(at + 1)
  claim if succeeds { @has_walked(old self, :list(list), at) }
  claim if fails Misfit(error) { (old self).can_blame(:list(list), at, error) }
  claim never panics except ["deep recursion"]

  count = list.span(@contents.bytes, at).count
  groups = Groups(@contents, list, at)

  // `first_in_part` is the first of the list's items that's in the current part.
  var start: Size = 0, first_in_part: Size = 0
  proof plans.list_starts_and_ends(@contents, @root, list, at)
  while start < count {
    invariant @follows(old self) and @has_reached(valid.item_edge(@contents, list, at, start))
    invariant first_in_part <= start <= count and is_boundary(@contents, list, at, start)
    invariant plans.starts_with_item(@contents, list, at, @part_start(), first_in_part)
      or start == 0
    invariant start == 0 or @is_between_items

    end = groups.run_end(start)
    proof run_end_is_right(groups, @contents, list, at, start, end)
    proof valid.items_are_apart(@contents, list, at, start, start)
    part_count = @parts.size
    @place(
      list,
      at,
      start,
      end,
      present: start - first_in_part,
      has_cap: has_cap,
    ) catch Misfit(error) {
      fail error.inside("[{start}]")
    }

    if @parts.size > part_count { first_in_part = start }
    start = end
  }
}

// Places an item or a run, of a list that has `present` items in the current part so far.
inline fn Planner.place(
  edit self,
  list: ListShape,
  at: Size,
  start: Size,
  end: Size,
  present: Size,
  has_cap: Bool,
) {
  from list
  spec cut = valid.item_start(old @contents, list, at, start)
  proved require has_cap == (@cap is not none)
  proved require list.is_divisible and @is_in(:list(list), at) and @has_reached(cut)
  proved require is_run(@contents, list, at, start, end) and (start == 0 or @is_between_items)
  proved require plans.starts_with_item(@contents, list, at, @part_start(), start - present)
  claim if succeeds {
    @follows(old self)
      and @is_between_items
      and @has_reached(valid.item_edge(@contents, list, at, end))
      and if @parts.size > old @parts.size {
        plans.starts_with_item(@contents, list, at, @part_start(), start)
      }
  }

  claim if fails Misfit(error) { (old self).can_blame_run(list, at, start, error) }
  claim never panics except ["deep recursion"]

  proof valid.item_is_inside(@contents, list, at, start)
  proof valid.items_are_apart(@contents, list, at, start, end - 1)
  proof plans.item_starts_within(@contents, @cap else 1, list, at, start)
  outside = @meter.mark()
  @begin_run(list, at, start, end, present)
  if @meter.size > @limit or (has_cap and @is_over_cap(list, present + end - start)) {
    @move_to_new_part(list, at, start, end)
  }

  if @meter.size > @limit {
    proof meter_has_the_size(self, cut, plans.reach(@contents, list, at, start, end))
    fail Misfit { item_count: end - start, need: :limit(@meter.size) }
  }

  // Nothing in a run of several items can be cut, so the cap has to allow for all of it.
  if has_cap and end - start > 1 and @cap is some(most) {
    longest = longest_in_items(@contents, list, at, start, end)
    if longest > most { fail Misfit { item_count: end - start, need: :cap(longest) } }
  }

  if end - start == 1 and list.item.can_be_cut() {
    proof plans.item_is_in_focus(@contents, @root, list, at, start)
    @walk_slot(list.item, list.slot(at, start))
  }

  @meter.go_back_to(outside)
  @is_between_items = true
}

// Whether a part may not have this many of a list's items.
inline fn Planner.is_over_cap(self, list: ListShape, count: Int) -> Bool {
  @cap is some(most) and count > most and list.is_capped()
}

// Adds an item or a run to the current part and the trail.
inline fn Planner.begin_run(
  edit self,
  list: ListShape,
  at: Size,
  start: Size,
  end: Size,
  present: Size,
) {
  from list
  spec cut = valid.item_start(old @contents, list, at, start)
  spec reach = plans.reach(old @contents, list, at, start, end)
  proved require list.is_divisible and @is_in(:list(list), at) and @has_reached(cut)
  proved require is_run(@contents, list, at, start, end) and (start == 0 or @is_between_items)
  proved require plans.starts_with_item(@contents, list, at, @part_start(), start - present)
  claim @has_same_job(old self) and @parts == old @parts and @meter.extends(old @meter)
  claim not @is_between_items and @has_counted(reach) and @is_just_the_trail(cut, reach)
  claim @had_no_stop(reach - 1)
  claim if @cap is some(most) {
    @total(:over_cap(most), @part_start(), reach)
        == cost(@contents, :over_cap(most), list, at, start, end, present)
      and @total(:over_cap(most), cut, reach)
        == @total(:over_cap(most), @last_cut(), reach)
        == cost(@contents, :over_cap(most), list, at, start, end, 0)
  }

  claim @last_cut() == if old @is_between_items { cut } else { (old self).last_cut() }
  claim never panics except ["deep recursion"]

  proof valid.item_is_inside(@contents, list, at, start)
  proof valid.items_are_apart(@contents, list, at, start, end - 1)
  proof valid.items_are_apart(@contents, list, at, start, start)
  proof plans.run_can_start_a_part(@contents, @root, list, at, start)
  proof plans.no_stop_before_item(@contents, @root, list, at, 0)
  proof plans.no_stop_in_run(@contents, @root, list, at, start, end)
  if @is_between_items {
    proof meter_has_the_size(self, @part_start(), cut)
    @last_opening = PlannedPart { size: @meter.size, end: cut_before(@contents, list, at, start) }
  }

  proof plans.run_is_added(@contents, @root, list, at, start, end, @part_start(), start - present)
  proof plans.run_is_added(@contents, @root, list, at, start, end, @last_cut(), start)
  proof plans.run_is_added(@contents, @root, list, at, start, end, cut, start)
  proof selections.body_fits(sizes.between(@contents, @part_start(), reach), @root, @entries())
  proof selections.body_fits(sizes.between(@contents, cut, reach), @root, [])
  @is_between_items = false
  @meter.add_items(list, at, start, end, present)
  if edit @cargo is some(cargo) {
    mentions = mentions_in_items(@contents, list, at, start, end).keys()
    cargo.want(mentions)
    @meter.add_mentions(mentions)
    prove every mention: Mention {
      added = cost(@contents, :mentions(mention), list, at, start, end, 0)
      mentions.has(mention) == (added > 0)
        and added == cost(@contents, :mentions(mention), list, at, start, end, present)
        and @meter.trail.mentions.has(mention)
          == ((old @meter.trail.mentions).has(mention) or added > 0)
    }

    @meter.add_entries(edit cargo)
  }
}

// Ends the part at its last opening, and starts another with the current item and its context. If
// it has no opening, the item is already alone in its part.
fn Planner.move_to_new_part(edit self, list: ListShape, at: Size, start: Size, end: Size) {
  from list
  spec reach = plans.reach(old @contents, list, at, start, end)
  proved require valid.is_valid_list(@contents, list, at)
    and start < end <= valid.word(@contents, at)
  proved require @has_counted(reach) and not @is_between_items
  proved require @meter.size > @limit or not @is_within_cap(@part_start(), reach)
  proved require @had_no_stop(reach - 1)
  claim @has_same_job(old self) and @meter.trail == old @meter.trail and not @is_between_items
  claim @has_counted(reach) and @last_cut() == @part_start() == (old self).last_cut()
  claim @parts.size == old @parts.size + Int(old @last_opening is not none)
  claim never panics except ["deep recursion"]

  proof meter_has_the_size(self, @part_start(), reach)
  proof plans.part_is_full(@contents, @root, @limit, @cap, @part_start(), @last_cut(), reach)
  finished = @last_opening.take() else return
  @parts.push(finished)
  @meter.start_part()
  @add_first_entries(proof_only(sizes.between(@contents, finished.end, reach)))
}

// Adds the entries for a new part, which so far has just the trail.
fn Planner.add_first_entries(edit self, part: ProofOnly<Excerpt>) {
  proved require valid.is_valid_message(@contents, @root) and @meter.contents == @contents
  proved require is_for(@cargo, @contents, @root) and @is_just_the_trail(part.start, part.end)
  proved require every what: Measure { @meter.tally(what) == @meter.trail_tally(what) }
  claim @is_loaded() and @has_measured(part.start, part.end)
  claim @meter.part == old @meter.part and @meter.trail == old @meter.trail
  claim never panics except ["deep recursion"]

  proof selections.body_fits(sizes.between(@contents, part.start, part.end), @root, [])
  edit cargo = @cargo else return
  cargo.start_part(@meter.trail.mentions)
  @meter.add_entries(edit cargo)
}

// This is for a planner that has only the message's own fields so far.
fn Planner.heaviest_field(self) -> Text? {
  proved require valid.is_valid_message(@contents, @root) and @is_loaded()
  proved require needs.are_needed(sizes.bare(@contents), @root, @entries())
  claim plans.names_heaviest(@contents, @root, result)
  claim never panics except ["deep recursion"]

  weights = field_weights(@contents, @root, @cargo?.loaded else [])
  index = try weights.find_max_by(weight => weight)
  @root.members[index].name
}
