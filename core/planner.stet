// Chooses the cuts, in one pass over the message.
//
// Each part takes items in reading order until the next one doesn't fit. Taking items away never
// makes a part larger, so no other choice of cuts gives fewer parts.

import ./cut { Cut, cut_before }
import ./groups { Groups }
import ./header { header_size }
import ./message { Contents, Message }
import ./meter { Meter }
import ./schema { ListShape, RecordShape, Shape }

// Something that can't be divided doesn't fit, even in a part with nothing else but its context.
pub data TooLarge {
  // Such as `sections[2].products[17]`. It's empty for the fields of the message itself.
  path: Text,
  // It's more than 1 if a group holds this item together with those after it.
  item_count: Int,
  // The size with the context. For a lone item, it leaves out the items of its divisible lists.
  needed: Int,
  limit: Int,
}

TooLarge is Shown {
  fn text(self) -> Text {
    subject = if @path == "" { "the message without its divisible lists" } else { @path }
    company = if @item_count > 1 { ", in a group of {@item_count} items," } else { "" }
    "{subject}{company} needs a part of {@needed} bytes, and the limit is {@limit}"
  }
}

// The path is built from the inside out, as the error passes up through what encloses the item.
fn TooLarge.inside(self, step: Str) -> TooLarge { TooLarge { ..self, path: "{step}{@path}" } }

// A part can't be split again, since the pieces would no longer say which part they belong to.
pub data AlreadySplit {}

AlreadySplit is Shown {
  fn text(self) -> Text {
    "only a whole message can be split, and this is a part of one"
  }
}

pub fn part_sizes(message: Message, limit: Int) -> List<Int> fails TooLarge | AlreadySplit {
  claim if succeeds {
    result.size >= 1 and every size in result { size <= limit }
  }

  plan(message, limit).map(part => part.size)
}

// A part begins where the one before it ends.
internal data PlannedPart { size: Int, end: Cut }

internal fn plan(message: Message, limit: Int) -> List<PlannedPart> fails TooLarge | AlreadySplit {
  claim if succeeds {
    result.size >= 1 and every part in result { part.size <= limit }
  }

  if message.part_count() > 1 { fail AlreadySplit {} }
  if message.bytes.size <= limit {
    return [PlannedPart { size: message.bytes.size, end: message.bytes.size }]
  }

  contents = message.contents()
  var planner = Planner { contents, root: message.schema.root, limit, meter: Meter(contents) }
  planner.meter.start_part(planner.root)
  if planner.meter.size > limit { fail planner.too_large(1) }
  planner.walk_record(message.schema.root, header_size) catch TooLarge(error) {
    fail TooLarge { ..error, path: error.path.trim_prefix(".") }
  }

  planner.parts.push(PlannedPart { size: planner.meter.size, end: message.bytes.size })
  planner.parts
}

type Planner {
  contents: Contents,
  root: read RecordShape,
  limit: Int,
  meter: Meter,
  parts: List<PlannedPart> = [],
  // The item that's being placed, after the items that enclose it.
  trail: List<Step> = [],
  // Whether an item has ended since one last began. Only then is there a place to cut, because a
  // cut before an item's first child would end a part with context that nothing in it needs.
  is_between_items: Bool = false,
  // The current part, as it would be if it ended at the last such place.
  last_opening: PlannedPart? = none,
}

// Whether the parts so far fit, and so would the current one if it ended now or at its last
// opening.
spec fn Planner.is_within_limit(self) -> Bool {
  @meter.size <= @limit
    and (if @last_opening is some(opening) { opening.size <= @limit })
    and every part in @parts { part.size <= @limit }
}

// One item of a divisible list, or a run of them that a group holds together.
data Step { list: read ListShape, list_at: Size, start: Size, end: Size }

fn Planner.walk_record(edit self, record: RecordShape, at: Size) {
  from record
  claim @limit == old @limit
  claim if succeeds and (old self).is_within_limit() { @is_within_limit() }

  for member in record.members {
    if not member.shape.can_be_cut() { continue }
    @walk_slot(member.shape, at + member.offset) catch TooLarge(error) {
      fail error.inside(".{member.name}")
    }
  }
}

// Places the items of every divisible list that a slot leads to.
fn Planner.walk_slot(edit self, shape: Shape, slot: Size) {
  from shape
  claim @limit == old @limit
  claim if succeeds and (old self).is_within_limit() { @is_within_limit() }

  at = @contents.reference(slot)
  match shape {
    :record(record) => @walk_record(record, at)
    :list(list) if list.is_divisible => @divide(list, at)
    :list(list) => @walk_plain_list(list, at)
    :bool | :integer(_) | :float | :text | :bytes => panic("only records and lists can be cut")
  }
}

fn Planner.walk_plain_list(edit self, list: ListShape, at: Size) {
  from list
  claim @limit == old @limit
  claim if succeeds and (old self).is_within_limit() { @is_within_limit() }

  for index in 0..list.span(@contents.bytes, at).count {
    @walk_slot(list.item, list.slot(at, index)) catch TooLarge(error) {
      fail error.inside("[{index}]")
    }
  }
}

fn Planner.divide(edit self, list: ListShape, at: Size) {
  from list
  claim @limit == old @limit
  claim if succeeds and (old self).is_within_limit() { @is_within_limit() }

  count = list.span(@contents.bytes, at).count
  groups = Groups(@contents, list, at)

  // `first_in_part` is the first of the list's items that's in the current part.
  var start: Size = 0, first_in_part: Size = 0
  while start < count {
    end = groups.run_end(start)
    part_count = @parts.size
    @place(list, at, start, end, present: start - first_in_part) catch TooLarge(error) {
      fail error.inside("[{start}]")
    }

    if @parts.size > part_count { first_in_part = start }
    start = end
  }
}

// Places an item or a run, of a list that has `present` items in the current part so far.
inline fn Planner.place(
  edit self,
  list: ListShape,
  at: Size,
  start: Size,
  end: Size,
  present: Size,
) {
  from list

  if @is_between_items {
    @last_opening = PlannedPart { size: @meter.size, end: cut_before(@contents, list, at, start) }
  }

  @is_between_items = false
  @trail.push(Step { list, list_at: at, start, end })
  @meter.add_items(list, at, start, end, present)
  if @meter.size > @limit { @move_to_new_part() }
  if @meter.size > @limit { fail @too_large(end - start) }
  if end - start == 1 and list.item.can_be_cut() { @walk_slot(list.item, list.slot(at, start)) }
  @trail.pop()
  @is_between_items = true
}

// Ends the part at its last opening, and starts another with the current item and its context. If
// it has no opening, the item is already alone in its part.
fn Planner.move_to_new_part(edit self) {
  @parts.push(@last_opening.take() else return)
  @meter.start_part(@root)
  for step in @trail {
    @meter.add_items(step.list, step.list_at, step.start, step.end, present: 0)
  }
}

// Blames what has just been added, which is alone in its part.
fn Planner.too_large(self, item_count: Int) -> TooLarge {
  TooLarge { path: "", item_count, needed: @meter.size, limit: @limit }
}
