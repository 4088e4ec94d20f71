// What a right plan is, and what a right refusal is. None of this runs.

part proofs/plans

import ./caps { OverCap, is_least_cap }
import ./groups { is_boundary, is_run, keeps_groups, keeps_groups_of }
import ./header { header_size }
import ./layout { max_message_size }
import ./message { Contents, Message }
import ./meter { Meter, cost }
import ./planner { Need, PlannedPart, TooLarge }
import ./shapes { ListShape, RecordShape, Shape }
import ./sizes { Excerpt, Measure, bare, between, weight, whole }
import ./valid { end_of, item_edge, item_end, item_slot, item_start, members_end, word }

pub spec fn is_good_cap(cap: Int?) -> Bool { (cap else 1) >= 1 }

// Whether a message or a part is within both the limit and the cap, as it is.
pub spec fn passes(message: Message, limit: Int, cap: Int?) -> Bool {
  message.bytes.size <= limit and whole(message.contents()).is_within(message.schema.root, cap)
}

// Whether the parts cover the whole message, and each is right and full.
internal spec fn is_right_split(
  message: Message,
  limit: Int,
  cap: Int?,
  parts: [PlannedPart],
) -> Bool {
  are_right(message.contents(), message.schema.root, limit, cap, parts)
    and start_of(parts, parts.size) == message.bytes.size
    and parts.size <= max_message_size
}

// Whether the parts follow each other from the start of the message, and each is right and full.
internal spec fn are_right(
  message: Contents,
  root: RecordShape,
  limit: Int,
  cap: Int?,
  parts: [PlannedPart],
) -> Bool {
  every index, part in parts {
    is_right(message, root, limit, cap, start_of(parts, index), part)
      and is_full(message, root, limit, cap, start_of(parts, index), part.end)
  }
}

internal spec fn start_of(parts: [PlannedPart], index: Int) -> Int {
  if 0 < index <= parts.size { parts[index - 1].end } else { 0 }
}

// Whether a part has its true size, is within the limit and the cap, and doesn't end inside a
// group.
internal spec fn is_right(
  message: Contents,
  root: RecordShape,
  limit: Int,
  cap: Int?,
  start: Int,
  part: PlannedPart,
) -> Bool {
  start < part.end <= message.bytes.size
    and part.size == between(message, start, part.end).size(root)
    and part.size <= limit
    and between(message, start, part.end).is_within(root, cap)
    and keeps_groups(message, :record(root), header_size, part.end)
}

// Whether a part would be over the limit or the cap if it went on to the end of any later item.
internal spec fn is_full(
  message: Contents,
  root: RecordShape,
  limit: Int,
  cap: Int?,
  start: Int,
  end: Int,
) -> Bool {
  every cut in end + 1..message.bytes.size + 1 {
    if can_stop_at(message, root, cut) { is_over(between(message, start, cut), root, limit, cap) }
  }
}

internal spec fn is_over(part: Excerpt, root: RecordShape, limit: Int, cap: Int?) -> Bool {
  part.size(root) > limit or not part.is_within(root, cap)
}

// Whether an item of a divisible list ends at this cut, and no group is left unfinished.
internal spec fn can_stop_at(message: Contents, root: RecordShape, cut: Int) -> Bool {
  ends_an_item(message, :record(root), header_size, cut)
    and keeps_groups(message, :record(root), header_size, cut)
}

internal spec fn ends_an_item(message: Contents, shape: Shape, at: Int, cut: Int) -> Bool {
  match shape {
    :record(record) => any member in record.members {
      ends_an_item(message, member.shape, word(message, at + member.offset), cut)
    }
    :list(list) => any index in 0..word(message, at) {
      (list.is_divisible and item_end(message, list, at, index) == cut)
        or ends_an_item(message, list.item, word(message, item_slot(list, at, index)), cut)
    }
    :bool | :integer(_, _) | :float | :text(_) | :bytes(_) => false
  }
}

// Whether an error names something that can't be divided, and gives the true size of a part that
// has only that and its context, which is over the limit. That's never more than the format allows.
pub spec fn is_right_refusal(message: Message, limit: Int, error: TooLarge) -> Bool {
  (contents, root) = (message.contents(), message.schema.root)
  path = ['.'] + error.path.bytes
  is_about_the_fields = error.path == ""
    and error.item_count == 1
    and error.needed == bare(contents).size(root)
    and names_heaviest(contents, root, error.heaviest_field)
  is_about_an_item = error.heaviest_field is none
    and leads_to_blame(
      contents,
      root,
      :record(root),
      header_size,
      path,
      error.item_count,
      :limit(error.needed),
    )
  error.needed > error.limit
    and error.limit == min(limit, max_message_size)
    and (is_about_the_fields or is_about_an_item)
}

// Whether an error names several items that groups hold together, and gives the smallest cap that
// they're within, which is more than this one.
pub spec fn is_right_cap_refusal(message: Message, cap: Int?, error: OverCap) -> Bool {
  (contents, root) = (message.contents(), message.schema.root)
  path = ['.'] + error.path.bytes
  cap == error.cap
    and error.needed > error.cap
    and leads_to_blame(
      contents,
      root,
      :record(root),
      header_size,
      path,
      error.item_count,
      :cap(error.needed),
    )
}

// Whether this is the name of the first of the heaviest fields, or none if there are no fields.
internal spec fn names_heaviest(message: Contents, root: RecordShape, name: Text?) -> Bool {
  if root.members.is_empty() { return name is none }
  any index, field in root.members {
    name == field.name and every other in 0..root.members.size {
      weight(message, root, other) < weight(message, root, index)
        or (weight(message, root, other) == weight(message, root, index) and index <= other)
    }
  }
}

// Whether a path such as `.products[17]` leads from a record or a list to a run of `count` items
// that has this need.
internal spec fn leads_to_blame(
  message: Contents,
  root: RecordShape,
  shape: Shape,
  at: Int,
  path: [u8],
  count: Int,
  need: Need,
) -> Bool {
  match shape {
    :record(record) => any member in record.members {
      step = ['.'] + member.name.bytes
      step.is_prefix_of(path)
        and leads_to_blame(
          message,
          root,
          member.shape,
          word(message, at + member.offset),
          path[step.size..],
          count,
          need,
        )
    }
    :list(list) => any index in 0..word(message, at) {
      step = index_step(index)
      (path == step and needs(message, root, list, at, index, index + count, need))
        or (step.is_prefix_of(path)
          and leads_to_blame(
            message,
            root,
            list.item,
            word(message, item_slot(list, at, index)),
            path[step.size..],
            count,
            need,
          ))
    }
    :bool | :integer(_, _) | :float | :text(_) | :bytes(_) => false
  }
}

internal spec fn index_step(index: Int) -> [u8] { ['['] + signed_decimal(index) + [']'] }

// Whether some items are a run, and the smallest part that has them needs just this limit or cap.
internal spec fn needs(
  message: Contents,
  root: RecordShape,
  list: ListShape,
  at: Int,
  start: Int,
  end: Int,
  need: Need,
) -> Bool {
  list.is_divisible and is_run(message, list, at, start, end) and match need {
    :limit(size) => size
      == between(
        message,
        item_start(message, list, at, start),
        reach(message, list, at, start, end),
      ).size(root)
    :cap(least) => end - start > 1
      and is_least_cap(least, what => caps.in_items(message, what, list, at, start, end))
  }
}

// Returns where a part can end, at the earliest, if it has a run. A lone item can be cut inside.
internal spec fn reach(message: Contents, list: ListShape, at: Int, start: Int, end: Int) -> Int {
  if end == start + 1 and list.item.can_be_cut() {
    item_start(message, list, at, start) + 1
  } else {
    item_end(message, list, at, end - 1)
  }
}
