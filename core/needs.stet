// Says which entries a part needs, by the message alone. None of this runs.

part proofs/needs

import ./links { Link, Mention }
import ./message { Contents, Message }
import ./selections
import ./shapes { RecordShape }
import ./sizes { Excerpt, Measure, whole }
import ./tables { entry_count, link_of, table_at, table_of }
import ./valid { item_slot }

// Returns the indexes of the entries that a part needs, for each of the message's own fields.
internal spec fn entries_of(part: Excerpt, root: RecordShape) -> [List<Int>] {
  opaque

  range_list(0, root.members.size).map(target => indexes_of(part, root, target))
}

spec fn indexes_of(part: Excerpt, root: RecordShape, target: Int) -> List<Int> {
  range_list(0, entry_count(part.message, root, target))
    .filter(index => carries(part, root, target, index))
}

// Whether a selection has just the entries that a part needs.
internal spec fn are_needed(part: Excerpt, root: RecordShape, entries: [List<Int>]) -> Bool {
  every target in 0..root.members.size {
    every index in 0..entry_count(part.message, root, target) {
      target < entries.size and entries[target].has(index) == carries(part, root, target, index)
    }
  }
}

internal spec fn carries(part: Excerpt, root: RecordShape, target: Int, index: Int) -> Bool {
  link_of(part.message, root, target, index) is some(link) and is_needed(part, root, link)
}

// Whatever its cuts, a part is never without an entry that it, or one of its entries, refers to.
pub proof fn no_entry_is_left_behind(message: Message, start: Int, end: Int) {
  claim has_all_it_refers_to(message, start, end)
}

pub spec fn has_all_it_refers_to(message: Message, start: Int, end: Int) -> Bool {
  (part, root) = (sizes.between(message.contents(), start, end), message.schema.root)
  every link: Link {
    (if part.in_all(:mentions(:reference(link)), root) > 0 { is_needed(part, root, link) })
      and every next: Link {
        if is_needed(part, root, link) and leads_to(part.message, root, link, next) {
          is_needed(part, root, next)
        }
      }
  }
}

// A part needs an entry if it's in every set that has what the part calls for, and is closed.
internal spec fn is_needed(part: Excerpt, root: RecordShape, link: Link) -> Bool {
  opaque

  is_reached(part.message, root, mention => part.in_all(:mentions(mention), root) > 0, link)
}

internal spec fn is_reached(
  message: Contents,
  root: RecordShape,
  has: fn(Mention) -> Bool,
  link: Link,
) -> Bool {
  every links: Set<Link> {
    if is_closed(message, root, links)
        and (every first: Link { not calls_for(message, root, has, first) or links.has(first) }) {
      links.has(link)
    }
  }
}

// A part calls for what it refers to, and for the entries between its cuts that nothing refers to.
internal spec fn calls_for(
  message: Contents,
  root: RecordShape,
  has: fn(Mention) -> Bool,
  link: Link,
) -> Bool {
  has(:reference(link)) or (has(:entry(link)) and not occurs(message, root, :reference(link)))
}

// Whether a set of entries has all those that they refer to.
internal spec fn is_closed(message: Contents, root: RecordShape, links: Set<Link>) -> Bool {
  every link: Link {
    every next: Link {
      if links.has(link) and leads_to(message, root, link, next) { links.has(next) }
    }
  }
}

// Whether the entry with one link has a reference with another.
internal spec fn leads_to(message: Contents, root: RecordShape, link: Link, next: Link) -> Bool {
  opaque

  any target in 0..root.members.size {
    any index in 0..entry_count(message, root, target) {
      link_of(message, root, target, index) == link
        and refers_to(message, root, target, index, next)
    }
  }
}

internal spec fn refers_to(
  message: Contents,
  root: RecordShape,
  target: Int,
  index: Int,
  link: Link,
) -> Bool {
  list = table_of(root, target) else return false
  slot = item_slot(list, table_at(message, root, target), index)
  whole(message).in_slot(:mentions(:reference(link)), list.item, slot) > 0
}

// Whether a message has this reference or entry anywhere.
internal spec fn occurs(message: Contents, root: RecordShape, mention: Mention) -> Bool {
  opaque

  whole(message).in_all(:mentions(mention), root) > 0
    or any target in 0..root.members.size { occurs_in_entries(message, root, target, mention) }
}

internal spec fn occurs_in_entries(
  message: Contents,
  root: RecordShape,
  target: Int,
  mention: Mention,
) -> Bool {
  list = table_of(root, target) else return false
  first_slot = item_slot(list, table_at(message, root, target), 0)
  whole(message)
      .in_run(:mentions(mention), list.item, first_slot, entry_count(message, root, target))
    > 0
}

// A schema without tables has no references.
internal spec fn lacks_no_entry(message: Contents, root: RecordShape) -> Bool {
  not root.has_tables or every link: Link {
    if occurs(message, root, :reference(link)) { occurs(message, root, :entry(link)) }
  }
}
