// Finds an entry by its link, without comparing keys.

import ./keys { key_of_item }
import ./layout { Count }
import ./links { Link, link_of_entry }
import ./message { Contents }
import ./shapes { RecordShape }
import ./tables
import ./valid

// Where each entry is in its table.
internal type EntryIndex = Map<Link, Count>

// Indexes the entries whose keys have at least `min_size` bytes. An integer counts as having none,
// so 0 gives all the entries.
internal fn index_entries(contents: Contents, root: RecordShape, min_size: Size) -> EntryIndex {
  proved require valid.is_valid_message(contents, root)
  claim is_index_of(contents, root, min_size, result)
  claim never panics

  var entries = Map<Link, Count>()
  if not root.has_tables { return entries }
  for target in 0..root.members.size {
    invariant has_indexed(contents, root, min_size, entries, target, 0)

    list = root.table(target) else continue
    proof tables.table_is_valid(contents, root, target)
    at = contents.table_at(root, target)
    for index in 0..list.span(contents.bytes, at).count {
      invariant has_indexed(contents, root, min_size, entries, target, index)

      if min_size == 0 or key_of_item(contents, list, at, index).string.size >= min_size {
        entries[link_of_entry(contents, list, at, index)] = index
      }
    }
  }

  entries
}

internal spec fn is_index_of(
  message: Contents,
  root: RecordShape,
  min_size: Int,
  entries: EntryIndex,
) -> Bool {
  has_indexed(message, root, min_size, entries, root.members.size, 0)
}

// Whether the map has only true entries with large enough keys, and has the links of all such
// entries before this one.
spec fn has_indexed(
  message: Contents,
  root: RecordShape,
  min_size: Int,
  entries: EntryIndex,
  target: Int,
  index: Int,
) -> Bool {
  (every link, found in entries {
    tables.link_of(message, root, link.target, found) == link
      and key_size(message, root, link.target, found) >= min_size
  })
    and every field in 0..target + 1 {
      every done in 0..tables.entry_count(message, root, field) {
        if (field < target or done < index)
            and key_size(message, root, field, done) >= min_size
            and tables.link_of(message, root, field, done) is some(link) {
          entries.has(link)
        }
      }
    }
}

spec fn key_size(message: Contents, root: RecordShape, target: Int, index: Int) -> Int {
  claim result >= 0

  list = tables.table_of(root, target) else return 0
  tables.item_key(message, list, tables.table_at(message, root, target), index).string.size
}
