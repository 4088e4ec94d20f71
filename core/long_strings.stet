// Lets a view read a text, or follow a reference, without going through a long string.
//
// Any number of slots can share one string, so work that depends on its length is done once, when
// the message is opened. Short strings aren't kept, and so most messages take no memory here.

import ./keys { key_in, key_slot }
import ./layout { Count }
import ./links { Link, link_of_entry }
import ./message { Contents }
import ./schema { RecordShape }
import ./tables { TrueKey }
import ./valid

// Checking or comparing this many bytes takes about as long as a lookup in a Map.
const max_short_size = 256

internal inline fn is_long(string: [u8]) -> Bool { string.size > max_short_size }

internal data LongStrings {
  // Each long string that's valid UTF-8, by its number.
  texts: Map<u32, Str>,
  // The index of each entry that has a long key.
  entries: Map<Link, Count>,
}

internal spec fn LongStrings.are_of(self, message: Contents, root: RecordShape) -> Bool {
  has_texts(message, @texts, valid.string_count(message))
    and has_entries(message, root, @entries, root.members.size, 0)
}

internal fn LongStrings.new(contents: Contents, root: RecordShape) -> LongStrings {
  from contents
  proved require valid.is_valid_message(contents, root)
  claim result.are_of(contents, root)
  claim never panics

  LongStrings { texts: find_long_texts(contents), entries: find_long_keys(contents, root) }
}

fn find_long_texts(contents: Contents) -> Map<u32, Str> {
  proved require valid.has_string_pool(contents)
  claim has_texts(contents, result, valid.string_count(contents))
  claim never panics

  var texts = Map<u32, Str>()
  for number in 0..contents.string_count() {
    invariant has_texts(contents, texts, number)

    string = contents.string(u32(number))
    if is_long(string) and string.utf8() is some(text) { texts[u32(number)] = text }
  }

  texts
}

// Whether the map has only true texts, and has the long ones among the first `count` strings.
spec fn has_texts(message: Contents, texts: Map<u32, Str>, count: Int) -> Bool {
  (every number, text in texts { text.bytes == valid.string(message, number) })
    and every number: u32 {
      if number < count
          and valid.string(message, number).size > max_short_size
          and valid.is_text(message, number) {
        texts.has(number)
      }
    }
}

fn find_long_keys(contents: Contents, root: RecordShape) -> Map<Link, Count> {
  proved require valid.is_valid_message(contents, root)
  claim has_entries(contents, root, result, root.members.size, 0)
  claim never panics

  var entries = Map<Link, Count>()
  if not root.has_tables { return entries }
  for target in 0..root.members.size {
    invariant has_entries(contents, root, entries, target, 0)

    list = root.table(target) else continue
    proof tables.table_is_valid(contents, root, target)
    at = contents.table_at(root, target)
    for index in 0..list.span(contents.bytes, at).count {
      invariant has_entries(contents, root, entries, target, index)

      slot = key_slot(contents, list, at, index)
      if is_long(key_in(contents, list.key_field().shape, slot).string) {
        entries[link_of_entry(contents, list, at, index)] = index
      }
    }
  }

  entries
}

// Whether an entry's key is the string that a link names.
spec fn has_key(message: Contents, root: RecordShape, link: Link, index: Int) -> Bool {
  list = tables.table_of(root, link.target) else return false
  0 <= index < tables.entry_count(message, root, link.target)
    and link.bits < valid.string_count(message)
    and tables.item_key(message, list, tables.table_at(message, root, link.target), index)
      == TrueKey { number: 0, string: valid.string(message, link.bits) }
}

// Whether the map has only true entries, and has those with long keys that come before this one.
spec fn has_entries(
  message: Contents,
  root: RecordShape,
  entries: Map<Link, Count>,
  target: Int,
  index: Int,
) -> Bool {
  (every link, found in entries { has_key(message, root, link, found) }) and every link: Link {
    every done in 0..tables.entry_count(message, root, link.target) {
      if (link.target < target or (link.target == target and done < index))
          and valid.string(message, link.bits).size > max_short_size
          and has_key(message, root, link, done) {
        entries.has(link)
      }
    }
  }
}
