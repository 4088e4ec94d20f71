// Lets a view read a text, or follow a reference, without going through a long string.
//
// Any number of slots can share one string, so work that depends on its length is done once, when
// the message is opened. Short strings aren't kept, and so most messages take no memory here.

import ./entry_index { EntryIndex, index_entries, is_index_of }
import ./message { Contents }
import ./shapes { RecordShape }
import ./valid

// Checking or comparing this many bytes takes about as long as a lookup in a Map.
const min_long_size = 257

internal inline fn is_long(string: [u8]) -> Bool { string.size >= min_long_size }

internal data LongStrings {
  // Each long string that's valid UTF-8, by its number.
  texts: Map<u32, Str>,
  // Each entry that has a long key.
  entries: EntryIndex,
}

internal spec fn LongStrings.are_of(self, message: Contents, root: RecordShape) -> Bool {
  has_texts(message, @texts, valid.string_count(message))
    and is_index_of(message, root, min_long_size, @entries)
}

internal fn LongStrings.new(contents: Contents, root: RecordShape) -> LongStrings {
  from contents
  proved require valid.is_valid_message(contents, root)
  claim result.are_of(contents, root)
  claim never panics

  entries = index_entries(contents, root, min_long_size)
  LongStrings { texts: find_long_texts(contents), entries }
}

fn find_long_texts(contents: Contents) -> Map<u32, Str> {
  proved require valid.has_string_pool(contents)
  claim has_texts(contents, result, valid.string_count(contents))
  claim never panics

  var texts = Map<u32, Str>()
  for number in 0..contents.string_count() {
    invariant has_texts(contents, texts, number)

    string = contents.string(u32(number))
    if is_long(string) and string.utf8() is some(text) { texts[u32(number)] = text }
  }

  texts
}

// Whether the map has only true texts, and has the long ones among the first `count` strings.
spec fn has_texts(message: Contents, texts: Map<u32, Str>, count: Int) -> Bool {
  (every number, text in texts { text.bytes == valid.string(message, number) })
    and every number: u32 {
      if number < count
          and valid.string(message, number).size >= min_long_size
          and valid.is_text(message, number) {
        texts.has(number)
      }
    }
}
