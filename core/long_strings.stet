// Lets a view read a text without going through a long string.
//
// Any number of slots can share one string, so work that depends on its length is done once, when
// the message is opened. Short strings aren't kept, and so most messages take no memory here.

import ./message { Contents }
import ./valid

// Checking or comparing this many bytes takes about as long as a lookup in a Map.
const max_short_size = 256

internal inline fn is_long(string: [u8]) -> Bool { string.size > max_short_size }

// Returns each long string that's valid UTF-8, by its number.
internal fn find_long_texts(contents: Contents) -> Map<u32, Str> {
  proved require valid.has_string_table(contents)
  claim has_texts(contents, result, valid.string_count(contents))
  claim never panics

  var texts = Map<u32, Str>()
  for number in 0..contents.string_count() {
    invariant has_texts(contents, texts, number)

    string = contents.string(u32(number))
    if is_long(string) and string.utf8() is some(text) { texts[u32(number)] = text }
  }

  texts
}

// Whether the map has only true texts, and has the long ones among the first `count` strings.
spec fn has_texts(message: Contents, texts: Map<u32, Str>, count: Int) -> Bool {
  (every number, text in texts { text.bytes == valid.string(message, number) })
    and every number: u32 {
      if number < count
          and valid.string(message, number).size > max_short_size
          and valid.is_text(message, number) {
        texts.has(number)
      }
    }
}
