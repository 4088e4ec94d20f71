// Gives each distinct string one number.

import xxh

// Numbers are given out in order, from 0.
internal type Strings {
  internal readonly in_order: List<[u8]> = [],
  numbers: Map<[u8], u32> = Map(),
}
  claim @numbers.size <= @in_order.size

internal fn Strings.new(expected_count: Int) -> Strings {
  var strings = Strings {}
  strings.in_order.reserve(expected_count)
  strings
}

// Returns the string's number, which is a new one unless an equal string was added before. The
// lookup is most of the cost, and is skipped for a string that's known to be added only once.
internal inline fn Strings.add(edit self, take string: [u8], may_repeat: Bool) -> u32 {
  next = u32(@in_order.size)
  number = if may_repeat { @numbers.get_or_insert(string, next) } else { next }
  if number == next { @in_order.push(string) }
  number
}

internal inline fn hash_of(string: [u8]) -> u64 { xxh.xxh64(string) }

// Returns true for every hash that occurs more than once, and for about 6% of the others. It keeps
// two bits for a cell, so it stays in the cache long after a Map wouldn't. Someone who makes
// hashes collide only gets their strings looked up in the Map.
internal fn possible_repeats(hashes: [u64]) -> List<Bool> {
  claim result.size == hashes.size
  claim every later in 0..hashes.size {
    every earlier in 0..later {
      if hashes[earlier] == hashes[later] { result[earlier] and result[later] }
    }
  }

  var words = List.filled(hashes.size, u32(0))
  word_count = u64(words.size)
  for count, hash in hashes {
    invariant every done in 0..count {
      is_seen(words[Int(hashes[done].mul_high(word_count))], hashes[done])
    }

    invariant every later in 0..count {
      every earlier in 0..later {
        if hashes[earlier] == hashes[later] {
          is_repeated(words[Int(hashes[later].mul_high(word_count))], hashes[later])
        }
      }
    }

    edit word = words[Int(hash.mul_high(word_count))]
    word = marked(word, hash)
  }

  hashes.map(hash => is_repeated(words[Int(hash.mul_high(word_count))], hash))
}

// Each word has 16 cells. A cell's bit in the low half is set by its first hash, and its bit in the
// high half by its second.
inline fn marked(word: u32, hash: u64) -> u32 {
  claim is_seen(result, hash) and if is_seen(word, hash) { is_repeated(result, hash) }
  claim every other: u64 {
    (if is_seen(word, other) { is_seen(result, other) })
      and if is_repeated(word, other) { is_repeated(result, other) }
  }

  bit = u32(1) << (hash & 15)
  word | bit | ((word & bit) << 16)
}

spec fn is_seen(word: u32, hash: u64) -> Bool { (word >> (hash & 15)) & 1 == 1 }
inline fn is_repeated(word: u32, hash: u64) -> Bool { (word >> (16 + (hash & 15))) & 1 == 1 }
