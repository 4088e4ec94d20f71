// Bytes that were damaged by accident, or by an attacker, who can also mend the hashes.

import random { Rng }
import splitter { CantJoin, Malformed, Schema, TooLarge, Value, encode, join, open, split }
import ../test/helpers/messages { rehashed }
import ./parts { checksum_size, resealed }
import ./samples { sample }
import ./shops { shop, shop_parts, shop_schema }

// Small changes to whole words are the likeliest to get past a check on a count or an offset.
fn damaged(edit rng: Rng, original: [u8]) -> List<u8> {
  var bytes = copy original
  for _ in 0..rng.between(1, 2) {
    word_at = 4 * rng.between(5, bytes.size / 4 - 1)
    word = Int(bytes.load_le32(word_at))
    match rng.below(4) {
      0 => bytes[rng.below(bytes.size)] ^= u8(1) << rng.below(8)
      1 => bytes.store_le32(word_at, u32.wrap(word + [-8, -4, -1, 1, 4, 8][rng.below(6)]))
      2 => bytes.store_le32(word_at, [0, 1, 32, u32(bytes.size), 0xffff_ffff][rng.below(5)])
      else => bytes.store_le32(word_at, bytes.load_le32(4 * rng.below(bytes.size / 4)))
    }
  }

  bytes
}

// A message may have any of the NaNs, but encode only writes one of them, and that changes the id.
fn expect_same_but_for_nans(a: [u8], b: [u8]) {
  body_size = a.load_le32(28)
  expect a[..8] == b[..8] and a[16..32] == b[16..32] and a[body_size..] == b[body_size..]
  for at in 32..body_size by 8 {
    (left, right) = (a.load_le64(at), b.load_le64(at))
    expect left == right or (F64.from_bits(left).is_nan() and F64.from_bits(right).is_nan())
  }
}

test "a part whose discount was changed doesn't open" {
  var part = copy shop_parts(1024)[1]
  expect part[40] == 10
  part[40] = 90
  expect open(shop_schema(), part) fails :wrong_hash
  expect open(shop_schema(), resealed(part)).field("discount").int() == 90
}

test "neither the shop nor any of its parts opens with a bit flipped" {
  schema = shop_schema()
  var bytes = copy (shop_parts(1024) + [shop()])[each(0..4)]
  for at in 0..bytes.size {
    for bit in 0..8 {
      bytes[at] ^= u8(1) << bit
      expect open(schema, bytes) fails Malformed(_)
      bytes[at] ^= u8(1) << bit
    }
  }

  expect open(schema, bytes) succeeds
}

test "open refuses any message or part that was changed by accident" (seed: u64) {
  var rng = random.new(seed)
  example = sample(edit rng)
  schema = Schema(example.fields)
  whole = encode(schema, example.value)
  parts = split(open(schema, whole), whole.size * 3 / 4) catch TooLarge { [] }
  for original in parts + [whole] {
    for at in 0..original.size {
      var bytes = copy original
      bytes[at] ^= u8(rng.between(1, 255))
      expect open(schema, bytes) fails Malformed(_)
    }

    for _ in 0..50 {
      bytes = damaged(edit rng, original)
      if bytes != original { expect open(schema, bytes) fails Malformed(_) }
    }
  }
}

test "an unusual NaN keeps its bits through a split and a join" {
  schema = Schema([("ratios", :divisible(:f64))])
  var bytes = encode(schema, :record([:list(List.filled(4, Value.float(1.0)))]))
  bytes.store_le64(56, 0xffff_ffff_8f81_5c99)
  bytes = rehashed(bytes)
  parts = split(open(schema, bytes), bytes.size - 1)
  expect parts.size == 2 and join(parts.map(part => open(schema, part))) == bytes
}

test "a damaged message is refused, or else it's the one encoding of its value" (seed: u64) {
  var rng = random.new(seed)
  example = sample(edit rng)
  schema = Schema(example.fields)
  original = encode(schema, example.value)
  for _ in 0..200 {
    bytes = rehashed(damaged(edit rng, original))
    message = open(schema, bytes) catch Malformed(_) { continue }
    expect_same_but_for_nans(encode(schema, message.value()), bytes)

    parts = split(message, bytes.size * 3 / 4) catch TooLarge { continue }
    expect join(parts.map(part => open(schema, part))) == bytes
  }
}

test "a part with any damage and a mended checksum is refused, by open or else by join" (
  seed: u64,
) {
  var rng = random.new(seed)
  for _ in 0..4 {
    example = sample(edit rng)
    schema = Schema(example.fields)
    original = encode(schema, example.value)
    parts = split(open(schema, original), original.size * 3 / 4) catch TooLarge { continue }
    for _ in 0..50 {
      var changed = copy parts
      victim = rng.below(parts.size)
      changed[victim] = resealed(damaged(edit rng, parts[victim]))
      opened = changed.map(part => open(schema, part)) catch Malformed(_) { continue }
      _ = opened[victim].value()
      if changed == parts {
        expect join(opened) == original
      } else {
        expect join(opened) fails CantJoin(_)
      }
    }
  }
}

test "every byte before a mended checksum is checked, by open or else by join" (seed: u64) {
  var rng = random.new(seed)
  example = sample(edit rng)
  schema = Schema(example.fields)
  original = encode(schema, example.value)
  parts = split(open(schema, original), original.size * 3 / 4) catch TooLarge { return }
  for victim, part in parts {
    for at in 0..part.size - checksum_size {
      var changed = copy parts
      changed[victim][at] ^= u8(1) << rng.below(8)
      changed[victim] = resealed(changed[victim])
      opened = changed.map(bytes => open(schema, bytes)) catch Malformed(_) { continue }
      expect join(opened) fails CantJoin(_)
    }
  }
}
