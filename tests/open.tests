import splitter { Malformed, Schema, encode, open }
import xxh
import ../test/helpers/messages { rehashed }
import ./cards { card_message, card_schema }
import ./parts { as_part, resealed }

// Changes some bytes and mends the hash, as an attacker could.
fn forged(changes: [(Int, u8)]) -> List<u8> {
  var bytes = card_message()
  for (at, byte) in changes { bytes[at] = byte }
  rehashed(bytes)
}

test "a whole message opens as part 0 of 1" {
  schema = card_schema()
  bytes = card_message()
  message = open(schema, bytes)
  expect message.part_index() == 0 and message.part_count() == 1
  expect message.id() == xxh.xxh64(bytes[32..])
}

test "a message that's cut short or extended is refused" {
  schema = card_schema()
  bytes = card_message()
  for size in 0..32 { expect open(schema, bytes[..size]) fails :not_a_message }
  for size in 32..bytes.size { expect open(schema, bytes[..size]) fails :wrong_size(111) }
  expect open(schema, bytes + [0]) fails :wrong_size(111)
}

test "a message needs its own schema" {
  expect open(Schema([("title", :text)]), card_message()) fails :wrong_schema
}

test "damage to a value is caught by the hash" {
  var bytes = card_message()
  bytes[76] = 9
  expect open(card_schema(), bytes) fails :wrong_hash
  expect open(card_schema(), forged([(76, 9)])) succeeds
}

test "each rule of the format is enforced" {
  cases: List<(Str, List<(Int, u8)>, Int)> = [
    ("a part past the last", [(20, 1)], 20),
    ("a string pool outside the message", [(28, 200)], 28),
    ("an offset that loops back", [(60, 32)], 60),
    ("two offsets to one record", [(64, 72)], 64),
    ("a list that runs past the end", [(91, 255)], 88),
    ("more items than the total", [(56, 1)], 48),
    ("a whole message with items missing", [(56, 3)], 48),
    ("padding in a record", [(79, 1)], 79),
    ("padding in a list", [(68, 1)], 68),
    ("a bool that's 2", [(78, 2)], 78),
    ("a string that doesn't exist", [(80, 2)], 80),
    ("strings that are out of order", [(32, 1)], 32),
    ("a string that isn't used", [(72, 0)], 96),
    ("a string that ends before it starts", [(100, 107)], 100),
    ("bytes after the last string", [(104, 110)], 110),
    ("text that isn't UTF-8", [(110, 255)], 72),
  ]

  for (name, changes, offset) in cases {
    expect (name, refusal(forged(changes))) == (name, some(Malformed.damaged(offset)))
  }
}

test "in a part, an empty list's first position has to be 0" {
  schema = Schema([("numbers", :divisible(:i64))])

  // It has none of the list's 5 items.
  var part = as_part(encode(schema, :record([:list([])])))
  part.store_le32(48, 5)
  expect open(schema, resealed(part)).field("numbers").list().original_size() == 5

  part.store_le32(44, each(1, 5))
  expect open(schema, resealed(part)) fails :damaged(40)
}

test "nothing may come between the last record and the string pool" {
  schema = Schema([("n", :u8)])
  original = encode(schema, :record([:int(1)]))
  var bytes = original[..40] + List.filled(12, u8(0))
  for (at, word) in [(4, 52), (28, 48), (48, 52)] { bytes.store_le32(at, u32(word)) }
  expect open(schema, rehashed(bytes)) fails :damaged(40)
}

test "a string can't be stored twice" {
  schema = Schema([("a", :text), ("b", :text)])
  var bytes = encode(schema, :record([:text("x"), :text("y")]))
  bytes[bytes.size - 1] = 'x'
  expect open(schema, bytes) fails :damaged(44)
}

fn refusal(bytes: [u8]) -> Malformed? {
  _ = open(card_schema(), bytes) catch Malformed(problem) { return problem }
  none
}
