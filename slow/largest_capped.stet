// With a cap, a message can be divided at a limit that's above the format's, and its checksum can
// make a part larger than the message. This tries the largest such part, and one a byte larger. It
// needs about 9 GB of memory.

import splitter { Schema, TooLarge, Value }

const largest = 0xffff_ffff

// The header, the root, the list, the string pool's offsets and the checksum.
const overhead = 32 + 8 + 16 + 8 + 8

// Returns a message that a cap of 1 divides into two parts of this size.
fn message_for(schema: Schema, part_size: Int) -> List<u8> {
  blob = Value.bytes(List.filled(part_size - overhead, u8(7)))
  splitter.encode(schema, :record([blob, :list([:int(1), :int(2)])]))
}

fn sizes_sent(part_size: Int) -> List<Int> {
  schema = Schema([("blob", :bytes), ("xs", :divisible(:u8))])
  bytes = message_for(schema, part_size)
  var sizes = List<Int>()
  splitter.split_each(
    splitter.open(schema, bytes),
    Int.max_value(),
    (take part) => sizes.push(splitter.open(schema, part).bytes.size),
    cap: 1,
  )

  sizes
}

fn main() {
  if sizes_sent(largest) != [largest, largest] { panic("the parts have the wrong sizes") }
  _ = sizes_sent(largest + 1) catch TooLarge(error) {
    if error.needed != largest + 1 or error.limit != largest { panic("the refusal is wrong") }
    return Console.print("one more byte is refused: {error}")
  }

  panic("an oversized part was sent")
}
