// Splits and joins the largest message that the format allows, and tries one that's a byte larger.
// It needs about 17 GB of memory.

import splitter { Oversized, Schema, Value }
import ../bench/main as bench

const largest = 0xffff_ffff
const blob_size = 1 << 20
const blob_count = 4096

// The header, the root, the list and the string pool's offsets.
const overhead = 32 + 8 + (16 + 4 * blob_count) + 4 * (blob_count + 1)

fn message_of_size(size: Int) -> Value {
  last_size = size - overhead - (blob_count - 1) * blob_size
  :record([
    :list(List.filled_by(blob_count, number => {
      var blob = List.filled(if number < blob_count - 1 { blob_size } else { last_size }, u8(7))
      blob.store_le32(0, u32(number))
      Value.bytes(blob)
    })),
  ])
}

fn main() {
  schema = Schema([("blobs", :divisible(:bytes))])
  bench.run(schema, message_of_size(largest), 10 << 20)
  _ = splitter.encode(schema, message_of_size(largest + 1)) catch Oversized {
    return Console.print("one more byte is refused")
  }

  panic("an oversized message was accepted")
}
