// Splits and joins the largest message that the format allows, with nearly all of it in a table.
// Every other entry is referred to, from the last to the first. It needs about 17 GB of memory.

import splitter { Schema, Type, Value }
import ../bench/main as bench

const largest = 0xffff_ffff
const blob_size = 1 << 20
const blob_count = 4096

// The header, the root, the references, the table with its entries and the string pool's offsets.
const overhead = 32 + 8 + (16 + 2 * blob_count) + (16 + 12 * blob_count) + 4 * (blob_count + 1)

fn main() {
  entry: Type = :record([("id", :u32), ("data", :bytes)])
  schema = Schema([("uses", :divisible(:reference("blobs"))), ("blobs", :table(entry, "id"))])
  uses = List.filled_by(blob_count / 2, number => Value.int(blob_count - 2 * number))
  last_size = largest - overhead - (blob_count - 1) * blob_size
  blobs = List.filled_by(blob_count, number => {
    var blob = List.filled(if number < blob_count - 1 { blob_size } else { last_size }, u8(7))
    blob.store_le32(0, u32(number))
    Value.record([:int(number + 1), :bytes(blob)])
  })

  bench.run(schema, :record([:list(uses), :list(blobs)]), 10 << 20)
}
