// Parts with tables that were changed, and had their checksums mended.

import splitter { Schema, Value, encode, join, open, split }
import ./galleries { Gallery, ascending_keys, gallery_schema, keys_schema, keys_value }
import ./parts { as_part, checksum_size, resealed }
import ./splits { join_forged }

fn gallery_parts(shop: Gallery = Gallery {}) -> List<List<u8>> {
  split(open(gallery_schema(), shop.bytes()), 300)
}

test "a part doesn't open with a reference to an entry that's only in another part" {
  var part = copy gallery_parts()[0]
  expect part[68] == 3
  part[68] = 1
  expect open(gallery_schema(), resealed(part)) fails :damaged(68)
}

test "copies of an entry have to be the same" {
  var parts = gallery_parts()
  edit part = parts[each(0, 2)]
  last = part.size - checksum_size - 1
  expect part[last] == 3
  part[last] = 9
  expect join_forged(gallery_schema(), parts) fails :mismatch
}

fn urls_schema() -> Schema {
  Schema([
    ("xs", :divisible(:reference("images"))),
    ("images", :table(:record([("id", :u32), ("url", :text)]), "id")),
  ])
}

fn urls_message(references: List<Value>, second_url: Str) -> List<u8> {
  images: Value = :list([:record([:int(1), :text("a")]), :record([:int(2), :text(second_url)])])
  encode(urls_schema(), :record([:list(references), images]))
}

test "a part may have an entry that it doesn't need, and joins if that's a true copy" {
  (schema, bytes) = (urls_schema(), urls_message([:int(1), :int(2)], "b"))
  parts = split(open(schema, bytes), 4096, cap: 1)
  expect parts.map(part => part.size) == [97, 97]

  // This has the first of the two references, both entries, and the id of the real message.
  url = each("b", "c")
  var forged = as_part(urls_message([:int(1)], url))
  forged.store_le32(48, 2)
  forged.store_le64(8, bytes.load_le64(8))
  first = resealed(forged)
  expect first.size == 118

  opened = [open(schema, first), open(schema, parts[1])]
  if url == "b" { expect join(opened) == bytes } else { expect join(opened) fails :mismatch }
}

test "each part has to give the table's true size" {
  var parts = gallery_parts()
  victim = each(0..=5)
  for index in 0..parts.size {
    if victim != index and victim != parts.size { continue }
    edit part = parts[index]
    total_at = Int(part.load_le32(40)) + 8
    expect part.load_le32(total_at) == 4
    part.store_le32(total_at, 1_000_000_000)
  }

  expect join_forged(gallery_schema(), parts) fails :mismatch
}

test "an entry that nothing refers to can't be swapped for another" {
  var parts = gallery_parts()
  parts[4] = gallery_parts(Gallery { ids: [1, 2, 3, 5] })[4]
  id = parts[0].load_le64(8)
  parts[4].store_le64(8, id)
  expect join_forged(gallery_schema(), parts) fails :mismatch
}

test "each kind of key is put back in order" {
  for (type_, keys) in ascending_keys() {
    schema = keys_schema(type_)
    uses = keys.reversed().flat_map(key => List.filled(100, key))
    bytes = encode(schema, keys_value(uses, keys))
    parts = split(open(schema, bytes), 150)
    expect parts.size > keys.size and join(parts.map(part => open(schema, part))) == bytes
  }
}
