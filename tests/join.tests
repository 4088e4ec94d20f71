import splitter { Schema, Value, encode, join, open, split }
import ./catalogs { catalog, catalog_schema, section }

fn menu(last_name: Str = "fig") -> List<u8> {
  tea = section("Tea", ["green", "black", "white", "green", "mint"])
  encode(catalog_schema(), catalog([tea, section("Ice", []), section("Pie", ["mint", last_name])]))
}

fn parts_of(bytes: [u8], limit: Int) -> List<List<u8>> {
  split(open(catalog_schema(), bytes), limit)
}

fn join_bytes(parts: [List<u8>]) -> List<u8> {
  schema = catalog_schema()
  join(parts.map(part => open(schema, part)))
}

test "the parts join in every order" {
  parts = parts_of(menu(), 170)
  expect parts.size == 4
  order = [each(0..4), each(0..4), each(0..4), each(0..4)]
  chosen = order.map(index => parts[index])
  if Set.of(order).size == 4 {
    expect join_bytes(chosen) == menu()
  } else {
    missing = try [0, 1, 2, 3].first_where(index => not order.has(index))
    expect join_bytes(chosen) fails :missing_part(missing)
  }
}

test "a whole message joins to itself, and no parts are an error" {
  expect join_bytes([menu()]) == menu()
  expect join_bytes([]) fails :no_parts
}

test "a part may arrive twice, but not in two versions" {
  parts = parts_of(menu(), 170)
  expect join_bytes(parts + parts) == menu()

  var changed = copy parts[1]
  changed[changed.size - 1] = '!'
  expect join_bytes(parts + [changed]) fails :conflicting_parts(1)
}

test "a part of another message is refused" {
  var parts = parts_of(menu(), 170)
  parts[3] = parts_of(menu("nut"), 170)[3]
  expect join_bytes(parts) fails :different_messages
}

test "a part with a changed value is refused" {
  var parts = parts_of(menu(), 170)
  at = try parts[1].find_bytes("white")
  parts[1][at] = 'W'
  expect join_bytes(parts) fails :mismatch
}

test "a part with a change in its repeated context is refused" {
  var parts = parts_of(menu(), 170)
  victim = each(0..4)
  at = try parts[victim].find_bytes("Shop")
  parts[victim][at] = 'C'
  expect join_bytes(parts) fails :mismatch
}

test "parts from splits with different limits are refused" {
  expect join_bytes(parts_of(menu(), 170) + parts_of(menu(), 250)) fails :different_messages

  // These two splits have the same number of parts, and different cuts.
  (small, large) = (parts_of(menu(), 250), parts_of(menu(), menu().size - 1))
  expect small.size == 2 and large.size == 2 and small != large
  expect join_bytes([small[0], large[1]]) fails :mismatch
  expect join_bytes([large[0], small[1]]) fails :mismatch
}

test "a huge count in a part doesn't make join allocate for it" {
  schema = Schema([("numbers", :divisible(:i64))])
  bytes = encode(schema, :record([:list([:int(1), :int(2)])]))
  var parts = split(open(schema, bytes), bytes.size - 1)
  for edit part in parts { part.store_le32(48, 500_000_000) }
  expect join(parts.map(part => open(schema, part))) fails :mismatch
  for edit part in parts { part.store_le32(24, 0xffff_ffff) }
  expect join(parts.map(part => open(schema, part))) fails :missing_part(2)
}

test "a part of another schema is refused, even if its message has the same id" {
  (prices, weights) =
    (Schema([("prices", :divisible(:i64))]), Schema([("grams", :divisible(:i64))]))
  value: Value = :record([:list([:int(1), :int(2)])])
  (price_parts, weight_parts) = (halves(prices, value), halves(weights, value))
  mixed = [open(prices, price_parts[0]), open(weights, weight_parts[1])]
  expect mixed[0].id() == mixed[1].id()
  expect join(mixed) fails :different_messages
  expect join(mixed.reversed()) fails :different_messages
}

test "the parts have to agree on the size of a plain list" {
  schema = Schema([("tabs", :list(:divisible(:i64)))])
  (empty, full) = (Value.list([]), Value.list([:int(1), :int(2)]))
  var parts = halves(schema, :record([:list([full, empty])]))

  // This one has a tab too few or too many, and is given the id of the real message.
  tabs = List.filled_by(each(1, 3), index => if index == 0 { full } else { empty })
  victim = each(0, 1)
  var forged = halves(schema, :record([:list(tabs)]))[victim]
  forged.store_le64(8, parts[0].load_le64(8))
  parts[victim] = forged
  expect join(parts.map(part => open(schema, part))) fails :mismatch
}

test "an item that can't be cut may not be in two parts" {
  schema = Schema([("numbers", :divisible(:i64))])
  bytes = encode(schema, :record([:list(List.filled_by(4, number => Value.int(number)))]))
  three_and_one = split(open(schema, bytes), bytes.size - 8)
  two_and_two = split(open(schema, bytes), bytes.size - 16)
  overlapping = [open(schema, three_and_one[0]), open(schema, two_and_two[1])]
  expect overlapping.map(part => part.field("numbers").list().size()) == [3, 2]
  expect join(overlapping) fails :mismatch
}

test "the parts have to agree on the size of a divisible list" {
  schema = Schema([("numbers", :divisible(:i64))])
  var parts = halves(schema, :record([:list([:int(1), :int(2)])]))
  victim = each(0, 1)
  expect parts[victim].load_le32(48) == 2
  parts[victim].store_le32(48, 3)
  expect join(parts.map(part => open(schema, part))) fails :mismatch
}

// Splits a message in two, with a limit that's one byte short.
fn halves(schema: Schema, value: Value) -> List<List<u8>> {
  bytes = encode(schema, value)
  parts = split(open(schema, bytes), bytes.size - 1)
  expect parts.size == 2
  parts
}

test "a part of another schema is refused, even if the two have the same fingerprint" {
  names = Schema([("names_11585", :divisible(:text))])
  counts = Schema([("counts_60026", :divisible(:u32))])
  first = halves(names, :record([:list([:text("a"), :text("b")])]))[0]
  var second = copy halves(counts, :record([:list([:int(7), :int(8)])]))[1]
  expect first.load_le32(16) == second.load_le32(16)

  // Read as a name, the count would be the number of a string that isn't there.
  second.store_le64(8, first.load_le64(8))
  expect join([open(names, first), open(counts, second)]) fails :different_messages
}

test "the parts may be opened with equal schemas that were built separately" {
  parts = parts_of(menu(), 170)
  schemas = parts.map(_ => catalog_schema())
  expect join(List.filled_by(parts.size, at => open(schemas[at], parts[at]))) == menu()
}
