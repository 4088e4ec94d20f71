import splitter { Schema, Value, encode, join, open, split }
import ./catalogs { catalog, catalog_schema, section }
import ./parts { checksum_size, resealed }
import ./splits { join_forged }

fn menu(last_name: Str = "fig") -> List<u8> {
  tea = section("Tea", ["green", "black", "white", "green", "mint"])
  encode(catalog_schema(), catalog([tea, section("Ice", []), section("Pie", ["mint", last_name])]))
}

fn parts_of(bytes: [u8], limit: Int) -> List<List<u8>> {
  split(open(catalog_schema(), bytes), limit)
}

fn join_bytes(parts: [List<u8>]) -> List<u8> {
  schema = catalog_schema()
  join(parts.map(part => open(schema, part)))
}

fn four_numbers() -> Value { :list(List.filled_by(4, number => Value.int(number))) }

test "the parts join in every order" {
  parts = parts_of(menu(), 178)
  expect parts.size == 4
  order = [each(0..4), each(0..4), each(0..4), each(0..4)]
  chosen = order.map(index => parts[index])
  if Set.of(order).size == 4 {
    expect join_bytes(chosen) == menu()
  } else {
    missing = try [0, 1, 2, 3].first_where(index => not order.has(index))
    expect join_bytes(chosen) fails :missing_part(missing)
  }
}

test "a whole message joins to itself, and no parts are an error" {
  expect join_bytes([menu()]) == menu()
  expect join_bytes([]) fails :no_parts
}

test "a part may arrive twice, but not in two versions" {
  parts = parts_of(menu(), 178)
  expect join_bytes(parts + parts) == menu()

  var changed = copy parts[1]
  changed[changed.size - checksum_size - 1] = '!'
  expect join_bytes(parts + [resealed(changed)]) fails :conflicting_parts(1)
}

test "a part of another message is refused" {
  var parts = parts_of(menu(), 178)
  parts[3] = parts_of(menu("nut"), 178)[3]
  expect join_bytes(parts) fails :different_messages
}

test "a part with a changed value is refused" {
  var parts = parts_of(menu(), 178)
  at = try parts[1].find_bytes("white")
  parts[1][at] = 'W'
  expect join_forged(catalog_schema(), parts) fails :mismatch
}

test "a part with a change in its repeated context is refused" {
  var parts = parts_of(menu(), 178)
  victim = each(0..4)
  at = try parts[victim].find_bytes("Shop")
  parts[victim][at] = 'C'
  expect join_forged(catalog_schema(), parts) fails :mismatch
}

test "parts from splits with different limits are refused" {
  expect join_bytes(parts_of(menu(), 178) + parts_of(menu(), 258)) fails :different_messages

  // These two splits have the same number of parts, and different cuts.
  (small, large) = (parts_of(menu(), 258), parts_of(menu(), menu().size - 1))
  expect small.size == 2 and large.size == 2 and small != large
  expect join_bytes([small[0], large[1]]) fails :mismatch
  expect join_bytes([large[0], small[1]]) fails :mismatch
}

test "a huge count in a part doesn't make join allocate for it" {
  schema = Schema([("numbers", :divisible(:i64))])
  var parts = halves(schema, :record([four_numbers()]))
  for edit part in parts { part.store_le32(48, 500_000_000) }
  expect join_forged(schema, parts) fails :mismatch
  for edit part in parts { part.store_le32(24, 0xffff_ffff) }
  expect join_forged(schema, parts) fails :missing_part(2)
}

test "the parts have to agree on the size of a plain list" {
  schema = Schema([("tabs", :list(:divisible(:i64)))])
  (empty, full) = (Value.list([]), four_numbers())
  var parts = halves(schema, :record([:list([full, empty])]))

  // This one has a tab too few or too many, and is given the id of the real message.
  tabs = List.filled_by(each(1, 3), index => if index == 0 { full } else { empty })
  victim = each(0, 1)
  var forged = halves(schema, :record([:list(tabs)]))[victim]
  forged.store_le64(8, parts[0].load_le64(8))
  parts[victim] = forged
  expect join_forged(schema, parts) fails :mismatch
}

test "an item that can't be cut may not be in two parts" {
  schema = Schema([("numbers", :divisible(:i64))])
  bytes = encode(schema, :record([:list(List.filled_by(6, number => Value.int(number)))]))
  four_and_two = split(open(schema, bytes), bytes.size - 8)
  three_and_three = split(open(schema, bytes), bytes.size - 16)
  overlapping = [open(schema, four_and_two[0]), open(schema, three_and_three[1])]
  expect overlapping.map(part => part.field("numbers").list().size()) == [4, 3]
  expect join(overlapping) fails :mismatch
}

test "the parts have to agree on the size of a divisible list" {
  schema = Schema([("numbers", :divisible(:i64))])
  var parts = halves(schema, :record([four_numbers()]))
  victim = each(0, 1)
  expect parts[victim].load_le32(48) == 4
  parts[victim].store_le32(48, 5)
  expect join_forged(schema, parts) fails :mismatch
}

// Splits a message in two, with a limit that's one byte short.
fn halves(schema: Schema, value: Value) -> List<List<u8>> {
  bytes = encode(schema, value)
  parts = split(open(schema, bytes), bytes.size - 1)
  expect parts.size == 2
  parts
}

test "a part of another schema is refused, even if the two have the same fingerprint" {
  names = Schema([("names_11585", :divisible(:text))])
  counts = Schema([("counts_60026", :divisible(:u32))])
  first = halves(names, :record([:list([:text("Assam"), :text("Sencha")])]))[0]
  var second = copy halves(counts, :record([:list(List.filled(6, Value.int(7)))]))[1]
  expect first.load_le32(16) == second.load_le32(16)

  // Read as a name, the count would be the number of a string that isn't there.
  second.store_le64(8, first.load_le64(8))
  expect join([open(names, first), open(counts, resealed(second))]) fails :different_messages
}

test "the parts may be opened with equal schemas that were built separately" {
  parts = parts_of(menu(), 178)
  schemas = parts.map(_ => catalog_schema())
  expect join(List.filled_by(parts.size, at => open(schemas[at], parts[at]))) == menu()
}

test "messages of different schemas can have one id, and their parts don't join" {
  (add, remove) = (Schema([("add", :divisible(:u32))]), Schema([("remove", :divisible(:u32))]))
  value: Value = :record([:list(List.filled_by(25, number => Value.int(number)))])
  (added, removed) = (encode(add, value), encode(remove, value))
  expect open(add, added).id() == open(remove, removed).id()

  (first, second) = (split(open(add, added), 120), split(open(remove, removed), 120))
  expect first.size == 2 and second.size == 2
  mixed = [open(add, first[0]), open(remove, second[1])]
  expect mixed[0].id() == mixed[1].id()
  expect join(mixed) fails :different_messages
  expect join(mixed.reversed()) fails :different_messages
}

test "only a field's value tells two sendings of a message apart" {
  schema = Schema([("sending", :u32), ("title", :text)])
  sent = [1, 1, 2].map(sending => encode(schema, :record([:int(sending), :text("Tea")])))
  ids = sent.map(bytes => open(schema, bytes).id())
  expect ids[0] == ids[1] and ids[0] != ids[2]
}
