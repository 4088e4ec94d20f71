// Messages and parts with bad keys or references, and the right hash.

import splitter { Malformed, Schema, Type, Value, encode, open }
import ../test/helpers/messages { rehashed }
import ./galleries {
  Gallery, ascending_keys, gallery_schema, images_field, keys_schema, keys_value,
}
import ./parts { as_part, resealed }

// Encodes a value by a schema with the same layout and no tables, and then mends the fingerprint.
fn forged(key: Type, uses: List<Value>, keys: List<Value>) -> List<u8> {
  plain = Schema([("uses", :divisible(key)), ("keys", :divisible(:record([("key", key)])))])
  var bytes = encode(plain, keys_value(uses, keys))
  bytes.store_le32(16, encode(keys_schema(key), keys_value([], [])).load_le32(16))
  bytes
}

// Returns where the damage is, which is the same for a whole message and for a part.
fn damage_in(schema: Schema, whole: [u8]) -> Int? {
  part = as_part(whole)
  _ = open(schema, whole) catch Malformed(problem) {
    expect open(schema, part) fails Malformed(same) and same == problem
    :damaged(offset) = problem else panic("the hash is right")
    return offset
  }

  expect open(schema, part) succeeds
  none
}

test "a table reads as a list, and a reference as its key" {
  (schema, bytes) = (gallery_schema(), Gallery {}.bytes())
  message = open(schema, bytes)
  expect message.value() == Gallery {}.value()
  expect message.field("products").list().at(0).field("image").int() == 3
  expect message.field("images").list().map(image => image.field("id").int()) == [1, 2, 3, 4]
}

test "keys have to ascend strictly" {
  for (type_, keys) in ascending_keys() {
    schema = keys_schema(type_)
    expect damage_in(schema, forged(type_, keys.reversed(), keys)) is none
    for index in 1..keys.size {
      for earlier in [keys[index - 1], keys[index]] {
        expect damage_in(schema, forged(type_, [], [keys[index], earlier])) == 88
      }
    }
  }
}

test "0 or empty may be a reference, and not a key" {
  blanks: List<(Type, Value)> = [(:i8, :int(0)), (:text, :text("")), (:bytes, :bytes([]))]
  for (type_, blank) in blanks {
    expect damage_in(keys_schema(type_), forged(type_, [blank], [])) is none
    expect damage_in(keys_schema(type_), forged(type_, [], [blank])) == 72
  }

  expect damage_in(keys_schema(:i8), forged(:i8, [], [:int(-1), :int(0)])) == 88
}

test "a reference needs its entry" {
  for (type_, keys) in ascending_keys() {
    for missing in keys {
      bytes = forged(type_, [missing], keys.filter(key => key != missing))
      expect damage_in(keys_schema(type_), bytes) == if type_ == :i64 { 56 } else { 52 }
    }
  }
}

test "so does one inside an entry, and another table's entry won't do" {
  brand: Type = :record([("id", :u32), ("image", :reference("images"))])
  schema = Schema([("brands", :table(brand, "id")), images_field()])
  var bytes = encode(schema, :record([:list([:record([:int(9), :int(1)])]), Gallery {}.images()]))
  expect damage_in(schema, bytes) is none

  bytes.store_le32(60, 9)
  expect damage_in(schema, rehashed(bytes)) == 60
}

test "a table's first position has to be 0" {
  schema = keys_schema(:u8)
  var part = as_part(encode(schema, keys_value([], [:int(1)])))
  part.store_le32(64, 5)
  expect open(schema, resealed(part)).field("keys").list().original_size() == 5

  part.store_le32(60, 1)
  expect open(schema, resealed(part)) fails :damaged(56)
}

test "schemas that differ in a key or in a reference's table don't open each other's messages" {
  entry: Type = :record([("id", :u32), ("rank", :u32)])
  choices: List<(Type, Type)> = [
    (:reference("a"), :table(entry, "id")),
    (:reference("a"), :table(entry, "rank")),
    (:reference("b"), :table(entry, "id")),
    (:u32, :table(entry, "id")),
    (:u32, :divisible(entry)),
  ]

  b: Type = :table(:record([("id", :u32)]), "id")
  schemas = choices.map(((logo, a)) => Schema([("logo", logo), ("a", a), ("b", b)]))
  value: Value = :record([:int(0), :list([]), :list([])])
  (writer, reader) = (each(0..5), each(0..5))
  bytes = encode(schemas[writer], value)
  if writer == reader {
    expect open(schemas[reader], bytes).value() == value
  } else {
    expect open(schemas[reader], bytes) fails :wrong_schema
  }
}
