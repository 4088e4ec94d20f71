// The rules in NOTES.md, on random schemas and messages.

import random { Rng }
import splitter {
  AlreadySplit, Message, OverCap, Schema, TooLarge, Type, Value, View, encode, join, open,
  part_sizes, split, split_each,
}
import ./model { group_keys, longest_list, model_size, model_split }
import ./samples { Sample, sample }
import ./splits { too_large }
import ./table_model { entry_for, items_of, reference_to, references_in }

// Most limits are too small or too large to be interesting, so this finds the smallest that works,
// and picks one on it, just under it or somewhere above.
fn some_limit(edit rng: Rng, schema: Schema, bytes: [u8]) -> Int {
  message = open(schema, bytes)
  var smallest = 0
  loop {
    _ = part_sizes(message, smallest) catch TooLarge(error) {
      smallest = min(error.needed, bytes.size)
      continue
    }

    break
  }

  match rng.below(6) {
    0 => rng.below(smallest)
    1 => smallest - 1
    2 => smallest
    else => rng.between(smallest, (smallest + bytes.size) / 2)
  }
}

test "split agrees with the plain model" (seed: u64) {
  var rng = random.new(seed)
  for _ in 0..5 {
    example = sample(edit rng)
    schema = Schema(example.fields)
    bytes = encode(schema, example.value)
    message = open(schema, bytes)
    expect message.value() == example.value
    expect bytes.size == model_size(:record(example.fields), example.value)

    limit = some_limit(edit rng, schema, bytes)
    expected = model_split(example.fields, example.value, limit)
    parts = split(message, limit) catch TooLarge(error) {
      expect expected == :too_large(error)
      continue
    }

    expect expected == :parts(parts.map(part => open(schema, part).value()))
    expect part_sizes(message, limit) == parts.map(part => part.size)
  }
}

// Each refusal says what it needs, so this passes through them until the split succeeds.
test "with a cap, every refusal and then the parts are the model's" (seed: u64) {
  var rng = random.new(seed)
  example = sample(edit rng)
  schema = Schema(example.fields)
  bytes = encode(schema, example.value)
  message = open(schema, bytes)

  var cap = rng.between(1, 4)
  var limit = [some_limit(edit rng, schema, bytes), bytes.size, Int.max_value()][rng.below(3)]
  loop {
    match model_split(example.fields, example.value, limit, cap) {
      :too_large(expected) => {
        expect split(message, limit, cap) fails TooLarge(error) and error == expected
        limit = expected.needed
      }
      :over_cap(expected) => {
        expect split(message, limit, cap) fails OverCap(error) and error == expected
        cap = expected.needed
      }
      :parts(expected) => {
        parts = split(message, limit, cap)
        expect parts.map(part => open(schema, part).value()) == expected
        expect part_sizes(message, limit, cap) == parts.map(part => part.size)
        return
      }
    }
  }
}

// Raising the limit to what each error asks for passes through all the errors that a message has.
test "every refusal is the model's, from its lowest limit to its highest" (seed: u64) {
  var rng = random.new(seed)
  example = sample(edit rng)
  schema = Schema(example.fields)
  bytes = encode(schema, example.value)
  message = open(schema, bytes)

  var limit = 0
  while model_split(example.fields, example.value, limit) is :too_large(error) {
    expect too_large(schema, example.value, limit) == error

    // The whole message has no checksum, so it may be smaller than the part that's needed.
    limit = min(error.needed, bytes.size)
    expect too_large(schema, example.value, limit - 1) == TooLarge { ..error, limit: limit - 1 }
  }

  expect split(message, limit) succeeds
}

test "a message or a part that fits is its own only result, and a larger part is refused" (
  seed: u64,
) {
  var rng = random.new(seed)
  example = sample(edit rng)
  schema = Schema(example.fields)
  whole = encode(schema, example.value)
  parts = split(open(schema, whole), some_limit(edit rng, schema, whole)) catch TooLarge { [] }
  for bytes in parts + [whole] {
    message = open(schema, bytes)
    for limit in [bytes.size, bytes.size + rng.below(1000), Int.max_value()] {
      var sent = List<List<u8>>()
      split_each(message, limit, (take part) => sent.push(part))
      expect sent == [bytes] and split(message, limit) == [bytes]
      expect part_sizes(message, limit) == [bytes.size]
    }

    if bytes == whole { continue }
    expect split(message, bytes.size - 1) fails AlreadySplit {}
    expect split_each(message, bytes.size - 1, (take _) => {}) fails AlreadySplit {}
    expect part_sizes(message, bytes.size - 1) fails AlreadySplit {}
  }
}

// This doesn't depend on how the cuts are chosen.
test "parts fit, read alone, keep groups whole, and join in any order" (seed: u64) {
  var rng = random.new(seed)
  for _ in 0..10 {
    example = sample(edit rng)
    schema = Schema(example.fields)
    bytes = encode(schema, example.value)
    limit = some_limit(edit rng, schema, bytes)
    parts = split(open(schema, bytes), limit) catch TooLarge { continue }
    expect_good_parts(edit rng, example, parts, limit)
  }
}

test "parts cut at a cap are within it, pass on only while they are, and keep the other rules" (
  seed: u64,
) {
  var rng = random.new(seed)
  for _ in 0..10 {
    example = sample(edit rng)
    schema = Schema(example.fields)
    bytes = encode(schema, example.value)
    limit = if rng.chance(0.5) { some_limit(edit rng, schema, bytes) } else { Int.max_value() }
    cap = rng.between(1, 6)
    parts = (split(open(schema, bytes), limit, cap) catch TooLarge { [] }) catch OverCap { [] }
    if parts.is_empty() { continue }
    expect_good_parts(edit rng, example, parts, limit)
    for sent in parts {
      part = open(schema, sent)
      longest = longest_list(:record(example.fields), part.value())
      expect longest <= cap and split(part, limit, max(longest, 1)) == [sent]
      if parts.size > 1 and longest > 1 {
        expect split(part, limit, longest - 1) fails AlreadySplit {}
      }
    }
  }
}

fn expect_good_parts(edit rng: Rng, example: Sample, parts: [List<u8>], limit: Int) {
  expect parts.all(part => part.size <= limit)

  schema = Schema(example.fields)
  var opened = parts.map(part => open(schema, part))
  :record(values) = example.value else panic("a message is a record")
  for part in opened {
    for i, (name, type_) in example.fields {
      expect_excerpt(example, type_, values[i], part.field(name))
    }
  }

  rng.shuffle(edit opened)
  expect join(opened) == encode(schema, example.value)
}

// Expects that a part has the original's values, at the positions that it gives, and that it lacks
// only items of divisible lists, none of which shares a group with an item that it has, and
// entries that it doesn't refer to.
fn expect_excerpt(example: Sample, type_: Type, original: Value, view: View) {
  match (type_, original) {
    (:record(fields), :record(values)) => {
      for i, (name, field) in fields { expect_excerpt(example, field, values[i], view.field(name)) }
    }
    (:list(item) | :divisible(item) | :divisible_in_groups(item, _), :list(values)) => {
      items = view.list()
      first = items.first_position()
      expect items.original_size() == values.size
      if type_ is :list(_) { expect items.size() == values.size }

      keys = group_keys(type_, values)
      for i in 0..items.size() {
        expect_excerpt(example, item, values[first + i], items.at(i))
        for other, key in keys {
          if key is none or key != keys[first + i] or other == first + i { continue }
          expect items.at(other - first).value() == values[other]
        }
      }
    }
    (:table(item, _), :list(values)) => {
      expect view.list().first_position() == 0 and view.list().original_size() == values.size
      for entry in view.list() {
        expect values.has(entry.value())
        expect_excerpt(example, item, entry.value(), entry)
      }
    }
    (:reference(name), _) => {
      expect view.value() == original
      expect view.follow()?.value() == entry_for(example.fields, example.value, (name, original))
    }
    else => expect view.value() == original
  }
}

test "an entry is in the parts that refer to it, or else in exactly one" (seed: u64) {
  var rng = random.new(seed)
  for _ in 0..10 {
    example = sample(edit rng)
    (schema, root) = (Schema(example.fields), Type.record(example.fields))
    bytes = encode(schema, example.value)
    parts = split(open(schema, bytes), some_limit(edit rng, schema, bytes)) catch TooLarge {
      continue
    }

    values = parts.map(part => open(schema, part).value())
    references = values.map(value => references_in(root, value))
    for i, field in example.fields {
      if field.1 is not :table(_, _) { continue }
      for entry in items_of(items_of(example.value)[i]) {
        reference = reference_to(field, entry)
        is_carried = values.map(value => items_of(items_of(value)[i]).has(entry))
        if references_in(root, example.value).has(reference) {
          expect is_carried == references.map(in_part => in_part.has(reference))
        } else {
          expect is_carried.count(flag => flag) == 1
        }
      }
    }
  }
}
