// Random schemas, and values that fit them.

import random { Rng }
import splitter { Field, Type, Value }

pub data Sample { fields: List<Field>, value: Value }

pub fn sample(edit rng: Rng) -> Sample {
  fields = random_fields(edit rng, 4)
  Sample { fields, value: random_value(edit rng, :record(fields)) }
}

const leaf_types: List<Type> = [:bool, :u8, :u16, :u32, :i8, :i16, :i32, :i64, :f64, :text, :bytes]
const key_types: List<Type> = [:u8, :i16, :u32, :i64, :text, :bytes]

// There are few enough that they're often shared.
const words: List<Text> = ["", "a", "é", "tea", "seven b", "a string that's longer than the others"]

fn random_fields(edit rng: Rng, depth: Int) -> List<Field> {
  count = if depth == 4 { rng.between(1, 3) } else { rng.below(4) }
  List.filled_by(count, index => ("f{index}", random_type(edit rng, depth - 1)))
}

fn random_type(edit rng: Rng, depth: Int) -> Type {
  match if depth <= 0 {
    0
  } else {
    rng.between(if depth == 3 { 2 } else { 0 }, 9)
  } {
    0 | 1 => leaf_types[rng.below(leaf_types.size)]
    2 => :text
    3 | 4 => :record(random_fields(edit rng, depth))
    5 => :list(random_type(edit rng, depth - 1))
    6 | 7 => :divisible(random_type(edit rng, depth - 1))
    else => {
      var fields = random_fields(edit rng, depth)
      fields.insert(rng.below(fields.size + 1), ("key", key_types[rng.below(key_types.size)]))
      :divisible_in_groups(:record(fields), "key")
    }
  }
}

fn random_value(edit rng: Rng, type_: Type) -> Value {
  match type_ {
    :bool => :bool(rng.chance(0.5))
    :u8 => :int(random_int(edit rng, 0, 255))
    :u16 => :int(random_int(edit rng, 0, 65_535))
    :u32 => :int(random_int(edit rng, 0, 4_294_967_295))
    :i8 => :int(random_int(edit rng, -128, 127))
    :i16 => :int(random_int(edit rng, -32_768, 32_767))
    :i32 => :int(random_int(edit rng, -2_147_483_648, 2_147_483_647))
    :i64 => :int(random_int(edit rng, Int.min_value(), Int.max_value()))
    :f64 => :float(rng.normal())
    :text => :text(random_word(edit rng))
    :bytes =>
      :bytes(if rng.chance(0.3) { rng.bytes(3) } else { random_word(edit rng).into_bytes() })
    :record(fields) => :record(fields.map(((_, field)) => random_value(edit rng, field)))
    :list(item) => :list(List.filled_by(rng.below(3), _ => random_value(edit rng, item)))
    :divisible(item) | :divisible_in_groups(item, _) => {
      :list(List.filled_by(rng.below(7), _ => random_value(edit rng, item)))
    }
    :table(_, _) | :reference(_) => panic("a random schema has no tables")
  }
}

// Zero is common, so that many items aren't in a group.
fn random_int(edit rng: Rng, low: Int, high: Int) -> Int { [0, 0, 0, 1, low, high][rng.below(6)] }

fn random_word(edit rng: Rng) -> Text {
  if rng.chance(0.3) { "word {rng.below(1000)}" } else { words[rng.below(words.size)] }
}
