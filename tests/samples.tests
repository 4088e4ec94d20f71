// Random schemas, and values that fit them.

import random { Rng }
import splitter { Field, Type, Value }
import ./galleries { ascending_keys }

pub data Sample { fields: List<Field>, value: Value }

// Half of these have tables.
pub fn sample(edit rng: Rng) -> Sample {
  var tables = List<Table>()
  if rng.chance(0.5) {
    for _ in 0..rng.between(1, 3) { tables.push(random_table(edit rng, tables)) }
  }

  var fields = random_fields(edit rng, 4, Choices { tables, may_divide: true })
  var values = fields.map(((_, type_)) => random_value(edit rng, type_, tables))
  for each in tables {
    position = rng.below(fields.size + 1)
    fields.insert(position, (each.name, each.type_))
    values.insert(position, :list(each.entries))
  }

  Sample { fields, value: :record(values) }
}

data Table { name: Text, type_: Type, entries: List<Value>, keys: List<Value>, blank: Value }

// What a type may have in it.
data Choices { tables: [Table], may_divide: Bool }

fn random_table(edit rng: Rng, earlier: [Table]) -> Table {
  kinds = ascending_keys()
  (key_type, possible_keys) = kinds[rng.below(kinds.size)]
  keys = possible_keys.filter(_ => rng.chance(0.8))
  others = random_fields(edit rng, 3, Choices { tables: earlier, may_divide: false })
  position = rng.below(others.size + 1)
  entries = keys.map(key => {
    var values = others.map(((_, type_)) => random_value(edit rng, type_, earlier))
    values.insert(position, key)
    Value.record(values)
  })

  var fields = copy others
  fields.insert(position, ("id", key_type))
  blank: Value = match key_type {
    :text => :text("")
    :bytes => :bytes([])
    else => :int(0)
  }

  Table { name: "t{earlier.size}", type_: :table(:record(fields), "id"), entries, keys, blank }
}

fn random_reference(edit rng: Rng, tables: [Table]) -> Type? {
  if tables.is_empty() or rng.chance(0.5) { return none }
  :reference(tables[rng.below(tables.size)].name)
}

const leaf_types: List<Type> = [:bool, :u8, :u16, :u32, :i8, :i16, :i32, :i64, :f64, :text, :bytes]
const key_types: List<Type> = [:u8, :i16, :u32, :i64, :text, :bytes]

// There are few enough that they're often shared.
const words: List<Text> = ["", "a", "é", "tea", "seven b", "a string that's longer than the others"]

fn random_fields(edit rng: Rng, depth: Int, choices: Choices) -> List<Field> {
  count = if depth == 4 { rng.between(1, 3) } else { rng.below(4) }
  List.filled_by(count, index => ("f{index}", random_type(edit rng, depth - 1, choices)))
}

fn random_type(edit rng: Rng, depth: Int, choices: Choices) -> Type {
  match if depth <= 0 {
    0
  } else if not choices.may_divide {
    rng.below(6)
  } else {
    rng.between(if depth == 3 { 2 } else { 0 }, 9)
  } {
    0 | 1 => random_reference(edit rng, choices.tables) else leaf_types[rng.below(leaf_types.size)]
    2 => random_reference(edit rng, choices.tables) else :text
    3 | 4 => :record(random_fields(edit rng, depth, choices))
    5 => :list(random_type(edit rng, depth - 1, choices))
    6 | 7 => :divisible(random_type(edit rng, depth - 1, choices))
    else => {
      var fields = random_fields(edit rng, depth, choices)
      key = random_reference(edit rng, choices.tables) else key_types[rng.below(key_types.size)]
      fields.insert(rng.below(fields.size + 1), ("key", key))
      :divisible_in_groups(:record(fields), "key")
    }
  }
}

fn random_value(edit rng: Rng, type_: Type, tables: [Table]) -> Value {
  match type_ {
    :bool => :bool(rng.chance(0.5))
    :u8 => :int(random_int(edit rng, 0, 255))
    :u16 => :int(random_int(edit rng, 0, 65_535))
    :u32 => :int(random_int(edit rng, 0, 4_294_967_295))
    :i8 => :int(random_int(edit rng, -128, 127))
    :i16 => :int(random_int(edit rng, -32_768, 32_767))
    :i32 => :int(random_int(edit rng, -2_147_483_648, 2_147_483_647))
    :i64 => :int(random_int(edit rng, Int.min_value(), Int.max_value()))
    :f64 => :float(rng.normal())
    :text => :text(random_word(edit rng))
    :bytes =>
      :bytes(if rng.chance(0.3) { rng.bytes(3) } else { random_word(edit rng).into_bytes() })
    :record(fields) => :record(fields.map(((_, field)) => random_value(edit rng, field, tables)))
    :list(item) => :list(List.filled_by(rng.below(3), _ => random_value(edit rng, item, tables)))
    :divisible(item) | :divisible_in_groups(item, _) => {
      :list(List.filled_by(rng.below(7), _ => random_value(edit rng, item, tables)))
    }
    :reference(name) => {
      target = tables.first_where(each => each.name == name) else panic("the table exists")
      target.keys.get(rng.below(target.keys.size + 1)) else target.blank
    }
    :table(_, _) => panic("a table is made with its entries")
  }
}

// Zero is common, so that many items aren't in a group.
fn random_int(edit rng: Rng, low: Int, high: Int) -> Int { [0, 0, 0, 1, low, high][rng.below(6)] }

fn random_word(edit rng: Rng) -> Text {
  if rng.chance(0.3) { "word {rng.below(1000)}" } else { words[rng.below(words.size)] }
}
