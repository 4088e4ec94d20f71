// The plain model's tables, written from the rules in README.md.

import splitter { Field, Type, Value }

// A table's name, and a key.
pub type Reference = (Text, Value)

pub fn items_of(value: Value) -> [Value] {
  match value {
    :record(values) | :list(values) => values
    else => panic("this is a record or a list")
  }
}

// Returns all the references in a value, including those inside its entries.
pub fn references_in(type_: Type, value: Value) -> List<Reference> {
  match type_ {
    :reference(name) => [(name, value)]
    :record(fields) => {
      var found = List<Reference>()
      for i, field in fields { found.append(references_in(field.1, items_of(value)[i])) }
      found
    }
    :list(item) | :divisible(item) | :divisible_in_groups(item, _) | :table(item, _) =>
      items_of(value).flat_map(each => references_in(item, each))
    else => []
  }
}

pub fn reference_to(field: Field, entry: Value) -> Reference {
  :table(:record(fields), key) = field.1 else panic("this is a table")
  at = fields.find_where(each => each.0 == key) else panic("the key is a field")
  (field.0, items_of(entry)[at])
}

pub fn entry_for(fields: List<Field>, message: Value, reference: Reference) -> Value? {
  at = fields.find_where(field => field.0 == reference.0) else panic("the table exists")
  items_of(items_of(message)[at]).first_where(entry => reference_to(fields[at], entry) == reference)
}

// Adds the whole message's entries that a part refers to, until it lacks none.
pub fn with_entries(fields: List<Field>, whole: Value, part: Value) -> Value {
  references = references_in(:record(fields), part)
  fuller = Value.record(List.filled_by(fields.size, i => {
    if fields[i].1 is not :table(_, _) { return items_of(part)[i] }
    Value.list(items_of(items_of(whole)[i]).filter(entry => {
      items_of(items_of(part)[i]).has(entry) or references.has(reference_to(fields[i], entry))
    }))
  }))

  if fuller == part { fuller } else { with_entries(fields, whole, fuller) }
}
