// Schemas, and the types that a caller writes them with.

import ./compiler { compile_message }
import ./cycles { check_for_cycles }
import ./fingerprint { fingerprint_of }
import ./shapes { RecordShape }

pub type Type =
  | bool
  | u8
  | u16
  | u32
  | i8
  | i16
  | i32
  | i64
  | f64
  | text
  | bytes
  | record(List<Field>)
  // A list whose items are all in any part that has the list.
  | list(Type)
  // A list whose items may be spread over several parts.
  | divisible(Type)
  // The same, for records that have a key field with this name, which is an integer, text or
  // bytes. Items with the same key stay whole and in one part, along with any items between them.
  // An item whose key is 0 or empty isn't in a group.
  | divisible_in_groups(Type, Text)
  // A list of records, its entries, in ascending order of the key field with this name, which is an
  // integer, text or bytes. A part has just the entries that it needs. A table has to be one of the
  // message's own fields.
  | table(Type, Text)
  // A key of the table with this name. 0 or empty refers to nothing.
  | reference(Text)

pub type Field = (Text, Type)

// Each case holds the field's name.
pub type BadSchema =
  | repeated_field(Text)
  // This also holds the key's name.
  | bad_group_key(Text, Text)
  | nested_table(Text)
  // This also holds the key's name.
  | bad_table_key(Text, Text)
  | divisible_entry(Text)
  // This also holds the name that the reference gives.
  | unknown_table(Text, Text)
  | circular_table(Text)

BadSchema is Shown {
  fn text(self) -> Text {
    match self {
      :repeated_field(name) => "a record has two fields named {name}"
      :bad_group_key(name, key) =>
        "the group key {key} of {name} isn't an integer, text or bytes field of the items"
      :nested_table(name) => "the table in {name} isn't one of the message's own fields"
      :bad_table_key(name, key) =>
        "the key {key} of {name} has to be an integer, text or bytes field, and not a reference"
      :divisible_entry(name) => "the entries of {name} have a divisible list"
      :unknown_table(name, target) => "{name} refers to {target}, which isn't a table"
      :circular_table(name) => "the table {name} leads back to itself"
    }
  }
}

// Describes a message, which is a record. The sender and the receiver need the same schema.
pub type Schema { internal readonly root: RecordShape, internal readonly fingerprint: u32 }
  claim @root.refers_within(@root.is_table())

pub fn Schema.new(fields: [Field]) -> Schema fails BadSchema {
  root = compile_message(fields)
  check_for_cycles(root)
  Schema { root, fingerprint: fingerprint_of(root) }
}
