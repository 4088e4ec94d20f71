// Schemas: the types that a caller writes, and how they're compiled to shapes.

import ./cycles { check_for_cycles }
import ./fingerprint { fingerprint_of }
import ./layout { list_header_size, padded }
import ./shapes { Integer, ListShape, Member, RecordShape, Shape, Target }

pub type Type =
  | bool
  | u8
  | u16
  | u32
  | i8
  | i16
  | i32
  | i64
  | f64
  | text
  | bytes
  | record(List<Field>)
  // A list whose items are all in any part that has the list.
  | list(Type)
  // A list whose items may be spread over several parts.
  | divisible(Type)
  // The same, for records that have a key field with this name, which is an integer, text or
  // bytes. Items with the same key stay whole and in one part, along with any items between them.
  // An item whose key is 0 or empty isn't in a group.
  | divisible_in_groups(Type, Text)
  // A list of records, its entries, in ascending order of the key field with this name, which is an
  // integer, text or bytes. A part has just the entries that it needs. A table has to be one of the
  // message's own fields.
  | table(Type, Text)
  // A key of the table with this name. 0 or empty refers to nothing.
  | reference(Text)

pub type Field = (Text, Type)

// Each case holds the field's name.
pub type BadSchema =
  | repeated_field(Text)
  // This also holds the key's name.
  | bad_group_key(Text, Text)
  | nested_table(Text)
  // This also holds the key's name.
  | bad_table_key(Text, Text)
  | divisible_entry(Text)
  // This also holds the name that the reference gives.
  | unknown_table(Text, Text)
  | circular_table(Text)

BadSchema is Shown {
  fn text(self) -> Text {
    match self {
      :repeated_field(name) => "a record has two fields named {name}"
      :bad_group_key(name, key) =>
        "the group key {key} of {name} isn't an integer, text or bytes field of the items"
      :nested_table(name) => "the table in {name} isn't one of the message's own fields"
      :bad_table_key(name, key) =>
        "the key {key} of {name} has to be an integer, text or bytes field, and not a reference"
      :divisible_entry(name) => "the entries of {name} have a divisible list"
      :unknown_table(name, target) => "{name} refers to {target}, which isn't a table"
      :circular_table(name) => "the table {name} leads back to itself"
    }
  }
}

// Describes a message, which is a record. The sender and the receiver need the same schema.
pub type Schema { internal readonly root: RecordShape, internal readonly fingerprint: u32 }
  claim @root.refers_within(@root.is_table())

pub fn Schema.new(fields: [Field]) -> Schema fails BadSchema {
  root = Compiler(fields).compile_record(fields, is_root: true)
  check_for_cycles(root)
  Schema { root, fingerprint: fingerprint_of(root) }
}

// Has the shape of a reference to each table, by the table's name.
type Compiler { references: Map<Text, Shape>, is_table: ProofOnly<List<Bool>> }
  claim every _, shape in @references { shape.can_be_key() and shape.refers_within(@is_table) }

spec fn are_tables(fields: [Field]) -> [Bool] { fields.map(field => field.1 is :table(_, _)) }

fn Compiler.new(root_fields: [Field]) -> Compiler {
  claim if succeeds { result.is_table == are_tables(root_fields) }

  var compiler = Compiler { references: Map(), is_table: proof_only(are_tables(root_fields)) }
  for target, (name, type_) in root_fields {
    :table(item, key_name) = type_ else continue
    (_, key_type) = find_table_key(name, item, key_name)
    reference: Shape = match compiler.compile(name, key_type) {
      :integer(integer, _) => :integer(integer, target)
      :text(_) => :text(target)
      :bytes(_) => :bytes(target)
      :bool | :float | :record(_) | :list(_) => panic("find_table_key refuses any other key")
    }

    compiler.references[name] = reference
  }

  compiler
}

// Returns the position and the type of the key field of the table with this name.
fn find_table_key(name: Str, item: Type, key_name: Str) -> (Size, Type) {
  if item is :record(fields)
      and fields.find_where(field => field.0 == key_name) is some(member)
      and fields[member].1 is :u8 | :u16 | :u32 | :i8 | :i16 | :i32 | :i64 | :text | :bytes {
    return (member, fields[member].1)
  }

  fail BadSchema.bad_table_key(name, key_name)
}

// `name` is that of the innermost field that has this type in it.
fn Compiler.compile(self, name: Str, type_: Type) -> Shape {
  claim if succeeds { result.refers_within(@is_table) and not result.has_tables() }

  match type_ {
    :bool => :bool
    :u8 => :integer(Integer { width: 1, is_signed: false }, none)
    :u16 => :integer(Integer { width: 2, is_signed: false }, none)
    :u32 => :integer(Integer { width: 4, is_signed: false }, none)
    :i8 => :integer(Integer { width: 1, is_signed: true }, none)
    :i16 => :integer(Integer { width: 2, is_signed: true }, none)
    :i32 => :integer(Integer { width: 4, is_signed: true }, none)
    :i64 => :integer(Integer { width: 8, is_signed: true }, none)
    :f64 => :float
    :text => :text(none)
    :bytes => :bytes(none)
    :record(fields) => :record(@compile_record(fields, is_root: false))
    :list(item) => :list(list_of(@compile(name, item), false))
    :divisible(item) => :list(list_of(@compile(name, item), true))
    :divisible_in_groups(item, key_name) => {
      var list = list_of(@compile(name, item), true)
      list.key =
        find_group_key(list.item, key_name) else fail BadSchema.bad_group_key(name, key_name)
      :list(list)
    }
    :table(_, _) => fail BadSchema.nested_table(name)
    :reference(target) => @references.get(target) else fail BadSchema.unknown_table(name, target)
  }
}

fn Compiler.compile_table(self, target: Target, name: Str, item: Type, key_name: Str) -> Shape {
  var list = list_of(@compile(name, item), true)
  if list.item.can_be_cut() { fail BadSchema.divisible_entry(name) }
  list.key = find_table_key(name, item, key_name).0
  list.table = target
  :list(list)
}

// Returns the position of the field with this name, if it can be a key.
fn find_group_key(item: Shape, name: Str) -> Size? {
  :record(record) = item else return none
  position = try record.members.find_where(member => member.name == name)
  if item.has_key_at(position) { position } else { none }
}

fn Compiler.compile_record(self, fields: [Field], is_root: Bool) -> RecordShape {
  claim if succeeds { result.refers_within(@is_table) }
  claim if succeeds {
    if is_root { result.is_table() == are_tables(fields) } else { not result.has_tables }
  }

  var members = List<Member>(), names = Set<Text>()
  for index, (name, type_) in fields {
    invariant members.size == index and every done, member in members {
      member.shape.refers_within(@is_table)
        and member.shape.has_tables() == (is_root and fields[done].1 is :table(_, _))
    }

    if names.has(name) { fail BadSchema.repeated_field(name) }
    names.add(name)
    shape = match type_ {
      :table(item, key_name) if is_root => @compile_table(index, name, item, key_name)
      else => @compile(name, type_)
    }

    members.push(Member { name, offset: 0, shape })
  }

  record_of(members)
}

fn record_of(take unplaced: List<Member>) -> RecordShape {
  claim result.members.size == unplaced.size
    and every index, member in result.members { identical(member.shape, unplaced[index].shape) }

  var members = unplaced

  // With the widest slots first, each is aligned and there are no gaps.
  var used: Size = 0
  for width in [8, 4, 2, 1] {
    for edit member in members {
      if member.shape.width() != width { continue }
      member.offset = used
      used += width
    }
  }

  // Even a record with no fields takes room, so that offsets put everything in a strict order.
  size = padded(max(used, 1))
  can_be_cut = members.any(member => member.shape.can_be_cut())
  has_references = members.any(member => member.shape.has_references())
  has_tables = members.any(member => member.shape.has_tables())
  RecordShape { members, used, size, can_be_cut, has_references, has_tables }
}

fn list_of(take item: Shape, is_divisible: Bool) -> ListShape {
  width = item.width()
  header_size = list_header_size(width, is_divisible)
  can_be_cut = is_divisible or item.can_be_cut()
  has_references = item.has_references()
  ListShape { item, width, header_size, is_divisible, can_be_cut, has_references }
}
