// Compiles a caller's types to shapes, and refuses those that break a rule.

import ./layout { list_header_size, padded }
import ./schema { BadSchema, Field, Type }
import ./shapes { Integer, ListShape, Member, RecordShape, Shape, Target }

// Returns the shape of a message with these fields.
internal fn compile_message(fields: [Field]) -> RecordShape fails BadSchema {
  claim if succeeds { result.refers_within(result.is_table()) }

  Compiler(fields).compile_record(fields, is_root: true)
}

// Has the shape of a reference to each table, by the table's name.
type Compiler { references: Map<Text, Shape>, is_table: ProofOnly<List<Bool>> }
  claim every _, shape in @references { shape.can_be_key() and shape.refers_within(@is_table) }

spec fn are_tables(fields: [Field]) -> [Bool] { fields.map(field => field.1 is :table(_, _)) }

fn Compiler.new(root_fields: [Field]) -> Compiler {
  claim if succeeds { result.is_table == are_tables(root_fields) }

  var compiler = Compiler { references: Map(), is_table: proof_only(are_tables(root_fields)) }
  for target, (name, type_) in root_fields {
    :table(item, key_name) = type_ else continue
    (_, key_type) = find_table_key(name, item, key_name)
    reference: Shape = match compiler.compile(name, key_type) {
      :integer(integer, _) => :integer(integer, target)
      :text(_) => :text(target)
      :bytes(_) => :bytes(target)
      :bool | :float | :record(_) | :list(_) => panic("find_table_key refuses any other key")
    }

    compiler.references[name] = reference
  }

  compiler
}

// Returns the position and the type of the key field of the table with this name.
fn find_table_key(name: Str, item: Type, key_name: Str) -> (Size, Type) {
  if item is :record(fields)
      and fields.find_where(field => field.0 == key_name) is some(member)
      and fields[member].1 is :u8 | :u16 | :u32 | :i8 | :i16 | :i32 | :i64 | :text | :bytes {
    return (member, fields[member].1)
  }

  fail BadSchema.bad_table_key(name, key_name)
}

// `name` is that of the innermost field that has this type in it.
fn Compiler.compile(self, name: Str, type_: Type) -> Shape {
  claim if succeeds { result.refers_within(@is_table) and not result.has_tables() }

  match type_ {
    :bool => :bool
    :u8 => :integer(Integer { width: 1, is_signed: false }, none)
    :u16 => :integer(Integer { width: 2, is_signed: false }, none)
    :u32 => :integer(Integer { width: 4, is_signed: false }, none)
    :i8 => :integer(Integer { width: 1, is_signed: true }, none)
    :i16 => :integer(Integer { width: 2, is_signed: true }, none)
    :i32 => :integer(Integer { width: 4, is_signed: true }, none)
    :i64 => :integer(Integer { width: 8, is_signed: true }, none)
    :f64 => :float
    :text => :text(none)
    :bytes => :bytes(none)
    :record(fields) => :record(@compile_record(fields, is_root: false))
    :list(item) => :list(list_of(@compile(name, item), false))
    :divisible(item) => :list(list_of(@compile(name, item), true))
    :divisible_in_groups(item, key_name) => {
      var list = list_of(@compile(name, item), true)
      list.key =
        find_group_key(list.item, key_name) else fail BadSchema.bad_group_key(name, key_name)
      :list(list)
    }
    :table(_, _) => fail BadSchema.nested_table(name)
    :reference(target) => @references.get(target) else fail BadSchema.unknown_table(name, target)
  }
}

fn Compiler.compile_table(self, target: Target, name: Str, item: Type, key_name: Str) -> Shape {
  var list = list_of(@compile(name, item), true)
  if list.item.can_be_cut() { fail BadSchema.divisible_entry(name) }
  list.key = find_table_key(name, item, key_name).0
  list.table = target
  :list(list)
}

// Returns the position of the field with this name, if it can be a key.
fn find_group_key(item: Shape, name: Str) -> Size? {
  :record(record) = item else return none
  position = try record.members.find_where(member => member.name == name)
  if item.has_key_at(position) { position } else { none }
}

fn Compiler.compile_record(self, fields: [Field], is_root: Bool) -> RecordShape {
  claim if succeeds { result.refers_within(@is_table) }
  claim if succeeds {
    if is_root { result.is_table() == are_tables(fields) } else { not result.has_tables }
  }

  var members = List<Member>(), names = Set<Text>()
  for index, (name, type_) in fields {
    invariant members.size == index and every done, member in members {
      member.shape.refers_within(@is_table)
        and member.shape.has_tables() == (is_root and fields[done].1 is :table(_, _))
    }

    if names.has(name) { fail BadSchema.repeated_field(name) }
    names.add(name)
    shape = match type_ {
      :table(item, key_name) if is_root => @compile_table(index, name, item, key_name)
      else => @compile(name, type_)
    }

    members.push(Member { name, offset: 0, shape })
  }

  record_of(members)
}

fn record_of(take unplaced: List<Member>) -> RecordShape {
  claim result.members.size == unplaced.size
    and every index, member in result.members { identical(member.shape, unplaced[index].shape) }

  var members = unplaced

  // With the widest slots first, each is aligned and there are no gaps.
  var used: Size = 0
  for width in [8, 4, 2, 1] {
    for edit member in members {
      if member.shape.width() != width { continue }
      member.offset = used
      used += width
    }
  }

  // Even a record with no fields takes room, so that offsets put everything in a strict order.
  size = padded(max(used, 1))
  can_be_cut = members.any(member => member.shape.can_be_cut())
  has_references = members.any(member => member.shape.has_references())
  has_tables = members.any(member => member.shape.has_tables())
  RecordShape { members, used, size, can_be_cut, has_references, has_tables }
}

fn list_of(take item: Shape, is_divisible: Bool) -> ListShape {
  width = item.width()
  header_size = list_header_size(width, is_divisible)
  can_be_cut = is_divisible or item.can_be_cut()
  has_references = item.has_references()
  ListShape { item, width, header_size, is_divisible, can_be_cut, has_references }
}
