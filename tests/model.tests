// A slow, plain splitter, written from SPEC.md and the format in README.md. It works on values, and
// calls nothing in the package.
//
// An atom is a piece of a divisible list that can't be cut. Atoms are numbered in reading order,
// and a part is a range of them, with the items that enclose them. An entry that nothing refers to
// is an atom too, and the other entries are added to each part afterward.

import splitter { Field, OverCap, TooLarge, Type, Value }
import ./parts { checksum_size }
import ./table_model { Reference, items_of, reference_to, references_in, with_entries }

pub type Outcome = parts(List<Value>) | too_large(TooLarge) | over_cap(OverCap)

// `paths` names the items that enclose the atom, from the outside in, and then the atom.
data Atom { paths: List<Text>, item_count: Int }

pub fn model_split(fields: List<Field>, value: Value, limit: Int, cap: Int? = none) -> Outcome {
  root = Type.record(fields)
  most = cap else Int.max_value()
  if model_size(root, value) <= limit and longest_list(root, value) <= most {
    return :parts([value])
  }

  atoms = select(root, value, 0, 0).atoms
  context_size = part_size(root, select(root, value, 0, 0).value)
  if context_size > limit {
    heaviest_field = model_heaviest(fields, value)
    return :too_large(TooLarge {
      path: "",
      item_count: 1,
      needed: context_size,
      limit,
      heaviest_field,
    })
  }

  var parts = List<Value>(), start = 0
  while start < atoms.size {
    // The blame goes to the outermost item that can't fit without the items inside it.
    atom = atoms[start]
    for level, path in atom.paths {
      needed = part_size(root, select(root, value, start, start + 1, levels: level + 1).value)
      item_count = if level == atom.paths.size - 1 { atom.item_count } else { 1 }
      if needed > limit {
        return :too_large(TooLarge { path, item_count, needed, limit })
      }
    }

    longest = longest_list(root, select(root, value, start, start + 1).value)
    if longest > most {
      path = atom.paths[atom.paths.size - 1]
      return :over_cap(OverCap { path, item_count: atom.item_count, needed: longest, cap: most })
    }

    var end = start + 1
    while end < atoms.size {
      longer = select(root, value, start, end + 1).value
      if part_size(root, longer) > limit or longest_list(root, longer) > most { break }
      end += 1
    }

    parts.push(select(root, value, start, end).value)
    start = end
  }

  :parts(parts)
}

// Returns the most items that any one divisible list has. Plain lists and tables don't count.
pub fn longest_list(type_: Type, value: Value) -> Int {
  sizes: List<Int> = match type_ {
    :record(fields) =>
      List.filled_by(fields.size, i => longest_list(fields[i].1, items_of(value)[i]))
    :list(item) => items_of(value).map(each => longest_list(item, each))
    :divisible(item) | :divisible_in_groups(item, _) =>
      items_of(value).map(each => longest_list(item, each)) + [items_of(value).size]
    else => []
  }

  sizes.max() else 0
}

// A field weighs as much as a message with only that field, and its divisible lists empty. A table
// has the entries that the message's own fields need.
pub fn model_heaviest(fields: List<Field>, value: Value) -> Text? {
  values = items_of(select(:record(fields), value, 0, 0).value).list()
  weights = List.filled_by(fields.size, i => {
    model_size(layout_of(fields, :record([fields[i]])), :record([values[i]]))
  })

  first = try weights.find(try weights.max())
  fields[first].0
}

data Selection { value: Value, atoms: List<Atom> }

// Returns the value with only the atoms from `start` to `end`, and lists all of its atoms. Only the
// outermost `levels` of divisible lists keep any items.
fn select(
  root: Type,
  value: Value,
  start: Int,
  end: Int,
  levels: Int = Int.max_value(),
) -> Selection {
  :record(fields) = root else panic("a message is a record")
  var selector = Selector { start, end, levels, references: references_in(root, value) }
  selected = selector.visit(root, value, "")
  Selection { value: with_entries(fields, value, selected), atoms: selector.atoms }
}

type Selector {
  start: Int,
  end: Int,
  levels: Int,
  references: List<Reference>,
  paths: List<Text> = [],
  atoms: List<Atom> = [],
}

fn Selector.visit(edit self, type_: Type, value: Value, path: Str) -> Value {
  match (type_, value) {
    (:record(fields), :record(values)) => :record(List.filled_by(fields.size, i => {
      if fields[i].1 is :table(_, _) { return @visit_table(fields[i], items_of(values[i])) }
      @visit(fields[i].1, values[i], "{path}.{fields[i].0}")
    }))
    (:list(item), :list(values)) => {
      :list(List.filled_by(values.size, i => @visit(item, values[i], "{path}[{i}]")))
    }
    (:divisible(item) | :divisible_in_groups(item, _), :list(values)) => {
      :list(@visit_items(item, values, group_keys(type_, values), path))
    }
    else => value
  }
}

fn Selector.visit_table(edit self, field: Field, entries: [Value]) -> Value {
  var kept = List<Value>()
  for index, entry in entries {
    if @references.has(reference_to(field, entry)) { continue }
    if @start <= @atoms.size < @end { kept.push(entry) }
    @atoms.push(Atom { paths: ["{field.0}[{index}]"], item_count: 1 })
  }

  :list(kept)
}

fn Selector.visit_items(
  edit self,
  item: Type,
  values: [Value],
  keys: [Value?],
  path: Str,
) -> List<Value> {
  var kept = List<Value>(), start = 0
  for end in 1..=values.size {
    if keys[..end].any(key => key is not none and keys[end..].has(key)) { continue }

    first_atom = @atoms.size
    @paths.push("{path}[{start}]".trim_prefix("."))
    run = if end - start == 1 {
      [@visit(item, values[start], "{path}[{start}]")].list()
    } else {
      values[start..end].list()
    }

    if @atoms.size == first_atom { @atoms.push(Atom { paths: @paths, item_count: end - start }) }
    is_selected = max(first_atom, @start) < min(@atoms.size, @end)
    if is_selected and @paths.size <= @levels { kept.append(run) }
    @paths.pop()
    start = end
  }

  kept
}

// Returns the group of each of a list's items.
pub fn group_keys(list: Type, items: [Value]) -> List<Value?> {
  :divisible_in_groups(:record(fields), name) = list else return items.map(_ => none)
  at = fields.find_where(field => field.0 == name) else panic("the key is a field")
  items.map(item => {
    :record(values) = item else panic("the items are records")
    key = values[at]
    if key == :int(0) or key == :text("") or key == :bytes([]) { none } else { some(key) }
  })
}

fn part_size(root: Type, value: Value) -> Int { model_size(root, value) + checksum_size }

// This is the size of a whole message.
pub fn model_size(root: Type, value: Value) -> Int {
  :record(fields) = root else panic("a message is a record")
  var strings = Set<List<u8>>()
  body = body_size(layout_of(fields, root), value, edit strings)
  32 + body + 4 * (strings.size + 1) + strings.keys().sum(string => string.size)
}

// A reference is laid out as its key is, and a table as a divisible list is.
fn layout_of(root_fields: List<Field>, type_: Type) -> Type {
  match type_ {
    :record(fields) => :record(fields.map(((name, field)) => (name, layout_of(root_fields, field))))
    :list(item) => :list(layout_of(root_fields, item))
    :divisible(item) | :divisible_in_groups(item, _) | :table(item, _) =>
      :divisible(layout_of(root_fields, item))
    :reference(name) => {
      :table(:record(fields), key) = type_named(root_fields, name) else panic("this is a table")
      type_named(fields, key)
    }
    else => type_
  }
}

fn type_named(fields: [Field], name: Str) -> Type {
  (fields.first_where(field => field.0 == name) else panic("the field exists")).1
}

fn body_size(type_: Type, value: Value, edit strings: Set<List<u8>>) -> Int {
  match (type_, value) {
    (_, :text(text)) => strings.add(text.bytes.list())
    (_, :bytes(bytes)) => strings.add(bytes)
    (:record(fields), :record(values)) => {
      var size = max(8, fields.sum(field => width(field.1)).round_up(8))
      for i, field in fields { size += body_size(field.1, values[i], edit strings) }
      return size
    }
    (:list(item) | :divisible(item), :list(values)) => {
      counts = if type_ is :list(_) { 4 } else { 12 }
      slots_end = counts.round_up(width(item)) + values.size * width(item)
      return slots_end.round_up(8) + values.sum(each => body_size(item, each, edit strings))
    }
    else => {}
  }

  0
}

fn width(type_: Type) -> Int {
  match type_ {
    :bool | :u8 | :i8 => 1
    :u16 | :i16 => 2
    :i64 | :f64 => 8
    else => 4
  }
}
