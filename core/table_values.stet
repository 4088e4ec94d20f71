// Checks the keys and the references in a value that's being encoded, once its types are known to
// be right.

import ./encoder { Value, WrongValue }
import ./keys { KeyValue }
import ./shapes { RecordShape, Shape }

internal fn check_tables(root: RecordShape, message: Value) fails WrongValue {
  fields = contents_of(message)
  keys = List.filled_by(fields.size, index => {
    checked_keys(root.members[index].name, root.members[index].shape, fields[index])
  })

  tables = Tables { root, keys }
  for index, member in root.members {
    tables.check_references(member.shape, fields[index]) catch WrongValue(wrong) {
      fail wrong.inside(member.name)
    }
  }
}

// Returns the keys in one of the message's own fields, which has none unless it's a table.
fn checked_keys(name: Str, shape: Shape, value: Value) -> Set<KeyValue> fails WrongValue {
  from value

  var keys = Set<KeyValue>(), previous: KeyValue? = none
  if shape is :list(list) and list.table is not none and list.key is some(position) {
    for index, entry in contents_of(value) {
      key = key_of(contents_of(entry)[position])
      if key.is_blank() or (previous is some(earlier) and not earlier.is_before(key)) {
        fail WrongValue {
          path: "{name}[{index}].{list.key_field().name}",
          expected: "a key that isn't 0 or empty, and is greater than any before it",
        }
      }

      keys.add(key)
      previous = key
    }
  }

  keys
}

type Tables { root: read RecordShape, keys: List<Set<KeyValue>> }

fn Tables.check_references(self, shape: Shape, value: Value) fails WrongValue {
  if shape is :record(record) {
    for index, member in record.members {
      @check_references(member.shape, contents_of(value)[index]) catch WrongValue(wrong) {
        fail wrong.inside(".{member.name}")
      }
    }
  } else if shape is :list(list) {
    for index, item in contents_of(value) {
      @check_references(list.item, item) catch WrongValue(wrong) { fail wrong.inside("[{index}]") }
    }
  } else if shape.target() is some(target) {
    key = key_of(value)
    if key.is_blank() or @keys[target].has(key) { return }
    fail WrongValue {
      path: "",
      expected: "the key of an entry of {@root.members[target].name}, or else 0 or empty",
    }
  }
}

fn contents_of(value: Value) -> [Value] {
  match value {
    :record(values) | :list(values) => values
    else => panic("the value has its schema's types")
  }
}

fn key_of(value: Value) -> KeyValue {
  match value {
    :int(number) => KeyValue { number }
    :text(text) => KeyValue { string: text.bytes }
    :bytes(string) => KeyValue { string }
    else => panic("the value has its schema's types")
  }
}
