// Refuses a schema in which a table leads back to itself.

import ./schema { BadSchema }
import ./shapes { RecordShape, Shape, Target }

internal fn check_for_cycles(root: RecordShape) fails BadSchema {
  if not root.has_tables { return }
  var visits = List.filled(root.members.size, Visit.not_begun)
  for field in 0..root.members.size { check_field(root, field, edit visits) }
}

type Visit = not_begun | begun | finished

// Follows the references in one of the message's own fields, and in each table that they lead to.
fn check_field(root: RecordShape, field: Size, edit visits: [Visit]) fails BadSchema {
  claim visits.count_of(:not_begun) <= (old visits).count_of(:not_begun)
  claim terminates
  decreases visits.count_of(:not_begun)

  if visits[field] == :finished { return }
  if visits[field] == :begun { fail :circular_table(root.members[field].name) }
  visits[field] = :begun

  // allow(deep-input): it goes no deeper than the schema has tables.
  for target in targets_in(root.members[field].shape) { check_field(root, target, edit visits) }
  visits[field] = :finished
}

fn targets_in(shape: Shape) -> List<Target> {
  match shape {
    :record(record) => record.members.flat_map(member => targets_in(member.shape))
    :list(list) => targets_in(list.item)
    else => if shape.target() is some(target) { [target] } else { [] }
  }
}
