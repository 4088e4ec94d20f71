// Divides a nested binary message into parts that fit a size limit, and joins them again.

pub module

import ./core/caps
import ./core/checker
import ./core/decoder
import ./core/encoder
import ./core/joiner
import ./core/message as messages
import ./core/planner
import ./core/plans
import ./core/schema as schemas
import ./core/slicer
import ./core/view
import ./core/writer

pub type Type = schemas.Type
pub type Field = schemas.Field
pub type Schema = schemas.Schema
pub type BadSchema = schemas.BadSchema
pub type Value = encoder.Value
pub type WrongValue = encoder.WrongValue
pub type Oversized = writer.Oversized
pub type Message = messages.Message
pub type Malformed = checker.Malformed
pub type View = view.View
pub type Items = view.Items
pub type Misread = view.Misread
pub type OverCopyLimit = decoder.OverCopyLimit
pub type TooLarge = planner.TooLarge
pub type AlreadySplit = planner.AlreadySplit
pub type OverCap = caps.OverCap
pub type BadCap = caps.BadCap
pub type CantJoin = joiner.CantJoin

// Builds a message from a record that has a value for each of the schema's fields. Equal strings
// are stored once.
pub fn encode(schema: Schema, value: Value) -> List<u8> fails WrongValue | Oversized {
  encoder.encode(schema, value)
}

// Checks a whole message or a part, in time proportional to its size. The result borrows the bytes.
pub fn open(schema: Schema, bytes: [u8]) -> Message fails Malformed { Message.open(schema, bytes) }

// Divides a message into as few parts as it can, each of at most `limit` bytes, and with at most
// `cap` items in any one divisible list. A message or a part that's within both is the only result,
// unchanged.
pub fn split(message: Message, limit: Int, cap: Int? = none) -> List<List<u8>>
    fails TooLarge | OverCap | AlreadySplit | BadCap {
  // No part is larger than the limit.
  claim if succeeds {
    result.size >= 1 and every part in result { part.size <= limit }
  }

  // The parts have just the sizes that were planned.
  claim if succeeds {
    part_sizes(message, limit, cap) returns sizes and result.map(part => part.size) == sizes
  }

  claim if succeeds {
    every part in result { messages.gives_id(part, message.id()) }
  }

  // Unless the cap is below 1, nothing that fits is refused. What doesn't is refused only if it's a
  // part, or has something indivisible that the error names.
  claim (fails BadCap) == (not plans.is_good_cap(cap))
  claim (fails AlreadySplit)
    == (plans.is_good_cap(cap)
      and message.part_count() > 1
      and not plans.passes(message, limit, cap))
  claim if fails TooLarge(error) { plans.is_right_refusal(message, limit, error) }
  claim if fails OverCap(error) { plans.is_right_cap_refusal(message, cap, error) }
  claim if plans.is_good_cap(cap) and plans.passes(message, limit, cap) {
    succeeds and result == [message.bytes]
  }

  claim never panics except ["deep recursion"]
  claim terminates

  var parts = List<List<u8>>()
  split_each(message, limit, (take part) => parts.push(part), cap)
  parts
}

// Gives `visit` each part that `split` would return, in order, without holding them all. If the
// message can't be split, it fails before the first call.
pub fn split_each<E>(
  message: Message,
  limit: Int,
  visit: fn(take List<u8>) fails E,
  cap: Int? = none,
) fails TooLarge | OverCap | AlreadySplit | BadCap | E {
  slicer.split_each(message, limit, cap, visit)
}

// Returns the exact size of each part that `split` would make, without writing any.
pub fn part_sizes(message: Message, limit: Int, cap: Int? = none) -> List<Int>
    fails TooLarge | OverCap | AlreadySplit | BadCap {
  claim if succeeds {
    result.size >= 1 and every size in result { size <= limit }
  }

  claim if plans.is_good_cap(cap) and plans.passes(message, limit, cap) {
    succeeds and result == [message.bytes.size]
  }

  claim never panics except ["deep recursion"]
  claim terminates

  planner.part_sizes(message, limit, cap)
}

// Restores the very bytes that were split. The parts may be in any order, and may be repeated.
pub fn join(parts: [Message]) -> List<u8> fails CantJoin { joiner.join(parts) }

// If any of a message's parts is among those joined, the result has that message's hash. For a part
// that was passed on, that's the hash of the message that it came from.
pub proof fn join_gives_the_same_hash(
  message: Message,
  limit: Int,
  cap: Int?,
  received: [Message],
) {
  claim if split(message, limit, cap) returns parts and join(received) returns bytes {
    if any part in received { parts.has(part.bytes) } {
      messages.has_hash(bytes, message.id())
        and (message.part_count() > 1 or messages.has_hash(message.bytes, message.id()))
    }
  }
}
