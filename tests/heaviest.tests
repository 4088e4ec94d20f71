// Which field is named when the message's own fields can't fit.

import splitter { Field, Schema, TooLarge, Value, encode, open, split }
import ./shops { cards, cards_field }

// Puts the cards after some fields, and returns why that can't be split at 1,024 bytes.
fn refusal(fields: List<Field>, values: List<Value>) -> TooLarge {
  schema = Schema(fields + [cards_field()])
  bytes = encode(schema, :record(values + [cards()]))
  _ = split(open(schema, bytes), 1024) catch TooLarge(error) { return error }
  panic("the message was split")
}

fn logo(size: Int) -> Value { :bytes(List.filled(size, u8(7))) }

test "an oversized logo is named" {
  error = refusal([("shop", :text), ("logo", :bytes)], [:text("Teashop"), logo(5000)])
  expect "{error}".contains("logo")
}
