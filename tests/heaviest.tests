// Which field is named when the message's own fields can't fit.

import random
import splitter { Field, Schema, TooLarge, Value, encode, open, split }
import ./model { model_heaviest }
import ./samples { sample }
import ./shops { cards, cards_field }

// Puts the cards after some fields, and returns why that can't be split at 1,024 bytes.
fn refusal(fields: List<Field>, values: List<Value>) -> TooLarge {
  schema = Schema(fields + [cards_field()])
  bytes = encode(schema, :record(values + [cards()]))
  _ = split(open(schema, bytes), 1024) catch TooLarge(error) { return error }
  panic("the message was split")
}

fn logo(size: Int) -> Value { :bytes(List.filled(size, u8(7))) }

test "an oversized logo is named" {
  error = refusal([("shop", :text), ("logo", :bytes)], [:text("Teashop"), logo(5000)])
  expect "{error}".contains("logo")
}

test "the refusal mentions the heaviest field, and no other" (seed: u64) {
  var rng = random.new(seed)
  for _ in 0..10 {
    example = sample(edit rng)
    schema = Schema(example.fields)
    bytes = encode(schema, example.value)
    heaviest = model_heaviest(example.fields, example.value)
    expect split(open(schema, bytes), 0) fails TooLarge(error)
      and example.fields.all(((name, _)) => "{error}".contains(name) == (name == heaviest))
  }
}
