// Which field is named when the message's own fields can't fit.

import random
import splitter { Field, Schema, TooLarge, Value, encode, open, split }
import ./model { model_heaviest }
import ./samples { sample }
import ./shops { cards, cards_field }
import ./splits { too_large }

// Puts the cards after some fields, and returns why that can't be split at 1,024 bytes.
fn error_with_cards(fields: List<Field>, values: List<Value>) -> TooLarge {
  too_large(Schema(fields + [cards_field()]), :record(values + [cards()]), 1024)
}

fn logo(size: Int) -> Value { :bytes(List.filled(size, u8(7))) }

test "an oversized logo is named" {
  error = error_with_cards([("shop", :text), ("logo", :bytes)], [:text("Teashop"), logo(5000)])
  expect error
    == TooLarge { path: "", item_count: 1, needed: 5091, limit: 1024, heaviest_field: "logo" }
  expect "{error}"
    == "the message without its divisible lists needs a part of 5091 bytes, and the limit is 1024"
      + "; its heaviest field is logo"
}

test "a tie goes to the first field" {
  texts: List<Value> = [:text("a".repeat(600)), :text("b".repeat(600))]
  expect error_with_cards([("a", :text), ("b", :text)], texts).heaviest_field == "a"
}

test "a string counts once in a field that repeats it" {
  fields: List<Field> = [("shop", :text), ("banners", :list(:text)), ("logo", :bytes)]
  for (letters, heaviest) in [(["a", "b", "c"], "banners"), (["a", "a", "a"], "logo")] {
    banners: Value = :list(letters.map(letter => Value.text(letter.repeat(400))))
    expect error_with_cards(fields, [:text("Teashop"), banners, logo(900)]).heaviest_field
      == heaviest
  }
}

test "a string counts in each field that shares it" {
  motto: Value = :text("m".repeat(1000))
  fields: List<Field> = [("motto", :text), ("banners", :list(:text))]
  expect error_with_cards(fields, [motto, :list([motto])]).heaviest_field == "banners"
}

test "numbers all weigh the same, since a record is padded" {
  schema = Schema([("small", :u8), ("large", :i64)])
  bytes = encode(schema, :record([:int(1), :int(2)]))
  expect split(open(schema, bytes), 0) fails TooLarge(error) and error.heaviest_field == "small"
}

test "a message with no fields names none" {
  schema = Schema([])
  bytes = encode(schema, :record([]))
  expect split(open(schema, bytes), 43) fails TooLarge(error)
    and error == TooLarge { path: "", item_count: 1, needed: 52, limit: 43, heaviest_field: none }
  expect split(open(schema, bytes), 44) == [bytes]
}

test "the refusal mentions the heaviest field, and no other" (seed: u64) {
  var rng = random.new(seed)
  for _ in 0..10 {
    example = sample(edit rng)
    schema = Schema(example.fields)
    bytes = encode(schema, example.value)
    heaviest = model_heaviest(example.fields, example.value)
    expect split(open(schema, bytes), 0) fails TooLarge(error)
      and example.fields.all(((name, _)) => "{error}".contains(name) == (name == heaviest))
  }
}
