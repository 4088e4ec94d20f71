// A message with two cards, which several tests share.

import splitter { Schema, Type, Value, encode }

pub fn card_schema() -> Schema {
  card: Type = :record([("is_new", :bool), ("tag", :text), ("rank", :i16)])
  Schema([("title", :text), ("cards", :divisible(card)), ("scores", :list(:u8))])
}

// encode.tests lists these bytes.
pub fn card_message() -> List<u8> {
  cards: Value = :list([
    :record([:bool(true), :text("b"), :int(-2)]),
    :record([:bool(false), :text("Hi"), :int(3)]),
  ])

  encode(card_schema(), :record([:text("Hi"), cards, :list([:int(7)])]))
}
