// README.md's first example. It splits a hundred cards, reads each part, and joins them.

import splitter { Schema, Type, Value }

fn main() {
  card: Type = :record([("title", :text), ("cents", :u32)])
  schema = Schema([("shop", :text), ("cards", :divisible(card))])

  cards = List.filled_by(100, n => Value.record([:text("Card {n}"), :int(n * 10)]))
  bytes = splitter.encode(schema, :record([:text("Teashop"), :list(cards)]))
  parts = splitter.split(splitter.open(schema, bytes), 1024)

  // The receiver checks each part once, and then reads it without copying.
  received = parts.map(part => splitter.open(schema, part))
  for part in received {
    list = part.field("cards").list()
    Console.print(
      "{part.field("shop").text()}: {list.size()} from {list.at(0).field("title").text()}"
    )
  }

  Console.print("restored: {splitter.join(received.reversed()) == bytes}")
}
