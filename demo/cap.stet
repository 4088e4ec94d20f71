// A platform accepts a carousel of up to 4 KiB and 10 cards. README.md has this example.

import splitter { Schema, Type, Value }

fn main() {
  card: Type = :record([("title", :text), ("cents", :u32)])
  schema = Schema([("shop", :text), ("cards", :divisible(card))])

  cards = List.filled_by(25, n => Value.record([:text("Card {n}"), :int(n * 10)]))
  bytes = splitter.encode(schema, :record([:text("Teashop"), :list(cards)]))

  for sent in splitter.split(splitter.open(schema, bytes), 4096, cap: 10) {
    count = splitter.open(schema, sent).field("cards").list().size()
    Console.print("{count} cards in {sent.size} bytes")
  }
}
