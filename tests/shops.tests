// A shop with a hundred cards, which several tests share.

import splitter { Field, Schema, Value, encode, open, split }

pub fn cards_field() -> Field {
  ("cards", :divisible(:record([("title", :text), ("cents", :u32)])))
}

pub fn cards() -> Value {
  :list(List.filled_by(100, n => Value.record([:text("Card {n}"), :int(10 * n)])))
}

pub fn shop_schema() -> Schema { Schema([("shop", :text), ("discount", :u8), cards_field()]) }

pub fn shop() -> List<u8> {
  encode(shop_schema(), :record([:text("Teashop"), :int(10), cards()]))
}

pub fn shop_parts(limit: Int) -> List<List<u8>> { split(open(shop_schema(), shop()), limit) }
