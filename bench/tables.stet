// Times each call on products that refer at random to a tenth as many images.
//
// The arguments are the same as main.stet's.

import random
import splitter { Schema, Type, Value }
import ./main as bench

fn main() {
  run(bench.number_argument(0, 1_000_000), bench.number_argument(1, 65_536))
}

pub fn run(product_count: Int, limit: Int) {
  Console.print("With numbers as keys")
  bench.run(shop_schema(:u32), shop(product_count, image => :int(image + 1)), limit)
  Console.print("With text as keys")
  bench.run(
    shop_schema(:text),
    shop(product_count, image => :text("image {image.zero_pad(9)}")),
    limit,
  )
}

fn shop_schema(key: Type) -> Schema {
  product: Type = :record([("name", :text), ("image", :reference("images"))])
  image: Type = :record([("id", key), ("data", :bytes)])
  Schema([("products", :divisible(product)), ("images", :table(image, "id"))])
}

fn shop(product_count: Int, key_of: fn(Int) -> Value) -> Value {
  image_count = product_count.ceil_div(10)
  var rng = random.new(1)
  products = List.filled_by(product_count, number => {
    Value.record([:text("Product {number}"), key_of(rng.below(image_count))])
  })

  images = List.filled_by(image_count, image => {
    Value.record([key_of(image), :bytes(image.zero_pad(100).into_bytes())])
  })

  :record([:list(products), :list(images)])
}
