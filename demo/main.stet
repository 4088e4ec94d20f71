// A shop sends its catalog through a platform that accepts messages of up to 330 bytes.

import splitter { Message, Schema, TooLarge, Type, Value }

const limit = 330

fn catalog_schema() -> Schema {
  product: Type = :record([("name", :text), ("cents", :u32), ("gift_set", :text)])
  products: Type = :divisible_in_groups(product, "gift_set")
  section: Type = :record([("title", :text), ("products", products)])
  Schema([("shop", :text), ("sections", :divisible(section))])
}

fn product(name: Str, cents: Int, gift_set: Str = "") -> Value {
  :record([:text(name), :int(cents), :text(gift_set)])
}

fn catalog() -> Value {
  teas: Value = :list([
    product("Assam", 450),
    product("Sencha", 620),
    product("Earl Grey", 480),
    product("Darjeeling first flush", 990),
    product("Matcha", 1800, "ceremony"),
    product("Bamboo whisk", 1200, "ceremony"),
    product("Clay bowl", 2330, "ceremony"),
  ])

  cakes: Value =
    :list([product("Lemon drizzle", 350), product("Scone", 275), product("Parkin", 300)])
  sections: Value = :list([:record([:text("Tea"), teas]), :record([:text("Cake"), cakes])])
  :record([:text("The Corner Teashop"), sections])
}

// A receiver reads one part in place, without waiting for the others.
fn show(part: Message) {
  shop = part.field("shop").text()
  Console.print(
    "{shop}, part {part.part_index() + 1} of {part.part_count()}, {part.bytes.size} bytes"
  )
  for section in part.field("sections").list() {
    products = section.field("products").list()
    title = section.field("title").text()
    names = products.map(each => each.field("name").text())
    Console.print("  {title} ({products.size()} of {products.original_size()}): {names.join(", ")}")
  }
}

fn main() {
  schema = catalog_schema()
  bytes = splitter.encode(schema, catalog())
  message = splitter.open(schema, bytes)
  parts = splitter.split(message, limit)

  received = parts.map(part => splitter.open(schema, part))
  for part in received { show(part) }

  is_restored = splitter.join(received.reversed()) == bytes
  Console.print("Joined backwards, the parts restore all {bytes.size} bytes: {is_restored}")

  _ = splitter.split(message, 200) catch TooLarge(error) {
    return Console.print("Refused: {error}")
  }
}
