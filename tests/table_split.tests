import splitter { Field, Schema, TooLarge, Type, Value, View, encode, open, part_sizes, split }
import ./galleries {
  Gallery, gallery_schema, image, images_field, logo_field, product_type, products_field,
}
import ./splits { checked_split, too_large }

// Gives each part as the first field of each item of these lists, and then its size.
fn outlines(
  schema: Schema,
  value: Value,
  limit: Int,
  lists: List<Text> = ["products", "images"],
) -> List<Text> {
  checked_split(schema, encode(schema, value), limit: limit).map(part => {
    message = open(schema, part)
    items = lists.map(name => message.field(name).list().map(item => label(item)).join(" "))
    "{items.join("; ")}; {part.size}"
  })
}

fn label(item: View) -> Text {
  match item.value() {
    :record([:text(name), ..]) => name
    :record([:int(id), ..]) => "{id}"
    else => panic("an item starts with its name or its key")
  }
}

test "each part has the images of its products, and an unused image is sent once" {
  (schema, shop) = (gallery_schema(), Gallery {}.value())
  bytes = Gallery {}.bytes()
  expect split(open(schema, bytes), 629) == [bytes]
  expect outlines(schema, shop, 400) == ["A B C D; 1 3; 392", "E; 2 4; 337"]
  expect outlines(schema, shop, 300)
    == ["A; 3; 217", "B; 1; 217", "C D; 3; 238", "E; 2; 217", "; 4; 204"]
}

test "a reference is followed in its part alone" {
  (schema, bytes) = (gallery_schema(), Gallery {}.bytes())
  parts = split(open(schema, bytes), 300)
  part = open(schema, parts[2])
  (c, d) = (part.field("products").list().at(0), part.field("products").list().at(1))
  expect c.field("image").int() == 3 and c.field("image").follow()?.value() == image(3)
  expect d.field("image").follow() is none

  images = part.field("images").list()
  expect images.size() == 1 and images.original_size() == 4 and images.first_position() == 0
}

test "an unused image is placed where its table stands" {
  schema = Schema([logo_field(), images_field(), products_field()])
  expect outlines(schema, :record([:int(0), Gallery {}.images(), Gallery {}.products()]), 400)
    == ["A; 3 4; 337", "B C D; 1 3; 371", "E; 2; 217"]
}

test "an image that the context refers to is in every part" {
  expect outlines(gallery_schema(), Gallery { logo: 4 }.value(), 400)
    == ["A; 3 4; 337", "B; 1 4; 337", "C D; 3 4; 358", "E; 2 4; 337"]
}

test "a refusal counts the entries that would go with what it names" {
  schema = gallery_schema()
  expect too_large(schema, Gallery { large_id: 1 }.value(), 400)
    == TooLarge { path: "products[1]", item_count: 1, needed: 1117, limit: 400 }
  expect too_large(schema, Gallery { large_id: 4 }.value(), 400)
    == TooLarge { path: "images[3]", item_count: 1, needed: 1104, limit: 400 }
}

test "an entry that only an unreferenced entry refers to isn't named, though it comes first" {
  brand: Type = :record([("id", :u32), ("image", :reference("images"))])
  schema = Schema([images_field(), ("brands", :table(brand, "id"))])
  value: Value = :record([:list([image(1, 1000)]), :list([:record([:int(5), :int(1)])])])
  expect encode(schema, value).size == 1096
  expect "{too_large(schema, value, 400)}"
    == "brands[0] needs a part of 1104 bytes, and the limit is 400"
}

test "a table weighs with the entries that the message's own fields refer to, and no others" {
  expect too_large(gallery_schema(), Gallery { logo: 4, large_id: 4 }.value(), 400)
    == TooLarge { path: "", item_count: 1, needed: 1104, limit: 400, heaviest_field: "images" }

  // The table takes 16 bytes, and image 4 takes 8 and then 104 for its data.
  schema = Schema([("motto", :text), logo_field(), products_field(), images_field()])
  shop = Gallery { large_id: each(1, 5), ids: [1, 2, 3, 4, 5] }
  for (size, heaviest) in [(123, "images"), (124, "motto")] {
    value: Value = :record([:text("m".repeat(size)), :int(4), shop.products(), shop.images()])
    expect too_large(schema, value, 200).heaviest_field == heaviest
  }
}

test "a reference can be a group's key" {
  products: Field = ("products", :divisible_in_groups(product_type(), "image"))
  (schema, shop) = (Schema([logo_field(), products, images_field()]), Gallery {}.value())
  expect outlines(schema, shop, 400) == ["A B C D; 1 3; 392", "E; 2 4; 337"]
  expect too_large(schema, shop, 300)
    == TooLarge { path: "products[0]", item_count: 3, needed: 371, limit: 300 }
}

test "an entry brings the entries that it refers to" {
  product: Type = :record([("name", :text), ("brand", :reference("brands"))])
  brand: Type = :record([("code", :text), ("image", :reference("images"))])
  schema =
    Schema([("products", :divisible(product)), ("brands", :table(brand, "code")), images_field()])
  shop: Value = :record([
    :list([:record([:text("A"), :text("y")]), :record([:text("B"), :text("x")])]),
    :list([
      :record([:text("x"), :int(1)]),
      :record([:text("y"), :int(2)]),
      :record([:text("z"), :int(3)]),
    ]),
    Gallery { ids: [1, 2, 3] }.images(),
  ])

  expect encode(schema, shop).size == 525
  expect outlines(schema, shop, 300, ["products", "brands", "images"])
    == ["A; y; 2; 246", "B; x; 1; 246", "; z; 3; 233"]
}

fn series(prefix: Str, first: Int, last: Int) -> Text {
  List.filled_by(last + 1 - first, n => "{prefix}{first + n}").join(" ")
}

test "2,000 products with 400 images make 12 parts" {
  schema = Schema([products_field(), images_field()])
  shop: Value = :record([
    :list(List.filled_by(2000, n => Value.record([:text("Product {n}"), :int(1 + n / 5)]))),
    :list(List.filled_by(400, n => Value.record([
      :int(n + 1),
      :bytes(n.zero_pad(300).into_bytes()),
    ]))),
  ])

  bytes = encode(schema, shop)
  expect bytes.size == 181_366 and part_sizes(open(schema, bytes), 16_384).sum() == 184_170

  parts = outlines(schema, shop, 16_384)
  expect parts.size == 12
  expect parts[0] == "{series("Product ", 0, 179)}; {series("", 1, 36)}; 16210"
  expect parts[11] == "{series("Product ", 1954, 1999)}; {series("", 391, 400)}; 4532"
}
