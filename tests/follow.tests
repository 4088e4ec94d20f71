import splitter { Schema, Type, Value, encode, open }
import ./galleries {
  Gallery, ascending_keys, gallery_schema, image, images_field, keys_schema, keys_value,
}

test "a reference leads to its entry, and 0 leads to none" {
  (schema, bytes) = (gallery_schema(), Gallery {}.bytes())
  message = open(schema, bytes)
  expect message.field("logo").follow() is none

  images = message.field("products").list().map(each => each.field("image").follow()?.value())
  expect images == [some(image(3)), some(image(1)), some(image(3)), none, some(image(2))]
}

test "following anything else is a misread" {
  (schema, bytes) = (gallery_schema(), Gallery {}.bytes())
  images = open(schema, bytes).field("images")
  entry = images.list().at(0)
  for view in [images, entry, entry.field("id"), entry.field("data")] {
    expect view.follow() fails :wrong_type(_)
  }
}

test "each kind of key is found, in a table of any size" {
  for (type_, all) in ascending_keys() {
    schema = keys_schema(type_)
    for size in 0..=all.size {
      keys = all[..size].list()
      bytes = encode(schema, keys_value(keys.reversed(), keys))
      found = open(schema, bytes).field("uses").list().map(each => each.follow()?.value())
      expect found == keys.reversed().map(key => some(Value.record([key])))
    }
  }
}

test "a reference in an entry can be followed too, and an empty one leads to none" {
  brand: Type = :record([("image", :reference("images")), ("code", :text)])
  schema = Schema([
    images_field(),
    ("brands", :table(brand, "code")),
    ("best", :list(:reference("brands"))),
  ])
  brands: Value = :list([:record([:int(4), :text("x")])])
  bytes = encode(schema, :record([Gallery {}.images(), brands, :list([:text("x"), :text("")])]))
  best = open(schema, bytes).field("best").list()
  expect best.at(0).text() == "x"
  expect best.at(0).follow() is some(entry) and entry.field("image").follow()?.value() == image(4)
  expect best.at(1).follow() is none
}
