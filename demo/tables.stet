// README.md's example of a table. Each part has just the images that its products refer to.

import splitter { Schema, Type, Value }

fn main() {
  product: Type = :record([("name", :text), ("image", :reference("images"))])
  image: Type = :record([("id", :u32), ("url", :text)])
  schema = Schema([("products", :divisible(product)), ("images", :table(image, "id"))])

  products = [("Assam", 2), ("Sencha", 2), ("Scone", 1), ("Parkin", 0)].map(
    ((name, id)) => Value.record([:text(name), :int(id)])
  )
  images = [(1, "cake.png"), (2, "tea.png"), (3, "spare.png")].map(((id, url)) => Value.record([
    :int(id),
    :text(url),
  ]))
  bytes = splitter.encode(schema, :record([:list(products), :list(images)]))

  for sent in splitter.split(splitter.open(schema, bytes), 160) {
    part = splitter.open(schema, sent)
    Console.print("Images: {part.field("images").list().map(each => each.field("id").int())}")
    for each in part.field("products").list() {
      entry = each.field("image").follow() else continue  // Parkin refers to nothing.
      Console.print("  {each.field("name").text()}: {entry.field("url").text()}")
    }
  }
}
