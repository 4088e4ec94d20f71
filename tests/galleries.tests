// A shop whose products refer to a table of images, which several tests share.

import splitter { Field, Schema, Type, Value, encode }

pub fn product_type() -> Type { :record([("name", :text), ("image", :reference("images"))]) }
pub fn logo_field() -> Field { ("logo", :reference("images")) }
pub fn products_field() -> Field { ("products", :divisible(product_type())) }

pub fn images_field() -> Field {
  ("images", :table(:record([("id", :u32), ("data", :bytes)]), "id"))
}

pub fn gallery_schema() -> Schema { Schema([logo_field(), products_field(), images_field()]) }

// The products are named A, B and so on. An image has 100 bytes, unless it's the large one.
pub data Gallery {
  logo: Int = 0,
  references: List<Int> = [3, 1, 3, 0, 2],
  ids: List<Int> = [1, 2, 3, 4],
  large_id: Int? = none,
}

pub fn Gallery.products(self) -> Value {
  :list(List.filled_by(@references.size, n => {
    Value.record([:text("{Char(u8(65 + n))}"), :int(@references[n])])
  }))
}

pub fn image(id: Int, size: Int = 100) -> Value {
  :record([:int(id), :bytes(List.filled(size, u8(id)))])
}

pub fn Gallery.images(self) -> Value {
  :list(@ids.map(id => image(id, if @large_id == id { 1000 } else { 100 })))
}

pub fn Gallery.value(self) -> Value { :record([:int(@logo), @products(), @images()]) }
pub fn Gallery.bytes(self) -> List<u8> { encode(gallery_schema(), @value()) }

// This has a list of references to a table whose entries have only a key.
pub fn keys_schema(key: Type) -> Schema {
  Schema([
    ("uses", :divisible(:reference("keys"))),
    ("keys", :table(:record([("key", key)]), "key")),
  ])
}

pub fn keys_value(uses: List<Value>, keys: List<Value>) -> Value {
  :record([:list(uses), :list(keys.map(key => Value.record([key])))])
}

// For each kind of key, some that ascend, though their bytes or their sizes may not.
pub fn ascending_keys() -> List<(Type, List<Value>)> {
  [
    (:u8, [:int(1), :int(127), :int(255)]),
    (:u32, [:int(255), :int(256), :int(4_294_967_295)]),
    (:i8, [:int(-128), :int(-1), :int(1), :int(127)]),
    (:i64, [:int(Int.min_value()), :int(-1), :int(1), :int(Int.max_value())]),
    (:text, [:text("B"), :text("a"), :text("ab"), :text("b"), :text("é")]),
    (:bytes, [:bytes([0]), :bytes([0, 0]), :bytes([127, 9]), :bytes([128])]),
  ]
}
