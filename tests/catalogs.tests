// A small catalog that several tests share.

import splitter { Schema, Type, Value }

pub fn catalog_schema() -> Schema {
  product: Type = :record([("name", :text), ("price", :u32)])
  section: Type = :record([("title", :text), ("products", :divisible(product))])
  Schema([("shop", :text), ("sections", :divisible(section)), ("footer", :text)])
}

pub fn catalog(sections: List<Value>) -> Value {
  :record([:text("Shop"), :list(sections), :text("Bye")])
}

pub fn section(title: Str, names: [Str]) -> Value {
  :record([:text(title), :list(names.map(name => Value.record([:text(name), :int(name.size)])))])
}
