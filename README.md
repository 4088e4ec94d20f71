# splitter
Messaging platforms limit the size of what you send. This package divides a nested binary message, such as a catalog or a list of cards, into parts that fit such a limit. Each part is a complete message, so a receiver can read it alone and without copying, or join all the parts to get the original back.

Add it to a program with `stet add DIR you/splitter`, where DIR is this folder.

## Splitting and joining a message
Describe your message with a schema, and mark each list that may be spread over several parts as `:divisible`. The sender encodes a value, opens the bytes, and splits them at a limit. The receiver opens each part with the same schema, and reads it or joins it with the others, in any order.

```stet
import you/splitter { Schema, Type, Value }

fn main() {
  card: Type = :record([("title", :text), ("cents", :u32)])
  schema = Schema([("shop", :text), ("cards", :divisible(card))])

  cards = List.filled_by(100, n => Value.record([:text("Card {n}"), :int(n * 10)]))
  bytes = splitter.encode(schema, :record([:text("Teashop"), :list(cards)]))
  parts = splitter.split(splitter.open(schema, bytes), 1024)

  // The receiver checks each part once, and then reads it without copying.
  received = parts.map(part => splitter.open(schema, part))
  for part in received {
    list = part.field("cards").list()
    Console.print("{part.field("shop").text()}: {list.size()} from {list.at(0).field("title").text()}")
  }

  Console.print("restored: {splitter.join(received.reversed()) == bytes}")
}
```

It prints:
```text
Teashop: 41 from Card 0
Teashop: 41 from Card 41
Teashop: 18 from Card 82
restored: true
```

Every part has the shop's name, because that's the cards' *context*. An item's context is every record that encloses it, with everything in those records that isn't in a divisible list. In a catalog with sections, a product's context would have its section's title too.

demo/main.stet goes on to nested lists, items that belong together and an item that can't fit. Run it with `stet run demo/main.stet`.

Where a message is cut, and that each part fits, are proved. That the parts hold the right values, and join to the original, is only tested. The last section has the details.

## Calls
| Call | What it does | It fails with |
|-|-|-|
| `Schema(fields)` | Describes a message. Both sides need the same schema. | `BadSchema` |
| `encode(schema, value)` | Builds a message. A record's values go in the order of its fields. | `WrongValue`, `Oversized` |
| `open(schema, bytes)` | Checks a message or a part, and returns a `Message` that borrows the bytes. | `Malformed` |
| `split(message, limit, cap)` | Returns the parts, in order. The limit is in bytes. The cap is optional, and is the most items that a divisible list may have in a part. A message or a part that's within the limit and the cap is the only result, unchanged. A part that's over either is refused. | `TooLarge`, `AlreadySplit`, and with a cap `OverCap`, `BadCap` |
| `split_each(message, limit, visit, cap)` | Hands over the parts one at a time. If it can't split, it fails before the first. | The same |
| `part_sizes(message, limit, cap)` | Returns the parts' exact sizes, without writing them. | The same |
| `join(messages)` | Restores the original bytes, from parts in any order. Repeats do no harm. | `CantJoin` |

## Schemas and cuts
The types are `:bool`, `:u8`, `:u16`, `:u32`, `:i8`, `:i16`, `:i32`, `:i64`, `:f64`, `:text`, `:bytes`, `:record(fields)`, three kinds of list, and the tables and references that have a section below. For a field that may be absent, use a list.

| List | How it's split |
|-|-|
| `:list(item)` | A part that has the list has all its items. Divisible lists inside them are still divided. |
| `:divisible(item)` | It can be cut between items, and inside an item that has a divisible list of its own. |
| `:divisible_in_groups(item, "key")` | It's divisible too, but records whose field `key` is equal stay whole and in one part, with any items between them. A key of 0 or an empty one means no group. |

Number your groups from 1, since items with the key 0 may be separated with no error. Put a group's members side by side, since the items between them travel with them, and can make them too large to fit.

Parts are filled in reading order, and there are as few as that order allows. Each part repeats its items' context, so if that nearly fills the limit there will be many parts. `part_sizes` shows this beforehand.

If something can't fit even in a part of its own, nothing is sent. `TooLarge` names it, as in `sections[2].products[17]`, and gives the size that it needs. If the message's own fields can't fit, the error's `path` is empty, and its text and its `heaviest_field` name the heaviest of them. A field weighs as much as a message with only that field, and its divisible lists empty. A tie goes to the first in the schema.

## Capping the items in a part
Platforms often limit a carousel's cards as well as its bytes. Give `split`, `split_each` or `part_sizes` a `cap`, which is the most items that any one divisible list may have in a part.

```stet
import you/splitter { Schema, Type, Value }

fn main() {
  card: Type = :record([("title", :text), ("cents", :u32)])
  schema = Schema([("shop", :text), ("cards", :divisible(card))])

  cards = List.filled_by(25, n => Value.record([:text("Card {n}"), :int(n * 10)]))
  bytes = splitter.encode(schema, :record([:text("Teashop"), :list(cards)]))

  for sent in splitter.split(splitter.open(schema, bytes), 4096, cap: 10) {
    count = splitter.open(schema, sent).field("cards").list().size()
    Console.print("{count} cards in {sent.size} bytes")
  }
}
```

The message has only 632 bytes, but it goes as three parts. The program prints:
```text
10 cards in 299 bytes
10 cards in 309 bytes
5 cards in 190 bytes
```

The cap isn't in the schema or the bytes, so receivers open and join these parts like any others.

- **Cuts.** Once a list has that many items in a part, its next item starts a new part, with its context and entries. The limit still cuts sooner where it must.
- **Counting.** Each divisible list is counted by itself, at any depth: the sections are one list, and each section's products are another. An enclosing item counts in every part that has it. Plain lists and tables aren't capped.
- **A message that's over the cap** is divided even if its bytes fit. A part has a checksum too, so that can fail with `TooLarge` at a limit that the whole message was within.
- **Groups stay whole.** One that would cross the cap starts the next part. If a group is over the cap by itself, counting the items between its members, or one of those items has a divisible list that is, the split fails with `OverCap`. That has the `path` of the first item, the `item_count`, and the smallest cap that's `needed` for them. So one group can stop a whole message: if the first and the last of 11 cards are in one group, nothing is sent at a cap of 10.
- **A cap below 1** fails with `BadCap`, whatever the message.

## Tables and references
Put what many items share, such as images or brands, in a table, and refer to it by key. Each part then has just the entries that it needs.

```stet
import you/splitter { Schema, Type, Value }

fn main() {
  product: Type = :record([("name", :text), ("image", :reference("images"))])
  image: Type = :record([("id", :u32), ("url", :text)])
  schema = Schema([("products", :divisible(product)), ("images", :table(image, "id"))])

  products = [("Assam", 2), ("Sencha", 2), ("Scone", 1), ("Parkin", 0)].map(
    ((name, id)) => Value.record([:text(name), :int(id)])
  )
  images = [(1, "cake.png"), (2, "tea.png"), (3, "spare.png")].map(((id, url)) => Value.record([
    :int(id),
    :text(url),
  ]))
  bytes = splitter.encode(schema, :record([:list(products), :list(images)]))

  for sent in splitter.split(splitter.open(schema, bytes), 160) {
    part = splitter.open(schema, sent)
    Console.print("Images: {part.field("images").list().map(each => each.field("id").int())}")
    for each in part.field("products").list() {
      entry = each.field("image").follow() else continue  // Parkin refers to nothing.
      Console.print("  {each.field("name").text()}: {entry.field("url").text()}")
    }
  }
}
```

That makes three parts: the two teas with image 2, the two cakes with image 1, and image 3 alone. It prints:
```text
Images: [2]
  Assam: tea.png
  Sencha: tea.png
Images: [1]
  Scone: cake.png
Images: [3]
```

| Type | What it is |
|-|-|
| `:table(item, "key")` | A list of records, its entries. It has to be one of the message's own fields. The key is an integer, text or bytes field, and not a reference. An entry can't contain a divisible list. |
| `:reference("images")` | A key of that table, with the key's type. 0 or empty refers to nothing. It can stand wherever a number can: before or after its table, as a group's key, or in another table's entries. No table may lead back to itself. |

- **Keys** strictly ascend, numbers by value and strings byte by byte, and none is 0 or empty. `encode` doesn't sort them for you. It fails with `WrongValue` and the path of a bad key, or of a reference to a missing entry. `open` refuses the same as `Malformed`, in a whole message or a part.
- **Reading.** A table reads as a list, whose `first_position()` is always 0. A reference reads, and is copied out, as its key. `follow()` returns a view of its entry, by a binary search in place or a lookup for a long key, or none if it refers to nothing. On any other type it fails with `Misread`.
- **Splitting.** A part has each entry that its items or its context refer to, directly or through other entries: once, whole, and in the table's order. An entry that the part already has costs nothing more, so the parts are smaller in all if items that share entries are side by side.
- **An entry that nothing in the message refers to** is in exactly one part. It's placed like an item of a divisible list, where its table stands, and brings the entries that it refers to.
- **A refusal** names the item, group or unreferenced entry that can't fit, and `needed` includes the entries that would go with it. So an oversized image is blamed on the first product that refers to it. For `heaviest_field`, a reference weighs as its key, and a table weighs with just the entries that the message's own fields need.
- **Joining** restores each table whole, and fails with `:mismatch` if two copies of an entry differ.

## Reading a message
A `Message` has `id()`, which all its parts share, `part_index()`, `part_count()`, `value()` and `field(name)`. A field is a `View`, which has `bool()`, `int()`, `float()`, `text()`, `bytes()`, `field(name)`, `list()`, `follow()` and `value()`. A list works with `for`, and has `size()` and `at(index)`. Its `first_position()` and `original_size()` say which of the original's items it holds. Asking for something that isn't there fails with `Misread`.

A view or a list borrows its `Message`, so keep that while you use them. What `text()` and `bytes()` return borrows only the bytes.

`value()` is the only one of these that copies, and it copies a shared string for each of its uses. So it has a limit on the total bytes of the text and bytes values that it copies, which you can set, as in `value(limit: 1000)`. By default it's 64 MiB plus 16 times the size of the message or part. Exactly the limit is allowed. Over it, the call fails with `OverCopyLimit`, which gives the limit, and has copied no more than that.

**The default limit refuses some honest messages.** One of 162 KB, whose 40,000 items share a text of 2,000 bytes, can't be copied until you give a higher limit.

**The limit doesn't bound memory.** It doesn't count numbers, bools, records or lists, or the `Value` that holds each text or bytes, so even `value(limit: 0)` can succeed. Each of those takes 32 bytes, and as little as one in the message. So beyond what the limit counts, a copy can take 32 bytes for each byte of the message or part: 1.6 GB for a list of 50 million u8s. With the allocator's rounding, the most that was measured is just over 40 times the message's size, for many lists of 44 u8s. To bound memory, check the size of the bytes before you call `value()`, or read in place.

## Sending and receiving safely
An id is a hash of a message's contents, without its schema, so it doesn't identify a message by itself.
- **Receivers: collect parts by schema and id together.** Messages of different schemas can have the same id, as the numbers 0 to 24 do under a field `add` and under a field `remove`. `join` refuses a mix of their parts.
- **Senders: equal messages have one id.** To tell two sendings apart, add a field of your own, such as a sequence number, and give each a different value.
- **A message that's sent again with another limit or cap** keeps its id, but the parts of the two attempts can't be mixed. A receiver has to drop those of the first attempt. The attempts can even have the same number of parts, as 25 items do at caps of 9 and 10. `join` refuses a mix that doesn't add up to the message, but if you read each part alone, only `first_position()` shows that items were lost or repeated.

**A relay can't lower the limit or the cap.** A part that's over either fails with `AlreadySplit`. To divide it, encode its value as a message of its own. That has a new id and new positions, so its parts won't join with the original's others.

**A forged part opens.** The id and a part's checksum catch accidents, and not forgery. If someone changes a value and mends the checksum, a receiver that reads that part alone gets the false value. `join` refuses it, unless the ids are forged too.

**`open` can take another schema's message.** It tells schemas apart by a 32-bit fingerprint, and if two have the same one, it can give the wrong values with no error. By accident that's one pair of schemas in 4 billion, but a search has found such a pair in under 50,000 tries.

## Speed
These times are in seconds, on one core, with a limit of 64 KiB. Each range covers 15 runs on a machine whose speed varies, so yours may fall outside it. To measure your own, build a benchmark with `stet build`, since `stet run` doesn't optimize.

| A million products | Message | Parts | `encode` | `open` | `split` | `join` |
|-|-|-|-|-|-|-|
| In a catalog (bench/main.stet) | 76 MB | 1,247, of 82 MB in all | 0.2–0.5 | 0.07–0.13 | 0.08–0.2 | 0.1–0.25 |
| The same, with a cap of 10 | 76 MB | 98,001, of 112 MB | 0.2–0.5 | 0.06–0.12 | 0.12–0.25 | 0.25–0.6 |
| Referring at random to 100,000 images (bench/tables.stet) | 41 MB | 2,227, of 146 MB | 0.19–0.35 | 0.09–0.18 | 0.5–1.1 | 0.35–0.7 |
| The same, with text keys | 43 MB | 2,519, of 165 MB | 0.45–1.2 | 0.1–0.21 | 0.7–2.4 | 0.65–1.7 |

On other days, splitting bench/tables.stet has taken up to 2.6 s. A catalog with ten times as many products takes about 10 to 20 times as long.

Without tables, the time that `part_sizes` takes depends on the message, and not on how many parts it would make. With them, each part also takes time for the distinct references in its context, and for each entry that it has, in proportion to the entry's size. A field whose type has no reference in it is counted once, however many parts repeat it, whether it's the message's own or an enclosing item's.

The time to read a text in place, or to follow a reference, doesn't grow with a long string's length, however many uses share it. For that, a `Message` keeps a small index of its strings of more than 256 bytes.

## The format
The format is this package's own. Numbers are little-endian, offsets count from the start of the message, and a message has at most 2^32 − 1 bytes.

| Offset | Header field |
|-|-|
| 0 | `SPL1` |
| 4 | u32: the size of this message or part |
| 8 | u64: the id, which is the XXH64 of the whole message from byte 32 on |
| 16 | u32: a fingerprint of the schema |
| 20, 24 | u32 each: the part's index, and the number of parts. A whole message is part 0 of 1. |
| 28 | u32: the offset of the string pool |

- The outermost record is at byte 32. Each record or list is followed directly by the records and lists inside it, depth first and in the schema's order, and is padded with zeros to a multiple of 8 bytes.
- A *slot* holds a bool or a number, or else a u32: the offset of a record or a list, or the number of a string.
- A record is its fields' slots, widest first and otherwise in the schema's order. It takes at least 8 bytes.
- A list is a u32 count and then its slots, aligned to their width. After its count, a divisible list has two more u32s: its first item's position in the original (0 if it's empty), and the original's count.
- A reference is laid out as its key is. A table is laid out as a divisible list is, with 0 for its first position.
- The string pool comes next, and ends a whole message. It has a u32 offset for each string and one for the end, and then the bytes. Text and bytes share it. Each string is stored once, and they're numbered in order of first use.
- A part ends with 8 more bytes: the CRC-64/XZ of all that comes before them, header included. They count in its size, against the limit, and in every size that's reported. A whole message has none.

`open` refuses any other layout. It checks a whole message against its id, and a part against its checksum, so a part that's read alone is safe from damage too. `join` also compares every copy of the context, and checks its result against the id.

## What's proved, checked and tested
The proofs cover where a message is cut, what's chosen for each part, and each part's size. That the chosen values are copied into the part correctly, and that `join` restores them, is only tested. The proofs also take a `Schema` as it's built, so it's only tested that it has the lists, keys and tables that you named.

**Proved,** for every schema, limit, cap and message that `open` accepts:
- **Parts fit.** No part from `split` or `split_each` is larger than the limit, and each has just the size that `part_sizes` gives. A new part's header has its message's id, its own index and the number of parts.
- **Parts are within the cap.** No more items than the cap are chosen for a part from any divisible list, at any depth.
- **Sizes are exact.** A planned size is just what the format takes for a part's items, context, entries, strings and checksum.
- **Parts are full.** If a part went on to the end of any later item or entry, it would be over the limit or the cap, or would end inside a group.
- **Groups stay together.** No cut falls between the start of a group's first item and the end of its last.
- **A part gets just the entries that it needs.** Those are the ones that its items and context refer to, the unreferenced ones placed in it, and all that these lead to. Each is chosen once, in the table's order.
- **References can be followed.** In a message or a part that opens, each table's keys strictly ascend, and none is 0 or empty. `follow()` returns the entry with the reference's key, which is always there unless the reference is 0 or empty. It fails only on what isn't a reference.
- **What fits passes unchanged.** With no cap or one of at least 1, a message or a part that's within the limit and the cap is returned as it is.
- **A refusal from `split` is right.**
  - `BadCap` is given for every cap below 1, and no other.
  - Otherwise, `AlreadySplit` is given for every part that's over the limit or the cap, and nothing else.
  - `TooLarge` names something that can't be divided: an item, an entry, items that groups hold together, or the message's own fields. `needed` is the true size of a part with only that, its context and their entries, and is over the limit or the format's largest size. For the message's own fields, `heaviest_field` is the first of the heaviest.
  - `OverCap` names items that groups hold together. `needed` is the smallest cap that they're within, and is above yours.
- **A changed byte in a part is caught.** If a part opens, it no longer does once any one of its bytes is changed, whether in its header, its contents or its checksum.
- **`join` needs the whole set.** It succeeds only with every part, in one version each, and all with the same id, count and schema. Neither their order nor a repeat changes whether it succeeds, or what it returns.
- **A copied value is within its limit.** What `value()` returns has no more text and bytes than the limit that you set, or else the default.
- **No bytes can cause a crash.** `open`, reading a message, `split`, `part_sizes` and `join` never panic, unless they run out of memory or stack. `split_each` runs the same code as `split`, but what your `visit` does is up to you. This doesn't cover `Schema` or `encode`.

The claims are on the functions in splitter.stet, and in core/checker.stet, message.stet, caps.stet, planner.stet, cargo.stet, slicer.stet, joiner.stet, entry_index.stet, long_strings.stet, view.stet and decoder.stet. core/valid.stet, tables.stet, groups.stet, needs.stet, selections.stet, sizes.stet and plans.stet define their terms, and core/proofs/ has the lemmas.

**Checked on every call:** `join` fails unless its result has the hash of the message that was split. That test is all that its claim about the hash rests on.

**Only tested:**
- That `open` accepts what `encode` and `split` write, and refuses bad padding and the other departures from the format that can't cause a crash.
- That `open` refuses a damaged whole message, and a part with several bytes changed. Such damage could keep a 64-bit hash or checksum by chance.
- That a part holds the original's values, and that a view reads them right.
- That a refusal names the first thing that can't fit, an enclosing item before those inside it, and never an entry that's referred to.
- The text of a refusal, and that `part_sizes` refuses just as `split` does.
- That a reference in a part leads to the same entry as in the original, and that an unreferenced entry is in exactly one part.
- That `value()` succeeds whenever the value is within the limit, and that its error gives the limit. That a call which fails stops copying at the limit was only measured.
- That a copy has no more values than its message has bytes. The memory for each was only measured.
- That `join` accepts the parts of a split, and restores the very same bytes.
- That `join` refuses a part whose repeated context or copy of an entry has been changed, and its checksum mended.
- That a long string doesn't slow each read of it, or each reference that's followed, and what the time for `part_sizes` depends on.
- `Schema` and `encode`.

The tests use random schemas and messages, with and without a cap, and compare the parts and the errors exactly with a plain model's. They also read, split and join forged messages, and slow/ runs the largest message that the format allows, with and without a table, and the largest part that a cap can make.
