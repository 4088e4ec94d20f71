# Reviews

## 2027-01-07, at a5a07f9, after the cap was added
**No bug was found.**

### What was tried
- README.md's three examples, from a program that added the package with `stet add`.
- 170,000 random messages, deeper and wider than the tests make, with up to five tables, with and
  without a cap. The parts and all 285,000 refusals were the plain model's, the three ways of asking
  agreed on the parts, and shuffled parts joined to the same bytes. 29,000 sets drawn from two
  splits of one message never joined to wrong bytes.
- The lowest and highest limit and cap; no fields; an empty field name, and `.a[0]`; empty records;
  −0 and NaN; NUL and `SPL1` in text; negative, interleaved and distant group keys; parts carried as
  bytes inside another message; repeated parts; and a part cut short at every length.
- Times for half a million items, changing one thing at a time: a cap of 1, one huge part before
  tiny ones, one huge group, chained groups, keys that differ only in their high bits, and one entry
  that leads to 10,000 others. Also keys of 100 KB, and lists nested 5,000 deep. Each call took
  under a second. A schema of 2,000 fields adds 10 µs a part to `join`, or 5 s for 500,000 parts.
- The three programs in slow/, at 4 GiB, and both benchmarks. bench/tables.stet's `split` took 0.7
  to 2.6 s where README.md says about half a second, but the builds from before the cap were as slow
  and as uneven, so that seems to be the machine.

### For the owner to decide
README.md or NOTES.md names each of these. Each was tried, and could hurt a user.

1. **A group can stop a whole message at a cap.** Take 11 cards, of which only the first and the
   last are grouped, at a cap of 10. Nothing is sent: `OverCap` says that 11 items need a cap of 11.
   Two grouped sections, one with 11 products, are refused too. Should a group only be refused for
   its own members, or be cut inside? This is the open question in NOTES.md.
2. **A group with the key 0 is separated, with no error.** With the keys 2, 0, 0, 1, 1 and a cap of
   2, the two items with the key 0 go in different parts. A sender that numbers its groups from 0
   won't find out.
3. **Two attempts at one message look alike.** 25 items at a cap of 10, and again at a cap of 9,
   both make three parts with the same id. `join` refuses a mix, but a receiver that reads each part
   alone gets parts 0, 1 and 2 of 3, with 9, 9 and 5 items or with 10, 10 and 7. Only
   `first_position()` shows that items were lost or repeated.
4. **A relay can't lower the cap.** A part of 10 items at a cap of 5 is `AlreadySplit`. Encoding it
   again gives it a new id, so it no longer joins with the others.
5. **Any table can make `part_sizes` slow, even an empty one.** With a plain list of 20,000 numbers
   beside 500,000 items, at a cap of 1, it takes 8 ms. With an empty table added, it takes 24 s. The
   message has 2 MB and its parts would have 40 GB, which is the kind of split that README.md says
   to find out about by `part_sizes`.
6. **`value()` refuses some honest messages by default.** One of 162 KB, whose 40,000 items share a
   text of 2,000 bytes, fails with `OverCopyLimit` until the caller gives a higher limit.

## 2027-01-08, at 0e8a9c1, looking where the last review didn't
**One small bug was found, in a schema's error.** Nothing was found that loses data, gives wrong
bytes or crashes.

### The bug
**The error for a bad group key doesn't say which list has it.**
- **Input:**
  ```stet
  Schema([
    ("cards", :divisible_in_groups(:record([("bundle", :u32)]), "bundle")),
    ("buttons", :divisible_in_groups(:record([("name", :text)]), "bundle")),
  ])
  ```
- **The right answer** is an error that names `buttons`. NOTES.md says "A bad schema's error names
  the field whose type breaks the rule", and the same mistake in a table does name the table.
- **What it did:** "the group key bundle isn't an integer, text or bytes field of the items". The
  only field of that name is the good one in `cards`. The text is the same if `cards` is at fault
  instead, or if a list's items aren't records. core/schema.tests expects just the key's name, so
  that test and NOTES.md disagree.

### What was tried
- A second implementation, in Python, of the format and the rules as README.md gives them, with its
  own XXH64 and CRC. It shares no code with the package or the plain model, and takes only the
  schema's fingerprint from the package. It was compared with an optimized outside program on 39,500
  random messages, with extreme numbers, non-ASCII names, and keys that are prefixes or aren't UTF-8.
  - Every message and 148,000 splits were the same byte for byte, and 88,000 refusals agreed.
  - Every part read the same in place, with its positions and `follow()`, and its value could be
    encoded again. Each split joined from its parts given twice.
  - On 53,000 small splits, a search of all the cuts found none with fewer parts.
  - It agreed with `open` on 474,000 forgeries with a mended hash or checksum, of which 88,000 open.
- Visitors that split again or fail with the package's own errors; 64 tasks splitting one message;
  a list looped over twice; a whole message among its parts; which of several mistakes `encode`
  reports; and bad table schemas. `Schema` took a type nested 100,000 deep.
- Times for a part of a million entries before a million tiny parts, 200 tables with the same keys,
  a chain of 1,000 tables, long keys that differ only in the middle, a million grouped lists, and a
  plain list of divisible ones. Each call took under 2 s. A message of 1 MB whose parts have 5 GB,
  more than the format's largest size, split in 4.4 s and joined in 0.6 s.
- `stet release`, and the tests as JavaScript and as Wasm. All passed.

### For the owner to decide
These follow the six above. Each was tried, and could hurt a user.

7. **`text()` takes time in proportion to the text, at every use.** A hostile message of 4 MB, whose
   500,000 items share a non-ASCII text of 2 MB, opens in 1 ms. Asking each item whether its text is
   empty then takes 45 s. At 1 MB it takes 2.8 s, and at 62 KB 12 ms. `value()` has a limit against
   this, but reading in place has none, and README.md doesn't warn of it.
8. **`value()`'s limit doesn't bound its memory.** Only text and bytes count, so `value(limit: 0)`
   succeeds on a list of 50 million u8s (50 MB), and takes 1.6 GB.
9. **Different messages can have one id.** The numbers 0 to 24 under a field `add`, and under a
   field `remove` in another schema, have the same id. A receiver that collects parts by id alone
   mixes them, and `join` then refuses the set. A message that's sent twice on purpose also can't be
   told from a repeat.
10. **`open` can take another schema's message.** The u32 fields `price, rev2498` have the same
    fingerprint as `rev48824, price`, so a price of 500 is read as 7, with no error. By accident
    that's one pair of schemas in 4 billion, but a search found this one in under 50,000 tries.
11. **A forged part opens.** With one value changed and the checksum mended, a receiver that reads
    the part alone gets the false value. `join` refuses it, unless the ids are forged too.
