# Reviews

## 2027-01-07, at a5a07f9, after the cap was added
**No bug was found.**

### What was tried
- README.md's three examples, from a program that added the package with `stet add`.
- 170,000 random messages, deeper and wider than the tests make, with up to five tables, with and
  without a cap. The parts and all 285,000 refusals were the plain model's, the three ways of asking
  agreed on the parts, and shuffled parts joined to the same bytes. 29,000 sets drawn from two
  splits of one message never joined to wrong bytes.
- The lowest and highest limit and cap; no fields; an empty field name, and `.a[0]`; empty records;
  −0 and NaN; NUL and `SPL1` in text; negative, interleaved and distant group keys; parts carried as
  bytes inside another message; repeated parts; and a part cut short at every length.
- Times for half a million items, changing one thing at a time: a cap of 1, one huge part before
  tiny ones, one huge group, chained groups, keys that differ only in their high bits, and one entry
  that leads to 10,000 others. Also keys of 100 KB, and lists nested 5,000 deep. Each call took
  under a second. A schema of 2,000 fields adds 10 µs a part to `join`, or 5 s for 500,000 parts.
- The three programs in slow/, at 4 GiB, and both benchmarks. bench/tables.stet's `split` took 0.7
  to 2.6 s where README.md says about half a second, but the builds from before the cap were as slow
  and as uneven, so that seems to be the machine.

### For the owner to decide
README.md or NOTES.md names each of these. Each was tried, and could hurt a user.

1. **A group can stop a whole message at a cap.** Take 11 cards, of which only the first and the
   last are grouped, at a cap of 10. Nothing is sent: `OverCap` says that 11 items need a cap of 11.
   Two grouped sections, one with 11 products, are refused too. Should a group only be refused for
   its own members, or be cut inside? This is the open question in NOTES.md.
2. **A group with the key 0 is separated, with no error.** With the keys 2, 0, 0, 1, 1 and a cap of
   2, the two items with the key 0 go in different parts. A sender that numbers its groups from 0
   won't find out.
3. **Two attempts at one message look alike.** 25 items at a cap of 10, and again at a cap of 9,
   both make three parts with the same id. `join` refuses a mix, but a receiver that reads each part
   alone gets parts 0, 1 and 2 of 3, with 9, 9 and 5 items or with 10, 10 and 7. Only
   `first_position()` shows that items were lost or repeated.
4. **A relay can't lower the cap.** A part of 10 items at a cap of 5 is `AlreadySplit`. Encoding it
   again gives it a new id, so it no longer joins with the others.
5. **Any table can make `part_sizes` slow, even an empty one.** With a plain list of 20,000 numbers
   beside 500,000 items, at a cap of 1, it takes 8 ms. With an empty table added, it takes 24 s. The
   message has 2 MB and its parts would have 40 GB, which is the kind of split that README.md says
   to find out about by `part_sizes`.
6. **`value()` refuses some honest messages by default.** One of 162 KB, whose 40,000 items share a
   text of 2,000 bytes, fails with `OverCopyLimit` until the caller gives a higher limit.
