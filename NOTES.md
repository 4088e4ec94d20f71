# Notes

## Rules that must always hold
1. No part is larger than the limit, or has more items in a divisible list than my cap.
2. Every part is a valid message, which I can read alone and in place, with the context of each of
   its items. I can follow each of its references, with that part alone, to the same entry as in the
   original.
3. Items that I marked as belonging together arrive whole, in one part.
4. Joining all the parts, in any order, gives back exactly the message that I split, with the entries
   that nothing refers to.
5. A split is refused only if my cap is below 1, or something indivisible can't fit the limit or the
   cap, and then the error names it. A part is indivisible: it's passed on unchanged if it's within
   both, and is otherwise refused as already split.
6. Sizes are exact: a part is never cut while the next item and its entries would still fit both the
   limit and the cap.
7. Bad bytes, or a missing or foreign part, give me an error, and never a crash or a wrong message.
   Damaged bytes give me that error when I open them, even in a part that I read alone.
8. Copying a value out never copies more text and bytes than its limit.
9. A part has just the entries that its items and context refer to, directly or through other
   entries. An entry that nothing refers to counts as an item, so it's in exactly one part.
10. Nothing is encoded or opened with a reference to a missing entry, or with a table whose keys
    don't strictly ascend, or include 0 or an empty one.
11. However long a shared string is, it doesn't slow each read of it in place, or each reference that
    I follow. Opening takes time in proportion to the size.
12. A field of the context whose type has no reference in it doesn't make `part_sizes` take longer
    for each part, even if the message has a table.
13. A bad schema's error names the innermost field whose type breaks the rule, and any key that's at
    fault. For a cycle, that's one of the tables on it. For two fields with one name, it gives just
    that name.

## Other rules
- Group keys are compared within one list, so the same key in two sections makes two groups. An item
  whose key no other item of its list has isn't in a group, so it may be cut inside.
- A part never ends with an enclosing item that has none of its items there, unless it has none at all.
- If the message's own fields can't fit, the error names them and not an item. Among items, the
  first in reading order is named, whether it's over the limit or the cap. A group that's over both
  is refused for the limit.
- `heaviest_field` never names a field inside a record or a table. A refusal of an item has none.
- A message with nothing to divide is said to need 8 bytes more than its own size, for a part's
  checksum, though it passes whole at its own size.
- A part can't be larger than the format's 2^32 − 1 bytes, so a higher limit counts as that, and a
  refusal gives that as its limit. This only shows when a cap divides a message of nearly that size.
- `join` compares the schemas themselves, so it refuses a part of another schema even if the
  fingerprints are the same.
- `value` fails with a negative limit, even if there's no text to copy.
- `encode` writes every NaN the same way. `open` accepts any, and split and join keep its bits.
- `encode` reports a value of the wrong type first, then a bad key, and then a missing entry, since
  each can cause the next. Of each kind, it reports the first in reading order.
- A signed key may be negative, and those come before the positive ones.
- `open` and `join` accept a part with an entry that it doesn't need, if that's a true copy.
