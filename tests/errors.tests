import splitter { BadSchema, CantJoin, Malformed, Misread, OverCopyLimit, TooLarge, WrongValue }

test "errors say where the problem is" {
  expect "{BadSchema.repeated_field("sku")}" == "a record has two fields named sku"
  expect "{WrongValue { path: "cards[1].tag", expected: "text" }}" == "cards[1].tag has to be text"
  expect "{Malformed.damaged(48)}" == "the message is damaged at byte 48"
  expect "{Misread.no_such_item(3)}" == "the list has no item 3"
  expect "{OverCopyLimit { limit: 999 }}"
    == "the value's text and bytes are over the limit of 999 bytes to copy"
  expect "{CantJoin.missing_part(2)}" == "part 2 is missing"
  expect "{TooLarge { path: "", item_count: 1, needed: 90, limit: 64 }}"
    == "the message without its divisible lists needs a part of 90 bytes, and the limit is 64"
}
