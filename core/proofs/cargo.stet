// A cargo ends up with just the entries that its part needs.

part of cargo

// Whether this is what `Cargo.of` gives for a message.
internal spec fn is_for(cargo: Cargo?, contents: Contents, root: RecordShape) -> Bool {
  if cargo is some(hold) {
    root.has_tables and hold.contents == contents and hold.root == root
  } else {
    not root.has_tables
  }
}

internal spec fn Cargo.has_same_message(self, earlier: Cargo) -> Bool {
  @contents == earlier.contents and @root == earlier.root
}

internal spec fn Cargo.is_for_same_part(self, earlier: Cargo) -> Bool {
  @has_same_message(earlier) and @given == earlier.given
}

// This is the room that the entries which aren't loaded would take. Each takes some.
internal spec fn Cargo.room_left(self) -> Int {
  selections.most_room(@contents, @root, @root.members.size)
    - selections.in_all(@contents, :body, @root, @loaded)
}

proof fn entry_takes_room(
  message: Contents,
  root: RecordShape,
  fewer: [List<Int>],
  entry: Entry,
  more: [List<Int>],
) {
  require valid.is_valid_message(message, root), selections.is_selection(message, root, fewer)
  require selections.gains(message, root, fewer, entry.target, entry.index, more)
  claim selections.in_all(message, :body, root, fewer)
    < selections.in_all(message, :body, root, more)
    <= selections.most_room(message, root, root.members.size)

  selections.gain_adds_its_cost(message, root, fewer, entry.target, entry.index, more)
  selections.body_fits(sizes.bare(message), root, more)
  tables.table_is_valid(message, root, entry.target)
  if tables.table_of(root, entry.target) is some(list) and list.item is :record(record) {
    slot = valid.item_slot(list, tables.table_at(message, root, entry.target), entry.index)
    sizes.members_grow(sizes.whole(message), :body, record, valid.word(message, slot), 0)
  }
}

internal spec fn Cargo.has(self, mention: Mention) -> Bool { @given.has(mention) }

// Whether it has taken in just the mentions that `amount` says occur.
internal spec fn Cargo.was_given(self, amount: fn(Measure) -> Int) -> Bool {
  every what: Measure {
    if what is :mentions(mention) { @has(mention) == (amount(what) > 0) }
  }
}

internal spec fn Cargo.is_complete(self) -> Bool { @wanted.is_empty() }

// The index

spec fn is_index(message: Contents, root: RecordShape, entries: EntryIndex) -> Bool {
  opaque

  tables.has_valid_keys(message, root) and is_index_of(message, root, 0, entries)
}

proof fn index_gives_the_entry(
  message: Contents,
  root: RecordShape,
  entries: EntryIndex,
  link: Link,
) {
  require is_index(message, root, entries)
  claim if entry_for(entries, link) is some(entry) {
    tables.link_of(message, root, entry.target, entry.index) == link
  }

  claim is_only_entry(message, root, link, entry_for(entries, link))
  claim every next: Link {
    needs.leads_to(message, root, link, next)
      == (entry_for(entries, link) is some(entry)
        and needs.refers_to(message, root, entry.target, entry.index, next))
  }

  prove every target in 0..root.members.size {
    every index in 0..tables.entry_count(message, root, target) {
      if tables.link_of(message, root, target, index) == link {
        entry_for(entries, link) is some(entry) and entry.target == target and entry.index == index
      }
    }
  } by {
    if entry_for(entries, link) is some(entry) {
      tables.links_are_distinct(message, root, target, index, entry.target, entry.index)
    }
  }
}

spec fn is_only_entry(message: Contents, root: RecordShape, link: Link, found: Entry?) -> Bool {
  every target in 0..root.members.size {
    every index in 0..tables.entry_count(message, root, target) {
      if tables.link_of(message, root, target, index) == link {
        found is some(entry) and entry.target == target and entry.index == index
      }
    }
  }
}

// What's loaded

// Whether a selection has just the entries with these links.
spec fn selects(
  message: Contents,
  root: RecordShape,
  loaded: [List<Int>],
  links: Set<Link>,
) -> Bool {
  every target, indexes in loaded {
    every index in 0..tables.entry_count(message, root, target) {
      indexes.has(index)
        == (tables.link_of(message, root, target, index) is some(link) and links.has(link))
    }
  }
}

proof fn entry_is_loaded(
  message: Contents,
  root: RecordShape,
  entries: EntryIndex,
  loaded: [List<Int>],
  followed: Set<Link>,
  link: Link,
  entry: Entry,
  now_loaded: [List<Int>],
  now_followed: Set<Link>,
) {
  require is_index(message, root, entries),
    entry_for(entries, link) == entry,
    not followed.has(link)
  require selections.is_selection(message, root, loaded), selects(message, root, loaded, followed)
  require entry.target < loaded.size,
    now_loaded == loaded.with_item_at(entry.target, loaded[entry.target] + [entry.index])
  require every other: Link {
    now_followed.has(other) == (followed.has(other) or other == link)
  }

  claim selections.gains(message, root, loaded, entry.target, entry.index, now_loaded)
  claim selections.is_selection(message, root, now_loaded)
  claim selects(message, root, now_loaded, now_followed)

  index_gives_the_entry(message, root, entries, link)
  prove not loaded[entry.target].has(entry.index)
}

// The search

spec fn is_reached(message: Contents, root: RecordShape, given: [Mention], link: Link) -> Bool {
  opaque

  needs.is_reached(message, root, mention => given.has(mention), link)
}

// Whether all that's followed or wanted is needed, and all that's needed can still be reached.
spec fn is_on_course(
  message: Contents,
  root: RecordShape,
  given: [Mention],
  followed: Set<Link>,
  wanted: [Link],
) -> Bool {
  opaque

  every link: Link {
    if followed.has(link) or wanted.has(link) {
      is_reached(message, root, given, link)
    } else {
      not needs.calls_for(message, root, mention => given.has(mention), link)
        and every earlier: Link {
          not (followed.has(earlier) and needs.leads_to(message, root, earlier, link))
        }
    }
  }
}

proof fn mention_is_given(
  message: Contents,
  root: RecordShape,
  given: [Mention],
  followed: Set<Link>,
  wanted: [Link],
  mention: Mention,
  now_wanted: [Link],
) {
  require is_on_course(message, root, given, followed, wanted)
  require every link: Link {
    now_wanted.has(link)
      == (wanted.has(link) or needs.calls_for(message, root, other => other == mention, link))
  }

  claim is_on_course(message, root, given + [mention], followed, now_wanted)

  prove every link: Link {
    if is_reached(message, root, given, link)
        or needs.calls_for(message, root, other => other == mention, link) {
      is_reached(message, root, given + [mention], link)
    }
  }
}

proof fn link_is_followed(
  message: Contents,
  root: RecordShape,
  given: [Mention],
  followed: Set<Link>,
  wanted: [Link],
  link: Link,
  now_followed: Set<Link>,
  now_wanted: [Link],
) {
  require is_on_course(message, root, given, followed, wanted), wanted.has(link)
  require every other: Link {
    now_followed.has(other) == (followed.has(other) or other == link)
  }

  require every other: Link {
    other == link
      or now_wanted.has(other)
        == (wanted.has(other)
          or (not followed.has(link) and needs.leads_to(message, root, link, other)))
  }

  claim is_on_course(message, root, given, now_followed, now_wanted)

  prove is_reached(message, root, given, link)
}

internal proof fn complete_cargo_is_right(cargo: Cargo, part: Excerpt) {
  require cargo.is_complete(),
    part.message == cargo.contents,
    cargo.was_given(what => part.in_all(what, cargo.root))
  claim needs.are_needed(part, cargo.root, cargo.loaded)

  search_is_over(part, cargo.root, cargo.given, cargo.followed)
}

proof fn search_is_over(part: Excerpt, root: RecordShape, given: [Mention], followed: Set<Link>) {
  require is_on_course(part.message, root, given, followed, [])
  require every mention: Mention {
    given.has(mention) == (part.in_all(:mentions(mention), root) > 0)
  }

  claim every link: Link { followed.has(link) == needs.is_needed(part, root, link) }

  // What has been followed is one of the sets that `is_needed` asks about, so it lacks nothing.
  prove needs.is_closed(part.message, root, followed)
}
