// Works out which entries a part carries. The planner and the slicer each do that as they reach the
// part, so a plan doesn't have to hold the entries of all its parts.

part proofs/cargo

import ./cut { Cut }
import ./entry_index { EntryIndex, index_entries, is_index_of }
import ./layout { Count }
import ./links { Link, Mention, Mentions, all_mentions, mentions_between, mentions_in_entry }
import ./message { Contents }
import ./needs
import ./selections
import ./shapes { RecordShape, Target }
import ./sizes { Excerpt, Measure }
import ./tables
import ./valid

internal data Entry { target: Target, index: Count }

inline fn entry_for(entries: EntryIndex, link: Link) -> Entry? {
  Entry { target: link.target, index: try entries.get(link) }
}

// The indexes of some entries, for each of the message's own fields.
internal type Selection = List<List<Int>>

internal type Cargo {
  internal readonly contents: Contents,
  internal readonly root: read RecordShape,
  entries_by_link: EntryIndex,
  in_message: Mentions,
  internal readonly loaded: Selection,
  // The links that are still to be followed, and those that have been.
  wanted: List<Link> = [],
  followed: Set<Link> = Set(),
  // What the part mentions, outside its entries.
  given: ProofOnly<List<Mention>> = proof_only([]),
}
  claim valid.is_valid_message(@contents, @root) and is_index(@contents, @root, @entries_by_link)
  claim every mention: Mention {
    @in_message.has(mention) == needs.occurs(@contents, @root, mention)
  }
  claim selections.is_selection(@contents, @root, @loaded)
    and selects(@contents, @root, @loaded, @followed)
  claim is_on_course(@contents, @root, @given, @followed, @wanted)

// Returns none if there are no tables, and so there's nothing to work out.
internal fn Cargo.of(contents: Contents, root: RecordShape) -> Cargo? {
  proved require valid.is_valid_message(contents, root) and tables.has_valid_keys(contents, root)
  claim is_for(result, contents, root)
  claim never panics except ["deep recursion"]

  if not root.has_tables { return none }
  Cargo {
    contents,
    root,
    entries_by_link: index_entries(contents, root, min_size: 0),
    in_message: all_mentions(contents, root),
    loaded: root.members.map(_ => List<Int>()),
  }
}

// Starts again with no entries, and wants those for a part that has these mentions.
internal fn Cargo.start_part(edit self, mentions: [Mention]) {
  claim @has_same_message(old self) and every indexes in @loaded { indexes.is_empty() }
  claim every mention: Mention { @has(mention) == mentions.has(mention) }
  claim never panics

  // The message may have far more fields than the last part had entries.
  for link in @followed {
    invariant @loaded.size == old @loaded.size and every target, indexes in @loaded {
      indexes.is_empty()
        or (indexes == (old @loaded)[target]
          and tables.link_of(@contents, @root, target, indexes[0]) is some(first)
          and first.target == target
          and _rest.has(first))
    }

    if edit @loaded.get(link.target) is some(indexes) { indexes.clear() }
  }

  @given = proof_only([])
  @wanted.clear()
  @followed.clear()
  @want(mentions)
}

// Takes in what's mentioned by something that was added to the part. An entry that merely lies
// between the part's cuts is wanted only if nothing in the message refers to it.
internal fn Cargo.want(edit self, mentions: [Mention]) {
  claim @has_same_message(old self) and @loaded == old @loaded
  claim every mention: Mention {
    @has(mention) == ((old self).has(mention) or mentions.has(mention))
  }

  claim never panics

  for mention in mentions {
    spec was_wanted = @wanted
    match mention {
      :reference(link) => @wanted.push(link)
      :entry(link) => if not @in_message.has(:reference(link)) { @wanted.push(link) }
    }

    proof mention_is_given(@contents, @root, @given, @followed, was_wanted, mention, @wanted)
    @given = proof_only(@given + [mention])
  }
}

// Loads an entry that's wanted, and wants those that it refers to. Returns none once the part has
// all that it needs.
internal fn Cargo.load_next(edit self) -> Entry? {
  claim @is_for_same_part(old self)
  claim if result is some(entry) {
    selections.gains(@contents, @root, old @loaded, entry.target, entry.index, @loaded)
      and 0 <= @room_left() < (old self).room_left()
  } else {
    @is_complete() and @loaded == old @loaded
  }

  claim never panics except ["deep recursion"]

  spec var was_wanted = @wanted
  while @wanted.pop() is some(link) {
    invariant @loaded == old @loaded and selects(@contents, @root, @loaded, @followed)
    invariant was_wanted == @wanted and is_on_course(@contents, @root, @given, @followed, @wanted)

    spec was_followed = @followed
    proof index_gives_the_entry(@contents, @root, @entries_by_link, link)
    if @followed.add(link) and entry_for(@entries_by_link, link) is some(entry) {
      @loaded[entry.target].push(entry.index)
      @wanted.append(references_in(@contents, @root, entry))
      proof entry_is_loaded(
        @contents,
        @root,
        @entries_by_link,
        old @loaded,
        was_followed,
        link,
        entry,
        @loaded,
        @followed,
      )
      proof link_is_followed(
        @contents, @root, @given, was_followed, was_wanted, link, @followed, @wanted,
      )
      proof entry_takes_room(@contents, @root, old @loaded, entry, @loaded)
      return entry
    }

    proof link_is_followed(
      @contents, @root, @given, was_followed, was_wanted, link, @followed, @wanted,
    )
    spec was_wanted = @wanted
  }

  none
}

fn references_in(contents: Contents, root: RecordShape, entry: Entry) -> List<Link> {
  proved require valid.is_valid_message(contents, root)
    and entry.index < tables.entry_count(contents, root, entry.target)
  claim every link: Link {
    result.has(link) == needs.refers_to(contents, root, entry.target, entry.index, link)
  }

  claim never panics except ["deep recursion"]

  proof tables.table_is_valid(contents, root, entry.target)
  at = contents.table_at(root, entry.target)
  mentions = mentions_in_entry(contents, root.known_table(entry.target), at, entry.index)
  var links = List<Link>()
  for mention, _ in mentions {
    invariant every link: Link {
      links.has(link) == (mentions.has(:reference(link)) and not _rest.has(:reference(link)))
    }

    if mention is :reference(link) { links.push(link) }
  }

  links
}

// Returns the entries for the part between two cuts, in the order of their tables.
internal fn Cargo.entries_between(edit self, start: Cut, end: Cut) -> Selection {
  spec part = sizes.between(old @contents, start, end)
  proved require start <= end
  claim @has_same_message(old self) and selections.is_selection(@contents, @root, result)
  claim needs.are_needed(part, @root, result) and every indexes in result { indexes.is_sorted() }
  claim terminates
  claim never panics except ["deep recursion"]

  @start_part(mentions_between(@contents, @root, start, end).keys())
  while @load_next() is not none {
    decreases @room_left()
  }

  proof complete_cargo_is_right(self, part)

  // Most fields aren't tables, and even sorting nothing would cost as much as copying one.
  @loaded.map(indexes => if indexes.is_empty() { List<Int>() } else { indexes.sorted() })
}
