// Works out which entries a part carries. The planner and the slicer each do that as they reach the
// part, so a plan doesn't have to hold the entries of all its parts.

import ./cut { Cut }
import ./layout { Count }
import ./links { Link, Mentions, all_mentions, link_of_entry, mentions_between, mentions_in_entry }
import ./message { Contents }
import ./schema { RecordShape, Target }

internal data Entry { target: Target, index: Count }

// The indexes of some entries, for each of the message's own fields.
internal type Selection = List<List<Int>>

internal type Cargo {
  internal readonly contents: Contents,
  internal readonly root: read RecordShape,
  entries_by_link: Map<Link, Entry>,
  in_message: Mentions,
  internal readonly loaded: Selection,
  // The links that are still to be followed, and those that have been.
  wanted: List<Link> = [],
  followed: Set<Link> = Set(),
}

// Returns none if there are no tables, and so there's nothing to work out.
internal fn Cargo.of(contents: Contents, root: RecordShape) -> Cargo? {
  if not root.has_tables { return none }
  Cargo {
    contents,
    root,
    entries_by_link: index_entries(contents, root),
    in_message: all_mentions(contents, root),
    loaded: root.members.map(_ => List<Int>()),
  }
}

fn index_entries(contents: Contents, root: RecordShape) -> Map<Link, Entry> {
  var entries = Map<Link, Entry>()
  for target in 0..root.members.size {
    list = root.table(target) else continue
    at = contents.table_at(root, target)
    for index in 0..list.span(contents.bytes, at).count {
      entries[link_of_entry(contents, list, at, index)] = Entry { target, index }
    }
  }

  entries
}

// Starts again with no entries, and wants those for the part between two cuts.
internal fn Cargo.start_part(edit self, start: Cut, end: Cut) {
  for edit indexes in @loaded { indexes.clear() }
  @wanted.clear()
  @followed.clear()
  @want(mentions_between(@contents, @root, start, end))
}

// Takes in what's mentioned by something that was added to the part. An entry that merely lies
// between the part's cuts is wanted only if nothing in the message refers to it.
internal fn Cargo.want(edit self, mentions: Mentions) {
  for mention, _ in mentions {
    match mention {
      :reference(link) => @wanted.push(link)
      :entry(link) => if not @in_message.has(:reference(link)) { @wanted.push(link) }
    }
  }
}

// Loads an entry that's wanted, and wants those that it refers to. Returns none once the part has
// all that it needs.
internal fn Cargo.load_next(edit self) -> Entry? {
  while @wanted.pop() is some(link) {
    if @followed.add(link) and @entries_by_link.get(link) is some(entry) {
      @loaded[entry.target].push(entry.index)
      at = @contents.table_at(@root, entry.target)
      for mention, _ in mentions_in_entry(
        @contents,
        @root.known_table(entry.target),
        at,
        entry.index,
      ) {
        if mention is :reference(next) { @wanted.push(next) }
      }

      return entry
    }
  }

  none
}

// Returns the entries for the part between two cuts, in the order of their tables.
internal fn entries_between(edit cargo: Cargo?, start: Cut, end: Cut) -> Selection {
  edit tables = cargo else return []
  tables.start_part(start, end)
  while tables.load_next() is not none {}
  tables.loaded.map(indexes => indexes.sorted())
}
