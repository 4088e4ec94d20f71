// What's true of a planner as it goes. None of this runs.

part of planner

spec fn Planner.part_start(self) -> Int { plans.start_of(@parts, @parts.size) }

// Returns where the next part would start, or where this one does if it has no opening.
spec fn Planner.last_cut(self) -> Int { @last_opening?.end else @part_start() }

spec fn Planner.total(self, what: Measure, start: Int, end: Int) -> Int {
  plans.total(@contents, @root, what, start, end)
}

spec fn Planner.is_within_cap(self, start: Int, end: Int) -> Bool {
  if @cap is some(most) { @total(:over_cap(most), start, end) == 0 } else { true }
}

// Whether the part between two cuts has the trail and nothing else.
spec fn Planner.is_just_the_trail(self, start: Int, end: Int) -> Bool {
  every what: Measure {
    @meter.trail_tally(what) == sizes.as_tallied(what, @total(what, start, end))
      and if @root.has_tables and what is :mentions(mention) {
        @meter.trail.mentions.has(mention) == (@total(what, start, end) > 0)
      }
  }
}

spec fn Planner.entries(self) -> [List<Int>] {
  if @cargo is some(cargo) { cargo.loaded } else { [] }
}

// Whether the meter has what lies between two cuts and the entries so far, and the cargo knows what
// that mentions.
spec fn Planner.has_measured(self, start: Int, end: Int) -> Bool {
  every what: Measure {
    total = @total(what, start, end)
    @meter.tally(what)
        == sizes.as_tallied(what, total + selections.in_all(@contents, what, @root, @entries()))
      and if @cargo is some(cargo) and what is :mentions(mention) {
        cargo.has(mention) == (total > 0)
      }
  }
}

// Whether no entry is waiting to be counted.
spec fn Planner.is_loaded(self) -> Bool {
  @meter.contents == @contents
    and is_for(@cargo, @contents, @root)
    and if @cargo is some(cargo) { cargo.is_complete() }
}

// Whether the parts so far are right, and so would the current one be if it ended at its opening.
spec fn Planner.is_sound(self) -> Bool {
  valid.is_valid_message(@contents, @root)
    and plans.is_good_cap(@cap)
    and @is_loaded()
    and plans.are_right(@contents, @root, @limit, @cap, @parts)
    and (if @last_opening is some(opening) {
      plans.is_right(@contents, @root, @limit, @cap, @part_start(), opening)
    })
    and @meter.part == @parts.size + 1
    and @parts.size <= @part_start()
}

// Whether everything that begins before an offset has been counted, though it may not fit.
spec fn Planner.has_counted(self, offset: Int) -> Bool {
  @is_sound()
    and @last_cut() < offset <= @contents.string_pool_at
    and @has_measured(@part_start(), offset)
    and (@is_between_items or @is_just_the_trail(@last_cut(), offset))
}

spec fn Planner.has_reached(self, offset: Int) -> Bool {
  @has_counted(offset)
    and @meter.size <= @limit
    and @is_within_cap(@part_start(), offset)
    and (@is_between_items or @is_within_cap(@last_cut(), offset))
}

// Whether the planner is in a record or a list, and the trail is its context.
spec fn Planner.is_in(self, shape: Shape, at: Int) -> Bool {
  valid.is_valid_container(@contents, shape, at)
    and plans.is_in_focus(@contents, @root, shape, at)
    and @is_just_the_trail(at, at + 1)
    and @is_within_cap(at, at + 1)
    and @had_no_stop(at)
}

// Whether, if it's in the middle of an item, a part could have stopped nowhere since the last cut.
spec fn Planner.had_no_stop(self, offset: Int) -> Bool {
  @is_between_items or plans.has_no_stop(@contents, @root, @last_cut(), offset)
}

spec fn Planner.has_same_job(self, earlier: Planner) -> Bool {
  @contents == earlier.contents
    and @root == earlier.root
    and @limit == earlier.limit
    and @cap == earlier.cap
}

// Whether it's back at the same depth, and any cut since was at the opening that it had, or later.
spec fn Planner.follows(self, earlier: Planner) -> Bool {
  @has_same_job(earlier)
    and @meter.trail == earlier.meter.trail
    and @last_cut() >= earlier.last_cut()
    and (@is_between_items or (not earlier.is_between_items and @last_cut() == earlier.last_cut()))
    and if @parts.size > earlier.parts.size {
      @part_start() >= earlier.last_cut()
    } else {
      @parts.size == earlier.parts.size and @part_start() == earlier.part_start()
    }
}

// Whether it has placed all the items in a record or a list.
spec fn Planner.has_walked(self, earlier: Planner, shape: Shape, at: Int) -> Bool {
  @follows(earlier)
    and @has_reached(valid.end_of(@contents, shape, at))
    and (@is_between_items or plans.has_no_items(@contents, shape, at))
}

// Whether an error is right about the run that begins at `start`, or about something inside it.
spec fn Planner.can_blame_run(self, list: ListShape, at: Int, start: Int, error: Misfit) -> Bool {
  end = start + error.item_count
  is_about_the_run =
    error.path == "" and plans.needs(@contents, @root, list, at, start, end, error.need)
  inner = valid.item_start(@contents, list, at, start)
  (is_about_the_run and @lacks(error.need))
    or (list.item.is_container() and @can_blame(list.item, inner, error))
}

// Whether an error is right, with a path that starts at this record or list.
spec fn Planner.can_blame(self, shape: Shape, at: Int, error: Misfit) -> Bool {
  @lacks(error.need)
    and plans.leads_to_blame(
      @contents, @root, shape, at, error.path.bytes, error.item_count, error.need,
    )
}

spec fn Planner.lacks(self, need: Need) -> Bool {
  match need {
    :limit(needed) => needed > @limit
    :cap(needed) => @cap is some(most) and needed > most
  }
}

proof fn meter_has_the_size(planner: Planner, start: Int, end: Int) {
  spec part = sizes.between(planner.contents, start, end)

  require planner.is_loaded(), planner.has_measured(start, end)

  claim needs.are_needed(part, planner.root, planner.entries())
  claim planner.meter.size == part.size(planner.root)

  if planner.cargo is some(cargo) { complete_cargo_is_right(cargo, part) }
  needs.order_is_ignored(part, planner.root, planner.entries())
  sizes.tallies_give_the_size(
    part,
    planner.root,
    planner.meter.tally(:body),
    planner.meter.is_used(),
  )
}
