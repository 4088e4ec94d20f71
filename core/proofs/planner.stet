// What's true of a planner as it goes. None of this runs.

part of planner

spec fn Planner.part_start(self) -> Int { plans.start_of(@parts, @parts.size) }

// Returns where the next part would start, or where this one does if it has no opening.
spec fn Planner.last_cut(self) -> Int { @last_opening?.end else @part_start() }

spec fn Planner.total(self, what: Measure, start: Int, end: Int) -> Int {
  plans.total(@contents, @root, what, start, end)
}

// Whether the part between two cuts has the trail and nothing else.
spec fn Planner.is_just_the_trail(self, start: Int, end: Int) -> Bool {
  every what: Measure {
    @meter.trail_tally(what) == sizes.capped(what, @total(what, start, end))
  }
}

// Whether the meter has the size of the current part, if that were to end here.
spec fn Planner.has_measured(self, end: Int) -> Bool {
  every what: Measure {
    @meter.tally(what) == sizes.capped(what, @total(what, @part_start(), end))
  }
}

// Whether the parts so far are right, and so would the current one be if it ended at its opening.
spec fn Planner.is_sound(self) -> Bool {
  valid.is_valid_message(@contents, @root)
    and @meter.contents == @contents
    and plans.are_right(@contents, @root, @limit, @parts)
    and (if @last_opening is some(opening) {
      plans.is_right(@contents, @root, @limit, @part_start(), opening)
    })
    and @meter.part == @parts.size + 1
    and @parts.size <= @part_start()
}

// Whether everything that begins before an offset has been counted, though it may not fit.
spec fn Planner.has_counted(self, offset: Int) -> Bool {
  @is_sound()
    and @last_cut() < offset <= @contents.string_table_at
    and @has_measured(offset)
    and (@is_between_items or @is_just_the_trail(@last_cut(), offset))
}

spec fn Planner.has_reached(self, offset: Int) -> Bool {
  @has_counted(offset) and @meter.size <= @limit
}

// Whether the planner is in a record or a list, and the trail is its context.
spec fn Planner.is_in(self, shape: Shape, at: Int) -> Bool {
  valid.is_valid_container(@contents, shape, at)
    and plans.is_in_focus(@contents, @root, shape, at)
    and @is_just_the_trail(at, at + 1)
    and @had_no_stop(at)
}

// Whether, if it's in the middle of an item, a part could have stopped nowhere since the last cut.
spec fn Planner.had_no_stop(self, offset: Int) -> Bool {
  @is_between_items or plans.has_no_stop(@contents, @root, @last_cut(), offset)
}

spec fn Planner.has_same_job(self, earlier: Planner) -> Bool {
  @contents == earlier.contents and @root == earlier.root and @limit == earlier.limit
}

// Whether it's back at the same depth, and any cut since was at the opening that it had, or later.
spec fn Planner.follows(self, earlier: Planner) -> Bool {
  @has_same_job(earlier)
    and @meter.trail == earlier.meter.trail
    and @last_cut() >= earlier.last_cut()
    and (@is_between_items or (not earlier.is_between_items and @last_cut() == earlier.last_cut()))
    and if @parts.size > earlier.parts.size {
      @part_start() >= earlier.last_cut()
    } else {
      @parts.size == earlier.parts.size and @part_start() == earlier.part_start()
    }
}

// Whether it has placed all the items in a record or a list.
spec fn Planner.has_walked(self, earlier: Planner, shape: Shape, at: Int) -> Bool {
  @follows(earlier)
    and @has_reached(valid.end_of(@contents, shape, at))
    and (@is_between_items or plans.has_no_items(@contents, shape, at))
}

// Whether an error is right about the run that begins at `start`, or about something inside it.
spec fn Planner.can_blame_run(self, list: ListShape, at: Int, start: Int, error: TooLarge) -> Bool {
  end = start + error.item_count
  is_about_the_run =
    error.path == "" and plans.needs(@contents, @root, list, at, start, end, error.needed)
  inner = valid.item_start(@contents, list, at, start)
  (is_about_the_run
      and error.needed > @limit
      and error.limit == @limit
      and error.heaviest_field is none)
    or (list.item.is_container() and @can_blame(list.item, inner, error))
}

// Whether an error is right, with a path that starts at this record or list.
spec fn Planner.can_blame(self, shape: Shape, at: Int, error: TooLarge) -> Bool {
  error.needed > @limit
    and error.limit == @limit
    and error.heaviest_field is none
    and plans.leads_to_blame(
      @contents, @root, shape, at, error.path.bytes, error.item_count, error.needed,
    )
}

proof fn meter_has_the_size(meter: Meter, root: RecordShape, start: Int, end: Int) {
  spec part = sizes.between(meter.contents, start, end)

  require every what: Measure {
    meter.tally(what) == sizes.capped(what, part.in_all(what, root))
  }

  claim meter.size == part.size(root)
}

proof fn body_fits(message: Contents, root: RecordShape, start: Int, end: Int) {
  require valid.is_valid_record(message, root, header_size)
  claim plans.total(message, root, :body, start, end) <= message.string_table_at

  sizes.body_in_members(sizes.between(message, start, end), root, header_size, root.members.size)
  valid.members_are_in_order(message, root, header_size, 0, root.members.size)
}
