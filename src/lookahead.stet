// Steps through the repeater counts from none upward, and tells whether a higher one is quieter.
//
// Without repairs, it's enough to look at the next count: once an added repeater raises the noise,
// so does every later one (see placement.stet). With repairs, each count shares them out afresh, so
// the noise can rise and then fall again, and it looks at the next ten.
import ./cable { Cable }
import ./placement
import ./route { Layout }

const counts_ahead_with_repairs = 10

// One count's layout, and its total gain at end of life. The lower that is, the quieter it is.
pub data Count { layout: Layout, total_gain_db: F64 }

fn Count.of(cable: Cable, take layout: Layout) -> Count {
  Count { total_gain_db: cable.total_gain_db(layout), layout }
}

// Placing a count is slow, so each is placed only once it's asked about, and is then kept.
pub type Lookahead {
  pub readonly cable: Cable,
  pub readonly current: Count,
  ahead: List<Count>,  // The counts that follow the current one, as far as they've been placed.
}
  claim @current.layout.route == @cable.route
  claim identical(@current.total_gain_db, @cable.total_gain_db(@current.layout))
  claim every at, later in @ahead {
    layout_after(@cable, @current.layout, at + 1) == later.layout
      and identical(later.total_gain_db, @cable.total_gain_db(later.layout))
  }

// Starts with no repeaters.
pub fn Lookahead.new(cable: Cable) -> Lookahead {
  claim identical(result.cable, cable) and result.current.layout.positions.size == 0

  Lookahead { cable, current: Count.of(cable, Layout.without_repeaters(cable.route)), ahead: [] }
}

// Places the next `more` counts. Returns false if the route has no room for that many repeaters.
pub fn Lookahead.can_place(edit self, more: Size) -> Bool {
  claim result == (layout_after(@cable, @current.layout, more) is not none)
  claim result == (@ahead.size >= more)
  claim every beyond: Int {
    if not result and beyond >= more { layout_after(@cable, @current.layout, beyond) is none }
  }

  while @ahead.size < more {
    last = @ahead.last() else @current
    next = placement.add_repeater(last.layout, @cable.aged_loss()) else {
      proof no_room_stays_so(@cable, @current.layout, @ahead.size + 1)
      return false
    }

    @ahead.push(Count.of(@cable, next))
  }

  true
}

// True if a count that it looks ahead to is quieter than the current one, powered or not.
pub fn Lookahead.sees_quieter(edit self) -> Bool {
  claim result == not is_quiet_enough_to_end(@cable, @current.layout)

  counts_ahead = if @cable.wear.repairs > 0 { counts_ahead_with_repairs } else { 1 }
  for more in 1..=counts_ahead {
    if not @can_place(more) { return false }

    // This isn't written with `<`, since the prover can't rule out a NaN.
    is_no_quieter = @ahead[more - 1].total_gain_db >= @current.total_gain_db
    if not is_no_quieter { return true }
  }

  false
}

// Moves on to the next count, which has to have been placed.
pub fn Lookahead.advance(edit self) {
  claim @current.layout.positions.size == (old @current).layout.positions.size + 1

  @current = @ahead.remove(0)
}

// The layout with `more` repeaters than this one, or none if there's no room for them.
pub spec fn layout_after(cable: Cable, layout: Layout, more: Int) -> Layout? {
  if more <= 0 { return layout }
  placement.add_repeater(try layout_after(cable, layout, more - 1), cable.aged_loss())
}

// True if the layout is as quiet as the next, or with repairs, as each of the next ten that have
// room.
pub spec fn is_quiet_enough_to_end(cable: Cable, layout: Layout) -> Bool {
  every more in 1..=if cable.wear.repairs > 0 { 10 } else { 1 } {
    if layout_after(cable, layout, more) is some(later) {
      cable.total_gain_db(later) >= cable.total_gain_db(layout)
    }
  }
}

// Once there's no room for a count, there's none for any higher one.
proof fn no_room_stays_so(cable: Cable, layout: Layout, more: Int) {
  require layout_after(cable, layout, more) is none
  claim every beyond: Int {
    if beyond >= more { layout_after(cable, layout, beyond) is none }
  }
}
