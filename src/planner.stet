// Designs a cable for each repeater count, and recommends the one that carries the most data at the
// end of its life.
import ./cable { Cable }
import ./design { Design }
import ./feed { Nanowatts }
import ./lookahead { Lookahead, is_quiet_enough_to_end, layout_after }
import ./route { max_length }

// Why a study tried no higher count.
pub type End =
  | no_power    // One shore can't power another repeater.
  | no_room     // The route has no place for another.
  | more_noise  // None of the counts that it looked ahead to is quieter.

// A design for each repeater count that's worth trying, from none upward.
pub type Study {
  pub readonly cable: Cable,
  pub readonly designs: List<Design>,
  pub readonly end: End,
}
  claim every design in @designs { design.is_fed_for_life(@cable) }
  claim every design in @designs {
    design.has_own_figures(@cable) and design.has_right_light(@cable)
  }
  claim every count, design in @designs { design.layout.positions.size == count }
  // A cable without repeaters needs no power, so it always has a design.
  claim @designs.size >= 1
  // If the study ends for lack of power, no higher count has room for any light that's allowed.
  claim if @end == :no_power {
    every count in @designs.size..=max_length {
      every light: Nanowatts {
        if light >= @cable.weakest_light() { not @cable.circuit(count).has_room_for(light) }
      }
    }
  }

// Tries each count in turn, until it meets one of the three reasons to end. A higher count that's
// no quieter can't carry more, since distortion only grows and each repeater's power only shrinks.
pub fn Study.of(cable: Cable) -> Study {
  claim identical(result.cable, cable)

  // The study stops only for the reason that it gives.
  claim if result.end != :no_power {
    last = result.designs[result.designs.size - 1].layout
    is_quiet_enough_to_end(cable, last)
      and (result.end == :no_room) == (layout_after(cable, last, 1) is none)
  }

  var designs = List<Design>(), counts = Lookahead.new(cable)
  loop {
    invariant identical(counts.cable, cable)
      and counts.current.layout.positions.size == designs.size

    design = Design.of(cable, counts.current.layout) else {
      proof no_higher_count_has_power(cable, designs.size)
      return Study { cable, designs, end: :no_power }
    }

    designs.push(design)
    if not counts.can_place(1) { return Study { cable, designs, end: :no_room } }
    if not counts.sees_quieter() { return Study { cable, designs, end: :more_noise } }
    counts.advance()
  }
}

// If one shore can't power this many repeaters with the weakest light that's allowed, it can't
// power more of them with any.
proof fn no_higher_count_has_power(cable: Cable, repeaters: Size) {
  require not cable.circuit(repeaters).has_room_for(cable.weakest_light())
  claim every count in repeaters..=max_length {
    every light: Nanowatts {
      if light >= cable.weakest_light() { not cable.circuit(count).has_room_for(light) }
    }
  } by {
    feed.more_repeaters_have_no_room(
      cable.circuit(repeaters),
      cable.circuit(count),
      cable.weakest_light(),
      light,
    )
  }
}

// True if this is the study's design for its number of repeaters.
pub spec fn Study.has(self, design: Design) -> Bool {
  count = design.layout.positions.size
  count < @designs.size and identical(design, @designs[count])
}

// True if the design with `count` repeaters has a margin that isn't negative. Claims use this and
// not `has_margin`, so that a slip in that can't change them too.
pub spec fn Study.works(self, count: Int) -> Bool {
  0 <= count < @designs.size and @designs[count].quality.margin_db >= 0.0
}

// True if the design with `count` repeaters works, and carries more than every one with fewer that
// does.
pub spec fn Study.beats_fewer(self, count: Int) -> Bool {
  @works(count) and every fewer in 0..count {
    if @works(fewer) {
      @designs[fewer].megabits_per_second < @designs[count].megabits_per_second
    }
  }
}

// True if that design beats those with fewer repeaters, and no other that works carries more.
pub spec fn Study.is_best(self, count: Int) -> Bool {
  @beats_fewer(count) and every other in 0..@designs.size {
    if @works(other) {
      @designs[other].megabits_per_second <= @designs[count].megabits_per_second
    }
  }
}

// Returns the repeater counts that are worth paying for: each has a strong enough signal, and more
// capacity than every such design with fewer repeaters.
pub fn Study.worthwhile_counts(self) -> List<Size> {
  claim every count in result { @beats_fewer(count) }
  claim every count in 0..@designs.size {
    if @beats_fewer(count) { result.has(count) }
  }

  claim every i in 1..result.size { result[i - 1] < result[i] }
  claim if result.last() is some(count) { @is_best(count) }

  var counts = List<Size>()
  for count, design in @designs {
    invariant every listed in counts { listed < count and @beats_fewer(listed) }
    invariant every fewer in 0..count {
      if @works(fewer) {
        counts.last() is some(leader)
          and @designs[fewer].megabits_per_second <= @designs[leader].megabits_per_second
      }
    }

    if not design.has_margin() { continue }
    if counts.last() is some(fewer) and not design.carries_more_than(@designs[fewer]) { continue }
    counts.push(count)
  }

  counts
}

// Returns the design with the most capacity among those whose signal is strong enough. In a tie, it
// has the fewest repeaters.
pub fn Study.recommended(self) -> read Design? {
  claim (result is none) == every count in 0..@designs.size { not @works(count) }
  claim if result is some(chosen) {
    chosen.is_fed_for_life(@cable) and chosen.quality.margin_db >= 0.0
  }

  claim if result is some(chosen) { @has(chosen) and @is_best(chosen.layout.positions.size) }

  @designs[try @worthwhile_counts().last()]
}
