// Designs a cable for each repeater count, and recommends the one that carries the most data at the
// end of its life.
import ./decibels
import ./feed { Circuit, Efficiency, Feed, Nanowatts, Overhead, Repeater, Supply }
import ./lookahead { Lookahead, is_quiet_enough_to_end, layout_after }
import ./optics { Chain, Optics, Quality }
import ./route { Layout, Route, max_length }
import ./wear { Repairs, Wear }

pub type Dollars = Int where 0 <= it <= 1_000_000_000

// All that a planner enters.
pub data Cable {
  route: Route,
  optics: Optics,
  // In each channel. If it's none, each design chooses its own.
  specified_light: Nanowatts? = none,
  supply: Supply,
  wear: Wear,
  efficiency: Efficiency,
  overhead_milliwatts: Overhead,
  dollars_per_km: Dollars,
  dollars_per_repeater: Dollars,
}

// Returns the circuit at end of life.
pub fn Cable.circuit(self, repeaters: Size) -> Circuit {
  // The feed has to cover the whole route, every repair, and both fibers of each pair in every
  // repeater.
  claim result.length == @route.length
    and result.repair_meters == @wear.repairs * @wear.meters_per_repair
    and result.repeaters == repeaters
    and result.supply == @supply
  claim result.repeater.signals == 2 * @optics.fiber_pairs * @optics.channels
  claim result.repeater.efficiency == @efficiency
  claim result.repeater.overhead_milliwatts == @overhead_milliwatts

  repeater = Repeater {
    signals: 2 * @optics.fiber_pairs * @optics.channels,
    efficiency: @efficiency,
    overhead_milliwatts: @overhead_milliwatts,
  }

  repair_meters = @wear.repairs * @wear.meters_per_repair
  Circuit { supply: @supply, repeater, repeaters, length: @route.length, repair_meters }
}

// Returns the same cable before it has aged or been repaired.
fn Cable.when_new(self) -> Cable { Cable { ..self, wear: Wear {} } }

pub fn Cable.aged_loss(self) -> F64 { @wear.aged_loss(@optics.loss_db_per_meter) }

// Returns the gain that each span needs at end of life, for its aged loss and its repairs.
pub fn Cable.gains_db(self, layout: Layout) -> List<F64> {
  loss = @aged_loss()
  spans = layout.spans()
  repairs = @wear.repairs_by_span(spans)
  List.filled_by(spans.size, at => F64(spans[at]) * loss + F64(repairs[at]) * @wear.db_per_repair)
}

// Returns the sum of those gains after each span. The noise there is in proportion to it.
fn Cable.running_gains_db(self, layout: Layout) -> List<F64> {
  var gains_db = @gains_db(layout), total_db = decibels.from_ratio(0.0)
  for edit gain_db in gains_db {
    total_db = decibels.add(total_db, gain_db)
    gain_db = total_db
  }

  gains_db
}

// Returns that sum at the receiving shore.
pub fn Cable.total_gain_db(self, layout: Layout) -> F64 {
  @running_gains_db(layout).last() else panic("a layout has a span")
}

// What keeps a design's light from being stronger.
pub type LightLimit = distortion | amplifier | voltage | specified

// The best that a cable can do with some number of repeaters, at end of life.
pub data Design {
  layout: Layout,
  light: Nanowatts,  // In each channel, as it leaves an amplifier.
  light_limit: LightLimit,
  quality: Quality,  // At the receiving shore.
  feed: Feed,
  megabits_per_second: Int,
  dollars: Int,
}

pub fn Design.has_margin(self) -> Bool { @quality.margin_db >= 0.0 }

fn Design.carries_more_than(self, other: Design) -> Bool {
  @megabits_per_second > other.megabits_per_second
}

// Returns none if the design's signal is too weak, or it carries nothing.
pub fn Design.dollars_per_terabit(self) -> F64? {
  if not @has_margin() or @megabits_per_second == 0 { return none }
  F64(@dollars) / F64(@megabits_per_second) * 1e6
}

// True if the design is for this cable's route, and one shore can power it within the limits.
pub spec fn Cable.supports(self, design: Design) -> Bool {
  millivolts = design.feed.conductor_millivolts
    + design.feed.repeater_millivolts
    + design.feed.earth_millivolts
  design.layout.route == @route
    and millivolts <= @supply.max_millivolts
    and design.feed.milliamps <= @supply.max_milliamps
    and @circuit(design.layout.positions.size)
      .is_powered(design.light, millivolts, design.feed.milliamps)
}

// The design's circuit once it has had this many repairs.
pub spec fn Cable.circuit_after(self, design: Design, repairs: Repairs) -> Circuit {
  Circuit {
    ..@circuit(design.layout.positions.size),
    repair_meters: repairs * @wear.meters_per_repair,
  }
}

// True if one shore can feed the design's light within the limits on its first day, and after any
// number of repairs up to the allowance, without changing the design's current.
pub spec fn Cable.can_always_feed(self, design: Design) -> Bool {
  milliamps = design.feed.milliamps
  new = @circuit_after(design, 0)
  (new.repeaters == 0 or milliamps >= 1)
    and new.is_safely_fed(design.light, new.feed_at(design.light, milliamps))
    and every repairs in 0..=@wear.repairs {
      @circuit_after(design, repairs).is_powered(design.light, @supply.max_millivolts, milliamps)
    }
}

// The whole path of the light, as claims see it.
pub spec fn Cable.chain(self, layout: Layout) -> Chain {
  Chain { spans: layout.positions.size + 1, total_gain_db: @total_gain_db(layout) }
}

// True if the design's signal, margin and capacity are those of its own layout and light.
pub spec fn Cable.rates(self, design: Design) -> Bool {
  identical(design.quality, @optics.quality(@chain(design.layout), design.light))
    and design.megabits_per_second == @optics.megabits_per_second(design.quality)
}

// True if the design has the clearest light, or else the feed has no room for any that's stronger
// than its own.
pub spec fn Cable.has_best_light(self, design: Design) -> Bool {
  clearest = @optics.clearest_light(@chain(design.layout))
  design.light <= clearest <= @optics.max_light
    and design.light_limit != :specified
    and (design.light_limit == :voltage) == (design.light < clearest)
    and every stronger in design.light + 1..=clearest {
      not @circuit(design.layout.positions.size).has_room_for(stronger)
    }
}

// True if the design has exactly the light that was specified, or if none was, the best.
pub spec fn Cable.has_right_light(self, design: Design) -> Bool {
  match @specified_light {
    some(light) => design.light == light and design.light_limit == :specified
    none => @has_best_light(design)
  }
}

// The least light that a design may have.
pub spec fn Cable.weakest_light(self) -> Nanowatts { @specified_light else 1 }

// Returns the light for a chain and what limits it, or none if the circuit can't feed it. A
// specified light is never dimmed to fit.
fn Cable.choose_light(self, chain: Chain, circuit: Circuit) -> (Nanowatts, LightLimit)? {
  if @specified_light is some(light) {
    return if circuit.can_feed(light) { (light, :specified) } else { none }
  }

  clearest = @optics.clearest_light(chain)
  light = try circuit.most_light(clearest)
  (light, light_limit(light < clearest, light == @optics.max_light))
}

// Works out the design for a layout. Returns none if one shore can't feed that many repeaters.
fn Cable.design(self, layout: Layout) -> Design? {
  proved require layout.route == @route
  claim if result is some(design) { @supports(design) and design.layout == layout }
  claim if result is some(design) { @rates(design) and @has_right_light(design) }
  claim if result is some(design) { @can_always_feed(design) }
  claim if result is none {
    not @circuit(layout.positions.size).has_room_for(@weakest_light())
  }

  repeaters = layout.repeaters()
  chain = Chain { spans: repeaters + 1, total_gain_db: @total_gain_db(layout) }
  circuit = @circuit(repeaters)
  (light, limit) = try @choose_light(chain, circuit)
  quality = @optics.quality(chain, light)
  chosen = Design {
    layout,
    light,
    light_limit: limit,
    quality,
    feed: circuit.feed(light),
    megabits_per_second: @optics.megabits_per_second(quality),
    dollars: (@route.length * @dollars_per_km).ceil_div(1000) + repeaters * @dollars_per_repeater,
  }

  proof feed.less_cable_needs_no_more_voltage(circuit, @circuit_after(chosen, 0), light)
  prove every repairs in 0..=@wear.repairs {
    @circuit_after(chosen, repairs).is_powered(light, @supply.max_millivolts, chosen.feed.milliamps)
  } by {
    feed.less_cable_is_powered_too(circuit, @circuit_after(chosen, repairs), light, chosen.feed)
  }

  chosen
}

// Returns the signal's quality after each span. The last is at the receiving shore.
pub fn Cable.qualities(self, design: Design) -> List<Quality> {
  totals_db = @running_gains_db(design.layout)
  List.filled_by(
    totals_db.size,
    at => @optics.quality(Chain { spans: at + 1, total_gain_db: totals_db[at] }, design.light),
  )
}

// How a design's positions, light and current do on new, unrepaired cable.
pub data FirstDay { quality: Quality, feed: Feed, megabits_per_second: Int }

pub fn Cable.first_day(self, design: Design) -> FirstDay {
  proved require @can_always_feed(design)
  claim @circuit_after(design, 0).is_safely_fed(design.light, result.feed)
  claim result.feed == @circuit_after(design, 0).feed_at(design.light, design.feed.milliamps)

  // The current is set once, so it has to do within the voltage limit after every repair.
  claim every repairs in 0..=@wear.repairs {
    @circuit_after(design, repairs)
      .is_powered(design.light, @supply.max_millivolts, result.feed.milliamps)
  }

  new = @when_new()
  repeaters = design.layout.repeaters()
  chain = Chain { spans: repeaters + 1, total_gain_db: new.total_gain_db(design.layout) }
  quality = new.optics.quality(chain, design.light)
  FirstDay {
    quality,
    feed: new.circuit(repeaters).feed_at(design.light, design.feed.milliamps),
    megabits_per_second: new.optics.megabits_per_second(quality),
  }
}

table light_limit(is_short_of_power: Bool, is_at_maximum: Bool) -> LightLimit {
  true  | _     => :voltage
  false | true  => :amplifier
  false | false => :distortion
}

// Why a study tried no higher count.
pub type End =
  | no_power    // One shore can't power another repeater.
  | no_room     // The route has no place for another.
  | more_noise  // None of the counts that it looked ahead to is quieter.

// A design for each repeater count that's worth trying, from none upward.
pub type Study {
  pub readonly cable: Cable,
  pub readonly designs: List<Design>,
  pub readonly end: End,
}
  claim every design in @designs { @cable.supports(design) and @cable.can_always_feed(design) }
  claim every design in @designs { @cable.rates(design) and @cable.has_right_light(design) }
  claim every count, design in @designs { design.layout.positions.size == count }
  // A cable without repeaters needs no power, so it always has a design.
  claim @designs.size >= 1
  // If the study ends for lack of power, no higher count has room for any light that's allowed.
  claim if @end == :no_power {
    every count in @designs.size..=max_length {
      every light: Nanowatts {
        if light >= @cable.weakest_light() { not @cable.circuit(count).has_room_for(light) }
      }
    }
  }

// Tries each count in turn, until it meets one of the three reasons to end. A higher count that's
// no quieter can't carry more, since distortion only grows and each repeater's power only shrinks.
pub fn Study.of(cable: Cable) -> Study {
  claim identical(result.cable, cable)

  // The study stops only for the reason that it gives.
  claim if result.end != :no_power {
    last = result.designs[result.designs.size - 1].layout
    is_quiet_enough_to_end(cable, last)
      and (result.end == :no_room) == (layout_after(cable, last, 1) is none)
  }

  var designs = List<Design>(), counts = Lookahead.new(cable)
  loop {
    invariant identical(counts.cable, cable)
      and counts.current.layout.positions.size == designs.size

    design = cable.design(counts.current.layout) else {
      proof no_higher_count_has_power(cable, designs.size)
      return Study { cable, designs, end: :no_power }
    }

    designs.push(design)
    if not counts.has_room_for(1) { return Study { cable, designs, end: :no_room } }
    if not counts.sees_quieter() { return Study { cable, designs, end: :more_noise } }
    counts.advance()
  }
}

// If one shore can't power this many repeaters with the weakest light that's allowed, it can't
// power more of them with any.
proof fn no_higher_count_has_power(cable: Cable, repeaters: Size) {
  require not cable.circuit(repeaters).has_room_for(cable.weakest_light())
  claim every count in repeaters..=max_length {
    every light: Nanowatts {
      if light >= cable.weakest_light() { not cable.circuit(count).has_room_for(light) }
    }
  } by {
    feed.more_repeaters_have_no_room(
      cable.circuit(repeaters),
      cable.circuit(count),
      cable.weakest_light(),
      light,
    )
  }
}

// True if this is the study's design for its number of repeaters.
pub spec fn Study.has(self, design: Design) -> Bool {
  count = design.layout.positions.size
  count < @designs.size and identical(design, @designs[count])
}

// True if the design with `count` repeaters has a margin that isn't negative. Claims use this and
// not `has_margin`, so that a slip in that can't change them too.
pub spec fn Study.works(self, count: Int) -> Bool {
  0 <= count < @designs.size and @designs[count].quality.margin_db >= 0.0
}

// True if the design with `count` repeaters works, and carries more than every one with fewer that
// does.
pub spec fn Study.beats_fewer(self, count: Int) -> Bool {
  @works(count) and every fewer in 0..count {
    if @works(fewer) {
      @designs[fewer].megabits_per_second < @designs[count].megabits_per_second
    }
  }
}

// True if that design beats those with fewer repeaters, and no other that works carries more.
pub spec fn Study.is_best(self, count: Int) -> Bool {
  @beats_fewer(count) and every other in 0..@designs.size {
    if @works(other) {
      @designs[other].megabits_per_second <= @designs[count].megabits_per_second
    }
  }
}

// Returns the repeater counts that are worth paying for: each has a strong enough signal, and more
// capacity than every such design with fewer repeaters.
pub fn Study.worthwhile_counts(self) -> List<Size> {
  claim every count in result { @beats_fewer(count) }
  claim every count in 0..@designs.size {
    if @beats_fewer(count) { result.has(count) }
  }

  claim every i in 1..result.size { result[i - 1] < result[i] }
  claim if result.last() is some(count) { @is_best(count) }

  var counts = List<Size>()
  for count, design in @designs {
    invariant every listed in counts { listed < count and @beats_fewer(listed) }
    invariant every fewer in 0..count {
      if @works(fewer) {
        counts.last() is some(leader)
          and @designs[fewer].megabits_per_second <= @designs[leader].megabits_per_second
      }
    }

    if not design.has_margin() { continue }
    if counts.last() is some(fewer) and not design.carries_more_than(@designs[fewer]) { continue }
    counts.push(count)
  }

  counts
}

// Returns the design with the most capacity among those whose signal is strong enough. In a tie, it
// has the fewest repeaters.
pub fn Study.recommended(self) -> read Design? {
  claim (result is none) == every count in 0..@designs.size { not @works(count) }
  claim if result is some(chosen) { @cable.supports(chosen) and chosen.quality.margin_db >= 0.0 }
  claim if result is some(chosen) { @has(chosen) and @is_best(chosen.layout.positions.size) }

  @designs[try @worthwhile_counts().last()]
}
