// One repeater count's design: its light, and the signal, feed, capacity and cost that follow.
import ./cable { Cable }
import ./feed { Circuit, Feed, Nanowatts }
import ./optics { Chain, Quality }
import ./route { Layout }
import ./wear { Repairs }

// What keeps a design's light from being stronger.
pub type LightLimit = distortion | amplifier | voltage | specified

// The best that a cable can do with some number of repeaters, at end of life.
pub data Design {
  layout: Layout,
  light: Nanowatts,  // In each channel, as it leaves an amplifier.
  light_limit: LightLimit,
  quality: Quality,  // At the receiving shore.
  feed: Feed,
  megabits_per_second: Int,
  dollars: Int,
}

// Works out the design for a layout. Returns none if one shore can't feed that many repeaters.
pub fn Design.of(cable: Cable, layout: Layout) -> Design? {
  proved require layout.route == cable.route
  claim if result is some(design) { design.layout == layout and design.is_fed_for_life(cable) }
  claim if result is some(design) {
    design.has_own_figures(cable) and design.has_right_light(cable)
  }

  claim if result is none {
    not cable.circuit(layout.positions.size).has_room_for(cable.weakest_light())
  }

  repeaters = layout.repeaters()
  chain = Chain { spans: repeaters + 1, total_gain_db: cable.total_gain_db(layout) }
  circuit = cable.circuit(repeaters)
  (light, limit) = try choose_light(cable, chain, circuit)
  quality = cable.optics.quality(chain, light)
  chosen = Design {
    layout,
    light,
    light_limit: limit,
    quality,
    feed: circuit.feed(light),
    megabits_per_second: cable.optics.megabits_per_second(quality),
    dollars: (cable.route.length * cable.dollars_per_km).ceil_div(1000)
      + repeaters * cable.dollars_per_repeater,
  }

  // The feed was worked out for the last repair, and each earlier day has less cable to drive.
  prove every repairs in 0..=cable.wear.repairs {
    chosen.circuit_after(cable, repairs).is_safely_fed(light, chosen.feed)
  } by {
    feed.same_feed_is_safe_for_less_cable(
      circuit,
      chosen.circuit_after(cable, repairs),
      light,
      chosen.feed,
    )
  }

  chosen
}

// Returns the light for a chain and what limits it, or none if the circuit can't feed it. A
// specified light is never dimmed to fit.
fn choose_light(cable: Cable, chain: Chain, circuit: Circuit) -> (Nanowatts, LightLimit)? {
  if cable.specified_light is some(light) {
    return if circuit.can_feed(light) { (light, :specified) } else { none }
  }

  clearest = cable.optics.clearest_light(chain)
  light = try circuit.most_light(clearest)
  (light, light_limit(light < clearest, light == cable.optics.max_light))
}

table light_limit(is_short_of_power: Bool, is_at_maximum: Bool) -> LightLimit {
  true  | _     => :voltage
  false | true  => :amplifier
  false | false => :distortion
}

pub fn Design.has_margin(self) -> Bool { @quality.margin_db >= 0.0 }

pub fn Design.carries_more_than(self, other: Design) -> Bool {
  @megabits_per_second > other.megabits_per_second
}

// Returns none if the design's signal is too weak, or it carries nothing.
pub fn Design.dollars_per_terabit(self) -> F64? {
  if not @has_margin() or @megabits_per_second == 0 { return none }
  F64(@dollars) / F64(@megabits_per_second) * 1e6
}

// The rest are the terms that claims about a design use.

// The promise about the feed: the one voltage and current that are shown are within one shore's
// limits, and power the design's light after any number of repairs, from none to the allowance.
pub spec fn Design.is_fed_for_life(self, cable: Cable) -> Bool {
  every repairs in 0..=cable.wear.repairs {
    @circuit_after(cable, repairs).is_safely_fed(@light, @feed)
  }
}

// The design's circuit once it has had this many repairs.
pub spec fn Design.circuit_after(self, cable: Cable, repairs: Repairs) -> Circuit {
  Circuit {
    ..cable.circuit(@layout.positions.size),
    repair_meters: repairs * cable.wear.meters_per_repair,
  }
}

// True if the design is for this cable's route, and its signal, margin, capacity and feed are those
// of its own layout and light.
pub spec fn Design.has_own_figures(self, cable: Cable) -> Bool {
  @layout.route == cable.route
    and identical(@quality, cable.optics.quality(cable.chain(@layout), @light))
    and @megabits_per_second == cable.optics.megabits_per_second(@quality)
    and @feed == cable.circuit(@layout.positions.size).feed(@light)
}

// True if the design has the clearest light, or else the feed has no room for any that's stronger
// than its own.
pub spec fn Design.has_best_light(self, cable: Cable) -> Bool {
  clearest = cable.optics.clearest_light(cable.chain(@layout))
  @light <= clearest <= cable.optics.max_light
    and @light_limit != :specified
    and (@light_limit == :voltage) == (@light < clearest)
    and every stronger in @light + 1..=clearest {
      not cable.circuit(@layout.positions.size).has_room_for(stronger)
    }
}

// True if the design has exactly the light that was specified, or if none was, the best.
pub spec fn Design.has_right_light(self, cable: Cable) -> Bool {
  match cable.specified_light {
    some(light) => @light == light and @light_limit == :specified
    none => @has_best_light(cable)
  }
}
