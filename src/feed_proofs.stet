// The algebra behind the feed's claims.
part of feed

// If each of the three voltage drops is enough for its own part, their sum powers the whole
// circuit.
proof fn drops_cover_the_power(circuit: Circuit, light: Int, microwatts_each: Int, feed: Feed) {
  spec current = feed.milliamps
  spec count = circuit.repeaters
  spec for_light = microwatts_each - circuit.repeater.overhead_milliwatts * 1000
  spec conductor =
    current * circuit.supply.milliohms_per_km * (circuit.length + circuit.repair_meters)
  spec earth = circuit.supply.earth_millivolts_per_km * circuit.length
  spec millivolts = feed.conductor_millivolts + feed.repeater_millivolts + feed.earth_millivolts

  require current >= 1
  require feed.conductor_millivolts * 1_000_000 >= conductor
  require feed.earth_millivolts * 1000 >= earth
  require feed.repeater_millivolts * current >= count * microwatts_each
  require for_light * circuit.repeater.efficiency >= circuit.repeater.signals * light * 10

  claim circuit.is_powered(light, millivolts, current)
}

// If no drop is rounded up by a whole millivolt, and the current is the best, no other current
// saves more than 2 mV.
proof fn drops_are_least(
  circuit: Circuit,
  light: Int,
  microwatts_each: Int,
  feed: Feed,
  millivolts: Int,
  other: Int,
) {
  spec current = feed.milliamps
  spec microwatts = circuit.repeaters * microwatts_each
  spec microohms = circuit.supply.milliohms_per_km * (circuit.length + circuit.repair_meters)
  spec for_light = microwatts_each - circuit.repeater.overhead_milliwatts * 1000
  spec earth = circuit.supply.earth_millivolts_per_km * circuit.length

  require current >= 1, other >= 1, circuit.repeaters >= 1
  require (feed.conductor_millivolts - 1) * 1_000_000 < current * microohms
  require (feed.earth_millivolts - 1) * 1000 < earth
  require (feed.repeater_millivolts - 1) * current < microwatts
  require (for_light - 1) * circuit.repeater.efficiency < circuit.repeater.signals * light * 10
  require needs_no_more_voltage(current, other, microwatts, microohms)
  require circuit.has_spare(light, millivolts, other, 1)

  claim feed.conductor_millivolts + feed.repeater_millivolts + feed.earth_millivolts
    <= millivolts + 2

  spec left = millivolts * 1_000_000 - earth * 1000
  enough_for_the_better_current(left, current, other, microwatts, microohms)
  rounding_is_small(
    left, current, microwatts, microohms, feed.conductor_millivolts, feed.repeater_millivolts,
  )
}

proof fn enough_for_the_better_current(
  nanovolts: Int,
  current: Int,
  other: Int,
  microwatts: Int,
  microohms: Int,
) {
  require current >= 1, other >= 1, needs_no_more_voltage(current, other, microwatts, microohms)
  require nanovolts * other >= other * other * microohms + microwatts * 1_000_000
  claim nanovolts * current >= current * current * microohms + microwatts * 1_000_000
}

proof fn rounding_is_small(
  nanovolts: Int,
  current: Int,
  microwatts: Int,
  microohms: Int,
  conductor: Int,
  repeaters: Int,
) {
  require current >= 1,
    nanovolts * current >= current * current * microohms + microwatts * 1_000_000
  require (conductor - 1) * 1_000_000 < current * microohms, (repeaters - 1) * current < microwatts
  claim (conductor + repeaters - 2) * 1_000_000 < nanovolts
}

proof fn balanced_current_is_best(current: Int, other: Int, microwatts: Int, microohms: Int) {
  require current >= 1, other >= 1, microohms >= 0
  require current * (current - 1) * microohms <= microwatts * 1_000_000
  require other <= current or microwatts * 1_000_000 <= current * (current + 1) * microohms
  claim needs_no_more_voltage(current, other, microwatts, microohms)

  prove (other - current) * (other * current * microohms - microwatts * 1_000_000) >= 0 by {
    cases other < current
  }
}

// If there's no room for the weakest light, there's none for it or any stronger light with as many
// repeaters or more.
pub proof fn more_repeaters_have_no_room(
  fewer: Circuit,
  more: Circuit,
  weakest: Nanowatts,
  light: Nanowatts,
) {
  require more.supply == fewer.supply, more.repeater == fewer.repeater, more.length == fewer.length
  require more.repair_meters == fewer.repair_meters
  require more.repeaters >= fewer.repeaters, light >= weakest, not fewer.has_room_for(weakest)
  claim not more.has_room_for(light)

  spec millivolts = fewer.supply.max_millivolts - 2
  spec signals = fewer.repeater.signals
  prove fewer.repeaters * signals * weakest <= more.repeaters * signals * light
  prove every milliamps in 1..=fewer.supply.max_milliamps {
    if more.has_spare(light, millivolts, milliamps, 1) {
      fewer.has_spare(weakest, millivolts, milliamps, 1)
    }
  }
}

// With less repair cable, the feed for the same light needs no more voltage, even once it's
// rounded.
pub proof fn less_cable_needs_no_more_voltage(worn: Circuit, newer: Circuit, light: Nanowatts) {
  require newer == Circuit { ..worn, repair_meters: newer.repair_meters }
  require newer.repair_meters <= worn.repair_meters
  claim newer.feed(light).millivolts() <= worn.feed(light).millivolts()

  if worn.repeaters > 0 {
    less_resistance_rounds_no_higher(
      worn.feed(light),
      newer.feed(light),
      worn.supply.max_milliamps,
      worn.repeaters * worn.repeater.microwatts(light),
      worn.supply.milliohms_per_km * (worn.length + worn.repair_meters),
      worn.supply.milliohms_per_km * (worn.length + newer.repair_meters),
    )
  }
}

// At the same current, only the conductor's drop changes. If the current is higher with less
// resistance, then each of its two drops is at most the other one was at the lower current.
proof fn less_resistance_rounds_no_higher(
  worn: Feed,
  newer: Feed,
  limit: Int,
  microwatts: Int,
  more_microohms: Int,
  microohms: Int,
) {
  spec low = worn.milliamps
  spec high = newer.milliamps

  require 1 <= low <= limit, 1 <= high <= limit, 0 <= microohms <= more_microohms, microwatts >= 0
  require is_balanced(low, limit, microwatts, more_microohms)
  require is_balanced(high, limit, microwatts, microohms)
  require worn.conductor_millivolts * 1_000_000 >= low * more_microohms
  require worn.repeater_millivolts * low >= microwatts
  require (newer.conductor_millivolts - 1) * 1_000_000 < high * microohms
  require (newer.repeater_millivolts - 1) * high < microwatts

  claim newer.conductor_millivolts + newer.repeater_millivolts
    <= worn.conductor_millivolts + worn.repeater_millivolts

  if high < low {
    // Less resistance never makes a lower current the best.
    prove high * (high + 1) <= low * (low - 1)
  } else if high > low {
    // The two drops trade places.
    prove newer.conductor_millivolts <= worn.repeater_millivolts
      and newer.repeater_millivolts <= worn.conductor_millivolts
  }
}
