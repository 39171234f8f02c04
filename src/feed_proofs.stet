// The algebra behind the feed's claims.
part of feed

// If each of the three voltage drops is enough for its own part, their sum powers the whole
// circuit.
proof fn drops_cover_the_power(circuit: Circuit, light: Int, microwatts_each: Int, feed: Feed) {
  spec current = feed.milliamps
  spec count = circuit.repeaters
  spec for_light = microwatts_each - circuit.repeater.overhead_milliwatts * 1000
  spec conductor =
    current * circuit.supply.milliohms_per_km * (circuit.length + circuit.repair_meters)
  spec earth = circuit.supply.earth_millivolts_per_km * circuit.length
  spec millivolts = feed.conductor_millivolts + feed.repeater_millivolts + feed.earth_millivolts

  require current >= 1
  require feed.conductor_millivolts * 1_000_000 >= conductor
  require feed.earth_millivolts * 1000 >= earth
  require feed.repeater_millivolts * current >= count * microwatts_each
  require for_light * circuit.repeater.efficiency >= circuit.repeater.signals * light * 10

  claim circuit.is_powered(light, millivolts, current)
}

// If no drop is rounded up by a whole millivolt, and the current is the best, no other current
// saves more than 2 mV.
proof fn drops_are_least(
  circuit: Circuit,
  light: Int,
  microwatts_each: Int,
  feed: Feed,
  millivolts: Int,
  other: Int,
) {
  spec current = feed.milliamps
  spec microwatts = circuit.repeaters * microwatts_each
  spec microohms = circuit.supply.milliohms_per_km * (circuit.length + circuit.repair_meters)
  spec for_light = microwatts_each - circuit.repeater.overhead_milliwatts * 1000
  spec earth = circuit.supply.earth_millivolts_per_km * circuit.length

  require current >= 1, other >= 1, circuit.repeaters >= 1
  require (feed.conductor_millivolts - 1) * 1_000_000 < current * microohms
  require (feed.earth_millivolts - 1) * 1000 < earth
  require (feed.repeater_millivolts - 1) * current < microwatts
  require (for_light - 1) * circuit.repeater.efficiency < circuit.repeater.signals * light * 10
  require needs_no_more_voltage(current, other, microwatts, microohms)
  require circuit.has_spare(light, millivolts, other, 1)

  claim feed.conductor_millivolts + feed.repeater_millivolts + feed.earth_millivolts
    <= millivolts + 2

  spec left = millivolts * 1_000_000 - earth * 1000
  enough_for_the_better_current(left, current, other, microwatts, microohms)
  rounding_is_small(
    left, current, microwatts, microohms, feed.conductor_millivolts, feed.repeater_millivolts,
  )
}

proof fn enough_for_the_better_current(
  nanovolts: Int,
  current: Int,
  other: Int,
  microwatts: Int,
  microohms: Int,
) {
  require current >= 1, other >= 1, needs_no_more_voltage(current, other, microwatts, microohms)
  require nanovolts * other >= other * other * microohms + microwatts * 1_000_000
  claim nanovolts * current >= current * current * microohms + microwatts * 1_000_000
}

proof fn rounding_is_small(
  nanovolts: Int,
  current: Int,
  microwatts: Int,
  microohms: Int,
  conductor: Int,
  repeaters: Int,
) {
  require current >= 1,
    nanovolts * current >= current * current * microohms + microwatts * 1_000_000
  require (conductor - 1) * 1_000_000 < current * microohms, (repeaters - 1) * current < microwatts
  claim (conductor + repeaters - 2) * 1_000_000 < nanovolts
}

proof fn balanced_current_is_best(current: Int, other: Int, microwatts: Int, microohms: Int) {
  require current >= 1, other >= 1, microohms >= 0
  require current * (current - 1) * microohms <= microwatts * 1_000_000
  require other <= current or microwatts * 1_000_000 <= current * (current + 1) * microohms
  claim needs_no_more_voltage(current, other, microwatts, microohms)

  prove (other - current) * (other * current * microohms - microwatts * 1_000_000) >= 0 by {
    cases other < current
  }
}

// If there's no room for the weakest light, there's none for it or any stronger light with as many
// repeaters or more.
pub proof fn more_repeaters_have_no_room(
  fewer: Circuit,
  more: Circuit,
  weakest: Nanowatts,
  light: Nanowatts,
) {
  require more.supply == fewer.supply, more.repeater == fewer.repeater, more.length == fewer.length
  require more.repair_meters == fewer.repair_meters
  require more.repeaters >= fewer.repeaters, light >= weakest, not fewer.has_room_for(weakest)
  claim not more.has_room_for(light)

  spec millivolts = fewer.supply.max_millivolts - 2
  spec signals = fewer.repeater.signals
  prove fewer.repeaters * signals * weakest <= more.repeaters * signals * light
  prove every milliamps in 1..=fewer.supply.max_milliamps {
    if more.has_spare(light, millivolts, milliamps, 1) {
      fewer.has_spare(weakest, millivolts, milliamps, 1)
    }
  }
}

// A feed that's safe for a worn circuit is safe, unchanged, for one with less repair cable. This is
// about the exact balance of power.
pub proof fn same_feed_is_safe_for_less_cable(
  worn: Circuit,
  newer: Circuit,
  light: Nanowatts,
  feed: Feed,
) {
  require newer == Circuit { ..worn, repair_meters: newer.repair_meters }
  require newer.repair_meters <= worn.repair_meters, worn.is_safely_fed(light, feed)
  claim newer.is_safely_fed(light, feed)

  spec current = feed.milliamps
  spec millivolts = feed.conductor_millivolts + feed.repeater_millivolts + feed.earth_millivolts
  spec heat = current * current * worn.supply.milliohms_per_km
  spec earth = current * worn.supply.earth_millivolts_per_km * worn.length * 1000
  spec fixed = earth + worn.repeaters * worn.repeater.overhead_milliwatts * 1000 * 1_000_000
  if worn.repeaters > 0 {
    more_power_emits_more(
      millivolts * current * 1_000_000 - heat * (worn.length + worn.repair_meters) - fixed,
      millivolts * current * 1_000_000 - heat * (worn.length + newer.repair_meters) - fixed,
      worn.repeater.efficiency,
    )
  }
}

proof fn more_power_emits_more(less: Int, more: Int, efficiency: Efficiency) {
  require less <= more
  claim less * efficiency <= more * efficiency
}

// If the feed is worked out afresh for less repair cable, at the same current, its voltage is no
// higher. The exact balance doesn't show that, since `feed_at` rounds three drops up, and so could
// ask for a few millivolts more than a feed that's enough.
pub proof fn rounded_voltage_is_no_higher_for_less_cable(
  worn: Circuit,
  newer: Circuit,
  light: Nanowatts,
) {
  require newer == Circuit { ..worn, repair_meters: newer.repair_meters }
  require newer.repair_meters <= worn.repair_meters
  claim newer.feed_at(light, worn.feed(light).milliamps).millivolts()
    <= worn.feed(light).millivolts()
}
