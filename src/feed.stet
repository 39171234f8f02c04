// The electrical feed. One shore drives a direct current through the cable and every repeater in
// series, and it returns through the sea. The arithmetic is exact, and rounds every need upward.
part feed_proofs

import ./route { Meters }

pub type Millivolts = Int where 0 <= it <= 1_000_000_000
pub type Milliamps = Int where 1 <= it <= 100_000
pub type Nanowatts = Int where 1 <= it <= 100_000_000

// How the cable is powered.
pub data Supply {
  max_millivolts: Millivolts,
  max_milliamps: Milliamps,
  milliohms_per_km: Resistance,
  earth_millivolts_per_km: EarthPotential,  // An allowance for magnetic storms.
}

pub type Resistance = Int where 1 <= it <= 100_000
pub type EarthPotential = Int where 0 <= it <= 100_000

// What each repeater has to power.
pub data Repeater {
  signals: Signals,        // Every channel of every fiber, in both directions.
  efficiency: Efficiency,  // Light out for electricity in, in hundredths of a percent.
  overhead_milliwatts: Overhead,
}

pub type Signals = Int where 1 <= it <= 200_000
pub type Efficiency = Int where 10 <= it <= 10_000
pub type Overhead = Int where 0 <= it <= 1_000_000

// All that decides the feed, apart from the light power.
pub data Circuit {
  supply: Supply,
  repeater: Repeater,
  repeaters: Size,
  length: Meters,
  repair_meters: Meters = 0,  // What repairs have added. It has resistance, but no earth potential.
}

// What one shore has to supply when it feeds the whole cable. A cable without repeaters isn't fed.
pub data Feed {
  milliamps: Int = 0,
  conductor_millivolts: Int = 0,
  repeater_millivolts: Int = 0,
  earth_millivolts: Int = 0,
}

pub fn Feed.millivolts(self) -> Int {
  @conductor_millivolts + @repeater_millivolts + @earth_millivolts
}

// True if this voltage and current, from one shore, cover the conductor's heat, the earth potential
// and every repeater, with `spare` microwatts left for each. It balances power in picowatts, with
// no rounding.
pub spec fn Circuit.has_spare(
  self,
  light: Int,
  millivolts: Int,
  milliamps: Int,
  spare: Int,
) -> Bool {
  supplied = millivolts * milliamps * 1_000_000
  heat = milliamps * milliamps * @supply.milliohms_per_km * (@length + @repair_meters)
  earth = milliamps * @supply.earth_millivolts_per_km * @length * 1000
  overhead = @repeaters * (@repeater.overhead_milliwatts * 1000 + spare) * 1_000_000
  emitted = @repeaters * @repeater.signals * light * 1000
  @repeaters == 0
    or (milliamps >= 1
      and (supplied - heat - earth - overhead) * @repeater.efficiency >= emitted * 10_000)
}

pub spec fn Circuit.is_powered(self, light: Int, millivolts: Int, milliamps: Int) -> Bool {
  @has_spare(light, millivolts, milliamps, 0)
}

// True if the feed powers this light, and is within the voltage and current limits.
pub spec fn Circuit.is_safely_fed(self, light: Int, feed: Feed) -> Bool {
  millivolts = feed.conductor_millivolts + feed.repeater_millivolts + feed.earth_millivolts
  millivolts <= @supply.max_millivolts
    and feed.milliamps <= @supply.max_milliamps
    and @is_powered(light, millivolts, feed.milliamps)
}

// Returns the electrical power that a repeater draws to emit `light` in each signal.
pub fn Repeater.microwatts(self, light: Nanowatts) -> Int {
  (@signals * light * 10).ceil_div(@efficiency) + @overhead_milliwatts * 1000
}

fn Circuit.microohms(self) -> Int { @supply.milliohms_per_km * (@length + @repair_meters) }

// Returns the feed with its current set to `milliamps`.
pub fn Circuit.feed_at(self, light: Nanowatts, milliamps: Int) -> Feed {
  require @repeaters == 0 or milliamps >= 1
  claim @is_powered(light, result.millivolts(), result.milliamps)
  claim result.milliamps == if @repeaters == 0 { 0 } else { milliamps }

  if @repeaters == 0 { return Feed {} }
  feed = Feed {
    milliamps,
    conductor_millivolts: (milliamps * @microohms()).ceil_div(1_000_000),
    repeater_millivolts: (@repeaters * @repeater.microwatts(light)).ceil_div(milliamps),
    earth_millivolts: (@supply.earth_millivolts_per_km * @length).ceil_div(1000),
  }

  proof drops_cover_the_power(self, light, @repeater.microwatts(light), feed)
  feed
}

// Returns the feed that needs the least voltage.
pub fn Circuit.feed(self, light: Nanowatts) -> Feed {
  claim @is_powered(light, result.millivolts(), result.milliamps)
  claim 0 <= result.milliamps <= @supply.max_milliamps

  // No other current does better, beyond the 2 mV and the microwatt a repeater that rounding costs.
  claim every other in 1..=@supply.max_milliamps {
    every millivolts: Millivolts {
      if @has_spare(light, millivolts, other, 1) { result.millivolts() <= millivolts + 2 }
    }
  }

  if @repeaters == 0 { return Feed {} }
  microwatts = @repeaters * @repeater.microwatts(light)
  feed = @feed_at(light, best_milliamps(microwatts, @microohms(), @supply.max_milliamps))
  prove every other in 1..=@supply.max_milliamps {
    every millivolts: Millivolts {
      if @has_spare(light, millivolts, other, 1) { feed.millivolts() <= millivolts + 2 }
    }
  } by {
    drops_are_least(self, light, @repeater.microwatts(light), feed, millivolts, other)
  }

  feed
}

// True if `current` needs no more voltage than `other`. In nanovolts, each needs its milliamps
// times the microohms, and a million times the microwatts over its milliamps.
spec fn needs_no_more_voltage(current: Int, other: Int, microwatts: Int, microohms: Int) -> Bool {
  (current * current * microohms + microwatts * 1_000_000) * other
    <= (other * other * microohms + microwatts * 1_000_000) * current
}

// More current drops more voltage in the conductor and less in the repeaters. The sum is least when
// the two are equal, which is at the square root of power over resistance. In whole milliamps, the
// best is the n for which that ratio is from n × (n - 1) to n × (n + 1).
fn best_milliamps(microwatts: Int, microohms: Int, limit: Milliamps) -> Milliamps {
  require microwatts >= 0, microohms >= 0
  claim result <= limit
  claim every other in 1..=limit { needs_no_more_voltage(result, other, microwatts, microohms) }

  picowatts = i128(microwatts) * 1_000_000
  if picowatts >= i128(microohms) * (limit * (limit - 1)) {
    prove every other in 1..=limit {
      needs_no_more_voltage(limit, other, microwatts, microohms)
    } by {
      balanced_current_is_best(limit, other, microwatts, microohms)
    }

    return limit
  }

  ratio = Int(picowatts / microohms)
  best = ((4 * ratio + 1).isqrt() + 1) / 2
  prove best * (best - 1) <= ratio < best * (best + 1)

  best
}

pub fn Circuit.can_feed(self, light: Nanowatts) -> Bool {
  claim if @has_room_for(light) { result }

  @feed(light).millivolts() <= @supply.max_millivolts
}

// True if some allowed current powers this light within the voltage limit, and leaves more to spare
// than rounding the feed can cost.
pub spec fn Circuit.has_room_for(self, light: Int) -> Bool {
  any milliamps in 1..=@supply.max_milliamps {
    @has_spare(light, @supply.max_millivolts - 2, milliamps, 1)
  }
}

// Returns the most light, up to `wanted`, that one shore can feed within its voltage limit, or none
// if it can't feed any.
pub fn Circuit.most_light(self, wanted: Nanowatts) -> Nanowatts? {
  claim if result is some(light) { light <= wanted and @can_feed(light) }
  claim if @can_feed(wanted) { result == wanted }
  claim if @can_feed(1) { result is not none }
  claim if result is some(light) and light < wanted { not @can_feed(light + 1) }

  // No stronger light is passed over, at any current.
  claim every stronger in (result else 0) + 1..=wanted { not @has_room_for(stronger) }

  if @can_feed(wanted) { return wanted }
  if not @can_feed(1) { return none }

  var fed: Nanowatts = 1, too_much = wanted
  while too_much - fed > 1 {
    // Rounding can make a stronger light need a millivolt less, so the search may stop at any
    // boundary. But the exact need only grows, so nothing past that boundary has room.
    invariant fed < too_much <= wanted and @can_feed(fed) and not @can_feed(too_much)
    invariant not @has_room_for(too_much)

    middle = (fed + too_much) / 2
    if @can_feed(middle) { fed = middle } else { too_much = middle }
  }

  fed
}
