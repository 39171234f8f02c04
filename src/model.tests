// A slow, plain model of README.md's formulas, in watts and ratios. It calls none of the code that
// it checks, so that one slip can't change both.
import ./cable { Cable }
import ./route { Layout }

// Returns the least voltage that feeds these repeaters at end of life, or else the voltage at a
// `fixed` current.
pub fn model_volts(cable: Cable, repeaters: Int, watts: F64, fixed: F64? = none) -> F64 {
  if repeaters == 0 { return 0.0 }
  fiber = cable.optics
  km = F64(cable.route.length) / 1000.0
  light = 2.0 * F64(fiber.fiber_pairs * fiber.channels) * watts
  each_repeater = light / (F64(cable.efficiency) / 1e4) + F64(cable.overhead_milliwatts) / 1000.0
  power = F64(repeaters) * each_repeater
  repair_km = F64(cable.wear.repairs) * F64(cable.wear.meters_per_repair) / 1000.0
  ohms = F64(cable.supply.milliohms_per_km) / 1000.0 * (km + repair_km)
  amps = fixed else min((power / ohms).sqrt(), F64(cable.supply.max_milliamps) / 1000.0)
  amps * ohms + power / amps + F64(cable.supply.earth_millivolts_per_km) / 1000.0 * km
}

pub fn are_even(spans: [Int]) -> Bool { spans.all(a => spans.all(b => a - b <= 1)) }

// Gives each span the whole repairs that its length has earned, unless the spans are even. It deals
// out the rest one by one, each to the first of the longest spans that have been dealt the fewest.
pub fn model_repairs(cable: Cable, spans: [Int]) -> List<Int> {
  var earned = List.filled(spans.size, 0), dealt = List.filled(spans.size, 0)
  if not are_even(spans) {
    earned = spans.map(span => cable.wear.repairs * span / cable.route.length)
  }

  for _ in earned.sum()..cable.wear.repairs {
    var next = 0
    for at, span in spans {
      if (dealt[at], -span) < (dealt[next], -spans[next]) { next = at }
    }

    dealt[next] += 1
  }

  List.filled_by(spans.size, at => earned[at] + dealt[at])
}

// Returns how many repairs fall in each span if there's one every route's length ÷ `repairs`.
// Distances are in units of a meter ÷ `repairs`, and the first repair is at `first`.
pub fn spaced_repairs(layout: Layout, repairs: Int, first: Int) -> List<Int> {
  var counts = List.filled(layout.repeaters() + 1, 0)
  for index in 0..repairs {
    place = first + index * layout.route.length
    counts[layout.positions.count(position => position * repairs <= place)] += 1
  }

  counts
}

// Returns the watts of noise that aged spans with these repairs add to a channel.
pub fn model_noise(cable: Cable, spans: [Int], repairs: [Int]) -> F64 {
  fiber = cable.optics
  var noise = 0.0
  for at, span in spans {
    aged_db = F64(span) * (fiber.loss_db_per_meter + cable.wear.aging_db_per_km / 1000.0)
    loss_db = aged_db + F64(repairs[at]) * cable.wear.db_per_repair
    gain = F64(10).pow((loss_db + fiber.noise_figure_db) / 10.0)
    noise += gain * 1.2816e-19 * fiber.symbols_per_second
  }

  noise
}

fn model_signal(cable: Cable, spans: [Int], repairs: [Int], watts: F64) -> F64 {
  distortion = F64(spans.size) * cable.optics.distortion_per_square_watt * watts.powi(3)
  watts / (model_noise(cable, spans, repairs) + distortion)
}

pub fn model_margin(cable: Cable, spans: [Int], repairs: [Int], watts: F64) -> F64 {
  10.0 * model_signal(cable, spans, repairs, watts).log10() - cable.optics.required_snr_db
}

// Returns the signal-to-noise ratio of these spans at a light power at end of life, or none if the
// feed would be over the limit. `slack_volts` allows for the rounding of the feed.
pub fn model_snr(cable: Cable, spans: [Int], watts: F64, slack_volts: F64) -> F64? {
  volts = model_volts(cable, spans.size - 1, watts)
  if spans.size > 1 and volts + slack_volts > F64(cable.supply.max_millivolts) / 1000.0 {
    return none
  }

  model_signal(cable, spans, model_repairs(cable, spans), watts)
}

pub fn model_megabits(cable: Cable, snr: F64) -> F64 {
  fiber = cable.optics
  gap = F64(10).pow(fiber.coding_gap_db / 10.0)
  symbols = F64(fiber.fiber_pairs * fiber.channels) * 2.0 * fiber.symbols_per_second
  symbols * (1.0 + snr / gap).log2() / 1e6
}
