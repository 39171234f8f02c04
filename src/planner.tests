import random
import ./route { Stretch }
import ./samples { pacific, random_equipment }

fn recommendation(cable: Cable) -> Design {
  Study.of(cable).recommended() else panic("this cable should have a design")
}

test "a transpacific cable is limited by its voltage, and uses all of it" {
  design = recommendation(pacific)
  expect design.light_limit == :voltage
  expect 14_999_900 <= design.feed.millivolts() <= 15_000_000
  expect design.dollars == 180_000_000 + 400_000 * design.layout.repeaters()
}

test "nine repairs would take a design for the first day over its voltage, so it's dimmed" {
  new = recommendation(pacific)
  var cable = pacific
  cable.wear.repairs = 9
  count = new.layout.repeaters()
  expect cable.circuit(count).feed(new.light).millivolts().ceil_div(1000) == 15_071

  repaired = Study.of(cable).designs[count]
  expect repaired.light < new.light and repaired.feed.millivolts() <= 15_000_000
  expect repaired.layout == new.layout and repaired.dollars == new.dollars
}

test "with power to spare, the limit is distortion or the amplifier" {
  var cable = pacific
  cable.supply.max_millivolts = 100_000_000
  expect recommendation(cable).light_limit == :distortion
  cable.optics.max_light = 100_000
  expect recommendation(cable).light_limit == :amplifier
}

test "a short cable needs no repeater, and so no voltage" {
  var cable = pacific
  cable.route.length = 100_000
  cable.supply.max_millivolts = 0
  expect recommendation(cable).layout.spans() == [100_000]
  expect Study.of(cable).end == :no_power
}

test "nothing is recommended if a stretch is too long for the light to cross" {
  var cable = pacific
  cable.route.forbidden = [
    each(Stretch { first: 4_000_000, last: 4_400_000 }, Stretch { first: 0, last: 9_000_000 }),
  ]
  expect Study.of(cable).recommended() is none
}

test "the worthwhile counts run from the first that works to the recommended one" {
  study = Study.of(pacific)
  counts = study.worthwhile_counts()
  expect counts.first() == study.designs.find_where(design => design.quality.margin_db >= 0.0)
  expect counts.last() == recommendation(pacific).layout.repeaters()
  for at in 1..counts.size {
    fewer = study.designs[counts[at - 1]]
    more = study.designs[counts[at]]
    expect fewer.dollars < more.dollars and fewer.megabits_per_second < more.megabits_per_second
  }
}

test "a margin of exactly nothing is enough, and any less isn't" {
  best = recommendation(pacific)
  var cable = pacific
  cable.optics.required_snr_db = best.quality.snr_db
  expect recommendation(cable).layout == best.layout
  expect recommendation(cable).quality.margin_db == 0.0

  cable.optics.required_snr_db += 1e-9
  expect Study.of(cable).recommended() is none
}

test "of counts that tie in capacity, the lowest is recommended" {
  // One slow channel with a wide coding gap carries so little that many counts round to the same.
  var cable = pacific
  cable.optics.fiber_pairs = 1
  cable.optics.channels = 1
  cable.optics.symbols_per_second = 1e9
  cable.optics.coding_gap_db = 50.0
  study = Study.of(cable)
  most = study.designs.map(design => design.megabits_per_second).max()
  tied = study.designs.filter(design => design.megabits_per_second == most)
  expect tied.size > 1 and tied.all(design => design.quality.margin_db >= 0.0)
  expect recommendation(cable).layout == tied[0].layout
  expect study.worthwhile_counts().last() == tied[0].layout.repeaters()
}

// Returns the signal-to-noise ratio of these spans at a light power, or none if the feed would be
// over the limit. It follows README.md's formulas in plain watts, and `slack_volts` allows for the
// rounding of the feed.
fn model_snr(cable: Cable, spans: [Int], watts: F64, slack_volts: F64) -> F64? {
  fiber = cable.optics
  km = F64(cable.route.length) / 1000.0
  light = 2.0 * F64(fiber.fiber_pairs * fiber.channels) * watts
  each_repeater = light / (F64(cable.efficiency) / 1e4) + F64(cable.overhead_milliwatts) / 1000.0
  power = F64(spans.size - 1) * each_repeater
  ohms = F64(cable.supply.milliohms_per_km) / 1000.0 * km
  amps = min((power / ohms).sqrt(), F64(cable.supply.max_milliamps) / 1000.0)
  volts = amps * ohms + power / amps + F64(cable.supply.earth_millivolts_per_km) / 1000.0 * km
  if spans.size > 1 and volts + slack_volts > F64(cable.supply.max_millivolts) / 1000.0 {
    return none
  }

  var unwanted = 0.0
  for span in spans {
    gain = F64(10).pow((F64(span) * fiber.loss_db_per_meter + fiber.noise_figure_db) / 10.0)
    unwanted += gain * 1.2816e-19 * fiber.symbols_per_second
    unwanted += fiber.distortion_per_square_watt * watts.powi(3)
  }

  watts / unwanted
}

fn random_cable(edit rng: random.Rng) -> Cable {
  var cable = pacific
  cable.route.length = 200_000 + rng.below(1_000_000)
  for _ in 0..rng.below(6) {
    first = rng.below(cable.route.length - 70_000)
    cable.route.forbidden.push(Stretch { first, last: first + rng.below(70_000) })
  }

  cable.supply.max_millivolts = 1_000_000 + rng.below(4_000_000)
  cable.supply.max_milliamps = 300 + rng.below(2000)
  cable.optics.distortion_per_square_watt = F64(rng.below(4)) * 300.0
  cable.optics.required_snr_db = 0.0
  cable
}

test "no count or light power beats the recommendation, even past the end of the study" {
  var rng = random.new(each(0..25))
  cable = random_cable(edit rng)
  design = recommendation(cable)
  snr = model_snr(cable, design.layout.spans(), F64(design.light) * 1e-9, -1e-6)
    else panic("the recommendation is over the voltage limit")
  expect (10.0 * snr.log10()).is_near(design.quality.snr_db, 1e-9)

  var layout = Layout.without_repeaters(cable.route)
  for _ in 0..Study.of(cable).designs.size * 2 {
    spans = layout.spans()
    for step in 0..100 {
      watts = 2e-3 * F64(0.95).powi(step)
      if model_snr(cable, spans, watts, 0.02) is some(other) { expect other <= snr * 1.000001 }
    }

    layout = placement.add_repeater(layout, cable.optics.loss_db_per_meter) else panic("no room")
  }
}

test "every design's figures follow the formulas, at its own light" (seed: u32) {
  var rng = random.new(seed)
  cable = random_equipment(edit rng)
  fiber = cable.optics
  for count, design in Study.of(cable).designs {
    spans = design.layout.spans()
    watts = F64(design.light) * 1e-9
    snr = model_snr(cable, spans, watts, -1e-6) else panic("the design is over the voltage limit")
    expect design.quality.margin_db.is_near(10.0 * snr.log10() - fiber.required_snr_db, 1e-9)

    gap = F64(10).pow(fiber.coding_gap_db / 10.0)
    symbols = F64(fiber.fiber_pairs * fiber.channels) * 2.0 * fiber.symbols_per_second
    megabits = symbols * (1.0 + snr / gap).log2() / 1e6
    expect -1e-3 <= megabits - F64(design.megabits_per_second) <= 1.0 + 1e-3

    for_cable = F64(cable.route.length) / 1000.0 * F64(cable.dollars_per_km)
    dollars = for_cable + F64(count * cable.dollars_per_repeater)
    expect -1e-6 <= F64(design.dollars) - dollars < 1.0

    // After each span, the margin is that of a cable which ends there.
    var unlimited = copy cable
    unlimited.supply.max_millivolts = 1_000_000_000
    for index, quality in cable.qualities(design) {
      so_far = model_snr(unlimited, spans[..index + 1], watts, 0.0) else panic("there's power")
      expect quality.margin_db.is_near(10.0 * so_far.log10() - fiber.required_snr_db, 1e-9)
    }
  }
}

test "a design names the limit that its light has reached" (seed: u32) {
  var rng = random.new(seed)
  cable = random_equipment(edit rng)
  fiber = cable.optics
  for count, design in Study.of(cable).designs {
    gain =
      design.layout.spans().sum(span => F64(10).pow(F64(span) * fiber.loss_db_per_meter / 10.0))
    noise = gain * F64(10).pow(fiber.noise_figure_db / 10.0) * 1.2816e-19 * fiber.symbols_per_second
    ideal = (noise / (2.0 * F64(count + 1) * fiber.distortion_per_square_watt)).cbrt() * 1e9
    match design.light_limit {
      :distortion => expect F64(design.light).is_near(ideal, 0.5001)
      :amplifier => expect design.light == fiber.max_light and F64(design.light) <= ideal + 0.5001
      :voltage => expect not cable.circuit(count).can_feed(design.light + 1)
    }
  }
}

test "a study ends once one span's noise hides what another repeater would save" {
  var cable = pacific
  cable.route.forbidden = [Stretch { first: 0, last: 6_000_000 }]
  study = Study.of(cable)
  expect study.end == :more_noise and study.designs.size == 2
}

test "no count past the end of a study beats the best in it, whatever the equipment" (seed: u32) {
  var rng = random.new(seed)
  cable = random_equipment(edit rng)
  designs = Study.of(cable).designs
  best_db = designs.map(design => design.quality.snr_db).max() else panic("there's a design")
  var layout = designs[designs.size - 1].layout
  for _ in 0..10 {
    layout = placement.add_repeater(layout, cable.optics.loss_db_per_meter) else return
    for step in 0..40 {
      watts = (F64(cable.optics.max_light) * F64(0.8).powi(step)).ceil() * 1e-9
      if model_snr(cable, layout.spans(), watts, 0.02) is some(snr) {
        expect 10.0 * snr.log10() <= best_db + 1e-6
      }
    }
  }
}
