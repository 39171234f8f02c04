import random
import ./first_day { FirstDay }
import ./model {
  are_even, model_margin, model_megabits, model_noise, model_repairs, model_snr, model_volts,
}
import ./placement
import ./route { Layout, Stretch }
import ./samples { carrying_little, drawn_cable, pacific, random_cable, random_regional_cable }
import ./wear { Wear }

fn recommendation(cable: Cable) -> Design {
  Study.of(cable).recommended() else panic("this cable should have a design")
}

test "a transpacific cable is limited by its voltage, and uses all of it" {
  design = recommendation(pacific)
  expect design.light_limit == :voltage
  expect 14_999_900 <= design.feed.millivolts() <= 15_000_000
  expect design.dollars == 180_000_000 + 400_000 * design.layout.repeaters()
}

test "nine repairs would take a design for the first day over its voltage, so it's dimmed" {
  new = recommendation(pacific)
  var cable = pacific
  cable.wear.repairs = 9
  count = new.layout.repeaters()
  expect cable.circuit(count).feed(new.light).millivolts().ceil_div(1000) == 15_071

  repaired = Study.of(cable).designs[count]
  expect repaired.light < new.light and repaired.feed.millivolts() <= 15_000_000
  expect repaired.layout == new.layout and repaired.dollars == new.dollars
}

test "with power to spare, the limit is distortion or the amplifier" {
  var cable = pacific
  cable.supply.max_millivolts = 100_000_000
  expect recommendation(cable).light_limit == :distortion
  cable.optics.max_light = 100_000
  expect recommendation(cable).light_limit == :amplifier
}

test "a short cable needs no repeater, and so no voltage" {
  var cable = pacific
  cable.route.length = 100_000
  cable.supply.max_millivolts = 0
  expect recommendation(cable).layout.spans() == [100_000]
  expect Study.of(cable).end == :no_power
}

test "nothing is recommended if a stretch is too long for the light to cross" {
  var cable = pacific
  cable.route.forbidden = [
    each(Stretch { first: 4_000_000, last: 4_400_000 }, Stretch { first: 0, last: 9_000_000 }),
  ]
  expect Study.of(cable).recommended() is none
}

test "the worthwhile counts run from the first that works to the recommended one" {
  study = Study.of(pacific)
  counts = study.worthwhile_counts()
  expect counts.first() == study.designs.find_where(design => design.quality.margin_db >= 0.0)
  expect counts.last() == recommendation(pacific).layout.repeaters()
  for at in 1..counts.size {
    fewer = study.designs[counts[at - 1]]
    more = study.designs[counts[at]]
    expect fewer.dollars < more.dollars and fewer.megabits_per_second < more.megabits_per_second
  }
}

test "a margin of exactly nothing is enough, and any less isn't" {
  best = recommendation(pacific)
  var cable = pacific
  cable.optics.required_snr_db = best.quality.snr_db
  expect recommendation(cable).layout == best.layout
  expect recommendation(cable).quality.margin_db == 0.0

  cable.optics.required_snr_db += 1e-9
  expect Study.of(cable).recommended() is none
}

test "of counts that tie in capacity, the lowest is recommended" {
  // It carries so little that many counts round to the same.
  cable = carrying_little(pacific, pacific.optics.noise_figure_db)
  study = Study.of(cable)
  most = study.designs.map(design => design.megabits_per_second).max()
  tied = study.designs.filter(design => design.megabits_per_second == most)
  expect tied.size > 1 and tied.all(design => design.quality.margin_db >= 0.0)
  expect recommendation(cable).layout == tied[0].layout
  expect study.worthwhile_counts().last() == tied[0].layout.repeaters()
}

// Returns the layout of each count from none to `most`, or of as many as have room. Unlike a study,
// it doesn't stop for power or noise.
fn layouts_up_to(cable: Cable, most: Int) -> List<Layout> {
  var layouts: List<Layout> = [Layout.without_repeaters(cable.route)]
  for fewer in 0..most {
    next = placement.add_repeater(layouts[fewer], cable.aged_loss()) else break
    layouts.push(next)
  }

  layouts
}

// Returns the noise at end of life of each of those counts.
fn noises_up_to(cable: Cable, most: Int) -> List<F64> {
  layouts_up_to(cable, most).map(layout => {
    model_noise(cable, layout.spans(), model_repairs(cable, layout.spans()))
  })
}

test "no count or light power beats the recommendation, even past the end of the study" {
  var rng = random.new(each(0..25))
  cable = random_regional_cable(edit rng)
  design = recommendation(cable)
  snr = model_snr(cable, design.layout.spans(), F64(design.light) * 1e-9, -1e-6)
    else panic("the recommendation is over the voltage limit")
  expect (10.0 * snr.log10()).is_near(design.quality.snr_db, 1e-9)

  most = Study.of(cable).designs.size * 2
  layouts = layouts_up_to(cable, most)
  expect layouts.size == most + 1
  for layout in layouts {
    spans = layout.spans()
    for step in 0..100 {
      watts = 2e-3 * F64(0.95).powi(step)
      if model_snr(cable, spans, watts, 0.02) is some(other) { expect other <= snr * 1.000001 }
    }
  }
}

test "every design's figures follow the formulas, at its own light" (seed: u32) {
  cable = drawn_cable(seed, each(:no_wear, :repairs_up_to(30)), each(:chosen, :specified))
  fiber = cable.optics
  for count, design in Study.of(cable).designs {
    spans = design.layout.spans()
    watts = F64(design.light) * 1e-9
    snr = model_snr(cable, spans, watts, -1e-6) else panic("the design is over the voltage limit")
    expect design.quality.margin_db.is_near(10.0 * snr.log10() - fiber.required_snr_db, 1e-9)

    expect -1e-3 <= model_megabits(cable, snr) - F64(design.megabits_per_second) <= 1.0 + 1e-3

    for_cable = F64(cable.route.length) / 1000.0 * F64(cable.dollars_per_km)
    dollars = for_cable + F64(count * cable.dollars_per_repeater)
    expect -1e-6 <= F64(design.dollars) - dollars < 1.0

    // After each span, the margin is that of a cable which ends there.
    repairs = model_repairs(cable, spans)
    for index, quality in cable.qualities(design.layout, design.light) {
      expect quality.margin_db.is_near(
        model_margin(cable, spans[..index + 1], repairs, watts),
        1e-9,
      )
    }
  }
}

test "a design names the limit that its light has reached" (seed: u32) {
  cable = drawn_cable(seed, each(:no_wear, :repairs_up_to(30)), :chosen)
  fiber = cable.optics
  for count, design in Study.of(cable).designs {
    spans = design.layout.spans()
    noise = model_noise(cable, spans, model_repairs(cable, spans))
    ideal = (noise / (2.0 * F64(count + 1) * fiber.distortion_per_square_watt)).cbrt() * 1e9
    match design.light_limit {
      :distortion => expect F64(design.light).is_near(ideal, 0.5001)
      :amplifier => expect design.light == fiber.max_light and F64(design.light) <= ideal + 0.5001
      :voltage => expect not cable.circuit(count).can_feed(design.light + 1)
      :specified => panic("no light was specified")
    }
  }
}

test "a study ends once one span's noise hides what another repeater would save" {
  var cable = pacific
  cable.route.forbidden = [Stretch { first: 0, last: 6_000_000 }]
  study = Study.of(cable)
  expect study.end == :more_noise and study.designs.size == 2
}

test "no count past the end of a study beats the best in it, whatever the equipment" (seed: u32) {
  // With repairs, a later count may.
  cable = drawn_cable(seed, each(:no_wear, :aging), :chosen)
  designs = Study.of(cable).designs
  best_db = designs.map(design => design.quality.snr_db).max() else panic("there's a design")
  for layout in layouts_up_to(cable, designs.size + 9)[designs.size..] {
    for step in 0..40 {
      watts = (F64(cable.optics.max_light) * F64(0.8).powi(step)).ceil() * 1e-9
      if model_snr(cable, layout.spans(), watts, 0.02) is some(snr) {
        expect 10.0 * snr.log10() <= best_db + 1e-6
      }
    }
  }
}

test "counts are placed as on aged fiber, with or without repairs" (seed: u32) {
  cable = drawn_cable(seed, each(:aging, :repairs_up_to(200)), :chosen)
  designs = Study.of(cable).designs
  expect designs.map(design => design.layout) == layouts_up_to(cable, designs.size - 1)
}

test "without repairs, counts are tried until one raises the noise" (seed: u32) {
  cable = drawn_cable(seed, :aging, :chosen)
  study = Study.of(cable)
  last = study.designs.size - 1
  noises = noises_up_to(cable, last + 1)
  for count in 1..=last { expect noises[count] <= noises[count - 1] * (1.0 + 1e-9) }

  next = noises.get(last + 1) else return
  match study.end {
    :more_noise => expect next >= noises[last] * (1.0 - 1e-9)
    :no_power => expect next <= noises[last] * (1.0 + 1e-9)
    :no_room => panic("there was room")
  }
}

test "noise ends the counts at the first that's as quiet as the next ten, powered or not" {
  var rng = random.new(each(0..300))
  var cable = random_cable(edit rng, :repairs_up_to(each(12, 200)), :chosen)
  cable.supply.max_millivolts *= each(1, 100)
  if each(false, true) {
    // This leaves room for at most a dozen repeaters, at single meters.
    pitch = cable.route.length / (1 + rng.below(12)) + 2
    cable.route.forbidden = []
    for first in 1..=cable.route.length by pitch {
      cable.route.forbidden.push(Stretch {
        first,
        last: min(first + pitch - 2, cable.route.length),
      })
    }
  }

  study = Study.of(cable)
  last = study.designs.size - 1
  noises = noises_up_to(cable, last + 10)
  for count in 0..=last {
    ahead = noises[count + 1..].first_items(10)
    if count == last and ahead.is_empty() {
      expect study.end == :no_room
    } else if count == last and study.end != :no_power {
      expect study.end == :more_noise
      expect ahead.all(noise => noise >= noises[count] * (1.0 - 1e-9))
    } else {
      expect ahead.any(noise => noise <= noises[count] * (1.0 + 1e-9))
    }
  }
}

test "the first day has the design's positions, light and current on new cable" (seed: u32) {
  cable = drawn_cable(seed, :repairs_up_to(30), each(:chosen, :specified))
  new = Cable { ..cable, wear: Wear {} }
  for count, design in Study.of(cable).designs {
    day = FirstDay.of(cable, design)
    spans = design.layout.spans()
    watts = F64(design.light) * 1e-9
    margin_db = model_margin(new, spans, model_repairs(new, spans), watts)
    expect day.quality.margin_db.is_near(margin_db, 1e-9)
    expect day.quality.margin_db >= design.quality.margin_db
    expect day.megabits_per_second == new.optics.megabits_per_second(day.quality)

    // Each of the three drops is rounded up to a millivolt, and each repeater to a microwatt.
    amps = F64(design.feed.milliamps) / 1000.0
    extra_volts = F64(day.feed.millivolts()) / 1000.0 - model_volts(new, count, watts, fixed: amps)
    expect day.feed.milliamps == design.feed.milliamps
    expect -1e-6 <= extra_volts <= 0.003 + F64(count) * 1e-6 / max(amps, 0.001)
  }
}

test "a design stays within one shore's limits after any number of its repairs" (seed: u32) {
  cable = drawn_cable(seed, :repairs_up_to(30), each(:chosen, :specified))
  for count, design in Study.of(cable).designs {
    watts = F64(design.light) * 1e-9
    for repairs in 0..=cable.wear.repairs {
      so_far = Cable { ..cable, wear: Wear { ..cable.wear, repairs } }
      feed = so_far.circuit(count).feed_at(design.light, design.feed.milliamps)
      expect feed.millivolts() <= cable.supply.max_millivolts
      expect feed.milliamps <= cable.supply.max_milliamps

      volts = model_volts(so_far, count, watts, fixed: F64(design.feed.milliamps) / 1000.0)
      expect volts <= F64(cable.supply.max_millivolts) / 1000.0 + 1e-6
    }
  }
}

test "no even spread of the repairs, at any age, is worse than the margin that's reported" (
  seed: u32,
) {
  cable = drawn_cable(seed, :repairs_up_to(20), each(:chosen, :specified))
  var younger = copy cable
  younger.wear.aging_db_per_km *= each(0.0, 0.5, 1.0)
  for design in Study.of(cable).designs.first_items(7) {
    spans = design.layout.spans()
    watts = F64(design.light) * 1e-9

    // Every span gets `fewest`, and each bit of `chosen` gives one span another.
    for fewest in 0..=cable.wear.repairs {
      for chosen in 0..1 << spans.size {
        repairs = List.filled_by(spans.size, at => fewest + ((chosen >> at) & 1))
        if repairs.sum() > cable.wear.repairs { continue }
        expect model_margin(younger, spans, repairs, watts) >= design.quality.margin_db - 1e-9
      }
    }
  }
}

// Returns how many repairs fall in each span if there's one every route's length ÷ `repairs`.
// Distances are in units of a meter ÷ `repairs`, and the first repair is at `first`.
fn spaced_repairs(layout: Layout, repairs: Int, first: Int) -> List<Int> {
  var counts = List.filled(layout.repeaters() + 1, 0)
  for index in 0..repairs {
    place = first + index * layout.route.length
    counts[layout.positions.count(position => position * repairs <= place)] += 1
  }

  counts
}

test "repairs at equal distances, wherever they start, aren't worse than the reported margin" (
  seed: u32,
) {
  var rng = random.new(seed)
  cable = random_cable(edit rng, :repairs_up_to(each(12, 200)), each(:chosen, :specified))
  var younger = copy cable
  younger.wear.aging_db_per_km *= rng.float()
  repairs = cable.wear.repairs
  for design in Study.of(cable).designs.first_items(12) {
    layout = design.layout
    spans = layout.spans()
    if are_even(spans) { continue }

    // The counts only change where a repair reaches a repeater, so these starts give them all.
    watts = F64(design.light) * 1e-9
    for position in layout.positions + [0] {
      counts = spaced_repairs(layout, repairs, position * repairs % cable.route.length)
      expect model_margin(cable, spans, counts, watts) >= design.quality.margin_db - 1e-9
      expect model_margin(younger, spans, counts, watts) >= design.quality.margin_db - 1e-9
    }
  }
}

test "a specified light is kept, whether a weaker or a stronger one would be clearer" {
  var cable = pacific
  cable.route.length = 600_000
  clearest = recommendation(cable)
  cable.specified_light = clearest.light + each(-100_000, 100_000)
  for design in Study.of(cable).designs {
    expect design.light == cable.specified_light and design.light_limit == :specified
  }

  expect recommendation(cable).megabits_per_second < clearest.megabits_per_second
}

test "a specified light may use the last millivolt, and isn't dimmed to fit another repeater" {
  var cable = Cable { ..pacific, specified_light: 417_656 }
  cable.supply.max_millivolts = cable.circuit(90).feed(417_656).millivolts()
  expect recommendation(cable).layout.repeaters() == 90

  cable.supply.max_millivolts -= 1
  study = Study.of(cable)
  expect study.end == :no_power and study.designs.size == 90
}

test "a specified light moves no repeater, and drops only the counts that can't be fed with it" (
  seed: u32,
) {
  cable = drawn_cable(seed, each(:no_wear, :repairs_up_to(30)), :specified)
  light = cable.specified_light else panic("a light was drawn")
  free = Study.of(Cable { ..cable, specified_light: none })
  study = Study.of(cable)
  for count, design in study.designs {
    expect design.light == light and design.layout == free.designs[count].layout
  }

  if study.designs.size == free.designs.size {
    expect study.end == free.end
  } else {
    next = free.designs[study.designs.size].layout
    expect study.end == :no_power
    expect model_snr(cable, next.spans(), F64(light) * 1e-9, 0.02) is none
  }
}

test "no count with the specified light beats the recommendation, even past the study's end" (
  seed: u32,
) {
  // With repairs, a later count may.
  cable = drawn_cable(seed, each(:no_wear, :aging), :specified)
  light = cable.specified_light else panic("a light was drawn")
  study = Study.of(cable)
  for layout in layouts_up_to(cable, study.designs.size + 9) {
    if model_snr(cable, layout.spans(), F64(light) * 1e-9, 0.02) is some(snr)
        and 10.0 * snr.log10() >= cable.optics.required_snr_db + 1e-9 {
      best = study.recommended() else panic("this count works")
      expect model_megabits(cable, snr) <= F64(best.megabits_per_second) + 1.0 + 1e-3
    }
  }
}
