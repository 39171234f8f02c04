import random
import ./model { model_megabits, model_noise, model_repairs, model_snr }
import ./placement
import ./route { Layout, Stretch }
import ./samples { carrying_little, drawn_cable, pacific, random_cable, random_regional_cable }

fn recommendation(cable: Cable) -> Design {
  Study.of(cable).recommended() else panic("this cable should have a design")
}

test "a transpacific cable is limited by its voltage, and uses all of it" {
  design = recommendation(pacific)
  expect design.light_limit == :voltage
  expect 14_999_900 <= design.feed.millivolts() <= 15_000_000
  expect design.dollars == 180_000_000 + 400_000 * design.layout.repeaters()
}

test "nine repairs would take a design for the first day over its voltage, so it's dimmed" {
  new = recommendation(pacific)
  var cable = pacific
  cable.wear.repairs = 9
  count = new.layout.repeaters()
  expect cable.circuit(count).feed(new.light).millivolts().ceil_div(1000) == 15_071

  repaired = Study.of(cable).designs[count]
  expect repaired.light < new.light and repaired.feed.millivolts() <= 15_000_000
  expect repaired.layout == new.layout and repaired.dollars == new.dollars
}

test "with power to spare, the limit is distortion or the amplifier" {
  var cable = pacific
  cable.supply.max_millivolts = 100_000_000
  expect recommendation(cable).light_limit == :distortion
  cable.optics.max_light = 100_000
  expect recommendation(cable).light_limit == :amplifier
}

test "a short cable needs no repeater, and so no voltage" {
  var cable = pacific
  cable.route.length = 100_000
  cable.supply.max_millivolts = 0
  expect recommendation(cable).layout.spans() == [100_000]
  expect Study.of(cable).end == :no_power
}

test "nothing is recommended if a stretch is too long for the light to cross" {
  var cable = pacific
  cable.route.forbidden = [
    each(Stretch { first: 4_000_000, last: 4_400_000 }, Stretch { first: 0, last: 9_000_000 }),
  ]
  expect Study.of(cable).recommended() is none
}

test "the worthwhile counts run from the first that works to the recommended one" {
  study = Study.of(pacific)
  counts = study.worthwhile_counts()
  expect counts.first() == study.designs.find_where(design => design.quality.margin_db >= 0.0)
  expect counts.last() == recommendation(pacific).layout.repeaters()
  for at in 1..counts.size {
    fewer = study.designs[counts[at - 1]]
    more = study.designs[counts[at]]
    expect fewer.dollars < more.dollars and fewer.megabits_per_second < more.megabits_per_second
  }
}

test "a margin of exactly nothing is enough, and any less isn't" {
  best = recommendation(pacific)
  var cable = pacific
  cable.optics.required_snr_db = best.quality.snr_db
  expect recommendation(cable).layout == best.layout
  expect recommendation(cable).quality.margin_db == 0.0

  cable.optics.required_snr_db += 1e-9
  expect Study.of(cable).recommended() is none
}

test "of counts that tie in capacity, the lowest is recommended" {
  // It carries so little that many counts round to the same.
  cable = carrying_little(pacific, pacific.optics.noise_figure_db)
  study = Study.of(cable)
  most = study.designs.map(design => design.megabits_per_second).max()
  tied = study.designs.filter(design => design.megabits_per_second == most)
  expect tied.size > 1 and tied.all(design => design.quality.margin_db >= 0.0)
  expect recommendation(cable).layout == tied[0].layout
  expect study.worthwhile_counts().last() == tied[0].layout.repeaters()
}

// Returns the layout of each count from none to `most`, or of as many as have room. Unlike a study,
// it doesn't stop for power or noise.
fn layouts_up_to(cable: Cable, most: Int) -> List<Layout> {
  var layouts: List<Layout> = [Layout.without_repeaters(cable.route)]
  for fewer in 0..most {
    next = placement.add_repeater(layouts[fewer], cable.aged_loss()) else break
    layouts.push(next)
  }

  layouts
}

// Returns the noise at end of life of each of those counts.
fn noises_up_to(cable: Cable, most: Int) -> List<F64> {
  layouts_up_to(cable, most).map(layout => {
    model_noise(cable, layout.spans(), model_repairs(cable, layout.spans()))
  })
}

test "no count or light power beats the recommendation, even past the end of the study" {
  var rng = random.new(each(0..25))
  cable = random_regional_cable(edit rng)
  design = recommendation(cable)
  snr = model_snr(cable, design.layout.spans(), F64(design.light) * 1e-9, -1e-6)
    else panic("the recommendation is over the voltage limit")
  expect (10.0 * snr.log10()).is_near(design.quality.snr_db, 1e-9)

  most = Study.of(cable).designs.size * 2
  layouts = layouts_up_to(cable, most)
  expect layouts.size == most + 1
  for layout in layouts {
    spans = layout.spans()
    for step in 0..100 {
      watts = 2e-3 * F64(0.95).powi(step)
      if model_snr(cable, spans, watts, 0.02) is some(other) { expect other <= snr * 1.000001 }
    }
  }
}

test "a study ends once one span's noise hides what another repeater would save" {
  var cable = pacific
  cable.route.forbidden = [Stretch { first: 0, last: 6_000_000 }]
  study = Study.of(cable)
  expect study.end == :more_noise and study.designs.size == 2
}

test "no count past the end of a study beats the best in it, whatever the equipment" (seed: u32) {
  // With repairs, a later count may.
  cable = drawn_cable(seed, each(:no_wear, :aging), :chosen)
  designs = Study.of(cable).designs
  best_db = designs.map(design => design.quality.snr_db).max() else panic("there's a design")
  for layout in layouts_up_to(cable, designs.size + 9)[designs.size..] {
    for step in 0..40 {
      watts = (F64(cable.optics.max_light) * F64(0.8).powi(step)).ceil() * 1e-9
      if model_snr(cable, layout.spans(), watts, 0.02) is some(snr) {
        expect 10.0 * snr.log10() <= best_db + 1e-6
      }
    }
  }
}

test "counts are placed as on aged fiber, with or without repairs" (seed: u32) {
  cable = drawn_cable(seed, each(:aging, :repairs_up_to(200)), :chosen)
  designs = Study.of(cable).designs
  expect designs.map(design => design.layout) == layouts_up_to(cable, designs.size - 1)
}

test "without repairs, counts are tried until one raises the noise" (seed: u32) {
  cable = drawn_cable(seed, :aging, :chosen)
  study = Study.of(cable)
  last = study.designs.size - 1
  noises = noises_up_to(cable, last + 1)
  for count in 1..=last { expect noises[count] <= noises[count - 1] * (1.0 + 1e-9) }

  next = noises.get(last + 1) else return
  match study.end {
    :more_noise => expect next >= noises[last] * (1.0 - 1e-9)
    :no_power => expect next <= noises[last] * (1.0 + 1e-9)
    :no_room => panic("there was room")
  }
}

test "noise ends the counts at the first that's as quiet as the next ten, powered or not" {
  var rng = random.new(each(0..300))
  var cable = random_cable(edit rng, :repairs_up_to(each(12, 200)), :chosen)
  cable.supply.max_millivolts *= each(1, 100)
  if each(false, true) {
    // This leaves room for at most a dozen repeaters, at single meters.
    pitch = cable.route.length / (1 + rng.below(12)) + 2
    cable.route.forbidden = []
    for first in 1..=cable.route.length by pitch {
      cable.route.forbidden.push(Stretch {
        first,
        last: min(first + pitch - 2, cable.route.length),
      })
    }
  }

  study = Study.of(cable)
  last = study.designs.size - 1
  noises = noises_up_to(cable, last + 10)
  for count in 0..=last {
    ahead = noises[count + 1..].first_items(10)
    if count == last and ahead.is_empty() {
      expect study.end == :no_room
    } else if count == last and study.end != :no_power {
      expect study.end == :more_noise
      expect ahead.all(noise => noise >= noises[count] * (1.0 - 1e-9))
    } else {
      expect ahead.any(noise => noise <= noises[count] * (1.0 + 1e-9))
    }
  }
}

test "a specified light is kept, whether a weaker or a stronger one would be clearer" {
  var cable = pacific
  cable.route.length = 600_000
  clearest = recommendation(cable)
  cable.specified_light = clearest.light + each(-100_000, 100_000)
  for design in Study.of(cable).designs {
    expect design.light == cable.specified_light and design.light_limit == :specified
  }

  expect recommendation(cable).megabits_per_second < clearest.megabits_per_second
}

test "a specified light may use the last millivolt, and isn't dimmed to fit another repeater" {
  var cable = Cable { ..pacific, specified_light: 417_656 }
  cable.supply.max_millivolts = cable.circuit(90).feed(417_656).millivolts()
  expect recommendation(cable).layout.repeaters() == 90

  cable.supply.max_millivolts -= 1
  study = Study.of(cable)
  expect study.end == :no_power and study.designs.size == 90
}

test "a specified light moves no repeater, and drops only the counts that can't be fed with it" (
  seed: u32,
) {
  cable = drawn_cable(seed, each(:no_wear, :repairs_up_to(30)), :specified)
  light = cable.specified_light else panic("a light was drawn")
  free = Study.of(Cable { ..cable, specified_light: none })
  study = Study.of(cable)
  for count, design in study.designs {
    expect design.light == light and design.layout == free.designs[count].layout
  }

  if study.designs.size == free.designs.size {
    expect study.end == free.end
  } else {
    next = free.designs[study.designs.size].layout
    expect study.end == :no_power
    expect model_snr(cable, next.spans(), F64(light) * 1e-9, 0.02) is none
  }
}

test "no count with the specified light beats the recommendation, even past the study's end" (
  seed: u32,
) {
  // With repairs, a later count may.
  cable = drawn_cable(seed, each(:no_wear, :aging), :specified)
  light = cable.specified_light else panic("a light was drawn")
  study = Study.of(cable)
  for layout in layouts_up_to(cable, study.designs.size + 9) {
    if model_snr(cable, layout.spans(), F64(light) * 1e-9, 0.02) is some(snr)
        and 10.0 * snr.log10() >= cable.optics.required_snr_db + 1e-9 {
      best = study.recommended() else panic("this count works")
      expect model_megabits(cable, snr) <= F64(best.megabits_per_second) + 1.0 + 1e-3
    }
  }
}
