import random
import ./model {
  are_even, model_margin, model_megabits, model_noise, model_repairs, model_snr, model_volts,
  spaced_repairs,
}
import ./planner { Study }
import ./samples { drawn_cable, random_cable }
import ./wear { Wear }

test "every design's figures follow the formulas, at its own light" (seed: u32) {
  cable = drawn_cable(seed, each(:no_wear, :repairs_up_to(30)), each(:chosen, :specified))
  fiber = cable.optics
  for count, design in Study.of(cable).designs {
    spans = design.layout.spans()
    watts = F64(design.light) * 1e-9
    snr = model_snr(cable, spans, watts, -1e-6) else panic("the design is over the voltage limit")
    expect design.quality.margin_db.is_near(10.0 * snr.log10() - fiber.required_snr_db, 1e-9)

    expect -1e-3 <= model_megabits(cable, snr) - F64(design.megabits_per_second) <= 1.0 + 1e-3

    for_cable = F64(cable.route.length) / 1000.0 * F64(cable.dollars_per_km)
    dollars = for_cable + F64(count * cable.dollars_per_repeater)
    expect -1e-6 <= F64(design.dollars) - dollars < 1.0

    // After each span, the margin is that of a cable which ends there.
    repairs = model_repairs(cable, spans)
    for index, quality in cable.qualities(design.layout, design.light) {
      expect quality.margin_db.is_near(
        model_margin(cable, spans[..index + 1], repairs, watts),
        1e-9,
      )
    }
  }
}

test "a design names the limit that its light has reached" (seed: u32) {
  cable = drawn_cable(seed, each(:no_wear, :repairs_up_to(30)), :chosen)
  fiber = cable.optics
  for count, design in Study.of(cable).designs {
    spans = design.layout.spans()
    noise = model_noise(cable, spans, model_repairs(cable, spans))
    ideal = (noise / (2.0 * F64(count + 1) * fiber.distortion_per_square_watt)).cbrt() * 1e9
    match design.light_limit {
      :distortion => expect F64(design.light).is_near(ideal, 0.5001)
      :amplifier => expect design.light == fiber.max_light and F64(design.light) <= ideal + 0.5001
      :voltage => expect not cable.circuit(count).can_feed(design.light + 1)
      :specified => panic("no light was specified")
    }
  }
}

test "a design stays within one shore's limits after any number of its repairs" (seed: u32) {
  cable = drawn_cable(seed, :repairs_up_to(30), each(:chosen, :specified))
  for count, design in Study.of(cable).designs {
    watts = F64(design.light) * 1e-9
    for repairs in 0..=cable.wear.repairs {
      so_far = Cable { ..cable, wear: Wear { ..cable.wear, repairs } }
      feed = so_far.circuit(count).feed_at(design.light, design.feed.milliamps)
      expect feed.millivolts() <= cable.supply.max_millivolts
      expect feed.milliamps <= cable.supply.max_milliamps

      volts = model_volts(so_far, count, watts, fixed: F64(design.feed.milliamps) / 1000.0)
      expect volts <= F64(cable.supply.max_millivolts) / 1000.0 + 1e-6
    }
  }
}

test "no even spread of the repairs, at any age, is worse than the margin that's reported" (
  seed: u32,
) {
  cable = drawn_cable(seed, :repairs_up_to(20), each(:chosen, :specified))
  var younger = copy cable
  younger.wear.aging_db_per_km *= each(0.0, 0.5, 1.0)
  for design in Study.of(cable).designs.first_items(7) {
    spans = design.layout.spans()
    watts = F64(design.light) * 1e-9

    // Every span gets `fewest`, and each bit of `chosen` gives one span another.
    for fewest in 0..=cable.wear.repairs {
      for chosen in 0..1 << spans.size {
        repairs = List.filled_by(spans.size, at => fewest + ((chosen >> at) & 1))
        if repairs.sum() > cable.wear.repairs { continue }
        expect model_margin(younger, spans, repairs, watts) >= design.quality.margin_db - 1e-9
      }
    }
  }
}

test "repairs at equal distances, wherever they start, aren't worse than the reported margin" (
  seed: u32,
) {
  var rng = random.new(seed)
  cable = random_cable(edit rng, :repairs_up_to(each(12, 200)), each(:chosen, :specified))
  var younger = copy cable
  younger.wear.aging_db_per_km *= rng.float()
  repairs = cable.wear.repairs
  for design in Study.of(cable).designs.first_items(12) {
    layout = design.layout
    spans = layout.spans()
    if are_even(spans) { continue }

    // The counts only change where a repair reaches a repeater, so these starts give them all.
    watts = F64(design.light) * 1e-9
    for position in layout.positions + [0] {
      counts = spaced_repairs(layout, repairs, position * repairs % cable.route.length)
      expect model_margin(cable, spans, counts, watts) >= design.quality.margin_db - 1e-9
      expect model_margin(younger, spans, counts, watts) >= design.quality.margin_db - 1e-9
    }
  }
}
