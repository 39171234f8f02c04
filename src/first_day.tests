import ./model { model_margin, model_repairs, model_volts }
import ./planner { Study }
import ./samples { drawn_cable }
import ./wear { Wear }

test "the first day has the design's positions, light and current on new cable" (seed: u32) {
  cable = drawn_cable(seed, :repairs_up_to(30), each(:chosen, :specified))
  new = Cable { ..cable, wear: Wear {} }
  for count, design in Study.of(cable).designs {
    day = FirstDay.of(cable, design)
    spans = design.layout.spans()
    watts = F64(design.light) * 1e-9
    margin_db = model_margin(new, spans, model_repairs(new, spans), watts)
    expect day.quality.margin_db.is_near(margin_db, 1e-9)
    expect day.quality.margin_db >= design.quality.margin_db
    expect day.megabits_per_second == new.optics.megabits_per_second(day.quality)

    // Each of the three drops is rounded up to a millivolt, and each repeater to a microwatt.
    amps = F64(design.feed.milliamps) / 1000.0
    extra_volts = F64(day.feed.millivolts()) / 1000.0 - model_volts(new, count, watts, fixed: amps)
    expect day.feed.milliamps == design.feed.milliamps
    expect -1e-6 <= extra_volts <= 0.003 + F64(count) * 1e-6 / max(amps, 0.001)
  }
}
