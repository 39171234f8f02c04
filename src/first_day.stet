// A design is made for the end of its cable's life. This works out how it does at the start.
import ./cable { Cable }
import ./design { Design }
import ./feed { Feed }
import ./optics { Chain, Quality }

// How a design's positions, light and current do on new, unrepaired cable.
pub data FirstDay { quality: Quality, feed: Feed, megabits_per_second: Int }

pub fn FirstDay.of(cable: Cable, design: Design) -> FirstDay {
  proved require design.is_fed_for_life(cable) and design.has_own_figures(cable)

  // The current is set once, for the cable's whole life.
  claim result.feed.milliamps == design.feed.milliamps
  claim result.feed == design.circuit_after(cable, 0).feed_at(design.light, design.feed.milliamps)

  // `is_fed_for_life` covers the first day at the design's own voltage. This feed has a voltage of
  // its own, in parts that are each rounded up, so it needs a claim of its own.
  claim design.circuit_after(cable, 0).is_safely_fed(design.light, result.feed)

  new = cable.when_new()
  repeaters = design.layout.repeaters()
  chain = Chain { spans: repeaters + 1, total_gain_db: new.total_gain_db(design.layout) }
  quality = new.optics.quality(chain, design.light)
  proof feed.rounded_voltage_is_no_higher_for_less_cable(
    cable.circuit(repeaters),
    new.circuit(repeaters),
    design.light,
  )
  FirstDay {
    quality,
    feed: new.circuit(repeaters).feed_at(design.light, design.feed.milliamps),
    megabits_per_second: new.optics.megabits_per_second(quality),
  }
}
