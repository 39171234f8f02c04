// A design is made for the end of its cable's life. This works out how it does at the start.
import ./cable { Cable }
import ./design { Design }
import ./feed { Feed }
import ./optics { Chain, Quality }

// How a design's positions, light and current do on new, unrepaired cable.
pub data FirstDay { quality: Quality, feed: Feed, megabits_per_second: Int }

pub fn FirstDay.of(cable: Cable, design: Design) -> FirstDay {
  proved require design.can_always_be_fed(cable)
  claim design.circuit_after(cable, 0).is_safely_fed(design.light, result.feed)
  claim result.feed == design.circuit_after(cable, 0).feed_at(design.light, design.feed.milliamps)

  // The current is set once, so it has to do within the voltage limit after every repair.
  claim every repairs in 0..=cable.wear.repairs {
    design.circuit_after(cable, repairs)
      .is_powered(design.light, cable.supply.max_millivolts, result.feed.milliamps)
  }

  new = cable.when_new()
  repeaters = design.layout.repeaters()
  chain = Chain { spans: repeaters + 1, total_gain_db: new.total_gain_db(design.layout) }
  quality = new.optics.quality(chain, design.light)
  FirstDay {
    quality,
    feed: new.circuit(repeaters).feed_at(design.light, design.feed.milliamps),
    megabits_per_second: new.optics.megabits_per_second(quality),
  }
}
