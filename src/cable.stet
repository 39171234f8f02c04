// The cable that's being planned, and the circuit and gains that a layout gives it at end of life.
import ./decibels
import ./feed { Circuit, Efficiency, Nanowatts, Overhead, Repeater, Supply }
import ./optics { Chain, Optics, Quality }
import ./route { Layout, Route }
import ./wear { Wear }

pub type Dollars = Int where 0 <= it <= 1_000_000_000

// All that a planner enters.
pub data Cable {
  route: Route,
  optics: Optics,
  // In each channel. If it's none, each design chooses its own.
  specified_light: Nanowatts? = none,
  supply: Supply,
  wear: Wear,
  efficiency: Efficiency,
  overhead_milliwatts: Overhead,
  dollars_per_km: Dollars,
  dollars_per_repeater: Dollars,
}

// Returns the circuit at end of life.
pub fn Cable.circuit(self, repeaters: Size) -> Circuit {
  // The feed has to cover the whole route, every repair, and both fibers of each pair in every
  // repeater.
  claim result.length == @route.length
    and result.repair_meters == @wear.repairs * @wear.meters_per_repair
    and result.repeaters == repeaters
    and result.supply == @supply
  claim result.repeater.signals == 2 * @optics.fiber_pairs * @optics.channels
  claim result.repeater.efficiency == @efficiency
  claim result.repeater.overhead_milliwatts == @overhead_milliwatts

  repeater = Repeater {
    signals: 2 * @optics.fiber_pairs * @optics.channels,
    efficiency: @efficiency,
    overhead_milliwatts: @overhead_milliwatts,
  }

  repair_meters = @wear.repairs * @wear.meters_per_repair
  Circuit { supply: @supply, repeater, repeaters, length: @route.length, repair_meters }
}

// Returns the same cable before it has aged or been repaired.
pub fn Cable.when_new(self) -> Cable { Cable { ..self, wear: Wear {} } }

pub fn Cable.aged_loss(self) -> F64 { @wear.aged_loss(@optics.loss_db_per_meter) }

// Returns the gain that each span needs at end of life, for its aged loss and its repairs.
pub fn Cable.gains_db(self, layout: Layout) -> List<F64> {
  loss = @aged_loss()
  spans = layout.spans()
  repairs = @wear.repairs_by_span(spans)
  List.filled_by(spans.size, at => F64(spans[at]) * loss + F64(repairs[at]) * @wear.db_per_repair)
}

// Returns the sum of those gains after each span. The noise there is in proportion to it.
fn Cable.running_gains_db(self, layout: Layout) -> List<F64> {
  var gains_db = @gains_db(layout), total_db = decibels.from_ratio(0.0)
  for edit gain_db in gains_db {
    total_db = decibels.add(total_db, gain_db)
    gain_db = total_db
  }

  gains_db
}

// Returns that sum at the receiving shore.
pub fn Cable.total_gain_db(self, layout: Layout) -> F64 {
  @running_gains_db(layout).last() else panic("a layout has a span")
}

// Returns the signal's quality after each span. The last is at the receiving shore.
pub fn Cable.qualities(self, layout: Layout, light: Nanowatts) -> List<Quality> {
  totals_db = @running_gains_db(layout)
  List.filled_by(
    totals_db.size,
    at => @optics.quality(Chain { spans: at + 1, total_gain_db: totals_db[at] }, light),
  )
}

// The whole path of the light, as claims see it.
pub spec fn Cable.chain(self, layout: Layout) -> Chain {
  Chain { spans: layout.positions.size + 1, total_gain_db: @total_gain_db(layout) }
}

// The least light that a design may have.
pub spec fn Cable.weakest_light(self) -> Nanowatts { @specified_light else 1 }
