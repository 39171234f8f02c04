// Finds the positions at which a number of repeaters add the least noise.
//
// An amplifier's noise is in proportion to its gain, and its gain makes up for the loss of the span
// before it. So the best layout has the least total gain. Gain is a convex function of a span's
// length, and the search relies on three things that follow from that:
// - Some best layout has a few repeaters pinned right beside forbidden stretches, and the others
//   evenly spaced between those. So the search is for a shortest path through the pins.
// - Some best layout with one more repeater has exactly one in each span of the best layout before
//   it, ends included. That tells which repeater could be at each pin.
// - Each added repeater saves no more gain than the one before it did.
import ./chart { Chart }
import ./decibels
import ./route { Layout, Meters, max_length }
import ./run { Obstacle, Pin, Run }

// Given the best layout for some count, returns the best one with one more repeater, or none if
// the route has no room for it.
pub fn add_repeater(best: Layout, loss_db_per_meter: F64) -> Layout? {
  // The search always passes the two checks at the end, so it never puts a repeater in a stretch.
  claim never panics
  claim terminates
  claim if result is some(layout) { layout.route == best.route }
  claim if result is some(layout) { layout.positions.size == best.positions.size + 1 }

  chart = Chart.of(best.route.forbidden, best.route.length)
  pins = possible_pins(best, chart)
  path = try quietest_path(pins, chart, loss_db_per_meter)
  positions = repeater_positions(path, chart)
  if positions.size != best.repeaters() + 1 { panic("the pins count one more repeater") }
  Layout.checked(best.route, positions) else panic("the search only uses allowed positions")
}

// Returns the pins that a layout with one more repeater may use, in order from shore to shore.
fn possible_pins(best: Layout, chart: Chart) -> List<Pin> {
  claim result.size >= 2 and result[0] == Pin { spans_before: 0, position: 0 }
  claim result[result.size - 1].spans_before == best.positions.size + 2
    and result[result.size - 1].position == best.route.length
  claim every pin in result[1..result.size - 1] {
    0 < pin.position < best.route.length and chart.is_clear(pin.position)
  }

  length = best.route.length
  var edges = List<Int>()
  for stretch in chart.stretches {
    invariant every edge in edges { chart.is_clear(edge) }

    edges.extend([stretch.first - 1, stretch.last + 1])
  }

  edges.retain(edge => 0 < edge < length)
  edges.dedup()

  var pins: List<Pin> = [Pin { spans_before: 0, position: 0 }], start = 0
  for index, span in best.spans() {
    invariant pins.size >= 1 and every pin in pins[1..] { edges.has(pin.position) }

    for edge in edges[edges.partition_point(edge => edge < start)..] {
      if edge > start + span { break }
      pins.push(Pin { spans_before: index + 1, position: edge })
    }

    start += span
  }

  pins.push(Pin { spans_before: best.repeaters() + 2, position: length })
  pins
}

// Measures gain as a multiple of the gain of one span, were all the spans equal. Then a run's gain
// has a close lower bound that takes no logarithms. A multiple can overflow, so the search only
// uses it to pass over runs, and chooses among the rest in decibels.
data Yardstick { span_meters: F64, loss_db_per_meter: F64 }

// A total gain, in decibels and by the yardstick.
data Gain { db: F64, multiple: F64 }

const no_gain = Gain { db: -F64.infinity(), multiple: 0.0 }

fn Yardstick.measure(self, db: F64) -> Gain {
  Gain { db, multiple: decibels.to_ratio(db - @span_meters * @loss_db_per_meter) }
}

// A straight line that touches the curve of a span's multiple at one length, and is below it at
// every other.
data Tangent { span_meters: F64 = 0.0, multiple: F64 = 0.0, growth_per_meter: F64 = 0.0 }

// Floats near zero have too few digits to be compared closely, so a tangent is lowered by this.
const negligible = 1e-300

fn Yardstick.tangent(self, span_meters: F64) -> Tangent {
  Tangent {
    span_meters,
    multiple: max(@measure(span_meters * @loss_db_per_meter).multiple - negligible, 0.0),
    growth_per_meter: @loss_db_per_meter * decibels.nepers_per_db,
  }
}

// Returns no more than the multiple of any `spans` spans that add up to `meters`.
fn Tangent.least_multiple(self, spans: Int, meters: Int) -> F64 {
  @multiple * (F64(spans) + (F64(meters) - F64(spans) * @span_meters) * @growth_per_meter)
}

// Multiples are only told apart by this factor, which is more than floats can be off by.
const clearly_more = 1.0 + 1e-10

// True only if this gain is less than `before` would be after a run of at least `multiple`.
fn Gain.surely_beats(self, before: Gain, multiple: F64) -> Bool {
  // After a very long span, no run adds enough for the first test, so the second is in decibels.
  before.multiple + multiple > @multiple * clearly_more
    or decibels.add_or_less(before.db, multiple / before.multiple) > @db
}

// A way to reach a pin: its total gain, its last run, and the index of the pin where that starts.
data Arrival { gain: Gain, run: Run, previous: Size }

// Returns the quietest way to reach the pin at index `at`, given those for the pins before it.
fn quietest_arrival(
  at: Size,
  pins: [Pin],
  arrivals: [Arrival?],
  chart: Chart,
  yardstick: Yardstick,
) -> Arrival? {
  proved require at == arrivals.size < pins.size
  claim if result is some(arrival) { arrival.reaches(at, pins, chart) }

  // Short runs come first. They're the likeliest to be clear, so they soon set a gain to beat. Its
  // rivals have spans much like its own, so its tangent is close for them too.
  var best: Arrival? = none, obstacle: Obstacle? = none
  var to_beat = yardstick.measure(F64.infinity()), tangent = Tangent {}
  for previous in reverse 0..at {
    spans = pins[at].spans_before - pins[previous].spans_before
    if spans < 1 { continue }
    before = if previous == 0 { no_gain } else { arrivals[previous]?.gain else continue }
    meters = pins[at].position - pins[previous].position
    if to_beat.surely_beats(before, tangent.least_multiple(spans, meters)) { continue }

    // Runs from nearby pins end in much the same way, so what blocked one often blocks the next.
    run = Run.between(pins[previous], pins[at]) else continue
    if obstacle is some(latest) and run.surely_hits(latest.stretch) { continue }

    own_tangent = yardstick.tangent(F64(meters) / F64(spans))
    if to_beat.surely_beats(before, own_tangent.least_multiple(spans, meters)) { continue }
    if run.find_obstacle(chart, obstacle) is some(found) {
      obstacle = found
      continue
    }

    gain_db = decibels.add(before.db, run.gain_db(yardstick.loss_db_per_meter))
    if to_beat.db < gain_db { continue }

    to_beat = yardstick.measure(gain_db)
    tangent = own_tangent
    best = Arrival { gain: to_beat, run, previous }
  }

  best
}

// Returns the runs from the first pin to the last that have the least total gain.
fn quietest_path(pins: [Pin], chart: Chart, loss_db_per_meter: F64) -> List<Run>? {
  proved require pins.size >= 2
  proved require every i in 1..pins.size - 1 { chart.is_clear(pins[i].position) }
  claim if result is some(runs) {
    runs.size >= 1
      and is_path(runs, chart)
      and runs[0].start == pins[0].position
      and runs[runs.size - 1].end() == pins[pins.size - 1].position
      and runs.sum(run => run.spans) == pins[pins.size - 1].spans_before - pins[0].spans_before
  }

  shore = pins[pins.size - 1]
  span_meters = F64(shore.position) / F64(shore.spans_before)
  yardstick = Yardstick { span_meters, loss_db_per_meter }
  var arrivals = List<Arrival?>()
  for next in 0..pins.size {
    invariant arrivals.size == next and every at, known in arrivals {
      if known is some(arrival) { arrival.reaches(at, pins, chart) }
    }

    arrivals.push(quietest_arrival(next, pins, arrivals, chart, yardstick))
  }

  var path = List<Run>(), at = pins.size - 1
  while at > 0 {
    invariant 0 <= at < pins.size and path.is_empty() == (at == pins.size - 1)
    invariant every run in path { run.is_clear_of(chart) }
    invariant every i in 1..path.size {
      path[i].end() == path[i - 1].start and chart.is_clear(path[i - 1].start)
    }

    invariant if path.size > 0 {
      path[0].end() == pins[pins.size - 1].position
        and path[path.size - 1].start == pins[at].position
    }

    invariant path.sum(run => run.spans) == pins[pins.size - 1].spans_before - pins[at].spans_before

    arrival = try arrivals[at]
    path.push(arrival.run)
    at = arrival.previous
  }

  path.reversed()
}

// Returns the positions of a path's repeaters, which are at its pins and between them. Only the
// claims use `chart`.
fn repeater_positions(path: [Run], chart: Chart) -> List<Meters> {
  proved require path.size >= 1 and is_path(path, chart)
  proved require every run in path { run.end() <= max_length }
  claim never panics
  claim result.size == path.sum(run => run.spans) - 1
  claim every i in 1..result.size { result[i - 1] < result[i] }
  claim every position in result {
    0 < position < path[path.size - 1].end() and chart.is_clear(position)
  }

  var positions = List<Meters>()
  for index, run in path {
    invariant positions.size == max(path[..index].sum(done => done.spans) - 1, 0)
    invariant every position in positions {
      index > 0 and 0 < position < path[index - 1].end() and chart.is_clear(position)
    }

    if index > 0 { positions.push(run.start) }
    for step in 1..run.spans { positions.push(run.position(step)) }
  }

  positions
}

// The rest are the terms that the claims above use.

// True if each run starts where the one before it ends, and no repeater in or between the runs is
// in a stretch.
spec fn is_path(runs: [Run], chart: Chart) -> Bool {
  (every run in runs { run.is_clear_of(chart) }) and every i in 1..runs.size {
    runs[i - 1].end() == runs[i].start and chart.is_clear(runs[i].start)
  }
}

// True if the arrival's run leads to the pin at index `at` from an earlier one, clear of the
// stretches.
spec fn Arrival.reaches(self, at: Int, pins: [Pin], chart: Chart) -> Bool {
  @previous < at < pins.size and @run.joins(pins[@previous], pins[at]) and @run.is_clear_of(chart)
}
