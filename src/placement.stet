// Finds the positions at which a number of repeaters add the least noise.
//
// An amplifier's noise is in proportion to its gain, and its gain makes up for the loss of the span
// before it. So the best layout has the least total gain. Gain is a convex function of a span's
// length, and the search relies on three things that follow from that:
// - Some best layout has a few repeaters pinned right beside forbidden stretches, and the others
//   evenly spaced between those. So the search is for a shortest path through the pins.
// - Some best layout with one more repeater has exactly one in each span of the best layout before
//   it, ends included. That tells which repeater could be at each pin.
// - Each added repeater saves no more gain than the one before it did.
//
// A route with many stretches has too many runs between pins to measure them all, so the search
// asks shortcuts.stet which to pass over. That only saves time, and never changes a position.
import ./chart { Chart }
import ./decibels
import ./route { Layout, Meters, max_length }
import ./run { Pin, Run }
import ./shortcuts { Gain, Shortcuts, Yardstick, no_gain }

// Given the best layout for some count, returns the best one with one more repeater, or none if
// the route has no room for it.
pub fn add_repeater(best: Layout, loss_db_per_meter: F64) -> Layout? {
  // The search always passes the two checks at the end, so it never puts a repeater in a stretch.
  claim never panics
  claim terminates
  claim if result is some(layout) { layout.route == best.route }
  claim if result is some(layout) { layout.positions.size == best.positions.size + 1 }

  chart = Chart.of(best.route.forbidden, best.route.length)
  pins = possible_pins(best, chart)
  path = try quietest_path(pins, chart, loss_db_per_meter)
  positions = repeater_positions(path, chart)
  if positions.size != best.repeaters() + 1 { panic("the pins count one more repeater") }
  Layout.checked(best.route, positions) else panic("the search only uses allowed positions")
}

// Returns the pins that a layout with one more repeater may use, in order from shore to shore.
fn possible_pins(best: Layout, chart: Chart) -> List<Pin> {
  claim result.size >= 2 and result[0] == Pin { spans_before: 0, position: 0 }
  claim result[result.size - 1].spans_before == best.positions.size + 2
    and result[result.size - 1].position == best.route.length
  claim every pin in result[1..result.size - 1] {
    0 < pin.position < best.route.length and chart.is_clear(pin.position)
  }

  length = best.route.length
  var edges = List<Int>()
  for stretch in chart.stretches {
    invariant every edge in edges { chart.is_clear(edge) }

    edges.extend([stretch.first - 1, stretch.last + 1])
  }

  edges.retain(edge => 0 < edge < length)
  edges.dedup()

  var pins: List<Pin> = [Pin { spans_before: 0, position: 0 }], start = 0
  for index, span in best.spans() {
    invariant pins.size >= 1 and every pin in pins[1..] { edges.has(pin.position) }

    for edge in edges[edges.partition_point(edge => edge < start)..] {
      if edge > start + span { break }
      pins.push(Pin { spans_before: index + 1, position: edge })
    }

    start += span
  }

  pins.push(Pin { spans_before: best.repeaters() + 2, position: length })
  pins
}

// A way to reach a pin: its total gain, its last run, and the index of the pin where that starts.
data Arrival { gain: Gain, run: Run, previous: Size }

// Returns the quietest way to reach the pin at index `at`, given the least gain at each pin before
// it that can be reached. Its last run starts at one of those, has a meter for each span, and puts
// no repeater in a stretch. In a tie, it's the run from the earliest pin.
fn quietest_arrival(
  at: Size,
  pins: [Pin],
  gains: [Gain?],
  chart: Chart,
  yardstick: Yardstick,
) -> Arrival? {
  proved require at == gains.size < pins.size
  claim if result is some(arrival) { arrival.reaches(at, pins, chart) }

  // Short runs come first. They're the likeliest to be clear, so they soon set a gain to beat.
  var best: Arrival? = none, shortcuts = Shortcuts.new(yardstick)
  last = pins[at]
  for previous, first in reverse pins[..at] {
    before = gains[previous] else continue

    // This only saves time. The answer is the same without it.
    if shortcuts.rule_out(before, first, last) { continue }

    run = Run.between(first, last) else continue
    if run.find_obstacle(chart, hint: shortcuts.latest_obstacle) is some(obstacle) {
      shortcuts.note_obstacle(obstacle)
      continue
    }

    gain_db = decibels.add(before.db, run.gain_db(yardstick.loss_db_per_meter))
    if best is some(leader) and leader.gain.db < gain_db { continue }

    gain = yardstick.measure(gain_db)
    best = Arrival { gain, run, previous }
    shortcuts.note_leader(gain, run)
  }

  best
}

// Returns the runs from the first pin to the last that have the least total gain.
fn quietest_path(pins: [Pin], chart: Chart, loss_db_per_meter: F64) -> List<Run>? {
  proved require pins.size >= 2
  proved require every i in 1..pins.size - 1 { chart.is_clear(pins[i].position) }
  claim if result is some(runs) {
    runs.size >= 1
      and is_path(runs, chart)
      and runs[0].start == pins[0].position
      and runs[runs.size - 1].end() == pins[pins.size - 1].position
      and runs.sum(run => run.spans) == pins[pins.size - 1].spans_before - pins[0].spans_before
  }

  shore = pins[pins.size - 1]
  span_meters = F64(shore.position) / F64(shore.spans_before)
  yardstick = Yardstick { span_meters, loss_db_per_meter }

  // The first pin is the shore, where the light starts with no gain.
  var arrivals: List<Arrival?> = [none], gains: List<Gain?> = [no_gain]
  for next in 1..pins.size {
    invariant arrivals.size == gains.size == next and every at, known in arrivals {
      if known is some(arrival) { arrival.reaches(at, pins, chart) }
    }

    arrival = quietest_arrival(next, pins, gains, chart, yardstick)
    arrivals.push(arrival)
    gains.push(arrival?.gain)
  }

  var path = List<Run>(), at = pins.size - 1
  while at > 0 {
    invariant 0 <= at < pins.size and path.is_empty() == (at == pins.size - 1)
    invariant every run in path { run.is_clear_of(chart) }
    invariant every i in 1..path.size {
      path[i].end() == path[i - 1].start and chart.is_clear(path[i - 1].start)
    }

    invariant if path.size > 0 {
      path[0].end() == pins[pins.size - 1].position
        and path[path.size - 1].start == pins[at].position
    }

    invariant path.sum(run => run.spans) == pins[pins.size - 1].spans_before - pins[at].spans_before

    arrival = try arrivals[at]
    path.push(arrival.run)
    at = arrival.previous
  }

  path.reversed()
}

// Returns the positions of a path's repeaters, which are at its pins and between them. Only the
// claims use `chart`.
fn repeater_positions(path: [Run], chart: Chart) -> List<Meters> {
  proved require path.size >= 1 and is_path(path, chart)
  proved require every run in path { run.end() <= max_length }
  claim never panics
  claim result.size == path.sum(run => run.spans) - 1
  claim every i in 1..result.size { result[i - 1] < result[i] }
  claim every position in result {
    0 < position < path[path.size - 1].end() and chart.is_clear(position)
  }

  var positions = List<Meters>()
  for index, run in path {
    invariant positions.size == max(path[..index].sum(done => done.spans) - 1, 0)
    invariant every position in positions {
      index > 0 and 0 < position < path[index - 1].end() and chart.is_clear(position)
    }

    if index > 0 { positions.push(run.start) }
    for step in 1..run.spans { positions.push(run.position(step)) }
  }

  positions
}

// The rest are the terms that the claims above use.

// True if each run starts where the one before it ends, and no repeater in or between the runs is
// in a stretch.
spec fn is_path(runs: [Run], chart: Chart) -> Bool {
  (every run in runs { run.is_clear_of(chart) }) and every i in 1..runs.size {
    runs[i - 1].end() == runs[i].start and chart.is_clear(runs[i].start)
  }
}

// True if the arrival's run leads to the pin at index `at` from an earlier one, clear of the
// stretches.
spec fn Arrival.reaches(self, at: Int, pins: [Pin], chart: Chart) -> Bool {
  @previous < at < pins.size and @run.joins(pins[@previous], pins[at]) and @run.is_clear_of(chart)
}
