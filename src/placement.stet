// Finds the positions at which a number of repeaters add the least noise.
//
// An amplifier's noise is in proportion to its gain, and its gain makes up for the loss of the span
// before it. So the best layout has the least total gain. Gain is a convex function of a span's
// length, and the search relies on three things that follow from that:
// - Some best layout has a few repeaters pinned right beside forbidden stretches, and the others
//   evenly spaced between those. So the search is for a shortest path through the pins.
// - Some best layout with one more repeater has exactly one in each span of the best layout before
//   it, ends included. That tells which repeater could be at each pin.
// - Each added repeater saves no more gain than the one before it did.
import ./decibels
import ./route { Layout, Meters, Stretch }

// Returns the sum of the gains of all the amplifiers, including the one on the receiving shore.
pub fn total_gain_db(layout: Layout, loss_db_per_meter: F64) -> F64 {
  var total = decibels.from_ratio(0.0)
  for span in layout.spans() { total = decibels.add(total, F64(span) * loss_db_per_meter) }
  total
}

// Given the best layout for some count, returns the best one with one more repeater, or none if
// the route has no room for it.
pub fn add_repeater(best: Layout, loss_db_per_meter: F64) -> Layout? {
  claim if result is some(layout) { layout.route == best.route }
  claim if result is some(layout) { layout.positions.size == best.positions.size + 1 }

  stretches = merged(best.route.forbidden)
  pins = possible_pins(best, stretches)
  path = try quietest_path(pins, stretches, loss_db_per_meter)

  var positions = List<Meters>()
  for run in path {
    for step in 1..=run.spans { positions.push(run.position(step)) }
  }

  _ = positions.pop()  // The last run ends on the far shore.
  if positions.size != best.repeaters() + 1 { panic("the pins count one more repeater") }
  Layout.checked(best.route, positions) else panic("the search only uses allowed positions")
}

// Returns stretches that forbid the same positions, in order, with a free meter between any two.
fn merged(stretches: [Stretch]) -> List<Stretch> {
  var joined = List<Stretch>()
  for stretch in stretches.sorted_by(each_one => each_one.first) {
    if edit joined.last() is some(previous) and stretch.first <= previous.last + 1 {
      previous.last = max(previous.last, stretch.last)
    } else {
      joined.push(stretch)
    }
  }

  joined
}

// A shore, or a repeater that's right beside a stretch, and how many spans come before it.
data Pin { spans_before: Int, position: Int }

// Returns the pins that a layout with one more repeater may use, in order from shore to shore.
fn possible_pins(best: Layout, stretches: [Stretch]) -> List<Pin> {
  length = best.route.length
  var edges = List<Int>()
  for stretch in stretches { edges.extend([stretch.first - 1, stretch.last + 1]) }
  edges.retain(edge => 0 < edge < length)
  edges.dedup()

  var pins: List<Pin> = [Pin { spans_before: 0, position: 0 }], start = 0
  for index, span in best.spans() {
    for edge in edges[edges.partition_point(edge => edge < start)..] {
      if edge > start + span { break }
      pins.push(Pin { spans_before: index + 1, position: edge })
    }

    start += span
  }

  pins.push(Pin { spans_before: best.repeaters() + 2, position: length })
  pins
}

// The spans between two pins. They're as even as whole meters allow: the last `long_spans` of them
// are a meter longer than the others.
data Run { start: Int, spans: Int, short_length: Int, long_spans: Int }

// Returns none if the pins don't leave a meter for each span.
fn Run.between(first: Pin, last: Pin) -> Run? {
  spans = last.spans_before - first.spans_before
  length = last.position - first.position
  if not 1 <= spans <= length { return none }
  Run { start: first.position, spans, short_length: length / spans, long_spans: length % spans }
}

// Returns where the first `step` spans end.
fn Run.position(self, step: Int) -> Int {
  @start + step * @short_length + max(step - (@spans - @long_spans), 0)
}

fn Run.gain_db(self, loss_db_per_meter: F64) -> F64 {
  short_spans = F64(@spans - @long_spans)
  as_short_spans = short_spans + F64(@long_spans) * decibels.to_ratio(loss_db_per_meter)
  F64(@short_length) * loss_db_per_meter + decibels.from_ratio(as_short_spans)
}

// The stretches have to be merged.
fn Run.avoids(self, stretches: [Stretch]) -> Bool {
  for step in 1..@spans {
    position = @position(step)
    next = stretches.partition_point(stretch => stretch.last < position)
    if stretches.get(next) is some(stretch) and stretch.first <= position { return false }
  }

  true
}

// The quietest way that's known to reach a pin: its total gain, its last run, and the index of the
// pin where that run starts.
data Arrival { gain_db: F64, run: Run, previous: Size }

// Returns the runs from the first pin to the last that have the least total gain.
fn quietest_path(pins: [Pin], stretches: [Stretch], loss_db_per_meter: F64) -> List<Run>? {
  var arrivals = List.filled<Arrival?>(pins.size, none)
  for previous, pin in pins {
    gain_before = if previous == 0 {
      decibels.from_ratio(0.0)
    } else {
      arrivals[previous]?.gain_db else continue
    }

    for next in previous + 1..pins.size {
      run = Run.between(pin, pins[next]) else continue
      gain_db = decibels.add(gain_before, run.gain_db(loss_db_per_meter))
      if arrivals[next] is some(known) and known.gain_db <= gain_db { continue }
      if run.avoids(stretches) { arrivals[next] = Arrival { gain_db, run, previous } }
    }
  }

  var path = List<Run>(), at = pins.size - 1
  while at > 0 {
    arrival = try arrivals[at]
    path.push(arrival.run)
    at = arrival.previous
  }

  path.reversed()
}
