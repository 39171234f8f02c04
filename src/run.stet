// A run of evenly spaced repeaters between two pins, and the stretches that can get in its way.
import ./chart { Chart }
import ./decibels
import ./route { Meters, Stretch }

// A shore, or a repeater that's right beside a stretch, and how many spans come before it.
pub data Pin { spans_before: Size, position: Meters }

// The spans between two pins. They're as even as whole meters allow: the last `long_spans` of them
// are a meter longer than the others.
pub data Run { start: Meters, spans: Meters, short_length: Meters, long_spans: Meters }
  where short_length >= 1 and long_spans < spans

// Returns none if the pins don't leave a meter for each span.
pub fn Run.between(first: Pin, last: Pin) -> Run? {
  claim if result is some(run) { run.joins(first, last) }

  spans = last.spans_before - first.spans_before
  length = last.position - first.position
  if not 1 <= spans <= length { return none }
  Run { start: first.position, spans, short_length: length / spans, long_spans: length % spans }
}

// Returns where the first `step` spans end.
pub fn Run.position(self, step: Meters) -> Int {
  @start + step * @short_length + max(step - (@spans - @long_spans), 0)
}

pub fn Run.gain_db(self, loss_db_per_meter: F64) -> F64 {
  short_spans = F64(@spans - @long_spans)
  as_short_spans = short_spans + F64(@long_spans) * decibels.to_ratio(loss_db_per_meter)
  F64(@short_length) * loss_db_per_meter + decibels.from_ratio(as_short_spans)
}

// A stretch that one of a run's repeaters is in, and how many spans come after that repeater.
pub data Obstacle { stretch: Stretch, spans_after: Meters }

// Looks at the run's repeaters until it finds one in a stretch. Returns none if the run is clear.
//
// The hint, an obstacle of a similar run, only changes the order. Wide stretches may lie close
// together and far from the run's end, so it starts just before the hint and works backward.
pub fn Run.find_obstacle(self, chart: Chart, hint: Obstacle?) -> Obstacle? {
  claim (result is none) == @is_clear_of(chart)

  split = max(@spans - (hint?.spans_after else 0), 1)
  @scan_backward(chart, 1, split) else @scan_backward(chart, split, @spans)
}

// Returns the last obstacle among the run's repeaters from step `first` to just before `end`.
fn Run.scan_backward(self, chart: Chart, first: Meters, end: Meters) -> Obstacle? {
  proved require end <= @spans
  claim (result is none) == every step in first..end { chart.is_clear(@span_end(step)) }

  for step in reverse first..end {
    if chart.stretch_at(@position(step)) is some(stretch) {
      return Obstacle { stretch, spans_after: @spans - step }
    }
  }

  none
}

// A quick guess that tries just one repeater. If it's true, that one is in the stretch. If it's
// false, another still may be.
pub fn Run.surely_hits(self, stretch: Stretch) -> Bool {
  // If any repeater is in the stretch, so is the last one that isn't past its end. This is that one
  // if every span up to it is short. Long spans can carry it a few meters too far, and so miss.
  step = (stretch.last - @start) / @short_length
  1 <= step < @spans and stretch.first <= @position(step) <= stretch.last
}

// The rest are the terms that claims about a run use.

pub spec fn Run.end(self) -> Int { @start + @spans * @short_length + @long_spans }

// Where the first `step` spans end.
spec fn Run.span_end(self, step: Int) -> Int {
  @start + step * @short_length + max(step - (@spans - @long_spans), 0)
}

// True if no repeater between the run's two pins is in a stretch.
pub spec fn Run.is_clear_of(self, chart: Chart) -> Bool {
  every step in 1..@spans { chart.is_clear(@span_end(step)) }
}

pub spec fn Run.joins(self, first: Pin, last: Pin) -> Bool {
  @start == first.position
    and @end() == last.position
    and @spans == last.spans_before - first.spans_before
}
