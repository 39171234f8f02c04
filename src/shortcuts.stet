// Saves time in the search for positions, by passing over runs that can't be chosen. Nothing here
// changes an answer: placement.tests compares the search with one that takes no shortcuts.
import ./decibels
import ./run { Obstacle, Pin, Run }

// What the runs to one pin that were tried so far tell about the rest.
pub type Shortcuts {
  yardstick: Yardstick,
  leader: Leader = no_leader,
  pub readonly latest_obstacle: Obstacle? = none,
}

// The least gain at the pin so far, and the tangent at the length of its last run's spans.
data Leader { gain: Gain, tangent: Tangent }

// This leads until a way to the pin is found. Its gain is infinite, so it beats no run, whatever
// its tangent is. Testing for `none` in its place made the search about 5% slower.
const no_leader = Leader {
  gain: Gain { db: F64.infinity(), multiple: F64.infinity() },
  tangent: Tangent { span_meters: 0.0, multiple: 0.0, growth_per_meter: 0.0 },
}

pub fn Shortcuts.new(yardstick: Yardstick) -> Shortcuts { Shortcuts { yardstick } }

// True only if no clear run joins these pins, or the leader is quieter than that run would be after
// the gain `before` it. It tries the quickest test first.
pub fn Shortcuts.rule_out(self, before: Gain, first: Pin, last: Pin) -> Bool {
  spans = last.spans_before - first.spans_before
  meters = last.position - first.position

  // The leader's rivals have spans much like its own, so its tangent is close for them too.
  if @leader.gain.surely_beats(before, @leader.tangent.least_multiple(spans, meters)) {
    return true
  }

  // Runs from nearby pins end in much the same way, so what blocked one often blocks the next.
  run = Run.between(first, last) else return true
  if @latest_obstacle is some(obstacle) and run.surely_hits(obstacle.stretch) { return true }

  // The run's own tangent is the closest, but takes longer to work out.
  @leader.gain.surely_beats(before, @own_tangent(run).least_multiple(spans, meters))
}

pub fn Shortcuts.note_obstacle(edit self, obstacle: Obstacle) { @latest_obstacle = obstacle }

// Notes the quietest way to the pin so far: its total gain, and its last run.
pub fn Shortcuts.note_leader(edit self, gain: Gain, run: Run) {
  @leader = Leader { gain, tangent: @own_tangent(run) }
}

fn Shortcuts.own_tangent(self, run: Run) -> Tangent {
  meters = run.spans * run.short_length + run.long_spans
  @yardstick.tangent(F64(meters) / F64(run.spans))
}

// Measures gain as a multiple of the gain of one span, were all the spans equal. Then a run's gain
// has a close lower bound that takes no logarithms. A multiple can overflow, so the search only
// uses it to pass over runs, and chooses among the rest in decibels.
pub data Yardstick { span_meters: F64, loss_db_per_meter: F64 }

// A total gain, in decibels and by the yardstick.
pub data Gain { db: F64, multiple: F64 }

pub const no_gain = Gain { db: -F64.infinity(), multiple: 0.0 }

pub fn Yardstick.measure(self, db: F64) -> Gain {
  Gain { db, multiple: decibels.to_ratio(db - @span_meters * @loss_db_per_meter) }
}

// A straight line that touches the curve of a span's multiple at one length, and is below it at
// every other.
data Tangent { span_meters: F64, multiple: F64, growth_per_meter: F64 }

// Floats near zero have too few digits to be compared closely, so a tangent is lowered by this.
const negligible = 1e-300

fn Yardstick.tangent(self, span_meters: F64) -> Tangent {
  Tangent {
    span_meters,
    multiple: max(@measure(span_meters * @loss_db_per_meter).multiple - negligible, 0.0),
    growth_per_meter: @loss_db_per_meter * decibels.nepers_per_db,
  }
}

// Returns no more than the multiple of any `spans` spans that add up to `meters`.
fn Tangent.least_multiple(self, spans: Int, meters: Int) -> F64 {
  @multiple * (F64(spans) + (F64(meters) - F64(spans) * @span_meters) * @growth_per_meter)
}

// Multiples are only told apart by this factor, which is more than floats can be off by.
const clearly_more = 1.0 + 1e-10

// True only if this gain is less than `before` would be after a run of at least `multiple`.
fn Gain.surely_beats(self, before: Gain, multiple: F64) -> Bool {
  // After a very long span, no run adds enough for the first test, so the second is in decibels.
  before.multiple + multiple > @multiple * clearly_more
    or decibels.add_or_less(before.db, multiple / before.multiple) > @db
}
