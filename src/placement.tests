import random
import ./route { Route, Stretch }

fn route_of(length: Meters, stretches: [(Int, Int)]) -> Route {
  Route { length, forbidden: stretches.map(((first, last)) => Stretch { first, last }) }
}

fn positions_of(take route: Route, repeaters: Int) -> List<Meters>? {
  var layout = Layout.without_repeaters(route)
  for _ in 0..repeaters { layout = try add_repeater(layout, 0.1) }
  layout.positions
}

test "on an open route, the spans differ by a meter at most" {
  expect positions_of(route_of(102, []), 3) == some([25, 50, 76])
}

test "a repeater moves to the nearer side of a stretch, and the others share the difference" {
  expect positions_of(route_of(400, [(181, 240)]), 3) == some([90, 180, 290])
}

test "stretches that touch or overlap, in any order, leave no place between them" {
  expect positions_of(route_of(100, [(51, 70), (35, 50), (40, 45)]), 1) == some([34])
}

test "a single free meter can hold one repeater" {
  route = route_of(100, [(0, 29), (31, 100)])
  expect positions_of(route, 1) == some([30])
  expect positions_of(route, 2) is none
}

test "the quieter side of a stretch is chosen even if the gains overflow a float" {
  expect positions_of(route_of(1_000_000, [(100_000, 800_000)]), 1) == some([800_001])
  expect positions_of(route_of(1_000_000, [(200_000, 900_000)]), 1) == some([199_999])
}

// Returns the least total gain, as a ratio, for each count up to `most` that fits. It tries every
// allowed multiple of `grid` for every repeater.
fn model_gains(route: Route, loss: F64, grid: Int, most: Int) -> List<F64> {
  var places = List<Int>()
  for place in grid..route.length by grid {
    if not route.forbidden.any(s => s.first <= place <= s.last) { places.push(place) }
  }

  places.push(route.length)
  gain = List.filled_by(route.length / grid + 1, n => F64(10).pow(F64(n * grid) * loss / 10.0))
  var to_place = places.map(place => gain[place / grid]), least = List<F64>()
  for _ in 0..=min(most, places.size - 1) {
    least.push(to_place[places.size - 1])
    for end in reverse 0..places.size {
      to_place[end] = F64.infinity()
      for start in 0..end {
        span_gain = gain[(places[end] - places[start]) / grid]
        to_place[end] = min(to_place[end], to_place[start] + span_gain)
      }
    }
  }

  least
}

// Returns a layout's total gain, as a ratio.
fn model_gain(layout: Layout, loss: F64) -> F64 {
  layout.spans().sum(span => F64(10).pow(F64(span) * loss / 10.0))
}

fn random_route(edit rng: random.Rng, length: Meters, stretches: Int, widest: Int) -> Route {
  var forbidden = List<Stretch>()
  for _ in 0..stretches {
    first = rng.below(length + 1)
    forbidden.push(Stretch { first, last: min(first + rng.below(widest), length) })
  }

  Route { length, forbidden }
}

// Compares every count on a random short route with a search of every meter.
fn check_short_route(edit rng: random.Rng) {
  length = 1 + rng.below(90)
  stretches = rng.below(14)
  widest = 1 + rng.below(14)
  route = random_route(edit rng, length, stretches, widest)
  loss = 0.01 + rng.float()
  var layout: Layout? = Layout.without_repeaters(route)
  for least in model_gains(route, loss, 1, length) {
    found = layout else panic("the model found room in {route}")
    expect (10.0 * model_gain(found, loss).log10()).is_near(10.0 * least.log10(), 1e-9)
    layout = add_repeater(found, loss)
  }

  expect layout is none
}

test "on short routes, every count is as quiet as a search of every meter" {
  var rng = random.new(1)
  for _ in 0..3000 { check_short_route(edit rng) }
}

test "on a generated short route, every count is as quiet as a search of every meter" (seed: u64) {
  var rng = random.new(seed)
  check_short_route(edit rng)
}

test "across an ocean, no layout on a 10 km grid is quieter" {
  var rng = random.new(each(1..5))
  route = random_route(edit rng, 9_000_000, 40, 150_000)
  loss = 0.16e-3
  var layout = Layout.without_repeaters(route)
  for least in model_gains(route, loss, 10_000, 160) {
    expect 10.0 * model_gain(layout, loss).log10() <= 10.0 * least.log10() + 1e-9
    layout = add_repeater(layout, loss) else panic("there's room")
  }
}

// The search with no shortcuts: every clear run to every pin is measured, and of those that tie,
// the longest is kept.
fn unpruned_positions(best: Layout, loss: F64) -> List<Meters>? {
  pins = possible_pins(best, Chart.of(best.route.forbidden, best.route.length))
  var ways: List<(F64, List<Meters>)?> = [(-F64.infinity(), [])]
  for at in 1..pins.size {
    var way: (F64, List<Meters>)? = none
    for previous in 0..at {
      (before_db, earlier) = ways[previous] else continue
      run = Run.between(pins[previous], pins[at]) else continue
      gain_db = decibels.add(before_db, run.gain_db(loss))
      if way is some((known_db, _)) and known_db <= gain_db { continue }

      ends: List<Meters> = List.filled_by(run.spans, step => run.position(step + 1))
      if ends[..ends.size - 1].all(end => best.route.allows(end)) {
        way = (gain_db, earlier + ends)
      }
    }

    ways.push(way)
  }

  (_, ends) = try ways[pins.size - 1]
  copy ends[..ends.size - 1]
}

test "the search's shortcuts change no position, even where a float's last bit decides" {
  var rng = random.new(each(0..8))
  loss = each(0.155e-3, 1e-3)

  // The wide stretch's loss runs from nothing, past where it hides other spans, to an overflow.
  wide_db = each(0.0, 20.0, 90.0, 115.0, 130.0, 145.0, 170.0, 7000.0)
  width = (wide_db / loss).to_int() else panic("that's finite")
  length = width + 400_000 + 100_000 * rng.below(9)
  var route = random_route(edit rng, length, 6, 30_000)
  for first in 0..length - 100 by length / 20 {
    route.forbidden.push(Stretch { first, last: first + 100 })
  }

  first = rng.below(length - width)
  route.forbidden.push(Stretch { first, last: first + width })
  var layout = Layout.without_repeaters(route)
  for _ in 0..40 {
    next = add_repeater(layout, loss) else panic("there's room")
    expect next.positions == unpruned_positions(layout, loss)
    layout = next
  }
}
