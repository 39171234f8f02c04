// A route across the sea, and the repeaters that lie along it.

pub const max_length = 50_000_000  // This is more than once around the Earth.

// A length, or a distance from the first shore.
pub type Meters = Int where 0 <= it <= max_length

// A part of the route where no repeater may lie. It includes both of its ends.
pub data Stretch { first: Meters, last: Meters } where first <= last

// True if the position is in none of the stretches.
pub spec fn is_clear(stretches: [Stretch], position: Int) -> Bool {
  every stretch in stretches { position < stretch.first or position > stretch.last }
}

// The stretches may overlap, and be in any order.
pub data Route { length: Meters, forbidden: List<Stretch> } where length >= 1

pub fn Route.allows(self, position: Int) -> Bool {
  0 < position < @length
    and @forbidden.all(stretch => position < stretch.first or position > stretch.last)
}

// The positions of a route's repeaters, in order from the first shore.
pub type Layout { pub readonly route: Route, pub readonly positions: List<Meters> }
  // Every repeater is at sea, and no two are in the same place.
  claim every position in @positions { 0 < position < @route.length }
  claim every i in 1..@positions.size { @positions[i - 1] < @positions[i] }
  // No repeater sits in a forbidden stretch.
  claim every position in @positions {
    every stretch in @route.forbidden { not (stretch.first <= position <= stretch.last) }
  }

pub fn Layout.without_repeaters(take route: Route) -> Layout { Layout { route, positions: [] } }

// True if the positions are in order, at sea and clear of the route's stretches.
pub spec fn is_layout(route: Route, positions: [Meters]) -> Bool {
  (every i in 1..positions.size { positions[i - 1] < positions[i] })
    and every position in positions {
      0 < position < route.length and is_clear(route.forbidden, position)
    }
}

// Returns none if the positions are out of order, or the route doesn't allow one of them.
pub fn Layout.checked(take route: Route, take positions: List<Meters>) -> Layout? {
  claim (result is not none) == is_layout(old route, old positions)
  claim if result is some(layout) {
    layout.route == old route and layout.positions == old positions
  }

  is_ordered = every i in 1..positions.size { positions[i - 1] < positions[i] }
  if not is_ordered or not positions.all(position => route.allows(position)) { return none }
  Layout { route, positions }
}

pub fn Layout.repeaters(self) -> Size { @positions.size }

// Returns the lengths of fiber between one shore, each repeater and the other shore.
pub fn Layout.spans(self) -> List<Meters> {
  // There is exactly one more span than repeaters, and the spans add up to the route.
  claim result.size == @positions.size + 1
  claim result.sum() == @route.length
  claim every span in result { span >= 1 }

  // Laying the spans end to end puts each repeater at its position.
  claim every i, position in @positions { result[..i + 1].sum() == position }

  var spans = List<Meters>(), previous = 0
  for position in @positions {
    spans.push(position - previous)
    previous = position
  }

  spans.push(@route.length - previous)
  spans
}
