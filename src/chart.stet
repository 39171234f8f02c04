// A route's forbidden stretches, merged and in order, with an index that quickly tells whether a
// position is in one.
import ./route { Meters, Stretch, is_clear }

// The route is cut into equal cells, and most are far shorter than the gaps between stretches.
pub type Chart {
  pub readonly stretches: List<Stretch>,
  cell_meters: Int,
  clear_until: List<Int>,  // For each cell, where the clear water at its start ends.
}
  claim are_apart(@stretches) and @cell_meters >= 1
  claim every cell, end in @clear_until {
    every position in cell * @cell_meters..end { is_clear(@stretches, position) }
  }

const cells_per_stretch = 16

// The stretches may overlap, and be in any order.
pub fn Chart.of(forbidden: [Stretch], length: Meters) -> Chart {
  claim every position: Int { result.is_clear(position) == is_clear(forbidden, position) }

  stretches = merged(forbidden)
  cells = (stretches.size + 1) * cells_per_stretch
  cell_meters = length / cells + 1
  clear_until = List.filled_by(
    cells,
    cell => first_not_before(stretches, cell * cell_meters)?.first else length,
  )
  Chart { stretches, cell_meters, clear_until }
}

// Returns stretches that forbid the same positions, and are apart.
fn merged(stretches: [Stretch]) -> List<Stretch> {
  claim are_apart(result)
  claim every position: Int { is_clear(result, position) == is_clear(stretches, position) }

  sorted = stretches.sorted_by(each_one => each_one.first)
  var joined = List<Stretch>()
  for at, stretch in sorted {
    invariant if joined.last() is some(latest) {
      every i in at..sorted.size { latest.first <= sorted[i].first }
    }

    invariant every position: Int {
      is_clear(joined, position) == is_clear(sorted[..at], position)
    }

    if edit joined.last() is some(previous) and stretch.first <= previous.last + 1 {
      previous.last = max(previous.last, stretch.last)
    } else {
      joined.push(stretch)
    }
  }

  joined
}

// True if the stretches are in order, with a free meter between any two.
spec fn are_apart(stretches: [Stretch]) -> Bool {
  every j in 0..stretches.size {
    every i in 0..j { stretches[i].last + 1 < stretches[j].first }
  }
}

fn first_not_before(stretches: [Stretch], position: Int) -> Stretch? {
  stretches.get(stretches.partition_point(stretch => stretch.last < position))
}

pub spec fn Chart.is_clear(self, position: Int) -> Bool { is_clear(@stretches, position) }

// Returns the stretch that a position is in, if any.
pub fn Chart.stretch_at(self, position: Int) -> Stretch? {
  claim (result is none) == @is_clear(position)

  if @clear_until.get(position / @cell_meters) is some(end) and 0 <= position < end { return none }
  next = try first_not_before(@stretches, position)
  if next.first <= position { next } else { none }
}
