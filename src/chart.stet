// A route's forbidden stretches, with an index that quickly tells whether a position is in one.
import ./route { Meters, Stretch, is_clear }

// True if the stretches are in order, with a free meter between any two.
pub spec fn are_apart(stretches: [Stretch]) -> Bool {
  every j in 0..stretches.size {
    every i in 0..j { stretches[i].last + 1 < stretches[j].first }
  }
}

// The route is cut into equal cells, and most are far shorter than the gaps between stretches.
pub type Chart {
  pub readonly stretches: List<Stretch>,
  cell_meters: Int,
  clear_until: List<Int>,  // For each cell, where the clear water at its start ends.
}
  claim are_apart(@stretches) and @cell_meters >= 1
  claim every cell, end in @clear_until {
    every position in cell * @cell_meters..end { is_clear(@stretches, position) }
  }

const cells_per_stretch = 16

pub fn Chart.of(stretches: [Stretch], length: Meters) -> Chart {
  proved require are_apart(stretches)
  claim result.stretches == stretches

  cells = (stretches.size + 1) * cells_per_stretch
  cell_meters = length / cells + 1
  clear_until = List.filled_by(
    cells,
    cell => first_not_before(stretches, cell * cell_meters)?.first else length,
  )
  Chart { stretches, cell_meters, clear_until }
}

fn first_not_before(stretches: [Stretch], position: Int) -> Stretch? {
  stretches.get(stretches.partition_point(stretch => stretch.last < position))
}

// Returns the stretch that a position is in, if any.
pub fn Chart.stretch_at(self, position: Int) -> Stretch? {
  claim (result is none) == is_clear(@stretches, position)

  if @clear_until.get(position / @cell_meters) is some(end) and 0 <= position < end { return none }
  next = try first_not_before(@stretches, position)
  if next.first <= position { next } else { none }
}
