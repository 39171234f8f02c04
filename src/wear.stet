// What a cable goes through between its first day and the end of its life.
import ./route { Meters }

pub type Repairs = Int where 0 <= it <= 200
pub type RepairMeters = Int where 0 <= it <= 100_000

// The default is no wear, so that a cable ends its life as it began.
pub data Wear {
  aging_db_per_km: F64 = 0.0,
  repairs: Repairs = 0,
  db_per_repair: F64 = 0.0,
  meters_per_repair: RepairMeters = 0,
}

pub fn Wear.is_expected(self) -> Bool { @aging_db_per_km > 0.0 or @repairs > 0 }

// Returns the fiber's loss at end of life. Two layouts can tie so closely that a float's last bit
// decides between them, so the sum is rounded to be the very number that a planner would have typed
// as the loss. That rounding mustn't make the fiber better than new.
pub fn Wear.aged_loss(self, new_db_per_meter: F64) -> F64 {
  if @aging_db_per_km == 0.0 { return new_db_per_meter }
  db_per_km = ((new_db_per_meter * 1000.0 + @aging_db_per_km) * 1e14).round() / 1e14
  max(db_per_km / 1000.0, new_db_per_meter)
}

// Returns how many of the repairs each span gets. A repair multiplies its span's noise, so those
// that are left over go to the longest spans, where they hurt most.
pub fn Wear.repairs_by_span(self, spans: [Meters]) -> List<Repairs> {
  require spans.size >= 1, every span in spans { span >= 1 }
  claim result.size == spans.size and result.sum() == @repairs
  claim every i in 0..spans.size { 0 <= result[i] - @whole_share(spans, i) <= 1 }

  // A span gets one that's left over only if every span that comes before it does.
  claim every i in 0..spans.size {
    every j in 0..spans.size {
      if result[i] > @whole_share(spans, i) and result[j] == @whole_share(spans, j) {
        comes_before(spans, i, j)
      }
    }
  }

  var shares = @whole_shares(spans)
  left_over = @repairs - shares.sum()
  if left_over == 0 { return shares }

  var longest_first = List.filled_by(spans.size, index => index)
  longest_first.sort_by_int(index => -spans[index])

  // The sort is stable, so equal spans stay in order from the first shore.
  prove every b in 0..spans.size {
    every a in 0..b { comes_before(spans, longest_first[a], longest_first[b]) }
  }

  spec whole = shares
  for rank in 0..left_over {
    invariant every at, index in longest_first {
      shares[index] == whole[index] + if at < rank { 1 } else { 0 }
    }

    shares[longest_first[rank]] += 1
  }

  shares
}

// Returns each span's share of the repairs, rounded down.
fn Wear.whole_shares(self, spans: [Meters]) -> List<Repairs> {
  require spans.size >= 1, every span in spans { span >= 1 }
  claim result.size == spans.size and 0 <= @repairs - result.sum() <= spans.size
  claim every i in 0..spans.size { result[i] == @whole_share(spans, i) }

  shortest = spans.min() else panic("there's a span")
  if spans.all(span => span <= shortest + 1) {
    return List.filled(spans.size, @repairs / spans.size)
  }

  length = spans.sum()
  var shares = List<Repairs>()
  for at, span in spans {
    invariant 0 <= @repairs * spans[..at].sum() - shares.sum() * length <= at * length

    shares.push(@repairs * span / length)
  }

  shares
}

// A span's share goes by its length, unless no two spans differ by more than a meter.
spec fn Wear.whole_share(self, spans: [Meters], i: Int) -> Int {
  are_even = every a in spans {
    every b in spans { a - b <= 1 }
  }

  if are_even { @repairs / spans.size } else { @repairs * spans[i] / spans.sum() }
}

// True if span `i` is longer than span `j`, or is as long and nearer the first shore.
spec fn comes_before(spans: [Meters], i: Int, j: Int) -> Bool {
  spans[i] > spans[j] or (spans[i] == spans[j] and i < j)
}
