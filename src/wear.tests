type Millionths = Decimal(6)

fn typed(millionths: Int) -> F64 {
  "{Millionths.units(millionths)}".to_float() else panic("that's a number")
}

test "an aged loss is exactly what a planner would type for the sum" (a: u32, b: u32) {
  loss = 1 + Int(a) % 1_000_000
  aging = Int(b) % 100_001
  expect Wear { aging_db_per_km: typed(aging) }.aged_loss(typed(loss) / 1000.0)
    == typed(loss + aging) / 1000.0
}

test "no aging changes no loss, and the least aging doesn't lower one" {
  loss = each(1e-300, 1e-3 / 3.0, 1e-3)
  expect Wear {}.aged_loss(loss) == loss
  expect Wear { aging_db_per_km: 1e-300 }.aged_loss(loss) >= loss
}

fn shares_of(repairs: Repairs, spans: List<Meters>) -> List<Repairs> {
  Wear { repairs }.repairs_by_span(spans)
}

test shares_of {
  0, [5, 7]        => [0, 0]
  200, [1]         => [200]
  6, [5, 9, 7]     => [1, 3, 2]
  2, [5, 9, 7]     => [0, 1, 1]
  8, [199, 2, 199] => [4, 0, 4]
  3, [10, 80, 10]  => [0, 3, 0]
  4, [9, 2, 9, 9]  => [2, 0, 1, 1]
  12, [5, 7]       => [5, 7]
  12, [5, 6]       => [6, 6]
  7, [5, 5, 5]     => [3, 2, 2]
  6, [5, 6, 5, 6]  => [1, 2, 1, 2]
  3, [5, 6, 5, 6]  => [1, 1, 0, 1]
}
