test "a run never loses to its own gain, whatever comes before it" (
  meters: u32,
  spans: u8,
  even_meters: u16,
  before_hundredths: u16,
) {
  last = Pin { spans_before: 1 + Int(spans), position: 256 + Int(meters) % 9_000_000 }
  run = Run.between(Pin { spans_before: 0, position: 0 }, last) else panic("there's room")
  span_meters = F64(each(Int(even_meters), run.short_length, 40_000_000))
  yardstick = Yardstick { span_meters, loss_db_per_meter: each(0.16e-3, 1e-3) }
  tangent = yardstick.tangent(each(span_meters, F64(last.position) / F64(run.spans), 1.0))
  before = each(no_gain, yardstick.measure(F64(before_hundredths) / 100.0))
  gain = yardstick.measure(decibels.add(before.db, run.gain_db(yardstick.loss_db_per_meter)))
  expect not gain.surely_beats(before, tangent.least_multiple(run.spans, last.position))
}
