test "a chart finds the stretch at every position, however they fall among its cells" (
  gaps_and_widths: List<(u8, u8)>,
  beyond: u8,
) {
  var stretches = List<Stretch>(), next = 0
  for (gap, width) in gaps_and_widths {
    stretches.push(Stretch { first: next + gap, last: next + gap + width })
    next += Int(gap) + width + 2
  }

  chart = Chart.of(stretches, next + beyond)
  for position in 0..=next + beyond {
    expect chart.stretch_at(position)
      == stretches.first_where(it => it.first <= position <= it.last)
  }
}
