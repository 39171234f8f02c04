const reef_route = Route { length: 100, forbidden: [Stretch { first: 40, last: 60 }] }

fn spans_of(take positions: List<Meters>) -> List<Meters>? {
  Layout.checked(reef_route, positions)?.spans()
}

test "the spans run from shore to shore" {
  expect Layout.without_repeaters(reef_route).spans() == [100]
  expect spans_of([1, 39, 61, 99]) == some([1, 38, 22, 38, 1])
}

test "a repeater can't be in a stretch, on one of its ends or ashore" {
  expect spans_of([each(0, 40, 50, 60, 100, 101)]) is none
}

test "repeaters have to be in order, and apart" {
  expect spans_of([20, 10]) is none
  expect spans_of([10, 10]) is none
}
