fn load() -> Axis { Axis([30.0, 0.0, 10.0, 30.0, -0.0]) }
fn two_axes() -> List<Axis> { [load(), Axis([1.0, 2.0])] }

expect load().marks == [0.0, 10.0, 30.0]

test "a value is placed between its two marks, or at the nearer end" {
  expect load().locate(15.0) == Position { mark: 1, fraction: 0.25 }
  expect load().locate(10.0) == Position { mark: 1, fraction: 0.0 }
  expect load().locate(each(-1e100, 0.0)) == Position { mark: 0, fraction: 0.0 }
  expect load().locate(each(30.0, 1e100)) == Position { mark: 2, fraction: 0.0 }
}

test "no mark is nearer than the nearest, and a tie goes up" (first: i8, rest: List<i8>, at: i8) {
  axis = Axis((rest + [first]).map(mark => Bounded(F64(mark))))
  value = F64(at)
  chosen = axis.marks[axis.nearest(value)]
  for mark in axis.marks {
    expect (mark - value).abs() >= (chosen - value).abs()
    if mark > chosen { expect (mark - value).abs() > (chosen - value).abs() }
  }
}

test "points are numbered with the last condition varying fastest" {
  expect nearest_point(two_axes(), [0.0, 2.0]) == 1
  expect nearest_point(two_axes(), [11.0, 1.4]) == 2
  expect nearest_point(two_axes(), [99.0, 99.0]) == 5
  expect nearest_point([], []) == 0
}

test "whichever point is left out is the gap" {
  var points: List<List<F64>> = [
    [0.0, 1.0],
    [0.0, 2.0],
    [10.0, 1.0],
    [10.0, 2.0],
    [30.0, 1.0],
    [30.0, 2.0],
  ]

  expect first_gap(two_axes(), points) is none
  removed = points.remove(each(0..6))
  expect first_gap(two_axes(), points) == removed
}
