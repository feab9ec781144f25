// The geometry of a grid of operating conditions. Its points are numbered in dictionary order, so
// the last condition varies fastest.

import ./number { Bounded }

// The values of one condition at which the grid has points, in rising order.
pub type Axis { pub readonly marks: List<Bounded> } where marks.size > 0

// A place on an axis, which is `fraction` of the way from mark number `mark` to the next.
pub data Position { mark: Size, fraction: F64 }

// Makes an axis of some values, which may be in any order and may repeat.
pub fn Axis.new(take values: List<Bounded>) -> Axis {
  require values.size > 0

  values.sort_by(value => value)
  values.dedup()
  Axis { marks: values }
}

// A value beyond either end is placed at that end, since extrapolating could change a gain's sign.
pub fn Axis.locate(self, value: Bounded) -> Position {
  claim result.mark < @marks.size
  claim result.fraction == 0.0 or result.mark + 1 < @marks.size

  above = @marks.partition_point(mark => mark <= value)
  if above == 0 { return Position { mark: 0, fraction: 0.0 } }
  mark = above - 1
  if above == @marks.size { return Position { mark, fraction: 0.0 } }
  Position { mark, fraction: (value - @marks[mark]) / (@marks[above] - @marks[mark]) }
}

// Returns the number of the nearest mark. A value that's halfway goes to the higher one.
pub fn Axis.nearest(self, value: Bounded) -> Size {
  claim result < @marks.size

  position = @locate(value)
  if position.fraction < 0.5 { position.mark } else { position.mark + 1 }
}

// Returns the number of the grid point that's nearest to these conditions.
pub fn nearest_point(axes: [Axis], conditions: [F64]) -> Size {
  require conditions.size == axes.size

  var point: Size = 0
  for at, axis in axes {
    point = point * axis.marks.size + axis.nearest(conditions[at])
  }

  point
}

// Returns the first point of the grid that isn't in `points`, which are sorted and all different.
// It doesn't work out the grid's size, since for scattered points that may not fit in an Int.
pub fn first_gap(axes: [Axis], points: [List<F64>]) -> List<F64>? {
  var marks = List<Size>.filled(axes.size, 0)
  for point in points {
    if point != conditions_at(axes, marks) { break }
    if not advance(axes, edit marks) { return none }
  }

  conditions_at(axes, marks)
}

// Moves on to the next point, like an odometer. Returns false if that was the last.
fn advance(axes: [Axis], edit marks: [Size]) -> Bool {
  for at, axis in reverse axes {
    marks[at] += 1
    if marks[at] < axis.marks.size { return true }
    marks[at] = 0
  }

  false
}

fn conditions_at(axes: [Axis], marks: [Size]) -> List<F64> {
  List.filled_by(axes.size, at => F64(axes[at].marks[marks[at]]))
}
