// The geometry of a grid of operating conditions. Its points are numbered in dictionary order, so
// the last condition varies fastest.

import ./number { Bounded }

part proofs/grid

// The values of one condition at which the grid has points, in rising order.
pub type Axis { pub readonly marks: List<Bounded> } where marks.size > 0
  claim every low in 0..@marks.size {
    every high in low + 1..@marks.size { @marks[low] < @marks[high] }
  }

// A place on an axis, which is `fraction` of the way from mark number `mark` to the next.
pub data Position { mark: Size, fraction: F64 }

// Makes an axis of some values, which may be in any order and may repeat.
pub fn Axis.new(take values: List<Bounded>) -> Axis {
  require values.size > 0

  claim every value in old values { result.marks.has(value) }

  values.sort_by(value => value)
  values.dedup()
  Axis { marks: values }
}

// A value beyond either end is placed at that end, since extrapolating could change a gain's sign.
pub fn Axis.locate(self, value: Bounded) -> Position {
  claim result.mark < @marks.size
  claim result.fraction == 0.0 or result.mark + 1 < @marks.size
  claim @is_beside(result.mark, value)
  claim if result.fraction > 0.0 { @is_beside(result.mark + 1, value) }
  claim @is_nearest(if result.fraction < 0.5 { result.mark } else { result.mark + 1 }, value)

  above = @marks.partition_point(mark => mark <= value)
  if above == 0 { return Position { mark: 0, fraction: 0.0 } }
  mark = above - 1
  if above == @marks.size { return Position { mark, fraction: 0.0 } }
  proof half_way_decides(self, mark, value)
  Position { mark, fraction: (value - @marks[mark]) / (@marks[above] - @marks[mark]) }
}

// Returns the number of the nearest mark. A value that's halfway goes to the higher one.
pub fn Axis.nearest(self, value: Bounded) -> Size {
  claim result < @marks.size
  claim @is_beside(result, value) and @is_nearest(result, value)

  position = @locate(value)
  if position.fraction < 0.5 { position.mark } else { position.mark + 1 }
}

// Returns the number of the grid point that's nearest to these conditions.
pub fn nearest_point(axes: [Axis], conditions: [F64]) -> Size {
  require conditions.size == axes.size

  claim is_corner(axes, axes.size, result, conditions)
  claim every at, axis in axes {
    axis.is_nearest(marks_of(axes, axes.size, result)[at], conditions[at])
  }

  var point: Size = 0
  for at, axis in axes {
    invariant is_corner(axes, at, point, conditions)

    // In each condition so far, the point is at the nearest mark.
    invariant every i in 0..at {
      axes[i].is_nearest(marks_of(axes, at, point)[i], conditions[i])
    }

    point = point * axis.marks.size + axis.nearest(conditions[at])
  }

  point
}

// Returns the first point of the grid that isn't in `points`, which are sorted and all different.
// It doesn't work out the grid's size, since for scattered points that may not fit in an Int.
pub fn first_gap(axes: [Axis], points: [List<F64>]) -> List<F64>? {
  claim if result is none {
    point_count(axes, axes.size) <= points.size
      and every point in 0..point_count(axes, axes.size) { is_point(axes, point, points[point]) }
  }

  var marks = List<Size>.filled(axes.size, 0)
  proof first_marks(axes, axes.size)
  for number, point in points {
    invariant every earlier in 0..number { is_point(axes, earlier, points[earlier]) }

    if point != conditions_at(axes, marks) { break }
    spec before = marks
    if not advance(axes, edit marks) {
      proof last_marks(axes, axes.size, number)
      return none
    }

    proof next_marks(axes, axes.size, number, before, marks)
  }

  conditions_at(axes, marks)
}

// Moves on to the next point, like an odometer. Returns false if that was the last.
fn advance(axes: [Axis], edit marks: [Size]) -> Bool {
  proved require marks.size == axes.size

  claim if result {
    any at in 0..axes.size { turns_at(axes, axes.size, at, old marks, marks) }
  } else {
    every at, axis in axes { (old marks)[at] + 1 >= axis.marks.size }
  }

  for at, axis in reverse axes {
    marks[at] += 1
    if marks[at] < axis.marks.size { return true }
    marks[at] = 0
  }

  false
}

fn conditions_at(axes: [Axis], marks: [Size]) -> List<F64> {
  List.filled_by(axes.size, at => F64(axes[at].marks[marks[at]]))
}

// How many points there are in the grid of the first `count` axes.
pub spec fn point_count(axes: [Axis], count: Int) -> Int {
  claim result >= 1

  if 0 < count <= axes.size { point_count(axes, count - 1) * axes[count - 1].marks.size } else { 1 }
}

// The numbers of a point's marks, in the grid of the first `count` axes.
pub spec fn marks_of(axes: [Axis], count: Int, point: Int) -> [Int] {
  claim if 0 <= count <= axes.size {
    result.size == count and every at in 0..count { 0 <= result[at] < axes[at].marks.size }
  }

  if not (0 < count <= axes.size) { return [] }
  size = axes[count - 1].marks.size
  marks_of(axes, count - 1, point.floor_div(size)) + [point.floor_mod(size)]
}

// Whether these are the conditions of the grid's point with this number.
pub spec fn is_point(axes: [Axis], point: Int, conditions: [F64]) -> Bool {
  conditions.size == axes.size and every at, axis in axes {
    conditions[at] == axis.marks[marks_of(axes, axes.size, point)[at]]
  }
}

// Whether no other mark is at the value, or between it and mark number `mark`.
pub spec fn Axis.is_beside(self, mark: Int, value: F64) -> Bool {
  0 <= mark < @marks.size
    and every other in @marks { not is_on_the_way(@marks[mark], other, value) }
}

// Whether you would reach `other` in going from `start` to `end`.
pub spec fn is_on_the_way(start: F64, other: F64, end: F64) -> Bool {
  start < other <= end or end <= other < start
}

// Whether a point of the grid of the first `count` axes is beside the conditions on each of them.
pub spec fn is_corner(axes: [Axis], count: Int, point: Int, conditions: [F64]) -> Bool {
  0 <= count <= axes.size
    and conditions.size == axes.size
    and 0 <= point < point_count(axes, count)
    and every at in 0..count {
      axes[at].is_beside(marks_of(axes, count, point)[at], conditions[at])
    }
}

// Whether no other mark is nearer to the value than mark number `mark`.
pub spec fn Axis.is_nearest(self, mark: Int, value: F64) -> Bool {
  0 <= mark < @marks.size and every other in @marks { is_as_near(@marks[mark], other, value) }
}

// Whether `chosen` is as near to the value as `other` is, to within rounding. This says nothing of
// numbers beyond 1e25, where the prover can't follow the rounding.
pub spec fn is_as_near(chosen: F64, other: F64, value: F64) -> Bool {
  opaque

  not (-1e25 <= chosen <= 1e25 and -1e25 <= other <= 1e25 and -1e25 <= value <= 1e25)
    or (chosen - value).abs() <= (other - value).abs() * 1.000000000001 + 1e-20
}
