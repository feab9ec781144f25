// Lemmas about how the grid's points are numbered, and which of them is nearest.

part of grid

proof fn first_marks(axes: [Axis], count: Int) {
  require 0 <= count <= axes.size

  claim every mark in marks_of(axes, count, 0) { mark == 0 }

  if count > 0 { first_marks(axes, count - 1) }
}

// The last point is the one that has the last mark of every axis.
proof fn last_marks(axes: [Axis], count: Int, point: Int) {
  require 0 <= count <= axes.size, 0 <= point < point_count(axes, count)

  claim (point + 1 == point_count(axes, count))
    == every at in 0..count { marks_of(axes, count, point)[at] + 1 == axes[at].marks.size }

  if count > 0 {
    size = axes[count - 1].marks.size
    last_marks(axes, count - 1, point.floor_div(size))
  }
}

// The numbering that `nearest_point` and blending build up, one axis at a time.
pub proof fn one_more_axis(axes: [Axis], count: Int, block: Int, mark: Int) {
  require 0 <= count < axes.size, 0 <= mark < axes[count].marks.size
  require 0 <= block < point_count(axes, count)

  spec point = block * axes[count].marks.size + mark

  claim 0 <= point < point_count(axes, count + 1)
  claim marks_of(axes, count + 1, point) == marks_of(axes, count, block) + [mark]
}

// Whether an odometer's wheel number `wheel` has moved on, and those after it have wrapped around.
spec fn turns_at(axes: [Axis], count: Int, wheel: Int, before: [Size], after: [Size]) -> Bool {
  0 <= wheel < count <= axes.size
    and before.size == axes.size
    and after.size == axes.size
    and (every at in 0..wheel { after[at] == before[at] })
    and before[wheel] + 1 == after[wheel] < axes[wheel].marks.size
    and (every at in wheel + 1..count { after[at] == 0 and before[at] + 1 >= axes[at].marks.size })
}

// A turn of the odometer gives the marks of the next point.
proof fn next_marks(axes: [Axis], count: Int, point: Int, before: [Size], after: [Size]) {
  require 0 <= count <= axes.size, 0 <= point < point_count(axes, count)
  require before.size == axes.size, after.size == axes.size
  require every at in 0..count { before[at] == marks_of(axes, count, point)[at] }
  require any wheel in 0..count { turns_at(axes, count, wheel, before, after) }

  claim point + 1 < point_count(axes, count)
  claim every at in 0..count { after[at] == marks_of(axes, count, point + 1)[at] }

  size = axes[count - 1].marks.size
  if point.floor_mod(size) + 1 == size {
    next_marks(axes, count - 1, point.floor_div(size), before, after)
  }
}

// No point that's made of the axes' marks can be sorted after the grid's last one.
pub proof fn none_left_over(axes: [Axis], points: [List<F64>]) {
  spec count = point_count(axes, axes.size)

  require count <= points.size, is_point(axes, count - 1, points[count - 1])
  require every point in points {
    point.size == axes.size and every at, axis in axes { axis.marks.has(point[at]) }
  }

  require every at in 1..points.size {
    points[at - 1] != points[at] and not (points[at] < points[at - 1])
  }

  claim points.size == count

  last_marks(axes, axes.size, count - 1)
}

pub proof fn one_more_corner(axes: [Axis], count: Int, block: Int, mark: Int, conditions: [F64]) {
  require count < axes.size, is_corner(axes, count, block, conditions)
  require axes[count].is_beside(mark, conditions[count])

  claim is_corner(axes, count + 1, block * axes[count].marks.size + mark, conditions)
}

// No two points have the same marks.
pub proof fn marks_differ(axes: [Axis], count: Int, a: Int, b: Int) {
  require 0 <= count <= axes.size,
    0 <= a < point_count(axes, count),
    0 <= b < point_count(axes, count)
  require every at in 0..count { marks_of(axes, count, a)[at] == marks_of(axes, count, b)[at] }

  claim a == b

  if count > 0 {
    size = axes[count - 1].marks.size
    one_more_axis(axes, count - 1, a.floor_div(size), a.floor_mod(size))
    marks_differ(axes, count - 1, a.floor_div(size), b.floor_div(size))
  }
}

proof fn half_way_decides(axis: Axis, mark: Int, value: F64) {
  require 0 <= mark < axis.marks.size - 1, axis.marks[mark] <= value < axis.marks[mark + 1]

  spec low = axis.marks[mark]
  spec high = axis.marks[mark + 1]
  spec is_low = (value - low) / (high - low) < 0.5

  claim axis.is_nearest(if is_low { mark } else { mark + 1 }, value)

  prove every other in axis.marks {
    is_as_near(if is_low { low } else { high }, other, value)
  } by {
    prove other <= low or high <= other
    on_both_sides(low, value, high, other)
  }
}

proof fn on_both_sides(low: F64, value: F64, high: F64, other: F64) {
  require low <= value < high

  spec is_low = (value - low) / (high - low) < 0.5

  claim if is_low and high <= other { is_as_near(low, other, value) }
  claim if not is_low and other <= low { is_as_near(high, other, value) }
}
