// Lemmas about a schedule's points.

part of schedule

spec fn is_usable(point: GridPoint, condition_count: Int) -> Bool {
  point.conditions.size == condition_count
    and (every value in point.conditions { -1e100 <= value <= 1e100 })
    and are_bounded(point.gains)
}

// With no NaN among them, conditions are in a proper order.
proof fn can_be_sorted(points: [GridPoint], condition_count: Int) {
  require every point in points { is_usable(point, condition_count) }

  claim is_strict_weak_order(points, (a, b) => a.conditions < b.conditions)
}

spec fn Schedule.has_corner(self, point: Int, conditions: [F64]) -> Bool {
  grid.is_corner(@axes, @axes.size, point, conditions)
}

spec fn Schedule.is_spanned_by_corners(self, gains: Gains, conditions: [F64]) -> Bool {
  (any at, point in @points { @has_corner(at, conditions) and gains.kp >= point.gains.kp })
    and (any at, point in @points { @has_corner(at, conditions) and gains.kp <= point.gains.kp })
    and (any at, point in @points { @has_corner(at, conditions) and gains.ki >= point.gains.ki })
    and (any at, point in @points { @has_corner(at, conditions) and gains.ki <= point.gains.ki })
    and (any at, point in @points { @has_corner(at, conditions) and gains.kd >= point.gains.kd })
    and (any at, point in @points { @has_corner(at, conditions) and gains.kd <= point.gains.kd })
}

proof fn corners_are_neighbors(schedule: Schedule, conditions: [F64]) {
  claim every at, point in schedule.points {
    if schedule.has_corner(at, conditions) { is_neighbor(point, schedule.points, conditions) }
  }
}

proof fn a_point_is_its_only_corner(schedule: Schedule, conditions: [F64]) {
  claim every at, point in schedule.points {
    every corner in 0..schedule.points.size {
      if point.conditions == conditions and schedule.has_corner(corner, conditions) { corner == at }
    }
  } by {
    grid.marks_differ(schedule.axes, schedule.axes.size, at, corner)
  }
}

proof fn nearest_marks_make_the_nearest_point(schedule: Schedule, point: Int, conditions: [F64]) {
  spec axes = schedule.axes

  require 0 <= point < schedule.points.size, conditions.size == axes.size
  require every at, axis in axes {
    axis.is_nearest(grid.marks_of(axes, axes.size, point)[at], conditions[at])
  }

  claim is_nearest(schedule.points[point], schedule.points, conditions)

  prove every number, other in schedule.points {
    every at, value in conditions {
      grid.is_as_near(schedule.points[point].conditions[at], other.conditions[at], value)
    }
  } by {
    mine = axes[at].marks[grid.marks_of(axes, axes.size, point)[at]]
    theirs = axes[at].marks[grid.marks_of(axes, axes.size, number)[at]]
    equal_is_as_near(
      mine,
      theirs,
      schedule.points[point].conditions[at],
      other.conditions[at],
      value,
    )
  }
}

// Equal floats needn't be identical, since 0 equals -0.
proof fn equal_is_as_near(chosen: F64, other: F64, same_chosen: F64, same_other: F64, value: F64) {
  require chosen == same_chosen, other == same_other, grid.is_as_near(chosen, other, value)

  claim grid.is_as_near(same_chosen, same_other, value)
}
