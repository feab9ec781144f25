// A table of gains at the points of a grid, and the blending between them.

import ./grid { Axis }
import ./number { Bounded, is_bounded }

part proofs/schedule

// The multipliers of the error (kp), of its total over time in seconds (ki), and of the reading's
// change per second (kd). Make them negative if more output lowers the reading, as in a cooler.
pub data Gains { kp: F64, ki: F64 = 0.0, kd: F64 = 0.0 }

pub fn are_bounded(gains: Gains) -> Bool {
  is_bounded(gains.kp) and is_bounded(gains.ki) and is_bounded(gains.kd)
}

// The gains to use at one combination of operating conditions, such as [airspeed, payload].
pub data GridPoint { conditions: List<F64>, gains: Gains }

// Why a table was refused. An Int is the point's position in the list that was given.
pub type ScheduleError =
  | no_points
  | wrong_condition_count(Int)
  | bad_number(Int)
  | duplicate_point(List<F64>)
  | missing_point(List<F64>)

ScheduleError is Shown {
  fn text(self) -> Text {
    match self {
      :no_points => "a schedule needs at least one point"
      :wrong_condition_count(at) => "points 0 and {at} have different numbers of conditions"
      :bad_number(at) => "point {at} has a number that isn't between -1e100 and 1e100"
      :duplicate_point(conditions) => "gains are given twice for {conditions}"
      :missing_point(conditions) => "the grid has no gains for {conditions}"
    }
  }
}

// Gains for every point of a grid. The points are sorted by their conditions.
pub type Schedule { axes: List<Axis>, pub readonly points: List<GridPoint> }
  claim every point in @points { are_bounded(point.gains) }
  // The points fill the grid, with no gap or repeat, and each is where the grid's numbering says.
  claim @points.size == grid.point_count(@axes, @axes.size)
  claim every at, point in @points { grid.is_point(@axes, at, point.conditions) }

// Makes a schedule of points in any order. They have to fill a grid, with one point for every
// combination of the values that they use. A single point with no conditions gives fixed gains.
pub fn Schedule.new(take points: List<GridPoint>) -> Schedule fails ScheduleError {
  claim if succeeds { is_permutation(result.points, old points) }

  if points.is_empty() { fail :no_points }
  condition_count = points[0].conditions.size
  for at, point in points {
    if point.conditions.size != condition_count { fail :wrong_condition_count(at) }
    if not point.conditions.all(is_bounded) or not are_bounded(point.gains) { fail :bad_number(at) }
  }

  sort_by_conditions(edit points, condition_count)
  axes = axes_of(points.map(point => copy point.conditions), condition_count)
  Schedule { axes, points }
}

fn sort_by_conditions(edit points: List<GridPoint>, condition_count: Size) {
  proved require every point in points { is_usable(point, condition_count) }

  claim is_permutation(points, old points)
  claim every point in points { is_usable(point, condition_count) }
  claim every at in 1..points.size { not (points[at].conditions < points[at - 1].conditions) }

  proof can_be_sorted(points, condition_count)
  points.sort_with((a, b) => a.conditions < b.conditions)
}

// Returns the axes of the grid that these sorted places fill.
fn axes_of(places: [List<F64>], condition_count: Size) -> List<Axis> fails ScheduleError {
  proved require every place in places { place.size == condition_count }
  proved require every at in 1..places.size { not (places[at] < places[at - 1]) }

  claim if succeeds { places.size == grid.point_count(result, result.size) }
  claim if succeeds {
    every at, place in places { grid.is_point(result, at, place) }
  }

  for at in 1..places.size {
    if places[at - 1] == places[at] { fail :duplicate_point(places[at]) }
  }

  axes = List.filled_by(condition_count, at => axis_of(places, at))
  if grid.first_gap(axes, places) is some(gap) { fail :missing_point(gap) }

  proof grid.none_left_over(axes, places)
  axes
}

fn axis_of(places: [List<F64>], condition: Size) -> Axis {
  claim every place in places {
    condition < place.size and result.marks.has(place[condition])
  }

  Axis(places.map(place => Bounded(place[condition])))
}

// How many conditions each point has.
pub fn Schedule.condition_count(self) -> Size { @axes.size }

// Whether these are as many conditions as each point has, and all between -1e100 and 1e100.
pub fn Schedule.accepts(self, conditions: [F64]) -> Bool {
  conditions.size == @axes.size and conditions.all(is_bounded)
}

// Returns the position in `points` of the point that's nearest to these conditions.
pub fn Schedule.region_of(self, conditions: [F64]) -> Size {
  require @accepts(conditions)

  claim result < @points.size and is_nearest(@points[result], @points, conditions)
  claim is_neighbor(@points[result], @points, conditions)
  claim every at, point in @points {
    if point.conditions == conditions { result == at }
  }

  proof a_point_is_its_only_corner(self, conditions)
  region = grid.nearest_point(@axes, conditions)
  proof nearest_marks_make_the_nearest_point(self, region, conditions)
  region
}

// Returns the position in `points` of the point that has exactly these conditions.
pub fn Schedule.find(self, conditions: [F64]) -> Size? {
  claim if result is some(at) { at < @points.size }
  claim every at, point in @points { (result == at) == (point.conditions == conditions) }

  if not @accepts(conditions) { return none }
  nearest = @region_of(conditions)
  if @points[nearest].conditions == conditions { nearest } else { none }
}

// Changes the gains of one point, given by its position in `points`.
pub fn set_gains(edit schedule: Schedule, point: Size, gains: Gains) {
  require point < schedule.points.size, are_bounded(gains)

  schedule.points[point].gains = gains
}

// Blends the gains of the surrounding points, linearly in each condition. Beyond the grid's edge,
// the gains are those at the edge.
pub fn Schedule.gains_at(self, conditions: [F64]) -> Gains {
  require @accepts(conditions)

  claim is_spanned_by_neighbors(result, @points, conditions)
  claim every point in @points {
    if point.conditions == conditions { result == point.gains }
  }

  proof corners_are_neighbors(self, conditions)
  proof a_point_is_its_only_corner(self, conditions)
  @blend(conditions, 0, 0)
}

// Blends along the axes from number `from` on. `block` numbers the run of points that's been chosen
// by the earlier axes.
fn Schedule.blend(self, conditions: [F64], from: Size, block: Size) -> Gains {
  decreases @axes.size - from

  proved require grid.is_corner(@axes, from, block, conditions)

  claim @is_spanned_by_corners(result, conditions)

  var point = block
  for at in from..@axes.size {
    invariant grid.is_corner(@axes, at, point, conditions)

    position = @axes[at].locate(conditions[at])
    proof grid.one_more_corner(@axes, at, point, position.mark, conditions)

    point = point * @axes[at].marks.size + position.mark
    if position.fraction > 0.0 {
      // allow(deep-input): each level at least halves the points that are left to choose from.
      below = @blend(conditions, at + 1, point)
      above = @blend(conditions, at + 1, point + 1)
      return Gains {
        kp: mix(below.kp, above.kp, position.fraction),
        ki: mix(below.ki, above.ki, position.fraction),
        kd: mix(below.kd, above.kd, position.fraction),
      }
    }
  }

  @points[point].gains
}

fn mix(from: F64, to: F64, fraction: F64) -> Bounded {
  claim from <= result <= to or to <= result <= from

  // Rounding alone could carry it past `to`.
  (from + (to - from) * fraction).clamp(min(from, to), max(from, to))
}

// Whether no gain is under all those of its kind at these conditions' neighbors, or over them all.
pub spec fn is_spanned_by_neighbors(gains: Gains, points: [GridPoint], conditions: [F64]) -> Bool {
  opaque

  (any point in points {
    is_neighbor(point, points, conditions) and gains.kp >= point.gains.kp
  })
    and (any point in points {
      is_neighbor(point, points, conditions) and gains.kp <= point.gains.kp
    })
    and (any point in points {
      is_neighbor(point, points, conditions) and gains.ki >= point.gains.ki
    })
    and (any point in points {
      is_neighbor(point, points, conditions) and gains.ki <= point.gains.ki
    })
    and (any point in points {
      is_neighbor(point, points, conditions) and gains.kd >= point.gains.kd
    })
    and (any point in points {
      is_neighbor(point, points, conditions) and gains.kd <= point.gains.kd
    })
}

// Whether no other point is passed or reached, in any one condition, in going from this point to
// these conditions. Those are the corners of the cell that the conditions are in, or on a line of
// the grid or beyond its edge, just the ones on that line or edge.
pub spec fn is_neighbor(point: GridPoint, points: [GridPoint], conditions: [F64]) -> Bool {
  opaque

  point.conditions.size == conditions.size and every other in points {
    other.conditions.size == conditions.size and every at, value in conditions {
      not grid.is_on_the_way(point.conditions[at], other.conditions[at], value)
    }
  }
}

// Whether no other point is nearer to these conditions in any one of them, to within rounding.
pub spec fn is_nearest(point: GridPoint, points: [GridPoint], conditions: [F64]) -> Bool {
  opaque

  point.conditions.size == conditions.size and every other in points {
    other.conditions.size == conditions.size and every at, value in conditions {
      grid.is_as_near(point.conditions[at], other.conditions[at], value)
    }
  }
}
