// What's refused, and the words that a user then sees.

import gainloop { Controller, Gains, GridPoint, Options, Reading, Schedule }
import sim
import tasks
import ./helpers { feed, fixed, heater, new_controller, two_loads }

// A controller with kp 2 at a load of 0, which last read 140 at 5s.
fn running() -> Controller {
  var controller = new_controller(fixed(Gains { kp: 2.0 }))
  _ = feed(edit controller, 5s, 150.0, 140.0)
  controller
}

// Returns how the call's refusal prints.
fn refusal_of<E: Shown>(call: fn() fails E) -> Text {
  call() catch refusal { return "{refusal}" }
  "accepted"
}

test "a reading that's old, repeated or unusable changes nothing" {
  var controller = heater()
  _ = feed(edit controller, 5s, 30.0, 20.0)
  var untouched = copy controller

  bad = each(F64.nan(), F64.infinity(), -1e101)
  expect feed(edit controller, each(4s, 5s), 90.0, 0.0) fails :not_newer
  expect feed(edit controller, 9s, bad, 20.0) fails :bad_number
  expect feed(edit controller, 9s, 30.0, bad) fails :bad_number
  expect feed(edit controller, 9s, 30.0, 20.0, bad) fails :bad_number
  bare = Reading { time: 9s, target: 30.0, measured: 20.0, conditions: [] }
  expect controller.update(bare) fails :wrong_condition_count

  expect feed(edit controller, 6s, 30.0, 21.0) == feed(edit untouched, 6s, 30.0, 21.0)
}

test "limits have to be numbers, with room between them" {
  expect Controller(two_loads(), 1.0, each(1.0, 0.0)) fails :empty_limits
  expect Controller(two_loads(), F64.nan(), 1.0) fails :bad_number
  expect Controller(two_loads(), 0.0, F64.infinity()) fails :bad_number
}

test "only a point of the grid can be retuned, and only with usable gains" {
  var controller = heater()
  gains = Gains { kp: 9.0 }
  expect controller.retune([each(1.0, F64.nan())], gains) fails :no_such_point
  expect controller.retune([0.0, 0.0], gains) fails :no_such_point
  expect controller.retune([0.0], Gains { kp: F64.nan() }) fails :bad_number

  controller.retune([10.0], gains)
  expect controller.schedule.points.map(point => point.gains.kp) == [1.0, 9.0]
}

test "a manual output outside the limits is refused" {
  var controller = heater()
  expect controller.set_manual(each(-0.1, 100.1, F64.nan())) fails :outside_limits
  expect controller.mode == :automatic
}

test "a reading is refused for its time first, then its conditions, and then its numbers" {
  (time, conditions, reason) = each<(Duration, List<F64>, Str)>(
    (5s, [], "the reading is no newer than the last one accepted"),
    (6s, [], "the number of conditions isn't the schedule's"),
    (6s, [0.0], "a number isn't between -1e100 and 1e100"),
  )
  var controller = running()
  reading = Reading { time, target: 150.0, measured: F64.nan(), conditions }
  expect refusal_of(() => { _ = controller.update(reading) }) == reason
}

test "a retune is refused for its gains first, and then its point" {
  (kp, reason) = each(
    (F64.nan(), "a number isn't between -1e100 and 1e100"),
    (4.0, "the grid has no point at those conditions"),
  )
  var controller = running()
  expect refusal_of(() => controller.retune([3.0], Gains { kp })) == reason
}

test "a bad manual output and empty limits each say what's wrong" {
  var controller = running()
  expect refusal_of(() => controller.set_manual(101.0))
    == "the manual output isn't within the limits"
  expect refusal_of(() => { _ = Controller(controller.schedule, 5.0, 5.0) })
    == "the low limit isn't below the high one"
}

test "a table's refusal names its points by their positions as they were given" {
  good = GridPoint { conditions: [10.0], gains: Gains { kp: 2.0 } }
  (points, reason) = each<(List<GridPoint>, Str)>(
    ([], "a schedule needs at least one point"),
    (
      [good, GridPoint { ..good, conditions: [0.0, 0.0] }],
      "points 0 and 1 have different numbers of conditions",
    ),
    (
      [good, GridPoint { conditions: [0.0], gains: Gains { kp: F64.nan() } }],
      "point 1 has a number that isn't between -1e100 and 1e100",
    ),
  )
  expect refusal_of(() => { _ = Schedule(points) }) == reason
}

test "an offset fade of zero panics, and so does a derivative filter below zero" {
  (offset_fade, derivative_filter) = each((0s, 0s), (1s, -1us))
  sim.allow_panics(1)
  expect tasks.isolated(() => Options { offset_fade, derivative_filter }) fails tasks.StopReport {
    ..,
  }
}

test "a speed that isn't a usable number above zero panics" {
  bad = each(0.0, -1.0, 1e101, F64.infinity(), F64.nan())
  (fastest_rise, fastest_fall) = each((bad, 1.0), (1.0, bad))
  sim.allow_panics(1)
  expect tasks.isolated(() => Options { fastest_rise, fastest_fall }) fails tasks.StopReport { .. }
}

test "a settling time that isn't above zero panics, as such a longest step does" {
  bad = each(0s, -1us)
  (settling_time, longest_step) = each((bad, 1s), (1s, bad))
  sim.allow_panics(1)
  expect tasks.isolated(() => Options { settling_time, longest_step }) fails tasks.StopReport { .. }
}
