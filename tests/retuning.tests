// Retunes and new tables. Those near a limit are in retuning_near_limits.tests.

import gainloop { Controller, Gains, GridPoint, Options, Parts, Reading, Schedule }
import random
import ./helpers { feed, fixed, heater, new_controller, two_loads }

test "retuning leaves the output exactly where it was, however large the change" {
  var controller = heater()
  before = feed(edit controller, 0s, 30.1, 20.0).output
  controller.retune([0.0], Gains { kp: each(0.0, 0.3, -7.0, 1e100), kd: 5.0 })
  expect feed(edit controller, 1s, 30.1, 20.0).output == before
}

test "new gains act in full on what changes after them" {
  var controller = heater()
  expect feed(edit controller, 0s, 30.0, 20.0).output == 10.0
  controller.retune([0.0], Gains { kp: 5.0, ki: 1.0 })
  command = feed(edit controller, 1s, 32.0, 20.0)
  expect command.parts == Parts { proportional: 60.0, integral: 12.0, offset: -40.0 }
  expect command.output == 10.0 + 5.0 * 2.0 + 12.0
}

test "a table with a different grid takes over with no jump, and the old record is handed back" {
  var controller = heater()
  before = feed(edit controller, 0s, 30.1, 20.0, 10.0).output
  one_point = Schedule([GridPoint { conditions: [7.0], gains: Gains { kp: 8.0 } }])
  expect controller.replace_schedule(one_point).map(region => region.readings) == [0, 1]

  command = feed(edit controller, 1s, 30.1, 20.0, 10.0)
  expect command.output == before and command.gains.kp == 8.0
  expect controller.regions().map(region => region.readings) == [1]
}

test "a retune is made up for once, so a later move across the grid leaves nothing lasting" {
  var controller = Controller(two_loads(), -100.0, 100.0)
  _ = feed(edit controller, 0s, 8.0, 0.0, 0.0)
  controller.retune([0.0], Gains { kp: 2.0 })
  expect controller.retune([5.0], Gains { kp: 9.0 }) fails :no_such_point
  for second, (target, load, offset) in [(8.0, 0.0, -8.0), (8.0, 10.0, -16.0), (0.0, 10.0, -8.0)] {
    expect feed(edit controller, (second + 1) * 1s, target, 0.0, load).parts.offset == offset
  }
}

test "a retune while error is accumulating moves the output by just what accumulates" {
  var controller = heater()
  _ = feed(edit controller, 0s, 30.0, 20.0)
  expect feed(edit controller, 1s, 30.0, 20.0).output == 12.5
  controller.retune([0.0], Gains { kp: each(0.0, -7.0, 1e9), ki: 0.5, kd: 5.0 })
  expect feed(edit controller, 3s, 30.0, 20.0).output == 22.5
}

test "after a retune to a ki of 0, the integral part stays" {
  var controller = heater(Options { offset_fade: each(none, 3s) })
  _ = feed(edit controller, 0s, 30.0, 20.0)
  expect feed(edit controller, 1s, 30.0, 20.0).parts.integral == 2.5
  controller.retune([0.0], Gains { kp: 1.0 })
  expect feed(edit controller, 1h, 20.0, 20.0).parts == Parts { integral: 2.5 }
}

test "a retune that leaves the gains in use alone doesn't make a move across the grid last" {
  var controller = Controller(two_loads(), -100.0, 100.0)
  _ = feed(edit controller, 0s, 8.0, 0.0, 0.0)
  expect feed(edit controller, 1s, 8.0, 0.0, 10.0).parts.offset == -16.0
  if each(true, false) {
    controller.retune([0.0], Gains { kp: 2.0 })
  } else {
    _ = controller.replace_schedule(two_loads())
  }

  expect feed(edit controller, 2s, 0.0, 0.0, 10.0).parts.offset == 0.0
}

test "of a retune and a move together, only the retune's share lasts" {
  (kp, offset) = each((5.0, -16.0), (2.0, 0.0), (0.5, 4.0))
  var controller = Controller(two_loads(), -100.0, 100.0)
  _ = feed(edit controller, 0s, 8.0, 0.0, 0.0)
  _ = feed(edit controller, 1s, 8.0, 0.0, 10.0)  // A kp of 3 is easing in from 1.
  controller.retune([10.0], Gains { kp })
  expect feed(edit controller, 2s, 0.0, 0.0, 10.0).parts.offset == offset
}

test "a table with a different number of conditions acts in full at once" {
  var controller = heater()
  expect feed(edit controller, 0s, 30.0, 20.0).output == 10.0
  _ = controller.replace_schedule(Schedule([
    GridPoint { conditions: [], gains: Gains { kp: 5.0 } },
  ]))
  reading = Reading { time: 1s, target: 29.0, measured: 20.0, conditions: [] }
  expect controller.update(reading).output == 5.0
}

test "retunes that barely change the gains barely change the output" (seed: u64) {
  options = Options { derivative_filter: each(0s, 1s), offset_fade: each(none, 30s) }
  var retuned = heater(options), untouched = heater(options), rng = random.new(seed)
  nudge = each(0.0, 1e-12)
  for second in 0..100 {
    var points = two_loads().points
    for edit point in points { point.gains.kp += nudge * rng.float() }
    match rng.below(8) {
      0 => retuned.retune([0.0], points[0].gains)
      1 => retuned.retune([10.0], points[1].gains)
      2 => _ = retuned.replace_schedule(Schedule(points))
      else => {}
    }

    (target, measured, load) = (rng.float() * 20.0, rng.float() * 10.0, F64(rng.below(11)))
    expected = feed(edit untouched, second * 1s, target, measured, load).output
    expect feed(edit retuned, second * 1s, target, measured, load).output.is_near(expected, 1e-6)
  }
}

test "a retune that's undone before the next reading leaves no offset" {
  var controller = new_controller(fixed(Gains { kp: 2.0 }))
  expect feed(edit controller, 0s, 150.0, 140.0).output == 20.0
  controller.retune([0.0], Gains { kp: 8.0 })
  controller.retune([0.0], Gains { kp: 2.0 })
  command = feed(edit controller, 1s, 150.0, 145.0)
  expect command.output == 10.0 and command.parts.offset == 0.0
}

test "a new table with no conditions refuses a reading with one, and then takes over with no jump" {
  var controller = new_controller(fixed(Gains { kp: 2.0 }))
  expect feed(edit controller, 0s, 150.0, 140.0).output == 20.0
  point = GridPoint { conditions: [], gains: Gains { kp: 4.0 } }
  _ = controller.replace_schedule(Schedule([point]))
  expect feed(edit controller, 1s, 150.0, 140.0) fails :wrong_condition_count

  reading = Reading { time: 1s, target: 150.0, measured: 140.0, conditions: [] }
  command = controller.update(reading)
  expect command.output == 20.0 and command.parts.offset == -20.0
  expect controller.update(Reading { ..reading, time: 2s, measured: 138.0 }).output == 28.0
}

test "a table with no conditions can be retuned, or swapped for another, just after a blip" {
  point = GridPoint { conditions: [], gains: Gains { kp: 4.0, kd: 20.0 } }
  var controller = Controller(Schedule([point]), -100.0, 100.0)
  for second, (measured, output) in [(150.0, 0.0), (150.5, -12.0), (150.5, -2.0), (149.5, 6.0)] {
    if second == 2 {
      gains = Gains { kp: 8.0 }
      if each(true, false) {
        controller.retune([], gains)
      } else {
        _ = controller.replace_schedule(Schedule([GridPoint { ..point, gains }]))
      }
    }

    reading = Reading { time: second * 1s, target: 150.0, measured, conditions: [] }
    expect controller.update(reading).output == output
  }
}
