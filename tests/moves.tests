// Moves across the grid, after which the new gains ease in.

import gainloop { Controller, Gains, Parts }
import ./helpers {
  by_load, feed, feed_next, heater, is_from, kp_1_and_8, new_controller, rounding, two_loads,
}

test "a leap across the grid moves the output by just that reading's accumulated error" {
  var controller = heater()
  expect feed(edit controller, 0s, 30.0, 20.0, 0.0).output == 10.0
  expect feed(edit controller, 1s, 30.0, 20.0, 10.0).output == 17.5
  expect feed(edit controller, 2s, 30.0, 20.0, 0.0).output == 20.0
}

test "after a move across the grid, the old gains are gone once the error has crossed zero" {
  var controller = Controller(two_loads(), -100.0, 100.0)
  _ = feed(edit controller, 0s, 8.0, 0.0, 0.0)
  for second, (target, offset) in [(8.0, -16.0), (16.0, -16.0), (8.0, -4.0), (-1.0, 0.0)] {
    expect feed(edit controller, (second + 1) * 1s, target, 0.0, 10.0).parts.offset == offset
  }
}

test "a move to lower gains while the output is at a limit leaves nothing stored" {
  var controller = heater()
  expect feed(edit controller, 0s, 200.0, 0.0, 10.0).demand == 600.0
  expect feed(edit controller, 1s, 200.0, 0.0).output == 100.0
  expect feed(edit controller, 2s, 0.0, 0.0).parts == Parts {}
}

test "after a move to a higher kp, lowering the target doesn't raise the output" {
  var oven = new_controller(kp_1_and_8())
  expect feed_next(edit oven, 150.0, 120.0, 0.0).output == 30.0
  expect feed_next(edit oven, 150.0, 120.0, 10.0).output == 30.0
  expect is_from(feed_next(edit oven, 140.0, 120.0, 10.0).output, 20.0, 30.0)
}

test "after a move to a higher kp, warming never raises the output, and ends with that kp all in" {
  var oven = new_controller(kp_1_and_8())
  expect feed_next(edit oven, 150.0, 120.0, 0.0).output == 30.0
  outputs = [120.0, 123.0, 126.0, 150.0, 149.0].map(measured => {
    feed_next(edit oven, 150.0, measured, 10.0).output
  })

  expect outputs[0] == 30.0
  expect is_from(outputs[1], 27.0, 30.0) and is_from(outputs[2], 24.0, outputs[1])
  expect outputs[3..] == [0.0, 8.0]
}

test "after a move, a higher kp acts in full on a growing error" {
  var oven = new_controller(kp_1_and_8())
  for (measured, load, output) in [(120.0, 0.0, 30.0), (120.0, 10.0, 30.0), (118.0, 10.0, 46.0)] {
    expect feed_next(edit oven, 150.0, measured, load).output.is_near(output, rounding)
  }
}

test "after a move, a lower kp eases in as the error falls" {
  var oven = new_controller(kp_1_and_8())
  for (measured, load, output) in [(140.0, 10.0, 80.0), (140.0, 0.0, 80.0), (145.0, 0.0, 22.5)] {
    expect feed_next(edit oven, 150.0, measured, load).output.is_near(output, rounding)
  }
}

test "a higher kp eases in as the error falls, and a much higher one holds the output at first" {
  (kp, outputs) = each((6.0, [40.0, 25.0, 13.75, 0.0]), (16.0, [40.0, 40.0, 30.0, 0.0]))
  var oven = new_controller(by_load(Gains { kp: 4.0 }, Gains { kp }))
  expect feed_next(edit oven, 150.0, 140.0, 0.0).output == 40.0
  for at, measured in [140.0, 145.0, 147.5, 150.0] {
    expect feed_next(edit oven, 150.0, measured, 10.0).output.is_near(outputs[at], rounding)
  }
}

test "after a move to a kp of the other sign, a fall in the error counts for double at most" {
  var oven = new_controller(by_load(Gains { kp: 8.0 }, Gains { kp: -8.0 }))
  expect feed_next(edit oven, 150.0, 140.0, 0.0).output == 80.0
  expect is_from(feed_next(edit oven, 150.0, 141.0, 10.0).output, 80.0 - 16.0, 80.0)
}
