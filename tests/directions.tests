// Which way the aim moves after a change of gains or a handover, and how far.

import gainloop { Controller, Gains, GridPoint, Options, Schedule }
import ./helpers { feed }

const rounding = 1e-9

// An oven with these gains at loads of 0 and 10.
fn new_oven(light: Gains, heavy: Gains, options: Options = Options {}) -> Controller {
  points = [
    GridPoint { conditions: [0.0], gains: light },
    GridPoint { conditions: [10.0], gains: heavy },
  ]

  Controller(Schedule(points), 0.0, 100.0, options)
}

fn kp_1_and_8() -> Controller { new_oven(Gains { kp: 1.0 }, Gains { kp: 8.0 }) }

// Returns the output for a reading that's a second after the last one.
fn output_for(edit oven: Controller, target: F64, measured: F64, load: F64 = 0.0) -> F64 {
  feed(edit oven, (oven.last_time() else -1s) + 1s, target, measured, load).output
}

fn is_from(output: F64, low: F64, high: F64) -> Bool { low - rounding <= output <= high + rounding }

test "after a move to a higher kp, lowering the target doesn't raise the output" {
  var oven = kp_1_and_8()
  expect output_for(edit oven, 150.0, 120.0, 0.0) == 30.0
  expect output_for(edit oven, 150.0, 120.0, 10.0) == 30.0
  expect is_from(output_for(edit oven, 140.0, 120.0, 10.0), 20.0, 30.0)
}

test "nor does warming toward the target, and the new kp is all in once it's there" {
  var oven = kp_1_and_8()
  expect output_for(edit oven, 150.0, 120.0, 0.0) == 30.0
  outputs = [120.0, 123.0, 126.0, 150.0, 149.0].map(measured => {
    output_for(edit oven, 150.0, measured, 10.0)
  })

  expect outputs[0] == 30.0
  expect is_from(outputs[1], 27.0, 30.0) and is_from(outputs[2], 24.0, outputs[1])
  expect outputs[3..] == [0.0, 8.0]
}

test "a higher kp acts in full on a growing error" {
  var oven = kp_1_and_8()
  for (measured, load, output) in [(120.0, 0.0, 30.0), (120.0, 10.0, 30.0), (118.0, 10.0, 46.0)] {
    expect output_for(edit oven, 150.0, measured, load).is_near(output, rounding)
  }
}

test "a lower kp eases in as the error falls" {
  var oven = kp_1_and_8()
  for (measured, load, output) in [(140.0, 10.0, 80.0), (140.0, 0.0, 80.0), (145.0, 0.0, 22.5)] {
    expect output_for(edit oven, 150.0, measured, load).is_near(output, rounding)
  }
}

test "after a move to a kp of the other sign, a fall in the error counts for double at most" {
  var oven = new_oven(Gains { kp: 8.0 }, Gains { kp: -8.0 })
  expect output_for(edit oven, 150.0, 140.0, 0.0) == 80.0
  expect is_from(output_for(edit oven, 150.0, 141.0, 10.0), 80.0 - 16.0, 80.0)
}

test "after a handover on a ramp, the output doesn't dip as the ramp slows" {
  (derivative_filter, readings) =
    each<(Duration, List<F64>)>((0s, [151.0, 151.5, 151.5]), (1s, [151.0, 151.0, 151.0, 151.0]))
  gains = Gains { kp: 4.0, kd: 100.0 }
  var oven = new_oven(gains, gains, Options { derivative_filter })
  oven.set_manual(40.0)
  _ = output_for(edit oven, 150.0, 150.0)
  oven.set_automatic()
  for measured in readings { expect output_for(edit oven, measured, measured) == 40.0 }
}
