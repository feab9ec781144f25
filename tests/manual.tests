// Manual mode, and handovers from it.

import gainloop { Gains, Options, Parts }
import ./helpers {
  by_load, feed, feed_next, hand_over, handed_back, heater, new_controller, oven_gains,
}

test "a manual output is obeyed, and no error accumulates behind it" {
  var controller = heater()
  for second in 0..3 { _ = feed(edit controller, second * 1s, 30.0, 20.0) }
  controller.set_manual(40.0)
  for second in 3..100 {
    command = feed(edit controller, second * 1s, 30.0, 20.0)
    expect command.output == 40.0 and command.parts == Parts { proportional: 10.0, offset: 30.0 }
  }

  controller.set_automatic()
  expect feed(edit controller, 100s, 30.0, 20.0).output == 40.0
  expect feed(edit controller, 101s, 30.0, 20.0).output == 42.5
}

test "control resumes from the manual output, whatever changed since the last reading" {
  var controller = heater()
  if each(true, false) { _ = feed(edit controller, 0s, 30.0, 20.0) }
  output = each(0.0, 33.3, 100.0)
  controller.set_manual(output)
  controller.retune([10.0], Gains { kp: 900.0, ki: 50.0, kd: 70.0 })
  controller.set_automatic()
  expect feed(edit controller, 5h, 500.0, -40.0, 10.0).output == output
  expect controller.mode == :automatic
}

test "a refused reading or a second call doesn't use up the handover" {
  var controller = heater()
  _ = feed(edit controller, 5s, 30.0, 20.0)
  hand_over(edit controller, 70.0)
  controller.set_automatic()
  expect feed(edit controller, 4s, 30.0, 20.0) fails :not_newer
  expect feed(edit controller, 6s, 30.0, 20.0).output == 70.0
}

test "with no integral gain, a fading offset glides from the manual output to the gains' own" {
  var controller = heater(Options { offset_fade: 3s })
  controller.retune([0.0], Gains { kp: 1.0 })
  hand_over(edit controller, 74.0)
  for second, output in [74.0, 58.0, 46.0, 37.0] {
    expect feed(edit controller, second * 1s, 30.0, 20.0).output == output
  }

  for second in 4..200 { _ = feed(edit controller, second * 1s, 30.0, 20.0) }
  expect feed(edit controller, 200s, 30.0, 20.0).output == 10.0
}

test "after a handover on a ramp, the output stays put when the ramp ends" {
  var oven = handed_back(oven_gains)
  for at, (measured, output) in [
    (151.0, 40.0),
    (152.0, 40.0),
    (153.0, 40.0),
    (153.0, 40.0),
    (154.0, 20.0),
  ] {
    expect feed(edit oven, (at + 1) * 1s, measured, measured).output == output
  }
}

test "after a handover on a ramp, the output doesn't dip as the ramp slows" {
  (derivative_filter, readings) =
    each<(Duration, List<F64>)>((0s, [151.0, 151.5, 151.5]), (1s, [151.0, 151.0, 151.0, 151.0]))
  gains = Gains { kp: 4.0, kd: 100.0 }
  var oven = new_controller(by_load(gains, gains), Options { derivative_filter })
  oven.set_manual(40.0)
  _ = feed_next(edit oven, 150.0, 150.0)
  oven.set_automatic()
  for measured in readings {
    expect feed_next(edit oven, measured, measured).output == 40.0
  }
}
