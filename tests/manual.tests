import gainloop { Gains, Options, Parts }
import ./helpers { feed, hand_over, heater }

test "a manual output is obeyed, and no error accumulates behind it" {
  var controller = heater()
  for second in 0..3 { _ = feed(edit controller, second * 1s, 30.0, 20.0) }
  controller.set_manual(40.0)
  for second in 3..100 {
    command = feed(edit controller, second * 1s, 30.0, 20.0)
    expect command.output == 40.0 and command.parts == Parts { proportional: 10.0, offset: 30.0 }
  }

  controller.set_automatic()
  expect feed(edit controller, 100s, 30.0, 20.0).output == 40.0
  expect feed(edit controller, 101s, 30.0, 20.0).output == 42.5
}

test "control resumes from the manual output, whatever changed since the last reading" {
  var controller = heater()
  if each(true, false) { _ = feed(edit controller, 0s, 30.0, 20.0) }
  output = each(0.0, 33.3, 100.0)
  controller.set_manual(output)
  controller.retune([10.0], Gains { kp: 900.0, ki: 50.0, kd: 70.0 })
  controller.set_automatic()
  expect feed(edit controller, 5h, 500.0, -40.0, 10.0).output == output
  expect controller.mode == :automatic
}

test "a refused reading or a second call doesn't use up the handover" {
  var controller = heater()
  _ = feed(edit controller, 5s, 30.0, 20.0)
  hand_over(edit controller, 70.0)
  controller.set_automatic()
  expect feed(edit controller, 4s, 30.0, 20.0) fails :not_newer
  expect feed(edit controller, 6s, 30.0, 20.0).output == 70.0
}

test "a manual output outside the limits is refused" {
  var controller = heater()
  expect controller.set_manual(each(-0.1, 100.1, F64.nan())) fails :outside_limits
  expect controller.mode == :automatic
}

test "with no integral gain, a fading offset glides from the manual output to the gains' own" {
  var controller = heater(Options { offset_fade: 3s })
  controller.retune([0.0], Gains { kp: 1.0 })
  hand_over(edit controller, 74.0)
  for second, output in [74.0, 58.0, 46.0, 37.0] {
    expect feed(edit controller, second * 1s, 30.0, 20.0).output == output
  }

  for second in 4..200 { _ = feed(edit controller, second * 1s, 30.0, 20.0) }
  expect feed(edit controller, 200s, 30.0, 20.0).output == 10.0
}
