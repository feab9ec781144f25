// The command that a reading gets, with no change of gains or mode.

import gainloop { Controller, Gains, Options, Parts }
import ./helpers { feed, heater, two_loads }

test "a reading is answered with the gains of its conditions" {
  var controller = heater()
  expect controller.last_command() is none
  expect feed(edit controller, -1s, 30.0, 20.0, 5.0).output == 20.0

  command = feed(edit controller, 1s, 30.0, 22.0, 5.0)
  expect command.gains == Gains { kp: 2.0, ki: 0.5, kd: 4.0 }
  expect command.parts == Parts { proportional: 16.0, integral: 8.0, derivative: -4.0 }
  expect command.output == 20.0 and command.error == 8.0
  expect controller.last_command() == command
}

test "a new target doesn't kick the derivative part" {
  var controller = heater()
  _ = feed(edit controller, 0s, 20.0, 20.0)
  expect feed(edit controller, 1ms, 50.0, 20.0).parts.derivative == 0.0
}

test "the filter spreads a step in the reading over time" {
  var controller = heater(Options { derivative_filter: 3s })
  _ = feed(edit controller, 0s, 50.0, 20.0)
  expect feed(edit controller, 1s, 50.0, 28.0).parts.derivative == -4.0
  expect feed(edit controller, 2s, 50.0, 28.0).parts.derivative == -3.0
}

test "limits that leave out zero start the output from the nearer one" {
  var valve = Controller(two_loads(), 4.0, 20.0)
  expect feed(edit valve, 0s, 1.0, 0.0).parts == Parts { proportional: 1.0, offset: 4.0 }
}
