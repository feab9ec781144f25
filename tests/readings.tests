import gainloop { Controller, Gains, Options, Parts, Reading }
import ./helpers { feed, heater, two_loads }

test "a reading is answered with the gains of its conditions" {
  var controller = heater()
  expect controller.last_command() is none
  expect feed(edit controller, -1s, 30.0, 20.0, 5.0).output == 20.0

  command = feed(edit controller, 1s, 30.0, 22.0, 5.0)
  expect command.gains == Gains { kp: 2.0, ki: 0.5, kd: 4.0 }
  expect command.parts == Parts { proportional: 16.0, integral: 8.0, derivative: -4.0 }
  expect command.output == 20.0 and command.error == 8.0
  expect controller.last_command() == command
}

test "a new target doesn't kick the derivative part" {
  var controller = heater()
  _ = feed(edit controller, 0s, 20.0, 20.0)
  expect feed(edit controller, 1ms, 50.0, 20.0).parts.derivative == 0.0
}

test "the filter spreads a step in the reading over time" {
  var controller = heater(Options { derivative_filter: 3s })
  _ = feed(edit controller, 0s, 50.0, 20.0)
  expect feed(edit controller, 1s, 50.0, 28.0).parts.derivative == -4.0
  expect feed(edit controller, 2s, 50.0, 28.0).parts.derivative == -3.0
}

test "a reading that's old, repeated or unusable changes nothing" {
  var controller = heater()
  _ = feed(edit controller, 5s, 30.0, 20.0)
  var untouched = copy controller

  bad = each(F64.nan(), F64.infinity(), -1e101)
  expect feed(edit controller, each(4s, 5s), 90.0, 0.0) fails :not_newer
  expect feed(edit controller, 9s, bad, 20.0) fails :bad_number
  expect feed(edit controller, 9s, 30.0, bad) fails :bad_number
  expect feed(edit controller, 9s, 30.0, 20.0, bad) fails :bad_number
  bare = Reading { time: 9s, target: 30.0, measured: 20.0, conditions: [] }
  expect controller.update(bare) fails :wrong_condition_count

  expect feed(edit controller, 6s, 30.0, 21.0) == feed(edit untouched, 6s, 30.0, 21.0)
}

test "limits have to be numbers, with room between them" {
  expect Controller(two_loads(), 1.0, each(1.0, 0.0)) fails :empty_limits
  expect Controller(two_loads(), F64.nan(), 1.0) fails :bad_number
  expect Controller(two_loads(), 0.0, F64.infinity()) fails :bad_number
}
