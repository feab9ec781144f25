const limits = Limits { low: -100.0, high: 100.0 }
const one_second = Step { elapsed: 1s, limits }

fn steady(error: F64) -> Sample { Sample { error, rate: 0.0 } }

test "a command is the sum of its three parts" {
  gains = Gains { kp: 2.0, ki: 0.5, kd: 3.0 }
  start = first(steady(10.0), gains, limits)
  expect start.command.parts == Parts { proportional: 20.0 }

  after = next(start, Sample { error: 8.0, rate: 1.0 }, gains, Step { elapsed: 2s, limits }).command
  expect after.parts == Parts { proportional: 16.0, integral: 8.0, derivative: -3.0 }
  expect after.output == 21.0
}

test "accumulated error grows just as far as a limit, and lets go as soon as the error turns" {
  side = each(1.0, -1.0)
  action = each(1.0, -1.0)  // The second is a cooler, whose gains are negative.
  gains = Gains { kp: action, ki: action }
  var last = first(steady(30.0 * side * action), gains, limits)
  for integral in [30.0, 60.0, 70.0, 70.0, 70.0] {
    last = next(last, last.sample, gains, one_second)
    expect last.command.parts.integral == integral * side
  }

  last = next(last, steady(500.0 * side * action), gains, one_second)
  expect last.command.parts.integral == 70.0 * side
  expect last.command.demand == 570.0 * side and last.command.output == 100.0 * side
  expect next(last, steady(-side * action), gains, one_second).command.output == 68.0 * side
}

test "one wild reading accumulates no more than the width of the limits" {
  gains = Gains { kp: 1.0, ki: 1.0, kd: 1.0 }
  start = first(steady(0.0), gains, limits)
  wild = Sample { error: -1e6, rate: -1e9 }
  expect next(start, wild, gains, one_second).command.parts.integral == -200.0
}
