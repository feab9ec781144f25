// Simulated ovens with noisy sensors.

import gainloop { Gains, GridPoint, Options, Schedule }
import random
import ./helpers { feed, fixed, new_controller }

// The noise moves the gains and the error together. If each of those small changes of gains left a
// lasting offset, they would add up in one direction, and hold the oven off its target.
test "a loop that's scheduled on its own noisy reading settles on its target" {
  schedule = Schedule([
    GridPoint { conditions: [100.0], gains: Gains { kp: 1.0, ki: 0.01, kd: 10.0 } },
    GridPoint { conditions: [200.0], gains: Gains { kp: 2.0, ki: 0.01, kd: 30.0 } },
  ])

  var controller = new_controller(schedule, Options { derivative_filter: 2s })
  var noise = random.new(1), temperature = 150.0
  is_sent_again = each(false, true)
  for tick in 0..30_000 {
    if is_sent_again { controller.retune([100.0], schedule.points[0].gains) }
    measured = temperature + noise.float() - 0.5
    command = feed(edit controller, tick * 100ms, 150.0, measured, measured)
    temperature += (command.output * 4.0 - temperature) / 1000.0
  }

  expect (temperature - 150.0).abs() <= 0.1
}

test "a handover on a noisy reading leaves the oven on its target" {
  gains = Gains { kp: 4.0, ki: 0.02, kd: 20.0 }
  var controller = new_controller(fixed(gains))
  var noise = random.new(each(0..20)), temperature = 150.0
  controller.set_manual(40.0)
  for tick in 0..3000 {
    if tick == 10 { controller.set_automatic() }
    measured = temperature + (noise.float() - 0.5) * 0.2
    command = feed(edit controller, tick * 100ms, 150.0, measured)
    temperature += (command.output * 3.75 - temperature) / 5000.0
    expect (temperature - 150.0).abs() <= 0.25
  }
}
