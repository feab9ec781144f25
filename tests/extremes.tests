// The largest and smallest numbers that are allowed, and wild readings.

import gainloop { Controller, Gains, GridPoint, Options, Schedule }
import ./helpers { feed, hand_over, heater }

table Extreme | value: F64 {
  lowest      | -1e100
  zero        | 0.0
  tiniest     | 5e-324
  one         | 1.0
  highest     | 1e100
}

data WildCall { numbers: [Extreme; 6], is_slow: Bool, is_handover: Bool }

test "the largest and smallest numbers never overflow" (calls: List<WildCall>, is_smoothed: Bool) {
  high = each(1.0, 1e100)
  gains = Gains { kp: 1e100, ki: -1e100, kd: 1e100 }
  schedule = Schedule([-1e100, 0.0, 5e-324, 1e100].map(at => GridPoint { conditions: [at], gains }))
  speeds = Options { fastest_rise: each(none, 5e-324, 1e100), fastest_fall: each(none, 1.0, 1e100) }
  smoothing = Options { ..speeds, derivative_filter: 1us, offset_fade: 1h }
  var controller = Controller(schedule, -high, high, if is_smoothed { smoothing } else { speeds })
  var time = 0s
  for call in calls {
    [target, measured, load, kp, ki, kd] = call.numbers
    controller.retune([0.0], Gains { kp: kp.value, ki: ki.value, kd: kd.value })
    if call.is_handover { hand_over(edit controller, high) }

    time += if call.is_slow { 10_000h } else { 1us }
    expect feed(edit controller, time, target.value, measured.value, load.value).output.abs()
      <= high
  }

  expect controller.worst_regions().all(region => region.score?.rms_error.is_finite() == true)
}

// A sensor's fault, which reads as plus or minus 10 to this power.
data Glitch { is_negative: Bool, power: Int } where 0 <= power < 100

test "a loop that's scheduled on its own reading recovers from wild ones" (glitches: List<Glitch>) {
  var controller = heater(Options { derivative_filter: each(0s, 1s) }), level = 0.0
  for second in 0..glitches.size + 800 {
    var measured = level
    if glitches.get(second - 50) is some(glitch) {
      measured = F64(10.0).powi(glitch.power) * if glitch.is_negative { -1.0 } else { 1.0 }
    }

    command = feed(edit controller, second * 1s, 6.0, measured, measured)
    level += (command.output / 5.0 - level) / 5.0
  }

  expect level.is_near(6.0, 0.01)
}
