// What README.md warns of, each with and without what it tells the user to do.

import gainloop { Gains, Options }
import random
import ./helpers { by_load, feed, hand_over, new_controller }

test "a wrong reading can be stored in an offset, or get one cut back, until another handover" {
  (manual, readings) =
    each<(F64, List<F64>)>((40.0, [180.0, 150.0, 150.0]), (20.0, [120.0, 160.0, 120.0, 120.0]))
  gains = Gains { kp: 4.0, kd: 20.0 }
  var oven = new_controller(by_load(gains, gains))
  hand_over(edit oven, manual)
  for second, measured in readings { _ = feed(edit oven, second * 1s, 150.0, measured) }
  expect oven.last_command()?.output == 100.0

  hand_over(edit oven, manual)
  for time in [10s, 11s] {
    expect feed(edit oven, time, 150.0, readings[2]).output == manual
  }
}

test "noise slows a loop with equal speeds, unless the reading is smoothed" {
  (weight, shortfall) = each((1.0, 4.5), (0.01, 0.2))
  gains = Gains { kp: 1.0, ki: 0.2 }
  var valve =
    new_controller(by_load(gains, gains), Options { fastest_rise: 2.0, fastest_fall: 2.0 })
  var noise = random.new(1), flow = 20.0, smoothed = 20.0
  hand_over(edit valve, 20.0)
  _ = feed(edit valve, 0s, 20.0, 20.0)
  for tick in 1..=6000 {
    smoothed += (flow + noise.float() * 4.0 - 2.0 - smoothed) * weight
    flow += (feed(edit valve, tick * 10ms, 70.0, smoothed).output - flow) / 200.0
  }

  expect (70.0 - flow).is_near(shortfall, 0.2)
}

test "the integral part stays after a move to a ki of 0, until a handover lets it fade" {
  var oven = new_controller(by_load(Gains { kp: 2.0, ki: 1.0 }, Gains { kp: 2.0 }), Options {
    offset_fade: 1s,
  })

  for second in 0..4 { _ = feed(edit oven, second * 1s, 150.0, 140.0) }
  for second in 4..100 {
    expect feed(edit oven, second * 1s, 150.0, 140.0, 10.0).output == 50.0
  }

  hand_over(edit oven, 50.0)
  for second in 100..200 { _ = feed(edit oven, second * 1s, 150.0, 140.0, 10.0) }
  expect oven.last_command()?.output == 20.0
}

test "one wild reading can decide the ranking, and the peak error shows it" {
  var oven = new_controller(by_load(Gains { kp: 1.0 }, Gains { kp: 1.0 }))
  for second in 0..1000 {
    _ = feed(edit oven, second * 2s, 150.0, if second == 500 { 850.0 } else { 150.0 }, 0.0)
    _ = feed(edit oven, second * 2s + 1s, 150.0, 150.0 + 18.0 * F64(second).sin(), 10.0)
  }

  expect oven.worst_regions().map(region => region.score?.peak_error.round()) == [700.0, 18.0]
}
