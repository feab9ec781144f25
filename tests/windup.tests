// What's stored while the output is at a limit, mostly with a plant that doesn't respond and a
// sensor that never steadies.

import gainloop { Controller, Gains, Options }
import random
import ./helpers { Small, feed, hand_over, handed_back, heater, outputs_for, two_loads }

test "an hour at a limit stores nothing, however the gains change meanwhile" (seed: u64) {
  side = each(1.0, -1.0)
  options = Options { derivative_filter: each(0s, 2s), offset_fade: each(none, 30s) }
  var controller = Controller(two_loads(), -100.0, 100.0, options), noise = random.new(seed)
  for tick in 0..360 {
    if tick % 50 == 9 {
      controller.retune([0.0], Gains { kp: 1.0 + noise.float(), ki: 5.0, kd: 2.0 })
    }

    command = feed(edit controller, tick * 10s, 500.0 * side, noise.float(), noise.float() * 10.0)
    expect command.output == 100.0 * side and command.parts.integral == 0.0
  }

  // With the error gone, all that's left is the derivative part.
  expect feed(edit controller, 1h, 0.5, 0.5).output.abs() < 1.0
}

test "after a noisy handover, an offset still doesn't hold the output at a limit" (seed: u64) {
  side = each(1.0, -1.0)
  var controller =
    Controller(two_loads(), -100.0, 100.0, Options { derivative_filter: each(0s, 2s) })
  var noise = random.new(seed)
  _ = feed(edit controller, 0s, 0.0, 1.0)
  hand_over(edit controller, 0.0)

  // The handover stores an offset of 500, which is five times the limit.
  _ = feed(edit controller, 1s, -500.0 * side, 0.0)
  for second in 2..200 {
    expect feed(edit controller, second * 1s, 50.0 * side, noise.float() / 10.0).output
      == 100.0 * side
  }

  // An error of 8 takes off 8 for the proportional part, and 2 for the integral.
  expect feed(edit controller, 200s, -8.0 * side, 0.0).output.is_near(90.0 * side, 0.25)
}

test "noise doesn't wind up the integral part while the output stays at a limit" {
  var controller = heater(), noise = random.new(1)
  controller.retune([0.0], Gains { kp: 1.0, ki: 1.0, kd: 6.0 })
  for second in 0..3600 {
    command = feed(edit controller, second * 1s, 151.0, 150.0 + (noise.float() - 0.5) / 4.0)
    if second > 200 {
      expect command.output == 100.0 and command.parts.integral < 101.0
    }
  }
}

test "after an hour just short of its target, a heater goes off when it's too hot" {
  var controller = heater(Options { offset_fade: each(none, 30s) }), noise = random.new(1)
  controller.retune([0.0], Gains { kp: 4.0, ki: 0.5, kd: 20.0 })
  for tick in 0..36_000 {
    _ = feed(edit controller, tick * 100ms, 155.0, 150.0 + (noise.float() - 0.5) / 5.0)
  }

  // Five degrees too many work off full power in 40 s.
  for tick in 0..400 { _ = feed(edit controller, 1h + tick * 100ms, 145.0, 150.0) }
  expect controller.last_command()?.output == 0.0
}

test "an offset isn't cut back while the derivative part holds the output off a limit" {
  (rise, meanwhile, ending) = each((0.0, 100.0, 20.0), (5.0, 70.0, 40.0))
  var oven = handed_back(Gains { kp: 1.0, kd: 10.0 }, 230.0)
  expect outputs_for(edit oven, [230.0]) == [40.0]  // That stores an offset of 120.
  expect feed(edit oven, 2s, 230.0 + rise, 230.0 + rise).output == meanwhile
  expect feed(edit oven, 3s, 150.0 + rise, 230.0 + rise).output == ending
}

// The integral can only wind up unseen if the offset grows the other way to hide it.
test "while the gains stay the same, the offset never grows, and the integral stays bounded" (
  kp: Small,
  ki: Small,
  kd: Small,
  start: Small,
  seed: u64,
) {
  options = Options { derivative_filter: each(0s, 2s), offset_fade: each(none, 30s) }
  var controller = Controller(two_loads(), -100.0, 100.0, options), noise = random.new(seed)
  controller.retune([0.0], Gains { kp: F64(kp), ki: F64(ki), kd: F64(kd) * 5.0 })
  hand_over(edit controller, F64(start) * 10.0)

  var target = noise.float() * 40.0 - 20.0, largest_other = 0.0
  var offset = feed(edit controller, 0s, target, 0.0).parts.offset
  for second in 1..300 {
    if second % 50 == 0 { target = noise.float() * 10.0 - 5.0 }
    parts = feed(edit controller, second * 1s, target, noise.float()).parts
    expect parts.offset.abs() <= offset.abs() + 1e-9
    offset = parts.offset

    largest_other = max(largest_other, (parts.proportional + parts.derivative + offset).abs())
    expect parts.integral.abs() <= 100.0 + largest_other + 1e-9
  }
}
