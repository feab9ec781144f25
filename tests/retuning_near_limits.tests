// Retunes while the output is at a limit, or is only held off one by the derivative part.

import gainloop { Controller, Gains, Options, Parts }
import random
import ./helpers {
  by_load, feed, feed_next, fixed, hand_over, heater, is_from, new_controller, outputs_for,
  oven_gains, rounding, two_loads,
}

test "gains that fall while the output is at a limit store only enough to keep it there" {
  var controller = heater()
  expect feed(edit controller, 0s, 200.0, 0.0, 10.0).demand == 600.0
  controller.retune([10.0], Gains { kp: 1.0, ki: 1.0 })
  expect feed(edit controller, 1s, 200.0, 0.0, 10.0).parts == Parts { proportional: 200.0 }
  controller.retune([10.0], Gains { kp: 0.25, ki: 1.0 })
  parts = feed(edit controller, 2s, 200.0, 0.0, 10.0).parts
  expect parts == Parts { proportional: 50.0, offset: 50.0 }
}

test "an offset from retuning doesn't hold the output at a limit once the error turns" {
  side = each(1.0, -1.0)
  var controller = Controller(two_loads(), -100.0, 100.0)
  _ = feed(edit controller, 0s, -50.0 * side, 0.0)
  controller.retune([0.0], Gains { kp: 21.0 })
  expect feed(edit controller, 1s, -50.0 * side, 0.0).parts.offset == 1000.0 * side
  expect feed(edit controller, 2s, side, 0.0).output == 100.0 * side
  expect feed(edit controller, 3s, -side, 0.0).output == 79.0 * side
}

test "a retune at full power stores the same offset, however fast the oven is warming" {
  var oven = new_controller(fixed(oven_gains))
  expect outputs_for(edit oven, [each(50.0, 49.0), 50.0]) == [100.0, 100.0]
  oven.retune([0.0], Gains { ..oven_gains, kp: 0.5 })
  expect outputs_for(edit oven, [50.0, 70.0, 70.0]) == [100.0, 0.0, 90.0]
}

test "raising kp stores no offset once the integral has brought the output to full power" {
  var oven = new_controller(fixed(Gains { kp: 0.3, ki: 9.0 }))
  oven.set_manual(F64(each(1..100)) / 10.0)
  _ = outputs_for(edit oven, [each(130.1, 130.0)])
  oven.set_automatic()
  expect outputs_for(edit oven, [130.1, 130.2, 130.3, 130.4])[3] == 100.0
  oven.retune([0.0], Gains { kp: 8.0 })
  expect outputs_for(edit oven, [150.0])[0].is_near(100.0 - 0.3 * 19.6, 1e-9)
}

test "raising kp stores no offset at a limit, and all of it just inside one" {
  (first, before, after) = each((50.0, 100.0, 100.0), (50.1, 99.9, 20.7))
  var oven = new_controller(fixed(Gains { kp: 1.0 }), Options { longest_step: 5s })
  expect outputs_for(edit oven, [first])[0].is_near(before, 1e-9)
  oven.retune([0.0], Gains { kp: 8.0 })
  expect outputs_for(edit oven, [60.0])[0].is_near(after, 1e-9)
}

test "lowering kp in an oven that's too hot stores the same offset, however fast it's warming" {
  var oven = new_controller(fixed(Gains { kp: 8.0, kd: 1.0 }))
  hand_over(edit oven, 100.0)
  blip = each(0.0, 0.5)
  _ = feed(edit oven, 0s, 150.0 - blip, 160.0 - blip)
  expect outputs_for(edit oven, [160.0]) == [100.0 - blip]
  oven.retune([0.0], Gains { kp: 1.0, kd: 1.0 })
  expect outputs_for(edit oven, [180.0, 200.0, 200.0])[2] == 60.0
}

test "a new kp is made up for, even if a blip had the output at a limit" {
  var oven = new_controller(fixed(oven_gains))
  expect outputs_for(edit oven, [145.0, 140.0]) == [20.0, 100.0]
  oven.retune([0.0], Gains { ..oven_gains, kp: 1.0 })
  expect outputs_for(edit oven, [140.0]) == [40.0]
}

test "a new kp leaves no offset if only a blip had the output off its limit" {
  var oven = new_controller(fixed(oven_gains))
  expect outputs_for(edit oven, [118.0, 120.0]) == [100.0, 80.0]
  oven.retune([0.0], Gains { ..oven_gains, kp: 8.0 })
  expect feed(edit oven, 2s, 152.0, 122.0).output == 80.0
  expect feed(edit oven, 3s, 127.0, 122.0).output == 40.0
}

// A steady reading would have the output at 100 throughout, and kd accounts for just 2.
test "after a retune just off a limit, the output doesn't jump when a ramp ends" {
  var oven = new_controller(fixed(Gains { kp: 1.0, kd: 1.0 }))
  expect outputs_for(edit oven, [48.0, 50.0]) == [100.0, 98.0]
  oven.retune([0.0], Gains { kp: 8.0, kd: 1.0 })
  expect outputs_for(edit oven, [52.0, 54.0, 56.0, 56.0]) == [98.0, 98.0, 98.0, 100.0]
}

test "after a retune just off a limit, the output holds until the new kp alone would lower it" (
  seed: u64,
) {
  var rng = random.new(seed), error = 100.0 + rng.float() * 50.0
  (side, kp, kd) = (each(1.0, -1.0), 2.0 + rng.float() * 8.0, 30.0 + rng.float() * 10.0)
  var oven = Controller(fixed(Gains { kp: 1.0, kd }), -100.0, 100.0)
  _ = feed(edit oven, 0s, error * side, 0.0)
  held = feed(edit oven, 1s, (2.0 + error) * side, 2.0 * side).output * side
  oven.retune([0.0], Gains { kp, kd })
  for second in 2..50 {
    error -= rng.float() * 10.0
    measured = 2.0 * F64(second)
    output = feed(edit oven, second * 1s, (measured + error) * side, measured * side).output * side
    expect output.is_near((kp * error - kd * 2.0).clamp(-100.0, held), 1e-9)
  }
}

test "a kd that's dropped in a retune just off a limit is in effect until the rate changes" {
  var oven = new_controller(fixed(Gains { kp: 1.0, kd: 10.0 }))
  expect outputs_for(edit oven, [48.0, 50.0]) == [100.0, 80.0]
  oven.retune([0.0], Gains { kp: 8.0 })
  expect feed(edit oven, 2s, 63.0, 52.0).output == 68.0
  expect feed(edit oven, 3s, 63.0, 52.0).output == 88.0
}

test "after a retune just off a limit, error accumulates only until the output is there" {
  var oven = new_controller(fixed(Gains { kp: 1.0, kd: 1.0 }))
  expect outputs_for(edit oven, [48.0, 50.0]) == [100.0, 98.0]
  oven.retune([0.0], Gains { kp: 8.0, ki: 0.5, kd: 1.0 })
  expect outputs_for(edit oven, [52.0, 54.0, 56.0, 56.0]) == [100.0, 100.0, 100.0, 100.0]
  expect oven.last_command()?.parts.integral == 2.0
}

const warm_up_gains = Gains { kp: 2.0, kd: 40.0 }

// An oven that's warming by a degree a second, and is only off full power because of that.
fn warming_up() -> Controller {
  var oven = new_controller(by_load(warm_up_gains, warm_up_gains))
  expect feed_next(edit oven, 200.0, 148.0).output == 100.0
  expect feed_next(edit oven, 200.0, 149.0).output == 62.0
  oven
}

test "after raising kp during a warm-up, a slower rate adds no more than it's worth" {
  var oven = warming_up()
  oven.retune([0.0], Gains { ..warm_up_gains, kp: 8.0 })
  expect is_from(feed_next(edit oven, 200.0, 149.9).output, 64.0, 66.0)
  expect is_from(feed_next(edit oven, 200.0, 150.4).output, 80.0, 82.0)
  expect feed_next(edit oven, 200.0, 150.4).output == 100.0
}

test "after a new table raises kp in a warm-up, a later slowing adds no more than it's worth" {
  var oven = warming_up()
  _ = oven.replace_schedule(fixed(Gains { ..warm_up_gains, kp: 8.0 }))
  for measured in [150.0, 151.0] { expect feed_next(edit oven, 200.0, measured).output == 62.0 }
  expect is_from(feed_next(edit oven, 200.0, 151.9).output, 64.0, 66.0)
}

test "a kp that's raised during a warm-up holds the output at full power once it's back there" {
  var oven = warming_up()
  oven.retune([0.0], Gains { ..warm_up_gains, kp: 8.0 })
  expect feed_next(edit oven, 200.0, 149.01).output == 100.0
  expect feed_next(edit oven, 200.0, 150.01).output == 100.0
}

// A steady reading's demand is exactly at the limit, so the output only tends toward that.
test "a raised kp holds the output at either limit once a filtered rate has all but died away" {
  (limit, side) = each((100.0, 1.0), (0.0, -1.0))
  var oven =
    new_controller(by_load(warm_up_gains, warm_up_gains), Options { derivative_filter: 3s })
  hand_over(edit oven, limit)
  _ = feed_next(edit oven, 10.0 * side, 0.0)
  expect feed_next(edit oven, 11.0 * side, side).output == limit - 10.0 * side
  oven.retune([0.0], Gains { ..warm_up_gains, kp: 8.0 })
  for _ in 0..200 { _ = feed_next(edit oven, 11.0 * side, side).output }
  expect feed_next(edit oven, 12.0 * side, 2.0 * side).output == limit
}

test "after lowering kp at full power during a warm-up, the output doesn't dip as it slows" {
  gains = Gains { ..warm_up_gains, kp: 8.0 }
  var oven = new_controller(by_load(gains, gains))
  for measured in [148.0, 149.0] { expect feed_next(edit oven, 200.0, measured).output == 100.0 }
  oven.retune([0.0], Gains { ..gains, kp: 1.0 })
  for measured in [149.5, 149.6, 149.6] {
    expect feed_next(edit oven, measured + 51.0, measured).output.is_near(100.0, rounding)
  }
}
