// A sensor's blip that lands on a handover or a change of gains.

import gainloop { Controller, Gains, Options }
import random
import ./helpers { Small, feed, feed_next, fixed, hand_over, new_controller, outputs_for }

const oven_gains = Gains { kp: 4.0, kd: 20.0 }

// An oven that was held at 40% by hand, and has just been handed back.
fn handed_back(gains: Gains, measured: F64 = 150.0, options: Options = Options {}) -> Controller {
  var oven = new_controller(fixed(gains), options)
  oven.set_manual(40.0)
  _ = outputs_for(edit oven, [measured])
  oven.set_automatic()
  oven
}

test "a blip at a handover doesn't leave the heater at full power, or off" {
  (blip, expected) = each((150.5, [40.0, 100.0, 42.0, 42.0]), (149.5, [40.0, 0.0, 38.0, 38.0]))
  var oven = handed_back(Gains { ..oven_gains, ki: 0.02 })
  for at, output in outputs_for(edit oven, [blip, 150.0, 150.0, 150.0], 100ms) {
    expect output.is_near(expected[at], 1e-9)
  }
}

test "of a blip at a handover, only the proportional part lasts" {
  var oven = handed_back(oven_gains)
  expect outputs_for(edit oven, [150.5, 150.0, 150.0, 150.0]) == [40.0, 52.0, 42.0, 42.0]
}

test "with a filter, a blip at a handover is gone once the filtered rate has turned" {
  var oven = handed_back(oven_gains, options: Options { derivative_filter: 1s })
  expect outputs_for(edit oven, [150.5, 150.0, 150.0]) == [40.0, 44.5, 43.25]
}

test "after a handover on a ramp, the output stays put when the ramp ends" {
  var oven = handed_back(oven_gains)
  for at, (measured, output) in [
    (151.0, 40.0),
    (152.0, 40.0),
    (153.0, 40.0),
    (153.0, 40.0),
    (154.0, 20.0),
  ] {
    expect feed(edit oven, (at + 1) * 1s, measured, measured).output == output
  }
}

test "raising kd just after a blip leaves no offset" {
  var oven = Controller(fixed(Gains { kp: 4.0 }), -100.0, 100.0)
  expect outputs_for(edit oven, [150.0, 150.5]) == [0.0, -2.0]
  if each(true, false) {
    oven.retune([0.0], oven_gains)
  } else {
    _ = oven.replace_schedule(fixed(oven_gains))
  }

  expect outputs_for(edit oven, [150.0, 150.0]) == [10.0, 0.0]
}

test "dropping kd just after a blip leaves no offset" {
  var oven = Controller(fixed(oven_gains), -100.0, 100.0)
  expect outputs_for(edit oven, [150.0, 150.5]) == [0.0, -12.0]
  oven.retune([0.0], Gains { kp: 4.0 })
  expect outputs_for(edit oven, [150.0, 150.0]) == [0.0, 0.0]
}

test "a retune at full power stores the same offset, however fast the oven is warming" {
  var oven = new_controller(fixed(oven_gains))
  expect outputs_for(edit oven, [each(50.0, 49.0), 50.0]) == [100.0, 100.0]
  oven.retune([0.0], Gains { ..oven_gains, kp: 0.5 })
  expect outputs_for(edit oven, [50.0, 70.0, 70.0]) == [100.0, 0.0, 90.0]
}

test "raising kp stores no offset once the integral has brought the output to full power" {
  var oven = new_controller(fixed(Gains { kp: 0.3, ki: 9.0 }))
  oven.set_manual(F64(each(1..100)) / 10.0)
  _ = outputs_for(edit oven, [each(130.1, 130.0)])
  oven.set_automatic()
  expect outputs_for(edit oven, [130.1, 130.2, 130.3, 130.4])[3] == 100.0
  oven.retune([0.0], Gains { kp: 8.0 })
  expect outputs_for(edit oven, [150.0])[0].is_near(100.0 - 0.3 * 19.6, 1e-9)
}

test "raising kp stores no offset at a limit, and all of it just inside one" {
  (first, before, after) = each((50.0, 100.0, 100.0), (50.1, 99.9, 20.7))
  var oven = new_controller(fixed(Gains { kp: 1.0 }), Options { longest_step: 5s })
  expect outputs_for(edit oven, [first])[0].is_near(before, 1e-9)
  oven.retune([0.0], Gains { kp: 8.0 })
  expect outputs_for(edit oven, [60.0])[0].is_near(after, 1e-9)
}

test "an offset isn't cut back while the derivative part holds the output off a limit" {
  (rise, meanwhile, ending) = each((0.0, 100.0, 20.0), (5.0, 70.0, 40.0))
  var oven = handed_back(Gains { kp: 1.0, kd: 10.0 }, 230.0)
  expect outputs_for(edit oven, [230.0]) == [40.0]  // That stores an offset of 120.
  expect feed(edit oven, 2s, 230.0 + rise, 230.0 + rise).output == meanwhile
  expect feed(edit oven, 3s, 150.0 + rise, 230.0 + rise).output == ending
}

test "a new kp is made up for, even if a blip had the output at a limit" {
  var oven = new_controller(fixed(oven_gains))
  expect outputs_for(edit oven, [145.0, 140.0]) == [20.0, 100.0]
  oven.retune([0.0], Gains { ..oven_gains, kp: 1.0 })
  expect outputs_for(edit oven, [140.0]) == [40.0]
}

test "a new kp leaves no offset if only a blip had the output off its limit" {
  var oven = new_controller(fixed(oven_gains))
  expect outputs_for(edit oven, [118.0, 120.0]) == [100.0, 80.0]
  oven.retune([0.0], Gains { ..oven_gains, kp: 8.0 })
  expect feed(edit oven, 2s, 152.0, 122.0).output == 80.0
  expect feed(edit oven, 3s, 127.0, 122.0).output == 40.0
}

// A steady reading would have the output at 100 throughout, and kd accounts for just 2.
test "after a retune just off a limit, the output doesn't jump when a ramp ends" {
  var oven = new_controller(fixed(Gains { kp: 1.0, kd: 1.0 }))
  expect outputs_for(edit oven, [48.0, 50.0]) == [100.0, 98.0]
  oven.retune([0.0], Gains { kp: 8.0, kd: 1.0 })
  expect outputs_for(edit oven, [52.0, 54.0, 56.0, 56.0]) == [98.0, 98.0, 98.0, 100.0]
}

test "after a retune just off a limit, the output holds until the new kp alone would lower it" (
  seed: u64,
) {
  var rng = random.new(seed), error = 100.0 + rng.float() * 50.0
  (side, kp, kd) = (each(1.0, -1.0), 2.0 + rng.float() * 8.0, 30.0 + rng.float() * 10.0)
  var oven = Controller(fixed(Gains { kp: 1.0, kd }), -100.0, 100.0)
  _ = feed(edit oven, 0s, error * side, 0.0)
  held = feed(edit oven, 1s, (2.0 + error) * side, 2.0 * side).output * side
  oven.retune([0.0], Gains { kp, kd })
  for second in 2..50 {
    error -= rng.float() * 10.0
    measured = 2.0 * F64(second)
    output = feed(edit oven, second * 1s, (measured + error) * side, measured * side).output * side
    expect output.is_near((kp * error - kd * 2.0).clamp(-100.0, held), 1e-9)
  }
}

test "a kd that's dropped in that retune is still in effect until the rate changes" {
  var oven = new_controller(fixed(Gains { kp: 1.0, kd: 10.0 }))
  expect outputs_for(edit oven, [48.0, 50.0]) == [100.0, 80.0]
  oven.retune([0.0], Gains { kp: 8.0 })
  expect feed(edit oven, 2s, 63.0, 52.0).output == 68.0
  expect feed(edit oven, 3s, 63.0, 52.0).output == 88.0
}

test "after a retune just off a limit, error accumulates only until the output is there" {
  var oven = new_controller(fixed(Gains { kp: 1.0, kd: 1.0 }))
  expect outputs_for(edit oven, [48.0, 50.0]) == [100.0, 98.0]
  oven.retune([0.0], Gains { kp: 8.0, ki: 0.5, kd: 1.0 })
  expect outputs_for(edit oven, [52.0, 54.0, 56.0, 56.0]) == [100.0, 100.0, 100.0, 100.0]
  expect oven.last_command()?.parts.integral == 2.0
}

test "lowering kp in an oven that's too hot stores the same offset, however fast it's warming" {
  var oven = new_controller(fixed(Gains { kp: 8.0, kd: 1.0 }))
  hand_over(edit oven, 100.0)
  blip = each(0.0, 0.5)
  _ = feed(edit oven, 0s, 150.0 - blip, 160.0 - blip)
  expect outputs_for(edit oven, [160.0]) == [100.0 - blip]
  oven.retune([0.0], Gains { kp: 1.0, kd: 1.0 })
  expect outputs_for(edit oven, [180.0, 200.0, 200.0])[2] == 60.0
}

test "a blip at a handover far from the target doesn't cut the offset back" {
  var oven = handed_back(oven_gains, 130.0)
  expect outputs_for(edit oven, [127.0, 130.0, 130.0, 130.0]) == [40.0, 0.0, 28.0, 28.0]
}

test "a blip on the first reading with new gains doesn't leave the heater at full power" {
  var oven = new_controller(fixed(Gains { ..oven_gains, kp: 1.0 }))
  expect outputs_for(edit oven, [130.0]) == [20.0]
  oven.retune([0.0], Gains { ..oven_gains, kp: 8.0 })
  expect outputs_for(edit oven, [131.0, 130.0, 130.0, 130.0], 100ms) == [0.0, 100.0, 20.0, 20.0]
}

test "a blip that comes later than a handover far from the target passes too" {
  var oven = handed_back(oven_gains, 130.0)
  _ = outputs_for(edit oven, List.filled(each(1, 50), 130.0))
  expect outputs_for(edit oven, [130.5, 130.0, 130.0], 100ms) == [0.0, 100.0, 40.0]
}

type Tenths = Int where 0 <= it <= 10

data Tuning { kp: Small, kd: Small }

fn Tuning.gains(self) -> Gains { Gains { kp: F64(@kp), kd: F64(@kd) * 5.0 } }

type Change = handover(Tenths) | retune(Tuning) | swap(Tuning)

// An oven that starts from a manual output, and then has one change made to it.
data Story {
  tuning: Tuning,
  start: Tenths,
  first_error: Small,
  error: Small,
  change: Change,
  is_filtered: Bool,
  has_wide_limits: Bool,
}

// Returns the outputs for a few errors, long after the change. The reading moves by `blip` at the
// change, and by `sequel` some readings later. The target moves with it, so those only affect the
// rate.
fn Story.ending(self, blip: F64, sequel: F64, readings_between: Int = 0) -> List<F64> {
  options = Options { derivative_filter: if @is_filtered { 1s } else { 0s } }
  (low, high) = if @has_wide_limits { (-1e4, 1e4) } else { (0.0, 100.0) }
  var oven = Controller(fixed(@tuning.gains()), low, high, options)
  hand_over(edit oven, F64(@start) * 10.0)
  _ = feed(edit oven, 0s, F64(@first_error), 0.0)

  if @change is :handover(tenths) { hand_over(edit oven, F64(tenths) * 10.0) }

  _ = feed(edit oven, 1s, blip + F64(@error), blip)
  if @change is :retune(tuning) { oven.retune([0.0], tuning.gains()) }
  if @change is :swap(tuning) { _ = oven.replace_schedule(fixed(tuning.gains())) }

  var measured = blip
  for second in 2..60 + readings_between {
    if second == 2 + readings_between { measured += sequel }
    _ = feed(edit oven, second * 1s, measured + F64(@error), measured)
  }

  [@error, 0, -10, 10].map(error => {
    feed_next(edit oven, measured + F64(error), measured).output
  })
}

test "once the reading is steady, its rate at a change has left no trace" (
  story: Story,
  blip: Small,
) {
  calm = story.ending(0.0, 0.0)
  for at, output in story.ending(F64(blip), F64(blip) * each(-1.0, 0.0, 0.5, 2.0)) {
    expect output.is_near(calm[at], 1e-9)
  }
}

test "nor has a blip at any time after the change" (story: Story, blip: Small) {
  calm = story.ending(0.0, 0.0)
  for at, output in story.ending(0.0, F64(blip), readings_between: each(0, 1, 10)) {
    expect output.is_near(calm[at], 1e-9)
  }
}

// An oven that starts from a manual output and is retuned, with a new error on the next reading.
data Retune { tuning: Tuning, new_tuning: Tuning, first_error: Small, error: Small }

fn Retune.ending(self, blip: F64, start: F64) -> List<F64> {
  var oven = new_controller(fixed(@tuning.gains()))
  hand_over(edit oven, start)
  _ = feed(edit oven, 0s, F64(@first_error), 0.0)
  _ = feed(edit oven, 1s, blip + F64(@first_error), blip)
  oven.retune([0.0], @new_tuning.gains())
  [@error, 0, -10, 10].map(error => { feed_next(edit oven, blip + F64(error), blip).output })
}

test "nor has the rate at a retune, if the error then changes" (retune: Retune, blip: Small) {
  start = each(0.0, 40.0, 100.0)
  calm = retune.ending(0.0, start)
  for at, output in retune.ending(F64(blip), start) { expect output.is_near(calm[at], 1e-9) }
}

test "with no kd to speak of, only the errors matter, and not how the reading moves" (seed: u64) {
  kd = each(0.0, 1e-18)
  var moving = new_controller(fixed(Gains { kp: 1.0, ki: 1.0, kd }))
  var still = copy moving, rng = random.new(seed)
  for second in 0..300 {
    if rng.below(3) == 0 {
      gains = Gains { kp: rng.float() * 10.0, ki: rng.float() * 10.0, kd }
      moving.retune([0.0], gains)
      still.retune([0.0], gains)
    }

    measured = F64(second)
    target = measured + rng.float() * 40.0 - 20.0
    expected = feed(edit still, second * 1s, target - measured, 0.0).output
    expect feed(edit moving, second * 1s, target, measured).output.is_near(expected, 1e-6)
  }
}

// This knows nothing of offsets, so none can excuse a jump.
test "wherever a ramp ends, the output moves by no more than kd times its rate" (seed: u64) {
  var rng = random.new(seed), measured = 0.0, error = 0.0, rate = 0.0, largest_kd = 0.0
  options = Options { offset_fade: each(none, 10s) }
  var oven = new_controller(fixed(Gains { kp: 1.0 }), options)
  (direction, action, ki) = (each(1.0, -1.0), each(1.0, -1.0), each(0.0, 0.1))
  for second in 0..200 {
    if rng.below(50) == 0 {
      hand_over(edit oven, rng.float() * 100.0)
    } else if rng.below(5) == 0 {
      (kp, kd) = (rng.float() * 10.0, rng.float() * 10.0)
      oven.retune([0.0], Gains { kp: kp * action, ki: ki * action, kd: kd * action })
      largest_kd = max(largest_kd, kd)
    }

    if rng.below(4) == 0 { rate = rng.float() * 5.0 }
    if rng.below(2) == 0 { error += rng.float() * 20.0 - 10.0 }
    measured += rate * direction
    output = feed(edit oven, second * 1s, measured + error, measured).output

    // In a microsecond, next to nothing accumulates or fades.
    var stopped = copy oven
    steady = feed(edit stopped, second * 1s + 1us, measured + error, measured).output
    expect (steady - output).abs() <= largest_kd * rate + 0.001
  }
}
