// A blip in the reading, at a handover or a change of gains or later. Its rate must leave no trace.

import gainloop { Controller, Gains, Options }
import random
import ./helpers {
  Small, feed, feed_next, fixed, hand_over, handed_back, new_controller, outputs_for, oven_gains,
}

test "a blip at a handover doesn't leave the heater at full power, or off" {
  (blip, expected) = each((150.5, [40.0, 100.0, 42.0, 42.0]), (149.5, [40.0, 0.0, 38.0, 38.0]))
  var oven = handed_back(Gains { ..oven_gains, ki: 0.02 })
  for at, output in outputs_for(edit oven, [blip, 150.0, 150.0, 150.0], 100ms) {
    expect output.is_near(expected[at], 1e-9)
  }
}

test "of a blip at a handover, only the proportional part lasts" {
  var oven = handed_back(oven_gains)
  expect outputs_for(edit oven, [150.5, 150.0, 150.0, 150.0]) == [40.0, 52.0, 42.0, 42.0]
}

test "with a filter, a blip at a handover is gone once the filtered rate has turned" {
  var oven = handed_back(oven_gains, options: Options { derivative_filter: 1s })
  expect outputs_for(edit oven, [150.5, 150.0, 150.0]) == [40.0, 44.5, 43.25]
}

test "raising kd just after a blip leaves no offset" {
  var oven = Controller(fixed(Gains { kp: 4.0 }), -100.0, 100.0)
  expect outputs_for(edit oven, [150.0, 150.5]) == [0.0, -2.0]
  if each(true, false) {
    oven.retune([0.0], oven_gains)
  } else {
    _ = oven.replace_schedule(fixed(oven_gains))
  }

  expect outputs_for(edit oven, [150.0, 150.0]) == [10.0, 0.0]
}

test "dropping kd just after a blip leaves no offset" {
  var oven = Controller(fixed(oven_gains), -100.0, 100.0)
  expect outputs_for(edit oven, [150.0, 150.5]) == [0.0, -12.0]
  oven.retune([0.0], Gains { kp: 4.0 })
  expect outputs_for(edit oven, [150.0, 150.0]) == [0.0, 0.0]
}

test "a blip at a handover far from the target doesn't cut the offset back" {
  var oven = handed_back(oven_gains, 130.0)
  expect outputs_for(edit oven, [127.0, 130.0, 130.0, 130.0]) == [40.0, 0.0, 28.0, 28.0]
}

test "a blip on the first reading with new gains doesn't leave the heater at full power" {
  var oven = new_controller(fixed(Gains { ..oven_gains, kp: 1.0 }))
  expect outputs_for(edit oven, [130.0]) == [20.0]
  oven.retune([0.0], Gains { ..oven_gains, kp: 8.0 })
  expect outputs_for(edit oven, [131.0, 130.0, 130.0, 130.0], 100ms) == [0.0, 100.0, 20.0, 20.0]
}

test "a blip some readings after a handover far from the target leaves no trace" {
  var oven = handed_back(oven_gains, 130.0)
  _ = outputs_for(edit oven, List.filled(each(1, 50), 130.0))
  expect outputs_for(edit oven, [130.5, 130.0, 130.0], 100ms) == [0.0, 100.0, 40.0]
}

type Tenths = Int where 0 <= it <= 10

data Tuning { kp: Small, kd: Small }

fn Tuning.gains(self) -> Gains { Gains { kp: F64(@kp), kd: F64(@kd) * 5.0 } }

type Change = handover(Tenths) | retune(Tuning) | swap(Tuning)

// An oven that starts from a manual output, and then has one change made to it.
data Story {
  tuning: Tuning,
  start: Tenths,
  first_error: Small,
  error: Small,
  change: Change,
  is_filtered: Bool,
  has_wide_limits: Bool,
}

// Returns the outputs for a few errors, long after the change. The reading moves by `blip` at the
// change, and by `sequel` some readings later. The target moves with it, so those only affect the
// rate.
fn Story.ending(self, blip: F64, sequel: F64, readings_between: Int = 0) -> List<F64> {
  options = Options { derivative_filter: if @is_filtered { 1s } else { 0s } }
  (low, high) = if @has_wide_limits { (-1e4, 1e4) } else { (0.0, 100.0) }
  var oven = Controller(fixed(@tuning.gains()), low, high, options)
  hand_over(edit oven, F64(@start) * 10.0)
  _ = feed(edit oven, 0s, F64(@first_error), 0.0)

  if @change is :handover(tenths) { hand_over(edit oven, F64(tenths) * 10.0) }

  _ = feed(edit oven, 1s, blip + F64(@error), blip)
  if @change is :retune(tuning) { oven.retune([0.0], tuning.gains()) }
  if @change is :swap(tuning) { _ = oven.replace_schedule(fixed(tuning.gains())) }

  var measured = blip
  for second in 2..60 + readings_between {
    if second == 2 + readings_between { measured += sequel }
    _ = feed(edit oven, second * 1s, measured + F64(@error), measured)
  }

  [@error, 0, -10, 10].map(error => {
    feed_next(edit oven, measured + F64(error), measured).output
  })
}

test "once the reading is steady, its rate at a change has left no trace" (
  story: Story,
  blip: Small,
) {
  calm = story.ending(0.0, 0.0)
  for at, output in story.ending(F64(blip), F64(blip) * each(-1.0, 0.0, 0.5, 2.0)) {
    expect output.is_near(calm[at], 1e-9)
  }
}

test "a blip at any time after a change of gains leaves no trace" (story: Story, blip: Small) {
  calm = story.ending(0.0, 0.0)
  for at, output in story.ending(0.0, F64(blip), readings_between: each(0, 1, 10)) {
    expect output.is_near(calm[at], 1e-9)
  }
}

// An oven that starts from a manual output and is retuned, with a new error on the next reading.
data Retune { tuning: Tuning, new_tuning: Tuning, first_error: Small, error: Small }

fn Retune.ending(self, blip: F64, start: F64) -> List<F64> {
  var oven = new_controller(fixed(@tuning.gains()))
  hand_over(edit oven, start)
  _ = feed(edit oven, 0s, F64(@first_error), 0.0)
  _ = feed(edit oven, 1s, blip + F64(@first_error), blip)
  oven.retune([0.0], @new_tuning.gains())
  [@error, 0, -10, 10].map(error => { feed_next(edit oven, blip + F64(error), blip).output })
}

test "the rate at a retune leaves no trace if the error then changes" (
  retune: Retune,
  blip: Small,
) {
  start = each(0.0, 40.0, 100.0)
  calm = retune.ending(0.0, start)
  for at, output in retune.ending(F64(blip), start) { expect output.is_near(calm[at], 1e-9) }
}

test "with no kd to speak of, only the errors matter, and not how the reading moves" (seed: u64) {
  kd = each(0.0, 1e-18)
  var moving = new_controller(fixed(Gains { kp: 1.0, ki: 1.0, kd }))
  var still = copy moving, rng = random.new(seed)
  for second in 0..300 {
    if rng.below(3) == 0 {
      gains = Gains { kp: rng.float() * 10.0, ki: rng.float() * 10.0, kd }
      moving.retune([0.0], gains)
      still.retune([0.0], gains)
    }

    measured = F64(second)
    target = measured + rng.float() * 40.0 - 20.0
    expected = feed(edit still, second * 1s, target - measured, 0.0).output
    expect feed(edit moving, second * 1s, target, measured).output.is_near(expected, 1e-6)
  }
}
