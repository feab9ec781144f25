// Which way the aim moves after a change of gains or a handover, and how far.

import gainloop { Controller, Gains, Options }
import random
import ./helpers {
  by_load, feed, feed_next, fixed, hand_over, kp_1_and_8, new_controller, rounding,
}

fn is_from(output: F64, low: F64, high: F64) -> Bool { low - rounding <= output <= high + rounding }

test "after a move to a higher kp, lowering the target doesn't raise the output" {
  var oven = new_controller(kp_1_and_8())
  expect feed_next(edit oven, 150.0, 120.0, 0.0).output == 30.0
  expect feed_next(edit oven, 150.0, 120.0, 10.0).output == 30.0
  expect is_from(feed_next(edit oven, 140.0, 120.0, 10.0).output, 20.0, 30.0)
}

test "nor does warming toward the target, and the new kp is all in once it's there" {
  var oven = new_controller(kp_1_and_8())
  expect feed_next(edit oven, 150.0, 120.0, 0.0).output == 30.0
  outputs = [120.0, 123.0, 126.0, 150.0, 149.0].map(measured => {
    feed_next(edit oven, 150.0, measured, 10.0).output
  })

  expect outputs[0] == 30.0
  expect is_from(outputs[1], 27.0, 30.0) and is_from(outputs[2], 24.0, outputs[1])
  expect outputs[3..] == [0.0, 8.0]
}

test "a higher kp acts in full on a growing error" {
  var oven = new_controller(kp_1_and_8())
  for (measured, load, output) in [(120.0, 0.0, 30.0), (120.0, 10.0, 30.0), (118.0, 10.0, 46.0)] {
    expect feed_next(edit oven, 150.0, measured, load).output.is_near(output, rounding)
  }
}

test "a lower kp eases in as the error falls" {
  var oven = new_controller(kp_1_and_8())
  for (measured, load, output) in [(140.0, 10.0, 80.0), (140.0, 0.0, 80.0), (145.0, 0.0, 22.5)] {
    expect feed_next(edit oven, 150.0, measured, load).output.is_near(output, rounding)
  }
}

test "a higher kp eases in as the error falls, and a much higher one holds the output at first" {
  (kp, outputs) = each((6.0, [40.0, 25.0, 13.75, 0.0]), (16.0, [40.0, 40.0, 30.0, 0.0]))
  var oven = new_controller(by_load(Gains { kp: 4.0 }, Gains { kp }))
  expect feed_next(edit oven, 150.0, 140.0, 0.0).output == 40.0
  for at, measured in [140.0, 145.0, 147.5, 150.0] {
    expect feed_next(edit oven, 150.0, measured, 10.0).output.is_near(outputs[at], rounding)
  }
}

test "after a move to a kp of the other sign, a fall in the error counts for double at most" {
  var oven = new_controller(by_load(Gains { kp: 8.0 }, Gains { kp: -8.0 }))
  expect feed_next(edit oven, 150.0, 140.0, 0.0).output == 80.0
  expect is_from(feed_next(edit oven, 150.0, 141.0, 10.0).output, 80.0 - 16.0, 80.0)
}

test "after a handover on a ramp, the output doesn't dip as the ramp slows" {
  (derivative_filter, readings) =
    each<(Duration, List<F64>)>((0s, [151.0, 151.5, 151.5]), (1s, [151.0, 151.0, 151.0, 151.0]))
  gains = Gains { kp: 4.0, kd: 100.0 }
  var oven = new_controller(by_load(gains, gains), Options { derivative_filter })
  oven.set_manual(40.0)
  _ = feed_next(edit oven, 150.0, 150.0)
  oven.set_automatic()
  for measured in readings {
    expect feed_next(edit oven, measured, measured).output == 40.0
  }
}

const warm_up_gains = Gains { kp: 2.0, kd: 40.0 }

// An oven that's warming by a degree a second, and is only off full power because of that.
fn warming_up() -> Controller {
  var oven = new_controller(by_load(warm_up_gains, warm_up_gains))
  expect feed_next(edit oven, 200.0, 148.0).output == 100.0
  expect feed_next(edit oven, 200.0, 149.0).output == 62.0
  oven
}

test "after raising kp during a warm-up, a slower rate adds no more than it's worth" {
  var oven = warming_up()
  oven.retune([0.0], Gains { ..warm_up_gains, kp: 8.0 })
  expect is_from(feed_next(edit oven, 200.0, 149.9).output, 64.0, 66.0)
  expect is_from(feed_next(edit oven, 200.0, 150.4).output, 80.0, 82.0)
  expect feed_next(edit oven, 200.0, 150.4).output == 100.0
}

test "so it does after a new table, and some readings later" {
  var oven = warming_up()
  _ = oven.replace_schedule(fixed(Gains { ..warm_up_gains, kp: 8.0 }))
  for measured in [150.0, 151.0] { expect feed_next(edit oven, 200.0, measured).output == 62.0 }
  expect is_from(feed_next(edit oven, 200.0, 151.9).output, 64.0, 66.0)
}

test "once that output is back at full power, the new kp holds it there" {
  var oven = warming_up()
  oven.retune([0.0], Gains { ..warm_up_gains, kp: 8.0 })
  expect feed_next(edit oven, 200.0, 149.01).output == 100.0
  expect feed_next(edit oven, 200.0, 150.01).output == 100.0
}

// A steady reading's demand is exactly at the limit, so the output only tends toward that.
test "so it does at either limit, when a filtered rate has died away without reaching zero" {
  (limit, side) = each((100.0, 1.0), (0.0, -1.0))
  var oven =
    new_controller(by_load(warm_up_gains, warm_up_gains), Options { derivative_filter: 3s })
  hand_over(edit oven, limit)
  _ = feed_next(edit oven, 10.0 * side, 0.0)
  expect feed_next(edit oven, 11.0 * side, side).output == limit - 10.0 * side
  oven.retune([0.0], Gains { ..warm_up_gains, kp: 8.0 })
  for _ in 0..200 { _ = feed_next(edit oven, 11.0 * side, side).output }
  expect feed_next(edit oven, 12.0 * side, 2.0 * side).output == limit
}

test "after lowering kp at full power during a warm-up, the output doesn't dip as it slows" {
  gains = Gains { ..warm_up_gains, kp: 8.0 }
  var oven = new_controller(by_load(gains, gains))
  for measured in [148.0, 149.0] { expect feed_next(edit oven, 200.0, measured).output == 100.0 }
  oven.retune([0.0], Gains { ..gains, kp: 1.0 })
  for measured in [149.5, 149.6, 149.6] {
    expect feed_next(edit oven, measured + 51.0, measured).output.is_near(100.0, rounding)
  }
}

// The least and the greatest of the gains that have been in effect, and of zero.
data Span { least: F64 = 0.0, greatest: F64 = 0.0 }

fn Span.widened(self, gain: F64) -> Span {
  Span { least: min(@least, gain), greatest: max(@greatest, gain) }
}

// The most that any of those gains calls for a rise, for this change in their signal.
fn Span.rise(self, change: F64) -> F64 { max(@least * change, @greatest * change) }

// Which signs a session's gains have.
type Plant = heater | cooler | either

fn Plant.draw_gain(self, edit rng: random.Rng, largest: F64) -> F64 {
  is_negative = self == :cooler or (self == :either and rng.below(2) == 0)
  rng.float().powi(2) * if is_negative { -largest } else { largest }
}

fn Plant.draw_gains(self, edit rng: random.Rng, ki: F64) -> Gains {
  Gains {
    kp: @draw_gain(edit rng, 10.0),
    ki: @draw_gain(edit rng, ki),
    kd: @draw_gain(edit rng, 50.0),
  }
}

fn Plant.draw_oven(self, edit rng: random.Rng, ki: F64, options: Options) -> Controller {
  new_controller(by_load(@draw_gains(edit rng, ki), @draw_gains(edit rng, ki)), options)
}

// Mostly leaves a signal alone or changes it a little, since a large change would excuse any move.
fn wandered(edit rng: random.Rng, signal: F64, largest: F64) -> F64 {
  match rng.below(16) {
    0 => (rng.float() * 2.0 - 1.0) * largest
    1 => signal * F64(rng.below(3)) / 2.0
    2..=6 => signal * (0.85 + rng.float() * 0.25)
    else => signal
  }
}

// This knows nothing of offsets, so none can excuse a move.
test "the aim only moves as the error and the rate call for, and by twice that at most" (
  seed: u64,
) {
  (plant, ki, lag) = (each(Plant.all), each(0.0, 0.1), each(0.0, 2.0))
  options = Options { derivative_filter: if lag == 0.0 { 0s } else { 2s } }
  var rng = random.new(seed), kps = Span {}, kds = Span {}
  var oven = plant.draw_oven(edit rng, ki, options)
  var measured = 0.0, error = 50.0, slope = 1.0, rate = 0.0, load = 0.0
  var last = feed(edit oven, 0s, error, measured)
  for second in 1..300 {
    match rng.below(40) {
      0 => { hand_over(edit oven, F64(rng.below(5)) * 25.0) }
      1..=4 => load = F64(rng.below(3)) * 5.0
      5..=10 => oven.retune([F64(rng.below(2)) * 10.0], plant.draw_gains(edit rng, ki))
      11 => _ = oven.replace_schedule(plant.draw_oven(edit rng, ki, options).schedule)
      else => {}
    }

    is_handover = oven.mode != :automatic
    (error, slope) = (wandered(edit rng, error, 100.0), wandered(edit rng, slope, 3.0))
    measured += slope
    command = feed(edit oven, second * 1s, measured + error, measured, load)
    slowing = (rate - slope) / (lag + 1.0)
    kps = kps.widened(last.gains.kp).widened(command.gains.kp)
    kds = kds.widened(last.gains.kd).widened(command.gains.kd)
    for side in [1.0, -1.0] {
      called_for = kps.rise(side * (command.error - last.error)) + kds.rise(side * slowing)
      accumulated = max(side * command.gains.ki * command.error, 0.0)
      expect is_handover or side * (command.aim - last.aim) <= 2.0 * called_for + accumulated + 1e-6
    }

    rate -= slowing
    last = command
  }
}
