// Generated sessions of retunes, moves and handovers, in which the aim must never jump.

import gainloop { Controller, Gains, Options }
import random
import ./helpers { by_load, feed, fixed, hand_over, new_controller }

// The least and the greatest of the gains that have been in effect, and of zero.
data Span { least: F64 = 0.0, greatest: F64 = 0.0 }

fn Span.widened(self, gain: F64) -> Span {
  Span { least: min(@least, gain), greatest: max(@greatest, gain) }
}

// The most that any of those gains calls for a rise, for this change in their signal.
fn Span.rise(self, change: F64) -> F64 { max(@least * change, @greatest * change) }

// Which signs a session's gains have.
type Plant = heater | cooler | either

fn Plant.draw_gain(self, edit rng: random.Rng, largest: F64) -> F64 {
  is_negative = self == :cooler or (self == :either and rng.below(2) == 0)
  rng.float().powi(2) * if is_negative { -largest } else { largest }
}

fn Plant.draw_gains(self, edit rng: random.Rng, ki: F64) -> Gains {
  Gains {
    kp: @draw_gain(edit rng, 10.0),
    ki: @draw_gain(edit rng, ki),
    kd: @draw_gain(edit rng, 50.0),
  }
}

fn Plant.draw_oven(self, edit rng: random.Rng, ki: F64, options: Options) -> Controller {
  new_controller(by_load(@draw_gains(edit rng, ki), @draw_gains(edit rng, ki)), options)
}

// Mostly leaves a signal alone or changes it a little, since a large change would excuse any move.
fn wandered(edit rng: random.Rng, signal: F64, largest: F64) -> F64 {
  match rng.below(16) {
    0 => (rng.float() * 2.0 - 1.0) * largest
    1 => signal * F64(rng.below(3)) / 2.0
    2..=6 => signal * (0.85 + rng.float() * 0.25)
    else => signal
  }
}

// This knows nothing of offsets, so none can excuse a move.
test "the aim only moves as the error and the rate call for, and by twice that at most" (
  seed: u64,
) {
  (plant, ki, lag) = (each(Plant.all), each(0.0, 0.1), each(0.0, 2.0))
  options = Options { derivative_filter: if lag == 0.0 { 0s } else { 2s } }
  var rng = random.new(seed), kps = Span {}, kds = Span {}
  var oven = plant.draw_oven(edit rng, ki, options)
  var measured = 0.0, error = 50.0, slope = 1.0, rate = 0.0, load = 0.0
  var last = feed(edit oven, 0s, error, measured)
  for second in 1..300 {
    match rng.below(40) {
      0 => { hand_over(edit oven, F64(rng.below(5)) * 25.0) }
      1..=4 => load = F64(rng.below(3)) * 5.0
      5..=10 => oven.retune([F64(rng.below(2)) * 10.0], plant.draw_gains(edit rng, ki))
      11 => _ = oven.replace_schedule(plant.draw_oven(edit rng, ki, options).schedule)
      else => {}
    }

    is_handover = oven.mode != :automatic
    (error, slope) = (wandered(edit rng, error, 100.0), wandered(edit rng, slope, 3.0))
    measured += slope
    command = feed(edit oven, second * 1s, measured + error, measured, load)
    slowing = (rate - slope) / (lag + 1.0)
    kps = kps.widened(last.gains.kp).widened(command.gains.kp)
    kds = kds.widened(last.gains.kd).widened(command.gains.kd)
    for side in [1.0, -1.0] {
      called_for = kps.rise(side * (command.error - last.error)) + kds.rise(side * slowing)
      accumulated = max(side * command.gains.ki * command.error, 0.0)
      expect is_handover or side * (command.aim - last.aim) <= 2.0 * called_for + accumulated + 1e-6
    }

    rate -= slowing
    last = command
  }
}

// This knows nothing of offsets, so none can excuse a jump.
test "wherever a ramp ends, the output moves by no more than kd times its rate" (seed: u64) {
  var rng = random.new(seed), measured = 0.0, error = 0.0, rate = 0.0, largest_kd = 0.0
  options = Options { offset_fade: each(none, 10s) }
  var oven = new_controller(fixed(Gains { kp: 1.0 }), options)
  (direction, action, ki) = (each(1.0, -1.0), each(1.0, -1.0), each(0.0, 0.1))
  for second in 0..200 {
    if rng.below(50) == 0 {
      hand_over(edit oven, rng.float() * 100.0)
    } else if rng.below(5) == 0 {
      (kp, kd) = (rng.float() * 10.0, rng.float() * 10.0)
      oven.retune([0.0], Gains { kp: kp * action, ki: ki * action, kd: kd * action })
      largest_kd = max(largest_kd, kd)
    }

    if rng.below(4) == 0 { rate = rng.float() * 5.0 }
    if rng.below(2) == 0 { error += rng.float() * 20.0 - 10.0 }
    measured += rate * direction
    output = feed(edit oven, second * 1s, measured + error, measured).output

    // In a microsecond, next to nothing accumulates or fades.
    var stopped = copy oven
    steady = feed(edit stopped, second * 1s + 1us, measured + error, measured).output
    expect (steady - output).abs() <= largest_kd * rate + 0.001
  }
}
