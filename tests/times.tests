// Long gaps between readings, and readings with the wrong time.

import gainloop { Controller, Gains, Options }
import random
import ./helpers { feed, fixed, hand_over, new_controller, rounding }

const holding_gains = Gains { kp: 4.0, ki: 0.02 }
const short_steps = Options { longest_step: 5s }

// An oven that's holding 150 degrees at 43%, and was last read at 1s.
fn holding(gains: Gains = holding_gains, options: Options = short_steps) -> Controller {
  var oven = new_controller(fixed(gains), options)
  oven.set_manual(43.0)
  _ = feed(edit oven, 0s, 150.0, 150.0)
  oven.set_automatic()
  expect feed(edit oven, 1s, 150.0, 150.0).output == 43.0
  oven
}

test "a reading that's stamped a year ahead doesn't put the heater at full power" {
  var oven = holding()
  expect feed(edit oven, 30_000_000s, 150.0, 149.9).output.is_near(43.41, rounding)
}

test "an hour without readings counts as the longest step, or in full if there's none" {
  (options, after_gap) = each((short_steps, 51.56), (Options {}, 100.0))
  var oven = holding(options: options)
  for (time, output) in [(5s, 51.16), (10s, 51.36), (3610s, after_gap)] {
    expect feed(edit oven, time, 150.0, 148.0).output.is_near(output, rounding)
  }
}

test "over a gap, the offset fades for just the longest step" {
  var oven = holding(Gains { kp: 4.0 }, Options { ..short_steps, offset_fade: 15s })
  expect feed(edit oven, 3601s, 150.0, 150.0).output.is_near(32.25, rounding)
}

test "the rate and its filter use the whole of a gap" {
  (derivative_filter, derivative, output) = each((0s, 0.2, 47.3), (100s, 0.1, 47.2))
  var oven =
    holding(Gains { ..holding_gains, kd: 20.0 }, Options { ..short_steps, derivative_filter })
  command = feed(edit oven, 101s, 150.0, 149.0)
  expect command.output.is_near(output, rounding)
  expect command.parts.derivative.is_near(derivative, rounding)
  expect command.parts.integral.is_near(0.1, rounding)
}

// With no kd, the rate plays no part. The gaps run from a microsecond to some decades.
test "any gap beyond the longest step gives just the commands and scores of that step" (seed: u64) {
  (step, offset_fade) = (each(1us, 5s, 1h), each(none, 15s))
  var late = holding(options: Options { offset_fade, longest_step: step })
  var prompt = holding(options: Options { offset_fade }), rng = random.new(seed)
  var late_time = 1s, prompt_time = 1s
  for _ in 0..100 {
    gap = (1 + rng.below(Int(10).pow(rng.below(16)))) * 1us
    late_time += gap
    prompt_time += min(gap, step)
    measured = 145.0 + rng.float() * 10.0
    expect feed(edit late, late_time, 150.0, measured)
      == feed(edit prompt, prompt_time, 150.0, measured)
    expect late.last_time() == late_time
  }

  expect late.regions() == prompt.regions()
}

test "once a wrong time has been corrected, true readings are accepted again" {
  var oven = holding()
  command = feed(edit oven, 30_000_000s, 150.0, 149.9)
  expect feed(edit oven, 3s, 150.0, 149.9) fails :not_newer

  oven.correct_time(2s)
  expect oven.last_command() == command
  expect feed(edit oven, 2s, 150.0, 149.9) fails :not_newer
  expect feed(edit oven, 3s, 150.0, 149.9).output.is_near(43.412, rounding)
  expect oven.regions()[0].readings == 4
}

test "a handover clears what a wrong time accumulated with no longest step" {
  var oven = holding(options: Options {})
  expect feed(edit oven, 30_000_000s, 150.0, 149.9).output == 100.0
  oven.correct_time(2s)
  expect feed(edit oven, 3s, 150.0, 149.9).output == 100.0

  hand_over(edit oven, 43.0)
  expect feed(edit oven, 4s, 150.0, 149.9).output == 43.0
  expect feed(edit oven, 5s, 150.0, 149.9).output.is_near(43.002, rounding)
}

test "the next step and rate are measured from a time that's corrected forward" {
  var oven = holding(Gains { ..holding_gains, kd: 20.0 })
  oven.correct_time(1000s)
  expect feed(edit oven, 999s, 150.0, 149.0) fails :not_newer
  expect feed(edit oven, 1002s, 150.0, 149.0).output.is_near(57.04, rounding)
}

test "a retune that's waiting still takes effect after the clock restarts" {
  var oven = holding(Gains { kp: 4.0 })
  expect feed(edit oven, 2s, 150.0, 148.0).output == 51.0
  oven.retune([0.0], Gains { kp: 8.0 })
  oven.correct_time(0s)
  expect feed(edit oven, 1s, 150.0, 148.0).output == 51.0
  expect feed(edit oven, 2s, 150.0, 149.0).output == 43.0
}

test "before the first reading, there's no time to correct" {
  var oven = new_controller(fixed(holding_gains), short_steps)
  oven.correct_time(10s)
  expect oven.last_time() is none
  expect feed(edit oven, 0s, 150.0, 148.0).output == 8.0
}

test "the earliest and the latest times of all are a longest step apart, again and again" {
  var oven = holding(Gains { ..holding_gains, kd: 20.0 })
  latest = Duration.from_seconds(Int.max_value())
  for round in 1..=100 {
    oven.correct_time(-latest)
    expect feed(edit oven, latest, 150.0, 149.9).output.is_near(43.4 + 0.01 * F64(round), rounding)
  }
}
