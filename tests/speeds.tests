// A valve that can only move so fast.

import gainloop { Command, Controller, Gains, Options }
import random
import ./helpers { by_load, feed, feed_next, fixed, hand_over, new_controller }

const valve_gains = Gains { kp: 2.0 }
const speeds = Options { fastest_rise: 5.0, fastest_fall: 10.0 }

// A valve that was handed over at 20%, and read at 0s with a flow of 50, which was its target.
fn handed_over(gains: Gains = valve_gains, options: Options = speeds) -> Controller {
  var valve = new_controller(fixed(gains), options)
  hand_over(edit valve, 20.0)
  expect feed(edit valve, 0s, 50.0, 50.0).output == 20.0
  valve
}

// Reads a flow of 50 for each of these targets, a second after the reading before.
fn ask_for(edit valve: Controller, targets: [F64]) -> List<Command> {
  targets.map(target => feed_next(edit valve, target, 50.0))
}

fn outputs(commands: [Command]) -> List<F64> { commands.map(command => command.output) }
fn demands(commands: [Command]) -> List<F64> { commands.map(command => command.demand) }
fn integrals(commands: [Command]) -> List<F64> { commands.map(command => command.parts.integral) }

fn at_full_speed(commands: [Command]) -> List<Bool> {
  commands.map(command => command.is_at_full_speed)
}

// The region's readings, and how many were scored, at full speed and at a limit.
fn counts(valve: Controller) -> [Int; 4] {
  region = valve.regions()[0]
  score = region.score else panic("the handover was scored")
  [region.readings, score.readings, score.readings_at_full_speed, score.readings_at_limit]
}

test "the output catches up with the demand, at one speed up and another down" {
  var valve = handed_over()
  commands = ask_for(edit valve, [56.0, 56.0, 56.0, 0.0, 0.0, 0.0, 0.0])
  expect outputs(commands) == [25.0, 30.0, 32.0, 22.0, 12.0, 2.0, 0.0]
  expect demands(commands) == [32.0, 32.0, 32.0, -80.0, -80.0, -80.0, -80.0]
  expect commands.map(command => command.aim) == [32.0, 32.0, 32.0, 0.0, 0.0, 0.0, 0.0]
  expect at_full_speed(commands) == [true, true, false, true, true, true, false]
  expect counts(valve) == [8, 8, 5, 1]
}

test "error accumulates only up to the edge of the reach, and what's stored isn't cut back" {
  var valve = handed_over(Gains { ..valve_gains, ki: 1.0 })
  commands = ask_for(edit valve, [56.0, 56.0, 56.0, 56.0, 50.0, 50.0])
  expect outputs(commands) == [25.0, 30.0, 35.0, 40.0, 30.0, 28.0]
  expect integrals(commands) == [0.0, 0.0, 3.0, 8.0, 8.0, 8.0]
  expect at_full_speed(commands) == [true, true, true, true, true, false]
}

test "error may carry the demand back from beyond its reach" {
  var valve = handed_over(Gains { ..valve_gains, ki: 0.5 })
  commands = [feed(edit valve, 10s, 60.0, 50.0)] + ask_for(edit valve, [51.0, 51.0])
  expect outputs(commands) == [70.0, 60.0, 53.0]
  expect integrals(commands) == [30.0, 30.5, 31.0]
}

test "error that carries the demand back from beyond its reach adds just the width of the limits" {
  var valve = handed_over(Gains { kp: 0.0, ki: 1.0, kd: 1.0 })
  command = feed(edit valve, 1s, 2000.0, 1050.0)
  expect command.output == 10.0 and command.parts.integral == 100.0
}

// The flow follows the valve with a lag of 5s. Returns its peak after a step from 20 to 70.
fn peak_flow(options: Options) -> F64 {
  var valve = new_controller(fixed(Gains { kp: 1.0, ki: 0.2 }), options)
  var position = 20.0
  var flow = 20.0
  var peak = flow
  hand_over(edit valve, position)
  for tick in 0..3000 {
    command = feed(edit valve, tick * 100ms, if tick == 0 { 20.0 } else { 70.0 }, flow)
    position = command.output.clamp(position - 0.2, position + 0.2)
    flow += (position - flow) / 50.0
    peak = max(peak, flow)
  }

  expect flow.is_near(70.0, 0.01)
  peak
}

test "a valve that travels 2% a second only overshoots if the controller isn't told so" {
  expect peak_flow(Options {}).is_near(79.5, 0.1)
  expect peak_flow(Options { fastest_rise: 2.0, fastest_fall: 2.0 }).is_near(70.0, 0.1)
}

// The flow's mean error over the second of two hours, with a sensor that's out by up to 2.
fn steady_error(fastest_rise: F64, fastest_fall: F64) -> F64 {
  var valve = handed_over(Gains { kp: 1.0, ki: 0.2 }, Options { fastest_rise, fastest_fall })
  var noise = random.new(1), flow = 20.0, total = 0.0
  for tick in 1..=72_000 {
    command = feed(edit valve, tick * 100ms, 50.0, flow + noise.float() * 4.0 - 2.0)
    flow += (command.output - flow) / 50.0
    if tick > 36_000 { total += 50.0 - flow }
  }

  total / 36_000.0
}

test "a noisy reading leaves a steady error if the speeds are unequal" {
  expect steady_error(2.0, 2.0).is_near(0.0, 0.05)
  expect steady_error(2.0, 10.0).is_near(1.2, 0.05)
  expect steady_error(10.0, 2.0).is_near(-1.2, 0.05)
}

test "with no ki, the demands are just what they'd be without speeds" (seed: u64) {
  plain = Options { derivative_filter: each(0s, 1s), offset_fade: each(none, 3s) }
  (fastest_rise, fastest_fall) = each((5.0, 10.0), (0.1, 0.1))
  table = by_load(Gains { kp: 1.0 }, Gains { kp: 11.0, kd: 10.0 })
  var slow = new_controller(table, Options { ..plain, fastest_rise, fastest_fall })
  var instant = new_controller(table, plain), rng = random.new(seed)
  for second in 0..200 {
    if rng.below(8) == 0 {
      (load, gains) = (F64(rng.below(2)) * 10.0, Gains { kp: rng.float() * 20.0, kd: rng.float() })
      slow.retune([load], gains)
      instant.retune([load], gains)
    }

    (target, measured, load) = (rng.float() * 30.0, F64(rng.below(4)) * 3.0, rng.float() * 10.0)
    late = feed(edit slow, second * 1s, target, measured, load)
    prompt = feed(edit instant, second * 1s, target, measured, load)
    expect late.demand == prompt.demand and late.parts == prompt.parts
  }
}

test "after a change of gains, an output that's catching up carries on to the same place" {
  var valve = handed_over()
  expect outputs(ask_for(edit valve, [56.0])) == [25.0]
  if each(true, false) {
    valve.retune([0.0], Gains { kp: 4.0 })
  } else {
    _ = valve.replace_schedule(fixed(Gains { kp: 4.0 }))
  }

  expect outputs(ask_for(edit valve, [56.0, 56.0, 55.0])) == [30.0, 32.0, 28.0]
}

test "after a move across the grid, an output that's catching up carries on to the same place" {
  var valve = handed_over()
  _ = valve.replace_schedule(by_load(valve_gains, Gains { kp: 4.0 }))
  for at, (load, output) in [(0.0, 25.0), (10.0, 30.0), (10.0, 32.0), (10.0, 32.0)] {
    expect feed(edit valve, (at + 1) * 1s, 56.0, 50.0, load).output == output
  }
}

test "the speeds bind in manual mode, and control carries on from as far as the output got" {
  var valve = handed_over()
  valve.set_manual(60.0)
  by_hand = ask_for(edit valve, [50.0, 50.0])
  expect outputs(by_hand) == [25.0, 30.0] and demands(by_hand) == [25.0, 30.0]
  expect at_full_speed(by_hand) == [true, true]

  valve.set_automatic()
  expect outputs(ask_for(edit valve, [50.0, 50.0, 51.0])) == [35.0, 35.0, 37.0]
  expect counts(valve) == [6, 4, 1, 0]
}

test "a takeover starts from the output, and not from the aim that it was catching up with" {
  var valve = handed_over()
  expect outputs(ask_for(edit valve, [90.0])) == [25.0]
  valve.set_manual(0.0)
  expect outputs(ask_for(edit valve, [90.0, 90.0, 90.0])) == [15.0, 5.0, 0.0]
}

test "the reach is for the longest step at most, and from a corrected time" {
  var valve = handed_over(options: Options { ..speeds, longest_step: 2s })
  if each(false, true) { valve.set_manual(80.0) }
  expect feed(edit valve, 3600s, 80.0, 50.0).output == 30.0
  expect feed(edit valve, 2s, 80.0, 50.0) fails :not_newer
  valve.correct_time(1s)
  expect feed(edit valve, 2s, 80.0, 50.0).output == 35.0
}

test "a blip that the valve can't follow leaves no offset" {
  var valve = handed_over(Gains { ..valve_gains, kd: 20.0 })
  commands = [feed(edit valve, 1s, 50.0, 49.0)] + ask_for(edit valve, [50.0, 50.0, 50.0])
  expect outputs(commands) == [25.0, 15.0, 20.0, 20.0]
  expect demands(commands) == [42.0, 0.0, 20.0, 20.0]
  expect at_full_speed(commands) == [true, true, true, false]
}

test "only the limits bind the first reading, or a fall with no speed of its own" {
  var valve = new_controller(fixed(valve_gains), Options { fastest_rise: 5.0 })
  commands = ask_for(edit valve, [90.0, 55.0]) + [feed(edit valve, 1.5s, 90.0, 50.0)]
  expect outputs(commands) == [80.0, 10.0, 12.5]
  expect at_full_speed(commands) == [false, false, true]
}

test "a fastest fall that's set alone leaves a rise instant" {
  var valve = new_controller(fixed(valve_gains), Options { fastest_fall: 10.0 })
  expect outputs(ask_for(edit valve, [55.0, 90.0, 55.0])) == [10.0, 80.0, 70.0]
}

test "a fall that just gets to a limit is at full speed, and staying there isn't" {
  var valve = handed_over()
  commands = ask_for(edit valve, [0.0, 0.0, 0.0])
  expect outputs(commands) == [10.0, 0.0, 0.0] and at_full_speed(commands) == [true, true, false]
  expect counts(valve) == [4, 4, 2, 2]
}

test "a speed that's lost in rounding only counts while it holds the output back" {
  var valve = handed_over(options: Options { fastest_rise: 1e-30, fastest_fall: 1e-30 })
  expect at_full_speed(ask_for(edit valve, [50.0, 56.0, 44.0])) == [false, true, true]
}
