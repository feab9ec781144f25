// Whole sessions of generated calls, checked against the rules and a textbook controller.

import gainloop { Command, Controller, Gains, GridPoint, Options, Schedule }
import ./helpers { feed, heater }

type Small = Int where 0 <= it <= 10

// A `wait` of 0 or 1 gives an old or a repeated time.
data Input { wait: Small, target: Small, measured: Small, load: Small }
type Call = reading(Input) | retune(Bool, Small, Small, Small) | manual(Small) | automatic

const rounding = 1e-6

// One gain and its signal. `owed` is the output that a change of gains has held back.
data Term { gain: F64 = 0.0, signal: F64 = 0.0, owed: F64 = 0.0 }

// Returns how far the term moves the output. What's owed is paid as the signal shrinks, unless
// it's written off, as the proportional term's is by a retune.
fn Term.move(edit self, gain: F64, signal: F64, is_written_off: Bool = false) -> F64 {
  due = if is_written_off { 0.0 } else { @owed + (gain - @gain) * @signal }
  owed = if due == 0.0 { 0.0 } else { due * (signal / @signal).clamp(0.0, 1.0).powi(2) }
  moved = gain * (signal - @signal) + (due - owed)
  self = Term { gain, signal, owed }
  moved
}

// The textbook's incremental PID, which has no jumps by construction, and no limits.
data Textbook {
  time: Duration = 0s,
  measured: F64 = 0.0,
  proportional: Term = Term {},
  derivative: Term = Term {},
  is_written_off: Bool = false,
}

// Returns how far the proportional, integral and derivative terms each move the output.
fn Textbook.moves(edit self, time: Duration, target: F64, measured: F64, gains: Gains) -> [F64; 3] {
  seconds = (time - @time).float_seconds()
  moves = [
    @proportional.move(gains.kp, target - measured, @is_written_off),
    gains.ki * (target - measured) * seconds,
    @derivative.move(gains.kd, (@measured - measured) / seconds),
  ]

  self = Textbook { ..self, time, measured, is_written_off: false }
  moves
}

// A manual output holds back the whole derivative term.
fn Textbook.hold(edit self) {
  @proportional.owed = 0.0
  @derivative.owed = @derivative.gain * @derivative.signal
}

fn is_free(command: Command) -> Bool { 0.0 < command.output < 100.0 }

fn expect_automatic_step(before: Command, after: Command, moves: [F64; 3], owed: F64) {
  moved = after.output - before.output
  expect moved.abs() <= moves.sum(move => move.abs()) + rounding
  if is_free(before) and is_free(after) { expect moved.is_near(moves.sum(), rounding) }

  // While the output stays at a limit, the integral grows only to make up for the other parts.
  parts = after.parts
  total = parts.proportional + parts.integral + parts.derivative + parts.offset
  expect total.is_near(after.demand, rounding)
  if parts.integral > before.parts.integral { expect total <= 100.0 + rounding }
  if parts.integral < before.parts.integral { expect total >= -rounding }

  // Nothing that's stored keeps the output at a limit when everything present pulls it away.
  pulls = [parts.proportional + parts.derivative - owed, moves[0] + moves[2], after.error]
  if pulls.all(pull => pull < -rounding) { expect after.output < 100.0 }
  if pulls.all(pull => pull > rounding) { expect after.output > 0.0 }
}

test "any session keeps the rules" (calls: List<Call>) { check_session(calls) }

test "a kd that's still easing in may outweigh an error that has just turned" {
  check_session([
    :retune(false, 5, 0, 3),
    :manual(0),
    :automatic,
    :reading(Input { wait: 2, target: 0, measured: 6, load: 0 }),
    :reading(Input { wait: 2, target: 3, measured: 5, load: 1 }),
    :reading(Input { wait: 2, target: 1, measured: 3, load: 0 }),
  ])
}

fn check_session(calls: [Call]) {
  var controller = heater(), textbook = Textbook {}, counts = [1, 0], is_manual = false
  var by_hand: F64? = none
  var last = feed(edit controller, 0s, 0.0, 0.0)
  for call in calls {
    match call {
      :reading(input) => {
        time = textbook.time + (input.wait - 1) * 250ms
        (target, measured, load) = (F64(input.target) * 2.0, F64(input.measured), F64(input.load))
        if input.wait <= 1 {
          expect feed(edit controller, time, target, measured, load) fails :not_newer
          continue
        }

        command = feed(edit controller, time, target, measured, load)
        moves = textbook.moves(time, target, measured, command.gains)
        if by_hand is some(output) {
          expect command.output == output
          textbook.hold()
        } else {
          owed = textbook.proportional.owed + textbook.derivative.owed
          expect_automatic_step(last, command, moves, owed)
        }

        if not is_manual { by_hand = none }
        counts[if input.load < 5 { 0 } else { 1 }] += 1
        last = command
      }
      :retune(is_heavy, kp, ki, kd) => {
        gains = Gains { kp: F64(kp * kp), ki: F64(ki) / 5.0, kd: F64(kd) }
        controller.retune([if is_heavy { 10.0 } else { 0.0 }], gains)
        textbook.is_written_off = true
      }
      :manual(tenths) => {
        controller.set_manual(F64(tenths) * 10.0)
        by_hand = F64(tenths) * 10.0
        is_manual = true
      }
      :automatic => {
        controller.set_automatic()
        is_manual = false
      }
    }
  }

  expect controller.regions().map(region => region.readings) == counts
}

table Extreme | value: F64 {
  lowest      | -1e100
  zero        | 0.0
  tiniest     | 5e-324
  one         | 1.0
  highest     | 1e100
}

data WildCall { numbers: [Extreme; 6], is_slow: Bool, is_handover: Bool }

test "the largest and smallest numbers never overflow" (calls: List<WildCall>, is_smoothed: Bool) {
  high = each(1.0, 1e100)
  gains = Gains { kp: 1e100, ki: -1e100, kd: 1e100 }
  schedule = Schedule([-1e100, 0.0, 5e-324, 1e100].map(at => GridPoint { conditions: [at], gains }))
  smoothing = Options { derivative_filter: 1us, offset_fade: 1h }
  var controller =
    Controller(schedule, -high, high, if is_smoothed { smoothing } else { Options {} })
  var time = 0s
  for call in calls {
    [target, measured, load, kp, ki, kd] = call.numbers
    controller.retune([0.0], Gains { kp: kp.value, ki: ki.value, kd: kd.value })
    if call.is_handover {
      controller.set_manual(high)
      controller.set_automatic()
    }

    time += if call.is_slow { 10_000h } else { 1us }
    expect feed(edit controller, time, target.value, measured.value, load.value).output.abs()
      <= high
  }

  expect controller.worst_regions().all(region => region.score?.rms_error.is_finite() == true)
}

// A sensor's fault, which reads as plus or minus 10 to this power.
data Glitch { is_negative: Bool, power: Int } where 0 <= power < 100

test "a loop that's scheduled on its own reading recovers from wild ones" (glitches: List<Glitch>) {
  var controller = heater(Options { derivative_filter: each(0s, 1s) }), level = 0.0
  for second in 0..glitches.size + 800 {
    var measured = level
    if glitches.get(second - 50) is some(glitch) {
      measured = F64(10.0).powi(glitch.power) * if glitch.is_negative { -1.0 } else { 1.0 }
    }

    command = feed(edit controller, second * 1s, 6.0, measured, measured)
    level += (command.output / 5.0 - level) / 5.0
  }

  expect level.is_near(6.0, 0.01)
}
