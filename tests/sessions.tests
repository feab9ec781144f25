// Whole sessions of generated calls, checked against the rules and a textbook controller.

import gainloop { Command, Controller, Gains, GridPoint, Options, Schedule }
import ./helpers { feed, heater }

type Small = Int where 0 <= it <= 10

// A `wait` of 0 or 1 gives an old or a repeated time.
data Input { wait: Small, target: Small, measured: Small, load: Small }
type Call = reading(Input) | retune(Bool, Small, Small, Small) | manual(Small) | automatic

const rounding = 1e-6

// One gain and its signal. `owed` is the output that a change of gains has held back.
data Term { gain: F64 = 0.0, signal: F64 = 0.0, owed: F64 = 0.0 }

fn Term.value(self) -> F64 { @gain * @signal - @owed }

// Returns how far the term moves the output. What's owed is paid as the signal shrinks, unless
// it's written off, as the proportional term's is by a retune.
fn Term.move(edit self, gain: F64, signal: F64, is_written_off: Bool = false) -> F64 {
  due = if is_written_off { 0.0 } else { @owed + (gain - @gain) * @signal }
  owed = if due == 0.0 { 0.0 } else { due * (signal / @signal).clamp(0.0, 1.0).powi(2) }
  moved = gain * (signal - @signal) + (due - owed)
  self = Term { gain, signal, owed }
  moved
}

// The textbook's incremental PID, which has no jumps by construction. Only a retune sees its
// limits.
data Textbook {
  time: Duration = 0s,
  measured: F64 = 0.0,
  proportional: Term = Term {},
  derivative: Term = Term {},
  is_written_off: Bool = false,
  // Whether the reading has been changing ever since a handover or a retune.
  is_unsettled: Bool = false,
  // What the derivative term may or may not owe, after a retune that rounding decided.
  doubt: Term = Term {},
}

// Returns how far the proportional, integral and derivative terms each move the output.
fn Textbook.moves(edit self, time: Duration, target: F64, measured: F64, gains: Gains) -> [F64; 3] {
  seconds = (time - @time).float_seconds()
  moves = [
    @proportional.move(gains.kp, target - measured, @is_written_off),
    gains.ki * (target - measured) * seconds,
    @derivative.move(gains.kd, (@measured - measured) / seconds),
  ]

  _ = @doubt.move(0.0, @derivative.signal)
  is_unsettled = @is_unsettled and measured != @measured
  self = Textbook { ..self, time, measured, is_written_off: false, is_unsettled }
  moves
}

// A manual output holds back the whole derivative term.
fn Textbook.hold(edit self) {
  @proportional.owed = 0.0
  @doubt.owed = 0.0
  @derivative.owed = @derivative.gain * @derivative.signal
  @is_unsettled = @derivative.signal != 0.0
}

// What lasts of a new kp is what a steady reading would need, which at a limit may be less than all
// of it. Whatever else it takes to hold the output still goes with the derivative term.
fn Textbook.retune(edit self, before: Command, kp: F64) {
  if @derivative.signal == 0.0 { return }
  steady = before.demand - @derivative.value()
  unaided = steady + kp * @proportional.signal - @proportional.value()
  var aided = steady
  if steady >= 100.0 - rounding { aided = max(unaided, 100.0) }
  if steady <= rounding { aided = min(unaided, 0.0) }

  // On a tie, rounding may put the steady demand either at the limit or just inside it.
  if steady.is_near(0.0, rounding) or steady.is_near(100.0, rounding) {
    @doubt.owed += (aided - steady).abs()
  }

  demand = aided + @derivative.value()
  if demand.clamp(0.0, 100.0) != before.output { @derivative.owed += demand - before.output }
  @is_unsettled = true
}

fn is_free(command: Command) -> Bool { 0.0 < command.output < 100.0 }

// `was` and `now` are the textbook before and after it made its `moves`.
fn expect_automatic_step(
  before: Command,
  after: Command,
  moves: [F64; 3],
  was: Textbook,
  now: Textbook,
) {
  moved = after.output - before.output
  slack = rounding + was.doubt.owed
  expect moved.abs() <= moves.sum(move => move.abs()) + slack
  if is_free(before) and is_free(after) { expect moved.is_near(moves.sum(), slack) }

  // While the output stays at a limit, the integral grows only to make up for the other parts.
  parts = after.parts
  total = parts.proportional + parts.integral + parts.derivative + parts.offset
  expect total.is_near(after.demand, rounding)
  if parts.integral > before.parts.integral { expect total <= 100.0 + rounding }
  if parts.integral < before.parts.integral { expect total >= -rounding }

  // Nothing that's stored keeps the output at a limit when everything present pulls it away. While
  // the reading is unsettled, that has to hold from where a steady one would have had the output
  // too.
  owed = now.proportional.owed + now.derivative.owed
  push = moves[0] + moves[2]
  from_steady = if was.is_unsettled { push + was.derivative.value() } else { push }
  pulls = [parts.proportional + parts.derivative - owed, push, from_steady, after.error]
  if pulls.all(pull => pull < -slack) { expect after.output < 100.0 }
  if pulls.all(pull => pull > slack) { expect after.output > 0.0 }
}

test "any session keeps the rules" (calls: List<Call>) { check_session(calls) }

test "a kd that's still easing in may outweigh an error that has just turned" {
  check_session([
    :retune(false, 5, 0, 3),
    :manual(0),
    :automatic,
    :reading(Input { wait: 2, target: 0, measured: 6, load: 0 }),
    :reading(Input { wait: 2, target: 3, measured: 5, load: 1 }),
    :reading(Input { wait: 2, target: 1, measured: 3, load: 0 }),
  ])
}

test "cutting back the offset just after a retune doesn't make it larger" {
  check_session([
    :reading(Input { wait: 2, target: 5, measured: 6, load: 0 }),
    :retune(false, 2, 0, 0),
    :reading(Input { wait: 2, target: 3, measured: 5, load: 2 }),
    :retune(false, 8, 0, 3),
    :reading(Input { wait: 2, target: 6, measured: 10, load: 0 }),
  ])
}

test "a retune doesn't get the offset cut back while the output is off its limits" {
  check_session([
    :reading(Input { wait: 2, target: 0, measured: 6, load: 0 }),
    :reading(Input { wait: 4, target: 0, measured: 2, load: 0 }),
    :retune(false, 3, 0, 0),
    :reading(Input { wait: 2, target: 0, measured: 1, load: 0 }),
  ])
}

test "a retune may find the steady demand at a limit to within rounding" {
  check_session([
    :reading(Input { wait: 8, target: 8, measured: 8, load: 3 }),
    :reading(Input { wait: 3, target: 5, measured: 6, load: 3 }),
    :retune(true, 8, 5, 0),
    :reading(Input { wait: 9, target: 8, measured: 8, load: 3 }),
    :retune(false, 2, 0, 0),
    :reading(Input { wait: 2, target: 2, measured: 0, load: 3 }),
  ])
}

fn check_session(calls: [Call]) {
  var controller = heater(), textbook = Textbook {}, counts = [1, 0], is_manual = false
  var by_hand: F64? = none
  var last = feed(edit controller, 0s, 0.0, 0.0)
  for call in calls {
    match call {
      :reading(input) => {
        time = textbook.time + (input.wait - 1) * 250ms
        (target, measured, load) = (F64(input.target) * 2.0, F64(input.measured), F64(input.load))
        if input.wait <= 1 {
          expect feed(edit controller, time, target, measured, load) fails :not_newer
          continue
        }

        command = feed(edit controller, time, target, measured, load)
        if textbook.is_written_off { textbook.retune(last, command.gains.kp) }
        was = textbook
        moves = textbook.moves(time, target, measured, command.gains)
        if by_hand is some(output) {
          expect command.output == output
          textbook.hold()
        } else {
          expect_automatic_step(last, command, moves, was, textbook)
        }

        if not is_manual { by_hand = none }
        counts[if input.load < 5 { 0 } else { 1 }] += 1
        last = command
      }
      :retune(is_heavy, kp, ki, kd) => {
        gains = Gains { kp: F64(kp * kp), ki: F64(ki) / 5.0, kd: F64(kd) }
        controller.retune([if is_heavy { 10.0 } else { 0.0 }], gains)
        textbook.is_written_off = true
      }
      :manual(tenths) => {
        controller.set_manual(F64(tenths) * 10.0)
        by_hand = F64(tenths) * 10.0
        is_manual = true
      }
      :automatic => {
        controller.set_automatic()
        is_manual = false
      }
    }
  }

  expect controller.regions().map(region => region.readings) == counts
}

table Extreme | value: F64 {
  lowest      | -1e100
  zero        | 0.0
  tiniest     | 5e-324
  one         | 1.0
  highest     | 1e100
}

data WildCall { numbers: [Extreme; 6], is_slow: Bool, is_handover: Bool }

test "the largest and smallest numbers never overflow" (calls: List<WildCall>, is_smoothed: Bool) {
  high = each(1.0, 1e100)
  gains = Gains { kp: 1e100, ki: -1e100, kd: 1e100 }
  schedule = Schedule([-1e100, 0.0, 5e-324, 1e100].map(at => GridPoint { conditions: [at], gains }))
  smoothing = Options { derivative_filter: 1us, offset_fade: 1h }
  var controller =
    Controller(schedule, -high, high, if is_smoothed { smoothing } else { Options {} })
  var time = 0s
  for call in calls {
    [target, measured, load, kp, ki, kd] = call.numbers
    controller.retune([0.0], Gains { kp: kp.value, ki: ki.value, kd: kd.value })
    if call.is_handover {
      controller.set_manual(high)
      controller.set_automatic()
    }

    time += if call.is_slow { 10_000h } else { 1us }
    expect feed(edit controller, time, target.value, measured.value, load.value).output.abs()
      <= high
  }

  expect controller.worst_regions().all(region => region.score?.rms_error.is_finite() == true)
}

// A sensor's fault, which reads as plus or minus 10 to this power.
data Glitch { is_negative: Bool, power: Int } where 0 <= power < 100

test "a loop that's scheduled on its own reading recovers from wild ones" (glitches: List<Glitch>) {
  var controller = heater(Options { derivative_filter: each(0s, 1s) }), level = 0.0
  for second in 0..glitches.size + 800 {
    var measured = level
    if glitches.get(second - 50) is some(glitch) {
      measured = F64(10.0).powi(glitch.power) * if glitch.is_negative { -1.0 } else { 1.0 }
    }

    command = feed(edit controller, second * 1s, 6.0, measured, measured)
    level += (command.output / 5.0 - level) / 5.0
  }

  expect level.is_near(6.0, 0.01)
}
