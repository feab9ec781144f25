// Whole sessions of generated calls, checked against the rules and a textbook controller.

import gainloop { Command, Controller, Gains, GridPoint, Options, Schedule }
import random
import ./helpers { feed, hand_over, heater }

type UpToTen = Int where 0 <= it <= 10

// A `wait` of 0 or 1 gives an old or a repeated time.
data Input { wait: UpToTen, target: UpToTen, measured: UpToTen, load: UpToTen }

type Call =
  | reading(Input)
  | retune(Bool, UpToTen, UpToTen, UpToTen)
  | manual(UpToTen)
  | automatic
  | correct_time(UpToTen)

const tolerance = 1e-6

// One gain and its signal. `owed` is the output that a change of gains has held back.
data Term { gain: F64 = 0.0, signal: F64 = 0.0, owed: F64 = 0.0 }

fn Term.value(self) -> F64 { @gain * @signal - @owed }

// Returns how far the term moves the output. What's owed is paid as the signal shrinks, so long as
// the term then moves the way that the gain in effect calls for, and by twice that at most.
fn Term.move(edit self, gain: F64, signal: F64) -> F64 {
  due = @owed + (gain - @gain) * @signal
  share = if due == 0.0 { 0.0 } else { (signal / @signal).clamp(0.0, 1.0) }
  eager = gain * (signal - @signal) + due * (1.0 - share.powi(2))
  moved = if 0.0 < share < 1.0 { part_of(2.0 * @value() * (share - 1.0), eager) } else { eager }
  self = Term { gain, signal, owed: due * share.powi(2) + (eager - moved) }
  moved
}

// Pays this share of what's owed, and returns how far that moves the output.
fn Term.pay(edit self, share: F64) -> F64 {
  paid = @owed * share
  @owed -= paid
  paid
}

// The textbook's incremental PID, which has no jumps by construction, with NOTES.md's rules for the
// limits and the speeds. It works out each demand from the one before.
data Textbook {
  options: Options,
  time: Duration = 0s,
  measured: F64 = 0.0,
  // The last command's, which nothing but the reach depends on.
  output: F64 = 0.0,
  demand: F64 = 0.0,
  integral: F64 = 0.0,
  proportional: Term = Term {},
  derivative: Term = Term {},
  // What it takes to hold the aim still after a new kp, beyond what a steady reading would need.
  passing: F64 = 0.0,
}

fn Textbook.steady(self) -> F64 { @demand - @derivative.value() - @passing }
fn Textbook.stored(self) -> F64 { @steady() - @proportional.value() }

fn Textbook.step_to(self, time: Duration) -> F64 {
  seconds = (time - @time).float_seconds()
  min(seconds, @options.longest_step?.float_seconds() else seconds)
}

// The lowest and the highest that the speeds alone let the output get by this time.
fn Textbook.reach(self, time: Duration) -> (F64, F64) {
  (fall, rise) =
    (@options.fastest_fall else F64.infinity(), @options.fastest_rise else F64.infinity())
  (@output - fall * @step_to(time), @output + rise * @step_to(time))
}

// Returns how far the proportional, integral and derivative terms, the fade and what gives way each
// move the aim. A steady demand that's within `doubt` of a limit counts as being there.
fn Textbook.moves(
  edit self,
  time: Duration,
  target: F64,
  measured: F64,
  gains: Gains,
  doubt: F64 = 0.0,
) -> [F64; 5] {
  was = self
  (seconds, lag) = ((time - @time).float_seconds(), @options.derivative_filter.float_seconds())
  counted = @step_to(time)
  fading = @options.offset_fade.map(fade => counted / (fade.float_seconds() + counted)) else 0.0
  faded = (@integral - @stored()) * fading
  fall = (@derivative.signal * lag + (@measured - measured)) / (lag + seconds)
  p = @proportional.move(gains.kp, target - measured) + @proportional.pay(fading)
  var d = @derivative.move(gains.kd, fall)

  // What's passing goes all at once, when the rate no longer holds the aim off its limit.
  limit = if was.passing < 0.0 { 100.0 } else { 0.0 }
  is_back = (was.demand - limit) * was.passing.sign() < doubt
  is_pulling = fall * was.derivative.signal > 0.0 and @derivative.value() * was.passing > 0.0
  if fall != was.derivative.signal and (is_back or not is_pulling) {
    d -= @passing
    @passing = 0.0
  }

  is_held_off = (was.steady() - limit) * was.passing.sign() < doubt
  wanted = was.demand.clamp(0.0, 100.0) + @pulled_from(limit) - was.pulled_from(limit)
  var given = if is_held_off { @give_way(wanted - (@demand + p + d + faded)) } else { 0.0 }

  before = @demand + p + d + faded + given
  (lowest, highest) = @reach(time)
  worth = gains.ki * (target - measured) * counted
  i = part_of(worth, if worth > 0.0 { highest - before } else { lowest - before })
  room = if i > 0.0 { 100.0 - before } else { before }
  grown = i.sign() * min(i.abs(), room).clamp(0.0, 100.0)
  self = Textbook { ..self, time, measured, demand: before + grown, integral: @integral + grown }
  if is_held_off {
    undone = @give_way(-grown)
    @demand += undone
    given += undone
  }

  // What's stored beyond a limit comes off the integral first.
  wound = part_of(@integral, excess([@stored(), @demand, @steady()]))
  @demand -= wound
  @integral -= wound
  [p, i, d, faded, given]
}

// Where the rate alone would take the aim from a limit.
fn Textbook.pulled_from(self, limit: F64) -> F64 { (limit + @derivative.value()).clamp(0.0, 100.0) }

// Uses up what's passing on as much of a move as it covers, and returns that much.
fn Textbook.give_way(edit self, move: F64) -> F64 {
  given = part_of(-@passing, move)
  @passing += given
  given
}

fn part_of(whole: F64, wanted: F64) -> F64 { wanted.clamp(min(whole, 0.0), max(whole, 0.0)) }

// A manual output holds back the whole derivative term.
fn Textbook.hold(edit self, output: F64) {
  @demand = output
  @integral = 0.0
  @passing = 0.0
  @proportional.owed = 0.0
  @derivative.owed = @derivative.gain * @derivative.signal
}

// What lasts of a new kp is what a steady reading would need, which at a limit may be less than all
// of it. What's stored can't take that reading's demand any further beyond one. Whatever else it
// takes to hold the aim still comes out of the derivative term, or else is passing.
//
// On a tie, rounding may put the steady demand either at the limit or just inside it. So this
// returns both outcomes, and the controller has to follow one of them from then on.
fn Textbook.retuned(self, aim: F64, kp: F64, kp_in_place: F64) -> List<Textbook> {
  due = kp * @proportional.signal - @proportional.value()
  paid = part_of((kp_in_place - @proportional.gain) * @proportional.signal, due)
  proportional = Term { gain: kp, signal: @proportional.signal, owed: due - paid }

  steady = if @derivative.signal == 0.0 { aim } else { @steady() }
  doubt = if @derivative.signal == 0.0 { 0.0 } else { tolerance }
  unaided = @stored() + proportional.value()
  var outcomes = List<F64>()
  if steady >= 100.0 - doubt {
    outcomes.push(max(unaided, 100.0) - max(min(unaided, @stored()) - @steady(), 0.0))
  }

  if steady <= doubt {
    outcomes.push(min(unaided, 0.0) - min(max(unaided, @stored()) - @steady(), 0.0))
  }

  if -doubt < steady < 100.0 + doubt { outcomes.push_unique(steady) }

  outcomes.map(aided => {
    var book = Textbook { ..self, demand: aided + @derivative.value() + @passing, proportional }
    if @derivative.signal != 0.0 and book.demand.clamp(0.0, 100.0) != aim {
      needed = @passing + aim - book.demand
      held_back = part_of(-@derivative.value(), needed)
      book.derivative.owed -= held_back
      book.passing = needed - held_back
      book.demand = aim
    }

    book
  })
}

// Returns how far the nearest of these demands is beyond a limit, if they're all beyond the same
// one.
fn excess(demands: [F64]) -> F64 {
  max((demands.min() else 0.0) - 100.0, 0.0) + min(demands.max() else 0.0, 0.0)
}

// Drops what would by itself hold the demand beyond a limit. Returns true if some of that has been
// spared because a steady reading would need it.
fn Textbook.cut_back(edit self) -> Bool {
  whole = excess([@stored(), @demand])
  cut = excess([@stored(), @demand, @steady()])
  @demand -= cut
  cut != whole
}

fn is_free(command: Command) -> Bool { 0.0 < command.aim < 100.0 }

// Takes the step from `before` to `after`. Returns false if the textbook's has another outcome.
fn Textbook.follows(
  edit self,
  before: Command,
  after: Command,
  time: Duration,
  target: F64,
  measured: F64,
  doubt: F64,
) -> Bool {
  was_spared = @cut_back()
  was = self
  moves = @moves(time, target, measured, after.gains, doubt)
  if not after.demand.is_near(@demand, tolerance) { return false }
  if not after.parts.integral.is_near(@integral, tolerance) { return false }

  expect after.aim == after.demand.clamp(0.0, 100.0)
  moved = after.aim - before.aim
  expect moved.abs() <= moves.sum(move => move.abs()) + tolerance
  if is_free(before) and is_free(after) { expect moved.is_near(moves.sum(), tolerance) }

  // While the output is at a limit or a speed, the integral grows only to make up for the other
  // parts.
  parts = after.parts
  total = parts.proportional + parts.integral + parts.derivative + parts.offset
  expect total.is_near(after.demand, tolerance)
  if parts.integral > before.parts.integral { expect total <= after.output + tolerance }
  if parts.integral < before.parts.integral { expect total >= after.output - tolerance }

  // Nothing that's stored keeps the aim at a limit when everything present pulls it away. If the
  // offset was spared for a steady reading, the pull has to work from where that would be too.
  owed = @proportional.owed + @derivative.owed - @passing
  push = moves[0] + moves[2] + moves[3] + moves[4]
  from_steady = if was_spared { push + was.derivative.value() + was.passing } else { push }
  pulls = [parts.proportional + parts.derivative - owed + moves[3], push, from_steady, after.error]
  if pulls.all(pull => pull < -tolerance) { expect after.aim < 100.0 }
  if pulls.all(pull => pull > tolerance) { expect after.aim > 0.0 }
  true
}

test "any session keeps the rules" (calls: List<Call>) { check_session(calls, any_options()) }

fn any_options() -> Options {
  (fastest_rise, fastest_fall) =
    each<(F64?, F64?)>((none, none), (4.0, 16.0), (8.0, none), (none, 2.0))
  Options {
    derivative_filter: each(0s, 1s),
    offset_fade: each(none, 3s),
    longest_step: each(none, 1s),
    fastest_rise,
    fastest_fall,
  }
}

// Generated lists are short, and often repeat a reading, which ends the time after a change.
test "a long session keeps the rules, even if its reading never steadies" (seed: u64) {
  var rng = random.new(seed)
  calls = List.filled_by(200, _ => {
    (a, b, c, d) = (rng.below(11), rng.below(11), rng.below(11), rng.below(11))
    match rng.below(31) {
      0 => Call.manual(a)
      1..=6 => :automatic
      7..=8 => :retune(d > 5, a, b, c)
      9 => :correct_time(a)
      else => :reading(Input { wait: a, target: b, measured: c, load: d })
    }
  })

  check_session(calls, any_options(), noise: each(0.0, 0.1))
}

test "a kd that's still easing in may outweigh an error that has just turned" {
  check_session([
    :retune(false, 5, 0, 3),
    :manual(0),
    :automatic,
    :reading(Input { wait: 2, target: 0, measured: 6, load: 0 }),
    :reading(Input { wait: 2, target: 3, measured: 5, load: 1 }),
    :reading(Input { wait: 2, target: 1, measured: 3, load: 0 }),
  ])
}

test "cutting back the offset just after a retune doesn't make it larger" {
  check_session([
    :reading(Input { wait: 2, target: 5, measured: 6, load: 0 }),
    :retune(false, 2, 0, 0),
    :reading(Input { wait: 2, target: 3, measured: 5, load: 2 }),
    :retune(false, 8, 0, 3),
    :reading(Input { wait: 2, target: 6, measured: 10, load: 0 }),
  ])
}

test "a retune doesn't get the offset cut back while the output is off its limits" {
  check_session([
    :reading(Input { wait: 2, target: 0, measured: 6, load: 0 }),
    :reading(Input { wait: 4, target: 0, measured: 2, load: 0 }),
    :retune(false, 3, 0, 0),
    :reading(Input { wait: 2, target: 0, measured: 1, load: 0 }),
  ])
}

test "a retune may find the steady demand at a limit to within rounding" {
  check_session([
    :reading(Input { wait: 8, target: 8, measured: 8, load: 3 }),
    :reading(Input { wait: 3, target: 5, measured: 6, load: 3 }),
    :retune(true, 8, 5, 0),
    :reading(Input { wait: 9, target: 8, measured: 8, load: 3 }),
    :retune(false, 2, 0, 0),
    :reading(Input { wait: 2, target: 2, measured: 0, load: 3 }),
  ])
}

fn check_session(calls: [Call], options: Options = Options {}, noise: F64 = 0.0) {
  var controller = heater(options), counts = [1, 0], is_manual = false, is_retuned = false
  var textbooks: List<Textbook> = [Textbook { options }], by_hand: F64? = none
  var last = feed(edit controller, 0s, 0.0, 0.0), last_load = 0.0, at_full_speed = 0
  for at, call in calls {
    match call {
      :reading(input) => {
        time = textbooks[0].time + (input.wait - 1) * 250ms
        (target, load) = (F64(input.target) * 2.0, F64(input.load))
        measured = F64(input.measured) + noise * F64(at).sin()
        if input.wait <= 1 {
          expect feed(edit controller, time, target, measured, load) fails :not_newer
          continue
        }

        command = feed(edit controller, time, target, measured, load)
        (lowest, highest) = textbooks[0].reach(time)
        expect command.output == (by_hand else command.aim).clamp(lowest, highest)
        expect command.is_at_full_speed == (command.output == lowest or command.output == highest)
        if command.is_at_full_speed and not is_manual { at_full_speed += 1 }
        if by_hand is not none {
          expect command.demand == command.output
          textbooks.truncate(1)
          _ = textbooks[0].moves(time, target, measured, command.gains)
          textbooks[0].hold(command.output)
        } else {
          if is_retuned {
            in_place = controller.schedule.gains_at([last_load]).kp
            textbooks =
              textbooks.flat_map(book => book.retuned(last.aim, command.gains.kp, in_place))
          }

          var followed = List<Textbook>()
          for textbook in textbooks {
            for doubt in [tolerance, -tolerance] {
              var book = textbook
              if book.follows(last, command, time, target, measured, doubt) {
                followed.push_unique(book)
              }
            }
          }

          expect not followed.is_empty()
          textbooks = followed
        }

        for edit book in textbooks { book.output = command.output }
        is_retuned = false
        if not is_manual { by_hand = none }
        counts[if input.load < 5 { 0 } else { 1 }] += 1
        last = command
        last_load = load
      }
      :retune(is_heavy, kp, ki, kd) => {
        gains = Gains { kp: F64(kp * kp), ki: F64(ki) / 5.0, kd: F64(kd) }
        controller.retune([if is_heavy { 10.0 } else { 0.0 }], gains)
        is_retuned = true
      }
      :manual(tenths) => {
        controller.set_manual(F64(tenths) * 10.0)
        by_hand = F64(tenths) * 10.0
        is_manual = true
      }
      :automatic => {
        controller.set_automatic()
        is_manual = false
      }
      :correct_time(mark) => {
        time = (mark - 5).pow(11) * 1s  // Up to a year and a half either side of the start.
        controller.correct_time(time)
        for edit book in textbooks { book.time = time }
        expect controller.last_command() == last
      }
    }
  }

  expect controller.regions().map(region => region.readings) == counts
  expect controller.regions().sum(region => region.score?.readings_at_full_speed else 0)
    == at_full_speed
}

table Extreme | value: F64 {
  lowest      | -1e100
  zero        | 0.0
  tiniest     | 5e-324
  one         | 1.0
  highest     | 1e100
}

data WildCall { numbers: [Extreme; 6], is_slow: Bool, is_handover: Bool }

test "the largest and smallest numbers never overflow" (calls: List<WildCall>, is_smoothed: Bool) {
  high = each(1.0, 1e100)
  gains = Gains { kp: 1e100, ki: -1e100, kd: 1e100 }
  schedule = Schedule([-1e100, 0.0, 5e-324, 1e100].map(at => GridPoint { conditions: [at], gains }))
  speeds = Options { fastest_rise: each(none, 5e-324, 1e100), fastest_fall: each(none, 1.0, 1e100) }
  smoothing = Options { ..speeds, derivative_filter: 1us, offset_fade: 1h }
  var controller = Controller(schedule, -high, high, if is_smoothed { smoothing } else { speeds })
  var time = 0s
  for call in calls {
    [target, measured, load, kp, ki, kd] = call.numbers
    controller.retune([0.0], Gains { kp: kp.value, ki: ki.value, kd: kd.value })
    if call.is_handover { hand_over(edit controller, high) }

    time += if call.is_slow { 10_000h } else { 1us }
    expect feed(edit controller, time, target.value, measured.value, load.value).output.abs()
      <= high
  }

  expect controller.worst_regions().all(region => region.score?.rms_error.is_finite() == true)
}

// A sensor's fault, which reads as plus or minus 10 to this power.
data Glitch { is_negative: Bool, power: Int } where 0 <= power < 100

test "a loop that's scheduled on its own reading recovers from wild ones" (glitches: List<Glitch>) {
  var controller = heater(Options { derivative_filter: each(0s, 1s) }), level = 0.0
  for second in 0..glitches.size + 800 {
    var measured = level
    if glitches.get(second - 50) is some(glitch) {
      measured = F64(10.0).powi(glitch.power) * if glitch.is_negative { -1.0 } else { 1.0 }
    }

    command = feed(edit controller, second * 1s, 6.0, measured, measured)
    level += (command.output / 5.0 - level) / 5.0
  }

  expect level.is_near(6.0, 0.01)
}
