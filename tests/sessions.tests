// Whole sessions of generated calls, checked against the rules and the model in textbook.tests.

import gainloop { Command, Gains, Options }
import random
import ./helpers { feed, heater }
import ./textbook { Textbook, tolerance }

type UpToTen = Int where 0 <= it <= 10

// A `wait` of 0 or 1 gives an old or a repeated time.
data Input { wait: UpToTen, target: UpToTen, measured: UpToTen, load: UpToTen }

type Call =
  | reading(Input)
  | retune(Bool, UpToTen, UpToTen, UpToTen)
  | manual(UpToTen)
  | automatic
  | correct_time(UpToTen)

fn check_session(calls: [Call], options: Options = Options {}, noise: F64 = 0.0) {
  var controller = heater(options), counts = [1, 0], is_manual = false, is_retuned = false
  var textbooks: List<Textbook> = [Textbook { options }], by_hand: F64? = none
  var last = feed(edit controller, 0s, 0.0, 0.0), last_load = 0.0, at_full_speed = 0
  for at, call in calls {
    match call {
      :reading(input) => {
        time = textbooks[0].time + (input.wait - 1) * 250ms
        (target, load) = (F64(input.target) * 2.0, F64(input.load))
        measured = F64(input.measured) + noise * F64(at).sin()
        if input.wait <= 1 {
          expect feed(edit controller, time, target, measured, load) fails :not_newer
          continue
        }

        command = feed(edit controller, time, target, measured, load)
        (lowest, highest) = textbooks[0].reach(time)
        expect command.output == (by_hand else command.aim).clamp(lowest, highest)
        expect command.is_at_full_speed == (command.output == lowest or command.output == highest)
        if command.is_at_full_speed and not is_manual { at_full_speed += 1 }
        if by_hand is not none {
          expect command.demand == command.output
          textbooks.truncate(1)
          _ = textbooks[0].advance(time, target, measured, command.gains)
          textbooks[0].hold(command.output)
        } else {
          if is_retuned {
            in_place = controller.schedule.gains_at([last_load]).kp
            textbooks =
              textbooks.flat_map(book => book.retuned(last.aim, command.gains.kp, in_place))
          }

          var followed = List<Textbook>()
          for textbook in textbooks {
            for doubt in [tolerance, -tolerance] {
              var book = textbook
              if book.follows(last, command, time, target, measured, doubt) {
                followed.push_unique(book)
              }
            }
          }

          expect not followed.is_empty()
          textbooks = followed
        }

        for edit book in textbooks { book.output = command.output }
        is_retuned = false
        if not is_manual { by_hand = none }
        counts[if input.load < 5 { 0 } else { 1 }] += 1
        last = command
        last_load = load
      }
      :retune(is_heavy, kp, ki, kd) => {
        gains = Gains { kp: F64(kp * kp), ki: F64(ki) / 5.0, kd: F64(kd) }
        controller.retune([if is_heavy { 10.0 } else { 0.0 }], gains)
        is_retuned = true
      }
      :manual(tenths) => {
        controller.set_manual(F64(tenths) * 10.0)
        by_hand = F64(tenths) * 10.0
        is_manual = true
      }
      :automatic => {
        controller.set_automatic()
        is_manual = false
      }
      :correct_time(mark) => {
        time = (mark - 5).pow(11) * 1s  // Up to a year and a half either side of the start.
        controller.correct_time(time)
        for edit book in textbooks { book.time = time }
        expect controller.last_command() == last
      }
    }
  }

  expect controller.regions().map(region => region.readings) == counts
  expect controller.regions().sum(region => region.score?.readings_at_full_speed else 0)
    == at_full_speed
}

// Takes the step from `before` to `after`. Returns false if the textbook's has another outcome.
fn Textbook.follows(
  edit self,
  before: Command,
  after: Command,
  time: Duration,
  target: F64,
  measured: F64,
  doubt: F64,
) -> Bool {
  was_spared = @cut_back()
  was = self
  moves = @advance(time, target, measured, after.gains, doubt)
  if not after.demand.is_near(@demand, tolerance) { return false }
  if not after.parts.integral.is_near(@integral, tolerance) { return false }

  expect after.aim == after.demand.clamp(0.0, 100.0)
  moved = after.aim - before.aim
  expect moved.abs() <= moves.all().sum(move => move.abs()) + tolerance
  if is_free(before) and is_free(after) { expect moved.is_near(moves.all().sum(), tolerance) }

  // While the output is at a limit or a speed, the integral grows only to make up for the other
  // parts.
  parts = after.parts
  total = parts.proportional + parts.integral + parts.derivative + parts.offset
  expect total.is_near(after.demand, tolerance)
  if parts.integral > before.parts.integral { expect total <= after.output + tolerance }
  if parts.integral < before.parts.integral { expect total >= after.output - tolerance }

  // Nothing that's stored keeps the aim at a limit when everything present pulls it away. If the
  // offset was spared for a steady reading, the pull has to work from where that would be too.
  owed = @proportional.owed + @derivative.owed - @passing
  push = moves.proportional + moves.derivative + moves.faded + moves.given_way
  from_steady = if was_spared { push + was.derivative.value() + was.passing } else { push }
  pulls = [
    parts.proportional + parts.derivative - owed + moves.faded,
    push,
    from_steady,
    after.error,
  ]
  if pulls.all(pull => pull < -tolerance) { expect after.aim < 100.0 }
  if pulls.all(pull => pull > tolerance) { expect after.aim > 0.0 }
  true
}

fn is_free(command: Command) -> Bool { 0.0 < command.aim < 100.0 }

fn any_options() -> Options {
  (fastest_rise, fastest_fall) =
    each<(F64?, F64?)>((none, none), (4.0, 16.0), (8.0, none), (none, 2.0))
  Options {
    derivative_filter: each(0s, 1s),
    offset_fade: each(none, 3s),
    longest_step: each(none, 1s),
    fastest_rise,
    fastest_fall,
  }
}

test "any session keeps the rules" (calls: List<Call>) { check_session(calls, any_options()) }

// Generated lists are short, and often repeat a reading, which ends the time after a change.
test "a long session keeps the rules, even if its reading never steadies" (seed: u64) {
  var rng = random.new(seed)
  calls = List.filled_by(200, _ => {
    (a, b, c, d) = (rng.below(11), rng.below(11), rng.below(11), rng.below(11))
    match rng.below(31) {
      0 => Call.manual(a)
      1..=6 => :automatic
      7..=8 => :retune(d > 5, a, b, c)
      9 => :correct_time(a)
      else => :reading(Input { wait: a, target: b, measured: c, load: d })
    }
  })

  check_session(calls, any_options(), noise: each(0.0, 0.1))
}

test "a kd that's still easing in may outweigh an error that has just turned" {
  check_session([
    :retune(false, 5, 0, 3),
    :manual(0),
    :automatic,
    :reading(Input { wait: 2, target: 0, measured: 6, load: 0 }),
    :reading(Input { wait: 2, target: 3, measured: 5, load: 1 }),
    :reading(Input { wait: 2, target: 1, measured: 3, load: 0 }),
  ])
}

test "cutting back the offset just after a retune doesn't make it larger" {
  check_session([
    :reading(Input { wait: 2, target: 5, measured: 6, load: 0 }),
    :retune(false, 2, 0, 0),
    :reading(Input { wait: 2, target: 3, measured: 5, load: 2 }),
    :retune(false, 8, 0, 3),
    :reading(Input { wait: 2, target: 6, measured: 10, load: 0 }),
  ])
}

test "a retune doesn't get the offset cut back while the output is off its limits" {
  check_session([
    :reading(Input { wait: 2, target: 0, measured: 6, load: 0 }),
    :reading(Input { wait: 4, target: 0, measured: 2, load: 0 }),
    :retune(false, 3, 0, 0),
    :reading(Input { wait: 2, target: 0, measured: 1, load: 0 }),
  ])
}

test "a retune may find the steady demand at a limit to within rounding" {
  check_session([
    :reading(Input { wait: 8, target: 8, measured: 8, load: 3 }),
    :reading(Input { wait: 3, target: 5, measured: 6, load: 3 }),
    :retune(true, 8, 5, 0),
    :reading(Input { wait: 9, target: 8, measured: 8, load: 3 }),
    :retune(false, 2, 0, 0),
    :reading(Input { wait: 2, target: 2, measured: 0, load: 3 }),
  ])
}
