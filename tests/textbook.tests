// A model of the control law, for sessions.tests to compare the controller with. It's written from
// the rules, and has to share no code with the law.

import gainloop { Gains, Options }

pub const tolerance = 1e-6

// One gain and its signal. `owed` is the output that a change of gains has held back.
pub data Term { gain: F64 = 0.0, signal: F64 = 0.0, owed: F64 = 0.0 }

pub fn Term.value(self) -> F64 { @gain * @signal - @owed }

// Returns how far the term moves the output. What's owed is paid as the signal shrinks, so long as
// the term then moves the way that the gain in effect calls for, and by twice that at most.
fn Term.move(edit self, gain: F64, signal: F64) -> F64 {
  due = @owed + (gain - @gain) * @signal
  share = if due == 0.0 { 0.0 } else { (signal / @signal).clamp(0.0, 1.0) }
  eager = gain * (signal - @signal) + due * (1.0 - share.powi(2))
  moved = if 0.0 < share < 1.0 { part_of(2.0 * @value() * (share - 1.0), eager) } else { eager }
  self = Term { gain, signal, owed: due * share.powi(2) + (eager - moved) }
  moved
}

// Pays this share of what's owed, and returns how far that moves the output.
fn Term.pay(edit self, share: F64) -> F64 {
  paid = @owed * share
  @owed -= paid
  paid
}

// The textbook's incremental PID, which has no jumps by construction, with NOTES.md's rules for the
// limits and the speeds. It works out each demand from the one before.
pub data Textbook {
  options: Options,
  time: Duration = 0s,
  measured: F64 = 0.0,
  // The last command's, which nothing but the reach depends on.
  output: F64 = 0.0,
  demand: F64 = 0.0,
  integral: F64 = 0.0,
  proportional: Term = Term {},
  derivative: Term = Term {},
  // What it takes to hold the aim still after a new kp, beyond what a steady reading would need.
  passing: F64 = 0.0,
}

fn Textbook.steady(self) -> F64 { @demand - @derivative.value() - @passing }
fn Textbook.stored(self) -> F64 { @steady() - @proportional.value() }

fn Textbook.step_to(self, time: Duration) -> F64 {
  seconds = (time - @time).float_seconds()
  min(seconds, @options.longest_step?.float_seconds() else seconds)
}

// The lowest and the highest that the speeds alone let the output get by this time.
pub fn Textbook.reach(self, time: Duration) -> (F64, F64) {
  (fall, rise) =
    (@options.fastest_fall else F64.infinity(), @options.fastest_rise else F64.infinity())
  (@output - fall * @step_to(time), @output + rise * @step_to(time))
}

// How far each cause moves the aim at one reading.
pub data Moves { proportional: F64, integral: F64, derivative: F64, faded: F64, given_way: F64 }

pub fn Moves.all(self) -> [F64; 5] { [@proportional, @integral, @derivative, @faded, @given_way] }

// Takes in a reading. A steady demand that's within `doubt` of a limit counts as being there.
pub fn Textbook.advance(
  edit self,
  time: Duration,
  target: F64,
  measured: F64,
  gains: Gains,
  doubt: F64 = 0.0,
) -> Moves {
  was = self
  (seconds, lag) = ((time - @time).float_seconds(), @options.derivative_filter.float_seconds())
  counted = @step_to(time)
  fading = @options.offset_fade.map(fade => counted / (fade.float_seconds() + counted)) else 0.0
  faded = (@integral - @stored()) * fading
  fall = (@derivative.signal * lag + (@measured - measured)) / (lag + seconds)
  p = @proportional.move(gains.kp, target - measured) + @proportional.pay(fading)
  var d = @derivative.move(gains.kd, fall)

  // What's passing goes all at once, when the rate no longer holds the aim off its limit.
  limit = if was.passing < 0.0 { 100.0 } else { 0.0 }
  is_back = (was.demand - limit) * was.passing.sign() < doubt
  is_pulling = fall * was.derivative.signal > 0.0 and @derivative.value() * was.passing > 0.0
  if fall != was.derivative.signal and (is_back or not is_pulling) {
    d -= @passing
    @passing = 0.0
  }

  is_held_off = (was.steady() - limit) * was.passing.sign() < doubt
  wanted = was.demand.clamp(0.0, 100.0) + @pulled_from(limit) - was.pulled_from(limit)
  var given = if is_held_off { @give_way(wanted - (@demand + p + d + faded)) } else { 0.0 }

  before = @demand + p + d + faded + given
  (lowest, highest) = @reach(time)
  worth = gains.ki * (target - measured) * counted
  i = part_of(worth, if worth > 0.0 { highest - before } else { lowest - before })
  room = if i > 0.0 { 100.0 - before } else { before }
  grown = i.sign() * min(i.abs(), room).clamp(0.0, 100.0)
  self = Textbook { ..self, time, measured, demand: before + grown, integral: @integral + grown }
  if is_held_off {
    undone = @give_way(-grown)
    @demand += undone
    given += undone
  }

  // What's stored beyond a limit comes off the integral first.
  wound = part_of(@integral, excess([@stored(), @demand, @steady()]))
  @demand -= wound
  @integral -= wound
  Moves { proportional: p, integral: i, derivative: d, faded, given_way: given }
}

// Where the rate alone would take the aim from a limit.
fn Textbook.pulled_from(self, limit: F64) -> F64 { (limit + @derivative.value()).clamp(0.0, 100.0) }

// Uses up what's passing on as much of a move as it covers, and returns that much.
fn Textbook.give_way(edit self, move: F64) -> F64 {
  given = part_of(-@passing, move)
  @passing += given
  given
}

fn part_of(whole: F64, wanted: F64) -> F64 { wanted.clamp(min(whole, 0.0), max(whole, 0.0)) }

// A manual output holds back the whole derivative term.
pub fn Textbook.hold(edit self, output: F64) {
  @demand = output
  @integral = 0.0
  @passing = 0.0
  @proportional.owed = 0.0
  @derivative.owed = @derivative.gain * @derivative.signal
}

// What lasts of a new kp is what a steady reading would need, which at a limit may be less than all
// of it. What's stored can't take that reading's demand any further beyond one. Whatever else it
// takes to hold the aim still comes out of the derivative term, or else is passing.
//
// On a tie, rounding may put the steady demand either at the limit or just inside it. So this
// returns both outcomes, and the controller has to follow one of them from then on.
pub fn Textbook.retuned(self, aim: F64, kp: F64, kp_in_place: F64) -> List<Textbook> {
  due = kp * @proportional.signal - @proportional.value()
  paid = part_of((kp_in_place - @proportional.gain) * @proportional.signal, due)
  proportional = Term { gain: kp, signal: @proportional.signal, owed: due - paid }

  steady = if @derivative.signal == 0.0 { aim } else { @steady() }
  doubt = if @derivative.signal == 0.0 { 0.0 } else { tolerance }
  unaided = @stored() + proportional.value()
  var outcomes = List<F64>()
  if steady >= 100.0 - doubt {
    outcomes.push(max(unaided, 100.0) - max(min(unaided, @stored()) - @steady(), 0.0))
  }

  if steady <= doubt {
    outcomes.push(min(unaided, 0.0) - min(max(unaided, @stored()) - @steady(), 0.0))
  }

  if -doubt < steady < 100.0 + doubt { outcomes.push_unique(steady) }

  outcomes.map(aided => {
    var book = Textbook { ..self, demand: aided + @derivative.value() + @passing, proportional }
    if @derivative.signal != 0.0 and book.demand.clamp(0.0, 100.0) != aim {
      needed = @passing + aim - book.demand
      held_back = part_of(-@derivative.value(), needed)
      book.derivative.owed -= held_back
      book.passing = needed - held_back
      book.demand = aim
    }

    book
  })
}

// Returns how far the nearest of these demands is beyond a limit, if they're all beyond the same
// one.
fn excess(demands: [F64]) -> F64 {
  max((demands.min() else 0.0) - 100.0, 0.0) + min(demands.max() else 0.0, 0.0)
}

// Drops what would by itself hold the demand beyond a limit. Returns true if some of that has been
// spared because a steady reading would need it.
pub fn Textbook.cut_back(edit self) -> Bool {
  whole = excess([@stored(), @demand])
  cut = excess([@stored(), @demand, @steady()])
  @demand -= cut
  cut != whole
}
