// The terms in which the control law's claims are stated. None of this is built.

part of law

// Whether the accumulated error hasn't moved toward a demand that the output falls short of, be
// that because of a limit or a speed.
pub spec fn has_no_windup(before: Command, after: Command) -> Bool {
  (after.demand <= after.output or after.parts.integral <= before.parts.integral)
    and (after.demand >= after.output or after.parts.integral >= before.parts.integral)
}

// Whether the aim, the output and the report of its speed all follow from the demand.
pub spec fn follows_its_demand(command: Command, step: Step) -> Bool {
  command.aim == step.limits.apply(command.demand)
    and command.output == step.reach.nearest(command.aim, step.limits)
    and command.is_at_full_speed == step.reach.takes_full_speed(command.aim)
}

// How far accumulating error takes the demand on its way from `before` to `grown`.
pub spec fn stopped(before: F64, grown: F64, step: Step) -> F64 {
  grown.clamp(min(before, step.reach.low(step.limits)), max(before, step.reach.high(step.limits)))
}

// Whether the aim has no reason to move: the sample is the same, and no error is accumulating.
pub spec fn is_at_rest(before: Sample, after: Sample, gains: Gains) -> Bool {
  identical(before, after) and (gains.ki == 0.0 or after.error == 0.0)
}

// Whether the only news is that the reading has stopped changing, and no error is accumulating.
pub spec fn has_steadied(before: Sample, after: Sample, gains: Gains) -> Bool {
  before.rate != 0.0 and is_at_rest(Sample { ..before, rate: 0.0 }, after, gains)
}

// The aim from the state's error, integral and lasting offset, with nothing from its rate.
pub spec fn lasting_aim(last: State, limits: Limits) -> F64 {
  limits.apply(last.lasting.added_to(last.sum_without_rate()))
}

// The state's proportional, derivative and integral terms, with the gains in effect.
pub spec fn State.sum(self) -> F64 {
  @in_effect.kp * @sample.error + -@in_effect.kd * @sample.rate + @command.parts.integral
}

pub spec fn State.sum_without_rate(self) -> F64 {
  @in_effect.kp * @sample.error + @command.parts.integral
}

// The sum that the lasting offset answers for. While there's a passing one, that has no rate in it.
pub spec fn State.lasting_sum(self) -> F64 {
  if @passing is none { @sum() } else { @sum_without_rate() }
}

// The demand that the state's own sample, gains, integral and offsets give.
pub spec fn State.demand(self) -> F64 {
  unaided = @lasting.added_to(@sum())
  if @passing is some(passing) { passing.added_to(unaided) } else { unaided }
}

// Whether the lasting offset needs no fitting to give the state's aim. It only does where the
// error that accumulated was rounded, and there's no passing offset to make up for that.
pub spec fn State.is_fitted(self, limits: Limits) -> Bool {
  @passing is not none or limits.apply(@demand()) == @command.aim
}

pub spec fn Offset.added_to(self, sum: F64) -> F64 { @aim + (sum - @sum) }

// Whether `start` is the state `before` with this kp, and with offsets that give the same aim.
pub spec fn carries_on(before: State, start: State, kp: F64, limits: Limits) -> Bool {
  identical(start.sample, before.sample)
    and identical(start.command, before.command)
    and identical(start.in_effect.kp, kp)
    and keeps_its_kd(before, start, limits)
    and limits.apply(start.demand()) == before.command.aim
}

// Whether the kd in effect is what it was. If a steady reading's aim is at a limit, a retune may
// hold some of it back.
pub spec fn keeps_its_kd(before: State, start: State, limits: Limits) -> Bool {
  steady = lasting_aim(start, limits)
  identical(start.in_effect.kd, before.in_effect.kd)
    or ((steady == limits.low or steady == limits.high)
      and is_between(start.in_effect.kd, 0.0, before.in_effect.kd))
}

// Whether neither offset has been moved toward a limit that it then takes the demand beyond.
// `after` is the state `before`, with the offsets that it has been given to carry on with.
pub spec fn offsets_have_no_windup(before: State, after: State, limits: Limits) -> Bool {
  opaque

  offset_has_no_windup(before.lasting, after.lasting, after.lasting_sum(), limits)
    and if after.passing is some(passing) {
      earlier = before.passing else no_offset
      offset_has_no_windup(earlier, passing, after.lasting.added_to(after.sum()), limits)
    }
}

// The two offsets are compared at the new one's own sum, which takes no rounding on its side.
pub spec fn offset_has_no_windup(before: Offset, after: Offset, sum: F64, limits: Limits) -> Bool {
  opaque

  (after.added_to(sum) <= limits.high or after.aim <= before.added_to(after.sum))
    and (after.added_to(sum) >= limits.low or after.aim >= before.added_to(after.sum))
}

// Whether the lasting offset of `after` leaves nothing beyond a limit that isn't needed. If the
// state `before` had its demand beyond one, then the integral part with that offset no longer is,
// or else the demand no longer is, or a steady reading's wouldn't be.
pub spec fn is_cut_back(before: State, after: Offset, limits: Limits) -> Bool {
  opaque

  stored = after.added_to(before.command.parts.integral)
  steady = after.added_to(before.sum_without_rate())
  demand = after.added_to((before.passing?.added_to(before.sum())) else before.sum())
  if before.command.aim == limits.high and before.demand() >= limits.high {
    stored <= limits.high or demand <= limits.high or steady <= limits.high
  } else if before.command.aim == limits.low and before.demand() <= limits.low {
    stored >= limits.low or demand >= limits.low or steady >= limits.low
  } else {
    true
  }
}

// Whether the aim has moved by no more than the error that accumulated, and in its direction.
pub spec fn only_accumulates(before: Command, after: Command, elapsed: Duration) -> Bool {
  is_within_growth(before.aim, after.aim, after.gains.ki * after.error * elapsed.float_seconds())
}

pub spec fn is_within_growth(before: F64, after: F64, growth: F64) -> Bool {
  opaque

  before <= after <= before + growth or before + growth <= after <= before
}

// The claims below follow the rounding, which the prover only does for numbers in a range.

pub const rounding = 1e-4

// Whether gains, errors and rates are within ±1e4, and the limits and what's stored within ±1e8.
pub spec fn is_ordinary(last: State, sample: Sample, gains: Gains, limits: Limits) -> Bool {
  opaque

  last.sample.is_ordinary()
    and sample.is_ordinary()
    and are_ordinary(last.in_effect)
    and are_ordinary(gains)
    and is_ordinary_term(last.command.parts.integral)
    and are_ordinary_limits(limits)
    and last.lasting.is_ordinary()
    and if last.passing is some(passing) { passing.is_ordinary() }
}

// What `update` and `Options` make sure of.
pub spec fn Step.is_in_order(self) -> Bool { @elapsed >= 0s and (@fade else 1s) > 0s }

spec fn is_ordinary_factor(number: F64) -> Bool { -1e4 <= number <= 1e4 }
spec fn is_ordinary_term(number: F64) -> Bool { -1e8 <= number <= 1e8 }

spec fn Sample.is_ordinary(self) -> Bool {
  is_ordinary_factor(@error) and is_ordinary_factor(@rate)
}

spec fn Offset.is_ordinary(self) -> Bool { is_ordinary_term(@aim) and is_ordinary_term(@sum) }

spec fn are_ordinary_limits(limits: Limits) -> Bool {
  is_ordinary_term(limits.low) and is_ordinary_term(limits.high)
}

spec fn are_ordinary(gains: Gains) -> Bool {
  is_ordinary_factor(gains.kp) and is_ordinary_factor(gains.ki) and is_ordinary_factor(gains.kd)
}

// Whether going from the kp in effect to `kp` is all of a retune's own change that leads toward
// the `scheduled` kp, and no more. The retune has made it `in_place` at the last state's
// conditions.
pub spec fn is_retunes_share(kp: F64, last: State, in_place: F64, scheduled: F64) -> Bool {
  opaque

  made = in_place - last.command.gains.kp
  due = scheduled - last.in_effect.kp
  if is_ordinary_factor(last.in_effect.kp)
      and is_ordinary_factor(last.command.gains.kp)
      and is_ordinary_factor(in_place)
      and is_ordinary_factor(scheduled) {
    (kp - last.in_effect.kp).is_near(due.clamp(min(made, 0.0), max(made, 0.0)), 1e-10)
  }
}

// Whether the passing offset is kept for this sample. It's kept whole or not at all.
pub spec fn keeps_passing(last: State, sample: Sample, gains: Gains, limits: Limits) -> Bool {
  kd = ease(last.in_effect.kd, gains.kd, last.sample.rate, sample.rate)
  keeps_passing_at(last, sample.rate, kd, limits)
}

// It can only go when the rate changes, and then not while the derivative part still pulls the same
// way as it does, and the aim is off the limit that they pull away from.
spec fn keeps_passing_at(last: State, rate: F64, kd: F64, limits: Limits) -> Bool {
  opaque

  claim if rate == last.sample.rate { result }

  offset = last.passing_offset()
  with_pull = offset + -kd * rate
  is_helping = (with_pull < offset < 0.0 and last.command.aim < limits.high)
    or (with_pull > offset > 0.0 and last.command.aim > limits.low)
  keeps_its_sign = rate != 0.0 and (rate < 0.0) == (last.sample.rate < 0.0)
  rate == last.sample.rate or (keeps_its_sign and is_helping)
}

// Whether `after` is the passing offset `before` if that's kept, and otherwise nothing.
spec fn is_whole_or_gone(before: Offset?, after: Offset?, is_kept: Bool) -> Bool {
  identical(after else no_offset, if is_kept { before else no_offset } else { no_offset })
}

// The share that the fade leaves of what it acts on.
pub spec fn unfaded(fade: Duration?, elapsed: Duration) -> F64 {
  lag = fade else return 1.0
  lag.float_seconds() / (lag.float_seconds() + elapsed.float_seconds())
}

pub spec fn Step.unfaded(self) -> F64 { unfaded(@fade, @elapsed) }

// How far a term moves while `gain` eases in from `in_effect`. The new gain is all in once the
// signal has got to zero, and acts in full on one that grows. On one that shrinks, what's held back
// goes by the square of its proportion, so long as the term moves by between none and twice
// `in_effect`.
pub spec fn term_move(in_effect: F64, gain: F64, before: F64, after: F64) -> F64 {
  opaque

  if (before < 0.0) != (after < 0.0) { return gain * after - in_effect * before }
  if after.abs() >= before.abs() { return gain * (after - before) }
  (in_effect + bend(in_effect, gain, after.abs() / before.abs())) * (after - before)
}

// What a term's slope gains over `in_effect`, when its signal shrinks to this share of its size.
spec fn bend(in_effect: F64, gain: F64, share: F64) -> F64 {
  min(max((in_effect - gain) * share, -in_effect.abs()), in_effect.abs())
}

// The error that a reading accumulates, unless a limit or a speed stops it.
pub spec fn growth_for(sample: Sample, gains: Gains, step: Step) -> F64 {
  span = step.limits.high - step.limits.low
  (gains.ki * sample.error * step.elapsed.float_seconds()).clamp(-span, span)
}

// How much of the passing offset goes at this sample.
pub spec fn passed_offset(last: State, sample: Sample, gains: Gains, step: Step) -> F64 {
  if keeps_passing(last, sample, gains, step.limits) { 0.0 } else { last.passing_offset() }
}

// How much the fade takes from the lasting offset.
pub spec fn faded_offset(last: State, step: Step) -> F64 {
  (last.lasting_offset() - step.limits.resting_output()) * (1.0 - step.unfaded())
}

// How much the fade takes from what would still be held back of the proportional term.
pub spec fn faded_term(last: State, sample: Sample, gains: Gains, step: Step) -> F64 {
  moved = term_move(last.in_effect.kp, gains.kp, last.sample.error, sample.error)
  held_back = last.in_effect.kp * last.sample.error + moved - gains.kp * sample.error
  held_back * (1.0 - step.unfaded())
}

pub spec fn State.lasting_offset(self) -> F64 { @lasting.aim - @lasting.sum }

pub spec fn State.passing_offset(self) -> F64 {
  if @passing is some(passing) { passing.aim - passing.sum } else { 0.0 }
}

// Whether the passing offset pulls away from a limit that a steady reading's aim would be at.
pub spec fn is_held_off(last: State, limits: Limits) -> Bool {
  (last.passing_offset() < 0.0 and lasting_aim(last, limits) == limits.high)
    or (last.passing_offset() > 0.0 and lasting_aim(last, limits) == limits.low)
}

// All that's claimed of how a running loop moves on from `last`, whose offsets have been fitted.
pub spec fn runs_smoothly(last: State, after: State, step: Step) -> Bool {
  opaque

  (is_held_off(last, step.limits) or moves_by_increments(last, after, step))
    and offsets_only_shrink(last, after, step.limits)
    and accumulates_at_most(last.command, after.command, step.elapsed, step.limits)
    and if step.limits.apply(last.demand()) == last.command.aim { has_no_jump(last, after, step) }
}

// Whether the aim has moved as an incremental PID's would, to within rounding.
pub spec fn moves_by_increments(last: State, after: State, step: Step) -> Bool {
  opaque

  expected = incremental_aim(last, after.sample, after.command.gains, step)
  after.command.aim.is_near(expected, rounding)
}

pub spec fn incremental_aim(last: State, sample: Sample, gains: Gains, step: Step) -> F64 {
  i = growth_for(sample, gains, step)
  before = incremental_demand(last, sample, gains, 0.0, step)
  grown = incremental_demand(last, sample, gains, i, step)
  step.limits.apply(stopped(before, grown, step))
}

// `i` is the error that accumulates.
pub spec fn incremental_demand(
  last: State,
  sample: Sample,
  gains: Gains,
  i: F64,
  step: Step,
) -> F64 {
  p = term_move(last.in_effect.kp, gains.kp, last.sample.error, sample.error)
    - faded_term(last, sample, gains, step)
  d = term_move(last.in_effect.kd, gains.kd, last.sample.rate, sample.rate)
  last.demand() + (p + i - d - passed_offset(last, sample, gains, step) - faded_offset(last, step))
}

// Whether an aim that's held off a limit has gone no further off, or else no further than the
// gains would have taken it with no passing offset at all.
pub spec fn holds_its_ground(last: State, after: State, step: Step) -> Bool {
  opaque

  unaided = State { ..last, passing: none }
  alone = incremental_aim(unaided, after.sample, after.command.gains, step)
  is_no_further_off(after.command.aim, last, alone)
}

pub spec fn is_no_further_off(aim: F64, last: State, alone: F64) -> Bool {
  if last.passing_offset() < 0.0 {
    aim >= min(last.command.aim, alone) - 2.0 * rounding
  } else {
    aim <= max(last.command.aim, alone) + 2.0 * rounding
  }
}

// Whether the aim has risen, or fallen, no further than is called for by the changes in the error
// and the rate, the error that accumulated and the offsets that go. What calls for a rise excuses
// no fall. No part of this grows with a change of gains unless a signal changes too, or there's a
// fade.
pub spec fn has_no_jump(last: State, after: State, step: Step) -> Bool {
  opaque

  last.causes(after.sample, after.command.gains, step)
    .leeway()
    .allows(after.command.aim - last.command.aim)
}

// How far something may fall, and how far it may rise.
data Leeway { fall: F64, rise: F64 }

spec fn Leeway.of(move: F64) -> Leeway { Leeway { fall: max(-move, 0.0), rise: max(move, 0.0) } }

spec fn Leeway.plus(self, other: Leeway) -> Leeway {
  Leeway { fall: @fall + other.fall, rise: @rise + other.rise }
}

spec fn Leeway.allows(self, move: F64) -> Bool { -@fall <= move <= @rise }

// What may move the aim at one reading: the changes in the error and the rate, the error that
// accumulates, and what goes of the passing offset, the lasting one and the kp that's held back.
data Causes { p: Leeway, i: F64, d: Leeway, passed: F64, faded: F64, held_back: F64 }

spec fn State.causes(self, sample: Sample, gains: Gains, step: Step) -> Causes {
  Causes {
    p: called_for(@in_effect.kp, gains.kp, sample.error - @sample.error),
    i: growth_for(sample, gains, step),
    d: called_for(@in_effect.kd, gains.kd, -(sample.rate - @sample.rate)),
    passed: passed_offset(self, sample, gains, step),
    faded: faded_offset(self, step),
    held_back: faded_term(self, sample, gains, step),
  }
}

spec fn Causes.leeway(self) -> Leeway {
  @p
    .plus(Leeway.of(@i))
    .plus(@d)
    .plus(Leeway.of(-@passed))
    .plus(Leeway.of(-@faded))
    .plus(Leeway.of(-@held_back))
    .plus(Leeway { fall: 2.0 * rounding, rise: 2.0 * rounding })
}

// What a change in a signal is worth, either at the new gain or at the one that's in effect. The
// latter may count for more by the difference between them, but never for more than double.
spec fn called_for(in_effect: F64, gain: F64, change: F64) -> Leeway {
  opaque

  (new, earlier) = (gain * change, (in_effect + bend(in_effect, gain, 1.0)) * change)
  Leeway { fall: max(max(-new, -earlier), 0.0), rise: max(max(new, earlier), 0.0) }
}

// Whether the integral part has moved by no more than the error adds in this time, and in its
// direction. At a limit, it may also drop what it had stored toward that limit.
pub spec fn accumulates_at_most(
  before: Command,
  after: Command,
  time: Duration,
  limits: Limits,
) -> Bool {
  opaque

  worth = after.gains.ki * after.error * time.float_seconds()
  integral = after.parts.integral
  added = integral - before.parts.integral
  (added <= max(worth, 0.0) + rounding or (after.aim == limits.low and integral <= 0.0))
    and (added >= min(worth, 0.0) - rounding or (after.aim == limits.high and integral >= 0.0))
}

// Whether no offset has grown since `last`: not the lasting one, the passing one, or
// what's held back of a gain that's easing in.
pub spec fn offsets_only_shrink(last: State, after: State, limits: Limits) -> Bool {
  opaque

  gains = after.command.gains
  rest = limits.resting_output()
  is_no_larger(after.lasting_offset() - rest, last.lasting_offset() - rest)
    and is_no_larger(after.passing_offset(), last.passing_offset())
    and is_no_larger(
      (after.in_effect.kp - gains.kp) * after.sample.error,
      (last.in_effect.kp - gains.kp) * last.sample.error,
    )
    and is_no_larger(
      (after.in_effect.kd - gains.kd) * after.sample.rate,
      (last.in_effect.kd - gains.kd) * last.sample.rate,
    )
}

spec fn is_no_larger(after: F64, before: F64) -> Bool { after.abs() <= before.abs() + rounding }

pub spec fn parts_add_up(command: Command) -> Bool {
  opaque

  parts = command.parts
  command.demand.is_near(
    parts.proportional + parts.integral + parts.derivative + parts.offset,
    rounding,
  )
}
