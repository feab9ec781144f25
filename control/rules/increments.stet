// The claims' terms for just how far the aim moves in a running loop: as an incremental PID's does.

part of law

// Whether the aim has moved as an incremental PID's would, to within rounding.
pub spec fn moves_by_increments(last: State, after: State, step: Step) -> Bool {
  opaque

  expected = incremental_aim(last, after.sample, after.command.gains, step)
  after.command.aim.is_near(expected, rounding)
}

pub spec fn incremental_aim(last: State, sample: Sample, gains: Gains, step: Step) -> F64 {
  i = growth_for(sample, gains, step)
  before = incremental_demand(last, sample, gains, 0.0, step)
  grown = incremental_demand(last, sample, gains, i, step)
  step.limits.apply(stopped(before, grown, step))
}

// `i` is the error that accumulates.
pub spec fn incremental_demand(
  last: State,
  sample: Sample,
  gains: Gains,
  i: F64,
  step: Step,
) -> F64 {
  p = term_move(last.in_effect.kp, gains.kp, last.sample.error, sample.error)
    - faded_term(last, sample, gains, step)
  d = term_move(last.in_effect.kd, gains.kd, last.sample.rate, sample.rate)
  last.demand() + (p + i - d - passed_offset(last, sample, gains, step) - faded_offset(last, step))
}

// How far a term moves while `gain` eases in from `in_effect`. The new gain is all in once the
// signal has got to zero, and acts in full on one that grows. On one that shrinks, what's held back
// goes by the square of its proportion, so long as the term moves by between none and twice
// `in_effect`.
pub spec fn term_move(in_effect: F64, gain: F64, before: F64, after: F64) -> F64 {
  opaque

  if (before < 0.0) != (after < 0.0) { return gain * after - in_effect * before }
  if after.abs() >= before.abs() { return gain * (after - before) }
  (in_effect + bend(in_effect, gain, after.abs() / before.abs())) * (after - before)
}

// What a term's slope gains over `in_effect`, when its signal shrinks to this share of its size.
spec fn bend(in_effect: F64, gain: F64, share: F64) -> F64 {
  min(max((in_effect - gain) * share, -in_effect.abs()), in_effect.abs())
}

// The error that a reading accumulates, unless a limit or a speed stops it.
pub spec fn growth_for(sample: Sample, gains: Gains, step: Step) -> F64 {
  span = step.limits.high - step.limits.low
  (gains.ki * sample.error * step.elapsed.float_seconds()).clamp(-span, span)
}

// How much of the passing offset goes at this sample.
pub spec fn passed_offset(last: State, sample: Sample, gains: Gains, step: Step) -> F64 {
  if keeps_passing(last, sample, gains, step.limits) { 0.0 } else { last.passing_offset() }
}

// Whether the passing offset is kept for this sample. It's kept whole or not at all.
pub spec fn keeps_passing(last: State, sample: Sample, gains: Gains, limits: Limits) -> Bool {
  kd = ease(last.in_effect.kd, gains.kd, last.sample.rate, sample.rate)
  keeps_passing_at(last, sample.rate, kd, limits)
}

// It can only go when the rate changes, and then not while the derivative part still pulls the same
// way as it does, and the aim is off the limit that they pull away from.
spec fn keeps_passing_at(last: State, rate: F64, kd: F64, limits: Limits) -> Bool {
  opaque

  claim if rate == last.sample.rate { result }

  offset = last.passing_offset()
  with_pull = offset + -kd * rate
  is_helping = (with_pull < offset < 0.0 and last.command.aim < limits.high)
    or (with_pull > offset > 0.0 and last.command.aim > limits.low)
  keeps_its_sign = rate != 0.0 and (rate < 0.0) == (last.sample.rate < 0.0)
  rate == last.sample.rate or (keeps_its_sign and is_helping)
}

// How much the fade takes from the lasting offset.
pub spec fn faded_offset(last: State, step: Step) -> F64 {
  (last.lasting_offset() - step.limits.resting_output()) * (1.0 - step.unfaded())
}

// How much the fade takes from what would still be held back of the proportional term.
pub spec fn faded_term(last: State, sample: Sample, gains: Gains, step: Step) -> F64 {
  moved = term_move(last.in_effect.kp, gains.kp, last.sample.error, sample.error)
  held_back = last.in_effect.kp * last.sample.error + moved - gains.kp * sample.error
  held_back * (1.0 - step.unfaded())
}

pub spec fn Step.unfaded(self) -> F64 { unfaded(@fade, @elapsed) }

// The share that the fade leaves of what it acts on.
pub spec fn unfaded(fade: Duration?, elapsed: Duration) -> F64 {
  lag = fade else return 1.0
  lag.float_seconds() / (lag.float_seconds() + elapsed.float_seconds())
}

// Whether an aim that's held off a limit has gone no further off, or else no further than the
// gains would have taken it with no passing offset at all.
pub spec fn holds_its_ground(last: State, after: State, step: Step) -> Bool {
  opaque

  unaided = State { ..last, passing: none }
  alone = incremental_aim(unaided, after.sample, after.command.gains, step)
  is_no_further_off(after.command.aim, last, alone)
}

pub spec fn is_no_further_off(aim: F64, last: State, alone: F64) -> Bool {
  if last.passing_offset() < 0.0 {
    aim >= min(last.command.aim, alone) - 2.0 * rounding
  } else {
    aim <= max(last.command.aim, alone) + 2.0 * rounding
  }
}
