// The claims' terms for "no windup", of the integral part and of the offsets.

part of law

// Whether the accumulated error hasn't moved toward a demand that the output falls short of, be
// that because of a limit or a speed.
pub spec fn has_no_windup(before: Command, after: Command) -> Bool {
  (after.demand <= after.output or after.parts.integral <= before.parts.integral)
    and (after.demand >= after.output or after.parts.integral >= before.parts.integral)
}

// How far accumulating error takes the demand on its way from `before` to `grown`.
pub spec fn stopped(before: F64, grown: F64, step: Step) -> F64 {
  grown.clamp(min(before, step.reach.low(step.limits)), max(before, step.reach.high(step.limits)))
}

// Whether the integral part has moved by no more than the error adds in this time, and in its
// direction. At a limit, it may also drop what it had stored toward that limit.
pub spec fn accumulates_at_most(
  before: Command,
  after: Command,
  time: Duration,
  limits: Limits,
) -> Bool {
  opaque

  worth = after.gains.ki * after.error * time.float_seconds()
  integral = after.parts.integral
  added = integral - before.parts.integral
  (added <= max(worth, 0.0) + rounding or (after.aim == limits.low and integral <= 0.0))
    and (added >= min(worth, 0.0) - rounding or (after.aim == limits.high and integral >= 0.0))
}

// Whether all that the integral part has lost is some of what pushed against the aim's limit.
spec fn only_unwinds(before: Command, after: Command, limits: Limits) -> Bool {
  (from, to) = (before.parts.integral, after.parts.integral)
  identical(from, to)
    or (after.aim == limits.high and 0.0 <= to <= from)
    or (after.aim == limits.low and from <= to <= 0.0)
}

// Whether neither offset has been moved toward a limit that it then takes the demand beyond.
// `after` is the state `before`, with the offsets that it has been given to carry on with.
pub spec fn offsets_have_no_windup(before: State, after: State, limits: Limits) -> Bool {
  opaque

  offset_has_no_windup(before.lasting, after.lasting, after.lasting_sum(), limits)
    and if after.passing is some(passing) {
      earlier = before.passing else no_offset
      offset_has_no_windup(earlier, passing, after.lasting.added_to(after.sum()), limits)
    }
}

// The two offsets are compared at the new one's own sum, which takes no rounding on its side.
pub spec fn offset_has_no_windup(before: Offset, after: Offset, sum: F64, limits: Limits) -> Bool {
  opaque

  (after.added_to(sum) <= limits.high or after.aim <= before.added_to(after.sum))
    and (after.added_to(sum) >= limits.low or after.aim >= before.added_to(after.sum))
}

// Whether the lasting offset of `after` leaves nothing beyond a limit that isn't needed. If the
// state `before` had its demand beyond one, then the integral part with that offset no longer is,
// or else the demand no longer is, or a steady reading's wouldn't be.
pub spec fn is_cut_back(before: State, after: Offset, limits: Limits) -> Bool {
  opaque

  stored = after.added_to(before.command.parts.integral)
  steady = after.added_to(before.sum_without_rate())
  demand = after.added_to((before.passing?.added_to(before.sum())) else before.sum())
  if before.command.aim == limits.high and before.demand() >= limits.high {
    stored <= limits.high or demand <= limits.high or steady <= limits.high
  } else if before.command.aim == limits.low and before.demand() <= limits.low {
    stored >= limits.low or demand >= limits.low or steady >= limits.low
  } else {
    true
  }
}

// Whether no offset has grown since `last`: not the lasting one, the passing one, or what's held
// back of a gain that's easing in.
pub spec fn offsets_only_shrink(last: State, after: State, limits: Limits) -> Bool {
  opaque

  gains = after.command.gains
  rest = limits.resting_output()
  is_no_larger(after.lasting_offset() - rest, last.lasting_offset() - rest)
    and is_no_larger(after.passing_offset(), last.passing_offset())
    and is_no_larger(
      (after.in_effect.kp - gains.kp) * after.sample.error,
      (last.in_effect.kp - gains.kp) * last.sample.error,
    )
    and is_no_larger(
      (after.in_effect.kd - gains.kd) * after.sample.rate,
      (last.in_effect.kd - gains.kd) * last.sample.rate,
    )
}

spec fn is_no_larger(after: F64, before: F64) -> Bool { after.abs() <= before.abs() + rounding }
