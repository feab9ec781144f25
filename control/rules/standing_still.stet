// The claims' terms for a change of gains, which mustn't move the aim by itself.

part of law

// Whether the aim has moved by no more than the error that accumulated, and in its direction. So
// with a ki or an error of zero, it hasn't moved.
pub spec fn only_accumulates(before: Command, after: Command, elapsed: Duration) -> Bool {
  is_within_growth(before.aim, after.aim, after.gains.ki * after.error * elapsed.float_seconds())
}

pub spec fn is_within_growth(before: F64, after: F64, growth: F64) -> Bool {
  opaque

  before <= after <= before + growth or before + growth <= after <= before
}

// Whether the only news is that the reading has stopped changing, and no error is accumulating.
pub spec fn has_steadied(before: Sample, after: Sample, gains: Gains) -> Bool {
  before.rate != 0.0
    and identical(Sample { ..before, rate: 0.0 }, after)
    and (gains.ki == 0.0 or after.error == 0.0)
}

// Whether `start` is the state `before` with this kp, and with offsets that give the same aim.
pub spec fn carries_on(before: State, start: State, kp: F64, limits: Limits) -> Bool {
  identical(start.sample, before.sample)
    and identical(start.command, before.command)
    and identical(start.in_effect.kp, kp)
    and keeps_its_kd(before, start, limits)
    and limits.apply(start.demand()) == before.command.aim
}

// Whether the kd in effect is what it was. If a steady reading's aim is at a limit, a retune may
// hold some of it back.
pub spec fn keeps_its_kd(before: State, start: State, limits: Limits) -> Bool {
  steady = lasting_aim(start, limits)
  identical(start.in_effect.kd, before.in_effect.kd)
    or ((steady == limits.low or steady == limits.high)
      and is_between(start.in_effect.kd, 0.0, before.in_effect.kd))
}

// Whether going from the kp in effect to `kp` is all of a retune's own change that leads toward
// the `scheduled` kp, and no more. The retune has made it `in_place` at the last state's
// conditions.
pub spec fn is_retunes_share(kp: F64, last: State, in_place: F64, scheduled: F64) -> Bool {
  opaque

  made = in_place - last.command.gains.kp
  due = scheduled - last.in_effect.kp
  if is_ordinary_factor(last.in_effect.kp)
      and is_ordinary_factor(last.command.gains.kp)
      and is_ordinary_factor(in_place)
      and is_ordinary_factor(scheduled) {
    (kp - last.in_effect.kp).is_near(due.clamp(min(made, 0.0), max(made, 0.0)), 1e-10)
  }
}
