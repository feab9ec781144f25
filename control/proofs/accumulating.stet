// Lemmas for how far accumulated error moves the integral part and the aim, and for unwinding it.

part of law

proof fn integral_follows(integral: Finite, before: Finite, after: Finite) {
  claim if after <= before { integral + (after - before) <= integral }
  claim if after >= before { integral + (after - before) >= integral }
}

proof fn grows_no_further(aim: F64, before: F64, grown: F64, after: F64, growth: F64) {
  require before == aim, is_within_growth(before, grown, growth), is_between(after, grown, before)

  claim is_within_growth(aim, after, growth)
}

// The integral part takes up the demand's growth, which is `worth` or less.
proof fn adds_its_worth(integral: F64, before: F64, grown: F64, growth: F64, worth: F64) {
  spec added = integral + (grown - before) - integral

  require is_ordinary_term(integral), -6e9 <= before <= 6e9, is_term(growth)
  require is_within_growth(before, grown, growth), is_between(growth, 0.0, worth)

  claim min(worth, 0.0) - rounding <= added <= max(worth, 0.0) + rounding

  prove -7e9 <= grown <= 7e9
  prove min(growth, 0.0) - rounding <= added <= max(growth, 0.0) + rounding
}

proof fn longer_is_worth_more(before: Command, after: Command, elapsed: Duration, limits: Limits) {
  spec per_second = after.gains.ki * after.error

  claim every time: Duration {
    if 0s <= elapsed <= time
        and is_ordinary_factor(after.gains.ki)
        and is_ordinary_factor(after.error)
        and accumulates_at_most(before, after, elapsed, limits) {
      accumulates_at_most(before, after, time, limits)
    }
  } by {
    if 0s <= elapsed <= time and is_ordinary_term(per_second) {
      worth_rises(per_second, elapsed, time)
    }
  }
}

proof fn worth_rises(per_second: F64, short: Duration, long: Duration) {
  spec less = per_second * short.float_seconds()
  spec more = per_second * long.float_seconds()

  require is_ordinary_term(per_second), 0s <= short <= long

  claim max(less, 0.0) + rounding <= max(more, 0.0) + rounding
  claim min(less, 0.0) - rounding >= min(more, 0.0) - rounding

  prove 0.0 <= short.float_seconds() <= long.float_seconds()
}

proof fn unwinding_is_smooth(last: State, after: State, done: State, step: Step) {
  require identical(done, after.with_integral(done.command.parts.integral, done.command.demand))
  require only_unwinds(after.command, done.command, step.limits)

  claim if holds_its_ground(last, after, step) { holds_its_ground(last, done, step) }

  claim if is_ordinary_term(last.command.parts.integral) and runs_smoothly(last, after, step) {
    runs_smoothly(last, done, step)
  } by {
    difference_rises(
      after.command.parts.integral, done.command.parts.integral, last.command.parts.integral,
    )
  }
}
