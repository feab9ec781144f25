// Lemmas for the control law that need no bound on rounding, which never reverses two sums' order.

part of law

proof fn demand_rises(offset: Offset, low: Finite, high: Finite) {
  require low <= high

  claim offset.aim + (low - offset.sum) <= offset.aim + (high - offset.sum)
}

proof fn integral_follows(integral: Finite, before: Finite, after: Finite) {
  claim if after <= before { integral + (after - before) <= integral }
  claim if after >= before { integral + (after - before) >= integral }
}

proof fn sum_rises(a: Finite, b: Finite, c: Finite, d: Finite) {
  claim if a <= b and c <= d { a + c <= b + d }
  claim if a >= b and c >= d { a + c >= b + d }

  prove if a <= b { a + c <= b + c }
  prove if a >= b { a + c >= b + c }
}

proof fn difference_rises(a: F64, b: F64, from: Finite) {
  claim if a <= b { a - from <= b - from }
  claim if a >= b { a - from >= b - from }
}

proof fn limits_keep_order(demand: F64, a: F64, b: F64, limits: Limits) {
  require is_between(demand, a, b)

  claim is_between(limits.apply(demand), limits.apply(a), limits.apply(b))
}

proof fn grows_no_further(aim: F64, before: F64, grown: F64, after: F64, growth: F64) {
  require before == aim, is_within_growth(before, grown, growth), is_between(after, grown, before)

  claim is_within_growth(aim, after, growth)
}

proof fn nothing_accumulates(before: Command, after: Command, elapsed: Duration) {
  claim if only_accumulates(before, after, elapsed)
      and (after.gains.ki == 0.0 or after.error == 0.0) {
    after.aim == before.aim
  }
}

proof fn longer_is_worth_more(before: Command, after: Command, elapsed: Duration, limits: Limits) {
  spec per_second = after.gains.ki * after.error

  claim every time: Duration {
    if 0s <= elapsed <= time
        and is_ordinary_factor(after.gains.ki)
        and is_ordinary_factor(after.error)
        and accumulates_at_most(before, after, elapsed, limits) {
      accumulates_at_most(before, after, time, limits)
    }
  } by {
    if 0s <= elapsed <= time and is_ordinary_term(per_second) {
      worth_rises(per_second, elapsed, time)
    }
  }
}

proof fn worth_rises(per_second: F64, short: Duration, long: Duration) {
  spec less = per_second * short.float_seconds()
  spec more = per_second * long.float_seconds()

  require is_ordinary_term(per_second), 0s <= short <= long

  claim max(less, 0.0) + rounding <= max(more, 0.0) + rounding
  claim min(less, 0.0) - rounding >= min(more, 0.0) - rounding

  prove 0.0 <= short.float_seconds() <= long.float_seconds()
}

proof fn unwinding_is_smooth(last: State, after: State, done: State, step: Step) {
  require identical(done, after.with_integral(done.command.parts.integral, done.command.demand))
  require only_unwinds(after.command, done.command, step.limits)

  claim if holds_its_ground(last, after, step) { holds_its_ground(last, done, step) }

  claim if is_ordinary_term(last.command.parts.integral) and runs_smoothly(last, after, step) {
    runs_smoothly(last, done, step)
  } by {
    difference_rises(
      after.command.parts.integral, done.command.parts.integral, last.command.parts.integral,
    )
  }
}
