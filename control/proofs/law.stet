// Lemmas for the control law that need no bound on rounding, which never reverses two sums' order.

part of law

proof fn demand_rises(anchor: Anchor, low: Finite, high: Finite) {
  require low <= high

  claim anchor.output + (low - anchor.sum) <= anchor.output + (high - anchor.sum)
}

proof fn integral_follows(integral: Finite, before: Finite, after: Finite) {
  claim if after <= before { integral + (after - before) <= integral }
  claim if after >= before { integral + (after - before) >= integral }
}

proof fn sum_rises(a: Finite, b: Finite, c: Finite, d: Finite) {
  claim if a <= b and c <= d { a + c <= b + d }
  claim if a >= b and c >= d { a + c >= b + d }

  prove if a <= b { a + c <= b + c }
  prove if a >= b { a + c >= b + c }
}

spec fn is_between(number: F64, a: F64, b: F64) -> Bool { a <= number <= b or b <= number <= a }

proof fn limits_keep_order(demand: F64, a: F64, b: F64, limits: Limits) {
  require is_between(demand, a, b)

  claim is_between(limits.apply(demand), limits.apply(a), limits.apply(b))
}

proof fn grows_no_further(output: F64, before: F64, grown: F64, after: F64, growth: F64) {
  require before == output,
    is_within_growth(before, grown, growth),
    is_between(after, grown, before)

  claim is_within_growth(output, after, growth)
}

proof fn nothing_accumulates(before: Command, after: Command, elapsed: Duration) {
  claim if only_accumulates(before, after, elapsed)
      and (after.gains.ki == 0.0 or after.error == 0.0) {
    after.output == before.output
  }
}

proof fn unwinding_is_smooth(
  last: Step,
  after: Step,
  done: Step,
  elapsed: Duration,
  limits: Limits,
  fade: Duration?,
) {
  require identical(done, after.with_integral(done.command.parts.integral, done.command.demand))

  claim if runs_smoothly(last, after, elapsed, limits, fade) {
    runs_smoothly(last, done, elapsed, limits, fade)
  }
}
