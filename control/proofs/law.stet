// Lemmas for the control law's exact claims. Rounding never reverses the order of two sums.

part of law

proof fn demand_rises(anchor: Anchor, low: Finite, high: Finite) {
  require low <= high

  claim anchor.output + (low - anchor.sum) <= anchor.output + (high - anchor.sum)
}

proof fn integral_follows(integral: Finite, before: Finite, after: Finite) {
  claim if after <= before { integral + (after - before) <= integral }
  claim if after >= before { integral + (after - before) >= integral }
}

proof fn sum_rises(a: Finite, b: Finite, c: Finite, d: Finite) {
  claim if a <= b and c <= d { a + c <= b + d }
  claim if a >= b and c >= d { a + c >= b + d }

  prove if a <= b { a + c <= b + c }
  prove if a >= b { a + c >= b + c }
}
