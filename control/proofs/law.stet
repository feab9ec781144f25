// Lemmas about the control law.

part of law

proof fn demand_rises(anchor: Anchor, low: Finite, high: Finite) {
  require low <= high

  claim anchor.output + (low - anchor.sum) <= anchor.output + (high - anchor.sum)
}

proof fn sum_rises(a: Finite, b: Finite, c: Finite, d: Finite) {
  claim if a <= b and c <= d { a + c <= b + d }
  claim if a >= b and c >= d { a + c >= b + d }

  prove if a <= b { a + c <= b + c }
  prove if a >= b { a + c >= b + c }
  prove if c <= d { b + c <= b + d }
  prove if c >= d { b + c >= b + d }
}
