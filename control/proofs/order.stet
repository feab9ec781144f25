// Lemmas that rounding and the limits never reverse the order of two numbers. They need no ranges.

part of law

proof fn demand_rises(offset: Offset, low: Finite, high: Finite) {
  require low <= high

  claim offset.aim + (low - offset.sum) <= offset.aim + (high - offset.sum)
}

proof fn sum_rises(a: Finite, b: Finite, c: Finite, d: Finite) {
  claim if a <= b and c <= d { a + c <= b + d }
  claim if a >= b and c >= d { a + c >= b + d }

  prove if a <= b { a + c <= b + c }
  prove if a >= b { a + c >= b + c }
}

proof fn difference_rises(a: F64, b: F64, from: Finite) {
  claim if a <= b { a - from <= b - from }
  claim if a >= b { a - from >= b - from }
}

proof fn limits_keep_order(demand: F64, a: F64, b: F64, limits: Limits) {
  require is_between(demand, a, b)

  claim is_between(limits.apply(demand), limits.apply(a), limits.apply(b))
}
