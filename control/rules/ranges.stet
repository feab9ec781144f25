// The ranges for the claims that hold to within rounding. The prover only follows the rounding of
// numbers that it has a range for.

part of law

pub const rounding = 1e-4

// Whether gains, errors and rates are within ±1e4, and the limits and what's stored within ±1e8.
pub spec fn is_ordinary(last: State, sample: Sample, gains: Gains, limits: Limits) -> Bool {
  opaque

  last.sample.is_ordinary()
    and sample.is_ordinary()
    and are_ordinary(last.in_effect)
    and are_ordinary(gains)
    and is_ordinary_term(last.command.parts.integral)
    and are_ordinary_limits(limits)
    and last.lasting.is_ordinary()
    and if last.passing is some(passing) { passing.is_ordinary() }
}

// What `update` and `Options` make sure of.
pub spec fn Step.is_in_order(self) -> Bool { @elapsed >= 0s and (@fade else 1s) > 0s }

spec fn is_ordinary_factor(number: F64) -> Bool { -1e4 <= number <= 1e4 }
spec fn is_ordinary_term(number: F64) -> Bool { -1e8 <= number <= 1e8 }

spec fn Sample.is_ordinary(self) -> Bool {
  is_ordinary_factor(@error) and is_ordinary_factor(@rate)
}

spec fn Offset.is_ordinary(self) -> Bool { is_ordinary_term(@aim) and is_ordinary_term(@sum) }

spec fn are_ordinary_limits(limits: Limits) -> Bool {
  is_ordinary_term(limits.low) and is_ordinary_term(limits.high)
}

spec fn are_ordinary(gains: Gains) -> Bool {
  is_ordinary_factor(gains.kp) and is_ordinary_factor(gains.ki) and is_ordinary_factor(gains.kd)
}

// The range of anything that one reading makes from ordinary numbers.
spec fn is_term(number: F64) -> Bool { -6e8 <= number <= 6e8 }
