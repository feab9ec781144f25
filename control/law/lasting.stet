// The lasting offset, which makes up for a manual output or a retuned kp.
//
// `by_hand` and `retuned` set it. From then on it's only fitted to take up rounding, cut back at a
// limit, or faded.

part of law

// Returns the lasting offset to carry on with. Unless there's a passing one too, the last state's
// sample and gains in effect give its aim with this.
fn fitted_lasting(last: State, limits: Limits) -> Offset {
  claim if last.passing is none and limits.contain(last.command.aim) {
    limits.apply(result.demand(pid_sum(last.sample, last.in_effect, last.command.parts.integral)))
      == last.command.aim
  }

  claim if last.is_fitted(limits) {
    limits.apply(result.demand(last.steady_sum(last.in_effect)))
      == limits.apply(last.lasting.demand(last.steady_sum(last.in_effect)))
  }

  claim if limits.contain(last.command.aim) {
    offset_has_no_windup(last.lasting, result, last.lasting_sum(), limits)
  }

  claim is_cut_back(last, result, limits)

  integral = last.command.parts.integral
  sum = pid_sum(last.sample, last.in_effect, integral)

  // The rate mustn't cost the offset anything that it will need once the reading is steady.
  steady = last.steady_sum(last.in_effect)
  if fitted_passing(last, last.lasting, limits) is some(passing) {
    return last.lasting.cut_back(integral, passing.demand(sum), steady, limits)
  }

  last.lasting.fitted(last.command.aim, sum, limits).cut_back(integral, sum, steady, limits)
}

// An old offset mustn't be what holds the aim at a limit, or it would stay there after the error
// had turned. So this drops as much of it as lies beyond the limit, and isn't needed to reach it
// from either of the sums `a` and `b`.
fn Offset.cut_back(self, integral: Finite, a: Finite, b: Finite, limits: Limits) -> Offset {
  claim limits.apply(result.demand(a)) == limits.apply(@demand(a))
  claim limits.apply(result.demand(b)) == limits.apply(@demand(b))
  claim offset_has_no_windup(self, result, a, limits)
  claim offset_has_no_windup(self, result, b, limits)
  claim [integral, a, b].any(sum => result.added_to(sum) <= limits.high)
  claim [integral, a, b].any(sum => result.added_to(sum) >= limits.low)
  claim if limits.contain(@added_to(a)) { identical(result, self) }
  claim result.aim <= @added_to(result.sum) or result.added_to(a) <= limits.low
  claim result.aim >= @added_to(result.sum) or result.added_to(a) >= limits.high

  (least, greatest) = (min(min(a, b), integral), max(max(a, b), integral))
  proof demand_rises(self, least, a)
  proof demand_rises(self, least, b)
  proof demand_rises(self, a, greatest)
  proof demand_rises(self, b, greatest)
  if @demand(least) > limits.high { return Offset { aim: limits.high, sum: least } }
  if @demand(greatest) < limits.low { return Offset { aim: limits.low, sum: greatest } }
  self
}

// Moves the offset toward `rest`, as a low-pass filter with the time constant `lag` would.
fn Offset.faded(self, rest: F64, lag: Duration, elapsed: Duration) -> Offset {
  claim if @is_ordinary() and is_ordinary_term(rest) and lag > 0s and elapsed >= 0s {
    is_scaled(self, result, rest, unfaded(lag, elapsed))
  }

  kept = kept_by_fade(lag, elapsed)
  Offset { aim: rest + (@aim - rest) * kept, sum: @sum * kept }
}

// The share of an offset that a low-pass filter with the time constant `lag` leaves.
fn kept_by_fade(lag: Duration, elapsed: Duration) -> F64 {
  claim identical(result, unfaded(lag, elapsed))
  claim if lag > 0s and elapsed >= 0s { 0.0 <= result <= 1.0 }

  lag.float_seconds() / (lag.float_seconds() + elapsed.float_seconds())
}
