// How error accumulates in the integral part, and is kept from winding up.

part of law

// Adds one reading's accumulated error to the demand. That may carry the demand up to the edge of
// its reach, or back from beyond it, but never further out.
fn integrate(demand: Finite, growth: Finite, step: Step) -> Finite {
  spec most = step.limits.high - step.limits.low

  claim if result > step.reach.high(step.limits) { result <= demand }
  claim if result < step.reach.low(step.limits) { result >= demand }
  claim if growth == 0.0 { result == demand and identical(result, demand + growth) }
  claim result == stopped(demand, demand + growth.clamp(-most, most), step)
  claim is_within_growth(step.limits.apply(demand), step.limits.apply(result), growth)
  claim is_within_growth(demand, result, growth.clamp(-most, most))

  // A wild reading can put the demand far beyond one limit while its error pulls toward the other.
  // Without this cap, the integral would take in that whole distance.
  span = step.limits.high - step.limits.low
  proof sum_rises(demand, step.limits.apply(demand), growth.clamp(-span, span), growth)
  proof sum_rises(step.limits.apply(demand), demand, growth, growth.clamp(-span, span))
  grown = demand + growth.clamp(-span, span)
  grown.clamp(min(demand, step.reach.low(step.limits)), max(demand, step.reach.high(step.limits)))
}

// Drops the accumulated error that lies beyond a limit, and isn't needed to reach it with or
// without the rate. Each dip in a noisy derivative part lets some in. If that were left to
// `cut_back`, the integral part and the offset would grow in opposite directions without end.
fn unwound(last: State, limits: Limits) -> State {
  spec before = last.command
  spec after = result.command

  claim identical(result, last.with_integral(after.parts.integral, after.demand))
  claim if before.aim == limits.apply(before.demand) { after.aim == limits.apply(after.demand) }

  claim every earlier: Command {
    if limits.contain(before.output) and has_no_windup(earlier, before) {
      has_no_windup(earlier, after)
    }
  }

  claim if before.aim == limits.apply(before.demand) { only_unwinds(before, after, limits) }
  claim if parts_add_up_closely(before) and are_ordinary_limits(limits) { parts_add_up(after) }

  (integral, demand) = (last.command.parts.integral, last.command.demand)
  stored = last.lasting.demand(integral)
  steady = last.steady_demand()
  (least, greatest) = (min(min(stored, steady), demand), max(max(stored, steady), demand))
  if integral > 0.0 and least > limits.high {
    excess = min(least - limits.high, integral)
    proof both_lose(last, excess, limits.high)
    return last.with_integral(integral - excess, max(demand - excess, limits.high))
  }

  if integral < 0.0 and greatest < limits.low {
    excess = max(greatest - limits.low, integral)
    proof both_lose(last, excess, limits.low)
    return last.with_integral(integral - excess, min(demand - excess, limits.low))
  }

  last
}

fn State.with_integral(self, integral: F64, demand: F64) -> State {
  State {
    ..self,
    command: Command { ..@command, demand, parts: Parts { ..@command.parts, integral } },
  }
}
