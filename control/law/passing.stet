// The passing offset, which holds the aim still for as long as the reading keeps changing.
//
// While there is one, it's this and never the lasting offset that's fitted to an aim with the rate
// in it, so the rate leaves nothing lasting. Apart from rounding, all that it makes up for is what
// a new kp has added to a steady reading's demand beyond a limit. In order, it is:
// 1. Started, at zero, by a handover or a retune.
// 2. Fitted before each reading, so that the last state gives exactly its aim.
// 3. Kept whole or dropped, by the new reading's rate.
// 4. Made to give way, if it's holding the aim off a limit and the demand beyond that has shrunk.

part of law

// The passing offset to carry on with after a handover or a retune.
fn started_passing(sample: Sample, earlier: Offset?) -> Offset? {
  if sample.rate == 0.0 { none } else { earlier else no_offset }
}

// Returns the passing offset with which `lasting` gives the last state's aim.
fn fitted_passing(last: State, lasting: Offset, limits: Limits) -> Offset? {
  claim (result is none) == (last.passing is none)
  claim if limits.contain(last.command.aim) and result is some(same) {
    limits.apply(
      same.demand(lasting.demand(pid_sum(last.sample, last.in_effect, last.command.parts.integral)))
    ) == last.command.aim
  }

  earlier = try last.passing
  sum = pid_sum(last.sample, last.in_effect, last.command.parts.integral)
  earlier.fitted(last.command.aim, lasting.demand(sum), limits)
}

// Returns the passing offset for the next sample. It's kept whole for as long as it helps the
// derivative part to hold the aim off a limit, since it may be far larger than that part, and
// letting go of any share of it could be a leap. After that, the limit hides its going.
fn State.kept_or_dropped_passing(
  self,
  sample: Sample,
  in_effect: Gains,
  limits: Limits,
) -> Offset? {
  spec is_kept = keeps_passing_at(self, sample.rate, in_effect.kd, limits)

  claim (result is none) == (@passing is none or (sample.rate == 0.0 and @sample.rate != 0.0))
  claim if sample.rate == @sample.rate { identical(result, @passing) }
  claim is_whole_or_gone(@passing, result, is_kept)

  passing = try @passing
  if sample.rate == @sample.rate { return passing }
  if sample.rate == 0.0 { return none }
  if (sample.rate < 0.0) != (@sample.rate < 0.0) { return no_offset }

  // A filtered rate may never get to zero, but its part does get lost in this sum's rounding.
  offset = passing.amount()
  pull = offset + derivative(sample, in_effect)
  if pull < offset < 0.0 and @command.aim < limits.high { return passing }
  if pull > offset > 0.0 and @command.aim > limits.low { return passing }
  no_offset
}

// Whether the passing offset pulls away from a limit that a steady reading's aim would be at.
fn State.is_held_off(self, limits: Limits) -> Bool {
  claim result == is_held_off(self, limits)

  offset = @passing?.amount() else 0.0
  steady = limits.apply(@steady_demand())
  offset != 0.0 and steady == if offset < 0.0 { limits.high } else { limits.low }
}

// Works out `after` again from `last`, for an aim that's held off a limit. Its passing
// offset cancels demand from beyond that limit, and so has to shrink as that demand does. Otherwise
// it would drag the aim away, to snap back when the reading steadied.
fn with_passing_given_way(last: State, after: State, step: Step) -> State {
  spec stands_still = identical(last.sample, after.sample)
    and identical(last.in_effect.kd, after.in_effect.kd)
    and step.limits.apply(after.before_accumulating(last).demand()) == last.command.aim

  claim identical(result, State { ..after, passing: result.passing, command: result.command })
  claim identical(result.command.gains, after.command.gains)
  claim if after.passing is none { identical(result, after) }
  claim identical(result, after) or has_its_parts(result)
  claim identical(result, after) or has_no_windup(last.command, result.command)
  claim identical(result, after) or follows_its_demand(result.command, step)
  claim if stands_still and only_accumulates(last.command, after.command, step.elapsed) {
    only_accumulates(last.command, result.command, step.elapsed)
  }

  claim identical(result, after) or is_as_smooth(last, after, result, step)
  claim if runs_on(last, after, step)
      and grows_within_reach(last, after, step)
      and ramps_on(last, after, step.limits) {
    holds_its_ground(last, result, step)
  }

  passing = after.passing else return after
  (sample, gains, integral) = (after.sample, after.command.gains, last.command.parts.integral)
  unaided = after.lasting.demand(pid_sum(sample, after.in_effect, integral))
  aided = passing.demand(unaided)

  // While any of the offset is left, only the derivative part takes the aim further from the
  // limit.
  limit = step.limits.apply(last.steady_demand())
  by_rate = step.limits.apply(limit + derivative(sample, after.in_effect))
    - step.limits.apply(limit + derivative(last.sample, last.in_effect))
  wanted = last.command.aim + by_rate
  before = nearest_between(wanted, aided, unaided)
  growth = gains.ki * sample.error * step.elapsed.float_seconds()
  grown = integrate(before, growth, step)
  sum = grown + (unaided - before)
  demand = nearest_between(before, grown, sum)
  proof giving_way_holds_ground(last, after, limit, wanted, before, grown, demand, step)
  if before == aided and demand == grown { return after }

  left = if demand == sum { no_offset } else { Offset { aim: demand, sum } }
  again = Draft {
    sample,
    gains,
    in_effect: after.in_effect,
    lasting: after.lasting,
    passing: left,
    integral: integral + (grown - before),
    demand,
  }.finished(step)

  proof integral_follows(integral, before, grown)
  prove again.passing_offset() == demand - sum
  prove if stands_still { only_accumulates(last.command, again.command, step.elapsed) } by {
    prove by_rate == 0.0
    prove wanted == last.command.aim
    prove step.limits.apply(before) == last.command.aim
    limits_keep_order(demand, grown, before, step.limits)
    grows_no_further(
      last.command.aim,
      step.limits.apply(before),
      step.limits.apply(grown),
      step.limits.apply(demand),
      growth,
    )
  }

  prove is_as_smooth(last, after, again, step) by {
    if runs_on(last, after, step) {
      if step.limits.contain(last.command.aim) { rate_pulls(last, after, limit, step) }

      gives_way_smoothly(last, after, again, wanted, before, grown, step)
    }
  }

  again
}
