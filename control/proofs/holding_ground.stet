// Lemmas for what `with_passing_given_way` claims at an unchanged rate.

part of law

// The main lemma. Its requirements say how `with_passing_given_way` works out `demand`.
proof fn giving_way_holds_ground(
  last: State,
  after: State,
  limit: F64,
  wanted: Finite,
  before: Finite,
  grown: Finite,
  demand: Finite,
  step: Step,
) {
  spec moved = after.before_accumulating(last)
  spec unaided = State { ..moved, passing: none }
  spec growth = after.growth(step)
  spec sum = grown + (unaided.demand() - before)
  spec from = limit + -last.in_effect.kd * last.sample.rate
  spec to = limit + -after.in_effect.kd * after.sample.rate

  require step.limits.contain(limit),
    identical(wanted, last.command.aim + (step.limits.apply(to) - step.limits.apply(from)))
  require is_between(before, moved.demand(), unaided.demand()),
    is_between(before, unaided.demand(), wanted)
  require is_within_growth(before, grown, growth), grown == stopped(before, before + growth, step)
  require is_between(demand, grown, sum), is_between(demand, sum, before)

  claim every again: State {
    if runs_on(last, after, step)
        and ramps_on(last, after, step.limits)
        and identical(again.sample, after.sample)
        and identical(again.command.gains, after.command.gains)
        and again.command.aim == step.limits.apply(demand) {
      holds_its_ground(last, again, step)
    }
  } by {
    rate_pulls(last, after, limit, step)
    gives_way_in_full(last, after, again, wanted, before, grown, demand, step)
  }

  claim if before == moved.demand() and demand == grown {
    step.limits.apply(demand)
      == step.limits.apply(stopped(moved.demand(), moved.demand() + growth, step))
  }
}

proof fn gives_way_in_full(
  last: State,
  after: State,
  again: State,
  wanted: Finite,
  before: Finite,
  grown: Finite,
  demand: Finite,
  step: Step,
) {
  spec moved = after.before_accumulating(last)
  spec unaided = State { ..moved, passing: none }
  spec growth = after.growth(step)
  spec sum = grown + (unaided.demand() - before)
  spec alone =
    incremental_aim(State { ..last, passing: none }, after.sample, after.command.gains, step)

  require runs_on(last, after, step), ramps_on(last, after, step.limits)
  require follows_rate(last, after, wanted)
  require is_between(before, moved.demand(), unaided.demand()),
    is_between(before, unaided.demand(), wanted)
  require is_within_growth(before, grown, growth), grown == stopped(before, before + growth, step)
  require is_between(demand, grown, sum), is_between(demand, sum, before)
  require identical(again.sample, after.sample), identical(again.command.gains, after.command.gains)
  require again.command.aim == step.limits.apply(demand)

  claim holds_its_ground(last, again, step)

  is_in_range(last, after, step)
  demand_adds_up(moved)
  demand_adds_up(unaided)
  offset_adds(after.passing else no_offset, unaided.demand())
  prove (moved.demand() - (unaided.demand() + after.passing_offset())).abs() <= 4e-6
  prove keeps_passing(last, after.sample, after.command.gains, step.limits)
  prove is_term(after.passing_offset())
  prove after.passing_offset() == last.passing_offset()
  pulls_one_way(after.passing_offset(), moved.demand(), unaided.demand(), before)
  prove identical(after.in_effect.kd, last.in_effect.kd)
  term_stands_still(last.in_effect.kd, last.sample.rate, after.sample.rate)
  prove last.terms().d - after.terms().d == 0.0
  is_part_of_nothing(wanted - last.command.aim, last.terms().d - after.terms().d)
  unaided_moves_by_increments(last, after, step)
  ends_no_further_off(
    last.command.aim,
    alone,
    wanted,
    unaided.demand(),
    before,
    growth,
    grown,
    demand,
    step,
  )
}

proof fn term_stands_still(gain: F64, before: F64, after: F64) {
  require is_ordinary_factor(gain),
    is_ordinary_factor(before),
    is_ordinary_factor(after),
    before == after

  claim gain * before - gain * after == 0.0
}

proof fn is_part_of_nothing(part: F64, whole: F64) {
  require is_part_of(part, whole), whole == 0.0

  claim part.abs() <= 1e-5
}

// What's left of an offset pulls the same way as all of it did.
proof fn pulls_one_way(offset: F64, aided: F64, unaided: F64, before: F64) {
  require is_term(offset)
  require -4e9 <= unaided <= 4e9, -6e9 <= aided <= 6e9, (aided - (unaided + offset)).abs() <= 4e-6
  require is_between(before, aided, unaided)

  claim -6e9 <= before <= 6e9
  claim if offset < 0.0 { before - unaided <= 1e-5 } else { before - unaided >= -1e-5 }
}

// The state with its passing offset dropped is the one that a loop without it would have reached.
proof fn unaided_moves_by_increments(last: State, after: State, step: Step) {
  spec sample = after.sample
  spec gains = after.command.gains
  spec from = State { ..last, passing: none }
  spec to = State { ..after.before_accumulating(last), passing: none }
  spec i = after.growth(step)
  spec alone = incremental_aim(from, sample, gains, step)

  require runs_on(last, after, step)

  claim step.limits.contain(alone)
    and step.limits.apply(stopped(to.demand(), to.demand() + i, step)).is_near(alone, rounding)

  is_in_range(last, after, step)
  unaided = State { ..after, passing: none }
  demand_moves_by_increments(from, unaided, i, step)
  aim = step.limits.apply(stopped(to.demand(), to.demand() + i, step))
  aim_moves_by_increments(from, unaided, to.demand(), i, aim, step)
}

proof fn ends_no_further_off(
  aim: F64,
  alone: F64,
  wanted: F64,
  unaided: F64,
  before: F64,
  growth: F64,
  grown: F64,
  demand: F64,
  step: Step,
) {
  spec sum = grown + (unaided - before)
  spec free = stopped(unaided, unaided + growth, step)

  require are_ordinary_limits(step.limits), step.limits.contain(aim), step.limits.contain(alone)
  require is_term(wanted), is_term(growth), -4e9 <= unaided <= 4e9, -6e9 <= before <= 6e9
  require (wanted - aim).abs() <= 1e-5, step.limits.apply(free).is_near(alone, rounding)
  require is_between(before, unaided, wanted)
  require grown == stopped(before, before + growth, step)
  require is_between(demand, grown, sum), is_between(demand, sum, before)

  claim if before - unaided <= 1e-5 {
    step.limits.apply(demand) >= min(aim, alone) - 2.0 * rounding
  }

  claim if before - unaided >= -1e-5 {
    step.limits.apply(demand) <= max(aim, alone) + 2.0 * rounding
  }

  (low, high) = (step.reach.low(step.limits), step.reach.high(step.limits))
  prove is_ordinary_term(low) and is_ordinary_term(high) and low <= high
  prove is_ordinary_term(aim) and is_ordinary_term(alone)
  prove -7e9 <= grown <= 7e9 and -7e9 <= free <= 7e9
  prove -2e10 <= demand <= 2e10
  prove (step.limits.apply(free) - alone).abs() <= rounding
  if before - unaided <= 1e-5 {
    falls_no_further(aim, wanted, unaided, before, growth, grown, free, demand, low, high)
  }

  if before - unaided >= -1e-5 {
    rises_no_further(aim, wanted, unaided, before, growth, grown, free, demand, low, high)
  }

  limits_keep_bounds(demand, aim, free, alone, step.limits)
}

// `free` is where the growth would have taken the demand with no passing offset.
proof fn falls_no_further(
  aim: F64,
  wanted: F64,
  unaided: F64,
  before: F64,
  growth: F64,
  grown: F64,
  free: F64,
  demand: F64,
  low: F64,
  high: F64,
) {
  spec sum = grown + (unaided - before)

  require is_ordinary_term(aim), is_term(wanted), (wanted - aim).abs() <= 1e-5, is_term(growth)
  require is_ordinary_term(low), is_ordinary_term(high), low <= high
  require -4e9 <= unaided <= 4e9, -6e9 <= before <= 6e9, -2e10 <= demand <= 2e10
  require -7e9 <= grown <= 7e9, -7e9 <= free <= 7e9
  require is_between(before, unaided, wanted)
  require grown == (before + growth).clamp(min(before, low), max(before, high))
  require free == (unaided + growth).clamp(min(unaided, low), max(unaided, high))
  require is_between(demand, grown, sum), is_between(demand, sum, before)
  require before - unaided <= 1e-5

  claim demand >= min(aim, free) - 5e-5

  sum_rises(before, unaided, growth, growth)
  sum_keeps_up(unaided, before, growth, grown, low)
  if growth <= 0.0 {
    prove grown >= before + growth and grown >= min(before, low)
    prove free == max(unaided + growth, min(unaided, low))
    prove sum >= free - 3e-5
    prove before >= wanted or before >= free
    stays_above(aim, wanted, free, before, sum)
  } else {
    prove grown >= before
    prove if before >= unaided { grown >= free }
    prove grown >= wanted or grown >= free
    stays_above(aim, wanted, free, grown, sum)
  }
}

proof fn rises_no_further(
  aim: F64,
  wanted: F64,
  unaided: F64,
  before: F64,
  growth: F64,
  grown: F64,
  free: F64,
  demand: F64,
  low: F64,
  high: F64,
) {
  spec sum = grown + (unaided - before)

  require is_ordinary_term(aim), is_term(wanted), (wanted - aim).abs() <= 1e-5, is_term(growth)
  require is_ordinary_term(low), is_ordinary_term(high), low <= high
  require -4e9 <= unaided <= 4e9, -6e9 <= before <= 6e9, -2e10 <= demand <= 2e10
  require -7e9 <= grown <= 7e9, -7e9 <= free <= 7e9
  require is_between(before, unaided, wanted)
  require grown == (before + growth).clamp(min(before, low), max(before, high))
  require free == (unaided + growth).clamp(min(unaided, low), max(unaided, high))
  require is_between(demand, grown, sum), is_between(demand, sum, before)
  require before - unaided >= -1e-5

  claim demand <= max(aim, free) + 5e-5

  sum_rises(before, unaided, growth, growth)
  sum_keeps_up(unaided, before, growth, grown, high)
  if growth >= 0.0 {
    prove grown <= before + growth and grown <= max(before, high)
    prove free == min(unaided + growth, max(unaided, high))
    prove sum <= free + 3e-5
    prove before <= wanted or before <= free
    stays_below(aim, wanted, free, before, sum)
  } else {
    prove grown <= before
    prove if before <= unaided { grown <= free }
    prove grown <= wanted or grown <= free
    stays_below(aim, wanted, free, grown, sum)
  }
}

// These two bound both ends of what the demand is between.
proof fn stays_above(aim: F64, wanted: F64, free: F64, end: F64, sum: F64) {
  require is_ordinary_term(aim), is_term(wanted), (wanted - aim).abs() <= 1e-5
  require -7e9 <= free <= 7e9, -7e9 <= end <= 7e9, -2e10 <= sum <= 2e10
  require end >= wanted or end >= free, sum >= free - 3e-5 or sum >= end - 2e-5

  claim end >= min(aim, free) - 5e-5 and sum >= min(aim, free) - 5e-5
}

proof fn stays_below(aim: F64, wanted: F64, free: F64, end: F64, sum: F64) {
  require is_ordinary_term(aim), is_term(wanted), (wanted - aim).abs() <= 1e-5
  require -7e9 <= free <= 7e9, -7e9 <= end <= 7e9, -2e10 <= sum <= 2e10
  require end <= wanted or end <= free, sum <= free + 3e-5 or sum <= end + 2e-5

  claim end <= max(aim, free) + 5e-5 and sum <= max(aim, free) + 5e-5
}

proof fn sum_keeps_up(unaided: F64, before: F64, growth: F64, grown: F64, edge: F64) {
  spec sum = grown + (unaided - before)

  require -4e9 <= unaided <= 4e9, -6e9 <= before <= 6e9, -7e9 <= grown <= 7e9
  require is_term(growth), is_ordinary_term(edge)

  claim -2e10 <= sum <= 2e10
  claim if before - unaided <= 1e-5 { sum >= grown - 2e-5 }
  claim if before - unaided >= -1e-5 { sum <= grown + 2e-5 }
  claim if grown >= before + growth { sum >= unaided + growth - 3e-5 }
  claim if grown <= before + growth { sum <= unaided + growth + 3e-5 }
  claim if before - unaided <= 1e-5 and grown >= min(before, edge) {
    sum >= min(unaided, edge) - 3e-5
  }

  claim if before - unaided >= -1e-5 and grown <= max(before, edge) {
    sum <= max(unaided, edge) + 3e-5
  }
}

// Carries a bound on a demand through the limits.
proof fn limits_keep_bounds(demand: F64, aim: F64, free: F64, alone: F64, limits: Limits) {
  require are_ordinary_limits(limits), limits.contain(aim), is_ordinary_term(alone)
  require -2e10 <= demand <= 2e10, -2e10 <= free <= 2e10
  require (limits.apply(free) - alone).abs() <= rounding

  claim if demand >= min(aim, free) - 5e-5 {
    limits.apply(demand) >= min(aim, alone) - 2.0 * rounding
  } by {
    prove limits.apply(demand) >= min(aim, limits.apply(free)) - 6e-5
  }

  claim if demand <= max(aim, free) + 5e-5 {
    limits.apply(demand) <= max(aim, alone) + 2.0 * rounding
  } by {
    prove limits.apply(demand) <= max(aim, limits.apply(free)) + 6e-5
  }

  prove is_ordinary_term(aim)
}
