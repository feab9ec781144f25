// Lemmas for what `given_way` claims at an unchanged rate.

part of law

spec fn ramps_on(last: Step, after: Step, limits: Limits) -> Bool {
  after.sample.rate == last.sample.rate
    and after.passing is not none
    and limits.contain(last.command.aim)
}

// The main lemma. Its requirements say how `given_way` works out `demand`.
proof fn giving_way_holds_ground(
  last: Step,
  after: Step,
  limit: F64,
  wanted: Finite,
  before: Finite,
  grown: Finite,
  demand: Finite,
  elapsed: Duration,
  limits: Limits,
) {
  spec moved = after.before_accumulating(last)
  spec unaided = Step { ..moved, passing: none }
  spec growth = after.growth(elapsed, limits)
  spec sum = grown + (unaided.demand() - before)
  spec from = limit + -last.applied.kd * last.sample.rate
  spec to = limit + -after.applied.kd * after.sample.rate

  require limits.contain(limit),
    identical(wanted, last.command.aim + (limits.apply(to) - limits.apply(from)))
  require is_between(before, moved.demand(), unaided.demand()),
    is_between(before, unaided.demand(), wanted)
  require is_within_growth(before, grown, growth),
    limits.apply(grown) == limits.apply(before + growth)
  require is_between(demand, grown, sum), is_between(demand, sum, before)

  claim every again: Step {
    every fade: Duration? {
      if runs_on(last, after, elapsed, limits, fade)
          and ramps_on(last, after, limits)
          and identical(again.sample, after.sample)
          and identical(again.command.gains, after.command.gains)
          and again.command.aim == limits.apply(demand) {
        holds_its_ground(last, again, elapsed, limits, fade)
      }
    }
  } by {
    rate_pulls(last, after, limit, elapsed, limits, fade)
    gives_way_in_full(last, after, again, wanted, before, grown, demand, elapsed, limits, fade)
  }

  claim if before == moved.demand() and demand == grown {
    limits.apply(demand) == limits.apply(moved.demand() + growth)
  }
}

proof fn gives_way_in_full(
  last: Step,
  after: Step,
  again: Step,
  wanted: Finite,
  before: Finite,
  grown: Finite,
  demand: Finite,
  elapsed: Duration,
  limits: Limits,
  fade: Duration?,
) {
  spec moved = after.before_accumulating(last)
  spec unaided = Step { ..moved, passing: none }
  spec growth = after.growth(elapsed, limits)
  spec sum = grown + (unaided.demand() - before)
  spec alone = incremental_aim(
    Step { ..last, passing: none },
    after.sample,
    after.command.gains,
    elapsed,
    limits,
    fade,
  )

  require runs_on(last, after, elapsed, limits, fade), ramps_on(last, after, limits)
  require follows_rate(last, after, wanted)
  require is_between(before, moved.demand(), unaided.demand()),
    is_between(before, unaided.demand(), wanted)
  require is_within_growth(before, grown, growth),
    limits.apply(grown) == limits.apply(before + growth)
  require is_between(demand, grown, sum), is_between(demand, sum, before)
  require identical(again.sample, after.sample), identical(again.command.gains, after.command.gains)
  require again.command.aim == limits.apply(demand)

  claim holds_its_ground(last, again, elapsed, limits, fade)

  is_in_range(last, after, elapsed, limits, fade)
  demand_adds_up(moved)
  demand_adds_up(unaided)
  offset_adds(after.passing else no_offset, unaided.demand())
  prove (moved.demand() - (unaided.demand() + after.passing_offset())).abs() <= 4e-6
  prove held_share(last.sample.rate, after.sample.rate) == 1.0
  prove is_term(after.passing_offset())
  prove (after.passing_offset() - last.passing_offset()).abs() <= 2e-6 by {
    stays_whole(
      last.passing else no_offset,
      after.passing else no_offset,
      held_share(last.sample.rate, after.sample.rate),
    )
  }

  pulls_one_way(
    last.passing_offset(),
    after.passing_offset(),
    moved.demand(),
    unaided.demand(),
    before,
  )
  prove identical(after.applied.kd, last.applied.kd)
  term_stands_still(last.applied.kd, last.sample.rate, after.sample.rate)
  prove (wanted - last.command.aim).abs() <= 1e-5
  unaided_moves_by_increments(last, after, elapsed, limits, fade)
  ends_no_further_off(
    last.command.aim,
    alone,
    wanted,
    unaided.demand(),
    before,
    growth,
    grown,
    demand,
    limits,
  )
}

proof fn term_stands_still(gain: F64, before: F64, after: F64) {
  require is_ordinary_factor(gain),
    is_ordinary_factor(before),
    is_ordinary_factor(after),
    before == after

  claim (gain * after - gain * before).abs() + 1e-5 == 1e-5
}

proof fn stays_whole(before: Anchor, after: Anchor, share: F64) {
  require before.is_ordinary(), is_scaled(before, after, 0.0, share), share == 1.0

  claim (after.aim - after.sum - (before.aim - before.sum)).abs() <= 2e-6
}

// What's left of an offset pulls the same way as all of it did.
proof fn pulls_one_way(old_offset: F64, offset: F64, aided: F64, unaided: F64, before: F64) {
  require -2e8 <= old_offset <= 2e8, is_term(offset), (offset - old_offset).abs() <= 2e-6
  require -4e9 <= unaided <= 4e9, -6e9 <= aided <= 6e9, (aided - (unaided + offset)).abs() <= 4e-6
  require is_between(before, aided, unaided)

  claim -6e9 <= before <= 6e9
  claim if old_offset < 0.0 { before - unaided <= 1e-5 } else { before - unaided >= -1e-5 }
}

// The step with its passing offset dropped is the one that a loop without it would have taken.
proof fn unaided_moves_by_increments(
  last: Step,
  after: Step,
  elapsed: Duration,
  limits: Limits,
  fade: Duration?,
) {
  spec sample = after.sample
  spec gains = after.command.gains
  spec from = Step { ..last, passing: none }
  spec to = Step { ..after.before_accumulating(last), passing: none }
  spec i = after.growth(elapsed, limits)
  spec alone = incremental_aim(from, sample, gains, elapsed, limits, fade)

  require runs_on(last, after, elapsed, limits, fade)

  claim limits.contain(alone) and limits.apply(to.demand() + i).is_near(alone, rounding)

  rest = limits.resting_output()
  term_moves(last.applied.kp, gains.kp, last.sample.error, sample.error)
  term_moves(last.applied.kd, gains.kd, last.sample.rate, sample.rate)
  demand_adds_up(from)
  demand_adds_up(to)
  p = term_move(last.applied.kp, gains.kp, last.sample.error, sample.error)
  d = term_move(last.applied.kd, gains.kd, last.sample.rate, sample.rate)
  passed = from.passing_offset() * (1.0 - held_share(last.sample.rate, sample.rate))
  faded = (last.lasting_offset() - rest) * (1.0 - unfaded(fade, elapsed))
  prove passed == 0.0
  share_goes(last.lasting_offset(), after.lasting_offset(), rest, unfaded(fade, elapsed))
  moves = Terms { p, d, i, lasting: faded, passing: passed }
  moves_add_up(from.terms(), to.terms(), moves, from.demand(), to.demand())
  limits_narrow(
    limits.apply(to.demand() + i),
    to.demand() + i,
    from.demand() + (p + i - d - passed - faded),
    limits,
  )
}

proof fn ends_no_further_off(
  aim: F64,
  alone: F64,
  wanted: F64,
  unaided: F64,
  before: F64,
  growth: F64,
  grown: F64,
  demand: F64,
  limits: Limits,
) {
  spec sum = grown + (unaided - before)

  require are_ordinary_limits(limits), limits.contain(aim), limits.contain(alone)
  require is_term(wanted), is_term(growth), -4e9 <= unaided <= 4e9, -6e9 <= before <= 6e9
  require (wanted - aim).abs() <= 1e-5, limits.apply(unaided + growth).is_near(alone, rounding)
  require is_between(before, unaided, wanted)
  require is_within_growth(before, grown, growth),
    limits.apply(grown) == limits.apply(before + growth)
  require is_between(demand, grown, sum), is_between(demand, sum, before)

  claim if before - unaided <= 1e-5 { limits.apply(demand) >= min(aim, alone) - 2.0 * rounding }
  claim if before - unaided >= -1e-5 { limits.apply(demand) <= max(aim, alone) + 2.0 * rounding }

  prove is_ordinary_term(aim) and is_ordinary_term(alone)
  prove -7e9 <= grown <= 7e9
  prove -2e10 <= demand <= 2e10
  free = unaided + growth
  prove (limits.apply(free) - alone).abs() <= rounding
  if before - unaided <= 1e-5 {
    falls_no_further(aim, wanted, unaided, before, growth, grown, demand)
    if growth <= 0.0 {
      stays_above(demand, demand, demand, aim, free, alone, limits)
    } else {
      stays_above(demand, grown, before + growth, aim, free, alone, limits)
    }
  }

  if before - unaided >= -1e-5 {
    rises_no_further(aim, wanted, unaided, before, growth, grown, demand)
    if growth >= 0.0 {
      stays_below(demand, demand, demand, aim, free, alone, limits)
    } else {
      stays_below(demand, grown, before + growth, aim, free, alone, limits)
    }
  }
}

proof fn falls_no_further(
  aim: F64,
  wanted: F64,
  unaided: F64,
  before: F64,
  growth: F64,
  grown: F64,
  demand: F64,
) {
  spec sum = grown + (unaided - before)
  spec least = min(aim, unaided + growth) - 3e-5

  require is_ordinary_term(aim), is_term(wanted), (wanted - aim).abs() <= 1e-5, is_term(growth)
  require -4e9 <= unaided <= 4e9,
    -6e9 <= before <= 6e9,
    -7e9 <= grown <= 7e9,
    -2e10 <= demand <= 2e10
  require is_between(before, unaided, wanted), before - unaided <= 1e-5
  require is_within_growth(before, grown, growth)
  require is_between(demand, grown, sum), is_between(demand, sum, before)

  claim if growth <= 0.0 { demand >= least }
  claim if growth > 0.0 { demand >= grown - 3e-5 and before + growth >= least }

  prove sum >= grown - 3e-5
  prove if growth <= 0.0 { sum >= unaided + growth - 3e-5 }
  prove if growth <= 0.0 { before >= least }
}

proof fn rises_no_further(
  aim: F64,
  wanted: F64,
  unaided: F64,
  before: F64,
  growth: F64,
  grown: F64,
  demand: F64,
) {
  spec sum = grown + (unaided - before)
  spec most = max(aim, unaided + growth) + 3e-5

  require is_ordinary_term(aim), is_term(wanted), (wanted - aim).abs() <= 1e-5, is_term(growth)
  require -4e9 <= unaided <= 4e9,
    -6e9 <= before <= 6e9,
    -7e9 <= grown <= 7e9,
    -2e10 <= demand <= 2e10
  require is_between(before, unaided, wanted), before - unaided >= -1e-5
  require is_within_growth(before, grown, growth)
  require is_between(demand, grown, sum), is_between(demand, sum, before)

  claim if growth >= 0.0 { demand <= most }
  claim if growth < 0.0 { demand <= grown + 3e-5 and before + growth <= most }

  prove sum <= grown + 3e-5
  prove if growth >= 0.0 { sum <= unaided + growth + 3e-5 }
  prove if growth >= 0.0 { before <= most }
}

// These two carry a bound on a demand through the limits.
proof fn stays_above(
  demand: F64,
  grown: F64,
  whole: F64,
  aim: F64,
  free: F64,
  alone: F64,
  limits: Limits,
) {
  require are_ordinary_limits(limits), limits.contain(aim), is_ordinary_term(alone)
  require -2e10 <= demand <= 2e10,
    -2e10 <= grown <= 2e10,
    -2e10 <= whole <= 2e10,
    -2e10 <= free <= 2e10
  require limits.apply(grown) == limits.apply(whole), (limits.apply(free) - alone).abs() <= rounding
  require demand >= grown - 3e-5, whole >= min(aim, free) - 3e-5

  claim limits.apply(demand) >= min(aim, alone) - 2.0 * rounding

  prove is_ordinary_term(aim)
  prove limits.apply(demand) >= limits.apply(grown) - 4e-5
  prove limits.apply(whole) >= min(aim, limits.apply(free)) - 4e-5
}

proof fn stays_below(
  demand: F64,
  grown: F64,
  whole: F64,
  aim: F64,
  free: F64,
  alone: F64,
  limits: Limits,
) {
  require are_ordinary_limits(limits), limits.contain(aim), is_ordinary_term(alone)
  require -2e10 <= demand <= 2e10,
    -2e10 <= grown <= 2e10,
    -2e10 <= whole <= 2e10,
    -2e10 <= free <= 2e10
  require limits.apply(grown) == limits.apply(whole), (limits.apply(free) - alone).abs() <= rounding
  require demand <= grown + 3e-5, whole <= max(aim, free) + 3e-5

  claim limits.apply(demand) <= max(aim, alone) + 2.0 * rounding

  prove is_ordinary_term(aim)
  prove limits.apply(demand) <= limits.apply(grown) + 4e-5
  prove limits.apply(whole) <= max(aim, limits.apply(free)) + 4e-5
}
