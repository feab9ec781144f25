// Lemmas for what `with_passing_given_way` claims to within rounding.

part of law

// What holds of two demands holds of those between them, since rounding keeps them in order.
proof fn stays_near_between(
  a: Finite,
  b: Finite,
  before: Finite,
  growth: Finite,
  after: Finite,
  aim: Finite,
  most: Leeway,
  limits: Limits,
) {
  require stays_near(a, growth, aim, most, limits), stays_near(b, growth, aim, most, limits)
  require is_between(before, a, b)
  require is_between(after, limits.apply(before), limits.apply(before + growth))

  claim most.allows(after - aim)

  sum_rises(a, before, growth, growth)
  sum_rises(before, b, growth, growth)
  is_near_between(limits.apply(before), limits.apply(a), limits.apply(b), aim, most)
  is_near_between(
    limits.apply(before + growth),
    limits.apply(a + growth),
    limits.apply(b + growth),
    aim,
    most,
  )
}

// The main lemma. Its requirements say how `with_passing_given_way` makes `again` from `after`.
proof fn gives_way_smoothly(
  last: State,
  after: State,
  again: State,
  wanted: Finite,
  before: Finite,
  grown: Finite,
  step: Step,
) {
  spec moved = after.before_accumulating(last)
  spec unaided = State { ..moved, passing: none }
  spec growth = after.growth(step)
  spec sum = grown + (unaided.demand() - before)
  spec demand = again.command.demand
  spec gains = after.command.gains

  require runs_on(last, after, step)
  require if step.limits.contain(last.command.aim) { follows_rate(last, after, wanted) }
  require is_between(before, moved.demand(), unaided.demand()),
    is_between(before, moved.demand(), wanted)
  require is_within_growth(before, grown, growth)
  require is_between(demand, grown, sum), is_between(demand, grown, before)
  require identical(again, State { ..after, passing: again.passing, command: again.command })
  require identical(again.command.gains, gains), has_its_parts(again)
  require again.passing_offset() == demand - sum, again.command.aim == step.limits.apply(demand)
  require identical(again.command.parts.integral, last.command.parts.integral + (grown - before))

  claim is_no_larger(again.passing_offset(), last.passing_offset())
    and parts_add_up_closely(again.command)
  claim accumulates_at_most(last.command, again.command, step.elapsed, step.limits) by {
    worth = gains.ki * after.sample.error * step.elapsed.float_seconds()
    adds_its_worth(last.command.parts.integral, before, grown, growth, worth)
  }

  claim if step.limits.apply(last.demand()) == last.command.aim {
    has_no_jump(last, again, step)
  } by {
    aided_stays_near(last, after, step)
    wanted_stays_near(last, after, wanted, step)
    limits_keep_order(demand, before, before + growth, step.limits)
    stays_near_between(
      moved.demand(),
      wanted,
      before,
      growth,
      again.command.aim,
      last.command.aim,
      last.causes(after.sample, gains, step).leeway(),
      step.limits,
    )
  }

  is_in_range(last, after, step)
  demand_adds_up(moved)
  demand_adds_up(unaided)
  offset_adds(after.passing else no_offset, unaided.demand())
  prove (moved.demand() - (unaided.demand() + after.passing_offset())).abs() <= 4e-6
  prove -5e9 <= moved.demand() <= 5e9 by { prove is_term(after.passing_offset()) }
  grows_in_range(moved.demand(), unaided.demand(), before, grown, growth)
  less_is_left(
    last.passing_offset(),
    after.passing_offset(),
    moved.demand(),
    unaided.demand(),
    before,
    grown,
    demand,
  )
  what_is_left_adds_up(unaided.terms(), again.terms(), unaided.demand(), before, grown, demand)
  parts_are_the_terms(again, again.command.parts.integral, demand, 0.0)
}

// Whether `wanted` is the last aim plus some or all of the derivative part's move.
spec fn follows_rate(last: State, after: State, wanted: F64) -> Bool {
  is_term(wanted) and is_part_of(wanted - last.command.aim, last.terms().d - after.terms().d)
}

proof fn is_in_range(last: State, after: State, step: Step) {
  spec passing = after.passing else no_offset

  require runs_on(last, after, step)

  claim is_term(after.in_effect.kd) and is_term(after.terms().p)
  claim -3e8 <= after.terms().d <= 3e8 and -1e8 <= last.terms().d <= 1e8
  claim is_term(after.lasting.aim) and is_term(after.lasting.sum)
  claim is_term(passing.aim) and is_term(passing.sum)
  claim -2e8 <= after.growth(step) <= 2e8
  claim -2e8 <= last.passing_offset() <= 2e8
  claim after.passing_offset().abs() <= last.passing_offset().abs()

  proportional_moves(last, after.sample, after.command.gains, step)
  term_moves(last.in_effect.kd, after.command.gains.kd, last.sample.rate, after.sample.rate)
  earlier = last.passing else no_offset
  prove identical(last.passing_offset(), earlier.aim - earlier.sum)
  prove identical(after.passing_offset(), passing.aim - passing.sum)
}

proof fn grows_in_range(a: F64, b: F64, before: F64, grown: F64, growth: F64) {
  require -5e9 <= a <= 5e9, -5e9 <= b <= 5e9, is_between(before, a, b)
  require -2e8 <= growth <= 2e8, is_within_growth(before, grown, growth)

  claim -5e9 <= before <= 5e9 and -7e9 <= grown <= 7e9 and (grown - before).abs() <= 3e8
}

proof fn less_is_left(
  old_offset: F64,
  offset: F64,
  aided: F64,
  unaided: F64,
  before: F64,
  grown: F64,
  demand: F64,
) {
  spec sum = grown + (unaided - before)

  require -2e8 <= old_offset <= 2e8, offset.abs() <= old_offset.abs() + 1e-5
  require -4e9 <= unaided <= 4e9, -6e9 <= aided <= 6e9, -7e9 <= grown <= 7e9
  require (aided - (unaided + offset)).abs() <= 4e-6
  require is_between(before, aided, unaided), is_between(demand, grown, sum)

  claim is_no_larger(demand - sum, old_offset) and is_term(demand - sum)

  prove is_term(offset)
  prove -6e9 <= before <= 6e9
  prove (unaided - before).abs() <= offset.abs() + 1e-5
  prove -2e10 <= demand <= 2e10
  prove (demand - sum).abs() <= (unaided - before).abs() + 2e-5
}

proof fn what_is_left_adds_up(
  old_terms: Terms,
  terms: Terms,
  unaided: F64,
  before: F64,
  grown: F64,
  demand: F64,
) {
  require old_terms.are_in_range(), is_ordinary_term(old_terms.i), -4e9 <= unaided <= 4e9
  require (unaided - (old_terms.p - old_terms.d + old_terms.i + old_terms.lasting)).abs() <= 8e-6
  require -5e9 <= before <= 5e9,
    -7e9 <= grown <= 7e9,
    (grown - before).abs() <= 3e8,
    is_between(demand, grown, before)
  require terms.p == old_terms.p, terms.d == old_terms.d, terms.lasting == old_terms.lasting
  require terms.i == old_terms.i + (grown - before)
  require terms.passing == demand - (grown + (unaided - before)), is_term(terms.passing)

  claim terms.add_up_to(demand)

  prove -6e9 <= demand <= 6e9
}

// The leeway covers the growth and the derivative term's move, or any part of that.
proof fn leeway_covers(last: State, after: State, pulled: F64, step: Step) {
  spec sample = after.sample
  spec gains = after.command.gains
  spec most = last.causes(sample, gains, step).leeway()

  require runs_on(last, after, step)
  require is_part_of(pulled, last.terms().d - after.terms().d)

  claim most.covers(pulled, after.growth(step))

  term_is_called_for(last.in_effect.kd, gains.kd, last.sample.rate, sample.rate)
  term_moves(last.in_effect.kd, gains.kd, last.sample.rate, sample.rate)
  causes_are_in_range(last, after, step)
  causes_cover(
    last.causes(sample, gains, step),
    pulled,
    last.terms().d,
    after.terms().d,
    term_move(last.in_effect.kd, gains.kd, last.sample.rate, sample.rate),
  )
}

// Whether it allows either of these moves, or both, with room for rounding.
spec fn Leeway.covers(self, a: F64, b: F64) -> Bool {
  -7e8 <= a <= 7e8
    and @fall <= 1e10
    and @rise <= 1e10
    and max(-a, 0.0) + max(-b, 0.0) + rounding <= @fall
    and max(a, 0.0) + max(b, 0.0) + rounding <= @rise
}

proof fn causes_cover(causes: Causes, pulled: F64, old_d: F64, d: F64, move: F64) {
  require causes.are_in_range(), -2e8 <= old_d <= 2e8, -2e8 <= d <= 2e8, is_term(move)
  require (d - old_d - move).abs() <= 3e-6, causes.d.spares(-move, -1e-5)
  require is_part_of(pulled, old_d - d)

  claim causes.leeway().covers(pulled, causes.i)

  prove is_term(pulled)
  prove causes.d.spares(pulled, -3e-5)
}

proof fn wanted_stays_near(last: State, after: State, wanted: F64, step: Step) {
  spec most = last.causes(after.sample, after.command.gains, step).leeway()

  require runs_on(last, after, step), step.limits.contain(last.command.aim)
  require follows_rate(last, after, wanted)

  claim stays_near(wanted, after.growth(step), last.command.aim, most, step.limits)

  is_in_range(last, after, step)
  leeway_covers(last, after, wanted - last.command.aim, step)
  limits_keep_near(wanted, after.growth(step), last.command.aim, most, step.limits)
}

proof fn limits_keep_near(wanted: F64, growth: F64, aim: F64, most: Leeway, limits: Limits) {
  require is_term(wanted), is_term(growth), are_ordinary_limits(limits)
  require limits.contain(aim), most.covers(wanted - aim, growth)

  claim stays_near(wanted, growth, aim, most, limits)

  prove is_ordinary_term(aim)
  prove 0.0 <= most.fall and 0.0 <= most.rise
  prove most.allows(wanted - aim) and most.allows(wanted + growth - aim)

  is_near_between(limits.apply(wanted), aim, wanted, aim, most)
  is_near_between(limits.apply(wanted + growth), aim, wanted + growth, aim, most)
}

proof fn rate_pulls(last: State, after: State, limit: F64, step: Step) {
  spec from = limit + -last.in_effect.kd * last.sample.rate
  spec to = limit + -after.in_effect.kd * after.sample.rate

  require runs_on(last, after, step)
  require step.limits.contain(last.command.aim), step.limits.contain(limit)

  claim follows_rate(
    last,
    after,
    last.command.aim + (step.limits.apply(to) - step.limits.apply(from)),
  )

  is_in_range(last, after, step)
  limits_narrow_a_pull(
    last.command.aim,
    limit,
    last.terms().d,
    after.terms().d,
    from,
    to,
    step.limits,
  )
}

proof fn limits_narrow_a_pull(
  aim: F64,
  limit: F64,
  old_d: F64,
  d: F64,
  from: F64,
  to: F64,
  limits: Limits,
) {
  spec wanted = aim + (limits.apply(to) - limits.apply(from))

  require is_ordinary_term(aim), is_ordinary_term(limit), are_ordinary_limits(limits)
  require is_term(old_d), is_term(d), from == limit + -old_d, to == limit + -d

  claim is_term(wanted) and is_part_of(wanted - aim, old_d - d)

  prove is_ordinary_term(limits.apply(to)) and is_ordinary_term(limits.apply(from))
  prove -1e9 <= from <= 1e9 and -1e9 <= to <= 1e9
  prove is_between(limits.apply(to) - limits.apply(from), 0.0, to - from)
}

proof fn giving_way_is_smooth(last: State, after: State, again: State, step: Step) {
  require runs_on(last, after, step),
    runs_smoothly(last, after, step),
    parts_add_up_closely(after.command)
  require identical(again, State { ..after, passing: again.passing, command: again.command })
  require identical(again.command.gains, after.command.gains)
  require identical(again, after)
    or (is_held_off(last, step.limits) and is_as_smooth(last, after, again, step))

  claim runs_smoothly(last, again, step) and parts_add_up_closely(again.command)
}
