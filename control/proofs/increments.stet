// Lemmas that `advanced` moves the aim as an incremental PID would, to within rounding.

part of law

// The main lemma. Its requirements say how `advanced` makes `after` from `last`.
proof fn advances_by_increments(last: State, after: State, step: Step) {
  spec sample = after.sample
  spec gains = after.command.gains
  spec growth = gains.ki * sample.error * step.elapsed.float_seconds()
  spec i = after.growth(step)
  spec before = after.before_accumulating(last).demand()
  spec rest = step.limits.resting_output()

  require is_ordinary(last, sample, gains, step.limits), growth.is_finite()
  require responds(last, after, step)
  require grows_within_reach(last, after, step), has_its_parts(after)
  require is_within_growth(before, after.command.demand, i)
  require identical(
    after.command.parts.integral,
    last.command.parts.integral + (after.command.demand - before),
  )

  claim moves_by_increments(last, after, step)
  claim parts_add_up_closely(after.command) by {
    parts_are_the_terms(after, last.command.parts.integral, before, i)
  }

  claim accumulates_at_most(last.command, after.command, step.elapsed, step.limits) by {
    adds_its_worth(last.command.parts.integral, before, after.command.demand, i, growth)
  }

  claim offsets_only_shrink(last, after, step.limits) by {
    proportional_holds_back_less(last, sample, gains, step)
    derivative_holds_back_less(last.in_effect.kd, gains.kd, last.sample.rate, sample.rate)
    scaling_shrinks(last.lasting, after.lasting, rest, step.unfaded())
    passing_stays_or_goes(last, after, step)
  }

  proportional_moves(last, sample, gains, step)
  term_moves(last.in_effect.kd, gains.kd, last.sample.rate, sample.rate)
  demand_adds_up(last)
  demand_adds_up(after.before_accumulating(last))
  aim_moves_by_increments(last, after, before, i, after.command.aim, step)
}

// Wherever its reach stops the demand, it stops an incremental PID's too.
proof fn aim_moves_by_increments(
  last: State,
  after: State,
  before: F64,
  i: F64,
  aim: F64,
  step: Step,
) {
  spec sample = after.sample
  spec gains = after.command.gains
  spec expected = incremental_aim(last, sample, gains, step)

  require is_ordinary(last, sample, gains, step.limits), is_term(i)
  require responds(last, after, step)
  require identical(before, after.before_accumulating(last).demand())
  require identical(i, after.growth(step))
  require aim == step.limits.apply(stopped(before, before + i, step))

  claim step.limits.contain(expected) and aim.is_near(expected, rounding)

  demand_moves_by_increments(last, after, 0.0, step)
  demand_moves_by_increments(last, after, i, step)
  plain = incremental_demand(last, sample, gains, 0.0, step)
  grown = incremental_demand(last, sample, gains, i, step)
  reach_narrows(before, before + i, plain, grown, step)
  stop = stopped(before, before + i, step)
  limits_narrow(aim, stop, stopped(plain, grown, step), step.limits)
}

proof fn demand_moves_by_increments(last: State, after: State, i: F64, step: Step) {
  spec sample = after.sample
  spec gains = after.command.gains
  spec before = after.before_accumulating(last).demand()
  spec expected = incremental_demand(last, sample, gains, i, step)

  require is_ordinary(last, sample, gains, step.limits), is_term(i)
  require responds(last, after, step)

  claim -6e9 <= before <= 6e9 and are_close(before + i, expected)

  rest = step.limits.resting_output()
  proportional_moves(last, sample, gains, step)
  term_moves(last.in_effect.kd, gains.kd, last.sample.rate, sample.rate)
  demand_adds_up(last)
  demand_adds_up(after.before_accumulating(last))
  p = term_move(last.in_effect.kp, gains.kp, last.sample.error, sample.error)
    - faded_term(last, sample, gains, step)
  d = term_move(last.in_effect.kd, gains.kd, last.sample.rate, sample.rate)
  passed = passed_offset(last, sample, gains, step)
  faded = faded_offset(last, step)
  passing_stays_or_goes(last, after, step)
  share_goes(last.lasting_offset(), after.lasting_offset(), rest, step.unfaded())
  moves = Terms { p, d, i, lasting: faded, passing: passed }
  moves_add_up(last.terms(), after.before_accumulating(last).terms(), moves, last.demand(), before)
}

proof fn moves_add_up(
  old_terms: Terms,
  new_terms: Terms,
  moves: Terms,
  old_demand: F64,
  new_demand: F64,
) {
  require old_terms.add_up_to(old_demand), new_terms.add_up_to(new_demand), moves.are_in_range()
  require (new_terms.p - old_terms.p - moves.p).abs() <= 1e-5
  require (new_terms.d - old_terms.d - moves.d).abs() <= 3e-6
  require (old_terms.lasting - new_terms.lasting - moves.lasting).abs() <= 3e-6
  require (old_terms.passing - new_terms.passing - moves.passing).abs() <= 3e-6
  require new_terms.i == old_terms.i

  spec expected = old_demand + (moves.p + moves.i - moves.d - moves.passing - moves.lasting)

  claim -1e11 <= expected <= 1e11 and -1e11 <= new_demand + moves.i <= 1e11
  claim (new_demand + moves.i - expected).abs() <= rounding
}

spec fn are_close(a: F64, b: F64) -> Bool {
  -1e11 <= a <= 1e11 and -1e11 <= b <= 1e11 and (a - b).abs() <= rounding
}

// A reach never takes two demands further apart.
proof fn reach_narrows(a: F64, grown_a: F64, b: F64, grown_b: F64, step: Step) {
  require are_ordinary_limits(step.limits), are_close(a, b), are_close(grown_a, grown_b)

  claim are_close(stopped(a, grown_a, step), stopped(b, grown_b, step))

  (low, high) = (step.reach.low(step.limits), step.reach.high(step.limits))
  prove is_ordinary_term(low) and is_ordinary_term(high)
  ends_stay_close(a, b, low, low)
  ends_stay_close(a, b, high, high)
  ends_stay_close(grown_a, grown_b, min(a, low), min(b, low))
  ends_stay_close(max(grown_a, min(a, low)), max(grown_b, min(b, low)), max(a, high), max(b, high))
}

proof fn ends_stay_close(a: F64, b: F64, c: F64, d: F64) {
  require are_close(a, b), are_close(c, d)

  claim are_close(min(a, c), min(b, d)) and are_close(max(a, c), max(b, d))

  if a <= c and d <= b or c <= a and b <= d { crossed_ends_stay_close(a, b, c, d) }
}

proof fn crossed_ends_stay_close(a: F64, b: F64, c: F64, d: F64) {
  require are_close(a, b), are_close(c, d), a <= c and d <= b or c <= a and b <= d

  claim are_close(a, d)

  difference_rises(a, c, d)
  prove if d <= b { a - d >= a - b }
  prove if b <= d { a - d <= a - b }
}

// The limits never take two demands further apart.
proof fn limits_narrow(aim: F64, a: F64, b: F64, limits: Limits) {
  require -1e11 <= a <= 1e11, -1e11 <= b <= 1e11, is_term(limits.low), is_term(limits.high)
  require aim == limits.apply(a), (a - b).abs() <= rounding

  claim aim.is_near(limits.apply(b), rounding)

  prove (limits.apply(a) - limits.apply(b)).abs() <= (a - b).abs()
}
