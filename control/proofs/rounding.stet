// Lemmas for the control law's claims that hold to within rounding.
//
// The prover bounds each rounding from its operands' ranges. So each lemma does a little algebra,
// and claims a range for its result as well as an error. The errors add up to less than `rounding`.

part of law

// Going through the offsets comes to the same as adding their amounts.
proof fn demand_adds_up(last: State) {
  spec p = last.in_effect.kp * last.sample.error
  spec d = last.in_effect.kd * last.sample.rate
  spec i = last.command.parts.integral

  require is_term(last.in_effect.kd), is_term(last.sample.rate)
  require is_term(p), is_term(d), is_term(i), is_term(last.lasting.aim), is_term(last.lasting.sum)
  require if last.passing is some(passing) { is_term(passing.aim) and is_term(passing.sum) }

  claim last.terms().add_up_to(last.demand())
  claim if last.passing is none {
    -4e9 <= last.demand() <= 4e9
      and (last.demand() - (p - d + i + last.lasting_offset())).abs() <= 8e-6
  }

  negates(last.in_effect.kd, last.sample.rate)
  prove is_term(-last.in_effect.kd * last.sample.rate)
  prove -2e9 <= last.sum() <= 2e9
  prove (last.sum() - (p - d + i)).abs() <= 2e-6
  offset_adds(last.lasting, last.sum())
  if last.passing is some(passing) { offset_adds(passing, last.lasting.added_to(last.sum())) }
}

proof fn negates(gain: F64, signal: F64) {
  require is_term(gain), is_term(signal)

  claim -gain * signal == -(gain * signal)
}

proof fn offset_adds(offset: Offset, sum: F64) {
  require is_term(offset.aim), is_term(offset.sum), -4e9 <= sum <= 4e9

  claim (offset.added_to(sum) - (sum + (offset.aim - offset.sum))).abs() <= 4e-6
}

// The main lemma. Its requirements say how `advanced` makes `after` from `last`.
proof fn advances_by_increments(last: State, after: State, step: Step) {
  spec sample = after.sample
  spec gains = after.command.gains
  spec growth = gains.ki * sample.error * step.elapsed.float_seconds()
  spec i = after.growth(step)
  spec before = after.before_accumulating(last).demand()
  spec rest = step.limits.resting_output()

  require is_ordinary(last, sample, gains, step.limits), growth.is_finite()
  require responds(last, after, step)
  require grows_within_reach(last, after, step), has_its_parts(after)
  require is_within_growth(before, after.command.demand, i)
  require identical(
    after.command.parts.integral,
    last.command.parts.integral + (after.command.demand - before),
  )

  claim moves_by_increments(last, after, step)
  claim parts_add_up_closely(after.command) by {
    parts_are_the_terms(after, last.command.parts.integral, before, i)
  }

  claim accumulates_at_most(last.command, after.command, step.elapsed, step.limits) by {
    adds_its_worth(last.command.parts.integral, before, after.command.demand, i, growth)
  }

  claim offsets_only_shrink(last, after, step.limits) by {
    proportional_holds_back_less(last, sample, gains, step)
    derivative_holds_back_less(last.in_effect.kd, gains.kd, last.sample.rate, sample.rate)
    scaling_shrinks(last.lasting, after.lasting, rest, step.unfaded())
    passing_stays_or_goes(last, after, step)
  }

  proportional_moves(last, sample, gains, step)
  term_moves(last.in_effect.kd, gains.kd, last.sample.rate, sample.rate)
  demand_adds_up(last)
  demand_adds_up(after.before_accumulating(last))
  aim_moves_by_increments(last, after, before, i, after.command.aim, step)
}

// Wherever its reach stops the demand, it stops an incremental PID's too.
proof fn aim_moves_by_increments(
  last: State,
  after: State,
  before: F64,
  i: F64,
  aim: F64,
  step: Step,
) {
  spec sample = after.sample
  spec gains = after.command.gains
  spec expected = incremental_aim(last, sample, gains, step)

  require is_ordinary(last, sample, gains, step.limits), is_term(i)
  require responds(last, after, step)
  require identical(before, after.before_accumulating(last).demand())
  require identical(i, after.growth(step))
  require aim == step.limits.apply(stopped(before, before + i, step))

  claim step.limits.contain(expected) and aim.is_near(expected, rounding)

  demand_moves_by_increments(last, after, 0.0, step)
  demand_moves_by_increments(last, after, i, step)
  plain = incremental_demand(last, sample, gains, 0.0, step)
  grown = incremental_demand(last, sample, gains, i, step)
  reach_narrows(before, before + i, plain, grown, step)
  stop = stopped(before, before + i, step)
  limits_narrow(aim, stop, stopped(plain, grown, step), step.limits)
}

proof fn demand_moves_by_increments(last: State, after: State, i: F64, step: Step) {
  spec sample = after.sample
  spec gains = after.command.gains
  spec before = after.before_accumulating(last).demand()
  spec expected = incremental_demand(last, sample, gains, i, step)

  require is_ordinary(last, sample, gains, step.limits), is_term(i)
  require responds(last, after, step)

  claim -6e9 <= before <= 6e9 and are_close(before + i, expected)

  rest = step.limits.resting_output()
  proportional_moves(last, sample, gains, step)
  term_moves(last.in_effect.kd, gains.kd, last.sample.rate, sample.rate)
  demand_adds_up(last)
  demand_adds_up(after.before_accumulating(last))
  p = term_move(last.in_effect.kp, gains.kp, last.sample.error, sample.error)
    - faded_term(last, sample, gains, step)
  d = term_move(last.in_effect.kd, gains.kd, last.sample.rate, sample.rate)
  passed = passed_offset(last, sample, gains, step)
  faded = faded_offset(last, step)
  passing_stays_or_goes(last, after, step)
  share_goes(last.lasting_offset(), after.lasting_offset(), rest, step.unfaded())
  moves = Terms { p, d, i, lasting: faded, passing: passed }
  moves_add_up(last.terms(), after.before_accumulating(last).terms(), moves, last.demand(), before)
}

spec fn are_close(a: F64, b: F64) -> Bool {
  -1e11 <= a <= 1e11 and -1e11 <= b <= 1e11 and (a - b).abs() <= rounding
}

// A reach never takes two demands further apart.
proof fn reach_narrows(a: F64, grown_a: F64, b: F64, grown_b: F64, step: Step) {
  require are_ordinary_limits(step.limits), are_close(a, b), are_close(grown_a, grown_b)

  claim are_close(stopped(a, grown_a, step), stopped(b, grown_b, step))

  (low, high) = (step.reach.low(step.limits), step.reach.high(step.limits))
  prove is_ordinary_term(low) and is_ordinary_term(high)
  ends_stay_close(a, b, low, low)
  ends_stay_close(a, b, high, high)
  ends_stay_close(grown_a, grown_b, min(a, low), min(b, low))
  ends_stay_close(max(grown_a, min(a, low)), max(grown_b, min(b, low)), max(a, high), max(b, high))
}

proof fn ends_stay_close(a: F64, b: F64, c: F64, d: F64) {
  require are_close(a, b), are_close(c, d)

  claim are_close(min(a, c), min(b, d)) and are_close(max(a, c), max(b, d))

  if a <= c and d <= b or c <= a and b <= d { crossed_ends_stay_close(a, b, c, d) }
}

proof fn crossed_ends_stay_close(a: F64, b: F64, c: F64, d: F64) {
  require are_close(a, b), are_close(c, d), a <= c and d <= b or c <= a and b <= d

  claim are_close(a, d)

  difference_rises(a, c, d)
  prove if d <= b { a - d >= a - b }
  prove if b <= d { a - d <= a - b }
}

// The integral part takes up the demand's growth, which is `worth` or less.
proof fn adds_its_worth(integral: F64, before: F64, grown: F64, growth: F64, worth: F64) {
  spec added = integral + (grown - before) - integral

  require is_ordinary_term(integral), -6e9 <= before <= 6e9, is_term(growth)
  require is_within_growth(before, grown, growth), is_between(growth, 0.0, worth)

  claim min(worth, 0.0) - rounding <= added <= max(worth, 0.0) + rounding

  prove -7e9 <= grown <= 7e9
  prove min(growth, 0.0) - rounding <= added <= max(growth, 0.0) + rounding
}

proof fn passing_stays_or_goes(last: State, after: State, step: Step) {
  spec (was, left) = (last.passing_offset(), after.passing_offset())
  spec passed = passed_offset(last, after.sample, after.command.gains, step)

  require is_ordinary(last, after.sample, after.command.gains, step.limits)
  require responds(last, after, step)

  claim is_term(passed) and (was - left - passed).abs() <= 3e-6 and is_no_larger(left, was)

  all_or_none_goes(was, left, passed)
}

proof fn all_or_none_goes(was: F64, left: F64, passed: F64) {
  require -2e8 <= was <= 2e8, (left == was and passed == 0.0) or (left == 0.0 and passed == was)

  claim is_term(passed) and (was - left - passed).abs() <= 3e-6 and is_no_larger(left, was)
}

proof fn share_goes(before: F64, after: F64, rest: F64, share: F64) {
  require -2e8 <= before <= 2e8, -2e9 <= after <= 2e9, is_ordinary_term(rest), 0.0 <= share <= 1.0
  require (after - rest - (before - rest) * share).abs() <= 1e-6

  claim is_term((before - rest) * (1.0 - share))
  claim (before - after - (before - rest) * (1.0 - share)).abs() <= 3e-6
}

// What a demand is made of, or how far each of those has moved. `d` is subtracted.
data Terms { p: F64, d: F64, i: F64, lasting: F64, passing: F64 }

spec fn State.terms(self) -> Terms {
  Terms {
    p: @in_effect.kp * @sample.error,
    d: @in_effect.kd * @sample.rate,
    i: @command.parts.integral,
    lasting: @lasting_offset(),
    passing: @passing_offset(),
  }
}

spec fn Terms.add_up_to(self, demand: F64) -> Bool {
  -6e9 <= demand <= 6e9
    and @are_in_range()
    and (demand - (@p - @d + @i + @lasting + @passing)).abs() <= 2e-5
}

spec fn Terms.are_in_range(self) -> Bool {
  is_term(@p)
    and is_term(@d)
    and is_term(@i)
    and -2e9 <= @lasting <= 2e9
    and -2e9 <= @passing <= 2e9
}

proof fn moves_add_up(
  old_terms: Terms,
  new_terms: Terms,
  moves: Terms,
  old_demand: F64,
  new_demand: F64,
) {
  require old_terms.add_up_to(old_demand), new_terms.add_up_to(new_demand), moves.are_in_range()
  require (new_terms.p - old_terms.p - moves.p).abs() <= 1e-5
  require (new_terms.d - old_terms.d - moves.d).abs() <= 3e-6
  require (old_terms.lasting - new_terms.lasting - moves.lasting).abs() <= 3e-6
  require (old_terms.passing - new_terms.passing - moves.passing).abs() <= 3e-6
  require new_terms.i == old_terms.i

  spec expected = old_demand + (moves.p + moves.i - moves.d - moves.passing - moves.lasting)

  claim -1e11 <= expected <= 1e11 and -1e11 <= new_demand + moves.i <= 1e11
  claim (new_demand + moves.i - expected).abs() <= rounding
}

// The limits never take two demands further apart.
proof fn limits_narrow(aim: F64, a: F64, b: F64, limits: Limits) {
  require -1e11 <= a <= 1e11, -1e11 <= b <= 1e11, is_term(limits.low), is_term(limits.high)
  require aim == limits.apply(a), (a - b).abs() <= rounding

  claim aim.is_near(limits.apply(b), rounding)

  prove (limits.apply(a) - limits.apply(b)).abs() <= (a - b).abs()
}

proof fn is_unscaled(offset: Offset, rest: F64) {
  require offset.is_ordinary(), is_ordinary_term(rest)

  claim is_scaled(offset, offset, rest, 1.0)
}

// A reach only stops the aim short of where all of the growth would take it.
proof fn advances_with_no_jump(last: State, after: State, step: Step) {
  spec before = after.before_accumulating(last).demand()
  spec grown = before + after.growth(step)

  require runs_on(last, after, step)
  require step.limits.apply(last.demand()) == last.command.aim
  require is_between(after.command.aim, step.limits.apply(before), step.limits.apply(grown))

  claim has_no_jump(last, after, step)

  aided_stays_near(last, after, step)
  most = last.causes(after.sample, after.command.gains, step).leeway()
  is_near_between(
    after.command.aim,
    step.limits.apply(before),
    step.limits.apply(grown),
    last.command.aim,
    most,
  )
}

// Each increment is within its share of the leeway, and so their sum is within the whole.
proof fn increments_are_no_jump(last: State, after: State, i: F64, step: Step) {
  spec sample = after.sample
  spec gains = after.command.gains
  spec demand = after.before_accumulating(last).demand() + i

  require runs_on(last, after, step)
  require step.limits.apply(last.demand()) == last.command.aim
  require is_term(i), is_between(i, 0.0, after.growth(step))

  claim last.causes(sample, gains, step)
    .leeway()
    .allows(step.limits.apply(demand) - last.command.aim)

  demand_moves_by_increments(last, after, i, step)
  expected = incremental_demand(last, sample, gains, i, step)
  limits_narrow(step.limits.apply(demand), demand, expected, step.limits)
  causes = last.causes(sample, gains, step)
  causes_are_in_range(last, after, step)
  p = term_move(last.in_effect.kp, gains.kp, last.sample.error, sample.error)
  d = term_move(last.in_effect.kd, gains.kd, last.sample.rate, sample.rate)
  term_is_called_for(last.in_effect.kp, gains.kp, last.sample.error, sample.error)
  term_is_called_for(last.in_effect.kd, gains.kd, last.sample.rate, sample.rate)
  demand_adds_up(last)
  move = p - causes.held_back + i - d - causes.passed - causes.faded
  causes_add_up(causes, p, i, d)
  limits_keep_leeway(
    last.command.aim,
    step.limits.apply(demand),
    last.demand(),
    move,
    causes.leeway(),
    step.limits,
  )
}

spec fn Causes.are_in_range(self) -> Bool {
  @p.is_in_range()
    and @d.is_in_range()
    and is_term(@i)
    and is_term(@passed)
    and is_term(@faded)
    and is_term(@held_back)
}

spec fn Leeway.is_in_range(self) -> Bool { 0.0 <= @fall <= 1e9 and 0.0 <= @rise <= 1e9 }

// Whether it allows this move with `spare` left over, which may be below zero.
spec fn Leeway.spares(self, move: F64, spare: F64) -> Bool {
  spare - @fall <= move <= @rise - spare
}

proof fn causes_are_in_range(last: State, after: State, step: Step) {
  spec sample = after.sample
  spec gains = after.command.gains
  spec causes = last.causes(sample, gains, step)

  require runs_on(last, after, step)

  claim causes.are_in_range()

  is_in_range(last, after, step)
  term_is_called_for(last.in_effect.kp, gains.kp, last.sample.error, sample.error)
  term_is_called_for(last.in_effect.kd, gains.kd, last.sample.rate, sample.rate)
  proportional_moves(last, sample, gains, step)
  prove 0.0 <= step.unfaded() <= 1.0
  share_is_in_range(last.lasting_offset() - step.limits.resting_output(), step.unfaded())
}

proof fn share_is_in_range(offset: F64, share: F64) {
  require is_term(offset), 0.0 <= share <= 1.0

  claim is_term(offset * (1.0 - share))
}

proof fn causes_add_up(causes: Causes, p: F64, i: F64, d: F64) {
  spec move = p - causes.held_back + i - d - causes.passed - causes.faded

  require causes.are_in_range(), is_term(p), is_term(d), is_between(i, 0.0, causes.i)
  require causes.p.spares(p, -1e-5), causes.d.spares(-d, -1e-5)

  claim -7e9 <= move <= 7e9 and causes.leeway().spares(move, 1.3e-4)
  claim 1.3e-4 <= causes.leeway().fall <= 1e10 and 1.3e-4 <= causes.leeway().rise <= 1e10

  prove is_term(i)
}

// The limits only take a move toward none.
proof fn limits_keep_leeway(
  before: F64,
  after: F64,
  demand: F64,
  move: F64,
  most: Leeway,
  limits: Limits,
) {
  require -7e9 <= move <= 7e9, -6e9 <= demand <= 6e9, is_term(limits.low), is_term(limits.high)
  require before == limits.apply(demand), after.is_near(limits.apply(demand + move), rounding)
  require 1.3e-4 <= most.fall <= 1e10, 1.3e-4 <= most.rise <= 1e10, most.spares(move, 1.3e-4)

  claim most.allows(after - before)

  prove -1e9 <= after <= 1e9
  prove is_part_of(limits.apply(demand + move) - before, move)
}

// Whether `part` is between zero and `whole`, to within rounding.
spec fn is_part_of(part: F64, whole: F64) -> Bool {
  min(whole, 0.0) - 1e-5 <= part <= max(whole, 0.0) + 1e-5
}

proof fn scaling_shrinks(before: Offset, after: Offset, rest: F64, share: F64) {
  spec from = before.aim - before.sum
  spec to = after.aim - after.sum

  require before.is_ordinary(), is_ordinary_term(rest), is_scaled(before, after, rest, share)

  claim is_no_larger(to - rest, from - rest)
}

// `integral` and `before` are the state's integral part and demand before its error had
// accumulated.
proof fn parts_are_the_terms(state: State, integral: F64, before: F64, growth: F64) {
  spec parts = state.command.parts

  require Terms { ..state.terms(), i: integral }.add_up_to(before), has_its_parts(state)
  require are_ordinary(state.command.gains), state.sample.is_ordinary(), is_term(state.in_effect.kd)
  require is_term(growth), is_within_growth(before, state.command.demand, growth)
  require parts.integral == integral + (state.command.demand - before)

  claim parts_add_up_closely(state.command)

  terms = state.terms()
  negates(state.in_effect.kd, state.sample.rate)
  prove is_term(-state.in_effect.kd * state.sample.rate)
  prove is_term(parts.proportional) and is_term(parts.derivative)
  prove -7e9 <= state.command.demand <= 7e9
  prove -2e10 <= parts.integral <= 2e10 and -7e9 <= parts.offset <= 7e9
  prove (parts.integral - (integral + state.command.demand - before)).abs() <= 1e-5
  prove (
    parts.proportional
      + parts.derivative
      + parts.offset
      - (terms.p - terms.d + terms.lasting + terms.passing)
  ).abs() <= 1e-5
}

// The parts still add up when the integral part and the demand both lose the same excess.
proof fn both_lose(state: State, excess: F64, limit: F64) {
  spec integral = state.command.parts.integral
  spec demand = state.command.demand
  spec adds_up = parts_add_up_closely(state.command) and is_ordinary_term(limit)

  claim if adds_up and 0.0 <= excess <= demand - limit {
    parts_add_up(state.with_integral(integral - excess, max(demand - excess, limit)).command)
  }

  claim if adds_up and demand - limit <= excess <= 0.0 {
    parts_add_up(state.with_integral(integral - excess, min(demand - excess, limit)).command)
  }

  if adds_up and 0.0 <= excess <= demand - limit {
    prove excess <= 8e9
    prove -2e10 <= max(demand - excess, limit) <= 2e10
    prove (max(demand - excess, limit) - (demand - excess)).abs() <= 5e-6
  }

  if adds_up and demand - limit <= excess <= 0.0 {
    prove -8e9 <= excess
    prove -2e10 <= min(demand - excess, limit) <= 2e10
    prove (min(demand - excess, limit) - (demand - excess)).abs() <= 5e-6
  }
}
