// Lemmas for the control law's claims that hold to within rounding.
//
// The prover bounds each rounding from its operands' ranges. So each lemma does a little algebra,
// and claims a range for its result as well as an error. The errors add up to less than `rounding`.

part of law

proof fn ratio_undoes(large: F64, small: F64) {
  require is_ordinary_factor(large), is_ordinary_factor(small), large != small
  require (large < 0.0) == (small < 0.0), small.abs() <= large.abs()

  claim 0.0 <= small.abs() / large.abs() <= 1.0
  claim (small.abs() / large.abs() * large - small).abs() <= 1e-11
}

proof fn eases_up(applied: F64, gain: F64, before: F64, after: F64, ratio: F64) {
  require is_ordinary_factor(applied), is_ordinary_factor(gain), 0.0 <= ratio <= 1.0
  require is_ordinary_factor(before),
    is_ordinary_factor(after),
    (ratio * after - before).abs() <= 1e-11

  claim (
    (gain + (applied - gain) * ratio) * after - (gain * after + (applied - gain) * before * 1.0)
  ).abs() <= 1e-6
}

proof fn eases_down(applied: F64, gain: F64, before: F64, after: F64, ratio: F64) {
  require is_ordinary_factor(applied), is_ordinary_factor(gain), 0.0 <= ratio <= 1.0
  require is_ordinary_factor(before),
    is_ordinary_factor(after),
    (ratio * before - after).abs() <= 1e-11

  claim (
    (gain + (applied - gain) * ratio) * after
      - (gain * after + (applied - gain) * before * (ratio * ratio))
  ).abs() <= 1e-6
}

// Easing a gain holds back `held_share` of what it held back before.
proof fn eases(applied: F64, gain: F64, before: Finite, after: Finite) {
  require is_ordinary_factor(applied), is_ordinary_factor(gain)
  require is_ordinary_factor(before), is_ordinary_factor(after)

  spec eased = ease(applied, gain, before, after)

  claim -2e4 <= eased <= 2e4
  claim (
    eased * after - (gain * after + (applied - gain) * before * held_share(before, after))
  ).abs() <= 1e-6

  if before != after and (before < 0.0) == (after < 0.0) {
    if after.abs() > before.abs() {
      ratio_undoes(after, before)
      prove eased == gain + (applied - gain) * (before.abs() / after.abs())
      prove held_share(before, after) == 1.0
      eases_up(applied, gain, before, after, before.abs() / after.abs())
    } else {
      ratio_undoes(before, after)
      prove eased == gain + (applied - gain) * (after.abs() / before.abs())
      prove held_share(before, after) == (after.abs() / before.abs()) * (after.abs() / before.abs())
      eases_down(applied, gain, before, after, after.abs() / before.abs())
    }
  }
}

// A term's new value is its old one plus `term_move`.
proof fn term_moves(applied: F64, gain: F64, before: Finite, after: Finite) {
  require is_ordinary_factor(applied), is_ordinary_factor(gain)
  require is_ordinary_factor(before), is_ordinary_factor(after)

  spec term = ease(applied, gain, before, after) * after

  claim is_term(ease(applied, gain, before, after))
  claim -3e8 <= term <= 3e8 and -1e8 <= applied * before <= 1e8
  claim -5e8 <= term_move(applied, gain, before, after) <= 5e8
  claim (term - applied * before - term_move(applied, gain, before, after)).abs() <= 3e-6

  eases(applied, gain, before, after)
  lets_go(applied, gain, before, after, held_share(before, after))
}

proof fn lets_go(applied: F64, gain: F64, before: F64, after: F64, share: F64) {
  require is_ordinary_factor(applied), is_ordinary_factor(gain), 0.0 <= share <= 1.0
  require is_ordinary_factor(before), is_ordinary_factor(after)

  spec held = (applied - gain) * before

  claim (
    gain * after
      + held * share
      - applied * before
      - (gain * (after - before) - held * (1.0 - share))
  ).abs() <= 1e-6
}

// The range of anything that one step makes from ordinary numbers.
spec fn is_term(number: F64) -> Bool { -6e8 <= number <= 6e8 }

// Going through the anchors comes to the same as adding their offsets.
proof fn demand_adds_up(last: Step) {
  spec p = last.applied.kp * last.sample.error
  spec d = last.applied.kd * last.sample.rate
  spec i = last.command.parts.integral

  require is_term(last.applied.kd), is_term(last.sample.rate)
  require is_term(p), is_term(d), is_term(i), is_term(last.anchor.aim), is_term(last.anchor.sum)
  require if last.passing is some(passing) { is_term(passing.aim) and is_term(passing.sum) }

  claim last.terms().add_up_to(last.demand())
  claim if last.passing is none {
    -4e9 <= last.demand() <= 4e9
      and (last.demand() - (p - d + i + last.lasting_offset())).abs() <= 8e-6
  }

  negates(last.applied.kd, last.sample.rate)
  prove is_term(-last.applied.kd * last.sample.rate)
  prove -2e9 <= last.sum() <= 2e9
  prove (last.sum() - (p - d + i)).abs() <= 2e-6
  offset_adds(last.anchor, last.sum())
  if last.passing is some(passing) { offset_adds(passing, last.anchor.added_to(last.sum())) }
}

proof fn negates(gain: F64, signal: F64) {
  require is_term(gain), is_term(signal)

  claim -gain * signal == -(gain * signal)
}

proof fn offset_adds(anchor: Anchor, sum: F64) {
  require is_term(anchor.aim), is_term(anchor.sum), -4e9 <= sum <= 4e9

  claim (anchor.added_to(sum) - (sum + (anchor.aim - anchor.sum))).abs() <= 4e-6
}

// The step `after`, before its error had accumulated.
spec fn Step.before_accumulating(self, last: Step) -> Step {
  Step { ..self, command: last.command }
}

// The error that the step accumulates, unless a limit stops it.
spec fn Step.growth(self, elapsed: Duration, limits: Limits) -> F64 {
  span = limits.high - limits.low
  (@command.gains.ki * @sample.error * elapsed.float_seconds()).clamp(-span, span)
}

// How `advanced` makes the gains and offsets of `after`.
spec fn responds(
  last: Step,
  after: Step,
  elapsed: Duration,
  limits: Limits,
  fade: Duration?,
) -> Bool {
  opaque

  (sample, gains) = (after.sample, after.command.gains)
  identical(after.applied.kp, ease(last.applied.kp, gains.kp, last.sample.error, sample.error))
    and identical(after.applied.kd, ease(last.applied.kd, gains.kd, last.sample.rate, sample.rate))
    and is_scaled(last.anchor, after.anchor, limits.resting_output(), unfaded(fade, elapsed))
    and is_scaled(
      last.passing else no_offset,
      after.passing else no_offset,
      0.0,
      held_share(last.sample.rate, sample.rate),
    )
}

// How it makes the aim.
spec fn grows_within_reach(
  last: Step,
  after: Step,
  elapsed: Duration,
  limits: Limits,
  reach: Reach,
) -> Bool {
  before = after.before_accumulating(last).demand()
  after.command.aim
    == limits.apply(stopped(before, before + after.growth(elapsed, limits), limits, reach))
}

// The main lemma. Its requirements say how `advanced` makes `after` from `last`.
proof fn advances_by_increments(
  last: Step,
  after: Step,
  elapsed: Duration,
  limits: Limits,
  reach: Reach,
  fade: Duration?,
) {
  spec sample = after.sample
  spec gains = after.command.gains
  spec span = limits.high - limits.low
  spec growth = gains.ki * sample.error * elapsed.float_seconds()
  spec i = growth.clamp(-span, span)
  spec before = after.before_accumulating(last).demand()
  spec rest = limits.resting_output()

  require is_ordinary(last, sample, gains, limits), growth.is_finite()
  require responds(last, after, elapsed, limits, fade)
  require grows_within_reach(last, after, elapsed, limits, reach), has_its_parts(after)
  require is_within_growth(before, after.command.demand, i)
  require identical(
    after.command.parts.integral,
    last.command.parts.integral + (after.command.demand - before),
  )

  claim moves_by_increments(last, after, elapsed, limits, reach, fade)
  claim parts_add_up_closely(after.command) by {
    parts_are_the_terms(after, last.command.parts.integral, before, i)
  }

  claim accumulates_at_most(last.command, after.command, elapsed, limits) by {
    adds_its_worth(last.command.parts.integral, before, after.command.demand, i, growth)
  }

  claim offsets_only_shrink(last, after, limits) by {
    holds_back_less(last.applied.kp, gains.kp, last.sample.error, sample.error)
    holds_back_less(last.applied.kd, gains.kd, last.sample.rate, sample.rate)
    scaling_shrinks(last.anchor, after.anchor, rest, unfaded(fade, elapsed))
    scaling_shrinks(
      last.passing else no_offset,
      after.passing else no_offset,
      0.0,
      held_share(last.sample.rate, sample.rate),
    )
  }

  term_moves(last.applied.kp, gains.kp, last.sample.error, sample.error)
  term_moves(last.applied.kd, gains.kd, last.sample.rate, sample.rate)
  demand_adds_up(last)
  demand_adds_up(after.before_accumulating(last))
  aim_moves_by_increments(last, after, before, i, after.command.aim, elapsed, limits, reach, fade)
}

// Wherever its reach stops the demand, it stops an incremental PID's too.
proof fn aim_moves_by_increments(
  last: Step,
  after: Step,
  before: F64,
  i: F64,
  aim: F64,
  elapsed: Duration,
  limits: Limits,
  reach: Reach,
  fade: Duration?,
) {
  spec sample = after.sample
  spec gains = after.command.gains
  spec expected = incremental_aim(last, sample, gains, elapsed, limits, reach, fade)

  require is_ordinary(last, sample, gains, limits), is_term(i)
  require responds(last, after, elapsed, limits, fade)
  require identical(before, after.before_accumulating(last).demand())
  require identical(i, after.growth(elapsed, limits))
  require aim == limits.apply(stopped(before, before + i, limits, reach))

  claim limits.contain(expected) and aim.is_near(expected, rounding)

  demand_moves_by_increments(last, after, 0.0, elapsed, limits, fade)
  demand_moves_by_increments(last, after, i, elapsed, limits, fade)
  plain = incremental_demand(last, sample, gains, 0.0, elapsed, limits, fade)
  grown = incremental_demand(last, sample, gains, i, elapsed, limits, fade)
  reach_narrows(before, before + i, plain, grown, limits, reach)
  stop = stopped(before, before + i, limits, reach)
  limits_narrow(aim, stop, stopped(plain, grown, limits, reach), limits)
}

proof fn demand_moves_by_increments(
  last: Step,
  after: Step,
  i: F64,
  elapsed: Duration,
  limits: Limits,
  fade: Duration?,
) {
  spec sample = after.sample
  spec gains = after.command.gains
  spec before = after.before_accumulating(last).demand()
  spec expected = incremental_demand(last, sample, gains, i, elapsed, limits, fade)

  require is_ordinary(last, sample, gains, limits), is_term(i)
  require responds(last, after, elapsed, limits, fade)

  claim -6e9 <= before <= 6e9 and are_close(before + i, expected)

  rest = limits.resting_output()
  term_moves(last.applied.kp, gains.kp, last.sample.error, sample.error)
  term_moves(last.applied.kd, gains.kd, last.sample.rate, sample.rate)
  demand_adds_up(last)
  demand_adds_up(after.before_accumulating(last))
  p = term_move(last.applied.kp, gains.kp, last.sample.error, sample.error)
  d = term_move(last.applied.kd, gains.kd, last.sample.rate, sample.rate)
  passed = last.passing_offset() * (1.0 - held_share(last.sample.rate, sample.rate))
  faded = (last.lasting_offset() - rest) * (1.0 - unfaded(fade, elapsed))
  share_goes(
    last.passing_offset(),
    after.passing_offset(),
    0.0,
    held_share(last.sample.rate, sample.rate),
  )
  share_goes(last.lasting_offset(), after.lasting_offset(), rest, unfaded(fade, elapsed))
  moves = Terms { p, d, i, lasting: faded, passing: passed }
  moves_add_up(last.terms(), after.before_accumulating(last).terms(), moves, last.demand(), before)
}

spec fn are_close(a: F64, b: F64) -> Bool {
  -1e11 <= a <= 1e11 and -1e11 <= b <= 1e11 and (a - b).abs() <= rounding
}

// A reach never takes two demands further apart.
proof fn reach_narrows(a: F64, grown_a: F64, b: F64, grown_b: F64, limits: Limits, reach: Reach) {
  require are_ordinary_limits(limits), are_close(a, b), are_close(grown_a, grown_b)

  claim are_close(stopped(a, grown_a, limits, reach), stopped(b, grown_b, limits, reach))

  (low, high) = (reach.low(limits), reach.high(limits))
  prove is_ordinary_term(low) and is_ordinary_term(high)
  ends_stay_close(a, b, low, low)
  ends_stay_close(a, b, high, high)
  ends_stay_close(grown_a, grown_b, min(a, low), min(b, low))
  ends_stay_close(max(grown_a, min(a, low)), max(grown_b, min(b, low)), max(a, high), max(b, high))
}

proof fn ends_stay_close(a: F64, b: F64, c: F64, d: F64) {
  require are_close(a, b), are_close(c, d)

  claim are_close(min(a, c), min(b, d)) and are_close(max(a, c), max(b, d))

  if a <= c and d <= b or c <= a and b <= d { crossed_ends_stay_close(a, b, c, d) }
}

proof fn crossed_ends_stay_close(a: F64, b: F64, c: F64, d: F64) {
  require are_close(a, b), are_close(c, d), a <= c and d <= b or c <= a and b <= d

  claim are_close(a, d)

  difference_rises(a, c, d)
  prove if d <= b { a - d >= a - b }
  prove if b <= d { a - d <= a - b }
}

// The integral part takes up the demand's growth, which is `worth` or less.
proof fn adds_its_worth(integral: F64, before: F64, grown: F64, growth: F64, worth: F64) {
  spec added = integral + (grown - before) - integral

  require is_ordinary_term(integral), -6e9 <= before <= 6e9, is_term(growth)
  require is_within_growth(before, grown, growth), is_between(growth, 0.0, worth)

  claim min(worth, 0.0) - rounding <= added <= max(worth, 0.0) + rounding

  prove -7e9 <= grown <= 7e9
  prove min(growth, 0.0) - rounding <= added <= max(growth, 0.0) + rounding
}

proof fn share_goes(before: F64, after: F64, rest: F64, share: F64) {
  require -2e8 <= before <= 2e8, -2e9 <= after <= 2e9, is_ordinary_term(rest), 0.0 <= share <= 1.0
  require (after - rest - (before - rest) * share).abs() <= 1e-6

  claim is_term((before - rest) * (1.0 - share))
  claim (before - after - (before - rest) * (1.0 - share)).abs() <= 3e-6
  claim if rest == 0.0 {
    is_term(before * (1.0 - share)) and (before - after - before * (1.0 - share)).abs() <= 3e-6
  }
}

// What a demand is made of, or how far each of those has moved. `d` is subtracted.
data Terms { p: F64, d: F64, i: F64, lasting: F64, passing: F64 }

spec fn Step.terms(self) -> Terms {
  Terms {
    p: @applied.kp * @sample.error,
    d: @applied.kd * @sample.rate,
    i: @command.parts.integral,
    lasting: @lasting_offset(),
    passing: @passing_offset(),
  }
}

spec fn Terms.add_up_to(self, demand: F64) -> Bool {
  -6e9 <= demand <= 6e9
    and @are_in_range()
    and (demand - (@p - @d + @i + @lasting + @passing)).abs() <= 2e-5
}

spec fn Terms.are_in_range(self) -> Bool {
  is_term(@p)
    and is_term(@d)
    and is_term(@i)
    and -2e9 <= @lasting <= 2e9
    and -2e9 <= @passing <= 2e9
}

proof fn moves_add_up(
  old_terms: Terms,
  new_terms: Terms,
  moves: Terms,
  old_demand: F64,
  new_demand: F64,
) {
  require old_terms.add_up_to(old_demand), new_terms.add_up_to(new_demand), moves.are_in_range()
  require (new_terms.p - old_terms.p - moves.p).abs() <= 3e-6
  require (new_terms.d - old_terms.d - moves.d).abs() <= 3e-6
  require (old_terms.lasting - new_terms.lasting - moves.lasting).abs() <= 3e-6
  require (old_terms.passing - new_terms.passing - moves.passing).abs() <= 3e-6
  require new_terms.i == old_terms.i

  spec expected = old_demand + (moves.p + moves.i - moves.d - moves.passing - moves.lasting)

  claim -1e11 <= expected <= 1e11 and -1e11 <= new_demand + moves.i <= 1e11
  claim (new_demand + moves.i - expected).abs() <= rounding
}

// The limits never take two demands further apart.
proof fn limits_narrow(aim: F64, a: F64, b: F64, limits: Limits) {
  require -1e11 <= a <= 1e11, -1e11 <= b <= 1e11, is_term(limits.low), is_term(limits.high)
  require aim == limits.apply(a), (a - b).abs() <= rounding

  claim aim.is_near(limits.apply(b), rounding)

  prove (limits.apply(a) - limits.apply(b)).abs() <= (a - b).abs()
}

// Whether an offset's distance from `rest` has been multiplied by `share`.
spec fn is_scaled(before: Anchor, after: Anchor, rest: F64, share: F64) -> Bool {
  0.0 <= share <= 1.0
    and is_term(after.aim)
    and is_term(after.sum)
    and (after.aim - after.sum - rest - (before.aim - before.sum - rest) * share).abs() <= 1e-6
}

// A reach only stops the aim short of where all of the growth would take it.
proof fn advances_with_no_jump(
  last: Step,
  after: Step,
  elapsed: Duration,
  limits: Limits,
  fade: Duration?,
) {
  spec before = after.before_accumulating(last).demand()
  spec grown = before + after.growth(elapsed, limits)

  require runs_on(last, after, elapsed, limits, fade)
  require limits.apply(last.demand()) == last.command.aim
  require is_between(after.command.aim, limits.apply(before), limits.apply(grown))

  claim has_no_jump(last, after, elapsed, limits, fade)

  aided_stays_near(last, after, elapsed, limits, fade)
  most = largest_move(last, after.sample, after.command.gains, elapsed, limits, fade)
  is_near_between(
    after.command.aim,
    limits.apply(before),
    limits.apply(grown),
    last.command.aim,
    most,
  )
}

// Each increment is within its share of the bound, and so their sum is within the whole.
proof fn increments_are_no_jump(
  last: Step,
  after: Step,
  i: F64,
  elapsed: Duration,
  limits: Limits,
  fade: Duration?,
) {
  spec sample = after.sample
  spec gains = after.command.gains
  spec growth = gains.ki * sample.error * elapsed.float_seconds()
  spec demand = after.before_accumulating(last).demand() + i

  require runs_on(last, after, elapsed, limits, fade)
  require limits.apply(last.demand()) == last.command.aim
  require is_term(i), i.abs() <= after.growth(elapsed, limits).abs()

  claim (limits.apply(demand) - last.command.aim).abs()
    <= largest_move(last, sample, gains, elapsed, limits, fade)

  demand_moves_by_increments(last, after, i, elapsed, limits, fade)
  expected = incremental_demand(last, sample, gains, i, elapsed, limits, fade)
  limits_narrow(limits.apply(demand), demand, expected, limits)
  span = limits.high - limits.low
  rest = limits.resting_output()
  prove growth.is_finite()
  prove 0.0 <= unfaded(fade, elapsed) <= 1.0
  moves = Terms {
    p: term_move(last.applied.kp, gains.kp, last.sample.error, sample.error),
    d: term_move(last.applied.kd, gains.kd, last.sample.rate, sample.rate),
    i,
    lasting: (last.lasting_offset() - rest) * (1.0 - unfaded(fade, elapsed)),
    passing: last.passing_offset() * (1.0 - held_share(last.sample.rate, sample.rate)),
  }

  p = steepest(last.applied.kp, gains.kp) * (sample.error - last.sample.error).abs()
  d = steepest(last.applied.kd, gains.kd) * (sample.rate - last.sample.rate).abs()
  term_is_bounded(last.applied.kp, gains.kp, last.sample.error, sample.error)
  term_is_bounded(last.applied.kd, gains.kd, last.sample.rate, sample.rate)
  demand_adds_up(last)
  prove moves.are_in_range()
  prove min(growth.abs(), span) == after.growth(elapsed, limits).abs()
  moves_are_bounded(
    last.command.aim,
    limits.apply(demand),
    last.demand(),
    moves,
    p,
    min(growth.abs(), span),
    d,
    limits,
  )
}

proof fn moves_are_bounded(
  before: F64,
  after: F64,
  demand: F64,
  moves: Terms,
  p: F64,
  i: F64,
  d: F64,
  limits: Limits,
) {
  spec move = moves.p + moves.i - moves.d - moves.passing - moves.lasting

  require moves.are_in_range(), -6e9 <= demand <= 6e9, is_term(limits.low), is_term(limits.high)
  require before == limits.apply(demand), after.is_near(limits.apply(demand + move), rounding)
  require 0.0 <= p <= 2e9, 0.0 <= d <= 2e9, moves.i.abs() <= i <= 2e9
  require moves.p.abs() <= p + 1e-5, moves.d.abs() <= d + 1e-5

  claim (after - before).abs()
    <= p + i + d + moves.passing.abs() + moves.lasting.abs() + 2.0 * rounding

  prove -1e9 <= after <= 1e9
  prove -7e9 <= move <= 7e9
  prove move.abs() <= p + i + d + moves.passing.abs() + moves.lasting.abs() + 5e-5
  prove (limits.apply(demand + move) - before).abs() <= move.abs() + 1e-5
}

proof fn term_is_bounded(applied: F64, gain: F64, before: F64, after: F64) {
  require is_ordinary_factor(applied), is_ordinary_factor(gain)
  require is_ordinary_factor(before), is_ordinary_factor(after)

  spec most = steepest(applied, gain) * (after - before).abs()

  claim is_term(term_move(applied, gain, before, after)) and 0.0 <= most <= 2e9
  claim term_move(applied, gain, before, after).abs() <= most + 1e-5

  share = 1.0 - held_share(before, after)
  little_is_let_go(before, after)
  prove ((applied - gain) * before * share - (applied - gain) * (before * share)).abs() <= 1e-6
  products_are_bounded(gain, applied - gain, after - before, before * share)
}

// This is where the 2 in `steepest` comes from: 1 - k² is at most 2 × (1 - k).
proof fn little_is_let_go(before: F64, after: F64) {
  require is_ordinary_factor(before), is_ordinary_factor(after)

  claim (before * (1.0 - held_share(before, after))).abs() <= 2.0 * (after - before).abs() + 1e-10
}

proof fn products_are_bounded(gain: F64, held: F64, change: F64, let_go: F64) {
  require gain.abs() <= 1e4, held.abs() <= 2e4, change.abs() <= 2e4, let_go.abs() <= 1e4
  require let_go.abs() <= 2.0 * change.abs() + 1e-10

  claim (gain * change - held * let_go).abs()
    <= (gain.abs() + 2.0 * held.abs()) * change.abs() + 4e-6
}

proof fn holds_back_less(applied: F64, gain: F64, before: Finite, after: Finite) {
  require is_ordinary_factor(applied), is_ordinary_factor(gain)
  require is_ordinary_factor(before), is_ordinary_factor(after)

  spec held = (ease(applied, gain, before, after) - gain) * after

  claim is_no_larger(held, (applied - gain) * before)

  eases(applied, gain, before, after)
  eased = ease(applied, gain, before, after)
  distributes(eased, gain, after)
  prove is_term((applied - gain) * before * held_share(before, after))
  share_is_smaller((applied - gain) * before, held, held_share(before, after))
}

proof fn scaling_shrinks(before: Anchor, after: Anchor, rest: F64, share: F64) {
  spec from = before.aim - before.sum
  spec to = after.aim - after.sum

  require before.is_ordinary(), is_ordinary_term(rest), is_scaled(before, after, rest, share)

  claim is_no_larger(to - rest, from - rest)
  claim if rest == 0.0 { is_no_larger(to, from) }
}

proof fn share_is_smaller(before: F64, after: F64, share: F64) {
  require is_term(before), -3e9 <= after <= 3e9, 0.0 <= share <= 1.0
  require (after - before * share).abs() <= 1e-5

  claim is_no_larger(after, before)
}

proof fn distributes(a: F64, b: F64, signal: F64) {
  require -2e4 <= a <= 2e4, is_ordinary_factor(b), is_ordinary_factor(signal)

  claim is_term(a * signal) and is_term(b * signal) and is_term((a - b) * signal)
  claim ((a - b) * signal - (a * signal - b * signal)).abs() <= 1e-6
}

// How `step` works out a command's parts.
spec fn has_its_parts(step: Step) -> Bool {
  (parts, gains) = (step.command.parts, step.command.gains)
  applied = step.applied.kp * step.sample.error + -step.applied.kd * step.sample.rate + 0.0
  eased = applied - (parts.proportional + parts.derivative + 0.0)
  identical(step.command.error, step.sample.error)
    and identical(parts.proportional, gains.kp * step.sample.error)
    and identical(parts.derivative, -gains.kd * step.sample.rate)
    and identical(parts.offset, step.lasting_offset() + eased + step.passing_offset())
}

// This is `parts_add_up`, with room left for the rounding in `unwound`.
spec fn parts_add_up_closely(command: Command) -> Bool {
  opaque

  parts = command.parts
  total = parts.proportional + parts.integral + parts.derivative + parts.offset
  is_term(parts.proportional)
    and is_term(parts.derivative)
    and -2e10 <= parts.integral <= 2e10
    and -7e9 <= parts.offset <= 7e9
    and -7e9 <= command.demand <= 7e9
    and (command.demand - total).abs() <= 6e-5
}

// `integral` and `before` are the step's integral part and demand before its error had accumulated.
proof fn parts_are_the_terms(step: Step, integral: F64, before: F64, growth: F64) {
  spec parts = step.command.parts

  require Terms { ..step.terms(), i: integral }.add_up_to(before), has_its_parts(step)
  require are_ordinary(step.command.gains), step.sample.is_ordinary(), is_term(step.applied.kd)
  require is_term(growth), is_within_growth(before, step.command.demand, growth)
  require parts.integral == integral + (step.command.demand - before)

  claim parts_add_up_closely(step.command)

  terms = step.terms()
  negates(step.applied.kd, step.sample.rate)
  prove is_term(-step.applied.kd * step.sample.rate)
  prove is_term(parts.proportional) and is_term(parts.derivative)
  prove -7e9 <= step.command.demand <= 7e9
  prove -2e10 <= parts.integral <= 2e10 and -7e9 <= parts.offset <= 7e9
  prove (parts.integral - (integral + step.command.demand - before)).abs() <= 1e-5
  prove (
    parts.proportional
      + parts.derivative
      + parts.offset
      - (terms.p - terms.d + terms.lasting + terms.passing)
  ).abs() <= 1e-5
}

// The parts still add up when the integral part and the demand both lose the same excess.
proof fn both_lose(step: Step, excess: F64, limit: F64) {
  spec integral = step.command.parts.integral
  spec demand = step.command.demand
  spec adds_up = parts_add_up_closely(step.command) and is_ordinary_term(limit)

  claim if adds_up and 0.0 <= excess <= demand - limit {
    parts_add_up(step.with_integral(integral - excess, max(demand - excess, limit)).command)
  }

  claim if adds_up and demand - limit <= excess <= 0.0 {
    parts_add_up(step.with_integral(integral - excess, min(demand - excess, limit)).command)
  }

  if adds_up and 0.0 <= excess <= demand - limit {
    prove excess <= 8e9
    prove -2e10 <= max(demand - excess, limit) <= 2e10
    prove (max(demand - excess, limit) - (demand - excess)).abs() <= 5e-6
  }

  if adds_up and demand - limit <= excess <= 0.0 {
    prove -8e9 <= excess
    prove -2e10 <= min(demand - excess, limit) <= 2e10
    prove (min(demand - excess, limit) - (demand - excess)).abs() <= 5e-6
  }
}
