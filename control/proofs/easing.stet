// Lemmas for how one term moves while its gain eases in, to within rounding.

part of law

// The range of a gain that's worked out from ordinary ones.
spec fn is_eased_gain(gain: F64) -> Bool { -1.1e4 <= gain <= 1.1e4 }

proof fn ratio_undoes(large: F64, small: F64) {
  require -3e4 <= large <= 3e4, -3e4 <= small <= 3e4, large != small
  require (large < 0.0) == (small < 0.0), small.abs() <= large.abs()

  claim 0.0 <= small.abs() / large.abs() <= 1.0
  claim (small.abs() / large.abs() * large - small).abs() <= 2e-11
}

spec fn is_about_between(number: F64, a: F64, b: F64, slack: F64) -> Bool {
  min(a, b) - slack <= number <= max(a, b) + slack
}

proof fn blends(from: F64, to: F64, share: F64) {
  require is_eased_gain(from), is_eased_gain(to), 0.0 <= share <= 1.0

  claim is_about_between(from + (to - from) * share, from, to, 2e-11)
}

proof fn tempers(in_effect: F64, gain: F64, ratio: F64) {
  spec goal = tempered(in_effect, gain, ratio)

  require is_ordinary_factor(in_effect), is_ordinary_factor(gain), 0.0 <= ratio <= 1.0

  claim is_about_between(goal, in_effect, gain, 2e-11)
  claim ((in_effect - goal) * ratio - bend(in_effect, gain, ratio)).abs() <= 5e-11

  pull = ((in_effect - gain) * ratio).abs()
  if pull > in_effect.abs() {
    ratio_undoes(pull, in_effect.abs())
    share = in_effect.abs() / pull
    prove goal == in_effect + (gain - in_effect) * share
    blends(in_effect, gain, share)
    bends_in_full(in_effect, gain, ratio, share)
  }
}

proof fn bends_in_full(in_effect: F64, gain: F64, ratio: F64, share: F64) {
  spec pull = ((in_effect - gain) * ratio).abs()
  spec goal = in_effect + (gain - in_effect) * share

  require is_ordinary_factor(in_effect), is_ordinary_factor(gain)
  require 0.0 <= ratio <= 1.0, 0.0 <= share <= 1.0
  require pull > in_effect.abs(), (share * pull - in_effect.abs()).abs() <= 2e-11

  claim ((in_effect - goal) * ratio - bend(in_effect, gain, ratio)).abs() <= 5e-11
}

proof fn eases_up(in_effect: F64, gain: F64, before: F64, after: F64, ratio: F64) {
  spec eased = gain + (in_effect - gain) * ratio

  require is_ordinary_factor(in_effect), is_ordinary_factor(gain), 0.0 <= ratio <= 1.0
  require is_ordinary_factor(before), is_ordinary_factor(after)
  require (ratio * after - before).abs() <= 2e-11

  claim (eased * after - in_effect * before - gain * (after - before)).abs() <= 3e-6
  claim ((eased - gain) * after - (in_effect - gain) * before).abs() <= 3e-6
}

proof fn eases_down(in_effect: F64, goal: F64, before: F64, after: F64, ratio: F64, bent: F64) {
  spec eased = goal + (in_effect - goal) * ratio

  require is_ordinary_factor(in_effect), is_eased_gain(goal), 0.0 <= ratio <= 1.0
  require is_ordinary_factor(before), is_ordinary_factor(after), is_ordinary_factor(bent)
  require (ratio * before - after).abs() <= 2e-11,
    ((in_effect - goal) * ratio - bent).abs() <= 5e-11

  claim (eased * after - in_effect * before - (in_effect + bent) * (after - before)).abs() <= 3e-6

  (moved, about_bent) = (eased * after - in_effect * before, (in_effect - goal) * ratio)
  prove (moved - (in_effect + about_bent) * (after - before)).abs() <= 1.5e-6
}

// A term's new value is its old one plus `term_move`.
proof fn term_moves(in_effect: F64, gain: F64, before: Finite, after: Finite) {
  spec eased = ease(in_effect, gain, before, after)
  spec move = term_move(in_effect, gain, before, after)

  require is_ordinary_factor(in_effect), is_ordinary_factor(gain)
  require is_ordinary_factor(before), is_ordinary_factor(after)

  claim is_eased_gain(eased)
    and -1.2e8 <= eased * after <= 1.2e8
    and -1e8 <= in_effect * before <= 1e8
  claim -4e8 <= move <= 4e8
  claim (eased * after - in_effect * before - move).abs() <= 3e-6

  eases_between(in_effect, gain, before, after)
  prove is_eased_gain(eased)
  if before == after {
    prove move == 0.0 and eased * after == in_effect * before
  } else if (before < 0.0) != (after < 0.0) {
    prove eased == gain and move == gain * after - in_effect * before
  } else if after.abs() > before.abs() {
    ratio_undoes(after, before)
    prove eased == gain + (in_effect - gain) * (before.abs() / after.abs())
    prove move == gain * (after - before)
    eases_up(in_effect, gain, before, after, before.abs() / after.abs())
  } else {
    ratio = after.abs() / before.abs()
    ratio_undoes(before, after)
    tempers(in_effect, gain, ratio)
    goal = tempered(in_effect, gain, ratio)
    prove eased == goal + (in_effect - goal) * ratio
    prove move == (in_effect + bend(in_effect, gain, ratio)) * (after - before)
    eases_down(in_effect, goal, before, after, ratio, bend(in_effect, gain, ratio))
  }
}

proof fn eases_between(in_effect: F64, gain: F64, before: Finite, after: Finite) {
  spec eased = ease(in_effect, gain, before, after)

  require is_ordinary_factor(in_effect), is_ordinary_factor(gain)
  require is_ordinary_factor(before), is_ordinary_factor(after)

  claim is_eased_gain(eased) and is_about_between(eased, in_effect, gain, 1e-10)

  if before != after and (before < 0.0) == (after < 0.0) {
    if after.abs() > before.abs() {
      ratio_undoes(after, before)
      prove eased == gain + (in_effect - gain) * (before.abs() / after.abs())
      blends(gain, in_effect, before.abs() / after.abs())
    } else {
      ratio = after.abs() / before.abs()
      ratio_undoes(before, after)
      tempers(in_effect, gain, ratio)
      goal = tempered(in_effect, gain, ratio)
      prove eased == goal + (in_effect - goal) * ratio
      prove is_eased_gain(goal)
      blends(goal, in_effect, ratio)
      stays_between(eased, goal, in_effect, gain)
    }
  }
}

proof fn stays_between(eased: F64, goal: F64, in_effect: F64, gain: F64) {
  require is_eased_gain(goal), is_ordinary_factor(in_effect), is_ordinary_factor(gain)
  require is_about_between(goal, in_effect, gain, 2e-11),
    is_about_between(eased, goal, in_effect, 2e-11)

  claim is_eased_gain(eased) and is_about_between(eased, in_effect, gain, 1e-10)
}

proof fn is_nearer(eased: F64, in_effect: F64, gain: F64) {
  require is_eased_gain(in_effect), is_ordinary_factor(gain), -1.2e4 <= eased <= 1.2e4
  require is_about_between(eased, in_effect, gain, 1e-10)

  claim (eased - gain).abs() <= (in_effect - gain).abs() + 2e-10
}

proof fn holds_back_less(in_effect: F64, gain: F64, before: Finite, after: Finite) {
  spec eased = ease(in_effect, gain, before, after)
  spec (was_held_back, held_back) = ((in_effect - gain) * before, (eased - gain) * after)

  require is_ordinary_factor(in_effect), is_ordinary_factor(gain)
  require is_ordinary_factor(before), is_ordinary_factor(after)

  claim is_term(held_back)
    and is_term(was_held_back)
    and held_back.abs() <= was_held_back.abs() + 1e-5

  eases_between(in_effect, gain, before, after)
  prove is_term(held_back) and is_term(was_held_back)
  if (before < 0.0) != (after < 0.0) {
    prove eased == gain
  } else if after.abs() > before.abs() {
    ratio_undoes(after, before)
    prove eased == gain + (in_effect - gain) * (before.abs() / after.abs())
    eases_up(in_effect, gain, before, after, before.abs() / after.abs())
    is_about_as_large(held_back, was_held_back)
  } else {
    is_nearer(eased, in_effect, gain)
    product_is_smaller(in_effect - gain, before, eased - gain, after)
  }
}

proof fn shrinks_twice(first: F64, second: F64, third: F64) {
  require is_term(first), is_term(second), is_term(third)
  require second.abs() <= first.abs() + 1e-5, third.abs() <= second.abs() + 1e-5

  claim is_no_larger(second, first) and is_no_larger(third, first)
}

proof fn is_about_as_large(a: F64, b: F64) {
  require is_term(a), is_term(b), (a - b).abs() <= 3e-6

  claim a.abs() <= b.abs() + 1e-5
}

proof fn product_is_smaller(gain: F64, signal: F64, less_gain: F64, less_signal: F64) {
  require gain.abs() <= 3e4, less_gain.abs() <= 3e4, less_gain.abs() <= gain.abs() + 2e-10
  require signal.abs() <= 1e4, less_signal.abs() <= 1e4, less_signal.abs() <= signal.abs()

  claim (less_gain * less_signal).abs() <= (gain * signal).abs() + 1e-5

  prove gain.abs() * signal.abs() <= (gain * signal).abs() + 1e-6 by { cases gain < 0.0 }
}

// A term only moves as the change in its signal calls for.
proof fn term_is_called_for(in_effect: F64, gain: F64, before: F64, after: F64) {
  spec move = term_move(in_effect, gain, before, after)
  spec change = after - before

  require is_ordinary_factor(in_effect), is_ordinary_factor(gain)
  require is_ordinary_factor(before), is_ordinary_factor(after)

  claim is_term(move) and called_for(in_effect, gain, change).holds(move)
  claim called_for(in_effect, gain, -change).holds(-move)

  steepest = in_effect + bend(in_effect, gain, 1.0)
  term_is_between(in_effect, gain, before, after)
  is_between_mirrored(move, gain * change, steepest * change, gain * -change, steepest * -change)
  is_called_for(in_effect, gain, change, move)

  // The derivative term is subtracted, so its change and its move are both the other way.
  is_called_for(in_effect, gain, -change, -move)
}

spec fn Leeway.holds(self, move: F64) -> Bool { @is_in_range() and @spares(move, -1e-5) }

spec fn is_term_between(move: F64, a: F64, b: F64, slack: F64) -> Bool {
  is_term(move) and is_term(a) and is_term(b) and is_about_between(move, a, b, slack)
}

proof fn is_between_mirrored(move: F64, a: F64, b: F64, minus_a: F64, minus_b: F64) {
  require is_term_between(move, a, b, 5e-6), minus_a == -a, minus_b == -b

  claim is_term_between(move, a, b, 7e-6) and is_term_between(-move, minus_a, minus_b, 7e-6)
}

proof fn is_called_for(in_effect: F64, gain: F64, change: F64, move: F64) {
  require is_term_between(
    move,
    gain * change,
    (in_effect + bend(in_effect, gain, 1.0)) * change,
    7e-6,
  )

  claim called_for(in_effect, gain, change).holds(move)
}

proof fn term_is_between(in_effect: F64, gain: F64, before: F64, after: F64) {
  spec move = term_move(in_effect, gain, before, after)
  spec change = after - before
  spec steepest = in_effect + bend(in_effect, gain, 1.0)

  require is_ordinary_factor(in_effect), is_ordinary_factor(gain)
  require is_ordinary_factor(before), is_ordinary_factor(after)

  claim -2e4 <= steepest <= 2e4 and is_term_between(move, gain * change, steepest * change, 5e-6)

  prove -2e4 <= steepest <= 2e4 and is_about_between(in_effect, gain, steepest, 1e-10)
  prove is_term(gain * change) and is_term(steepest * change)
  if (before < 0.0) != (after < 0.0) {
    crosses(in_effect, gain, before, after)
    slope_is_between(in_effect, gain, steepest, change)
    is_within_both(move, in_effect * change, gain * change, steepest * change)
  } else if after.abs() < before.abs() {
    ratio = after.abs() / before.abs()
    ratio_undoes(before, after)
    bends_less(in_effect, gain, ratio)
    slope_is_between(in_effect + bend(in_effect, gain, ratio), gain, steepest, change)
    is_within_both(move, move, gain * change, steepest * change)
  } else {
    is_within_both(move, move, gain * change, steepest * change)
  }
}

proof fn is_within_both(move: F64, earlier: F64, new: F64, steepest: F64) {
  require is_term(move), is_term(earlier), is_term(new), is_term(steepest)
  require is_about_between(move, earlier, new, 1e-6)
  require is_about_between(earlier, new, steepest, 3e-6)

  claim is_term_between(move, new, steepest, 5e-6)
}

proof fn crosses(in_effect: F64, gain: F64, before: F64, after: F64) {
  spec (a, b) = (in_effect * (after - before), gain * (after - before))

  require is_ordinary_factor(in_effect), is_ordinary_factor(gain)
  require is_ordinary_factor(before), is_ordinary_factor(after), (before < 0.0) != (after < 0.0)

  claim is_about_between(gain * after - in_effect * before, a, b, 1e-6)
}

proof fn bends_less(in_effect: F64, gain: F64, ratio: F64) {
  spec slope = in_effect + bend(in_effect, gain, ratio)

  require is_ordinary_factor(in_effect), is_ordinary_factor(gain), 0.0 <= ratio <= 1.0

  claim -2e4 <= slope <= 2e4
    and is_about_between(slope, gain, in_effect + bend(in_effect, gain, 1.0), 1e-10)

  prove min(in_effect - gain, 0.0) - 1e-11
    <= (in_effect - gain) * ratio
    <= max(in_effect - gain, 0.0) + 1e-11
}

proof fn slope_is_between(slope: F64, a: F64, b: F64, change: F64) {
  require -2e4 <= slope <= 2e4, -2e4 <= a <= 2e4, -2e4 <= b <= 2e4, -2e4 <= change <= 2e4
  require is_about_between(slope, a, b, 1e-10)

  claim is_about_between(slope * change, a * change, b * change, 3e-6)
}

spec fn is_ordinary_proportional(last: State, sample: Sample, gains: Gains, step: Step) -> Bool {
  is_ordinary_factor(last.in_effect.kp)
    and is_ordinary_factor(gains.kp)
    and is_ordinary_factor(last.sample.error)
    and is_ordinary_factor(sample.error)
    and 0.0 <= step.unfaded() <= 1.0
}

// The proportional term moves by `term_move`, less what fades.
proof fn proportional_moves(last: State, sample: Sample, gains: Gains, step: Step) {
  spec term = next_kp(last, sample, gains, step) * sample.error
  spec faded = faded_term(last, sample, gains, step)
  spec move = term_move(last.in_effect.kp, gains.kp, last.sample.error, sample.error)

  require is_ordinary_proportional(last, sample, gains, step)

  claim is_term(term) and is_term(faded) and is_term(move - faded)
  claim (term - last.in_effect.kp * last.sample.error - (move - faded)).abs() <= 1e-5

  term_moves(last.in_effect.kp, gains.kp, last.sample.error, sample.error)
  eased = ease(last.in_effect.kp, gains.kp, last.sample.error, sample.error)
  kp = next_kp(last, sample, gains, step)
  fades(
    kp,
    eased,
    gains.kp,
    sample.error,
    last.in_effect.kp * last.sample.error,
    move,
    step.unfaded(),
  )
}

spec fn is_faded(kp: F64, eased: F64, gain: F64, share: F64) -> Bool {
  is_eased_gain(eased)
    and is_ordinary_factor(gain)
    and 0.0 <= share <= 1.0
    and (kp == gain + (eased - gain) * share or (kp == eased and share == 1.0))
}

proof fn fades(kp: F64, eased: F64, gain: F64, signal: F64, term: F64, move: F64, share: F64) {
  spec faded = (term + move - gain * signal) * (1.0 - share)

  require is_faded(kp, eased, gain, share), is_ordinary_factor(signal)
  require -1e8 <= term <= 1e8, -4e8 <= move <= 4e8, (eased * signal - term - move).abs() <= 3e-6

  claim is_term(kp * signal) and is_term(faded) and is_term(move - faded)
  claim (kp * signal - term - (move - faded)).abs() <= 1e-5

  prove -4e4 <= kp <= 4e4 and (kp - (gain + (eased - gain) * share)).abs() <= 2e-11
  held_back = term + move - gain * signal
  prove -2.3e8 <= held_back <= 2.3e8 and (held_back - (eased - gain) * signal).abs() <= 4e-6
  prove -2.3e8 <= move <= 2.3e8 and -2.3e8 <= faded <= 2.3e8
  prove (faded - (eased - gain) * signal * (1.0 - share)).abs() <= 5e-6
  prove (kp * signal - (eased * signal - (eased - gain) * signal * (1.0 - share))).abs() <= 1e-6
}

proof fn proportional_holds_back_less(last: State, sample: Sample, gains: Gains, step: Step) {
  spec kp = next_kp(last, sample, gains, step)

  require is_ordinary_proportional(last, sample, gains, step)

  claim is_no_larger(
    (kp - gains.kp) * sample.error,
    (last.in_effect.kp - gains.kp) * last.sample.error,
  )

  holds_back_less(last.in_effect.kp, gains.kp, last.sample.error, sample.error)
  term_moves(last.in_effect.kp, gains.kp, last.sample.error, sample.error)
  eased = ease(last.in_effect.kp, gains.kp, last.sample.error, sample.error)
  fades_nearer(kp, eased, gains.kp, step.unfaded())
  product_is_smaller(eased - gains.kp, sample.error, kp - gains.kp, sample.error)
  shrinks_twice(
    (last.in_effect.kp - gains.kp) * last.sample.error,
    (eased - gains.kp) * sample.error,
    (kp - gains.kp) * sample.error,
  )
}

proof fn fades_nearer(kp: F64, eased: F64, gain: F64, share: F64) {
  require is_faded(kp, eased, gain, share)

  claim -1.2e4 <= kp <= 1.2e4 and (kp - gain).abs() <= (eased - gain).abs() + 2e-10

  blends(gain, eased, share)
  prove -1.2e4 <= kp <= 1.2e4
  is_nearer(kp, eased, gain)
}

proof fn derivative_holds_back_less(in_effect: F64, gain: F64, before: Finite, after: Finite) {
  spec held_back = (ease(in_effect, gain, before, after) - gain) * after

  require is_ordinary_factor(in_effect), is_ordinary_factor(gain)
  require is_ordinary_factor(before), is_ordinary_factor(after)

  claim is_no_larger(held_back, (in_effect - gain) * before)

  holds_back_less(in_effect, gain, before, after)
  shrinks_twice((in_effect - gain) * before, held_back, 0.0)
}
