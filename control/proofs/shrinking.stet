// Lemmas for what goes of the offsets: a share of the lasting one, and all or none of the passing.

part of law

proof fn is_unscaled(offset: Offset, rest: F64) {
  require offset.is_ordinary(), is_ordinary_term(rest)

  claim is_scaled(offset, offset, rest, 1.0)
}

proof fn scaling_shrinks(before: Offset, after: Offset, rest: F64, share: F64) {
  spec from = before.aim - before.sum
  spec to = after.aim - after.sum

  require before.is_ordinary(), is_ordinary_term(rest), is_scaled(before, after, rest, share)

  claim is_no_larger(to - rest, from - rest)
}

proof fn share_goes(before: F64, after: F64, rest: F64, share: F64) {
  require -2e8 <= before <= 2e8, -2e9 <= after <= 2e9, is_ordinary_term(rest), 0.0 <= share <= 1.0
  require (after - rest - (before - rest) * share).abs() <= 1e-6

  claim is_term((before - rest) * (1.0 - share))
  claim (before - after - (before - rest) * (1.0 - share)).abs() <= 3e-6
}

proof fn share_is_in_range(offset: F64, share: F64) {
  require is_term(offset), 0.0 <= share <= 1.0

  claim is_term(offset * (1.0 - share))
}

proof fn passing_stays_or_goes(last: State, after: State, step: Step) {
  spec (was, left) = (last.passing_offset(), after.passing_offset())
  spec passed = passed_offset(last, after.sample, after.command.gains, step)

  require is_ordinary(last, after.sample, after.command.gains, step.limits)
  require responds(last, after, step)

  claim is_term(passed) and (was - left - passed).abs() <= 3e-6 and is_no_larger(left, was)

  all_or_none_goes(was, left, passed)
}

proof fn all_or_none_goes(was: F64, left: F64, passed: F64) {
  require -2e8 <= was <= 2e8, (left == was and passed == 0.0) or (left == 0.0 and passed == was)

  claim is_term(passed) and (was - left - passed).abs() <= 3e-6 and is_no_larger(left, was)
}
