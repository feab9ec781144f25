// The terms in which each stage of `next` tells the following ones what it has done. These follow
// the code closely, so no promise to a user is stated in them.

part of law

// All that's claimed of how a running loop moves on from `last`, whose offsets have been fitted.
pub spec fn runs_smoothly(last: State, after: State, step: Step) -> Bool {
  opaque

  (is_held_off(last, step.limits) or moves_by_increments(last, after, step))
    and offsets_only_shrink(last, after, step.limits)
    and accumulates_at_most(last.command, after.command, step.elapsed, step.limits)
    and if step.limits.apply(last.demand()) == last.command.aim { has_no_jump(last, after, step) }
}

spec fn runs_on(last: State, after: State, step: Step) -> Bool {
  is_ordinary(last, after.sample, after.command.gains, step.limits)
    and step.is_in_order()
    and responds(last, after, step)
}

// How `advanced` makes the gains and offsets of `after`.
spec fn responds(last: State, after: State, step: Step) -> Bool {
  opaque

  (sample, gains) = (after.sample, after.command.gains)
  identical(after.in_effect.kp, next_kp(last, sample, gains, step))
    and identical(
      after.in_effect.kd,
      ease(last.in_effect.kd, gains.kd, last.sample.rate, sample.rate),
    )
    and is_scaled(last.lasting, after.lasting, step.limits.resting_output(), step.unfaded())
    and is_whole_or_gone(
      last.passing,
      after.passing,
      keeps_passing(last, sample, gains, step.limits),
    )
}

// How `advanced` makes the kp that's in effect.
spec fn next_kp(last: State, sample: Sample, gains: Gains, step: Step) -> F64 {
  eased = ease(last.in_effect.kp, gains.kp, last.sample.error, sample.error)
  if step.fade is none { eased } else { gains.kp + (eased - gains.kp) * step.unfaded() }
}

// Whether an offset's distance from `rest` has been multiplied by `share`.
spec fn is_scaled(before: Offset, after: Offset, rest: F64, share: F64) -> Bool {
  0.0 <= share <= 1.0
    and is_term(after.aim)
    and is_term(after.sum)
    and (after.aim - after.sum - rest - (before.aim - before.sum - rest) * share).abs() <= 1e-6
}

// Whether `after` is the passing offset `before` if that's kept, and otherwise nothing.
spec fn is_whole_or_gone(before: Offset?, after: Offset?, is_kept: Bool) -> Bool {
  identical(after else no_offset, if is_kept { before else no_offset } else { no_offset })
}

// How it makes the aim.
spec fn grows_within_reach(last: State, after: State, step: Step) -> Bool {
  before = after.before_accumulating(last).demand()
  after.command.aim == step.limits.apply(stopped(before, before + after.growth(step), step))
}

// The state `after`, before its error had accumulated.
spec fn State.before_accumulating(self, last: State) -> State {
  State { ..self, command: last.command }
}

spec fn State.growth(self, step: Step) -> F64 { growth_for(@sample, @command.gains, step) }

spec fn ramps_on(last: State, after: State, limits: Limits) -> Bool {
  after.sample.rate == last.sample.rate
    and after.passing is not none
    and limits.contain(last.command.aim)
}

// Whether `again` keeps what `advanced` claims of `after`, apart from moving by exact increments.
spec fn is_as_smooth(last: State, after: State, again: State, step: Step) -> Bool {
  opaque

  if runs_on(last, after, step) {
    is_no_larger(again.passing_offset(), last.passing_offset())
      and parts_add_up_closely(again.command)
      and accumulates_at_most(last.command, again.command, step.elapsed, step.limits)
      and if step.limits.apply(last.demand()) == last.command.aim { has_no_jump(last, again, step) }
  }
}
