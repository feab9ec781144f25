// The terms in which the control law's claims are stated. None of this is built.

part of law

// Whether the accumulated error hasn't moved toward a limit that the demand is beyond.
pub spec fn has_no_windup(before: Command, after: Command, limits: Limits) -> Bool {
  (after.demand <= limits.high or after.parts.integral <= before.parts.integral)
    and (after.demand >= limits.low or after.parts.integral >= before.parts.integral)
}

// Whether the output has no reason to move: the sample is the same, and no error is accumulating.
pub spec fn is_at_rest(before: Sample, after: Sample, gains: Gains) -> Bool {
  identical(before, after) and (gains.ki == 0.0 or after.error == 0.0)
}

// Whether the only news is that the reading has stopped changing, and no error is accumulating.
pub spec fn has_steadied(before: Sample, after: Sample, gains: Gains) -> Bool {
  before.rate != 0.0 and is_at_rest(Sample { ..before, rate: 0.0 }, after, gains)
}

// The output from the step's error, integral and lasting offset, with nothing from its rate.
pub spec fn lasting_output(last: Step, limits: Limits) -> F64 {
  sum = last.applied.kp * last.sample.error + last.command.parts.integral
  limits.apply(last.anchor.output + (sum - last.anchor.sum))
}

// The step's proportional, derivative and integral terms, with the gains that were applied.
pub spec fn Step.sum(self) -> F64 {
  @applied.kp * @sample.error + -@applied.kd * @sample.rate + @command.parts.integral
}

// The sum that the lasting offset answers for. While there's a passing one, that has no rate in it.
pub spec fn Step.lasting_sum(self) -> F64 {
  if @passing is none { @sum() } else { @applied.kp * @sample.error + @command.parts.integral }
}

// The demand that the step's own sample, gains, integral and offsets give.
pub spec fn Step.demand(self) -> F64 {
  lasting = @anchor.added_to(@sum())
  if @passing is some(passing) { passing.added_to(lasting) } else { lasting }
}

pub spec fn Anchor.added_to(self, sum: F64) -> F64 { @output + (sum - @sum) }

// Whether neither offset has been moved toward a limit that it then takes the demand beyond.
// `after` is the step `before`, with the offsets that it has been given to carry on with.
pub spec fn offsets_have_no_windup(before: Step, after: Step, limits: Limits) -> Bool {
  opaque

  offset_has_no_windup(before.anchor, after.anchor, after.lasting_sum(), limits)
    and if after.passing is some(passing) {
      earlier = before.passing else Anchor { output: 0.0, sum: 0.0 }
      offset_has_no_windup(earlier, passing, after.anchor.added_to(after.sum()), limits)
    }
}

// The two offsets are compared at the new one's own sum, which takes no rounding on its side.
pub spec fn offset_has_no_windup(before: Anchor, after: Anchor, sum: F64, limits: Limits) -> Bool {
  opaque

  (after.added_to(sum) <= limits.high or after.output <= before.added_to(after.sum))
    and (after.added_to(sum) >= limits.low or after.output >= before.added_to(after.sum))
}

// Whether the output has moved by no more than the error that accumulated, and in its direction.
pub spec fn only_accumulates(before: Command, after: Command, elapsed: Duration) -> Bool {
  is_within_growth(
    before.output,
    after.output,
    after.gains.ki * after.error * elapsed.float_seconds(),
  )
}

pub spec fn is_within_growth(before: F64, after: F64, growth: F64) -> Bool {
  opaque

  before <= after <= before + growth or before + growth <= after <= before
}
