// The terms in which the control law's claims are stated. None of this is built.

part of law

// Whether the accumulated error hasn't moved toward a limit that the demand is beyond.
pub spec fn has_no_windup(before: Command, after: Command, limits: Limits) -> Bool {
  (after.demand <= limits.high or after.parts.integral <= before.parts.integral)
    and (after.demand >= limits.low or after.parts.integral >= before.parts.integral)
}

// Whether the output has no reason to move: the sample is the same, and no error is accumulating.
pub spec fn is_at_rest(before: Sample, after: Sample, gains: Gains) -> Bool {
  identical(before, after) and (gains.ki == 0.0 or after.error == 0.0)
}

// Whether the only news is that the reading has stopped changing, and no error is accumulating.
pub spec fn has_steadied(before: Sample, after: Sample, gains: Gains) -> Bool {
  before.rate != 0.0 and is_at_rest(Sample { ..before, rate: 0.0 }, after, gains)
}

// The output from the step's error, integral and lasting offset, with nothing from its rate.
pub spec fn lasting_output(last: Step, limits: Limits) -> F64 {
  sum = last.applied.kp * last.sample.error + last.command.parts.integral
  limits.apply(last.anchor.output + (sum - last.anchor.sum))
}

// The demand that the step's own sample, gains, integral and offsets give.
pub spec fn Step.demand(self) -> F64 {
  sum = @applied.kp * @sample.error + -@applied.kd * @sample.rate + @command.parts.integral
  lasting = @anchor.output + (sum - @anchor.sum)
  if @passing is some(passing) { passing.output + (lasting - passing.sum) } else { lasting }
}
