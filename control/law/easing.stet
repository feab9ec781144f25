// How the gains in effect catch up with the schedule's, as the error and the rate change.

part of law

// Returns the gains to multiply the next sample by. What's still held back of kp fades just as the
// lasting offset does.
fn State.gains_in_effect(self, sample: Sample, gains: Gains, step: Step) -> Gains {
  claim identical(result.kp, next_kp(self, sample, gains, step))
  claim identical(result.kd, ease(@in_effect.kd, gains.kd, @sample.rate, sample.rate))
  claim if @in_effect.kp == gains.kp and result.kp.is_finite() { result.kp == gains.kp }
  claim if step.fade is none and sample.error == @sample.error {
    identical(result.kp, @in_effect.kp)
  }

  claim if sample.rate == @sample.rate { identical(result.kd, @in_effect.kd) }

  var kp = ease(@in_effect.kp, gains.kp, @sample.error, sample.error)
  if step.fade is some(lag) {
    kp = gains.kp + (kp - gains.kp) * kept_by_fade(lag, step.elapsed)
  }

  Gains { ..gains, kp, kd: ease(@in_effect.kd, gains.kd, @sample.rate, sample.rate) }
}

// Moves a gain toward the schedule's, by the same proportion as the signal that it multiplies has
// changed. So the product stands still while the signal does.
//
// A move across the grid mustn't be made up for by a lasting offset, as a new kp is. If a condition
// is related to the reading, noise makes those offsets add up in one direction (tests/noise.tests).
fn ease(in_effect: F64, scheduled: F64, before: Finite, after: Finite) -> F64 {
  claim if before == after { identical(result, in_effect) }
  claim if in_effect == scheduled and scheduled.is_finite() { result == scheduled }

  if before == after { return in_effect }
  if (before < 0.0) != (after < 0.0) { return scheduled }
  kept = min(before.abs(), after.abs()) / max(before.abs(), after.abs())
  goal = if after.abs() < before.abs() { tempered(in_effect, scheduled, kept) } else { scheduled }
  goal + (in_effect - goal) * kept
}

// Returns the gain to ease toward while a signal shrinks to `kept` of its size. The product then
// moves by `in_effect - (goal - in_effect) * kept` for each unit of the signal. Keeping that
// between zero and twice `in_effect` stops it from going the wrong way, or too far the right way.
fn tempered(in_effect: F64, scheduled: F64, kept: F64) -> F64 {
  pull = ((in_effect - scheduled) * kept).abs()
  if pull <= in_effect.abs() { return scheduled }
  in_effect + (scheduled - in_effect) * (in_effect.abs() / pull)
}
