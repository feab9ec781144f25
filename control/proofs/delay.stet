// Lemmas that compare two loops with no ki, which differ only in their speeds.

part of law

pub proof fn next_keeps_alike(
  a: State,
  b: State,
  sample: Sample,
  gains: Gains,
  step: Step,
  other: Step,
) {
  require step.is_like(other)
  require are_alike(a, b), gains.ki == 0.0

  claim if next(a, sample, gains, step) returns slow {
    if next(b, sample, gains, other) returns instant { are_alike(slow, instant) }
  }

  // Without this, the proof needs the prover's longer search.
  prove identical(other.limits, step.limits)

  if carried(a, step.limits) returns from_a {
    if carried(b, other.limits) returns from_b {
      carrying_keeps_alike(a, b, step.limits)
      advancing_keeps_alike(from_a, from_b, sample, gains, step, other)
      if advanced(from_a, sample, gains, step) returns to_a {
        if advanced(from_b, sample, gains, other) returns to_b {
          giving_way_keeps_alike(from_a, from_b, to_a, to_b, step, other)
          unwinding_keeps_alike(to_a, to_b, step.limits)
          if with_passing_given_way(from_a, to_a, step) returns again_a {
            if with_passing_given_way(from_b, to_b, other) returns again_b {
              unwinding_keeps_alike(again_a, again_b, step.limits)
            }
          }
        }
      }
    }
  }
}

proof fn carrying_keeps_alike(a: State, b: State, limits: Limits) {
  require are_alike(a, b)

  claim if carried(a, limits) returns slow {
    if carried(b, limits) returns instant { are_alike(slow, instant) }
  }
}

proof fn advancing_keeps_alike(
  a: State,
  b: State,
  sample: Sample,
  gains: Gains,
  step: Step,
  other: Step,
) {
  require step.is_like(other)
  require are_alike(a, b), gains.ki == 0.0

  claim if advanced(a, sample, gains, step) returns slow {
    if advanced(b, sample, gains, other) returns instant { are_alike(slow, instant) }
  }

  prove gains.ki * sample.error * step.elapsed.float_seconds() == 0.0
}

proof fn giving_way_keeps_alike(
  a: State,
  b: State,
  after_a: State,
  after_b: State,
  step: Step,
  other: Step,
) {
  require step.is_like(other)
  require are_alike(a, b), are_alike(after_a, after_b), after_a.command.gains.ki == 0.0

  claim if with_passing_given_way(a, after_a, step) returns slow {
    if with_passing_given_way(b, after_b, other) returns instant { are_alike(slow, instant) }
  }

  prove after_a.command.gains.ki * after_a.sample.error * step.elapsed.float_seconds() == 0.0
}

proof fn unwinding_keeps_alike(a: State, b: State, limits: Limits) {
  require are_alike(a, b)

  claim if unwound(a, limits) returns slow {
    if unwound(b, limits) returns instant { are_alike(slow, instant) }
  }
}
