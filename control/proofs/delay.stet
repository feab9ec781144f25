// Lemmas that compare two loops with no ki, which differ only in their speeds.

part of law

// Whether two states differ in nothing but their outputs and the reports of their speed.
pub spec fn are_alike(a: State, b: State) -> Bool {
  (output, is_at_full_speed) = (a.command.output, a.command.is_at_full_speed)
  identical(a, State { ..b, command: Command { ..b.command, output, is_at_full_speed } })
}

pub proof fn next_keeps_alike(
  a: State,
  b: State,
  sample: Sample,
  gains: Gains,
  elapsed: Duration,
  limits: Limits,
  reach: Reach,
  other: Reach,
  fade: Duration?,
) {
  require are_alike(a, b), gains.ki == 0.0

  claim if next(a, sample, gains, elapsed, limits, reach, fade) returns slow {
    if next(b, sample, gains, elapsed, limits, other, fade) returns instant {
      are_alike(slow, instant)
    }
  }

  if carried(a, limits) returns from_a {
    if carried(b, limits) returns from_b {
      carrying_keeps_alike(a, b, limits)
      advancing_keeps_alike(from_a, from_b, sample, gains, elapsed, limits, reach, other, fade)
      if advanced(from_a, sample, gains, elapsed, limits, reach, fade) returns to_a {
        if advanced(from_b, sample, gains, elapsed, limits, other, fade) returns to_b {
          giving_way_keeps_alike(from_a, from_b, to_a, to_b, elapsed, limits, reach, other)
          unwinding_keeps_alike(to_a, to_b, limits)
          if with_passing_given_way(from_a, to_a, elapsed, limits, reach) returns again_a {
            if with_passing_given_way(from_b, to_b, elapsed, limits, other) returns again_b {
              unwinding_keeps_alike(again_a, again_b, limits)
            }
          }
        }
      }
    }
  }
}

proof fn carrying_keeps_alike(a: State, b: State, limits: Limits) {
  require are_alike(a, b)

  claim if carried(a, limits) returns slow {
    if carried(b, limits) returns instant { are_alike(slow, instant) }
  }
}

proof fn advancing_keeps_alike(
  a: State,
  b: State,
  sample: Sample,
  gains: Gains,
  elapsed: Duration,
  limits: Limits,
  reach: Reach,
  other: Reach,
  fade: Duration?,
) {
  require are_alike(a, b), gains.ki == 0.0

  claim if advanced(a, sample, gains, elapsed, limits, reach, fade) returns slow {
    if advanced(b, sample, gains, elapsed, limits, other, fade) returns instant {
      are_alike(slow, instant)
    }
  }

  prove gains.ki * sample.error * elapsed.float_seconds() == 0.0
}

proof fn giving_way_keeps_alike(
  a: State,
  b: State,
  after_a: State,
  after_b: State,
  elapsed: Duration,
  limits: Limits,
  reach: Reach,
  other: Reach,
) {
  require are_alike(a, b), are_alike(after_a, after_b), after_a.command.gains.ki == 0.0

  claim if with_passing_given_way(a, after_a, elapsed, limits, reach) returns slow {
    if with_passing_given_way(b, after_b, elapsed, limits, other) returns instant {
      are_alike(slow, instant)
    }
  }

  prove after_a.command.gains.ki * after_a.sample.error * elapsed.float_seconds() == 0.0
}

proof fn unwinding_keeps_alike(a: State, b: State, limits: Limits) {
  require are_alike(a, b)

  claim if unwound(a, limits) returns slow {
    if unwound(b, limits) returns instant { are_alike(slow, instant) }
  }
}
