// What's promised of two controllers that differ in just one kind of option. None of this is built.

part of gainloop

// With no ki, a controller in automatic mode gets to the same state as its twin with no speeds, in
// all but the output. That's so however far its output had fallen behind.
pub proof fn speeds_only_delay(
  slow: Controller,
  instant: Controller,
  reading: Reading,
  gains: Gains,
) {
  spec options = Options { ..slow.options, fastest_rise: none, fastest_fall: none }

  require gains.ki == 0.0, slow.mode is :automatic
  require identical(instant, Controller {
    ..slow,
    options,
    latest: instant.latest,
    tallies: instant.tallies,
  })

  require (slow.latest is none) == (instant.latest is none)
  require if slow.latest is some(a) and instant.latest is some(b) {
    identical(a, Latest { ..b, state: a.state }) and law.are_alike(a.state, b.state)
  }

  claim if slow.state_for(reading, gains) returns late {
    if instant.state_for(reading, gains) returns prompt { law.are_alike(late, prompt) }
  }

  if slow.latest is some(a) and instant.latest is some(b) {
    if slow.tuned(a.state, gains) returns from_a {
      if instant.tuned(b.state, gains) returns from_b {
        sample = Sample { error: reading.target - reading.measured, rate: slow.rate_at(reading) }
        prove identical(slow.rate_at(reading), instant.rate_at(reading))
        law.next_keeps_alike(
          from_a,
          from_b,
          sample,
          gains,
          slow.step_to(reading),
          instant.step_to(reading),
        )
      }
    }
  }
}

// Whatever its settling time and whatever it has scored, a controller gets to the same state.
pub proof fn settling_changes_no_step(
  a: Controller,
  b: Controller,
  reading: Reading,
  gains: Gains,
) {
  spec options = Options { ..a.options, settling_time: b.options.settling_time }

  require identical(b, Controller { ..a, options, tallies: b.tallies })

  claim if a.state_for(reading, gains) returns from_a {
    if b.state_for(reading, gains) returns from_b { identical(from_a, from_b) }
  }
}
