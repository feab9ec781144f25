// The control law, as pure functions from one step to the next.

import ./command { Command, Limits, Parts }
import ./number { Finite }
import ./schedule { Gains }

// What the law needs of a reading. `rate` is the reading's change per second. Using that and not
// the error's keeps a new target from kicking the derivative part.
pub data Sample { error: Finite, rate: Finite }

// A command, and what the next step needs to know of how it was reached.
pub data Step { sample: Sample, command: Command }

fn proportional(sample: Sample, gains: Gains) -> Finite { gains.kp * sample.error }
fn derivative(sample: Sample, gains: Gains) -> Finite { -gains.kd * sample.rate }

fn pid_sum(sample: Sample, gains: Gains, integral: Finite) -> Finite {
  proportional(sample, gains) + derivative(sample, gains) + integral
}

// The step for a controller's first reading, before any time has passed.
pub fn first(sample: Sample, gains: Gains, limits: Limits) -> Step {
  step(sample, gains, 0.0, pid_sum(sample, gains, 0.0), limits)
}

pub fn next(last: Step, sample: Sample, gains: Gains, elapsed: Duration, limits: Limits) -> Step {
  claim has_no_windup(last.command, result.command, limits)

  integral = last.command.parts.integral
  before = pid_sum(sample, gains, integral)
  demand = integrate(before, gains.ki * sample.error * elapsed.float_seconds(), limits)
  step(sample, gains, integral + (demand - before), demand, limits)
}

// Adds one reading's accumulated error to the demand. That may carry the demand up to a limit, or
// back from beyond one, but never further out.
fn integrate(demand: Finite, growth: Finite, limits: Limits) -> Finite {
  claim if result > limits.high { result <= demand }
  claim if result < limits.low { result >= demand }
  claim if growth == 0.0 { result == demand }

  // A wild reading can put the demand far beyond one limit while its error pulls toward the other.
  // Without this cap, the integral would take in that whole distance.
  span = limits.high - limits.low
  (demand + growth.clamp(-span, span)).clamp(min(demand, limits.low), max(demand, limits.high))
}

fn step(sample: Sample, gains: Gains, integral: Finite, demand: Finite, limits: Limits) -> Step {
  claim limits.contain(result.command.output)

  parts = Parts {
    proportional: proportional(sample, gains),
    integral,
    derivative: derivative(sample, gains),
  }

  output = demand.clamp(limits.low, limits.high)
  Step { sample, command: Command { output, demand, parts, error: sample.error, gains } }
}

// Whether the accumulated error hasn't moved toward a limit that the demand is beyond.
pub spec fn has_no_windup(before: Command, after: Command, limits: Limits) -> Bool {
  (after.demand <= limits.high or after.parts.integral <= before.parts.integral)
    and (after.demand >= limits.low or after.parts.integral >= before.parts.integral)
}
