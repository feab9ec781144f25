// What the controller tells the actuator to do, and the limits that it keeps to.

import ./number { Bounded }
import ./schedule { Gains }

pub data Limits { low: Bounded, high: Bounded } where low < high

pub fn Limits.contain(self, output: F64) -> Bool { @low <= output <= @high }
pub fn Limits.apply(self, demand: F64) -> F64 { demand.clamp(@low, @high) }

// The output with no error, past or present. It's zero, or the limit that's nearest to zero.
pub fn Limits.resting_output(self) -> F64 { @apply(0.0) }

// The parts of a command, in the output's units.
pub data Parts {
  proportional: F64 = 0.0,
  // The accumulated error. Each share of it was multiplied by the ki of its own time.
  integral: F64 = 0.0,
  derivative: F64 = 0.0,
  // What's added to keep the output from jumping when the gains change, or to match a manual
  // output.
  offset: F64 = 0.0,
}

pub data Command {
  // What to send to the actuator.
  output: F64,
  // Where the output is heading, which is `demand` held within the limits.
  aim: F64,
  // The sum of the parts, to within rounding.
  demand: F64,
  parts: Parts,
  // The target minus the reading.
  error: F64,
  // The blended gains at the reading's conditions.
  gains: Gains,
}
