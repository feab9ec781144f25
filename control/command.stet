// What the controller tells the actuator to do, and the limits and speeds that it keeps to.

import ./number { Bounded }
import ./schedule { Gains }

pub data Limits { low: Bounded, high: Bounded } where low < high

pub fn Limits.contain(self, output: F64) -> Bool { @low <= output <= @high }
pub fn Limits.apply(self, demand: F64) -> F64 { demand.clamp(@low, @high) }

// The output with no error, past or present. It's zero, or the limit that's nearest to zero.
pub fn Limits.resting_output(self) -> F64 { @apply(0.0) }

// Where a fall and a rise at full speed would take the output from the `last` one, if it had no
// limits.
pub data Reach { last: F64, lowest: F64, highest: F64 } where lowest <= highest

pub const anywhere = Reach { last: 0.0, lowest: -F64.infinity(), highest: F64.infinity() }

// The two edges of the reach, within the limits.
pub fn Reach.low(self, limits: Limits) -> F64 { limits.apply(@lowest) }
pub fn Reach.high(self, limits: Limits) -> F64 { limits.apply(@highest) }

pub fn Reach.nearest(self, aim: F64, limits: Limits) -> F64 {
  aim.clamp(@low(limits), @high(limits))
}

// Whether heading for `aim` takes all that a speed allows. An output that's already there doesn't
// count, even if its speed is so low that it's lost in rounding.
pub fn Reach.takes_full_speed(self, aim: F64) -> Bool {
  aim != @last and (aim <= @lowest or aim >= @highest)
}

// The parts of a command, in the output's units.
pub data Parts {
  proportional: F64 = 0.0,
  // The accumulated error. Each share of it was multiplied by the ki of its own time.
  integral: F64 = 0.0,
  derivative: F64 = 0.0,
  // What's added to keep the output from jumping when the gains change, or to match a manual
  // output.
  offset: F64 = 0.0,
}

pub data Command {
  // What to send to the actuator. It's as near to `aim` as the speeds let it get.
  output: F64,
  // Where the output is heading, which is `demand` held within the limits.
  aim: F64,
  // Whether the output rose or fell by all that its speed allowed.
  is_at_full_speed: Bool,
  // The sum of the parts, to within rounding.
  demand: F64,
  parts: Parts,
  // The target minus the reading.
  error: F64,
  // The blended gains at the reading's conditions.
  gains: Gains,
}
