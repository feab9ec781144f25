// What the law keeps from one reading to the next, and how a command is made from it.

part of law

// A command, and what the next reading needs to know of how it was reached.
pub data State {
  sample: Sample,
  // The gains that the sample was multiplied by, which trail the schedule's after a change.
  in_effect: Gains,
  lasting: Offset,
  // There's only one from a handover or a retune on a changing reading, until the reading steadies.
  passing: Offset?,
  command: Command,
}

// The PID sum that the state's error and integral would give if the reading were steady.
fn State.steady_sum(self, gains: Gains) -> Finite {
  proportional(@sample, gains) + @command.parts.integral
}

fn State.steady_demand(self) -> Finite { @lasting.demand(@steady_sum(@in_effect)) }

fn proportional(sample: Sample, gains: Gains) -> Finite { gains.kp * sample.error }
fn derivative(sample: Sample, gains: Gains) -> Finite { -gains.kd * sample.rate }

fn pid_sum(sample: Sample, gains: Gains, integral: Finite) -> Finite {
  proportional(sample, gains) + derivative(sample, gains) + integral
}

// Ties one value of the PID sum to one aim, and so sets the offset, which is their difference.
// The two are kept apart so that this sum gives exactly this aim. Adding their difference to the
// sum would round, and after a large change of gains that rounding would be a jump.
pub data Offset { aim: Finite, sum: Finite }

const no_offset = Offset { aim: 0.0, sum: 0.0 }

fn Offset.demand(self, sum: Finite) -> Finite { @aim + (sum - @sum) }
fn Offset.amount(self) -> Finite { @aim - @sum }

// Returns an offset with which `sum` gives `aim`, and this one if it will do. It's the aim
// that has to match and not the demand, since making up for demand that the limits cut off would be
// windup by another name.
fn Offset.fitted(self, aim: Finite, sum: Finite, limits: Limits) -> Offset {
  claim if limits.contain(aim) { limits.apply(result.demand(sum)) == aim }
  claim if limits.contain(aim) { offset_has_no_windup(self, result, sum, limits) }
  claim identical(result, self) or result.demand(sum) == aim

  if limits.apply(@demand(sum)) == aim { self } else { Offset { aim, sum } }
}

// A state whose command is still to be made from its demand.
data Draft {
  sample: Sample,
  // The schedule's, at the reading's conditions.
  gains: Gains,
  in_effect: Gains,
  lasting: Offset,
  passing: Offset?,
  integral: Finite,
  demand: Finite,
}

fn Draft.finished(self, step: Step) -> State {
  claim step.limits.contain(result.command.aim) and step.limits.contain(result.command.output)
  claim follows_its_demand(result.command, step)
  claim has_its_parts(result)

  held_back = pid_sum(@sample, @in_effect, 0.0) - pid_sum(@sample, @gains, 0.0)
  parts = Parts {
    proportional: proportional(@sample, @gains),
    integral: @integral,
    derivative: derivative(@sample, @gains),
    offset: @lasting.amount() + held_back + (@passing?.amount() else 0.0),
  }

  aim = step.limits.apply(@demand)
  command = Command {
    output: step.reach.nearest(aim, step.limits),
    aim,
    is_at_full_speed: step.reach.takes_full_speed(aim),
    demand: @demand,
    parts,
    error: @sample.error,
    gains: @gains,
  }

  State { sample: @sample, in_effect: @in_effect, lasting: @lasting, passing: @passing, command }
}

// Returns the number between `a` and `b`, in either order, that's nearest to `wanted`.
fn nearest_between(wanted: Finite, a: Finite, b: Finite) -> Finite {
  claim is_between(result, a, b) and is_between(result, a, wanted) and is_between(result, b, wanted)

  wanted.clamp(min(a, b), max(a, b))
}
