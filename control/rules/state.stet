// The claims' terms for what a state holds, and for how its command follows from that.

part of law

pub spec fn Offset.added_to(self, sum: F64) -> F64 { @aim + (sum - @sum) }

// The state's proportional, derivative and integral terms, with the gains in effect.
pub spec fn State.sum(self) -> F64 {
  @in_effect.kp * @sample.error + -@in_effect.kd * @sample.rate + @command.parts.integral
}

pub spec fn State.sum_without_rate(self) -> F64 {
  @in_effect.kp * @sample.error + @command.parts.integral
}

// The sum that the lasting offset answers for. While there's a passing one, that has no rate in it.
pub spec fn State.lasting_sum(self) -> F64 {
  if @passing is none { @sum() } else { @sum_without_rate() }
}

// The demand that the state's own sample, gains, integral and offsets give.
pub spec fn State.demand(self) -> F64 {
  unaided = @lasting.added_to(@sum())
  if @passing is some(passing) { passing.added_to(unaided) } else { unaided }
}

pub spec fn State.lasting_offset(self) -> F64 { @lasting.aim - @lasting.sum }

pub spec fn State.passing_offset(self) -> F64 {
  if @passing is some(passing) { passing.aim - passing.sum } else { 0.0 }
}

// The aim from the state's error, integral and lasting offset, with nothing from its rate.
pub spec fn lasting_aim(last: State, limits: Limits) -> F64 {
  limits.apply(last.lasting.added_to(last.sum_without_rate()))
}

// Whether the lasting offset needs no fitting to give the state's aim. It only does where the
// error that accumulated was rounded, and there's no passing offset to make up for that.
pub spec fn State.is_fitted(self, limits: Limits) -> Bool {
  @passing is not none or limits.apply(@demand()) == @command.aim
}

// Whether the passing offset pulls away from a limit that a steady reading's aim would be at.
pub spec fn is_held_off(last: State, limits: Limits) -> Bool {
  (last.passing_offset() < 0.0 and lasting_aim(last, limits) == limits.high)
    or (last.passing_offset() > 0.0 and lasting_aim(last, limits) == limits.low)
}

// Whether the aim, the output and the report of its speed all follow from the demand.
pub spec fn follows_its_demand(command: Command, step: Step) -> Bool {
  command.aim == step.limits.apply(command.demand)
    and command.output == step.reach.nearest(command.aim, step.limits)
    and command.is_at_full_speed == step.reach.takes_full_speed(command.aim)
}

// How `Draft.finished` works out a command's parts.
spec fn has_its_parts(state: State) -> Bool {
  (parts, gains) = (state.command.parts, state.command.gains)
  sum = state.in_effect.kp * state.sample.error + -state.in_effect.kd * state.sample.rate + 0.0
  eased = sum - (parts.proportional + parts.derivative + 0.0)
  identical(state.command.error, state.sample.error)
    and identical(parts.proportional, gains.kp * state.sample.error)
    and identical(parts.derivative, -gains.kd * state.sample.rate)
    and identical(parts.offset, state.lasting_offset() + eased + state.passing_offset())
}

pub spec fn parts_add_up(command: Command) -> Bool {
  opaque

  parts = command.parts
  command.demand.is_near(
    parts.proportional + parts.integral + parts.derivative + parts.offset,
    rounding,
  )
}

// This is `parts_add_up`, with room left for the rounding in `unwound`.
spec fn parts_add_up_closely(command: Command) -> Bool {
  opaque

  parts = command.parts
  total = parts.proportional + parts.integral + parts.derivative + parts.offset
  is_term(parts.proportional)
    and is_term(parts.derivative)
    and -2e10 <= parts.integral <= 2e10
    and -7e9 <= parts.offset <= 7e9
    and -7e9 <= command.demand <= 7e9
    and (command.demand - total).abs() <= 6e-5
}

// Whether two states differ in nothing but their outputs and the reports of their speed.
pub spec fn are_alike(a: State, b: State) -> Bool {
  (output, is_at_full_speed) = (a.command.output, a.command.is_at_full_speed)
  identical(a, State { ..b, command: Command { ..b.command, output, is_at_full_speed } })
}

// Whether two steps differ in nothing but their reach.
pub spec fn Step.is_like(self, other: Step) -> Bool {
  identical(other, Step { ..self, reach: other.reach })
}

spec fn is_between(number: F64, a: F64, b: F64) -> Bool { a <= number <= b or b <= number <= a }
