// The control law, as pure functions from one state to the next.

import ./command { Command, Limits, Parts, Reach, anywhere }
import ./number { Finite }
import ./schedule { Gains }

part rules
part proofs/delay
part proofs/easing
part proofs/giving_way
part proofs/holding_ground
part proofs/law
part proofs/rounding

// What the law needs of a reading. `rate` is the reading's change per second. Using that and not
// the error's keeps a new target from kicking the derivative part.
pub data Sample { error: Finite, rate: Finite }

// The step from one reading to the next: how long it counts for, and what binds the law during it.
pub data Step {
  elapsed: Duration,
  limits: Limits,
  reach: Reach = anywhere,
  // The time constant of any offset fade.
  fade: Duration? = none,
}

// Ties one value of the PID sum to one aim, and so sets the offset, which is their difference.
// The two are kept apart so that this sum gives exactly this aim. Adding their difference to the
// sum would round, and after a large change of gains that rounding would be a jump.
pub data Offset { aim: Finite, sum: Finite }

const no_offset = Offset { aim: 0.0, sum: 0.0 }

fn Offset.demand(self, sum: Finite) -> Finite { @aim + (sum - @sum) }
fn Offset.amount(self) -> Finite { @aim - @sum }

// Returns an offset with which `sum` gives `aim`, and this one if it will do. It's the aim
// that has to match and not the demand, since making up for demand that the limits cut off would be
// windup by another name.
fn Offset.fitted(self, aim: Finite, sum: Finite, limits: Limits) -> Offset {
  claim if limits.contain(aim) { limits.apply(result.demand(sum)) == aim }
  claim if limits.contain(aim) { offset_has_no_windup(self, result, sum, limits) }
  claim identical(result, self) or result.demand(sum) == aim

  if limits.apply(@demand(sum)) == aim { self } else { Offset { aim, sum } }
}

// An old offset mustn't be what holds the aim at a limit, or it would stay there after the error
// had turned. So this drops as much of it as lies beyond the limit, and isn't needed to reach it
// from either of the sums `a` and `b`.
fn Offset.cut_back(self, integral: Finite, a: Finite, b: Finite, limits: Limits) -> Offset {
  claim limits.apply(result.demand(a)) == limits.apply(@demand(a))
  claim limits.apply(result.demand(b)) == limits.apply(@demand(b))
  claim offset_has_no_windup(self, result, a, limits)
  claim offset_has_no_windup(self, result, b, limits)
  claim [integral, a, b].any(sum => result.added_to(sum) <= limits.high)
  claim [integral, a, b].any(sum => result.added_to(sum) >= limits.low)
  claim if limits.contain(@added_to(a)) { identical(result, self) }
  claim result.aim <= @added_to(result.sum) or result.added_to(a) <= limits.low
  claim result.aim >= @added_to(result.sum) or result.added_to(a) >= limits.high

  (least, greatest) = (min(min(a, b), integral), max(max(a, b), integral))
  proof demand_rises(self, least, a)
  proof demand_rises(self, least, b)
  proof demand_rises(self, a, greatest)
  proof demand_rises(self, b, greatest)
  if @demand(least) > limits.high { return Offset { aim: limits.high, sum: least } }
  if @demand(greatest) < limits.low { return Offset { aim: limits.low, sum: greatest } }
  self
}

// Moves the offset toward `rest`, as a low-pass filter with the time constant `lag` would.
fn Offset.faded(self, rest: F64, lag: Duration, elapsed: Duration) -> Offset {
  claim if @is_ordinary() and is_ordinary_term(rest) and lag > 0s and elapsed >= 0s {
    is_scaled(self, result, rest, unfaded(lag, elapsed))
  }

  kept = kept_by_fade(lag, elapsed)
  Offset { aim: rest + (@aim - rest) * kept, sum: @sum * kept }
}

// The share of an offset that a low-pass filter with the time constant `lag` leaves.
fn kept_by_fade(lag: Duration, elapsed: Duration) -> F64 {
  claim identical(result, unfaded(lag, elapsed))
  claim if lag > 0s and elapsed >= 0s { 0.0 <= result <= 1.0 }

  lag.float_seconds() / (lag.float_seconds() + elapsed.float_seconds())
}

// A command, and what the next reading needs to know of how it was reached.
pub data State {
  sample: Sample,
  // The gains that the sample was multiplied by, which trail the schedule's after a change.
  in_effect: Gains,
  // The lasting offset.
  lasting: Offset,
  // A further offset, which doesn't outlast the rate. If the reading is changing at a handover or a
  // retune, there's one until the reading steadies. For that long it's this, and never `lasting`,
  // that is fitted to an aim with the rate in it. Apart from rounding, all that it makes up for is
  // what a new kp has added to a steady reading's demand beyond a limit.
  passing: Offset?,
  command: Command,
}

// The passing offset to carry on with after a handover or a retune.
fn started_passing(sample: Sample, earlier: Offset?) -> Offset? {
  if sample.rate == 0.0 { none } else { earlier else no_offset }
}

fn proportional(sample: Sample, gains: Gains) -> Finite { gains.kp * sample.error }
fn derivative(sample: Sample, gains: Gains) -> Finite { -gains.kd * sample.rate }

fn pid_sum(sample: Sample, gains: Gains, integral: Finite) -> Finite {
  proportional(sample, gains) + derivative(sample, gains) + integral
}

// The PID sum that the state's error and integral would give if the reading were steady.
fn State.steady_sum(self, gains: Gains) -> Finite {
  proportional(@sample, gains) + @command.parts.integral
}

fn State.steady_demand(self) -> Finite { @lasting.demand(@steady_sum(@in_effect)) }

// Whether the rate had any part in the state's demand, beyond what gets lost in rounding. That much
// mustn't count, since the passing offset takes up rounding even if kd is zero.
pub fn State.depends_on_rate(self) -> Bool {
  of_rate = derivative(@sample, @in_effect).abs() + (@passing?.amount() else 0.0).abs()
  others = proportional(@sample, @in_effect).abs() + @command.parts.integral.abs()
  of_rate > 1e-12 * (others + @command.aim.abs())
}

// The aim if the reading were steady. If the rate had no part in it, it mustn't be worked out
// again, since rounding could take it just off a limit that it had reached.
fn State.steady_aim(self, limits: Limits) -> F64 {
  if not @depends_on_rate() { return @command.aim }
  limits.apply(@steady_demand())
}

// Whether the passing offset pulls away from a limit that a steady reading's aim would be at.
fn State.is_held_off(self, limits: Limits) -> Bool {
  claim result == is_held_off(self, limits)

  offset = @passing?.amount() else 0.0
  steady = limits.apply(@steady_demand())
  offset != 0.0 and steady == if offset < 0.0 { limits.high } else { limits.low }
}

// Returns the gains to multiply the next sample by. What's still held back of kp fades just as the
// lasting offset does.
fn State.gains_in_effect(self, sample: Sample, gains: Gains, step: Step) -> Gains {
  claim identical(result.kp, next_kp(self, sample, gains, step))
  claim identical(result.kd, ease(@in_effect.kd, gains.kd, @sample.rate, sample.rate))
  claim if @in_effect.kp == gains.kp and result.kp.is_finite() { result.kp == gains.kp }
  claim if step.fade is none and sample.error == @sample.error {
    identical(result.kp, @in_effect.kp)
  }

  claim if sample.rate == @sample.rate { identical(result.kd, @in_effect.kd) }

  var kp = ease(@in_effect.kp, gains.kp, @sample.error, sample.error)
  if step.fade is some(lag) {
    kp = gains.kp + (kp - gains.kp) * kept_by_fade(lag, step.elapsed)
  }

  Gains { ..gains, kp, kd: ease(@in_effect.kd, gains.kd, @sample.rate, sample.rate) }
}

// Returns the passing offset for the next sample. It's kept whole for as long as it helps the
// derivative part to hold the aim off a limit, since it may be far larger than that part, and
// letting go of any share of it could be a leap. After that, the limit hides its going.
fn State.kept_or_dropped_passing(
  self,
  sample: Sample,
  in_effect: Gains,
  limits: Limits,
) -> Offset? {
  spec is_kept = keeps_passing_at(self, sample.rate, in_effect.kd, limits)

  claim (result is none) == (@passing is none or (sample.rate == 0.0 and @sample.rate != 0.0))
  claim if sample.rate == @sample.rate { identical(result, @passing) }
  claim is_whole_or_gone(@passing, result, is_kept)

  passing = try @passing
  if sample.rate == @sample.rate { return passing }
  if sample.rate == 0.0 { return none }
  if (sample.rate < 0.0) != (@sample.rate < 0.0) { return no_offset }

  // A filtered rate may never get to zero, but its part does get lost in this sum's rounding.
  offset = passing.amount()
  pull = offset + derivative(sample, in_effect)
  if pull < offset < 0.0 and @command.aim < limits.high { return passing }
  if pull > offset > 0.0 and @command.aim > limits.low { return passing }
  no_offset
}

// The state for a controller's first reading, before any time has passed.
pub fn first(sample: Sample, gains: Gains, limits: Limits) -> State {
  lasting = Offset { aim: limits.resting_output(), sum: 0.0 }
  demand = lasting.demand(pid_sum(sample, gains, 0.0))
  Draft { sample, gains, in_effect: gains, lasting, passing: none, integral: 0.0, demand }.finished(
    Step { elapsed: 0s, limits }
  )
}

pub fn next(last: State, sample: Sample, gains: Gains, step: Step) -> State {
  claim has_no_windup(last.command, result.command)
  claim follows_its_demand(result.command, step)
  claim if last.in_effect.kp == gains.kp { result.in_effect.kp == gains.kp }
  claim identical(result.sample, sample) and identical(result.command.gains, gains)
  claim has_its_parts(result)
  claim if step.fade is none {
    identical(result.lasting, carried(last, step.limits).lasting)
  }

  // Whatever the gains were and are, only a new sample or accumulating error moves the aim.
  claim if step.fade is none
      and step.limits.contain(last.command.aim)
      and is_at_rest(last.sample, sample, gains) {
    result.command.aim == last.command.aim
  }

  claim if step.fade is none
      and step.limits.contain(last.command.aim)
      and identical(last.sample, sample) {
    only_accumulates(last.command, result.command, step.elapsed)
  }

  // Once the reading steadies, its rate has left no trace.
  claim if step.fade is none
      and last.is_fitted(step.limits)
      and has_steadied(last.sample, sample, gains) {
    result.command.aim == lasting_aim(last, step.limits)
  }

  // In a running loop, it moves as an incremental PID's output does.
  claim if is_ordinary(carried(last, step.limits), sample, gains, step.limits)
      and step.is_in_order() {
    runs_smoothly(carried(last, step.limits), result, step)
      and parts_add_up(result.command)
      and every time: Duration {
        if time >= step.elapsed {
          accumulates_at_most(last.command, result.command, time, step.limits)
        }
      }
  }

  claim if is_ordinary(carried(last, step.limits), sample, gains, step.limits)
      and step.is_in_order()
      and step.limits.contain(last.command.aim)
      and is_held_off(carried(last, step.limits), step.limits)
      and sample.rate == last.sample.rate {
    holds_its_ground(carried(last, step.limits), result, step)
  }

  start = carried(last, step.limits)
  var after = advanced(start, sample, gains, step)
  spec plain = after
  if start.is_held_off(step.limits) { after = with_passing_given_way(start, after, step) }

  prove if step.fade is none
      and step.limits.contain(last.command.aim)
      and identical(last.sample, sample) {
    only_accumulates(last.command, after.command, step.elapsed)
  }

  proof nothing_accumulates(last.command, after.command, step.elapsed)
  prove if is_ordinary(start, sample, gains, step.limits) and step.is_in_order() {
    runs_smoothly(start, after, step) and parts_add_up_closely(after.command)
  } by {
    giving_way_is_smooth(start, plain, after, step)
  }

  done = unwound(after, step.limits)
  proof unwinding_is_smooth(start, after, done, step)
  proof longer_is_worth_more(last.command, done.command, step.elapsed, step.limits)
  done
}

// Returns the last state with the offsets to carry on with, which give exactly its aim.
pub fn carried(last: State, limits: Limits) -> State {
  claim identical(result, State { ..last, lasting: result.lasting, passing: result.passing })
  claim (result.passing is none) == (last.passing is none)
  claim if limits.contain(last.command.aim) { limits.apply(result.demand()) == last.command.aim }

  claim if last.is_fitted(limits) { lasting_aim(result, limits) == lasting_aim(last, limits) }

  claim if limits.contain(last.command.aim) { offsets_have_no_windup(last, result, limits) }
  claim is_cut_back(last, result.lasting, limits)

  lasting = fitted_lasting(last, limits)
  State { ..last, lasting, passing: fitted_passing(last, lasting, limits) }
}

// Moves on from a state whose offsets have been fitted to its aim.
fn advanced(last: State, sample: Sample, gains: Gains, step: Step) -> State {
  claim has_no_windup(last.command, result.command)
  claim follows_its_demand(result.command, step)
  claim if last.in_effect.kp == gains.kp { result.in_effect.kp == gains.kp }
  claim identical(result.sample, sample) and identical(result.command.gains, gains)
  claim has_its_parts(result)
  claim if step.fade is none { identical(result.lasting, last.lasting) }
  claim if step.fade is none and is_at_rest(last.sample, sample, gains) {
    result.command.aim == step.limits.apply(last.demand())
  }

  claim if step.fade is none
      and step.limits.apply(last.demand()) == last.command.aim
      and identical(last.sample, sample) {
    only_accumulates(last.command, result.command, step.elapsed)
  }

  claim if step.fade is none and identical(last.sample, sample) {
    identical(result.in_effect.kd, last.in_effect.kd)
      and identical(result.before_accumulating(last).demand(), last.demand())
  }

  claim if sample.rate == last.sample.rate { identical(result.passing, last.passing) }
  claim if has_steadied(last.sample, sample, gains) { result.passing is none }
  claim if step.fade is none and has_steadied(last.sample, sample, gains) {
    result.command.aim == lasting_aim(last, step.limits)
  }

  claim if is_ordinary(last, sample, gains, step.limits) and step.is_in_order() {
    responds(last, result, step)
      and grows_within_reach(last, result, step)
      and moves_by_increments(last, result, step)
      and offsets_only_shrink(last, result, step.limits)
      and accumulates_at_most(last.command, result.command, step.elapsed, step.limits)
      and parts_add_up_closely(result.command)
      and if step.limits.apply(last.demand()) == last.command.aim {
        has_no_jump(last, result, step)
      }
  }

  var lasting = last.lasting
  if step.fade is some(lag) {
    lasting = lasting.faded(step.limits.resting_output(), lag, step.elapsed)
  }

  in_effect = last.gains_in_effect(sample, gains, step)
  passing = last.kept_or_dropped_passing(sample, in_effect, step.limits)
  integral = last.command.parts.integral
  sum = pid_sum(sample, in_effect, integral)
  prove if sample.rate == 0.0 { sum == proportional(sample, in_effect) + integral }
  var before = lasting.demand(sum)
  prove if step.fade is none and sample.rate == 0.0 and identical(sample.error, last.sample.error) {
    before == lasting.demand(last.steady_sum(last.in_effect))
  }

  if passing is some(offset) { before = offset.demand(before) }
  demand = integrate(before, gains.ki * sample.error * step.elapsed.float_seconds(), step)

  prove if gains.ki == 0.0 or sample.error == 0.0 { demand == before }
  prove if step.fade is none and identical(last.sample, sample) { identical(before, last.demand()) }

  // Without this, the proof that there's no windup takes a minute.
  proof integral_follows(integral, before, demand)
  after = Draft {
    sample,
    gains,
    in_effect,
    lasting,
    passing,
    integral: integral + (demand - before),
    demand,
  }.finished(step)

  proof if is_ordinary(last, sample, gains, step.limits) and step.is_in_order() {
    prove is_scaled(last.lasting, lasting, step.limits.resting_output(), step.unfaded()) by {
      cases step.fade is none
      is_unscaled(last.lasting, step.limits.resting_output())
    }

    prove is_whole_or_gone(last.passing, passing, keeps_passing(last, sample, gains, step.limits))
    advances_by_increments(last, after, step)
    if step.limits.apply(last.demand()) == last.command.aim {
      advances_with_no_jump(last, after, step)
    }
  }

  after
}

// Works out `after` again from `last`, for an aim that's held off a limit. Its passing
// offset cancels demand from beyond that limit, and so has to shrink as that demand does. Otherwise
// it would drag the aim away, to snap back when the reading steadied.
fn with_passing_given_way(last: State, after: State, step: Step) -> State {
  spec stands_still = identical(last.sample, after.sample)
    and identical(last.in_effect.kd, after.in_effect.kd)
    and step.limits.apply(after.before_accumulating(last).demand()) == last.command.aim

  claim identical(result, State { ..after, passing: result.passing, command: result.command })
  claim identical(result.command.gains, after.command.gains)
  claim if after.passing is none { identical(result, after) }
  claim identical(result, after) or has_its_parts(result)
  claim identical(result, after) or has_no_windup(last.command, result.command)
  claim identical(result, after) or follows_its_demand(result.command, step)
  claim if stands_still and only_accumulates(last.command, after.command, step.elapsed) {
    only_accumulates(last.command, result.command, step.elapsed)
  }

  claim identical(result, after) or is_as_smooth(last, after, result, step)
  claim if runs_on(last, after, step)
      and grows_within_reach(last, after, step)
      and ramps_on(last, after, step.limits) {
    holds_its_ground(last, result, step)
  }

  passing = after.passing else return after
  (sample, gains, integral) = (after.sample, after.command.gains, last.command.parts.integral)
  unaided = after.lasting.demand(pid_sum(sample, after.in_effect, integral))
  aided = passing.demand(unaided)

  // While any of the offset is left, only the derivative part takes the aim further from the
  // limit.
  limit = step.limits.apply(last.steady_demand())
  by_rate = step.limits.apply(limit + derivative(sample, after.in_effect))
    - step.limits.apply(limit + derivative(last.sample, last.in_effect))
  wanted = last.command.aim + by_rate
  before = nearest_between(wanted, aided, unaided)
  growth = gains.ki * sample.error * step.elapsed.float_seconds()
  grown = integrate(before, growth, step)
  sum = grown + (unaided - before)
  demand = nearest_between(before, grown, sum)
  proof giving_way_holds_ground(last, after, limit, wanted, before, grown, demand, step)
  if before == aided and demand == grown { return after }

  left = if demand == sum { no_offset } else { Offset { aim: demand, sum } }
  again = Draft {
    sample,
    gains,
    in_effect: after.in_effect,
    lasting: after.lasting,
    passing: left,
    integral: integral + (grown - before),
    demand,
  }.finished(step)

  proof integral_follows(integral, before, grown)
  prove again.passing_offset() == demand - sum
  prove has_no_windup(last.command, again.command)
  prove if stands_still { only_accumulates(last.command, again.command, step.elapsed) } by {
    prove by_rate == 0.0
    prove wanted == last.command.aim
    prove step.limits.apply(before) == last.command.aim
    limits_keep_order(demand, grown, before, step.limits)
    grows_no_further(
      last.command.aim,
      step.limits.apply(before),
      step.limits.apply(grown),
      step.limits.apply(demand),
      growth,
    )
  }

  prove is_as_smooth(last, after, again, step) by {
    if runs_on(last, after, step) {
      if step.limits.contain(last.command.aim) { rate_pulls(last, after, limit, step) }

      gives_way_smoothly(last, after, again, wanted, before, grown, step)
    }
  }

  again
}

fn nearest_between(wanted: Finite, a: Finite, b: Finite) -> Finite {
  claim is_between(result, a, b) and is_between(result, a, wanted) and is_between(result, b, wanted)

  wanted.clamp(min(a, b), max(a, b))
}

// Drops the accumulated error that lies beyond a limit, and isn't needed to reach it with or
// without the rate. Each dip in a noisy derivative part lets some in. If that were left to
// `cut_back`, the integral part and the offset would grow in opposite directions without end.
fn unwound(last: State, limits: Limits) -> State {
  spec before = last.command
  spec after = result.command

  claim identical(result, last.with_integral(after.parts.integral, after.demand))
  claim if before.aim == limits.apply(before.demand) { after.aim == limits.apply(after.demand) }

  claim every earlier: Command {
    if limits.contain(before.output) and has_no_windup(earlier, before) {
      has_no_windup(earlier, after)
    }
  }

  claim if before.aim == limits.apply(before.demand) { only_unwinds(before, after, limits) }
  claim if parts_add_up_closely(before) and are_ordinary_limits(limits) { parts_add_up(after) }

  (integral, demand) = (last.command.parts.integral, last.command.demand)
  stored = last.lasting.demand(integral)
  steady = last.steady_demand()
  (least, greatest) = (min(min(stored, steady), demand), max(max(stored, steady), demand))
  if integral > 0.0 and least > limits.high {
    excess = min(least - limits.high, integral)
    proof both_lose(last, excess, limits.high)
    return last.with_integral(integral - excess, max(demand - excess, limits.high))
  }

  if integral < 0.0 and greatest < limits.low {
    excess = max(greatest - limits.low, integral)
    proof both_lose(last, excess, limits.low)
    return last.with_integral(integral - excess, min(demand - excess, limits.low))
  }

  last
}

fn State.with_integral(self, integral: F64, demand: F64) -> State {
  State {
    ..self,
    command: Command { ..@command, demand, parts: Parts { ..@command.parts, integral } },
  }
}

// The state that heads for an output that was set by hand. `next` can carry on from as far as it
// gets. The offset takes over from the accumulated error, or else the two would grow in opposite
// directions with each takeover. kd eases in from zero, which keeps the rate out of that lasting
// offset.
pub fn by_hand(manual: Finite, sample: Sample, gains: Gains, step: Step) -> State {
  claim result.command.output == step.reach.nearest(manual, step.limits)
  claim result.command.demand == result.command.output
  claim lasting_aim(result, step.limits) == result.command.output
  claim identical(result.sample, sample) and (result.passing is none) == (sample.rate == 0.0)

  output = step.reach.nearest(manual, step.limits)
  lasting = Offset { aim: output, sum: proportional(sample, gains) }
  in_effect = Gains { ..gains, kd: 0.0 }
  Draft {
    sample,
    gains,
    in_effect,
    lasting,
    passing: started_passing(sample, none),
    integral: 0.0,
    demand: output,
  }.finished(step)
}

// Returns the kp to put into effect when a retune has made it `in_place` at this state's
// conditions. It goes toward the next reading's by no more than the retune changed it. The rest
// comes from moves across the grid, and has to ease in.
pub fn State.kp_after_retune(self, in_place: F64, scheduled: F64) -> F64 {
  claim if in_place == @command.gains.kp { identical(result, @in_effect.kp) }
  claim if @in_effect.kp == @command.gains.kp and in_place == scheduled { result == scheduled }
  claim identical(result, @in_effect.kp) or is_between(result, @in_effect.kp, scheduled)
  claim is_retunes_share(result, self, in_place, scheduled)

  if in_place == @command.gains.kp { return @in_effect.kp }
  nearest_between(scheduled, @in_effect.kp, in_place + (@in_effect.kp - @command.gains.kp))
}

// Puts a new kp into effect at once, and makes up for it with the lasting offset that a steady
// reading would need. A new kd eases in, as it does after a move across the grid.
pub fn retuned(last: State, gains: Gains, limits: Limits) -> State {
  claim if last.depends_on_rate() { lasting_aim(result, limits) == lasting_aim(last, limits) }

  claim if not last.depends_on_rate() and limits.contain(last.command.aim) {
    lasting_aim(result, limits) == last.command.aim
  }

  claim identical(result.sample, last.sample)
    and (result.passing is none) == (last.sample.rate == 0.0)

  claim identical(result.command, last.command)
  claim identical(result.in_effect, Gains { ..gains, kd: result.in_effect.kd })
  claim if limits.contain(last.command.aim) { keeps_its_kd(last, result, limits) }
  claim if last.sample.rate == 0.0 { identical(result.in_effect.kd, last.in_effect.kd) }
  claim if limits.contain(last.command.aim) { offsets_have_no_windup(last, result, limits) }

  var after = State {
    ..last,
    in_effect: Gains { ..gains, kd: last.in_effect.kd },
    lasting: retuned_lasting(last, last.steady_sum(gains), limits),
    passing: started_passing(last.sample, last.passing),
  }

  after.in_effect.kd = after.kd_for_aim(limits)
  prove after.lasting_sum() == last.steady_sum(gains)
  prove after.lasting.added_to(after.lasting_sum())
    == after.lasting.added_to(last.steady_sum(gains))
  after
}

// A lower kp may leave a steady reading's demand less far beyond a limit, so that the derivative
// part would take the aim further off it. Returns as much of kd as doesn't. The rest eases in
// again.
fn State.kd_for_aim(self, limits: Limits) -> F64 {
  claim if limits.contain(@command.aim) {
    keeps_its_kd(self, State { ..self, in_effect: Gains { ..@in_effect, kd: result } }, limits)
  }

  claim if @sample.rate == 0.0 { identical(result, @in_effect.kd) }

  (steady, pull) = (@steady_demand(), derivative(@sample, @in_effect))
  if limits.low < steady < limits.high { return @in_effect.kd }
  if pull == 0.0 or limits.apply(steady + pull) == @command.aim { return @in_effect.kd }
  ((steady - @command.aim) / @sample.rate).clamp(min(@in_effect.kd, 0.0), max(@in_effect.kd, 0.0))
}

// Returns the lasting offset with which a new steady sum gives the state's steady aim.
fn retuned_lasting(last: State, sum: Finite, limits: Limits) -> Offset {
  claim if limits.contain(last.steady_aim(limits)) {
    limits.apply(result.added_to(sum)) == last.steady_aim(limits)
      and offset_has_no_windup(last.lasting, result, sum, limits)
  }

  aim = last.steady_aim(limits)
  if limits.apply(last.lasting.demand(sum)) != aim { return Offset { aim, sum } }

  // A new kp may put more of the offset beyond a limit. A steady reading would have that cut back,
  // so it goes now, in case the rate is holding the aim off that limit.
  wider = widened(limits, last.steady_demand())
  last.lasting.cut_back(last.command.parts.integral, sum, sum, wider)
}

// Moves a limit out to this demand, or as far toward it as a limit can be.
fn widened(limits: Limits, demand: Finite) -> Limits {
  claim result.low <= limits.low and limits.high <= result.high

  Limits { low: demand.clamp(-1e100, limits.low), high: demand.clamp(limits.high, 1e100) }
}

// Moves a gain toward the schedule's, by the same proportion as the signal that it multiplies has
// changed. So the product stands still while the signal does.
//
// A move across the grid mustn't be made up for by a lasting offset, as a new kp is. If a condition
// is related to the reading, noise makes those offsets add up in one direction (tests/noise.tests).
fn ease(in_effect: F64, scheduled: F64, before: Finite, after: Finite) -> F64 {
  claim if before == after { identical(result, in_effect) }
  claim if in_effect == scheduled and scheduled.is_finite() { result == scheduled }

  if before == after { return in_effect }
  if (before < 0.0) != (after < 0.0) { return scheduled }
  kept = min(before.abs(), after.abs()) / max(before.abs(), after.abs())
  goal = if after.abs() < before.abs() { tempered(in_effect, scheduled, kept) } else { scheduled }
  goal + (in_effect - goal) * kept
}

// Returns the gain to ease toward while a signal shrinks to `kept` of its size. The product then
// moves by `in_effect - (goal - in_effect) * kept` for each unit of the signal. Keeping that
// between zero and twice `in_effect` stops it from going the wrong way, or too far the right way.
fn tempered(in_effect: F64, scheduled: F64, kept: F64) -> F64 {
  pull = ((in_effect - scheduled) * kept).abs()
  if pull <= in_effect.abs() { return scheduled }
  in_effect + (scheduled - in_effect) * (in_effect.abs() / pull)
}

// Returns the lasting offset to carry on with. Unless there's a passing one too, the last state's
// sample and gains in effect give its aim with this.
fn fitted_lasting(last: State, limits: Limits) -> Offset {
  claim if last.passing is none and limits.contain(last.command.aim) {
    limits.apply(result.demand(pid_sum(last.sample, last.in_effect, last.command.parts.integral)))
      == last.command.aim
  }

  claim if last.is_fitted(limits) {
    limits.apply(result.demand(last.steady_sum(last.in_effect)))
      == limits.apply(last.lasting.demand(last.steady_sum(last.in_effect)))
  }

  claim if limits.contain(last.command.aim) {
    offset_has_no_windup(last.lasting, result, last.lasting_sum(), limits)
  }

  claim is_cut_back(last, result, limits)

  integral = last.command.parts.integral
  sum = pid_sum(last.sample, last.in_effect, integral)

  // The rate mustn't cost the offset anything that it will need once the reading is steady.
  steady = last.steady_sum(last.in_effect)
  if fitted_passing(last, last.lasting, limits) is some(passing) {
    return last.lasting.cut_back(integral, passing.demand(sum), steady, limits)
  }

  last.lasting.fitted(last.command.aim, sum, limits).cut_back(integral, sum, steady, limits)
}

// Returns the passing offset with which `lasting` gives the last state's aim.
fn fitted_passing(last: State, lasting: Offset, limits: Limits) -> Offset? {
  claim (result is none) == (last.passing is none)
  claim if limits.contain(last.command.aim) and result is some(same) {
    limits.apply(
      same.demand(lasting.demand(pid_sum(last.sample, last.in_effect, last.command.parts.integral)))
    ) == last.command.aim
  }

  earlier = try last.passing
  sum = pid_sum(last.sample, last.in_effect, last.command.parts.integral)
  earlier.fitted(last.command.aim, lasting.demand(sum), limits)
}

// Adds one reading's accumulated error to the demand. That may carry the demand up to the edge of
// its reach, or back from beyond it, but never further out.
fn integrate(demand: Finite, growth: Finite, step: Step) -> Finite {
  spec most = step.limits.high - step.limits.low

  claim if result > step.reach.high(step.limits) { result <= demand }
  claim if result < step.reach.low(step.limits) { result >= demand }
  claim if growth == 0.0 { result == demand and identical(result, demand + growth) }
  claim result == stopped(demand, demand + growth.clamp(-most, most), step)
  claim is_within_growth(step.limits.apply(demand), step.limits.apply(result), growth)
  claim is_within_growth(demand, result, growth.clamp(-most, most))

  // A wild reading can put the demand far beyond one limit while its error pulls toward the other.
  // Without this cap, the integral would take in that whole distance.
  span = step.limits.high - step.limits.low
  proof sum_rises(demand, step.limits.apply(demand), growth.clamp(-span, span), growth)
  proof sum_rises(step.limits.apply(demand), demand, growth, growth.clamp(-span, span))
  grown = demand + growth.clamp(-span, span)
  grown.clamp(min(demand, step.reach.low(step.limits)), max(demand, step.reach.high(step.limits)))
}

// A state whose command is still to be made from its demand.
data Draft {
  sample: Sample,
  // The schedule's, at the reading's conditions.
  gains: Gains,
  in_effect: Gains,
  lasting: Offset,
  passing: Offset?,
  integral: Finite,
  demand: Finite,
}

fn Draft.finished(self, step: Step) -> State {
  claim step.limits.contain(result.command.aim) and step.limits.contain(result.command.output)
  claim follows_its_demand(result.command, step)
  claim has_its_parts(result)

  held_back = pid_sum(@sample, @in_effect, 0.0) - pid_sum(@sample, @gains, 0.0)
  parts = Parts {
    proportional: proportional(@sample, @gains),
    integral: @integral,
    derivative: derivative(@sample, @gains),
    offset: @lasting.amount() + held_back + (@passing?.amount() else 0.0),
  }

  aim = step.limits.apply(@demand)
  command = Command {
    output: step.reach.nearest(aim, step.limits),
    aim,
    is_at_full_speed: step.reach.takes_full_speed(aim),
    demand: @demand,
    parts,
    error: @sample.error,
    gains: @gains,
  }

  State { sample: @sample, in_effect: @in_effect, lasting: @lasting, passing: @passing, command }
}
