// The control law, as pure functions from one state to the next. README.md explains its words.
//
// A controller's first reading goes to `first`, a manual one or a handover to `by_hand`, and any
// other to `next`, by way of `retuned` if the table has changed. `next` has four stages:
// 1. `carried` fits the offsets, so that the last state gives exactly its aim.
// 2. `advanced` eases the gains in, lets offsets fade or go, and accumulates the new error.
// 3. `with_passing_given_way` corrects that, if a passing offset holds the aim off a limit.
// 4. `unwound` drops any accumulated error that lies beyond a limit.

import ./command { Command, Limits, Parts, Reach, anywhere }
import ./number { Finite }
import ./schedule { Gains }

part law/easing, law/integral, law/lasting, law/passing, law/retuning, law/state

// The terms that the claims use. None of this is built.
part rules/increments, rules/leeway, rules/ranges, rules/stages, rules/standing_still, rules/state
part rules/windup

// The lemmas that prove them.
part proofs/accumulating, proofs/adding_up, proofs/delay, proofs/easing, proofs/giving_way
part proofs/holding_ground, proofs/increments, proofs/leeway, proofs/order, proofs/shrinking

// What the law needs of a reading. `rate` is the reading's change per second. Using that and not
// the error's keeps a new target from kicking the derivative part.
pub data Sample { error: Finite, rate: Finite }

// The step from one reading to the next: how long it counts for, and what binds the law during it.
pub data Step {
  elapsed: Duration,
  limits: Limits,
  reach: Reach = anywhere,
  // The time constant of any offset fade.
  fade: Duration? = none,
}

// The state for a controller's first reading, before any time has passed.
pub fn first(sample: Sample, gains: Gains, limits: Limits) -> State {
  lasting = Offset { aim: limits.resting_output(), sum: 0.0 }
  demand = lasting.demand(pid_sum(sample, gains, 0.0))
  draft = Draft { sample, gains, in_effect: gains, lasting, passing: none, integral: 0.0, demand }
  draft.finished(Step { elapsed: 0s, limits })
}

// The state that heads for an output that was set by hand. `next` can carry on from as far as it
// gets. The offset takes over from the accumulated error, or else the two would grow in opposite
// directions with each takeover. kd eases in from zero, which keeps the rate out of that lasting
// offset.
pub fn by_hand(manual: Finite, sample: Sample, gains: Gains, step: Step) -> State {
  claim result.command.output == step.reach.nearest(manual, step.limits)
  claim result.command.demand == result.command.output
  claim lasting_aim(result, step.limits) == result.command.output
  claim identical(result.sample, sample) and (result.passing is none) == (sample.rate == 0.0)

  output = step.reach.nearest(manual, step.limits)
  lasting = Offset { aim: output, sum: proportional(sample, gains) }
  in_effect = Gains { ..gains, kd: 0.0 }
  passing = started_passing(sample, none)
  Draft { sample, gains, in_effect, lasting, passing, integral: 0.0, demand: output }.finished(step)
}

// The state for any later reading in automatic mode.
pub fn next(last: State, sample: Sample, gains: Gains, step: Step) -> State {
  claim has_no_windup(last.command, result.command)
  claim follows_its_demand(result.command, step)
  claim if last.in_effect.kp == gains.kp { result.in_effect.kp == gains.kp }
  claim identical(result.sample, sample) and identical(result.command.gains, gains)
  claim has_its_parts(result)
  claim if step.fade is none {
    identical(result.lasting, carried(last, step.limits).lasting)
  }

  // Whatever the gains were and are, only a new sample or accumulating error moves the aim.
  claim if step.fade is none
      and step.limits.contain(last.command.aim)
      and identical(last.sample, sample) {
    only_accumulates(last.command, result.command, step.elapsed)
  }

  // Once the reading steadies, its rate has left no trace.
  claim if step.fade is none
      and last.is_fitted(step.limits)
      and has_steadied(last.sample, sample, gains) {
    result.command.aim == lasting_aim(last, step.limits)
  }

  // In a running loop, it moves as an incremental PID's output does.
  claim if is_ordinary(carried(last, step.limits), sample, gains, step.limits)
      and step.is_in_order() {
    runs_smoothly(carried(last, step.limits), result, step)
      and parts_add_up(result.command)
      and every time: Duration {
        if time >= step.elapsed {
          accumulates_at_most(last.command, result.command, time, step.limits)
        }
      }
  }

  claim if is_ordinary(carried(last, step.limits), sample, gains, step.limits)
      and step.is_in_order()
      and step.limits.contain(last.command.aim)
      and is_held_off(carried(last, step.limits), step.limits)
      and sample.rate == last.sample.rate {
    holds_its_ground(carried(last, step.limits), result, step)
  }

  start = carried(last, step.limits)
  var after = advanced(start, sample, gains, step)
  spec plain = after
  if start.is_held_off(step.limits) { after = with_passing_given_way(start, after, step) }

  prove if step.fade is none
      and step.limits.contain(last.command.aim)
      and identical(last.sample, sample) {
    only_accumulates(last.command, after.command, step.elapsed)
  }

  prove if is_ordinary(start, sample, gains, step.limits) and step.is_in_order() {
    runs_smoothly(start, after, step) and parts_add_up_closely(after.command)
  } by {
    giving_way_is_smooth(start, plain, after, step)
  }

  done = unwound(after, step.limits)
  proof unwinding_is_smooth(start, after, done, step)
  proof longer_is_worth_more(last.command, done.command, step.elapsed, step.limits)
  done
}

// Returns the last state with the offsets to carry on with, which give exactly its aim.
pub fn carried(last: State, limits: Limits) -> State {
  claim identical(result, State { ..last, lasting: result.lasting, passing: result.passing })
  claim (result.passing is none) == (last.passing is none)
  claim if limits.contain(last.command.aim) { limits.apply(result.demand()) == last.command.aim }

  claim if last.is_fitted(limits) { lasting_aim(result, limits) == lasting_aim(last, limits) }

  claim if limits.contain(last.command.aim) { offsets_have_no_windup(last, result, limits) }
  claim is_cut_back(last, result.lasting, limits)

  lasting = fitted_lasting(last, limits)
  State { ..last, lasting, passing: fitted_passing(last, lasting, limits) }
}

// Moves on from a state whose offsets have been fitted to its aim.
fn advanced(last: State, sample: Sample, gains: Gains, step: Step) -> State {
  claim has_no_windup(last.command, result.command)
  claim follows_its_demand(result.command, step)
  claim if last.in_effect.kp == gains.kp { result.in_effect.kp == gains.kp }
  claim identical(result.sample, sample) and identical(result.command.gains, gains)
  claim has_its_parts(result)
  claim if step.fade is none { identical(result.lasting, last.lasting) }
  claim if step.fade is none
      and step.limits.apply(last.demand()) == last.command.aim
      and identical(last.sample, sample) {
    only_accumulates(last.command, result.command, step.elapsed)
  }

  claim if step.fade is none and identical(last.sample, sample) {
    identical(result.in_effect.kd, last.in_effect.kd)
      and identical(result.before_accumulating(last).demand(), last.demand())
  }

  claim if sample.rate == last.sample.rate { identical(result.passing, last.passing) }
  claim if has_steadied(last.sample, sample, gains) { result.passing is none }
  claim if step.fade is none and has_steadied(last.sample, sample, gains) {
    result.command.aim == lasting_aim(last, step.limits)
  }

  claim if is_ordinary(last, sample, gains, step.limits) and step.is_in_order() {
    responds(last, result, step)
      and grows_within_reach(last, result, step)
      and moves_by_increments(last, result, step)
      and offsets_only_shrink(last, result, step.limits)
      and accumulates_at_most(last.command, result.command, step.elapsed, step.limits)
      and parts_add_up_closely(result.command)
      and if step.limits.apply(last.demand()) == last.command.aim {
        has_no_jump(last, result, step)
      }
  }

  var lasting = last.lasting
  if step.fade is some(lag) {
    lasting = lasting.faded(step.limits.resting_output(), lag, step.elapsed)
  }

  in_effect = last.gains_in_effect(sample, gains, step)
  passing = last.kept_or_dropped_passing(sample, in_effect, step.limits)
  integral = last.command.parts.integral
  sum = pid_sum(sample, in_effect, integral)
  prove if sample.rate == 0.0 { sum == proportional(sample, in_effect) + integral }
  var before = lasting.demand(sum)
  prove if step.fade is none and sample.rate == 0.0 and identical(sample.error, last.sample.error) {
    before == lasting.demand(last.steady_sum(last.in_effect))
  }

  if passing is some(offset) { before = offset.demand(before) }
  demand = integrate(before, gains.ki * sample.error * step.elapsed.float_seconds(), step)

  prove if gains.ki == 0.0 or sample.error == 0.0 { demand == before }
  prove if step.fade is none and identical(last.sample, sample) { identical(before, last.demand()) }

  // Without this, the proof that there's no windup takes a minute.
  proof integral_follows(integral, before, demand)
  after = Draft {
    sample,
    gains,
    in_effect,
    lasting,
    passing,
    integral: integral + (demand - before),
    demand,
  }.finished(step)

  proof if is_ordinary(last, sample, gains, step.limits) and step.is_in_order() {
    prove is_scaled(last.lasting, lasting, step.limits.resting_output(), step.unfaded()) by {
      cases step.fade is none
      is_unscaled(last.lasting, step.limits.resting_output())
    }

    prove is_whole_or_gone(last.passing, passing, keeps_passing(last, sample, gains, step.limits))
    advances_by_increments(last, after, step)
    if step.limits.apply(last.demand()) == last.command.aim {
      advances_with_no_jump(last, after, step)
    }
  }

  after
}
