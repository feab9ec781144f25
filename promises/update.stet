// What `Controller.update` promises, rule by rule. This is the fine print for README.md's "What's
// proved", and control/rules/ has the terms that come from the law. None of this is built.
//
// `was` is the controller before the reading, and `now` is the controller after it.

part of gainloop

spec fn Controller.is_stale(self, reading: Reading) -> Bool {
  @last_time() is some(time) and reading.time <= time
}

spec fn Controller.can_use(self, reading: Reading) -> Bool {
  @schedule.accepts(reading.conditions)
    and is_bounded(reading.target)
    and is_bounded(reading.measured)
}

// The reading and its command are now the latest. Any retune or handover is done with.
spec fn moves_on(was: Controller, now: Controller, reading: Reading, command: Command) -> Bool {
  now.last_time() == reading.time
    and identical(now.last_command(), some(command))
    and now.latest is some(after)
    and after.target == reading.target
    and after.measured == reading.measured
    and identical(now.conditions, reading.conditions)
    and not now.is_retuned
    and if was.mode is :manual(_) { identical(now.mode, was.mode) } else { now.mode is :automatic }
}

// The error and the parts are those of this reading and its filtered rate, at the schedule's gains.
spec fn answers(state: State, reading: Reading, rate: F64) -> Bool {
  (sample, command) = (state.sample, state.command)
  sample.error == reading.target - reading.measured
    and sample.rate == rate
    and command.error == sample.error
    and command.parts.proportional == command.gains.kp * sample.error
    and command.parts.derivative == -command.gains.kd * sample.rate
}

// Each gain is between those of the neighboring points, and at a grid point is that point's own.
spec fn is_blended(gains: Gains, points: [GridPoint], conditions: [F64]) -> Bool {
  scheduling.is_spanned_by_neighbors(gains, points, conditions) and every point in points {
    if point.conditions == conditions { gains == point.gains }
  }
}

// How long the time between two readings counts for, in all but the rate.
spec fn Options.counted(self, gap: Duration) -> Duration {
  if @longest_step is some(longest) and gap > longest { longest } else { gap }
}

// Whether this is the step from the last reading to one at this time.
spec fn Controller.is_step_to(self, time: Duration, step: Step) -> Bool {
  identical(step.limits, @limits)
    and identical(step.fade, @options.offset_fade)
    and @is_reach_after(step.elapsed, step.reach)
    and if @latest is some(before) { step.elapsed == @options.counted(time - before.time) }
}

// The last output less the fall times the step, and plus the rise times the step. With no such
// speed or no last output, the edge is infinitely far.
spec fn Controller.is_reach_after(self, elapsed: Duration, reach: Reach) -> Bool {
  opaque

  before = @latest else return identical(reach, anywhere)
  (last, seconds) = (before.state.command.output, elapsed.float_seconds())
  lowest = if @options.fastest_fall is some(fall) { last - fall * seconds } else { -F64.infinity() }
  highest = if @options.fastest_rise is some(rise) { last + rise * seconds } else { F64.infinity() }
  reach.last == last and reach.lowest == lowest and reach.highest == highest
}

// The point within reach, and within the limits, that's nearest to `aim`.
spec fn within_reach(step: Step, aim: F64) -> F64 {
  opaque

  min(max(aim, max(step.reach.lowest, step.limits.low)), min(step.reach.highest, step.limits.high))
}

// Whether a command for this step gets as near to its aim as it can, goes no faster than its speeds
// allow, and says whether it took all of one. With no speeds, its output is its aim.
spec fn Controller.keeps_its_speeds(self, step: Step, command: Command) -> Bool {
  opaque

  reach = step.reach
  is_at_edge = command.output == reach.lowest or command.output == reach.highest
  command.output == within_reach(step, command.aim)
    and reach.lowest <= command.output <= reach.highest
    and command.is_at_full_speed == (is_at_edge and command.aim != reach.last)
    and if @options.fastest_rise is none and @options.fastest_fall is none {
      command.output == command.aim and not command.is_at_full_speed
    }
}

// A manual output is obeyed as far as it's within reach, and that's the demand too.
spec fn obeys(command: Command, manual: F64, step: Step) -> Bool {
  command.output == within_reach(step, manual) and command.demand == command.output
}

// The rate has no part in what lasts of a handover, which gives its output by itself.
spec fn lasts_without_the_rate(state: State, limits: Limits) -> Bool {
  law.lasting_aim(state, limits) == state.command.output
    and (state.passing is none) == (state.sample.rate == 0.0)
}

// The next reading uses a retuned kp in full, unless a move across the grid has changed kp too.
spec fn uses_the_new_kp(was: Controller, state: State) -> Bool {
  gains = state.command.gains
  has_moved = was.mode is :automatic
    and was.latest is some(before)
    and (before.state.in_effect.kp != before.state.command.gains.kp
      or was.kp_in_place(gains) != gains.kp)
  has_moved or state.in_effect.kp == gains.kp
}

// One reading of a running loop, which is one in automatic mode after the first and any handover.
data Turn {
  // The last reading's state.
  before: State,
  // That, made up for any retune since.
  tuned: State,
  // That, with its offsets fitted and cut back. The reading moves on from here.
  start: State,
  after: State,
  step: Step,
}

// Whether its numbers are small enough for the claims that hold to within rounding.
spec fn Turn.is_ordinary(self) -> Bool {
  law.is_ordinary(@start, @after.sample, @after.command.gains, @step.limits)
}

// It starts from the last aim and the gains that were in effect, apart from what a retune changed.
spec fn Turn.carries_on(self, was: Controller) -> Bool {
  gains = @after.command.gains
  if was.is_retuned {
    kp = @before.kp_after_retune(was.kp_in_place(gains), gains.kp)
    law.carries_on(@before, @start, kp, @step.limits)
  } else {
    law.carries_on(@before, @start, @before.in_effect.kp, @step.limits)
      and identical(@start.in_effect.kd, @before.in_effect.kd)
  }
}

// If a move has changed kp too, no more of the change acts at once than the retune itself made.
// That's the difference between the two tables at the last reading's conditions.
spec fn Turn.takes_just_the_retunes_share(self, was: Controller) -> Bool {
  if was.is_retuned and was.schedule.accepts(was.conditions) {
    in_place = was.schedule.gains_at(was.conditions).kp
    law.is_retunes_share(@start.in_effect.kp, @before, in_place, @after.command.gains.kp)
  }
}

// With no fade, neither a retune nor a move across the grid shifts the aim by itself. If the error
// and the rate are what they were, only accumulating error does.
spec fn Turn.only_accumulates_if_unchanged(self) -> Bool {
  if @step.fade is none and identical(@before.sample, @after.sample) {
    law.only_accumulates(@before.command, @after.command, @step.elapsed)
  }
}

// With no fade, the rate leaves no lasting offset: when the reading steadies, the aim is what
// lasted before. After a retune, `depends_on_rate` says whether that differs from the last aim. The
// code goes by it too, so that it's right is only tested.
spec fn Turn.steadies_with_no_trace(self, was: Controller) -> Bool {
  if @step.fade is none and law.has_steadied(@before.sample, @after.sample, @after.command.gains) {
    if was.is_retuned and not @before.depends_on_rate() {
      @after.command.aim == @before.command.aim
    } else if was.is_retuned or @before.is_fitted(@step.limits) {
      @after.command.aim == law.lasting_aim(@before, @step.limits)
    }
  }
}

// The aim moves from where it was as an incremental PID's output does, unless a passing offset
// holds it off a limit. Then, at an unchanged rate, no change in the error takes it further off
// until the gains in effect alone would. That it then follows those gains is only tested.
spec fn Turn.moves_by_increments(self) -> Bool {
  if not law.is_held_off(@start, @step.limits) {
    law.moves_by_increments(@start, @after, @step)
  } else if @after.sample.rate == @before.sample.rate {
    law.holds_its_ground(@start, @after, @step)
  }
}

// No offset is set so as to push the demand beyond a limit, and the lasting one is cut back there.
// Only a fade changes it after that.
spec fn Turn.offsets_have_no_windup(self) -> Bool {
  limits = @step.limits
  (identical(@tuned, @before) or law.offsets_have_no_windup(@before, @tuned, limits))
    and law.offsets_have_no_windup(@tuned, @start, limits)
    and law.is_cut_back(@tuned, @start.lasting, limits)
    and if @step.fade is none { identical(@after.lasting, @start.lasting) }
}

// Whatever its time, no reading accumulates more error than the longest step's worth, or with none,
// the whole gap's. Only a limit cuts back what's stored, and a speed never does.
spec fn Turn.accumulates_at_most(self, options: Options, gap: Duration) -> Bool {
  time = options.longest_step else gap
  law.accumulates_at_most(@before.command, @after.command, time, @step.limits)
}

// The reading is counted once in this region, and no other region's record changes.
spec fn is_counted_once(was: Controller, now: Controller, region: Int) -> Bool {
  now.accepted == was.accepted + 1 and every at, tally in now.tallies {
    if at == region {
      tally.readings == was.tallies[at].readings + 1
    } else {
      identical(tally, was.tallies[at])
    }
  }
}

// Only the nearest point's region counts it.
spec fn is_counted_nearby(was: Controller, now: Controller, conditions: [F64]) -> Bool {
  points = now.schedule.points
  every at, point in points {
    if now.tallies[at].readings != was.tallies[at].readings {
      scheduling.is_neighbor(point, points, conditions)
        and scheduling.is_nearest(point, points, conditions)
    }
  }
}

// Whether settling begins, or begins afresh, at this reading.
spec fn Controller.begins_settling(self, reading: Reading) -> Bool {
  @latest is none or @mode is :resuming(_) or @latest?.target != reading.target
}

// The time since settling began starts from zero, and otherwise grows by each reading's step.
spec fn times_settling(was: Controller, after: Latest, reading: Reading) -> Bool {
  if was.begins_settling(reading) { return after.since_settling_began == 0s }
  was.latest is some(before)
    and after.since_settling_began
      == before.since_settling_began + was.options.counted(reading.time - before.time)
}

spec fn Latest.has_settled(self, options: Options) -> Bool {
  if options.settling_time is some(time) { @since_settling_began >= time }
}

// In automatic mode, a reading is scored just when that time has got to any settling time.
// Otherwise it adds nothing to the score.
spec fn is_scored_once_settled(was: Controller, now: Controller, region: Int) -> Bool {
  if was.mode is not :manual(_) and now.latest is some(after) and after.has_settled(was.options) {
    now.tallies[region].scored == was.tallies[region].scored + 1
  } else {
    now.tallies[region].has_the_totals_of(was.tallies[region])
  }
}

// With a settling time, no region is blamed for the error at a cold start, a handover or a new
// target.
spec fn spares_a_warm_up(was: Controller, now: Controller, reading: Reading) -> Bool {
  if was.options.settling_time is not none and was.begins_settling(reading) {
    every at, tally in now.tallies { tally.has_the_totals_of(was.tallies[at]) }
  }
}

// A region that hunts can't escape its score: no error makes a settled loop unsettled.
spec fn stays_settled(was: Controller, now: Controller, reading: Reading, region: Int) -> Bool {
  if was.mode is :automatic
      and was.latest is some(before)
      and reading.target == before.target
      and before.has_settled(was.options) {
    now.tallies[region].scored == was.tallies[region].scored + 1
  }
}
