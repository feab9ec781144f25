// A PID controller whose gains blend across a grid of operating conditions.
//
// Make a Schedule of gains, give it to a Controller, and call `update` with each reading. The
// package reads no clock and drives nothing itself, so it runs a log or a simulation just as it
// runs a real plant.

pub module

import ./control/command { Reach, anywhere }
import ./control/law { Sample, State, Step }
import ./control/number { Finite, is_bounded }
import ./control/schedule as scheduling
import ./control/score { Tally }

part promises/record, promises/twins, promises/update

pub type Bounded = number.Bounded

pub type Gains = scheduling.Gains
pub type GridPoint = scheduling.GridPoint
pub type Schedule = scheduling.Schedule
pub type ScheduleError = scheduling.ScheduleError
pub type Limits = command.Limits
pub type Command = command.Command
pub type Parts = command.Parts
pub type Region = score.Region
pub type Score = score.Score

pub data Reading {
  // When it was measured, counted from any fixed moment, such as the program's start.
  time: Duration,
  target: F64,
  measured: F64,
  // In the same order as those of the schedule's points.
  conditions: [F64],
}

// Why a controller refused a call. A call that's refused changes nothing.
pub type Refusal =
  | not_newer
  | wrong_condition_count
  | bad_number
  | empty_limits
  | no_such_point
  | outside_limits

Refusal is Shown {
  fn text(self) -> Text {
    match self {
      :not_newer => "the reading is no newer than the last one accepted"
      :wrong_condition_count => "the number of conditions isn't the schedule's"
      :bad_number => "a number isn't between -1e100 and 1e100"
      :empty_limits => "the low limit isn't below the high one"
      :no_such_point => "the grid has no point at those conditions"
      :outside_limits => "the manual output isn't within the limits"
    }
  }
}

pub data Options {
  // The time constant of a low-pass filter on the derivative part, for noisy readings. 0s is none.
  derivative_filter: Duration = 0s,
  // The time constant with which a lasting offset dies away, along with what a move across the grid
  // holds back of the proportional part. Set it if your ki is 0, since there's then no integral to
  // work those off, and they would stay as a steady error. With none, they never fade.
  offset_fade: Duration? = none,
  // A longer time between two readings counts as just this long, for accumulating error, for fading
  // the offset, for the speeds and for settling. With none, one reading after a long gap can take
  // the output to a limit.
  longest_step: Duration? = none,
  // How fast the actuator can rise and fall, in output units per second. With none, it's instant in
  // that direction.
  fastest_rise: F64? = none,
  fastest_fall: F64? = none,
  // How long readings go unscored from the first one, a handover or a change of target. It changes
  // no command. With none, every reading in automatic mode is scored.
  settling_time: Duration? = none,
}
  where derivative_filter >= 0s,
    if offset_fade is some(fade) { fade > 0s },
    if longest_step is some(longest) { longest > 0s },
    if fastest_rise is some(rise) { rise > 0.0 and is_bounded(rise) },
    if fastest_fall is some(fall) { fall > 0.0 and is_bounded(fall) },
    if settling_time is some(settling) { settling > 0s }

// Who sets the output. A controller is `resuming` from when it leaves manual mode until its next
// reading, which still heads for the manual output.
pub type Mode = automatic | manual(F64) | resuming(F64)

// The last reading that was accepted, and what came of it.
data Latest {
  time: Duration,
  target: F64,
  measured: F64,
  state: State,
  // The time since settling last began. It's a sum of steps, and not measured from a starting time,
  // so that a gap counts for no more than any longest step, and a corrected time leaves it alone.
  since_settling_began: Duration,
}

pub type Controller {
  pub readonly schedule: Schedule,
  pub readonly limits: Limits,
  pub readonly options: Options,
  pub readonly mode: Mode = :automatic,
  latest: Latest? = none,
  // The latest reading's. They're kept apart from it so that an update can reuse their memory.
  conditions: List<F64> = [],
  // Whether the schedule has been changed since the latest reading.
  is_retuned: Bool = false,
  // How many readings have been accepted since the regions' record was started.
  pub readonly accepted: Int = 0,
  tallies: List<Tally>,
}
  claim @tallies.size == @schedule.points.size
  claim @tallies.sum(tally => tally.readings) == @accepted
  claim if @latest is some(latest) { @limits.contain(latest.state.command.output) }
  claim if @latest is some(latest) { @limits.contain(latest.state.command.aim) }
  claim if @mode is :manual(output) | :resuming(output) { @limits.contain(output) }

// Makes a controller whose output stays between `low` and `high`.
pub fn Controller.new(
  take schedule: Schedule,
  low: F64,
  high: F64,
  options: Options = Options {},
) -> Controller fails Refusal {
  claim succeeds == (-1e100 <= low < high <= 1e100)
  claim if succeeds { result.limits.low == low and result.limits.high == high }
  claim if succeeds {
    identical(result.schedule, old schedule) and identical(result.options, options)
  }

  claim if succeeds { result.has_a_new_record() }
  claim if succeeds {
    result.mode is :automatic and result.latest is none and not result.is_retuned
  }

  if not is_bounded(low) or not is_bounded(high) { fail :bad_number }
  if low >= high { fail :empty_limits }
  tallies = List.filled(schedule.points.size, Tally())
  Controller { schedule, limits: Limits { low, high }, options, tallies }
}

// Takes in a reading, and returns the command to apply until the next one.
pub fn Controller.update(edit self, reading: Reading) -> Command fails Refusal {
  // promises/update.stet spells out each rule that's named here.
  spec was = old self
  spec step = was.step_to(reading)
  spec region = was.schedule.region_of(reading.conditions)

  // Times and refusals.
  claim if was.is_stale(reading) { fails :not_newer }
  claim succeeds == (not was.is_stale(reading) and was.can_use(reading))
  claim if fails { identical(self, was) }
  claim if succeeds { moves_on(was, self, reading, result) }
  claim identical(@schedule, was.schedule) and identical(@limits, was.limits)
  claim identical(@options, was.options)

  // The gains and the parts. `settling_changes_no_step` says that a settling time has no say.
  claim if succeeds and @latest is some(after) {
    identical(result.gains, @schedule.gains_at(reading.conditions))
      and is_blended(result.gains, @schedule.points, reading.conditions)
      and answers(after.state, reading, was.rate_at(reading))
      and identical(after.state, was.state_for(reading, result.gains))
      and if was.is_retuned { uses_the_new_kp(was, after.state) }
  }

  // Limits and speeds.
  claim if succeeds { @limits.low <= result.output <= @limits.high }
  claim if succeeds { result.aim == result.demand.clamp(@limits.low, @limits.high) }
  claim if succeeds {
    was.is_step_to(reading.time, step) and was.keeps_its_speeds(step, result)
  }

  // The integral part never grows against a limit or a speed, and only a running loop has one.
  claim if succeeds and was.last_command() is some(before) { law.has_no_windup(before, result) }
  claim if succeeds and (was.latest is none or was.mode is not :automatic) {
    result.parts.integral == 0.0
  }

  // Manual mode and handovers.
  claim if succeeds and was.mode is :manual(output) | :resuming(output) {
    obeys(result, output, step)
  }

  claim if succeeds and was.mode is :resuming(_) and @latest is some(after) {
    lasts_without_the_rate(after.state, @limits)
  }

  // A running loop has no jumps and no windup. The last five rules hold to within rounding.
  claim if succeeds
      and was.mode is :automatic
      and was.latest is some(before)
      and @latest is some(after) {
    tuned = was.tuned(before.state, result.gains)
    start = law.carried(tuned, @limits)
    turn = Turn { before: before.state, tuned, start, after: after.state, step }
    turn.carries_on(was)
      and turn.takes_just_the_retunes_share(was)
      and turn.only_accumulates_if_unchanged()
      and turn.steadies_with_no_trace(was)
      and turn.offsets_have_no_windup()
      and if turn.is_ordinary() {
        turn.moves_by_increments()
          and law.has_no_jump(start, after.state, step)
          and law.offsets_only_shrink(start, after.state, @limits)
          and turn.accumulates_at_most(@options, reading.time - before.time)
          and law.parts_add_up(result)
      }
  }

  // The regions' counts.
  claim if succeeds { is_counted_once(was, self, region) }
  claim if succeeds { is_counted_nearby(was, self, reading.conditions) }

  // Settling and scores.
  claim if succeeds and @latest is some(after) { times_settling(was, after, reading) }
  claim if succeeds { is_scored_once_settled(was, self, region) }
  claim if succeeds { spares_a_warm_up(was, self, reading) }
  claim if succeeds { stays_settled(was, self, reading, region) }

  if @refusal(reading) is some(reason) { fail reason }
  state = @state_for(reading, @schedule.gains_at(reading.conditions))
  since_settling_began = @since_settling_began(reading)
  @latest = Latest {
    time: reading.time,
    target: reading.target,
    measured: reading.measured,
    state,
    since_settling_began,
  }

  @conditions.clear()
  @conditions.extend(reading.conditions)
  @is_retuned = false

  is_settling = @options.settling_time is some(settling) and since_settling_began < settling
  edit tally = @tallies[@schedule.region_of(reading.conditions)]
  if @mode is :manual(_) or is_settling {
    tally.add_unscored()
  } else {
    tally.add_scored(state.command, @limits)
  }

  @accepted += 1

  if @mode is :resuming(_) { @mode = :automatic }
  state.command
}

// Changes the gains at one grid point. The next command carries on from the last one's aim.
pub fn Controller.retune(edit self, conditions: [F64], gains: Gains) fails Refusal {
  claim succeeds
    == (scheduling.are_bounded(gains)
      and any point in (old @schedule).points { point.conditions == conditions })

  claim if fails { identical(self, old self) }
  claim if succeeds {
    identical(self, Controller { ..old self, schedule: @schedule, is_retuned: true })
  }

  claim @schedule.points.size == (old @schedule).points.size
  claim if succeeds {
    every at, point in (old @schedule).points {
      identical(
        @schedule.points[at],
        if point.conditions == conditions { GridPoint { ..point, gains } } else { point },
      )
    }
  }

  if not scheduling.are_bounded(gains) { fail :bad_number }
  point = @schedule.find(conditions) else fail :no_such_point
  scheduling.set_gains(edit @schedule, point, gains)
  @is_retuned = true
}

// Takes over by hand, or changes the manual output. Keep calling `update`, which returns this
// output, or as near to it as the speeds let it get.
pub fn Controller.set_manual(edit self, output: F64) fails Refusal {
  claim succeeds == (@limits.low <= output <= @limits.high)
  claim if fails { identical(self, old self) }
  claim if succeeds {
    identical(self, Controller { ..old self, mode: :manual(output) })
  }

  if not @limits.contain(output) { fail :outside_limits }
  @mode = :manual(output)
}

// Leaves manual mode. The next command is made as a manual one is, whatever has happened since the
// last reading. Control carries on from its output, even if that hasn't got to the manual one.
pub fn Controller.set_automatic(edit self) {
  claim if old @mode is :manual(output) {
    identical(self, Controller { ..old self, mode: :resuming(output) })
  } else {
    identical(self, old self)
  }

  if @mode is :manual(output) { @mode = :resuming(output) }
}

// Says when the last accepted reading really was, if its stamp was wrong or your clock has
// restarted. The next reading has to be newer than that, and its step and rate are measured from
// it. Before the first reading, this does nothing.
pub fn Controller.correct_time(edit self, time: Duration) {
  claim if old @latest is some(before) {
    @last_time() == time
      and identical(self, Controller { ..old self, latest: Latest { ..before, time } })
  } else {
    identical(self, old self)
  }

  if edit @latest is some(latest) { latest.time = time }
}

// The time of the last reading that was accepted, or what `correct_time` has since made it.
pub fn Controller.last_time(self) -> Duration? { @latest?.time }

// The command for the last reading that was accepted.
pub fn Controller.last_command(self) -> Command? { (try @latest).state.command }

// Returns every region's record, in the order of the schedule's points.
pub fn Controller.regions(self) -> List<Region> {
  claim result.size == @tallies.size
  claim every at, region in result { region.readings == @tallies[at].readings }
  claim every at, region in result { identical(region.point, @schedule.points[at]) }
  claim every at, region in result { identical(region.score, @tallies[at].score()) }
  claim result.sum(region => region.readings) == @accepted

  var regions = List<Region>()
  for at, tally in @tallies {
    regions.push(Region {
      point: @schedule.points[at],
      readings: tally.readings,
      score: tally.score(),
    })
  }

  regions
}

// Returns the regions whose score covers at least `min_readings` readings, with the largest RMS
// error first. Ties are in the order of the schedule's points.
pub fn Controller.worst_regions(self, min_readings: Int = 1) -> List<Region> {
  score.worst_first(@regions(), min_readings)
}

// Returns every region's record and starts a new one, as you might after retuning.
pub fn Controller.take_regions(edit self) -> List<Region> {
  claim (old self).has_the_record(result) and @has_a_new_record()
  claim identical(self, Controller { ..old self, accepted: 0, tallies: @tallies })

  regions = @regions()
  restart_record(edit @tallies, edit @accepted, regions.size)
  regions
}

// Swaps in a whole new table, which may have a different grid. The next command carries on from the
// last one's aim. The old regions no longer exist, so their record is returned.
pub fn Controller.replace_schedule(edit self, take schedule: Schedule) -> List<Region> {
  claim (old self).has_the_record(result) and @has_a_new_record()
  claim identical(self, Controller {
    ..old self,
    schedule: old schedule,
    is_retuned: true,
    accepted: 0,
    tallies: @tallies,
  })

  regions = @regions()
  restart_record(edit @tallies, edit @accepted, schedule.points.size)
  @schedule = schedule
  @is_retuned = true
  regions
}

fn Controller.refusal(self, reading: Reading) -> Refusal? {
  if @last_time() is some(time) and reading.time <= time { return :not_newer }
  if reading.conditions.size != @schedule.condition_count() { return :wrong_condition_count }
  if not is_bounded(reading.target) or not is_bounded(reading.measured) { return :bad_number }
  if not reading.conditions.all(is_bounded) { return :bad_number }
  none
}

// Returns the law's state after this reading, which has its command.
fn Controller.state_for(self, reading: Reading, gains: Gains) -> State {
  spec is_newer = if @latest is some(before) { reading.time > before.time }

  claim identical(result.command.gains, gains)
  claim result.command.aim == @limits.apply(result.command.demand)
  claim @limits.contain(result.command.output) and @limits.contain(result.command.aim)
  claim result.command.parts.proportional == gains.kp * result.sample.error
  claim result.command.parts.derivative == -gains.kd * result.sample.rate
  claim if @latest is none or @mode is not :automatic { result.command.parts.integral == 0.0 }
  claim if is_newer { @keeps_its_speeds(@step_to(reading), result.command) }
  claim if is_newer and @mode is :manual(output) | :resuming(output) {
    result.command.output == within_reach(@step_to(reading), output)
      and result.command.demand == result.command.output
  }

  claim if @latest is some(before) { law.has_no_windup(before.state.command, result.command) }

  sample = Sample { error: reading.target - reading.measured, rate: @rate_at(reading) }
  step = @step_to(reading)
  if @mode is :manual(output) | :resuming(output) {
    return law.by_hand(output, sample, gains, step)
  }

  latest = @latest else return law.first(sample, gains, @limits)
  last = @tuned(latest.state, gains)
  law.next(last, sample, gains, step)
}

// Returns the reading's filtered change per second.
fn Controller.rate_at(self, reading: Reading) -> Finite {
  claim if @latest is none { result == 0.0 }
  claim if @options.derivative_filter == 0s and @latest is some(latest) {
    result == (reading.measured - latest.measured) / (reading.time - latest.time).float_seconds()
  }

  latest = @latest else return 0.0
  lag = @options.derivative_filter.float_seconds()
  seconds = (reading.time - latest.time).float_seconds()
  (latest.state.sample.rate * lag + (reading.measured - latest.measured)) / (lag + seconds)
}

// Returns the step from the last reading to this one.
fn Controller.step_to(self, reading: Reading) -> Step {
  claim @is_step_to(reading.time, result)
  claim if @latest is some(before) and reading.time > before.time {
    result.reach.lowest <= result.reach.last <= result.reach.highest
  }

  elapsed = @elapsed_at(reading)
  Step { elapsed, limits: @limits, reach: @reach_after(elapsed), fade: @options.offset_fade }
}

// Returns the time since the last reading, up to any longest step.
fn Controller.elapsed_at(self, reading: Reading) -> Duration {
  claim if @latest is some(before) { result == @options.counted(reading.time - before.time) }

  gap = reading.time - (@last_time() else return 0s)
  min(gap, @options.longest_step else gap)
}

// Returns how far the speeds let the output go in this time.
fn Controller.reach_after(self, elapsed: Duration) -> Reach {
  claim @is_reach_after(elapsed, result)
  claim if elapsed >= 0s { result.lowest <= result.last <= result.highest }

  last = (@latest else return anywhere).state.command.output
  seconds = elapsed.float_seconds()
  fall = @options.fastest_fall.map(speed => speed * seconds) else F64.infinity()
  rise = @options.fastest_rise.map(speed => speed * seconds) else F64.infinity()
  prove if elapsed >= 0s { seconds >= 0.0 and fall >= 0.0 and rise >= 0.0 }
  Reach { last, lowest: last - fall, highest: last + rise }
}

// Returns the last state, made up for any retune since.
fn Controller.tuned(self, last: State, gains: Gains) -> State {
  claim if not @is_retuned { identical(result, last) }
  claim identical(result.sample, last.sample) and identical(result.command, last.command)

  if not @is_retuned { return last }
  kp = last.kp_after_retune(@kp_in_place(gains), gains.kp)
  law.retuned(last, Gains { ..gains, kp }, @limits)
}

// Returns the schedule's kp at the latest reading's conditions, which tells a retune apart from a
// move. A new table with more or fewer conditions has no such place, so all of `gains` is its
// doing.
fn Controller.kp_in_place(self, gains: Gains) -> F64 {
  if @schedule.accepts(@conditions) { @schedule.gains_at(@conditions).kp } else { gains.kp }
}

// Returns the time from when settling last began to this reading, which may begin it afresh.
fn Controller.since_settling_began(self, reading: Reading) -> Duration {
  latest = @latest else return 0s
  if @mode is :resuming(_) or reading.target != latest.target { return 0s }
  latest.since_settling_began + @elapsed_at(reading)
}

// A new table changes the number of regions, so this can't take the controller, whose claims don't
// hold partway through that.
fn restart_record(edit tallies: List<Tally>, edit accepted: Int, region_count: Size) {
  tallies = List.filled(region_count, Tally())
  accepted = 0
}
