// What a retune or a new table does to the last state, before the next reading moves on from it.

part of law

// Returns the kp to put into effect when a retune has made it `in_place` at this state's
// conditions. It goes toward the next reading's by no more than the retune changed it. The rest
// comes from moves across the grid, and has to ease in.
pub fn State.kp_after_retune(self, in_place: F64, scheduled: F64) -> F64 {
  claim if in_place == @command.gains.kp { identical(result, @in_effect.kp) }
  claim if @in_effect.kp == @command.gains.kp and in_place == scheduled { result == scheduled }
  claim identical(result, @in_effect.kp) or is_between(result, @in_effect.kp, scheduled)
  claim is_retunes_share(result, self, in_place, scheduled)

  if in_place == @command.gains.kp { return @in_effect.kp }
  nearest_between(scheduled, @in_effect.kp, in_place + (@in_effect.kp - @command.gains.kp))
}

// Puts a new kp into effect at once, and makes up for it with the lasting offset that a steady
// reading would need. A new kd eases in, as it does after a move across the grid.
pub fn retuned(last: State, gains: Gains, limits: Limits) -> State {
  claim if last.depends_on_rate() { lasting_aim(result, limits) == lasting_aim(last, limits) }

  claim if not last.depends_on_rate() and limits.contain(last.command.aim) {
    lasting_aim(result, limits) == last.command.aim
  }

  claim identical(result.sample, last.sample)
    and (result.passing is none) == (last.sample.rate == 0.0)

  claim identical(result.command, last.command)
  claim identical(result.in_effect, Gains { ..gains, kd: result.in_effect.kd })
  claim if limits.contain(last.command.aim) { keeps_its_kd(last, result, limits) }
  claim if last.sample.rate == 0.0 { identical(result.in_effect.kd, last.in_effect.kd) }
  claim if limits.contain(last.command.aim) { offsets_have_no_windup(last, result, limits) }

  var after = State {
    ..last,
    in_effect: Gains { ..gains, kd: last.in_effect.kd },
    lasting: retuned_lasting(last, last.steady_sum(gains), limits),
    passing: started_passing(last.sample, last.passing),
  }

  after.in_effect.kd = after.kd_for_aim(limits)
  prove after.lasting_sum() == last.steady_sum(gains)
  prove after.lasting.added_to(after.lasting_sum())
    == after.lasting.added_to(last.steady_sum(gains))
  after
}

// A lower kp may leave a steady reading's demand less far beyond a limit, so that the derivative
// part would take the aim further off it. Returns as much of kd as doesn't. The rest eases in
// again.
fn State.kd_for_aim(self, limits: Limits) -> F64 {
  claim if limits.contain(@command.aim) {
    keeps_its_kd(self, State { ..self, in_effect: Gains { ..@in_effect, kd: result } }, limits)
  }

  claim if @sample.rate == 0.0 { identical(result, @in_effect.kd) }

  (steady, pull) = (@steady_demand(), derivative(@sample, @in_effect))
  if limits.low < steady < limits.high { return @in_effect.kd }
  if pull == 0.0 or limits.apply(steady + pull) == @command.aim { return @in_effect.kd }
  ((steady - @command.aim) / @sample.rate).clamp(min(@in_effect.kd, 0.0), max(@in_effect.kd, 0.0))
}

// Returns the lasting offset with which a new steady sum gives the state's steady aim.
fn retuned_lasting(last: State, sum: Finite, limits: Limits) -> Offset {
  claim if limits.contain(last.steady_aim(limits)) {
    limits.apply(result.added_to(sum)) == last.steady_aim(limits)
      and offset_has_no_windup(last.lasting, result, sum, limits)
  }

  aim = last.steady_aim(limits)
  if limits.apply(last.lasting.demand(sum)) != aim { return Offset { aim, sum } }

  // A new kp may put more of the offset beyond a limit. A steady reading would have that cut back,
  // so it goes now, in case the rate is holding the aim off that limit.
  wider = widened(limits, last.steady_demand())
  last.lasting.cut_back(last.command.parts.integral, sum, sum, wider)
}

// Moves a limit out to this demand, or as far toward it as a limit can be.
fn widened(limits: Limits, demand: Finite) -> Limits {
  claim result.low <= limits.low and limits.high <= result.high

  Limits { low: demand.clamp(-1e100, limits.low), high: demand.clamp(limits.high, 1e100) }
}

// The aim if the reading were steady. If the rate had no part in it, it mustn't be worked out
// again, since rounding could take it just off a limit that it had reached.
fn State.steady_aim(self, limits: Limits) -> F64 {
  if not @depends_on_rate() { return @command.aim }
  limits.apply(@steady_demand())
}

// Whether the rate had any part in the state's demand, beyond what gets lost in rounding. That much
// mustn't count, since the passing offset takes up rounding even if kd is zero.
pub fn State.depends_on_rate(self) -> Bool {
  of_rate = derivative(@sample, @in_effect).abs() + (@passing?.amount() else 0.0).abs()
  others = proportional(@sample, @in_effect).abs() + @command.parts.integral.abs()
  of_rate > 1e-12 * (others + @command.aim.abs())
}
