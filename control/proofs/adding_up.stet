// Lemmas that a demand is the sum of its terms, and of its command's parts, to within rounding.
//
// The prover bounds each rounding from its operands' ranges. So each lemma here and in the files
// beside it does a little algebra, and claims a range for its result as well as an error. The
// errors add up to less than `rounding`.

part of law

// What a demand is made of, or how far each of those has moved. `d` is subtracted.
data Terms { p: F64, d: F64, i: F64, lasting: F64, passing: F64 }

spec fn State.terms(self) -> Terms {
  Terms {
    p: @in_effect.kp * @sample.error,
    d: @in_effect.kd * @sample.rate,
    i: @command.parts.integral,
    lasting: @lasting_offset(),
    passing: @passing_offset(),
  }
}

spec fn Terms.add_up_to(self, demand: F64) -> Bool {
  -6e9 <= demand <= 6e9
    and @are_in_range()
    and (demand - (@p - @d + @i + @lasting + @passing)).abs() <= 2e-5
}

spec fn Terms.are_in_range(self) -> Bool {
  is_term(@p)
    and is_term(@d)
    and is_term(@i)
    and -2e9 <= @lasting <= 2e9
    and -2e9 <= @passing <= 2e9
}

// Going through the offsets comes to the same as adding their amounts.
proof fn demand_adds_up(last: State) {
  spec p = last.in_effect.kp * last.sample.error
  spec d = last.in_effect.kd * last.sample.rate
  spec i = last.command.parts.integral

  require is_term(last.in_effect.kd), is_term(last.sample.rate)
  require is_term(p), is_term(d), is_term(i), is_term(last.lasting.aim), is_term(last.lasting.sum)
  require if last.passing is some(passing) { is_term(passing.aim) and is_term(passing.sum) }

  claim last.terms().add_up_to(last.demand())
  claim if last.passing is none {
    -4e9 <= last.demand() <= 4e9
      and (last.demand() - (p - d + i + last.lasting_offset())).abs() <= 8e-6
  }

  negates(last.in_effect.kd, last.sample.rate)
  prove is_term(-last.in_effect.kd * last.sample.rate)
  prove -2e9 <= last.sum() <= 2e9
  prove (last.sum() - (p - d + i)).abs() <= 2e-6
  offset_adds(last.lasting, last.sum())
  if last.passing is some(passing) { offset_adds(passing, last.lasting.added_to(last.sum())) }
}

proof fn negates(gain: F64, signal: F64) {
  require is_term(gain), is_term(signal)

  claim -gain * signal == -(gain * signal)
}

proof fn offset_adds(offset: Offset, sum: F64) {
  require is_term(offset.aim), is_term(offset.sum), -4e9 <= sum <= 4e9

  claim (offset.added_to(sum) - (sum + (offset.aim - offset.sum))).abs() <= 4e-6
}

// `integral` and `before` are the state's integral part and demand before its error had
// accumulated.
proof fn parts_are_the_terms(state: State, integral: F64, before: F64, growth: F64) {
  spec parts = state.command.parts

  require Terms { ..state.terms(), i: integral }.add_up_to(before), has_its_parts(state)
  require are_ordinary(state.command.gains), state.sample.is_ordinary(), is_term(state.in_effect.kd)
  require is_term(growth), is_within_growth(before, state.command.demand, growth)
  require parts.integral == integral + (state.command.demand - before)

  claim parts_add_up_closely(state.command)

  terms = state.terms()
  negates(state.in_effect.kd, state.sample.rate)
  prove is_term(-state.in_effect.kd * state.sample.rate)
  prove is_term(parts.proportional) and is_term(parts.derivative)
  prove -7e9 <= state.command.demand <= 7e9
  prove -2e10 <= parts.integral <= 2e10 and -7e9 <= parts.offset <= 7e9
  prove (parts.integral - (integral + state.command.demand - before)).abs() <= 1e-5
  prove (
    parts.proportional
      + parts.derivative
      + parts.offset
      - (terms.p - terms.d + terms.lasting + terms.passing)
  ).abs() <= 1e-5
}

// The parts still add up when the integral part and the demand both lose the same excess.
proof fn both_lose(state: State, excess: F64, limit: F64) {
  spec integral = state.command.parts.integral
  spec demand = state.command.demand
  spec adds_up = parts_add_up_closely(state.command) and is_ordinary_term(limit)

  claim if adds_up and 0.0 <= excess <= demand - limit {
    parts_add_up(state.with_integral(integral - excess, max(demand - excess, limit)).command)
  }

  claim if adds_up and demand - limit <= excess <= 0.0 {
    parts_add_up(state.with_integral(integral - excess, min(demand - excess, limit)).command)
  }

  if adds_up and 0.0 <= excess <= demand - limit {
    prove excess <= 8e9
    prove -2e10 <= max(demand - excess, limit) <= 2e10
    prove (max(demand - excess, limit) - (demand - excess)).abs() <= 5e-6
  }

  if adds_up and demand - limit <= excess <= 0.0 {
    prove -8e9 <= excess
    prove -2e10 <= min(demand - excess, limit) <= 2e10
    prove (min(demand - excess, limit) - (demand - excess)).abs() <= 5e-6
  }
}
