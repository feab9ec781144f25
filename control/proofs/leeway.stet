// Lemmas that `advanced` keeps the aim within its leeway, so that it makes no jump.

part of law

// A reach only stops the aim short of where all of the growth would take it.
proof fn advances_with_no_jump(last: State, after: State, step: Step) {
  spec before = after.before_accumulating(last).demand()
  spec grown = before + after.growth(step)

  require runs_on(last, after, step)
  require step.limits.apply(last.demand()) == last.command.aim
  require is_between(after.command.aim, step.limits.apply(before), step.limits.apply(grown))

  claim has_no_jump(last, after, step)

  aided_stays_near(last, after, step)
  most = last.causes(after.sample, after.command.gains, step).leeway()
  is_near_between(
    after.command.aim,
    step.limits.apply(before),
    step.limits.apply(grown),
    last.command.aim,
    most,
  )
}

// The state has no jump with none of its growth, or with all of it.
proof fn aided_stays_near(last: State, after: State, step: Step) {
  spec aided = after.before_accumulating(last).demand()
  spec most = last.causes(after.sample, after.command.gains, step).leeway()

  require runs_on(last, after, step)
  require step.limits.apply(last.demand()) == last.command.aim

  claim stays_near(aided, after.growth(step), last.command.aim, most, step.limits)

  is_in_range(last, after, step)
  demand_moves_by_increments(last, after, 0.0, step)
  prove step.limits.apply(aided + 0.0) == step.limits.apply(aided)
  increments_are_no_jump(last, after, 0.0, step)
  is_near_between(
    step.limits.apply(aided),
    step.limits.apply(aided + 0.0),
    step.limits.apply(aided + 0.0),
    last.command.aim,
    most,
  )
  increments_are_no_jump(last, after, after.growth(step), step)
}

// Whether a demand's aim is within the leeway `most` of `aim`, with and without the growth.
spec fn stays_near(demand: F64, growth: F64, aim: F64, most: Leeway, limits: Limits) -> Bool {
  most.allows(limits.apply(demand) - aim) and most.allows(limits.apply(demand + growth) - aim)
}

proof fn is_near_between(number: F64, a: F64, b: F64, aim: Finite, most: Leeway) {
  require is_between(number, a, b), most.allows(a - aim), most.allows(b - aim)

  claim most.allows(number - aim)
}

// Each increment is within its share of the leeway, and so their sum is within the whole.
proof fn increments_are_no_jump(last: State, after: State, i: F64, step: Step) {
  spec sample = after.sample
  spec gains = after.command.gains
  spec demand = after.before_accumulating(last).demand() + i

  require runs_on(last, after, step)
  require step.limits.apply(last.demand()) == last.command.aim
  require is_term(i), is_between(i, 0.0, after.growth(step))

  claim last.causes(sample, gains, step)
    .leeway()
    .allows(step.limits.apply(demand) - last.command.aim)

  demand_moves_by_increments(last, after, i, step)
  expected = incremental_demand(last, sample, gains, i, step)
  limits_narrow(step.limits.apply(demand), demand, expected, step.limits)
  causes = last.causes(sample, gains, step)
  causes_are_in_range(last, after, step)
  p = term_move(last.in_effect.kp, gains.kp, last.sample.error, sample.error)
  d = term_move(last.in_effect.kd, gains.kd, last.sample.rate, sample.rate)
  term_is_called_for(last.in_effect.kp, gains.kp, last.sample.error, sample.error)
  term_is_called_for(last.in_effect.kd, gains.kd, last.sample.rate, sample.rate)
  demand_adds_up(last)
  move = p - causes.held_back + i - d - causes.passed - causes.faded
  causes_add_up(causes, p, i, d)
  limits_keep_leeway(
    last.command.aim,
    step.limits.apply(demand),
    last.demand(),
    move,
    causes.leeway(),
    step.limits,
  )
}

spec fn Causes.are_in_range(self) -> Bool {
  @p.is_in_range()
    and @d.is_in_range()
    and is_term(@i)
    and is_term(@passed)
    and is_term(@faded)
    and is_term(@held_back)
}

spec fn Leeway.is_in_range(self) -> Bool { 0.0 <= @fall <= 1e9 and 0.0 <= @rise <= 1e9 }

// Whether it allows this move with `spare` left over, which may be below zero.
spec fn Leeway.spares(self, move: F64, spare: F64) -> Bool {
  spare - @fall <= move <= @rise - spare
}

proof fn causes_are_in_range(last: State, after: State, step: Step) {
  spec sample = after.sample
  spec gains = after.command.gains
  spec causes = last.causes(sample, gains, step)

  require runs_on(last, after, step)

  claim causes.are_in_range()

  is_in_range(last, after, step)
  term_is_called_for(last.in_effect.kp, gains.kp, last.sample.error, sample.error)
  term_is_called_for(last.in_effect.kd, gains.kd, last.sample.rate, sample.rate)
  proportional_moves(last, sample, gains, step)
  prove 0.0 <= step.unfaded() <= 1.0
  share_is_in_range(last.lasting_offset() - step.limits.resting_output(), step.unfaded())
}

proof fn causes_add_up(causes: Causes, p: F64, i: F64, d: F64) {
  spec move = p - causes.held_back + i - d - causes.passed - causes.faded

  require causes.are_in_range(), is_term(p), is_term(d), is_between(i, 0.0, causes.i)
  require causes.p.spares(p, -1e-5), causes.d.spares(-d, -1e-5)

  claim -7e9 <= move <= 7e9 and causes.leeway().spares(move, 1.3e-4)
  claim 1.3e-4 <= causes.leeway().fall <= 1e10 and 1.3e-4 <= causes.leeway().rise <= 1e10

  prove is_term(i)
}

// The limits only take a move toward none.
proof fn limits_keep_leeway(
  before: F64,
  after: F64,
  demand: F64,
  move: F64,
  most: Leeway,
  limits: Limits,
) {
  require -7e9 <= move <= 7e9, -6e9 <= demand <= 6e9, is_term(limits.low), is_term(limits.high)
  require before == limits.apply(demand), after.is_near(limits.apply(demand + move), rounding)
  require 1.3e-4 <= most.fall <= 1e10, 1.3e-4 <= most.rise <= 1e10, most.spares(move, 1.3e-4)

  claim most.allows(after - before)

  prove -1e9 <= after <= 1e9
  prove is_part_of(limits.apply(demand + move) - before, move)
}

// Whether `part` is between zero and `whole`, to within rounding.
spec fn is_part_of(part: F64, whole: F64) -> Bool {
  min(whole, 0.0) - 1e-5 <= part <= max(whole, 0.0) + 1e-5
}
