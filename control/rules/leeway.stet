// The claims' terms for "no jumps" in a running loop: the most that the aim may rise or fall.

part of law

// Whether the aim has risen, or fallen, no further than is called for by the changes in the error
// and the rate, the error that accumulated and the offsets that go. What calls for a rise excuses
// no fall. No part of this grows with a change of gains unless a signal changes too, or there's a
// fade.
pub spec fn has_no_jump(last: State, after: State, step: Step) -> Bool {
  opaque

  last.causes(after.sample, after.command.gains, step)
    .leeway()
    .allows(after.command.aim - last.command.aim)
}

// What may move the aim at one reading: the changes in the error and the rate, the error that
// accumulates, and what goes of the passing offset, the lasting one and the kp that's held back.
data Causes { p: Leeway, i: F64, d: Leeway, passed: F64, faded: F64, held_back: F64 }

spec fn State.causes(self, sample: Sample, gains: Gains, step: Step) -> Causes {
  Causes {
    p: called_for(@in_effect.kp, gains.kp, sample.error - @sample.error),
    i: growth_for(sample, gains, step),
    d: called_for(@in_effect.kd, gains.kd, -(sample.rate - @sample.rate)),
    passed: passed_offset(self, sample, gains, step),
    faded: faded_offset(self, step),
    held_back: faded_term(self, sample, gains, step),
  }
}

spec fn Causes.leeway(self) -> Leeway {
  @p
    .plus(Leeway.of(@i))
    .plus(@d)
    .plus(Leeway.of(-@passed))
    .plus(Leeway.of(-@faded))
    .plus(Leeway.of(-@held_back))
    .plus(Leeway { fall: 2.0 * rounding, rise: 2.0 * rounding })
}

// What a change in a signal is worth, either at the new gain or at the one that's in effect. The
// latter may count for more by the difference between them, but never for more than double.
spec fn called_for(in_effect: F64, gain: F64, change: F64) -> Leeway {
  opaque

  (new, earlier) = (gain * change, (in_effect + bend(in_effect, gain, 1.0)) * change)
  Leeway { fall: max(max(-new, -earlier), 0.0), rise: max(max(new, earlier), 0.0) }
}

// How far something may fall, and how far it may rise.
data Leeway { fall: F64, rise: F64 }

spec fn Leeway.of(move: F64) -> Leeway { Leeway { fall: max(-move, 0.0), rise: max(move, 0.0) } }

spec fn Leeway.plus(self, other: Leeway) -> Leeway {
  Leeway { fall: @fall + other.fall, rise: @rise + other.rise }
}

spec fn Leeway.allows(self, move: F64) -> Bool { -@fall <= move <= @rise }
