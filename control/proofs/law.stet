// Lemmas about the control law.

part of law

proof fn demand_rises(anchor: Anchor, low: Finite, high: Finite) {
  require low <= high

  claim anchor.output + (low - anchor.sum) <= anchor.output + (high - anchor.sum)
}
