// The terms and lemmas that the proofs in shares.stet use along the way.
part of shares

// The same cars are charging, and each has at least what it had, and no more than it can use.
spec fn is_raised(before: [Share], after: [Share]) -> Bool {
  before.size == after.size and every at, share in after {
    share.car == before[at].car
      and share.car.accepts(share.amps)
      and share.amps >= before[at].amps
      and (share.amps > 0) == (before[at].amps > 0)
  }
}

spec fn is_held_back(share: Share, shares: [Share], left: Currents) -> Bool {
  any phase: Phase { left.on(phase) == 0 and has_the_most(share, shares, phase) }
}

spec fn growing(shares: [Share], left: Currents, phase: Phase) -> Int {
  shares.count(share => share.can_grow(left) and share.car.wiring.has(phase))
}

spec fn all_can_rise(shares: [Share], left: Currents, step: Int) -> Bool {
  every phase: Phase { step * growing(shares, left, phase) <= left.on(phase) }
}

// What one round does to one car. It only misses out in a round of single amps that fills its
// phase.
spec fn took_step(
  before: Share,
  after: Share,
  was_left: Currents,
  left: Currents,
  step: Int,
) -> Bool {
  if not before.can_grow(was_left) { return after.amps == before.amps }
  after.amps == min(before.amps + step, before.car.maximum)
    or (step == 1 and after.amps == before.amps and left.room_for(before.car.wiring) == 0)
}
