// Works out what each car should get, once every charger has done as it's told.
import ./current { Amps, Car, Currents, Phase }

part shares_proofs

// A car with 0 amps is paused.
pub data Share { car: Car, amps: Amps }

pub spec fn load(shares: [Share], phase: Phase) -> Int {
  shares.sum(share => if share.car.wiring.has(phase) { share.amps } else { 0 })
}

// What the cars that are charging would draw at their minimums.
pub spec fn least_load(shares: [Share], phase: Phase) -> Int {
  shares.sum(share => {
    if share.amps > 0 and share.car.wiring.has(phase) { share.car.minimum } else { 0 }
  })
}

pub spec fn fits_behind(car: Car, ahead: [Share], room: Currents) -> Bool {
  every phase: Phase {
    if car.wiring.has(phase) { least_load(ahead, phase) + car.minimum <= room.on(phase) }
  }
}

// A car charges exactly when its minimum fits beside those of the cars ahead of it.
pub spec fn pauses_are_needed(shares: [Share], room: Currents) -> Bool {
  every at, share in shares {
    (share.amps > 0) == fits_behind(share.car, shares[..at], room)
  }
}

pub spec fn spare(share: Share) -> Int {
  if share.amps > 0 { share.amps - share.car.minimum } else { 0 }
}

// Nobody on this phase has more spare current than `share`, but for an amp that can't be split.
pub spec fn has_the_most(share: Share, shares: [Share], phase: Phase) -> Bool {
  share.car.wiring.has(phase) and every other in shares {
    if other.car.wiring.has(phase) { spare(other) <= spare(share) + 1 }
  }
}

// A charging car that's below its maximum could only get more from a car that has no more.
pub spec fn spare_is_even(shares: [Share], room: Currents) -> Bool {
  every share in shares {
    if 0 < share.amps < share.car.maximum {
      any phase: Phase {
        load(shares, phase) == room.on(phase) and has_the_most(share, shares, phase)
      }
    }
  }
}

pub spec fn is_fair(shares: [Share], room: Currents) -> Bool {
  (every share in shares { share.car.accepts(share.amps) })
    and (every phase: Phase { load(shares, phase) <= room.on(phase) })
    and pauses_are_needed(shares, room)
    and spare_is_even(shares, room)
}

// Returns a share of `room` for each car. Those earlier in `line` come first.
pub fn divide(room: Currents, line: [Car]) -> List<Share> {
  claim result.size == line.size
  claim every at, share in result { share.car == line[at] }
  claim is_fair(result, room)

  var left = room
  var shares = give_minimums(edit left, line)
  give_spare(edit left, edit shares)
  shares
}

fn give_minimums(edit left: Currents, line: [Car]) -> List<Share> {
  claim result.size == line.size
  claim every at, share in result { share.car == line[at] }
  claim every share in result { share.amps == 0 or share.amps == share.car.minimum }
  claim every phase: Phase { load(result, phase) + left.on(phase) == (old left).on(phase) }
  claim pauses_are_needed(result, old left)

  var shares = List<Share>()
  for car in line {
    invariant every phase: Phase { least_load(shares, phase) == load(shares, phase) }

    amps = if car.minimum <= left.room_for(car.wiring) { car.minimum } else { 0 }
    left = left.minus(car.wiring.load(amps))
    shares.push(Share { car, amps })
  }

  shares
}

// Raises all the cars together. Each one stops at its maximum, or when one of its phases is full.
fn give_spare(edit left: Currents, edit shares: List<Share>) {
  proved require every share in shares { share.amps == 0 or share.amps == share.car.minimum }
  claim is_raised(old shares, shares)
  claim every phase: Phase {
    load(shares, phase) + left.on(phase) == load(old shares, phase) + (old left).on(phase)
  }

  claim every share in shares {
    if 0 < share.amps < share.car.maximum { is_held_back(share, shares, left) }
  }

  spec var level = 0
  while next_step(left, shares) is some(step) {
    invariant is_raised(old shares, shares)
    invariant every phase: Phase {
      load(shares, phase) + left.on(phase) == load(old shares, phase) + (old left).on(phase)
    }

    invariant level >= 0
    invariant every share in shares { spare(share) <= level }
    invariant every share in shares {
      if 0 < share.amps < share.car.maximum {
        spare(share) == level or is_held_back(share, shares, left)
      }
    }

    raise(edit left, edit shares, step)
    spec level += step
  }
}

fn Share.can_grow(self, left: Currents) -> Bool {
  0 < @amps < @car.maximum and left.room_for(@car.wiring) > 0
}

// The most that all the cars that can grow could be raised by together, or 1 if there isn't an amp
// for each. Returns none if no car can grow.
fn next_step(left: Currents, shares: [Share]) -> Amps? {
  claim (result is none) == shares.all(share => not share.can_grow(left))
  claim if result is some(step) { step == 1 or (step > 1 and all_can_rise(shares, left, step)) }

  if not shares.any(share => share.can_grow(left)) { return none }
  step = min(
    even_part(left, shares, :l1),
    min(even_part(left, shares, :l2), even_part(left, shares, :l3)),
  )
  max(step, 1)
}

// What each car that can grow would get of one phase. A phase that has no such car sets no limit.
fn even_part(left: Currents, shares: [Share], phase: Phase) -> Amps {
  claim every step in 0..=result { step * growing(shares, left, phase) <= left.on(phase) }

  cars = shares.count(share => share.can_grow(left) and share.car.wiring.has(phase))
  if cars == 0 { Int.max_value() } else { left.on(phase) / cars }
}

// Gives up to `step` more to each car that can grow. If that runs out, the front of the line has
// it.
fn raise(edit left: Currents, edit shares: List<Share>, step: Amps) {
  proved require step == 1 or (step > 1 and all_can_rise(shares, left, step))
  proved require every share in shares { share.car.accepts(share.amps) }
  claim is_raised(old shares, shares) and left.fits_in(old left)
  claim every phase: Phase {
    load(shares, phase) + left.on(phase) == load(old shares, phase) + (old left).on(phase)
  }

  claim every at, share in shares { took_step((old shares)[at], share, old left, left, step) }

  for at in 0..shares.size {
    invariant is_raised(old shares, shares) and left.fits_in(old left)
    invariant every phase: Phase {
      load(shares, phase) + left.on(phase) == load(old shares, phase) + (old left).on(phase)
    }

    invariant every i in 0..at { took_step((old shares)[i], shares[i], old left, left, step) }
    invariant every i in at..shares.size { shares[i] == (old shares)[i] }
    invariant step == 1 or every phase: Phase {
      step * growing((old shares)[at..], old left, phase) <= left.on(phase)
    }

    Share { car, amps } = shares[at]
    if amps == 0 { continue }
    more = min(step, min(car.maximum - amps, left.room_for(car.wiring)))
    left = left.minus(car.wiring.load(more))
    shares[at] = Share { car, amps: amps + more }
  }
}
