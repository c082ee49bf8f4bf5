// Works out what each car should get, once every charger has done as it's told.
import ./current { Amps, Car, Currents, Phase }

// A car with 0 amps is paused.
pub data Share { car: Car, amps: Amps }

pub spec fn load(shares: [Share], phase: Phase) -> Int {
  shares.sum(share => if share.car.wiring.has(phase) { share.amps } else { 0 })
}

// What the cars that are charging would draw at their minimums.
pub spec fn least_load(shares: [Share], phase: Phase) -> Int {
  shares.sum(share => {
    if share.amps > 0 and share.car.wiring.has(phase) { share.car.minimum } else { 0 }
  })
}

pub spec fn fits_behind(car: Car, ahead: [Share], room: Currents) -> Bool {
  every phase: Phase {
    if car.wiring.has(phase) { least_load(ahead, phase) + car.minimum <= room.on(phase) }
  }
}

// A car charges exactly when its minimum fits beside those of the cars ahead of it.
pub spec fn pauses_are_needed(shares: [Share], room: Currents) -> Bool {
  every at, share in shares {
    (share.amps > 0) == fits_behind(share.car, shares[..at], room)
  }
}

// Returns a share of `room` for each car. Those earlier in `line` come first.
pub fn divide(room: Currents, line: [Car]) -> List<Share> {
  claim result.size == line.size
  claim every at, share in result { share.car == line[at] and share.car.accepts(share.amps) }
  claim every phase: Phase { load(result, phase) <= room.on(phase) }
  claim pauses_are_needed(result, room)

  var left = room
  give_minimums(edit left, line)
}

fn give_minimums(edit left: Currents, line: [Car]) -> List<Share> {
  claim result.size == line.size
  claim every at, share in result { share.car == line[at] }
  claim every share in result { share.amps == 0 or share.amps == share.car.minimum }
  claim every phase: Phase { load(result, phase) + left.on(phase) == (old left).on(phase) }
  claim pauses_are_needed(result, old left)

  var shares = List<Share>()
  for done, car in line {
    invariant shares.size == done
    invariant every phase: Phase { least_load(shares, phase) == load(shares, phase) }
    invariant every phase: Phase { load(shares, phase) + left.on(phase) == (old left).on(phase) }
    invariant pauses_are_needed(shares, old left)

    amps = if car.minimum <= left.room_for(car.wiring) { car.minimum } else { 0 }
    prove (amps > 0) == fits_behind(car, shares, old left)
    left = left.minus(car.wiring.load(amps))
    shares.push(Share { car, amps })
  }

  shares
}
