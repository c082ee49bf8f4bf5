// A slow, plain way to work out the shares, for the tests to compare the library with.
import ./current { Car, Wiring }

pub fn phases(wiring: Wiring) -> List<Int> {
  if wiring is :three_phase { [0, 1, 2] } else { [Int(wiring)] }
}

// Deals out the minimums, and then goes round the line with one amp at a time.
pub fn dealt(room: [Int], cars: [Car]) -> List<Int> {
  var left = copy room, amps = List.filled(cars.size, 0)
  for round in 0..=(room.max() else 0) {
    for at, car in cars {
      more = if round == 0 { car.minimum } else { 1 }
      wants_more = round == 0 or 0 < amps[at] < car.maximum
      if wants_more and phases(car.wiring).all(phase => left[phase] >= more) {
        for phase in phases(car.wiring) { left[phase] -= more }
        amps[at] += more
      }
    }
  }

  amps
}
