import ./current { Wiring }
import ./dealing { dealt }

fn car(wiring: Wiring, minimum: Amps, maximum: Amps) -> Car { Car { wiring, minimum, maximum } }

fn amps_for(room: [Amps; 3], line: [Car]) -> List<Int> {
  divide(Currents { l1: room[0], l2: room[1], l3: room[2] }, line).map(share => share.amps)
}

test "the cars at the back are paused when the minimums don't all fit" {
  expect amps_for([12, 0, 0], [car(:l1, 6, 32), car(:l1, 6, 32), car(:l1, 6, 32)]) == [6, 6, 0]
}

test "a car that doesn't fit lets a smaller one behind it charge" {
  expect amps_for([16, 0, 0], [car(:l1, 10, 32), car(:l1, 10, 32), car(:l1, 6, 32)]) == [10, 0, 6]
}

test "a three-phase car needs its minimum on every phase" {
  expect amps_for([32, 32, 5], [car(:three_phase, 6, 32)]) == [0]
  expect amps_for([6, 6, 6], [car(:three_phase, 6, 32), car(:l2, 6, 32)]) == [6, 0]
  expect amps_for([6, 6, 6], [car(:l2, 6, 32), car(:three_phase, 6, 32), car(:l3, 6, 32)])
    == [6, 0, 6]
}

test "an empty garage has no shares" { expect amps_for([32, 32, 32], []).is_empty() }

test "what's left after the minimums is split evenly" {
  expect amps_for([32, 0, 0], [car(:l1, 6, 32), car(:l1, 6, 32)]) == [16, 16]
  expect amps_for([32, 0, 0], [car(:l1, 6, 32), car(:l1, 10, 32)]) == [14, 18]
}

test "odd amps go to the front of the line" {
  expect amps_for([32, 0, 0], [car(:l1, 6, 32), car(:l1, 6, 32), car(:l1, 6, 32)]) == [11, 11, 10]
}

test "what one car can't use goes to the others" {
  expect amps_for([32, 0, 0], [car(:l1, 6, 8), car(:l1, 6, 32), car(:l1, 6, 32)]) == [8, 12, 12]
}

test "a three-phase car stops at its busiest phase, and leaves the rest of the others" {
  line = [car(:three_phase, 6, 32), car(:l1, 6, 32), car(:l1, 6, 32), car(:l2, 6, 32)]
  expect amps_for([30, 30, 30], line) == [10, 10, 10, 20]
}

test "the largest currents neither overflow nor take long" {
  most = Int.max_value()
  expect amps_for([most, most, most], [car(:three_phase, 1, most), car(:l3, 1, most)])
    == [most / 2 + 1, most / 2]
  expect amps_for([most, 0, 0], [car(:l1, most, most), car(:l1, most, most)]) == [most, 0]
}

type Small = Int where 0 <= it <= 60
type Minimum = Int where 1 <= it <= 16
data SmallCar { wiring: Wiring, minimum: Minimum, range: Small }

test "matches dealing out one amp at a time" (room: [Small; 3], cars: List<SmallCar>) {
  line = cars.map(small => car(small.wiring, small.minimum, small.minimum + small.range))
  expect amps_for([room[0], room[1], room[2]], line) == dealt([room[0], room[1], room[2]], line)
}
