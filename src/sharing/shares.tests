import ./current { Wiring }

fn car(wiring: Wiring, minimum: Amps, maximum: Amps) -> Car { Car { wiring, minimum, maximum } }

fn amps_for(room: [Amps; 3], line: [Car]) -> List<Int> {
  divide(Currents { l1: room[0], l2: room[1], l3: room[2] }, line).map(share => share.amps)
}

test "the cars at the back are paused when the minimums don't all fit" {
  expect amps_for([12, 0, 0], [car(:l1, 6, 32), car(:l1, 6, 32), car(:l1, 6, 32)]) == [6, 6, 0]
}

test "a car that doesn't fit lets a smaller one behind it charge" {
  expect amps_for([16, 0, 0], [car(:l1, 10, 32), car(:l1, 10, 32), car(:l1, 6, 32)]) == [10, 0, 6]
}

test "a three-phase car needs its minimum on every phase" {
  expect amps_for([32, 32, 5], [car(:three_phase, 6, 32)]) == [0]
  expect amps_for([6, 6, 6], [car(:three_phase, 6, 32), car(:l2, 6, 32)]) == [6, 0]
  expect amps_for([6, 6, 6], [car(:l2, 6, 32), car(:three_phase, 6, 32), car(:l3, 6, 32)])
    == [6, 0, 6]
}

test "an empty garage has no shares" { expect amps_for([32, 32, 32], []).is_empty() }
