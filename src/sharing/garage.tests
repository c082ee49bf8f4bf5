fn garage_with(amps: Amps) -> Garage { Garage(Currents { l1: amps, l2: amps, l3: amps }) }

fn car(wiring: Wiring, minimum: Amps = 6, maximum: Amps = 32) -> Car {
  Car { wiring, minimum, maximum }
}

// Decides, and describes the commands, as in "A=16 B=0".
fn Garage.sends(edit self) -> Text {
  @decide().commands.map(command => "{command.charger}={command.amps}").join(" ")
}

// Each of these chargers acknowledges its latest command.
fn Garage.answer(edit self, chargers: Str) {
  for charger in chargers.words() {
    latest = @ledger.in_force(charger).last() else panic("{charger} was sent nothing")
    expect @acknowledge(charger, latest.number)
  }
}

test "an increase waits for the reduction that makes room for it" {
  var garage = garage_with(32)
  garage.arrive("A", car(:l1))
  expect garage.sends() == "A=32"
  garage.answer("A")
  garage.arrive("B", car(:l1))
  expect garage.sends() == "A=16"
  expect garage.sends() == ""
  expect garage.committed() == Currents { l1: 32 }
  garage.answer("A")
  expect garage.sends() == "B=16"
}

test "an increase on another phase doesn't wait" {
  var garage = garage_with(32)
  garage.arrive("A", car(:l1))
  expect garage.sends() == "A=32"
  garage.arrive("B", car(:l1))
  garage.arrive("C", car(:l2))
  expect garage.sends() == "A=16 C=32"
}

test "a three-phase car waits for every phase, and keeps its room on those that are ready" {
  var garage = garage_with(30)
  garage.arrive("A", car(:l1))
  garage.arrive("B", car(:l2))
  garage.arrive("C", car(:l2))
  expect garage.sends() == "A=30 B=15 C=15"
  garage.depart("B")
  garage.depart("C")
  garage.arrive("D", car(:three_phase))
  garage.arrive("E", car(:l2))
  expect garage.sends() == "A=15 B=0 C=0"
  garage.answer("B")
  expect garage.sends() == ""
  garage.answer("A")
  expect garage.sends() == "D=15"
  garage.answer("C")
  expect garage.sends() == "E=15"
}

test "a departure frees its current once the charger has stopped" {
  var garage = garage_with(32)
  garage.arrive("A", car(:l1))
  garage.arrive("B", car(:l1))
  expect garage.sends() == "A=16 B=16"
  garage.depart("A")
  expect garage.sends() == "A=0"
  garage.answer("A")
  expect garage.sends() == "B=32"
  expect garage.line.size == 1
}

test "the next car at a charger gets a command of its own, and the old limit still counts" {
  var garage = garage_with(32)
  garage.arrive("A", car(:l1))
  expect garage.sends() == "A=32"
  garage.depart("A")
  garage.arrive("A", car(:l2))
  garage.arrive("B", car(:l1))
  expect garage.sends() == "A=32"
  expect garage.committed() == Currents { l1: 32, l2: 32 }
  garage.answer("A")
  expect garage.sends() == "B=32"
}

test "a charger takes one car at a time" {
  var garage = garage_with(32)
  expect garage.depart("A") fails :no_car
  garage.arrive("A", car(:l1))
  expect garage.arrive("A", car(:l2)) fails :occupied
  expect garage.car_at("A") == car(:l1)
  garage.depart("A")
  expect garage.depart("A") fails :no_car
}
