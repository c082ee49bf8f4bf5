// Shares a three-phase supply among charging cars.
//
// Tell a Garage what has happened, with `arrive`, `depart` and `acknowledge`. Then call `decide`,
// and send the commands that it returns.
pub module

import ./bay { Bay, suits }
import ./current
import ./ledger { Ledger }
import ./shares { Share }

pub type Phase = current.Phase

pub type Amps = current.Amps
pub type Car = current.Car
pub type Currents = current.Currents
pub type Wiring = current.Wiring
pub type Command = ledger.Command

// A call that fails with one of these has changed nothing.
pub table Refusal | message: Str {
  occupied        | "that charger already has a car"
  no_car          | "that charger has no car"
}

pub data Decision { commands: List<Command> }

pub type Garage {
  ledger: Ledger,
  // Those at the front have the first call on the supply.
  line: List<Bay> = [],
}

// Every charger is taken to offer nothing until it's sent a limit.
pub fn Garage.new(supply: Currents) -> Garage { Garage { ledger: Ledger(supply) } }

// The car joins the back of the line.
pub fn Garage.arrive(edit self, charger: Str, car: Car) fails Refusal {
  if @car_at(charger) is not none { fail Refusal.occupied }
  var bay = if @place_of(charger) is some(place) { @line.remove(place) } else { Bay(charger) }
  bay.plug_in(car)
  @line.push(bay)
}

// The charger is told to stop, and its current is freed once it acknowledges that.
pub fn Garage.depart(edit self, charger: Str) fails Refusal {
  place = @place_of(charger) else fail Refusal.no_car
  if @line[place].car is none { fail Refusal.no_car }
  @line[place].unplug(edit @ledger)
}

// Call this once the charger is keeping to the command with this number. Returns false, and changes
// nothing, if the charger has acknowledged a later command, or was never sent this one.
pub fn Garage.acknowledge(edit self, charger: Str, number: Int) -> Bool {
  if not @ledger.acknowledge(charger, number) { return false }
  if @place_of(charger) is some(place) { @line[place].note_answer(number) }
  true
}

pub fn Garage.decide(edit self) -> Decision {
  // Whatever is sent is nothing, or else within the range of the car that's there now.
  claim all_suit(result.commands, @line)

  @line.retain(bay => not bay.is_finished())
  @move_toward_shares()
  Decision { commands: dispatch(edit @line) }
}

spec fn all_suit(commands: [Command], line: [Bay]) -> Bool {
  every command in commands {
    any bay in line { bay.charger == command.charger and suits(command, bay.car) }
  }
}

pub fn Garage.car_at(self, charger: Str) -> Car? { @line[try @place_of(charger)].car }

// What each phase would carry if every charger drew the most that it may be allowed.
pub fn Garage.committed(self) -> Currents {
  claim result.fits_in(@ledger.supply)

  @ledger.supply.minus(@ledger.free)
}

fn Garage.place_of(self, charger: Str) -> Size? { @line.find_where(bay => bay.charger == charger) }

// A reduction needs no room, so it always goes out at once. An increase goes out whole, or waits.
fn Garage.move_toward_shares(edit self) {
  var places = List<Size>(), cars = List<Car>()
  for place, bay in @line {
    invariant are_at(cars, places, @line)

    if bay.car is some(car) {
      places.push(place)
      cars.push(car)
    }
  }

  var open = @ledger.free
  for index, share in shares.divide(@ledger.supply, cars) {
    invariant are_at(cars, places, @line)
    invariant open.fits_in(@ledger.free)

    edit bay = @line[places[index]]
    need = @ledger.need(bay.charger, share.car.wiring, share.amps)
    if share.amps != bay.limit() and need.fits_in(open) {
      bay.set_limit(edit @ledger, share.car, share.amps)
    }

    // An increase that waits keeps its room too, or those behind it could keep taking that first.
    open = open.above(need)
  }
}

spec fn are_at(cars: [Car], places: [Size], line: [Bay]) -> Bool {
  cars.size == places.size
    and every index, place in places { place < line.size and line[place].car == cars[index] }
}

fn dispatch(edit line: List<Bay>) -> List<Command> {
  claim all_suit(result, line)

  var commands = List<Command>()
  for edit bay in line {
    if bay.dispatch() is some(command) { commands.push(command) }
  }

  commands
}
