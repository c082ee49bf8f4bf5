// Makes calls in any order, sensible or not, and compares the Garage with plain records of the cars
// that are there and the commands that have been sent.
import ./dealing { phases }
import ./garage { Car, Command, Currents, Garage, Timing, Wiring }

// There are few of each, so that calls often name the same charger or command.
type Charger = a | b | c
type Number = Int where 0 <= it <= 12
type Minutes = Int where 0 <= it <= 6
type Minimum = Int where 6 <= it <= 12
type Spare = Int where 0 <= it <= 8
type Limit = Int where 0 <= it <= 24

type Call =
  | arrive(Charger, Wiring, Minimum)
  | depart(Charger)
  | set_range(Charger, Minimum, Spare)
  | answer(Charger)
  | acknowledge(Charger, Number)
  | decide(Minutes)
  | set_supply(Limit, Limit, Limit)

fn currents(amps: [Int]) -> Currents { Currents { l1: amps[0], l2: amps[1], l3: amps[2] } }

const first_supply: List<Int> = [20, 16, 11]

type Records {
  garage: Garage = Garage(currents(first_supply), Timing { turn: 5m }),
  supply: List<Int> = first_supply,
  now: Duration = 0s,
  cars: Map<Text, Car> = Map(),
  // What each charger has been sent, from the latest command that it has acknowledged.
  may_obey: List<Command> = [],
}

fn Records.make(edit self, call: Call) {
  match call {
    :arrive(charger, wiring, minimum) => {
      @arrive(charger.name, Car { wiring, minimum, maximum: 14 })
    }
    :depart(charger) => @depart(charger.name)
    :set_range(charger, minimum, spare) => @set_range(charger.name, minimum, minimum + spare)
    :answer(charger) => if @may_obey.last_where(sent => sent.charger == charger.name)
        is some(last) {
      @acknowledge(charger.name, last.number)
    }
    :acknowledge(charger, number) => @acknowledge(charger.name, number)
    :decide(minutes) => @decide(@now + 1m * minutes)
    :set_supply(l1, l2, l3) => {
      @supply = [l1, l2, l3]
      @garage.set_supply(currents(@supply))
    }
  }
}

fn Records.arrive(edit self, charger: Str, car: Car) {
  if @cars.has(charger) {
    expect @garage.arrive(charger, car) fails :occupied
    return
  }

  @garage.arrive(charger, car)
  @cars[charger] = car
  expect @garage.status().last()?.charger == charger
}

fn Records.depart(edit self, charger: Str) {
  if @cars.swap_remove(charger) is none {
    expect @garage.depart(charger) fails :no_car
  } else {
    @garage.depart(charger)
  }
}

fn Records.set_range(edit self, charger: Str, minimum: Int, maximum: Int) {
  before = @garage.status().map(status => (status.charger, status.limit))
  if @cars.get(charger) is some(car) {
    @garage.set_range(charger, minimum, maximum)
    @cars[charger] = Car { wiring: car.wiring, minimum, maximum }
  } else {
    expect @garage.set_range(charger, minimum, maximum) fails :no_car
  }

  expect @garage.status().map(status => (status.charger, status.limit)) == before
}

fn Records.acknowledge(edit self, charger: Str, number: Int) {
  was_sent = @may_obey.any(sent => sent.charger == charger and sent.number == number)
  expect @garage.acknowledge(charger, number) == was_sent
  if was_sent {
    @may_obey.retain(sent => sent.charger != charger or sent.number >= number)
  }
}

fn Records.decide(edit self, now: Duration) {
  @now = now
  before = @garage.status()
  for command in @garage.decide(now).commands {
    if before.any(status => status.charger == command.charger and status.limit < command.amps) {
      expect phases(command.wiring).all(phase => @excess(phase) == 0)
    }

    if command.amps > 0 {
      car = @cars[command.charger]
      expect command.wiring == car.wiring and car.minimum <= command.amps <= car.maximum
    }

    @may_obey.push_unique(command)
  }

  // No charger is left with a limit from an earlier range.
  for charger, car in @cars {
    amps = @may_obey.last_where(sent => sent.charger == charger)?.amps else 0
    expect amps == 0 or car.minimum <= amps <= car.maximum
  }
}

fn Records.peak(self, charger: Str, phase: Int) -> Int {
  on_phase = @may_obey.filter(sent => sent.charger == charger and phases(sent.wiring).has(phase))
  on_phase.map(sent => sent.amps).max() else 0
}

fn Records.total(self, phase: Int) -> Int { Charger.all.sum(charger => @peak(charger.name, phase)) }

fn Records.excess(self, phase: Int) -> Int { max(@total(phase) - @supply[phase], 0) }

fn Records.expect_agreement(self) {
  for charger in Charger.all {
    expect @garage.car_at(charger.name) == @cars.get(charger.name)
    expect @garage.status().count(status => status.charger == charger.name) <= 1
  }

  expect @garage.supply() == currents(@supply)
  expect @garage.committed() == currents(List.filled_by(3, phase => @total(phase)))
  expect @garage.excess() == currents(List.filled_by(3, phase => @excess(phase)))
}

test "whatever is called, a charger counts at the most that it may be obeying" (calls: List<Call>) {
  var records = Records {}
  for call in calls {
    before = copy records
    records.make(call)
    records.expect_agreement()
    for phase in 0..3 {
      drop = max(before.supply[phase] - records.supply[phase], 0)
      expect records.excess(phase) <= before.excess(phase) + drop
    }
  }
}
