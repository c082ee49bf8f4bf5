// Runs a Garage against pretend chargers, and judges it only by what those chargers offer.
import random
import ./garage { Car, Command, Currents, Garage, Timing, Wiring }

const names: List<Text> = ["A", "B", "C", "D", "E", "F"]
const turn = 10m

data Message { due: Duration, command: Command, is_answer: Bool }

// Each charger's messages take its own time. On a faulty network, they're also lost, repeated and
// reordered.
type World {
  garage: Garage,
  supply: List<Int>,
  rng: random.Rng,
  delays: Map<Text, Duration>,
  is_faulty: Bool = false,
  now: Duration = 0s,
  cars: Map<Text, Car> = Map(),
  obeying: Map<Text, Command> = Map(),
  in_flight: List<Message> = [],
  time_charged: Map<Text, Duration> = Map(),
}

fn phases(wiring: Wiring) -> List<Int> {
  if wiring is :three_phase { [0, 1, 2] } else { [Int(wiring)] }
}

fn World.new(seed: Int, longest_delay: Duration) -> World {
  var rng = random.new(seed)
  supply = List.filled_by(3, _ => 8 + rng.below(30))
  delays = Map.of(names, name => (name, 1s * rng.below(longest_delay.seconds() + 1)))
  garage = Garage(Currents { l1: supply[0], l2: supply[1], l3: supply[2] }, Timing { turn })
  World { garage, supply, rng, delays }
}

fn World.amps(self, name: Str) -> Int { @obeying.get(name)?.amps else 0 }

fn World.load(self, phase: Int) -> Int {
  @obeying.values().sum(command => if phases(command.wiring).has(phase) { command.amps } else { 0 })
}

fn World.post(edit self, command: Command, is_answer: Bool) {
  copies = if @is_faulty { @rng.below(3) } else { 1 }
  for _ in 0..copies {
    delay = @delays[command.charger] + if @is_faulty { 1s * @rng.below(90) } else { 0s }
    @in_flight.push(Message { due: @now + delay, command, is_answer })
  }
}

fn World.decide(edit self) {
  for command in @garage.decide(@now).commands {
    if command.amps > 0 {
      car = @cars[command.charger]
      expect command.wiring == car.wiring and car.minimum <= command.amps <= car.maximum
    }

    @post(command, is_answer: false)
  }

  expect (@garage.next_deadline() else @now + 1s) > @now
}

fn World.deliver(edit self, message: Message) {
  command = message.command
  if message.is_answer {
    _ = @garage.acknowledge(command.charger, command.number)
    @decide()
  } else if command.number >= (@obeying.get(command.charger)?.number else 0) {
    @obeying[command.charger] = command
    for phase in 0..3 { expect @load(phase) <= @supply[phase] }
    @post(command, is_answer: true)
  }
}

// The garage is only woken by an answer or by its own deadline.
fn World.run_for(edit self, span: Duration) {
  end = @now + span
  loop {
    first = @in_flight.find_min_by(message => message.due)
    message_due = if first is some(at) {
      @in_flight[at].due
    } else {
      Duration.from_seconds(1 << 40)
    }

    deadline = @garage.next_deadline() else message_due
    next = min(end, min(message_due, deadline))
    for name in names {
      if @amps(name) > 0 { @time_charged.get_or_insert(name, 0s) += next - @now }
    }

    @now = next
    if first is some(at) and message_due == next {
      @deliver(@in_flight.remove(at))
    } else if deadline == next {
      @decide()
    } else {
      return
    }
  }
}

// A car leaves this charger if there's one there, and otherwise one arrives.
fn World.toggle(edit self, name: Str) {
  if @cars.swap_remove(name) is none {
    minimum = 6 + @rng.below(8)
    car = Car { wiring: Wiring.all[@rng.below(4)], minimum, maximum: minimum + @rng.below(20) }
    @cars[name] = car
    @garage.arrive(name, car)
  } else {
    @garage.depart(name)
  }

  @decide()
}

fn World.churn(edit self, among: [Text], span: Duration, longest_gap: Duration) {
  end = @now + span
  while @now < end {
    @toggle(among[@rng.below(among.size)])
    @run_for(1s * @rng.below(longest_gap.seconds() + 1))
  }
}

// Each of these cars that the supply could charge has charged for half a turn or more.
fn World.expect_turns(self, among: [Text]) {
  for name, car in @cars {
    if among.has(name) and phases(car.wiring).all(phase => car.minimum <= @supply[phase]) {
      expect (@time_charged.get(name) else 0s) >= turn / 2
    }
  }
}

// Runs `round` several times over, and expects each of these cars to have a turn in every one.
fn World.expect_turns_to_keep_coming(edit self, among: [Text], round: fn(edit World)) {
  for _ in 0..4 {
    @time_charged.clear()
    round(edit self)
    @expect_turns(among)
  }
}

// No car could be started or given another amp, and empty chargers offer nothing.
fn World.expect_nothing_idle(self) {
  for name in names {
    amps = @amps(name)
    car = @cars.get(name) else {
      expect amps == 0
      continue
    }

    more = if amps == 0 { car.minimum } else { 1 }
    expect amps == car.maximum
      or phases(car.wiring).any(phase => @load(phase) + more > @supply[phase])
  }
}

test "a faulty network overloads no phase, and all is well once it's mended" (seed: u32) {
  var world = World(seed, 5s)
  world.is_faulty = true
  world.churn(names, 40m, 2m)
  world.is_faulty = false
  world.run_for(5m)

  world.time_charged.clear()
  world.run_for(turn * (names.size + 1))
  world.expect_turns(names)

  while not world.in_flight.is_empty() { world.run_for(1s) }
  world.expect_nothing_idle()
  committed = world.garage.committed()
  expect [committed.l1, committed.l2, committed.l3] == [world.load(0), world.load(1), world.load(2)]
}

test "turns keep coming in a garage where nothing else happens" (seed: u32) {
  var world = World(seed, 5s)
  for name in names { world.toggle(name) }
  world.expect_turns_to_keep_coming(names, (edit same) => same.run_for(turn * names.size))
}

test "cars that stay keep having turns, however busily others come and go" (seed: u32) {
  var world = World(seed, 5s)
  for name in names { world.toggle(name) }
  world.expect_turns_to_keep_coming(names[..3], (edit same) => {
    same.churn(names[3..], turn * names.size, 30s)
  })
}

fn expect_turns_with_slow_chargers(seed: Int) {
  var world = World(seed, 60s)
  for name in names { world.toggle(name) }
  world.expect_turns_to_keep_coming(names, (edit same) => same.run_for(turn * 2 * names.size))
}

test "chargers that are slower than the timeout keep no car from its turns" (seed: u32) {
  expect_turns_with_slow_chargers(seed)
}

// With this seed, a car never charged while slow chargers counted as silent at every command.
test "slow chargers don't keep passing around the room that a larger car needs" {
  expect_turns_with_slow_chargers(18)
}
