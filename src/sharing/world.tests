// A Garage with pretend chargers, for simulation.tests. At every step, it checks that no phase is
// overloaded and that no limit is out of range.
import random
import ./dealing { dealt, phases }
import ./garage { Car, Command, Currents, Garage, Timing, Wiring }

pub const names: List<Text> = ["A", "B", "C", "D", "E", "F"]
pub const turn = 10m

pub data Message { due: Duration, command: Command, is_answer: Bool }

// Each charger's messages take its own time. On a faulty network, they're also lost, repeated and
// reordered. A charger that's cut off keeps its limit, and no message gets to it or from it.
pub data World {
  garage: Garage,
  supply: List<Int>,
  // The most that each phase may carry: its limit, or what's left of a higher load since a drop.
  ceiling: List<Int>,
  rng: random.Rng,
  delays: Map<Text, Duration>,
  is_faulty: Bool = false,
  cut_off: Set<Text> = Set(),
  now: Duration = 0s,
  cars: Map<Text, Car> = Map(),
  obeying: Map<Text, Command> = Map(),
  // What each charger has been sent, from the latest command whose answer got back.
  may_obey: Map<Text, List<Command>> = Map(),
  // The chargers whose latest command hasn't been answered, and since when they've owed an answer.
  owing_since: Map<Text, Duration> = Map(),
  in_flight: List<Message> = [],
  time_charged: Map<Text, Duration> = Map(),
}

pub fn World.new(seed: Int, longest_delay: Duration) -> World {
  var rng = random.new(seed)
  supply = List.filled_by(3, _ => 8 + rng.below(30))
  delays = Map.of(names, name => (name, 1s * rng.below(longest_delay.seconds() + 1)))
  garage = Garage(Currents { l1: supply[0], l2: supply[1], l3: supply[2] }, Timing { turn })
  World { garage, supply, ceiling: supply, rng, delays }
}

// ---- What the chargers offer, and may be offering ----

pub fn World.amps(self, name: Str) -> Int { @obeying.get(name)?.amps else 0 }

pub fn World.load(self, phase: Int) -> Int {
  @obeying.values().sum(command => if phases(command.wiring).has(phase) { command.amps } else { 0 })
}

// The most that these chargers may be using on a phase.
pub fn World.counted(self, chargers: [Text], phase: Int) -> Int {
  chargers.sum(name => {
    sent = @may_obey.get(name) else return 0
    on_phase = sent.filter(command => phases(command.wiring).has(phase))
    on_phase.map(command => command.amps).max() else 0
  })
}

pub fn World.excess(self) -> List<Int> {
  excess = @garage.excess()
  [excess.l1, excess.l2, excess.l3]
}

fn World.is_dead(self, name: Str) -> Bool { @cut_off.has(name) and @owing_since.has(name) }

// The supply, less the most that each dead charger may be using, or nothing if that's more.
fn World.room(self) -> List<Int> {
  dead = @may_obey.keys().filter(name => @is_dead(name))
  List.filled_by(3, phase => max(@supply[phase] - @counted(dead, phase), 0))
}

// How much longer each car has charged than each one that has its phases and its minimum.
pub fn World.gaps(self, among: [Text] = names) -> List<Duration> {
  var gaps = List<Duration>()
  for name, car in @cars {
    for other, like in @cars {
      if not among.has(name) or not among.has(other) { continue }
      if car.wiring == like.wiring and car.minimum == like.minimum {
        gaps.push((@time_charged.get(name) else 0s) - (@time_charged.get(other) else 0s))
      }
    }
  }

  gaps
}

// ---- Messages and time ----

fn World.post(edit self, command: Command, is_answer: Bool) {
  if @cut_off.has(command.charger) { return }
  copies = if @is_faulty { @rng.below(3) } else { 1 }
  for _ in 0..copies {
    delay = @delays[command.charger] + if @is_faulty { 1s * @rng.below(90) } else { 0s }
    @in_flight.push(Message { due: @now + delay, command, is_answer })
  }
}

fn World.decide(edit self) {
  for command in @garage.decide(@now).commands {
    if command.amps > 0 {
      car = @cars[command.charger]
      expect command.wiring == car.wiring and car.minimum <= command.amps <= car.maximum
    }

    @may_obey.get_or_insert(command.charger, []).push_unique(command)
    _ = @owing_since.get_or_insert(command.charger, @now)
    @post(command, is_answer: false)
  }

  expect (@garage.next_deadline() else @now + 1s) > @now
}

fn World.deliver(edit self, message: Message) {
  command = message.command
  if message.is_answer {
    edit sent = @may_obey[command.charger]
    sent.retain(other => other.number >= command.number)
    if sent == [command] { _ = @owing_since.swap_remove(command.charger) }
    _ = @garage.acknowledge(command.charger, command.number)
    if @ceiling != @supply { @reset_ceiling() }
    @decide()
    expect @excess() == List.filled_by(3, phase => @ceiling[phase] - @supply[phase])
  } else if command.number >= (@obeying.get(command.charger)?.number else 0) {
    @obeying[command.charger] = command
    for phase in 0..3 { expect @load(phase) <= @ceiling[phase] }
    @post(command, is_answer: true)
  }
}

fn World.reset_ceiling(edit self) {
  @ceiling = List.filled_by(3, phase => max(@supply[phase], @counted(@may_obey.keys(), phase)))
}

// The garage is only woken by an answer or by its own deadline.
pub fn World.run_for(edit self, span: Duration) {
  end = @now + span
  loop {
    first = @in_flight.find_min_by(message => message.due)
    message_due = if first is some(at) {
      @in_flight[at].due
    } else {
      Duration.from_seconds(1 << 40)
    }

    deadline = @garage.next_deadline() else message_due
    next = min(end, min(message_due, deadline))
    for name in names {
      if @amps(name) > 0 { @time_charged.get_or_insert(name, 0s) += next - @now }
    }

    @now = next
    if first is some(at) and message_due == next {
      @deliver(@in_flight.remove(at))
    } else if deadline == next {
      @decide()
    } else {
      return
    }
  }
}

pub fn World.settle(edit self) {
  while not @in_flight.is_empty() { @run_for(1s) }
}

// ---- What happens in the garage ----

pub fn World.arrive(edit self, name: Str, car: Car) {
  @cars[name] = car
  @garage.arrive(name, car)
  @decide()
}

// A car leaves this charger if there's one there, and otherwise one arrives.
pub fn World.toggle(edit self, name: Str) {
  if @cars.swap_remove(name) is none {
    minimum = 6 + @rng.below(8)
    car = Car { wiring: Wiring.all[@rng.below(4)], minimum, maximum: minimum + @rng.below(20) }
    @arrive(name, car)
  } else {
    @garage.depart(name)
    @decide()
  }
}

// Fills the empty chargers with cars of these kinds, whose maximums differ.
pub fn World.fill(edit self, kinds: [(Wiring, Int)]) {
  for name in names.filter(name => not @cars.has(name)) {
    (wiring, minimum) = kinds[@rng.below(kinds.size)]
    @arrive(name, Car { wiring, minimum, maximum: minimum + @rng.below(20) })
  }
}

pub fn World.churn(edit self, among: [Text], span: Duration, longest_gap: Duration) {
  end = @now + span
  while @now < end {
    @toggle(among[@rng.below(among.size)])
    @run_for(1s * @rng.below(longest_gap.seconds() + 1))
  }
}

pub fn World.set_range(edit self, name: Str, minimum: Int, maximum: Int) {
  edit car = @cars.get(name) else return
  car = Car { wiring: car.wiring, minimum, maximum }
  line = @garage.status().map(status => status.charger)
  @garage.set_range(name, minimum, maximum)
  expect @garage.status().map(status => status.charger) == line
  @decide()
}

// Some of these minimums are more than the supply.
pub fn World.change_ranges(edit self, among: [Text], span: Duration, longest_gap: Duration) {
  end = @now + span
  while @now < end {
    minimum = 6 + @rng.below(20)
    @set_range(among[@rng.below(among.size)], minimum, minimum + @rng.below(10))
    @run_for(1s * @rng.below(longest_gap.seconds() + 1))
  }
}

pub fn World.set_supply(edit self, supply: [Int]) {
  @supply = copy supply
  @reset_ceiling()
  @garage.set_supply(Currents { l1: supply[0], l2: supply[1], l3: supply[2] })
  @decide()
}

pub fn World.random_supply(edit self) -> List<Int> { List.filled_by(3, _ => @rng.below(38)) }

// A few limits, each of which lasts for a multiple of `shortest`. The first is the present one.
pub fn World.random_meter(
  edit self,
  shortest: Duration,
  most_times: Int = 10,
) -> List<(List<Int>, Duration)> {
  first = copy @supply
  supplies = [first] + List.filled_by(1 + @rng.below(3), _ => @random_supply())
  supplies.map(supply => (supply, shortest * (1 + @rng.below(most_times))))
}

pub fn World.random_kinds(edit self) -> List<(Wiring, Int)> {
  List.filled_by(1 + @rng.below(3), _ => (Wiring.all[@rng.below(4)], 6 + @rng.below(8)))
}

// ---- What has to come of it ----

// No car could be started or given another amp, and empty chargers offer nothing.
pub fn World.expect_nothing_idle(self) {
  for name in names {
    amps = @amps(name)
    car = @cars.get(name) else {
      expect amps == 0
      continue
    }

    more = if amps == 0 { car.minimum } else { 1 }
    expect amps == car.maximum
      or phases(car.wiring).any(phase => @load(phase) + more > @supply[phase])
  }
}

// Unless a charger has been dead for less than `grace`, each dead one is reported, and the others
// offer exactly their shares of what's left. Only the order of the line is taken from the garage.
pub fn World.expect_shares(self, grace: Duration) {
  if @owing_since.any((_, since) => @now - since < grace) { return }
  line = @garage.status()
  for status in line { expect status.is_silent == @is_dead(status.charger) }
  sharing = line.map(status => status.charger).filter(name => not @is_dead(name))
  expect sharing.sorted() == @cars.keys().filter(name => not @is_dead(name)).sorted()
  expect sharing.map(name => @amps(name)) == dealt(@room(), sharing.map(name => @cars[name]))
}

// Cars come and go, at the dead chargers too, and then those that are left take turns.
pub fn World.expect_sharing_around(edit self, dead: [Text], grace: Duration) {
  @cut_off = Set.of(dead)
  for _ in 0..60 {
    if @rng.below(8) == 0 { @toggle(names[@rng.below(names.size)]) }
    @run_for(1m)
    @settle()
    @expect_shares(grace)
  }

  living = names.filter(name => not dead.has(name))
  @expect_turns_to_keep_coming(living, (edit same) => same.run_for(turn * names.size))
}

// Each of these cars that there's room for has charged for half a turn or more.
pub fn World.expect_turns(self, among: [Text]) {
  room = @room()
  for name, car in @cars {
    if among.has(name) and phases(car.wiring).all(phase => car.minimum <= room[phase]) {
      expect (@time_charged.get(name) else 0s) >= turn / 2
    }
  }
}

// Runs `round` several times over, and expects each of these cars to have a turn in every one.
pub fn World.expect_turns_to_keep_coming(edit self, among: [Text], round: fn(edit World)) {
  for _ in 0..4 {
    @time_charged.clear()
    round(edit self)
    @expect_turns(among)
  }
}

// The meter goes through the same few limits again and again, each for its own time. The first is
// the world's own supply. Each car that this has room for has to be offered current in every round.
pub fn World.expect_turns_with_meter(edit self, shortest: Duration) {
  for name in names { @toggle(name) }
  meter = @random_meter(shortest, most_times: 3)
  (first, first_lasts) = meter[0]
  for _ in 0..3 {
    @time_charged.clear()
    end = @now + max(turn, first_lasts) * 2 * names.size * meter.size
    while @now < end {
      for (supply, lasts) in meter {
        @set_supply(supply)
        @run_for(lasts)
      }
    }

    for name, car in @cars {
      if phases(car.wiring).all(phase => car.minimum <= first[phase]) {
        expect (@time_charged.get(name) else 0s) > 0s
      }
    }
  }
}

// No gap may grow by more than three turns, from any earlier time.
pub fn World.expect_level(self, edit lowest: List<Duration>, among: [Text] = names) {
  for at, gap in @gaps(among) {
    lowest[at] = min(lowest[at], gap)
    expect gap - lowest[at] <= turn * 3
  }
}

// Goes round the meter's limits.
pub fn World.expect_even_charging(edit self, meter: [(List<Int>, Duration)], span: Duration) {
  var lowest = @gaps()
  end = @now + span
  while @now < end {
    for (supply, lasts) in meter {
      @set_supply(supply)
      change = @now + lasts
      while @now < change {
        @run_for(min(change - @now, turn / 4))
        @expect_level(edit lowest)
      }
    }
  }
}
