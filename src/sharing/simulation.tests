// Runs a Garage against pretend chargers, and judges it only by what those chargers offer.
import random
import ./dealing { dealt, phases }
import ./garage { Car, Command, Currents, Garage, Timing, Wiring }

const names: List<Text> = ["A", "B", "C", "D", "E", "F"]
const turn = 10m

data Message { due: Duration, command: Command, is_answer: Bool }

// Each charger's messages take its own time. On a faulty network, they're also lost, repeated and
// reordered. A charger that's cut off keeps its limit, and no message gets to it or from it.
type World {
  garage: Garage,
  supply: List<Int>,
  // The most that each phase may carry: its limit, or what's left of a higher load since a drop.
  ceiling: List<Int>,
  rng: random.Rng,
  delays: Map<Text, Duration>,
  is_faulty: Bool = false,
  cut_off: Set<Text> = Set(),
  now: Duration = 0s,
  cars: Map<Text, Car> = Map(),
  obeying: Map<Text, Command> = Map(),
  // What each charger has been sent, from the latest command whose answer got back.
  may_obey: Map<Text, List<Command>> = Map(),
  // The chargers whose latest command hasn't been answered, and since when they've owed an answer.
  owing_since: Map<Text, Duration> = Map(),
  in_flight: List<Message> = [],
  time_charged: Map<Text, Duration> = Map(),
}

fn World.new(seed: Int, longest_delay: Duration) -> World {
  var rng = random.new(seed)
  supply = List.filled_by(3, _ => 8 + rng.below(30))
  delays = Map.of(names, name => (name, 1s * rng.below(longest_delay.seconds() + 1)))
  garage = Garage(Currents { l1: supply[0], l2: supply[1], l3: supply[2] }, Timing { turn })
  World { garage, supply, ceiling: supply, rng, delays }
}

fn World.amps(self, name: Str) -> Int { @obeying.get(name)?.amps else 0 }

fn World.load(self, phase: Int) -> Int {
  @obeying.values().sum(command => if phases(command.wiring).has(phase) { command.amps } else { 0 })
}

// The most that these chargers may be using on a phase.
fn World.counted(self, chargers: [Text], phase: Int) -> Int {
  chargers.sum(name => {
    sent = @may_obey.get(name) else return 0
    on_phase = sent.filter(command => phases(command.wiring).has(phase))
    on_phase.map(command => command.amps).max() else 0
  })
}

fn World.post(edit self, command: Command, is_answer: Bool) {
  if @cut_off.has(command.charger) { return }
  copies = if @is_faulty { @rng.below(3) } else { 1 }
  for _ in 0..copies {
    delay = @delays[command.charger] + if @is_faulty { 1s * @rng.below(90) } else { 0s }
    @in_flight.push(Message { due: @now + delay, command, is_answer })
  }
}

fn World.decide(edit self) {
  for command in @garage.decide(@now).commands {
    if command.amps > 0 {
      car = @cars[command.charger]
      expect command.wiring == car.wiring and car.minimum <= command.amps <= car.maximum
    }

    @may_obey.get_or_insert(command.charger, []).push_unique(command)
    _ = @owing_since.get_or_insert(command.charger, @now)
    @post(command, is_answer: false)
  }

  expect (@garage.next_deadline() else @now + 1s) > @now
}

fn World.set_supply(edit self, supply: [Int]) {
  @supply = copy supply
  @reset_ceiling()
  @garage.set_supply(Currents { l1: supply[0], l2: supply[1], l3: supply[2] })
  @decide()
}

fn World.reset_ceiling(edit self) {
  @ceiling = List.filled_by(3, phase => max(@supply[phase], @counted(@may_obey.keys(), phase)))
}

fn World.excess(self) -> List<Int> {
  excess = @garage.excess()
  [excess.l1, excess.l2, excess.l3]
}

fn World.deliver(edit self, message: Message) {
  command = message.command
  if message.is_answer {
    edit sent = @may_obey[command.charger]
    sent.retain(other => other.number >= command.number)
    if sent == [command] { _ = @owing_since.swap_remove(command.charger) }
    _ = @garage.acknowledge(command.charger, command.number)
    if @ceiling != @supply { @reset_ceiling() }
    @decide()
    expect @excess() == List.filled_by(3, phase => @ceiling[phase] - @supply[phase])
  } else if command.number >= (@obeying.get(command.charger)?.number else 0) {
    @obeying[command.charger] = command
    for phase in 0..3 { expect @load(phase) <= @ceiling[phase] }
    @post(command, is_answer: true)
  }
}

// The garage is only woken by an answer or by its own deadline.
fn World.run_for(edit self, span: Duration) {
  end = @now + span
  loop {
    first = @in_flight.find_min_by(message => message.due)
    message_due = if first is some(at) {
      @in_flight[at].due
    } else {
      Duration.from_seconds(1 << 40)
    }

    deadline = @garage.next_deadline() else message_due
    next = min(end, min(message_due, deadline))
    for name in names {
      if @amps(name) > 0 { @time_charged.get_or_insert(name, 0s) += next - @now }
    }

    @now = next
    if first is some(at) and message_due == next {
      @deliver(@in_flight.remove(at))
    } else if deadline == next {
      @decide()
    } else {
      return
    }
  }
}

fn World.settle(edit self) {
  while not @in_flight.is_empty() { @run_for(1s) }
}

fn World.arrive(edit self, name: Str, car: Car) {
  @cars[name] = car
  @garage.arrive(name, car)
  @decide()
}

// A car leaves this charger if there's one there, and otherwise one arrives.
fn World.toggle(edit self, name: Str) {
  if @cars.swap_remove(name) is none {
    minimum = 6 + @rng.below(8)
    car = Car { wiring: Wiring.all[@rng.below(4)], minimum, maximum: minimum + @rng.below(20) }
    @arrive(name, car)
  } else {
    @garage.depart(name)
    @decide()
  }
}

fn World.churn(edit self, among: [Text], span: Duration, longest_gap: Duration) {
  end = @now + span
  while @now < end {
    @toggle(among[@rng.below(among.size)])
    @run_for(1s * @rng.below(longest_gap.seconds() + 1))
  }
}

fn World.is_dead(self, name: Str) -> Bool { @cut_off.has(name) and @owing_since.has(name) }

// The supply, less the most that each dead charger may be using, or nothing if that's more.
fn World.room(self) -> List<Int> {
  dead = @may_obey.keys().filter(name => @is_dead(name))
  List.filled_by(3, phase => max(@supply[phase] - @counted(dead, phase), 0))
}

// Each of these cars that there's room for has charged for half a turn or more.
fn World.expect_turns(self, among: [Text]) {
  room = @room()
  for name, car in @cars {
    if among.has(name) and phases(car.wiring).all(phase => car.minimum <= room[phase]) {
      expect (@time_charged.get(name) else 0s) >= turn / 2
    }
  }
}

// Runs `round` several times over, and expects each of these cars to have a turn in every one.
fn World.expect_turns_to_keep_coming(edit self, among: [Text], round: fn(edit World)) {
  for _ in 0..4 {
    @time_charged.clear()
    round(edit self)
    @expect_turns(among)
  }
}

// No car could be started or given another amp, and empty chargers offer nothing.
fn World.expect_nothing_idle(self) {
  for name in names {
    amps = @amps(name)
    car = @cars.get(name) else {
      expect amps == 0
      continue
    }

    more = if amps == 0 { car.minimum } else { 1 }
    expect amps == car.maximum
      or phases(car.wiring).any(phase => @load(phase) + more > @supply[phase])
  }
}

test "a faulty network overloads no phase, and all is well once it's mended" (seed: u32) {
  var world = World(seed, 5s)
  world.is_faulty = true
  world.churn(names, 40m, 2m)
  world.is_faulty = false
  world.run_for(5m)

  world.time_charged.clear()
  world.run_for(turn * (names.size + 1))
  world.expect_turns(names)

  world.settle()
  world.expect_nothing_idle()
  committed = world.garage.committed()
  expect [committed.l1, committed.l2, committed.l3] == [world.load(0), world.load(1), world.load(2)]
}

test "turns keep coming in a garage where nothing else happens" (seed: u32) {
  var world = World(seed, 5s)
  for name in names { world.toggle(name) }
  world.expect_turns_to_keep_coming(names, (edit same) => same.run_for(turn * names.size))
}

test "cars that stay keep having turns, however busily others come and go" (seed: u32) {
  var world = World(seed, 5s)
  for name in names { world.toggle(name) }
  world.expect_turns_to_keep_coming(names[..3], (edit same) => {
    same.churn(names[3..], turn * names.size, 30s)
  })
}

fn expect_turns_with_slow_chargers(seed: Int) {
  var world = World(seed, 60s)
  for name in names { world.toggle(name) }
  world.expect_turns_to_keep_coming(names, (edit same) => same.run_for(turn * 2 * names.size))
}

test "chargers that are slower than the timeout keep no car from its turns" (seed: u32) {
  expect_turns_with_slow_chargers(seed)
}

// With this seed, a car never charged while slow chargers counted as silent at every command.
test "slow chargers don't keep passing around the room that a larger car needs" {
  expect_turns_with_slow_chargers(18)
}

test "turns keep coming if cars come and go faster than the chargers answer" (seed: u32) {
  var world = World(seed, 60s)
  for name in names { world.toggle(name) }
  world.expect_turns_to_keep_coming(names[..3], (edit same) => {
    same.churn(names[3..], turn * 2 * names.size, 30s)
  })
}

// An answer takes up to 14 minutes, which is within the longest timeout.
fn expect_turns_with_slowest_chargers(seed: Int) {
  var world = World(seed, 7m)
  for name in names { world.toggle(name) }
  world.run_for(turn * 4 * names.size)
  world.expect_turns_to_keep_coming(names, (edit same) => same.run_for(turn * 4 * names.size))
}

test "turns keep coming if an answer can take longer than a turn" (seed: u32) {
  expect_turns_with_slowest_chargers(seed)
}

// With this seed, two cars were each raised again before their pauses had been acknowledged, and so
// a third, at the front, never found room.
test "slow chargers don't keep taking back the room that a larger car is waiting for" {
  expect_turns_with_slowest_chargers(949488543)
}

// A message takes this many minutes each way, so an answer comes within the longest timeout.
type Delay = Int where 1 <= it <= 7

// This is the hardest car to find room for, since it needs all of the tightest phase.
test "a large car keeps having turns, while others come and go at slow chargers" (
  seed: u32,
  delay: Delay,
) {
  var world = World(seed, 5s)
  slow = List.filled_by(12, number => "S{number}")
  for name in slow { world.delays[name] = 1m * delay }
  longest_gap = 1m * (1 + world.rng.below(5))
  world.churn(slow, turn * 2, longest_gap)

  tightest = world.supply.min() else panic("a supply has three phases")
  world.arrive("A", Car { wiring: :three_phase, minimum: tightest, maximum: tightest })
  world.expect_turns_to_keep_coming(["A"], (edit same) => {
    same.churn(slow, turn * 3 * slow.size, longest_gap)
  })
}

// Unless a charger has been dead for less than `grace`, each dead one is reported, and the others
// offer exactly their shares of what's left. Only the order of the line is taken from the garage.
fn World.expect_shares(self, grace: Duration) {
  if @owing_since.any((_, since) => @now - since < grace) { return }
  line = @garage.status()
  for status in line { expect status.is_silent == @is_dead(status.charger) }
  sharing = line.map(status => status.charger).filter(name => not @is_dead(name))
  expect sharing.sorted() == @cars.keys().filter(name => not @is_dead(name)).sorted()
  expect sharing.map(name => @amps(name)) == dealt(@room(), sharing.map(name => @cars[name]))
}

// Cars come and go, at the dead chargers too, and then those that are left take turns.
fn World.expect_sharing_around(edit self, dead: [Text], grace: Duration) {
  @cut_off = Set.of(dead)
  for _ in 0..60 {
    if @rng.below(8) == 0 { @toggle(names[@rng.below(names.size)]) }
    @run_for(1m)
    @settle()
    @expect_shares(grace)
  }

  living = names.filter(name => not dead.has(name))
  @expect_turns_to_keep_coming(living, (edit same) => same.run_for(turn * names.size))
}

test "dead chargers cost the others only what they may be using" (seed: u32) {
  var world = World(seed, 5s)
  for name in names { world.toggle(name) }
  world.expect_sharing_around(names[..each(1, 2)], grace: 30s)
}

type Dropouts = Int where 1 <= it <= 12

test "the others share around a charger that dies after dropping out" (
  seed: u32,
  dropouts: Dropouts,
) {
  var world = World(seed, 5s)
  for name in names { world.toggle(name) }
  for _ in 0..dropouts {
    world.cut_off = Set.of(names[..1])
    world.run_for(1m * (1 + world.rng.below(240)))
    world.cut_off = Set()
    world.run_for(2m)
  }

  world.expect_sharing_around(names[..1], grace: 15m)
}

fn World.random_supply(edit self) -> List<Int> { List.filled_by(3, _ => @rng.below(38)) }

test "a faulty network adds to no excess, and all is well once it and the supply settle" (
  seed: u32,
) {
  var world = World(seed, 5s)
  world.is_faulty = true
  for _ in 0..40 {
    world.set_supply(world.random_supply())
    world.churn(names, 1s, 2m)
  }

  world.is_faulty = false
  world.run_for(5m)
  world.settle()
  expect world.excess() == [0, 0, 0]
  world.expect_shares(grace: 0s)
  world.expect_turns_to_keep_coming(names, (edit same) => same.run_for(turn * (names.size + 1)))
}

// A dead charger may only be found out by the second round of reductions, so each can cost a
// timeout.
test "the others soon make up for dead chargers after a drop, whatever time those have earned" (
  seed: u32,
  dropouts: Dropouts,
) {
  var world = World(seed, 5s)
  for name in names { world.toggle(name) }
  dead = names[..each(0, 1, 2)]
  for _ in 0..dropouts {
    world.cut_off = Set.of(dead)
    world.set_supply(world.random_supply())
    world.run_for(20m)
    world.cut_off = Set()
    world.run_for(2m)
  }

  world.cut_off = Set.of(dead)
  world.set_supply(world.random_supply())
  world.run_for(30s * dead.size + 10s)
  for phase, amps in world.excess() {
    expect amps <= max(world.counted(dead, phase) - world.supply[phase], 0)
  }

  world.run_for(30m)
  world.settle()
  world.expect_shares(grace: 15m)
}

// The meter goes through the same few limits again and again, each for its own time. The first is
// the world's own supply. Each car that this has room for has to be offered current in every round.
fn World.expect_turns_with_meter(edit self, shortest: Duration) {
  for name in names { @toggle(name) }
  first = copy @supply
  supplies = [first] + List.filled_by(1 + @rng.below(3), _ => @random_supply())
  spans = supplies.map(_ => shortest * (1 + @rng.below(3)))
  for _ in 0..3 {
    @time_charged.clear()
    end = @now + max(turn, spans[0]) * 2 * names.size * supplies.size
    while @now < end {
      for at, supply in supplies {
        @set_supply(supply)
        @run_for(spans[at])
      }
    }

    for name, car in @cars {
      if phases(car.wiring).all(phase => car.minimum <= first[phase]) {
        expect (@time_charged.get(name) else 0s) > 0s
      }
    }
  }
}

test "turns keep coming, whether the meter moves every few seconds or every hour" (seed: u32) {
  set_time_limit(120s)
  var world = World(seed, 2s)
  world.expect_turns_with_meter(each(10s, 5m, 30m))
}

test "turns keep coming with slow chargers, if the meter leaves them time to answer" (seed: u32) {
  var world = World(seed, 60s)
  world.expect_turns_with_meter(each(5m, 30m))
}

// Every reading has room for all the minimums. An increase ahead may hold the car up for one turn.
test "an arrival starts, though one phase wobbles faster than the chargers answer" (seed: u32) {
  set_time_limit(120s)
  var world = World(seed, 3s)
  var supply = List.filled(3, 24 + world.rng.below(14))
  (phase, high) = (world.rng.below(3), supply[0])
  low = high - 1 - world.rng.below(6)
  world.set_supply(supply)
  for at, wiring in Wiring.all {
    world.arrive(names[at], Car { wiring, minimum: 6 + world.rng.below(3), maximum: 32 })
    end = world.now + if wiring is :three_phase { turn + 1m } else { 20s }
    while world.now < end {
      supply[phase] = if supply[phase] == high { low } else { high }
      world.set_supply(supply)
      world.run_for(1s)
    }
  }

  for name, _ in world.cars { expect world.amps(name) > 0 }
}

// Fills the empty chargers with cars of these kinds, whose maximums differ.
fn World.fill(edit self, kinds: [(Wiring, Int)]) {
  for name in names.filter(name => not @cars.has(name)) {
    (wiring, minimum) = kinds[@rng.below(kinds.size)]
    @arrive(name, Car { wiring, minimum, maximum: minimum + @rng.below(20) })
  }
}

// A few limits, each of which lasts for up to ten times `shortest`. The first is the present one.
fn World.random_meter(edit self, shortest: Duration) -> List<(List<Int>, Duration)> {
  first = copy @supply
  supplies = [first] + List.filled_by(1 + @rng.below(3), _ => @random_supply())
  supplies.map(supply => (supply, shortest * (1 + @rng.below(10))))
}

// How much longer each car has charged than each one that has its phases and its minimum.
fn World.gaps(self, among: [Text] = names) -> List<Duration> {
  var gaps = List<Duration>()
  for name, car in @cars {
    for other, like in @cars {
      if not among.has(name) or not among.has(other) { continue }
      if car.wiring == like.wiring and car.minimum == like.minimum {
        gaps.push((@time_charged.get(name) else 0s) - (@time_charged.get(other) else 0s))
      }
    }
  }

  gaps
}

// No gap may grow by more than three turns, from any earlier time.
fn World.expect_level(self, edit lowest: List<Duration>, among: [Text] = names) {
  for at, gap in @gaps(among) {
    lowest[at] = min(lowest[at], gap)
    expect gap - lowest[at] <= turn * 3
  }
}

// Goes round the meter's limits.
fn World.expect_even_charging(edit self, meter: [(List<Int>, Duration)], span: Duration) {
  var lowest = @gaps()
  end = @now + span
  while @now < end {
    for (supply, lasts) in meter {
      @set_supply(supply)
      change = @now + lasts
      while @now < change {
        @run_for(min(change - @now, turn / 4))
        @expect_level(edit lowest)
      }
    }
  }
}

fn World.random_kinds(edit self) -> List<(Wiring, Int)> {
  List.filled_by(1 + @rng.below(3), _ => (Wiring.all[@rng.below(4)], 6 + @rng.below(8)))
}

test "alike cars charge for as long as each other, however the supply moves" (seed: u32) {
  set_time_limit(120s)
  (shortest, turns) = each((1s, 20), (40s, 100), (5m, 200))
  var world = World(seed, 2s)
  world.fill(world.random_kinds())
  world.expect_even_charging(world.random_meter(shortest), turn * turns)
}

test "alike cars charge for as long as each other, whatever happened before" (seed: u32) {
  set_time_limit(120s)
  var world = World(seed, 2s)
  kinds = world.random_kinds()
  meter = world.random_meter(40s)
  for _ in 0..3 {
    // For some hours, one charger is cut off while cars come and go at the others.
    world.fill(kinds)
    world.cut_off = Set.of(names[..1])
    for _ in 0..10 {
      world.set_supply(world.random_supply())
      world.toggle(names[1 + world.rng.below(names.size - 1)])
      world.run_for(1m * world.rng.below(40))
      world.fill(kinds)
    }

    world.cut_off = Set()
    world.run_for(1m)
    world.expect_even_charging(meter, turn * 40)
  }
}

// The same few steps come round again and again, so whatever favors one car adds up.
test "alike cars stay level while others come and go or drop out, with or without dips" (
  seed: u32,
) {
  set_time_limit(120s)
  (has_dropouts, has_dips) = (each(false, true), each(false, true))
  var world = World(seed, 2s)

  // Otherwise a charger could hold up a start for over a turn: see the stated limit in NOTES.md.
  world.garage = Garage(world.garage.supply(), Timing { turn, longest_timeout: 30s })
  world.fill(world.random_kinds())
  cars = copy world.cars
  steps = List.filled_by(5, _ => (names[3 + world.rng.below(3)], 20s * world.rng.below(60)))
  meter = world.random_meter(2m)
  var lowest = world.gaps(among: names[..3])
  for _ in 0..30 {
    for (name, lasts) in steps {
      if has_dropouts and name == "F" {
        world.cut_off = if world.cut_off.has(name) { Set() } else { Set.of([name]) }
      } else if world.cars.has(name) {
        world.toggle(name)
      } else {
        world.arrive(name, cars[name])
      }

      world.run_for(lasts)
      world.expect_level(edit lowest, among: names[..3])
    }

    if not has_dips { continue }
    for (supply, lasts) in meter.reversed() {
      world.set_supply(supply)
      world.run_for(lasts)
      world.expect_level(edit lowest, among: names[..3])
    }
  }
}

test "a dead charger doesn't unbalance the cars like its own, even once it comes back" {
  var world = World(0, 2s)
  world.set_supply([0, 0, 0])
  world.cut_off = Set.of(names[..1])
  for name in names[..4] {
    world.arrive(name, Car { wiring: :l1, minimum: 6, maximum: 6 })
  }

  // A is told to start and then to stop, so it holds 6 A while it's paused.
  for amps in [6, 0] {
    world.set_supply([amps, 0, 0])
    world.run_for(1m)
  }

  meter: List<(List<Int>, Duration)> = [([18, 0, 0], 3m), ([12, 0, 0], 40s), ([18, 0, 0], 3m)]
  car = world.cars.swap_remove("A") else panic("A has a car")
  world.expect_even_charging(meter, turn * 60)

  world.cars["A"] = car
  world.cut_off = Set()
  world.run_for(1m)
  world.expect_even_charging(meter, turn * 60)
}

// The meter either has room for all the cars, or is too low for the large ones.
test "alike cars charge for as long as each other, if they only wait for answers" (seed: u32) {
  set_time_limit(120s)
  var world = World(seed, 2s)
  wiring = Wiring.all[world.rng.below(4)]
  minimum = 10 + world.rng.below(8)
  large = names[1..3 + world.rng.below(3)]
  world.arrive("A", Car { wiring, minimum: 6, maximum: 32 })
  for name in large {
    world.arrive(name, Car { wiring, minimum, maximum: minimum })
  }

  limits = [minimum - 1, 6 + minimum * large.size + world.rng.below(4)]
  meter = limits.map(amps => (List.filled(3, amps), 1s * (5 + world.rng.below(4))))
  world.set_supply(meter[1].0)
  world.run_for(turn * 2)
  world.expect_even_charging(meter, turn * 40)
}

fn World.set_range(edit self, name: Str, minimum: Int, maximum: Int) {
  edit car = @cars.get(name) else return
  car = Car { wiring: car.wiring, minimum, maximum }
  line = @garage.status().map(status => status.charger)
  @garage.set_range(name, minimum, maximum)
  expect @garage.status().map(status => status.charger) == line
  @decide()
}

// Some of these minimums are more than the supply.
fn World.change_ranges(edit self, among: [Text], span: Duration, longest_gap: Duration) {
  end = @now + span
  while @now < end {
    minimum = 6 + @rng.below(20)
    @set_range(among[@rng.below(among.size)], minimum, minimum + @rng.below(10))
    @run_for(1s * @rng.below(longest_gap.seconds() + 1))
  }
}

test "the shares follow new ranges, even around a dead charger" (seed: u32) {
  var world = World(seed, 5s)
  for name in names { world.toggle(name) }
  world.settle()
  world.cut_off = Set.of(names[..each(0, 1)])
  for _ in 0..30 {
    world.change_ranges(names, 1s, 3s)
    world.run_for(1m)
    world.settle()
    world.expect_shares(grace: 30s)
  }
}

test "new ranges overload no phase on a faulty network, and all is well once it's mended" (
  seed: u32,
) {
  var world = World(seed, 5s)
  world.is_faulty = true
  for _ in 0..10 {
    world.churn(names, 1m, 30s)
    world.change_ranges(names, 3m, 1m)
    if world.rng.below(3) == 0 { world.set_supply(world.random_supply()) }
  }

  world.is_faulty = false
  world.run_for(5m)
  world.settle()
  world.expect_shares(grace: 0s)
}

test "cars keep having turns, however often others change their ranges" (seed: u32) {
  set_time_limit(120s)
  longest_gap = each(20s, 8m)
  var world = World(seed, 2s)
  for name in names { world.toggle(name) }
  world.expect_turns_to_keep_coming(names[3..], (edit same) => {
    same.change_ranges(names[..3], turn * 2 * names.size, longest_gap)
  })
}

// A's minimum goes round a few values, which may make it like the others for a while.
test "alike cars charge for as long as each other, however another car's minimum moves" (
  seed: u32,
) {
  set_time_limit(120s)
  var world = World(seed, 2s)
  world.fill(world.random_kinds())
  steps = List.filled_by(3, _ => (6 + world.rng.below(20), 10s * (1 + world.rng.below(60))))
  var lowest = world.gaps(among: names[1..])
  while world.now < turn * 60 {
    for (minimum, lasts) in steps {
      world.set_range("A", minimum, 32)
      world.run_for(lasts)
      world.expect_level(edit lowest, among: names[1..])
    }
  }
}

test "a car stays level with those that its new minimum makes it like" (seed: u32) {
  set_time_limit(120s)
  var world = World(seed, 2s)
  kinds = world.random_kinds()
  (wiring, minimum) = kinds[0]
  world.arrive("A", Car { wiring, minimum: minimum + 1, maximum: 32 })
  world.fill(kinds)
  meter = world.random_meter(40s)
  world.expect_even_charging(meter, turn * world.rng.below(6))
  world.set_range("A", minimum, 32)
  world.expect_even_charging(meter, turn * 100)
}

test "a car keeps having turns, however often its own minimum changes" (seed: u32) {
  set_time_limit(120s)
  var world = World(seed, 2s)
  world.fill(world.random_kinds())
  first = copy world.supply
  world.expect_even_charging(world.random_meter(40s), turn * 3)
  world.set_supply(first)
  Car { minimum, maximum, .. } = world.cars["A"]
  gap = 10s * (1 + world.rng.below(120))
  world.expect_turns_to_keep_coming(names, (edit same) => {
    end = same.now + turn * 3 * names.size
    while same.now < end {
      same.set_range("A", minimum + 1, maximum + 1)
      same.set_range("A", minimum, maximum)
      same.run_for(gap)
    }
  })
}

// Each of A's minimums fits in the supply, and may make it like the others for a while.
test "every car keeps having turns, while one's minimum goes round a few values" (seed: u32) {
  set_time_limit(120s)
  var world = World(seed, 2s)
  kinds = world.random_kinds()
  world.fill(kinds)
  tightest = world.supply.min() else panic("a supply has three phases")
  minimums = [min(kinds[0].1, tightest), 1 + world.rng.below(tightest), 1 + world.rng.below(6)]
  steps =
    minimums.map(minimum => (minimum, [5s, 1m, 5m][world.rng.below(3)] * (1 + world.rng.below(3))))
  world.expect_turns_to_keep_coming(names, (edit same) => {
    end = same.now + turn * 3 * names.size
    while same.now < end {
      for (minimum, lasts) in steps {
        same.set_range("A", minimum, 40)
        same.run_for(lasts)
      }
    }
  })
}

// The large cars keep being shut out, at about the pace of the answers, by one phase or by their
// own minimums. Each spell lasts for an answer's time, or a second more or less.
test "a car that always fits keeps having turns, however larger ones are shut out" (seed: u32) {
  set_time_limit(120s)
  is_meter = each(true, false)
  var world = World(seed, 0s)
  delay = 1s * (2 + world.rng.below(12))
  for name in names { world.delays[name] = delay }
  spans = List.filled_by(2, _ => delay * 2 + 1s * (world.rng.below(3) - 1))
  (phase, large) = (world.rng.below(3), names[..1 + world.rng.below(2)])
  world.set_supply([16, 16, 16])
  for name in large {
    world.arrive(name, Car { wiring: :three_phase, minimum: 12, maximum: 16 })
  }

  world.arrive("C", Car { wiring: Wiring.all[world.rng.below(4)], minimum: 6, maximum: 16 })

  // D is like the large cars whenever they fit.
  if not is_meter {
    world.arrive("D", Car { wiring: :three_phase, minimum: 12, maximum: 16 })
  }

  world.expect_turns_to_keep_coming(["C", "D"], (edit same) => {
    end = same.now + turn * 2 * same.cars.size
    while same.now < end {
      for at, span in spans {
        if is_meter {
          same.set_supply(List.filled_by(3, other => if other == phase {
            [11, 16][at]
          } else {
            16
          }))
        } else {
          for name in large { same.set_range(name, [17, 12][at], 32) }
        }

        same.run_for(span)
      }
    }
  })
}
