// Runs a Garage against pretend chargers, and judges it only by what those chargers offer.
import ./garage { Car, Garage, Timing, Wiring }
import ./world { World, names, turn }

// A message takes this many minutes each way, so an answer comes within the longest timeout.
type Delay = Int where 1 <= it <= 7

type Dropouts = Int where 1 <= it <= 12

fn expect_turns_with_slow_chargers(seed: Int) {
  var world = World(seed, 60s)
  for name in names { world.toggle(name) }
  world.expect_turns_to_keep_coming(names, (edit same) => same.run_for(turn * 2 * names.size))
}

// An answer takes up to 14 minutes, which is within the longest timeout.
fn expect_turns_with_slowest_chargers(seed: Int) {
  var world = World(seed, 7m)
  for name in names { world.toggle(name) }
  world.run_for(turn * 4 * names.size)
  world.expect_turns_to_keep_coming(names, (edit same) => same.run_for(turn * 4 * names.size))
}

// ---- A faulty network ----

test "a faulty network overloads no phase, and all is well once it's mended" (seed: u32) {
  var world = World(seed, 5s)
  world.is_faulty = true
  world.churn(names, 40m, 2m)
  world.is_faulty = false
  world.run_for(5m)

  world.time_charged.clear()
  world.run_for(turn * (names.size + 1))
  world.expect_turns(names)

  world.settle()
  world.expect_nothing_idle()
  committed = world.garage.committed()
  expect [committed.l1, committed.l2, committed.l3] == [world.load(0), world.load(1), world.load(2)]
}

test "a faulty network adds to no excess, and all is well once it and the supply settle" (
  seed: u32,
) {
  var world = World(seed, 5s)
  world.is_faulty = true
  for _ in 0..40 {
    world.set_supply(world.random_supply())
    world.churn(names, 1s, 2m)
  }

  world.is_faulty = false
  world.run_for(5m)
  world.settle()
  expect world.excess() == [0, 0, 0]
  world.expect_shares(grace: 0s)
  world.expect_turns_to_keep_coming(names, (edit same) => same.run_for(turn * (names.size + 1)))
}

test "new ranges overload no phase on a faulty network, and all is well once it's mended" (
  seed: u32,
) {
  var world = World(seed, 5s)
  world.is_faulty = true
  for _ in 0..10 {
    world.churn(names, 1m, 30s)
    world.change_ranges(names, 3m, 1m)
    if world.rng.below(3) == 0 { world.set_supply(world.random_supply()) }
  }

  world.is_faulty = false
  world.run_for(5m)
  world.settle()
  world.expect_shares(grace: 0s)
}

// ---- Shares, around dead chargers too ----

test "dead chargers cost the others only what they may be using" (seed: u32) {
  var world = World(seed, 5s)
  for name in names { world.toggle(name) }
  world.expect_sharing_around(names[..each(1, 2)], grace: 30s)
}

test "the others share around a charger that dies after dropping out" (
  seed: u32,
  dropouts: Dropouts,
) {
  var world = World(seed, 5s)
  for name in names { world.toggle(name) }
  for _ in 0..dropouts {
    world.cut_off = Set.of(names[..1])
    world.run_for(1m * (1 + world.rng.below(240)))
    world.cut_off = Set()
    world.run_for(2m)
  }

  world.expect_sharing_around(names[..1], grace: 15m)
}

// A dead charger may only be found out by the second round of reductions, so each can cost a
// timeout.
test "the others soon make up for dead chargers after a drop, whatever time those have earned" (
  seed: u32,
  dropouts: Dropouts,
) {
  var world = World(seed, 5s)
  for name in names { world.toggle(name) }
  dead = names[..each(0, 1, 2)]
  for _ in 0..dropouts {
    world.cut_off = Set.of(dead)
    world.set_supply(world.random_supply())
    world.run_for(20m)
    world.cut_off = Set()
    world.run_for(2m)
  }

  world.cut_off = Set.of(dead)
  world.set_supply(world.random_supply())
  world.run_for(30s * dead.size + 10s)
  for phase, amps in world.excess() {
    expect amps <= max(world.counted(dead, phase) - world.supply[phase], 0)
  }

  world.run_for(30m)
  world.settle()
  world.expect_shares(grace: 15m)
}

test "the shares follow new ranges, even around a dead charger" (seed: u32) {
  var world = World(seed, 5s)
  for name in names { world.toggle(name) }
  world.settle()
  world.cut_off = Set.of(names[..each(0, 1)])
  for _ in 0..30 {
    world.change_ranges(names, 1s, 3s)
    world.run_for(1m)
    world.settle()
    world.expect_shares(grace: 30s)
  }
}

// ---- Turns keep coming on a steady supply ----

test "turns keep coming in a garage where nothing else happens" (seed: u32) {
  var world = World(seed, 5s)
  for name in names { world.toggle(name) }
  world.expect_turns_to_keep_coming(names, (edit same) => same.run_for(turn * names.size))
}

test "cars that stay keep having turns, however busily others come and go" (seed: u32) {
  var world = World(seed, 5s)
  for name in names { world.toggle(name) }
  world.expect_turns_to_keep_coming(names[..3], (edit same) => {
    same.churn(names[3..], turn * names.size, 30s)
  })
}

test "chargers that are slower than the timeout keep no car from its turns" (seed: u32) {
  expect_turns_with_slow_chargers(seed)
}

// With this seed, a car never charged while slow chargers counted as silent at every command.
test "slow chargers don't keep passing around the room that a larger car needs" {
  expect_turns_with_slow_chargers(18)
}

test "turns keep coming if cars come and go faster than the chargers answer" (seed: u32) {
  var world = World(seed, 60s)
  for name in names { world.toggle(name) }
  world.expect_turns_to_keep_coming(names[..3], (edit same) => {
    same.churn(names[3..], turn * 2 * names.size, 30s)
  })
}

test "turns keep coming if an answer can take longer than a turn" (seed: u32) {
  expect_turns_with_slowest_chargers(seed)
}

// With this seed, two cars were each raised again before their pauses had been acknowledged, and so
// a third, at the front, never found room.
test "slow chargers don't keep taking back the room that a larger car is waiting for" {
  expect_turns_with_slowest_chargers(949488543)
}

// This is the hardest car to find room for, since it needs all of the tightest phase.
test "a large car keeps having turns, while others come and go at slow chargers" (
  seed: u32,
  delay: Delay,
) {
  var world = World(seed, 5s)
  slow = List.filled_by(12, number => "S{number}")
  for name in slow { world.delays[name] = 1m * delay }
  longest_gap = 1m * (1 + world.rng.below(5))
  world.churn(slow, turn * 2, longest_gap)

  tightest = world.supply.min() else panic("a supply has three phases")
  world.arrive("A", Car { wiring: :three_phase, minimum: tightest, maximum: tightest })
  world.expect_turns_to_keep_coming(["A"], (edit same) => {
    same.churn(slow, turn * 3 * slow.size, longest_gap)
  })
}

// ---- Turns keep coming while the supply or the ranges move ----

test "turns keep coming, whether the meter moves every few seconds or every hour" (seed: u32) {
  set_time_limit(120s)
  var world = World(seed, 2s)
  world.expect_turns_with_meter(each(10s, 5m, 30m))
}

test "turns keep coming with slow chargers, if the meter leaves them time to answer" (seed: u32) {
  var world = World(seed, 60s)
  world.expect_turns_with_meter(each(5m, 30m))
}

// Every reading has room for all the minimums. An increase ahead may hold the car up for one turn.
test "an arrival starts, though one phase wobbles faster than the chargers answer" (seed: u32) {
  set_time_limit(120s)
  var world = World(seed, 3s)
  var supply = List.filled(3, 24 + world.rng.below(14))
  (phase, high) = (world.rng.below(3), supply[0])
  low = high - 1 - world.rng.below(6)
  world.set_supply(supply)
  for at, wiring in Wiring.all {
    world.arrive(names[at], Car { wiring, minimum: 6 + world.rng.below(3), maximum: 32 })
    end = world.now + if wiring is :three_phase { turn + 1m } else { 20s }
    while world.now < end {
      supply[phase] = if supply[phase] == high { low } else { high }
      world.set_supply(supply)
      world.run_for(1s)
    }
  }

  for name, _ in world.cars { expect world.amps(name) > 0 }
}

test "cars keep having turns, however often others change their ranges" (seed: u32) {
  set_time_limit(120s)
  longest_gap = each(20s, 8m)
  var world = World(seed, 2s)
  for name in names { world.toggle(name) }
  world.expect_turns_to_keep_coming(names[3..], (edit same) => {
    same.change_ranges(names[..3], turn * 2 * names.size, longest_gap)
  })
}

test "a car keeps having turns, however often its own minimum changes" (seed: u32) {
  set_time_limit(120s)
  var world = World(seed, 2s)
  world.fill(world.random_kinds())
  first = copy world.supply
  world.expect_even_charging(world.random_meter(40s), turn * 3)
  world.set_supply(first)
  Car { minimum, maximum, .. } = world.cars["A"]
  gap = 10s * (1 + world.rng.below(120))
  world.expect_turns_to_keep_coming(names, (edit same) => {
    end = same.now + turn * 3 * names.size
    while same.now < end {
      same.set_range("A", minimum + 1, maximum + 1)
      same.set_range("A", minimum, maximum)
      same.run_for(gap)
    }
  })
}

// Each of A's minimums fits in the supply, and may make it like the others for a while.
test "every car keeps having turns, while one's minimum goes round a few values" (seed: u32) {
  set_time_limit(120s)
  var world = World(seed, 2s)
  kinds = world.random_kinds()
  world.fill(kinds)
  tightest = world.supply.min() else panic("a supply has three phases")
  minimums = [min(kinds[0].1, tightest), 1 + world.rng.below(tightest), 1 + world.rng.below(6)]
  steps =
    minimums.map(minimum => (minimum, [5s, 1m, 5m][world.rng.below(3)] * (1 + world.rng.below(3))))
  world.expect_turns_to_keep_coming(names, (edit same) => {
    end = same.now + turn * 3 * names.size
    while same.now < end {
      for (minimum, lasts) in steps {
        same.set_range("A", minimum, 40)
        same.run_for(lasts)
      }
    }
  })
}

// The large cars keep being shut out, at about the pace of the answers, by one phase or by their
// own minimums. Each spell lasts for an answer's time, or a second more or less.
test "a car that always fits keeps having turns, however larger ones are shut out" (seed: u32) {
  set_time_limit(120s)
  is_meter = each(true, false)
  var world = World(seed, 0s)
  delay = 1s * (2 + world.rng.below(12))
  for name in names { world.delays[name] = delay }
  spans = List.filled_by(2, _ => delay * 2 + 1s * (world.rng.below(3) - 1))
  (phase, large) = (world.rng.below(3), names[..1 + world.rng.below(2)])
  world.set_supply([16, 16, 16])
  for name in large {
    world.arrive(name, Car { wiring: :three_phase, minimum: 12, maximum: 16 })
  }

  world.arrive("C", Car { wiring: Wiring.all[world.rng.below(4)], minimum: 6, maximum: 16 })

  // D is like the large cars whenever they fit.
  if not is_meter {
    world.arrive("D", Car { wiring: :three_phase, minimum: 12, maximum: 16 })
  }

  world.expect_turns_to_keep_coming(["C", "D"], (edit same) => {
    end = same.now + turn * 2 * same.cars.size
    while same.now < end {
      for at, span in spans {
        if is_meter {
          same.set_supply(List.filled_by(3, other => if other == phase {
            [11, 16][at]
          } else {
            16
          }))
        } else {
          for name in large { same.set_range(name, [17, 12][at], 32) }
        }

        same.run_for(span)
      }
    }
  })
}

// ---- Alike cars stay level ----

test "alike cars charge for as long as each other, however the supply moves" (seed: u32) {
  set_time_limit(120s)
  (shortest, turns) = each((1s, 20), (40s, 100), (5m, 200))
  var world = World(seed, 2s)
  world.fill(world.random_kinds())
  world.expect_even_charging(world.random_meter(shortest), turn * turns)
}

test "alike cars charge for as long as each other, whatever happened before" (seed: u32) {
  set_time_limit(120s)
  var world = World(seed, 2s)
  kinds = world.random_kinds()
  meter = world.random_meter(40s)
  for _ in 0..3 {
    // For some hours, one charger is cut off while cars come and go at the others.
    world.fill(kinds)
    world.cut_off = Set.of(names[..1])
    for _ in 0..10 {
      world.set_supply(world.random_supply())
      world.toggle(names[1 + world.rng.below(names.size - 1)])
      world.run_for(1m * world.rng.below(40))
      world.fill(kinds)
    }

    world.cut_off = Set()
    world.run_for(1m)
    world.expect_even_charging(meter, turn * 40)
  }
}

// The meter either has room for all the cars, or is too low for the large ones.
test "alike cars charge for as long as each other, if they only wait for answers" (seed: u32) {
  set_time_limit(120s)
  var world = World(seed, 2s)
  wiring = Wiring.all[world.rng.below(4)]
  minimum = 10 + world.rng.below(8)
  large = names[1..3 + world.rng.below(3)]
  world.arrive("A", Car { wiring, minimum: 6, maximum: 32 })
  for name in large {
    world.arrive(name, Car { wiring, minimum, maximum: minimum })
  }

  limits = [minimum - 1, 6 + minimum * large.size + world.rng.below(4)]
  meter = limits.map(amps => (List.filled(3, amps), 1s * (5 + world.rng.below(4))))
  world.set_supply(meter[1].0)
  world.run_for(turn * 2)
  world.expect_even_charging(meter, turn * 40)
}

// The same few steps come round again and again, so whatever favors one car adds up.
test "alike cars stay level while others come and go or drop out, with or without dips" (
  seed: u32,
) {
  set_time_limit(120s)
  (has_dropouts, has_dips) = (each(false, true), each(false, true))
  var world = World(seed, 2s)

  // Otherwise a charger could hold up a start for over a turn: see the known limit in README.md.
  world.garage = Garage(world.garage.supply(), Timing { turn, longest_timeout: 30s })
  world.fill(world.random_kinds())
  cars = copy world.cars
  steps = List.filled_by(5, _ => (names[3 + world.rng.below(3)], 20s * world.rng.below(60)))
  meter = world.random_meter(2m)
  var lowest = world.gaps(among: names[..3])
  for _ in 0..30 {
    for (name, lasts) in steps {
      if has_dropouts and name == "F" {
        world.cut_off = if world.cut_off.has(name) { Set() } else { Set.of([name]) }
      } else if world.cars.has(name) {
        world.toggle(name)
      } else {
        world.arrive(name, cars[name])
      }

      world.run_for(lasts)
      world.expect_level(edit lowest, among: names[..3])
    }

    if not has_dips { continue }
    for (supply, lasts) in meter.reversed() {
      world.set_supply(supply)
      world.run_for(lasts)
      world.expect_level(edit lowest, among: names[..3])
    }
  }
}

test "a dead charger doesn't unbalance the cars like its own, even once it comes back" {
  var world = World(0, 2s)
  world.set_supply([0, 0, 0])
  world.cut_off = Set.of(names[..1])
  for name in names[..4] {
    world.arrive(name, Car { wiring: :l1, minimum: 6, maximum: 6 })
  }

  // A is told to start and then to stop, so it holds 6 A while it's paused.
  for amps in [6, 0] {
    world.set_supply([amps, 0, 0])
    world.run_for(1m)
  }

  meter: List<(List<Int>, Duration)> = [([18, 0, 0], 3m), ([12, 0, 0], 40s), ([18, 0, 0], 3m)]
  car = world.cars.swap_remove("A") else panic("A has a car")
  world.expect_even_charging(meter, turn * 60)

  world.cars["A"] = car
  world.cut_off = Set()
  world.run_for(1m)
  world.expect_even_charging(meter, turn * 60)
}

// A's minimum goes round a few values, which may make it like the others for a while.
test "alike cars charge for as long as each other, however another car's minimum moves" (
  seed: u32,
) {
  set_time_limit(120s)
  var world = World(seed, 2s)
  world.fill(world.random_kinds())
  steps = List.filled_by(3, _ => (6 + world.rng.below(20), 10s * (1 + world.rng.below(60))))
  var lowest = world.gaps(among: names[1..])
  while world.now < turn * 60 {
    for (minimum, lasts) in steps {
      world.set_range("A", minimum, 32)
      world.run_for(lasts)
      world.expect_level(edit lowest, among: names[1..])
    }
  }
}

test "a car stays level with those that its new minimum makes it like" (seed: u32) {
  set_time_limit(120s)
  var world = World(seed, 2s)
  kinds = world.random_kinds()
  (wiring, minimum) = kinds[0]
  world.arrive("A", Car { wiring, minimum: minimum + 1, maximum: 32 })
  world.fill(kinds)
  meter = world.random_meter(40s)
  world.expect_even_charging(meter, turn * world.rng.below(6))
  world.set_range("A", minimum, 32)
  world.expect_even_charging(meter, turn * 100)
}
