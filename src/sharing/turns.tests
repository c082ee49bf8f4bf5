// Moves the supply, and the cars' ranges, in patterns that could favor one car, and adds up how
// long each is paused.
import ./garage { Amps, Car, Currents, Garage, Wiring, settle }

// Its chargers answer at once. `hold` moves L1, and keeps L2 and L3 at 6 A.
type Site { garage: Garage, now: Duration = 0s, paused: Map<Text, Duration> = Map() }

// The supply starts at 0 A, so the first `hold` counts as a change in supply. For a supply that has
// never changed, use `Site.steady`. The cars are on L1, and take just 6 A.
fn Site.new(chargers: Str) -> Site {
  var site = Site { garage: Garage(Currents {}) }
  site.add(chargers, :l1, 6)
  site
}

// The supply starts at this limit, so holding it there is no change. The cars take up to 32 A.
fn Site.steady(amps: Amps, minimums: [Amps]) -> Site {
  var site = Site { garage: Garage(Currents { l1: amps, l2: 6, l3: 6 }) }
  for at, minimum in minimums {
    charger = ["A", "B", "C", "D"][at]
    site.garage.arrive(charger, Car { wiring: :l1, minimum, maximum: 32 })
    site.paused[charger] = 0s
  }

  site
}

fn Site.add(edit self, chargers: Str, wiring: Wiring, amps: Amps) {
  for charger in chargers.words() {
    @garage.arrive(charger, Car { wiring, minimum: amps, maximum: amps })
    @paused[charger] = 0s
  }
}

fn Site.decide(edit self) { settle(edit @garage, @now) }

// Gives L1 this limit for a while.
fn Site.hold(edit self, amps: Amps, span: Duration) {
  @garage.set_supply(Currents { l1: amps, l2: 6, l3: 6 })
  end = @now + span
  while @now < end {
    @decide()
    next = min(@garage.next_deadline() else end, end)
    for status in @garage.status() {
      if status.limit == 0 { @paused[status.charger] += next - @now }
    }

    @now = next
  }
}

fn Site.line(self) -> Text { @garage.status().map(status => status.charger).join("") }

fn Site.place_of_b(self) -> Int { @line().find('B') else panic("B stays") }

fn Site.charging(self) -> Text {
  @garage.status().filter(status => status.limit > 0).map(status => status.charger).join("")
}

fn Site.charged(self, charger: Str) -> Duration { @now - @paused[charger] }

type Limit = Int where 0 <= it <= 24
type Minutes = Int where 1 <= it <= 20
type Meter = List<(Limit, Minutes)> where it.size <= 5
type Maximums = List<(Minutes, Limit)> where it.size <= 12

// A minimum of 5 A fits just where one of 6 A does, on these limits.
type Room = Int where 0 <= it <= 3
type Spells = List<(Room, Minutes)> where it.size <= 12

// B can only have had its turn if it has charged since it last moved back.
fn expect_same_place(before: [(Room, Minutes)], after: [(Room, Minutes)]) {
  var plain = Site.steady(6, [6, 5, 6, 6]), has_charged = false
  for (cars, minutes) in [(1, 1)] + before {
    for _ in 0..minutes {
      place = plain.place_of_b()
      plain.hold(6 * cars, 1m)
      has_charged = (has_charged and plain.place_of_b() <= place) or plain.charging().contains("B")
    }
  }

  var changing = copy plain
  changing.garage.set_range("B", 6, 32)
  for (cars, minutes) in after {
    for _ in 0..minutes {
      is_turn_over = plain.garage.next_deadline() == plain.now
      plain.hold(6 * cars, 1m)
      changing.hold(6 * cars, 1m)
      expect changing.place_of_b() == plain.place_of_b()
      if is_turn_over and has_charged { return }
      has_charged = has_charged or plain.charging().contains("B")
    }
  }
}

// ---- When a turn ends ----

test "a meter that wavers every few seconds neither hurries the turns nor puts them off" {
  var site = Site("A B C")
  for charging in ["AB", "CA", "BC", "AB"] {
    for tick in 0..180 {
      site.hold(12 + tick % 2, 5s)
      expect site.charging() == charging
    }
  }
}

test "a car that a rise starts just before a turn ends has the next one too" {
  var site = Site("A B C")
  site.hold(6, 14m)
  site.hold(12, 1m)
  site.hold(6, 15m)
  expect site.charging() == "B"
  site.hold(6, 15m)
  expect site.charging() == "C"
}

test "a turn that the supply changes in ends on time, and the next needs a car to wait" {
  var site = Site("A B")
  site.hold(6, 1m)
  site.hold(12, 1m)
  expect site.garage.next_deadline() == 15m
  site.hold(12, 14m)
  expect site.charging() == "BA" and site.garage.next_deadline() is none
}

test "a change that makes no car wait doesn't fix the end of a later turn" {
  var site = Site("A")
  site.hold(6, 1m)
  site.add("B", :l1, 6)
  site.decide()
  expect site.garage.next_deadline() == 16m
  site.garage.depart("B")
  site.decide()
  expect site.garage.next_deadline() is none
}

// ---- Dips and spells ----

test "hourly dips pause each car as much as the others, however short they are" {
  dip = each(5m, 1s)
  var site = Site("A B C")

  // These two keep turns ending on the quarter hour, while L1 has room for all.
  if each(false, true) { site.add("P Q", :l2, 6) }
  for _ in 0..24 {
    site.hold(18, 32m)
    site.hold(12, dip)
    site.hold(18, 28m - dip)
  }

  for charger in ["A", "B", "C"] { expect site.paused[charger] == dip * 8 }
}

test "spells of five minutes in every ten are shared" {
  var site = Site("A B C")
  if each(false, true) { site.add("P Q", :l2, 6) }
  for _ in 0..72 {
    site.hold(12, 5m)
    site.hold(0, 5m)
  }

  for charger in ["A", "B", "C"] { expect site.charged(charger) == 4h }
}

test "spells that add up to less than half a turn are still shared" {
  var site = Site("A B")
  for _ in 0..8 {
    site.hold(6, 10s)
    site.hold(0, 1h)
  }

  expect site.charged("A") == 40s and site.charged("B") == 40s
}

test "if every other spell or dip is brief, the long ones don't all go to one car" {
  between = each(0, 12)
  var site = Site("A B")
  for _ in 0..12 {
    for span in [5m, 1s] {
      site.hold(6, span)
      site.hold(between, 1h - span)
    }
  }

  expect site.paused["A"] == site.paused["B"]
}

test "dips are shared among cars that always go to the back together" {
  // The dips come in the small cars' turn, or in the large one's.
  start = each(2m, 17m)
  var site = Site("A B C")
  site.add("W", :l1, 18)
  for _ in 0..24 {
    site.hold(18, start)
    site.hold(12, 5m)
    site.hold(18, 55m - start)
  }

  expect site.paused["A"] == site.paused["B"] == site.paused["C"]
  expect site.charged("W") >= 10h
}

// ---- Shut-outs ----

test "the tenth shut-out at the front counts as a turn, with no time charged" {
  (shut_outs, line) = each((9, "WA"), (10, "AW"))
  var site = Site("")
  site.add("W", :l1, 12)
  site.add("A", :l1, 6)
  for _ in 0..shut_outs {
    site.garage.set_supply(Currents { l1: 12 })
    site.decide()
    site.hold(6, 1s)
  }

  site.hold(0, 15m)
  expect site.line() == line
}

// A rise can start W beside the cars in front, and each dip is too low for it.
test "a car that's shut out further back still comes to the front" {
  rise = each(24, 36)
  var site = Site("A B C D")
  site.add("W", :l1, 12)
  while site.now < 5h {
    for (amps, span) in [(rise, 1s), (6, 1s), (12, 58s)] { site.hold(amps, span) }
  }

  expect site.charged("W") >= 1h
}

// ---- Trades between alike cars ----

test "a car that's behind a like one keeps the current until it has caught up" {
  var site = Site("A B")
  site.hold(6, 15m)
  for _ in 0..3 {
    site.hold(0, 10m)
    site.hold(6, 5m)
    expect site.charging() == "B"
  }

  // The turn that B's last spell began has ten minutes to run.
  site.hold(6, 10m + 1s)
  expect site.charging() == "A"
}

test "a car that's a few seconds behind doesn't get two turns in a row" {
  var site = Site("A B")
  site.hold(6, 15m)
  site.hold(6, 1m)
  site.hold(0, 5s)
  site.hold(6, 14m - 5s)
  site.hold(6, 1s)
  expect site.charging() == "A"
}

test "an arrival waits behind a like car, however long that one has charged" {
  var site = Site("A B")
  site.hold(6, 20m)
  site.add("C", :l1, 6)
  site.hold(6, 10m)
  for charging in ["A", "C", "B"] {
    site.hold(6, 15m)
    expect site.charging() == charging
  }
}

// A three-phase B fits just where one on L1 would, but it isn't like A, so they never trade places.
test "a larger car charges for just as long, whether or not others trade places" (meter: Meter) {
  var times = List<Duration>()
  for wiring in [Wiring.l1, :three_phase] {
    var site = Site("A")
    site.add("W", :l1, 18)
    site.add("B", wiring, 6)
    for _ in 0..12 {
      for (amps, minutes) in meter + [(18, 2), (6, 4)] { site.hold(amps, 1m * minutes) }
    }

    times.push(site.charged("W"))
  }

  expect times[0] == times[1] > 0s
}

// ---- New ranges and turns ----

test "new maximums change nothing about the turns" (maximums: Maximums) {
  dip = each(16, 12)
  var plain = Site.steady(16, [6, 6, 6, 9]), changing = copy plain
  for at, (minutes, spare) in maximums {
    (charger, minimum) = [("A", 6), ("B", 6), ("C", 6), ("D", 9)][at % 4]
    changing.garage.set_range(charger, minimum, minimum + spare)
    amps = if at % 3 == 1 { dip } else { 16 }
    plain.hold(amps, 1m * minutes)
    changing.hold(amps, 1m * minutes)
    expect changing.line() == plain.line() and changing.paused == plain.paused
  }
}

test "a car that stops for a moment for its new minimum goes to the back just as it would have" {
  time = each(1m, 14m, 15m - 1us, 15m)
  var site = Site.steady(16, [6, 6, 6])
  site.hold(16, time)
  site.garage.set_range(each("A", "B"), 10, 32)
  site.hold(16, 16m - time)
  expect site.line() == "CAB"
}

test "a car that its new minimum has paused goes to the back only if it had half a turn" {
  (time, line) = each((450s - 1us, "BCA"), (450s, "CAB"))
  var site = Site.steady(16, [6, 6, 13])
  site.hold(16, time)
  site.garage.set_range("B", 12, 32)
  site.hold(16, 16m - time)
  expect site.line() == line
}

test "a car that its new minimum pauses doesn't lose a turn for what it charged before" {
  var site = Site.steady(16, [6, 6])
  site.hold(16, 3h)
  site.garage.set_range("B", 12, 32)
  site.hold(16, 1m)
  site.garage.set_range("A", 7, 32)
  site.hold(16, 15m)
  expect site.charging() == "B"
}

test "a turn ends on time, even if a new minimum has ended the wait for a while" {
  var site = Site.steady(16, [10, 10])
  site.hold(16, 10m)
  site.garage.set_range("A", 20, 32)
  site.hold(16, 1m)
  site.garage.set_range("A", 10, 32)
  site.hold(16, 4m)
  expect site.charging() == "A"
  site.hold(16, 1s)
  expect site.charging() == "B"
}

test "a car can't hold on to the front, or keep others there, by changing its minimum" {
  (fits, too_large) = each((5m - 1s, 1s), (1s, 5m - 1s), (7m, 7m))
  var site = Site.steady(16, List.filled(each(2, 3), 10))
  while site.now < 6h {
    site.hold(16, fits)
    site.garage.set_range("A", 20, 32)
    site.hold(16, too_large)
    site.garage.set_range("A", 10, 32)
  }

  for charger in site.paused.keys()[1..] { expect site.charged(charger) >= 90m }
}

// A dip leaves A and B half a turn apart, so one of them always has less than the greatest lead.
test "a car whose minimum changes in every turn isn't always the one waiting" {
  var site = Site("A B C")
  site.hold(6, 8m)
  site.hold(0, 7m)
  for _ in 0..24 {
    site.hold(6, 14m)
    site.garage.set_range("C", 7, 7)
    site.garage.set_range("C", 6, 6)
    site.hold(6, 1m)
  }

  expect site.charged("C") >= 1h
  expect -45m <= site.charged("A") - site.charged("B") <= 45m
}

// ---- New minimums and trades ----

test "a car with a new minimum has its turn in order, and then just the one" {
  var site = Site("A B")
  site.add("C", :l1, 7)
  site.hold(6, 25m)
  site.garage.set_range("C", 6, 6)

  // C has never charged and stands ahead of A, but isn't owed the time before it was like A.
  site.hold(6, 5m + 1s)
  expect site.line() == "CAB"
  site.hold(6, 15m)
  expect site.line() == "ABC"
}

test "a car with a new minimum doesn't trade ahead of those that are now like it" {
  var site = Site("A B")
  site.add("C", :l1, 7)
  site.hold(6, 10m)
  site.garage.set_range("C", 6, 6)
  site.hold(0, 10m)
  site.hold(6, 1m)
  expect site.line() == "BCA"
}

test "a few minutes of charging don't trade a car with a new minimum back, even turns later" {
  var site = Site.steady(6, [6, 6, 5])
  site.hold(6, 1m)
  site.garage.set_range("C", 6, 32)
  site.hold(6, 33m)
  site.hold(0, 12m)
  expect site.line() == "CAB"
}

test "a new minimum costs no place, even if a turn ends just then" {
  var site = Site("A B")
  site.add("C", :l1, 7)
  site.hold(6, 15m)
  site.garage.set_range("C", 6, 6)
  site.hold(6, 1s)
  expect site.line() == "BCA"
}

test "a car with a new minimum stands where it would have, until it has had its turn" (
  before: Spells,
  after: Spells,
) {
  expect_same_place(before, after)
}

// B goes back with the two cars ahead of it, and lands on the place that it had.
test "a car with a new minimum can have its turn and not move" {
  expect_same_place([(0, 14), (3, 10), (2, 3), (0, 2), (3, 18), (3, 5), (0, 3)], [(1, 5), (0, 15)])
}

test "a new minimum that's taken back within the turn moves nobody, either way" (spells: Spells) {
  var plain = Site.steady(6, [6, 6, 6, 6]), changing = copy plain
  for at, (cars, minutes) in spells {
    plain.hold(6 * cars, 1m * minutes - 2s)
    changing.hold(6 * cars, 1m * minutes - 2s)
    for minimum in [5, 6] {
      changing.garage.set_range(["A", "B"][at % 2], minimum, 32)
      plain.hold(6 * cars, 1s)
      changing.hold(6 * cars, 1s)
      expect changing.line() == plain.line() and changing.paused == plain.paused
    }
  }
}

// Without leads, A and C were three hours apart by morning.
test "one car's moving minimum doesn't unbalance the others, though the supply is steady" {
  var site = Site.steady(25, [6, 6, 6])
  while site.now < 10h {
    for (minimum, span) in [(16, 5m), (6, 1m), (13, 10m)] {
      site.garage.set_range("B", minimum, 32)
      site.hold(25, span)
    }
  }

  expect -45m <= site.charged("A") - site.charged("C") <= 45m
}
