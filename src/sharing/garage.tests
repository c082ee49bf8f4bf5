// Makes a few calls to a Garage, and checks each answer.

fn garage_with(amps: Amps) -> Garage { Garage(Currents { l1: amps, l2: amps, l3: amps }) }

fn car(wiring: Wiring, minimum: Amps = 6, maximum: Amps = 32) -> Car {
  Car { wiring, minimum, maximum }
}

// Decides, and describes the commands, as in "A=16 B=0".
fn Garage.sends(edit self, now: Duration = 0s) -> Text {
  @decide(now).commands.map(command => "{command.charger}={command.amps}").join(" ")
}

// Each of these chargers acknowledges its latest command.
fn Garage.answer(edit self, chargers: Str) {
  for charger in chargers.words() {
    latest = @ledger.in_force(charger).last() else panic("{charger} was sent nothing")
    expect @acknowledge(charger, latest.number)
  }
}

// Decides until there's nothing more to send, with every charger answering at once.
pub fn settle(edit garage: Garage, now: Duration) fails Refusal {
  loop {
    commands = garage.decide(now).commands
    if commands.is_empty() { return }
    for command in commands { expect garage.acknowledge(command.charger, command.number) }
  }
}

// Settles, and returns the names of the chargers that are charging, in alphabetical order.
fn Garage.charging_at(edit self, now: Duration) -> Text {
  settle(edit self, now)
  @line.filter(bay => bay.limit() > 0).map(bay => bay.charger).sorted().join("")
}

// A's command goes unanswered for two hours, and then A answers it.
fn Garage.drop_out(edit self, now: Duration) {
  @arrive("B", car(:l1))
  expect @sends(now) == "A=19 B=6"
  @answer("B")
  expect @decide(now + 2h).went_silent == ["A"]
  @answer("A")
  @depart("B")
  expect @charging_at(now + 2h) == "A"
}

// A has acknowledged 20 A and B 12 A. Then C has arrived, and only B has answered its reduction.
fn garage_awaiting_a() -> Garage {
  var garage = garage_with(32)
  garage.arrive("A", car(:l1, 6, 20))
  garage.arrive("B", car(:l1, 6, 12))
  expect garage.charging_at(0s) == "AB"
  garage.arrive("C", car(:l1))
  expect garage.sends() == "A=11 B=11"
  garage.answer("B")
  expect garage.sends() == ""
  garage
}

// A has 16 A on L1, and has earned 60 seconds to answer. B has 16 A on L2.
fn garage_with_slow_a() -> Garage {
  var garage = garage_with(16)
  garage.arrive("A", car(:l1))
  expect garage.sends() == "A=16"
  expect garage.decide(30s).went_silent == ["A"]
  garage.answer("A")
  garage.arrive("B", car(:l2))
  expect garage.charging_at(40s) == "AB"
  garage
}

// ---- Refusals and the status ----

test "a charger takes one car at a time" {
  var garage = garage_with(32)
  expect garage.depart("A") fails :no_car
  garage.arrive("A", car(:l1))
  expect garage.arrive("A", car(:l2)) fails :occupied
  expect garage.car_at("A") == car(:l1)
  garage.depart("A")
  expect garage.depart("A") fails :no_car
}

test "a new range is refused if the charger has no car" {
  var garage = garage_with(32)
  expect garage.set_range("A", 6, 8) fails :no_car
  garage.arrive("A", car(:l1))
  expect garage.sends() == "A=32"
  garage.depart("A")
  expect garage.set_range("A", 6, 8) fails :no_car
  expect garage.car_at("A") is none and garage.sends() == "A=0"
}

test "time can't go back" {
  var garage = garage_with(16)
  expect garage.sends(10s) == ""
  garage.arrive("A", car(:l1))
  expect garage.decide(9s) fails :time_went_back
  expect garage.sends(10s) == "A=16"
}

test "the status says what each charger is doing and what it counts as" {
  var garage = garage_with(10)
  garage.arrive("A", car(:l1))
  garage.arrive("B", car(:l1))
  garage.arrive("C", car(:l2, 16))
  garage.arrive("D", car(:l3))
  expect garage.sends() == "A=10 D=10"
  garage.answer("A")
  garage.depart("D")
  _ = garage.decide(30s)
  expect garage.status().map(status => status.activity) == [:charging, :waiting, :too_large, :empty]
  expect garage.status()[3] == Status {
    charger: "D",
    activity: :empty,
    limit: 0,
    held: Currents { l3: 10 },
    is_silent: true,
  }

  garage.answer("D")
  expect garage.status().map(status => status.charger) == ["A", "B", "C"]
}

// ---- Increases that wait for reductions ----

test "an increase waits for the reduction that makes room for it" {
  var garage = garage_with(32)
  garage.arrive("A", car(:l1))
  expect garage.sends() == "A=32"
  garage.answer("A")
  garage.arrive("B", car(:l1))
  expect garage.sends() == "A=16"
  expect garage.sends() == ""
  expect garage.committed() == Currents { l1: 32 }
  garage.answer("A")
  expect garage.sends() == "B=16"
}

test "an increase on another phase doesn't wait" {
  var garage = garage_with(32)
  garage.arrive("A", car(:l1))
  expect garage.sends() == "A=32"
  garage.arrive("B", car(:l1))
  garage.arrive("C", car(:l2))
  expect garage.sends() == "A=16 C=32"
}

test "a three-phase car waits for every phase, and keeps its room on those that are ready" {
  var garage = garage_with(30)
  garage.arrive("A", car(:l1))
  garage.arrive("B", car(:l2))
  garage.arrive("C", car(:l2))
  expect garage.sends() == "A=30 B=15 C=15"
  garage.depart("B")
  garage.depart("C")
  garage.arrive("D", car(:three_phase))
  garage.arrive("E", car(:l2))
  expect garage.sends() == "A=15 B=0 C=0"
  garage.answer("B")
  expect garage.sends() == ""
  garage.answer("A")
  expect garage.sends() == "D=15"
  garage.answer("C")
  expect garage.sends() == "E=15"
}

test "a charger isn't raised again while a car ahead waits for what it holds" {
  var garage = garage_with(12)
  garage.arrive("A", car(:l1))
  expect garage.sends() == "A=12"
  garage.arrive("B", car(:l1))
  garage.depart("A")
  garage.arrive("A", car(:l1))
  expect garage.sends() == "A=0"
  garage.answer("A")
  expect garage.sends() == "B=6 A=6"
}

test "a departure frees its current once the charger has stopped" {
  var garage = garage_with(32)
  garage.arrive("A", car(:l1))
  garage.arrive("B", car(:l1))
  expect garage.sends() == "A=16 B=16"
  garage.depart("A")
  expect garage.sends() == "A=0"
  garage.answer("A")
  expect garage.sends() == "B=32"
  expect garage.line.size == 1
}

test "the next car at a charger gets a command of its own, and the old limit still counts" {
  var garage = garage_with(32)
  garage.arrive("A", car(:l1))
  expect garage.sends() == "A=32"
  garage.depart("A")
  garage.arrive("A", car(:l2))
  garage.arrive("B", car(:l1))
  expect garage.sends() == "A=32"
  expect garage.committed() == Currents { l1: 32, l2: 32 }
  garage.answer("A")
  expect garage.sends() == "B=32"
}

test "a command that hasn't been sent can't be acknowledged" {
  var garage = garage_with(32)
  garage.arrive("A", car(:l1))
  expect garage.sends() == "A=32"
  garage.depart("A")
  expect not garage.acknowledge("A", 2)

  // The next car's command takes its place, so it never is sent.
  garage.arrive("A", car(:l2))
  expect garage.sends() == "A=32"
  expect not garage.acknowledge("A", 2)
  expect garage.committed() == Currents { l1: 32, l2: 32 }
}

// ---- Turns on a steady supply. turns.tests has those on a moving one ----

test "the pause moves to another car at the end of each turn" {
  var garage = garage_with(12)
  for charger in ["A", "B", "C"] { garage.arrive(charger, car(:l1)) }
  expect garage.charging_at(0s) == "AB"
  expect garage.next_deadline() == 15m
  expect garage.charging_at(15m - 1us) == "AB"
  expect garage.charging_at(15m) == "AC"
  expect garage.charging_at(30m) == "BC"
  expect garage.charging_at(45m) == "AB"
}

test "single-phase cars can't keep a three-phase car waiting" {
  var garage = garage_with(6)
  garage.arrive("A", car(:l1))
  garage.arrive("B", car(:l2))
  garage.arrive("T", car(:three_phase))
  garage.arrive("C", car(:l3))
  expect garage.charging_at(0s) == "ABC"
  expect garage.charging_at(15m) == "T"
  expect garage.charging_at(30m) == "ABC"
}

test "a car that starts just before a turn ends has the next one too" {
  var garage = garage_with(6)
  for charger in ["A", "B", "C"] { garage.arrive(charger, car(:l1)) }
  expect garage.charging_at(0s) == "A"
  garage.depart("A")
  expect garage.charging_at(14m) == "B"
  expect garage.charging_at(15m) == "B"
  expect garage.charging_at(30m) == "C"
}

test "a call that comes days late ends just one turn" {
  var garage = garage_with(6)
  for charger in ["A", "B", "C"] { garage.arrive(charger, car(:l1)) }
  expect garage.charging_at(0s) == "A"
  expect garage.charging_at(72h) == "B"
  expect garage.next_deadline() == 72h + 15m
}

test "a car that needs more than the supply holds nobody up" {
  var garage = garage_with(16)
  garage.arrive("A", car(:l1, 20))
  garage.arrive("B", car(:l1))
  expect garage.charging_at(0s) == "B"
  expect garage.next_deadline() is none
}

// ---- Silent chargers ----

test "a silent charger is reported once, and its command is repeated" {
  var garage = garage_awaiting_a()
  expect garage.next_deadline() == 30s
  expect garage.sends(30s - 1us) == ""
  first = garage.decide(30s)
  expect first.went_silent == ["A"]
  garage.answer("B")
  expect garage.charging_at(31s) == "ABC"
  expect garage.next_deadline() == 60s
  second = garage.decide(60s)
  expect second.went_silent.is_empty() and second.commands == [first.commands[0]]
}

test "the others share what a silent charger can't be using, until it answers" {
  var garage = garage_awaiting_a()
  expect garage.sends(30s) == "A=11 B=6"
  garage.answer("B")
  expect garage.sends(31s) == "C=6"
  expect garage.committed() == Currents { l1: 32 }
  garage.answer("A C")
  decision = garage.decide(40s)
  expect decision.came_back == ["A"]
  expect decision.commands.map(command => command.amps) == [11, 10]
}

test "neither an old answer nor a new command puts off the report" {
  var garage = garage_awaiting_a()
  expect garage.acknowledge("A", 1)
  garage.depart("A")
  _ = garage.decide(20s)
  expect garage.next_deadline() == 30s
  expect garage.decide(30s).went_silent == ["A"]
}

test "an old answer from the last car's time doesn't put off the report either" {
  var garage = garage_with(32)
  garage.arrive("A", car(:l1))
  expect garage.charging_at(0s) == "A"
  garage.depart("A")
  expect garage.charging_at(0s) == ""
  garage.arrive("A", car(:l1))
  expect garage.sends() == "A=32"
  expect garage.acknowledge("A", 2)
  expect garage.decide(30s).went_silent == ["A"]
}

test "a silent charger is told to stop when its car leaves, and the next car waits for it" {
  var garage = garage_with(32)
  garage.arrive("A", car(:l1))
  expect garage.sends() == "A=32"
  expect garage.decide(30s).went_silent == ["A"]
  garage.depart("A")
  garage.arrive("A", car(:l1, 6, 16))
  expect garage.sends(40s) == "A=0"
  expect garage.committed() == Currents { l1: 32 }
  garage.answer("A")
  expect garage.sends(50s) == "A=16"
}

// ---- The time that a charger earns by coming back ----

test "a charger that has come back gets twice as long before it's reported again" {
  var garage = garage_with(32)
  garage.arrive("A", car(:l1))
  expect garage.sends() == "A=32"
  expect garage.decide(30s).went_silent == ["A"]
  garage.answer("A")
  garage.arrive("B", car(:l1))
  expect garage.sends(40s) == "A=16"
  expect garage.sends(70s) == "A=16"
  expect garage.decide(100s - 1us).went_silent.is_empty()
  expect garage.decide(100s).went_silent == ["A"]
}

// The wait used to double without end, and here it was over two hours.
test "however often a charger has dropped out, the others wait 15 minutes for it at most" {
  var garage = garage_with(38)
  garage.arrive("A", car(:l1))
  expect garage.charging_at(0s) == "A"
  for round in 0..8 { garage.drop_out(2h * round) }
  garage.arrive("B", car(:l1, 5, 5))
  expect garage.charging_at(16h) == "AB"
  garage.set_range("B", 5, 32)
  expect garage.sends(16h) == "A=20"
  expect garage.sends(16h + 15m - 1us) == "A=20"
  expect garage.sends(16h + 15m) == "B=6"
}

// A and B each get a new car every half hour, and every answer takes 10 minutes.
test "slow chargers whose cars keep changing don't keep a larger car waiting" {
  var garage = garage_with(12), answers = List<(Int, Command)>()
  for minute in 0..24 * 60 {
    for (due, command) in answers {
      if due == minute { _ = garage.acknowledge(command.charger, command.number) }
    }

    for (charger, start) in [("A", 0), ("B", 15)] {
      if (minute - start) % 30 == 0 { garage.arrive(charger, car(:l1, 6, 6)) }
      if (minute - start) % 30 == 20 { garage.depart(charger) }
    }

    if minute == 16 { garage.arrive("W", car(:l1, 12, 12)) }
    for command in garage.decide(1m * minute).commands { answers.push((minute + 10, command)) }
  }

  expect answers.any(((_, command)) => command.charger == "W" and command.amps == 12)
}

test "an empty charger's time to answer starts afresh, unless a car is waiting" {
  is_car_waiting = each(true, false)
  var garage = Garage(Currents { l1: 38, l2: 6 })
  garage.arrive("A", car(:l1))
  expect garage.charging_at(0s) == "A"
  garage.drop_out(0s)
  garage.arrive("C", car(:l2))
  if is_car_waiting { garage.arrive("D", car(:l2)) }
  garage.depart("A")
  expect garage.charging_at(2h) == "C"
  expect garage.status().all(status => status.charger != "A")

  garage.arrive("A", car(:l1))
  expect garage.sends(2h) == "A=32"
  patience = if is_car_waiting { 60s } else { 30s }
  expect garage.decide(2h + patience - 1us).went_silent.is_empty()
  expect garage.decide(2h + patience).went_silent == ["A"]
}

test "a timeout that's above the longest one is kept as it is" {
  var garage = Garage(Currents { l1: 38 }, Timing { timeout: 1h })
  garage.arrive("A", car(:l1))
  expect garage.charging_at(0s) == "A"
  garage.drop_out(0s)
  garage.arrive("B", car(:l1))
  expect garage.sends(2h) == "A=19 B=6"
  garage.answer("B")
  expect garage.decide(3h - 1us).went_silent.is_empty()
  expect garage.decide(3h).went_silent == ["A"]
}

// ---- Changes in supply ----

test "a drop leaves a phase over until the reductions are acknowledged, and a rise is used at once" {
  var garage = garage_with(32)
  garage.arrive("A", car(:three_phase))
  garage.arrive("B", car(:l1))
  expect garage.charging_at(0s) == "AB"
  garage.set_supply(Currents { l1: 20, l2: 32, l3: 32 })
  expect garage.supply() == Currents { l1: 20, l2: 32, l3: 32 }
  expect garage.sends() == "A=10 B=10"
  expect garage.excess() == Currents { l1: 12 }
  garage.answer("A")
  expect garage.excess() == Currents { l1: 6 }
  garage.answer("B")
  expect garage.excess() == Currents {}
  garage.set_supply(Currents { l1: 32, l2: 32, l3: 32 })
  expect garage.sends() == "A=16 B=16"
}

test "on a phase that's over, a charger isn't even raised to what it still counts for" {
  var garage = garage_with(32)
  garage.arrive("A", car(:l1))
  expect garage.charging_at(0s) == "A"
  garage.set_supply(Currents { l1: 10, l2: 32 })
  expect garage.sends() == "A=10"
  garage.set_supply(Currents { l1: 20, l2: 32 })
  garage.arrive("B", car(:l2))
  expect garage.sends() == "B=32"
  garage.answer("A")
  expect garage.sends() == "A=20"
}

test "the supply can go from the largest there is to nothing, and back" {
  most = Int.max_value()
  var garage = garage_with(most)
  garage.arrive("A", car(:three_phase, 1, most))
  expect garage.charging_at(0s) == "A"
  garage.set_supply(Currents {})
  expect garage.sends() == "A=0"
  expect garage.excess() == Currents { l1: most, l2: most, l3: most }
  expect garage.status()[0].activity == :too_large
  garage.set_supply(Currents { l1: most, l2: most, l3: most })
  expect garage.sends() == "A={most}"
}

// ---- Silent chargers on a phase that's over ----

test "a charger gets only the plain timeout if a phase that it counts on is over" {
  (supply, time) = each((Currents { l1: 15, l2: 16 }, 30s), (Currents { l1: 16, l2: 15 }, 60s))
  var garage = garage_with_slow_a()
  garage.arrive("C", car(:l1))
  expect garage.sends(1m) == "A=8"

  // The repeats now fall at other times than the timeouts, which still run from the first command.
  garage.depart("A")
  garage.set_supply(supply)
  _ = garage.decide(1m + 10s)
  garage.answer("B")
  expect garage.next_deadline() == 1m + min(time, 40s)
  expect garage.decide(1m + time - 1us).went_silent.is_empty()
  expect garage.decide(1m + time).went_silent == ["A"]
}

test "a charger that has already owed an answer for the timeout is silent as soon as it's over" {
  var garage = garage_with_slow_a()
  garage.depart("A")
  expect garage.sends(1m) == "A=0"
  expect garage.decide(1m + 45s).went_silent.is_empty()
  garage.set_supply(Currents { l1: 15, l2: 16 })
  expect garage.decide(1m + 45s).went_silent == ["A"]
}

test "a silence outlasts the excess, and the time that was earned still doubles" {
  var garage = garage_with_slow_a()
  garage.set_supply(Currents { l1: 12, l2: 16 })
  expect garage.sends(1m) == "A=12"
  expect garage.decide(1m + 30s).went_silent == ["A"]
  garage.set_supply(Currents { l1: 16, l2: 16 })
  expect garage.decide(1m + 31s).came_back.is_empty()
  garage.answer("A")
  expect garage.decide(2m).came_back == ["A"]
  expect garage.decide(4m - 1us).went_silent.is_empty()
  expect garage.decide(4m).went_silent == ["A"]
}

test "silent chargers are told to stop, once, where they alone are over the limit" {
  var garage = garage_with(32)
  garage.arrive("A", car(:l1, 6, 8))
  garage.arrive("B", car(:three_phase, 6, 8))
  garage.arrive("C", car(:l2, 6, 8))
  expect garage.sends() == "A=8 B=8 C=8"
  expect garage.decide(30s).went_silent == ["A", "B", "C"]
  garage.set_supply(Currents { l1: 16, l2: 16, l3: 16 })
  expect garage.sends(31s) == ""
  garage.set_supply(Currents { l1: 15, l2: 16, l3: 16 })
  expect garage.sends(32s) == "A=0 B=0"
  expect garage.excess() == Currents { l1: 1 }
  garage.set_supply(Currents { l2: 16, l3: 16 })
  expect garage.sends(33s) == ""
  garage.answer("A B")
  expect garage.committed() == Currents { l2: 8 }
}

test "a silent charger is stopped for what it holds from its last car, on another phase" {
  var garage = garage_with(16)
  garage.arrive("A", car(:l1))
  expect garage.charging_at(0s) == "A"
  garage.depart("A")
  garage.arrive("A", car(:l2))
  expect garage.sends() == "A=16"
  garage.set_supply(Currents { l1: 10, l2: 16 })
  expect garage.sends(30s) == "A=0"
}

// ---- New ranges ----

test "a car gives up current by a new maximum, and takes it back, without stopping" {
  var garage = garage_with(32)
  garage.arrive("A", car(:l1))
  garage.arrive("B", car(:l1))
  expect garage.charging_at(0s) == "AB"
  garage.set_range("A", 6, 8)
  expect garage.car_at("A") == car(:l1, 6, 8)
  expect garage.sends() == "A=8"
  garage.answer("A")
  expect garage.sends() == "B=24"
  garage.answer("B")
  garage.set_range("A", 6, 32)
  expect garage.sends() == "B=16"
  garage.answer("B")
  expect garage.sends() == "A=16"
}

test "a range that's taken back before the next decision sends nothing" {
  var garage = garage_with(16)
  garage.arrive("A", car(:l1))
  expect garage.charging_at(0s) == "A"
  garage.set_range("A", each(6, 20), 20)
  garage.set_range("A", 6, 8)
  garage.set_range("A", 6, 32)
  expect garage.sends() == ""
}

test "a car that's below its new minimum is raised at once, if there's room for its share" {
  var garage = garage_with(32)
  garage.arrive("A", car(:l1, 6, 8))
  expect garage.charging_at(0s) == "A"
  garage.set_range("A", 10, 16)
  expect garage.sends() == "A=16"
}

test "a car that's below its new minimum gets what's free, while the rest of its share waits" {
  var garage = garage_with(32)
  garage.arrive("A", car(:l1, 6, 8))
  garage.arrive("B", car(:l1, 6, 22))
  expect garage.charging_at(0s) == "AB"
  garage.set_range("A", 10, 32)
  expect garage.sends() == "A=10 B=14"
  garage.answer("B")
  expect garage.sends() == "A=18"
}

test "a car that's below its new minimum stops, while there's no room for that" {
  var garage = garage_with(16)
  garage.arrive("A", car(:l1))
  garage.arrive("B", car(:l1))
  expect garage.charging_at(0s) == "AB"
  garage.set_range("A", 10, 32)
  expect garage.sends() == "A=0 B=6"
  garage.answer("B")
  expect garage.sends() == "A=10"
}

test "a car that stopped for its new minimum starts again as soon as that's free" {
  var garage = garage_with(32)
  garage.arrive("A", car(:l1, 6, 6))
  garage.arrive("B", car(:l1))
  garage.arrive("C", car(:l1))
  expect garage.charging_at(0s) == "ABC"
  garage.set_range("A", 8, 32)
  expect garage.sends() == "A=0 B=10 C=10"
  garage.answer("A B")
  expect garage.sends() == "A=9"
  garage.answer("C")
  expect garage.sends() == "A=12"
}

test "a car that's paused or below its minimum takes what's free, and then waits for all the rest" {
  is_paused = each(true, false)
  var garage = garage_with(48)
  garage.arrive("A", if is_paused { car(:l1, 50, 50) } else { car(:l1, 3, 3) })
  for charger in ["B", "C", "D"] { garage.arrive(charger, car(:l1, 6, 13)) }
  _ = garage.charging_at(0s)
  garage.set_range("A", 6, 32)
  expect garage.sends() == "A=9 B=12 C=12 D=12"
  garage.answer("B C")
  expect garage.sends() == ""
  garage.answer("D")
  expect garage.sends() == "A=12"
}

test "a new minimum doesn't take the room that a car ahead is waiting for" {
  var garage = garage_with(32)
  garage.arrive("A", car(:l1, 6, 6))
  garage.arrive("B", car(:l1, 6, 6))
  garage.arrive("C", car(:l1, 6, 18))
  expect garage.charging_at(0s) == "ABC"
  garage.set_range("A", 6, 10)
  garage.set_range("B", 8, 8)
  expect garage.sends() == "B=0 C=14"
  garage.answer("C")
  expect garage.sends() == "A=10 B=8"
}

test "a silent charger's limit is cut to a new range, and it counts as before until it answers" {
  (minimum, maximum, sent) = each((6, 8, "A=8"), (20, 32, "A=0"), (16, 16, ""), (6, 32, ""))
  var garage = garage_with(32)
  garage.arrive("A", car(:l1, 6, 16))
  garage.arrive("B", car(:l1))
  expect garage.sends() == "A=16 B=16"
  garage.answer("B")
  expect garage.decide(30s).went_silent == ["A"]
  garage.set_range("A", minimum, maximum)
  expect garage.sends(40s) == sent
  expect garage.sends(70s) == if sent == "" { "A=16" } else { sent }
  expect garage.committed() == Currents { l1: 32 }
}
