// Replays ten-hour nights through the command, and judges how fairly the cars were treated from the
// limits that it printed.
import server/scenarios
import ./main { opening, output_of }
import ./scenario { format_time }

// Ten hours in a garage whose chargers answer in two seconds.
type Night { amps: Int, events: List<(Duration, Text)> = [] }

// A limit that the replay printed.
data Sent { time: Duration, charger: Text, amps: Int }

fn Night.arrive(edit self, chargers: Str, car: Str, time: Duration = 0s) {
  for charger in chargers.words() { @events.push((time, "arrive {charger} {car}")) }
}

// L1 drops to `low` for `span` at a time. The gaps, from start to start, repeat until morning.
fn Night.dip(edit self, low: Int, span: Duration, first: Duration, gaps: [Duration]) {
  var start = first, count = 0
  while start < 10h {
    @events.push((start, "supply {low} {@amps} {@amps}"))
    @events.push((start + span, "supply {@amps} {@amps} {@amps}"))
    start += gaps[count % gaps.size]
    count += 1
  }
}

fn Night.repeat(edit self, event: Str, first: Duration, gap: Duration) {
  var time = first
  while time < 10h {
    @events.push((time, event))
    time += gap
  }
}

fn Night.replay(self) -> List<Sent> {
  var input = opening(@amps), sent = List<Sent>()
  for (time, event) in @events.filter(event => event.0 <= 10h).sorted_by(event => event.0) {
    input.add("{format_time(time)} {event}\n")
  }

  for line in output_of("{input}10:00:00 status").lines() {
    [clock, "send", _, _, charger, amps, ..] = line.words().list() else continue
    [hours, minutes, seconds] = clock.split(':').map(number) else panic("no time in {line}")
    time = 1h * hours + 1m * minutes + 1s * seconds
    sent.push(Sent { time, charger: charger.trim_suffix(":"), amps: number(amps) })
  }

  sent
}

fn number(word: Str) -> Int { word.to_int() else panic("{word} isn't a number") }

// For how long the latest limit that the charger was sent is 0 A, or it has been sent none.
fn paused(sent: [Sent], charger: Str, from: Duration = 0s, until: Duration = 10h) -> Duration {
  var total = 0s, since = from, amps = 0
  for limit in sent.filter(limit => limit.charger == charger and limit.time < until) {
    time = max(limit.time, from)
    if amps == 0 { total += time - since }
    since = time
    amps = limit.amps
  }

  if amps == 0 { total + (until - since) } else { total }
}

fn charged(sent: [Sent], charger: Str) -> Duration { 10h - paused(sent, charger) }

fn expect_even_pauses(sent: [Sent], chargers: Str, from: Duration = 0s) {
  times = chargers.words().map(charger => paused(sent, charger, from)).sorted()
  expect times[times.size - 1] - times[0] <= 45m
}

fn night_with_pump() -> Night {
  var night = Night { amps: 16 }
  night.arrive("A B C", "L1 6 16")
  night.dip(10, 1m, first: 5m, gaps: [10m])
  night
}

fn night_with_room_for_one() -> Night {
  var night = Night { amps: 10 }
  night.arrive("A B C D", "L1 6 16")
  night
}

fn night_with_room_for_either() -> Night {
  var night = Night { amps: 16 }
  night.arrive("A", "all 12 16")
  night.arrive("B", "L2 6 16")
  night
}

// ---- A steady supply, and cars that come and go ----

test "on a steady supply, the pause goes round in order" with scenarios {
  var night = Night { amps: 16 }
  night.arrive("A B C", "L1 6 16")
  sent = night.replay()
  expect ["A", "B", "C"].map(charger => (paused(sent, charger) + 30s) / 1m) == [195, 195, 210]
  pauses = sent.filter(limit => limit.amps == 0).map(limit => (limit.time, limit.charger))
  expect pauses == List.filled_by(40, turn => (15m * (turn + 1), Text(["B", "A", "C"][turn % 3])))
}

test "on a steady supply, two parked cars take turns to be paused for a visitor" with scenarios {
  var night = Night { amps: 16 }
  night.arrive("A B", "L1 6 16")
  night.repeat("arrive V L1 6 16", first: 1m, gap: 30m)
  night.repeat("depart V", first: 30m, gap: 30m)
  sent = night.replay()
  expect_even_pauses(sent, "A B")
  expect charged(sent, "V") >= 4h
}

test "the car that was paused for a visitor doesn't also take the dip that follows" with scenarios {
  var night = Night { amps: 16 }
  night.arrive("A B", "L1 6 16")
  night.repeat("arrive V L1 6 16", first: 1m, gap: 90m)
  night.repeat("depart V", first: 30m, gap: 90m)
  night.dip(10, 33m, first: 32m, gaps: [90m])
  expect_even_pauses(night.replay(), "A B")
}

test "an arrival waits at the back, and isn't owed the hours before it came" with scenarios {
  var night = night_with_pump()
  night.arrive("D", "L1 6 16", 5h)
  sent = night.replay()
  expect paused(sent, "D", 5h, 5h + 15m) == 15m
  expect_even_pauses(sent, "A B C D", from: 5h)
}

// ---- Dips in the supply ----

test "three cars share the waiting, when a pump runs for one minute in ten" with scenarios {
  expect_even_pauses(night_with_pump().replay(), "A B C")
}

test "six cars share the waiting, when the dips are irregular" with scenarios {
  var night = Night { amps: 32 }
  night.arrive("A B C D E F", "all 6 16")
  night.dip(22, 30s, first: 4m, gaps: [7m, 11m, 4m])
  expect_even_pauses(night.replay(), "A B C D E F")
}

test "eleven cars share the waiting, and none is paused in every dip" with scenarios {
  chargers = "A B C D E F G H I J K"
  var night = Night { amps: 63 }
  night.arrive(chargers, "all 6 16")
  night.dip(57, 5m, first: 20m, gaps: [30m])
  sent = night.replay()
  expect_even_pauses(sent, chargers)
  starts = List.filled_by(20, dip => 20m + 30m * dip)
  for charger in chargers.words() {
    expect starts.any(start => paused(sent, charger, start, start + 5m) == 0s)
  }
}

test "cars share the waiting, whatever their maximums and times of arrival" with scenarios {
  var night = Night { amps: 32 }
  for at, charger in ["A", "B", "C", "D", "E", "F"] {
    night.arrive(charger, if at % 2 == 0 { "all 6 16" } else { "all 6 32" }, 12m * at)
  }

  night.dip(22, 20s, first: 2m, gaps: [5m])
  expect_even_pauses(night.replay(), "A B C D E F", from: 1h)
}

test "alike cars share the waiting, and a larger one still gets its turns" with scenarios {
  var night = Night { amps: 32 }
  night.arrive("A B C D E F", "L1 6 16")
  night.arrive("G", "L1 13 32")
  night.dip(22, 20s, first: 2m, gaps: [5m])
  sent = night.replay()
  expect_even_pauses(sent, "A B C D E F")
  expect charged(sent, "G") >= 2h
}

// At each rise, one of A and B can start at once, and the other has to wait for S to answer.
test "cars share the waiting, even if no wait outlasts a handover" with scenarios {
  var night = Night { amps: 32 }
  night.arrive("S", "L1 6 12")
  night.arrive("A B", "L1 13 13")
  night.dip(12, 5s, first: 5s, gaps: [10s])
  expect_even_pauses(night.replay(), "A B")
}

// ---- A meter that moves as fast as the chargers answer ----

test "a wobble on one phase doesn't keep a three-phase car from starting" with scenarios {
  set_time_limit(120s)
  var night = Night { amps: 32 }
  night.arrive("A", "L1 6 32")
  night.arrive("B", "L2 6 32")
  night.arrive("X", "all 6 32", 61s)
  night.dip(30, 1s, first: 11s, gaps: [2s])
  sent = night.replay()
  expect sent.first_where(limit => limit.charger == "X")
    == Sent { time: 63s, charger: "X", amps: 15 }
  expect sent.all(limit => limit.amps > 0)
}

test "a meter that keeps time with the answers doesn't stop a car that always fits" with scenarios {
  set_time_limit(120s)
  var night = night_with_room_for_either()
  night.dip(11, 2s, first: 1m, gaps: [4s])
  expect charged(night.replay(), "B") >= 3h
}

// X or Y always owes an answer, on a phase that's over. To start B sooner, the other would have to
// be kept below its share of a phase that has room: see the known limit in README.md.
test "no current is left idle for a car that two flickering phases shut out" with scenarios {
  var night = Night { amps: 32 }
  night.arrive("X", "L1 6 32")
  night.arrive("Y", "L2 6 32")
  night.arrive("A", "all 6 6")
  night.arrive("B", "all 6 6", 1m)
  for second in 30..1200 {
    night.events.push(
      (1s * second, if second % 2 == 0 { "supply 32 20 32" } else { "supply 20 32 32" })
    )
  }

  sent = night.replay()
  for charger in ["X", "Y"] {
    expect sent.count(limit => limit.charger == charger and limit.amps == 20) > 500
  }

  expect 19m < paused(sent, "B") <= 20m + 2s
}

// ---- Faulty chargers ----

test "a faulty charger doesn't cost the same neighbor every time" with scenarios {
  var night = night_with_room_for_one()
  night.repeat("mute A", first: 14m, gap: 1h)
  night.repeat("unmute A", first: 21m + 30s, gap: 1h)
  expect_even_pauses(night.replay(), "B C D")
}

test "a charger that comes back doesn't wipe out what the others owe each other" with scenarios {
  var night = Night { amps: 35 }
  night.arrive("A", "L1 6 32")
  night.arrive("B U", "L1 6 16")
  night.arrive("C", "L1 6 32")
  night.dip(24, 12m + 17s, first: 9s, gaps: [30m])
  night.repeat("mute U", first: 25m + 27s, gap: 30m)
  night.repeat("unmute U", first: 39m + 53s, gap: 30m)
  expect_even_pauses(night.replay(), "A B C")
}

// ---- Minimums that keep changing ----

test "a car whose new minimum never fits doesn't unbalance those that it was like" with scenarios {
  var night = night_with_pump()
  night.arrive("X", "L1 6 16")
  night.events.push((30s, "range X 20 32"))
  expect_even_pauses(night.replay(), "A B C")
}

test "a car whose minimum drops for five seconds in ten minutes keeps its turns" with scenarios {
  var night = night_with_room_for_one()
  night.repeat("range B 4 16", first: 4m, gap: 10m)
  night.repeat("range B 6 16", first: 4m + 5s, gap: 10m)
  sent = night.replay()
  for charger in "A B C D".words() { expect charged(sent, charger) >= 105m }
}

test "a car whose minimum alternates in each turn keeps its turns" with scenarios {
  var night = Night { amps: 13 }
  night.arrive("A B C X", "L1 6 16")
  night.repeat("range X 13 16", first: 10m, gap: 30m)
  night.repeat("range X 6 16", first: 25m, gap: 30m)
  sent = night.replay()
  for charger in "A B C X".words() { expect charged(sent, charger) >= 150m }
}

test "a minimum that keeps time with the answers doesn't stop the other car" with scenarios {
  set_time_limit(120s)
  var night = night_with_room_for_either()
  night.repeat("range A 20 32", first: 1m, gap: 4s)
  night.repeat("range A 12 16", first: 1m + 2s, gap: 4s)
  expect charged(night.replay(), "B") >= 3h
}

// Each time, both cars are started on what they still hold, and then stopped to make room for 12 A.
test "a minimum that flips faster than the answers doesn't stop the other car" with scenarios {
  set_time_limit(120s)
  var night = Night { amps: 16 }
  night.arrive("A B", "L1 6 16")
  night.repeat("range A 6 16", first: 1m, gap: 1s)
  night.repeat("range A 12 16", first: 1m, gap: 1s)
  expect charged(night.replay(), "B") >= 3h
}

// A never charges, so it would always have the least lead.
test "a car that its minimum keeps shutting out doesn't use up a like car's turns" with scenarios {
  set_time_limit(120s)
  var night = night_with_room_for_either()
  night.arrive("C", "all 12 16")
  night.repeat("range A 20 32", first: 1m, gap: 4s)
  night.repeat("range A 12 16", first: 1m + 2s, gap: 4s)
  sent = night.replay()
  expect charged(sent, "B") >= 3h and charged(sent, "C") >= 3h
}
