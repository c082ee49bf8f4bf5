// These tests run the real main on a simulated machine.
import server/scenarios { CommandResult, run_command }
import ./scenario { format_time }

fn with_tool(scene: fn()) { scenarios.run(main, autostart: false, scene) }

fn expect_replay(input: Str, output: Str) {
  with_tool(() => {
    expect run_command("", input: input) == CommandResult { stdout: "{output}\n" }
  })
}

test "replays a handover, with a mistaken acknowledgment and a silent charger" with scenarios {
  input = """
    supply 32 32 32
    0:00:00 arrive A all 6 32
    0:00:01 ack A
    0:01:00 arrive B L2 6 32
    0:01:01 ack A 7
    0:01:40 status
    0:01:45 ack A
    0:01:46 ack B
    0:02:00 depart A
    0:02:00 status
    """
  output = """
    0:00:00 car arrives at A: 6 to 32 A on all
    0:00:00 send #1 to A: 32 A on all
    0:00:01 A acknowledges #1
    0:01:00 car arrives at B: 6 to 32 A on L2
    0:01:00 send #2 to A: 16 A on all
    0:01:01 A acknowledges #7 (ignored)
    0:01:30 A is silent
    0:01:30 repeat #2 to A: 16 A on all
    0:01:40 committed 32/32/32 A
    0:01:40   A: charging, limit 16 A, counts as 32/32/32 A, silent
    0:01:40   B: waiting, limit 0 A, counts as 0/0/0 A
    0:01:45 A acknowledges #2
    0:01:45 A is answering again
    0:01:45 send #3 to B: 16 A on L2
    0:01:46 B acknowledges #3
    0:02:00 car leaves A
    0:02:00 send #4 to A: 0 A on all
    0:02:00 committed 16/32/16 A
    0:02:00   A: no car, limit 0 A, counts as 16/16/16 A
    0:02:00   B: charging, limit 16 A, counts as 0/16/0 A
    """
  expect_replay(input, output)
}

test "a late answer that's written as it's printed frees nothing" with scenarios {
  input = """
    supply 32 32 32
    0:00:00 arrive A L1 6 32
    0:00:01 arrive B L1 6 32
    0:00:02 ack A #1
    """
  output = """
    0:00:00 car arrives at A: 6 to 32 A on L1
    0:00:00 send #1 to A: 32 A on L1
    0:00:01 car arrives at B: 6 to 32 A on L1
    0:00:01 send #2 to A: 16 A on L1
    0:00:02 A acknowledges #1
    """
  expect_replay(input, output)
}

test "an answer at the very moment of the timeout is in time" with scenarios {
  output = """
    0:00:00 car arrives at A: 6 to 8 A on L1
    0:00:00 send #1 to A: 8 A on L1
    0:00:30 A acknowledges #1
    """
  expect_replay("supply 9 9 9\n0:00:00 arrive A L1 6 8\n0:00:30 ack A", output)
}

test "chargers answer by themselves, unless they're muted" with scenarios {
  input = """
    supply 10 10 10
    turn 0:10:00
    auto-ack 0:00:02
    0:00:00 arrive A L1 6 32
    0:01:00 arrive B L1 6 32
    0:05:00 mute A
    0:11:10 unmute A
    0:12:00 status
    """
  output = """
    0:00:00 car arrives at A: 6 to 32 A on L1
    0:00:00 send #1 to A: 10 A on L1
    0:00:02 A acknowledges #1
    0:01:00 car arrives at B: 6 to 32 A on L1
    0:11:00 send #2 to A: 0 A on L1
    0:11:30 A is silent
    0:11:30 repeat #2 to A: 0 A on L1
    0:11:32 A acknowledges #2
    0:11:32 A is answering again
    0:11:32 send #3 to B: 10 A on L1
    0:11:34 B acknowledges #3
    0:12:00 committed 10/0/0 A
    0:12:00   B: charging, limit 10 A, counts as 10/0/0 A
    0:12:00   A: waiting, limit 0 A, counts as 0/0/0 A
    """
  expect_replay(input, output)
}

test "an automatic answer may take no time, even at the latest time there is" with scenarios {
  output = """
    320255973:00:00 car arrives at A: 6 to 8 A on L1
    320255973:00:00 send #1 to A: 8 A on L1
    320255973:00:00 A acknowledges #1
    """
  expect_replay("supply 9 9 9\nauto-ack 0:00:00\n320255973:00:00 arrive A L1 6 8", output)
}

// Replays the input, and expects these to be all the lines that have any of the words in them.
fn expect_lines(input: Str, words: [Str], lines: Str) {
  with_tool(() => {
    result = run_command("", input: input)
    expect result.exit_code == 0
    expect result.stdout.lines().filter(line => words.any(word => line.contains(word)))
      == lines.lines()
  })
}

test "longest-timeout limits the time that a charger can earn" with scenarios {
  (setting, time) = each(("longest-timeout 0:00:45", "0:01:45"), ("", "0:02:00"))
  input = """
    supply 16 16 16
    {setting}
    0:00:00 arrive A L1 6 16
    0:00:40 ack A
    0:01:00 depart A
    0:02:10 status
    """
  expect_lines(input, ["is silent"], "0:00:30 A is silent\n{time} A is silent")
}

// Replays the input, and expects these lines from the time that the first of them has.
fn expect_ending(input: Str, lines: Str) {
  with_tool(() => {
    result = run_command("", input: input)
    expect result.exit_code == 0
    (time, _) = lines.cut(' ')
    expect result.stdout.lines().filter(line => line >= time) == lines.lines()
  })
}

test "replays a drop in supply, and a rise" with scenarios {
  input = """
    supply 32 32 32
    auto-ack 0:00:02
    0:00:00 arrive A all 6 32
    0:01:00 arrive B L1 6 32
    0:05:00 supply 20 32 32
    0:10:00 supply 32 32 32
    """
  ending = """
    0:05:00 supply is 20/32/32 A
    0:05:00 L1 is over by 12 A
    0:05:00 send #4 to A: 10 A on all
    0:05:00 send #5 to B: 10 A on L1
    0:05:02 A acknowledges #4
    0:05:02 B acknowledges #5
    0:05:02 L1 is within its limit
    0:10:00 supply is 32/32/32 A
    0:10:00 send #6 to A: 16 A on all
    0:10:00 send #7 to B: 16 A on L1
    """
  expect_ending(input, ending)
}

test "a phase that's over holds up its own arrivals, and no others" with scenarios {
  input = """
    supply 16 16 16
    0:00:00 arrive A L1 6 16
    0:00:02 ack A
    0:01:00 supply 12 16 16
    0:01:05 arrive B L1 6 16
    0:01:10 arrive C L2 6 16
    0:01:15 ack A 2
    0:01:20 ack A 3
    """
  ending = """
    0:01:00 supply is 12/16/16 A
    0:01:00 L1 is over by 4 A
    0:01:00 send #2 to A: 12 A on L1
    0:01:05 car arrives at B: 6 to 16 A on L1
    0:01:05 send #3 to A: 6 A on L1
    0:01:10 car arrives at C: 6 to 16 A on L2
    0:01:10 send #4 to C: 16 A on L2
    0:01:15 A acknowledges #2
    0:01:15 L1 is within its limit
    0:01:20 A acknowledges #3
    0:01:20 send #5 to B: 6 A on L1
    """
  expect_ending(input, ending)
}

test "whether a car needs more than the supply goes by the present limits" with scenarios {
  input = """
    supply 16 16 16
    auto-ack 0:00:02
    0:00:00 arrive A all 10 16
    0:01:00 supply 16 8 16
    0:02:00 status
    0:03:00 supply 16 10 16
    """
  ending = """
    0:01:00 supply is 16/8/16 A
    0:01:00 L2 is over by 8 A
    0:01:00 send #2 to A: 0 A on all
    0:01:02 A acknowledges #2
    0:01:02 L2 is within its limit
    0:02:00 committed 0/0/0 A
    0:02:00   A: needs more than the supply, limit 0 A, counts as 0/0/0 A
    0:03:00 supply is 16/10/16 A
    0:03:00 send #3 to A: 10 A on all
    """
  expect_ending(input, ending)
}

test "each phase whose excess has changed is reported, in order" with scenarios {
  input = """
    supply 16 16 16
    0:00:00 arrive A all 6 16
    0:00:01 supply 15 14 13
    0:00:02 supply 16 14 12
    """
  lines = """
    0:00:01 L1 is over by 1 A
    0:00:01 L2 is over by 2 A
    0:00:01 L3 is over by 3 A
    0:00:02 L1 is within its limit
    0:00:02 L3 is over by 4 A
    """
  expect_lines(input, ["over", "within"], lines)
}

test "giving the same limits again changes nothing" with scenarios {
  arrivals = ["A all 6 16", "B L1 6 32", "C L1 6 32"]
  var evening = "supply 16 16 16\nauto-ack 0:00:02\n"
  var repeating = copy evening
  for minute in 0..20 {
    if arrivals.get(minute) is some(arrival) {
      evening.add("0:0{minute}:00 arrive {arrival}\n")
      repeating.add("0:0{minute}:00 arrive {arrival}\n")
    }

    repeating.add("0:{minute.zero_pad(2)}:30 supply 16 16 16\n")
  }

  with_tool(() => {
    plain = run_command("", input: "{evening}0:20:00 status").stdout
    repeated = run_command("", input: "{repeating}0:20:00 status").stdout
    expect plain.contains("0:17:00 send #4 to B: 0 A on L1")
    expect repeated.count("supply is 16/16/16 A") == 20
    expect repeated.lines().filter(line => not line.contains("supply is")) == plain.lines()
  })
}

test "the others make up for a silent charger, until it alone is over the limit" with scenarios {
  input = """
    supply 32 32 32
    auto-ack 0:00:02
    0:00:00 arrive A L1 6 16
    0:00:00 arrive B L1 6 16
    0:01:00 mute A
    0:05:00 supply 24 32 32
    0:06:10 supply 10 32 32
    0:06:30 unmute A
    0:06:43 mute B
    """
  ending = """
    0:05:00 supply is 24/32/32 A
    0:05:00 L1 is over by 8 A
    0:05:00 send #3 to A: 12 A on L1
    0:05:00 send #4 to B: 12 A on L1
    0:05:02 B acknowledges #4
    0:05:02 L1 is over by 4 A
    0:05:30 A is silent
    0:05:30 repeat #3 to A: 12 A on L1
    0:05:30 send #5 to B: 8 A on L1
    0:05:32 B acknowledges #5
    0:05:32 L1 is within its limit
    0:06:00 repeat #3 to A: 12 A on L1
    0:06:10 supply is 10/32/32 A
    0:06:10 L1 is over by 14 A
    0:06:10 send #6 to A: 0 A on L1
    0:06:10 send #7 to B: 0 A on L1
    0:06:12 B acknowledges #7
    0:06:12 L1 is over by 6 A
    0:06:40 repeat #6 to A: 0 A on L1
    0:06:42 A acknowledges #6
    0:06:42 A is answering again
    0:06:42 L1 is within its limit
    0:06:42 send #8 to A: 10 A on L1
    """
  expect_ending(input, ending)
}

test "a charger that has earned a minute gets 30 seconds while its phase is over" with scenarios {
  input = """
    supply 32 32 32
    auto-ack 0:00:02
    0:00:00 mute A
    0:00:00 arrive A L1 6 16
    0:00:00 arrive B L1 6 16
    0:00:40 unmute A
    0:02:00 mute A
    0:05:00 supply 24 32 32
    0:05:45 status
    """
  ending = """
    0:01:02 A acknowledges #1
    0:01:02 A is answering again
    0:05:00 supply is 24/32/32 A
    0:05:00 L1 is over by 8 A
    0:05:00 send #3 to A: 12 A on L1
    0:05:00 send #4 to B: 12 A on L1
    0:05:02 B acknowledges #4
    0:05:02 L1 is over by 4 A
    0:05:30 A is silent
    0:05:30 repeat #3 to A: 12 A on L1
    0:05:30 send #5 to B: 8 A on L1
    0:05:32 B acknowledges #5
    0:05:32 L1 is within its limit
    0:05:45 committed 24/0/0 A
    0:05:45   A: charging, limit 12 A, counts as 16/0/0 A, silent
    0:05:45   B: charging, limit 8 A, counts as 8/0/0 A
    """
  expect_ending(input, ending)
}

// The cars arrive at 0:00:00, and their chargers answer in two seconds.
fn opening(amps: Int, cars: [Str]) -> Text {
  arrivals = cars.map(car => "0:00:00 arrive {car}\n").join("")
  "supply {amps} {amps} {amps}\nauto-ack 0:00:02\n{arrivals}"
}

test "a car gives up current and takes it back, and the same range again sends nothing"
    with scenarios {
  events = """
    0:10:00 range A 6 8
    0:20:00 range A 6 32
    0:21:00 range A 6 32
    """
  ending = """
    0:10:00 car at A now takes 6 to 8 A
    0:10:00 send #4 to A: 8 A on L1
    0:10:02 A acknowledges #4
    0:10:02 send #5 to B: 24 A on L1
    0:10:04 B acknowledges #5
    0:20:00 car at A now takes 6 to 32 A
    0:20:00 send #6 to B: 16 A on L1
    0:20:02 B acknowledges #6
    0:20:02 send #7 to A: 16 A on L1
    0:20:04 A acknowledges #7
    0:21:00 car at A now takes 6 to 32 A
    """
  expect_ending(opening(32, ["A L1 6 32", "B L1 6 32"]) + events, ending)
}

test "a higher minimum brings a larger share, on the same phases" with scenarios {
  events = "0:10:00 range A 10 32\n0:11:00 status"
  ending = """
    0:10:00 car at A now takes 10 to 32 A
    0:10:00 send #4 to B: 14 A on L2
    0:10:02 B acknowledges #4
    0:10:02 send #5 to A: 18 A on all
    0:10:04 A acknowledges #5
    0:11:00 committed 18/32/18 A
    0:11:00   A: charging, limit 18 A, counts as 18/18/18 A
    0:11:00   B: charging, limit 14 A, counts as 0/14/0 A
    """
  expect_ending(opening(32, ["A all 6 32", "B L2 6 32"]) + events, ending)
}

test "new maximums leave the line and the turn as they were" with scenarios {
  events = "0:05:00 range C 6 7\n0:10:00 range A 6 7\n0:16:00 status"
  ending = """
    0:05:00 car at C now takes 6 to 7 A
    0:10:00 car at A now takes 6 to 7 A
    0:10:00 send #4 to A: 7 A on L1
    0:10:02 A acknowledges #4
    0:10:02 send #5 to B: 9 A on L1
    0:10:04 B acknowledges #5
    0:15:00 send #6 to B: 0 A on L1
    0:15:02 B acknowledges #6
    0:15:02 send #7 to C: 7 A on L1
    0:15:04 C acknowledges #7
    0:16:00 committed 14/0/0 A
    0:16:00   C: charging, limit 7 A, counts as 7/0/0 A
    0:16:00   A: charging, limit 7 A, counts as 7/0/0 A
    0:16:00   B: waiting, limit 0 A, counts as 0/0/0 A
    """
  expect_ending(opening(16, ["A L1 6 16", "B L1 6 16", "C L1 6 16"]) + events, ending)
}

test "a lower minimum lets a waiting car start" with scenarios {
  events = "0:05:00 range B 6 16\n0:06:00 status"
  ending = """
    0:05:00 car at B now takes 6 to 16 A
    0:05:00 send #2 to A: 8 A on L1
    0:05:02 A acknowledges #2
    0:05:02 send #3 to B: 8 A on L1
    0:05:04 B acknowledges #3
    0:06:00 committed 16/0/0 A
    0:06:00   A: charging, limit 8 A, counts as 8/0/0 A
    0:06:00   B: charging, limit 8 A, counts as 8/0/0 A
    """
  expect_ending(opening(16, ["A L1 6 16", "B L1 13 16"]) + events, ending)
}

test "a car whose new minimum is more than the supply stops, and keeps its place" with scenarios {
  events = "0:05:00 range A 20 32\n0:06:00 status"
  ending = """
    0:05:00 car at A now takes 20 to 32 A
    0:05:00 send #4 to A: 0 A on L1
    0:05:02 A acknowledges #4
    0:05:02 send #5 to B: 16 A on L1
    0:05:04 B acknowledges #5
    0:06:00 committed 16/0/0 A
    0:06:00   A: needs more than the supply, limit 0 A, counts as 0/0/0 A
    0:06:00   B: charging, limit 16 A, counts as 16/0/0 A
    """
  expect_ending(opening(16, ["A L1 6 16", "B L1 6 16"]) + events, ending)
}

test "a range for no car, or a bad one, exits with 1 and names its line" with scenarios {
  start = opening(16, ["A L1 6 16", "Y L2 6 16"]) + "0:01:00 depart Y\n"
  with_tool(() => {
    for (event, message) in [
      ("0:01:00 range Z 6 16", "that charger has no car"),
      ("0:01:00 range Y 6 16", "that charger has no car"),
      ("0:02:00 range Y 6 16", "that charger has no car"),
      ("0:01:00 range A 10 8", "the minimum has to be at least 1, and no more than the maximum"),
      ("0:01:00 range A 0 8", "the minimum has to be at least 1, and no more than the maximum"),
    ] {
      result = run_command("", input: start + event)
      expect result.exit_code == 1 and result.stderr == "chargers: line 6: {message}\n"
    }
  })
}

// Ten hours in a garage whose chargers answer in two seconds.
type Night { amps: Int, events: List<(Duration, Text)> = [] }

// A limit that the replay printed.
data Sent { time: Duration, charger: Text, amps: Int }

fn Night.arrive(edit self, chargers: Str, car: Str, time: Duration = 0s) {
  for charger in chargers.words() { @events.push((time, "arrive {charger} {car}")) }
}

// L1 drops to `low` for `span` at a time. The gaps, from start to start, repeat until morning.
fn Night.dip(edit self, low: Int, span: Duration, first: Duration, gaps: [Duration]) {
  var start = first, count = 0
  while start < 10h {
    @events.push((start, "supply {low} {@amps} {@amps}"))
    @events.push((start + span, "supply {@amps} {@amps} {@amps}"))
    start += gaps[count % gaps.size]
    count += 1
  }
}

fn Night.repeat(edit self, event: Str, first: Duration, gap: Duration) {
  var time = first
  while time < 10h {
    @events.push((time, event))
    time += gap
  }
}

fn Night.replay(self) -> List<Sent> {
  var input = "supply {@amps} {@amps} {@amps}\nauto-ack 0:00:02\n", sent = List<Sent>()
  for (time, event) in @events.filter(event => event.0 <= 10h).sorted_by(event => event.0) {
    input.add("{format_time(time)} {event}\n")
  }

  with_tool(() => {
    result = run_command("", input: "{input}10:00:00 status")
    expect result.exit_code == 0
    for line in result.stdout.lines() {
      [clock, "send", _, _, charger, amps, ..] = line.words().list() else continue
      [hours, minutes, seconds] = clock.split(':').map(number) else panic("no time in {line}")
      time = 1h * hours + 1m * minutes + 1s * seconds
      sent.push(Sent { time, charger: charger.trim_suffix(":"), amps: number(amps) })
    }
  })

  sent
}

fn number(word: Str) -> Int { word.to_int() else panic("{word} isn't a number") }

// For how long the latest limit that the charger was sent is 0 A, or it has been sent none.
fn paused(sent: [Sent], charger: Str, from: Duration = 0s, until: Duration = 10h) -> Duration {
  var total = 0s, since = from, amps = 0
  for limit in sent.filter(limit => limit.charger == charger and limit.time < until) {
    time = max(limit.time, from)
    if amps == 0 { total += time - since }
    since = time
    amps = limit.amps
  }

  if amps == 0 { total + (until - since) } else { total }
}

fn charged(sent: [Sent], charger: Str) -> Duration { 10h - paused(sent, charger) }

fn expect_even_pauses(sent: [Sent], chargers: Str, from: Duration = 0s) {
  times = chargers.words().map(charger => paused(sent, charger, from)).sorted()
  expect times[times.size - 1] - times[0] <= 45m
}

fn night_with_pump() -> Night {
  var night = Night { amps: 16 }
  night.arrive("A B C", "L1 6 16")
  night.dip(10, 1m, first: 5m, gaps: [10m])
  night
}

test "three cars share the waiting, when a pump runs for one minute in ten" with scenarios {
  expect_even_pauses(night_with_pump().replay(), "A B C")
}

test "six cars share the waiting, when the dips are irregular" with scenarios {
  var night = Night { amps: 32 }
  night.arrive("A B C D E F", "all 6 16")
  night.dip(22, 30s, first: 4m, gaps: [7m, 11m, 4m])
  expect_even_pauses(night.replay(), "A B C D E F")
}

test "eleven cars share the waiting, and none is paused in every dip" with scenarios {
  chargers = "A B C D E F G H I J K"
  var night = Night { amps: 63 }
  night.arrive(chargers, "all 6 16")
  night.dip(57, 5m, first: 20m, gaps: [30m])
  sent = night.replay()
  expect_even_pauses(sent, chargers)
  starts = List.filled_by(20, dip => 20m + 30m * dip)
  for charger in chargers.words() {
    expect starts.any(start => paused(sent, charger, start, start + 5m) == 0s)
  }
}

test "cars share the waiting, whatever their maximums and times of arrival" with scenarios {
  var night = Night { amps: 32 }
  for at, charger in ["A", "B", "C", "D", "E", "F"] {
    night.arrive(charger, if at % 2 == 0 { "all 6 16" } else { "all 6 32" }, 12m * at)
  }

  night.dip(22, 20s, first: 2m, gaps: [5m])
  expect_even_pauses(night.replay(), "A B C D E F", from: 1h)
}

test "alike cars share the waiting, and a larger one still gets its turns" with scenarios {
  var night = Night { amps: 32 }
  night.arrive("A B C D E F", "L1 6 16")
  night.arrive("G", "L1 13 32")
  night.dip(22, 20s, first: 2m, gaps: [5m])
  sent = night.replay()
  expect_even_pauses(sent, "A B C D E F")
  expect charged(sent, "G") >= 2h
}

test "an arrival waits at the back, and isn't owed the hours before it came" with scenarios {
  var night = night_with_pump()
  night.arrive("D", "L1 6 16", 5h)
  sent = night.replay()
  expect paused(sent, "D", 5h, 5h + 15m) == 15m
  expect_even_pauses(sent, "A B C D", from: 5h)
}

// At each rise, one of A and B can start at once, and the other has to wait for S to answer.
test "cars share the waiting, even if no wait outlasts a handover" with scenarios {
  var night = Night { amps: 32 }
  night.arrive("S", "L1 6 12")
  night.arrive("A B", "L1 13 13")
  night.dip(12, 5s, first: 5s, gaps: [10s])
  expect_even_pauses(night.replay(), "A B")
}

// X or Y always owes an answer, on a phase that's over. To start B sooner, the other would have to
// be kept below its share of a phase that has room: see the stated limit in NOTES.md.
test "no current is left idle for a car that two flickering phases shut out" with scenarios {
  var night = Night { amps: 32 }
  night.arrive("X", "L1 6 32")
  night.arrive("Y", "L2 6 32")
  night.arrive("A", "all 6 6")
  night.arrive("B", "all 6 6", 1m)
  for second in 30..1200 {
    night.events.push(
      (1s * second, if second % 2 == 0 { "supply 32 20 32" } else { "supply 20 32 32" })
    )
  }

  sent = night.replay()
  for charger in ["X", "Y"] {
    expect sent.count(limit => limit.charger == charger and limit.amps == 20) > 500
  }

  expect 19m < paused(sent, "B") <= 20m + 2s
}

test "on a steady supply, the pause goes round in order" with scenarios {
  var night = Night { amps: 16 }
  night.arrive("A B C", "L1 6 16")
  sent = night.replay()
  expect ["A", "B", "C"].map(charger => (paused(sent, charger) + 30s) / 1m) == [195, 195, 210]
  pauses = sent.filter(limit => limit.amps == 0).map(limit => (limit.time, limit.charger))
  expect pauses == List.filled_by(40, turn => (15m * (turn + 1), Text(["B", "A", "C"][turn % 3])))
}

test "a wobble on one phase doesn't keep a three-phase car from starting" with scenarios {
  set_time_limit(120s)
  var night = Night { amps: 32 }
  night.arrive("A", "L1 6 32")
  night.arrive("B", "L2 6 32")
  night.arrive("X", "all 6 32", 61s)
  night.dip(30, 1s, first: 11s, gaps: [2s])
  sent = night.replay()
  expect sent.first_where(limit => limit.charger == "X")
    == Sent { time: 63s, charger: "X", amps: 15 }
  expect sent.all(limit => limit.amps > 0)
}

test "on a steady supply, two parked cars take turns to be paused for a visitor" with scenarios {
  var night = Night { amps: 16 }
  night.arrive("A B", "L1 6 16")
  night.repeat("arrive V L1 6 16", first: 1m, gap: 30m)
  night.repeat("depart V", first: 30m, gap: 30m)
  sent = night.replay()
  expect_even_pauses(sent, "A B")
  expect charged(sent, "V") >= 4h
}

test "the car that was paused for a visitor doesn't also take the dip that follows" with scenarios {
  var night = Night { amps: 16 }
  night.arrive("A B", "L1 6 16")
  night.repeat("arrive V L1 6 16", first: 1m, gap: 90m)
  night.repeat("depart V", first: 30m, gap: 90m)
  night.dip(10, 33m, first: 32m, gaps: [90m])
  expect_even_pauses(night.replay(), "A B")
}

fn night_with_room_for_one() -> Night {
  var night = Night { amps: 10 }
  night.arrive("A B C D", "L1 6 16")
  night
}

test "a faulty charger doesn't cost the same neighbor every time" with scenarios {
  var night = night_with_room_for_one()
  night.repeat("mute A", first: 14m, gap: 1h)
  night.repeat("unmute A", first: 21m + 30s, gap: 1h)
  expect_even_pauses(night.replay(), "B C D")
}

test "a charger that comes back doesn't wipe out what the others owe each other" with scenarios {
  var night = Night { amps: 35 }
  night.arrive("A", "L1 6 32")
  night.arrive("B U", "L1 6 16")
  night.arrive("C", "L1 6 32")
  night.dip(24, 12m + 17s, first: 9s, gaps: [30m])
  night.repeat("mute U", first: 25m + 27s, gap: 30m)
  night.repeat("unmute U", first: 39m + 53s, gap: 30m)
  expect_even_pauses(night.replay(), "A B C")
}

test "a car whose new minimum never fits doesn't unbalance those that it was like" with scenarios {
  var night = night_with_pump()
  night.arrive("X", "L1 6 16")
  night.events.push((30s, "range X 20 32"))
  expect_even_pauses(night.replay(), "A B C")
}

test "a car whose minimum drops for five seconds in ten minutes keeps its turns" with scenarios {
  var night = night_with_room_for_one()
  night.repeat("range B 4 16", first: 4m, gap: 10m)
  night.repeat("range B 6 16", first: 4m + 5s, gap: 10m)
  sent = night.replay()
  for charger in "A B C D".words() { expect charged(sent, charger) >= 105m }
}

test "a car whose minimum alternates in each turn keeps its turns" with scenarios {
  var night = Night { amps: 13 }
  night.arrive("A B C X", "L1 6 16")
  night.repeat("range X 13 16", first: 10m, gap: 30m)
  night.repeat("range X 6 16", first: 25m, gap: 30m)
  sent = night.replay()
  for charger in "A B C X".words() { expect charged(sent, charger) >= 150m }
}

test "a new minimum doesn't cost a car its place when the turn ends" with scenarios {
  start = opening(10, ["A L1 6 16", "B L1 6 16", "C L1 6 16", "D L1 6 16"])
  events = "0:01:00 range B 7 16\n0:14:00 range B 6 16\n0:16:00 status"
  ending = """
    0:15:02 A acknowledges #2
    0:15:02 send #3 to B: 10 A on L1
    0:15:04 B acknowledges #3
    0:16:00 committed 10/0/0 A
    0:16:00   B: charging, limit 10 A, counts as 10/0/0 A
    0:16:00   C: waiting, limit 0 A, counts as 0/0/0 A
    0:16:00   D: waiting, limit 0 A, counts as 0/0/0 A
    0:16:00   A: waiting, limit 0 A, counts as 0/0/0 A
    """
  expect_ending(start + events, ending)
}

fn night_with_room_for_either() -> Night {
  var night = Night { amps: 16 }
  night.arrive("A", "all 12 16")
  night.arrive("B", "L2 6 16")
  night
}

test "a meter that keeps time with the answers doesn't stop a car that always fits" with scenarios {
  set_time_limit(120s)
  var night = night_with_room_for_either()
  night.dip(11, 2s, first: 1m, gaps: [4s])
  expect charged(night.replay(), "B") >= 3h
}

test "a minimum that keeps time with the answers doesn't stop the other car" with scenarios {
  set_time_limit(120s)
  var night = night_with_room_for_either()
  night.repeat("range A 20 32", first: 1m, gap: 4s)
  night.repeat("range A 12 16", first: 1m + 2s, gap: 4s)
  expect charged(night.replay(), "B") >= 3h
}

// Each time, both cars are started on what they still hold, and then stopped to make room for 12 A.
test "a minimum that flips faster than the answers doesn't stop the other car" with scenarios {
  set_time_limit(120s)
  var night = Night { amps: 16 }
  night.arrive("A B", "L1 6 16")
  night.repeat("range A 6 16", first: 1m, gap: 1s)
  night.repeat("range A 12 16", first: 1m, gap: 1s)
  expect charged(night.replay(), "B") >= 3h
}

// A never charges, so it would always have the least lead.
test "a car that its minimum keeps shutting out doesn't use up a like car's turns" with scenarios {
  set_time_limit(120s)
  var night = night_with_room_for_either()
  night.arrive("C", "all 12 16")
  night.repeat("range A 20 32", first: 1m, gap: 4s)
  night.repeat("range A 12 16", first: 1m + 2s, gap: 4s)
  sent = night.replay()
  expect charged(sent, "B") >= 3h and charged(sent, "C") >= 3h
}

test "a mistake exits with 1, and names its line" with scenarios {
  with_tool(() => {
    for (line, message) in [
      ("0:0 status", "expected a time such as 1:05:00"),
      ("longest-timeout 0:00:00", "a turn or a timeout has to be longer than 0:00:00"),
      ("0:00:00 supply 16 -1 16", "expected a whole number, with no sign"),
      ("0:00:00 depart A", "that charger has no car"),
      ("0:00:00 ack A", "that charger hasn't been sent a command"),
    ] {
      expect run_command("-", input: "supply 9 9 9\n{line}\n")
        == CommandResult { exit_code: 1, stderr: "chargers: line 2: {message}\n" }
    }
  })
}

test "the mistake for an unknown event lists range too" with scenarios {
  with_tool(() => {
    result = run_command("", input: "supply 9 9 9\n0:00:01 rnge A 6 8")
    expect result.exit_code == 1 and result.stderr.starts_with("chargers: line 2: expected ")
    expect result.stderr.contains("range CHARGER MIN MAX")
  })
}

test "a file that can't be read exits with 2" with scenarios {
  with_tool(() => {
    expect run_command("x")
      == CommandResult { exit_code: 2, stderr: "chargers: \"x\": no such file or folder\n" }
  })
}
