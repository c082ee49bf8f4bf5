// Runs the real main on a simulated machine, and checks what it prints and how it exits.
import server/scenarios { CommandResult, run_command }

fn with_tool(scene: fn()) { scenarios.run(main, autostart: false, scene) }

// What the command prints for a scenario that has no mistake.
pub fn output_of(input: Str) -> Text {
  var output = ""
  with_tool(() => {
    result = run_command("", input: input)
    expect result.exit_code == 0 and result.stderr == ""
    output = result.stdout
  })

  output
}

// The start of a scenario. Any cars arrive at 0:00:00, and the chargers answer in two seconds.
pub fn opening(amps: Int, cars: [Str] = []) -> Text {
  arrivals = cars.map(car => "0:00:00 arrive {car}\n").join("")
  "supply {amps} {amps} {amps}\nauto-ack 0:00:02\n{arrivals}"
}

fn expect_replay(input: Str, output: Str) { expect output_of(input) == "{output}\n" }

// Expects these to be all the lines that have any of the words in them.
fn expect_lines(input: Str, words: [Str], lines: Str) {
  expect output_of(input).lines().filter(line => words.any(word => line.contains(word)))
    == lines.lines()
}

// Expects these lines from the time that the first of them has.
fn expect_ending(input: Str, lines: Str) {
  (time, _) = lines.cut(' ')
  expect output_of(input).lines().filter(line => line >= time) == lines.lines()
}

// ---- Arrivals and acknowledgments ----

test "replays a handover, with a mistaken acknowledgment and a silent charger" with scenarios {
  input = """
    supply 32 32 32
    0:00:00 arrive A all 6 32
    0:00:01 ack A
    0:01:00 arrive B L2 6 32
    0:01:01 ack A 7
    0:01:40 status
    0:01:45 ack A
    0:01:46 ack B
    0:02:00 depart A
    0:02:00 status
    """
  output = """
    0:00:00 car arrives at A: 6 to 32 A on all
    0:00:00 send #1 to A: 32 A on all
    0:00:01 A acknowledges #1
    0:01:00 car arrives at B: 6 to 32 A on L2
    0:01:00 send #2 to A: 16 A on all
    0:01:01 A acknowledges #7 (ignored)
    0:01:30 A is silent
    0:01:30 repeat #2 to A: 16 A on all
    0:01:40 committed 32/32/32 A
    0:01:40   A: charging, limit 16 A, counts as 32/32/32 A, silent
    0:01:40   B: waiting, limit 0 A, counts as 0/0/0 A
    0:01:45 A acknowledges #2
    0:01:45 A is answering again
    0:01:45 send #3 to B: 16 A on L2
    0:01:46 B acknowledges #3
    0:02:00 car leaves A
    0:02:00 send #4 to A: 0 A on all
    0:02:00 committed 16/32/16 A
    0:02:00   A: no car, limit 0 A, counts as 16/16/16 A
    0:02:00   B: charging, limit 16 A, counts as 0/16/0 A
    """
  expect_replay(input, output)
}

test "phases may be written in either case, but a charger's name keeps its case" with scenarios {
  input = """
    supply 16 16 16
    0:00:00 arrive A l2 6 8
    0:00:00 arrive a ALL 6 8
    """
  expect_lines(input, ["send"], "0:00:00 send #1 to A: 8 A on L2\n0:00:00 send #2 to a: 8 A on all")
}

test "a late answer that's written as it's printed frees nothing" with scenarios {
  input = """
    supply 32 32 32
    0:00:00 arrive A L1 6 32
    0:00:01 arrive B L1 6 32
    0:00:02 ack A #1
    """
  output = """
    0:00:00 car arrives at A: 6 to 32 A on L1
    0:00:00 send #1 to A: 32 A on L1
    0:00:01 car arrives at B: 6 to 32 A on L1
    0:00:01 send #2 to A: 16 A on L1
    0:00:02 A acknowledges #1
    """
  expect_replay(input, output)
}

test "a repeated answer is no mistake, but an outdated one is marked" with scenarios {
  input = """
    supply 32 32 32
    0:00:00 arrive A L1 6 32
    0:00:01 arrive B L1 6 32
    0:00:02 ack A 2
    0:00:03 ack A 2
    0:00:04 ack A 1
    """
  expect_ending(input, "0:00:03 A acknowledges #2\n0:00:04 A acknowledges #1 (ignored)")
}

test "chargers answer by themselves, unless they're muted" with scenarios {
  input = """
    supply 10 10 10
    turn 0:10:00
    auto-ack 0:00:02
    0:00:00 arrive A L1 6 32
    0:01:00 arrive B L1 6 32
    0:05:00 mute A
    0:11:10 unmute A
    0:12:00 status
    """
  output = """
    0:00:00 car arrives at A: 6 to 32 A on L1
    0:00:00 send #1 to A: 10 A on L1
    0:00:02 A acknowledges #1
    0:01:00 car arrives at B: 6 to 32 A on L1
    0:11:00 send #2 to A: 0 A on L1
    0:11:30 A is silent
    0:11:30 repeat #2 to A: 0 A on L1
    0:11:32 A acknowledges #2
    0:11:32 A is answering again
    0:11:32 send #3 to B: 10 A on L1
    0:11:34 B acknowledges #3
    0:12:00 committed 10/0/0 A
    0:12:00   B: charging, limit 10 A, counts as 10/0/0 A
    0:12:00   A: waiting, limit 0 A, counts as 0/0/0 A
    """
  expect_replay(input, output)
}

test "an automatic answer may take no time, even at the latest time there is" with scenarios {
  output = """
    320255973:00:00 car arrives at A: 6 to 8 A on L1
    320255973:00:00 send #1 to A: 8 A on L1
    320255973:00:00 A acknowledges #1
    """
  expect_replay("supply 9 9 9\nauto-ack 0:00:00\n320255973:00:00 arrive A L1 6 8", output)
}

// ---- Silent chargers ----

test "an answer at the very moment of the timeout is in time" with scenarios {
  output = """
    0:00:00 car arrives at A: 6 to 8 A on L1
    0:00:00 send #1 to A: 8 A on L1
    0:00:30 A acknowledges #1
    """
  expect_replay("supply 9 9 9\n0:00:00 arrive A L1 6 8\n0:00:30 ack A", output)
}

test "an answer to an earlier command restarts a charger's clock" with scenarios {
  input = """
    supply 32 32 32
    0:00:00 arrive A L1 6 32
    0:00:05 arrive B L1 6 32
    0:00:20 ack A 1
    0:00:55 status
    """
  ending = """
    0:00:05 car arrives at B: 6 to 32 A on L1
    0:00:05 send #2 to A: 16 A on L1
    0:00:20 A acknowledges #1
    0:00:35 repeat #2 to A: 16 A on L1
    0:00:50 A is silent
    0:00:55 committed 32/0/0 A
    0:00:55   A: charging, limit 16 A, counts as 32/0/0 A, silent
    0:00:55   B: waiting, limit 0 A, counts as 0/0/0 A
    """
  expect_ending(input, ending)
}

test "longest-timeout limits the time that a charger can earn" with scenarios {
  (setting, time) = each(("longest-timeout 0:00:45", "0:01:45"), ("", "0:02:00"))
  input = """
    supply 16 16 16
    {setting}
    0:00:00 arrive A L1 6 16
    0:00:40 ack A
    0:01:00 depart A
    0:02:10 status
    """
  expect_lines(input, ["is silent"], "0:00:30 A is silent\n{time} A is silent")
}

// When the turn ends at 0:30:00, B has charged for about 8 minutes to A's 15, so it carries on.
test "a car whose charger was briefly silent keeps what it's owed" with scenarios {
  events = """
    0:14:00 mute B
    0:16:00 unmute B
    0:23:00 supply 0 0 0
    0:29:50 supply 10 10 10
    0:31:00 status
    """
  lines = """
    0:15:32 B is silent
    0:16:04 B is answering again
    0:31:00   B: charging, limit 10 A, counts as 10/0/0 A
    0:31:00   A: waiting, limit 0 A, counts as 0/0/0 A
    """
  input = opening(10, ["A L1 6 16", "B L1 6 16"]) + events
  expect_lines(input, ["silent", "answering", "counts as"], lines)
}

test "a dead charger is freed by hand" with scenarios {
  events = """
    0:00:00 mute A
    0:00:00 arrive A all 6 32
    0:02:00 depart A
    0:03:00 arrive B L1 6 16
    0:04:10 ack A
    """
  ending = """
    0:04:10 A acknowledges #2
    0:04:10 A is answering again
    0:04:10 send #3 to B: 16 A on L1
    """
  expect_ending(opening(32) + events, ending)
  expect_lines(opening(32) + events, ["to B"], "0:04:10 send #3 to B: 16 A on L1")
}

// ---- Changes in supply ----

test "replays a drop in supply, and a rise" with scenarios {
  input = """
    supply 32 32 32
    auto-ack 0:00:02
    0:00:00 arrive A all 6 32
    0:01:00 arrive B L1 6 32
    0:05:00 supply 20 32 32
    0:10:00 supply 32 32 32
    """
  ending = """
    0:05:00 supply is 20/32/32 A
    0:05:00 L1 is over by 12 A
    0:05:00 send #4 to A: 10 A on all
    0:05:00 send #5 to B: 10 A on L1
    0:05:02 A acknowledges #4
    0:05:02 B acknowledges #5
    0:05:02 L1 is within its limit
    0:10:00 supply is 32/32/32 A
    0:10:00 send #6 to A: 16 A on all
    0:10:00 send #7 to B: 16 A on L1
    """
  expect_ending(input, ending)
}

test "a phase that's over holds up its own arrivals, and no others" with scenarios {
  input = """
    supply 16 16 16
    0:00:00 arrive A L1 6 16
    0:00:02 ack A
    0:01:00 supply 12 16 16
    0:01:05 arrive B L1 6 16
    0:01:10 arrive C L2 6 16
    0:01:15 ack A 2
    0:01:20 ack A 3
    """
  ending = """
    0:01:00 supply is 12/16/16 A
    0:01:00 L1 is over by 4 A
    0:01:00 send #2 to A: 12 A on L1
    0:01:05 car arrives at B: 6 to 16 A on L1
    0:01:05 send #3 to A: 6 A on L1
    0:01:10 car arrives at C: 6 to 16 A on L2
    0:01:10 send #4 to C: 16 A on L2
    0:01:15 A acknowledges #2
    0:01:15 L1 is within its limit
    0:01:20 A acknowledges #3
    0:01:20 send #5 to B: 6 A on L1
    """
  expect_ending(input, ending)
}

test "whether a car needs more than the supply goes by the present limits" with scenarios {
  input = """
    supply 16 16 16
    auto-ack 0:00:02
    0:00:00 arrive A all 10 16
    0:01:00 supply 16 8 16
    0:02:00 status
    0:03:00 supply 16 10 16
    """
  ending = """
    0:01:00 supply is 16/8/16 A
    0:01:00 L2 is over by 8 A
    0:01:00 send #2 to A: 0 A on all
    0:01:02 A acknowledges #2
    0:01:02 L2 is within its limit
    0:02:00 committed 0/0/0 A
    0:02:00   A: needs more than the supply, limit 0 A, counts as 0/0/0 A
    0:03:00 supply is 16/10/16 A
    0:03:00 send #3 to A: 10 A on all
    """
  expect_ending(input, ending)
}

test "each phase whose excess has changed is reported, in order" with scenarios {
  input = """
    supply 16 16 16
    0:00:00 arrive A all 6 16
    0:00:01 supply 15 14 13
    0:00:02 supply 16 14 12
    """
  lines = """
    0:00:01 L1 is over by 1 A
    0:00:01 L2 is over by 2 A
    0:00:01 L3 is over by 3 A
    0:00:02 L1 is within its limit
    0:00:02 L3 is over by 4 A
    """
  expect_lines(input, ["over", "within"], lines)
}

test "giving the same limits again changes nothing" with scenarios {
  arrivals = ["A all 6 16", "B L1 6 32", "C L1 6 32"]
  var evening = "supply 16 16 16\nauto-ack 0:00:02\n"
  var repeating = copy evening
  for minute in 0..20 {
    if arrivals.get(minute) is some(arrival) {
      evening.add("0:0{minute}:00 arrive {arrival}\n")
      repeating.add("0:0{minute}:00 arrive {arrival}\n")
    }

    repeating.add("0:{minute.zero_pad(2)}:30 supply 16 16 16\n")
  }

  with_tool(() => {
    plain = run_command("", input: "{evening}0:20:00 status").stdout
    repeated = run_command("", input: "{repeating}0:20:00 status").stdout
    expect plain.contains("0:17:00 send #4 to B: 0 A on L1")
    expect repeated.count("supply is 16/16/16 A") == 20
    expect repeated.lines().filter(line => not line.contains("supply is")) == plain.lines()
  })
}

test "the others make up for a silent charger, until it alone is over the limit" with scenarios {
  input = """
    supply 32 32 32
    auto-ack 0:00:02
    0:00:00 arrive A L1 6 16
    0:00:00 arrive B L1 6 16
    0:01:00 mute A
    0:05:00 supply 24 32 32
    0:06:10 supply 10 32 32
    0:06:30 unmute A
    0:06:43 mute B
    """
  ending = """
    0:05:00 supply is 24/32/32 A
    0:05:00 L1 is over by 8 A
    0:05:00 send #3 to A: 12 A on L1
    0:05:00 send #4 to B: 12 A on L1
    0:05:02 B acknowledges #4
    0:05:02 L1 is over by 4 A
    0:05:30 A is silent
    0:05:30 repeat #3 to A: 12 A on L1
    0:05:30 send #5 to B: 8 A on L1
    0:05:32 B acknowledges #5
    0:05:32 L1 is within its limit
    0:06:00 repeat #3 to A: 12 A on L1
    0:06:10 supply is 10/32/32 A
    0:06:10 L1 is over by 14 A
    0:06:10 send #6 to A: 0 A on L1
    0:06:10 send #7 to B: 0 A on L1
    0:06:12 B acknowledges #7
    0:06:12 L1 is over by 6 A
    0:06:40 repeat #6 to A: 0 A on L1
    0:06:42 A acknowledges #6
    0:06:42 A is answering again
    0:06:42 L1 is within its limit
    0:06:42 send #8 to A: 10 A on L1
    """
  expect_ending(input, ending)
}

test "a charger that has earned a minute gets 30 seconds while its phase is over" with scenarios {
  input = """
    supply 32 32 32
    auto-ack 0:00:02
    0:00:00 mute A
    0:00:00 arrive A L1 6 16
    0:00:00 arrive B L1 6 16
    0:00:40 unmute A
    0:02:00 mute A
    0:05:00 supply 24 32 32
    0:05:45 status
    """
  ending = """
    0:01:02 A acknowledges #1
    0:01:02 A is answering again
    0:05:00 supply is 24/32/32 A
    0:05:00 L1 is over by 8 A
    0:05:00 send #3 to A: 12 A on L1
    0:05:00 send #4 to B: 12 A on L1
    0:05:02 B acknowledges #4
    0:05:02 L1 is over by 4 A
    0:05:30 A is silent
    0:05:30 repeat #3 to A: 12 A on L1
    0:05:30 send #5 to B: 8 A on L1
    0:05:32 B acknowledges #5
    0:05:32 L1 is within its limit
    0:05:45 committed 24/0/0 A
    0:05:45   A: charging, limit 12 A, counts as 16/0/0 A, silent
    0:05:45   B: charging, limit 8 A, counts as 8/0/0 A
    """
  expect_ending(input, ending)
}

// ---- New ranges ----

test "a car gives up current and takes it back, and the same range again sends nothing"
    with scenarios {
  events = """
    0:10:00 range A 6 8
    0:20:00 range A 6 32
    0:21:00 range A 6 32
    """
  ending = """
    0:10:00 car at A now takes 6 to 8 A
    0:10:00 send #4 to A: 8 A on L1
    0:10:02 A acknowledges #4
    0:10:02 send #5 to B: 24 A on L1
    0:10:04 B acknowledges #5
    0:20:00 car at A now takes 6 to 32 A
    0:20:00 send #6 to B: 16 A on L1
    0:20:02 B acknowledges #6
    0:20:02 send #7 to A: 16 A on L1
    0:20:04 A acknowledges #7
    0:21:00 car at A now takes 6 to 32 A
    """
  expect_ending(opening(32, ["A L1 6 32", "B L1 6 32"]) + events, ending)
}

test "a higher minimum brings a larger share, on the same phases" with scenarios {
  events = "0:10:00 range A 10 32\n0:11:00 status"
  ending = """
    0:10:00 car at A now takes 10 to 32 A
    0:10:00 send #4 to B: 14 A on L2
    0:10:02 B acknowledges #4
    0:10:02 send #5 to A: 18 A on all
    0:10:04 A acknowledges #5
    0:11:00 committed 18/32/18 A
    0:11:00   A: charging, limit 18 A, counts as 18/18/18 A
    0:11:00   B: charging, limit 14 A, counts as 0/14/0 A
    """
  expect_ending(opening(32, ["A all 6 32", "B L2 6 32"]) + events, ending)
}

test "new maximums leave the line and the turn as they were" with scenarios {
  events = "0:05:00 range C 6 7\n0:10:00 range A 6 7\n0:16:00 status"
  ending = """
    0:05:00 car at C now takes 6 to 7 A
    0:10:00 car at A now takes 6 to 7 A
    0:10:00 send #4 to A: 7 A on L1
    0:10:02 A acknowledges #4
    0:10:02 send #5 to B: 9 A on L1
    0:10:04 B acknowledges #5
    0:15:00 send #6 to B: 0 A on L1
    0:15:02 B acknowledges #6
    0:15:02 send #7 to C: 7 A on L1
    0:15:04 C acknowledges #7
    0:16:00 committed 14/0/0 A
    0:16:00   C: charging, limit 7 A, counts as 7/0/0 A
    0:16:00   A: charging, limit 7 A, counts as 7/0/0 A
    0:16:00   B: waiting, limit 0 A, counts as 0/0/0 A
    """
  expect_ending(opening(16, ["A L1 6 16", "B L1 6 16", "C L1 6 16"]) + events, ending)
}

test "a lower minimum lets a waiting car start" with scenarios {
  events = "0:05:00 range B 6 16\n0:06:00 status"
  ending = """
    0:05:00 car at B now takes 6 to 16 A
    0:05:00 send #2 to A: 8 A on L1
    0:05:02 A acknowledges #2
    0:05:02 send #3 to B: 8 A on L1
    0:05:04 B acknowledges #3
    0:06:00 committed 16/0/0 A
    0:06:00   A: charging, limit 8 A, counts as 8/0/0 A
    0:06:00   B: charging, limit 8 A, counts as 8/0/0 A
    """
  expect_ending(opening(16, ["A L1 6 16", "B L1 13 16"]) + events, ending)
}

test "a car whose new minimum is more than the supply stops, and keeps its place" with scenarios {
  events = "0:05:00 range A 20 32\n0:06:00 status"
  ending = """
    0:05:00 car at A now takes 20 to 32 A
    0:05:00 send #4 to A: 0 A on L1
    0:05:02 A acknowledges #4
    0:05:02 send #5 to B: 16 A on L1
    0:05:04 B acknowledges #5
    0:06:00 committed 16/0/0 A
    0:06:00   A: needs more than the supply, limit 0 A, counts as 0/0/0 A
    0:06:00   B: charging, limit 16 A, counts as 16/0/0 A
    """
  expect_ending(opening(16, ["A L1 6 16", "B L1 6 16"]) + events, ending)
}

test "a new minimum doesn't cost a car its place when the turn ends" with scenarios {
  start = opening(10, ["A L1 6 16", "B L1 6 16", "C L1 6 16", "D L1 6 16"])
  events = "0:01:00 range B 7 16\n0:14:00 range B 6 16\n0:16:00 status"
  ending = """
    0:15:02 A acknowledges #2
    0:15:02 send #3 to B: 10 A on L1
    0:15:04 B acknowledges #3
    0:16:00 committed 10/0/0 A
    0:16:00   B: charging, limit 10 A, counts as 10/0/0 A
    0:16:00   C: waiting, limit 0 A, counts as 0/0/0 A
    0:16:00   D: waiting, limit 0 A, counts as 0/0/0 A
    0:16:00   A: waiting, limit 0 A, counts as 0/0/0 A
    """
  expect_ending(start + events, ending)
}

// ---- Mistakes ----

test "a mistake exits with 1, and names its line" with scenarios {
  with_tool(() => {
    for (line, message) in [
      ("0:0 status", "expected a time such as 1:05:00"),
      ("longest-timeout 0:00:00", "a turn or a timeout has to be longer than 0:00:00"),
      ("0:00:00 supply 16 -1 16", "expected a whole number, with no sign"),
      ("0:00:00 depart A", "that charger has no car"),
      ("0:00:00 ack A", "that charger hasn't been sent a command"),
    ] {
      expect run_command("-", input: "supply 9 9 9\n{line}\n")
        == CommandResult { exit_code: 1, stderr: "chargers: line 2: {message}\n" }
    }
  })
}

test "an impossible event stops the replay where it comes" with scenarios {
  input = "supply 16 16 16\n0:00:00 arrive A L1 6 8\n0:00:05 depart B"
  with_tool(() => {
    expect run_command("", input: input) == CommandResult {
      exit_code: 1,
      stdout: "0:00:00 car arrives at A: 6 to 8 A on L1\n0:00:00 send #1 to A: 8 A on L1\n",
      stderr: "chargers: line 3: that charger has no car\n",
    }
  })
}

test "a line that can't be read stops the replay before it starts" with scenarios {
  with_tool(() => {
    result = run_command("", input: "supply 16 16 16\n0:00:00 arrive A L1 6 8\n0:00:05 depart")
    expect result.exit_code == 1 and result.stdout == ""
    expect result.stderr.starts_with("chargers: line 3: expected ")
  })
}

test "a range for no car, or a bad one, exits with 1 and names its line" with scenarios {
  start = opening(16, ["A L1 6 16", "Y L2 6 16"]) + "0:01:00 depart Y\n"
  with_tool(() => {
    for (event, message) in [
      ("0:01:00 range Z 6 16", "that charger has no car"),
      ("0:01:00 range Y 6 16", "that charger has no car"),
      ("0:02:00 range Y 6 16", "that charger has no car"),
      ("0:01:00 range A 10 8", "the minimum has to be at least 1, and no more than the maximum"),
      ("0:01:00 range A 0 8", "the minimum has to be at least 1, and no more than the maximum"),
    ] {
      result = run_command("", input: start + event)
      expect result.exit_code == 1 and result.stderr == "chargers: line 6: {message}\n"
    }
  })
}

test "the mistake for an unknown event lists range too" with scenarios {
  with_tool(() => {
    result = run_command("", input: "supply 9 9 9\n0:00:01 rnge A 6 8")
    expect result.exit_code == 1 and result.stderr.starts_with("chargers: line 2: expected ")
    expect result.stderr.contains("range CHARGER MIN MAX")
  })
}

test "a file that can't be read exits with 2" with scenarios {
  with_tool(() => {
    expect run_command("x")
      == CommandResult { exit_code: 2, stderr: "chargers: \"x\": no such file or folder\n" }
  })
}
