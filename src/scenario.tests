const sample = """
  # Every kind of line.
  supply 32 25 0
  turn 0:10:00
  timeout 0:00:05  # A comment.
  longest-timeout 0:00:45
  auto-ack 0:00:02

  0:00:00 arrive A all 6 16
  0:00:00 ack A
  0:01:02 ack A 1
  0:02:00 range A 8 10
  100:00:00 depart A
  100:00:00 supply 0 8 16
  100:00:00 mute A
  100:00:00 unmute A
  100:00:00 status
  """

test "reads every kind of line" {
  scenario = parse(sample)
  expect scenario.supply == Currents { l1: 32, l2: 25, l3: 0 }
  expect scenario.timing == Timing { turn: 10m, timeout: 5s, longest_timeout: 45s }
  expect scenario.auto_ack == 2s
  expect scenario.events.map(event => event.action) == [
    :arrive("A", Car { wiring: :three_phase, minimum: 6, maximum: 16 }),
    :acknowledge("A", none),
    :acknowledge("A", 1),
    :range("A", 8, 10),
    :depart("A"),
    :supply(Currents { l1: 0, l2: 8, l3: 16 }),
    :mute("A"),
    :unmute("A"),
    :status,
  ]
  expect scenario.events[2] == Event { line_number: 10, time: 62s, action: :acknowledge("A", 1) }
}

test "accepts a file from Windows" {
  expect parse("\u{feff}" + sample.replace("\n", "\r\n")) == parse(sample)
}

test "a time reads back as it's printed" (seconds: u32) {
  expect parse_time(format_time(Duration.from_seconds(seconds))) == Duration.from_seconds(seconds)
}

fn action_of(event: Str) -> Action { parse("supply 1 1 1\n0:00:00 {event}").events[0].action }

test "an acknowledgment is for the number that it gives, however that's written" (number: Amps) {
  written =
    "{each(" ", " #", "\t#", "#")}{number}{each("", "\r", " # Late.", "#2", " #2 is next.")}"
  expect action_of("ack A{written}") == :acknowledge("A", number)
}

test "a # starts a comment anywhere else" {
  expect action_of("ack A {each("#", "# 1", "#late", "##1")}") == :acknowledge("A", none)
  expect action_of("depart A #1") == :depart("A")
}

// The problem is on the last of these lines, which follow one for the supply.
fn expect_problem(lines: Str, problem: Problem) {
  _ = parse("supply 1 1 1\n{lines}") catch mistake {
    expect mistake == Mistake { line_number: 1 + lines.lines().size, message: problem.message }
    return
  }

  panic("accepted {lines}")
}

test "says what's wrong, and on which line" {
  expect_problem("0:00:00 depart A\u{1b}[2J", :bad_text)
  expect_problem(each("supply 1 1", "arrive A L1 6 32", "-0:00:01 status"), :bad_setting)
  expect_problem("0:00:00 {each("", "leave A", "arrive A L1 6", "status now")}", :bad_event)
  expect_problem("{each("5", "0:00", "0:60:00", "0:0:00", "0:00:+1")} status", :bad_time)
  expect_problem("0:00:00 arrive A L1 6 {each("-1", "6.5", "+7")}", :bad_number)
  expect_problem("0:00:00 supply {each("16 16", "16 16 16 16")}", :bad_event)
  expect_problem("0:00:00 supply 16 -1 16", :bad_number)
  expect_problem("0:00:00 supply 16 16 9223372036854775808", :too_large)
  expect_problem("0:00:00 ack A #1st", :bad_number)
  expect_problem("0:00:00 ack A #3 goes out now", :bad_event)
  expect_problem("0:00:00 ack A 9223372036854775808", :too_large)
  expect_problem("turn {each("999999999", "9223372036854775807")}:00:00", :too_large)
  expect_problem("0:00:00 arrive A L4 6 32", :bad_wiring)
  expect_problem("0:00:00 arrive A L1 {each("0 32", "7 6")}", :bad_minimum)
  expect_problem("{each("timeout", "longest-timeout")} 0:00:00", :zero_period)
  expect_problem("supply 1 1 1", :repeated)
  expect_problem("0:00:00 status\nturn 0:01:00", :late_setting)
  expect_problem("0:00:01 status\n0:00:00 status", :out_of_order)
}

// A new kind of event won't compile until it has a row here.
table keyword(action: Action) -> Str {
  :arrive(_, _)      => "arrive"
  :depart(_)         => "depart"
  :range(_, _, _)    => "range"
  :acknowledge(_, _) => "ack"
  :supply(_)         => "supply"
  :mute(_)           => "mute"
  :unmute(_)         => "unmute"
  :status            => "status"
}

test "the mistake for an unknown event lists every kind of event" {
  listed = Problem.bad_event.message.words().map(word => word.trim_suffix(","))
  for event in parse(sample).events { expect listed.has(keyword(event.action)) }
}

test "says what's wrong with a new range" {
  expect_problem("0:00:00 range A {each("0 32", "7 6")}", :bad_minimum)
  expect_problem("0:00:00 range A {each("-1 6", "6 6.5")}", :bad_number)
  expect_problem("0:00:00 range {each("", "A 6", "A L1 6 8")}", :bad_range_event)
}

test "the supply has to come first" {
  expect parse(each("", "0:00:00 status\nsupply 1 1 1", "0:00:00 supply 1 1 1")) fails Mistake {
    line_number: 1,
    ..,
  }
}
