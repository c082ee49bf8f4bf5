// Reads a scenario file, which has some settings and then events in order of time.
import ./sharing/garage { Amps, Car, Currents, Period, Timing, Wiring }

pub data Scenario {
  supply: Currents = Currents {},
  timing: Timing = Timing {},
  // If this is set, chargers acknowledge each command by themselves, this long after it's sent.
  auto_ack: Duration? = none,
  events: List<Event> = [],
}

pub data Event { line_number: Int, time: Duration, action: Action }

pub type Action =
  | arrive(charger: Text, car: Car)
  | depart(charger: Text)
  | range(charger: Text, minimum: Amps, maximum: Amps)
  | acknowledge(charger: Text, number: Int?)  // With no number, it's for the latest command.
  | supply(limits: Currents)
  | mute(charger: Text)
  | unmute(charger: Text)
  | status

pub data Mistake { line_number: Int, message: Text }

table Problem     | message: Str {
  bad_text        | "the line isn't printable UTF-8"
  bad_setting     | "expected supply L1 L2 L3, turn TIME, timeout TIME, longest-timeout TIME, auto-ack TIME or an event's time"
  bad_event       | "expected arrive CHARGER PHASES MIN MAX, range CHARGER MIN MAX, ack CHARGER [NUMBER], depart, mute or unmute CHARGER, supply L1 L2 L3, or status"
  bad_range_event | "expected range CHARGER MIN MAX"
  bad_time        | "expected a time such as 1:05:00"
  bad_number      | "expected a whole number, with no sign"
  too_large       | "a number is too large"
  bad_wiring      | "expected the phases to be L1, L2, L3 or all"
  bad_minimum     | "the minimum has to be at least 1, and no more than the maximum"
  zero_period     | "a turn or a timeout has to be longer than 0:00:00"
  repeated        | "that setting was already given"
  late_setting    | "settings have to come before the events"
  out_of_order    | "the time is before that of the event above"
  no_supply       | "a scenario needs a line such as supply 32 32 32, before its events"
}

pub table wiring_name(wiring: Wiring) -> Str {
  :l1          => "L1"
  :l2          => "L2"
  :l3          => "L3"
  :three_phase => "all"
}

type Draft { scenario: Scenario, settings_given: Set<Text> = Set() }

pub fn parse(input: [u8]) -> Scenario fails Mistake {
  var draft = Draft { scenario: Scenario {} }
  var line_number = 0
  for line in (input.strip_prefix("\u{feff}") else input).split('\n') {
    line_number += 1
    draft.read_line(line_number, line) catch problem {
      fail Mistake { line_number, message: problem.message }
    }
  }

  if not draft.settings_given.has("supply") {
    fail Mistake { line_number, message: Problem.no_supply.message }
  }

  draft.scenario
}

// A # starts a comment, except in `TIME ack CHARGER #7`, since that's how commands are printed.
fn words_of(line: [u8]) -> List<Str> {
  (code, rest) = line.cut('#')
  words = printable_words(code)
  if words is [_, "ack", _] and rest is some(after) and after is ['0'..='9', ..] {
    (number, _comment) = after.cut('#')
    return words + printable_words(number)
  }

  words
}

// A charger's name is printed, so it mustn't be able to control the terminal.
fn printable_words(code: [u8]) -> List<Str> {
  text = code.utf8() else fail Problem.bad_text
  words = text.words().list()
  if words.any(word => word.chars.any(c => c.is_unsafe_to_print())) { fail Problem.bad_text }
  words
}

fn Draft.read_line(edit self, line_number: Int, line: [u8]) {
  words = words_of(line)
  first = words.first() else return
  if not first[0].is_digit() { return @read_setting(words) }

  if not @settings_given.has("supply") { fail Problem.no_supply }
  time = parse_time(first)
  if @scenario.events.last() is some(last) and time < last.time { fail Problem.out_of_order }
  @scenario.events.push(Event { line_number, time, action: parse_action(words[1..]) })
}

fn Draft.read_setting(edit self, words: [Str]) {
  match words {
    ["supply", l1, l2, l3] => @scenario.supply = parse_supply(l1, l2, l3)
    ["turn", period] => @scenario.timing.turn = parse_period(period)
    ["timeout", period] => @scenario.timing.timeout = parse_period(period)
    ["longest-timeout", period] => @scenario.timing.longest_timeout = parse_period(period)
    ["auto-ack", delay] => @scenario.auto_ack = parse_time(delay)
    else => fail Problem.bad_setting
  }

  if not @scenario.events.is_empty() { fail Problem.late_setting }
  if @settings_given.has(words[0]) { fail Problem.repeated }
  @settings_given.add(words[0])
}

fn parse_action(words: [Str]) -> Action {
  match words {
    ["arrive", charger, phases, minimum, maximum] => {
      :arrive(charger, parse_car(phases, parse_number(minimum), parse_number(maximum)))
    }
    ["depart", charger] => :depart(charger)
    ["range", charger, low, high] => {
      (minimum, maximum) = (parse_number(low), parse_number(high))
      check_range(minimum, maximum)
      :range(charger, minimum, maximum)
    }
    ["range", ..] => fail Problem.bad_range_event
    ["ack", charger] => :acknowledge(charger, none)
    ["ack", charger, number] => :acknowledge(charger, parse_number(number))
    ["supply", l1, l2, l3] => :supply(parse_supply(l1, l2, l3))
    ["mute", charger] => :mute(charger)
    ["unmute", charger] => :unmute(charger)
    ["status"] => :status
    else => fail Problem.bad_event
  }
}

fn parse_supply(l1: Str, l2: Str, l3: Str) -> Currents {
  Currents { l1: parse_number(l1), l2: parse_number(l2), l3: parse_number(l3) }
}

fn parse_car(phases: Str, minimum: Amps, maximum: Amps) -> Car {
  wiring = Wiring.all.first_where(each => wiring_name(each).equals_no_case_ascii(phases))
    else fail Problem.bad_wiring
  check_range(minimum, maximum)
  Car { wiring, minimum, maximum }
}

fn check_range(minimum: Amps, maximum: Amps) {
  if not 1 <= minimum <= maximum { fail Problem.bad_minimum }
}

fn is_digits(word: Str) -> Bool {
  not word.is_empty() and word.bytes.all(byte => byte.is_digit())
}

fn parse_number(word: Str) -> Amps {
  if not is_digits(word) { fail Problem.bad_number }
  word.to_int() else fail Problem.too_large
}

fn parse_period(word: Str) -> Period { Period.of(parse_time(word)) else fail Problem.zero_period }

fn parse_time(word: Str) -> Duration {
  parts = word.split(':').list()
  [hours, minutes, seconds] = parts else fail Problem.bad_time
  if not parts.all(is_digits) or parts[1..].any(part => part.size != 2 or part >= "60") {
    fail Problem.bad_time
  }

  total = i128(parse_number(hours)) * 3600 + parse_number(minutes) * 60 + parse_number(seconds)
  micros = Int.of(total * 1_000_000) else fail Problem.too_large
  Duration.checked_from_micros(micros) else fail Problem.too_large
}

pub fn format_time(time: Duration) -> Text {
  seconds = time.seconds()
  "{seconds / 3600}:{(seconds / 60 % 60).zero_pad(2)}:{(seconds % 60).zero_pad(2)}"
}
