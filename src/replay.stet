// Plays a scenario through a Garage, and prints what happens.
import ./scenario { Action, Mistake, Scenario, format_time, wiring_name }
import ./sharing/garage { Activity, Command, Currents, Garage, Phase, Refusal }

type Replay {
  garage: Garage,
  auto_ack: Duration?,
  now: Duration = 0s,
  // The number of the latest command that each charger was sent.
  latest: Map<Text, Int> = Map(),
  // The automatic acknowledgments that are on their way. All take as long, so they're in order.
  answers: Deque<Answer> = Deque(),
  muted: Set<Text> = Set(),
  // How far each phase was over at the last decision.
  excess: Currents = Currents {},
}

data Answer { due: Duration, charger: Text, number: Int }

type NothingSent {}

// Stops at the time of the last event, or at an event that's impossible.
pub fn run(script: Scenario) fails Mistake {
  var replay = Replay { garage: Garage(script.supply, script.timing), auto_ack: script.auto_ack }
  for event in script.events {
    replay.advance_to(event.time)
    replay.apply(event.action) catch e {
      message: Text = match e {
        Refusal(refusal) => refusal.message
        NothingSent(_) => "that charger hasn't been sent a command"
      }

      fail Mistake { line_number: event.line_number, message }
    }

    replay.decide()
    replay.advance_to(event.time)  // An automatic acknowledgment may take no time.
    if event.action is :status { replay.print_status() }
  }
}

// A deadline at `time` itself is left to the decision that follows the event there.
fn Replay.advance_to(edit self, time: Duration) {
  loop {
    wake = min(@garage.next_deadline() else time, time)
    if @answers.first() is some(answer) and answer.due <= wake {
      @now = answer.due
      @deliver_answers()
    } else if wake < time {
      @now = wake
    } else {
      break
    }

    @decide()
  }

  @now = time
}

fn Replay.deliver_answers(edit self) {
  while @answers.first() is some(answer) and answer.due == @now {
    if not @muted.has(answer.charger) { @acknowledge(answer.charger, answer.number) }
    _ = @answers.pop_front()
  }
}

fn Replay.apply(edit self, action: Action) {
  match action {
    :arrive(charger, car) => {
      @garage.arrive(charger, car)
      @print(
        "car arrives at {charger}: {car.minimum} to {car.maximum} A on {wiring_name(car.wiring)}"
      )
    }
    :depart(charger) => {
      @garage.depart(charger)
      @print("car leaves {charger}")
    }
    :range(charger, minimum, maximum) => {
      @garage.set_range(charger, minimum, maximum)
      @print("car at {charger} now takes {minimum} to {maximum} A")
    }
    :acknowledge(charger, number) => {
      @acknowledge(charger, number else @latest.get(charger) else fail NothingSent {})
    }
    :supply(limits) => {
      @garage.set_supply(limits)
      @print("supply is {by_phase(limits)}")
    }
    :mute(charger) => @muted.add(charger)
    :unmute(charger) => _ = @muted.swap_remove(charger)
    :status => {}
  }
}

fn Replay.acknowledge(edit self, charger: Str, number: Int) {
  note = if @garage.acknowledge(charger, number) { "" } else { " (ignored)" }
  @print("{charger} acknowledges #{number}{note}")
}

fn Replay.decide(edit self) {
  decision = @garage.decide(@now) catch _ { panic("a replay's time never goes back") }
  for charger in decision.went_silent { @print("{charger} is silent") }
  for charger in decision.came_back { @print("{charger} is answering again") }
  @report_excess()
  for command in decision.commands { @send(command) }
}

fn Replay.report_excess(edit self) {
  before = replace(edit @excess, @garage.excess())
  for phase in Phase.all {
    amps = @excess.on(phase)
    if amps == before.on(phase) { continue }
    name = phase.name.upper_ascii()
    @print(if amps > 0 { "{name} is over by {amps} A" } else { "{name} is within its limit" })
  }
}

fn Replay.send(edit self, command: Command) {
  verb = if @latest.get(command.charger) == command.number { "repeat" } else { "send" }
  @print(
    "{verb} #{command.number} to {command.charger}: {command.amps} A on {wiring_name(command.wiring)}"
  )
  @latest[command.charger] = command.number
  if @auto_ack is some(delay) {
    @answers.push_back(Answer {
      due: @now + delay,
      charger: command.charger,
      number: command.number,
    })
  }
}

fn Replay.print_status(self) {
  @print("committed {by_phase(@garage.committed())}")
  for status in @garage.status() {
    silence = if status.is_silent { ", silent" } else { "" }
    counts = "limit {status.limit} A, counts as {by_phase(status.held)}"
    @print("  {status.charger}: {describe(status.activity)}, {counts}{silence}")
  }
}

table describe(activity: Activity) -> Str {
  :charging  => "charging"
  :waiting   => "waiting"
  :too_large => "needs more than the supply"
  :empty     => "no car"
}

fn by_phase(currents: Currents) -> Text { "{currents.l1}/{currents.l2}/{currents.l3} A" }

fn Replay.print(self, line: Str) { Console.print("{format_time(@now)} {line}") }
