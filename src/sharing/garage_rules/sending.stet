// The terms in which the rules for sending commands are stated. None of them is used by the code.
part of garage

spec fn was_sent(sent: [Command], charger: Str, number: Int) -> Bool {
  any command in sent { command.charger == charger and command.number == number }
}

// The bay takes no command for sent that hasn't been.
spec fn knows_what_was_sent(bay: Bay, sent: [Command]) -> Bool {
  (every number in bay.awaited { was_sent(sent, bay.charger, number) })
    and (bay.delivery is :unsent or if bay.latest is some(latest) { sent.has(latest) })
}

// Each command is the latest for its charger, and is being counted. No charger has two.
spec fn are_latest(commands: [Command], line: [Bay], ledger: Ledger) -> Bool {
  commands.all_distinct(command => command.charger) and every command in commands {
    ledger.in_force(command.charger).has(command) and any bay in line { bay.latest == command }
  }
}
