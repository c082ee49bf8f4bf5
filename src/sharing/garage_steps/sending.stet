// Picks out the commands that are due to be sent or repeated.
part of garage

fn Garage.dispatch(edit self, now: Duration) -> List<Command> {
  proved require every bay in @line {
    if bay.is_silent { bay.quiet_since is not none }
  }

  proved require not @has_new_range
  claim are_latest(result, @line, @ledger)
  claim every command in result { suits(command, @car_at(command.charger)) }
  claim @sent == old @sent + result
  claim every place, bay in @line {
    bay.quiet_since
      == if bay.owes_answer() { (old @line)[place].quiet_since else now } else { none }
  }

  claim every bay in @line { bay.delivery is not :unsent }
  claim every bay in @line {
    if bay.latest is some(latest) { @sent.has(latest) }
  }

  claim every place, bay in @line { bay.patience == (old @line)[place].patience }

  claim same_cars(old @line, @line) and same_limits_and_standing(old @line, @line)
  claim identical(self, Garage { ..old self, line: @line, sent: @sent })

  var commands = List<Command>()
  for done, edit bay in @line {
    invariant commands.all_distinct(command => command.charger)
    invariant every command in commands {
      any at in 0..done { @line[at].latest == command }
    }

    invariant every at in 0..done { @line[at].delivery is not :unsent }

    if bay.dispatch(now, @timing.timeout) is some(command) { commands.push(command) }
  }

  @sent = proof_only(@sent + commands)

  commands
}
