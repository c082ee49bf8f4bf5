// Counts the current that has been promised to the chargers. Only this module can make a Command,
// so no limit can be sent without being counted.
import ./current { Amps, Currents, Phase, Wiring }

// A limit to send to a charger. Later commands have higher numbers, and no number is used twice.
pub type Command {
  pub readonly charger: Text,
  pub readonly number: Int,
  pub readonly wiring: Wiring,
  pub readonly amps: Amps,
}

Command is Equal

pub fn Command.load(self) -> Currents { @wiring.load(@amps) }

// A charger may be obeying the last command that it acknowledged, or any that was sent after it.
type Account { commands: List<Command>, held: Currents }
  claim is_peak(@held, @commands)

// On each phase, `held` is the highest of the commands' limits, or 0 if none of them uses it.
pub spec fn is_peak(held: Currents, commands: [Command]) -> Bool {
  every phase: Phase {
    (every command in commands { command.load().on(phase) <= held.on(phase) })
      and (held.on(phase) == 0
        or any command in commands { command.load().on(phase) == held.on(phase) })
  }
}

fn Account.new(take commands: List<Command>) -> Account {
  claim result.commands == old commands

  var held = Currents {}
  for command in commands { held = held.highest(command.load()) }

  Account { commands, held }
}

pub type Ledger {
  pub readonly supply: Currents,
  // What all the chargers count for. A drop in supply can leave this above it.
  pub readonly committed: Currents,
  accounts: Map<Text, Account>,
  last_number: Int,
}
  claim every phase: Phase {
    @accounts.values().sum(account => account.held.on(phase)) == @committed.on(phase)
  }
  claim every _, account in @accounts {
    every command in account.commands { command.number <= @last_number }
  }

// Every command that was in force still is.
pub spec fn only_adds(before: Ledger, after: Ledger) -> Bool {
  every charger: Text {
    before.in_force(charger).is_prefix_of(after.in_force(charger))
  }
}

// The supply is the same. No phase has gone over it, or further over it.
pub spec fn adds_no_excess(before: Ledger, after: Ledger) -> Bool {
  after.supply == before.supply and every phase: Phase {
    after.committed.on(phase) <= max(before.committed.on(phase), before.supply.on(phase))
  }
}

// What this charger has taken or given back is the only change.
pub spec fn only_moves(before: Ledger, after: Ledger, charger: Str) -> Bool {
  (every other: Text { other == charger or after.held(other) == before.held(other) })
    and every phase: Phase {
      after.committed.on(phase) - after.held(charger).on(phase)
        == before.committed.on(phase) - before.held(charger).on(phase)
    }
}

pub fn Ledger.new(supply: Currents) -> Ledger {
  claim result.supply == supply and result.committed == Currents {}

  Ledger { supply, committed: Currents {}, accounts: Map(), last_number: 0 }
}

pub fn Ledger.set_supply(edit self, supply: Currents) { @supply = supply }

pub fn Ledger.free(self) -> Currents { @supply.above(@committed) }

pub fn Ledger.excess(self) -> Currents { @committed.above(@supply) }

// The commands that the charger may be obeying, oldest first.
pub fn Ledger.in_force(self, charger: Str) -> [Command] {
  if @accounts.get(charger) is some(account) { account.commands } else { [] }
}

// What the charger counts as drawing.
pub fn Ledger.held(self, charger: Str) -> Currents {
  claim is_peak(result, @in_force(charger))

  @accounts.get(charger)?.held else Currents {}
}

// Whether the charger counts on a phase that's over.
pub fn Ledger.counts_on_excess(self, charger: Str) -> Bool {
  not @committed.fits_in(@supply) and @held(charger).overlaps(@excess())
}

// How much free current it would take to send the charger this limit.
pub fn Ledger.need(self, charger: Str, wiring: Wiring, amps: Amps) -> Currents {
  wiring.load(amps).above(@held(charger))
}

// An increase counts from now on, since the charger may obey it before it answers.
pub fn Ledger.issue(edit self, charger: Str, wiring: Wiring, amps: Amps) -> Command {
  proved require @need(charger, wiring, amps).fits_in(@free())
  claim result.charger == charger and result.wiring == wiring and result.amps == amps
  claim every earlier in (old self).in_force(charger) { earlier.number < result.number }
  claim @in_force(charger) == (old self).in_force(charger) + [result]
  claim every other: Text {
    other == charger or @in_force(other) == (old self).in_force(other)
  }

  claim @committed == (old @committed).plus((old self).need(charger, wiring, amps))
  claim adds_no_excess(old self, self)
  claim only_adds(old self, self) and only_moves(old self, self, charger)

  command = Command { charger, number: @last_number + 1, wiring, amps }
  commands = @in_force(charger) + [command]
  held = @held(charger).highest(command.load())
  @committed = @committed.plus(@need(charger, wiring, amps))
  @accounts[charger] = Account { commands, held }
  @last_number += 1
  command
}

// Notes that the charger is done with the commands before this one. Returns false, and changes
// nothing, if the command isn't one that this charger may be obeying.
pub fn Ledger.acknowledge(edit self, charger: Str, number: Int) -> Bool {
  spec before = (old self).in_force(charger)

  claim result == before.any(command => command.number == number)
  claim @in_force(charger)
    == if result { before.filter(command => command.number >= number) } else { before }
  claim every other: Text {
    other == charger or @in_force(other) == (old self).in_force(other)
  }

  claim @supply == old @supply and @committed.fits_in(old @committed)
  claim only_moves(old self, self, charger)

  if not @in_force(charger).any(command => command.number == number) { return false }
  account = Account(@in_force(charger).filter(command => command.number >= number))
  @committed = @committed.minus(@held(charger)).plus(account.held)
  @accounts[charger] = account
  true
}
