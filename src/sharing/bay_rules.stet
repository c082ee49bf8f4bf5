// The terms in which the rules for one bay are stated. None of them is used by the code.
part of bay

// ---- Its commands ----

spec fn is_wired_for(command: Command, car: Car?) -> Bool {
  command.amps == 0 or car?.wiring == command.wiring
}

// The command is for nothing, or for what the car can use on the phases that it has.
pub spec fn suits(command: Command, car: Car?) -> Bool {
  command.amps == 0
    or (car is some(here)
      and command.wiring == here.wiring
      and here.minimum <= command.amps <= here.maximum)
}

pub spec fn is_in_range(bay: Bay) -> Bool {
  if bay.latest is some(command) { suits(command, bay.car) }
}

// The ledger counts the bay's latest command, and has none for that charger that's later. Once that
// has been acknowledged, it counts no other.
pub spec fn is_counted(bay: Bay, ledger: Ledger) -> Bool {
  in_force = ledger.in_force(bay.charger)
  latest = bay.latest else return every command in in_force { command.amps == 0 }
  in_force.has(latest) and every command in in_force {
    command == latest or (bay.owes_answer() and command.number < latest.number)
  }
}

// Answers are awaited only for commands in force, and for the latest just while it's on its way.
pub spec fn awaits_rightly(bay: Bay, ledger: Ledger) -> Bool {
  in_force = ledger.in_force(bay.charger)
  (bay.delivery is :sent(_)) == (bay.latest is some(latest) and bay.awaited.has(latest.number))
    and every number in bay.awaited { in_force.any(command => command.number == number) }
}

// ---- What a change leaves as it was ----

pub spec fn same_but_lead(before: Bay, after: Bay) -> Bool {
  identical(after, Bay { ..before, lead: after.lead })
}

pub spec fn same_but_progress(before: Bay, after: Bay) -> Bool {
  identical(after, Bay { ..before, progress: after.progress })
}

pub spec fn same_but_progress_and_lead(before: Bay, after: Bay) -> Bool {
  identical(after, Bay { ..before, progress: after.progress, lead: after.lead })
}

pub spec fn same_but_car_progress_and_former(before: Bay, after: Bay) -> Bool {
  identical(after, Bay { ..before, car: after.car, progress: after.progress, former: after.former })
}

// A car's standing is its progress, its lead and its former minimum. The last may be forgotten, but
// not replaced.
pub spec fn same_but_standing(before: Bay, after: Bay) -> Bool {
  identical(after, Bay {
    ..before,
    progress: after.progress,
    lead: after.lead,
    former: after.former,
  }) and (after.former is none or after.former == before.former)
}

pub spec fn order(line: [Bay]) -> [Text] { line.map(bay => bay.charger) }

pub spec fn same_chargers(before: [Bay], after: [Bay]) -> Bool {
  before.size == after.size and every place, bay in after { bay.charger == before[place].charger }
}
