// The terms and lemmas that the proofs in garage.stet use along the way.
part of garage

spec fn same_chargers(before: [Bay], after: [Bay]) -> Bool {
  before.size == after.size and every place, bay in after { bay.charger == before[place].charger }
}

// What one charger takes or gives back is all that the line as a whole does.
proof fn one_charger_moves(before: [Bay], after: [Bay], was: Ledger, now: Ledger, place: Int) {
  require 0 <= place < before.size, same_chargers(before, after)
  require before.all_distinct(bay => bay.charger), only_moves(was, now, before[place].charger)
  claim every phase: Phase {
    held_by(after, now, phase) + now.free.on(phase)
      == held_by(before, was, phase) + was.free.on(phase)
  } by {
    sum_differs_at(
      before,
      place,
      bay => was.held(bay.charger).on(phase),
      bay => now.held(bay.charger).on(phase),
    )
    prove held_by(after, now, phase) == held_by(before, now, phase)
  }
}

proof fn rotation_loses_nobody(line: [Bay], now: Duration, turn: Duration) {
  claim is_permutation(rotated(line, now, turn), line)

  permutation_partition(
    line,
    bay => not bay.has_had_turn(now, turn),
    bay => bay.has_had_turn(now, turn),
  )
}

spec fn same_cars(before: [Bay], after: [Bay]) -> Bool {
  same_chargers(before, after) and every place, bay in after {
    bay.car == before[place].car and bay.is_silent == before[place].is_silent
  }
}

proof fn same_ranks(before: [Bay], after: [Bay]) {
  require same_cars(before, after)
  claim every place in 0..=after.size { rank(after, place) == rank(before, place) }
}

proof fn same_plan(plan: Plan, before: [Bay], after: [Bay], was: Ledger, now: Ledger) {
  require same_cars(before, after), is_fair_plan(plan, before, was), now.supply == was.supply
  require every bay in after {
    if bay.is_silent { now.held(bay.charger) == was.held(bay.charger) }
  }

  claim is_fair_plan(plan, after, now)
  claim every place in 0..=after.size { rank(after, place) == rank(before, place) }

  same_ranks(before, after)
  prove every phase: Phase {
    held_in_silence(after, now, phase) == held_in_silence(before, was, phase)
  }
}

spec fn same_limits(before: [Bay], after: [Bay]) -> Bool {
  same_cars(before, after) and every place, bay in after {
    bay.latest == before[place].latest and bay.owes_answer() == before[place].owes_answer()
  }
}

proof fn still_followed(plan: Plan, before: [Bay], after: [Bay], ledger: Ledger) {
  require same_limits(before, after),
    is_fair_plan(plan, before, ledger),
    is_followed(plan, before, ledger)
  claim is_fair_plan(plan, after, ledger) and is_followed(plan, after, ledger)

  same_plan(plan, before, after, ledger, ledger)
}
