// The terms and lemmas that the proofs in garage.stet use along the way.
part of garage

spec fn same_chargers(before: [Bay], after: [Bay]) -> Bool {
  before.size == after.size and every place, bay in after { bay.charger == before[place].charger }
}

// What one charger takes or gives back is all that the line as a whole does.
proof fn one_charger_moves(before: [Bay], after: [Bay], was: Ledger, now: Ledger, place: Int) {
  require 0 <= place < before.size, same_chargers(before, after)
  require before.all_distinct(bay => bay.charger), only_moves(was, now, before[place].charger)
  claim every phase: Phase {
    held_by(after, now, phase) + now.free.on(phase)
      == held_by(before, was, phase) + was.free.on(phase)
  } by {
    sum_differs_at(
      before,
      place,
      bay => was.held(bay.charger).on(phase),
      bay => now.held(bay.charger).on(phase),
    )
    prove held_by(after, now, phase) == held_by(before, now, phase)
  }
}

proof fn rotation_loses_nobody(line: [Bay], now: Duration, turn: Duration) {
  claim is_permutation(rotated(line, now, turn), line)

  permutation_partition(
    line,
    bay => not bay.has_had_turn(now, turn),
    bay => bay.has_had_turn(now, turn),
  )
}
