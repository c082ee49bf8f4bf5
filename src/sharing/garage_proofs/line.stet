// The terms and lemmas about the line and the ledger that the other proofs share.
part of garage

// ---- What a step leaves as it was ----

// Each place has the charger and the car that it had, and is as silent as it was.
spec fn same_cars(before: [Bay], after: [Bay]) -> Bool {
  same_chargers(before, after) and every place, bay in after {
    bay.car == before[place].car and bay.is_silent == before[place].is_silent
  }
}

// Only the clocks and records of silence and of sending may differ.
spec fn same_limits_and_standing(before: [Bay], after: [Bay]) -> Bool {
  same_chargers(before, after) and every place, bay in after {
    bay.car == before[place].car
      and bay.latest == before[place].latest
      and bay.owes_answer() == before[place].owes_answer()
      and bay.charging_since == before[place].charging_since
      and bay.progress == before[place].progress
      and bay.lead == before[place].lead
      and bay.former == before[place].former
  }
}

spec fn keeps_every_car(before: [Bay], after: [Bay]) -> Bool {
  every earlier in before {
    earlier.car is none or any bay in after { bay.charger == earlier.charger }
  }
}

spec fn holds_the_same(before: Ledger, after: Ledger) -> Bool {
  after.supply == before.supply
    and after.committed == before.committed
    and every charger: Text { after.held(charger) == before.held(charger) }
}

// ---- What the line holds between them ----

// What one charger takes or gives back is all that the line as a whole does.
proof fn total_moves_with_one_charger(
  before: [Bay],
  after: [Bay],
  was: Ledger,
  now: Ledger,
  place: Int,
) {
  require 0 <= place < before.size, same_chargers(before, after)
  require before.all_distinct(bay => bay.charger), only_moves(was, now, before[place].charger)
  claim every phase: Phase {
    held_by(after, now, phase) - now.committed.on(phase)
      == held_by(before, was, phase) - was.committed.on(phase)
  }
}

proof fn reordering_keeps_total_held(before: [Bay], after: [Bay], ledger: Ledger) {
  require is_permutation(order(after), order(before)), before.all_distinct(bay => bay.charger)
  claim after.all_distinct(bay => bay.charger)
  claim every phase: Phase {
    held_by(after, ledger, phase) == held_by(before, ledger, phase)
  } by {
    permutation_sum(order(after), order(before), charger => ledger.held(charger).on(phase))
  }
}

// ---- Picking bays out of the line ----

proof fn removing_filters_order(line: [Bay], place: Int) {
  require 0 <= place < line.size, line.all_distinct(bay => bay.charger)
  claim order(line.without(place)) == order(line).filter(other => other != line[place].charger)
}

proof fn same_choices_give_same_order(
  before: [Bay],
  after: [Bay],
  f: fn(Bay) -> Bool,
  g: fn(Bay) -> Bool,
) {
  require same_chargers(before, after), every place, bay in after { f(before[place]) == g(bay) }
  claim order(before.filter(f)) == order(after.filter(g))

  if before.size > 0 {
    same_choices_give_same_order(before[..before.size - 1], after[..after.size - 1], f, g)
  }
}

proof fn two_filters_make_one(
  line: [Bay],
  f: fn(Bay) -> Bool,
  g: fn(Bay) -> Bool,
  both: fn(Bay) -> Bool,
) {
  require every bay in line { both(bay) == (f(bay) and g(bay)) }
  claim identical(line.filter(f).filter(g), line.filter(both))

  if line.size > 0 { two_filters_make_one(line[..line.size - 1], f, g, both) }
}

proof fn filter_keeps_bay_at_its_count(line: [Bay], place: Int, f: fn(Bay) -> Bool) {
  require 0 <= place < line.size, f(line[place])
  claim line[..place].count(f) < line.filter(f).size
  claim identical(line.filter(f)[line[..place].count(f)], line[place])
}
