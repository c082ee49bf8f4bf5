// The terms and lemmas that the proofs about silent chargers use along the way.
part of garage

// ---- Watching ----

// These are the chargers that were silent, and that a decision finds answering.
spec fn are_coming_back(garage: Garage, now: Duration, chargers: [Text]) -> Bool {
  every bay in garage.line {
    chargers.has(bay.charger) == (bay.is_silent and not falls_silent(garage, bay, now))
  }
}

spec fn no_less_patient(before: [Bay], after: [Bay]) -> Bool {
  same_chargers(before, after)
    and every place, bay in after { bay.patience >= before[place].patience }
}

proof fn leveling_keeps_patience(first: Garage, watched: [Bay], rotated: [Bay], line: [Bay]) {
  require no_less_patient(first.line, watched),
    only_standings_and_places_change(rotated, line, true)
  require if first.is_car_waiting { keeps_patience(watched, rotated) }
  claim if first.is_car_waiting { keeps_patience(first.line, line) }
}

// ---- Cutting ----

spec fn is_cut_as_needed(before: Bay, after: Bay, must: Bool) -> Bool {
  is_left = if must { before.limit() == 0 } else { not before.is_silent or is_in_range(before) }
  if is_left { return identical(after, before) }
  after.limit() == (if must { 0 } else { cut_limit(before) })
    and (after.limit() == 0 or after.charging_since == before.charging_since)
    and after.delivery is :unsent
    and after.awaited == before.awaited
    and after.quiet_since == before.quiet_since
    and after.patience == before.patience
    and after.progress == before.progress
    and after.lead == before.lead
    and after.former == before.former
}

proof fn silent_load_stays_the_same(before: [Bay], after: [Bay], was: Ledger, now: Ledger) {
  require same_cars(before, after),
    every bay in after {
      if bay.is_silent { now.held(bay.charger) == was.held(bay.charger) }
    }

  claim every phase: Phase {
    held_in_silence(after, now, phase) == held_in_silence(before, was, phase)
  }
}
