// The terms in which the rules for shares and limits are stated. None of them is used by the code.
part of garage

// ---- A fair plan ----

spec fn takes_a_share(bay: Bay) -> Bool { bay.car is not none and not bay.is_silent }

// How many of the cars ahead of this place take a share.
spec fn rank(line: [Bay], place: Int) -> Int {
  require 0 <= place <= line.size

  line[..place].count(ahead => takes_a_share(ahead))
}

// All that the silent chargers don't hold is shared fairly, among just the cars at the others, in
// the order of the line.
spec fn is_fair_plan(plan: Plan, line: [Bay], ledger: Ledger) -> Bool {
  shares.is_fair(plan.shares, plan.room)
    and (every phase: Phase { plan.room.on(phase) == left_by_silent(line, ledger, phase) })
    and plan.shares.size == rank(line, line.size)
    and every place, bay in line {
      if takes_a_share(bay) { plan.shares.get(rank(line, place))?.car == bay.car }
    }
}

// ---- Each car has its share, or waits for a reduction ----

// It isn't silent, and has yet to acknowledge a reduction on this phase.
spec fn is_giving_up(bay: Bay, ledger: Ledger, phase: Phase) -> Bool {
  not bay.is_silent
    and bay.owes_answer()
    and bay.latest is some(command)
    and command.load().on(phase) < ledger.held(bay.charger).on(phase)
}

spec fn is_held_up(car: Car, line: [Bay], ledger: Ledger) -> Bool {
  any phase: Phase {
    car.wiring.has(phase) and any bay in line { is_giving_up(bay, ledger, phase) }
  }
}

spec fn may_wait_at(was: Int, limit: Int, car: Car) -> Bool {
  if was < car.minimum { limit == 0 or limit >= car.minimum } else { limit == was }
}

spec fn waits_rightly(before: [Bay], bay: Bay, car: Car) -> Bool {
  any earlier in before {
    earlier.charger == bay.charger and may_wait_at(earlier.limit(), bay.limit(), car)
  }
}

// Each car's limit is its share, or else is lower while it waits for a reduction on one of its
// phases. A car that waits keeps the limit that it had `before`, unless that's below its minimum.
spec fn is_followed(plan: Plan, before: [Bay], line: [Bay], ledger: Ledger) -> Bool {
  every place, bay in line {
    if takes_a_share(bay) {
      plan.shares.get(rank(line, place)) is some(share)
        and (bay.limit() == share.amps
          or (bay.limit() < share.amps
            and waits_rightly(before, bay, share.car)
            and is_held_up(share.car, line, ledger)))
    }
  }
}

// ---- A paused car starts with what is free ----

// How much more of a phase this limit takes than the charger counts for already.
spec fn extra(ledger: Ledger, charger: Str, car: Car, amps: Int, phase: Phase) -> Int {
  if car.wiring.has(phase) { max(amps - ledger.held(charger).on(phase), 0) } else { 0 }
}

// The room on a phase that's kept for the shares of the cars ahead of this place.
spec fn kept_ahead(plan: Plan, line: [Bay], ledger: Ledger, place: Int, phase: Phase) -> Int {
  require 0 <= place <= line.size

  if place == 0 { return 0 }
  bay = line[place - 1]
  further = kept_ahead(plan, line, ledger, place - 1, phase)
  if takes_a_share(bay) and plan.shares.get(rank(line, place - 1)) is some(share) {
    further + extra(ledger, bay.charger, share.car, share.amps, phase)
  } else {
    further
  }
}

// The supply has room for this limit, beside all that's committed or kept for the cars ahead.
spec fn is_free_for(plan: Plan, line: [Bay], ledger: Ledger, place: Int, amps: Int) -> Bool {
  require 0 <= place < line.size

  line[place].car is some(car) and every phase: Phase {
    taken = ledger.committed.on(phase) + kept_ahead(plan, line, ledger, place, phase)
    if car.wiring.has(phase) {
      taken + extra(ledger, line[place].charger, car, amps, phase) <= ledger.supply.on(phase)
    }
  }
}

// The car has as much of its share as `ledger` had free for it, or 0 A if that's below its minimum.
spec fn has_what_was_free(plan: Plan, line: [Bay], ledger: Ledger, place: Int, limit: Int) -> Bool {
  require 0 <= place < line.size

  plan.shares.get(rank(line, place)) is some(share)
    and (limit == 0 or is_free_for(plan, line, ledger, place, limit))
    and (limit == share.amps
      or not is_free_for(plan, line, ledger, place, max(limit + 1, share.car.minimum)))
}

// That goes for each car that was paused `before`, or was below its minimum.
spec fn are_started(plan: Plan, before: [Bay], line: [Bay], was: Ledger) -> Bool {
  every place, bay in line {
    if not bay.is_silent and bay.car is some(car) {
      has_what_was_free(plan, line, was, place, bay.limit()) or any earlier in before {
        earlier.charger == bay.charger and earlier.limit() >= car.minimum
      }
    }
  }
}

// ---- What the limits come to on a phase ----

spec fn limit_on(bay: Bay, phase: Phase) -> Int {
  if bay.latest is some(command) and command.wiring.has(phase) { command.amps } else { 0 }
}

// What the chargers that aren't silent may draw from a phase, once they obey their latest commands.
spec fn told_to_draw(line: [Bay], phase: Phase) -> Int {
  line.sum(bay => if bay.is_silent { 0 } else { limit_on(bay, phase) })
}

spec fn is_not_raised_if_over(before: Bay, after: Bay, ledger: Ledger) -> Bool {
  every phase: Phase {
    if is_over(ledger, phase) { limit_on(after, phase) <= limit_on(before, phase) }
  }
}
