// The terms in which garage.stet states its rules. None of them is used by the code.
part of garage

spec fn held_by(line: [Bay], ledger: Ledger, phase: Phase) -> Int {
  line.sum(bay => ledger.held(bay.charger).on(phase))
}

spec fn order(line: [Bay]) -> [Text] { line.map(bay => bay.charger) }

spec fn is_among_first(line: [Bay], count: Int, charger: Str) -> Bool {
  any place, bay in line { place < count and bay.charger == charger }
}

spec fn is_paused(bay: Bay) -> Bool { bay.car is not none and bay.limit() == 0 }

// The supply would be enough for its car, if there were no others.
spec fn could_charge(bay: Bay, supply: Currents) -> Bool {
  bay.car is some(car) and every phase: Phase {
    if car.wiring.has(phase) { car.minimum <= supply.on(phase) }
  }
}

spec fn has_lasted(since: Duration?, span: Duration, now: Duration) -> Bool {
  since is some(start) and start.micros() + span.micros() <= now.micros()
}

spec fn is_turn_over(garage: Garage, now: Duration) -> Bool {
  has_lasted(garage.turn_began, garage.timing.turn, now)
}

spec fn same_turn(before: Garage, after: Garage) -> Bool {
  after.turn_began == before.turn_began and after.is_car_waiting == before.is_car_waiting
}

spec fn is_steady(garage: Garage) -> Bool {
  not garage.has_moved and not garage.is_turn_fixed and every bay in garage.line {
    not bay.tally.is_on and bay.tally.kept is none and bay.tally.shut_outs == 0
  }
}

spec fn is_turn_running(garage: Garage) -> Bool {
  garage.turn_began is not none and garage.last_decided is not none
}

// The time that the car keeps already, or else all that it had charged of this turn in one piece,
// by the last decision.
spec fn time_to_keep(garage: Garage, bay: Bay) -> Duration? {
  if bay.tally.kept is not none { return bay.tally.kept }
  last = try garage.last_decided
  min(last - (try garage.turn_began), last - (try bay.charging_since))
}

// The bay's tally, with the time since the last decision added if a car was waiting then. For the
// time that it keeps, it's enough that a turn was running, as one always is during a wait.
spec fn tally_at(garage: Garage, bay: Bay, now: Duration) -> Tally {
  last = garage.last_decided else return bay.tally
  if garage.turn_began is none { return bay.tally }
  kept: Duration? = if bay.limit() > 0 and bay.tally.kept is some(time) {
    time + (now - last)
  } else {
    bay.tally.kept
  }

  if not garage.is_car_waiting { return Tally { ..bay.tally, kept } }
  if bay.limit() == 0 {
    return Tally { ..bay.tally, paused: bay.tally.paused + (now - last) }
  }

  Tally { ..bay.tally, charged: bay.tally.charged + (now - last), kept }
}

// The bay's lead, with the time since the last decision added if it charged while a car waited.
spec fn lead_at(garage: Garage, bay: Bay, now: Duration) -> Duration? {
  lead = try bay.lead
  if garage.turn_began is none { return lead }
  if garage.is_car_waiting and bay.limit() > 0 and garage.last_decided is some(last) {
    lead + (now - last)
  } else {
    lead
  }
}

spec fn draws_from(bay: Bay, phase: Phase) -> Bool {
  bay.car is some(car) and car.wiring.has(phase)
}

// It isn't silent, and the silent chargers leave enough for its car.
spec fn fits(bay: Bay, line: [Bay], ledger: Ledger) -> Bool {
  not bay.is_silent and bay.car is some(car) and every phase: Phase {
    if car.wiring.has(phase) { car.minimum <= left_by_silent(line, ledger, phase) }
  }
}

// Some car ahead of this place fits, and draws from the phase.
spec fn is_taken(line: [Bay], ledger: Ledger, place: Int, phase: Phase) -> Bool {
  require 0 <= place <= line.size

  any at in 0..place { draws_from(line[at], phase) and fits(line[at], line, ledger) }
}

spec fn has_first_call(line: [Bay], ledger: Ledger, place: Int) -> Bool {
  require 0 <= place < line.size

  fits(line[place], line, ledger) and every phase: Phase {
    not (draws_from(line[place], phase) and is_taken(line, ledger, place, phase))
  }
}

// A car with a lead remembers the minimum that it's counted for, and whether it's void.
spec fn is_former_noted(before: Bay, after: Bay, is_changed: Bool, is_shut_out: Bool) -> Bool {
  if not is_changed or (before.lead is none and before.former is none) {
    return after.former == before.former
  }

  after.former is some(former)
    and former.minimum == (before.former?.minimum else before.car?.minimum)
    and former.is_void
      == (before.former?.is_void == true or (is_shut_out and is_often_shut_out(after.tally)))
    and after.sits_out_trades() == (former.is_void or after.car?.minimum != former.minimum)
}

spec fn is_often_shut_out(tally: Tally) -> Bool { tally.shut_outs >= 10 }

spec fn shows_turn(tally: Tally, turn: Duration) -> Bool {
  tally.is_on
    and (is_often_shut_out(tally)
      or (tally.charged > 0s and (tally.charged >= turn / 2 or tally.charged >= tally.paused)))
}

spec fn has_kept_turn(tally: Tally, turn: Duration) -> Bool {
  not tally.is_on and (is_often_shut_out(tally) or (tally.kept is some(time) and time >= turn / 2))
}

spec fn is_owed_turn(bay: Bay, turn: Duration) -> Bool {
  is_paused(bay) and not shows_turn(bay.tally, turn) and not has_kept_turn(bay.tally, turn)
}

spec fn goes_back_by_clock(garage: Garage, bay: Bay, now: Duration) -> Bool {
  is_turn_over(garage, now)
    and not bay.tally.is_on
    and (has_lasted(bay.charging_since, garage.timing.turn / 2, now)
      or has_kept_turn(tally_at(garage, bay, now), garage.timing.turn))
}

spec fn goes_back_by_tally(garage: Garage, bay: Bay, now: Duration) -> Bool {
  is_turn_over(garage, now) and shows_turn(tally_at(garage, bay, now), garage.timing.turn)
}

spec fn goes_back(garage: Garage, bay: Bay, now: Duration) -> Bool {
  goes_back_by_clock(garage, bay, now) or goes_back_by_tally(garage, bay, now)
}

spec fn next_tally(garage: Garage, bay: Bay, now: Duration) -> Tally {
  if goes_back(garage, bay, now) { Tally {} } else { tally_at(garage, bay, now) }
}

// A charger leaves the line once it has no car and owes no answer, and no car is waiting.
spec fn stays_in_line(garage: Garage, bay: Bay) -> Bool {
  bay.car is not none or bay.owes_answer() or garage.is_car_waiting
}

spec fn keeps_place(garage: Garage, bay: Bay, now: Duration) -> Bool {
  stays_in_line(garage, bay) and not goes_back(garage, bay, now)
}

// A car that was there already has the tally and lead that it had, and a new one has neither.
spec fn keeps_tallies_and_leads(before: Garage, after: Garage) -> Bool {
  every bay in after.line {
    bay.car is none
      or if before.car_at(bay.charger) is none {
        bay.tally == Tally {} and bay.lead is none
      } else {
        any earlier in before.line {
          earlier.charger == bay.charger and earlier.tally == bay.tally and earlier.lead == bay.lead
        }
      }
  }
}

spec fn keeps_charging_times(before: [Bay], after: [Bay]) -> Bool {
  every bay in after {
    bay.limit() == 0 or any earlier in before {
      earlier.charger == bay.charger and earlier.charging_since == bay.charging_since
    }
  }
}

// Those that keep their places come first, and then those that go back by the clock, both in the
// order that they had. Those that go back by their tallies come last.
spec fn is_next_order(garage: Garage, now: Duration, chargers: [Text]) -> Bool {
  ends_in_any_order(
    chargers,
    order(garage.line.filter(bay => keeps_place(garage, bay, now)))
      + order(garage.line.filter(bay => goes_back_by_clock(garage, bay, now))),
    order(garage.line.filter(bay => goes_back_by_tally(garage, bay, now))),
  )
}

spec fn ends_in_any_order(chargers: [Text], front: [Text], back: [Text]) -> Bool {
  front.is_prefix_of(chargers) and is_permutation(chargers[front.size..], back)
}

// No car is waiting, but a dip or a new minimum could pause one that's already behind.
spec fn needs_trades(garage: Garage) -> Bool {
  garage.has_moved
    and not garage.is_car_waiting
    and not is_in_lead_order(garage.line, garage.timing.turn)
}

spec fn have_alike_cars(one: Bay, other: Bay) -> Bool {
  one.car is some(car)
    and other.car is some(like)
    and car.wiring == like.wiring
    and car.minimum == like.minimum
}

spec fn adds_none_sitting_out(before: [Bay], after: [Bay]) -> Bool {
  every bay in after {
    if bay.sits_out_trades() {
      any earlier in before { earlier.charger == bay.charger and earlier.sits_out_trades() }
    }
  }
}

spec fn may_trade(garage: Garage, bay: Bay) -> Bool {
  not bay.sits_out_trades()
    and any other in garage.line { other.charger != bay.charger and have_alike_cars(bay, other) }
}

// Each place has the charger that `rotated` puts there, or else one that has traded with it. Either
// way, it has that charger's tally.
spec fn is_traded(garage: Garage, now: Duration, rotated: [Text], line: [Bay]) -> Bool {
  rotated.size == line.size and every place, bay in line {
    any earlier in garage.line {
      earlier.charger == rotated[place]
        and bay.tally == next_tally(garage, earlier, now)
        and (bay.charger == earlier.charger
          or (is_turn_over(garage, now)
            and have_alike_cars(bay, earlier)
            and not earlier.sits_out_trades()))
    }
  }
}

spec fn are_gaps_counted(garage: Garage, now: Duration, line: [Bay]) -> Bool {
  every one in line {
    every other in line {
      every ones in garage.line {
        every others in garage.line {
          if are_alike(one, other)
              and not ones.is_silent
              and not others.is_silent
              and ones.former is none
              and others.former is none
              and ones.charger == one.charger
              and others.charger == other.charger {
            keeps_gap(
              one,
              other,
              lead_at(garage, ones, now),
              lead_at(garage, others, now),
              garage.timing.turn,
            )
          }
        }
      }
    }
  }
}

spec fn is_anyone_waiting(line: [Bay], supply: Currents) -> Bool {
  any bay in line { is_paused(bay) and could_charge(bay, supply) }
}

spec fn is_timed(before: Bay, after: Bay, now: Duration) -> Bool {
  after.limit() == 0 or after.charging_since == (before.charging_since else now)
}

spec fn is_over(ledger: Ledger, phase: Phase) -> Bool {
  ledger.committed.on(phase) > ledger.supply.on(phase)
}
