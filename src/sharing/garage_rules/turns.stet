// The terms in which the rules for turns are stated. None of them is used by the code.
part of garage

// ---- The turn's clock ----

spec fn is_paused(bay: Bay) -> Bool { bay.car is not none and bay.limit() == 0 }

// The supply would be enough for its car, if there were no others.
spec fn could_charge(bay: Bay, supply: Currents) -> Bool {
  bay.car is some(car) and every phase: Phase {
    if car.wiring.has(phase) { car.minimum <= supply.on(phase) }
  }
}

spec fn is_anyone_waiting(line: [Bay], supply: Currents) -> Bool {
  any bay in line { is_paused(bay) and could_charge(bay, supply) }
}

spec fn is_turn_running(garage: Garage) -> Bool {
  garage.turn_began is not none and garage.last_decided is not none
}

spec fn is_turn_over(garage: Garage, now: Duration) -> Bool {
  has_lasted(garage.turn_began, garage.timing.turn, now)
}

spec fn same_turn_clock(before: Garage, after: Garage) -> Bool {
  after.turn_began == before.turn_began and after.is_car_waiting == before.is_car_waiting
}

spec fn is_steady(garage: Garage) -> Bool {
  not garage.has_moved and not garage.is_turn_fixed and every bay in garage.line {
    not bay.progress.is_on_tally and bay.progress.kept is none and bay.progress.shut_outs == 0
  }
}

// ---- The time that counts toward a turn ----

spec fn is_timed(before: Bay, after: Bay, now: Duration) -> Bool {
  after.limit() == 0 or after.charging_since == (before.charging_since else now)
}

spec fn keeps_charging_times(before: [Bay], after: [Bay]) -> Bool {
  every bay in after {
    bay.limit() == 0 or any earlier in before {
      earlier.charger == bay.charger and earlier.charging_since == bay.charging_since
    }
  }
}

// The time that the car keeps already, or else all that it had charged of this turn in one piece,
// by the last decision.
spec fn time_to_keep(garage: Garage, bay: Bay) -> Duration? {
  if bay.progress.kept is not none { return bay.progress.kept }
  last = try garage.last_decided
  min(last - (try garage.turn_began), last - (try bay.charging_since))
}

// The bay's progress, with the time since the last decision added if a car was waiting then. For
// the time that it keeps, it's enough that a turn was running, as one always is during a wait.
spec fn progress_at(garage: Garage, bay: Bay, now: Duration) -> Progress {
  last = garage.last_decided else return bay.progress
  if garage.turn_began is none { return bay.progress }
  kept: Duration? = if bay.limit() > 0 and bay.progress.kept is some(time) {
    time + (now - last)
  } else {
    bay.progress.kept
  }

  if not garage.is_car_waiting { return Progress { ..bay.progress, kept } }
  if bay.limit() == 0 {
    return Progress { ..bay.progress, paused: bay.progress.paused + (now - last) }
  }

  Progress { ..bay.progress, charged: bay.progress.charged + (now - last), kept }
}

// A car that was there already has the progress and lead that it had, and a new one has neither.
spec fn keeps_progress_and_leads(before: Garage, after: Garage) -> Bool {
  every bay in after.line {
    bay.car is none
      or if before.car_at(bay.charger) is none {
        bay.progress == Progress {} and bay.lead is none
      } else {
        any earlier in before.line {
          earlier.charger == bay.charger
            and earlier.progress == bay.progress
            and earlier.lead == bay.lead
        }
      }
  }
}

// ---- Who has the first call, and so can be shut out ----

spec fn draws_from(bay: Bay, phase: Phase) -> Bool {
  bay.car is some(car) and car.wiring.has(phase)
}

// It isn't silent, and the silent chargers leave enough for its car.
spec fn fits(bay: Bay, line: [Bay], ledger: Ledger) -> Bool {
  not bay.is_silent and bay.car is some(car) and every phase: Phase {
    if car.wiring.has(phase) { car.minimum <= left_by_silent(line, ledger, phase) }
  }
}

// Some car ahead of this place fits, and draws from the phase.
spec fn is_taken(line: [Bay], ledger: Ledger, place: Int, phase: Phase) -> Bool {
  require 0 <= place <= line.size

  any at in 0..place { draws_from(line[at], phase) and fits(line[at], line, ledger) }
}

spec fn has_first_call(line: [Bay], ledger: Ledger, place: Int) -> Bool {
  require 0 <= place < line.size

  fits(line[place], line, ledger) and every phase: Phase {
    not (draws_from(line[place], phase) and is_taken(line, ledger, place, phase))
  }
}

// ---- Who has had a turn ----

spec fn is_often_shut_out(progress: Progress) -> Bool { progress.shut_outs >= 10 }

spec fn tally_shows_turn(progress: Progress, turn: Duration) -> Bool {
  progress.charged > 0s and (progress.charged >= turn / 2 or progress.charged >= progress.paused)
}

spec fn has_kept_half_turn(progress: Progress, turn: Duration) -> Bool {
  progress.kept is some(time) and time >= turn / 2
}

// These are the ways to have had a turn that count even if the car is paused.
spec fn shows_turn(progress: Progress, turn: Duration) -> Bool {
  is_often_shut_out(progress)
    or if progress.is_on_tally {
      tally_shows_turn(progress, turn)
    } else {
      has_kept_half_turn(progress, turn)
    }
}

spec fn is_owed_turn(bay: Bay, turn: Duration) -> Bool {
  is_paused(bay) and not shows_turn(bay.progress, turn)
}

// ---- The line after a turn ----

// The turn is over, and the car's progress shows that it has had its own. For a car that isn't on a
// tally, it's also enough to have charged for the last half turn.
spec fn goes_back(garage: Garage, bay: Bay, now: Duration) -> Bool {
  is_turn_over(garage, now)
    and (shows_turn(progress_at(garage, bay, now), garage.timing.turn)
      or (not bay.progress.is_on_tally
        and has_lasted(bay.charging_since, garage.timing.turn / 2, now)))
}

spec fn goes_back_off_tally(garage: Garage, bay: Bay, now: Duration) -> Bool {
  goes_back(garage, bay, now) and not bay.progress.is_on_tally
}

spec fn goes_back_on_tally(garage: Garage, bay: Bay, now: Duration) -> Bool {
  goes_back(garage, bay, now) and bay.progress.is_on_tally
}

spec fn keeps_place(garage: Garage, bay: Bay, now: Duration) -> Bool {
  stays_in_line(garage, bay) and not goes_back(garage, bay, now)
}

spec fn next_progress(garage: Garage, bay: Bay, now: Duration) -> Progress {
  if goes_back(garage, bay, now) { Progress {} } else { progress_at(garage, bay, now) }
}

spec fn ends_in_any_order(chargers: [Text], front: [Text], back: [Text]) -> Bool {
  front.is_prefix_of(chargers) and is_permutation(chargers[front.size..], back)
}

// Those that keep their places come first, and then those that go back and aren't on a tally, both
// in the order that they had. Those that go back and are on a tally come last.
spec fn is_next_order(garage: Garage, now: Duration, chargers: [Text]) -> Bool {
  ends_in_any_order(
    chargers,
    order(garage.line.filter(bay => keeps_place(garage, bay, now)))
      + order(garage.line.filter(bay => goes_back_off_tally(garage, bay, now))),
    order(garage.line.filter(bay => goes_back_on_tally(garage, bay, now))),
  )
}
