// The terms in which the rules for silent chargers are stated. None of them is used by the code.
part of garage

// ---- When a charger counts as silent ----

spec fn longest_wait(timing: Timing) -> Duration { max(timing.timeout, timing.longest_timeout) }

// A charger has the time that it has earned, unless it counts on a phase that's over.
spec fn time_allowed(garage: Garage, bay: Bay) -> Duration {
  is_urgent = any phase: Phase {
    garage.ledger.held(bay.charger).on(phase) > 0 and is_over(garage.ledger, phase)
  }

  if is_urgent { garage.timing.timeout } else { bay.patience }
}

// Its time is up, or it was silent already and hasn't answered since.
spec fn falls_silent(garage: Garage, bay: Bay, now: Duration) -> Bool {
  has_lasted(bay.quiet_since, time_allowed(garage, bay), now)
    or (bay.is_silent and bay.quiet_since is not none)
}

// What a decision makes of one charger's silence. The clock runs for as long as an answer is owed.
spec fn is_watched(garage: Garage, before: Bay, after: Bay, now: Duration) -> Bool {
  after.quiet_since == (if after.owes_answer() { before.quiet_since else now } else { none })
    and after.is_silent == falls_silent(garage, before, now)
}

spec fn is_silent_in_time(bay: Bay, timing: Timing, now: Duration) -> Bool {
  if bay.is_silent {
    has_lasted(bay.quiet_since, timing.timeout, now)
  } else {
    not has_lasted(bay.quiet_since, longest_wait(timing), now)
  }
}

spec fn keeps_patience(before: [Bay], after: [Bay]) -> Bool {
  every earlier in before {
    any bay in after {
      bay.charger == earlier.charger and bay.patience >= earlier.patience
    }
  }
}

spec fn keeps_quiet_times(before: [Bay], after: [Bay]) -> Bool {
  every earlier in before {
    any bay in after {
      bay.charger == earlier.charger
        and bay.quiet_since == earlier.quiet_since
        and bay.is_silent == earlier.is_silent
    }
  }
}

// ---- What the silent chargers leave ----

spec fn held_in_silence(line: [Bay], ledger: Ledger, phase: Phase) -> Int {
  line.sum(bay => if bay.is_silent { ledger.held(bay.charger).on(phase) } else { 0 })
}

// What the silent chargers leave of a phase, which may be nothing.
spec fn left_by_silent(line: [Bay], ledger: Ledger, phase: Phase) -> Int {
  max(ledger.supply.on(phase) - held_in_silence(line, ledger, phase), 0)
}

// ---- What a silent charger is sent ----

// It's silent, and counts on a phase where the silent chargers alone count for more than the limit.
spec fn must_stop(bay: Bay, line: [Bay], ledger: Ledger) -> Bool {
  bay.is_silent and any phase: Phase {
    ledger.held(bay.charger).on(phase) > 0
      and held_in_silence(line, ledger, phase) > ledger.supply.on(phase)
  }
}

// The highest limit within the car's range that's no higher than the one that it has.
spec fn cut_limit(bay: Bay) -> Int {
  if bay.car is some(car) and bay.limit() >= car.minimum {
    min(bay.limit(), car.maximum)
  } else {
    0
  }
}

// A silent charger gets 0 A if it must stop and doesn't have that already. Otherwise it only gets a
// new limit if the one that it has is outside a new range.
spec fn is_left_or_cut(before: Bay, after: Bay, line: [Bay], ledger: Ledger) -> Bool {
  if before.limit() > 0 and must_stop(after, line, ledger) { return after.limit() == 0 }
  if after.is_silent {
    if is_in_range(before) {
      after.latest == before.latest
    } else {
      after.limit() == cut_limit(before)
    }
  }
}
