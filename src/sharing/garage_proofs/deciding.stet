// The terms and lemmas that join the steps of a decision together.
part of garage

// ---- Arranging the line ----

// What a decision has made of a bay, before it gives any new limits.
spec fn is_ready_to_plan(garage: Garage, before: Bay, after: Bay, now: Duration) -> Bool {
  after.charger == before.charger
    and after.car == before.car
    and after.latest == before.latest
    and after.charging_since == before.charging_since
    and after.quiet_since == before.quiet_since
    and after.is_silent == falls_silent(garage, before, now)
    and (before.sits_out_trades() or not after.sits_out_trades())
}

spec fn all_ready_to_plan(first: Garage, line: [Bay], now: Duration) -> Bool {
  every bay in line {
    any earlier in first.line { is_ready_to_plan(first, earlier, bay, now) }
  }
}

spec fn all_counted_to_now(first: Garage, line: [Bay], now: Duration) -> Bool {
  every bay in line {
    any earlier in first.line {
      earlier.charger == bay.charger
        and earlier.car == bay.car
        and earlier.former == bay.former
        and bay.progress == next_progress(first, earlier, now)
        and bay.lead == lead_at(first, earlier, now)
    }
  }
}

proof fn rotating_leaves_all_ready(
  first: Garage,
  watched: Garage,
  kept: Garage,
  line: [Bay],
  now: Duration,
) {
  require same_chargers(first.line, watched.line),
    every place, bay in watched.line {
      is_ready_to_plan(first, first.line[place], bay, now)
        and next_progress(watched, bay, now) == next_progress(first, first.line[place], now)
        and bay.lead == lead_at(first, first.line[place], now)
        and bay.former == first.line[place].former
    }

  require identical(kept.line, watched.line.filter(bay => stays_in_line(watched, bay)))
  require same_turn_clock(watched, kept), kept.timing == watched.timing
  require kept.last_decided == watched.last_decided
  require every bay in line {
    any earlier in kept.line {
      same_but_progress(earlier, bay) and bay.progress == next_progress(kept, earlier, now)
    }
  }

  claim all_ready_to_plan(first, line, now) and all_counted_to_now(first, line, now)
}

proof fn leveling_leaves_all_ready(first: Garage, rotated: [Bay], line: [Bay], now: Duration) {
  require all_ready_to_plan(first, rotated, now), only_leads_and_places_change(rotated, line, true)
  claim all_ready_to_plan(first, line, now)
}

// ---- Giving the limits ----

// What the rest of the decision makes of it.
spec fn is_decided(
  ready: Bay,
  bay: Bay,
  line: [Bay],
  was: Ledger,
  ledger: Ledger,
  now: Duration,
) -> Bool {
  bay.progress == ready.progress
    and bay.lead == ready.lead
    and bay.former == ready.former
    and bay.patience == ready.patience
    and bay.quiet_since == (if bay.owes_answer() { ready.quiet_since else now } else { none })
    and (if bay.is_silent { bay.owes_answer() })
    and is_timed(ready, bay, now)
    and is_left_or_cut(ready, bay, line, ledger)
    and is_not_raised_if_over(ready, bay, was)
}

proof fn limits_decide_each_bay(
  ready: [Bay],
  cut: [Bay],
  followed: [Bay],
  line: [Bay],
  was: Ledger,
  between: Ledger,
  ledger: Ledger,
  now: Duration,
) {
  require same_cars(ready, cut), same_cars(cut, followed), same_cars(followed, line)
  require same_limits_and_standing(followed, line),
    holds_the_same(was, between),
    ledger.supply == was.supply
  require every bay in ready {
    if bay.is_silent { bay.quiet_since is not none }
  }

  require every bay in followed {
    if bay.is_silent {
      bay.owes_answer() and ledger.held(bay.charger) == between.held(bay.charger)
    }
  }

  require every place, bay in cut {
    is_cut_as_needed(ready[place], bay, must_stop(bay, ready, was))
  }

  require every place, bay in followed {
    is_timed(cut[place], bay, now)
      and keeps_silence_and_standing(cut[place], bay)
      and is_not_raised_if_over(cut[place], bay, between)
  }

  require every place, bay in line {
    bay.patience == followed[place].patience
      and bay.quiet_since
        == if bay.owes_answer() { followed[place].quiet_since else now } else { none }
  }

  claim same_cars(ready, line)
  claim every place, bay in line { is_decided(ready[place], bay, line, was, ledger, now) }

  silent_load_stays_the_same(ready, line, was, ledger)
}

proof fn each_bay_follows_the_rules(
  first: Garage,
  ready: [Bay],
  line: [Bay],
  ledger: Ledger,
  now: Duration,
) {
  require all_ready_to_plan(first, ready, now), same_cars(ready, line)
  require every place, bay in line {
    is_decided(ready[place], bay, line, first.ledger, ledger, now)
  }

  claim every bay in line {
    any earlier in first.line {
      earlier.charger == bay.charger
        and earlier.car == bay.car
        and is_timed(earlier, bay, now)
        and is_watched(first, earlier, bay, now)
        and is_left_or_cut(earlier, bay, line, ledger)
        and is_not_raised_if_over(earlier, bay, first.ledger)
    }
  }

  claim adds_none_sitting_out(first.line, line)
}
