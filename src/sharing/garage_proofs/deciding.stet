// The terms and lemmas that join the steps of a decision together.
part of garage

// ---- Arranging the line ----

// What a decision has made of a bay, before it gives any new limits.
spec fn is_ready_to_plan(garage: Garage, before: Bay, after: Bay, now: Duration) -> Bool {
  after.charger == before.charger
    and after.car == before.car
    and after.latest == before.latest
    and after.charging_since == before.charging_since
    and after.quiet_since == before.quiet_since
    and after.is_silent == falls_silent(garage, before, now)
    and (before.sits_out_trades() or not after.sits_out_trades())
}

spec fn all_ready_to_plan(first: Garage, line: [Bay], now: Duration) -> Bool {
  every bay in line {
    any earlier in first.line { is_ready_to_plan(first, earlier, bay, now) }
  }
}

spec fn all_counted_to_now(first: Garage, line: [Bay], now: Duration) -> Bool {
  every bay in line {
    any earlier in first.line {
      earlier.charger == bay.charger
        and earlier.car == bay.car
        and earlier.former == bay.former
        and bay.progress == next_progress(first, earlier, now)
        and bay.lead == lead_at(first, earlier, now)
    }
  }
}

proof fn rotating_leaves_all_ready(
  first: Garage,
  watched: Garage,
  kept: Garage,
  line: [Bay],
  now: Duration,
) {
  require same_chargers(first.line, watched.line),
    every place, bay in watched.line {
      is_ready_to_plan(first, first.line[place], bay, now)
        and next_progress(watched, bay, now) == next_progress(first, first.line[place], now)
        and bay.lead == lead_at(first, first.line[place], now)
        and bay.former == first.line[place].former
    }

  require identical(kept.line, watched.line.filter(bay => stays_in_line(watched, bay)))
  require same_turn_clock(watched, kept), kept.timing == watched.timing
  require kept.last_decided == watched.last_decided
  require every bay in line {
    any earlier in kept.line {
      same_but_progress(earlier, bay) and bay.progress == next_progress(kept, earlier, now)
    }
  }

  claim all_ready_to_plan(first, line, now) and all_counted_to_now(first, line, now)
}

// All that `decide` claims about the order of the line, and about the leads.
spec fn is_arranged(first: Garage, now: Duration, line: [Bay]) -> Bool {
  (any rotated: [Text] {
    is_next_order(first, now, rotated) and is_traded(first, now, rotated, line)
  })
    and (is_turn_over(first, now) or is_next_order(first, now, order(line)))
    and (if is_turn_over(first, now) { is_in_lead_order(line, first.timing.turn) })
    and leads_follow_charging(first, now, line)
    and (if first.is_car_waiting { keeps_patience(first.line, line) })
    and every place, bay in first.line {
      if is_owed_turn(bay, first.timing.turn) and not has_trading_partner(first, bay) {
        is_among_first(line, place + 1, bay.charger)
      }
    }
}

proof fn leveling_arranges_line(
  first: Garage,
  rotated: [Bay],
  line: [Bay],
  came_back: [Text],
  now: Duration,
) {
  require if first.last_decided is some(last) { last <= now }
  require all_ready_to_plan(first, rotated, now), all_counted_to_now(first, rotated, now)
  require keeps_every_car(first.line, rotated)
  require is_next_order(first, now, order(rotated)), are_coming_back(first, now, came_back)
  require only_standings_and_places_change(rotated, line, is_turn_over(first, now))
  require is_leveled_fairly(rotated, line, came_back, first.timing.turn)
  require if is_turn_over(first, now) { is_in_lead_order(line, first.timing.turn) }
  require if first.is_car_waiting { keeps_patience(first.line, line) }
  claim all_ready_to_plan(first, line, now) and is_arranged(first, now, line)

  leveling_only_trades(first, rotated, line, now)
  fair_leveling_follows_charging(first, rotated, line, came_back, now)
  rotating_loses_no_ground(first, order(rotated), now)
  only_partners_trade(first, order(rotated), line, now)
}

// ---- Giving the limits ----

// What the rest of the decision makes of a bay that was ready to plan.
spec fn is_decided(
  ready: Bay,
  bay: Bay,
  line: [Bay],
  was: Ledger,
  ledger: Ledger,
  now: Duration,
) -> Bool {
  bay.progress == ready.progress
    and bay.lead == ready.lead
    and bay.former == ready.former
    and bay.patience == ready.patience
    and bay.quiet_since == (if bay.owes_answer() { ready.quiet_since else now } else { none })
    and (if bay.is_silent { bay.owes_answer() })
    and is_timed(ready, bay, now)
    and is_left_or_cut(ready, bay, line, ledger)
    and is_not_raised_if_over(ready, bay, was)
}

spec fn all_decided(ready: [Bay], line: [Bay], was: Ledger, ledger: Ledger, now: Duration) -> Bool {
  same_cars(ready, line)
    and every place, bay in line { is_decided(ready[place], bay, line, was, ledger, now) }
}

spec fn follows_a_fair_plan(before: [Bay], line: [Bay], was: Ledger, ledger: Ledger) -> Bool {
  any fair: Plan {
    is_fair_plan(fair, line, ledger)
      and is_followed(fair, before, line, ledger)
      and are_started(fair, before, line, was)
  }
}

proof fn limits_decide_each_bay(
  ready: [Bay],
  cut: [Bay],
  followed: [Bay],
  line: [Bay],
  was: Ledger,
  between: Ledger,
  ledger: Ledger,
  now: Duration,
) {
  require same_cars(ready, cut), same_cars(cut, followed), same_cars(followed, line)
  require same_limits_and_standing(followed, line),
    holds_the_same(was, between),
    ledger.supply == was.supply
  require every bay in ready {
    if bay.is_silent { bay.quiet_since is not none }
  }

  require every bay in followed {
    if bay.is_silent {
      bay.owes_answer() and ledger.held(bay.charger) == between.held(bay.charger)
    }
  }

  require every place, bay in cut {
    is_cut_as_needed(ready[place], bay, must_stop(bay, ready, was))
  }

  require every place, bay in followed {
    is_timed(cut[place], bay, now)
      and keeps_silence_and_standing(cut[place], bay)
      and is_not_raised_if_over(cut[place], bay, between)
  }

  require every place, bay in line {
    bay.patience == followed[place].patience
      and bay.quiet_since
        == if bay.owes_answer() { followed[place].quiet_since else now } else { none }
  }

  claim all_decided(ready, line, was, ledger, now)

  silent_load_stays_the_same(ready, line, was, ledger)
}

// ---- The two halves together ----

proof fn limits_keep_arrangement(first: Garage, arranged: [Bay], line: [Bay], now: Duration) {
  require is_arranged(first, now, arranged), same_cars(arranged, line)
  require every place, bay in line {
    bay.progress == arranged[place].progress
      and bay.lead == arranged[place].lead
      and bay.former == arranged[place].former
      and bay.patience == arranged[place].patience
  }

  claim is_arranged(first, now, line)

  prove order(line) == order(arranged)
  prove every rotated: [Text] {
    if is_traded(first, now, rotated, arranged) { is_traded(first, now, rotated, line) }
  }
}

proof fn arranging_keeps_plan_followed(
  first: Garage,
  arranged: [Bay],
  line: [Bay],
  ledger: Ledger,
  now: Duration,
) {
  require all_ready_to_plan(first, arranged, now)
  require follows_a_fair_plan(arranged, line, first.ledger, ledger)
  claim follows_a_fair_plan(first.line, line, first.ledger, ledger)
}

proof fn each_bay_follows_the_rules(
  first: Garage,
  ready: [Bay],
  line: [Bay],
  ledger: Ledger,
  now: Duration,
) {
  require if first.last_decided is some(last) { last <= now }
  require all_ready_to_plan(first, ready, now), all_decided(ready, line, first.ledger, ledger, now)
  claim every bay in line {
    any earlier in first.line {
      earlier.charger == bay.charger
        and earlier.car == bay.car
        and is_timed(earlier, bay, now)
        and is_watched(first, earlier, bay, now)
        and is_left_or_cut(earlier, bay, line, ledger)
        and is_not_raised_if_over(earlier, bay, first.ledger)
    }
  }

  claim adds_none_sitting_out(first.line, line)
  claim every bay in line { is_silent_in_time(bay, first.timing, now) }
}
