// The terms and lemmas that a Garage's proofs about alike cars use along the way.
part of garage

// ---- Leads ----

proof fn rotating_keeps_greatest_lead(
  first: Garage,
  rotated: [Bay],
  earlier: Bay,
  bay: Bay,
  now: Duration,
) {
  require all_ready_to_plan(first, rotated, now), all_counted_to_now(first, rotated, now)
  require keeps_every_car(first.line, rotated), bay.car == earlier.car, bay.former == earlier.former
  claim greatest_lead(rotated, bay) == greatest_lead_at(first, earlier, now)
}

proof fn fair_leveling_follows_charging(
  first: Garage,
  rotated: [Bay],
  line: [Bay],
  came_back: [Text],
  now: Duration,
) {
  require are_coming_back(first, now, came_back), keeps_every_car(first.line, rotated)
  require all_ready_to_plan(first, rotated, now), all_counted_to_now(first, rotated, now)
  require only_standings_and_places_change(rotated, line, true)
  require is_leveled_fairly(rotated, line, came_back, first.timing.turn)
  claim leads_follow_charging(first, now, line)

  prove every bay in rotated {
    every earlier in first.line {
      if earlier.charger == bay.charger and not bay.is_silent {
        bay.former == earlier.former
          and lead_to_measure(rotated, bay, came_back, first.timing.turn)
            == lead_to_measure_at(first, earlier, now)
      }
    }
  } by {
    rotating_keeps_greatest_lead(first, rotated, earlier, bay, now)
  }
}

// ---- Trades ----

proof fn leveling_only_trades(first: Garage, rotated: [Bay], line: [Bay], now: Duration) {
  require all_counted_to_now(first, rotated, now)
  require only_standings_and_places_change(rotated, line, is_turn_over(first, now))
  claim is_traded(first, now, order(rotated), line)
  claim is_turn_over(first, now) or order(line) == order(rotated)
}

proof fn only_partners_trade(first: Garage, rotated: [Text], line: [Bay], now: Duration) {
  require is_traded(first, now, rotated, line)
  require every bay in line {
    any earlier in first.line { earlier.charger == bay.charger and earlier.car == bay.car }
  }

  claim every bay in first.line {
    every place, charger in rotated {
      if charger == bay.charger and not has_trading_partner(first, bay) {
        line[place].charger == charger
      }
    }
  }
}
