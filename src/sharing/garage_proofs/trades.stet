// The terms and lemmas that a Garage's proofs about alike cars use along the way.
part of garage

// ---- Leads ----

proof fn fair_leveling_follows_charging(
  first: Garage,
  rotated: [Bay],
  line: [Bay],
  came_back: [Text],
  now: Duration,
) {
  require were_silent(first.line, came_back)
  require all_counted_to_now(first, rotated, now), only_leads_and_places_change(rotated, line, true)
  require is_leveled_fairly(rotated, line, came_back, first.timing.turn)
  claim leads_follow_charging(first, now, line)
}

// ---- Trades ----

proof fn leveling_only_trades(first: Garage, rotated: [Bay], line: [Bay], now: Duration) {
  require all_counted_to_now(first, rotated, now)
  require only_leads_and_places_change(rotated, line, is_turn_over(first, now))
  claim is_traded(first, now, order(rotated), line)
  claim is_turn_over(first, now) or order(line) == order(rotated)
}

proof fn only_partners_trade(first: Garage, rotated: [Text], line: [Bay], now: Duration) {
  require is_traded(first, now, rotated, line)
  require every bay in line {
    any earlier in first.line { earlier.charger == bay.charger and earlier.car == bay.car }
  }

  claim every bay in first.line {
    every place, charger in rotated {
      if charger == bay.charger and not has_trading_partner(first, bay) {
        line[place].charger == charger
      }
    }
  }
}
