// The terms and lemmas that a Garage's proofs about alike cars use along the way.
part of garage

// ---- Leads ----

spec fn is_leveled_fairly(before: [Bay], after: [Bay], came_back: [Text], turn: Duration) -> Bool {
  every one in after {
    every other in after {
      every ones in before {
        every others in before {
          if can_trade(one, other)
              and not came_back.has(one.charger)
              and not came_back.has(other.charger)
              and ones.former is none
              and others.former is none
              and ones.charger == one.charger
              and others.charger == other.charger {
            stay_as_far_apart(one, other, ones.lead, others.lead, turn)
          }
        }
      }
    }
  }
}

proof fn measuring_levels_fairly(
  first: [Bay],
  before: [Bay],
  after: [Bay],
  came_back: [Text],
  turn: Duration,
) {
  require first.all_distinct(bay => bay.charger), same_chargers(before, after)
  require is_measured(before, after, turn)
  require every bay in before {
    any earlier in first {
      earlier.charger == bay.charger
        and (earlier.lead == bay.lead or earlier.former is not none or came_back.has(bay.charger))
    }
  }

  claim is_leveled_fairly(first, after, came_back, turn)
}

proof fn fair_leveling_follows_charging(
  first: Garage,
  rotated: [Bay],
  line: [Bay],
  came_back: [Text],
  now: Duration,
) {
  require were_silent(first.line, came_back)
  require all_counted_to_now(first, rotated, now), only_leads_and_places_change(rotated, line, true)
  require is_leveled_fairly(rotated, line, came_back, first.timing.turn)
  claim leads_follow_charging(first, now, line)
}

// ---- Trades ----

// The same bays are there. Each place has its progress, and only alike cars have moved, if any may.
spec fn only_leads_and_places_change(before: [Bay], after: [Bay], may_move: Bool) -> Bool {
  keeps_kinds(before, after)
    and (may_move or same_chargers(before, after))
    and (every place, bay in after { bay.progress == before[place].progress })
    and (every bay in after {
      any earlier in before { same_but_standing(earlier, bay) }
    })
    and every earlier in before {
      any bay in after { same_but_standing(earlier, bay) }
    }
}

proof fn leveling_only_trades(first: Garage, rotated: [Bay], line: [Bay], now: Duration) {
  require all_counted_to_now(first, rotated, now)
  require only_leads_and_places_change(rotated, line, is_turn_over(first, now))
  claim is_traded(first, now, order(rotated), line)
  claim is_turn_over(first, now) or order(line) == order(rotated)
}

proof fn only_partners_trade(first: Garage, rotated: [Text], line: [Bay], now: Duration) {
  require is_traded(first, now, rotated, line)
  require every bay in line {
    any earlier in first.line { earlier.charger == bay.charger and earlier.car == bay.car }
  }

  claim every bay in first.line {
    every place, charger in rotated {
      if charger == bay.charger and not has_trading_partner(first, bay) {
        line[place].charger == charger
      }
    }
  }
}
