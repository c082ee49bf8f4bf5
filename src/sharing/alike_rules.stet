// The terms in which the rules for alike cars are stated. None of them is used by the code.
part of alike

// ---- Who may trade, and the order that they end in ----

// Both have cars with the same phases and the same minimum.
pub spec fn have_alike_cars(one: Bay, other: Bay) -> Bool {
  one.car is some(car)
    and other.car is some(like)
    and car.wiring == like.wiring
    and car.minimum == like.minimum
}

// Their cars are alike, and neither is silent or sits out the trades.
pub spec fn can_trade(one: Bay, other: Bay) -> Bool {
  have_alike_cars(one, other)
    and not one.is_silent
    and not other.is_silent
    and not one.sits_out_trades()
    and not other.sits_out_trades()
}

// Each place has the bay that it had, or one that's like it.
spec fn keeps_kinds(before: [Bay], after: [Bay]) -> Bool {
  before.size == after.size and every place, bay in after {
    bay.charger == before[place].charger or can_trade(bay, before[place])
  }
}

// The same bays are there. Each place has its progress, and only alike cars have moved, if any may.
pub spec fn only_standings_and_places_change(before: [Bay], after: [Bay], may_move: Bool) -> Bool {
  keeps_kinds(before, after)
    and (may_move or same_chargers(before, after))
    and (every place, bay in after { bay.progress == before[place].progress })
    and (every bay in after {
      any earlier in before { same_but_standing(earlier, bay) }
    })
    and every earlier in before {
      any bay in after { same_but_standing(earlier, bay) }
    }
}

spec fn is_close_or_less(one: Duration?, other: Duration?, turn: Duration) -> Bool {
  if other is some(others) {
    one is some(lead) and lead.micros() - others.micros() <= turn.micros() / 5
  }
}

// No car stands ahead of an alike one whose lead is smaller by over a fifth of a turn. One that has
// no lead yet stands behind all that have.
pub spec fn is_in_lead_order(line: [Bay], turn: Duration) -> Bool {
  every place, bay in line {
    every later in place..line.size {
      if can_trade(bay, line[later]) { is_close_or_less(bay.lead, line[later].lead, turn) }
    }
  }
}

// A car sits out the trades until it has had its turn, and only gets another lead then.
spec fn has_joined(before: Bay, after: Bay, served: Set<Text>) -> Bool {
  same_but_standing(before, after)
    and after.progress == before.progress
    and after.sits_out_trades() == (before.sits_out_trades() and not served.has(before.charger))
    and (after.lead == before.lead or (before.sits_out_trades() and not after.sits_out_trades()))
}

// ---- What a car is owed when its charger comes back ----

spec fn longest_lead(turn: Duration) -> Duration { turn + turn / 4 }

// The phases and the minimum that their leads are counted for are the same.
pub spec fn are_counted_together(one: Bay, other: Bay) -> Bool {
  one.car is some(car)
    and other.car is some(like)
    and car.wiring == like.wiring
    and (one.former?.minimum else car.minimum) == (other.former?.minimum else like.minimum)
}

// The greatest lead of the cars that are counted with this one, and whose chargers answer.
pub spec fn greatest_lead(line: [Bay], bay: Bay) -> Duration {
  opaque

  claim result >= 0s
  claim every other in line {
    if are_counted_together(bay, other) and not other.is_silent and other.lead is some(lead) {
      lead <= result
    }
  }

  claim result == 0s or any other in line {
    are_counted_together(bay, other) and not other.is_silent and other.lead == result
  }

  together = line.filter(other => are_counted_together(bay, other) and not other.is_silent)
  together.map(other => other.lead else 0s).max() else 0s
}

// A car whose charger comes back keeps its lead, and so all that it's owed, unless that puts it
// more than a turn and a quarter behind the greatest. Then it counts as just that far behind.
pub spec fn lead_on_return(lead: Duration?, greatest: Duration, turn: Duration) -> Duration? {
  max(try lead, greatest - longest_lead(turn))
}

// The lead that a car is measured by, once the chargers in `came_back` have come back.
pub spec fn lead_to_measure(line: [Bay], bay: Bay, came_back: [Text], turn: Duration) -> Duration? {
  if came_back.has(bay.charger) {
    lead_on_return(bay.lead, greatest_lead(line, bay), turn)
  } else {
    bay.lead
  }
}

// Nothing differs but the leads of the cars at these chargers, and of those with a new minimum.
spec fn keeps_other_leads(before: [Bay], after: [Bay], chargers: [Text]) -> Bool {
  before.size == after.size and every place, bay in after {
    same_but_lead(before[place], bay)
      and (chargers.has(bay.charger) or bay.former is not none or bay.lead == before[place].lead)
  }
}

// ---- The gaps between leads ----

// Alike cars are as far apart as they were, unless the one in front has the longest lead there can
// be. An arrival isn't behind any of them.
pub spec fn stay_as_far_apart(
  one: Bay,
  other: Bay,
  was: Duration?,
  others_was: Duration?,
  turn: Duration,
) -> Bool {
  one.lead is some(lead) and other.lead is some(others) and match (was, others_was) {
    (none, _) => lead >= others
    (some(a), some(b)) => if a >= b {
      0 <= lead.micros() - others.micros() <= a.micros() - b.micros()
        and (lead - others == a - b or lead == longest_lead(turn))
    }
    else => true
  }
}

spec fn is_measured(before: [Bay], after: [Bay], turn: Duration) -> Bool {
  before.size == after.size and every place, bay in after {
    every at, other in after {
      if can_trade(bay, other) {
        stay_as_far_apart(bay, other, before[place].lead, before[at].lead, turn)
      }
    }
  }
}

// Wherever they now stand, any two cars that can trade and have no former minimum stay as far
// apart.
pub spec fn is_leveled_fairly(
  before: [Bay],
  after: [Bay],
  came_back: [Text],
  turn: Duration,
) -> Bool {
  every one in after {
    every other in after {
      every ones in before {
        every others in before {
          if can_trade(one, other)
              and ones.former is none
              and others.former is none
              and ones.charger == one.charger
              and others.charger == other.charger {
            stay_as_far_apart(
              one,
              other,
              lead_to_measure(before, ones, came_back, turn),
              lead_to_measure(before, others, came_back, turn),
              turn,
            )
          }
        }
      }
    }
  }
}
