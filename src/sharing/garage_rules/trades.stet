// The terms in which a Garage's rules for alike cars are stated. They build on alike_rules.stet,
// and none of them is used by the code.
part of garage

// ---- Leads ----

// The bay's lead, with the time since the last decision added if it charged while a car waited.
spec fn lead_at(garage: Garage, bay: Bay, now: Duration) -> Duration? {
  lead = try bay.lead
  if garage.turn_began is none { return lead }
  if garage.is_car_waiting and bay.limit() > 0 and garage.last_decided is some(last) {
    lead + (now - last)
  } else {
    lead
  }
}

// The greatest of those leads, among the cars that are counted with this one and won't be silent.
spec fn greatest_lead_at(garage: Garage, bay: Bay, now: Duration) -> Duration {
  opaque

  claim result >= 0s
  claim every other in garage.line {
    if are_counted_together(bay, other)
        and not falls_silent(garage, other, now)
        and lead_at(garage, other, now) is some(lead) {
      lead <= result
    }
  }

  claim result == 0s or any other in garage.line {
    are_counted_together(bay, other)
      and not falls_silent(garage, other, now)
      and lead_at(garage, other, now) == result
  }

  answering = garage.line.filter(other => not falls_silent(garage, other, now))
  together = answering.filter(other => are_counted_together(bay, other))
  max(together.map(other => lead_at(garage, other, now) else 0s).max() else 0s, 0s)
}

// The lead that a decision measures a car by, if it finds its charger answering. So one that was
// silent until now keeps what it's owed, up to a turn and a quarter.
spec fn lead_to_measure_at(garage: Garage, bay: Bay, now: Duration) -> Duration? {
  lead = lead_at(garage, bay, now)
  if not bay.is_silent { return lead }
  lead_on_return(lead, greatest_lead_at(garage, bay, now), garage.timing.turn)
}

// Any two cars that can trade after the decision are as far apart as their charging has put them,
// unless one of them had a former minimum.
spec fn leads_follow_charging(garage: Garage, now: Duration, line: [Bay]) -> Bool {
  every one in line {
    every other in line {
      every ones in garage.line {
        every others in garage.line {
          if can_trade(one, other)
              and ones.former is none
              and others.former is none
              and ones.charger == one.charger
              and others.charger == other.charger {
            stay_as_far_apart(
              one,
              other,
              lead_to_measure_at(garage, ones, now),
              lead_to_measure_at(garage, others, now),
              garage.timing.turn,
            )
          }
        }
      }
    }
  }
}

// ---- Sitting out ----

// A car with a lead remembers the minimum that it's counted for, and whether it's void.
spec fn is_former_noted(before: Bay, after: Bay, is_changed: Bool, is_shut_out: Bool) -> Bool {
  if not is_changed or (before.lead is none and before.former is none) {
    return after.former == before.former
  }

  after.former is some(former)
    and former.minimum == (before.former?.minimum else before.car?.minimum)
    and former.is_void
      == (before.former?.is_void == true or (is_shut_out and is_often_shut_out(after.progress)))
    and after.sits_out_trades() == (former.is_void or after.car?.minimum != former.minimum)
}

spec fn adds_none_sitting_out(before: [Bay], after: [Bay]) -> Bool {
  every bay in after {
    if bay.sits_out_trades() {
      any earlier in before { earlier.charger == bay.charger and earlier.sits_out_trades() }
    }
  }
}

// ---- Trades ----

spec fn has_trading_partner(garage: Garage, bay: Bay) -> Bool {
  not bay.sits_out_trades()
    and any other in garage.line { other.charger != bay.charger and have_alike_cars(bay, other) }
}

// No car is waiting, but a dip or a new minimum could pause one that's already behind.
spec fn needs_trades(garage: Garage) -> Bool {
  garage.has_moved
    and not garage.is_car_waiting
    and not is_in_lead_order(garage.line, garage.timing.turn)
}

// Each place has the charger that `rotated` puts there, or else one that has traded with it. Either
// way, it has that charger's progress.
spec fn is_traded(garage: Garage, now: Duration, rotated: [Text], line: [Bay]) -> Bool {
  rotated.size == line.size and every place, bay in line {
    any earlier in garage.line {
      earlier.charger == rotated[place]
        and bay.progress == next_progress(garage, earlier, now)
        and (bay.charger == earlier.charger
          or (is_turn_over(garage, now)
            and have_alike_cars(bay, earlier)
            and not earlier.sits_out_trades()))
    }
  }
}
