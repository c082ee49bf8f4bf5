// The terms and lemmas that the proofs in garage.stet use along the way.
part of garage

spec fn same_chargers(before: [Bay], after: [Bay]) -> Bool {
  before.size == after.size and every place, bay in after { bay.charger == before[place].charger }
}

// What one charger takes or gives back is all that the line as a whole does.
proof fn one_charger_moves(before: [Bay], after: [Bay], was: Ledger, now: Ledger, place: Int) {
  require 0 <= place < before.size, same_chargers(before, after)
  require before.all_distinct(bay => bay.charger), only_moves(was, now, before[place].charger)
  claim every phase: Phase {
    held_by(after, now, phase) - now.committed.on(phase)
      == held_by(before, was, phase) - was.committed.on(phase)
  }
}

spec fn same_cars(before: [Bay], after: [Bay]) -> Bool {
  same_chargers(before, after) and every place, bay in after {
    bay.car == before[place].car and bay.is_silent == before[place].is_silent
  }
}

spec fn same_turns(before: [Bay], after: [Bay]) -> Bool {
  same_chargers(before, after) and every place, bay in after {
    bay.car == before[place].car
      and bay.latest == before[place].latest
      and bay.owes_answer() == before[place].owes_answer()
      and bay.charging_since == before[place].charging_since
      and bay.tally == before[place].tally
      and bay.lead == before[place].lead
      and bay.former == before[place].former
  }
}

proof fn without_charger(line: [Bay], place: Int) {
  require 0 <= place < line.size, line.all_distinct(bay => bay.charger)
  claim order(line.without(place)) == order(line).filter(other => other != line[place].charger)
}

proof fn same_choice(before: [Bay], after: [Bay], f: fn(Bay) -> Bool, g: fn(Bay) -> Bool) {
  require same_chargers(before, after), every place, bay in after { f(before[place]) == g(bay) }
  claim order(before.filter(f)) == order(after.filter(g))

  if before.size > 0 {
    same_choice(before[..before.size - 1], after[..after.size - 1], f, g)
  }
}

proof fn place_in_filter(line: [Bay], place: Int, f: fn(Bay) -> Bool) {
  require 0 <= place < line.size, f(line[place])
  claim line[..place].count(f) < line.filter(f).size
  claim identical(line.filter(f)[line[..place].count(f)], line[place])
}

proof fn filter_twice(line: [Bay], f: fn(Bay) -> Bool, g: fn(Bay) -> Bool, both: fn(Bay) -> Bool) {
  require every bay in line { both(bay) == (f(bay) and g(bay)) }
  claim identical(line.filter(f).filter(g), line.filter(both))

  if line.size > 0 { filter_twice(line[..line.size - 1], f, g, both) }
}

// What a decision has made of a bay, before it gives any new limits.
spec fn is_ready_to_plan(garage: Garage, before: Bay, after: Bay, now: Duration) -> Bool {
  after.charger == before.charger
    and after.car == before.car
    and after.latest == before.latest
    and after.charging_since == before.charging_since
    and after.quiet_since == before.quiet_since
    and after.is_silent == falls_silent(garage, before, now)
    and (before.sits_out_trades() or not after.sits_out_trades())
}

proof fn ready_to_plan(first: Garage, watched: Garage, kept: Garage, line: [Bay], now: Duration) {
  require same_chargers(first.line, watched.line),
    every place, bay in watched.line {
      is_ready_to_plan(first, first.line[place], bay, now)
        and next_tally(watched, bay, now) == next_tally(first, first.line[place], now)
        and bay.lead == lead_at(first, first.line[place], now)
        and bay.former == first.line[place].former
    }

  require identical(kept.line, watched.line.filter(bay => stays_in_line(watched, bay)))
  require same_turn(watched, kept), kept.timing == watched.timing
  require kept.last_decided == watched.last_decided
  require every bay in line {
    any earlier in kept.line {
      same_but_tally(earlier, bay) and bay.tally == next_tally(kept, earlier, now)
    }
  }

  claim all_ready_to_plan(first, line, now) and all_tallied(first, line, now)
}

spec fn all_tallied(first: Garage, line: [Bay], now: Duration) -> Bool {
  every bay in line {
    any earlier in first.line {
      earlier.charger == bay.charger
        and earlier.car == bay.car
        and earlier.former == bay.former
        and bay.tally == next_tally(first, earlier, now)
        and bay.lead == lead_at(first, earlier, now)
    }
  }
}

// The same bays are there. Each place has its tally, and only alike cars have moved, if any may.
spec fn is_leveled(before: [Bay], after: [Bay], may_move: Bool) -> Bool {
  keeps_kinds(before, after)
    and (may_move or same_chargers(before, after))
    and (every place, bay in after { bay.tally == before[place].tally })
    and (every bay in after {
      any earlier in before { same_but_standing(earlier, bay) }
    })
    and every earlier in before {
      any bay in after { same_but_standing(earlier, bay) }
    }
}

proof fn same_chargers_held(before: [Bay], after: [Bay], ledger: Ledger) {
  require is_permutation(order(after), order(before)), before.all_distinct(bay => bay.charger)
  claim after.all_distinct(bay => bay.charger)
  claim every phase: Phase {
    held_by(after, ledger, phase) == held_by(before, ledger, phase)
  } by {
    permutation_sum(order(after), order(before), charger => ledger.held(charger).on(phase))
  }
}

spec fn keeps_gaps(before: [Bay], after: [Bay], came_back: [Text], turn: Duration) -> Bool {
  every one in after {
    every other in after {
      every ones in before {
        every others in before {
          if are_alike(one, other)
              and not came_back.has(one.charger)
              and not came_back.has(other.charger)
              and ones.former is none
              and others.former is none
              and ones.charger == one.charger
              and others.charger == other.charger {
            keeps_gap(one, other, ones.lead, others.lead, turn)
          }
        }
      }
    }
  }
}

proof fn gaps_kept(first: [Bay], before: [Bay], after: [Bay], came_back: [Text], turn: Duration) {
  require first.all_distinct(bay => bay.charger), same_chargers(before, after)
  require is_measured(before, after, turn)
  require every bay in before {
    any earlier in first {
      earlier.charger == bay.charger
        and (earlier.lead == bay.lead or earlier.former is not none or came_back.has(bay.charger))
    }
  }

  claim keeps_gaps(first, after, came_back, turn)
}

proof fn gaps_counted(
  first: Garage,
  rotated: [Bay],
  leveled: [Bay],
  line: [Bay],
  came_back: [Text],
  now: Duration,
) {
  require were_silent(first.line, came_back)
  require all_tallied(first, rotated, now), is_leveled(rotated, leveled, true)
  require keeps_gaps(rotated, leveled, came_back, first.timing.turn)
  require same_cars(leveled, line), every place, bay in line { bay.lead == leveled[place].lead }
  claim are_gaps_counted(first, now, line)

  prove keeps_gaps(rotated, line, came_back, first.timing.turn)
}

proof fn still_ready(first: Garage, rotated: [Bay], line: [Bay], now: Duration) {
  require all_ready_to_plan(first, rotated, now), is_leveled(rotated, line, true)
  claim all_ready_to_plan(first, line, now)
}

proof fn still_traded(first: Garage, rotated: [Bay], leveled: [Bay], line: [Bay], now: Duration) {
  require all_tallied(first, rotated, now), is_leveled(rotated, leveled, is_turn_over(first, now))
  require same_cars(leveled, line)
  require every place, bay in line {
    bay.tally == leveled[place].tally
      and bay.lead == leveled[place].lead
      and bay.former == leveled[place].former
  }

  claim is_traded(first, now, order(rotated), line)
  claim is_turn_over(first, now) or order(line) == order(rotated)
  claim if is_in_lead_order(leveled, first.timing.turn) {
    is_in_lead_order(line, first.timing.turn)
  }
}

proof fn no_ground_traded(first: Garage, rotated: [Text], line: [Bay], now: Duration) {
  require is_traded(first, now, rotated, line)
  require every bay in line {
    any earlier in first.line { earlier.charger == bay.charger and earlier.car == bay.car }
  }

  claim every bay in first.line {
    every place, charger in rotated {
      if charger == bay.charger and not may_trade(first, bay) { line[place].charger == charger }
    }
  }
}

spec fn all_ready_to_plan(first: Garage, line: [Bay], now: Duration) -> Bool {
  every bay in line {
    any earlier in first.line { is_ready_to_plan(first, earlier, bay, now) }
  }
}

// What the rest of the decision makes of it.
spec fn is_decided(
  ready: Bay,
  bay: Bay,
  line: [Bay],
  was: Ledger,
  ledger: Ledger,
  now: Duration,
) -> Bool {
  bay.tally == ready.tally
    and bay.lead == ready.lead
    and bay.former == ready.former
    and bay.patience == ready.patience
    and bay.quiet_since == (if bay.owes_answer() { ready.quiet_since else now } else { none })
    and (if bay.is_silent { bay.owes_answer() })
    and is_timed(ready, bay, now)
    and is_left_or_stopped(ready, bay, line, ledger)
    and is_not_raised_if_over(ready, bay, was)
}

proof fn all_decided(
  ready: [Bay],
  stopped: [Bay],
  followed: [Bay],
  line: [Bay],
  was: Ledger,
  between: Ledger,
  ledger: Ledger,
  now: Duration,
) {
  require same_cars(ready, stopped), same_cars(stopped, followed), same_cars(followed, line)
  require same_turns(followed, line), holds_the_same(was, between), ledger.supply == was.supply
  require every bay in ready {
    if bay.is_silent { bay.quiet_since is not none }
  }

  require every bay in followed {
    if bay.is_silent {
      bay.owes_answer() and ledger.held(bay.charger) == between.held(bay.charger)
    }
  }

  require every place, bay in stopped { is_cut(ready[place], bay, must_stop(bay, ready, was)) }

  require every place, bay in followed {
    is_timed(stopped[place], bay, now)
      and keeps_quiet(stopped[place], bay)
      and is_not_raised_if_over(stopped[place], bay, between)
  }

  require every place, bay in line {
    bay.patience == followed[place].patience
      and bay.quiet_since
        == if bay.owes_answer() { followed[place].quiet_since else now } else { none }
  }

  claim same_cars(ready, line)
  claim every place, bay in line { is_decided(ready[place], bay, line, was, ledger, now) }

  same_silence(ready, line, was, ledger)
}

proof fn each_accounted_for(
  first: Garage,
  ready: [Bay],
  line: [Bay],
  ledger: Ledger,
  now: Duration,
) {
  require all_ready_to_plan(first, ready, now), same_cars(ready, line)
  require every place, bay in line {
    is_decided(ready[place], bay, line, first.ledger, ledger, now)
  }

  claim every bay in line {
    any earlier in first.line {
      earlier.charger == bay.charger
        and earlier.car == bay.car
        and is_timed(earlier, bay, now)
        and is_watched(first, earlier, bay, now)
        and is_left_or_stopped(earlier, bay, line, ledger)
        and is_not_raised_if_over(earlier, bay, first.ledger)
    }
  }

  claim adds_none_sitting_out(first.line, line)
}

spec fn holds_the_same(before: Ledger, after: Ledger) -> Bool {
  after.supply == before.supply
    and after.committed == before.committed
    and every charger: Text { after.held(charger) == before.held(charger) }
}
