// The terms and lemmas that the proofs in garage.stet use along the way.
part of garage

spec fn same_chargers(before: [Bay], after: [Bay]) -> Bool {
  before.size == after.size and every place, bay in after { bay.charger == before[place].charger }
}

// What one charger takes or gives back is all that the line as a whole does.
proof fn one_charger_moves(before: [Bay], after: [Bay], was: Ledger, now: Ledger, place: Int) {
  require 0 <= place < before.size, same_chargers(before, after)
  require before.all_distinct(bay => bay.charger), only_moves(was, now, before[place].charger)
  claim every phase: Phase {
    held_by(after, now, phase) - now.committed.on(phase)
      == held_by(before, was, phase) - was.committed.on(phase)
  }
}

proof fn rotation_loses_nobody(line: [Bay], now: Duration, turn: Duration) {
  claim is_permutation(rotated(line, now, turn), line)
}

spec fn same_cars(before: [Bay], after: [Bay]) -> Bool {
  same_chargers(before, after) and every place, bay in after {
    bay.car == before[place].car and bay.is_silent == before[place].is_silent
  }
}

proof fn same_ranks(before: [Bay], after: [Bay]) {
  require same_cars(before, after)
  claim every place in 0..=after.size { rank(after, place) == rank(before, place) }
}

proof fn same_plan(plan: Plan, before: [Bay], after: [Bay], was: Ledger, now: Ledger) {
  require same_cars(before, after), is_fair_plan(plan, before, was), now.supply == was.supply
  require every bay in after {
    if bay.is_silent { now.held(bay.charger) == was.held(bay.charger) }
  }

  claim is_fair_plan(plan, after, now)
  claim every place in 0..=after.size { rank(after, place) == rank(before, place) }

  same_ranks(before, after)
}

spec fn same_turns(before: [Bay], after: [Bay]) -> Bool {
  same_chargers(before, after) and every place, bay in after {
    bay.car == before[place].car
      and bay.latest == before[place].latest
      and bay.owes_answer() == before[place].owes_answer()
      and bay.charging_since == before[place].charging_since
  }
}

proof fn from_the_start(plan: Plan, first: [Bay], reordered: [Bay], line: [Bay], ledger: Ledger) {
  require is_followed(plan, reordered, line, ledger),
    every bay in reordered { keeps_limit(first, bay) }
  claim is_followed(plan, first, line, ledger)
}

proof fn still_followed(plan: Plan, first: [Bay], before: [Bay], after: [Bay], ledger: Ledger) {
  require same_cars(before, after),
    same_turns(before, after),
    is_fair_plan(plan, before, ledger),
    is_followed(plan, first, before, ledger)
  claim is_fair_plan(plan, after, ledger) and is_followed(plan, first, after, ledger)

  same_plan(plan, before, after, ledger, ledger)
}

proof fn without_charger(line: [Bay], place: Int) {
  require 0 <= place < line.size, line.all_distinct(bay => bay.charger)
  claim order(line.without(place)) == order(line).filter(other => other != line[place].charger)
}

proof fn same_choice(before: [Bay], after: [Bay], f: fn(Bay) -> Bool, g: fn(Bay) -> Bool) {
  require same_chargers(before, after), every place, bay in after { f(before[place]) == g(bay) }
  claim order(before.filter(f)) == order(after.filter(g))

  if before.size > 0 {
    same_choice(before[..before.size - 1], after[..after.size - 1], f, g)
  }
}

proof fn same_next_order(before: Garage, after: Garage, now: Duration) {
  require same_turns(before.line, after.line)
  require before.turn_began == after.turn_began, before.timing == after.timing
  claim order(next_line(before, now)) == order(next_line(after, now))

  same_choice(
    before.line,
    after.line,
    bay => keeps_place(before, bay, now),
    bay => keeps_place(after, bay, now),
  )
  same_choice(
    before.line,
    after.line,
    bay => goes_back(before, bay, now),
    bay => goes_back(after, bay, now),
  )
}

proof fn place_in_filter(line: [Bay], place: Int, f: fn(Bay) -> Bool) {
  require 0 <= place < line.size, f(line[place])
  claim line[..place].count(f) < line.filter(f).size
  claim identical(line.filter(f)[line[..place].count(f)], line[place])
}

proof fn nobody_loses_ground(before: Garage, after: [Bay], now: Duration) {
  require order(after) == order(next_line(before, now))
  claim every place, bay in before.line {
    if is_paused(bay) {
      new_place = before.line[..place].count(ahead => keeps_place(before, ahead, now))
      new_place <= place and after.get(new_place)?.charger == bay.charger
    }
  } by {
    place_in_filter(before.line, place, ahead => keeps_place(before, ahead, now))
  }
}

proof fn filter_twice(line: [Bay], f: fn(Bay) -> Bool, g: fn(Bay) -> Bool, both: fn(Bay) -> Bool) {
  require every bay in line { both(bay) == (f(bay) and g(bay)) }
  claim identical(line.filter(f).filter(g), line.filter(both))

  if line.size > 0 { filter_twice(line[..line.size - 1], f, g, both) }
}

proof fn reordering(garage: Garage, kept: [Bay], now: Duration) {
  require identical(kept, garage.line.filter(bay => stays_in_line(garage, bay)))
  claim identical(
    next_line(garage, now),
    if is_turn_over(garage, now) { rotated(kept, now, garage.timing.turn) } else { kept },
  )

  turn = garage.timing.turn
  if is_turn_over(garage, now) {
    filter_twice(
      garage.line,
      bay => stays_in_line(garage, bay),
      bay => not bay.has_had_turn(now, turn),
      bay => keeps_place(garage, bay, now),
    )
    filter_twice(
      garage.line,
      bay => stays_in_line(garage, bay),
      bay => bay.has_had_turn(now, turn),
      bay => goes_back(garage, bay, now),
    )
  }
}

spec fn keeps_quiet(before: Bay, after: Bay) -> Bool {
  after.quiet_since == before.quiet_since
    and after.patience == before.patience
    and if after.is_silent { after.latest == before.latest }
}

spec fn no_less_patient(before: [Bay], after: [Bay]) -> Bool {
  same_chargers(before, after)
    and every place, bay in after { bay.patience >= before[place].patience }
}

proof fn still_patient(garage: Garage, watched: [Bay], reordered: [Bay], line: [Bay]) {
  require no_less_patient(garage.line, watched), no_less_patient(reordered, line)
  require if garage.turn_began is not none { keeps_patience(watched, reordered) }
  claim if garage.turn_began is not none { keeps_patience(garage.line, line) }
}

proof fn stays_counted(before: Bay, after: Bay, was: Ledger, now: Ledger, number: Int) {
  require is_counted(before, was), awaits_rightly(before, was), before.awaited.has(number)
  require after.charger == before.charger, after.latest == before.latest
  require after.awaited == before.awaited.filter(sent => sent > number)
  require after.delivery
    == if before.latest?.number == number { :acknowledged } else { before.delivery }
  require now.in_force(after.charger)
    == was.in_force(after.charger).filter(command => command.number >= number)
  claim is_counted(after, now) and awaits_rightly(after, now)
}
