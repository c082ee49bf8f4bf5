// The terms and lemmas that the proofs about shares and limits use along the way.
part of garage

// ---- A plan stays fair ----

proof fn ranks_stay_the_same(before: [Bay], after: [Bay]) {
  require same_cars(before, after)
  claim every place in 0..=after.size { rank(after, place) == rank(before, place) }
}

proof fn plan_stays_fair(plan: Plan, before: [Bay], after: [Bay], was: Ledger, now: Ledger) {
  require same_cars(before, after), is_fair_plan(plan, before, was), now.supply == was.supply
  require every bay in after {
    if bay.is_silent { now.held(bay.charger) == was.held(bay.charger) }
  }

  claim is_fair_plan(plan, after, now)
  claim every place in 0..=after.size { rank(after, place) == rank(before, place) }

  ranks_stay_the_same(before, after)
}

// ---- Each car has its share, or waits for a reduction ----

spec fn keeps_silence_and_standing(before: Bay, after: Bay) -> Bool {
  after.quiet_since == before.quiet_since
    and after.patience == before.patience
    and after.progress == before.progress
    and after.lead == before.lead
    and after.former == before.former
    and if after.is_silent { after.latest == before.latest }
}

spec fn had_same_limit(before: [Bay], bay: Bay) -> Bool {
  any earlier in before {
    earlier.charger == bay.charger and earlier.limit() == bay.limit()
  }
}

proof fn every_wait_is_for_a_reduction(
  plan: Plan,
  before: [Bay],
  line: [Bay],
  ledger: Ledger,
  wanted: Currents,
  free: Currents,
  excess: Currents,
) {
  require same_cars(before, line), is_fair_plan(plan, line, ledger)
  require every phase: Phase {
    (any bay in line { is_giving_up(bay, ledger, phase) })
      or shares.load(plan.shares, phase) == 0
      or (wanted.on(phase) <= free.on(phase) and excess.on(phase) == 0)
  }

  require every at, bay in line {
    if takes_a_share(bay) {
      plan.shares.get(rank(before, at)) is some(share)
        and (bay.limit() == share.amps
          or (bay.limit() < share.amps
            and may_wait_at(before[at].limit(), bay.limit(), share.car)
            and not may_raise(share.car.wiring, wanted, free, excess)))
    }
  }

  claim is_followed(plan, before, line, ledger)

  ranks_stay_the_same(before, line)
  prove every share in plan.shares {
    if share.amps > 0 and not may_raise(share.car.wiring, wanted, free, excess) {
      is_held_up(share.car, line, ledger)
    }
  }
}

proof fn cutting_keeps_plan_followed(
  plan: Plan,
  first: [Bay],
  reordered: [Bay],
  line: [Bay],
  ledger: Ledger,
) {
  require is_followed(plan, reordered, line, ledger),
    same_cars(reordered, line),
    line.all_distinct(bay => bay.charger),
    every bay in reordered { bay.is_silent or had_same_limit(first, bay) }
  claim is_followed(plan, first, line, ledger)
}

proof fn sending_keeps_plan_followed(
  plan: Plan,
  first: [Bay],
  before: [Bay],
  after: [Bay],
  ledger: Ledger,
) {
  require same_cars(before, after),
    same_limits_and_standing(before, after),
    is_fair_plan(plan, before, ledger),
    is_followed(plan, first, before, ledger)
  claim is_fair_plan(plan, after, ledger) and is_followed(plan, first, after, ledger)

  plan_stays_fair(plan, before, after, ledger, ledger)
}

proof fn limits_fit_in_shares(
  plan: Plan,
  before: [Bay],
  line: [Bay],
  ledger: Ledger,
  phase: Phase,
  done: Int,
) {
  require 0 <= done <= line.size
  require is_fair_plan(plan, line, ledger), is_followed(plan, before, line, ledger)
  claim rank(line, done) <= plan.shares.size
  claim told_to_draw(line[..done], phase) <= shares.load(plan.shares[..rank(line, done)], phase)

  if done > 0 {
    limits_fit_in_shares(plan, before, line, ledger, phase, done - 1)
  }
}

proof fn limits_fit_in_room(plan: Plan, before: [Bay], line: [Bay], ledger: Ledger) {
  require is_fair_plan(plan, line, ledger), is_followed(plan, before, line, ledger)
  claim every phase: Phase {
    told_to_draw(line, phase) <= left_by_silent(line, ledger, phase)
  } by {
    limits_fit_in_shares(plan, before, line, ledger, phase, line.size)
  }
}

// ---- A paused car starts with what is free ----

// The car at this place of the line as it was has what was free, if it had less than its minimum.
spec fn is_started(plan: Plan, line: [Bay], ledger: Ledger, place: Int, limit: Int) -> Bool {
  opaque

  require 0 <= place < line.size

  if not line[place].is_silent and line[place].car is some(car) {
    line[place].limit() >= car.minimum or has_what_was_free(plan, line, ledger, place, limit)
  }
}

proof fn this_car_has_what_was_free(
  plan: Plan,
  line: [Bay],
  ledger: Ledger,
  place: Int,
  ahead: Currents,
  wanted: Currents,
  limit: Int,
) {
  require 0 <= place < line.size, takes_a_share(line[place])
  require every phase: Phase {
    ahead.on(phase) == kept_ahead(plan, line, ledger, place, phase)
  }

  require plan.shares.get(rank(line, place)) is some(share)
    and share.car == line[place].car
    and share.car.accepts(share.amps)
    and wanted == ahead.plus(ledger.need(line[place].charger, share.car.wiring, share.amps))
    and (line[place].limit() >= share.car.minimum
      or limit
        == if share.amps == 0
            or may_raise(share.car.wiring, wanted, ledger.free(), ledger.excess()) {
              share.amps
            } else {
              free_part(
                share,
                ledger.held(line[place].charger),
                ahead,
                ledger.free(),
                ledger.excess(),
              )
            })

  claim is_started(plan, line, ledger, place, limit)
  claim every phase: Phase {
    wanted.on(phase) == kept_ahead(plan, line, ledger, place + 1, phase)
  }
}

proof fn room_kept_ahead_stays_the_same(
  plan: Plan,
  before: [Bay],
  after: [Bay],
  was: Ledger,
  now: Ledger,
  place: Int,
) {
  require 0 <= place <= after.size, same_cars(before, after), holds_the_same(was, now)
  claim rank(after, place) == rank(before, place)
  claim every phase: Phase {
    kept_ahead(plan, after, now, place, phase) == kept_ahead(plan, before, was, place, phase)
  }

  if place > 0 {
    room_kept_ahead_stays_the_same(plan, before, after, was, now, place - 1)
  }
}

proof fn free_room_stays_the_same(
  plan: Plan,
  before: [Bay],
  after: [Bay],
  was: Ledger,
  now: Ledger,
  place: Int,
  limit: Int,
) {
  require 0 <= place < after.size, same_cars(before, after), holds_the_same(was, now)
  claim has_what_was_free(plan, after, now, place, limit)
    == has_what_was_free(plan, before, was, place, limit)

  room_kept_ahead_stays_the_same(plan, before, after, was, now, place)
}

proof fn every_paused_car_is_started(plan: Plan, before: [Bay], line: [Bay], was: Ledger) {
  require same_cars(before, line)
  require every place, bay in line { is_started(plan, before, was, place, bay.limit()) }
  claim are_started(plan, before, line, was)

  prove every place, bay in line {
    has_what_was_free(plan, line, was, place, bay.limit())
      == has_what_was_free(plan, before, was, place, bay.limit())
  } by {
    free_room_stays_the_same(plan, before, line, was, was, place, bay.limit())
  }
}

proof fn sending_keeps_cars_started(
  plan: Plan,
  first: [Bay],
  reordered: [Bay],
  followed: [Bay],
  line: [Bay],
  was: Ledger,
  between: Ledger,
) {
  require are_started(plan, reordered, followed, between), holds_the_same(was, between)
  require same_cars(reordered, followed),
    same_cars(followed, line),
    same_limits_and_standing(followed, line)
  require followed.all_distinct(bay => bay.charger)
  require every bay in reordered { bay.is_silent or had_same_limit(first, bay) }
  claim are_started(plan, first, line, was)

  prove every place, bay in line {
    has_what_was_free(plan, line, was, place, bay.limit())
      == has_what_was_free(plan, followed, between, place, followed[place].limit())
  } by {
    free_room_stays_the_same(plan, followed, line, between, was, place, bay.limit())
  }
}
