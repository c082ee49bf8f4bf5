// The terms and lemmas that the proofs about turns use along the way.
part of garage

// ---- A change in supply ----

// What a change in supply during a wait makes of a bay.
spec fn is_put_on_tally(before: Bay, after: Bay, is_shut_out: Bool) -> Bool {
  same_but_progress(before, after)
    and after.progress.is_on_tally == (before.car is not none)
    and after.progress.shut_outs == before.progress.shut_outs + (if is_shut_out { 1 } else { 0 })
    and after.progress == Progress {
      ..before.progress,
      is_on_tally: after.progress.is_on_tally,
      shut_outs: after.progress.shut_outs,
    }
}

// ---- The line after a turn ----

proof fn sorting_only_moves_the_back(first: [Bay], second: [Bay], sorted: [Bay], third: [Bay]) {
  require is_permutation(sorted, third)
  claim is_permutation(first + second + sorted, first + second + third)
  claim ends_in_any_order(
    order(first + second + sorted),
    order(first) + order(second),
    order(third),
  )

  prove order(first + second + sorted) == order(first) + order(second) + order(sorted)
}

proof fn watching_keeps_next_order(before: Garage, after: Garage, now: Duration, chargers: [Text]) {
  require same_chargers(before.line, after.line),
    every place, bay in after.line {
      earlier = before.line[place]
      stays_in_line(after, bay) == stays_in_line(before, earlier)
        and goes_back_off_tally(after, bay, now) == goes_back_off_tally(before, earlier, now)
        and goes_back_on_tally(after, bay, now) == goes_back_on_tally(before, earlier, now)
    }

  claim is_next_order(before, now, chargers) == is_next_order(after, now, chargers)

  same_choices_give_same_order(
    before.line,
    after.line,
    bay => keeps_place(before, bay, now),
    bay => keeps_place(after, bay, now),
  )
  same_choices_give_same_order(
    before.line,
    after.line,
    bay => goes_back_off_tally(before, bay, now),
    bay => goes_back_off_tally(after, bay, now),
  )
  same_choices_give_same_order(
    before.line,
    after.line,
    bay => goes_back_on_tally(before, bay, now),
    bay => goes_back_on_tally(after, bay, now),
  )
}

proof fn dropping_keeps_next_order(garage: Garage, kept: Garage, now: Duration, chargers: [Text]) {
  require identical(kept.line, garage.line.filter(bay => stays_in_line(garage, bay)))
  require same_turn_clock(garage, kept), kept.timing == garage.timing
  require kept.last_decided == garage.last_decided
  claim is_next_order(garage, now, chargers) == is_next_order(kept, now, chargers)

  two_filters_make_one(
    garage.line,
    bay => stays_in_line(garage, bay),
    bay => keeps_place(kept, bay, now),
    bay => keeps_place(garage, bay, now),
  )
  two_filters_make_one(
    garage.line,
    bay => stays_in_line(garage, bay),
    bay => goes_back_off_tally(kept, bay, now),
    bay => goes_back_off_tally(garage, bay, now),
  )
  two_filters_make_one(
    garage.line,
    bay => stays_in_line(garage, bay),
    bay => goes_back_on_tally(kept, bay, now),
    bay => goes_back_on_tally(garage, bay, now),
  )
}

proof fn rotating_loses_no_ground(before: Garage, after: [Text], now: Duration) {
  require is_next_order(before, now, after)
  require if before.last_decided is some(last) { last <= now }
  claim every place, bay in before.line {
    if is_owed_turn(bay, before.timing.turn) {
      new_place = before.line[..place].count(ahead => keeps_place(before, ahead, now))
      new_place <= place and new_place < after.size and after[new_place] == bay.charger
    }
  } by {
    filter_keeps_bay_at_its_count(before.line, place, ahead => keeps_place(before, ahead, now))
  }
}
