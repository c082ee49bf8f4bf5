// Times the turns, keeps track of who has had one, and sends those cars to the back of the line.
part of garage

// ---- In a decision ----

// A car that has just arrived is taken to have been paused since the last decision.
fn Garage.advance_to(edit self, now: Duration) {
  proved require if @last_decided is some(last) { last <= now }
  claim identical(self, Garage { ..old self, line: @line, last_decided: now })
  claim same_chargers(old @line, @line) and every place, bay in @line {
    earlier = (old @line)[place]
    same_but_progress_and_lead(earlier, bay)
      and bay.progress == progress_at(old self, earlier, now)
      and bay.lead == lead_at(old self, earlier, now)
  }

  if @turn_began is not none and @last_decided is some(last) {
    for edit bay in @line {
      bay.count_turn_time(now - last)
      if @is_car_waiting {
        bay.add_to_tally(now - last)
        bay.add_to_lead(now - last)
      }
    }
  }

  @last_decided = now
}

// If it was due, returns the chargers whose cars have had their turn.
fn Garage.end_turn_if_due(edit self, now: Duration) -> Set<Text>? {
  proved require @last_decided == now and every bay in @line { stays_in_line(self, bay) }
  claim (result is not none) == is_turn_over(old self, now)
  claim is_next_order(old self, now, order(@line))
  claim every bay in @line {
    any earlier in old @line {
      same_but_progress(earlier, bay) and bay.progress == next_progress(old self, earlier, now)
    }
  }

  claim every earlier in old @line {
    any bay in @line { same_but_progress(earlier, bay) }
  }

  claim @turn_began == if is_turn_over(old self, now) { none } else { old @turn_began }
  claim @is_turn_fixed == (old @is_turn_fixed and not is_turn_over(old self, now))
  claim identical(@ledger, old @ledger) and @last_decided == now

  is_due = @turn_began is some(began) and now - began >= @timing.turn
  if not is_due { return none }
  first_served = @rotate(now)
  @clear_progress(first_served)
  @turn_began = none
  @is_turn_fixed = false
  Set.of(@line[first_served..].map(bay => bay.charger))
}

// Sends the cars that have had their turn to the back, and returns the place where they begin.
fn Garage.rotate(edit self, now: Duration) -> Size {
  proved require @last_decided == now and every bay in @line { stays_in_line(self, bay) }
  proved require is_turn_over(self, now)
  claim identical(self, Garage { ..old self, line: @line }) and is_permutation(@line, old @line)
  claim is_next_order(old self, now, order(@line))
  claim result <= @line.size
  claim every place, bay in @line { (place >= result) == goes_back(old self, bay, now) }

  // Of those that go back by their tallies, none is ahead of one that has charged less.
  claim every place, bay in @line {
    if goes_back_on_tally(old self, bay, now) {
      every later in place..@line.size { bay.progress.charged <= @line[later].progress.charged }
    }
  }

  var owed = List<Bay>(), served = List<Bay>(), tallied = List<Bay>()
  for done, bay in @line {
    invariant identical(owed, @line[..done].filter(ahead => keeps_place(old self, ahead, now)))
    invariant identical(
      served,
      @line[..done].filter(ahead => goes_back_off_tally(old self, ahead, now)),
    )
    invariant identical(
      tallied,
      @line[..done].filter(ahead => goes_back_on_tally(old self, ahead, now)),
    )
    invariant is_permutation(owed + served + tallied, @line[..done])

    if not bay.has_had_turn(now, @timing.turn) {
      owed.push(bay)
    } else if bay.progress.is_on_tally {
      tallied.push(bay)
    } else {
      served.push(bay)
    }
  }

  // Cars that always went back together would keep their order, and the last would take every dip.
  spec unsorted = tallied
  tallied.sort_by(bay => bay.progress.charged)
  proof sorting_only_moves_the_back(owed, served, tallied, unsorted)
  first_served = owed.size
  @line = owed + served + tallied
  prove is_permutation(@line, old @line)
  prove every phase: Phase {
    held_by(@line, @ledger, phase) == held_by(old @line, @ledger, phase)
  } by {
    permutation_sum(@line, old @line, bay => @ledger.held(bay.charger).on(phase))
  }

  first_served
}

// The cars from this place to the back start afresh.
fn Garage.clear_progress(edit self, first: Size) {
  proved require first <= @line.size
  claim identical(self, Garage { ..old self, line: @line })
  claim same_chargers(old @line, @line) and every place, bay in @line {
    earlier = (old @line)[place]
    same_but_progress(earlier, bay)
      and bay.progress == if place >= first { Progress {} } else { earlier.progress }
  }

  for place in first..@line.size { @line[place].clear_progress() }
}

// Starts the turn's clock if a car is waiting, and stops it if none is and its end isn't fixed.
fn Garage.time_turn(edit self, now: Duration) {
  claim identical(self, Garage {
    ..old self,
    turn_began: @turn_began,
    is_car_waiting: @is_car_waiting,
    is_turn_fixed: @is_turn_fixed,
  })

  claim @is_car_waiting == is_anyone_waiting(@line, @ledger.supply)
  claim @is_turn_fixed
    == ((old @is_turn_fixed and (@is_car_waiting or old @turn_began is not none))
      or (old @turn_began is not none and needs_trades(self)))
  claim @turn_began
    == if @is_car_waiting or @is_turn_fixed { (old @turn_began) else now } else { none }

  @is_car_waiting = @line.any(bay => @activity(bay) is :waiting)
  if @is_car_waiting {
    @turn_began = @turn_began else now
  } else if @turn_began is none {
    @is_turn_fixed = false
  } else if not @is_turn_fixed {
    // Without the trades at its end, the next dip would pause the car that has just waited.
    @is_turn_fixed = @has_moved and alike.is_out_of_order(@line, @timing.turn)
    if not @is_turn_fixed { @turn_began = none }
  }
}

// ---- After a change in supply or a new minimum ----

// The places of the cars that fit in what the silent chargers leave, with no car ahead that also
// fits and shares a phase. Only these are having their turn, however the room moves.
fn Garage.first_calls(self) -> List<Size> {
  claim every place in 0..@line.size { result.has(place) == has_first_call(@line, @ledger, place) }

  room = @room()
  var places = List<Size>(), taken = Currents {}
  for place, bay in @line {
    invariant every at in places { at < place }
    invariant every at in 0..place { places.has(at) == has_first_call(@line, @ledger, at) }
    invariant every phase: Phase {
      (taken.on(phase) > 0) == is_taken(@line, @ledger, place, phase)
    }

    prove bay.fits_in(room) == fits(bay, @line, @ledger)
    if bay.fits_in(room) and bay.car is some(car) {
      load = car.wiring.load(car.minimum)
      if not load.overlaps(taken) { places.push(place) }
      taken = taken.highest(load)
    }
  }

  places
}

fn Garage.keep_times(edit self, began: Duration, last: Duration) {
  proved require @turn_began == began and @last_decided == last
  claim identical(self, Garage { ..old self, line: @line })
  claim same_chargers(old @line, @line) and every place, bay in @line {
    earlier = (old @line)[place]
    same_but_progress(earlier, bay)
      and bay.progress == Progress { ..earlier.progress, kept: time_to_keep(old self, earlier) }
  }

  for edit bay in @line { bay.keep_time(began, last) }
}
