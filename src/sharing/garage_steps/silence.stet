// Notices the chargers that don't answer, and works out what they leave for the others.
part of garage

// Returns the chargers that have gone silent, and those that have come back.
fn Garage.watch(edit self, now: Duration) -> (List<Text>, List<Text>) {
  proved require @last_decided == now
  claim same_limits_and_standing(old @line, @line)
    and identical(self, Garage { ..old self, line: @line })
  claim every place, bay in @line {
    earlier = (old @line)[place]
    bay.quiet_since == earlier.quiet_since
      and bay.is_silent == falls_silent(old self, earlier, now)
      and bay.patience >= earlier.patience
  }

  claim are_coming_back(old self, now, result.1)

  var went_silent = List<Text>(), came_back = List<Text>()
  for edit bay in @line {
    if not bay.watch(@ledger, now, @timing.timeout, @timing.longest_timeout) { continue }
    if bay.is_silent { went_silent.push(bay.charger) } else { came_back.push(bay.charger) }
  }

  (went_silent, came_back)
}

// Where the silent chargers alone are over a limit, nothing that the others do can mend it. So
// they're told to stop, in case they can still hear. Nor may one go on being sent a limit that's
// outside its car's new range.
fn Garage.cut_silent(edit self) {
  claim identical(self, Garage { ..old self, line: @line, ledger: @ledger })
  claim holds_the_same(old @ledger, @ledger) and same_cars(old @line, @line)
  claim every place, bay in @line {
    is_cut_as_needed((old @line)[place], bay, must_stop(bay, old @line, old @ledger))
  }

  claim every bay in @line {
    if bay.is_silent { is_in_range(bay) }
  }

  if @ledger.excess() == Currents {} and not @has_new_range { return }
  overload = @silent_load().above(@ledger.supply)
  for done, edit bay in @line {
    invariant holds_the_same(old @ledger, @ledger) and only_adds(old @ledger, @ledger)
    invariant same_cars(old @line, @line)
    invariant every each in @line { is_counted(each, @ledger) and awaits_rightly(each, @ledger) }
    invariant every at in 0..done {
      is_cut_as_needed((old @line)[at], @line[at], must_stop(@line[at], old @line, old @ledger))
    }

    if not bay.is_silent { continue }
    if @ledger.held(bay.charger).overlaps(overload) {
      bay.stop(edit @ledger)
    } else {
      bay.cut_to_range(edit @ledger)
    }
  }
}

// What the silent chargers leave of the supply.
fn Garage.room(self) -> Currents {
  claim every phase: Phase { result.on(phase) == left_by_silent(@line, @ledger, phase) }

  @ledger.supply.above(@silent_load())
}

// What the silent chargers count for between them.
fn Garage.silent_load(self) -> Currents {
  claim every phase: Phase { result.on(phase) == held_in_silence(@line, @ledger, phase) }

  var load = Currents {}
  for bay in @line {
    if bay.is_silent { load = load.plus(@ledger.held(bay.charger)) }
  }

  load
}
