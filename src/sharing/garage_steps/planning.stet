// Works out each car's share, and gives it as much of that as is safe for now.
part of garage

// What the cars should get, in the order of the line, out of the room that there is for them.
data Plan { room: Currents, shares: List<Share> }

// The others share what the silent chargers can't be using, which may be nothing.
fn Garage.plan(self) -> Plan {
  claim is_fair_plan(result, @line, @ledger)

  room = @room()
  var cars = List<Car>()
  for done, bay in @line {
    invariant cars.size == rank(@line, done)
    invariant every place in 0..done {
      if takes_a_share(@line[place]) {
        rank(@line, place) < cars.size and @line[place].car == cars[rank(@line, place)]
      }
    }

    if not bay.is_silent and bay.car is some(car) { cars.push(car) }
  }

  Plan { room, shares: shares.divide(room, cars) }
}

// A reduction needs no room, so it always goes out at once. An increase goes out whole, or waits.
// But a whole share may never be free at once, so a car that's paused or below its new minimum gets
// what it can meanwhile.
fn Garage.follow(edit self, plan: Plan, now: Duration) {
  proved require is_fair_plan(plan, @line, @ledger)
  claim is_fair_plan(plan, @line, @ledger) and is_followed(plan, old @line, @line, @ledger)
  claim are_started(plan, old @line, @line, old @ledger)
  claim same_cars(old @line, @line)
  claim identical(self, Garage { ..old self, line: @line, ledger: @ledger })
  claim every bay in @line {
    if bay.is_silent { @ledger.held(bay.charger) == (old @ledger).held(bay.charger) }
  }

  claim every place, bay in @line { is_not_raised_if_over((old @line)[place], bay, old @ledger) }
  claim every place, bay in @line { is_timed((old @line)[place], bay, now) }
  claim every place, bay in @line { keeps_silence_and_standing((old @line)[place], bay) }
  claim every bay in @line { bay.is_silent or is_in_range(bay) }

  free = @ledger.free()
  excess = @ledger.excess()
  var wanted = Currents {}, next = 0
  for place in 0..@line.size {
    invariant same_cars(old @line, @line)
    invariant every at in 0..place { is_timed((old @line)[at], @line[at], now) }
    invariant every at, bay in @line { keeps_silence_and_standing((old @line)[at], bay) }
    invariant every at, bay in @line { is_not_raised_if_over((old @line)[at], bay, old @ledger) }
    invariant next == rank(old @line, place)
    invariant every phase: Phase {
      wanted.on(phase) == kept_ahead(plan, old @line, old @ledger, place, phase)
    }

    invariant every at in 0..place {
      is_started(plan, old @line, old @ledger, at, @line[at].limit())
    }

    invariant every later in place..@line.size { identical(@line[later], (old @line)[later]) }
    invariant every at, bay in @line {
      if at >= place or bay.is_silent {
        @ledger.held(bay.charger) == (old @ledger).held(bay.charger)
      }
    }

    invariant adds_no_excess(old @ledger, @ledger)
    invariant every phase: Phase {
      free.on(phase) <= @ledger.free().on(phase) + wanted.on(phase)
    }

    invariant every bay in @line { is_counted(bay, @ledger) and awaits_rightly(bay, @ledger) }
    invariant every phase: Phase {
      held_by(@line, @ledger, phase) == @ledger.committed.on(phase)
    }

    invariant every at in 0..place {
      if takes_a_share(@line[at]) {
        share = plan.shares[rank(old @line, at)]
        @line[at].limit() == share.amps
          or (@line[at].limit() < share.amps
            and may_wait_at((old @line)[at].limit(), @line[at].limit(), share.car)
            and not may_raise(share.car.wiring, wanted, free, excess))
      }
    }

    // Unless a charger is giving up current, the cars so far want just their shares less what they
    // held. All of that fits in what was free, so then nobody waits.
    invariant every phase: Phase {
      (any at in 0..place { is_giving_up(@line[at], @ledger, phase) })
        or wanted.on(phase) + held_by((old @line)[..place], old @ledger, phase)
          == shares.load(plan.shares[..next], phase)
            + held_in_silence((old @line)[..place], old @ledger, phase)
    }

    spec before = @line
    spec was = @ledger
    edit bay = @line[place]
    if bay.is_silent or bay.car is none { continue }
    share = plan.shares[next]
    next += 1
    wanted_ahead = wanted
    wanted = wanted.plus(@ledger.need(bay.charger, share.car.wiring, share.amps))

    prove every phase: Phase {
      held_by((old @line)[..place + 1], old @ledger, phase)
          == held_by((old @line)[..place], old @ledger, phase)
            + was.held(before[place].charger).on(phase)
        and held_in_silence((old @line)[..place + 1], old @ledger, phase)
          == held_in_silence((old @line)[..place], old @ledger, phase)
        and shares.load(plan.shares[..next], phase)
          == shares.load(plan.shares[..next - 1], phase)
            + share.car.wiring.load(share.amps).on(phase)
    }

    if share.amps < bay.limit()
        or (share.amps > bay.limit() and may_raise(share.car.wiring, wanted, free, excess)) {
      bay.set_limit(edit @ledger, share.car, share.amps, now)
      proof total_moves_with_one_charger(before, @line, was, @ledger, place)
    } else if bay.limit() < share.car.minimum <= share.amps {
      amps = free_part(share, @ledger.held(bay.charger), wanted_ahead, free, excess)
      if amps != bay.limit() {
        bay.set_limit(edit @ledger, share.car, amps, now)
        proof total_moves_with_one_charger(before, @line, was, @ledger, place)
      }
    }

    proof this_car_has_what_was_free(
      plan,
      old @line,
      old @ledger,
      place,
      wanted_ahead,
      wanted,
      @line[place].limit(),
    )
    prove every at in 0..place {
      identical(@line[at], before[at])
        and @ledger.held(before[at].charger) == was.held(before[at].charger)
    }

    prove every phase: Phase {
      is_giving_up(@line[place], @ledger, phase)
        or was.held(before[place].charger).on(phase) <= share.car.wiring.load(share.amps).on(phase)
    }
  }

  prove every phase: Phase {
    (any bay in @line { is_giving_up(bay, @ledger, phase) })
      or shares.load(plan.shares, phase) == 0
      or (wanted.on(phase) <= free.on(phase) and excess.on(phase) == 0)
  }

  proof plan_stays_fair(plan, old @line, @line, old @ledger, @ledger)
  proof every_wait_is_for_a_reduction(plan, old @line, @line, @ledger, wanted, free, excess)
  proof every_paused_car_is_started(plan, old @line, @line, old @ledger)
}

// An increase that waits holds up all those behind it on the phases that it's short of, or they
// could keep taking its room first. So `wanted` is what this one and all those ahead of it need.
// Even one that needs no more than its charger still holds has to wait for those, and for a phase
// that's over, since that may be the very room that's being waited for.
fn may_raise(wiring: Wiring, wanted: Currents, free: Currents, excess: Currents) -> Bool {
  wanted.fits_on(wiring, free) and excess.fits_on(wiring, Currents {})
}

// As much of the share as its charger holds or the increases ahead leave free, or 0 A if the car
// couldn't use that.
fn free_part(
  share: Share,
  held: Currents,
  wanted_ahead: Currents,
  free: Currents,
  excess: Currents,
) -> Amps {
  if not may_raise(share.car.wiring, wanted_ahead, free, excess) { return 0 }
  room = free.above(wanted_ahead).plus(held).room_for(share.car.wiring)
  if room < share.car.minimum { 0 } else { min(room, share.amps) }
}
