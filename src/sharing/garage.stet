// Shares a three-phase supply among charging cars.
//
// Tell a Garage what has happened, with `arrive`, `depart`, `set_range`, `acknowledge` and
// `set_supply`. Then call `decide`, and send the commands that it returns. Call `decide` again at
// `next_deadline`, if nothing else happens first. The library reads no clock: a time is the
// Duration since any start that you like. `status`, `car_at`, `committed`, `supply` and `excess`
// say how things stand.
//
// This file has just the calls and what they claim. The steps behind them are in garage_steps/,
// from deciding.stet on. garage_rules/ defines the claims' terms, and garage_proofs/ has the
// lemmas.
pub module

import ./alike {
  are_counted_together, can_trade, greatest_lead, have_alike_cars, is_in_lead_order,
  is_leveled_fairly, lead_on_return, lead_to_measure, only_standings_and_places_change,
  stay_as_far_apart,
}
import ./bay {
  Bay, Progress, awaits_rightly, is_counted, is_in_range, order, same_but_car_progress_and_former,
  same_but_progress, same_but_progress_and_lead, same_chargers, suits,
}
import ./current
import ./ledger { Ledger, adds_no_excess, only_adds, only_moves }
import ./shares { Share }

part garage_steps/deciding, garage_steps/line, garage_steps/turns, garage_steps/silence
part garage_steps/planning, garage_steps/sending
part garage_rules/line, garage_rules/turns, garage_rules/trades, garage_rules/silence
part garage_rules/planning, garage_rules/sending
part garage_proofs/deciding, garage_proofs/line, garage_proofs/turns, garage_proofs/trades
part garage_proofs/silence, garage_proofs/planning, garage_proofs/sending

pub type Amps = current.Amps
pub type Car = current.Car
pub type Currents = current.Currents
pub type Phase = current.Phase
pub type Wiring = current.Wiring
pub type Command = ledger.Command

// A call that fails with one of these has changed nothing.
pub table Refusal | message: Str {
  occupied        | "that charger already has a car"
  no_car          | "that charger has no car"
  time_went_back  | "the time is before that of the last decision"
}

pub type Period = Duration where it > 0s

pub data Timing {
  // How long cars charge, while others wait, before they go to the back of the line.
  turn: Period = 15m,
  // How long a charger has to answer, before its command is repeated and it's reported as silent.
  timeout: Period = 30s,
  // Each time that a silent charger comes back, it gets twice as long before the next report, up to
  // this. Keep it above the time that your slowest charger takes to answer. One that counts on a
  // phase that's over gets only `timeout`, whatever it has earned.
  longest_timeout: Period = 15m,
}

pub data Decision {
  // At most one for each charger. One that's being repeated keeps its number.
  commands: List<Command>,
  // The chargers that have fallen silent since the last decision, and those that have answered
  // again.
  went_silent: List<Text>,
  came_back: List<Text>,
}

pub type Activity =
  | charging
  | waiting    // for its turn, or for another charger's reduction
  | too_large  // its minimum is more than the present supply
  | empty      // the car has left, and the charger hasn't yet acknowledged that it has stopped

pub data Status {
  charger: Text,
  activity: Activity,
  // The latest limit that it was given.
  limit: Amps,
  // What it counts as drawing, which is more than the limit until it acknowledges a reduction.
  held: Currents,
  is_silent: Bool,
}

pub type Garage {
  timing: Timing,
  ledger: Ledger,
  // Those at the front have the first call on the supply.
  line: List<Bay> = [],
  // As of the last decision.
  is_car_waiting: Bool = false,
  // A turn only runs while some car is waiting, unless a change in supply has fixed its end. A
  // change does that to the turn that's running, or to one that the next decision starts. A new
  // minimum does it too, but only to one that's running. After either has ever happened, so does a
  // wait that ends with alike cars out of order.
  turn_began: Duration? = none,
  is_turn_fixed: Bool = false,
  // Whether the supply or a minimum has ever changed.
  has_moved: Bool = false,
  // Since the last decision, some car has been given a new range.
  has_new_range: Bool = false,
  last_decided: Duration? = none,
  // Every command that `decide` has returned.
  sent: ProofOnly<List<Command>> = proof_only([]),
}
  // Each charger has one place in the line.
  claim @line.all_distinct(bay => bay.charger)
  // The line and the ledger agree on what each charger has been given.
  claim every bay in @line { is_counted(bay, @ledger) and awaits_rightly(bay, @ledger) }
  // Only a new range puts a limit outside its car's range, and only until the next decision.
  claim @has_new_range or every bay in @line { is_in_range(bay) }
  // No current is held for a charger that has left the line.
  claim every charger: Text {
    @line.any(bay => bay.charger == charger) or @ledger.held(charger) == Currents {}
  }
  claim every phase: Phase {
    held_by(@line, @ledger, phase) == @ledger.committed.on(phase)
  }
  // Only a change in supply can put a phase over its limit, or further over.
  claim every method except [set_supply] { adds_no_excess((old self).ledger, @ledger) }
  // What the bays take for sent is what `decide` has returned.
  claim every bay in @line { knows_what_was_sent(bay, @sent) }
  claim every method except [decide, give_limits, dispatch] { @sent == old @sent }
  // Only an arrival or a decision changes the order, and only a decision touches the clocks.
  claim every pub method except [arrive, decide] { order(@line) == order(old @line) }
  claim every pub method except [decide] {
    same_turn_clock(old self, self) and keeps_charging_times(old @line, @line)
  }
  claim every pub method except [decide, set_supply, set_range] {
    @is_turn_fixed == old @is_turn_fixed and keeps_progress_and_leads(old self, self)
  }
  // Until the supply or a minimum changes, no turn's end is fixed, and no car is on a tally,
  // keeps its time or is shut out.
  claim every pub method except [set_supply, set_range] {
    if is_steady(old self) { is_steady(self) }
  }
  claim every method except [set_supply, set_range] { @has_moved == old @has_moved }
  // Only a new minimum has a car sit out the trades.
  claim every pub method except [set_range] { adds_none_sitting_out(old @line, @line) }
  claim every method { @timing == old @timing }
  // A car that's waiting never loses ground, unless its progress shows that it has had its turn, or
  // it can trade places with a car like it.
  claim every pub method {
    every place, bay in old @line {
      if is_owed_turn(bay, @timing.turn) and not has_trading_partner(old self, bay) {
        is_among_first(@line, place + 1, bay.charger)
      }
    }
  }
  // However often a charger has come back, its time to answer stays within these bounds.
  claim every bay in @line { @timing.timeout <= bay.patience <= longest_wait(@timing) }
  claim every bay in @line {
    if bay.is_silent and bay.quiet_since is not none {
      @last_decided is some(last) and has_lasted(bay.quiet_since, @timing.timeout, last)
    }
  }
  // While a car waits, that time never gets shorter. It grows at each comeback, so a charger that's
  // only slow can be taken for dead just a few times in one wait.
  claim every pub method {
    if old @is_car_waiting { keeps_patience(old @line, @line) }
  }
  claim every pub method except [acknowledge, decide] { keeps_quiet_times(old @line, @line) }
  // Nothing but an acknowledgment frees current: not a departure, a timeout or the end of a turn.
  claim every method except [acknowledge] { only_adds((old self).ledger, @ledger) }
  // No car appears, changes or is forgotten unless the user says so.
  claim every method except [arrive, depart, set_range] {
    every charger: Text { @car_at(charger) == (old self).car_at(charger) }
  }

// Every charger is taken to offer nothing until it's sent a limit.
pub fn Garage.new(supply: Currents, timing: Timing = Timing {}) -> Garage {
  claim result.ledger.supply == supply and result.timing == timing
  claim result.line.is_empty() and result.sent.size == 0 and is_steady(result)

  Garage { timing, ledger: Ledger(supply) }
}

// ---- Saying what has happened ----

// The car joins the back of the line.
pub fn Garage.arrive(edit self, charger: Str, car: Car) fails Refusal {
  claim fails == ((old self).car_at(charger) is not none)
  claim if fails { identical(self, old self) } else { @car_at(charger) == car }
  claim every other: Text {
    other == charger or @car_at(other) == (old self).car_at(other)
  }

  claim if succeeds {
    order(@line) == order(old @line).filter(other => other != charger) + [charger]
  }

  if @car_at(charger) is not none { fail Refusal.occupied }
  var bay = if @place_of(charger) is some(place) {
    proof removing_filters_order(@line, place)
    @line.remove(place)
  } else {
    Bay(charger, @timing.timeout)
  }

  bay.plug_in(car)
  @line.push(bay)
}

// The charger is told to stop, and its current is freed once it acknowledges that.
pub fn Garage.depart(edit self, charger: Str) fails Refusal {
  claim fails == ((old self).car_at(charger) is none)
  claim if fails { identical(self, old self) } else { @car_at(charger) is none }
  claim every other: Text {
    other == charger or @car_at(other) == (old self).car_at(other)
  }

  place = @place_of(charger) else fail Refusal.no_car
  if @line[place].car is none { fail Refusal.no_car }
  @line[place].unplug(edit @ledger)
}

// Gives the car a new minimum and maximum, which the next decision shares the supply by. It keeps
// its phases, its place in the line and the time that counts toward its turn.
pub fn Garage.set_range(edit self, charger: Str, minimum: Amps, maximum: Amps) fails Refusal {
  require 1 <= minimum <= maximum
  claim fails == ((old self).car_at(charger) is none)
  claim if (old self).car_at(charger) is some(car) {
    @car_at(charger) == Car { wiring: car.wiring, minimum, maximum }
  }

  claim if @car_at(charger) == (old self).car_at(charger) { identical(self, old self) }
  claim every other: Text {
    other == charger or @car_at(other) == (old self).car_at(other)
  }

  // No car moves in the line, and no limit or clock is touched.
  claim identical(@ledger, old @ledger) and same_chargers(old @line, @line)
  claim every place, bay in @line { same_but_car_progress_and_former((old @line)[place], bay) }

  // Trades go by the leads, so a range that changed one could move a car when the turn ends.
  claim every place, bay in @line { bay.lead == (old @line)[place].lead }

  // A new maximum alone changes nothing about turns. After a new minimum, a turn that's running
  // ends on time, and the charging cars keep their time.
  spec is_new_minimum = (old self).car_at(charger) is some(car) and car.minimum != minimum
  claim @has_moved == (is_new_minimum or old @has_moved)
  claim @is_turn_fixed == (old @is_turn_fixed or (is_new_minimum and is_turn_running(old self)))
  claim every place, bay in @line {
    earlier = (old @line)[place]
    kept = if is_new_minimum { time_to_keep(old self, earlier) } else { earlier.progress.kept }
    bay.progress == Progress { ..earlier.progress, kept, shut_outs: bay.progress.shut_outs }
  }

  // A car with the first call is shut out by a minimum that's above its limit, or that doesn't fit.
  // It sits out the trades after ten of those, or while it lacks the minimum that its lead is for.
  claim every place, bay in @line {
    earlier = (old @line)[place]
    is_changed = is_new_minimum and bay.charger == charger
    is_shut_out = is_changed
      and is_turn_running(old self)
      and has_first_call(old @line, @ledger, place)
      and (0 < bay.limit() < minimum or not fits(bay, old @line, @ledger))
    bay.progress.shut_outs == earlier.progress.shut_outs + (if is_shut_out { 1 } else { 0 })
      and is_former_noted(earlier, bay, is_changed, is_shut_out)
  }

  place = @place_of(charger) else fail Refusal.no_car
  car = @line[place].car else fail Refusal.no_car
  if minimum == car.minimum and maximum == car.maximum { return }
  had_first_call = @first_calls().has(place)
  room = @room()
  @line[place].set_range(minimum, maximum)
  @has_new_range = true
  if minimum == car.minimum { return }
  @has_moved = true

  // It may pause this car or another, or end the wait. If that restarted their clocks or the
  // turn's, a car could stay at the front for ever by changing its minimum.
  if @turn_began is some(began) and @last_decided is some(last) {
    @is_turn_fixed = true
    if had_first_call and (0 < @line[place].limit() < minimum or not @line[place].fits_in(room)) {
      @line[place].count_own_shut_out()
    }

    @keep_times(began, last)
  }
}

// Call this once the charger is keeping to the command with this number. Returns false, and changes
// nothing, if the charger has acknowledged a later command, or was never sent this one.
pub fn Garage.acknowledge(edit self, charger: Str, number: Int) -> Bool {
  claim @ledger.supply == (old @ledger).supply

  // It only releases that charger's earlier commands, and only if this one was in force there.
  claim every name: Text {
    before = (old @ledger).in_force(name)
    every command in before {
      @ledger.in_force(name).has(command)
        or (name == charger
          and command.number < number
          and before.any(sent => sent.number == number))
    }
  }

  // A guessed or misdirected number changes nothing.
  claim if not was_sent(@sent, charger, number) { identical(self, old self) }

  // Once a charger has acknowledged its latest command, it counts at just that limit.
  claim every bay in old @line {
    if bay.charger == charger
        and bay.latest is some(latest)
        and latest.number == number
        and bay.delivery is :sent(_) {
      result and @ledger.held(charger) == latest.load()
    }
  }

  // Only a new answer of its own gives a charger more time.
  claim every place, bay in old @line {
    (bay.charger == charger and bay.awaited.has(number)) or identical(@line[place], bay)
  }

  // The ledger alone can't judge this, since it counts a command before `decide` has sent it.
  if @place_of(charger) is some(place) and @line[place].awaited.has(number) {
    @line[place].note_answer(number)
    was_in_force = @ledger.acknowledge(charger, number)
    proof answer_keeps_bay_counted((old @line)[place], @line[place], old @ledger, @ledger, number)
    proof total_moves_with_one_charger(old @line, @line, old @ledger, @ledger, place)
    return was_in_force
  }

  // Repeating the last answer is no mistake, but the charger still isn't doing as it's told.
  @ledger.in_force(charger).first()?.number == number
}

// Gives the phases new limits, which the next decision shares. The chargers count at their higher
// limits until they acknowledge, so a drop can leave a phase over: see `excess`. If you know of a
// cut in advance, give it early, to leave them time to answer.
pub fn Garage.set_supply(edit self, supply: Currents) {
  claim @ledger.supply == supply and @ledger.committed == (old @ledger).committed
  claim if supply == (old @ledger).supply { identical(self, old self) }

  // A change fixes the end of the turn. During a wait, it also puts every car on a tally, and
  // counts against those that it shuts out.
  spec is_change = supply != (old @ledger).supply
  spec is_during_wait = is_change and old @is_car_waiting
  claim @is_turn_fixed == (is_change or old @is_turn_fixed)
  claim @has_moved == (is_change or old @has_moved)
  claim every place, bay in @line {
    earlier = (old @line)[place]
    is_on_tally = if is_during_wait { bay.car is not none } else { earlier.progress.is_on_tally }
    is_shut_out = is_during_wait
      and has_first_call(old @line, old @ledger, place)
      and not fits(earlier, old @line, @ledger)
    same_but_progress(earlier, bay)
      and bay.progress
        == Progress { ..earlier.progress, is_on_tally, shut_outs: bay.progress.shut_outs }
      and bay.progress.shut_outs == earlier.progress.shut_outs + if is_shut_out { 1 } else { 0 }
  }

  if supply == @ledger.supply { return }
  first_calls = @first_calls()
  @ledger.set_supply(supply)
  @has_moved = true

  // The change may start a brief wait, or cut a wait or a spell of charging short. If those were
  // forgotten, no turn might ever end, and the next change would find the same cars at the front.
  @is_turn_fixed = true
  if @is_car_waiting {
    room = @room()
    for place, edit bay in @line {
      invariant every at in 0..place {
        is_put_on_tally(
          (old @line)[at],
          @line[at],
          first_calls.has(at) and not (old @line)[at].fits_in(room),
        )
      }

      bay.put_on_tally()
      if first_calls.has(place) and not bay.fits_in(room) { bay.count_shut_out() }
    }
  }
}

// ---- Deciding ----

// Works out the limits for this time, and returns the commands that are due to be sent.
pub fn Garage.decide(edit self, now: Duration) -> Decision fails Refusal {
  // Whatever is sent is nothing, or else within the range of the car that's there now.
  claim if succeeds {
    every command in result.commands { suits(command, @car_at(command.charger)) }
  }

  // No charger is left with a limit from an earlier range, even if it's silent or has to wait.
  claim if succeeds {
    every bay in @line { is_in_range(bay) }
  }

  // The limits are fair shares of all that the silent chargers don't hold, but for increases that
  // are waiting for a reduction. No car with a share stays paused while its minimum is free.
  claim if succeeds {
    any fair: Plan {
      is_fair_plan(fair, @line, @ledger)
        and is_followed(fair, old @line, @line, @ledger)
        and are_started(fair, old @line, @line, old @ledger)
    }
  }

  // So once those that answer do as they've been told, a phase is within its limit, or else they
  // draw nothing from it.
  claim if succeeds {
    every phase: Phase {
      told_to_draw(@line, phase) <= left_by_silent(@line, @ledger, phase)
    }
  }

  // Nobody's limit is raised on a phase that's over.
  claim if succeeds {
    every bay in @line {
      any earlier in old @line {
        earlier.charger == bay.charger and is_not_raised_if_over(earlier, bay, old @ledger)
      }
    }
  }

  // Each charger's limit has gone out, now or before, and nothing else goes out.
  claim if succeeds { @sent == old @sent + result.commands }
  claim if succeeds {
    every bay in @line {
      if bay.latest is some(latest) { @sent.has(latest) }
    }
  }

  claim if succeeds { are_latest(result.commands, @line, @ledger) }

  // When a turn is due to end, those that have had theirs go to the back. Alike cars may then trade
  // places, unless they sit that out, and each place keeps its progress. Nobody else moves. A
  // tally counts all the time that some car was waiting, until its car goes to the back.
  claim if succeeds {
    any rotated: [Text] {
      is_next_order(old self, now, rotated) and is_traded(old self, now, rotated, @line)
    }
  }

  claim if succeeds and not is_turn_over(old self, now) {
    is_next_order(old self, now, order(@line))
  }

  // The gaps between alike cars' leads follow their charging. A car whose charger has just come
  // back keeps what it's owed, up to a turn and a quarter.
  claim if succeeds { leads_follow_charging(old self, now, @line) }

  // After the trades, the alike cars that have charged least are in front.
  claim if succeeds and is_turn_over(old self, now) { is_in_lead_order(@line, @timing.turn) }

  // Where a dip or a new minimum may come, no turn's clock stops until they are.
  claim if succeeds and @has_moved and old @turn_began is not none and @turn_began is none {
    is_in_lead_order(@line, @timing.turn)
  }

  // A turn runs whenever a car is waiting or its end is fixed, and nothing starts it afresh before
  // it's due.
  claim if succeeds { @is_car_waiting == is_anyone_waiting(@line, @ledger.supply) }
  claim if succeeds {
    @is_turn_fixed
      == (not is_turn_over(old self, now)
        and if old @turn_began is none {
          old @is_turn_fixed and @is_car_waiting
        } else {
          old @is_turn_fixed or needs_trades(self)
        })
  }

  claim if succeeds {
    if @is_car_waiting or @is_turn_fixed {
      @turn_began == if is_turn_over(old self, now) { now } else { (old @turn_began) else now }
    } else {
      @turn_began is none
    }
  }

  // A car's charging is timed from the decision that started it.
  claim if succeeds {
    every bay in @line {
      any earlier in old @line {
        earlier.charger == bay.charger and is_timed(earlier, bay, now)
      }
    }
  }

  // A charger is silent once it has owed an answer for its time, and then keeps its limit, unless
  // it has to be stopped or that's outside a new range.
  claim if succeeds {
    every bay in @line {
      any earlier in old @line {
        earlier.charger == bay.charger
          and is_watched(old self, earlier, bay, now)
          and is_left_or_cut(earlier, bay, @line, @ledger)
      }
    }
  }

  // So none is passed over before the timeout, and none holds the others up past the longest one.
  claim if succeeds {
    every bay in @line { is_silent_in_time(bay, @timing, now) }
  }

  claim fails == (old @last_decided is some(last) and now < last)
  claim if fails { identical(self, old self) }

  if @last_decided is some(last) and now < last { fail Refusal.time_went_back }
  (went_silent, came_back) = @arrange_line(now)
  spec arranged = @line
  commands = @give_limits(now)
  @time_turn(now)

  proof limits_keep_arrangement(old self, arranged, @line, now)
  proof arranging_keeps_plan_followed(old self, arranged, @line, @ledger, now)
  proof each_bay_follows_the_rules(old self, arranged, @line, @ledger, now)
  Decision { commands, went_silent, came_back }
}

// When `decide` next has something to do, if nothing happens after its last call.
pub fn Garage.next_deadline(self) -> Duration? {
  claim if @turn_began is some(began) { result is some(wake) and wake <= began + @timing.turn }
  claim every bay in @line {
    if bay.delivery is :sent(_) and not bay.is_silent and bay.quiet_since is some(since) {
      result is some(wake) and wake <= since + time_allowed(self, bay)
    }
  }

  var deadlines = @line.filter_map(bay => bay.next_deadline(@ledger, @timing.timeout))
  if @turn_began is some(began) { deadlines.push(began + @timing.turn) }
  deadlines.min()
}

// ---- Seeing how things stand ----

// The chargers that have a car or may hold current, from the front of the line to the back.
pub fn Garage.status(self) -> List<Status> {
  @line.filter(bay => not bay.is_finished()).map(bay => Status {
    charger: bay.charger,
    activity: @activity(bay),
    limit: bay.limit(),
    held: @ledger.held(bay.charger),
    is_silent: bay.is_silent,
  })
}

// The car that's at this charger, with its present range.
pub fn Garage.car_at(self, charger: Str) -> Car? { @line[try @place_of(charger)].car }

// What each phase would carry if every charger drew the most that it may be allowed.
pub fn Garage.committed(self) -> Currents {
  claim every phase: Phase { result.on(phase) == held_by(@line, @ledger, phase) }

  @ledger.committed
}

// The present limits.
pub fn Garage.supply(self) -> Currents { @ledger.supply }

// How far each phase is over its limit, which is 0 where it's within it.
pub fn Garage.excess(self) -> Currents {
  claim every phase: Phase {
    result.on(phase) == max(held_by(@line, @ledger, phase) - @ledger.supply.on(phase), 0)
  }

  @ledger.excess()
}
