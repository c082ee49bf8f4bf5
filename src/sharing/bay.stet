// One charger, the car at it, and what has become of the last command that it was given.
import ./current { Amps, Car, Currents }
import ./ledger { Command, Ledger }

part bay_rules

pub type Delivery = unsent | sent(at: Duration) | acknowledged

// What counts toward a car's turn, since it last joined the back of the line: see `has_had_turn`.
pub data Progress {
  // Its tally, which counts the time when some car was waiting. That's always added up, but turns
  // only go by it once a change in supply has put the car on a tally.
  charged: Duration = 0s,
  paused: Duration = 0s,
  is_on_tally: Bool = false,
  // Once a new minimum may have interrupted the car, this is how long it has charged during turns.
  // It only counts while the car isn't on a tally.
  kept: Duration? = none,
  // How often a change has taken its room or its limit away, while it had the first call. These
  // count whether or not it's on a tally.
  shut_outs: Int = 0,
}

// This many count as a turn. Ten spells of 45 seconds make half the default turn anyway, so it only
// matters where the spells are about as short as the answers.
const shut_outs_per_turn = 10

// What a new minimum leaves behind: the one that the car's lead is still counted for. The lead is
// void once the car has used up a turn by shutting itself out, since it doesn't show that turn.
pub data Former { minimum: Amps, is_void: Bool = false }

pub type Bay {
  pub readonly charger: Text,
  pub readonly car: Car?,
  pub readonly latest: Command? = none,
  pub readonly delivery: Delivery = :acknowledged,
  pub readonly charging_since: Duration? = none,
  pub readonly progress: Progress = Progress {},
  // How much longer its car has charged than others of its kind: see alike.stet. A car has none
  // until a decision finds it here.
  pub readonly lead: Duration? = none,
  // It has this from a new minimum until `join_new_kinds`.
  pub readonly former: Former? = none,
  // The numbers of the commands that it has been sent, since the last one that it answered.
  pub readonly awaited: List<Int> = [],
  // While an answer is owed, this is when it was first owed or the charger last answered.
  pub readonly quiet_since: Duration? = none,
  // How long it may be quiet before it counts as silent, unless it counts on a phase that's over.
  pub readonly patience: Duration,
  pub readonly is_silent: Bool = false,
}
  // A new range can leave its limit outside it, until the next decision.
  claim if @latest is some(command) { command.charger == @charger and is_wired_for(command, @car) }
  claim if @delivery is not :acknowledged { @latest is not none } else { @quiet_since is none }
  claim if @progress.is_on_tally or @progress.kept is not none or @progress.shut_outs > 0 {
    @car is not none
  }
  claim if @lead is some(lead) { lead >= 0s }
  claim (@charging_since is not none) == (@latest is some(command) and command.amps > 0)

pub fn Bay.new(charger: Str, patience: Duration) -> Bay { Bay { charger, car: none, patience } }

pub fn Bay.limit(self) -> Amps { @latest?.amps else 0 }

pub fn Bay.owes_answer(self) -> Bool { @delivery is not :acknowledged }

// The car has gone, and the charger holds no current.
pub fn Bay.is_finished(self) -> Bool { @car is none and @delivery is :acknowledged }

// Half a turn of charging counts as a turn. With no such floor, a car that started just before a
// turn ended would lose its place for nothing.
//
// A moving supply may never allow that much in one piece, so a tally adds the pieces up. It asks
// for no more than the car was paused, or the briefest spells would go to the same cars all night.
//
// A car that keeps being shut out may never charge at all, while each of its spells stops the cars
// behind it. So it has to make way in the end.
pub fn Bay.has_had_turn(self, now: Duration, turn: Duration) -> Bool {
  if @progress.shut_outs >= shut_outs_per_turn { return true }
  if @progress.is_on_tally {
    return @progress.charged > 0s and @progress.charged >= min(turn / 2, @progress.paused)
  }

  (@charging_since is some(since) and now - since >= turn / 2)
    or (@progress.kept is some(kept) and kept >= turn / 2)
}

pub fn Bay.add_to_tally(edit self, span: Duration) {
  if @limit() > 0 { @progress.charged += span } else { @progress.paused += span }
}

// Whether it could be given a share of this room, if there were no other cars.
pub fn Bay.fits_in(self, room: Currents) -> Bool {
  not @is_silent and @car is some(car) and car.minimum <= room.room_for(car.wiring)
}

pub fn Bay.count_shut_out(edit self) {
  proved require @car is not none

  @progress.shut_outs += 1
}

// If it kept its lead, it would be traded into the turns of the cars like it, and use those up too.
pub fn Bay.count_own_shut_out(edit self) {
  proved require @car is not none

  @count_shut_out()
  if @progress.shut_outs >= shut_outs_per_turn and edit @former is some(former) {
    former.is_void = true
  }
}

// Starts to add up the car's charging, so that a pause won't lose what it has had of this turn.
pub fn Bay.keep_time(edit self, turn_began: Duration, now: Duration) {
  if @charging_since is some(since) {
    @progress.kept = @progress.kept else (now - max(since, turn_began))
  }
}

// This much of a turn has gone by.
pub fn Bay.count_turn_time(edit self, span: Duration) {
  if @limit() > 0 and @progress.kept is some(kept) { @progress.kept = kept + span }
}

// Its lead is void or is over cars that it's no longer like, so it can't be compared.
pub fn Bay.sits_out_trades(self) -> Bool {
  @car is some(car)
    and @former is some(former)
    and (former.is_void or former.minimum != car.minimum)
}

// From now on, it has this lead over the cars with its present minimum.
pub fn Bay.join_kind(edit self, lead: Duration?) {
  proved require if lead is some(time) { time >= 0s }

  @lead = lead
  @former = none
}

pub fn Bay.add_to_lead(edit self, span: Duration) {
  proved require span >= 0s

  if @limit() > 0 and @lead is some(lead) { @lead = lead + span }
}

pub fn Bay.set_lead(edit self, lead: Duration) {
  proved require lead >= 0s

  @lead = lead
}

pub fn Bay.set_progress(edit self, progress: Progress) {
  proved require if progress.is_on_tally or progress.kept is not none or progress.shut_outs > 0 {
    @car is not none
  }

  @progress = progress
}

pub fn Bay.put_on_tally(edit self) { @progress.is_on_tally = @car is not none }

pub fn Bay.clear_progress(edit self) { @progress = Progress {} }

pub fn Bay.plug_in(edit self, car: Car) {
  require @car is none

  @car = car
  @clear_progress()
  @lead = none
  @former = none
}

pub fn Bay.set_range(edit self, minimum: Amps, maximum: Amps) {
  proved require 1 <= minimum <= maximum

  car = @car else return
  @car = Car { ..car, minimum, maximum }
  if minimum != car.minimum and @lead is not none {
    @former = @former else Former { minimum: car.minimum }
  }
}

pub fn Bay.unplug(edit self, edit ledger: Ledger) {
  @stop(edit ledger)
  @clear_progress()
  @car = none
}

// Gives it a limit of 0 A, unless it has that already.
pub fn Bay.stop(edit self, edit ledger: Ledger) {
  if @latest is some(command) and command.amps > 0 {
    @latest = ledger.issue(@charger, command.wiring, 0)
    @delivery = :unsent
  }

  @charging_since = none
}

// Lowers a limit that a new range has left outside it: to the maximum, or else to 0 A.
pub fn Bay.cut_to_range(edit self, edit ledger: Ledger) {
  proved require is_counted(self, ledger)

  car = @car else return
  if @limit() > car.maximum {
    @latest = ledger.issue(@charger, car.wiring, car.maximum)
    @delivery = :unsent
  } else if @limit() < car.minimum {
    @stop(edit ledger)
  }
}

pub fn Bay.set_limit(edit self, edit ledger: Ledger, car: Car, amps: Amps, now: Duration) {
  proved require @car == car and car.accepts(amps)
  proved require ledger.need(@charger, car.wiring, amps).fits_in(ledger.free())

  @latest = ledger.issue(@charger, car.wiring, amps)
  @delivery = :unsent
  @charging_since = if amps == 0 { none } else { @charging_since else now }
}

pub fn Bay.note_answer(edit self, number: Int) {
  @awaited.retain(sent => sent > number)
  @quiet_since = none
  if @latest?.number == number { @delivery = :acknowledged }
}

// A breaker can't wait for a slow charger, so one that counts on a phase that's over only gets the
// plain timeout.
fn Bay.time_to_answer(self, ledger: Ledger, timeout: Duration) -> Duration {
  if ledger.counts_on_excess(@charger) { timeout } else { @patience }
}

// Brings `is_silent` up to date, and returns whether it changed. Only an answer ends a silence.
pub fn Bay.watch(
  edit self,
  ledger: Ledger,
  now: Duration,
  timeout: Duration,
  longest: Duration,
) -> Bool {
  was_silent = @is_silent
  @is_silent =
    @quiet_since is some(since) and (was_silent or now - since >= @time_to_answer(ledger, timeout))

  // A charger that's only slow mustn't count as silent every time. Two of those could pass the same
  // current back and forth for ever, while a larger car at the front waited for both to stop.
  // The doubling has to stop, though, since the others also wait that long when a charger dies.
  if was_silent and not @is_silent { @patience = max(@patience, min(@patience * 2, longest)) }
  @is_silent != was_silent
}

// Returns the command that's due to be sent or repeated, if there is one, and counts it as sent.
pub fn Bay.dispatch(edit self, now: Duration, timeout: Duration) -> Command? {
  if @delivery is :acknowledged { return none }
  @quiet_since = @quiet_since else now
  if @delivery is :sent(at) and now - at < timeout { return none }
  command = try @latest
  @awaited.push_unique(command.number)
  @delivery = :sent(now)
  command
}

// When `watch` or `dispatch` next has something to do.
pub fn Bay.next_deadline(self, ledger: Ledger, timeout: Duration) -> Duration? {
  :sent(at) = @delivery else return none
  if not @is_silent and @quiet_since is some(since) {
    min(at + timeout, since + @time_to_answer(ledger, timeout))
  } else {
    at + timeout
  }
}
