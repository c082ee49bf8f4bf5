// The terms for the line and the ledger that the other rules share. None of them is used by the
// code.
part of garage

spec fn is_among_first(line: [Bay], count: Int, charger: Str) -> Bool {
  any place, bay in line { place < count and bay.charger == charger }
}

// A charger leaves the line once it has no car and owes no answer, and no car is waiting.
spec fn stays_in_line(garage: Garage, bay: Bay) -> Bool {
  bay.car is not none or bay.owes_answer() or garage.is_car_waiting
}

spec fn held_by(line: [Bay], ledger: Ledger, phase: Phase) -> Int {
  line.sum(bay => ledger.held(bay.charger).on(phase))
}

spec fn is_over(ledger: Ledger, phase: Phase) -> Bool {
  ledger.committed.on(phase) > ledger.supply.on(phase)
}

spec fn has_lasted(since: Duration?, span: Duration, now: Duration) -> Bool {
  since is some(start) and start.micros() + span.micros() <= now.micros()
}
