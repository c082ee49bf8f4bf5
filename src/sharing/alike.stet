// Keeps alike cars level with each other, however the supply moves.
//
// Taking turns in order isn't enough for that, since dips can fall in step with the order. So each
// car has a lead, which is how much longer it has charged than the others of its kind, and those
// with the least get the kind's best places in the line.
import ./bay { Bay, order, same_but_lead, same_but_standing, same_chargers, same_but_progress }
import ./current { Amps, Wiring }

part alike_rules, alike_proofs

// Cars of one kind are alike: wherever one would fit, so would another.
data Kind { wiring: Wiring, minimum: Amps }

// The kind that the car's lead is counted in, which a new minimum doesn't change by itself.
fn kind_of_lead(bay: Bay) -> Kind? {
  car = try bay.car
  Kind { wiring: car.wiring, minimum: bay.former?.minimum else car.minimum }
}

// The same, unless its charger is silent. Such a car can't be started or paused, so no other's lead
// is measured from it.
fn kind_if_answering(bay: Bay) -> Kind? {
  if bay.is_silent { none } else { kind_of_lead(bay) }
}

// The same, unless its charger is silent or it sits out the trades.
fn kind_if_trading(bay: Bay) -> Kind? {
  if bay.sits_out_trades() { none } else { kind_if_answering(bay) }
}

// Alike cars only trade places when a turn has ended, and `served` then has the chargers whose cars
// have had theirs. Leads are measured then, and whenever there's another car to compare them with.
pub fn keep_level(edit line: List<Bay>, served: Set<Text>?, came_back: [Text], turn: Duration) {
  proved require turn > 0s and line.all_distinct(bay => bay.charger)
  claim is_permutation(order(line), order(old line))
  claim only_standings_and_places_change(old line, line, served is not none)
  claim is_leveled_fairly(old line, line, came_back, turn)
  claim if served is not none { is_in_lead_order(line, turn) }

  has_one_arrived = line.any(bay => bay.car is not none and bay.lead is none)
  if served is none and not has_one_arrived and came_back.is_empty() { return }
  limit_losses(edit line, came_back, turn)
  spec limited = line
  if served is some(chargers) {
    trade_places(edit line, turn)
    spec traded = line
    join_new_kinds(edit line, chargers, turn)
    prove order(line) == order(traded)
  }

  spec unmeasured = line
  measure_leads(edit line, turn)

  // Without these steps, the proof needs the longer search.
  proof leads_alone_move_nobody(old line, limited, unmeasured, line, served is not none)
  proof measuring_levels_fairly(old line, unmeasured, line, came_back, turn)
}

// ---- Trades ----

// Alike cars trade places, so that the smallest leads come first. Each place keeps its kind and its
// progress, so to a car of another kind, nothing has changed.
fn trade_places(edit line: List<Bay>, turn: Duration) {
  proved require turn > 0s
  claim keeps_kinds(old line, line) and is_in_lead_order(line, turn)
  claim every place, bay in line { bay.progress == (old line)[place].progress }
  claim is_permutation(order(line), order(old line))
  claim every bay in line {
    any earlier in old line { same_but_progress(earlier, bay) }
  }

  claim every earlier in old line {
    any bay in line { same_but_progress(earlier, bay) }
  }

  progress = line.map(bay => bay.progress)
  sort_kinds(edit line, turn)
  for place, edit bay in line { bay.set_progress(progress[place]) }
}

fn sort_kinds(edit line: List<Bay>, turn: Duration) {
  proved require turn > 0s
  claim is_permutation(line, old line) and only_alike_move(old line, line)
  claim is_in_lead_order(line, turn)

  kinds = Set.of(line.filter_map(kind_if_trading)).keys()
  for done, kind in kinds {
    invariant every earlier in kinds[..done] { is_sorted(line, earlier, turn) }
    invariant is_permutation(line, old line) and only_alike_move(old line, line)

    sort_kind(edit line, kind, turn)
  }

  proof sorted_kinds_are_in_lead_order(line, kinds, turn)
}

fn sort_kind(edit line: List<Bay>, kind: Kind, turn: Duration) {
  claim is_permutation(line, old line) and only_alike_move(old line, line)
  claim is_sorted(line, kind, turn)
  claim every place, bay in line {
    kind_if_trading(bay) == kind or identical(bay, (old line)[place])
  }

  sorted = line.filter(bay => kind_if_trading(bay) == kind).sorted_by(bay => fifths(bay.lead, turn))
  var next = 0
  for place in 0..line.size {
    invariant only_alike_move(old line, line) and is_sorted(line[..place], kind, turn)
    invariant every at, bay in line {
      kind_if_trading(bay) == kind or identical(bay, (old line)[at])
    }

    invariant every bay in line[..place] {
      if kind_if_trading(bay) == kind {
        next > 0 and fifths(bay.lead, turn) <= fifths(sorted[next - 1].lead, turn)
      }
    }

    invariant every later in place..line.size { identical(line[later], (old line)[later]) }
    invariant next == (old line)[..place].count(bay => kind_if_trading(bay) == kind)
    invariant is_permutation(
      line[..place],
      (old line)[..place].filter(bay => kind_if_trading(bay) != kind) + sorted[..next],
    )

    if kind_if_trading(line[place]) == kind {
      line[place] = sorted[next]
      next += 1
    }
  }
}

// A lead in fifths of a turn, to the nearest. Otherwise a car would lose its place for a minute at
// the end of a turn, or have two turns in a row for the seconds that a handover takes. A car that
// has only just arrived comes last.
fn fifths(lead: Duration?, turn: Duration) -> Int {
  time = lead else return Int.max_value()
  fifth = max(turn.micros() / 5, 1)
  (time.micros() + fifth / 2) / fifth
}

// After the trades, a car that has taken its new minimum back just carries on. One that has had its
// turn with a new minimum starts level with the next alike car behind it, so that no trade is due.
// If there's none, it's measured as an arrival is.
fn join_new_kinds(edit line: List<Bay>, served: Set<Text>, turn: Duration) {
  proved require turn > 0s and is_in_lead_order(line, turn)
  claim is_in_lead_order(line, turn)
  claim line.size == (old line).size
  claim every place, bay in line { has_joined((old line)[place], bay, served) }

  for place in 0..line.size {
    invariant is_in_lead_order(line, turn) and line.size == (old line).size

    if not line[place].sits_out_trades() {
      line[place].join_kind(line[place].lead)
    } else if served.has(line[place].charger) and line[place].car is some(car) {
      kind = Kind { wiring: car.wiring, minimum: car.minimum }
      lead = line[place + 1..].first_where(bay => kind_if_trading(bay) == kind)?.lead
      line[place].join_kind(lead)
    }
  }
}

// Whether some car stands ahead of an alike one whose lead is smaller by over a fifth of a turn.
pub fn is_out_of_order(line: [Bay], turn: Duration) -> Bool {
  proved require turn > 0s
  claim result == not is_in_lead_order(line, turn)

  var greatest = Map<Kind, Int>()
  for done, bay in line {
    invariant is_in_lead_order(line[..done], turn)
    invariant every earlier in line[..done] { is_within(earlier, greatest) }
    invariant every kind, most in greatest {
      any at in 0..done {
        kind_if_trading(line[at]) == kind and lead_micros(line[at]) == most
      }
    }

    kind = kind_if_trading(bay) else continue
    lead = bay.lead?.micros() else Int.max_value()
    edit most = greatest.get_or_insert(kind, lead)
    if most - lead > turn.micros() / 5 { return true }

    most = max(most, lead)
  }

  false
}

// ---- Leads ----

// Trading keeps a lead to about a turn and a fifth, unless a car can't be started or stopped. Any
// more than a turn and a quarter is forgotten, since making it up would favor one car for hours.
fn lead_limit(turn: Duration) -> Duration { turn + turn / 4 }

data Spread { least: Duration, most: Duration }

fn spreads_of(line: [Bay]) -> Map<Kind, Spread> {
  claim every bay in line { is_in_spread(bay, result) }
  claim each_most_is_a_lead(line, result)

  var spreads = Map<Kind, Spread>()
  for done, bay in line {
    invariant every earlier in line[..done] { is_in_spread(earlier, spreads) }
    invariant each_most_is_a_lead(line, spreads)

    if kind_if_answering(bay) is some(kind) and bay.lead is some(lead) {
      edit spread = spreads.get_or_insert(kind, Spread { least: lead, most: lead })
      spread = Spread { least: min(spread.least, lead), most: max(spread.most, lead) }
    }
  }

  spreads
}

// A car may have fallen far behind while its charger was silent, or it had another minimum. If the
// others' leads were measured from it, they'd be cut to one figure, and what they owe each other
// would be lost. So it's first brought to within a turn and a quarter of them all.
fn limit_losses(edit line: List<Bay>, came_back: [Text], turn: Duration) {
  proved require turn > 0s
  claim keeps_other_leads(old line, line, came_back)
  claim every place, bay in line {
    if bay.car is not none and bay.former is none and not bay.is_silent {
      bay.lead == lead_to_measure(old line, (old line)[place], came_back, turn)
    }
  }

  // No lead is below 0, so this usually saves grouping the cars.
  if line.all(bay => (bay.lead else 0s) <= lead_limit(turn)) { return }
  spreads = spreads_of(line)
  proof spreads_have_greatest_leads(line, spreads)
  for edit bay in line {
    was_away = bay.former is not none or came_back.has(bay.charger)
    if was_away and kind_if_answering(bay) is some(kind) and bay.lead is some(lead) {
      bay.set_lead(max(lead, spreads[kind].most - lead_limit(turn)))
    }
  }
}

// Measures each lead afresh, from the least of its kind. An arrival starts level with the most.
fn measure_leads(edit line: List<Bay>, turn: Duration) {
  proved require turn > 0s
  claim is_measured(old line, line, turn)
  claim every bay in line {
    if bay.car is not none { bay.lead is some(lead) and lead <= longest_lead(turn) }
  }

  claim every place, bay in line { same_but_lead((old line)[place], bay) }
  claim if is_in_lead_order(old line, turn) { is_in_lead_order(line, turn) }

  spreads = spreads_of(line)
  for done, edit bay in line {
    invariant every at in 0..done {
      same_but_lead((old line)[at], line[at])
        and is_measured_from(spreads, (old line)[at], line[at], turn)
    }

    kind = kind_of_lead(bay) else continue
    spread = spreads.get(kind) else Spread { least: 0s, most: 0s }
    lead = (bay.lead else spread.most) - spread.least
    bay.set_lead(lead.clamp(0s, lead_limit(turn)))
  }
}
