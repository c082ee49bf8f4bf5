// The terms and lemmas that the proofs in alike.stet use along the way.
part of alike

// ---- Trades ----

spec fn only_alike_move(before: [Bay], after: [Bay]) -> Bool {
  before.size == after.size and every place, bay in after {
    identical(bay, before[place]) or can_trade(bay, before[place])
  }
}

spec fn is_sorted(line: [Bay], kind: Kind, turn: Duration) -> Bool {
  every place, bay in line {
    every later in place..line.size {
      if kind_if_trading(bay) == kind and kind_if_trading(line[later]) == kind {
        fifths(bay.lead, turn) <= fifths(line[later].lead, turn)
      }
    }
  }
}

proof fn sorted_kinds_are_in_lead_order(line: [Bay], kinds: [Kind], turn: Duration) {
  require turn > 0s, every kind in kinds { is_sorted(line, kind, turn) }
  require every bay in line {
    if kind_if_trading(bay) is some(kind) { kinds.has(kind) }
  }

  claim is_in_lead_order(line, turn)
}

spec fn lead_micros(bay: Bay) -> Int { bay.lead?.micros() else Int.max_value() }

spec fn is_within(bay: Bay, greatest: Map<Kind, Int>) -> Bool {
  if kind_if_trading(bay) is some(kind) {
    greatest.get(kind) is some(most) and lead_micros(bay) <= most
  }
}

// The steps before and after the trades change nothing but leads.
proof fn leads_alone_move_nobody(
  first: [Bay],
  limited: [Bay],
  traded: [Bay],
  line: [Bay],
  may_move: Bool,
) {
  require first.size == limited.size,
    every place, bay in limited { same_but_lead(first[place], bay) }
  require only_standings_and_places_change(limited, traded, may_move),
    is_permutation(order(traded), order(limited))
  require traded.size == line.size, every place, bay in line { same_but_lead(traded[place], bay) }
  claim only_standings_and_places_change(first, line, may_move)
    and is_permutation(order(line), order(first))

  prove order(limited) == order(first) and order(line) == order(traded)
}

// ---- Leads ----

spec fn is_in_spread(bay: Bay, spreads: Map<Kind, Spread>) -> Bool {
  if kind_if_answering(bay) is some(kind) and bay.lead is some(lead) {
    spreads.get(kind) is some(spread) and spread.least <= lead <= spread.most
  }
}

spec fn each_most_is_a_lead(line: [Bay], spreads: Map<Kind, Spread>) -> Bool {
  every kind, spread in spreads {
    any bay in line { kind_if_answering(bay) == kind and bay.lead == spread.most }
  }
}

proof fn spreads_have_greatest_leads(line: [Bay], spreads: Map<Kind, Spread>) {
  require each_most_is_a_lead(line, spreads), every bay in line { is_in_spread(bay, spreads) }
  claim every bay in line {
    if kind_if_answering(bay) is some(kind) and bay.lead is not none {
      spreads.get(kind)?.most == greatest_lead(line, bay)
    }
  }
}

spec fn is_measured_from(
  spreads: Map<Kind, Spread>,
  before: Bay,
  after: Bay,
  turn: Duration,
) -> Bool {
  kind = kind_of_lead(before) else return true
  spread = spreads.get(kind) else Spread { least: 0s, most: 0s }
  after.lead == min(max((before.lead else spread.most) - spread.least, 0s), longest_lead(turn))
}

proof fn measuring_levels_fairly(
  first: [Bay],
  before: [Bay],
  after: [Bay],
  came_back: [Text],
  turn: Duration,
) {
  require first.all_distinct(bay => bay.charger), same_chargers(before, after)
  require is_measured(before, after, turn)
  require every place, bay in after { same_but_lead(before[place], bay) }
  require every bay in before {
    any earlier in first {
      earlier.charger == bay.charger
        and (bay.lead == lead_to_measure(first, earlier, came_back, turn)
          or earlier.former is not none
          or bay.car is none
          or bay.is_silent)
    }
  }

  claim is_leveled_fairly(first, after, came_back, turn)
}
