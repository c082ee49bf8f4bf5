// Has alike cars trade places, by the workings in alike.stet.
part of garage

// Alike cars only trade places between turns. Their leads are measured then, and whenever there's
// another car to compare them with.
fn Garage.keep_level(edit self, served: Set<Text>?, came_back: [Text]) {
  claim identical(self, Garage { ..old self, line: @line })
  claim only_leads_and_places_change(old @line, @line, served is not none)
  claim is_leveled_fairly(old @line, @line, came_back, @timing.turn)
  claim if served is not none { is_in_lead_order(@line, @timing.turn) }

  has_one_arrived = @line.any(bay => bay.car is not none and bay.lead is none)
  if served is none and not has_one_arrived and came_back.is_empty() { return }
  @limit_losses(came_back)
  if served is some(chargers) {
    @trade_places()
    @join_new_kinds(chargers)
  }

  // Without this step, the proof needs the longer search.
  spec unmeasured = @line
  @measure_leads()
  proof measuring_levels_fairly(old @line, unmeasured, @line, came_back, @timing.turn)
}

fn Garage.trade_places(edit self) {
  claim identical(self, Garage { ..old self, line: @line })
  claim only_leads_and_places_change(old @line, @line, true)
    and is_in_lead_order(@line, @timing.turn)
  claim every bay in @line {
    any earlier in old @line { same_but_progress(earlier, bay) }
  }

  alike.trade_places(edit @line, @timing.turn)
  proof reordering_keeps_total_held(old @line, @line, @ledger)
}

fn Garage.join_new_kinds(edit self, served: Set<Text>) {
  proved require is_in_lead_order(@line, @timing.turn)
  claim identical(self, Garage { ..old self, line: @line })
  claim is_in_lead_order(@line, @timing.turn)
  claim same_chargers(old @line, @line)
    and every place, bay in @line { has_joined((old @line)[place], bay, served) }

  alike.join_new_kinds(edit @line, served, @timing.turn)
}

fn Garage.limit_losses(edit self, came_back: [Text]) {
  claim identical(self, Garage { ..old self, line: @line })
  claim same_chargers(old @line, @line) and keeps_other_leads(old @line, @line, came_back)

  alike.limit_losses(edit @line, came_back, @timing.turn)
}

fn Garage.measure_leads(edit self) {
  claim identical(self, Garage { ..old self, line: @line })
  claim same_chargers(old @line, @line)
    and every place, bay in @line { same_but_lead((old @line)[place], bay) }
  claim is_measured(old @line, @line, @timing.turn)
  claim if is_in_lead_order(old @line, @timing.turn) { is_in_lead_order(@line, @timing.turn) }

  alike.measure_leads(edit @line, @timing.turn)
}
