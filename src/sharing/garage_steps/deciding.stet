// The two halves of a decision. The first settles who stands where, and the second gives the limits
// by that order.
part of garage

// Returns the chargers that have gone silent, and those that have come back.
fn Garage.arrange_line(edit self, now: Duration) -> (List<Text>, List<Text>) {
  proved require if @last_decided is some(last) { last <= now }
  claim all_ready_to_plan(old self, @line, now) and is_arranged(old self, now, @line)
  claim @turn_began == if is_turn_over(old self, now) { none } else { old @turn_began }
  claim @is_turn_fixed == (old @is_turn_fixed and not is_turn_over(old self, now))
  claim identical(@ledger, old @ledger) and @last_decided == now

  @advance_to(now)
  (went_silent, came_back) = @watch(now)
  spec watched = self
  @drop_finished()
  spec kept = self
  served = @end_turn_if_due(now)
  spec rotated = @line
  alike.keep_level(edit @line, served, came_back, @timing.turn)

  proof reordering_keeps_total_held(rotated, @line, @ledger)
  proof watching_keeps_next_order(old self, watched, now, order(rotated))
  proof dropping_keeps_next_order(watched, kept, now, order(rotated))
  proof rotating_leaves_all_ready(old self, watched, kept, rotated, now)
  proof leveling_keeps_patience(old self, watched.line, rotated, @line)
  proof leveling_arranges_line(old self, rotated, @line, came_back, now)
  (went_silent, came_back)
}

// Returns the commands to send.
fn Garage.give_limits(edit self, now: Duration) -> List<Command> {
  proved require every bay in @line {
    if bay.is_silent { bay.quiet_since is not none }
  }

  claim identical(self, Garage {
    ..old self,
    line: @line,
    ledger: @ledger,
    has_new_range: false,
    sent: @sent,
  })

  claim all_decided(old @line, @line, old @ledger, @ledger, now)
  claim follows_a_fair_plan(old @line, @line, old @ledger, @ledger)
  claim every phase: Phase {
    told_to_draw(@line, phase) <= left_by_silent(@line, @ledger, phase)
  }

  claim are_latest(result, @line, @ledger) and @sent == old @sent + result
  claim every command in result { suits(command, @car_at(command.charger)) }
  claim every bay in @line { bay.delivery is not :unsent }

  @cut_silent()
  spec cut = self
  plan = @plan()
  @follow(plan, now)
  spec followed = @line
  @has_new_range = false
  commands = @dispatch(now)

  proof cutting_keeps_plan_followed(plan, old @line, cut.line, followed, @ledger)
  proof sending_keeps_plan_followed(plan, old @line, followed, @line, @ledger)
  proof sending_keeps_cars_started(
    plan,
    old @line,
    cut.line,
    followed,
    @line,
    old @ledger,
    cut.ledger,
  )
  proof limits_fit_in_room(plan, old @line, @line, @ledger)
  proof limits_decide_each_bay(
    old @line,
    cut.line,
    followed,
    @line,
    old @ledger,
    cut.ledger,
    @ledger,
    now,
  )
  commands
}
