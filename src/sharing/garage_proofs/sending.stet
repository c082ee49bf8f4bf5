// The lemma that the proof about acknowledgments uses along the way.
part of garage

proof fn answer_keeps_bay_counted(before: Bay, after: Bay, was: Ledger, now: Ledger, number: Int) {
  require is_counted(before, was), awaits_rightly(before, was), before.awaited.has(number)
  require after.charger == before.charger, after.latest == before.latest
  require after.awaited == before.awaited.filter(sent => sent > number)
  require after.delivery
    == if before.latest?.number == number { :acknowledged } else { before.delivery }
  require now.in_force(after.charger)
    == was.in_force(after.charger).filter(command => command.number >= number)
  claim is_counted(after, now) and awaits_rightly(after, now)
}
