# Notes

## Open questions about the spec

None.

## Rules that must always hold

1. Only a drop in supply can put a phase over its limit, however late or seldom the chargers answer,
   and only another drop adds to the excess. Nobody's limit is raised on a phase that's over.
2. A charger counts at its old, higher limit until it acknowledges a reduction. A late, repeated or
   mistaken acknowledgment frees nothing that may still be in use.
3. My car gets either nothing, or between its minimum and its maximum.
4. My car gets as much spare current as the others, unless it's at its maximum or one of its phases
   is full. No current that it could use is left idle.
5. My car is paused only if there's no room for it. However the supply moves, it's never always the
   one waiting, but for the limits that are stated here.
6. A charger that has gone silent costs the others only the current that it may be using.
7. If the chargers that answer can bring a phase back within its limit, they're told to at once, and
   again within one plain timeout if another fails to answer. The excess that I'm shown is exactly
   what the chargers count for above the limit.
8. While chargers answer promptly, my car charges for as long as any *alike* car that stays with it, to
   within three turns, whoever else comes and goes and however the supply moves, but for the limits that
   are stated here. Cars are alike while they have the same phases and the same minimum.
9. However often I change my car's range, it keeps having turns, and the change never itself moves it in
   the line, either way, at once or when a turn ends. The exception is a minimum that flips faster than the
   chargers answer. My car can then get almost nothing, and ten such stops use up its turn.
10. Current that my car gives up goes to the cars that can use it.
11. My car doesn't stay paused for its whole share while its minimum is free to be given.

## Other rules that a user would notice

Sharing:

- It's the spare current that's shared evenly, in amps per phase. On 32 A, cars with minimums of 6 A
  and 10 A get 14 A and 18 A, and a three-phase car gets three times the power of a single-phase one.
- While an increase waits, it keeps its room from those behind it, and none of them is raised on a
  phase that it's short of. So maximums that move faster than the chargers answer can hold up an arrival
  for a whole turn.
- A car that's paused or below its new minimum, and whose share has to wait, gets as much of it as is
  free meanwhile, if that's at least its minimum. Any other increase is sent whole or not at all, and so
  is the rest of that one.
- A car that plugs in before its charger has stopped may be offered the last car's limit, which can
  be outside its own range. If it uses other phases, a charger that doesn't keep to the phases that a
  limit names could overload one.
- A Garage doesn't survive a restart. A new one counts every charger at 0 A and numbers its commands
  from 1, so a limit or an answer that's left from the old one could overload a phase.

Turns:

- A turn's clock starts when a car first has to wait, and stops when none is waiting. A car that
  needs more than the present supply doesn't count as waiting.
- If the supply changes while a car is waiting, or a change makes one wait, that turn ends on time even
  if the wait is over by then. So the next dip or spell finds the line in a new order.
- Once the supply or a minimum has ever changed, a turn also ends on time if its wait ends with a car
  ahead of an alike one whose lead is smaller by over a fifth of a turn, as it may after a departure.
- A change during a wait also puts each car that's there *on a tally*, until it next goes to the back.
  The tally is its time charging and its time paused since it last joined the back, counting only the
  time when some car was waiting. An arrival counts as paused since the decision before it, so one more
  decision, such as a status, can change who is next.
- A car on a tally has had its turn once it has charged at all, and either for half a turn or for as
  long as it was paused. It goes to the back when a turn ends, even if it's paused just then. Those
  on a tally go behind any others, and the one that has charged longest goes last.
- A car has the *first call* if it fits in what the silent chargers leave, and no car ahead of it on any of
  its phases does. Such a car is *shut out* by a drop during a wait that leaves it too large, or by a new
  minimum during a turn that does so or is above the limit that it's charging at. Ten shut-outs since it last
  joined the back count as its turn, however little it has charged.
- A car has had its turn even if its charger never answered, since the current was set aside for it.
- A call that comes several turns late ends just one turn.
- A car can be paused in the middle of a turn, if the supply drops, if a rise, a departure or a
  silent charger's answer lets a car ahead of it fit, or if a silent charger or a new minimum leaves it
  no room.
- No current is left idle for a large car that the supply keeps shutting out. A smaller car gets the
  current whenever the large one doesn't fit, and if every spell that it fits in is over before the
  smaller car's charger answers, it never charges. Say that L1 flips between 12 A and 11 A every 5
  seconds, answers take 20 seconds, and the cars need 12 A and 6 A. Smoothing the meter avoids that.
  A car's own minimum that flips faster than the answers can do the same to it.
- No phase is left idle so that a three-phase car can start while the meter flickers. If two phases
  take turns to drop, faster than the chargers answer, one of them can always be waiting for a
  reduction. A three-phase car that's paused then can't start for as long as that lasts, while an alike
  one that's charging carries on. A car behind it that doesn't fit beside it waits too. Say that the supply
  flips between 20/32/32 A and 32/20/32 A every second, answers take 2 seconds, and L1 and L2 each have a
  car that takes up to 32 A. Smoothing the meter avoids that too.

Alike cars:

- Each car has a *lead*: how much longer it has had a limit above 0 A than the alike car that has had
  least.
- When a turn ends, the line first moves as above. Then alike cars trade places, so that the smallest
  leads come first. Leads are compared to the nearest fifth of a turn, and ties keep their order. So a
  car that's behind can have several turns in a row, or every brief spell, until it has caught up.
- A tally stays with its place in the line, so trading makes no difference to any other car's turns.
- An arrival starts level with the alike car that has the greatest lead. If a turn ends just as it
  comes, it stays behind all the cars like it.
- A lead of more than a turn and a quarter is cut to that, so the hours that a car loses to a faulty
  charger aren't all made up. A car at a silent charger doesn't trade, and no lead is measured from it.
  When it comes back, it counts as at most that far behind any other, so the gaps between the others stay.
- A charger that keeps failing to answer can hold up one car's start for all the time that it has earned,
  while an alike car charges on. That can put two sound cars over three turns apart. A shorter
  `longest_timeout` makes it rare.

A new range:

- A car that's below its new minimum is sent 0 A until there's room for that minimum. Say that two cars
  have 8 A each of 16 A, and one is given a minimum of 10 A. It keeps its place and its time.
- A new maximum alone changes nothing about turns or leads.
- A new minimum can pause a car or end a wait. So if a turn is running, it ends on time, and each car
  that's charging *keeps its time*: until it next goes to the back, what it charges during turns is
  added up across any pauses. Half a turn of that counts as its turn, even if it's paused when the turn
  ends. A car on a tally still goes by the tally.
- A new minimum leaves the car's lead alone, and it's still counted against the cars that were like it. So
  if the old minimum is back when the turn ends, the car trades as it would have, though it counts as at
  most a turn and a quarter behind any other.
- Otherwise the car *sits out* the trades, up to and including those that follow its next turn. It then
  starts level with the next alike car behind it, or with the greatest lead if there's none.
- A car whose own minimum makes its tenth shut-out, or a later one, sits out even if the old one comes back.
- Cars whose minimums keep changing together needn't stay level.

Silence:

- Until a charger counts as silent, it can be given new limits, and increases can wait for it.
- A silent charger's limit is never raised. It gets 0 A when its car leaves, when its limit is below
  the car's new minimum, or when it counts on a phase where the silent chargers alone count for more
  than the limit. If its limit is above the car's new maximum, it gets that maximum. It gets no other
  new limit, and a new car there waits until it answers. Repeating an old acknowledgment doesn't count
  as answering.
- Each time that a silent charger comes back, it gets twice as long before it counts as silent again,
  up to `longest_timeout`. That starts afresh once a decision finds it empty, with 0 A acknowledged,
  and no car waiting.
- While it counts on a phase that's over, it gets only the plain timeout, from when it began to owe
  an answer. It keeps the time that it has earned, and once it's silent it stays so until it answers.
- An answer to an earlier command restarts that timeout, as it does at other times. So a charger that
  runs minutes behind a busy meter, but keeps answering, isn't silent, and the others aren't cut to
  cover for it. It can keep a phase over for as long as it lags.
- No current is left idle for a slow charger that a drop has made silent. If chargers are slower than
  the plain timeout, and drops keep putting them over before they answer, they can pass the same
  current among themselves while a larger car waits. Say that answers take 5 minutes, and L1 flips
  between 18 A and 12 A every 20 seconds. A `timeout` above the slowest answer avoids that.
- Two or more chargers that often take longer than `longest_timeout` can keep a larger car waiting
  all day. Lost messages count as slowness, so a long `timeout` on a bad network does the same.
