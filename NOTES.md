# Notes

## Open questions about the spec

None.

## Rules that must always hold

1. Only a drop in supply can put a phase over its limit, however late or seldom the chargers answer,
   and only another drop adds to the excess. Nobody's limit is raised on a phase that's over.
2. A charger counts at its old, higher limit until it acknowledges a reduction. A late, repeated or
   mistaken acknowledgment frees nothing that may still be in use.
3. My car gets either nothing, or between its minimum and its maximum.
4. My car gets as much spare current as the others, unless it's at its maximum or one of its phases
   is full. No current that it could use is left idle, including any that another car gives up.
5. My car is paused only if there's no room for it, and doesn't wait for its whole share while its
   minimum is free to be given. However the supply moves, it's never always the one waiting, but for
   README.md's known limits.
6. A charger that has gone silent costs the others only the current that it may be using.
7. If the chargers that answer can bring a phase back within its limit, they're told to at once, and
   again within one plain timeout if another fails to answer. The excess that I'm shown is exactly
   what the chargers count for above the limit.
8. While chargers answer promptly, my car charges for as long as any alike car that stays with it, to
   within three turns, whoever else comes and goes and however the supply moves, but for README.md's
   known limits.
9. However often I change my car's range, it keeps having turns, and the change never itself moves it in
   the line, either way, at once or when a turn ends. The exception is README.md's known limit for a
   minimum that flips faster than the chargers answer.

## Other rules that a user would notice

Sharing:

- It's the spare current that's shared evenly, in amps per phase. On 32 A, cars with minimums of 6 A
  and 10 A get 14 A and 18 A, and a three-phase car gets three times the power of a single-phase one.
- While an increase waits, it keeps its room from those behind it, and none of them is raised on a
  phase that it's short of.
- Only a car that's paused or below its minimum gets a part of its share. Any other increase is sent
  whole or not at all, and so is the rest of that one.
- A car can be paused in the middle of a turn, if the supply drops, if a rise, a departure or a
  silent charger's answer lets a car ahead of it fit, or if a silent charger or a new minimum leaves it
  no room.

When a turn ends:

- A turn's clock starts when a car first has to wait, and stops when none is waiting. A car that
  needs more than the present supply doesn't count as waiting.
- A turn still ends on time, though its wait is over, if the supply or a minimum has changed during it, or
  a change in supply started it. Once either has ever changed, so does a turn whose wait ends with a car
  ahead of an alike one whose lead (see below) is smaller by over a fifth of a turn.
- A call that comes several turns late ends just one turn.

Who has had a turn, and so goes to the back even if it's paused just then:

- A change in supply during a wait puts each car that's there *on a tally*, until it next goes to the back.
  The tally is its time charging and its time paused since it last joined the back, counting only the
  time when some car was waiting. Such a car has had its turn once it has charged at all, and either for
  half a turn or for as long as it was paused. Those on a tally go behind any others, and the one that has
  charged longest goes last.
- After a new minimum during a turn, each car that's charging *keeps its time*: until it next goes to the
  back, what it charges during turns is added up across any pauses. Half a turn of that counts as its turn,
  unless it's on a tally.
- A car has the *first call* if it fits in what the silent chargers leave, and no car ahead of it on any of
  its phases does. Such a car is *shut out* by a drop during a wait that leaves it too large, or by a new
  minimum during a turn that does so or is above the limit that it's charging at. Ten shut-outs since it last
  joined the back count as its turn, however little it has charged.
- A car has had its turn even if its charger never answered, since the current was set aside for it.

Alike cars:

- Each car has a *lead*: how much longer it has charged than the alike car that has charged least, up to a
  turn and a quarter. An arrival starts level with the greatest lead.
- The trades come after the cars that have had their turn go back. Leads are compared to the nearest fifth of
  a turn, and ties keep their order. So a car that's behind can have several turns in a row, or every brief
  spell, until it has caught up. A car that arrives just as a turn ends stays behind all the cars like it.
- A tally, kept time and shut-outs stay with their place in the line, so trading makes no difference to any
  other car's turns.
- A car at a silent charger doesn't trade, and no lead is measured from it. When it comes back, it counts as
  at most a turn and a quarter behind any other, so the gaps between the others stay.
- A new range leaves the car's lead alone, and it's still counted against the cars that were like it. So if
  the old minimum is back when the turn ends, the car trades as it would have, though it too counts as at most
  a turn and a quarter behind.
- If the old minimum isn't back, or its own minimum made its tenth shut-out or a later one, the car *sits out*
  the trades, up to and including those that follow its next turn. It then starts level with the next alike
  car behind it, or with the greatest lead if there's none.

Silence:

- Until a charger counts as silent, it can be given new limits, and increases can wait for it.
- A silent charger's limit is never raised, and a new car there waits until it answers. It gets 0 A when its
  car leaves or its limit is below the car's new minimum, and the new maximum if its limit is above that.
- The longer time that a charger has earned starts afresh once a decision finds it empty, with 0 A
  acknowledged, and no car waiting.
- On a phase that's over, the plain timeout runs from when the charger began to owe an answer, or last gave
  one. It keeps the longer time for later.
