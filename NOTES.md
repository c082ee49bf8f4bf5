# Notes

## Open questions about the spec

- **Is it the spare current that's shared evenly, or the total?** We take the words as they stand:
  each charging car gets its minimum, and what's left is split evenly. On 32 A, cars with minimums
  of 6 A and 10 A get 14 A and 18 A, and not 16 A each. Evenness is in amps per phase, so a
  three-phase car gets three times the power of a single-phase one.
- **Does a departure free its current at once?** We say no. The charger still has its limit, so it's
  sent 0 A, and counts until it acknowledges that.
- **What if the next car plugs in before that, and uses other phases?** Nothing that we could send
  would be in time. So each limit names its phases, and we assume that a charger offers current on
  no others. One that can't do that could overload a phase. Either way, the new car may be offered
  the last car's limit, which can be outside its own range, until the charger gets its 0 A.
- **How long should the others wait for a charger that has dropped out before?** A slow charger looks
  just like a dead one, so rule 5 wants a long wait and rule 6 a short one. We stop at 15 minutes
  (`longest_timeout`). Two or more chargers that often take longer than that can keep a larger car
  waiting all day. Lost messages count as slowness, so a long `timeout` on a bad network does the
  same. With no such limit the wait would end, but a dead charger could hold the others up for hours.
- **Has a car had its turn if its charger never answered?** We say yes, since the current was set
  aside for it. So a car whose charger is offline for its turn goes to the back without charging.
  Timing turns from the acknowledgment would keep its place.
- **Does a Garage have to survive a restart?** We say no. A new one counts every charger at 0 A and
  numbers its commands from 1, so a limit or an answer that's left from the old one could overload a
  phase. To allow for that, it would have to be saved, or told what each charger was last sent.

## Rules that must always hold

1. No phase is ever overcommitted, however late or seldom the chargers answer.
2. A charger counts at its old, higher limit until it acknowledges a reduction. A late, repeated or
   mistaken acknowledgment frees nothing that may still be in use.
3. My car gets either nothing, or between its minimum and its maximum.
4. My car gets as much spare current as the others, unless it's at its maximum or one of its phases
   is full. No current that it could use is left idle.
5. My car is paused only if there's no room for it, and it's never always the one waiting.
6. A charger that has gone silent costs the others only the current that it may be using.

## Other rules that a user would notice

- A turn's clock starts when a car first has to wait, and stops when none is waiting.
- A call that comes several turns late ends just one turn.
- A car can be paused in the middle of a turn, if a departure or a silent charger's answer lets a
  car ahead of it fit, or if a silent charger leaves it no room.
- An increase is sent whole or not at all. While it waits, it keeps its room from those behind it,
  and none of them is raised on a phase that it's short of.
- Until a charger counts as silent, it can be given new limits, and increases can wait for it.
- A silent charger gets no new limit, except 0 A when its car leaves. A new car there waits until it
  answers. Repeating an old acknowledgment doesn't count as answering.
- Each time that a silent charger comes back, it gets twice as long before it counts as silent again,
  up to 15 minutes. That starts afresh once a decision finds it empty, with 0 A acknowledged, and no
  car waiting.
