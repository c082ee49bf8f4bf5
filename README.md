# Charger current sharing

A library that shares a three-phase supply among charging cars, and a command that replays a
scenario through it. Currents are whole amps.

- **Sharing.** Cars stand in a line, and arrivals join the back. From the front, each gets its
  minimum if that fits, and is otherwise paused. What's left is split evenly among those that are
  charging, as far as their maximums and phases allow. Odd amps go to the front.
- **Turns.** While any car is waiting, a turn ends every 15 minutes. Cars that have been charging for
  half a turn or more then go to the back. If the supply changes during a wait, each car's charging is
  added up across the dips and spells, so that those are shared out too. A car at the front that has
  been shut out ten times, by the supply or its own minimum, also goes to the back, so that one that
  always fits gets turns.
- **Alike cars.** Cars with the same phases and minimum charge for as long as each other, to within
  three turns, whoever else comes and goes. They trade places in the line at the end of each turn, so that
  those that have charged least come first. An arrival isn't owed the hours before it came.
- **Acknowledgments.** A reduction is sent at once, but the charger counts at its higher limit until
  it acknowledges that. An increase that needs the room waits, but a paused car starts meanwhile with as
  much of its share as is free, if that's at least its minimum. A departure is a reduction to 0 A.
- **Silence.** A command is repeated every 30 seconds until it's acknowledged. A charger that hasn't
  answered by then is reported as silent. It keeps what it may be using, and the others share the rest.
  One that has been silent before gets longer to answer, up to 15 minutes (`longest_timeout`).
- **Supply.** The limits can change at any time, and the next decision shares the new ones. A drop can
  leave a phase *over* until its chargers acknowledge. Nobody is raised there meanwhile, and they get
  only the 30 seconds. If the silent ones alone are over the limit, they're sent 0 A.
- **Ranges.** A car can be given a new minimum and maximum at any time, and the next decision shares by
  them. It keeps its place in the line and the time that counts toward its turn, and doesn't trade places
  with the cars that it's now like until it has had a turn. If it's below its new minimum, and there's no
  room for that until another charger answers, it stops for that long.

**A flickering meter can still shut out a large car all night,** since nobody can know the next reading.
Its turn is spent on spells that are too brief to use, and any steady spell in the next turn goes to a
smaller car. Current goes unused during its turn, so if the flicker lasts, each car behind it gets its own
turns and may get little else. If two phases drop in turn, faster than the chargers answer, a paused
three-phase car can't start, and nor can a car behind it that doesn't fit beside it. Smoothing the meter
avoids all of these.

NOTES.md has the finer rules and the other known limits.

## The command

    stet build
    tmp/main examples/evening.txt

That file is

    # Three cars want L1, which has room for two of their minimums.
    supply 16 16 16
    auto-ack 0:00:02

    0:00:00 arrive A all 6 16
    0:01:00 arrive B L1 6 32
    0:02:00 arrive C L1 6 32
    0:20:00 status

and it prints

    0:00:00 car arrives at A: 6 to 16 A on all
    0:00:00 send #1 to A: 16 A on all
    0:00:02 A acknowledges #1
    0:01:00 car arrives at B: 6 to 32 A on L1
    0:01:00 send #2 to A: 8 A on all
    0:01:02 A acknowledges #2
    0:01:02 send #3 to B: 8 A on L1
    0:01:04 B acknowledges #3
    0:02:00 car arrives at C: 6 to 32 A on L1
    0:17:00 send #4 to B: 0 A on L1
    0:17:02 B acknowledges #4
    0:17:02 send #5 to C: 8 A on L1
    0:17:04 C acknowledges #5
    0:20:00 committed 16/8/8 A
    0:20:00   C: charging, limit 8 A, counts as 8/0/0 A
    0:20:00   A: charging, limit 8 A, counts as 8/8/8 A
    0:20:00   B: waiting, limit 0 A, counts as 0/0/0 A

Settings come first, and then events in order of time. A time is `H:MM:SS`, and `#` starts a comment,
except in an `ack`'s number. The library decides after each event, and the replay stops at the last
one.

| Line | Meaning |
|-|-|
| `supply L1 L2 L3` | Each phase's limit at the start. This is the only line that's required |
| `turn TIME`, `timeout TIME` | In place of the 15 minutes and the 30 seconds |
| `longest-timeout TIME` | The longest time to answer that a charger can earn, in place of 15 minutes |
| `auto-ack TIME` | Chargers acknowledge each command by themselves, after this long |
| `TIME arrive CHARGER PHASES MIN MAX` | A car plugs in. PHASES is `L1`, `L2`, `L3` or `all` |
| `TIME depart CHARGER` | It leaves |
| `TIME range CHARGER MIN MAX` | It gets a new minimum and maximum, and stays where it is |
| `TIME ack CHARGER [NUMBER]` | The charger acknowledges that command, or its latest. NUMBER is `7` or `#7` |
| `TIME supply L1 L2 L3` | The limits change. The replay then says by how much each phase is over, whenever that changes |
| `TIME mute CHARGER`, `TIME unmute CHARGER` | Its automatic acknowledgments are lost, or get through again |
| `TIME status` | Prints each phase's total, and the line from front to back |

With no file, it reads standard input. It exits with 1 for a mistake in the scenario, and names the
line, and with 2 if it can't read the file or its arguments.

## The library

The library is the folder src/sharing, and garage.stet there is its interface. It does no input or
output, and reads no clock.

```stet
import ./sharing/garage { Car, Currents, Garage }

fn main() {
  var site = Garage(Currents { l1: 32, l2: 32, l3: 32 })
  site.arrive("A", Car { wiring: :three_phase, minimum: 6, maximum: 32 })
  site.arrive("B", Car { wiring: :l1, minimum: 6, maximum: 32 })

  for command in site.decide(0s).commands {
    Console.print("{command.charger}: {command.amps} A")  // Send it to the charger.
    _ = site.acknowledge(command.charger, command.number)  // Do this when the charger answers.
  }
}
```

Call `decide` with the time after any arrivals, departures, acknowledgments or changes of range or
supply, and again at `next_deadline()`. It also returns the chargers that have gone silent or come back,
and `status()` describes them all.

`set_range(charger, minimum, maximum)` gives a car a new range. It fails with `no_car`, as `depart` does,
if the charger has none. As in a `Car`, the minimum has to be from 1 to the maximum, or the call panics.

`set_supply` takes three new limits, and never refuses them. `supply()` returns the present ones, and
`excess()` how many amps each phase is over, so that you can raise an alarm. **If you know of a cut in
advance, give it early,** to leave the chargers time to answer. Until they do, they may still draw what
they had. It takes one round of answers, and up to one `timeout` more for each charger that fails to
answer. A dead charger can keep a phase over for good.

Messages may be late, lost, repeated or out of order, but the phases are only safe if each charger:

- offers nothing until it's sent a limit, and offers that only on the phases that the command names,
- ignores a command whose number is lower than one that it has already obeyed,
- and acknowledges a command only once it's keeping to it.

A Garage isn't saved. Before you start a new one, stop the chargers, have them forget its numbers,
and discard any messages that are still on their way.

A dead charger keeps its current for ever. Once you know that it's switched off, call `depart` if it
has a car, and acknowledge its 0 A command on its behalf when `decide` next sends or repeats that.

## What's proved, and what's only tested

The rules are numbered as in NOTES.md, which also explains *tallies*, *kept time*, *shut-outs* and *leads*.
A car counts as charging while its limit is above 0 A. These parts of the rules are proved, for any calls
to a Garage that return:

- **Safety (1, 2, 7).** Only a drop in supply puts a phase over, or further over, counting each charger
  at the highest of the last limit that it acknowledged and all that it has been given since. `excess`
  is exactly what they count for above the limit, and no limit is raised on a phase that's over.
  Giving the same limits again leaves a Garage as it was. Every command that's sent is counted.
  Only an acknowledgment frees current, and only from that charger's earlier commands. One for a
  command that the charger was never sent changes nothing.
- **Range (3).** Every command is for 0 A, or is on the phases and within the range of the car that's
  at that charger. After each decision, so is every charger's latest command. Each charger has one
  place in the line, and its car is the one that last arrived there, with the range that it was last
  given, until that departs. This is about commands: until a charger obeys, it may still offer a limit
  from the last car or the last range.
- **A new range (9, 10).** `set_range` is refused just when the charger has no car. It changes nothing
  then, or if the range is the same. The call itself moves no car in the line, and touches no limit, clock
  or lead. A new maximum alone leaves the turn and the tallies as they were. After a new minimum during a
  turn, that turn ends on time, and the cars that are charging keep their time. A minimum other than the one
  that its lead is counted for has the car sit out the trades, and no trade moves such a car either way. The
  next decision shares by the new range.
- **Shares (4, 5, 6, 10).** Each decision takes what the silent chargers may be using off the present
  supply, and shares any rest among the cars at the others. A car's share is 0 A exactly when its
  minimum doesn't fit beside those of the charging cars ahead of it. Any other car gets its maximum,
  unless one of its phases is full and it has the most spare current there, to within 1 A.
- **Sending (7, 11).** After each decision, each of those cars has been sent its share, or is waiting for an
  increase. It waits only while a charger that isn't silent has yet to acknowledge a reduction on one of
  its phases. Meanwhile it keeps the limit that it had. But if it was paused or below its minimum, it gets as
  much of its share as is free, beside what's committed and what's kept for the cars ahead, or 0 A if that's
  below its minimum. So these limits always fit in what the silent chargers leave.
  Once a charger acknowledges its latest command, it counts at just that limit.
- **Turns (5).** An arrival joins the back. A turn runs whenever a car that the supply could charge
  is waiting, or its end has been fixed. The first decision after its time is up ends it, and just the
  cars that have had their turn go to the back. A car has had its turn if it has charged for the last half
  turn, or has half a turn of kept time. One on a tally goes by that instead. Ten shut-outs also count, and
  a change adds one just where NOTES.md says. No call moves a waiting car back, unless it has had its turn
  or trades places with an alike car. No car is on a tally, keeps its time or is shut out until the supply
  or a minimum changes.
- **Alike cars (8).** Only alike cars trade places, and only when a turn ends. Each place keeps its tally.
  After the trades, no car stands ahead of an alike one whose lead is smaller by over a fifth of a turn,
  unless one of them is silent or sits out the trades. Once the supply or a minimum has changed, no turn's
  clock stops until that's so. While some car waits, the gap between two alike cars' leads follows their
  charging, unless a lead is cut to a turn and a quarter. An arrival starts with at least the greatest lead
  of the cars like it. A car whose charger comes back keeps what it's owed, up to a turn and a quarter.
  Those last three rules leave out a car whose charger is silent, and one that has had a new minimum in
  this turn or still sits out.
- **Silence (6, 7).** A charger counts as silent from the first decision after it has owed an answer
  for its time. Nothing but an answer of its own ends that, or restarts the clock. Its time is `timeout`
  while it counts on a phase that's over, and otherwise the time that it has earned. That's never below
  `timeout`, never above the larger of that and `longest_timeout`, and never gets shorter while a car is
  waiting. Decisions give a silent charger 0 A if it counts on a phase that the silent ones alone are
  over. Otherwise they only cut a limit that's outside a new range: to the maximum if it's above that,
  and to 0 A if it's below the minimum.
- **Deadlines.** After a decision, `next_deadline` is no later than the end of the turn, or than the
  time at which a charger would count as silent.

The proofs stop at what a Garage returns. They take it that you call `decide` and send its commands,
and that the chargers behave as listed above. They're also about one call at a time, so they don't
say that a wait ever ends.

Only tested, by examples, plain models, calls in any order, pretend chargers that are slow, dead or on
a faulty network, meters and ranges that move in many patterns, and a day with 1,000 chargers:

- That every car's turns keep coming. That includes which increase goes first when several are
  waiting. A car can't charge if its minimum is more than the supply, or than the silent chargers
  leave of it. Chargers that are slower than `longest_timeout` can keep it waiting, and so can a supply
  that moves faster than they answer, in the three ways that NOTES.md gives, or its own minimum if that
  does. Other cars' maximums that move that fast can hold it up for a whole turn.
- That a car that fits at every reading keeps having turns, while larger ones are shut out.
- That alike cars stay within three turns of each other, but for the limits that NOTES.md gives.
  That includes that cars with about the same lead keep their order, that an arrival starts with no more
  than the greatest lead, and that trading changes no other car's time. Cars whose minimums keep changing
  together can end up hours apart.
- That a car with a new minimum sits out the trades until it has had its turn, and then stays level with
  the cars like it. That a new minimum that's taken back within the turn changes no trade.
- That dips and spells are shared out among other cars, and that the car that has charged longest on
  its tally goes furthest back, before any trades.
- How long a phase stays over, when chargers fail to answer one after another.
- That an increase doesn't wait for a reduction whose room it doesn't need, that acknowledging a
  command other than the latest frees anything, and that odd amps go to the front.
- That a charger's time to answer starts at `timeout` and doubles when it comes back, and that
  repeating an old answer gives it no more.
- That `next_deadline` is after the last decision, and in time for each repeat.
- That an answer to an earlier command restarts a charger's clock.
- Repeats, the lists of chargers that went silent or came back, `status`, and the command.

Overflow and indexes are checked at run time, where the compiler couldn't rule them out.

The main claims are in garage.stet, alike.stet, ledger.stet and shares.stet. garage_rules.stet and
alike_rules.stet define the terms that the first two use.
