# Charger current sharing

The car chargers in a parking garage share one supply, which has three phases, each with its own limit.
This library decides how much current each charger may offer, so that no phase is overloaded and the cars
take fair turns when there isn't enough for all of them. You tell it what happens, and it returns the
limits to send. A small command replays a scenario file through it, so that you can see what it would do.

Before you connect it to real chargers, read [Using it safely](#using-it-safely).

## Try it

From the top of the project, run:

    stet build
    tmp/main examples/evening.txt

That file is:

    # Three cars want L1, which has room for two of their minimums.
    supply 16 16 16
    auto-ack 0:00:02

    0:00:00 arrive A all 6 16
    0:01:00 arrive B L1 6 32
    0:02:00 arrive C L1 6 32
    0:20:00 status

The command prints:

    0:00:00 car arrives at A: 6 to 16 A on all
    0:00:00 send #1 to A: 16 A on all
    0:00:02 A acknowledges #1
    0:01:00 car arrives at B: 6 to 32 A on L1
    0:01:00 send #2 to A: 8 A on all
    0:01:02 A acknowledges #2
    0:01:02 send #3 to B: 8 A on L1
    0:01:04 B acknowledges #3
    0:02:00 car arrives at C: 6 to 32 A on L1
    0:17:00 send #4 to B: 0 A on L1
    0:17:02 B acknowledges #4
    0:17:02 send #5 to C: 8 A on L1
    0:17:04 C acknowledges #5
    0:20:00 committed 16/8/8 A
    0:20:00   C: charging, limit 8 A, counts as 8/0/0 A
    0:20:00   A: charging, limit 8 A, counts as 8/8/8 A
    0:20:00   B: waiting, limit 0 A, counts as 0/0/0 A

B only starts once A has acknowledged its reduction. There's no room for C, so it waits for one turn of
15 minutes, and then takes B's place.

## How it shares the current

Each car draws from one phase or equally from all three, and has a minimum and a maximum, in whole amps. A
car counts as charging while the latest limit that it was sent is above 0 A.

- **The cars stand in a line,** and an arrival joins the back. From the front, each car gets its minimum if
  that fits, and is otherwise paused. What's left is split evenly among those that are charging, as far as
  their maximums and phases allow. Odd amps go to the front.
- **They take turns.** While any car is waiting, a turn ends every 15 minutes, and the cars that have
  charged for half a turn or more go to the back. If the supply changes during a wait, each car's charging is
  added up across the interruptions, so that those are shared out too.
- **Alike cars charge for as long as each other,** to within three turns. Cars are *alike* while they have
  the same phases and the same minimum. They trade places at the end of each turn, so that those that have
  charged least come first. An arrival isn't owed the hours before it came.
- **An increase waits until its room is free.** A reduction is sent at once, but the charger counts at its
  higher limit until it acknowledges that. A departure is a reduction to 0 A. A paused car starts meanwhile
  with as much of its share as is free, if that's at least its minimum.
- **A charger that doesn't answer is reported as *silent*** after 30 seconds, and its command is repeated
  every 30 seconds. It keeps what it may be using, and the others share the rest. Each time that it comes
  back, it gets twice as long to answer, up to 15 minutes.
- **The supply can change at any time.** A drop can leave a phase *over* its limit until the chargers
  acknowledge their reductions. Nobody is raised on that phase meanwhile, and its chargers get only the 30
  seconds. If the silent ones alone are over the limit, they're sent 0 A.
- **A car can be given a new minimum and maximum at any time.** It keeps its place in the line and the time
  that counts toward its turn. If it's below its new minimum, it stops until there's room for that minimum.

NOTES.md has the finer rules.

## Using the library

The library is the folder src/sharing, and garage.stet there has all of its calls. It does no input or
output, and reads no clock. In a file in src, this program prints `A: 16 A` and `B: 16 A`:

```stet
import ./sharing/garage { Car, Currents, Garage }

fn main() {
  var site = Garage(Currents { l1: 32, l2: 32, l3: 32 })
  site.arrive("A", Car { wiring: :three_phase, minimum: 6, maximum: 32 })
  site.arrive("B", Car { wiring: :l1, minimum: 6, maximum: 32 })

  for command in site.decide(0s).commands {
    Console.print("{command.charger}: {command.amps} A")  // Send it to the charger.
    _ = site.acknowledge(command.charger, command.number)  // Do this when the charger answers.
  }
}
```

Tell the Garage what has happened with `arrive`, `depart`, `set_range`, `acknowledge` and `set_supply`. Then
call `decide` with the time, and send the commands that it returns. If nothing else happens first, call it
again at `next_deadline()`. It also returns the chargers that have gone silent or come back, and `status()`
describes them all.

`arrive` fails with `occupied` if the charger has a car, and `depart` and `set_range` fail with `no_car` if
it has none. A minimum has to be from 1 to the maximum, or the call panics. `set_supply` never refuses new
limits, and `supply()` returns the present ones. To change the times above, give the Garage a `Timing`, with
its `turn`, `timeout` and `longest_timeout`.

## Using it safely

Messages may be late, lost, repeated or out of order, but **the phases are only safe if each charger:**

- offers nothing until it's sent a limit, and offers that only on the phases that the command names,
- ignores a command whose number is lower than one that it has already obeyed,
- and acknowledges a command only once it's keeping to it.

Even then, you have to look after these:

- **A restart is only safe once the chargers have been stopped.** A Garage isn't saved, and a new one counts
  every charger at 0 A and numbers its commands from 1. So before you start one, stop the chargers, have them
  forget the old numbers, and discard any messages that are still on their way.
- **If you know of a cut in the supply, give it early.** The chargers may draw what they had until they
  answer. That takes one round of answers, and up to one `timeout` more for each charger that fails to answer.
  `excess()` says how many amps each phase is over, so that you can raise an alarm.
- **A charger that lags can keep a phase over for as long as it lags.** If it runs minutes behind a busy meter
  but keeps answering, it isn't silent, and the others aren't cut to cover for it.
- **A dead charger keeps its current until you acknowledge for it,** even if it has never answered, and so it
  can keep a phase over for good. Once you know that it's switched off, call `depart` if it has a car, and
  acknowledge its 0 A command when `decide` next sends or repeats that.
- **A charger offers its old limit until it obeys a new one.** So a car that has a new range, or that plugs in
  before the charger has stopped, may be offered a limit that's outside its range. If it uses other
  phases than the last car, only a charger that keeps to the phases in its command prevents an overload.

## Known limits

None of these overloads a phase, but each can cost a driver some charge.

Nobody can know a meter's next reading, and no current is left idle in case it helps. Smoothing the meter
avoids the first two.

- **A flickering meter can use up a large car's turns, even all night.** Its turn is spent on spells that are
  too brief to use, and any steady spell in the next turn goes to a smaller car. Current goes unused during its
  turn, so the cars behind it may get little but their own turns. Say that L1 flips between 12 A and 11 A every
  5 seconds, answers take 20 seconds, and the cars need 12 A and 6 A.
- **Two phases that drop in turn, faster than the chargers answer, can keep a paused three-phase car waiting,**
  since one of them is always waiting for a reduction. A car behind it that doesn't fit beside it waits too,
  while an alike one that's charging carries on. Say that the supply flips between 20/32/32 A and 32/20/32 A
  every second, answers take 2 seconds, and L1 and L2 each have a car that takes up to 32 A.
- **One more decision, such as a status, can change who is next** once the supply has changed during a wait,
  because an arrival counts as paused since the decision before it.

These come from ranges that keep changing:

- **A car whose own minimum flips faster than the chargers answer can get almost nothing,** since ten such
  stops use up its turn.
- **Maximums that move faster than the chargers answer can hold up an arrival** for a whole turn.
- **Cars whose minimums keep changing together needn't stay level,** and can end up hours apart.

These come from slow or faulty chargers:

- **A charger that keeps failing to answer can put two sound, alike cars over three turns apart.** It can hold
  up one car's start for all the time that it has to answer, while the other charges on. A shorter
  `longest_timeout` makes that rare.
- **The hours that a car loses to a faulty charger aren't all made up.** It's owed a turn and a quarter at most.
- **Chargers that are slower than `timeout` can pass the same current among themselves while a larger car
  waits,** if drops keep putting their phase over before they answer. Say that answers take 5 minutes, and L1
  flips between 18 A and 12 A every 20 seconds. A `timeout` above the slowest answer avoids that.
- **Two or more chargers that often take longer than `longest_timeout` can keep a larger car waiting all day.**
  Lost messages count as slowness, so a long `timeout` on a bad network does the same.
- **A car can't charge while its minimum is more than the silent chargers leave** of the supply.

## Scenario files

Settings come first, and then events in order of time. A time is `H:MM:SS`, and `#` starts a comment,
except in an `ack`'s number. Phases may be written in either case, but a charger's name keeps its case. The
library decides after each event, and the replay stops at the last one.

| Line | Meaning |
|-|-|
| `supply L1 L2 L3` | Each phase's limit at the start. This is the only line that's required |
| `turn TIME`, `timeout TIME` | In place of the 15 minutes and the 30 seconds |
| `longest-timeout TIME` | The longest time to answer that a charger can earn, in place of 15 minutes |
| `auto-ack TIME` | Chargers acknowledge each command by themselves, after this long |
| `TIME arrive CHARGER PHASES MIN MAX` | A car plugs in. PHASES is `L1`, `L2`, `L3` or `all` |
| `TIME depart CHARGER` | It leaves |
| `TIME range CHARGER MIN MAX` | It gets a new minimum and maximum, and stays where it is |
| `TIME ack CHARGER [NUMBER]` | The charger acknowledges that command, or its latest. NUMBER is `7` or `#7` |
| `TIME supply L1 L2 L3` | The limits change. The replay then says by how much each phase is over, whenever that changes |
| `TIME mute CHARGER`, `TIME unmute CHARGER` | Its automatic acknowledgments are lost, or get through again |
| `TIME status` | Prints each phase's total, and the line from front to back |

With no file, the command reads standard input. It exits with 1 for a mistake in the scenario, and names the
line. A line that can't be read stops the replay before it starts, and an impossible event stops it where it
comes. It exits with 2 if it can't read the file or its arguments.

## What's proved, and what's only tested

`stet prove` proves the following, for any calls to a Garage that return.

- **Only a drop in supply puts a phase over its limit, or further over.** That counts each charger at the
  highest of the last limit that it acknowledged and all that it has been given since. `excess` is exactly what
  they count for above the limit, and no limit is raised on a phase that's over. Giving the same supply again
  changes nothing.
- **Only an acknowledgment frees current,** and only from that charger's earlier commands. One for a command
  that the charger was never sent changes nothing. Once a charger acknowledges its latest command, it counts at
  just that limit.
- **Every command is for 0 A, or suits the car at that charger,** in both its phases and its range. After each
  decision, so does every charger's latest command. That car is the one that last arrived there and hasn't
  left, with the range that it was last given.
- **The shares are fair.** Each decision shares what the silent chargers leave among the cars at the others. A
  car's share is 0 A exactly when its minimum doesn't fit beside those of the charging cars ahead of it. Any
  other car's is its maximum, unless one of its phases is full and no car there has over 1 A more spare current.
- **Each of those cars is sent its share,** unless a charger that isn't silent has yet to acknowledge a reduction
  on one of its phases. Meanwhile it keeps the limit that it had. If it was paused or below its minimum, it gets
  as much of its share as is free and isn't kept for the cars ahead, or 0 A if that's below its minimum.
- **Turns end on time.** An arrival joins the back. After each decision, a turn is running if a car that the
  supply could charge is waiting. The first decision after its time is up sends just the cars that have had their
  turn to the back. Until the supply or a minimum changes, those are the cars that have charged for the last half
  turn, and after that the finer rules in NOTES.md say which they are. No call moves a waiting car back, unless
  it has had its turn or trades places with an alike car.
- **Only alike cars trade places, and only when a turn ends.** The library counts how much longer one has charged
  than another while some car was waiting. That count is exact, unless the car that has charged more is at the
  ceiling of a turn and a quarter. After the trades, no car stands ahead of an alike one that it owes over a fifth
  of a turn. An arrival is owed nothing, and a car whose charger comes back keeps what it's owed, up to a turn and
  a quarter. These rules leave out a car whose charger is silent and, for a while, one that has a new minimum.
- **`set_range` itself moves no car in the line, and touches no limit.** It's refused just when the charger has no
  car, and changes nothing then, or if the range is the same. A new maximum alone changes nothing about turns.
  After a new minimum, a turn that's running ends on time, and the charging cars keep the time that they've had.
- **A charger counts as silent from the first decision after its time to answer is up,** and only an answer of its
  own ends that or restarts its clock. That time is `timeout` while it counts on a phase that's over. It's never
  less, and never more than the larger of that and `longest_timeout`. A decision only gives a silent charger a new
  limit to stop it where the silent ones alone are over, or to cut it to a new range.
- **`next_deadline` is in time** for the end of the turn, and for each charger that would become silent.

The proofs stop at what a Garage returns. They take it that you call `decide` and send its commands, and that
the chargers behave as listed above. They're about one call at a time, so they don't say that a wait ever ends.
Overflow and indexes are checked at run time, where the compiler couldn't rule them out.

The rest is only tested, by `stet test --scripts`. The tests use examples, plain models, calls in any order,
pretend chargers that are slow, dead or on a faulty network, supplies and ranges that move in many patterns, and
a day with 1,000 chargers. They check that, but for the known limits:

- Every car's turns keep coming, and a car that always fits has its turns while larger ones keep being stopped.
- Alike cars stay within three turns of each other. Those that are about level keep their order, an arrival owes
  no more than the car like it that has charged most, and trading changes no other car's time.
- A car with a new minimum stands where it would have until it has had its turn, and then stays level with the
  cars like it. A new minimum that's taken back within the turn changes no trade.
- Dips in the supply, and brief spells of charging, are shared out among the cars.
- A phase is soon within its limit after a drop, even if chargers fail to answer one after another.
- Waiting increases go out in the order of the line, and none waits for a reduction whose room it doesn't need.
  Acknowledging a command other than the latest frees what it should, and odd amps go to the front.
- A charger's time to answer starts at `timeout` and doubles when it comes back. An answer to an earlier command
  restarts its clock, but repeating an old answer doesn't.
- `next_deadline` is after the last decision, and in time for each repeat.
- The repeats, the lists of chargers that went silent or came back, `status` and the command are right.

## Finding your way in the code

| In src | What it holds |
|-|-|
| main.stet, scenario.stet, replay.stet | The command, which reads a scenario and plays it |
| sharing/garage.stet | The library's calls, and the main claims about them |
| sharing/garage_steps/ | The steps behind those calls. deciding.stet lists a decision's steps in order |
| sharing/alike.stet | How alike cars are kept level |
| sharing/shares.stet | How the current is divided |
| sharing/ledger.stet | What each charger may be drawing |
| sharing/bay.stet, sharing/current.stet | One charger and its car, and the figures that the rest works with |
| Names that end in _rules or _proofs | The terms that the claims use, and the lemmas that prove them |
