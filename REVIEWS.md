# Reviews

## 2027-01-06, at 31eb570

Three bugs, all with a new minimum. None of them overloads a phase.

Tried through the built command:

- 2,000 random scenarios with every kind of event, slow and muted chargers and mistaken answers, against a
  separate count of what each charger may draw. No overload, limit out of range, wrong total or panic.
- 12,000 ten-hour nights, each with and without one car's moving minimum. These found bug 1. The other
  alike cars always ended within 32 minutes of each other.
- A new range just before and just as a turn ends, maximums that keep moving, and most of NOTES.md's limits.
- Bad ranges, the largest currents, huge times, odd names, Windows line ends, and the output as input.
- A day with 1,000 chargers and 17,000 new ranges, which takes 2.4 s.

Below, timing is the default with `auto-ack 0:00:02`, and all three phases have the supply that's given.
Unless it says otherwise, the cars are on L1, take 6 to 16 A, and arrive at 0:00:00 in the order of their
names.

### Bug 1. A car whose minimum keeps changing can go all night without a turn

**Input.** Supply 10 A, and cars A to D. Every ten minutes, B's minimum is 4 A for five seconds.

    awk 'function at(t) { return sprintf("%d:%02d:%02d", t / 3600, t / 60 % 60, t % 60) }
    BEGIN {
      print "supply 10 10 10\nauto-ack 0:00:02"
      for (i = 1; i <= 4; i++) print at(0), "arrive", substr("ABCD", i, 1), "L1 6 16"
      for (t = 240; t < 36000; t += 600) { print at(t), "range B 4 16"; print at(t + 5), "range B 6 16" }
      print at(36000), "status"
    }' | tmp/main

**Right answer.** B keeps having turns. SPEC.md says that "no car is always the one waiting", as does rule
5, and README.md said that a car "keeps having turns however often it changes". Without the `range` lines,
each car charges for 150 minutes.

**What it did.** B charges for **3 minutes** in ten hours, 3 seconds at a time. A, C and D get 210, 195 and
195 minutes. B has no turn in 100 hours either.

**Another input,** with just one change in each turn. Supply 10 A, and cars A to E. From 0:10:00, the supply
is 32 A for ten seconds in every 15 minutes. From 0:14:00, every 15 minutes, B is given `7 16` and `6 16`
alternately. In ten hours B gets **21 minutes**, and the others 140 to 154. Without the `range` lines, each
gets 125.

### Bug 2. A new minimum costs a car its place, or gains it one, when the turn ends

**Input.** B is next in line, and ends with the range that it began with.

    supply 10 10 10
    auto-ack 0:00:02
    0:00:00 arrive A L1 6 16
    0:00:00 arrive B L1 6 16
    0:00:00 arrive C L1 6 16
    0:00:00 arrive D L1 6 16
    0:01:00 range B 7 16
    0:14:00 range B 6 16
    0:16:00 status
    0:46:00 status

**Right answer.** B starts at 0:15:02, and the line at 0:16:00 is B, C, D, A, as it is without the `range`
lines. Rule 9, the ticket's first "must hold", has no exceptions: "Changing my car's range never costs it
its place in the line, and never gains it one."

**What it did.** The line is C, D, B, A. B has never charged, and starts at **0:45:02**, after two cars that
came later. One change is enough if the supply has ever moved, even a change just as the turn ends: start
at 11 A with B as `7 16`, drop to 10 A at 0:00:01, and give `range B 6 16` at 0:14:00 or 0:15:00.

**A gain.** Supply 10 A, and cars A and B. The supply is 11 A at 0:00:01, 0 A at 0:23:00 and 10 A at 0:29:50.
B has charged less, so it's still in front and charging at 0:31:00. Add `0:29:00 range A 7 16`, and A is in
front and charging then, and B is paused.

The ticket also says that such a car "starts level with the greatest lead". If the owner meant that to
override rule 9, this is a limit that rule 9 has to state. Bug 1 stands either way.

### Bug 3. A car that stopped for its new minimum stays stopped once there's room for it

**Input.**

    supply 32 32 32
    auto-ack 0:00:02
    0:00:00 arrive A L1 6 6
    0:00:00 arrive B L1 6 32
    0:00:00 arrive C L1 6 32
    0:04:00 mute C
    0:05:00 range A 8 32
    0:05:10 status
    0:05:40 status

**Right answer.** A is sent its 8 A at 0:05:02, when B's answer leaves 9 A free, with A at the front.
README.md and NOTES.md say that it stops only for as long as there's no room for its new *minimum*.

**What it did.** At 0:05:10, A is waiting at 0 A with 23 A of 32 A committed. It starts at 0:05:32, after C
has been reported silent.

### For the owner to decide

Each of these follows a written rule, but could hurt a user.

- **Should maximums that keep moving hold up an arrival?** Supply 48 A, and all cars take 6 to 32 A. From
  0:00:10, A and B swap maximums of 32 A and 8 A every second. C arrives at 0:01:01, and waits until 0:16:02,
  though 8 A is free and the three minimums come to 18 A. NOTES.md says that an increase that waits holds up
  those behind it, but not that it can be for a whole turn. With 30 to 120 cars that each get a new maximum
  once a minute, and answers in 2 or 5 seconds, the longest such wait was just over a minute.
- **Should cars whose minimums change together keep their leads?** Supply 10 A, and cars A and B. In each half
  hour, the supply is 0 A from 23:00 to 29:50, and at 29:55 both get the same new minimum, 7 A and 6 A
  alternately. In ten hours A gets 299 minutes and B 163, where each otherwise gets 231. They start level each
  time, as the ticket says, but rule 8 promises three turns.

The stated limits that I tried behave as NOTES.md says, and the owner has accepted them. Under the two
flickering meters, the 12 A car and the three-phase car get nothing in ten hours. Slow chargers kept a 12 A
car waiting for seven hours under drops, and for three with 20-minute answers. I didn't try the drift over
weeks, or a restart.

### Rules that nothing checks

In a scratch copy, I broke two rules of NOTES.md, and `stet prove` and `stet test` both still passed: that an
answer to an earlier command restarts a charger's clock, and that a car stops sitting out the trades once it
has charged during a turn. The committed code has both rules.
