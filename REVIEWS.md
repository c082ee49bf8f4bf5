# Reviews

## 2027-01-06, at 31eb570

Three bugs, all with a new minimum. None of them overloads a phase.

Tried through the built command:

- 2,000 random scenarios with every kind of event, slow and muted chargers and mistaken answers, against a
  separate count of what each charger may draw. No overload, limit out of range, wrong total or panic.
- 12,000 ten-hour nights, each with and without one car's moving minimum. These found bug 1. The other
  alike cars always ended within 32 minutes of each other.
- A new range just before and just as a turn ends, maximums that keep moving, and most of NOTES.md's limits.
- Bad ranges, the largest currents, huge times, odd names, Windows line ends, and the output as input.
- A day with 1,000 chargers and 17,000 new ranges, which takes 2.4 s.

Below, timing is the default with `auto-ack 0:00:02`, and all three phases have the supply that's given.
Unless it says otherwise, the cars are on L1, take 6 to 16 A, and arrive at 0:00:00 in the order of their
names.

### Bug 1. A car whose minimum keeps changing can go all night without a turn

**Input.** Supply 10 A, and cars A to D. Every ten minutes, B's minimum is 4 A for five seconds.

    awk 'function at(t) { return sprintf("%d:%02d:%02d", t / 3600, t / 60 % 60, t % 60) }
    BEGIN {
      print "supply 10 10 10\nauto-ack 0:00:02"
      for (i = 1; i <= 4; i++) print at(0), "arrive", substr("ABCD", i, 1), "L1 6 16"
      for (t = 240; t < 36000; t += 600) { print at(t), "range B 4 16"; print at(t + 5), "range B 6 16" }
      print at(36000), "status"
    }' | tmp/main

**Right answer.** B keeps having turns. SPEC.md says that "no car is always the one waiting", as does rule
5, and README.md said that a car "keeps having turns however often it changes". Without the `range` lines,
each car charges for 150 minutes.

**What it did.** B charges for **3 minutes** in ten hours, 3 seconds at a time. A, C and D get 210, 195 and
195 minutes. B has no turn in 100 hours either.

**Another input,** with just one change in each turn. Supply 10 A, and cars A to E. From 0:10:00, the supply
is 32 A for ten seconds in every 15 minutes. From 0:14:00, every 15 minutes, B is given `7 16` and `6 16`
alternately. In ten hours B gets **21 minutes**, and the others 140 to 154. Without the `range` lines, each
gets 125.

### Bug 2. A new minimum costs a car its place, or gains it one, when the turn ends

**Input.** B is next in line, and ends with the range that it began with.

    supply 10 10 10
    auto-ack 0:00:02
    0:00:00 arrive A L1 6 16
    0:00:00 arrive B L1 6 16
    0:00:00 arrive C L1 6 16
    0:00:00 arrive D L1 6 16
    0:01:00 range B 7 16
    0:14:00 range B 6 16
    0:16:00 status
    0:46:00 status

**Right answer.** B starts at 0:15:02, and the line at 0:16:00 is B, C, D, A, as it is without the `range`
lines. Rule 9, the ticket's first "must hold", has no exceptions: "Changing my car's range never costs it
its place in the line, and never gains it one."

**What it did.** The line is C, D, B, A. B has never charged, and starts at **0:45:02**, after two cars that
came later. One change is enough if the supply has ever moved, even a change just as the turn ends: start
at 11 A with B as `7 16`, drop to 10 A at 0:00:01, and give `range B 6 16` at 0:14:00 or 0:15:00.

**A gain.** Supply 10 A, and cars A and B. The supply is 11 A at 0:00:01, 0 A at 0:23:00 and 10 A at 0:29:50.
B has charged less, so it's still in front and charging at 0:31:00. Add `0:29:00 range A 7 16`, and A is in
front and charging then, and B is paused.

The ticket also says that such a car "starts level with the greatest lead". If the owner meant that to
override rule 9, this is a limit that rule 9 has to state. Bug 1 stands either way.

### Bug 3. A car that stopped for its new minimum stays stopped once there's room for it

**Input.**

    supply 32 32 32
    auto-ack 0:00:02
    0:00:00 arrive A L1 6 6
    0:00:00 arrive B L1 6 32
    0:00:00 arrive C L1 6 32
    0:04:00 mute C
    0:05:00 range A 8 32
    0:05:10 status
    0:05:40 status

**Right answer.** A is sent its 8 A at 0:05:02, when B's answer leaves 9 A free, with A at the front.
README.md and NOTES.md say that it stops only for as long as there's no room for its new *minimum*.

**What it did.** At 0:05:10, A is waiting at 0 A with 23 A of 32 A committed. It starts at 0:05:32, after C
has been reported silent.

### For the owner to decide

Each of these follows a written rule, but could hurt a user.

- **Should maximums that keep moving hold up an arrival?** Supply 48 A, and all cars take 6 to 32 A. From
  0:00:10, A and B swap maximums of 32 A and 8 A every second. C arrives at 0:01:01, and waits until 0:16:02,
  though 8 A is free and the three minimums come to 18 A. NOTES.md says that an increase that waits holds up
  those behind it, but not that it can be for a whole turn. With 30 to 120 cars that each get a new maximum
  once a minute, and answers in 2 or 5 seconds, the longest such wait was just over a minute.
- **Should cars whose minimums change together keep their leads?** Supply 10 A, and cars A and B. In each half
  hour, the supply is 0 A from 23:00 to 29:50, and at 29:55 both get the same new minimum, 7 A and 6 A
  alternately. In ten hours A gets 299 minutes and B 163, where each otherwise gets 231. They start level each
  time, as the ticket says, but rule 8 promises three turns.

The stated limits that I tried behave as NOTES.md says, and the owner has accepted them. Under the two
flickering meters, the 12 A car and the three-phase car get nothing in ten hours. Slow chargers kept a 12 A
car waiting for seven hours under drops, and for three with 20-minute answers. I didn't try the drift over
weeks, or a restart.

### Rules that nothing checks

In a scratch copy, I broke two rules of NOTES.md, and `stet prove` and `stet test` both still passed: that an
answer to an earlier command restarts a charger's clock, and that a car stops sitting out the trades once it
has charged during a turn. The committed code has both rules.

## 2027-01-06, at 9a6217d

Three more bugs, all about who gets to charge, and none with a new range. None of them overloads a phase.
The code is the same as at 31eb570, so the three bugs above are still open, and the numbers go on from them.

Tried through the built command:

- 20,600 ten-hour nights: with cars that come and go, meters that move in seconds or in minutes, chargers that
  drop out, and moving maximums. Then 12,000 four-hour runs in which only L1 moves. No panic. Once the supply
  had changed, alike cars that stayed always ended within 31 minutes of each other.
- 1,500 nights with and without `status` lines, the drift over weeks, and a dead charger.
- A day with 1,000 chargers and a meter reading every second (17 s), the same with every charger muted
  (10 s), 4,000 arrivals at once (2 s), currents in the millions, and a year with 20 cars.

Tried through a caller of the library: negative and very large times, calls that come hours late, the
shortest and longest turns, and a restart. Only the restart went wrong, as NOTES.md says it will.

Below, timing is the default with `auto-ack 0:00:02`. Minutes are those with a limit above 0 A. The inputs use

    at='function at(t) { return sprintf("%d:%02d:%02d", t / 3600, t / 60 % 60, t % 60) }'

### Bug 4. On a steady supply, the same parked car is paused for every visitor

**Input.** There's room for two cars. A and B are alike and stay all day. A third comes every half hour, and
stays for 29 minutes.

    awk "$at"' BEGIN {
      print "supply 16 16 16\nauto-ack 0:00:02\n0:00:00 arrive A L1 6 16\n0:00:00 arrive B L1 6 16"
      for (t = 60; t < 36000; t += 1800) { print at(t), "arrive V L1 6 16"; print at(t + 1740), "depart V" }
    }' | tmp/main

**Right answer.** A and B take turns to be paused, and get about 460 minutes each. SPEC.md says that "pauses
rotate so that no car is always the one waiting". README.md says that alike cars "charge for as long as each
other, to within three turns". NOTES.md's limit for a steady supply says that they still "get the same
number of turns", and drift by seconds in a round.

**What it did.** **B is paused all 20 times, and A never.** A gets 600 minutes, and B 319. Add
`0:00:01 supply 16 16 17`, which only touches a phase that nobody uses, and they get 459 and 460.

The visits needn't be regular. With stays of 20 to 40 minutes, 1 to 10 minutes apart, A and B ended more than
three turns apart in 147 of 500 runs, and by up to 123 minutes.

Rule 8 holds only "while the same cars stay", and the ticket at 4d57f86 wanted the answers on a steady supply
left as they were. If that's still so, the owner has to be told of this limit. The one that was accepted is a
drift over weeks.

### Bug 5. A meter that keeps time with the answers stops both cars, though one always fits

**Input.** Only L1 moves, between 16 A and 11 A, every 2 seconds. B is on L2, which stays at 16 A.

    awk "$at"' BEGIN {
      print "supply 16 16 16\nauto-ack 0:00:02\n0:00:00 arrive A all 12 16\n0:00:00 arrive B L2 6 16"
      for (t = 60; t < 36000; t += 2) print at(t), "supply", (t % 4 ? 16 : 11), 16, 16
    }' | tmp/main

**Right answer.** B has turns (rule 5). It gets 299 minutes if L1 stays at 16 A, and 600 if it stays at 11 A.
NOTES.md lets a flickering meter shut out the large car, but says that "a smaller car gets the current
whenever the large one doesn't fit".

**What it did.** **B gets nothing in ten hours,** and A nothing after the first minute. Each is sent 16 A and
then 0 A in the same second, about 9,000 times, and no turn ever puts B in front.

The same happens with both cars on L1, a supply of 12 A and 11 A, and a meter and answers that both take 5
seconds. Near misses are poor too: in the input above, with a meter at 21 seconds and answers in 20, A gets
15 minutes and B 29. With the meter at 2 seconds and answers in 1, they get 102 and 296.

### Bug 6. A wobble of 2 A on one phase keeps a three-phase car from ever starting

**Input.** L1 flips between 32 A and 30 A every second. L2 and L3 stay at 32 A.

    awk "$at"' BEGIN {
      print "supply 32 32 32\nauto-ack 0:00:02\n0:00:00 arrive A L1 6 32\n0:00:00 arrive B L2 6 32"
      for (t = 10; t < 36000; t++) {
        if (t == 61) print at(t), "arrive X all 6 32"
        print at(t), "supply", (t % 2 ? 30 : 32), 32, 32
      }
      print at(36000), "status"
    }' | tmp/main

**Right answer.** X charges (rule 5), as it does within 2 seconds on either supply alone. It needs 6 A, and
once the others have made room, every phase has at least 14 A free at all times.

**What it did.** **X is sent nothing in ten hours,** while A and B charge throughout. The last status shows
16/17/0 A committed, with X waiting at the front. With L1 drawn at random from 20 to 32 A each second, and
answers in 10 seconds, X waited 16 to 22 minutes in each of ten runs.

NOTES.md has a limit like this, but only "if two phases take turns to drop". Here just one moves. The owner
accepted that "no phase is left idle for a flickering meter", and if that covers this too, the limit has to
say so.

### For the owner to decide

Each of these follows a written rule, but could hurt a user.

- **Should one faulty charger cost the same neighbor every time?** Supply 10 A and steady, with cars A to D on
  L1, 6 to 16 A. A is muted from 14:00 to 21:30 past each hour. B's charger is sound, but B gets 85 minutes in
  ten hours, and the others 150 each. After one change in supply, B gets 143.
- **Is a drift over days acceptable?** NOTES.md says weeks. With two cars on 10 A, and answers in 1 and 5
  seconds, they're 45 minutes apart after two weeks. With answers in 1 and 25 seconds, which is within the
  timeout, they're 57 minutes apart after three days.
- **Should a `status` line change who charges?** Start with `supply 10 12 10`, A and B on L1 and C on L2, all 6
  to 16 A. Then come `0:12:00 arrive D L2 6 16`, `0:12:30 arrive E L2 7 16` and `0:14:30 supply 10 11 10`. D has
  the turn from 0:15:02. Add `0:11:59 status`, or A's same range again, and E has it. NOTES.md says that an
  arrival counts as paused since the decision before it. A status every minute changed the commands in 23 of
  1,500 nights, and a car's time by up to 12 minutes.
- **Should one lagging charger keep a phase over for minutes?** A and B share L1, which flips between 32 A and
  34 A every 20 seconds. A's answers fall gradually behind, until they take 5 minutes. After a drop to 20 A, L1
  is over by 6 or 7 A for 5 minutes, and A isn't reported. Pausing B would have ended that in 2 seconds.
- **Should a restart be able to overload a phase without warning?** On 32 A, a Garage gives A 32 A. A new one
  that's told of B and A at once sends each 16 A, and shows no excess, while L1 may carry 48 A until A obeys.
  README.md says to stop the chargers first, which a program that has crashed must remember to do.
- **Should a charger that has never answered be given the whole supply?** On 32 A, a three-phase car of 6 to
  32 A arrives first at a dead charger, and leaves two minutes later. Ten hours on, nobody else has charged.
  SPEC.md forbids reusing that current, so only README.md's acknowledgment by hand frees it.
