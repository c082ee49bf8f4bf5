#!/bin/sh
# Replays a day in a garage of 1,000 chargers, and checks the rules from the printed lines alone.
# The supply is steady until noon, and then moves every 90 seconds. From 6:00, some car gets a new
# range every minute.
set -eu

# A car arrives every 10 seconds until the garage is full, and then one is replaced every 30.
awk 'function at(t) { return sprintf("%d:%02d:%02d", t / 3600, t / 60 % 60, t % 60) }
BEGIN {
  split("L1 L2 L3 all", wirings)
  print "supply 1500 1400 1600"
  print "auto-ack 0:00:02"
  for (n = 0; t < 86400; n++) {
    charger = "C" n % 1000
    if (t >= 43200 && n % 3 == 0)
      print at(t), "supply", n % 300 ? 1000 + n * 37 % 900 : 0, 1400, 1200 + n * 53 % 700
    if (t >= 21600 && n % 2 == 0)
      print at(t), "range", "C" n * 7 % 1000, 6 + n % 9, 14 + n % 13
    if (n >= 1000) print at(t), "depart", charger
    if (n % 97 == 0) print at(t), "mute", charger
    if (n % 97 == 20) print at(t), "unmute", "C" (n - 20) % 1000
    print at(t), "arrive", charger, wirings[1 + n % 7 % 4], 6 + n % 5, 16 + n % 17
    t += n < 1000 ? 10 : 30
  }
}' > day

"$PROGRAM" day > out

awk 'function die(why) { print "line " NR ": " why ": " $0; failed = 1; exit 1 }
# Counts the charger, on each phase, at the highest of the commands that it may be obeying.
function recount(charger,    phase, i, number, peak) {
  for (phase = 1; phase <= 3; phase++) {
    peak = 0
    for (i = oldest[charger] + 0; i < sent[charger]; i++) {
      number = numbers[charger, i]
      if ((wiring[number] == "all" || wiring[number] == "L" phase) && amps[number] > peak)
        peak = amps[number]
    }
    load[phase] += peak - held[charger, phase]
    if (peak > held[charger, phase] && excess(phase)) die("L" phase " is overcommitted")
    held[charger, phase] = peak
  }
}
function excess(phase) { return load[phase] > supply[phase] ? load[phase] - supply[phase] : 0 }
BEGIN { split("1500 1400 1600", supply) }
$1 != now {
  now = $1
  for (phase = 1; phase <= 3; phase++)
    if (shown["L" phase] + 0 != excess(phase)) die("the excess shown for L" phase " was wrong")
}
$2 == "supply" { split($4, supply, "/") }
$4 == "over" { shown[$2] = $6; overs++ }
$4 == "within" { shown[$2] = 0 }
$3 == "arrives" { low[$5] = $6; high[$5] = $8; has_charged[$5] = 0 }
$6 == "takes" { low[$4 ":"] = $7; high[$4 ":"] = $9; ranges++ }
$3 == "leaves" { if (!has_charged[$4 ":"]) die("the car never charged"); departures++ }
($2 == "send" || $2 == "repeat") && $6 > 0 && ($6 < low[$5] || $6 > high[$5]) {
  die("the limit is out of range")
}
$2 == "send" {
  if ($6 > 0) has_charged[$5] = 1
  amps[$3] = $6; wiring[$3] = $9
  place[$3] = sent[$5]++; numbers[$5, place[$3]] = $3
  recount($5)
}
$3 == "acknowledges" && NF == 4 { oldest[$2 ":"] = place[$4]; recount($2 ":") }
END { if (!failed && (departures < 2000 || overs < 100 || ranges < 1000)) die("the replay stopped early") }' out
