// Keeps alike cars level with each other, however the supply moves.
//
// Taking turns in order isn't enough for that, since dips can fall in step with the order. So each
// car has a lead, which is how much longer it has charged than the others of its kind, and those
// with the least get the kind's best places in the line.
import ./bay { Bay }
import ./current { Amps, Car, Wiring }

// Cars of one kind are alike: wherever one would fit, so would another.
data Kind { wiring: Wiring, minimum: Amps }

fn Kind.new(car: Car) -> Kind { Kind { wiring: car.wiring, minimum: car.minimum } }

// Alike cars trade places, so that the smallest leads come first. Each place keeps its kind and its
// tally, so to a car of another kind, nothing has changed.
pub fn trade_places(edit line: List<Bay>, turn: Duration) {
  tallies = line.map(bay => bay.tally)
  for kind in Set.of(line.filter_map(kind_of)).keys() { sort_kind(edit line, kind, turn) }
  for place, edit bay in line { bay.set_tally(tallies[place]) }
}

// A silent charger can't be started or paused, so its car isn't compared with any other.
fn kind_of(bay: Bay) -> Kind? {
  if bay.is_silent { none } else { Kind(try bay.car) }
}

fn sort_kind(edit line: List<Bay>, kind: Kind, turn: Duration) {
  sorted = line.filter(bay => kind_of(bay) == kind).sorted_by(bay => fifths(bay.lead, turn))
  var next = 0
  for place in 0..line.size {
    if kind_of(line[place]) == kind {
      line[place] = sorted[next]
      next += 1
    }
  }
}

// A lead in fifths of a turn, to the nearest. Otherwise a car would lose its place for a minute at
// the end of a turn, or have two turns in a row for the seconds that a handover takes. A car that
// has only just arrived comes last.
fn fifths(lead: Duration?, turn: Duration) -> Int {
  time = lead else return Int.max_value()
  fifth = max(turn.micros() / 5, 1)
  (time.micros() + fifth / 2) / fifth
}

data Spread { least: Duration, most: Duration }

// Measures each lead afresh, from the least of its kind. An arrival starts level with the most.
//
// Prompt chargers never build a lead of a turn and a quarter. Any more than that is forgotten,
// since making it up would itself favor one car for hours.
pub fn measure_leads(edit line: List<Bay>, turn: Duration) {
  var spreads = Map<Kind, Spread>()
  for bay in line {
    if kind_of(bay) is some(kind) and bay.lead is some(lead) {
      edit spread = spreads.get_or_insert(kind, Spread { least: lead, most: lead })
      spread = Spread { least: min(spread.least, lead), most: max(spread.most, lead) }
    }
  }

  for edit bay in line {
    car = bay.car else continue
    spread = spreads.get(Kind(car)) else Spread { least: 0s, most: 0s }
    lead = (bay.lead else spread.most) - spread.least
    bay.set_lead(lead.clamp(0s, turn + turn / 4))
  }
}
