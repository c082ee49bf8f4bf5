// Currents, phases and cars: the figures that the rest of the library works with.

pub type Amps = Int where it >= 0
pub type Phase = l1 | l2 | l3

// The phases that a car draws from. A three-phase car draws the same current from each.
pub type Wiring = l1 | l2 | l3 | three_phase

pub table Wiring.has(self, phase: Phase) -> Bool {
  :three_phase | _   => true
  :l1          | :l1 => true
  :l2          | :l2 => true
  :l3          | :l3 => true
  _            | _   => false
}

// What a limit of `amps` puts on each phase.
pub fn Wiring.load(self, amps: Amps) -> Currents {
  claim every phase: Phase {
    result.on(phase) == if @has(phase) { amps } else { 0 }
  }

  match self {
    :l1 => Currents { l1: amps }
    :l2 => Currents { l2: amps }
    :l3 => Currents { l3: amps }
    :three_phase => Currents { l1: amps, l2: amps, l3: amps }
  }
}

pub data Car { wiring: Wiring, minimum: Amps, maximum: Amps } where 1 <= minimum <= maximum

// Whether it's a limit that this car may be sent: nothing, or something that it can use.
pub fn Car.accepts(self, amps: Amps) -> Bool { amps == 0 or @minimum <= amps <= @maximum }

// A current for each phase, such as a supply's limits or the room that's left under them.
pub data Currents { l1: Amps = 0, l2: Amps = 0, l3: Amps = 0 }

pub fn Currents.on(self, phase: Phase) -> Amps {
  match phase {
    :l1 => @l1
    :l2 => @l2
    :l3 => @l3
  }
}

// The most that a car with this wiring could draw, which its tightest phase decides.
pub fn Currents.room_for(self, wiring: Wiring) -> Amps {
  match wiring {
    :l1 => @l1
    :l2 => @l2
    :l3 => @l3
    :three_phase => min(@l1, min(@l2, @l3))
  }
}

pub fn Currents.fits_in(self, room: Currents) -> Bool {
  @l1 <= room.l1 and @l2 <= room.l2 and @l3 <= room.l3
}

// The same, but only on the phases of this wiring.
pub fn Currents.fits_on(self, wiring: Wiring, room: Currents) -> Bool {
  match wiring {
    :l1 => @l1 <= room.l1
    :l2 => @l2 <= room.l2
    :l3 => @l3 <= room.l3
    :three_phase => @fits_in(room)
  }
}

// Whether there's a phase on which both are above 0.
pub fn Currents.overlaps(self, other: Currents) -> Bool {
  min(@l1, other.l1) > 0 or min(@l2, other.l2) > 0 or min(@l3, other.l3) > 0
}

pub fn Currents.minus(self, other: Currents) -> Currents {
  require other.fits_in(self)

  Currents { l1: @l1 - other.l1, l2: @l2 - other.l2, l3: @l3 - other.l3 }
}

pub fn Currents.plus(self, other: Currents) -> Currents {
  Currents { l1: @l1 + other.l1, l2: @l2 + other.l2, l3: @l3 + other.l3 }
}

// How far each phase is above `other`, which is 0 where it's not above it.
pub fn Currents.above(self, other: Currents) -> Currents {
  Currents { l1: max(@l1 - other.l1, 0), l2: max(@l2 - other.l2, 0), l3: max(@l3 - other.l3, 0) }
}

pub fn Currents.highest(self, other: Currents) -> Currents {
  Currents { l1: max(@l1, other.l1), l2: max(@l2, other.l2), l3: max(@l3, other.l3) }
}
