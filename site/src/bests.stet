// The best complete mission to each comet.
import json { Json }
import ./comets { Comet }
import ./flight { Flight }

// The fewest puffs that have been used, by the comet's name.
pub data Bests { puffs: Map<Text, Int> = Map() }
pub Bests is Json

pub fn Bests.of(self, comet: Comet) -> Int? { @puffs.get(comet.name) }

// Returns whether the flight was a new best.
pub fn Bests.enter(edit self, flight: Flight) -> Bool {
  claim result or identical(self, old self)
  claim if result {
    flight.ending() == :complete and @of(flight.comet) == flight.fuel_used()
  }

  // No best is ever lost or made worse.
  claim every name, puffs in old @puffs { @puffs.get(name) is some(now) and now <= puffs }

  if flight.ending() != :complete { return false }
  if @of(flight.comet) is some(best) and best <= flight.fuel_used() { return false }
  @puffs[flight.comet.name] = flight.fuel_used()
  true
}
