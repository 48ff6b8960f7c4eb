// The best complete mission to each comet.
import json { Json }
import ./comets { Comet }
import ./flight { Flight }

// The fewest puffs that have been used, by the comet's name.
pub data Bests { puffs: Map<Text, Int> = Map() }
pub Bests is Json

// What's saved may have been edited, so a count that no mission could have used is ignored. It's
// done here and not by a `where`, which would throw away the other comets' scores with it.
pub fn Bests.of(self, comet: Comet) -> Int? {
  claim if result is some(puffs) { 0 <= puffs <= comet.fuel and @puffs.get(comet.name) == puffs }
  claim if @puffs.get(comet.name) is some(puffs) and 0 <= puffs <= comet.fuel { result == puffs }

  puffs = try @puffs.get(comet.name)
  if 0 <= puffs <= comet.fuel { puffs } else { none }
}

// The better of this best and the other's, or the only one that there is.
pub fn Bests.best_with(self, other: Bests, comet: Comet) -> Int? {
  claim result == @of(comet) or result == other.of(comet)
  claim if @of(comet) is some(puffs) { result is some(best) and best <= puffs }
  claim if other.of(comet) is some(puffs) { result is some(best) and best <= puffs }

  mine = @of(comet) else return other.of(comet)
  min(mine, other.of(comet) else mine)
}

// Returns whether the flight was a new best. It has to beat the `older` bests too, which are kept
// elsewhere.
pub fn Bests.enter(edit self, flight: Flight, older: Bests = Bests {}) -> Bool {
  spec used = flight.comet.fuel - flight.fuel
  spec has_as_good_here = (old self).of(flight.comet) is some(best) and best <= used
  spec has_as_good_in_older = older.of(flight.comet) is some(best) and best <= used
  claim result
    == (flight.ending() == :complete and not has_as_good_here and not has_as_good_in_older)
  claim if result { @of(flight.comet) == used } else { identical(self, old self) }

  // No best is ever lost or made worse, and nothing that's saved under another name is touched.
  claim every comet: Comet {
    if (old self).of(comet) is some(best) { @of(comet) is some(now) and now <= best }
  }

  claim every name: Text {
    name == flight.comet.name or @puffs.get(name) == old @puffs.get(name)
  }

  if flight.ending() != :complete { return false }
  if @best_with(older, flight.comet) is some(best) and best <= flight.fuel_used() { return false }
  @puffs[flight.comet.name] = flight.fuel_used()
  true
}
