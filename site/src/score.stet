// How a flight is judged.
import ./flight { Flight, complete_means_every_fragment }

pub table Medal | title: Str {
  gold          | "Gold pearl"
  silver        | "Silver pearl"
  bronze        | "Bronze pearl"
}

// The fuel that's left, scaled by the share of the samples that were collected.
pub fn fuel_score(flight: Flight) -> Int {
  spec pieces = flight.fragments.size
  claim result * pieces <= flight.fuel * flight.samples.size < (result + 1) * pieces
  claim if flight.ending() == :complete { result == flight.fuel }

  // Staying at home with a full tank earns nothing, and no score is more than the fuel that's left.
  claim if flight.samples.is_empty() { result == 0 }
  claim 0 <= result <= flight.fuel

  proof complete_means_every_fragment(flight)
  flight.fuel * flight.samples.size / flight.fragments.size
}

// The medal for a complete mission that used this much fuel.
pub fn medal_for(fuel_used: Int, par: Int) -> Medal {
  if fuel_used <= par { :gold } else if fuel_used <= 2 * par { :silver } else { :bronze }
}

pub fn medal(flight: Flight) -> Medal? {
  spec used = flight.comet.fuel - flight.fuel
  claim (result is not none) == (flight.ending() == :complete)
  claim if result is some(won) {
    (won == :gold) == (used <= flight.comet.par)
      and (won == :bronze) == (used > 2 * flight.comet.par)
  }

  if flight.ending() == :complete { medal_for(flight.fuel_used(), flight.comet.par) } else { none }
}
