// A flight, told one hop at a time.
import ./flight { Flight }

// `to` is the fragment that it reached, or none for a last hop that never docked.
pub data Hop { puffs: Int, ticks: Int, to: Int? }

pub fn hops(flight: Flight) -> List<Hop> {
  claim result.sum(hop => hop.puffs) == flight.fuel_used()
  claim result.sum(hop => hop.ticks) == flight.tick

  var found = List<Hop>(), fuel: Int = flight.comet.fuel, tick = 0
  for sample in flight.samples {
    invariant found.sum(hop => hop.puffs) == flight.comet.fuel - fuel
    invariant found.sum(hop => hop.ticks) == tick

    found.push(Hop {
      puffs: fuel - sample.fuel,
      ticks: sample.arrival.tick - tick,
      to: sample.arrival.fragment,
    })

    (fuel, tick) = (sample.fuel, sample.arrival.tick)
  }

  if fuel != flight.fuel or tick != flight.tick {
    found.push(Hop { puffs: fuel - flight.fuel, ticks: flight.tick - tick, to: none })
  }

  found
}
