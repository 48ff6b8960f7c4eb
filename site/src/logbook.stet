// A flight, told one hop at a time.
import ./flight { Flight }

// `to` is the fragment that it ends on, or none for a last hop that ends in open space.
pub data Hop { puffs: Int, ticks: Int, to: Int? }

spec fn is_hop_to(i: Int, hop: Hop, flight: Flight) -> Bool {
  require 0 <= i < flight.samples.size

  end = flight.samples[i]
  start_fuel = if i == 0 { flight.comet.fuel } else { flight.samples[i - 1].fuel }
  start_tick = if i == 0 { 0 } else { flight.samples[i - 1].arrival.tick }
  hop.to == end.arrival.fragment
    and hop.puffs == start_fuel - end.fuel
    and hop.ticks == end.arrival.tick - start_tick
}

pub fn hops(flight: Flight) -> List<Hop> {
  claim result.sum(hop => hop.puffs) == flight.fuel_used()
  claim result.sum(hop => hop.ticks) == flight.tick
  claim every hop in result { hop.puffs >= 0 and hop.ticks >= 0 }

  // Each sample has its hop, in order, with what was used since the one before. Only a last hop can
  // lack a sample, and that ends wherever the probe is.
  claim flight.samples.size <= result.size <= flight.samples.size + 1
  claim every i, hop in result {
    if i < flight.samples.size { is_hop_to(i, hop, flight) } else { hop.to == flight.docked_at() }
  }

  var found = List<Hop>(), fuel: Int = flight.comet.fuel, tick = 0
  for i, sample in flight.samples {
    invariant found.sum(hop => hop.puffs) == flight.comet.fuel - fuel
    invariant found.sum(hop => hop.ticks) == tick
    invariant found.size == i
    invariant fuel == if i == 0 { flight.comet.fuel } else { flight.samples[i - 1].fuel }
    invariant tick == if i == 0 { 0 } else { flight.samples[i - 1].arrival.tick }

    found.push(Hop {
      puffs: fuel - sample.fuel,
      ticks: sample.arrival.tick - tick,
      to: sample.arrival.fragment,
    })

    (fuel, tick) = (sample.fuel, sample.arrival.tick)
  }

  if fuel != flight.fuel or tick != flight.tick {
    found.push(Hop { puffs: fuel - flight.fuel, ticks: flight.tick - tick, to: flight.docked_at() })
  }

  found
}
