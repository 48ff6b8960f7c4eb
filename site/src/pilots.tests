// Ways for the tests to fly.
import ./comets { Comet }
import ./flight { Burn, Flight, TimedBurn }
import ./mission { Mission }

pub fn burn(tick: Int, ahead: Int, up: Int = 0) -> TimedBurn { TimedBurn { tick, ahead, up } }

// The flight just after a first burn, which is fired at the launch.
pub fn launched(ahead: Int, up: Int = 0, comet: Comet = :seed_pearls) -> Flight {
  var flight = Flight(comet)
  expect flight.fire(Burn { ahead, up })
  flight
}

// The flight this many ticks later, with its engines off.
pub fn coasted(take flight: Flight, ticks: Int) -> Flight {
  for _ in 0..ticks { flight.coast() }
  flight
}

// The flight at its next sample or its end, with its engines off.
pub fn at_end_of_hop(take flight: Flight) -> Flight {
  samples = flight.samples.size
  while flight.samples.size == samples and flight.ending() is none { flight.coast() }
  flight
}

// Fires each burn at its tick, and then coasts until the next sample or the end.
pub fn fly(comet: Comet, burns: [TimedBurn]) -> Mission {
  var mission = Mission(comet)
  for timed in burns {
    while mission.flight.tick < timed.tick { mission.coast() }
    expect mission.fire(timed.burn())
  }

  samples = mission.flight.samples.size
  while mission.flight.samples.size == samples and mission.flight.ending() is none {
    mission.coast()
  }

  mission
}

// The most frugal flights that a search found.
pub fn frugal_flight(comet: Comet) -> Mission {
  burns: List<TimedBurn> = match comet {
    :seed_pearls => [
      burn(0, -2),
      burn(2600, -3, up: -4),
      burn(5128, 0, up: -1),
      burn(5129, -5),
      burn(6431, 0, up: -1),
    ]
    :necklace => [
      burn(0, -5),
      burn(1302, 0, up: -1),
      burn(1303, -4),
      burn(4030, -5),
      burn(5332, 0, up: -1),
      burn(5333, -4, up: -1),
      burn(8034, -2),
    ]
    :loose_strand => [
      burn(480, -2),
      burn(3960, -7),
      burn(6360, -8),
      burn(7440, -2),
      burn(10_612, 0, up: -1),
      burn(11_760, -4),
      burn(13_800, -8, up: -2),
      burn(14_749, -7, up: -1),
    ]
  }

  fly(comet, burns)
}
