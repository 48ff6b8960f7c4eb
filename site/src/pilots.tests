// Ways for the tests to fly.
import ./comets { Comet }
import ./flight { Burn, Flight }
import ./mission { Mission }
import ./plan { TimedBurn }

pub fn burn(tick: Int, ahead: Int, up: Int = 0) -> TimedBurn { TimedBurn { tick, ahead, up } }

// The flight just after a first burn, which is fired at the launch.
pub fn launched(ahead: Int, up: Int = 0, comet: Comet = :seed_pearls) -> Flight {
  var flight = Flight(comet)
  expect flight.fire(Burn { ahead, up })
  flight
}

// The flight this many ticks later, with its engines off.
pub fn coasted(take flight: Flight, ticks: Int) -> Flight {
  for _ in 0..ticks { flight.coast() }
  flight
}

// The flight at its next sample or its end, with its engines off.
pub fn at_end_of_hop(take flight: Flight) -> Flight {
  samples = flight.samples.size
  while flight.samples.size == samples and flight.ending() is none { flight.coast() }
  flight
}

// Fires each (tick, ahead, up) in turn, and then coasts until the next sample or the end.
pub fn fly(comet: Comet, burns: [(Int, Int, Int)]) -> Mission {
  var mission = Mission(comet)
  for (tick, ahead, up) in burns {
    while mission.flight.tick < tick { mission.coast() }
    expect mission.fire(Burn { ahead, up })
  }

  samples = mission.flight.samples.size
  while mission.flight.samples.size == samples and mission.flight.ending() is none {
    mission.coast()
  }

  mission
}

// The most frugal flights that a search found.
pub fn frugal_flight(comet: Comet) -> Mission {
  burns: List<(Int, Int, Int)> = match comet {
    :seed_pearls => [(0, -2, 0), (2600, -3, -4), (5128, 0, -1), (5129, -5, 0), (6431, 0, -1)]
    :necklace => [
      (0, -5, 0), (1302, 0, -1), (1303, -4, 0), (4030, -5, 0), (5332, 0, -1), (5333, -4, -1),
      (8034, -2, 0),
    ]
    :loose_strand => [
      (480, -2, 0), (3960, -7, 0), (6360, -8, 0), (7440, -2, 0), (10_612, 0, -1), (11_760, -4, 0),
      (13_800, -8, -2), (14_749, -7, -1),
    ]
  }

  fly(comet, burns)
}
