// A flight, with a record of where it has been.
import ./comets { Comet }
import ./flight { Burn, Flight }
import ./vector { Vector }

// The route keeps one position in this many, which is enough for a smooth line.
pub const ticks_per_waypoint = 8

// `leg` is the number of samples that were aboard at the time.
pub data Waypoint { position: Vector, leg: Int }
pub data Firing { position: Vector, leg: Int, tick: Int, burn: Burn }

pub type Mission {
  pub readonly flight: Flight,
  pub readonly route: List<Waypoint>,
  pub readonly firings: List<Firing>,
}
  // Every puff that has left the tank is on record as a firing.
  claim @flight.fuel + @firings.sum(firing => firing.burn.cost()) == @flight.comet.fuel

pub fn Mission.new(comet: Comet) -> Mission {
  flight = Flight(comet)
  Mission { route: [Waypoint { position: flight.probe.position, leg: 0 }], firings: [], flight }
}

// Returns false, and changes nothing, if the burn is empty or the tank can't pay for it.
pub fn Mission.fire(edit self, burn: Burn) -> Bool {
  claim result == (0 < burn.cost() <= old @flight.fuel)
  claim result or identical(self, old self)

  // So the forecast of a plan is the forecast that the probe gets once the plan is fired.
  claim identical(@flight, (old @flight).after(burn))

  here = @waypoint()
  if burn.cost() == 0 or not @flight.fire(burn) { return false }
  @firings.push(Firing { position: here.position, leg: here.leg, tick: @flight.tick, burn })
  @route.push(here)
  true
}

pub fn Mission.coast(edit self) {
  claim @flight.fuel == old @flight.fuel
  claim identical(@flight, flight.one_tick_later(old @flight))

  leg = @flight.samples.size
  @flight.coast()

  if @flight.samples.get(leg) is some(sample) {
    // The leg ends with the probe being reeled in, and the next one begins on the fragment.
    @route.push(Waypoint { position: sample.arrival.probe.position, leg })
    @route.push(Waypoint { position: @flight.probe.position, leg })
    @route.push(@waypoint())
  } else if @flight.tick % ticks_per_waypoint == 0 {
    @route.push(@waypoint())
  }
}

fn Mission.waypoint(self) -> Waypoint {
  Waypoint { position: @flight.probe.position, leg: @flight.samples.size }
}

// The route of one leg. The leg that's under way runs right up to the probe.
pub fn Mission.path_of(self, leg: Int) -> List<Vector> {
  var path = @route.filter(point => point.leg == leg).map(point => point.position)
  if leg == @flight.samples.size { path.push(@flight.probe.position) }
  path
}
