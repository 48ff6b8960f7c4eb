// A flight, with a record of where it has been.
import ./comets { Comet }
import ./flight { Burn, Flight, Sample, TimedBurn, puffs_in }
import ./vector { Vector }

// The route keeps one position in this many, which is enough for a smooth line.
pub const ticks_per_waypoint = 8

// `leg` is the number of samples that were aboard at the time.
pub data Waypoint { position: Vector, leg: Int, tick: Int }
pub data Firing { position: Vector, leg: Int, timed: TimedBurn }

pub type Mission {
  pub readonly flight: Flight,
  pub readonly route: List<Waypoint>,
  pub readonly firings: List<Firing>,
}
  // Every puff that has left the tank is on record as a firing.
  claim @flight.fuel + @firings.sum(firing => firing.timed.ahead.abs() + firing.timed.up.abs())
    == @flight.comet.fuel
  // No burn is on record before its time, or out of order.
  claim every firing in @firings { firing.timed.tick <= @flight.tick }
  claim every later in 0..@firings.size {
    every earlier in 0..later { @firings[earlier].timed.tick <= @firings[later].timed.tick }
  }
  // The route is in order, skips no leg, and never goes more than eight ticks without a waypoint.
  claim every i in 1..@route.size {
    0 <= @route[i].tick - @route[i - 1].tick <= 8 and 0 <= @route[i].leg - @route[i - 1].leg <= 1
  }
  claim @route.last() is some(latest)
    and latest.leg == @flight.samples.size
    and 0 <= @flight.tick - latest.tick <= @flight.tick % 8
  // The route is never rewritten, and all that's added to it is where the probe is at that moment.
  claim every method {
    @route.size >= old @route.size
      and identical(@route[..old @route.size], old @route[..])
      and every i in old @route.size..@route.size { is_at(@route[i], @flight) }
  }

// At the tick of a docking, the probe is first where it arrived and then on the fragment, and both
// of those can belong to the leg that's ending.
spec fn is_at(point: Waypoint, flight: Flight) -> Bool {
  if point.tick != flight.tick { return false }
  is_at_probe = identical(point.position, flight.probe.position)
  if point.leg == flight.samples.size { return is_at_probe }

  arrival = flight.samples.last()?.arrival else return false
  point.leg == flight.samples.size - 1
    and arrival.tick == flight.tick
    and (is_at_probe or identical(point.position, arrival.probe.position))
}

pub fn Mission.new(comet: Comet) -> Mission {
  claim identical(result.flight, Flight(comet)) and result.firings.is_empty()
  claim result.route.size == 1 and is_at(result.route[0], result.flight)

  flight = Flight(comet)
  Mission { route: [waypoint(flight)], firings: [], flight }
}

// Returns false, and changes nothing, if the burn is empty or the tank can't pay for it.
pub fn Mission.fire(edit self, burn: Burn) -> Bool {
  claim result == (0 < burn.cost() <= old @flight.fuel)
  claim result or identical(self, old self)

  // So the forecast of a plan is the forecast that the probe gets once the plan is fired.
  claim identical(@flight, (old @flight).after(burn))

  // The burn goes on record with the place and the time at which it was fired.
  claim if result {
    (position, leg) = (@flight.probe.position, @flight.samples.size)
    timed = TimedBurn { tick: @flight.tick, ahead: burn.ahead, up: burn.up }
    identical(@firings, old @firings + [Firing { position, leg, timed }])
  }

  here = waypoint(@flight)
  if burn.cost() == 0 or not @flight.fire(burn) { return false }
  @firings.push(Firing { position: here.position, leg: here.leg, timed: burn.at(here.tick) })
  @route.push(here)
  true
}

pub fn Mission.coast(edit self) {
  claim @flight.fuel == old @flight.fuel
  claim identical(@flight, flight.one_tick_later(old @flight))
  claim identical(@firings, old @firings)

  // A docking adds the arrival, then the fragment, and then the fragment again for the next leg.
  claim if @flight.samples.get(old @flight.samples.size) is some(Sample { arrival, .. }) {
    (from, to) = (arrival.probe.position, arrival.rock.position)
    (leg, tick) = (old @flight.samples.size, arrival.tick)
    identical(
      @route,
      old @route + [
        Waypoint { position: from, leg, tick },
        Waypoint { position: to, leg, tick },
        Waypoint { position: to, leg: leg + 1, tick },
      ],
    )
  }

  leg = @flight.samples.size
  @flight.coast()

  if @flight.samples.get(leg) is some(sample) {
    // The leg ends with the probe being reeled in, and the next one begins on the fragment.
    @route.push(Waypoint { position: sample.arrival.probe.position, leg, tick: @flight.tick })
    @route.push(Waypoint { position: @flight.probe.position, leg, tick: @flight.tick })
    @route.push(waypoint(@flight))
  } else if @flight.tick % ticks_per_waypoint == 0 {
    @route.push(waypoint(@flight))
  }
}

fn waypoint(flight: Flight) -> Waypoint {
  Waypoint { position: flight.probe.position, leg: flight.samples.size, tick: flight.tick }
}

// The route of one leg. The leg that's under way runs right up to the probe.
pub fn Mission.path_of(self, leg: Int) -> List<Vector> {
  spec points = @route.filter(point => point.leg == leg)
  spec is_under_way = leg == @flight.samples.size
  claim result.size == points.size + (if is_under_way { 1 } else { 0 })
  claim every i, point in points { identical(result[i], point.position) }
  claim if is_under_way { identical(result[points.size], @flight.probe.position) }

  var path = @route.filter(point => point.leg == leg).map(point => point.position)
  if leg == @flight.samples.size { path.push(@flight.probe.position) }
  path
}

// Every burn that has been fired, in order.
pub fn burns_of(mission: Mission) -> List<TimedBurn> {
  claim result.sum(puffs_in) == mission.flight.comet.fuel - mission.flight.fuel

  mission.firings.map(firing => firing.timed)
}

// The mission that these burns give by this tick, and the place that its retry goes back to.
pub spec fn flown(comet: Comet, burns: [TimedBurn], tick: Int) -> (Mission, Mission) {
  decreases burns.size + max(tick, 0)

  if burns.last() is some(last) and last.tick >= tick {
    (before, checkpoint) = flown(comet, burns[..burns.size - 1], tick)
    return (fired(before, Burn { ahead: last.ahead, up: last.up }), checkpoint)
  }

  if tick <= 0 { return (Mission(comet), Mission(comet)) }
  (before, checkpoint) = flown(comet, burns, tick - 1)
  after = coasted(before)
  has_docked = after.flight.samples.size > before.flight.samples.size
  (after, if has_docked and after.flight.ending() is none { after } else { checkpoint })
}

// These two are for claims, which can't call a method that edits.
fn fired(take mission: Mission, burn: Burn) -> Mission {
  _ = mission.fire(burn)
  mission
}

fn coasted(take mission: Mission) -> Mission {
  mission.coast()
  mission
}
