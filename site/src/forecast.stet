// What will happen if the engines stay off. The forecast has no physics of its own: it flies a copy
// of the real flight.
import ./flight { Approach, Flight, one_tick_later }
import ./orbit
import ./vector { Vector }

pub const horizon: Int = orbit.ticks_per_orbit * 3

pub data Forecast {
  start_tick: Int,
  // The probe's position now, and after each coming tick.
  path: List<Vector>,
  // The moment that matters most: the docking if there is one, or else the best chance of it.
  pass: Approach?,
  will_dock: Bool,
}

// The real flight, after some ticks with its engines off.
pub spec fn coasted(flight: Flight, ticks: Int) -> Flight {
  if ticks <= 0 { flight } else { one_tick_later(coasted(flight, ticks - 1)) }
}

// Whether coasting for up to `ticks` brings this approach, to a fragment that still has its sample.
spec fn is_on_the_way(pass: Approach, flight: Flight, ticks: Int) -> Bool {
  then = coasted(flight, pass.tick - flight.tick)
  flight.tick <= pass.tick <= flight.tick + ticks
    and 0 <= pass.fragment < then.fragments.size
    and not flight.has_sampled(pass.fragment)
    and not then.has_sampled(pass.fragment)
    and identical(pass.probe, then.probe)
    and identical(pass.rock, then.fragments[pass.fragment])
}

// The forecast ends at the horizon, or sooner if the probe docks or the mission ends.
pub fn Forecast.new(flight: Flight) -> Forecast {
  spec ticks = result.path.size - 1
  claim result.start_tick == flight.tick and 0 <= ticks <= horizon
  claim every i, point in result.path { identical(point, coasted(flight, i).probe.position) }
  claim result.will_dock == (coasted(flight, ticks).samples.size > flight.samples.size)
  claim ticks == horizon or result.will_dock or coasted(flight, ticks).ending() is not none

  // It never runs on past a docking or the mission's end, where the real probe would stop.
  claim every i in 0..ticks {
    coasted(flight, i).samples.size == flight.samples.size and coasted(flight, i).ending() is none
  }

  // The pass of a docking is the very arrival that earns the next sample, at the path's last tick.
  claim if result.will_dock {
    result.pass is some(pass)
      and identical(pass, coasted(flight, ticks).samples[flight.samples.size].arrival)
      and pass.tick == flight.tick + ticks
  }

  // Any other pass is a moment that the probe really has on the way.
  claim if not result.will_dock and result.pass is some(pass) { is_on_the_way(pass, flight, ticks) }

  // The pass is within both limits just when it's a docking, so its figures bear out the verdict.
  claim result.will_dock == (result.pass is some(pass) and pass.is_near() and pass.is_slow())

  var future = copy flight
  var path: List<Vector> = [flight.probe.position]
  var search = PassSearch {}
  if flight.nearest_unsampled() is some(approach) { search.consider(approach) }
  while path.size <= horizon
      and future.samples.size == flight.samples.size
      and future.ending() is none {
    invariant 1 <= path.size <= horizon + 1 and identical(future, coasted(flight, path.size - 1))
    invariant future.tick == flight.tick + path.size - 1
    invariant if search.best is some(best) { is_on_the_way(best, flight, path.size - 1) }

    future.coast()
    path.push(future.probe.position)
    if future.nearest_unsampled() is some(approach) { search.consider(approach) }
  }

  docking = future.samples.get(flight.samples.size)?.arrival
  Forecast {
    start_tick: flight.tick,
    path,
    pass: if docking is none { search.best } else { docking },
    will_dock: docking is not none,
  }
}

// Looks for the best chance to dock. That's the slowest moment in the first ring that the probe
// crosses, where braking costs least. If it crosses none, it's the nearest miss.
type PassSearch { best: Approach? = none, is_settled: Bool = false }
  claim if @best is some(best) { not (best.is_near() and best.is_slow()) }

fn PassSearch.consider(edit self, next: Approach) {
  // Just after a burn, the probe can be within both limits and yet be over one by the next tick,
  // when it would have docked. That moment wouldn't show what's wrong.
  if @is_settled or (next.is_near() and next.is_slow()) { return }
  best = @best else {
    @best = next
    return
  }

  if not best.is_near() {
    // A closed loop misses by the same distance each time round, and rounding mustn't choose
    // between those. So a later miss has to be nearer by a meter.
    margin = if next.tick == best.tick + 1 or next.is_near() { 0.0 } else { 1.0 }
    if next.distance() < best.distance() - margin { @best = next }
  } else if not next.is_near() {
    @is_settled = true
  } else if next.speed() < best.speed() {
    @best = next
  }
}
