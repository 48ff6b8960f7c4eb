// What will happen if the player does nothing more. The forecast has no physics of its own: it
// flies a copy of the real flight.
import ./flight { Approach, Flight, TimedBurn, one_tick_later }
import ./orbit
import ./plan { after_due, with_due_fired }
import ./vector { Vector }

pub const horizon: Int = orbit.ticks_per_orbit * 3

pub data Forecast {
  start_tick: Int,
  // The probe's position now, and after each coming tick.
  path: List<Vector>,
  // The moment that matters most: the docking if there is one, or else the best chance of it.
  pass: Approach?,
  will_dock: Bool,
  // Whether the path stops at a docking or the mission's end.
  ends_hop: Bool,
  // The burns that are set for later ticks, whether or not the path gets to them.
  waiting: List<TimedBurn>,
  // The flight just after the last of those that fires, or as it is now if none does.
  after_burns: Flight,
}

// Whether the path gets to a burn that's set for this tick.
pub fn Forecast.reaches(self, tick: Int) -> Bool {
  last_tick = @start_tick + @path.size - 1
  tick < last_tick or (tick == last_tick and not @ends_hop)
}

// The real flight after some ticks. Its engines are off, except that each waiting burn fires at its
// tick, unless that tick brings a docking or the mission's end.
pub spec fn followed(flight: Flight, waiting: [TimedBurn], ticks: Int) -> Flight {
  if ticks <= 0 { return flight }
  before = followed(flight, waiting, ticks - 1)
  drifted = one_tick_later(before)
  if drifted.samples.size > before.samples.size or drifted.ending() is not none { return drifted }
  with_due_fired(drifted, waiting)
}

// Whether flying for up to `ticks` brings this approach, to a fragment that still has its sample.
spec fn is_on_the_way(pass: Approach, flight: Flight, waiting: [TimedBurn], ticks: Int) -> Bool {
  then = followed(flight, waiting, pass.tick - flight.tick)
  flight.tick <= pass.tick <= flight.tick + ticks
    and 0 <= pass.fragment < then.fragments.size
    and not flight.has_sampled(pass.fragment)
    and not then.has_sampled(pass.fragment)
    and identical(pass.probe, then.probe)
    and identical(pass.rock, then.fragments[pass.fragment])
}

// The forecast ends at the horizon, or sooner if the probe docks or the mission ends.
pub fn Forecast.new(flight: Flight, waiting: List<TimedBurn> = []) -> Forecast {
  spec ticks = result.path.size - 1
  claim result.start_tick == flight.tick and 0 <= ticks <= 3 * 1440
  claim every i, point in result.path {
    identical(point, followed(flight, waiting, i).probe.position)
  }

  claim result.will_dock == (followed(flight, waiting, ticks).samples.size > flight.samples.size)
  claim ticks == 3 * 1440
    or result.will_dock
    or followed(flight, waiting, ticks).ending() is not none

  claim result.ends_hop
    == (result.will_dock or followed(flight, waiting, ticks).ending() is not none)
  claim result.waiting == waiting
    and (not waiting.is_empty() or identical(result.after_burns, flight))

  // It never runs on past a docking or the mission's end, where the real probe would stop.
  claim every i in 0..ticks {
    followed(flight, waiting, i).samples.size == flight.samples.size
      and followed(flight, waiting, i).ending() is none
  }

  // The pass of a docking is the very arrival that earns the next sample, at the path's last tick.
  claim if result.will_dock {
    result.pass is some(pass)
      and identical(pass, followed(flight, waiting, ticks).samples[flight.samples.size].arrival)
      and pass.tick == flight.tick + ticks
  }

  // Any other pass is a moment that the probe really has on the way.
  claim if not result.will_dock and result.pass is some(pass) {
    is_on_the_way(pass, flight, waiting, ticks)
  }

  // The pass is within both limits just when it's a docking, so its figures bear out the verdict.
  claim result.will_dock == (result.pass is some(pass) and pass.is_near() and pass.is_slow())

  var future = copy flight, after_burns = flight
  var path: List<Vector> = [flight.probe.position]
  var search = PassSearch {}
  if flight.nearest_unsampled() is some(approach) { search.consider(approach) }
  while path.size <= horizon and not ends_hop(flight, future) {
    invariant 1 <= path.size <= horizon + 1
      and identical(future, followed(flight, waiting, path.size - 1))
    invariant future.tick == flight.tick + path.size - 1
    invariant future.samples.size >= flight.samples.size
      and identical(future.samples[..flight.samples.size], flight.samples[..])
    invariant if search.best is some(best) { is_on_the_way(best, flight, waiting, path.size - 1) }

    future.coast()
    if waiting.any(timed => timed.tick == future.tick) and not ends_hop(flight, future) {
      future = after_due(future, waiting)
      after_burns = future
    }

    path.push(future.probe.position)
    if future.nearest_unsampled() is some(approach) { search.consider(approach) }
  }

  docking = future.samples.get(flight.samples.size)?.arrival
  Forecast {
    start_tick: flight.tick,
    path,
    pass: if docking is none { search.best } else { docking },
    will_dock: docking is not none,
    ends_hop: ends_hop(flight, future),
    waiting,
    after_burns,
  }
}

fn ends_hop(start: Flight, later: Flight) -> Bool {
  later.samples.size > start.samples.size or later.ending() is not none
}

// Looks for the best chance to dock. That's the slowest moment in the first ring that the probe
// crosses, where braking costs least. If it crosses none, it's the nearest miss.
type PassSearch { best: Approach? = none, is_settled: Bool = false }
  claim if @best is some(best) { not (best.is_near() and best.is_slow()) }

fn PassSearch.consider(edit self, next: Approach) {
  // Just after a burn, the probe can be within both limits and yet be over one by the next tick,
  // when it would have docked. That moment wouldn't show what's wrong.
  if @is_settled or (next.is_near() and next.is_slow()) { return }
  best = @best else {
    @best = next
    return
  }

  if not best.is_near() {
    // A closed loop misses by the same distance each time round, and rounding mustn't choose
    // between those. So a later miss has to be nearer by a meter.
    margin = if next.tick == best.tick + 1 or next.is_near() { 0.0 } else { 1.0 }
    if next.distance() < best.distance() - margin { @best = next }
  } else if not next.is_near() {
    @is_settled = true
  } else if next.speed() < best.speed() {
    @best = next
  }
}
