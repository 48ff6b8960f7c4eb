// The rules of a flight. Only `fire` spends fuel, and only `coast` passes time or awards a sample.
import ./comets { Comet }
import ./orbit { Body }
import ./vector { Vector }

// To dock, the probe has to be this near to a fragment, and this slow beside it.
pub const docking_distance = 300.0
pub const docking_speed = 0.05

// Rounding builds up as a body drifts, and can put an arrival that's exactly at a limit just over
// it. So each limit has a leeway of half a millionth: of a meter, and of a centimeter a second.
const distance_leeway = 0.000_000_5
const speed_leeway = 0.000_000_005

// Whatever judges a figure against a limit asks these, so that the rules and the page agree.
pub fn is_near_enough(distance: F64) -> Bool { distance <= docking_distance + distance_leeway }
pub fn is_slow_enough(speed: F64) -> Bool { speed <= docking_speed + speed_leeway }

// A puff is one unit of fuel, and changes the probe's speed by this much.
pub const puff_speed = 0.01

// Contact is lost at this distance from the middle fragment.
pub const radio_range = 30_000.0

// A number of puffs along each axis. The negative directions are backward, and toward the planet.
pub data Burn { ahead: Int = 0, up: Int = 0 }

pub fn Burn.cost(self) -> Int { @ahead.abs() + @up.abs() }

pub fn Burn.plus(self, other: Burn) -> Burn {
  Burn { ahead: @ahead + other.ahead, up: @up + other.up }
}

pub fn Burn.push(self) -> Vector { Vector { x: F64(@ahead), y: F64(@up) } * puff_speed }

// A burn at a tick, whether it's planned, fired or kept. It has to stay flat, and not hold a Burn,
// since the missions in players' browsers are stored with just these fields.
pub data TimedBurn { tick: Int, ahead: Int, up: Int }

pub fn Burn.at(self, tick: Int) -> TimedBurn { TimedBurn { tick, ahead: @ahead, up: @up } }
pub fn TimedBurn.burn(self) -> Burn { Burn { ahead: @ahead, up: @up } }

pub spec fn puffs_in(timed: TimedBurn) -> Int { timed.ahead.abs() + timed.up.abs() }

// How the probe stands toward one fragment at one moment.
pub data Approach { tick: Int, fragment: Int, probe: Body, rock: Body }

pub fn Approach.offset(self) -> Vector { @probe.position - @rock.position }
pub fn Approach.relative_velocity(self) -> Vector { @probe.velocity - @rock.velocity }
pub fn Approach.distance(self) -> F64 { @offset().length() }
pub fn Approach.speed(self) -> F64 { @relative_velocity().length() }
pub fn Approach.is_near(self) -> Bool { is_near_enough(@distance()) }
pub fn Approach.is_slow(self) -> Bool { is_slow_enough(@speed()) }

// The rule for docking, spelled out with its own figures so that a slip above can't change it.
spec fn is_gentle(probe: Body, rock: Body) -> Bool {
  (x, y) = (probe.position.x - rock.position.x, probe.position.y - rock.position.y)
  (vx, vy) = (probe.velocity.x - rock.velocity.x, probe.velocity.y - rock.velocity.y)
  (x * x + y * y).sqrt() <= 300.0 + 5e-7 and (vx * vx + vy * vy).sqrt() <= 0.05 + 5e-9
}

// The rule for a burn, also with its own figure: each puff adds 1 cm/s along its axis.
pub spec fn pushed(velocity: Vector, burn: Burn) -> Vector {
  Vector { x: velocity.x + F64(burn.ahead) * 0.01, y: velocity.y + F64(burn.up) * 0.01 }
}

// A sample, with the approach that earned it and the fuel that was left then.
pub data Sample { arrival: Approach, fuel: Int }

pub type Ending = complete | out_of_time | out_of_range

pub type Flight {
  pub readonly comet: Comet,
  pub readonly tick: Int,
  pub readonly probe: Body,
  pub readonly fragments: List<Body>,
  pub readonly fuel: Int,
  pub readonly samples: List<Sample>,
}
  claim 0 <= @fuel <= @comet.fuel and @tick >= 0
  claim @fragments.size == @comet.fragments().size
  // Every sample came from a real fragment, by a gentle approach.
  claim every sample in @samples { 0 <= sample.arrival.fragment < @fragments.size }
  claim every sample in @samples { is_gentle(sample.arrival.probe, sample.arrival.rock) }
  // No fragment gives two samples.
  claim every later in 0..@samples.size {
    every earlier in 0..later {
      @samples[earlier].arrival.fragment != @samples[later].arrival.fragment
    }
  }
  // The samples are in the order that they were taken, and the tank never refills between them.
  claim every sample in @samples {
    0 < sample.arrival.tick <= @tick and @fuel <= sample.fuel <= @comet.fuel
  }
  claim every i in 1..@samples.size {
    @samples[i - 1].arrival.tick < @samples[i].arrival.tick
      and @samples[i - 1].fuel >= @samples[i].fuel
  }
  // A docked probe rides on its fragment until its next puff.
  claim if @samples.last() is some(latest) and latest.fuel == @fuel {
    identical(@probe, @fragments[latest.arrival.fragment])
  }
  // These cover any method that's added later.
  claim every method except [fire] { @fuel == old @fuel }
  claim every method except [coast] { @tick == old @tick and identical(@samples, old @samples) }
  // Nothing moves or steers the probe for free, apart from the passing of time.
  claim every method except [coast] { @fuel < old @fuel or identical(self, old self) }
  claim every method except [coast] { identical(@probe.position, old @probe.position) }

pub fn Flight.new(comet: Comet) -> Flight {
  claim result.comet == comet and result.fuel == comet.fuel
  claim result.tick == 0 and result.samples.is_empty()
  claim identical(result.probe, comet.launch_point())
  claim identical(result.fragments, comet.fragments())

  Flight {
    comet,
    tick: 0,
    probe: comet.launch_point(),
    fragments: comet.fragments(),
    fuel: comet.fuel,
    samples: [],
  }
}

pub fn Flight.has_sampled(self, fragment: Int) -> Bool {
  // The rule for docking asks this too, so a slip here would otherwise change both.
  claim result == any sample in @samples { sample.arrival.fragment == fragment }

  @samples.any(sample => sample.arrival.fragment == fragment)
}

pub fn Flight.fuel_used(self) -> Int { @comet.fuel - @fuel }

pub fn Flight.approach(self, fragment: Int) -> Approach {
  Approach { tick: @tick, fragment, probe: @probe, rock: @fragments[fragment] }
}

pub fn Flight.nearest_unsampled(self) -> Approach? {
  claim if result is some(found) {
    0 <= found.fragment < @fragments.size
      and not @has_sampled(found.fragment)
      and identical(found, @approach(found.fragment))
  }

  claim every i in 0..@fragments.size {
    if @approach(i).is_near() and not @has_sampled(i) { result is some(found) and found.is_near() }
  }

  var nearest: Int? = none, least = F64.infinity()
  for fragment, rock in @fragments {
    invariant identical(
      least,
      if nearest is some(i) { @approach(i).distance() } else { F64.infinity() },
    )
    invariant not least.is_nan()
    invariant every i in 0..fragment {
      if @approach(i).is_near() and not @has_sampled(i) { is_near_enough(least) }
    }

    distance = (@probe.position - rock.position).length()
    if distance < least and not @has_sampled(fragment) { (nearest, least) = (fragment, distance) }
  }

  @approach(try nearest)
}

// The fragment that the probe is riding on, if it hasn't fired since it docked.
pub fn Flight.docked_at(self) -> Int? {
  claim if result is some(i) { @has_sampled(i) and identical(@probe, @fragments[i]) }
  claim (result is not none) == (@samples.last() is some(taken) and taken.fuel == @fuel)

  latest = try @samples.last()
  if latest.fuel == @fuel { latest.arrival.fragment } else { none }
}

pub fn Flight.ending(self) -> Ending? {
  spec is_complete = @samples.size == @fragments.size
  spec is_late = @tick >= @comet.orbits * 1440
  spec here = @probe.position
  spec is_lost = (here.x * here.x + here.y * here.y).sqrt() > 30_000.0
  claim (result is none) == not (is_complete or is_late or is_lost)

  // A last sample counts even if it's taken as the battery runs out.
  claim (result == :complete) == is_complete
  claim (result == :out_of_time) == (is_late and not is_complete)

  if @samples.size == @fragments.size { return :complete }
  if @tick >= @comet.last_tick() { return :out_of_time }
  if @probe.position.length() > radio_range { return :out_of_range }
  none
}

// `ending` only counts the samples. That's enough, since no two come from the same fragment.
pub proof fn complete_means_every_fragment(flight: Flight) {
  claim flight.samples.size <= flight.fragments.size
  claim if flight.ending() == :complete {
    every fragment in 0..flight.fragments.size { flight.has_sampled(fragment) }
  }

  pigeonhole_in_range(flight.samples, sample => sample.arrival.fragment, 0, flight.fragments.size)
}

// Returns false, and changes nothing, if the tank doesn't hold enough.
pub fn Flight.fire(edit self, burn: Burn) -> Bool {
  claim result == (burn.ahead.abs() + burn.up.abs() <= old @fuel)
  claim if result { @fuel == old @fuel - burn.ahead.abs() - burn.up.abs() }
  claim identical(self, Flight { ..old self, fuel: @fuel, probe: @probe })
  claim identical(@probe.position, old @probe.position)
  claim if result and burn != Burn {} {
    identical(@probe.velocity, pushed(old @probe.velocity, burn))
  } else {
    identical(self, old self)
  }

  if burn.cost() > @fuel { return false }
  if burn.cost() == 0 { return true }
  @fuel -= burn.cost()
  @probe.velocity += burn.push()
  true
}

// The flight as it would be just after a burn.
pub fn Flight.after(self, burn: Burn) -> Flight {
  spec puffs = burn.ahead.abs() + burn.up.abs()
  claim if 0 < puffs <= @fuel {
    probe = Body { position: @probe.position, velocity: pushed(@probe.velocity, burn) }
    identical(result, Flight { ..self, fuel: @fuel - puffs, probe })
  } else {
    identical(result, self)
  }

  var fired = copy self
  _ = fired.fire(burn)
  fired
}

// No burn pushes the wrong way, sideways, too hard or too softly: in spite of rounding, the speed
// along each axis changes by its puffs, in cm/s. That's for any probe under a kilometer a second.
pub proof fn burn_gives_what_it_costs(flight: Flight, burn: Burn) {
  spec before = flight.probe.velocity

  require before.x.abs() <= 1000.0, before.y.abs() <= 1000.0
  require burn.ahead.abs() + burn.up.abs() <= flight.fuel

  spec after = flight.after(burn).probe.velocity
  claim ((after.x - before.x) * 100.0 - F64(burn.ahead)).abs() <= 1e-9
  claim ((after.y - before.y) * 100.0 - F64(burn.up)).abs() <= 1e-9

  rounding_is_small(before.x, burn.ahead)
  rounding_is_small(before.y, burn.up)
}

proof fn rounding_is_small(speed: F64, puffs: Int) {
  require speed.abs() <= 1000.0, puffs.abs() <= 1000
  claim ((speed + F64(puffs) * 0.01 - speed) * 100.0 - F64(puffs)).abs() <= 1e-9
}

// Passes one tick with the engines off. If that brings the probe gently to a fragment that it
// hasn't sampled, it takes a sample, and is reeled in to ride on that fragment.
pub fn Flight.coast(edit self) {
  spec drifted = old @probe.drifted()
  spec can_dock = any i, rock in old @fragments {
    not (old self).has_sampled(i) and is_gentle(drifted, rock.drifted())
  }

  claim @fuel == old @fuel
  claim @tick == old @tick + 1 and @comet == old @comet
  claim identical(@fragments, old @fragments.map(rock => rock.drifted()))
  claim @samples.size == old @samples.size + (if can_dock { 1 } else { 0 })
  claim identical(@samples[..old @samples.size], old @samples[..])
  claim if can_dock {
    arrival = @samples[old @samples.size].arrival
    identical(arrival.probe, drifted)
      and identical(arrival.rock, @fragments[arrival.fragment])
      and arrival.tick == @tick
      and @samples[old @samples.size].fuel == @fuel
      and identical(@probe, arrival.rock)
  } else {
    identical(@probe, drifted)
  }

  @tick += 1
  @probe.drift()
  for edit rock in @fragments { rock.drift() }

  arrival = @gentle_approach() else return
  @samples.push(Sample { arrival, fuel: @fuel })
  @probe = arrival.rock
}

// The flight as it would be after a tick with its engines off.
pub fn one_tick_later(flight: Flight) -> Flight {
  var later = copy flight
  later.coast()
  later
}

fn Flight.gentle_approach(self) -> Approach? {
  claim (result is none)
    == every i, rock in @fragments { @has_sampled(i) or not is_gentle(@probe, rock) }

  for fragment, rock in @fragments {
    // A forecast gets here tens of thousands of times a frame, and nearly every fragment is far
    // off.
    if not is_near_enough((@probe.position - rock.position).length()) { continue }
    approach = @approach(fragment)
    if approach.is_slow() and not @has_sampled(fragment) { return approach }
  }

  none
}
