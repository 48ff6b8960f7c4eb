import math { tau }
import ./advice { advise }
import ./forecast { Forecast }
import ./pilots { coasted }
import ./words

type Degrees = Int where 0 <= it < 360

// A flight whose probe is this far from fragment B, the middle one, and moving this fast.
fn beside_middle(position: Vector, velocity: Vector) -> Flight {
  Flight { ..Flight(:seed_pearls), probe: Body { position, velocity } }
}

fn docks(position: Vector, velocity: Vector) -> Bool {
  var flight = beside_middle(position, velocity)
  flight.coast()
  flight.has_sampled(1)
}

test "a sample takes both a small distance and a small speed" {
  expect docks(Vector { x: 299.0 }, Vector { x: -0.049 })
  expect not docks(Vector { x: 301.0 }, Vector {})
  expect not docks(Vector {}, Vector { x: 0.051 })
}

test "a probe that rests at 300 m docks, and one that's a millimeter farther doesn't" {
  expect docks(Vector { x: -300.0 }, Vector {})
  expect not docks(Vector { x: -300.001 }, Vector {})

  outside = beside_middle(Vector { x: -300.001 }, Vector {}).approach(1)
  expect words.distance(outside.distance()) == "301 m" and not outside.is_near()
}

test "the limits are circles, and not squares" {
  expect not docks(Vector { x: 220.0, y: 220.0 }, Vector {})
  expect not docks(Vector {}, Vector { x: 0.04, y: 0.04 })
}

test "the speed that counts is relative to the fragment" {
  start = Flight(:loose_strand)
  rock = start.fragments[6]
  expect rock.velocity.length() > 0.2

  var still = Flight { ..start, probe: Body { position: rock.position } }
  still.coast()
  expect still.samples.is_empty()

  var matching = Flight { ..start, probe: rock }
  matching.coast()
  expect matching.docked_at() == 6
}

test "a docked probe rides on its fragment, and gets no second sample" {
  start = Flight(:loose_strand)
  var flight = coasted(Flight { ..start, probe: start.fragments[1] }, 2000)
  expect flight.samples.size == 1 and flight.probe == flight.fragments[1]

  // A puff outward makes a small loop, which comes gently back to the same fragment.
  expect flight.fire(Burn { up: 1 })
  flight = coasted(flight, 1440)
  expect flight.approach(1).is_near() and flight.approach(1).is_slow()
  expect flight.samples.size == 1 and flight.docked_at() is none
}

test "a burn costs a puff for each centimeter a second along each axis" {
  var flight = Flight(:seed_pearls)
  expect flight.fire(Burn { ahead: -3, up: 4 })
  expect flight.fuel == 113 and flight.fuel_used() == 7
  expect flight.probe.velocity == Vector { x: -0.03, y: 0.04 }
}

test "the last puff can be fired, but no more" {
  var flight = Flight(:seed_pearls)
  expect not flight.fire(Burn { up: 121 })
  expect flight.fire(Burn { up: 120 })
  expect not flight.fire(Burn { ahead: 1 })
}

test "the battery runs out after eight orbits" {
  var flight = coasted(Flight(:seed_pearls), 8 * 1440 - 1)
  expect flight.ending() is none
  flight.coast()
  expect flight.ending() == :out_of_time and flight.fuel == 120
}

test "contact is lost beyond 30 km" {
  expect beside_middle(Vector { x: -29_999.0 }, Vector {}).ending() is none
  expect beside_middle(Vector { x: -30_001.0 }, Vector {}).ending() == :out_of_range
}

// The law of motion, for any number of ticks forward or back. It takes them in one step, so its
// rounding doesn't build up as the game's does.
fn by_law(body: Body, ticks: Int) -> Body {
  (x, y, vx, vy) = (body.position.x, body.position.y, body.velocity.x, body.velocity.y)
  (rate, angle) = (tau / 14_400.0, tau * F64(ticks) / 1440.0)
  (sin, cos) = (angle.sin(), angle.cos())

  Body {
    position: Vector {
      x: x
        + 6.0 * (sin - angle) * y
        + ((4.0 * sin - 3.0 * angle) * vx + 2.0 * (cos - 1.0) * vy) / rate,
      y: (4.0 - 3.0 * cos) * y + (2.0 * (1.0 - cos) * vx + sin * vy) / rate,
    },
    velocity: Vector {
      x: 6.0 * rate * (cos - 1.0) * y + (4.0 * cos - 3.0) * vx - 2.0 * sin * vy,
      y: 3.0 * rate * sin * y + 2.0 * sin * vx + cos * vy,
    },
  }
}

fn toward(degrees: Degrees) -> Vector {
  Vector { x: F64(degrees).to_radians().cos(), y: F64(degrees).to_radians().sin() }
}

// A flight that's one tick short of `goal`, where the law of motion has the probe at `tick`. The
// probe has drifted there by the game's own steps, since the launch or from far out in radio range.
fn about_to_reach(goal: Body, comet: Comet, tick: Int) -> Flight {
  var ticks = tick
  while by_law(goal, -ticks).position.length() > radio_range { ticks = ticks * 9 / 10 }

  var probe = by_law(goal, -ticks), fragments = comet.fragments()
  for _ in 1..ticks { probe = probe.drifted() }
  for edit rock in fragments {
    for _ in 1..tick { rock = rock.drifted() }
  }

  Flight { ..Flight(comet), tick: tick - 1, probe, fragments }
}

// Arrives well within each limit, exactly at it, and over it by just more than a millionth.
fn try_the_limits(comet: Comet, fragment: Int, tick: Int, bearing: Degrees, heading: Degrees) {
  rock = by_law(comet.fragments()[fragment], tick)
  for (meters, distance_shown, is_near) in [
    (200.0, "200 m", true), (300.0, "300 m", true), (300.000_001_01, "301 m", false),
  ] {
    for (centimeters, speed_shown, is_slow) in [
      (3.0, "3.0 cm/s", true), (5.0, "5.0 cm/s", true), (5.000_001_01, "5.1 cm/s", false),
    ] {
      goal = Body {
        position: rock.position + toward(bearing) * meters,
        velocity: rock.velocity + toward(heading) * (centimeters / 100.0),
      }

      before = about_to_reach(goal, comet, tick)
      after = one_tick_later(before)
      expect after.has_sampled(fragment) == (is_near and is_slow)

      arrival = after.samples.first()?.arrival else after.approach(fragment)
      expect arrival.is_near() == is_near and words.distance(arrival.distance()) == distance_shown
      expect arrival.is_slow() == is_slow and words.speed(arrival.speed()) == speed_shown

      forecast = Forecast(before)
      expect (forecast.will_dock and forecast.pass?.tick == tick) == (is_near and is_slow)
      if is_near and is_slow { expect advise(before, forecast) == :docking(fragment) }
    }
  }
}

test "any arrival is judged and shown as the law of motion has it, right up to the limits" (
  comet: Comet,
  fragment: u8,
  tick: u16,
  bearing: Degrees,
  heading: Degrees,
) {
  try_the_limits(
    comet,
    Int(fragment) % comet.fragments().size,
    1 + Int(tick) % comet.last_tick(),
    bearing,
    heading,
  )
}

test "so is one at a mission's last tick, when rounding has had longest to build up" {
  comet = each(Comet.all)
  for fragment in 0..comet.fragments().size {
    for bearing in 0..360 by 90 {
      try_the_limits(comet, fragment, comet.last_tick(), bearing, (bearing + 90 * fragment) % 360)
    }
  }
}
