// How things move near the comet, as they're seen from its middle fragment. That fragment is on a
// circular orbit, so the view turns with it and the planet is always below. Distances are in meters
// and speeds are in meters a second.
import math { pi, tau }
import ./vector { Vector }

// Time passes in whole ticks, so a flight comes out the same on every screen.
pub const tick_seconds = 10
pub const ticks_per_orbit = 1440

// The angle that the comet travels round the planet in a tick, and in a second.
const turn: F64 = tau / F64(ticks_per_orbit)
const turn_rate: F64 = turn / F64(tick_seconds)
const sine: F64 = turn.sin()
const cosine: F64 = turn.cos()

pub data Body { position: Vector = Vector {}, velocity: Vector = Vector {} }

// Where gravity alone takes a body in one tick. This is the exact solution of the
// Clohessy-Wiltshire equations, so errors don't build up from tick to tick, apart from rounding.
pub fn Body.drift(edit self) {
  (x, y) = (@position.x, @position.y)
  (vx, vy) = (@velocity.x, @velocity.y)
  sag = 1.0 - cosine

  // A forecast does this tens of thousands of times a frame, so it makes no new records.
  @position.x =
    x + 6.0 * (sine - turn) * y + ((4.0 * sine - 3.0 * turn) * vx - 2.0 * sag * vy) / turn_rate
  @position.y = y + 3.0 * sag * y + (2.0 * sag * vx + sine * vy) / turn_rate
  @velocity.x = vx - 4.0 * sag * vx - 2.0 * sine * vy - 6.0 * turn_rate * sag * y
  @velocity.y = cosine * vy + 2.0 * sine * vx + 3.0 * turn_rate * sine * y
}

pub fn Body.drifted(self) -> Body {
  var later = copy self
  later.drift()
  later
}

// How far the body's orbit is above the comet's, on average.
pub fn Body.mean_height(self) -> F64 { 4.0 * @position.y + 2.0 * @velocity.x / turn_rate }

// How far the body gains on the comet in each orbit. A higher orbit is slower, and so it loses.
pub fn Body.gain_per_orbit(self) -> F64 { -3.0 * pi * @mean_height() }

// A body that keeps pace with the comet, on an orbit that's slightly oval. It seems to circle the
// point `center` of the line, rising `height` above it, and `phase` is how far round it has come.
pub fn swaying(center: F64, height: F64, phase: F64) -> Body {
  (across, up) = (height * phase.cos(), height * phase.sin())

  Body {
    position: Vector { x: center + 2.0 * across, y: up },
    velocity: Vector { x: -2.0 * up, y: across } * turn_rate,
  }
}

// How far the comet has gone round the planet since the mission began, in radians.
pub fn angle_at(tick: Int) -> F64 { F64(tick) * turn }
