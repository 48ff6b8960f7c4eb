type Meters = Int where -8000 <= it <= 8000
type Centimeters = Int where -50 <= it <= 50

fn after(ticks: Int, start: Body) -> Body {
  var body = start
  for _ in 0..ticks { body = body.drifted() }
  body
}

fn pushed(x: F64, y: F64) -> Body { Body { velocity: Vector { x, y } } }

fn is_at(body: Body, x: F64, y: F64) -> Bool { (body.position - Vector { x, y }).length() < 0.5 }

test "a body at rest on the comet's line stays there" {
  resting = Body { position: Vector { x: 3000.0 } }
  expect after(5000, resting) == resting
}

test "a push forward gains at first, and then climbs and falls behind" {
  expect after(100, pushed(0.1, 0.0)).position.x > 80.0

  // The textbook figures are a rise of 4v/n, and a loss of three times v for a whole orbit.
  expect is_at(after(720, pushed(0.1, 0.0)), -2160.0, 916.7)
  expect is_at(after(1440, pushed(0.1, 0.0)), -4320.0, 0.0)
}

test "a push toward the planet makes a closed loop, out ahead and back" {
  expect is_at(after(720, pushed(0.0, -0.1)), 916.7, 0.0)
  expect is_at(after(1440, pushed(0.0, -0.1)), 0.0, 0.0)
}

test "a swaying body comes back to its place in each orbit" {
  body = swaying(3000.0, 200.0, 0.0)
  expect is_at(after(360, body), 3000.0, 200.0)
  expect is_at(after(720, body), 2600.0, 0.0)
  expect is_at(after(14_400, body), 3400.0, 0.0)
}

test "the mean height and the gain describe the coming orbit" (
  y: Meters,
  vx: Centimeters,
  vy: Centimeters,
) {
  start = Body {
    position: Vector { y: F64(y) },
    velocity: Vector { x: F64(vx), y: F64(vy) } / 100.0,
  }

  halfway = after(720, start)
  expect start.mean_height().is_near((start.position.y + halfway.position.y) / 2.0, 0.01)
  expect start.gain_per_orbit().is_near(after(720, halfway).position.x, 0.01)
}

// The model below knows only Newton's law of gravity, and works in the planet's own frame. Its
// planet has Jupiter's mass, for which an orbit of four hours has this radius.
const planet_pull = 1.26687e17
const model_rate: F64 = tau / 14_400.0
const model_radius: F64 = (planet_pull / (model_rate * model_rate)).cbrt()

fn gravity(position: Vector) -> Vector { position * (-planet_pull / position.length().powi(3)) }

// The comet starts at the top of its circle, heading right. This returns how far the body ends up
// along the circle from it, and how far above.
fn by_newton(start: Body, seconds: Int) -> Vector {
  angle = start.position.x / model_radius
  (along, up) =
    (Vector { x: angle.cos(), y: -angle.sin() }, Vector { x: angle.sin(), y: angle.cos() })
  radius = model_radius + start.position.y
  var position = up * radius
  var velocity = along * (start.velocity.x + model_rate * radius) + up * start.velocity.y

  step = 0.125
  for _ in 0..seconds * 8 {
    position += velocity * (step / 2.0)
    velocity += gravity(position) * step
    position += velocity * (step / 2.0)
  }

  lead = position.x.atan2(position.y) - model_rate * F64(seconds)
  Vector { x: lead.sin().asin() * model_radius, y: position.length() - model_radius }
}

test "drifting agrees with Newton's gravity" {
  velocity = Vector { x: each(-0.3, 0.07), y: each(-0.2, 0.4) }
  start = Body { position: Vector { x: -4000.0, y: 600.0 }, velocity }
  ticks = each(500, 1440)
  expect (after(ticks, start).position - by_newton(start, ticks * 10)).length() < 5.0
}
