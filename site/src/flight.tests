import ./words

// A flight whose probe is this far from fragment B, the middle one, and moving this fast.
fn beside_middle(position: Vector, velocity: Vector) -> Flight {
  Flight { ..Flight(:seed_pearls), probe: Body { position, velocity } }
}

fn docks(position: Vector, velocity: Vector) -> Bool {
  var flight = beside_middle(position, velocity)
  flight.coast()
  flight.has_sampled(1)
}

fn coast_for(edit flight: Flight, ticks: Int) {
  for _ in 0..ticks { flight.coast() }
}

test "a sample takes both a small distance and a small speed" {
  expect docks(Vector { x: 299.0 }, Vector { x: -0.049 })
  expect not docks(Vector { x: 301.0 }, Vector {})
  expect not docks(Vector {}, Vector { x: 0.051 })
}

test "a probe that rests at 300 m docks, and one that's a millimeter farther doesn't" {
  expect docks(Vector { x: -300.0 }, Vector {})
  expect not docks(Vector { x: -300.001 }, Vector {})

  outside = beside_middle(Vector { x: -300.001 }, Vector {}).approach(1)
  expect words.distance(outside.distance()) == "301 m" and not outside.is_near()
}

test "the limits are circles, and not squares" {
  expect not docks(Vector { x: 220.0, y: 220.0 }, Vector {})
  expect not docks(Vector {}, Vector { x: 0.04, y: 0.04 })
}

test "the speed that counts is relative to the fragment" {
  start = Flight(:loose_strand)
  rock = start.fragments[6]
  expect rock.velocity.length() > 0.2

  var still = Flight { ..start, probe: Body { position: rock.position } }
  still.coast()
  expect still.samples.is_empty()

  var matching = Flight { ..start, probe: rock }
  matching.coast()
  expect matching.docked_at() == 6
}

test "a docked probe rides on its fragment, and gets no second sample" {
  start = Flight(:loose_strand)
  var flight = Flight { ..start, probe: start.fragments[1] }
  coast_for(edit flight, 2000)
  expect flight.samples.size == 1 and flight.probe == flight.fragments[1]

  // A puff outward makes a small loop, which comes gently back to the same fragment.
  expect flight.fire(Burn { up: 1 })
  coast_for(edit flight, 1440)
  expect flight.approach(1).is_near() and flight.approach(1).is_slow()
  expect flight.samples.size == 1 and flight.docked_at() is none
}

test "a burn costs a puff for each centimeter a second along each axis" {
  var flight = Flight(:seed_pearls)
  expect flight.fire(Burn { ahead: -3, up: 4 })
  expect flight.fuel == 113 and flight.fuel_used() == 7
  expect flight.probe.velocity == Vector { x: -0.03, y: 0.04 }
}

test "the last puff can be fired, but no more" {
  var flight = Flight(:seed_pearls)
  expect not flight.fire(Burn { up: 121 })
  expect flight.fire(Burn { up: 120 })
  expect not flight.fire(Burn { ahead: 1 })
}

test "the battery runs out after eight orbits" {
  var flight = Flight(:seed_pearls)
  coast_for(edit flight, 8 * 1440 - 1)
  expect flight.ending() is none
  flight.coast()
  expect flight.ending() == :out_of_time and flight.fuel == 120
}

test "contact is lost beyond 30 km" {
  expect beside_middle(Vector { x: -29_999.0 }, Vector {}).ending() is none
  expect beside_middle(Vector { x: -30_001.0 }, Vector {}).ending() == :out_of_range
}
