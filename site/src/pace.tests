import ./flight { Burn }

test "a fast crossing of a ring takes ten real seconds, even at fast forward" {
  // Nineteen puffs down swing out to A, and reach it at 19 cm/s.
  var flight = Flight(:seed_pearls)
  expect flight.fire(Burn { up: -19 })
  expect tick_ms(flight, false) == 25.0 and tick_ms(flight, true) == 6.25

  var inside_ms = 0.0
  for _ in 0..orbit.ticks_per_orbit {
    if flight.approach(0).is_near() { inside_ms += tick_ms(flight, true) }
    flight.coast()
  }

  expect 10_000.0 < inside_ms < 11_000.0
}
