import ./pilots { burn, coasted, launched }
import ./wording

fn says_to_brake(flight: Flight) -> Bool {
  advise(flight, Forecast(flight)) is some(said)
    and wording.words(said, :empty).starts_with("Brake now")
}

// The length of a tick at which the probe passes A at 60 m in each real second.
fn unhurried_ms(flight: Flight) -> F64 { flight.approach(0).speed() * 10.0 / 60.0 * 1000.0 }

test "a fast crossing of a ring is shown at 60 m a second, except while it says to brake" {
  // Nineteen puffs down swing out to A, and reach it at 19 cm/s.
  var flight = launched(0, up: -19)
  expect tick_ms(flight, false) == 25.0 and tick_ms(flight, true) == 6.25

  var inside_ms = 0.0, braking_ticks = 0
  for _ in 0..orbit.ticks_per_orbit {
    if flight.approach(0).is_near() {
      inside_ms += unhurried_ms(flight)
      if says_to_brake(flight) {
        braking_ticks += 1
        expect tick_ms(flight, true) == 150.0
      } else {
        expect tick_ms(flight, true).is_near(unhurried_ms(flight), 1e-9)
      }
    }

    flight.coast()
  }

  expect 10_000.0 < inside_ms < 11_000.0 and braking_ticks > 0
}

test "a slow pass has 167 ticks of braking, and the rest are at the usual pace" {
  var flight = launched(-3), braking_ticks = 0
  for _ in 0..2400 {
    paces = (tick_ms(flight, false), tick_ms(flight, true))
    if says_to_brake(flight) {
      braking_ticks += 1
      expect paces == (150.0, 150.0)
    } else if flight.approach(0).distance() < 450.0 {
      expect paces.0.is_near(max(unhurried_ms(flight), 25.0), 1e-9) and paces.1 == paces.0
    } else {
      expect paces == (25.0, 6.25)
    }

    flight.coast()
  }

  expect braking_ticks == 167
}

test "the clock isn't slowed for a brake that's already planned" {
  flight = coasted(launched(-11), 1430)
  expect tick_ms(flight, true) == 150.0
  expect tick_ms(flight, true, waiting: [burn(1440, 7)]) == 25.0
}
