import ./comets { Comet }
import ./flight { Burn }
import ./pilots { at_end_of_hop, burn, coasted, fly, launched }
import ./words

type Puffs = Int where -30 <= it <= 30
type Ticks = Int where 0 <= it <= 1500

test "the probe flies just where it was forecast to" (
  comet: Comet,
  ahead: Puffs,
  up: Puffs,
  wait: Ticks,
) {
  var flight = coasted(launched(ahead, up: up, comet: comet), wait)
  for point in Forecast(flight).path {
    expect flight.probe.position == point
    flight.coast()
  }
}

test "a gentle hop is forecast to dock, and does so at that tick" {
  flight = launched(-4)
  forecast = Forecast(flight)
  pass = forecast.pass else panic("no pass")
  expect forecast.will_dock and pass.fragment == 0 and forecast.path.size == pass.tick + 1
  expect at_end_of_hop(flight).samples[0].arrival == pass
}

test "a fast crossing is marked at its slowest moment, and isn't a docking" {
  // Eleven puffs backward gain 4,752 m in an orbit, and end at B as fast as they began. The path
  // dips under A on the way.
  forecast = Forecast(launched(-11))
  pass = forecast.pass else panic("no pass")
  expect not forecast.will_dock and pass.fragment == 1 and pass.tick == 1440
  expect pass.distance().is_near(2.0, 0.01) and pass.speed().is_near(0.11, 0.0001)
}

test "a probe that's under the limit only until the next tick is marked when it's over" {
  // The second burn leaves it in B's ring at 4.98 cm/s, and gaining speed.
  var flight = coasted(launched(-11), 1570)
  expect flight.fire(Burn { up: 9 })
  expect flight.approach(1).is_near() and flight.approach(1).is_slow()

  forecast = Forecast(flight)
  pass = forecast.pass else panic("no pass")
  expect not forecast.will_dock and words.speed(pass.speed()) == "5.1 cm/s" and pass.tick == 1571
}

test "the first ring is the one marked, even if a later one is crossed more slowly" {
  var search = PassSearch { best: Flight(:seed_pearls).nearest_unsampled() }
  for (tick, x, speed) in [(1, 290.0, 0.3), (2, 0.0, 0.2), (3, -400.0, 0.1), (4, 0.0, 0.06)] {
    probe = orbit.Body { position: Vector { x }, velocity: Vector { x: speed } }
    search.consider(Approach { tick, fragment: 0, probe, rock: orbit.Body {} })
  }

  expect search.best?.tick == 2
}

test "a miss is marked at its nearest point" {
  // Ten puffs inward make a loop that reaches 917 m of the 1,750 m to A.
  pass = Forecast(launched(0, up: -10)).pass else panic("no pass")
  expect pass.fragment == 0 and pass.tick == 720 and pass.distance().is_near(833.3, 0.1)
}

test "a fragment that has given its sample isn't marked again" {
  forecast = Forecast(at_end_of_hop(launched(-4)))
  expect not forecast.will_dock and forecast.pass?.fragment == 1
}

test "the forecast stops where the battery does" {
  flight = Flight(:seed_pearls)
  expect Forecast(flight).path.size == 4321
  expect Forecast(coasted(flight, 8 * 1440 - 100)).path.size == 101
}

test "the path follows each waiting burn, and the pass is judged just after one" {
  flight = fly(:seed_pearls, [burn(0, -4)]).flight.after(Burn { ahead: -7 })
  weak = Forecast(flight, waiting: [burn(2727, 1)]).pass else panic("no pass")
  expect weak.tick == 2727 and words.speed(weak.speed()) == "6.0 cm/s"

  // Two burns at one tick both fire.
  enough = Forecast(flight, waiting: [burn(2727, 1), burn(2727, 2)])
  expect enough.will_dock and enough.pass?.tick == 2728 and enough.after_burns.fuel == 106
}

test "a burn is reached up to the horizon, but not at the tick of a docking or the mission's end" {
  docking = Forecast(launched(-4), waiting: [burn(1287, 0, up: -3)])
  expect docking.pass?.tick == 1287 and docking.after_burns.fuel == 116
  expect docking.reaches(1286) and not docking.reaches(1287)

  flight = Flight(:seed_pearls)
  far = Forecast(flight, waiting: [burn(4320, 1)])
  expect far.reaches(4320) and far.after_burns.fuel == 119

  last = Forecast(coasted(flight, 5 * 1440), waiting: [burn(8 * 1440, 1)])
  expect last.reaches(8 * 1440 - 1) and not last.reaches(8 * 1440) and last.after_burns.fuel == 120
}
