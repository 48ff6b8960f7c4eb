import ./pilots { burn, fly, frugal_flight }

test "each leg runs from one fragment to the next" {
  mission = frugal_flight(:seed_pearls)
  for leg, (from, to) in [(-4750.0, -3000.0), (-3000.0, 0.0), (0.0, 2200.0)] {
    path = mission.path_of(leg)
    expect path.first() == Vector { x: from } and path.last() == Vector { x: to }
  }
}

test "the route follows the probe down and up again" {
  // Four puffs backward dip by 4v/n, which is 367 m.
  lowest =
    fly(:seed_pearls, [burn(0, -4)]).path_of(0).min_by(point => point.y) else panic("no route")
  expect lowest.y.is_near(-366.7, 0.1) and lowest.x.is_near(-4750.0 + 864.0, 0.1)
}

test "the leg that's under way reaches the probe" {
  var mission = Mission(:necklace)
  expect mission.fire(Burn { up: 20 })
  for _ in 0..13 { mission.coast() }
  expect mission.path_of(0).last() == mission.flight.probe.position
}

test "a burn that's empty or too dear isn't recorded" {
  var mission = Mission(:seed_pearls)
  expect not mission.fire(Burn {}) and not mission.fire(Burn { ahead: 61, up: -60 })
  expect mission.firings.is_empty()
}
