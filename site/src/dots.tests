import ./pilots { coasted, launched }

test "each dot is where the probe will be at its tick, and those ticks don't move as it flies" {
  (scale, stride) = each((0.05, 40), (0.04, 80))
  (now, camera) = (each(0, 13, 80), Camera { scale })
  var flight = coasted(launched(2, up: -7), now)
  drawn = dots(Forecast(flight), camera)

  var expected = List<(Int, Vector)>()
  for _ in 0..4320 {
    flight.coast()
    if flight.tick % stride == 0 {
      expected.push((flight.tick, camera.place(flight.probe.position)))
    }
  }

  expect drawn.map(dot => (dot.tick, dot.place)) == expected
}
