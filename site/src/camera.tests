import ./pilots { coasted, launched }

test "ahead is to the right, and away from the planet is up" {
  camera = Camera { center: Vector { x: 1000.0 }, scale: 0.1 }
  expect camera.points([Vector { x: 1500.0, y: 200.0 }, Vector { y: -30.0 }])
    == "50.0,-20.0 -100.0,3.0"
}

test "the probe and every fragment stay in the picture" (comet: Comet, ahead: i8, up: i8) {
  room = each(Vector { x: 1280.0, y: 400.0 }, Vector { x: 320.0, y: 300.0 })
  flight = coasted(launched(Int(ahead) / 3, up: Int(up) / 3, comet: comet), 900)

  for body in flight.fragments + [flight.probe] {
    place = whole_string(flight, room).place(body.position)
    expect place.x.abs() < room.x / 2.0 and place.y.abs() < room.y / 2.0
  }
}
