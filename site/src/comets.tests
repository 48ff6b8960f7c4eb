import ./flight { docking_distance }

test "the middle fragment stays at the middle of the view" {
  comet = each(Comet.all)
  fragments = comet.fragments()
  expect fragments.size % 2 == 1
  expect fragments[fragments.size / 2].drifted() == Body {}
}

test "the fragments keep their order, and their docking rings never touch" {
  comet = each(Comet.all)
  var bodies = [comet.launch_point()] + comet.fragments()
  for _ in 0..comet.last_tick() {
    for edit body in bodies { body = body.drifted() }
    for i in 1..bodies.size {
      expect bodies[i].position.x - bodies[i - 1].position.x > 2.0 * docking_distance
    }
  }
}

expect letter(0) == "A" and letter(6) == "G"
