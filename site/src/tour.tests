test "the tour visits every fragment, by the same rules as a player" {
  var mission = start()
  while mission.flight.ending() is none { advance(edit mission) }
  expect mission.flight.ending() == :complete
}
