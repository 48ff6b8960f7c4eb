import ./pilots { fly, frugal_flight }

test "only a complete mission that uses less fuel is a new best" {
  flight = frugal_flight(:seed_pearls).flight
  var bests = Bests {}
  expect not bests.enter(fly(:seed_pearls, [(0, -4, 0)]).flight)
  expect bests.enter(flight) and not bests.enter(flight)
  expect bests.of(:seed_pearls) == 16 and bests.of(:necklace) is none

  bests.puffs["seed_pearls"] = 17
  expect bests.enter(flight)
}
