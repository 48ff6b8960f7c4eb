import ./pilots { burn, fly, frugal_flight }

test "only a complete mission that uses less fuel is a new best" {
  flight = frugal_flight(:seed_pearls).flight
  var bests = Bests {}
  expect not bests.enter(fly(:seed_pearls, [burn(0, -4)]).flight)
  expect bests.enter(flight) and not bests.enter(flight)
  expect bests.of(:seed_pearls) == 16 and bests.of(:necklace) is none

  bests.puffs["seed_pearls"] = 17
  expect bests.enter(flight)
}

test "a count that's negative or more than the tank holds is no best, and gives way to a real one" {
  puffs = each(Int.min_value(), -1, 121, Int.max_value())
  var bests = Bests {}
  bests.puffs["seed_pearls"] = puffs
  bests.puffs["necklace"] = 121
  expect bests.of(:seed_pearls) is none and bests.of(:necklace) == 121

  expect bests.enter(frugal_flight(:seed_pearls).flight)
  expect bests.of(:seed_pearls) == 16 and bests.of(:necklace) == 121
}

test "a flight has to beat an older best too, and the better of the two is the one that counts" {
  flight = frugal_flight(:seed_pearls).flight
  (puffs, is_new, best) = each((15, false, 15), (16, false, 16), (17, true, 16), (-1, true, 16))
  var bests = Bests {}, older = Bests {}
  bests.puffs["seed_pearls"] = 20
  older.puffs["seed_pearls"] = puffs
  expect bests.enter(flight, older: older) == is_new
  expect bests.best_with(older, :seed_pearls) == best and bests.best_with(older, :necklace) is none
}
