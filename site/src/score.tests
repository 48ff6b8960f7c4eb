import ./comets { Comet }
import ./pilots { burn, fly, frugal_flight }

test "every comet can be finished in time, for a gold pearl" {
  (comet, score) =
    each((Comet.seed_pearls, 120 - 16), (Comet.necklace, 200 - 23), (Comet.loose_strand, 280 - 42))
  flight = frugal_flight(comet).flight
  expect flight.ending() == :complete and medal(flight) == :gold
  expect fuel_score(flight) == score
}

test "one sample of three earns a third of the fuel that's left, and no medal" {
  flight = fly(:seed_pearls, [burn(0, -4)]).flight
  expect fuel_score(flight) == 38 and medal(flight) is none
}

expect medal_for(22, 22) == :gold and medal_for(23, 22) == :silver
expect medal_for(44, 22) == :silver and medal_for(45, 22) == :bronze
