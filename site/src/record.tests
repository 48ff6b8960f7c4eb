import ./pilots { burn, frugal_flight }

// A has been sampled, and after a wait there the probe is on its way to B.
const second_hop = Record {
  comet: :seed_pearls,
  burns: [burn(0, -4), burn(1400, -7)],
  tick: 1500,
  fuel: 109,
  samples: [0],
}

test "a replay has the place that a retry goes back to" {
  var session = second_hop.replay() else panic("it was refused")
  expect session.mission.flight.tick == 1500 and session.mission.flight.docked_at() is none
  session.retry_hop()
  expect session.mission.flight.docked_at() == 0 and session.mission.flight.fuel == 116
  expect session.mission.flight.tick < 1300
}

test "a record that no mission under way could have is refused" {
  spoiled = each(
    Record { ..second_hop, fuel: 121 },
    Record { ..second_hop, fuel: 110 },
    Record { ..second_hop, samples: [0, 0] },
    Record { ..second_hop, samples: [1] },
    Record { ..second_hop, samples: [] },
    Record { ..second_hop, comet: :necklace },
    Record { ..second_hop, tick: 1399 },
    Record { ..second_hop, tick: 8 * 1440 },
    Record { ..second_hop, tick: Int.max_value() },
    Record { ..second_hop, tick: Int.min_value() },
    Record { ..second_hop, burns: second_hop.burns.reversed() },
    Record { ..second_hop, burns: second_hop.burns + [burn(1500, 0)] },
    Record { ..second_hop, burns: second_hop.burns + [burn(1500, 55, up: 55)], fuel: -1 },
    Record { ..second_hop, burns: [burn(0, Int.min_value())] },
    Record { ..second_hop, burns: [burn(0, 1, up: Int.max_value())] },
  )
  expect spoiled.replay() is none
}

fn planning(burns: List<TimedBurn>, selected: Int? = 0) -> Record {
  Record { ..second_hop, plan: Plan { burns, selected } }
}

test "a plan may take the whole tank, from now to three orbits ahead" {
  record = planning([burn(1500, -9), burn(1500, 0), burn(1500 + 4320, 60, up: -40)], selected: 2)
  expect record.replay()?.plan == record.plan
}

test "a record whose plan breaks a rule is refused" {
  spoiled = each(
    planning([burn(1499, 1)]),
    planning([burn(1500 + 4321, 1)]),
    planning([burn(Int.max_value(), 1)]),
    planning([burn(1700, 1), burn(1600, 1)]),
    planning([burn(1600, 55, up: -55)]),
    planning([burn(1600, 55), burn(1700, -55)]),
    planning([burn(1600, 55, up: -55), burn(1700, 0)]),
    planning([burn(1600, Int.min_value())]),
    planning([burn(1600, 1, up: Int.max_value())]),
    planning([burn(1600, 1)], selected: each(some(-1), some(1), none)),
    planning([]),
  )
  expect spoiled.replay() is none
}

test "no record makes a replay panic or run for ever" (record: Record) {
  expect record.replay() is none or 0 <= record.fuel <= record.comet.fuel
}

test "each comet can be taken up a tick before it's complete, and no later" {
  whole = frugal_flight(each(Comet.seed_pearls, Comet.necklace, Comet.loose_strand))
  var record = Record {
    comet: whole.flight.comet,
    burns: burns_of(whole),
    tick: whole.flight.tick,
    fuel: whole.flight.fuel,
    samples: whole.flight.samples.map(sample => sample.arrival.fragment),
  }

  expect record.replay() is none

  record.tick -= 1
  _ = record.samples.pop()
  var session = record.replay() else panic("it was refused")
  _ = session.resume()
  expect session.tick() and session.mission == whole
}
