import ./comets { Comet }
import ./flight { Burn }
import ./pilots { at_end_of_hop, burn, coasted, fly, launched }
import ./plan { after_due }
import ./wording { PlanState }
import ./words

fn advice_for(flight: Flight) -> Advice? { advise(flight, Forecast(flight)) }

fn advice_after(burn: Burn, ticks: Int) -> Advice? {
  advice_for(coasted(Flight(:seed_pearls).after(burn), ticks))
}

expect advice_after(Burn {}, 0) == :set_out(target: 0, is_ahead: true)
expect advice_after(Burn { ahead: 1 }, 0) == :receding(target: 0, is_ahead: true)
expect advice_after(Burn { ahead: -1 }, 0) == :missing(0)
expect advice_after(Burn { up: 4 }, 0) == :missing(0)
expect advice_after(Burn { ahead: -4 }, 0) == :docking(0)
expect advice_after(Burn { up: 120 }, 0) == :adrift

// The forecast reaches the end of the battery, or of the radio's range.
expect advice_after(Burn { up: 120 }, 7 * 1440) == :stranded
expect advice_after(Burn { ahead: 120 }, 0) == :stranded

test "on a hop that's too fast, it says to wait for the top of the loop and then brake" {
  hop = Burn { ahead: -11 }
  expect advice_after(hop, 1000) == :on_course(1)
  expect advice_after(hop, 1340) == :hold_on

  // The probe ends an orbit moving backward, as it began.
  expect advice_after(hop, 1440) == :brake(:forward)
}

test "a probe that will speed up before it slows isn't said to be slowing" {
  flight = coasted(launched(-5, up: 16), 1564)
  expect advice_for(flight) == :hold_on
  expect one_tick_later(flight).approach(0).speed() > flight.approach(0).speed()
  expect radio(flight, :empty) == "Hold on. The probe will slow down by itself, and that's free."
}

test "it points back to a fragment that was skipped" {
  at_b = fly(:seed_pearls, [burn(0, -11), burn(1440, 11)]).flight
  near_c = coasted(at_b.after(Burn { ahead: -5 }), 1303)
  at_c = one_tick_later(near_c.after(Burn { up: -2 }))
  expect at_c.docked_at() == 2 and advice_for(at_c) == :set_out(target: 0, is_ahead: false)
  expect advice_for(at_c.after(Burn { ahead: -1 })) == :receding(target: 0, is_ahead: false)
}

test "a pilot who brakes when told to docks" {
  burn = each(
    Burn { ahead: -11 },
    Burn { up: -19 },
    Burn { ahead: -4, up: 25 },
    Burn { ahead: -16, up: -5 },
  )
  var flight = Flight(:seed_pearls).after(burn)
  expect advice_for(flight) is some(:on_course(_))

  // This pilot manages a tap in every six ticks.
  while flight.samples.is_empty() and flight.tick < 1800 {
    if flight.tick % 6 == 0
        and advice_for(flight) is some(:brake(thruster) | :docking_later(thruster)) {
      expect flight.fire(thruster.puff())
    }

    flight.coast()
  }

  expect flight.samples.size == 1
}

// Coasts into a fragment's ring, and on for `delay` ticks. If the probe will dock there by itself,
// the advice is to keep hands off, unless it would first drift out again and take over a quarter of
// an orbit, and one tap would dock it now. Returns whether it called for that tap.
fn try_coasting_in(start: Flight, fragment: Int, delay: Int) -> Bool {
  var flight = start
  while not flight.approach(fragment).is_near() and flight.tick < 3 * 1440 { flight.coast() }
  flight = coasted(flight, delay)
  if not flight.approach(fragment).is_near() or not flight.samples.is_empty() { return false }

  advice = advice_for(flight)
  taps_that_dock =
    Thruster.all.filter(tap => one_tick_later(flight.after(tap.puff())).has_sampled(fragment))
  var ticks = 0, has_left = false
  while flight.samples.is_empty() and ticks < forecast.horizon {
    if not flight.approach(fragment).is_near() { has_left = true }
    flight.coast()
    ticks += 1
  }

  if not flight.has_sampled(fragment) { return false }
  if has_left and ticks > 360 and not taps_that_dock.is_empty() {
    expect advice is some(:docking_later(tap)) and taps_that_dock.has(tap)
    return true
  }

  expect advice == :docking(fragment)
  false
}

test "a probe that will dock by itself is only told to brake if that saves a trip out of the ring" {
  at_b = coasted(launched(-11), 1440)
  var taps = 0
  for ahead in -6..=6 {
    for up in -6..=6 {
      for delay in [0, 60, 240] {
        for comet in Comet.all {
          if try_coasting_in(launched(ahead, up: up, comet: comet), 0, delay) { taps += 1 }
        }

        if try_coasting_in(at_b.after(Burn { ahead: 11 + ahead, up }), 1, delay) { taps += 1 }
      }
    }
  }

  expect taps > 0
}

test "a probe that will dock next time round isn't talked out of it, with its last puff" {
  // Two burns that cancel out leave one puff, once the probe is on a small loop from B.
  at_b = coasted(launched(-11), 1440)
  flight = coasted(at_b.after(Burn { ahead: 11, up: -51 }).after(Burn { up: 46 }), 276)
  expect flight.fuel == 1 and words.speed(flight.approach(1).speed()) == "9.5 cm/s"

  expect advice_for(flight) == :docking(1)
  expect at_end_of_hop(flight).has_sampled(1)
}

// Wastes all of the tank but this burn, in two that cancel out, and then fires it.
fn emptied_by(burn: Burn) -> Flight {
  flight = Flight(:seed_pearls)
  half = (flight.fuel - burn.cost()) / 2
  flight.after(Burn { up: half }).after(Burn { up: -half }).after(burn)
}

fn radio(flight: Flight, state: PlanState) -> Text {
  wording.words(advice_for(flight) else panic("no advice"), state)
}

test "an empty tank isn't called the end, when the probe will dock beyond the last dot" {
  flight = emptied_by(Burn { ahead: -1, up: -1 })
  end = at_end_of_hop(flight)
  expect end.fuel == 0 and end.docked_at() == 0 and end.tick == 5214

  (planned, fired) = (radio(flight, :drafted), radio(flight, :empty))
  expect planned == "That would empty the tank, with no docking in sight."
  expect fired == "The tank is empty, with no docking in sight. Coast on in hope, or retry the hop."
}

fn advice_with(flight: Flight, waiting: List<TimedBurn>, tap: Tap = :first) -> Advice? {
  advise(flight, Forecast(flight, waiting: waiting), tap: tap)
}

test "a probe that's waiting on a fragment is advised by the burns that it will make" {
  at_a = fly(:seed_pearls, [burn(0, -4)]).flight
  expect advice_with(at_a, [burn(1431, -1)]) == :missing(1)
  expect advice_with(at_a, [burn(1431, 1)]) == :receding(target: 1, is_ahead: true)
  expect advice_with(at_a, [burn(1431, -7)]) == :on_course(1)
  expect advice_with(at_a, [burn(1431, -7), burn(2871, 3)]) == :docking(1)
  expect advice_with(at_a, [burn(1431, 0, up: 116)]) == :adrift
}

test "a planned brake is counted on, and isn't called free" {
  in_ring = coasted(launched(-11), 1430)
  expect advice_with(in_ring, []) == :brake(:forward)
  expect advice_with(in_ring, [burn(1440, 3)]) == :hold_for_burn
  expect advice_with(in_ring, [burn(1440, 7)]) == :docking(1)
}

test "no tap is called for if it would be refused, or would go into a later burn" {
  in_ring = coasted(launched(-11), 1440)
  expect advice_with(in_ring, [burn(5000, 0, up: 108)]) == :brake(:forward)
  expect advice_with(in_ring, [burn(5000, 0, up: 109)]) == :adrift
  expect advice_with(in_ring, [], tap: :for_later) == :too_fast(1)
}

test "a burn that comes after the battery's end isn't said to empty the tank" {
  late = coasted(Flight(:seed_pearls), 7 * 1440)
  expect advice_with(late, [burn(8 * 1440, 120)]) == :fuel_set_aside
}

test "a stopped clock warns of passing A just when a brake for now is selected, and can go on" {
  var in_ring = launched(-3)
  while advice_for(in_ring) is not some(:brake(_)) { in_ring.coast() }
  now = in_ring.tick

  // One puff back aims the dots at B, which they reach before the last of these burns.
  (burns, selected, is_warned) = each(
    ([burn(now, -1), burn(now, 0)], 0, true),
    ([burn(now, -1), burn(now, 0)], 1, false),
    ([burn(now, -1), burn(now + 4000, 115)], 0, true),
    ([burn(now, -1), burn(now + 4000, 115)], 1, false),
    ([burn(now, -1), burn(now + 4000, 116)], 0, false),
  )
  planned = Plan { burns, selected }
  tap = next_tap(planned, now, now)
  expect advice_with(after_due(in_ring, burns), planned.waiting(now), tap: tap)
    == if is_warned { :brake_or_pass(thruster: :back, passing: 0, target: 1) } else { :docking(1) }
}
