// Whole hops that arrive at the limit of 5 cm/s, or just over it. A probe that sets out from rest
// has the speed of its burn again after each orbit.
import test_tabs { css, wait }
import ./flight { Burn }
import ./forecast { Forecast }
import ./logbook { Hop }
import ./pilots { burn, coasted, fly }
import ./player { battery, begin, fly_hop, fuel, tap_key, text_of }
import ./words

test "five puffs back dock at the Necklace's first fragment, with no call to brake" with test_tabs {
  set_time_limit(120s)
  tab = begin(comet: "The Necklace")
  tap_key(tab, "left", 5)
  expect text_of(tab, ".pass text") == "Will dock | in 1.00 orbits"

  tab.press("f")
  tab.press("space")
  expect text_of(tab, ".reading") == "2.15 km | 5.0 cm/s"
  expect text_of(tab, ".met dt") == "Relative speed" and tab.count(css(".reading svg")) == 1
  while tab.count(css(".collected")) == 0 {
    expect text_of(tab, ".radio") == "Hands off. The probe will coast in and dock with A."
    wait(100ms)
  }

  expect text_of(tab, ".collected") == "A"
  expect fuel(tab) == "195 puffs" and battery(tab) == "8.00 orbits"
}

test "the same hop docks after a wait of two orbits" {
  flight = fly(:necklace, [burn(2 * 1440, -5)]).flight
  expect flight.docked_at() == 0 and flight.fuel == 195
  expect words.orbits(flight.comet.last_tick() - flight.tick) == "6.00 orbits"
}

test "five puffs back go from B to C in Seed Pearls" with test_tabs {
  set_time_limit(120s)
  tab = begin()
  tab.press("f")
  fly_hop(tab, 11)
  expect text_of(tab, ".collected") == "B"

  tap_key(tab, "left", 5)
  expect text_of(tab, ".verdict") == "Will dock"
  fly_hop(tab, 0)
  tab.click("End mission")
  expect text_of(tab, "tbody tr:nth-child(2) td") == "B to C | 5 puffs | 1.00 orbits"
}

test "five puffs forward go from C to B in Seed Pearls" {
  flight = fly(:seed_pearls, [burn(0, -16), burn(1440, 16), burn(1441, 5)]).flight
  [Hop { to: some(2), .. }, hop] = logbook.hops(flight) else panic("it didn't hop from C")
  expect hop.to == 1 and hop.puffs == 5 and words.orbits(hop.ticks) == "1.00 orbits"
}

test "one more puff, upward, is too fast by a tenth of a centimeter a second" with test_tabs {
  set_time_limit(120s)
  tab = begin(comet: "The Necklace")
  tap_key(tab, "left", 5)
  tap_key(tab, "up", 1)
  expect text_of(tab, ".pass text") == "Too fast: 5.1 cm/s | in 1.00 orbits"
  expect not fly(:necklace, [burn(0, -5, up: 1)]).flight.has_sampled(0)
}

test "seven puffs back cross B's ring too fast" {
  flight = fly(:seed_pearls, [burn(0, -4)]).flight.after(Burn { ahead: -7 })
  forecast = Forecast(flight)
  pass = forecast.pass else panic("no pass")
  expect not forecast.will_dock and pass.fragment == 1 and pass.is_near()
  expect words.speed(pass.speed()) == "7.0 cm/s"

  later = coasted(flight, 2000)
  expect later.approach(1).offset().x > 300.0 and not later.has_sampled(1)
}
