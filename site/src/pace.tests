import test_tabs { BrowserTab, wait }
import ./flight { Burn }
import ./player { begin, fuel, tap_as_advised, tap_key, text_of }

test "a fast crossing of a ring takes ten real seconds, even at fast forward" {
  // Nineteen puffs down swing out to A, and reach it at 19 cm/s.
  var flight = Flight(:seed_pearls)
  expect flight.fire(Burn { up: -19 })
  expect tick_ms(flight, false) == 25.0 and tick_ms(flight, true) == 6.25

  var inside_ms = 0.0
  for _ in 0..orbit.ticks_per_orbit {
    if flight.approach(0).is_near() { inside_ms += tick_ms(flight, true) }
    flight.coast()
  }

  expect 10_000.0 < inside_ms < 11_000.0
}

fn says(tab: BrowserTab, words: Str) -> Bool { text_of(tab, ".radio").starts_with(words) }

fn wait_to_hear(tab: BrowserTab, words: Str) {
  for _ in 0..600 {
    if says(tab, words) { return }
    wait(100ms)
  }

  panic("the advice never said {words}")
}

// Starts half a second late, and taps four times a second for as long as "Brake now" shows.
fn brake_as_a_person_would(tab: BrowserTab) {
  wait_to_hear(tab, "Brake now")
  wait(500ms)
  while says(tab, "Brake now") {
    tap_as_advised(tab)
    wait(250ms)
  }
}

test "a player who brakes when told to has time to dock on the first hop" with test_tabs {
  set_time_limit(120s)
  tab = begin()
  tap_key(tab, "left", 3)
  tap_key(tab, "up", each(0, 3))
  if each(false, true) { tab.press("f") }
  tab.press("space")
  brake_as_a_person_would(tab)
  wait(2s)
  expect text_of(tab, ".collected") == "A"
}

test "so does one who has been told to hold on first" with test_tabs {
  set_time_limit(120s)
  tab = begin(comet: "Loose Strand")
  tap_key(tab, "left", 10)
  if each(false, true) { tab.press("f") }
  tab.press("space")
  wait_to_hear(tab, "Hold on")
  brake_as_a_person_would(tab)
  wait(2s)
  expect text_of(tab, ".collected") == "B"
}

test "a player who never brakes is told to for 25 seconds, and gets no sample" with test_tabs {
  set_time_limit(120s)
  tab = begin()
  tap_key(tab, "left", 3)
  if each(false, true) { tab.press("f") }
  tab.press("space")
  wait_to_hear(tab, "Brake now")

  // That's 167 ticks, or 25.05 seconds, and a frame takes a tenth of a second.
  wait(24_900ms)
  expect says(tab, "Brake now")
  wait(200ms)
  expect not says(tab, "Brake now")
  expect text_of(tab, ".collected") == "" and fuel(tab) == "117 puffs"
}
