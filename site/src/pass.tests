import test_tabs { becomes_true, css, wait }
import ./player { battery, begin, fuel, place_of, tap_key, text_of }

with test_tabs

test "the caption and the radio tell a miss, a fast crossing and a docking apart" {
  tab = begin()
  expect tab.count(css(".pass")) == 0
  expect text_of(tab, ".radio")
    == "A lies ahead. To get ahead, slow down: tap Back ← and watch the dots."

  tap_key(tab, "down", 10)
  expect text_of(tab, ".pass text") == "Misses by 833 m | in 0.50 orbits"
  expect text_of(tab, ".radio") == "The dots miss A. Nudge them into its ring."

  tab.press("escape")
  tap_key(tab, "left", 11)
  expect text_of(tab, ".pass text") == "Too fast: 11.0 cm/s | in 1.00 orbits"
  expect (place_of(tab, ".marker") - place_of(tab, "[data-fragment=B]")).length() < 1.0

  tap_key(tab, "right", 7)
  expect text_of(tab, ".pass text") == "Will dock | in 0.89 orbits"
  expect text_of(tab, ".radio") == "That will dock with A. Press Space or Fire."
  tab.press("space")
  wait(3600ms)
  expect text_of(tab, ".pass text") == "Will dock | in 0.79 orbits"
  expect text_of(tab, ".radio") == "Hands off. The probe will coast in and dock with A."
}

test "the letter and the time that come with \"Will dock\" are those of the real docking" {
  set_time_limit(120s)

  // This hop passes A, which is the nearest, and docks with B after 1,637 ticks.
  tab = begin(comet: "Loose Strand")
  tap_key(tab, "left", 10)
  tap_key(tab, "up", 6)
  expect text_of(tab, ".pass text") == "Will dock | in 1.14 orbits"
  expect text_of(tab, ".radio") == "That will dock with B. Press Space or Fire."
  expect text_of(tab, ".gauge dt") == "Distance to B | Relative speed"
  expect place_of(tab, ".pass g").x == place_of(tab, "[data-fragment=B]").x

  tab.press("f")
  tab.press("space")
  expect becomes_true(40s, () => tab.is_visible("Coast"))
  expect text_of(tab, ".collected") == "B" and battery(tab) == "9.86 orbits"
}

test "a probe that's at its nearest already is told so" {
  tab = begin()
  tap_key(tab, "up", 10)
  expect text_of(tab, ".pass text") == "Misses by 1.75 km | now"
}

test "a hop that takes nearly two orbits is seen to dock" {
  set_time_limit(120s)
  tab = begin()
  tap_key(tab, "left", 2)
  expect text_of(tab, ".pass text") == "Will dock | in 1.81 orbits"

  tab.press("f")
  tab.click("Fire 2 puffs")
  expect becomes_true(60s, () => tab.is_visible("Coast"))
  expect text_of(tab, ".collected") == "A"
  expect fuel(tab) == "118 puffs" and battery(tab) == "6.19 orbits"
}
