import test_tabs { css, wait }
import ./player { battery, begin, begin_coasting, center_of, fuel, place_of, tap_key }

with test_tabs

test "the probe flies along its dots, and spends no fuel on the way" {
  tab = begin_coasting()
  tap_key(tab, "down", 10)
  dot = center_of(tab, ".forecast circle:nth-child(9)")
  expect (place_of(tab, ".probe") - dot).length() > 50.0

  // The ninth dot is a quarter of an orbit away, which takes nine seconds.
  wait(9s)
  expect (place_of(tab, ".probe") - dot).length() < 1.0
  expect fuel(tab) == "110 puffs" and battery(tab) == "7.75 orbits"
}

test "pressing things at random breaks nothing" {
  set_time_limit(120s)
  tab = begin()
  tab.run_random_steps(60)
  expect tab.count(css("h1")) == 1
}
