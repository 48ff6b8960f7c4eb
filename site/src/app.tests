import test_tabs { wait }
import ./player { battery, begin_coasting, center_of, fuel, place_of, tap_key }

with test_tabs

test "the probe flies along its dots, and spends no fuel on the way" {
  tab = begin_coasting()
  tap_key(tab, "down", 10)
  halfway = center_of(tab, ".forecast circle:nth-child(12)")
  expect (place_of(tab, ".probe") - halfway).length() > 50.0

  // The twelfth dot is a quarter of an orbit away, which takes nine seconds.
  wait(9s)
  expect (place_of(tab, ".probe") - halfway).length() < 1.0
  expect fuel(tab) == "110 puffs" and battery(tab) == "7.75 orbits"
}
