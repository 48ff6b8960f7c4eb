import test_tabs { BrowserTab, css }
import ./player { begin, fuel, tap_key }

with test_tabs

fn is_fuel_low(tab: BrowserTab) -> Bool { tab.count(css("[data-supply=Fuel].low")) == 1 }

test "the fuel's bar warns once less than a fifth is left, and a plan doesn't count" {
  set_time_limit(120s)
  tab = begin()
  tap_key(tab, "up", 96)
  tap_key(tab, "space", 2)
  expect fuel(tab) == "24 puffs" and not is_fuel_low(tab)
  tab.press("up")
  expect not is_fuel_low(tab)
  tab.click("Fire 1 puff")
  expect fuel(tab) == "23 puffs" and is_fuel_low(tab)
}
