// Retries on the page, from the miss to the docking that follows.
import test_tabs { BrowserTab, css, wait }
import ./player {
  battery, begin, begin_coasting, fly_hop, fuel, listed, place_of, selected, tap_key, text_of,
}

with test_tabs

// The readings are compared as text, which is right below ten orbits.
fn run_until_battery(tab: BrowserTab, orbits: Str) {
  while battery(tab) > orbits { wait(100ms) }
}

test "a near miss comes back, and one more puff docks" {
  set_time_limit(120s)
  tab = begin()
  tap_key(tab, "left", 5)
  tab.press("f")
  tab.press("space")
  run_until_battery(tab, "7.17 orbits")
  tab.press("r")
  expect fuel(tab) == "120 puffs" and battery(tab) == "8.00 orbits"
  expect listed(tab) == "5 Back now" and selected(tab) == "5 Back now"
  expect text_of(tab, ".verdict") == "Misses by 353 m"

  tab.press("right")
  expect text_of(tab, ".verdict") == "Will dock"
  fly_hop(tab, 0)
  expect text_of(tab, ".collected") == "A"
  expect fuel(tab) == "116 puffs" and battery(tab) == "7.11 orbits"
}

test "a later burn comes back selected, with no burn for now in front of it" {
  set_time_limit(120s)
  tab = begin(comet: "Loose Strand")
  tap_key(tab, "left", 4)
  for _ in 0..6 { tab.click("Later") }
  tab.press("f")
  tab.press("space")
  wait(6300ms)
  expect fuel(tab) == "276 puffs"
  tab.click("Retry hop")
  expect fuel(tab) == "280 puffs"
  expect listed(tab) == "4 Back in 0.30 orbits" and selected(tab) == listed(tab)

  tab.click("Later")
  expect text_of(tab, ".verdict") == "Will dock"
  fly_hop(tab, 0)
  expect text_of(tab, ".collected") == "A"
  expect fuel(tab) == "276 puffs" and battery(tab) == "9.55 orbits"
}

// Docks with A, and sets out for B with a brake that's too gentle. It returns at about tick 2000.
fn on_the_way_to_b() -> BrowserTab {
  tab = begin()
  tab.press("f")
  fly_hop(tab, 4)
  tap_key(tab, "left", 7)
  tab.click("Add burn")
  tab.press("right")
  tab.press("space")
  run_until_battery(tab, "6.61 orbits")
  expect fuel(tab) == "109 puffs"
  tab
}

test "fired and waiting burns both come back, but not an earlier hop's, through any reload" {
  set_time_limit(300s)
  tab = on_the_way_to_b()
  if each(false, true) {
    run_until_battery(tab, "5.92 orbits")
    expect fuel(tab) == "108 puffs"
  }

  reload = each("never", "before", "after")
  if reload == "before" { tab.reload() }
  tab.press("r")
  if reload == "after" { tab.reload() }
  expect fuel(tab) == "116 puffs" and place_of(tab, ".probe") == place_of(tab, ".fragment.sampled")
  expect listed(tab) == "7 Back now | 1 Forward in 1.00 orbits" and selected(tab) == "7 Back now"
  expect text_of(tab, ".total") == "8 puffs"
}

test "a brake that comes back can be mended, and the last hop comes back after the mission" {
  set_time_limit(300s)
  tab = on_the_way_to_b()
  tab.press("r")
  tab.click("1 Forward in 1.00 orbits")
  tap_key(tab, "right", 2)
  fly_hop(tab, 0)
  expect text_of(tab, ".collected") == "A | B"
  expect fuel(tab) == "106 puffs" and battery(tab) == "6.11 orbits"

  fly_hop(tab, 5)
  expect text_of(tab, ".points") == "101"
  wait(1s)
  tab.click("Retry last hop")
  expect fuel(tab) == "106 puffs" and battery(tab) == "6.11 orbits"
  expect listed(tab) == "5 Back now" and text_of(tab, ".verdict") == "Will dock"

  tab.click("End mission")
  tab.click("All comets")
  expect text_of(tab, "nav button:first-child .best") == "Gold pearl · best score 101"
}

test "each puff by hand comes back as a burn, and a second R changes nothing" {
  set_time_limit(120s)
  tab = begin_coasting()
  wait(3600ms)
  tap_key(tab, "left", 2)
  wait(3600ms)
  tab.press("up")
  wait(2800ms)
  for _ in 0..2 {
    tab.press("r")
    expect listed(tab) == "1 Back in 0.10 orbits | 1 Back in 0.10 orbits | 1 Up in 0.20 orbits"
    wait(5s)
    expect fuel(tab) == "120 puffs" and battery(tab) == "8.00 orbits"
  }

  tab.press("f")
  fly_hop(tab, 0)
  expect text_of(tab, ".collected") == "A"
  expect fuel(tab) == "117 puffs" and battery(tab) == "6.06 orbits"
}

test "a plan that comes back can fill the tank, and stays gone once it's cleared" {
  set_time_limit(120s)
  tab = begin()
  tab.key_down("up")
  wait(11_950ms)
  tab.key_up("up")
  tap_key(tab, ".", 10)
  tab.press("space")
  wait(1800ms)
  tap_key(tab, "left", 3)
  wait(1s)
  tab.press("r")
  tab.press("left")
  expect listed(tab) == "1 Back in 0.05 orbits | 1 Back in 0.05 orbits | 118 Up in 0.50 orbits"
  expect fuel(tab) == "120 puffs" and text_of(tab, ".total") == "120 puffs"

  tab.click("Clear")
  expect listed(tab) == "No puffs now"
  tab.press("r")
  expect listed(tab) == "No puffs now"
}

test "a burn that the mission's end dropped doesn't come back, and a launch begins with none" {
  set_time_limit(120s)
  tab = on_the_way_to_b()
  tab.click("End mission")
  tab.click("Retry last hop")
  expect listed(tab) == "7 Back now"

  tab.click("End mission")
  tab.click("Fly again")
  expect listed(tab) == "No puffs now"
  tab.press("space")
  wait(2500ms)
  tab.press("r")
  expect listed(tab) == "No puffs now" and selected(tab) == "No puffs now"
}
