import test_tabs { BrowserTab, css, open_tab, wait }
import ./player { battery, begin, fly_hop, fuel, listed, place_of, selected, tap_key, text_of }

with test_tabs

test "a planned brake docks by itself, and its fuel goes only when it fires" {
  set_time_limit(300s)
  tab = begin()
  tab.press("f")
  fly_hop(tab, 4)
  tap_key(tab, "left", 7)
  expect text_of(tab, ".verdict") == "Too fast: 7.0 cm/s"
  tab.click("Add burn")
  expect listed(tab) == "7 Back now | No puffs in 1.00 orbits"
  tab.press("right")
  expect text_of(tab, ".verdict") == "Too fast: 6.0 cm/s"
  tap_key(tab, "right", 2)
  expect text_of(tab, ".verdict") == "Will dock" and selected(tab) == "3 Forward in 1.00 orbits"
  expect text_of(tab, ".total") == "10 puffs" and fuel(tab) == "116 puffs"
  expect place_of(tab, ".burn-mark:not(.selected)") == place_of(tab, ".probe")
  expect (place_of(tab, ".burn-mark.selected") - place_of(tab, ".marker")).length() < 0.2

  tab.click("Fire 7 puffs")
  expect listed(tab) == "3 Forward in 1.00 orbits" and selected(tab) == ""
  while listed(tab).starts_with("3 Forward") {
    expect fuel(tab) == "109 puffs"
    expect text_of(tab, ".radio") == "Hands off. The probe will fly its plan and dock with B."
    wait(200ms)
  }

  wait(200ms)
  expect text_of(tab, ".collected") == "A | B"
  expect fuel(tab) == "106 puffs" and battery(tab) == "6.11 orbits"
}

test "a burn at the tick of the docking won't fire, and is dropped at no cost" {
  set_time_limit(120s)
  tab = begin()
  tap_key(tab, "left", 4)
  tab.press("n")
  tap_key(tab, "down", 3)
  expect listed(tab) == "4 Back now | 3 Down won't fire in 0.89 orbits"
  expect text_of(tab, ".total") == "7 puffs" and tab.count(css(".burn-mark")) == 1

  tab.press("f")
  fly_hop(tab, 0)
  expect fuel(tab) == "116 puffs" and battery(tab) == "7.11 orbits"
  expect listed(tab) == "No puffs now" and selected(tab) == "No puffs now"
}

// With no plan, Loose Strand has a nearest miss that isn't marked, so the burn mustn't go there.
fn two_later_burns() -> BrowserTab {
  tab = begin(comet: "Loose Strand")
  tap_key(tab, "n", 2)
  for key in ["left", "left", "up"] { tab.press(key) }
  tab.click("No puffs in 0.05 orbits")
  tab.press("down")
  expect listed(tab) == "No puffs now | 1 Down in 0.05 orbits | 2 Back, 1 Up in 0.10 orbits"
  tab
}

test "the thrusters change the burn that was clicked, and Remove and Clear go back to now" {
  tab = two_later_burns()
  expect text_of(tab, ".count") == "1" and text_of(tab, ".total") == "4 puffs"
  expect tab.count(css(".burn-mark")) == 3 and tab.count(css(".plan-arrow")) == 2

  tab.click("Remove")
  expect listed(tab) == "No puffs now | 2 Back, 1 Up in 0.10 orbits"
  expect selected(tab) == "No puffs now"
  tab.click("Clear")
  expect listed(tab) == "No puffs now" and selected(tab) == "No puffs now"
  expect tab.is_disabled("Remove") and tab.is_disabled("Clear") and fuel(tab) == "280 puffs"
}

test "the help, another window and a reload leave the selection alone" {
  tab = two_later_burns()
  tab.press("?")
  tab.click("Got it")
  tab.hide()
  tab.show()
  tab.reload()
  expect selected(tab) == "1 Down in 0.05 orbits"
}

test "while the clock runs, a click on a burn or Add burn stops it, and Clear doesn't" {
  tab = two_later_burns()
  tab.click("Fire as planned")
  expect listed(tab) == "1 Down in 0.05 orbits | 2 Back, 1 Up in 0.10 orbits"
  expect tab.is_disabled("Remove")

  control = each("2 Back, 1 Up in 0.10 orbits", "Add burn", "Clear")
  tab.click(control)
  expect tab.is_visible("Pause and plan") == (control == "Clear")
  match control {
    "Clear" => expect listed(tab) == "" and tab.is_visible("No burn is waiting")
    "Add burn" => expect tab.count(css(".burn")) == 4 and selected(tab).starts_with("No puffs in")
    else => expect tab.count(css(".burn")) == 3 and selected(tab) == control
  }
}

test "a burn is timed to a swaying fragment, and waits for its tick through any reload" {
  set_time_limit(300s)
  tab = begin(comet: "Loose Strand")
  tap_key(tab, "left", 4)
  for _ in 0..6 { tab.click("Later") }
  expect text_of(tab, ".verdict") == "Too fast: 7.0 cm/s"
  tab.click("Later")

  // The reloads are at ticks 0, 200 and 800.
  for (time, burns, tank) in [
    (0s, "4 Back in 0.35 orbits", 280),
    (5100ms, "No puffs now | 4 Back in 0.21 orbits", 280),
    (15_100ms, "No puffs now", 276),
  ] {
    if time > 0s { tab.press("space") }
    wait(time)
    tab.reload()
    expect listed(tab) == burns and fuel(tab) == "{tank} puffs"
    expect text_of(tab, ".verdict") == "Will dock"
  }

  tab.press("f")
  fly_hop(tab, 0)
  expect text_of(tab, ".collected") == "A" and battery(tab) == "9.55 orbits"
}

test "one press of Earlier lets a burn fire before the docking" {
  set_time_limit(120s)
  tab = begin()
  for key in ["left", "left", "left", "left", "n", "down", "down", "down", ",", "f"] {
    tab.press(key)
  }

  expect listed(tab) == "4 Back now | 3 Down in 0.84 orbits"
  fly_hop(tab, 0)
  expect text_of(tab, ".collected") == "A"
  expect fuel(tab) == "113 puffs" and battery(tab) == "7.16 orbits"
}

test "a tap that the plan leaves no fuel for is refused, and a retry gives back the rest" {
  set_time_limit(120s)
  tab = begin()
  tab.key_down("up")
  wait(11_950ms)
  tab.key_up("up")
  tap_key(tab, ".", 10)
  expect listed(tab) == "118 Up in 0.50 orbits"
  tab.press("f")
  tab.press("space")
  tap_key(tab, "left", 3)
  wait(4400ms)
  expect fuel(tab) == "118 puffs" and listed(tab) == "118 Up in 0.01 orbits"
  expect text_of(tab, ".radio") == "The plan will empty the tank, with no docking in sight."

  if each(true, false) {
    wait(300ms)
    expect fuel(tab) == "0 puffs" and tab.is_visible("Pause and plan")

    // A page that opens now gets what a crash would leave.
    expect fuel(open_tab("/")) == "0 puffs"
  } else {
    tab.press("r")
    expect fuel(tab) == "120 puffs"
    expect listed(tab) == "1 Back now | 1 Back now | 118 Up in 0.50 orbits"
  }
}
