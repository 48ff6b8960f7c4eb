// The advice as the cockpit gives it, in its words and its color.
import test_tabs { BrowserTab, css, wait }
import ./player { begin, fly_hop, fuel, listed, says, tap_key, text_of, wait_to_hear }

with test_tabs

fn color_of_advice(tab: BrowserTab) -> Text {
  if tab.count(css(".radio.urgent")) == 1 { return "warning" }
  if tab.count(css(".radio.gentle")) == 1 { "green" } else { "plain" }
}

fn expect_advice(tab: BrowserTab, color: Str, words: Str) {
  expect text_of(tab, ".radio") == words and color_of_advice(tab) == color
}

// Plans a hop to B, which arrives at 11 cm/s, with this many puffs of braking.
fn plan_hop_to_b(brake: Int) -> BrowserTab {
  tab = begin()
  tab.press("f")
  tap_key(tab, "left", 11)
  tab.click("Add burn")
  tap_key(tab, "right", brake)
  tab
}

test "a planned brake that's too gentle is waited for, and then more is called for" {
  set_time_limit(120s)
  tab = plan_hop_to_b(3)
  tab.press("space")
  wait_to_hear(tab, "Hold on")
  expect_advice(
    tab,
    "plain",
    "Hold on. The probe will be slower after its next burn, but still too fast.",
  )

  while fuel(tab) == "109 puffs" { wait(100ms) }
  expect fuel(tab) == "106 puffs"
  expect_advice(tab, "warning", "Brake now: tap Forward →")
  expect text_of(tab, ".advised") == "Forward"

  tab.press("space")
  tab.click("Add burn")
  expect_advice(tab, "plain", "That's too fast to dock with B. Plan more braking in its ring.")
  expect tab.count(css(".advised")) == 0
}

test "a burn that empties the tank is warned of, before it's fired and after" {
  set_time_limit(120s)
  tab = begin()
  tap_key(tab, "right", 120)
  expect_advice(tab, "warning", "That would empty the tank without docking.")
  tab.press("space")
  expect_advice(tab, "warning", "The tank is empty. Retry the hop, or end the mission.")
}

test "the last puff of the tank is warned of, if it goes into a burn that won't fire" {
  set_time_limit(120s)
  tab = begin()
  tap_key(tab, "right", 60)
  tab.click("Add burn")
  tap_key(tab, ".", 40)
  tap_key(tab, "up", 59)
  expect says(tab, "This orbit is higher and slower")

  // The second of these is refused.
  for _ in 0..2 {
    tab.press("up")
    expect listed(tab) == "60 Forward now | 60 Up won't fire in 2.09 orbits"
    expect_advice(tab, "warning", "The last of the fuel is set aside for a burn that won't fire.")
  }
}

test "a player who skips A is pointed back to it, and is scored for the other two" {
  set_time_limit(120s)
  tab = plan_hop_to_b(7)
  expect_advice(tab, "green", "That will dock with B. Press Space or Fire.")
  fly_hop(tab, 0)
  expect text_of(tab, ".collected") == "B" and fuel(tab) == "102 puffs"

  fly_hop(tab, 5)
  expect text_of(tab, ".collected") == "B | C"
  expect_advice(
    tab,
    "plain",
    "Sample C is aboard. A lies behind. To fall behind, speed up: tap Forward → and watch the dots.",
  )

  tab.click("End mission")
  expect text_of(tab, ".points, .working") == "64 | 97 of 120 puffs left, times 2 of 3 samples"
  expect text_of(tab, "tbody td:nth-child(1)") == "Launch to B | B to C"
  expect text_of(tab, "tbody td:nth-child(2)") == "18 puffs | 5 puffs"
}
