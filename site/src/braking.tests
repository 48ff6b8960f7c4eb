// Brakes in one fragment's ring that happen to aim the dots at a docking with another.
import test_tabs { BrowserTab, becomes_true, wait }
import ./player { begin, fuel, listed, says, tap_as_advised, tap_key, text_of, wait_to_hear }

with test_tabs

// Stops the clock in A's ring, and plans the one puff that aims the dots at B.
fn plan_first_puff_of_brake() -> BrowserTab {
  tab = begin()
  tap_key(tab, "left", 3)
  tab.press("f")
  tab.press("space")
  wait_to_hear(tab, "Brake now")
  tab.press("space")
  tab.press("left")
  tab
}

test "a planned brake says that it would give up its fragment, and is advised to the end" {
  set_time_limit(120s)
  tab = plan_first_puff_of_brake()
  expect text_of(tab, ".radio") == "Brake now, or you'll pass A and dock with B: tap Back ←"
  expect text_of(tab, ".advised") == "Back 1" and text_of(tab, ".verdict") == "Will dock"

  while says(tab, "Brake now") { tap_as_advised(tab) }
  expect listed(tab) == "14 Back, 1 Up now"
  expect text_of(tab, ".radio") == "That will dock with A. Press Space or Fire."
  tab.press("space")
  wait(1s)
  expect text_of(tab, ".collected") == "A" and fuel(tab) == "102 puffs"
}

test "a player who wants the other fragment can still fire, and is then left alone" {
  set_time_limit(120s)
  tab = plan_first_puff_of_brake()
  tab.click("Add burn")
  expect text_of(tab, ".radio") == "That will dock with B. Press Space or Fire."

  for _ in 0..2 {
    tab.press("space")
    expect text_of(tab, ".radio") == "Hands off. The probe will coast in and dock with B."
  }

  tab.set_frame_rate(4)
  tab.press("space")
  expect becomes_true(60s, () => tab.is_visible("Coast"))
  expect text_of(tab, ".collected") == "B" and fuel(tab) == "116 puffs"
}
