import test_tabs { open_tab }
import ./player { fly_hop, text_of }

test "a hop can be flown with sound, which stays off once it's been turned off" with test_tabs {
  set_time_limit(120s)
  tab = open_tab("/")
  tab.set_frame_rate(4)
  tab.click("Fly to Seed Pearls")
  expect tab.attribute("Sound", "aria-pressed") == "true"
  tab.press("f")
  fly_hop(tab, 4)
  expect text_of(tab, ".collected") == "A"

  tab.click("Sound")
  tab.reload()
  expect tab.attribute("Sound", "aria-pressed") == "false"
}
