import test_tabs { becomes_true, css, wait }
import ./player { attribute_of, begin, place_of, tap_key, text_of }
import ./vector { Vector }

with test_tabs

test "the gauges show the real probe, and not the plan" {
  tab = begin()
  tap_key(tab, "left", 3)
  tap_key(tab, "up", 4)
  expect text_of(tab, ".gauge dt") == "Distance to A | Relative speed"
  expect text_of(tab, ".reading") == "1.75 km | 0.0 cm/s"
  expect text_of(tab, ".limit") == "Dock within 300 m | Dock within 5.0 cm/s"

  tab.press("space")
  expect text_of(tab, ".reading") == "1.75 km | 5.0 cm/s"
  expect place_of(tab, ".blip") == Vector { x: -54.0 }
  expect attribute_of(tab, ".blip path", "d") == "M 0,0 L -5.4,-7.2"
}

test "a probe that's near enough but too fast gets no sample until it brakes" {
  set_time_limit(120s)
  tab = begin()
  tap_key(tab, "down", 19)
  tab.press("space")
  expect becomes_true(25s, () => text_of(tab, ".advised") == "Down")
  expect text_of(tab, ".met dt") == "Distance to A" and tab.count(css(".collected")) == 0
  expect text_of(tab, ".radio") == "Brake now: tap Down ↓"

  // The key is still held when the probe docks, and that mustn't start a plan.
  tab.key_down("down")
  wait(4s)
  expect text_of(tab, ".collected") == "A" and tab.is_visible("Coast")
  expect text_of(tab, ".gauge dt") == "Distance to B | Relative speed"
}
