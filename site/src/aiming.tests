import test_tabs { css }
import ./player { Device, attribute_of, begin_coasting, begin_on, fuel, text_of }

with test_tabs

test "a drag stops the clock and plans a burn that way, which waits to be fired" {
  tab = begin_coasting()
  tab.point_at(css(".aiming"), 400.0, 200.0)
  tab.pointer_down()
  tab.point_at(css(".aiming"), 370.0, 200.0)
  tab.point_at(css(".aiming"), 348.0, 148.0)
  tab.pointer_up()
  tab.point_at(css(".aiming"), 100.0, 100.0)
  expect text_of(tab, ".thruster-back .count, .thruster-up .count") == "4 | 4"
  expect attribute_of(tab, ".plan-arrow", "transform").ends_with("rotate(-135)")
  expect fuel(tab) == "120 puffs"

  tab.click("Fire 8 puffs")
  expect fuel(tab) == "112 puffs" and tab.count(css(".plan-arrow")) == 0
}

test "firing in the middle of a drag doesn't plan the same puffs again" {
  tab = begin_coasting()
  tab.point_at(css(".aiming"), 400.0, 200.0)
  tab.pointer_down()
  tab.point_at(css(".aiming"), 462.0, 200.0)
  tab.press("space")
  tab.point_at(css(".aiming"), 474.0, 200.0)
  expect fuel(tab) == "115 puffs" and tab.is_visible("Fire 1 puff")
}

test "a touch that's interrupted spends nothing, and a tap on a thruster is one puff" {
  tab = begin_on(Device { has_touch: true })
  tab.finger_down(css(".aiming"), 200.0, 100.0)
  tab.finger_move(css(".aiming"), 200.0, 140.0)
  tab.cancel_touch()
  tab.tap("Down")
  expect fuel(tab) == "120 puffs" and tab.is_visible("Fire 4 puffs")
}
