import test_tabs { css, wait }
import ./player { battery, begin, begin_coasting, fuel, points_of, text_of }

with test_tabs

test "each picture goes the way that its caption says" {
  tab = begin()
  tab.click("How to fly")
  (name, lead, rise, comes_home) = each(
    ("forward", -1.0, 1.0, false),
    ("back", 1.0, -1.0, false),
    ("up", -1.0, 1.0, true),
    ("down", 1.0, -1.0, true),
  )
  path = points_of(tab, ".path-{name}")
  expect (path[0].y - path[18].y) * rise > 0.0 and (path[36].x - path[0].x) * lead > 0.0
  expect ((path[72] - path[0]).length() < 0.2) == comes_home
}

test "the help stops the clock, and takes the keys until it's closed" {
  tab = begin_coasting()
  tab.key_down("up")
  tab.press("?")
  tab.press("left")
  wait(2s)
  tab.key_up("up")
  tab.press("escape")
  expect tab.count(css("dialog")) == 0
  expect fuel(tab) == "119 puffs" and battery(tab) == "8.00 orbits" and tab.is_visible("Coast")
}

test "a key that's held doesn't go on filling the plan behind the help" {
  tab = begin()
  tab.key_down("left")
  tab.press("?")
  wait(2s)
  tab.key_up("left")
  tab.press("escape")
  expect text_of(tab, ".count") == "1"
}

test "the help says that a brake can be planned" {
  tab = begin()
  tab.press("?")
  expect tab.has_text(css("dialog"), "stop the clock in the ring and plan the whole brake")
}

test "the help explains the plan, and lists its keys" {
  tab = begin()
  tab.press("?")
  for words in [
    "each burn fires by itself",
    "Move the burn earlier",
    "Move the burn later",
    "Add a burn to the plan",
  ] {
    expect tab.has_text(css("dialog"), words)
  }
}

test "the help says what a retry gives back, and what it leaves out" {
  tab = begin()
  tab.press("?")
  expect tab.has_text(css("dialog"), "gives you the hop's burns back as the plan")
  expect tab.has_text(css("dialog"), "three orbits ahead, so any later burn is left out")
}
