import test_tabs { open_tab, wait }
import ./player { Device, battery, fuel, open_on, place_of, text_of }

with test_tabs

test "each comet begins with its own fragments, fuel and battery" {
  (title, letters, tank, orbits) = each(
    ("Seed Pearls", "A | B | C", "120 puffs", "8.00 orbits"),
    ("The Necklace", "A | B | C | D | E", "200 puffs", "9.00 orbits"),
    ("Loose Strand", "A | B | C | D | E | F | G", "280 puffs", "11.00 orbits"),
  )
  tab = open_tab("/")
  tab.press("left")
  tab.click("Fly to {title}")
  expect text_of(tab, "h1") == title and text_of(tab, ".fragment text") == letters
  expect fuel(tab) == tank and battery(tab) == orbits and tab.is_visible("Coast")
}

test "the tour moves, unless the visitor has asked for less motion" {
  is_reduced = each(false, true)
  tab = open_on(Device { wants_less_motion: is_reduced })
  before = place_of(tab, ".probe")
  wait(2s)
  expect (place_of(tab, ".probe") == before) == is_reduced
}
