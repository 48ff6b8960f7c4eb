import test_tabs { open_tab, wait }
import ./player { attribute_of, begin, fly_hop, place_of, points_of, tap_key, text_of }

with test_tabs

test "a ring is drawn at the docking distance, on the same scale as the string" {
  tab = begin()
  three_kilometers = -place_of(tab, "[data-fragment=A]").x
  radius = attribute_of(tab, "[data-fragment=A] .ring", "r").to_float() else 0.0
  expect radius.is_near(three_kilometers / 10.0, 0.05)
}

test "the trail runs from the latest fragment to the probe, and the earlier hop stays behind it" {
  tab = begin()
  launch = place_of(tab, ".probe")
  tab.press("f")
  fly_hop(tab, 4)
  tap_key(tab, "down", 20)
  tab.press("space")
  wait(2s)

  earlier = points_of(tab, ".trail.earlier")
  current = points_of(tab, ".trail:not(.earlier)")
  fragment = place_of(tab, "[data-fragment=A]")
  expect earlier.first() == launch and earlier.last() == fragment
  expect current.first() == fragment and current.last() == place_of(tab, ".probe")
  expect current.last() != fragment
}

test "a swaying fragment's ring is marked where it will be" {
  tab = open_tab("/")
  tab.click("Fly to Loose Strand")
  tab.press("left")
  expect text_of(tab, ".when") == "in 2.57 orbits"

  // A sways 360 m to each side of a point that's 7,400 m back, and it starts at the front. So
  // after 2.57 orbits it's 326 m behind that point.
  ratio = place_of(tab, ".ring-then").x / place_of(tab, "[data-fragment=A]").x
  expect ratio.is_near(7726.0 / 7040.0, 0.001)
}
