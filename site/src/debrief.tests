import test_tabs { css, wait }
import ./player {
  Device, attribute_of, battery, begin, begin_on, fly_hop, fly_seed_pearls, fuel, place_of,
  points_of, tap_key, text_of, waste_fuel,
}

with test_tabs

test "a player who follows the advice visits every pearl, and gets a score and a route" {
  set_time_limit(120s)
  tab = begin()
  fly_seed_pearls(tab)
  expect text_of(tab, "h1") == "Every pearl visited"
  expect text_of(tab, ".points, .working, .award strong")
    == "101 | 101 of 120 puffs left | Gold pearl"
  expect text_of(tab, "tbody td:nth-child(1)") == "Launch to A | A to B | B to C"
  expect text_of(tab, "tbody td:nth-child(2)") == "4 puffs | 10 puffs | 5 puffs"

  // Each leg of the drawing dips below the line, and ends on the fragment that it docked with.
  for number in 1..=3 {
    leg = points_of(tab, ".leg:nth-child({number})")
    fragment = place_of(tab, ".landmark:nth-of-type({number})")
    expect leg.last() == fragment and leg.any(place => place.y > fragment.y + 30.0)
  }

  // B is 3 km from A, and the first hop dips by 367 m.
  span = place_of(tab, ".landmark:nth-of-type(2)").x - place_of(tab, ".landmark:nth-of-type(1)").x
  expect attribute_of(tab, ".ruler", "d") == "M 22 298 h {(span / 3.0).to_fixed(1)}"
  first_leg = points_of(tab, ".leg:first-child")
  dip = (first_leg.map(place => place.y).max() else 0.0) - first_leg[0].y
  expect tab.is_visible("heights ×2 · planet ↓") and dip.is_near(2.0 * span * 366.7 / 3000.0, 0.2)

  tab.click("On to The Necklace")
  expect fuel(tab) == "200 puffs" and battery(tab) == "9.00 orbits" and tab.is_disabled("Retry hop")
}

test "a complete mission that's over par wins silver, and bronze beyond twice that" {
  set_time_limit(120s)
  (wasted, score, medal) = each((2, "97", "Silver pearl"), (13, "75", "Bronze pearl"))
  tab = begin()
  tab.press("f")
  waste_fuel(tab, wasted)
  fly_hop(tab, 4)
  tap_key(tab, "left", 7)
  tab.click("Add burn")
  tap_key(tab, "right", 3)
  fly_hop(tab, 0)
  fly_hop(tab, 5)
  expect text_of(tab, ".points") == score and text_of(tab, ".award strong") == medal
  expect text_of(tab, ".award").ends_with("Gold takes every sample for 22 puffs or fewer.")
}

test "a mission that's ended early scores for its share of the samples, and not for an unfired plan" {
  tab = begin()
  tab.press("f")
  fly_hop(tab, 4)
  tap_key(tab, "up", 5)
  tab.press("space")
  tab.press("space")
  tap_key(tab, "up", 30)
  tab.click("End mission")
  expect text_of(tab, "h1") == "Mission ended early"
  expect text_of(tab, ".points, .working, .award strong")
    == "37 | 111 of 120 puffs left, times 1 of 3 samples"
  expect tab.texts(css("tbody td")) == [
    "Launch to A", "4 puffs", "0.89 orbits", "A to open space", "5 puffs",
    "0.00 orbits",
  ]
  expect tab.count(css(".exhaust")) == 2

  // The keys fly nothing now.
  tab.press("up")
  tab.press("space")
  expect text_of(tab, ".points") == "37"

  tab.click("Retry last hop")
  expect fuel(tab) == "116 puffs" and text_of(tab, ".collected") == "A"
}

test "a probe that stayed on its fragment isn't logged as leaving it" {
  tab = begin()
  tab.press("f")
  fly_hop(tab, 4)
  tab.press("space")
  wait(3s)
  tab.click("End mission")
  expect text_of(tab, "tbody tr:last-child td") == "Waiting at A | 0 puffs | 0.33 orbits"
}

test "ending before the launch scores nothing" {
  tab = begin()
  tab.click("End mission")
  expect text_of(tab, ".points") == "0" and tab.is_visible("The probe never set out.")
}

test "a mission ends by itself when the probe is lost, or the battery runs out" {
  set_time_limit(120s)
  (puffs, headline) = each((40, "The probe drifted out of radio range"), (1, "The battery ran out"))
  tab = begin()
  tab.set_frame_rate(4)
  tap_key(tab, "right", puffs)
  tab.press("f")
  tab.press("space")
  wait(75s)
  expect text_of(tab, "h1") == headline and text_of(tab, ".points") == "0"
}

test "one tap too many on a phone's thruster doesn't throw away the score and the drawing" {
  set_time_limit(120s)
  tab = begin_on(Device { size: (375, 553), has_touch: true })
  thruster = tab.bounding_box("Up")
  tap_key(tab, "right", 60)
  tab.press("f")
  tab.press("space")
  while tab.is_visible("Pause and plan") { wait(250ms) }

  // "Fly again" has come up where the thruster was.
  again = tab.bounding_box("Fly again")
  expect again.overlaps(thruster)
  tab.finger_down(css("main"), thruster.x + 10.0, max(thruster.y, again.y) + 2.0)
  tab.finger_up()
  expect text_of(tab, "h1") == "The probe drifted out of radio range"
}

test "however a mission ends by itself, no choice can be pressed until it's been seen" {
  set_time_limit(120s)
  puffs_forward = each(0, 1, 40)
  tab = begin()
  if puffs_forward == 0 {
    fly_seed_pearls(tab)
  } else {
    tab.set_frame_rate(4)
    tap_key(tab, "right", puffs_forward)
    tab.press("f")
    tab.press("space")
    while tab.is_visible("Pause and plan") { wait(250ms) }
  }

  // Only the zoom buttons have no words, and they lose nothing.
  choices = tab.texts(css("button")).filter(label => not label.is_empty())
  wait(700ms)
  expect choices.size >= 4 and choices.all(label => tab.is_disabled(label))
  wait(400ms)
  expect choices.all(label => tab.is_enabled(label))
}

test "the drawing can be saved as a file that stands by itself" {
  tab = begin()
  tap_key(tab, "up", 20)
  tab.press("space")
  wait(2s)
  tab.click("End mission")
  tab.click("Save the drawing")

  [file] = tab.downloads() else panic("there isn't just one download")
  expect file.name == "seed_pearls_route.svg"
  for part in [`xmlns="http://www.w3.org/2000/svg"`, `id="ice"`, "0 of 3 samples · 20 puffs"] {
    expect file.text().contains(part)
  }

  expect file.text().contains(attribute_of(tab, ".leg", "points"))
}

test "one timed burn for each hop wins gold on Loose Strand, at either pace" {
  set_time_limit(600s)
  tab = begin(comet: "Loose Strand")
  tab.set_frame_rate(4)
  if each(true, false) { tab.press("f") }
  for (puffs, presses) in [(6, 3), (7, 16), (8, 19), (4, 2), (7, 13), (8, 16), (7, 0)] {
    tap_key(tab, "left", puffs)
    tap_key(tab, ".", presses)
    expect text_of(tab, ".verdict") == "Will dock"
    tab.press("space")
    while tab.is_visible("Pause and plan") { wait(1s) }
  }

  expect text_of(tab, ".points, .award strong") == "233 | Gold pearl"

  // These are the times between ticks 0, 1418, 3552, 5899, 7680, 9683, 11851 and 12803.
  expect text_of(tab, "tbody td:nth-child(3)").replace(" orbits", "")
    == "0.98 | 1.48 | 1.63 | 1.24 | 1.39 | 1.51 | 0.66"

  // There's no comet after this one to go on to.
  expect text_of(tab, ".choices button")
    == "Fly again | Retry last hop | Save the drawing | All comets"
}
