import test_tabs { BoundingBox, BrowserTab, css, wait }
import ./player {
  Device, begin, begin_on, center_of, fly_hop, fuel, listed, open_on, place_of, says, tap_key,
  text_of,
}

with test_tabs

test "the close-up is centered between the probe and its target, and goes back to the middle fragment" {
  tab = begin()
  expect place_of(tab, "[data-fragment=B]").length() == 0.0

  tab.press("z")
  wait(3s)
  expect (place_of(tab, ".probe") + place_of(tab, "[data-fragment=A]")).length() < 0.2
  expect place_of(tab, "[data-fragment=A]").x > 150.0

  tab.click("Close-up")
  wait(3s)
  expect place_of(tab, "[data-fragment=B]").length() == 0.0
}

test "a first push forward is seen to fall behind, and the radio says why" {
  tab = begin()
  tap_key(tab, "right", 4)
  wait(3s)
  end = center_of(tab, ".forecast circle:last-child")
  expect -640.0 < end.x < place_of(tab, ".probe").x - 150.0
  expect text_of(tab, ".radio").starts_with("This orbit is higher and slower")
}

test "a page begins with the close-up on just if it's opened under 760 wide" {
  (width, is_on) = each((759, "true"), (760, "false"))
  tab = begin_on(Device { size: (width, 800) })
  expect tab.attribute("Close-up", "aria-pressed") == is_on
}

test "the orbit's panel needs a window that's over 1140 wide, and the top bar's words one over 1240" {
  tab = begin()
  for (width, has_orbit, has_words) in [
    (1140, false, false), (1141, true, false), (1240, true, false), (1241, true, true),
  ] {
    tab.resize(width, 800)
    expect tab.is_visible("Your orbit") == has_orbit
    expect text_of(tab, ".tools span")
      == if has_words { "Close-up | Sound | How to fly | End mission" } else { "" }
  }
}

test "a hop with a planned brake is flown by touch on a phone, with all of it in view" {
  set_time_limit(300s)
  tab = begin_on(Device { size: (390, 800), has_touch: true })
  for (label, times) in [("Fast ×4", 1), ("Back", 4), ("Fire 4 puffs", 1)] {
    for _ in 0..times { tab.tap(label) }
  }

  wait(20s)
  for (label, times) in [
    ("Back", 7), ("Add burn", 1), ("Forward", 3), ("Earlier", 2), ("7 Back now", 1),
    ("3 Forward in 0.90 orbits", 1), ("Later", 2),
  ] {
    for _ in 0..times { tab.tap(label) }
  }

  wait(2s)
  expect listed(tab) == "7 Back now | 3 Forward in 1.00 orbits"
  expect text_of(tab, ".verdict") == "Will dock" and not tab.overflows_horizontally(css("ol"))
  sky = tab.bounding_box(css(".stage"))
  for part in [".probe", "[data-fragment=B] .ring", ".verdict", ".when"] {
    box = tab.bounding_box(css(part))
    expect box.x >= 0.0 and box.x + box.width <= 390.0
    expect box.y >= sky.y and box.y + box.height <= sky.y + sky.height
  }

  tab.tap("Fire 7 puffs")
  wait(25s)
  expect text_of(tab, ".collected") == "A | B" and fuel(tab) == "106 puffs"
}

fn is_within(inner: BoundingBox, outer: BoundingBox) -> Bool {
  outer.x <= inner.x
    and outer.y <= inner.y
    and inner.x + inner.width <= outer.x + outer.width
    and inner.y + inner.height <= outer.y + outer.height
}

// Only the burns that aren't selected may be out of view, since a long plan scrolls.
fn expect_all_in_view(tab: BrowserTab, width: Int, height: Int) {
  window = BoundingBox { x: 0.0, y: 0.0, width: F64(width), height: F64(height) }
  controls = "button:not(.burn[aria-pressed=false])"
  expect not tab.overflows_horizontally(css("html"))
  for box in tab.bounding_boxes(
    css("html, {controls}, .gauge, .reading, .scope, .radio, .supply, .stage")
  ) {
    expect is_within(box, window)
  }

  (list, burn) = (tab.bounding_box(css("ol")), tab.bounding_box(css(".burn[aria-pressed=true]")))
  expect burn.x >= list.x - 1.0 and burn.x + burn.width <= list.x + list.width + 1.0
}

// No button's words spill out of it, and the sky is worth steering by. The caption is within the
// sky, and clear of what's above it.
fn expect_cockpit_fits(tab: BrowserTab, width: Int, height: Int) {
  expect_all_in_view(tab, width, height)
  expect not tab.overflows_horizontally(css(".clock button, .approach, .supply"))
  sky = tab.bounding_box(css(".stage"))
  expect sky.height >= 130.0
  if tab.count(css(".pass")) == 0 { return }

  above = tab.bounding_boxes(css("header dl, .supply, .stopped"))
  for line in tab.bounding_boxes(css(".pass text")) {
    expect is_within(line, sky) and not above.any(box => box.overlaps(line))
  }
}

const small_phones: List<(Int, Int)> = [(667, 375), (740, 360), (640, 360), (375, 553), (320, 568)]
const other_screens: List<(Int, Int)> = [(360, 640), (844, 390), (820, 1100), (1280, 720)]

// With those, these have the least room of each layout.
const tightest_windows: List<(Int, Int)> = [
  (760, 360), (761, 360), (901, 360), (1141, 360), (1241, 360), (640, 520), (640, 521), (652, 521),
  (1141, 521), (640, 621), (554, 553), (320, 553), (360, 620), (359, 621), (360, 621), (320, 701),
]

test "every screen fits the window that it's opened in, and a long plan scrolls to its selected burn" {
  set_time_limit(120s)
  (width, height) = each(small_phones + other_screens)
  tab = open_on(Device { size: (width, height), has_touch: small_phones.has((width, height)) })
  expect not tab.overflows_horizontally(css("main"))

  tab.click("Fly to Loose Strand")
  tap_key(tab, "left", 12)
  wait(2s)
  expect text_of(tab, ".verdict") == "Misses by 561 m"
  expect_cockpit_fits(tab, width, height)

  tab.click("End mission")
  expect not tab.overflows_horizontally(css("main"))

  tab.click("All comets")
  tab.click("Fly to Seed Pearls")
  tap_key(tab, "left", 4)
  tap_key(tab, "n", 12)
  wait(2s)
  expect text_of(tab, ".verdict") == "Will dock"
  expect_cockpit_fits(tab, width, height)
}

test "from the smallest sizes up, the cockpit fits whatever it says and wherever its caption is" {
  set_time_limit(300s)
  tab = begin_on(Device { size: (1280, 720), has_touch: true }, comet: "Loose Strand")

  // These give the longest advice, the widest labels, and a fragment at the top of the close-up.
  match each("sample", "receding", "far below") {
    "sample" => {
      tab.press("f")
      tap_key(tab, ".", 3)
      fly_hop(tab, 6)
      expect says(tab, "Sample A is aboard. B lies ahead.")
    }
    "receding" => {
      tap_key(tab, "right", 10)
      tab.press(".")
      expect says(tab, "This orbit is higher") and tab.is_visible("Fire as planned")
    }
    else => {
      for key in ["z", "f"] { tab.press(key) }
      tap_key(tab, "left", 40)
      tab.press("space")
      wait(3s)
      tab.press("space")
      expect tab.count(css(".pass")) == 1
    }
  }

  for (width, height) in small_phones + other_screens + tightest_windows {
    tab.resize(width, height)
    wait(2s)
    expect_cockpit_fits(tab, width, height)
  }
}
