import test_tabs { css, open_blank_tab, wait }
import ./player { begin, center_of, place_of, tap_key, text_of }

with test_tabs

test "the close-up is centered between the probe and its target, and goes back to the middle fragment" {
  tab = begin()
  expect place_of(tab, "[data-fragment=B]").length() == 0.0

  tab.press("z")
  wait(3s)
  expect (place_of(tab, ".probe") + place_of(tab, "[data-fragment=A]")).length() < 0.2
  expect place_of(tab, "[data-fragment=A]").x > 150.0

  tab.click("Close-up")
  wait(3s)
  expect place_of(tab, "[data-fragment=B]").length() == 0.0
}

test "a first push forward is seen to fall behind, and the radio says why" {
  tab = begin()
  tap_key(tab, "right", 4)
  wait(3s)
  end = center_of(tab, ".forecast circle:last-child")
  expect -640.0 < end.x < place_of(tab, ".probe").x - 150.0
  expect text_of(tab, ".radio").starts_with("This orbit is higher and slower")
}

test "every screen fits the window, and no control needs scrolling to" {
  set_time_limit(120s)
  (width, height) = each((360, 640), (844, 390), (820, 1100), (1280, 720))
  tab = open_blank_tab()
  tab.resize(width, height)
  tab.set_frame_rate(4)
  tab.visit("/")
  expect not tab.overflows_horizontally(css("main"))

  tab.click("Fly to Loose Strand")
  tap_key(tab, "left", 12)
  for box in tab.bounding_boxes(css("button, .reading, .radio")) {
    expect box.x >= 0.0 and box.x + box.width <= F64(width) and box.y + box.height <= F64(height)
  }

  tab.click("End mission")
  expect not tab.overflows_horizontally(css("main"))
}
