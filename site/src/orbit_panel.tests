import test_tabs
import ./player { begin, points_of, tap_key, text_of }

test "a push forward is shown to raise the orbit and slow it, and a push back the reverse"
    with test_tabs {
  tab = begin()
  expect text_of(tab, ".orbit dl > *") == "Your orbit | Level | Keeps pace with the comet"

  // Ten centimeters a second raise the mean height by 2v/n, and lose three times v for four hours.
  tap_key(tab, "right", 10)
  expect text_of(tab, ".orbit dl > *")
    == "Planned orbit | 458 m higher | Slower: loses 4.32 km each orbit"
  lap = points_of(tab, ".orbit polyline")
  expect lap[24].length().is_near(44.0 + 916.7 * 0.014, 0.1) and lap[24].y > 0.0

  tap_key(tab, "left", 11)
  tab.press("space")
  expect text_of(tab, ".orbit dl > *") == "Your orbit | 46 m lower | Faster: gains 432 m each orbit"
}
