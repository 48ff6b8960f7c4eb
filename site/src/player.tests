// What the page tests do and read, as a player would.
import test_tabs { BrowserTab, css, open_blank_tab, open_tab, wait }
import ./vector { Vector }

// A window or a phone to open the page on. Its size is the browser's usual one, unless it's given.
pub data Device {
  size: (Int, Int)? = none,
  has_touch: Bool = false,
  wants_less_motion: Bool = false,
}

// Opens the title screen. A real browser has to draw each frame, so it gets only a few.
pub fn open_on(device: Device) -> BrowserTab {
  tab = open_blank_tab()
  if device.size is some((width, height)) { tab.resize(width, height) }
  if device.has_touch { tab.add_touch_screen() }
  if device.wants_less_motion { tab.set_reduced_motion(true) }
  tab.set_frame_rate(4)
  tab.visit("/")
  tab
}

pub fn begin_on(device: Device, comet: Str = "Seed Pearls") -> BrowserTab {
  tab = open_on(device)
  if device.has_touch { tab.tap("Fly to {comet}") } else { tab.click("Fly to {comet}") }
  tab
}

pub fn begin(comet: Str = "Seed Pearls") -> BrowserTab {
  tab = open_tab("/")
  tab.set_frame_rate(10)
  tab.click("Fly to {comet}")

  // Only a real browser has sound, and the simulated one is several times as quick.
  tab.click("Sound")
  tab
}

// Begins a mission and starts the clock, so that each puff is fired at once.
pub fn begin_coasting() -> BrowserTab {
  tab = begin()
  tab.click("Coast")
  tab
}

pub fn tap_key(tab: BrowserTab, key: Str, times: Int) {
  for _ in 0..times { tab.press(key) }
}

pub fn says(tab: BrowserTab, words: Str) -> Bool { text_of(tab, ".radio").starts_with(words) }

pub fn wait_to_hear(tab: BrowserTab, words: Str) {
  // Fewer frames make the test quicker, and they're enough until the last kilometer.
  tab.set_frame_rate(4)
  while text_of(tab, ".reading").contains("km") { wait(250ms) }
  tab.set_frame_rate(10)

  for _ in 0..600 {
    if says(tab, words) { return }
    wait(100ms)
  }

  panic("the advice never said {words}")
}

// Taps the thruster that the advice ends by naming, if it does.
pub fn tap_as_advised(tab: BrowserTab) {
  radio = text_of(tab, ".radio")
  for (arrow, key) in [("←", "left"), ("→", "right"), ("↑", "up"), ("↓", "down")] {
    if radio.ends_with(arrow) { tab.press(key) }
  }
}

// Fires some puffs backward, and brakes when told to, until the hop is over.
pub fn fly_hop(tab: BrowserTab, puffs_back: Int) {
  tap_key(tab, "left", puffs_back)
  tab.press("space")
  while tab.is_visible("Pause and plan") {
    tap_as_advised(tab)
    wait(200ms)
  }
}

// Fires this many puffs up, and as many down. No time passes between them, so they cancel out.
pub fn waste_fuel(tab: BrowserTab, puffs_each_way: Int) {
  for key in ["up", "down"] {
    tap_key(tab, key, puffs_each_way)
    tap_key(tab, "space", 2)
  }
}

// Visits A, B and C in turn.
pub fn fly_seed_pearls(tab: BrowserTab) {
  tab.press("f")
  for puffs_back in [4, 7, 5] { fly_hop(tab, puffs_back) }
}

pub fn text_of(tab: BrowserTab, selector: Str) -> Text { tab.texts(css(selector)).join(" | ") }

pub fn fuel(tab: BrowserTab) -> Text { text_of(tab, "[data-supply=Fuel] dd") }
pub fn battery(tab: BrowserTab) -> Text { text_of(tab, "[data-supply=Battery] dd") }

pub fn listed(tab: BrowserTab) -> Text { text_of(tab, ".burn") }
pub fn selected(tab: BrowserTab) -> Text { text_of(tab, ".burn[aria-pressed=true]") }

pub fn attribute_of(tab: BrowserTab, selector: Str, name: Str) -> Text {
  tab.attribute(css(selector), name) else panic("{selector} has no {name}")
}

fn number(text: Str) -> F64 { text.to_float() else panic("{text} isn't a number") }

fn point(coordinates: Str) -> Vector {
  (x, some(y)) = coordinates.cut(',') else panic("{coordinates} isn't a point")
  Vector { x: number(x), y: number(y) }
}

// The corners of a polyline.
pub fn points_of(tab: BrowserTab, selector: Str) -> List<Vector> {
  attribute_of(tab, selector, "points").split(' ').list().map(point)
}

// Where an element is drawn, in pixels from the middle of its picture.
pub fn place_of(tab: BrowserTab, selector: Str) -> Vector {
  point(attribute_of(tab, selector, "transform").replace("translate(", "").replace(")", ""))
}

pub fn center_of(tab: BrowserTab, selector: Str) -> Vector {
  Vector {
    x: number(attribute_of(tab, selector, "cx")),
    y: number(attribute_of(tab, selector, "cy")),
  }
}
