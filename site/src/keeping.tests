import test_tabs { BrowserTab, css, open_tab, wait }
import ./player {
  attribute_of, battery, begin, begin_coasting, fly_hop, fly_seed_pearls, fuel, place_of, tap_key,
  text_of, waste_fuel,
}

with test_tabs

fn is_choosing(tab: BrowserTab) -> Bool { tab.is_visible("Fly to Seed Pearls") }

// All that the cockpit says, with the places of the probe and its trail.
fn cockpit(tab: BrowserTab) -> List<Text> {
  [
    tab.screen(),
    attribute_of(tab, ".probe", "transform"),
    attribute_of(tab, ".trail:not(.earlier)", "points"),
  ]
}

test "a reload keeps the mission, the place for a retry and a plan for now" {
  set_time_limit(120s)
  tab = begin()
  tab.press("f")
  fly_hop(tab, 4)
  tap_key(tab, "left", 7)
  tab.reload()
  expect tab.is_visible("Fire 7 puffs") and text_of(tab, ".thruster-back .count") == "7"
  as_planned = cockpit(tab)
  tab.click("Clear")
  tab.reload()
  expect text_of(tab, ".collected") == "A"
  expect fuel(tab) == "116 puffs" and battery(tab) == "7.11 orbits"
  expect tab.is_visible("Coast") and tab.count(css(".count")) == 0
  at_a = cockpit(tab)

  tap_key(tab, "left", 7)
  tab.press("space")
  wait(1s)
  (orbits, probe) = (battery(tab), place_of(tab, ".probe"))
  tab.reload()
  wait(1s)
  expect tab.is_visible("Coast") and fuel(tab) == "109 puffs"
  expect orbits == "7.08 orbits" and battery(tab) == orbits and place_of(tab, ".probe") == probe
  expect text_of(tab, ".radio").starts_with("On course for B")

  tab.press("r")
  expect cockpit(tab) == as_planned
  tab.reload()
  expect cockpit(tab) == as_planned
  tab.click("Clear")
  expect cockpit(tab) == at_a
}

test "a page that's closed or hidden while the clock runs loses nothing" {
  tab = begin_coasting()
  wait(3600ms)
  if each(true, false) { tab.close() } else { tab.hide() }
  expect battery(open_tab("/")) == "7.90 orbits"
}

// The first tab is told nothing when another opens, so that one gets what a crash would leave.
test "a launch, a burn, a docking, a retry and each way to stop the clock are kept at once" {
  set_time_limit(120s)
  tab = begin()
  expect cockpit(open_tab("/")) == cockpit(tab)
  tab.press("space")
  wait(1s)
  match each("tap", "plan", "dock", "retry", "stop", "help", "drag") {
    "tap" => tab.press("left")
    "plan" => for name in ["space", "left", "space"] { tab.press(name) }
    "dock" => {
      tab.press("f")
      tab.press("space")
      fly_hop(tab, 4)
    }
    "retry" => for name in ["left", "r"] { tab.press(name) }
    "stop" => tab.press("space")
    "help" => tab.press("?")
    else => {
      tab.point_at(css(".aiming"), 200.0, 100.0)
      tab.pointer_down()
      tab.point_at(css(".aiming"), 150.0, 100.0)
    }
  }

  shown = (fuel(tab), battery(tab), text_of(tab, ".collected"))
  next = open_tab("/")
  expect (fuel(next), battery(next), text_of(next, ".collected")) == shown
}

// Returns the last screen, with its score, medal and log, and each leg of the drawing.
fn fly_whole_mission(tab: BrowserTab, reloads: Bool = false) -> List<Text> {
  tab.press("f")
  for puffs_back in [4, 7, 5] {
    tap_key(tab, "left", puffs_back)
    tab.press("space")
    wait(4s)
    if reloads {
      tab.reload()
      tab.press("f")
    } else {
      tab.press("space")
    }

    fly_hop(tab, 0)
  }

  expect text_of(tab, "h1") == "Every pearl visited"
  [text_of(tab, ".points, .working, .award, td")]
    + [1, 2, 3].map(leg => attribute_of(tab, ".leg:nth-child({leg})", "points"))
}

test "a mission that's reloaded in each hop ends just as one that isn't" {
  set_time_limit(300s)
  tab = begin()
  unbroken = fly_whole_mission(tab)
  tab.reload()
  tab.click("Fly to Seed Pearls")
  expect fly_whole_mission(tab, reloads: true) == unbroken
}

test "a mission that has ended isn't kept, until its last hop is retried" {
  set_time_limit(120s)
  tab = begin(comet: "The Necklace")
  if each(true, false) {
    tab.click("End mission")
  } else {
    tap_key(tab, "right", 90)
    tab.press("f")
    fly_hop(tab, 0)
    expect text_of(tab, "h1") == "The probe drifted out of radio range"
  }

  is_retried = each(false, true)
  if is_retried { tab.click("Retry last hop") }
  tab.reload()
  expect if is_retried { fuel(tab) == "200 puffs" } else { is_choosing(tab) }
}

const second_hop = `"mission":{"comet":"seed_pearls","tick":1500,"fuel":109,"samples":[0],`
  + `"burns":[{"tick":0,"ahead":-4,"up":0},{"tick":1400,"ahead":-7,"up":0}]}`

const kept_text = `{"at":"2027-01-09T12:00:00Z",` + second_hop + "}"

fn open_with(text: Str) -> BrowserTab {
  tab = open_tab("/")
  tab.store(:local, "string-of-pearls.bests", `{"puffs":{"seed_pearls":19}}`)
  tab.store(:unsent, mission_key, text, is_heard: false)
  tab.reload()
  tab
}

test "a mission that was kept before there were plans still opens, and isn't written again" {
  tab = open_with(kept_text)
  expect fuel(tab) == "109 puffs" and battery(tab) == "6.96 orbits" and tab.is_visible("Coast")
  tab.hide()
  expect tab.stored(:unsent, mission_key) == kept_text
}

const planned_text = kept_text.replace(
  `"samples"`,
  `"plan":{"burns":[{"tick":1500,"ahead":0,"up":2},{"tick":2840,"ahead":3,"up":0}],"selected":1},"samples"`,
)

test "a plan that's written as this page writes them today still opens" {
  tab = open_with(planned_text)
  expect tab.is_visible("Fire 2 puffs") and text_of(tab, ".thruster-forward .count") == "3"
}

test "what a crash took is taken up when it comes back, unless the player has gone on" {
  tab = open_tab("/")
  has_gone_on = each(false, true)
  if has_gone_on { tab.click("Fly to The Necklace") }
  tab.store(:unsent, mission_key, kept_text)
  expect fuel(tab) == if has_gone_on { "200 puffs" } else { "109 puffs" }
}

// A killed browser can lose a minute of saves from any area but `:unsent`.
fn keys_that_a_crash_can_take(tab: BrowserTab) -> List<Text> {
  tab.stored_keys(:local) + tab.stored_keys(:device) + tab.stored_keys(:session)
}

test "at no moment of a visit is anything but the choice of sound kept where a crash can take it" {
  set_time_limit(300s)
  tab = begin()
  always(
    () => keys_that_a_crash_can_take(tab).all(name => name == "string-of-pearls.sound"),
    () => {
      fly_seed_pearls(tab)
      expect tab.is_visible("New best")
      wait(1s)
      tab.click("Retry last hop")
      tab.click("End mission")
      tab.click("All comets")
      tab.click("Fly to The Necklace")
      tab.press("up")
      tab.reload()
    },
  )

  expect tab.is_visible("Fire 1 puff")
  tab.click("End mission")
  tab.click("All comets")
  expect text_of(tab, "nav button:first-child .best") == "Gold pearl · best score 101"
}

test "a mission that ended just before a crash doesn't stay open" {
  tab = open_with(kept_text)
  tab.store(:unsent, mission_key, `{"at":"2027-01-09T12:00:01Z"}`)
  expect is_choosing(tab)
}

test "a spoiled mission is ignored, the bests still show, and a new one is kept" {
  tab = open_with(
    each(
      kept_text[..kept_text.size / 2],
      kept_text.replace("109", "121"),
      kept_text.replace("[0]", "[0,0]"),
      kept_text.replace("seed_pearls", "halley"),
      kept_text.replace("1500", "9223372036854775807"),
      kept_text.replace("-7", "-9223372036854775808"),
      kept_text.replace("-7", "1e999"),
      planned_text.replace(`1500,"ahead"`, `1499,"ahead"`),
      planned_text.replace("2840", "5821"),
      planned_text.replace(`"ahead":3`, `"ahead":108`),
      "[".repeat(100_000),
      "null",
      "",
    )
  )
  expect text_of(tab, "nav button:first-child .best") == "Gold pearl · best score 101"
  tab.click("Fly to The Necklace")
  tab.reload()
  expect text_of(tab, "h1") == "The Necklace"
}

test "the game can be played with no room to store it, and is kept once there is" {
  tab = begin()
  tab.click("End mission")
  tab.set_storage_full(true)
  tab.click("Fly again")
  tab.press("f")
  fly_hop(tab, 4)
  expect text_of(tab, ".collected") == "A" and is_choosing(open_tab("/"))

  tab.set_storage_full(false)
  tab.reload()
  expect text_of(tab, ".collected") == "A"
}

test "two tabs fly at once, and the next page gets what was kept last" {
  second = open_tab("/")
  second.set_frame_rate(10)
  first = begin_coasting()
  expect is_choosing(second)
  second.click("Fly to The Necklace")
  second.press("space")

  for puffs in 1..=3 {
    first.press("left")
    expect fuel(open_tab("/")) == "{120 - puffs} puffs"
    wait(500ms)
    second.press("up")
    expect fuel(open_tab("/")) == "{200 - puffs} puffs"
    expect fuel(first) == "{120 - puffs} puffs" and first.is_visible("Pause and plan")
    expect fuel(second) == "{200 - puffs} puffs" and second.is_visible("Pause and plan")
  }

  second.click("End mission")
  expect first.is_visible("Pause and plan") and is_choosing(open_tab("/"))
}

test "a tab that was left behind doesn't follow the other, or undo its work as it goes" {
  tab = begin()
  left_behind = open_tab("/")
  tap_key(tab, "left", 3)
  tap_key(tab, "space", 2)
  expect fuel(left_behind) == "120 puffs"

  if each(false, true) { left_behind.click("End mission") }
  left_behind.close()
  tab.reload()
  expect fuel(tab) == "117 puffs"
}

test "a best score is kept after a reload, and an unfinished mission doesn't replace it" {
  set_time_limit(120s)
  tab = begin()
  fly_seed_pearls(tab)
  expect tab.is_visible("New best")
  tab.click("Fly again")
  expect fuel(tab) == "120 puffs" and tab.count(css(".collected")) == 0
  tab.click("End mission")
  expect not tab.is_visible("New best")
  tab.click("All comets")
  tab.reload()
  expect tab.texts(css(".best"))
    == ["Gold pearl · best score 101", "Visit 5 fragments →", "Visit 7 fragments →"]
}

test "a best score outlasts a crash two seconds after the win" {
  set_time_limit(120s)
  tab = begin()
  tab.press("f")
  fly_hop(tab, 4)
  tap_key(tab, "left", 7)
  tab.click("Add burn")
  tap_key(tab, "right", 3)
  fly_hop(tab, 0)
  fly_hop(tab, 5)
  expect tab.is_visible("New best") and text_of(tab, ".points") == "101"

  // A killed browser can lose the last minute of what was saved in `:local`.
  wait(2s)
  for name in tab.stored_keys(:local) { tab.store(:local, name, none, is_heard: false) }
  expect text_of(open_tab("/"), "nav button:first-child .best") == "Gold pearl · best score 101"
}

test "saved scores that can't be read are ignored" {
  tab = open_tab("/")
  tab.store(each(:local, :unsent), "string-of-pearls.bests", "\{oops")
  tab.reload()
  expect text_of(tab, "nav button:first-child .best") == "Visit 3 fragments →"
}

// Opens the title screen with this count of puffs saved for Seed Pearls, and 41 for the Necklace.
fn open_with_best(puffs: Str) -> BrowserTab {
  tab = open_tab("/")
  tab.store(
    :local,
    "string-of-pearls.bests",
    `{"puffs":{"necklace":41,"seed_pearls":` + puffs + "}}",
  )
  tab.reload()
  tab
}

test "a saved count that the tank couldn't hold is ignored, and the other scores are kept" {
  (puffs, shown) = each(
    ("-9223372036854775808", "Visit 3 fragments →"),
    ("-1", "Visit 3 fragments →"),
    ("0", "Gold pearl · best score 120"),
    ("120", "Bronze pearl · best score 0"),
    ("121", "Visit 3 fragments →"),
    ("9223372036854775807", "Visit 3 fragments →"),
  )
  expect open_with_best(puffs).texts(css(".best"))
    == [shown, "Silver pearl · best score 159", "Visit 7 fragments →"]
}

test "a complete mission replaces a negative count, which it could never beat" {
  set_time_limit(120s)
  tab = open_with_best("-5")
  tab.close()
  player = begin()
  fly_seed_pearls(player)
  expect player.is_visible("New best")
  player.reload()
  expect player.texts(css(".best"))
    == ["Gold pearl · best score 101", "Silver pearl · best score 159", "Visit 7 fragments →"]
}

test "a best that an earlier page saved still shows, and a worse mission doesn't replace it" {
  set_time_limit(120s)
  tab = open_with_best("19")
  expect text_of(tab, "nav button:first-child .best") == "Gold pearl · best score 101"
  tab.close()

  player = begin()
  waste_fuel(player, 1)
  fly_seed_pearls(player)
  expect text_of(player, ".points") == "99" and not player.is_visible("New best")
  player.reload()
  expect player.texts(css(".best"))
    == ["Gold pearl · best score 101", "Silver pearl · best score 159", "Visit 7 fragments →"]
}

test "a best that comes back after a crash shows at once, unless an older one is better" {
  (older, score) = each(("21", 101), ("16", 104), ("-1", 101))
  tab = open_with_best(older)
  tab.store(:unsent, "string-of-pearls.bests", `{"puffs":{"seed_pearls":19}}`)
  expect tab.texts(css(".best"))
    == ["Gold pearl · best score {score}", "Silver pearl · best score 159", "Visit 7 fragments →"]
}

test "a mission has to beat a best that another tab has just saved, even if it hasn't heard of it" {
  set_time_limit(120s)
  tab = begin()
  tab.store(:unsent, "string-of-pearls.bests", `{"puffs":{"seed_pearls":16}}`, is_heard: false)
  fly_seed_pearls(tab)
  expect text_of(tab, ".points") == "101" and not tab.is_visible("New best")
  tab.reload()
  expect text_of(tab, "nav button:first-child .best") == "Gold pearl · best score 104"
}

test "only a best that can't be saved gets a warning, and it's saved at an ending once there's room" {
  set_time_limit(120s)
  open_with_best("21").close()
  tab = begin()
  tab.set_storage_full(true)
  tab.click("End mission")
  expect text_of(tab, "[role=alert]") == ""
  tab.click("Fly again")
  fly_seed_pearls(tab)
  expect text_of(tab, "[role=alert]") == "Your changes couldn't be saved on this device. Dismiss"

  tab.set_storage_full(false)
  wait(1s)
  tab.click("Fly again")
  tab.click("End mission")
  expect not tab.is_visible("New best")
  tab.reload()
  expect text_of(tab, "nav button:first-child .best") == "Gold pearl · best score 101"
}
