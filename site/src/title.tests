import test_tabs { BrowserTab, css, open_tab, wait }
import ./player {
  Device, battery, begin, fly_hop, fly_seed_pearls, fuel, open_on, place_of, tap_key, text_of,
  waste_fuel,
}

with test_tabs

test "each comet begins with its own fragments, fuel and battery" {
  (title, letters, tank, orbits) = each(
    ("Seed Pearls", "A | B | C", "120 puffs", "8.00 orbits"),
    ("The Necklace", "A | B | C | D | E", "200 puffs", "9.00 orbits"),
    ("Loose Strand", "A | B | C | D | E | F | G", "280 puffs", "11.00 orbits"),
  )
  tab = open_tab("/")
  tab.press("left")
  tab.click("Fly to {title}")
  expect text_of(tab, "h1") == title and text_of(tab, ".fragment text") == letters
  expect fuel(tab) == tank and battery(tab) == orbits and tab.is_visible("Coast")
}

test "the tour moves, unless the visitor has asked for less motion" {
  is_reduced = each(false, true)
  tab = open_on(Device { wants_less_motion: is_reduced })
  before = place_of(tab, ".probe")
  wait(2s)
  expect (place_of(tab, ".probe") == before) == is_reduced
}

test "a best score is kept after a reload, and an unfinished mission doesn't replace it" {
  set_time_limit(120s)
  tab = begin()
  fly_seed_pearls(tab)
  expect tab.is_visible("New best")
  tab.click("Fly again")
  expect fuel(tab) == "120 puffs" and tab.count(css(".collected")) == 0
  tab.click("End mission")
  expect not tab.is_visible("New best")
  tab.click("All comets")
  tab.reload()
  expect tab.texts(css(".best"))
    == ["Gold pearl · best score 101", "Visit 5 fragments →", "Visit 7 fragments →"]
}

test "a best score outlasts a crash two seconds after the win" {
  set_time_limit(120s)
  tab = begin()
  tab.press("f")
  fly_hop(tab, 4)
  tap_key(tab, "left", 7)
  tab.click("Add burn")
  tap_key(tab, "right", 3)
  fly_hop(tab, 0)
  fly_hop(tab, 5)
  expect tab.is_visible("New best") and text_of(tab, ".points") == "101"

  // A killed browser can lose the last minute of what was saved in `:local`.
  wait(2s)
  for key in tab.stored_keys(:local) { tab.store(:local, key, none, is_heard: false) }
  expect text_of(open_tab("/"), "nav button:first-child .best") == "Gold pearl · best score 101"
}

test "saved scores that can't be read are ignored" {
  tab = open_tab("/")
  tab.store(each(:local, :unsent), "string-of-pearls.bests", "\{oops")
  tab.reload()
  expect text_of(tab, "nav button:first-child .best") == "Visit 3 fragments →"
}

// Opens the title screen with this count of puffs saved for Seed Pearls, and 41 for the Necklace.
fn open_with_best(puffs: Str) -> BrowserTab {
  tab = open_tab("/")
  tab.store(
    :local,
    "string-of-pearls.bests",
    `{"puffs":{"necklace":41,"seed_pearls":` + puffs + "}}",
  )
  tab.reload()
  tab
}

test "a saved count that the tank couldn't hold is ignored, and the other scores are kept" {
  (puffs, shown) = each(
    ("-9223372036854775808", "Visit 3 fragments →"),
    ("-1", "Visit 3 fragments →"),
    ("0", "Gold pearl · best score 120"),
    ("120", "Bronze pearl · best score 0"),
    ("121", "Visit 3 fragments →"),
    ("9223372036854775807", "Visit 3 fragments →"),
  )
  expect open_with_best(puffs).texts(css(".best"))
    == [shown, "Silver pearl · best score 159", "Visit 7 fragments →"]
}

test "a complete mission replaces a negative count, which it could never beat" {
  set_time_limit(120s)
  tab = open_with_best("-5")
  tab.close()
  player = begin()
  fly_seed_pearls(player)
  expect player.is_visible("New best")
  player.reload()
  expect player.texts(css(".best"))
    == ["Gold pearl · best score 101", "Silver pearl · best score 159", "Visit 7 fragments →"]
}

test "a best that an earlier page saved still shows, and a worse mission doesn't replace it" {
  set_time_limit(120s)
  tab = open_with_best("19")
  expect text_of(tab, "nav button:first-child .best") == "Gold pearl · best score 101"
  tab.close()

  player = begin()
  waste_fuel(player, 1)
  fly_seed_pearls(player)
  expect text_of(player, ".points") == "99" and not player.is_visible("New best")
  player.reload()
  expect player.texts(css(".best"))
    == ["Gold pearl · best score 101", "Silver pearl · best score 159", "Visit 7 fragments →"]
}

test "a best that comes back after a crash shows at once, unless an older one is better" {
  (older, score) = each(("21", 101), ("16", 104), ("-1", 101))
  tab = open_with_best(older)
  tab.store(:unsent, "string-of-pearls.bests", `{"puffs":{"seed_pearls":19}}`)
  expect tab.texts(css(".best"))
    == ["Gold pearl · best score {score}", "Silver pearl · best score 159", "Visit 7 fragments →"]
}

test "only a best that can't be saved gets a warning, and it's saved at an ending once there's room" {
  set_time_limit(120s)
  open_with_best("21").close()
  tab = begin()
  tab.set_storage_full(true)
  tab.click("End mission")
  expect text_of(tab, "[role=alert]") == ""
  tab.click("Fly again")
  fly_seed_pearls(tab)
  expect text_of(tab, "[role=alert]") == "Your changes couldn't be saved on this device. Dismiss"

  tab.set_storage_full(false)
  wait(1s)
  tab.click("Fly again")
  tab.click("End mission")
  expect not tab.is_visible("New best")
  tab.reload()
  expect text_of(tab, "nav button:first-child .best") == "Gold pearl · best score 101"
}
