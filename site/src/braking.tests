// Braking on the page: the time that a player gets, and what's said and shown if a brake in one
// fragment's ring happens to aim the dots at a docking with another.
import test_tabs { BrowserTab, becomes_true, css, wait }
import ./player { begin, fuel, listed, says, tap_as_advised, tap_key, text_of, wait_to_hear }

with test_tabs

// Starts half a second late, and taps four times a second for as long as "Brake now" shows.
fn brake_as_a_person_would(tab: BrowserTab) {
  wait_to_hear(tab, "Brake now")
  wait(500ms)
  while says(tab, "Brake now") {
    tap_as_advised(tab)
    wait(250ms)
  }
}

test "a player who brakes when told to has time to dock on the first hop" {
  set_time_limit(300s)
  tab = begin()
  tap_key(tab, "left", 3)
  tap_key(tab, "up", each(0, 3))
  if each(false, true) { tab.press("f") }
  tab.press("space")
  brake_as_a_person_would(tab)
  wait(2s)
  expect text_of(tab, ".collected") == "A"
}

test "so does one who has been told to hold on first" {
  set_time_limit(300s)
  tab = begin(comet: "Loose Strand")
  tap_key(tab, "left", 10)
  if each(false, true) { tab.press("f") }
  tab.press("space")
  wait_to_hear(tab, "Hold on")
  brake_as_a_person_would(tab)
  wait(2s)
  expect text_of(tab, ".collected") == "B"
}

test "a player who never brakes is told to for 25 seconds, and gets no sample" {
  set_time_limit(300s)
  tab = begin()
  tap_key(tab, "left", 3)
  if each(false, true) { tab.press("f") }
  tab.press("space")
  wait_to_hear(tab, "Brake now")

  // That's 167 ticks, or 25.05 seconds, and a frame takes a tenth of a second.
  wait(24_900ms)
  expect says(tab, "Brake now")
  wait(200ms)
  expect not says(tab, "Brake now")
  expect text_of(tab, ".collected") == "" and fuel(tab) == "117 puffs"
}

test "a brake that happens to aim at another fragment is advised until the taps stop" {
  set_time_limit(300s)
  tab = begin()
  tap_key(tab, "left", 3)
  tab.press("f")
  tab.press("space")
  wait_to_hear(tab, "Brake now")
  tab.press("left")
  wait(2800ms)
  expect text_of(tab, ".radio") == "Brake now, or you'll pass A and dock with B: tap Back ←"
  expect text_of(tab, ".advised") == "Back" and text_of(tab, ".verdict") == "Will dock"

  wait(600ms)
  expect text_of(tab, ".radio") == "Hands off. The probe will coast in and dock with B."
}

// Stops the clock in A's ring, and plans the one puff that aims the dots at B.
fn plan_first_puff_of_brake() -> BrowserTab {
  tab = begin()
  tap_key(tab, "left", 3)
  tab.press("f")
  tab.press("space")
  wait_to_hear(tab, "Brake now")
  tab.press("space")
  tab.press("left")
  tab
}

test "a planned brake says that it would give up its fragment, and is advised to the end" {
  set_time_limit(120s)
  tab = plan_first_puff_of_brake()
  expect text_of(tab, ".radio") == "Brake now, or you'll pass A and dock with B: tap Back ←"
  expect text_of(tab, ".advised") == "Back 1" and text_of(tab, ".verdict") == "Will dock"

  while says(tab, "Brake now") { tap_as_advised(tab) }
  expect listed(tab) == "14 Back, 1 Up now"
  expect text_of(tab, ".radio") == "That will dock with A. Press Space or Fire."
  tab.press("space")
  wait(1s)
  expect text_of(tab, ".collected") == "A" and fuel(tab) == "102 puffs"
}

test "a player who wants the other fragment can still fire, and is then left alone" {
  set_time_limit(120s)
  tab = plan_first_puff_of_brake()
  tab.click("Add burn")
  expect text_of(tab, ".radio") == "That will dock with B. Press Space or Fire."

  for _ in 0..2 {
    tab.press("space")
    expect text_of(tab, ".radio") == "Hands off. The probe will coast in and dock with B."
  }

  tab.set_frame_rate(4)
  tab.press("space")
  expect becomes_true(60s, () => tab.is_visible("Coast"))
  expect text_of(tab, ".collected") == "B" and fuel(tab) == "116 puffs"
}

fn speed_shown(tab: BrowserTab) -> F64 {
  reading = text_of(tab, ".gauge:last-child .reading")
  reading.replace(" cm/s", "").to_float() else panic("{reading} isn't a speed")
}

// The gauges and their picture show a probe that's in this fragment's ring, and too fast.
fn expect_braking_for(tab: BrowserTab, letter: Str) {
  expect text_of(tab, ".gauge.met dt") == "Distance to {letter}"
  expect tab.count(css(".reading svg")) == 1
  expect tab.name_of(css(".scope")) == "A close-up of {letter}"
  expect tab.count(css(".scope .ring.met")) == 1 and tab.count(css(".blip.met, .blip.far")) == 0
}

test "the gauges stay on the fragment that a planned brake is for" {
  set_time_limit(120s)
  tab = plan_first_puff_of_brake()
  expect_braking_for(tab, "A")
  expect 17.0 < speed_shown(tab) < 18.0
}

test "the gauges stay on C through a brake that aims the dots at D" {
  set_time_limit(120s)
  tab = begin(comet: "Loose Strand")
  tap_key(tab, "left", 8)
  tap_key(tab, "down", 5)
  tab.press("f")
  tab.press("space")
  wait_to_hear(tab, "Brake now")

  var speeds_when_warned = List<F64>()
  while tab.is_visible("Pause and plan") {
    if says(tab, "Brake now") { expect_braking_for(tab, "C") }
    if says(tab, "Brake now, or you'll pass C and dock with D") {
      speeds_when_warned.push(speed_shown(tab))
    }

    tap_as_advised(tab)
    wait(250ms)
  }

  expect speeds_when_warned.first() is some(speed) and speed > 11.0
  expect text_of(tab, ".collected") == "C"
}
