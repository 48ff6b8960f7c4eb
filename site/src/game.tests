import test_tabs { BrowserTab, css, role, wait }
import ./flight { TimedBurn }
import ./pilots { burn }
import ./player {
  attribute_of, battery, begin, begin_coasting, center_of, fly_hop, fuel, listed, place_of,
  points_of, tap_key, text_of, waste_fuel,
}

with test_tabs

test "a plan is free until it's fired, and then the probe gets the forecast that was shown" {
  tab = begin()
  tap_key(tab, "left", 5)
  tap_key(tab, "right", 2)
  tap_key(tab, "up", 4)
  wait(5s)
  expect fuel(tab) == "120 puffs" and battery(tab) == "8.00 orbits"
  expect text_of(tab, ".thruster-back .count, .thruster-up .count") == "3 | 4"
    and tab.count(css(".count")) == 2
  expect tab.count(css(".stopped")) == 1 and tab.count(css(".flame")) == 0
  planned = center_of(tab, ".forecast.planned circle:nth-child(40)")

  tab.click("Fire 7 puffs")
  expect fuel(tab) == "113 puffs" and tab.count(css(".count, .stopped")) == 0
  expect tab.attribute(css(".flame"), "transform") == "rotate(-127)"
  expect center_of(tab, ".forecast:not(.planned) circle:nth-child(40)") == planned
}

test "a plan that's cleared is never fired" {
  tab = begin()
  tap_key(tab, "left", 3)
  if each(true, false) { tab.press("escape") } else { tab.click("Clear") }
  tab.press("space")
  expect fuel(tab) == "120 puffs" and tab.is_visible("Pause and plan")
}

test "a plan can't be larger than the tank, and an empty tank fires nothing" {
  tab = begin()
  tab.key_down("up")
  wait(15s)
  tab.key_up("up")
  tab.click("Fire 120 puffs")
  tab.press("down")
  expect fuel(tab) == "0 puffs"
}

test "Space works the clock once, even after a click on a thruster or when it's held" {
  tab = begin()
  tab.click("Back")
  tab.key_down("space")
  tab.key_repeat("space")
  tab.key_up("space")
  expect fuel(tab) == "119 puffs" and tab.is_visible("Pause and plan")
}

test "an orbit takes 36 seconds at any frame rate, or 9 at fast forward" {
  tab = begin()
  tab.set_frame_rate(each(5, 20))
  tab.click("Coast")
  wait(3600ms)
  expect battery(tab) == "7.90 orbits"
  tab.press("f")
  wait(1800ms)
  expect battery(tab) == "7.70 orbits"
}

test "a page that stalls for a second at a time passes only a quarter of a second at each" {
  tab = begin()
  tab.set_frame_rate(1)
  tab.click("Coast")
  wait(2s)
  expect battery(tab) == "7.99 orbits"

  // That's ten ticks a frame, so 72 frames make half an orbit.
  wait(72s)
  expect battery(tab) == "7.49 orbits"
}

test "a new mission begins at the usual pace" {
  tab = begin()
  tab.press("f")
  expect tab.attribute("Fast ×4", "aria-pressed") == "true"
  tab.click("End mission")
  tab.click("Fly again")
  expect tab.attribute("Fast ×4", "aria-pressed") == "false"
}

test "leaving the window stops the clock" {
  tab = begin_coasting()
  tab.hide()
  tab.show()
  wait(5s)
  expect battery(tab) == "8.00 orbits" and tab.is_visible("Coast")
}

test "docking takes a sample and stops the clock, and a retry goes back to there" {
  tab = begin()
  expect tab.is_disabled("Retry hop")
  tap_key(tab, "left", 4)
  tab.press("f")
  tab.press("space")
  wait(20s)
  expect tab.is_visible(role(:img, "1 of 3 samples")) and text_of(tab, ".collected") == "A"
  expect battery(tab) == "7.11 orbits" and tab.is_disabled("Retry hop")
  expect text_of(tab, ".radio").starts_with("Sample A is aboard. B lies ahead.")

  tab.press("space")
  tap_key(tab, "up", 9)
  wait(3s)
  expect fuel(tab) == "107 puffs"
  tab.click("Retry hop")
  expect fuel(tab) == "116 puffs" and battery(tab) == "7.11 orbits"
  expect place_of(tab, ".probe") == place_of(tab, ".fragment.sampled")
  expect tab.count(css(".collected")) == 1 and tab.is_visible("Fire 9 puffs")
}

test "a probe that docks with an empty tank isn't told to retry, which would change nothing" {
  set_time_limit(120s)
  tab = begin()
  tab.press("f")
  waste_fuel(tab, 58)
  fly_hop(tab, 4)
  expect fuel(tab) == "0 puffs" and tab.is_disabled("Retry hop")
  expect text_of(tab, ".radio")
    == "Sample A is aboard. The tank is empty, so there's no leaving. End the mission."
}

test "Space does just one thing while a thruster's button has the focus" {
  tab = begin()
  tab.focus("Back")
  tab.press("space")
  expect fuel(tab) == "120 puffs" and tab.is_visible("Pause and plan")
}

// What a retry has to put back.
fn progress(tab: BrowserTab) -> List<Text> {
  points = points_of(tab, ".trail:not(.earlier)").size
  [fuel(tab), battery(tab), text_of(tab, ".collected"), text_of(tab, ".reading"), "{points}"]
}

test "R goes back to the latest of two dockings, and so does a retry after the last one" {
  set_time_limit(120s)
  tab = begin()
  tab.press("f")
  fly_hop(tab, 4)
  fly_hop(tab, 7)
  at_b = progress(tab)
  expect at_b[0] == "106 puffs" and at_b[2] == "A | B"

  tap_key(tab, "up", 9)
  tab.press("space")
  wait(1s)
  tab.press("space")
  tab.press("down")
  expect fuel(tab) == "97 puffs" and tab.is_visible("Fire 1 puff")
  tab.press("r")
  expect progress(tab) == at_b and listed(tab) == "9 Up now | 1 Down in 0.11 orbits"

  tab.click("Clear")
  fly_hop(tab, 5)
  expect text_of(tab, "h1") == "Every pearl visited"
  tab.click("Retry last hop")
  expect progress(tab) == at_b and tab.is_visible("Fire 5 puffs")
}

test "an ended mission stays as it is, whatever is held or pressed, and however long it's left" {
  tab = begin_coasting()
  tab.key_down("up")
  wait(450ms)
  tab.click("End mission")
  (screen, route) = (tab.screen(), attribute_of(tab, ".leg", "points"))
  expect text_of(tab, ".working") == "117 of 120 puffs left, times 0 of 3 samples"

  for key in ["space", "left", "r", "f", "escape", "space"] {
    tab.press(key)
    wait(1s)
    expect tab.screen() == screen and attribute_of(tab, ".leg", "points") == route
  }
}

type Control = left | right | space | escape | fast | close_up | retry | help | leave | wait
type Controls = List<Control> where it.size <= 16

// What the controls should have done. While the clock is stopped, the plan's first burn is
// selected.
data Tally {
  fired: List<TimedBurn> = [],
  plan: List<TimedBurn> = [burn(0, 0)],
  tick: Int = 0,
  is_fast: Bool = false,
  is_running: Bool = false,
}

fn Tally.stop(edit self) {
  if @is_running { @plan.insert(0, burn(@tick, 0)) }
  @is_running = false
}

fn Tally.fire_due(edit self) {
  now = @tick
  @fired += @plan.filter(timed => timed.tick <= now)
  @plan.retain(timed => timed.tick > now and timed.ahead != 0)
}

fn press_and_tally(controls: [Control]) {
  tab = begin()
  var tally = Tally {}
  for control in controls {
    match control {
      :left | :right => {
        tab.press(control.name)
        ahead = if control == :left { -1 } else { 1 }
        if tally.is_running {
          tally.fired.push(burn(tally.tick, ahead))
        } else {
          tally.plan[0].ahead += ahead
        }
      }
      :space => {
        tab.press("space")
        if tally.is_running {
          tally.stop()
        } else {
          tally.is_running = true
          tally.fire_due()
        }
      }
      :escape => {
        tab.press("escape")
        tally.plan = if tally.is_running { [] } else { [burn(tally.tick, 0)] }
      }
      :fast => {
        tab.press("f")
        tally.is_fast = not tally.is_fast
      }
      :close_up => tab.press("z")
      :retry => {
        tab.press("r")
        burns = (tally.fired + tally.plan).filter(timed => timed.ahead != 0)
        tally = Tally { is_fast: tally.is_fast }
        if not burns.is_empty() { tally.plan = burns }
      }
      :help => {
        tab.press("?")
        tab.click("Got it")
        tally.stop()
      }
      :leave => {
        tab.hide()
        tab.show()
        tally.stop()
      }
      :wait => {
        wait(200ms)
        if tally.is_running {
          tally.tick += if tally.is_fast { 32 } else { 8 }
          tally.fire_due()
        }
      }
    }

    expect fuel(tab) == "{120 - tally.fired.sum(timed => timed.ahead.abs())} puffs"
    expect tab.is_visible("Pause and plan") == tally.is_running
    expect tab.count(css(".burn")) == tally.plan.size
    count = if tally.is_running { 0 } else { tally.plan[0].ahead.abs() }
    expect text_of(tab, ".count") == if count == 0 { "" } else { "{count}" }
  }
}

test "whatever is pressed, the fuel falls only by the puffs that are fired" (controls: Controls) {
  set_time_limit(300s)
  press_and_tally(controls)
}

test "a puff that a retry gives back is paid for once, when its tick comes again" {
  press_and_tally([
    :space, :wait, :left, :wait, :wait, :right, :fast, :wait, :left, :retry, :wait, :left, :fast,
    :space, :wait, :wait, :space, :space, :wait, :leave, :space, :wait, :retry, :space, :fast,
    :wait, :wait, :wait, :retry,
  ])
}
