import test_tabs { css, wait }
import ./player { Device, begin, begin_coasting, begin_on, fuel, listed, place_of, text_of }

with test_tabs

test "each thruster spends one puff, and pushes the way that it points" {
  (key, label, x, y) = each(
    ("right", "Forward", 1.0, 0.0),
    ("a", "Back", -1.0, 0.0),
    ("w", "Up", 0.0, -1.0),
    ("down", "Down", 0.0, 1.0),
  )
  tab = begin_coasting()
  start = place_of(tab, ".probe")
  tab.press(key)
  tab.click(label)
  tab.press_in(label, "enter")
  expect fuel(tab) == "117 puffs"

  wait(1s)
  moved = place_of(tab, ".probe") - start
  expect moved.x * x + moved.y * y > 0.9 * moved.length() > 0.0
}

test "a held key repeats at its own pace until it's let go" {
  tab = begin_coasting()
  tab.key_down("up")
  tab.key_repeat("up")
  wait(250ms)
  expect fuel(tab) == "119 puffs"
  wait(500ms)
  tab.key_up("up")
  wait(1s)
  expect fuel(tab) == "114 puffs"
}

test "a held button stops when the pointer slides off it" {
  tab = begin_coasting()
  tab.hover("Up")
  tab.pointer_down()
  wait(350ms)
  tab.hover(css("h1"))
  wait(1s)
  expect fuel(tab) == "118 puffs"
}

test "a held key stops when the player leaves the window" {
  tab = begin_coasting()
  tab.key_down("up")
  tab.hide()
  wait(1s)
  tab.show()
  wait(1s)
  expect fuel(tab) == "119 puffs"
}

test "a held key stops at the Command key, since a Mac won't say when it's let go" {
  tab = begin_coasting()
  tab.key_down("up")
  tab.press("meta")
  wait(2s)
  expect fuel(tab) == "119 puffs"
}

type Interruption = help | command_key | other_window | clock | debrief

test "whatever interrupts a held key, running or stopped, it gives no more puffs" {
  interruption = each(Interruption.all)
  tab = if each(true, false) { begin_coasting() } else { begin() }
  tab.key_down("up")
  match interruption {
    :help => tab.click("How to fly")
    :command_key => tab.press("meta")
    :other_window => {
      tab.hide()
      tab.show()
    }
    :clock => tab.press("space")
    :debrief => {
      tab.click("End mission")
      tab.click("Retry last hop")
    }
  }

  before = (fuel(tab), text_of(tab, ".count"))
  wait(1s)
  expect (fuel(tab), text_of(tab, ".count")) == before
}

test "the browser's own shortcuts fire nothing" {
  tab = begin_coasting()
  tab.press("ctrl+s")
  tab.press("alt+left")
  expect fuel(tab) == "120 puffs"
}

test "Later and Earlier repeat when they're held, and stop at three orbits and at now" {
  set_time_limit(120s)
  tab = begin()
  tab.press("up")
  tab.key_down(".")
  wait(550ms)
  tab.key_up(".")
  wait(1s)
  expect listed(tab) == "1 Up in 0.20 orbits"

  for (label, expected) in [("Later", "1 Up in 3.00 orbits"), ("Earlier", "1 Up now")] {
    tab.hover(label)
    tab.pointer_down()
    wait(7s)
    tab.pointer_up()
    expect listed(tab) == expected
  }
}

test "Later does nothing while the clock runs, and is let go when it stops" {
  tab = begin_coasting()
  tab.key_down(".")
  wait(500ms)
  expect tab.is_disabled("Later") and tab.is_visible("Pause and plan")
  tab.press("space")
  wait(1s)
  expect listed(tab) == "No puffs now"
}

test "a finger that slides off a thruster lets go of it, and presses nothing else" {
  set_time_limit(120s)
  tab = begin_on(Device { has_touch: true })
  tab.tap("Coast")
  tab.finger_down("Back", 30.0, 30.0)
  tab.finger_move("Back", 30.0, -170.0)
  wait(1500ms)
  tab.finger_up()
  expect fuel(tab) == "119 puffs" and tab.is_visible("Pause and plan") and listed(tab) == ""

  tab.finger_down("Back", 30.0, 30.0)
  tab.finger_move("Down", 30.0, 30.0)
  tab.finger_move("Back", 30.0, 30.0)
  wait(1500ms)
  tab.finger_up()
  expect fuel(tab) == "118 puffs"

  // That's one puff at once, and then one at each tenth of a second from 0.3 to 0.7.
  tab.finger_down("Back", 30.0, 30.0)
  tab.finger_move("Back", 33.0, 30.0)
  wait(750ms)
  tab.finger_up()
  expect fuel(tab) == "112 puffs"
}

test "a finger that slides off Later lets go of it" {
  set_time_limit(120s)
  tab = begin_on(Device { has_touch: true })
  tab.tap("Back")
  tab.finger_down("Later", 30.0, 30.0)
  tab.finger_move("Later", 30.0, -170.0)
  wait(1500ms)
  tab.finger_up()
  expect listed(tab) == "1 Back in 0.05 orbits"
}

const held_buttons: List<Text> = ["Forward", "Back", "Up", "Down", "Earlier", "Later"]

test "a finger or a mouse holds any button right up to each edge, and lets go just beyond it" {
  set_time_limit(300s)
  tab = begin_on(Device { has_touch: true })
  is_finger = each(true, false)
  for _ in 0..20 { tab.press(".") }

  for label in held_buttons {
    box = tab.bounding_box(label)
    (x, y) = (box.width / 2.0, box.height / 2.0)
    for (across, down) in [(1.0, 0.0), (-1.0, 0.0), (0.0, 1.0), (0.0, -1.0)] {
      if is_finger {
        tab.finger_down(label, x, y)
      } else {
        tab.point_at(label, x, y)
        tab.pointer_down()
      }

      for (beyond, is_held) in [(-2.0, true), (2.0, false), (-10.0, false)] {
        (to_x, to_y) = (x + across * (x + beyond), y + down * (y + beyond))
        if is_finger { tab.finger_move(label, to_x, to_y) } else { tab.point_at(label, to_x, to_y) }
        before = listed(tab)
        wait(350ms)
        expect (listed(tab) != before) == is_held
      }

      before = listed(tab)
      if is_finger { tab.finger_up() } else { tab.pointer_up() }
      expect listed(tab) == before
    }
  }
}

test "a finger that has slid off doesn't disturb another finger or a key that holds on" {
  set_time_limit(120s)
  tab = begin_on(Device { has_touch: true })
  tab.finger_down("Back", 30.0, 30.0)
  tab.finger_move("Back", 30.0, -170.0)
  if each(true, false) {
    tab.finger_down("Back", 30.0, 30.0, finger: 2)
  } else {
    tab.key_down("left")
  }

  for x in [60.0, 30.0, 60.0] {
    tab.finger_move("Back", x, -170.0)
    wait(150ms)
  }

  tab.finger_up()
  wait(300ms)
  expect listed(tab) == "7 Back now"
}
